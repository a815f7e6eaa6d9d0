// A game's assets, with a link to its logo and a winter theme that covers the usual one.
import namespace { Namespace }

data Image { file: Text }

fn print_route(assets: Namespace<Image>, path: Str) {
  Console.print("{path}:")
  for step in assets.explain(path) { Console.print("  {step}") }
  image = assets.get(path) catch problem { return Console.print("  but {problem}") }
  Console.print("  found {image.file}")
}

// Removes a pack, after undoing each mount that needs it. The other packs stay mounted.
fn unload(edit assets: Namespace<Image>, pack: Str) {
  for mount in assets.unload(pack) { Console.print("undoing {mount.source} over {mount.point}") }
}

fn main() {
  var assets = Namespace<Image>.new()
  for folder in ["/game", "/theme", "/winter"] { assets.create_folder(folder) }
  assets.create_value("/theme/logo", Image { file: "sun.png" })
  assets.create_value("/theme/cursor", Image { file: "arrow.png" })
  assets.create_value("/winter/logo", Image { file: "snowflake.png" })
  assets.create_link("/game/logo", "../theme/logo")
  assets.create_link("/game/cursor", "/theme/cursor")

  assets.mount("/winter", "/theme")
  print_route(assets, "/game/logo")
  for link in assets.audit() { Console.print("broken link {link.path}: {link.problem}") }

  assets.unmount("/theme")
  Console.print("after the unmount, the logo is {assets.get("/game/logo").file}")

  assets.overlay("/winter", "/theme")
  Console.print("as an overlay, the theme has {assets.list("/theme").join(" and ")}")
  print_route(assets, "/game/cursor")
  assets.remove("/theme/cursor") catch problem { Console.print("refused: {problem}") }
  assets.unmount("/theme")

  assets.remove("/game/logo")
  Console.print("without its link, the logo is still {assets.get("/theme/logo").file}")

  assets.create_link("/ping", "pong")
  assets.create_link("/pong", "ping")
  print_route(assets, "/ping")

  assets.move("/game", "/game/old") catch problem { Console.print("refused: {problem}") }

  assets.create_folder("/spring")
  for pack in ["/winter", "/spring"] { assets.mount(pack, "/theme") }
  unload(edit assets, "/winter")
  for mount in assets.mounts() {
    Console.print("{mount.source} is left over {mount.point}")
    assets.undo_mount(mount)
  }
}
