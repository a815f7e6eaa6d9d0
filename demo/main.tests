import namespace { Mount }
import random
import system { FakeLog, FakeStdout }

test "the demo shows a route, an audit, an overlay, a loop, a refusal and an unload" {
  var stdout = FakeStdout.new()
  code = with Console = edit stdout, Log = FakeLog.new() { main() }
  expect code == 0
  expect stdout.out.utf8_lossy().lines() == [
    "/game/logo:",
    "  start at /",
    "  down to /game",
    "  follow /game/logo -> ../theme/logo",
    "  up to /",
    "  down to /theme",
    "  cross /theme, which shows /winter",
    "  down to /theme/logo",
    "  found snowflake.png",
    "broken link /game/cursor: /theme/cursor doesn't exist",
    "after the unmount, the logo is sun.png",
    "as an overlay, the theme has cursor and logo",
    "/game/cursor:",
    "  start at /",
    "  down to /game",
    "  follow /game/cursor -> /theme/cursor",
    "  start at /",
    "  down to /theme",
    "  cross /theme, which shows /winter",
    "  fall through to the layer stored at /theme",
    "  down to /theme/cursor",
    "  found arrow.png",
    "refused: /theme/cursor is read-only",
    "without its link, the logo is still sun.png",
    "/ping:",
    "  start at /",
    "  follow /ping -> pong",
    "  follow /pong -> ping",
    "  but these links form a loop: /ping, /pong",
    "refused: /game can't go inside itself",
    "undoing /winter over /theme",
    "/spring is left over /theme",
  ]
}

test "20,000 mods are unloaded within a test's time, from either end of their mounts" {
  var assets = Namespace<Image>.new()
  for n in 0..20_000 {
    for value in 0..5 {
      assets.create_value("/mods/m{n}/tex/{value}", Image { file: "" }, make_parents: true)
    }

    assets.create_folder("/game/m{n}", make_parents: true)
    assets.mount("/mods/m{n}", "/game/m{n}")
  }

  for folder in ["/mods2", "/theme"] { assets.create_folder(folder) }
  assets.mount("/mods2", "/theme")

  (gone, kept) = each(("/mods", "game"), ("/game", "mods"))
  with Console = FakeStdout.new() { unload(edit assets, gone) }
  expect assets.list("/") == [kept, "mods2", "theme"]
  expect assets.mounts() == [Mount { source: "/mods2", point: "/theme" }]
}

fn is_in_mods(stored_path: Str) -> Bool { "{stored_path}/".starts_with("/mods/") }

// A mount may have its source in /mods, or its point, or both or neither.
fn random_folder(edit rng: random.Rng, kind: Str, count: Size) -> Text {
  top = rng.choice(["/mods", "/mods/deps", "/mods2", "/game"]) else panic("not empty")
  "{top}/{kind}{rng.below(count)}"
}

test "unloading undoes just the mounts that need the pack, however many share a folder" {
  (sources, points) = (each(1, 100, 40_000), each(100, 40_000))
  var rng = random.new(u64(sources + points)), assets = Namespace<Image>.new()
  for _ in 0..40_000 {
    (source, point) = (random_folder(edit rng, "s", sources), random_folder(edit rng, "p", points))
    for folder in [source, point] {
      assets.create_folder(folder, make_parents: true) catch :already_exists(_) {}
    }

    if rng.below(2) == 0 { assets.mount(source, point) } else { assets.overlay(source, point) }
  }

  others =
    assets.mounts().filter(mount => not is_in_mods(mount.source) and not is_in_mods(mount.point))
  with Console = FakeStdout.new() { unload(edit assets, "/mods") }
  expect assets.list("/") == ["game", "mods2"] and assets.mounts() == others
}
