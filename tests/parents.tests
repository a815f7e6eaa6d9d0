import namespace { Namespace }
import ./helpers { broken_paths, build, refusal }

const start: List<Str> = [
  "/pack/", "/game/", "/game/tex/", "/game/snd/", "/mod/", "/mod/tex/", "/pack/v = 1",
  "/cur -> pack", "/gone -> nowhere",
]

fn packs(more: [Str] = []) -> Namespace<Text> { build(start + more) }

test "missing folders are made when that's asked for, and stay when their entries go" {
  var space = packs()
  expect refusal(() => space.create_value("/pack/tex/ui/button", "5")) == "/pack/tex doesn't exist"

  space.create_value("/pack/tex/ui/button", "5", make_parents: true)
  expect space.list("/pack") == ["tex", "v"] and space.list("/pack/tex") == ["ui"]
  expect space.get("/pack/tex/ui/button") == "5"

  space.create_value("/pack/tex/ui/icon", "6", make_parents: true)
  expect space.list("/pack/tex/ui") == ["button", "icon"]
  expect refusal(() => space.create_folder("/pack/tex/ui", make_parents: true))
    == "/pack/tex/ui already exists"

  space.remove("/pack/tex/ui/button")
  space.remove("/pack/tex/ui/icon")
  expect space.list("/pack/tex/ui") == []
}

test "the path is read through links and dots up to its first missing name" {
  var space = packs()
  space.create_link("/cur/a//./b/l/", "../../v", make_parents: true)
  expect space.get("/pack/a/b/l") == "1" and broken_paths(space) == ["/gone"]

  space.create_folder("/cur/../new/x", make_parents: true)
  expect space.list("/new") == ["x"]
}

test "only names in the given path are made, and only inside a folder" {
  var space = packs()
  expect refusal(() => space.create_value("/gone/a/x", "2", make_parents: true))
    == "/nowhere doesn't exist"
  expect refusal(() => space.create_value("/pack/v/a/x", "2", make_parents: true))
    == "/pack/v isn't a folder"

  space.create_folder("/nowhere/deep", make_parents: true)
  expect space.audit() == []
}

test "a link's missing name isn't made, wherever it is in the target or the path" {
  var space = packs(["/far -> cur/a/b", "/via -> gone", "/ping -> ping"])
  expect space.create_folder("/far/a/x", make_parents: true) fails :missing("/pack/a")
  expect space.create_folder(each("/via/x", "/gone/nowhere/x"), make_parents: true) fails :missing(
    "/nowhere"
  )
  expect space.create_folder("/ping/a/x", make_parents: true) fails :link_loop(["/ping"])
  expect space.create_folder("/gone", make_parents: true) fails :already_exists("/gone")
}

test "the link limit counts every link before the first missing name" {
  var space = build(["/here -> ."], link_limit: 2)
  expect space.create_folder("/here/here/here/a/b", make_parents: true) fails :too_many_links(_)
  space.create_folder("/here/here/a/here/b", make_parents: true)
  expect space.list("/a/here") == ["b"]
}

test "a refused call makes no folder" {
  var space = packs()
  expect space.create_folder(
    each("/cur/a/../x", "/cur/a/b/./../c/x"),
    make_parents: true,
  ) fails :missing("/pack/a")
  path = each("/cur/a/b/.", "/cur/a/b/..")
  expect space.create_folder(path, make_parents: true) fails :no_name(given) and given == path
  expect space.create_link("/cur/a/l", "", make_parents: true) fails :empty_path
  expect space.create_folder("", make_parents: true) fails :empty_path
  expect space.list("/pack") == ["v"]
}

test "new folders go to an overlay's top layer, and not into what shows through" {
  var space = packs(["/mod on /game"])
  space.create_value("/game/tex/ui/b", "7", make_parents: true)
  expect space.resolve("/game/tex/ui/b").stored_path == "/mod/tex/ui/b"
  expect refusal(() => space.create_value("/game/snd/fx/boom", "8", make_parents: true))
    == "/game/snd/fx is read-only"
  expect space.create_value("/game/snd/fx/../boom", "8", make_parents: true) fails :missing(
    "/game/snd/fx"
  )

  space.unmount("/game")
  expect space.list("/game/tex") == [] and space.list("/game/snd") == []
}

test "new folders go to a mount's source, even if the covered folder has their name" {
  var space = packs(["/mod over /game"])
  space.create_value("/game/snd/fx/boom", "8", make_parents: true)
  expect space.get("/mod/snd/fx/boom") == "8"
}

test "a new folder that hides a link on its own path still gets the entry" {
  var space = packs(["/game/l -> /mod", "/mod on /game"])
  space.create_value("/game/l/l/a/x", "2", make_parents: true)
  expect space.list("/mod/l") == ["a"] and space.get("/mod/l/a/x") == "2"
  expect space.get("/game/l/l/a/x") fails :missing("/game/l/l")
}

test "a move makes the parents of its new path, and not those of its old one" {
  var space = packs()
  expect space.move("/pack/v", "/old/first/w") fails :missing("/old")
  space.move("/pack/v", "/old/first/w", make_parents: true)
  expect space.get("/old/first/w") == "1" and space.list("/pack") == []

  space.move("/game", "/old/second/game", make_parents: true)
  expect space.list("/old/second/game") == ["snd", "tex"]
  expect refusal(() => space.move("/none/x", "/pack/x", make_parents: true))
    == "/none doesn't exist"
}

test "a refused move makes no folder" {
  var space = packs(["/mod over /game/tex"])
  expect space.move("/pack", "/cur/a/b/c", make_parents: true) fails :inside_itself("/pack")
  expect space.move("/game", "/mod/a/b", make_parents: true) fails :inside_itself("/game")
  expect space.move("/pack/none", "/pack/a/b", make_parents: true) fails :missing("/pack/none")
  expect space.move("/pack/v", "/pack/a/../b", make_parents: true) fails :missing("/pack/a")
  expect space.move("/pack/v", "/pack/v/a/b", make_parents: true) fails :not_a_folder("/pack/v")
  expect space.list("/pack") == ["v"] and space.list("/mod") == ["tex"]
}

test "a move's own parents don't give it an entry to move" {
  var space = packs()
  expect space.move(
    each("/nowhere", "/gone/a"),
    "/nowhere/a/b/c",
    make_parents: true,
  ) fails :missing("/nowhere")
  expect space.resolve("/nowhere") fails :missing("/nowhere")
}

test "the entry that moves is the one that was named before a new folder hid the way to it" {
  var space = packs(["/game/l -> /pack", "/mod on /game"])
  space.move("/game/l/v", "/mod/l/v/w", make_parents: true)
  expect space.get("/mod/l/v/w") == "1" and space.list("/pack") == []
}

test "a move's parents follow the rules for overlays" {
  var space = packs(["/mod on /game"])
  expect space.move("/pack/v", "/game/snd/fx/v", make_parents: true) fails :read_only(
    "/game/snd/fx"
  )
  expect space.move("/game/snd", "/game/tex/a/snd", make_parents: true) fails :read_only(
    "/game/snd"
  )
  expect space.list("/mod/tex") == []

  space.move("/pack/v", "/game/tex/ui/v", make_parents: true)
  expect space.resolve("/game/tex/ui/v").stored_path == "/mod/tex/ui/v"
}
