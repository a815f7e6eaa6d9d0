import namespace { Mount, Namespace }
import ./helpers { broken_paths, build, over, overlaid, refusal, trace_of }

// A game with a mod overlaid on it, and then these lines.
fn modded(lines: [Str] = []) -> Namespace<Text> {
  start: List<Str> = [
    "/game/",
    "/game/tex/",
    "/game/snd/",
    "/mod/",
    "/mod/tex/",
    "/hd/",
    "/game/tex/a = 1",
    "/game/tex/b = 2",
    "/game/snd/s = 3",
    "/mod/tex/a = 10",
    "/mod/tex/c = 30",
    "/hd/h = 7",
    "/game/hero -> tex/a",
    "/game/extra -> tex/c",
    "/mod on /game",
  ]

  build(start + lines)
}

test "an overlay lets the rest show through, and the game's links find the mod's textures" {
  var space = modded()
  expect space.list("/game") == ["extra", "hero", "snd", "tex"]
  expect space.list("/game/tex") == ["a", "b", "c"]
  expect space.get("/game/tex/b") == "2" and space.get("/game/extra") == "30"
  expect space.resolve("/game/tex").stored_path == "/mod/tex" and space.audit() == []

  hero = space.resolve("/game/hero")
  expect hero.entry == :value("10")
    and hero.path == "/game/tex/a"
    and hero.stored_path == "/mod/tex/a"
  expect trace_of(hero.steps) == [
    "start at /",
    "down to /game",
    "cross /game, which shows /mod",
    "fall through to the layer stored at /game",
    "follow /game/hero -> tex/a",
    "down to /game/tex",
    "down to /game/tex/a",
  ]

  space.unmount("/game")
  expect space.get("/game/hero") == "1" and broken_paths(space) == ["/game/extra"]
}

test "overlays and ordinary mounts share a stack, and an ordinary source is the last layer" {
  var space = modded(["/hd over /game", "/mod on /game"])
  expect space.list("/game") == ["h", "tex"] and space.list("/game/tex") == ["a", "c"]
  listed = space.mounts()
  expect listed.map(mount => mount.is_overlay) == [true, false, true]
  expect refusal(() => space.undo_mount(Mount { ..listed[1], is_overlay: true }))
    == "/hd isn't overlaid on /game"
  expect refusal(() => space.undo_mount(Mount { ..listed[0], is_overlay: false }))
    == "/mod isn't mounted over /game"

  space.undo_mount(listed[1])
  expect space.list("/game") == ["extra", "hero", "snd", "tex"]
  expect refusal(() => space.remove_all("/mod")) == "/mod is still overlaid on /game"
}

test "one source that's mounted in both ways is in use until both are undone" {
  var space = build(["/a/", "/b/", "/a over /b", "/a on /b"])
  listed = space.mounts()
  (first, second) = each((listed[0], listed[1]), (listed[1], listed[0]))
  space.undo_mount(first)
  expect space.mounts() == [second] and space.remove("/a") fails :in_use(mount) and mount == second
}

test "a value hides a lower folder, and stops the merging" {
  var space = modded(["/mod/snd = 0"])
  expect space.get("/game/snd/s") fails :not_a_folder("/game/snd")
  space.create_folder("/hd/snd")
  space.create_value("/hd/snd/t", "8")
  space.overlay("/hd", "/game")
  expect space.list("/game/snd") == ["t"]
  space.remove("/mod/snd")
  expect space.list("/game/snd") == ["s", "t"]
}

test "a lower folder adds its own layers, and an ordinary mount there stops the merging" {
  var space = build([
    "/g/", "/g/d/", "/g/d/g = 0", "/m/", "/m/d/", "/m/d/m = 0", "/top/", "/top/d/", "/x/",
    "/x/x = 0",
  ])
  space.overlay("/x", "/m/d")
  for source in ["/m", "/top"] { space.overlay(source, "/g") }
  expect space.list("/g/d") == ["g", "m", "x"]
  expect trace_of(space.explain("/g/d/x"))[3..]
    == ["down to /g/d", "fall through to the layer stored at /x", "down to /g/d/x"]

  space.unmount("/m/d")
  space.mount("/x", "/m/d")
  expect space.list("/g/d") == ["x"]
}

test "a source gives its own entries, whatever covers it" {
  space = modded(["/hd on /mod"])
  expect space.list("/mod") == ["h", "tex"] and space.get("/game/h") fails :missing("/game/h")
}

test "a parent step goes back to the merged folder, and across the overlay" {
  space = modded(["/mod/tex/up -> ../../game/snd/../tex/b"])
  expect space.resolve("/game/tex/up").path == "/game/tex/b"
    and space.get("/game/snd/../tex/c") == "30"
}

test "the root can be overlaid" {
  var space = build(["/a/", "/a/x = 1", "/y = 2", "/a/link -> /y"])
  expect space.overlay("/a", "/.") == "/"
  expect space.list("/") == ["a", "link", "x", "y"] and space.get("/link") == "2"
  expect trace_of(space.explain("/y")) == [
    "start at /",
    "cross /, which shows /a",
    "fall through to the layer stored at /",
    "down to /y",
  ]
}

test "what shows through from a lower layer can't be changed there" {
  var space = modded()
  expect space.replace("/game/tex/b", "0") fails :read_only("/game/tex/b")
  expect space.replace("/game/snd/s", "0") fails :read_only("/game/snd/s")
  expect space.remove("/game/hero") fails :read_only("/game/hero")
  expect space.remove_all("/game/snd") fails :read_only("/game/snd")
  expect space.remove("/game/snd/s") fails :read_only("/game/snd/s")
  expect space.move("/game/tex/b", "/b") fails :read_only("/game/tex/b")
  expect space.move("/game/tex/c", "/game/snd/c") fails :read_only("/game/snd/c")
  expect refusal(() => space.create_value("/game/snd/new", "0")) == "/game/snd/new is read-only"
  expect space.create_link("/game/tex/../snd/new", "s") fails :read_only("/game/snd/new")

  expect space.create_value("/game/tex/b", "0") fails :already_exists("/game/tex/b")
  expect space.create_folder("/game/snd/s") fails :already_exists("/game/snd/s")
  expect space.move("/game/tex/c", "/game/tex/b") fails :already_exists("/game/tex/b")
}

test "changes go to the top layer, and an unmount shows what it covered" {
  var space = modded()
  space.create_value("/game/tex/d", "4")
  expect space.get("/mod/tex/d") == "4"
  expect space.replace("/game/hero", "11") == "10"
  space.remove("/game/tex/a")
  expect space.get("/game/hero") == "1"
  space.create_value("/mod/tex/b", "20")
  expect space.get("/game/tex/b") == "20"
  space.move("/game/tex/b", "/game/b")
  expect space.get("/game/tex/b") == "2" and space.get("/mod/b") == "20"

  space.unmount("/game")
  expect space.list("/game/tex") == ["a", "b"]
  expect space.get("/game/tex/a") == "1" and space.get("/game/tex/b") == "2"
}

test "a folder that merges with a lower one stays, unless it's named by its own path" {
  var space = modded(["/mod/snd/"])
  expect space.move("/game/tex", "/t") fails :read_only("/game/tex")
  expect space.remove_all("/game/tex") fails :read_only("/game/tex")
  expect space.remove("/game/snd") fails :read_only("/game/snd")
  space.remove_all("/mod/tex")
  expect space.list("/game/tex") == ["a", "b"]
}

test "a top-layer folder that merges with nothing can go, and reveals what it hid" {
  var space = modded(["/mod/hero/", "/hd over /game/tex"])
  space.remove("/game/hero")
  space.move("/game/tex", "/t")
  expect space.list("/t") == ["h"] and space.get("/game/hero") == "1"
}

test "what's inside a read-only folder can be changed across a further mount" {
  var space = modded(["/hd on /game/snd"])
  expect space.replace("/game/snd/h", "8") == "7"
  expect space.replace("/game/snd/s", "0") fails :read_only("/game/snd/s")
  expect space.move("/game/snd", "/snd") fails :read_only("/game/snd")
}

test "a folder with several layers can't be a source" {
  var space = modded()
  expect refusal(() => space.mount("/game/tex", "/hd")) == "/game/tex has several layers"
  expect space.overlay("/game/tex/..", "/hd") fails :several_layers("/game")
}

test "a layer that comes twice counts once, so a folder overlaid on itself can be a source" {
  var space = build(["/a/", "/a/d/", "/b/", "/a on /a", "/a on /a", "/a over /b"])
  space.remove("/a/d")
  expect space.list("/b") == []
}

test "a read-only folder may be a source or a point, and the first of merged folders is the point" {
  var space = modded()
  space.overlay("/hd", "/game/snd")
  expect space.list("/game/snd") == ["h", "s"]
  space.create_value("/game/snd/new", "5")
  expect space.get("/hd/new") == "5"

  space.mount("/hd", "/game/tex")
  expect space.list("/game/tex") == ["h", "new"]
  expect space.mounts().has(over("/hd", "/mod/tex"))
  space.unmount("/game/tex")
  space.unmount("/game")
  expect space.list("/game/snd") == ["h", "new", "s"]

  space = modded(["/game/snd over /hd"])
  expect space.replace("/hd/s", "4") == "3" and space.get("/game/snd/s") == "4"
}

// A game's sounds, two packs that could cover them and an empty mod, and then these lines.
fn sounds(lines: [Str]) -> Namespace<Text> {
  start: List<Str> = [
    "/game/", "/game/snd/", "/hd/", "/live/", "/mod/", "/game/snd/s = 1", "/hd/h = 2",
    "/live/l = 4",
  ]

  build(start + lines)
}

test "any mount of a folder lifts read-only, even an overlay on itself" {
  var space = sounds(["/mod on /game"])
  expect refusal(() => space.remove("/game/snd/s")) == "/game/snd/s is read-only"
  space.overlay("/game/snd", "/game/snd")
  expect space.remove("/game/snd/s") == :value("1")

  for point in ["/game/snd", "/game"] { space.unmount(point) }
  expect space.list("/game/snd") == [] and space.mounts() == []
}

test "a mount can still be unmounted once a higher layer gains a folder of its point's name" {
  var space = sounds(["/mod on /game", "/hd over /game/snd"])
  space.create_value("/mod/snd/fx/boom", "3", make_parents: true)
  expect space.list("/game/snd") == ["fx", "h"]

  space.unmount("/game/snd")
  expect space.list("/game/snd") == ["fx", "s"]
  expect space.mounts() == [overlaid("/mod", "/game")]
  expect refusal(() => space.unmount("/game/snd")) == "nothing is mounted over /game/snd"
}

test "of merged folders, the first that has a mount is unmounted" {
  var space = sounds(["/hd over /game/snd", "/mod/snd/", "/mod on /game", "/live on /game/snd"])
  expect space.mounts().has(overlaid("/live", "/mod/snd"))
  expect space.list("/game/snd") == ["h", "l"]

  space.unmount("/game/snd")
  expect space.list("/game/snd") == ["h"]
  space.unmount("/game/snd")
  expect space.list("/game/snd") == ["s"]
  expect space.mounts() == [overlaid("/mod", "/game")]
}

test "a folder that's hidden at a path isn't unmounted there" {
  var space = sounds([
    "/hd over /game/snd", "/mod/snd = 5", "/top/", "/top/snd/", "/mod on /game", "/top on /game",
  ])
  expect space.list("/game/snd") == []
  expect refusal(() => space.unmount("/game/snd")) == "nothing is mounted over /game/snd"
  expect space.mounts().size == 3
}

test "an overlay may cover a folder that holds its source, which then can't be a point" {
  var space = build([
    "/game/",
    "/game/mods/",
    "/game/mods/hd/",
    "/other/",
    "/game/x = 1",
    "/game/mods/hd/x = 2",
  ])
  expect space.overlay("/game", "/game/mods") fails :inside_itself("/game")
  space.overlay("/game/mods/hd", "/game")
  expect space.list("/game") == ["mods", "x"]
  expect space.get("/game/x") == "2" and space.get("/game/mods/hd/x") == "2"
  expect space.replace("/game/mods/hd/x", "3") fails :read_only("/game/mods/hd/x")
  expect space.replace("/game/x", "3") == "2"
  expect space.mount("/other", "/game/mods/hd") fails :inside_itself("/game/mods/hd")
  expect space.overlay("/other", "/game/mods/hd") fails :inside_itself("/game/mods/hd")
  space.unmount("/game")
  expect space.get("/game/x") == "1"
}

test "links are audited in the merged view, and one that's hidden isn't" {
  var space = modded(["/mod/boss -> tex/b"])
  expect space.get("/game/boss") == "2" and broken_paths(space) == ["/mod/boss"]

  space.create_link("/mod/tex/b", "../boss")
  expect space.get("/game/boss") fails :link_loop(["/game/boss", "/game/tex/b"])
  looping: List<Text> = ["/game/boss", "/game/tex/b", "/mod/boss", "/mod/tex/b"]
  expect broken_paths(space) == looping

  space.remove("/mod/tex/c")
  expect broken_paths(space) == (looping + ["/game/extra"]).sorted()
  space.create_value("/mod/extra", "0")
  expect broken_paths(space) == looping
}

test "a link is judged in each merged folder that shows it, even with no parent step" {
  space = build([
    "/m/", "/m/d/", "/m/d/link -> x", "/a/", "/a/d/", "/a/d/x = 1", "/b/", "/b/d/", "/m on /a",
    "/m on /b",
  ])
  expect broken_paths(space) == ["/b/d/link", "/m/d/link"]
}

test "a point that merges higher up its own path, but is covered there, can be mounted over and undone" {
  var space =
    build(["/g/", "/m/", "/m/b/", "/m/b/c/", "/m/b/c/b/", "/s/", "/s/x = 1", "/t/", "/t/c = 2"])
  space.mount("/s", "/m/b/c/b")
  for source in ["/m/b/c", "/m"] { space.overlay(source, "/g") }
  expect space.mount("/t", "/g/b/c/b") == "/g/b/c/b" and space.list("/g/b") == ["c"]
  space.unmount("/g/b/c/b")
  expect space.list("/g/b") == ["c", "x"]

  // Uncovered, it's a layer of /g/b.
  space.unmount("/g/b/c/b")
  expect space.mount("/t", "/g/b/c/b") fails :inside_itself("/g/b/c/b")
}

test "a point that's a higher layer is named by its canonical path, whatever the source" {
  var space = build([
    "/pack/",
    "/cur -> pack",
    "/game/",
    "/game/mods/",
    "/game/mods/hd/",
    "/game/mods/hd on /game",
  ])

  // The last two would go inside themselves too.
  source = each("/pack", "/game/mods", "/")
  expect refusal(() => space.mount(source, "/cur/../game/mods/hd"))
    == "/game/mods/hd can't go inside itself"
  expect space.overlay(source, "/cur/../game/mods/hd") fails :inside_itself("/game/mods/hd")
  expect space.mount("/game", "/game/mods/hd") fails :several_layers("/game")

  space.unmount("/game")
  expect space.mount("/game", "/game/mods/hd") fails :inside_itself("/game")
}

test "a move into a layer by its own path hides a lower entry, and overwrites nothing" {
  var space = modded()
  space.move("/hd/h", "/mod/snd")
  expect space.get("/game/snd") == "7"
  space.undo_mount(space.mounts()[0])
  expect space.get("/game/snd/s") == "3" and space.get("/mod/snd") == "7"
}
