import namespace { Namespace }
import random
import ./helpers { build, game_with, over, overlaid, pick, refusal }

test "unloading undoes the mounts from a pack and into it, and the others keep their order" {
  var space = game_with([
    "/a/dep/", "/ab/", "/b over /game", "/a over /game", "/ab over /game", "/a over /game",
    "/b over /a/dep",
  ])
  undone = space.unload("/a").sorted_by(mount => mount.point[..])
  expect undone == [over("/b", "/a/dep"), over("/a", "/game"), over("/a", "/game")]
  expect space.mounts() == [over("/b", "/game"), over("/ab", "/game")]
  expect space.list("/") == ["ab", "b", "game"] and space.get("/b/x") == "2"
}

test "unloading takes a covered folder and not its source, and a link and not its target" {
  var space = game_with(["/a over /game", "/a over /b", "/link -> b"])
  expect space.unload("/link") == [] and space.unload("/game") == [over("/a", "/game")]
  expect space.list("/") == ["a", "b"] and space.get("/b/x") == "1"
}

test "unloading reads its path before it undoes a mount that the path goes through" {
  var space = game_with(["/a/all -> /", "/game/all/", "/game/all/a/", "/a over /game"])
  space.unload("/game/all/a")
  expect space.list("/") == ["b", "game"] and space.list("/game/all") == ["a"]
}

test "a refused unload undoes nothing" {
  var space = game_with(["/game/snd/", "/b over /game/snd", "/a on /game"])
  expect space.unload("/game/snd") fails :read_only("/game/snd")
  expect space.unload("/") fails :no_name("/")
  expect space.unload("/c") fails :missing("/c") and space.mounts().size == 2
}

test "20,000 mods are unloaded within a test's time, from either end of their mounts" {
  var space = build([])
  for n in 0..20_000 {
    for value in 0..5 {
      space.create_value("/mods/m{n}/tex/{value}", "", make_parents: true)
    }

    space.create_folder("/game/m{n}", make_parents: true)
    space.mount("/mods/m{n}", "/game/m{n}")
  }

  for folder in ["/mods2", "/theme"] { space.create_folder(folder) }
  space.mount("/mods2", "/theme")

  (gone, kept) = each(("/mods", "game"), ("/game", "mods"))
  space.unload(gone)
  expect space.list("/") == [kept, "mods2", "theme"]
  expect space.mounts() == [over("/mods2", "/theme")]
}

fn is_in_mods(stored_path: Str) -> Bool { "{stored_path}/".starts_with("/mods/") }

// A mount may have its source in /mods, or its point, or both or neither.
fn random_folder(edit rng: random.Rng, kind: Str, count: Size) -> Text {
  top = pick(edit rng, ["/mods", "/mods/deps", "/mods2", "/game"])
  "{top}/{kind}{rng.below(count)}"
}

test "unloading undoes just the mounts that need the pack, however many share a folder" {
  (sources, points) = (each(1, 100, 40_000), each(100, 40_000))
  var rng = random.new(u64(sources + points)), space = build([])
  for _ in 0..40_000 {
    (source, point) = (random_folder(edit rng, "s", sources), random_folder(edit rng, "p", points))
    for folder in [source, point] {
      space.create_folder(folder, make_parents: true) catch :already_exists(_) {}
    }

    if rng.below(2) == 0 { space.mount(source, point) } else { space.overlay(source, point) }
  }

  others =
    space.mounts().filter(mount => not is_in_mods(mount.source) and not is_in_mods(mount.point))
  space.unload("/mods")
  expect space.list("/") == ["game", "mods2"] and space.mounts() == others
}

// A game's sound, a pack and an empty mod, and then these lines.
fn sound_and_pack(lines: [Str]) -> Namespace<Text> {
  build(["/game/", "/game/snd/", "/game/snd/s = 1", "/hd/", "/hd/h = 2", "/mod/"] + lines)
}

test "a folder that merges with a lower one is unloaded by its own path" {
  var space = sound_and_pack(["/mod/snd/", "/mod on /game", "/hd on /game/snd"])
  expect space.list("/game/snd") == ["h", "s"]
  expect refusal(() => space.unload("/game/snd")) == "/game/snd is read-only"
  expect space.mounts() == [overlaid("/mod", "/game"), overlaid("/hd", "/mod/snd")]

  expect space.unload("/mod/snd") == [overlaid("/hd", "/mod/snd")]
  expect space.list("/game/snd") == ["s"] and space.get("/hd/h") == "2"
  expect space.mounts() == [overlaid("/mod", "/game")]
}

test "unloading a top-layer value reveals the folder that it hid" {
  var space = sound_and_pack(["/mod/snd = 5", "/mod on /game"])
  expect space.get("/game/snd") == "5"
  expect space.unload("/game/snd") == []
  expect space.get("/game/snd/s") == "1" and space.list("/mod") == []
  expect space.mounts() == [overlaid("/mod", "/game")]
}

test "a pack that's overlaid on a folder which holds it is only unloaded once that's undone" {
  var space = sound_and_pack(["/hd on /"])
  expect space.list("/") == ["game", "h", "hd", "mod"]
  expect refusal(() => space.unload("/hd")) == "/hd is read-only"

  space.unmount("/")
  expect space.unload("/hd") == [] and space.list("/") == ["game", "mod"]
}

test "unloading undoes a hidden mount whose source was moved into the pack" {
  var space = sound_and_pack(["/hd over /game/snd", "/mod over /game"])
  space.move("/hd", "/old/hd", make_parents: true)
  expect space.unload("/old") == [over("/old/hd", "/game/snd")]
  expect space.mounts() == [over("/mod", "/game")]

  space.unmount("/game")
  expect space.list("/game/snd") == ["s"]
}

test "unloading a pack that's mounted over itself returns each mount once" {
  var space = sound_and_pack(["/hd over /hd", "/hd on /hd"])
  undone = space.unload("/hd").sorted_by(mount => mount.is_overlay)
  expect undone == [over("/hd", "/hd"), overlaid("/hd", "/hd")]
  expect space.mounts() == [] and space.list("/") == ["game", "mod"]
}
