// Runs the built package on namespaces that are very wide, very deep, or full of links or mounts.
import namespace { Namespace }

fn check(is_right: Bool) {
  if not is_right { panic("wrong answer") }
}

fn wide() {
  var space = Namespace<Int>.new()
  space.create_folder("/values")
  space.create_folder("/links")
  for n in 0..200_000 {
    space.create_value("/values/{n}", n)
    space.create_link("/links/{n}", "../values/{n}")
  }

  for n in 0..200_000 { check(space.get("/links/{n}") == n) }
  check(space.audit().is_empty())
  space.remove_all("/values")
  check(space.audit().size == 200_000)
}

fn deep() {
  // Each pass wraps the tree in one more folder.
  var space = Namespace<Int>.new()
  space.create_folder("/d")
  space.create_value("/d/x", 7)
  space.create_link("/d/link", "x")
  for _ in 1..200_000 {
    space.create_folder("/new")
    space.move("/d", "/new/d")
    space.move("/new", "/d")
  }

  bottom = "/d".repeat(200_000)
  check(space.get("{bottom}/link") == 7)
  check(space.resolve("/d".repeat(5000)).steps.size == 5001)
  check(space.audit().is_empty())

  var is_refused = false
  space.move("/d", "{bottom}/d") catch :inside_itself(_) { is_refused = true }
  check(is_refused)

  space.mount(bottom, bottom)
  for mount in space.mounts() { space.undo_mount(mount) }

  space.remove_all("/d")
  check(space.list("/").is_empty())
}

fn long_chain() {
  var space = Namespace<Int>.new(link_limit: 1_000_000)
  for n in 0..200_000 { space.create_link("/{n}", "{n + 1}") }
  space.create_value("/200000", 7)
  check(space.resolve("/0").entry == :value(7))

  space.remove("/200000")
  space.create_link("/200000", "0")
  var loop_size = 0
  _ = space.resolve("/0") catch :link_loop(links) { loop_size = links.size }
  check(loop_size == 200_001)
}

fn many_mounts() {
  var space = Namespace<Int>.new()
  space.create_folder("/shared")
  space.create_link("/shared/lost", "nowhere")
  for n in 0..100_000 {
    space.create_folder("/{n}")
    space.mount("/shared", "/{n}")
  }

  for n in 0..100_000 { space.create_link("/shared/{n}", ".") }
  check(space.audit().size == 100_001 and space.mounts().size == 100_000)
  for n in 0..100_000 { space.unmount("/{n}") }
  space.remove_all("/shared")
}

// Each folder is mounted over a point of its own, so no undo should read another mount.
fn undo_separate_mounts(count: Size) {
  start = Clock.monotonic()
  var space = Namespace<Int>.new()
  for n in 0..count {
    space.create_folder("/source{n}")
    space.create_folder("/point{n}")
    space.mount("/source{n}", "/point{n}")
  }

  listed = space.mounts()
  check(listed.size == count)
  for mount in listed.reversed() { space.undo_mount(mount) }
  check(space.mounts().is_empty() and Clock.monotonic() - start < 10s)
}

fn undo_from_below() {
  var space = Namespace<Int>.new()
  space.create_folder("/point")
  for n in 0..20_000 {
    space.create_folder("/{n}")
    space.mount("/{n}", "/point")
  }

  for mount in space.mounts() {
    check(space.resolve("/point").stored_path == "/19999")
    space.undo_mount(mount)
  }

  check(space.mounts().is_empty())
}

// Each mod has its own point, or they're all stacked on one.
fn unload_mods(count: Size, is_stacked: Bool, packs: [Text]) {
  start = Clock.monotonic()
  var space = Namespace<Int>.new()
  for n in 0..count {
    for value in 0..5 {
      space.create_value("/mods/m{n}/tex/{value}", value, make_parents: true)
    }

    space.create_folder("/game/m{n}", make_parents: true)
    space.mount("/mods/m{n}", if is_stacked { "/game/m0" } else { "/game/m{n}" })
  }

  check(packs.sum(pack => space.unload(pack).size) == count)
  check(space.mounts().is_empty() and Clock.monotonic() - start < 10s)
}

// Each mod has all of the game's folders, and its own value for one name in each.
fn many_mods() {
  start = Clock.monotonic()
  var space = Namespace<Int>.new()
  space.create_folder("/game")
  for folder in 0..100 {
    space.create_folder("/game/{folder}")
    for n in 0..200 {
      space.create_value("/game/{folder}/value{n}", -1)
      space.create_link("/game/{folder}/link{n}", "value{n}")
    }
  }

  for n in 0..100 {
    space.create_folder("/mod{n}")
    for folder in 0..100 {
      space.create_folder("/mod{n}/{folder}")
      space.create_value("/mod{n}/{folder}/value{n}", n)
    }

    space.overlay("/mod{n}", "/game")
  }

  for folder in 0..100 {
    for n in 0..200 {
      check(space.get("/game/{folder}/link{n}") == if n < 100 { n } else { -1 })
    }
  }

  check(space.audit().is_empty())
  for mount in space.mounts() { space.undo_mount(mount) }
  check(space.get("/game/0/link0") == -1 and Clock.monotonic() - start < 10s)
}

// Returns the paths that an audit lists, which it has to do well within ten seconds.
fn quick_audit(space: Namespace<Int>) -> List<Text> {
  start = Clock.monotonic()
  broken = space.audit()
  check(Clock.monotonic() - start < 10s)
  broken.map(link => link.path)
}

// Each mod has 100 links to its own textures.
fn linked_mods() {
  var space = Namespace<Int>.new()
  space.create_folder("/game")
  for mod in 0..2000 {
    for n in 0..100 {
      space.create_value("/m{mod}/tex/n{mod}_{n}", n, make_parents: true)
      space.create_link("/m{mod}/ui/n{mod}_{n}", "../tex/n{mod}_{n}", make_parents: true)
    }

    space.overlay("/m{mod}", "/game")
  }

  check(quick_audit(space).is_empty())
  space.remove("/m7/tex/n7_3")
  check(quick_audit(space) == ["/game/ui/n7_3", "/m7/ui/n7_3"])
}

// What a mod can add, and at how many paths each one is broken.
table Content    | broken_paths: Int {
  own_links      | 0
  base_links     | 0
  absolute_links | 0
  chained_links  | 0
  lost_links     | 2
  folders        | 0
  own_folder     | 0
  shared_value   | 0
}

fn add_to_mod(edit space: Namespace<Int>, content: Content, mod: Str, name: Str) {
  space.create_value("{mod}/tex/{name}", 1, make_parents: true)
  (path, target) = match content {
    :own_links => ("ui/{name}", "../tex/{name}")
    :base_links => ("ui/{name}", "/game/tex/base")
    :absolute_links => ("ui/{name}", "/game/tex/{name}")
    :chained_links => {
      space.create_link("{mod}/tex/{name}.old", name)
      ("{name}", "tex/{name}.old")
    }
    :lost_links => ("ui/{name}", "../tex/{name}.old")
    :folders => ("{name}/ui/link", "../../tex/{name}")
    :own_folder => ("{mod.trim_prefix("/")}/{name}", ".")
    :shared_value => {
      space.create_value("{mod}/tex/logo", 1) catch :already_exists(_) {}
      ("ui/{name}", "../tex/logo")
    }
  }

  space.create_link("{mod}/{path}", target, make_parents: true)
}

// If the work for an entry grew with the number of mods, this would take a minute or more.
fn mods_of(content: Content) {
  var space = Namespace<Int>.new()
  for mod in 0..5000 {
    for n in 0..30 { add_to_mod(edit space, content, "/m{mod}", "n{mod}_{n}") }
  }

  space.create_value("/game/tex/base", 0, make_parents: true)
  for mod in 0..5000 { space.overlay("/m{mod}", "/game") }
  check(quick_audit(space).size == content.broken_paths * 5000 * 30)
}

fn deep_overlay() {
  var space = Namespace<Int>.new()
  for top in ["/game", "/mod"] {
    space.create_folder(top)
    space.create_value("{top}{top}", 7)
    if top == "/game" { space.create_link("/game/link", "mod") }
    for _ in 0..200_000 {
      space.create_folder("/new")
      space.move(top, "/new/d")
      space.move("/new", top)
    }
  }

  space.overlay("/mod", "/game")
  bottom = "/game" + "/d".repeat(200_000)
  check(space.list(bottom) == ["game", "link", "mod"] and space.audit().is_empty())
  check(space.replace("{bottom}/link", 8) == 7)
  space.overlay("/mod" + "/d".repeat(200_000), bottom)
  space.unmount(bottom)
}

fn stacked_overlays() {
  var space = Namespace<Int>.new()
  space.create_folder("/point")
  space.create_link("/point/link", "0")
  for n in 0..5000 {
    space.create_folder("/{n}")
    space.create_value("/{n}/{n}", n)
    space.overlay("/{n}", "/point")
  }

  check(space.list("/point").size == 5001 and space.get("/point/link") == 0)
  check(space.audit().is_empty())
  for _ in 0..5000 { space.unmount("/point") }
}

fn manifest() {
  start = Clock.monotonic()
  var space = Namespace<Int>.new()
  for i in 0..100 {
    for j in 0..100 {
      for k in 0..10 {
        space.create_value("/big/d{i}/e{j}/v{k}", k, make_parents: true)
      }
    }
  }

  check(space.list("/big").size == 100 and space.get("/big/d99/e99/v9") == 9)
  path = "/d".repeat(20_000) + "/x"
  space.create_value(path, 7, make_parents: true)
  check(space.get(path) == 7 and Clock.monotonic() - start < 10s)
}

// The later paths have as many levels that exist as missing ones.
fn deep_parents() {
  var space = Namespace<Int>.new()
  half = "/d".repeat(200_000)
  space.create_folder("{half}/x", make_parents: true)
  space.create_link("{half}{half}/link", "/", make_parents: true)

  var is_refused = false
  space.move("/d", "{half}/x{half}", make_parents: true) catch :inside_itself(_) {
    is_refused = true
  }

  check(is_refused and space.list("{half}/x").is_empty())

  space.move("{half}{half}/link", "{half}/x{half}/link", make_parents: true)
  check(space.list("{half}/x{half}/link") == ["d"] and space.list("{half}{half}").is_empty())
}

fn timed<E>(name: Str, run: fn() fails E) fails E {
  start = Clock.monotonic()
  run()
  Console.print("{name}: {Clock.monotonic() - start}")
}

fn main() {
  timed("wide", wide)
  timed("deep", deep)
  timed("long chain", long_chain)
  timed("many mounts", many_mounts)
  timed("undo 20,000 mounts", () => undo_separate_mounts(20_000))
  timed("undo 200,000 mounts", () => undo_separate_mounts(200_000))
  timed("undo from below", undo_from_below)
  timed("unload 20,000 mods", () => unload_mods(20_000, false, ["/mods"]))
  timed("unload their game", () => unload_mods(20_000, false, ["/game"]))
  timed("unload them from one point", () => unload_mods(20_000, true, ["/mods"]))
  timed("unload each", () => unload_mods(20_000, false, List.filled_by(20_000, n => "/mods/m{n}")))
  timed("100 mods", many_mods)
  timed("2,000 mods with links", linked_mods)
  for content in Content.all {
    timed("5,000 mods with {content.name}", () => mods_of(content))
  }

  timed("deep overlay", deep_overlay)
  timed("5,000 stacked overlays", stacked_overlays)
  timed("a manifest of 100,000 paths", manifest)
  timed("200,000 missing levels", deep_parents)
}
