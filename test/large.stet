// Runs the built package on namespaces that are very wide, very deep, or full of links or mounts.
import namespace { Namespace }

fn check(is_right: Bool) {
  if not is_right { panic("wrong answer") }
}

fn wide() {
  var space = Namespace<Int>.new()
  space.create_folder("/values")
  space.create_folder("/links")
  for n in 0..200_000 {
    space.create_value("/values/{n}", n)
    space.create_link("/links/{n}", "../values/{n}")
  }

  for n in 0..200_000 { check(space.get("/links/{n}") == n) }
  check(space.audit().is_empty())
  space.remove_all("/values")
  check(space.audit().size == 200_000)
}

fn deep() {
  // Each pass wraps the tree in one more folder.
  var space = Namespace<Int>.new()
  space.create_folder("/d")
  space.create_value("/d/x", 7)
  space.create_link("/d/link", "x")
  for _ in 1..200_000 {
    space.create_folder("/new")
    space.move("/d", "/new/d")
    space.move("/new", "/d")
  }

  bottom = "/d".repeat(200_000)
  check(space.get("{bottom}/link") == 7)
  check(space.resolve("/d".repeat(5000)).steps.size == 5001)
  check(space.audit().is_empty())

  var is_refused = false
  space.move("/d", "{bottom}/d") catch :inside_itself(_) { is_refused = true }
  check(is_refused)

  space.mount(bottom, bottom)
  for mount in space.mounts() { space.undo_mount(mount) }

  space.remove_all("/d")
  check(space.list("/").is_empty())
}

fn long_chain() {
  var space = Namespace<Int>.new(link_limit: 1_000_000)
  for n in 0..200_000 { space.create_link("/{n}", "{n + 1}") }
  space.create_value("/200000", 7)
  check(space.resolve("/0").entry == :value(7))

  space.remove("/200000")
  space.create_link("/200000", "0")
  var loop_size = 0
  _ = space.resolve("/0") catch :link_loop(links) { loop_size = links.size }
  check(loop_size == 200_001)
}

fn many_mounts() {
  var space = Namespace<Int>.new()
  space.create_folder("/shared")
  space.create_link("/shared/lost", "nowhere")
  for n in 0..100_000 {
    space.create_folder("/{n}")
    space.mount("/shared", "/{n}")
  }

  for n in 0..100_000 { space.create_link("/shared/{n}", ".") }
  check(space.audit().size == 100_001 and space.mounts().size == 100_000)
  for n in 0..100_000 { space.unmount("/{n}") }
  space.remove_all("/shared")
}

// Each folder is mounted over a point of its own, so no undo should read another mount.
fn undo_separate_mounts(count: Size) {
  start = Clock.monotonic()
  var space = Namespace<Int>.new()
  for n in 0..count {
    space.create_folder("/source{n}")
    space.create_folder("/point{n}")
    space.mount("/source{n}", "/point{n}")
  }

  listed = space.mounts()
  check(listed.size == count)
  for mount in listed.reversed() { space.undo_mount(mount) }
  check(space.mounts().is_empty() and Clock.monotonic() - start < 10s)
}

fn undo_from_below() {
  var space = Namespace<Int>.new()
  space.create_folder("/point")
  for n in 0..20_000 {
    space.create_folder("/{n}")
    space.mount("/{n}", "/point")
  }

  for mount in space.mounts() {
    check(space.resolve("/point").stored_path == "/19999")
    space.undo_mount(mount)
  }

  check(space.mounts().is_empty())
}

fn timed<E>(name: Str, run: fn() fails E) fails E {
  start = Clock.monotonic()
  run()
  Console.print("{name}: {Clock.monotonic() - start}")
}

fn main() {
  timed("wide", wide)
  timed("deep", deep)
  timed("long chain", long_chain)
  timed("many mounts", many_mounts)
  timed("undo 20,000 mounts", () => undo_separate_mounts(20_000))
  timed("undo 200,000 mounts", () => undo_separate_mounts(200_000))
  timed("undo from below", undo_from_below)
}
