// Audits packs that mount each other at random, which gives each link a great many paths.
import namespace { BrokenLink, Namespace }
import random
import ./helpers { broken_paths, build, pick }

// Every pack has x and y, and /packs has only x. So these work wherever a pack is seen, though
// some leave it.
const working_targets: List<Text> = [
  "x", ".", "/packs/x", "old/../y", "../x", "../..", "../../..", "/outside/up",
]

// What every pack's links and mounts need.
fn without_packs() -> Namespace<Text> {
  build(["/empty/", "/packs/", "/packs/x = x", "/outside/", "/outside/up -> .."])
}

fn earlier_pack(edit rng: random.Rng, pack: Int) -> Text {
  "/packs/{max(0, pack - 1 - rng.below(3))}"
}

fn add_pack(edit space: Namespace<Text>, edit rng: random.Rng, pack: Int, has_overlays: Bool) {
  at = "/packs/{pack}"
  space.create_folder(at)
  for name in ["x", "y"] { space.create_value("{at}/{name}", name) }
  space.create_folder("{at}/old")
  space.create_link("{at}/old/lost", "nowhere")
  space.mount("/empty", "{at}/old")

  space.create_link("{at}/link", pick(edit rng, working_targets))
  space.create_link("{at}/alias", "link")
  if pack == 0 { return }

  for slot in 0..2 + rng.below(3) {
    space.create_folder("{at}/{slot}")
    space.mount(earlier_pack(edit rng, pack), "{at}/{slot}")
    if has_overlays { space.overlay(earlier_pack(edit rng, pack), "{at}/{slot}") }
  }
}

test "the audit's work doesn't grow with paths that it has no need to report" (seed: u64) {
  var rng = random.new(seed)
  var space = without_packs()
  var broken = List<Text>()
  for pack in 0..80 {
    add_pack(edit space, edit rng, pack, has_overlays: false)
    if rng.below(4) == 0 {
      // This works wherever the pack is mounted, so just one of its paths is broken.
      space.create_link("/packs/{pack}/sibling", "../y")
      broken.push("/packs/{pack}/sibling")
    }
  }

  expect broken_paths(space) == broken.sorted()

  // Now this link is broken at every path, but a mount hides all of them.
  space.create_link("/packs/{rng.below(80)}/lost", "nowhere")
  space.mount("/empty", each("/packs", "/"))
  expect space.audit() == []
}

// A target that wanders around its pack from `depth` folders down, and ends at the entry `goal`.
fn wandering_target(edit rng: random.Rng, depth: Size, goal: Str) -> Text {
  var target = "../".repeat(depth)
  for _ in 0..rng.below(20) {
    target.add(pick(edit rng, ["./", "old/../", "d/d/../../", "d/../d/../"]))
  }

  target + goal
}

test "a link that stays in its pack, or starts again at the root, isn't tried by every path" (
  seed: u64,
) {
  var rng = random.new(seed)
  var space = without_packs()
  for pack in 0..60 { add_pack(edit space, edit rng, pack, has_overlays: false) }

  // Each link leads to the one before, by a relative or an absolute target.
  space.create_folder("/packs/0/d/d", make_parents: true)
  var goal = "x"
  for n in 0..30 {
    depth = rng.below(3)
    target = match rng.below(5) {
      0 => "/packs/../packs/0/{wandering_target(edit rng, 0, goal)}"
      else => wandering_target(edit rng, depth, goal)
    }

    goal = "{"d/".repeat(depth)}link{n}"
    space.create_link("/packs/0/{goal}", target)
  }

  expect space.get("/packs/0/{goal}") == "x" and space.audit() == []
}

fn broken_at_or_below(space: Namespace<Text>, path: Str) -> List<BrokenLink> {
  match space.inspect(path).entry {
    :folder => space.list(path).flat_map(name => broken_at_or_below(space, "{path}/{name}"))
    :value(_) => []
    :link(target) => {
      _ = space.resolve(path) catch problem { return [BrokenLink { path, target, problem }] }
      []
    }
  }
}

fn broken_by_every_path(space: Namespace<Text>) -> List<BrokenLink> {
  broken_at_or_below(space, "/packs").sorted_by(link => link.path[..])
}

fn random_names(edit rng: random.Rng, names: [Text], most: Size) -> Text {
  List.filled_by(1 + rng.below(most), _ => pick(edit rng, names)).join("/")
}

// Whether a target's ".." steps all come first, or are mixed with its names.
type TargetShape = up_then_down | up_and_down

fn random_target(edit rng: random.Rng, shape: TargetShape, pack: Int) -> Text {
  match shape {
    :up_then_down => {
      names = random_names(edit rng, ["a", "b", "y", "0", "2", "3"], 2)
      "../".repeat(rng.below(4)) + names
    }
    :up_and_down => {
      steps = random_names(edit rng, ["..", "..", "..", "old", "0", "2", "a", "b"], 5)
      if rng.below(6) == 0 { "/packs/{pack}/{steps}" } else { steps }
    }
  }
}

fn expect_exact_audit(seed: u64, shape: TargetShape, has_overlays: Bool) {
  var rng = random.new(seed)
  var space = without_packs()
  for pack in 0..5 {
    add_pack(edit space, edit rng, pack, has_overlays)
    for name in ["a", "b"] {
      space.create_link("/packs/{pack}/{name}", random_target(edit rng, shape, pack))
    }
  }

  expect space.audit() == broken_by_every_path(space)
}

// A thorough run limits the inputs for each test, so each shape has a test of its own.
test "with a few packs, the audit finds just what trying every path does" (seed: u64) {
  expect_exact_audit(seed, :up_then_down, has_overlays: each(false, true))
}

test "the audit finds just what trying every path does, for targets that go up and down" (
  seed: u64,
  has_overlays: Bool,
) {
  expect_exact_audit(seed, :up_and_down, has_overlays)
}

// Few names are shared by many mods, so most entries are hidden or merged, and are often looked
// for.
test "with many mods, the audit finds just what trying every path does" (seed: u64) {
  var rng = random.new(seed)
  var space = build(["/packs/", "/packs/game/", "/packs/other/", "/packs/hd/", "/packs/hd/a = 1"])
  for mod in 0..1 + rng.below(30) {
    at = "/packs/{mod}"
    space.create_folder(at)
    for n in 0..rng.below(8) {
      path = "{at}/{random_names(edit rng, ["a", "b", "c", "d"], 2)}"
      target = random_names(edit rng, ["a", "b", "c", "d", "..", "..", "..", "link0_0"], 5)
      {
        match rng.below(12) {
          0 => space.create_value(path, "1", make_parents: true)
          1 => _ = space.mount("/packs/hd", path)
          2..=5 => space.create_folder(path, make_parents: true)
          else => space.create_link("{path}/link{mod}_{n}", target, make_parents: true)
        }
      } catch :already_exists(_) | :missing(_) | :not_a_folder(_) {}
    }

    space.overlay(at, "/packs/game")
    if rng.below(2) == 0 { space.overlay(at, "/packs/other") }
  }

  expect space.audit() == broken_by_every_path(space)
}
