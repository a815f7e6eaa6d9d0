// Audits packs that mount each other at random, which gives far more paths than could be tried.
import namespace { Namespace }
import random
import ./helpers { build }

// Every pack has x and y, and /packs has only x. So these work wherever a pack is seen, though
// some leave it.
const working_targets: List<Text> = [
  "x", ".", "/packs/x", "old/../y", "../x", "../..", "../../..", "/outside/up",
]

fn add_pack(edit space: Namespace<Text>, edit rng: random.Rng, pack: Int) {
  at = "/packs/{pack}"
  space.create_folder(at)
  for name in ["x", "y"] { space.create_value("{at}/{name}", name) }
  space.create_folder("{at}/old")
  space.create_link("{at}/old/lost", "nowhere")
  space.mount("/empty", "{at}/old")

  space.create_link("{at}/link", rng.choice(working_targets) else panic("not empty"))
  space.create_link("{at}/alias", "link")
  if pack == 0 { return }

  for slot in 0..2 + rng.below(3) {
    space.create_folder("{at}/{slot}")
    space.mount("/packs/{max(0, pack - 1 - rng.below(3))}", "{at}/{slot}")
  }
}

test "the audit's work doesn't grow with paths that it has no need to report" (seed: u64) {
  var rng = random.new(seed)
  var space = build(["/empty/", "/packs/", "/packs/x = x", "/outside/", "/outside/up -> .."])
  var broken = List<Text>()
  for pack in 0..80 {
    add_pack(edit space, edit rng, pack)
    if rng.below(4) == 0 {
      // This works wherever the pack is mounted, so just one of its paths is broken.
      space.create_link("/packs/{pack}/sibling", "../y")
      broken.push("/packs/{pack}/sibling")
    }
  }

  expect space.audit().map(link => link.path) == broken.sorted()

  // Now this link is broken at every path, but a mount hides all of them.
  space.create_link("/packs/{rng.below(80)}/lost", "nowhere")
  space.mount("/empty", each("/packs", "/"))
  expect space.audit() == []
}
