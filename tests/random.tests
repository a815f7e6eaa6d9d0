// Plays drawn calls on a namespace and on the model, and checks that play meets the rare cases.
import namespace { Namespace, Problem, Resolution }
import random
import ./compare { expect_same_change, expect_same_lookup }
import ./draws { Call, Change }
import ./model { Model }

// Folders with the same names at each level, so that an overlay has something to merge.
const twin_folders: List<Text> = [
  "/a", "/b", "/ab", "/a/a", "/a/b", "/b/a", "/b/b", "/ab/a", "/a/a/a", "/b/a/a", "/b/a/b",
]

// Parents make the tree grow much faster, so those games are shorter.
table Game              | turns: Size | folders: List<Text> {
  mounts                | 100         | []
  overlays              | 100         | twin_folders
  mounts_with_parents   | 30          | []
  overlays_with_parents | 30          | twin_folders
}

fn Game.draw(self, edit rng: random.Rng, known: [Text], model: Model) -> Call {
  call = match self {
    :mounts | :mounts_with_parents => draws.call_without_overlays(edit rng, known, model.mounts)
    :overlays | :overlays_with_parents => draws.call_with_overlays(edit rng, known, model.mounts)
  }

  match self {
    :mounts | :overlays => call
    :mounts_with_parents | :overlays_with_parents => draws.with_parents(edit rng, call)
  }
}

// What happened in one turn. `inspected` is what a winding path led to, just before the call.
data Turn {
  before: Model,
  inspected: Resolution<Int>?,
  call: Call,
  problem: Problem?,
  after: Model,
}

fn play(game: Game, seed: u64, link_limit: Size) -> ignorable List<Turn> {
  var rng = random.new(seed), turns = List<Turn>()
  var space = Namespace<Int>.new(link_limit), model = Model { link_limit }
  for folder in game.folders {
    space.create_folder(folder)
    model.create(folder, :folder, make_parents: false)
  }

  for number in 0..game.turns {
    before = copy model
    known = model.visible().map(spot => spot.path)
    call = Call { ..game.draw(edit rng, known, model), value: number }
    winding = draws.winding_path(edit rng, known)

    expect_same_lookup(space, model, winding)
    inspected: Resolution<Int>? = space.inspect(winding) catch _ { none }
    problem = expect_same_change(edit space, edit model, call)
    turns.push(Turn { before, inspected, call, problem, after: model })
  }

  turns
}

type SmallLimit = Int where 0 <= it <= 6

test "it agrees with the model" (seed: u64, link_limit: SmallLimit) {
  play(:mounts, seed, link_limit)
}

test "it agrees with the model when there are overlays" (seed: u64, link_limit: SmallLimit) {
  set_time_limit(120s)
  play(:overlays, seed, link_limit)
}

test "it agrees with the model when parents are made" (
  seed: u64,
  link_limit: SmallLimit,
  has_overlays: Bool,
) {
  set_time_limit(120s)
  play(if has_overlays { :overlays_with_parents } else { :mounts_with_parents }, seed, link_limit)
}

// Returns every turn of the games with the first few seeds.
fn sample(game: Game, seeds: Size) -> List<Turn> {
  var turns = List<Turn>()
  for seed in 0..seeds { turns.append(play(game, u64(seed), 1 + seed % 3)) }
  turns
}

fn outcomes_of(turns: [Turn]) -> List<(Change, Problem?)> {
  turns.map(turn => (turn.call.change, turn.problem))
}

// Whether one of the unmounts that were compared took a mount off a merging folder but the first.
fn Turn.has_unmounted_below(self) -> Bool {
  points = @after.mounts.map(mount => mount.point)
  @after.visible()
    .any(spot => not points.has(spot.named) and spot.merging.any(folder => points.has(folder)))
}

// Whether an unload was compared, and undid a mount.
fn Turn.has_unloaded(self) -> Bool {
  var model = copy @before
  undone = model.unload(@call.path) catch _ { return false }
  @call.is_removal() and not undone.is_empty()
}

test "random play makes every change, and meets the rare refusals and routes" {
  turns = sample(:mounts, 30)
  outcomes = outcomes_of(turns)
  for change in draws.without_overlays { expect outcomes.has((change, none)) }
  expect outcomes.any(outcome => outcome is (:move, some(:inside_itself(_))))
  expect outcomes.any(outcome => outcome is (:mount, some(:inside_itself(_))))
  expect outcomes.any(outcome => outcome is (:remove_all, some(:in_use(_))))
  expect outcomes.any(outcome => outcome is (:undo_mount, some(:no_such_mount(_))))
  expect outcomes.any(outcome => outcome is (_, some(:link_loop([_, _, ..]))))
  expect outcomes.any(outcome => outcome is (_, some(:too_many_links(_))))

  // One inspection gets to a link by way of another link, a parent step and a mount.
  expect turns
    .filter_map(turn => turn.inspected)
    .any(
      found => found.entry is :link(_)
        and found.steps.any(step => step is :link(_, _))
        and found.steps.any(step => step is :up(_))
        and found.steps.any(step => step is :mount(_, _))
    )
}

test "random play with overlays meets each of their refusals, and falls through twice on a path" {
  turns = sample(:overlays, 30)
  outcomes = outcomes_of(turns)
  for change in Change.all { expect outcomes.has((change, none)) }
  for change in [Change.folder, :value, :link, :replace, :move, :remove, :remove_all] {
    expect outcomes.any(outcome => outcome.0 == change and outcome.1 is some(:read_only(_)))
  }

  expect outcomes.any(outcome => outcome is (:mount, some(:several_layers(_))))
  expect outcomes.any(outcome => outcome is (:overlay, some(:inside_itself(_))))
  expect outcomes.any(outcome => outcome is (:undo_overlay, some(:no_such_mount(_))))
  expect turns
    .filter_map(turn => turn.inspected)
    .any(found => found.steps.count(step => step is :fall_through(_)) > 1)
  expect turns.any(turn => turn.has_unmounted_below()) and turns.any(turn => turn.has_unloaded())
}

test "random play makes parents in each call that can, and meets their refusals" {
  turns = sample(:overlays_with_parents, 60)
  outcomes = outcomes_of(turns)
  made_parents = turns.filter(turn => turn.after.entries.size > turn.before.entries.size + 1)
  for change in [Change.folder, :value, :link, :move] {
    expect made_parents.any(turn => turn.call.change == change)
    expect outcomes.any(outcome => outcome.0 == change and outcome.1 is some(:read_only(_)))
    expect outcomes.any(outcome => outcome.0 == change and outcome.1 is some(:missing(_)))
  }

  expect outcomes.any(outcome => outcome is (:move, some(:inside_itself(_))))
}
