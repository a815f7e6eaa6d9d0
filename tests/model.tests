// A slow, plain namespace to compare the package with. It has no ids: an entry is kept under its
// stored path, and a path is resolved by recursion. It uses the package's types, but none of its
// code.
import namespace { Entry, Mount, Problem, Step }

pub data Model {
  entries: Map<Text, Entry<Int>> = Map.of_pairs([("/", :folder)]),
  mounts: List<Mount> = [],
  link_limit: Size,
}

// All but `path` are stored paths. `named` and `shown` only differ at a mount.
pub data Spot {
  path: Text,
  named: Text,
  shown: Text,
  layers: List<Text>,
  higher_layers: List<Text>,  // Those of every folder higher up the path.
  is_read_only: Bool,
  merging: List<Text>,  // The folders of its name that merge there, top first.
}

// How far a lookup has got. The trail has each spot from the root to where it stands.
data Journey { trail: List<Spot> = [], followed: List<Text> = [], steps: List<Step> = [] }

fn Journey.here(self) -> Spot { @trail[@trail.size - 1] }

fn below(folder: Str, name: Str) -> Text { "{folder.trim_suffix("/")}/{name}" }

fn names_of(path: Str) -> List<Str> { path.split('/').filter(name => name != "") }

fn folder_of(path: Str) -> Text { "/{names_of(path.cut_last('/').0).join("/")}" }

fn is_within(path: Str, top: Str) -> Bool { path == top or path.starts_with("{top}/") }

fn Model.mounts_at(self, point: Str) -> List<Mount> {
  @mounts.filter(mount => mount.point == point)
}

// Returns the layers that these entries of one name make, and how many of the entries merge.
fn Model.merge(self, entries: [Text]) -> (List<Text>, Int) {
  var layers = List<Text>()
  for at, entry in entries {
    if @entries[entry] != :folder { return (layers, at) }
    for mount in @mounts_at(entry).reversed() {
      layers.push_unique(mount.source)
      if not mount.is_overlay { return (layers, at + 1) }
    }

    layers.push_unique(entry)
  }

  (layers, entries.size)
}

fn Model.root(self) -> Spot {
  (layers, _) = @merge(["/"])
  Spot {
    path: "/",
    named: "/",
    shown: layers[0],
    layers,
    higher_layers: [],
    is_read_only: false,
    merging: ["/"],
  }
}

// Returns what a name finds in a folder. If that's nothing, it's where a new entry would go.
fn Model.spot(self, folder: Spot, name: Str) -> Spot {
  on_top = below(folder.shown, name)
  entries = folder.layers.map(layer => below(layer, name)).filter(stored => @entries.has(stored))
  named = entries.first() else on_top
  (layers, merged) = @merge(entries)
  Spot {
    path: below(folder.path, name),
    named,
    shown: layers.first() else named,
    layers,
    higher_layers: folder.higher_layers + folder.layers,
    is_read_only: named != on_top or (folder.is_read_only and @mounts_at(folder.named) == []),
    merging: entries[..merged],
  }
}

fn Model.names_seen(self, folder: Spot) -> List<Text> {
  Set.of(folder.layers.flat_map(layer => @names_in(layer))).keys().sorted()
}

fn fall_through(folder: Spot, spot: Spot) -> List<Step> {
  layer = folder_of(spot.named)
  if layer == folder.shown { [] } else { [:fall_through(layer)] }
}

fn Model.names_in(self, folder: Str) -> List<Text> {
  inside = @entries.keys().filter(path => path != "/" and folder_of(path) == folder)
  inside.map(path => "{path.cut_last('/').1 else ""}").sorted()
}

fn Model.check_folder(self, spot: Spot) fails Problem {
  if @entries[spot.shown] != :folder { fail :not_a_folder(spot.path) }
}

pub fn Model.find(self, path: Str) -> Spot fails Problem {
  var journey = Journey {}
  @set_out(edit journey, path)
  journey.here()
}

pub fn Model.trace(self, path: Str) -> List<Step> {
  var journey = Journey {}
  @set_out(edit journey, path) catch _ {}
  journey.steps
}

// Returns the link that a path's last name is, and otherwise whatever the path leads to.
pub fn Model.inspect(self, path: Str) -> (Spot, List<Step>) fails Problem {
  spot = @slot(path, is_taken: true) catch _ { return (@find(path), @trace(path)) }
  if @entries[spot.named] is not :link(_) { return (@find(path), @trace(path)) }
  folder = folder_of("/{names_of(path).join("/")}")
  (spot, @trace(folder) + fall_through(@find(folder), spot) + [:down(spot.path)])
}

fn Model.set_out(self, edit journey: Journey, path: Str) fails Problem {
  if path == "" { fail :empty_path }
  @go(edit journey, "/{path}", [])
}

fn Model.arrive(self, edit journey: Journey, spot: Spot, step: Step) {
  journey.trail.push(spot)
  journey.steps.push(step)
  if @mounts.any(mount => mount.point == spot.named) {
    journey.steps.push(:mount(spot.path, spot.shown))
  }
}

fn Model.go(self, edit journey: Journey, path: Str, open: [Text]) {
  if path.starts_with("/") {
    journey.trail.clear()
    @arrive(edit journey, @root(), :start)
  }

  for name in names_of(path) {
    here = journey.here()
    @check_folder(here)
    if name == ".." {
      journey.trail.truncate(max(1, journey.trail.size - 1))
      journey.steps.push(:up(journey.here().path))
    }

    if name == ".." or name == "." { continue }

    next = @spot(here, name)
    journey.steps.append(fall_through(here, next))
    match @entries.get(next.named) else fail Problem.missing(next.path) {
      :link(target) => {
        if open.find(next.path) is some(at) { fail Problem.link_loop(open[at..]) }
        journey.followed.push(next.path)
        if journey.followed.size > @link_limit { fail Problem.too_many_links(journey.followed) }
        journey.steps.push(:link(next.path, target))
        @go(edit journey, target, open + [next.path])
      }
      else => @arrive(edit journey, next, :down(next.path))
    }
  }
}

fn Model.slot(self, path: Str, is_taken: Bool) -> Spot fails Problem {
  if path == "" { fail :empty_path }
  var names = names_of(path)
  name = names.pop() else "."
  if name == "." or name == ".." { fail :no_name(path) }

  folder = @find("/{names.join("/")}")
  @check_folder(folder)
  spot = @spot(folder, name)
  if is_taken and not @entries.has(spot.named) { fail :missing(spot.path) }
  if not is_taken and @entries.has(spot.named) { fail :already_exists(spot.path) }
  spot
}

// Returns a slot that may be changed.
fn Model.open_slot(self, path: Str, is_taken: Bool) -> Spot fails Problem {
  spot = @slot(path, is_taken)
  if spot.is_read_only or spot.merging.size > 1 { fail :read_only(spot.path) }
  spot
}

// Returns the stored paths of the folders that a new entry's path needs, and then the entry's own.
fn Model.new_paths(self, path: Str, make_parents: Bool) -> (List<Text>, Text) fails Problem {
  names = names_of(path)
  if make_parents and names.last() != "." {
    for at in 1..names.size {
      so_far = "/{names[..at].join("/")}"
      _ = @slot(so_far, is_taken: false) catch _ { continue }
      if names[at..].has("..") { break }

      var folders = List<Text>(), stored = @open_slot(so_far, is_taken: false).named
      for name in names[at..].filter(name => name != ".") {
        folders.push(stored)
        stored = below(stored, name)
      }

      return (folders, stored)
    }
  }

  ([], @open_slot(path, is_taken: false).named)
}

pub fn Model.get(self, path: Str) -> Int fails Problem {
  spot = @find(path)
  :value(value) = @entries[spot.shown] else fail :not_a_value(spot.path)
  value
}

pub fn Model.list(self, path: Str) -> List<Text> fails Problem {
  spot = @find(path)
  @check_folder(spot)
  @names_seen(spot)
}

pub fn Model.create(edit self, path: Str, entry: Entry<Int>, make_parents: Bool) fails Problem {
  if entry == :link("") { fail :empty_path }
  (folders, stored) = @new_paths(path, make_parents)
  for folder in folders { @entries[folder] = :folder }
  @entries[stored] = entry
}

pub fn Model.replace(edit self, path: Str, value: Int) -> Int fails Problem {
  previous = @get(path)
  spot = @find(path)
  if spot.is_read_only { fail :read_only(spot.path) }
  @entries[spot.shown] = :value(value)
  previous
}

// Returns the mounts that a removal of this path may name when it refuses.
pub fn Model.mounts_within(self, path: Str) -> List<Mount> fails Problem {
  top = @slot(path, is_taken: true).named
  @mounts.filter(mount => is_within(mount.source, top) or is_within(mount.point, top))
}

pub fn Model.remove(edit self, path: Str, is_recursive: Bool) -> Entry<Int> fails Problem {
  spot = @open_slot(path, is_taken: true)
  for mount in @mounts_within(path) {
    if is_recursive or [mount.source, mount.point].has(spot.named) { fail :in_use(mount) }
  }

  if not is_recursive and @names_in(spot.named) != [] { fail :not_empty(spot.path) }
  removed = @entries[spot.named]
  @entries.retain((stored, _) => not is_within(stored, spot.named))
  removed
}

pub fn Model.unload(edit self, path: Str) -> List<Mount> fails Problem {
  top = @open_slot(path, is_taken: true).named
  undone = @mounts_within(path)
  @mounts.retain(mount => not undone.has(mount))
  @entries.retain((stored, _) => not is_within(stored, top))
  undone
}

fn moved(path: Str, from: Str, to: Str) -> Text {
  if is_within(path, from) { to + path.trim_prefix(from) } else { path }
}

pub fn Model.move(edit self, path: Str, new_path: Str, make_parents: Bool) fails Problem {
  spot = @open_slot(path, is_taken: true)
  from = spot.named
  (folders, to) = @new_paths(new_path, make_parents)
  var after = Model {
    entries: Map.of_pairs(@entries.map((stored, entry) => (moved(stored, from, to), entry))),
    mounts: @mounts.map(mount => Mount {
      source: moved(mount.source, from, to),
      point: moved(mount.point, from, to),
      is_overlay: mount.is_overlay,
    }),
    link_limit: @link_limit,
  }

  for folder in folders { after.entries[folder] = :folder }
  if is_within(to, from) or after.is_bottomless("/", []) { fail :inside_itself(spot.path) }
  self = after
}

pub fn Model.mount(edit self, source: Str, point: Str, is_overlay: Bool) -> Text fails Problem {
  source_spot = @find(source)
  @check_folder(source_spot)
  if source_spot.layers.size > 1 { fail :several_layers(source_spot.path) }
  point_spot = @find(point)
  @check_folder(point_spot)
  if point_spot.higher_layers.has(point_spot.named) { fail :inside_itself(point_spot.path) }
  @mounts.push(Mount { source: source_spot.shown, point: point_spot.named, is_overlay })
  if @is_bottomless("/", []) {
    _ = @mounts.pop()
    fail :inside_itself(source_spot.path)
  }

  point_spot.path
}

pub fn Model.unmount(edit self, point: Str) fails Problem {
  spot = @find(point)
  for folder in spot.merging {
    at = @mounts.find_last_where(mount => mount.point == folder) else continue
    _ = @mounts.remove(at)
    return
  }

  fail :not_mounted(spot.path)
}

pub fn Model.undo_mount(edit self, mount: Mount) fails Problem {
  at = @mounts.find_last(mount) else fail :no_such_mount(mount)
  _ = @mounts.remove(at)
}

// Whether going down from a folder, now or after some unmounts, can meet the same folder twice.
// An overlay counts as an ordinary mount.
fn Model.is_bottomless(self, folder: Str, passed: [Text]) -> Bool {
  if passed.any(other => other == folder) { return true }
  for name in @names_in(folder) {
    child = below(folder, name)
    layers = @mounts.filter(mount => mount.point == child).map(mount => mount.source) + [child]
    if layers.any(layer => @is_bottomless(layer, passed + ["{folder}"])) { return true }
  }

  false
}

// Returns all that someone would see by listing every folder.
pub fn Model.visible(self) -> List<Spot> { @visible_from(@root()) }

fn Model.visible_from(self, spot: Spot) -> List<Spot> {
  var spots: List<Spot> = [spot]
  for name in @names_seen(spot) { spots.append(@visible_from(@spot(spot, name))) }

  spots
}
