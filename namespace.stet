// A tree of named values, which resolves a path step by step and shows the route that it took.
//
// Every path starts at the root, with or without a leading slash. A call that fails changes
// nothing.
//
// A call that's given `make_parents: true` turns its path's first missing name, and each later one
// but the last, into a new folder inside the one before. It makes no name that a link's target has.

pub module

part core/audit, core/reading, core/rules/calls, core/proofs/audit

must only panic explicitly

import ./core/mount_table { Cover }
import ./core/paths { Part, parts_of }
import ./core/problem
import ./core/proofs/lookups
import ./core/rules/plain { Position, point_of, shown }
import ./core/survey {
  Survey, Trail, endings_start_alike, ends_with, ids_of, route_has_trail, trail_is_route,
}
import ./core/tree { Atlas, Id, Route, Sighting, Tree }
import ./core/walk { LastLink, Walk }

pub type Entry<T: Owned> = tree.Entry<T>
pub type Mount = problem.Mount
pub type Problem = problem.Problem
pub type Step = walk.Step

pub type Namespace<T: Owned> { tree: Tree<T>, pub readonly link_limit: Size }
  // A change that's refused changes nothing.
  claim every pub method {
    if fails { identical(self, old self) }
  }

  // The claims take the link limit from here, so it has to stay the one that was chosen.
  claim every pub method { @link_limit == old @link_limit }

  // Only mounting, unmounting and unloading change what's mounted over a folder.
  claim every pub method except [mount, overlay, unmount, undo_mount, unload] {
    identical(@tree.mounts, old @tree.mounts)
  }

  // Only creating adds an entry, apart from the parents that a move is asked for.
  claim every pub method except [create_folder, create_value, create_link, move] {
    @tree.adds_nothing(old @tree)
  }

pub data Resolution<T: Owned> {
  entry: Entry<T>,
  path: Text,         // The canonical path, which has no ".", ".." or link to follow.
  stored_path: Text,  // Its path if nothing were mounted. For a folder, that of its top layer.
  steps: List<Step>,
}

pub data BrokenLink { path: Text, target: Text, problem: Problem }

// Returns a namespace that has only its root folder. One path may pass through `link_limit` links.
pub fn Namespace.new(link_limit: Size = 40) -> Namespace<T> {
  claim result.link_limit == link_limit

  Namespace { tree: Tree<T>.new(), link_limit }
}

// Returns a copy of the entry that a path leads to, with its canonical path and the route there.
pub fn Namespace.resolve<T: Owned + Copy>(self, path: Str) -> Resolution<T> fails Problem {
  claim terminates
  claim never panics
  claim succeeds == (@route_to(path, :follow) is not none)
  claim if succeeds { result.entry is not :link(_) }
  claim if fails :too_many_links(links) { links.size == @link_limit + 1 }
  claim if succeeds {
    @route_to(path, :follow) is some(route) and @is_resolution(result, route)
  }

  claim if fails problem { @is_reason(problem, path, :follow) }
  claim if succeeds { @is_canonical(result.path, path, :follow) }

  @resolution(path, :follow)
}

// Like `resolve`, but if the path's last name is a link, this returns the link itself.
pub fn Namespace.inspect<T: Owned + Copy>(self, path: Str) -> Resolution<T> fails Problem {
  claim terminates
  claim never panics
  claim succeeds == (@route_to(path, :keep) is not none)
  claim if succeeds {
    @route_to(path, :keep) is some(route) and @is_resolution(result, route)
  }

  claim if fails problem { @is_reason(problem, path, :keep) }
  claim if succeeds { @is_canonical(result.path, path, :keep) }

  @resolution(path, :keep)
}

// Returns the route that `resolve` takes, as far as it gets, even if the path leads nowhere.
pub fn Namespace.explain(self, path: Str) -> List<Step> {
  claim terminates
  claim never panics

  var walk = Walk.new(@tree, @link_limit, is_traced: true)
  walk.follow(@tree, paths.parse(path)) catch _ {}
  walk.steps
}

// Returns the value that a path leads to, with no copy and no trace.
pub fn Namespace.get(self, path: Str) -> read T fails Problem {
  from self
  claim terminates
  claim never panics
  claim if @route_to(path, :follow) is some(route)
      and @tree.nodes.get(shown(@tree, route)) is some(node)
      and node.entry is :value(value) {
    succeeds and identical(result, value)
  } else {
    fails
  }

  walk = @walk(paths.parse(path))
  :value(value) = @tree.node(walk.shown(@tree)).entry else fail :not_a_value(walk.path(@tree))
  value
}

// Returns the names in the folder that a path leads to, from all its layers, in byte order.
pub fn Namespace.list(self, path: Str) -> List<Text> fails Problem {
  claim terminates
  claim never panics
  claim if @route_to(path, :follow) is some(route) and @tree.is_folder(shown(@tree, route)) {
    succeeds and result.is_sorted() and every name: Text {
      result.has(name) == (@tree.entry_at(route, name) is not none)
    }
  } else {
    fails
  }

  walk = @walk(paths.parse(path))
  _ = walk.folder(@tree)
  @tree.names_in(walk.layers(@tree))
}

pub fn Namespace.create_folder(edit self, path: Str, make_parents: Bool = false) fails Problem {
  claim terminates
  claim never panics except [tree.ids_ran_out]
  claim succeeds == (old self).is_free(path, make_parents)
  claim if succeeds { @has_created(old self, path, :folder, make_parents) }

  @create(path, :folder, make_parents)
}

pub fn Namespace.create_value(edit self, path: Str, take value: T, make_parents: Bool = false)
    fails Problem {
  claim terminates
  claim never panics except [tree.ids_ran_out]
  claim succeeds == (old self).is_free(path, make_parents)
  claim if succeeds { @has_created(old self, path, :value(value), make_parents) }

  @create(path, :value(value), make_parents)
}

// The target is stored as it's written, and needn't exist. Unless it starts with a slash, it's
// followed from the link's own folder.
pub fn Namespace.create_link(edit self, path: Str, target: Str, make_parents: Bool = false)
    fails Problem {
  claim terminates
  claim never panics except [tree.ids_ran_out]
  claim succeeds == ((old self).is_free(path, make_parents) and not target.is_empty())
  claim if succeeds { @has_created(old self, path, :link(target), make_parents) }

  if target.is_empty() { fail :empty_path }
  @create(path, :link(target), make_parents)
}

// Replaces the value that a path leads to, and returns the one that was there.
pub fn Namespace.replace(edit self, path: Str, take value: T) -> ignorable T fails Problem {
  claim terminates
  claim never panics
  claim if (old self).route_to(path, :follow) is some(route)
      and (old @tree).nodes.get(shown(old @tree, route)) is some(node)
      and node.entry is :value(previous)
      and not (old @tree).shows_read_only(route) {
    id = shown(old @tree, route)
    succeeds
      and identical(result, previous)
      and @tree.nodes.get(id) is some(now)
      and identical(now, tree.Node { ..node, entry: :value(value) })
      and @tree.keeps_all_but(old @tree, id)
  } else {
    fails
  }

  walk = @walk(paths.parse(path))
  if @tree.node(walk.shown(@tree)).entry is not :value(_) { fail :not_a_value(walk.path(@tree)) }
  if @tree.is_read_only(walk.route) { fail :read_only(walk.path(@tree)) }
  @tree.replace_value(walk.shown(@tree), value)
}

// Gives an entry a new path, which has to be free. A link is moved itself, and no link's target is
// rewritten. Only the new path gets parents.
pub fn Namespace.move(edit self, path: Str, new_path: Str, make_parents: Bool = false)
    fails Problem {
  claim terminates
  claim never panics except [tree.ids_ran_out]

  // Nothing is lost or overwritten.
  claim every id, node in old @tree.nodes {
    @tree.nodes.get(id) is some(now) and identical(now.entry, node.entry)
  }

  // It adds the new path's missing folders, and nothing else.
  claim if not make_parents { @tree.adds_nothing(old @tree) }
  claim if succeeds {
    (old self).site_for(new_path, make_parents) is some(site)
      and @tree.has_parents(old @tree, shown(old @tree, site.route), site.parents)
      and @tree.adds_only(old @tree, site.parents.size)
  }

  // The entry is in its new folder's top layer. Where paths stay in the top layers, it's at its new
  // path with all that's in it, and the others keep theirs. Lower layers may be hidden or revealed.
  claim if succeeds {
    (old self).named_by(path) is some(id)
      and (old self).can_take(path)
      and (old self).is_free(new_path, make_parents)
      and (old self).site_for(new_path, make_parents) is some(site)
      and @tree.keeps_all_but(old @tree, id)
      and @tree.child(site.folder(old @tree), site.name) == id
      and (not (old @tree).is_top_route(site.route)
        or tree.has_new_path(old @tree, @tree, id, site.route, site.parents, site.name))
      and tree.keeps_top_paths(old @tree, @tree, id)
  }

  // With an entry that can be taken and a free name, it only refuses to put a folder inside itself.
  claim if (old self).named_by(path) is some(id)
      and (old self).can_take(path)
      and (old self).is_free(new_path, make_parents)
      and (old self).site_for(new_path, make_parents) is some(site) {
    succeeds or (old @tree).would_enclose_itself(id, shown(old @tree, site.route))
  }

  (id, entry_path) = @entry_to_take(path)
  opening = @opening(new_path, make_parents)
  if not @tree.move(id, opening.folder, opening.parents, opening.name) {
    fail :inside_itself(entry_path)
  }

  proof if (old self).site_for(new_path, make_parents) is some(site) {
    if (old @tree).is_top_route(site.route) {
      tree.move_gives_new_path(old @tree, @tree, id, site.route, site.parents, site.name)
    }

    // The other paths stay, since every other entry keeps its folder and its name.
    tree.change_spares_top_paths(old @tree, @tree, id)
  }
}

// Removes a value, an empty folder or a link, and returns it. A link's target is left alone.
pub fn Namespace.remove(edit self, path: Str) -> ignorable Entry<T> fails Problem {
  claim terminates
  claim never panics
  claim if succeeds {
    (old self).named_by(path) is some(id)
      and (old @tree).nodes.get(id) is some(node)
      and identical(result, node.entry)
      and not @tree.nodes.has(id)
      and @tree.keeps_all_but(old @tree, id)
      and tree.keeps_other_paths(old @tree, @tree, id)
  }

  // Of the entries that can be taken, it only refuses a folder that has entries, or that a mount
  // needs.
  claim if (old self).named_by(path) is some(id) and (old @tree).nodes.get(id) is some(node) {
    succeeds
      == ((old self).can_take(path)
        and (node.entry is not :folder or (node.children.is_empty() and (old @tree).is_unused(id))))
  }

  claim if (old self).named_by(path) is not none and not (old self).can_take(path) {
    fails :read_only(_) and @has_overlays()
  }

  claim if fails :in_use(mount) { @tree.has_mount(mount) }

  // Removing a link costs no value and no folder.
  claim if succeeds and result is :link(_) {
    every id, node in old @tree.nodes { node.entry is :link(_) or @tree.keeps(old @tree, id) }
  }

  (id, entry_path) = @entry_to_take(path)
  proof tree.only_folders_have_entries(@tree, id)
  @tree.check_not_in_use(id)
  if not @tree.node(id).children.is_empty() { fail :not_empty(entry_path) }
  entry = @tree.remove(id)
  proof tree.removal_spares_other_paths(old @tree, @tree, id)
  entry
}

// Like `remove`, but a folder goes with all that's in it. No link in it is followed.
pub fn Namespace.remove_all(edit self, path: Str) fails Problem {
  claim terminates
  claim never panics

  // An entry only goes if it's the one that was named, or its own folder goes.
  claim if succeeds {
    (old self).named_by(path) is some(top)
      and (old self).can_take(path)
      and @tree.has_removed(old @tree, top)
  }

  // A link or a value can be removed unless it's read-only, and goes alone.
  claim if (old self).named_by(path) is some(id)
      and (old self).can_take(path)
      and not (old @tree).is_folder(id) {
    succeeds and @tree.keeps_all_but(old @tree, id)
  }

  claim if fails :in_use(mount) { @tree.has_mount(mount) }

  (id, _) = @entry_to_take(path)
  _ = @tree.remove(id)
}

// Like `remove_all`, but it first undoes each mount whose source or point would go, and returns
// them.
pub fn Namespace.unload(edit self, path: Str) -> ignorable List<Mount> fails Problem {
  claim terminates
  claim never panics
  claim succeeds == (old self).can_take(path)
  claim if succeeds {
    (old self).named_by(path) is some(top) and @tree.has_removed(old @tree, top)
  }

  claim if succeeds { @tree.keeps_other_mounts(old @tree) }

  (id, _) = @entry_to_take(path)
  @tree.unload(id)
}

// Shows the folder `source` in place of the folder `point`, until it's unmounted. It returns the
// point's canonical path, since the mount may hide a link that `point` went through.
pub fn Namespace.mount(edit self, source: Str, point: Str) -> ignorable Text fails Problem {
  claim terminates
  claim never panics
  claim if succeeds { @has_mounted(old self, source, point, is_overlay: false) }
  claim if (old self).can_mount(source, point) { succeeds }

  // The path that it returns still leads to the point.
  claim if succeeds {
    @route_to(result, :follow) == (old self).route_to(point, :follow)
  }

  @add_mount(source, point, is_overlay: false)
}

// Like `mount`, but what `source` doesn't have shows through from below.
pub fn Namespace.overlay(edit self, source: Str, point: Str) -> ignorable Text fails Problem {
  claim terminates
  claim never panics
  claim if succeeds { @has_mounted(old self, source, point, is_overlay: true) }
  claim if (old self).can_mount(source, point) { succeeds }

  // The path that it returns still leads to the point.
  claim if succeeds {
    @route_to(result, :follow) == (old self).route_to(point, :follow)
  }

  @add_mount(source, point, is_overlay: true)
}

// Undoes the latest mount over a folder, which reveals what that mount covered. Of folders that
// merge at this path, that's the first which has a mount.
pub fn Namespace.unmount(edit self, point: Str) fails Problem {
  claim terminates
  claim never panics

  // It takes the latest mount off the first folder that has one, and changes nothing else.
  claim if (old self).route_to(point, :follow) is some(to)
      and (old @tree).first_mounted((old @tree).merging_folders_at(to)) is some(folder) {
    covers = (old @tree).mounts.covers_on(folder)
    succeeds
      and @tree.differs_only_over(old @tree, folder)
      and @tree.mounts.covers_on(folder) == covers[..covers.size - 1]
  } else {
    fails
  }

  // The folder that a new mount goes on comes first.
  claim if (old self).route_to(point, :follow) is some(to)
      and not (old @tree).mounts.covers_on(point_of(to)).is_empty() {
    (old @tree).first_mounted((old @tree).merging_folders_at(to)) == point_of(to)
  }

  // It's never refused where a mount can be seen, and never undoes one that can't be seen there.
  claim if (old self).route_to(point, :follow) is some(to) {
    if fails {
      @tree.shows_no_mount(to)
    } else {
      every folder: Id {
        @tree.mounts.covers_on(folder) == (old @tree).mounts.covers_on(folder)
          or (old @tree).layers_at(to).has((old @tree).shown_at(folder))
      }
    }
  }

  walk = @walk(paths.parse(point))
  proof tree.mounts_are_seen(@tree, walk.route)
  folder = walk.mounted_point(@tree) else fail :not_mounted(walk.path(@tree))
  @tree.unmount(folder)
}

// Undoes a mount that `mounts` or an `in_use` problem gave, even one that's covered or hidden. Its
// paths have to be spelled just as they're listed now. Of equal mounts, the latest is undone.
pub fn Namespace.undo_mount(edit self, mount: Mount) fails Problem {
  claim terminates
  claim never panics

  // It takes just that mount off its point whenever it's there, and changes nothing else.
  claim if (old @tree).has_mount(mount) {
    succeeds and @tree.has_undone(old @tree, mount)
  } else {
    fails :no_such_mount(given) and given == mount
  }

  if not @tree.undo_mount(mount) { fail :no_such_mount(mount) }
}

// Returns every mount, hidden or not, in the order of their points. Those at one point are oldest
// first.
pub fn Namespace.mounts(self) -> List<Mount> {
  claim terminates
  claim never panics
  claim every mount: Mount { result.has(mount) == @tree.has_mount(mount) }

  var mounts = List<Mount>()
  for point, covers in @tree.mounts.stacks {
    invariant every mount in mounts { @tree.has_mount(mount) }
    invariant every other, stack in @tree.mounts.stacks {
      _rest.has(other) or every cover in stack {
        any mount in mounts { @tree.is_mount(mount, cover, other) }
      }
    }

    spec earlier = mounts
    for at, cover in covers {
      invariant earlier.is_prefix_of(mounts) and every mount in mounts { @tree.has_mount(mount) }
      invariant every done in covers[..at] {
        any mount in mounts { @tree.is_mount(mount, done, point) }
      }

      mounts.push(@tree.describe_mount(cover, point))
    }
  }

  mounts.sort_by(mount => mount.point[..])
  mounts
}

// Returns the links that lead nowhere, in the order of their paths. A link is judged at each path
// where a mount shows it, since a target with ".." may work from one and not from another.
pub fn Namespace.audit(self) -> List<BrokenLink> {
  claim terminates
  claim never panics
  claim every link in result { @is_broken(link) }
  claim every id, _ in @tree.nodes { @lists_if_broken(result, id) }

  var broken = @find_broken_links()
  broken.sort_by(link => link.path[..])
  broken
}

fn Namespace.create(edit self, path: Str, take entry: Entry<T>, make_parents: Bool) fails Problem {
  proved require if entry is :link(target) { not target.is_empty() }
  claim if fails { identical(self, old self) }
  claim identical(@tree.mounts, old @tree.mounts)
  claim succeeds == (old self).is_free(path, make_parents)
  claim if succeeds { @has_created(old self, path, entry, make_parents) }

  opening = @opening(path, make_parents)
  folder = @tree.add_parents(opening.folder, opening.parents)
  @tree.add(folder, opening.name, entry)
}

fn Namespace.add_mount(edit self, source: Str, point: Str, is_overlay: Bool) -> Text fails Problem {
  claim if fails { identical(self, old self) }
  claim identical(@tree.nodes, old @tree.nodes)
  claim if succeeds { @has_mounted(old self, source, point, is_overlay) }
  claim if (old self).can_mount(source, point) { succeeds }
  claim if succeeds {
    @route_to(result, :follow) == (old self).route_to(point, :follow)
  }

  to_source = @walk(paths.parse(source))
  cover = Cover { source: to_source.folder(@tree), is_overlay }
  if not to_source.layers(@tree).lower.is_empty() { fail :several_layers(to_source.path(@tree)) }
  to_point = @walk(paths.parse(point))
  _ = to_point.folder(@tree)
  point_path = to_point.path(@tree)

  // A mount over a layer of a higher folder could hide the way to undo it.
  if to_point.is_at_higher_layer(@tree) { fail :inside_itself(point_path) }
  if not @tree.mount(cover, to_point.point()) { fail :inside_itself(to_source.path(@tree)) }

  proof tree.mount_spares_route(old @tree, @tree, to_point.route)
  proof lookups.path_goes_straight(@tree, to_point.route, false, @link_limit)
  point_path
}
