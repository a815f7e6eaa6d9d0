// Follows a path through a tree, one part at a time.
part proofs/walk

import ./paths { Part }
import ./problem { Problem }
import ./proofs/looping
import ./proofs/lookups { least_depth, untaken }
import ./rules/loops
import ./rules/plain { Position, as_bytes }
import ./tree { Atlas, Id, Layers, Tree, View, on_route, root, route_goes_on }

// One move in a trace. Each path is canonical.
pub type Step =
  | start  // At the root, first of all and again for a link whose target starts with a slash.
  | down(Text)  // To the entry with this path.
  | up(Text)  // By "..", to the folder with this path.
  | link(Text, Text)  // From the link with this path, along the target that it stores.
  | mount(Text, Text)  // Across the mount at this path, into the folder with this stored path.
  | fall_through(Text)  // To the lower layer with this stored path, which has the next name.

Step is Shown {
  fn text(self) -> Text {
    match self {
      :start => "start at /"
      :down(path) => "down to {path}"
      :up(path) => "up to {path}"
      :link(path, target) => "follow {path} -> {target}"
      :mount(path, source) => "cross {path}, which shows {source}"
      :fall_through(layer) => "fall through to the layer stored at {layer}"
    }
  }
}

// What to do if a path's own last part names a link.
pub type LastLink = follow | keep

type Task = part(Part) | close_link(Text)

pub type Walk {
  // The entries on the way from the root to where the walk stands, without the root. Where it
  // crossed a mount this has the point, so ".." goes back the way that the walk came.
  pub readonly route: List<Id> = [],

  // What's seen at the root, and then at each entry on the route.
  views: List<View>,
  atlas: Atlas,

  // What's left to do, with the next task last.
  tasks: List<Task> = [],

  // The links whose targets are still being walked, outermost first.
  open_links: Set<Text> = Set(),
  followed_links: List<Text> = [],
  pub readonly link_limit: Size,

  // The size of its shortest route, until a leading slash made it restart at the root. The entries
  // before that many only matter for the folder that they lead to.
  pub readonly least_depth: Size = 0,
  has_restarted: Bool = false,

  // Each step spells out a whole path, so they're only kept for a caller who asks for them.
  is_traced: Bool,
  pub readonly steps: List<Step> = [],
}

pub fn Walk.new<T: Owned>(
  tree: Tree<T>,
  link_limit: Size,
  is_traced: Bool = false,
  take atlas: Atlas = Atlas.new(remembers: false),
) -> Walk {
  proved require atlas.is_of(tree)
  claim result.is_in(tree) and result.route.is_empty() and result.is_fresh()
  claim result.link_limit == link_limit

  var views = List<View>()
  views.reserve(8)  // This saves growing it for most paths.
  views.push(atlas.view_of(tree, tree.root_layers()))
  Walk { views, atlas, link_limit, is_traced }
}

// Returns the entry that the walk's path names, which a mount may cover.
pub fn Walk.point(self) -> Id { @route.last() else root }

// Returns the entry that's shown where the walk stands.
pub fn Walk.shown<T: Owned>(self, tree: Tree<T>) -> Id {
  proved require @is_in(tree)
  claim tree.nodes.has(result) and result == tree.shown_at(@point())

  @layers(tree).top
}

// Returns the layers that are seen where the walk stands.
pub fn Walk.layers<T: Owned>(self, tree: Tree<T>) -> read Layers {
  from self
  proved require @is_in(tree)
  claim result == tree.layers_at(@route)

  @layers_at(tree, @route.size)
}

fn Walk.layers_at<T: Owned>(self, tree: Tree<T>, depth: Size) -> read Layers {
  from self
  proved require @is_in(tree) and depth <= @route.size
  claim result == tree.layers_at(@route[..depth])

  @atlas.layers(view_at(@views, depth))
}

// Code uses this in place of `views[depth]`, for importers (AGENTS.md).
fn view_at(views: [View], depth: Size) -> read View {
  proved require depth < views.size

  views.get(depth) else panic("each level has its view")
}

// Whether the entry that the walk's path names is also a layer of a folder higher up that path.
pub fn Walk.is_at_higher_layer<T: Owned>(self, tree: Tree<T>) -> Bool {
  proved require @is_in(tree)
  claim result == tree.ends_in_higher_layer(@route)

  for depth in 0..@route.size {
    if @layers_at(tree, depth).has(@point()) { return true }
  }

  false
}

// Of the folders that merge where the walk stands, returns the first that has a mount.
pub fn Walk.mounted_point<T: Owned>(self, tree: Tree<T>) -> Id? {
  proved require @is_in(tree)
  claim result == tree.first_mounted(tree.merging_folders_at(@route))

  if @route.is_empty() {
    return if tree.mounts.covers_on(root).is_empty() { none } else { root }
  }

  tree.find_mounted(@layers_at(tree, @route.size - 1), tree.node(@point()).name)
}

// Returns the canonical path of where the walk stands.
pub fn Walk.path<T: Owned>(self, tree: Tree<T>) -> Text {
  proved require @is_in(tree)

  tree.path_through(@route)
}

// Returns the top layer of where the walk stands, if that's a folder.
pub fn Walk.folder<T: Owned>(self, tree: Tree<T>) -> Id fails Problem {
  proved require @is_in(tree)

  if not tree.is_folder(@shown(tree)) { fail :not_a_folder(@path(tree)) }
  @shown(tree)
}

// Forgets the last lookup, and goes straight down a route, so that `follow` starts at its end.
pub fn Walk.start_at<T: Owned>(edit self, tree: Tree<T>, route: [Id]) {
  proved require @is_in(tree) and tree.is_route(route)
  claim @is_in(tree) and @route == route and @is_fresh()

  @go_to_root(tree)
  @tasks.clear()
  @open_links = Set()
  @followed_links.clear()
  @has_restarted = false
  for at, id in route {
    invariant @is_in(tree) and @route == route[..at]

    proof on_route(tree, route, at)
    @go_down(tree, id)
  }
}

// If this fails, the walk stands where it stopped, and the steps so far are kept.
pub fn Walk.follow<T: Owned>(edit self, tree: Tree<T>, parts: [Part], last_link: LastLink = :follow)
    fails Problem {
  proved require @is_in(tree) and @avoids_links(tree) and @is_fresh()
  spec start = Position { route: old @route, parts, keeps_last: last_link is :keep }
  spec limit = old @link_limit

  claim terminates
  claim never panics
  claim @is_in(tree) and @link_limit == limit
  claim if last_link is :follow { @avoids_links(tree) }

  // It follows no more links than the limit, and only blames the limit when that's passed.
  claim if succeeds { @followed_links.size <= old @link_limit }
  claim if fails :too_many_links(links) { links.size == old @link_limit + 1 }

  // It ends just as the plain lookup does.
  claim if succeeds { start.found(tree, limit) == @route }
  claim if fails problem { start.fails_with(tree, limit, problem) }
  claim if succeeds { @least_depth == least_depth(tree, start, limit) }

  // It stops at a missing name's folder, and can tell whether that name is one of these parts.
  claim if fails :missing(_) {
    end = start.end(tree, limit)
    @route == end.route
      and if @own_parts_left() is some(left) {
        left + 1 == end.parts.size and untaken(tree, start, limit, parts.size) == end.parts.size
      } else {
        untaken(tree, start, limit, parts.size) < end.parts.size
      }
  }

  if @is_traced and parts.first() is not some(:root) { @note_arrival(tree, :start) }
  @least_depth = @route.size
  @schedule(parts)
  proof own_tasks_are_parts(@tasks)
  proof looping.leads_to_itself(tree, start, 0)
  proof parts_open_nothing(tree, start, [], @tasks, [], parts.size)
  while @tasks.pop() is some(task) {
    invariant @is_in(tree) and (last_link is :keep or @avoids_links(tree))
    invariant @link_limit == old @link_limit and @followed_links.size <= @link_limit
    invariant last_link is :follow or @ends_in_part()
    invariant start.end(tree, limit) == @as_plain(last_link).end(tree, limit - @followed_links.size)
    invariant start.links(tree, limit)
      == as_bytes(@followed_links) + @as_plain(last_link).links(tree, limit - @followed_links.size)
    invariant least_depth(tree, start, limit) == final_depth(
      tree,
      @as_plain(last_link),
      limit - @followed_links.size,
      @least_depth,
      @has_restarted,
    )
    invariant untaken(tree, start, limit, parts.size)
      == untaken(tree, @as_plain(last_link), limit - @followed_links.size, own_in(@tasks))
    invariant loops.leads_to(tree, start, @as_plain(last_link), 0)
    invariant are_open(
      tree,
      @as_plain(last_link),
      @tasks,
      @open_links.keys(),
      parts_in(@tasks).size,
    )
    invariant loops.is_chain(tree, @open_links.keys())
    invariant every link in @open_links.keys() { @followed_links.has(link) }
    decreases (@link_limit - @followed_links.size, @tasks.size)

    match task {
      :part(part) => {
        spec here = @plain_with(part, last_link)
        proof unfold here.end(tree, limit - @followed_links.size)
        proof unfold here.links(tree, limit - @followed_links.size)
        proof depth_goes_on(tree, here, limit - @followed_links.size, @least_depth, @has_restarted)
        spec (tasks, open) = (@tasks, @open_links.keys())
        proof unfold untaken(tree, here, limit - @followed_links.size, own_in(tasks + [task]))
        proof own_tasks_are_parts(tasks)
        proof looping.leads_on(tree, start, here, 0, 0)
        proof stay_open(tree, here, tasks, open, here.parts.size, here.parts.size - 1)
        proof if here.is_at_link(tree) {
          looping.starts_following(tree, here)
          reopening_is_hopeless(tree, start, here, tasks, open, here.parts.size)
        }

        @take_part(tree, part, last_link)
        proof if here.is_at_link(tree) {
          parts_open_nothing(
            tree,
            here.next(tree),
            @tasks[..tasks.size + 1],
            @tasks,
            @open_links.keys(),
            parts_in(@tasks).size,
          )
        }
      }
      :close_link(link) => @open_links.swap_remove(link)
    }
  }
}

// After `follow` has failed at a missing name, returns how many of its parts came after that name.
// Returns none if the name was in a link's target.
pub fn Walk.own_parts_left(self) -> Size? {
  if @tasks.any(task => task is :close_link(_)) { none } else { @tasks.size }
}

fn Walk.schedule(edit self, parts: [Part]) {
  claim parts_in(@tasks) == parts + parts_in(old @tasks)
  claim adds_parts(old @tasks, @tasks)

  for part in reverse parts { @tasks.push(:part(part)) }
}

fn Walk.take_part<T: Owned>(edit self, tree: Tree<T>, part: Part, last_link: LastLink) {
  proved require @is_in(tree)
  proved require last_link is :follow or @ends_in_part()
  spec here = (old self).plain_with(part, last_link)
  spec open = (old @open_links).keys()

  claim @is_in(tree) and @link_limit == old @link_limit
  claim if last_link is :follow and (old self).avoids_links(tree) { @avoids_links(tree) }
  claim last_link is :follow or @ends_in_part()
  claim if succeeds {
    here.can_go_on(tree) and @as_plain(last_link) == here.next(tree)
  }

  claim if succeeds {
    @has_restarted == (old @has_restarted or part is :root)
      and @least_depth == depth_after(here, old @least_depth, old @has_restarted)
  }

  claim if succeeds {
    if here.is_at_link(tree) {
      as_bytes(@followed_links) == as_bytes(old @followed_links) + [here.path_ahead(tree)]
        and @followed_links.size <= @link_limit
        and @followed_links.last() is some(link)
        and @followed_links == old @followed_links + [link]
        and not open.has(link)
        and @open_links.keys() == open + [link]
        and adds_parts(old @tasks + [Task.close_link(link)], @tasks)
    } else {
      @followed_links == old @followed_links
        and @tasks == old @tasks
        and identical(@open_links, old @open_links)
    }
  }

  claim if fails problem {
    match problem {
      :too_many_links(links) => here.is_at_link(tree)
        and old @followed_links.size >= @link_limit
        and as_bytes(links) == as_bytes(old @followed_links) + [here.path_ahead(tree)]
      :link_loop(links) =>
        here.is_at_link(tree) and is_tail(links, open) and links[0] == here.path_ahead(tree)
      else => here.is_dead_end(tree, problem)
    }
  }

  claim if fails :missing(_) { @route == old @route and @tasks == old @tasks }

  folder = @folder(tree)
  match part {
    :root => @go_to_root(tree)
    :here => {}
    :up => @go_up(tree)
    :name(name) => {
      // Only the root's path is "/", since no other name is empty.
      proof if not @route.is_empty() { on_route(tree, @route, @route.size - 1) }
      proof paths.joining_adds_a_name(tree.names_of(@route), name)
      id = @find(tree, name) else fail Problem.missing(paths.join(@path(tree), name))
      if @is_traced and tree.node(id).parent != folder {
        @steps.push(:fall_through(tree.stored_path(tree.node(id).parent)))
      }

      is_kept = last_link is :keep and @tasks.is_empty()
      if tree.node(id).entry is :link(target) and not is_kept {
        @open_link(paths.join(@path(tree), name), target)
      } else {
        @go_down(tree, id)
      }
    }
  }
}

fn Walk.find<T: Owned>(edit self, tree: Tree<T>, name: Str) -> Id? {
  proved require @is_in(tree)
  claim @is_in(tree) and result == tree.entry_at(@route, name)

  proof view_along(tree, @route, @views, @atlas, @route.size)
  @atlas.find(tree, view_at(@views, @route.size), name)
}

// The walk stays in the link's folder, which is where a relative target starts.
fn Walk.open_link(edit self, link: Str, target: Str) fails Problem {
  proved require not target.is_empty()
  spec open = (old @open_links).keys()

  claim @route == old @route and @link_limit == old @link_limit
  claim (old @tasks).is_prefix_of(@tasks)
  claim if succeeds {
    @followed_links == old @followed_links + [link]
      and @followed_links.size <= @link_limit
      and not open.has(link)
      and @open_links.keys() == open + [link]
      and adds_parts(old @tasks + [Task.close_link(link)], @tasks)
      and parts_in(@tasks) == paths.parts_of(target) + parts_in(old @tasks)
  }

  claim if fails problem {
    match problem {
      :too_many_links(links) =>
        old @followed_links.size >= @link_limit and links == old @followed_links + [link]
      :link_loop(links) => is_tail(links, open) and links[0] == link
      else => false
    }
  }

  // Passing a link twice is fine. It's only a loop if the link is needed to resolve itself.
  if @open_links.position(link) is some(at) { fail :link_loop(@open_links.keys()[at..]) }

  @followed_links.push(link)
  if @followed_links.size > @link_limit { fail :too_many_links(@followed_links) }

  if @is_traced { @steps.push(:link(link, target)) }
  @open_links.add(link)
  @tasks.push(:close_link(link))
  @schedule(paths.parse(target))
}

fn Walk.go_to_root<T: Owned>(edit self, tree: Tree<T>) {
  proved require @is_in(tree)
  claim @is_in(tree) and @route.is_empty()

  proof go_back_along(tree, @route, @views, @atlas, 0)
  @route.clear()
  @views.truncate(1)
  @has_restarted = true
  if @is_traced { @note_arrival(tree, :start) }
}

// The root is its own parent, so a path can't leave the tree.
fn Walk.go_up<T: Owned>(edit self, tree: Tree<T>) {
  proved require @is_in(tree)
  claim @is_in(tree) and @route == (old @route)[..max(0, old @route.size - 1)]

  _ = @route.pop()
  @views.truncate(@route.size + 1)
  if not @has_restarted { @least_depth = min(@least_depth, @route.size) }
  if @is_traced { @steps.push(:up(@path(tree))) }
}

fn Walk.go_down<T: Owned>(edit self, tree: Tree<T>, id: Id) {
  proved require @is_in(tree)
  proved require tree.finds(tree.layers_at(@route), id)
  claim @is_in(tree) and @route == old @route + [id]

  proof view_along(tree, @route, @views, @atlas, @route.size)
  proof route_goes_on(tree, @route, id)
  inside = @atlas.enter(tree, view_at(@views, @route.size), id)
  @views.push(inside)
  @route.push(id)
  if @is_traced { @note_arrival(tree, :down(@path(tree))) }
}

fn Walk.note_arrival<T: Owned>(edit self, tree: Tree<T>, take step: Step) {
  proved require @is_in(tree)

  @steps.push(step)
  if tree.mounts.covers_on(@point()).last() is some(cover) {
    @steps.push(:mount(@path(tree), tree.stored_path(cover.source)))
  }
}
