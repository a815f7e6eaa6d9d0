// Follows a path through a tree, one part at a time.
import ./paths { Part }
import ./problem { Problem }
import ./tree { Id, Tree, root }

// One move in a trace. Each path is canonical.
pub type Step =
  | start       // At the root.
  | down(Text)  // To the entry with this path.
  | up(Text)    // By "..", to the folder with this path.

Step is Shown {
  fn text(self) -> Text {
    match self {
      :start => "start at /"
      :down(path) => "down to {path}"
      :up(path) => "up to {path}"
    }
  }
}

pub type Walk {
  // The entries on the way from the root to where the walk stands, without the root.
  route: List<Id> = [],

  // Each step spells out a whole path, so they're only kept for a caller who asks for them.
  is_traced: Bool,
  pub readonly steps: List<Step> = [],
}

pub fn Walk.new() -> Walk { Walk { is_traced: false } }

pub fn Walk.traced() -> Walk { Walk { is_traced: true } }

// Returns the entry where the walk stands.
pub fn Walk.position(self) -> Id { @route.last() else root }

// Returns the canonical path of where the walk stands.
pub fn Walk.path<T: Owned>(self, tree: Tree<T>) -> Text { tree.path_through(@route) }

// Returns the folder where the walk stands, if it's a folder.
pub fn Walk.folder<T: Owned>(self, tree: Tree<T>) -> Id fails Problem {
  if not tree.is_folder(@position()) { fail :not_a_folder(@path(tree)) }
  @position()
}

// If this fails, the steps so far are kept.
pub fn Walk.follow<T: Owned>(edit self, tree: Tree<T>, parts: [Part]) fails Problem {
  if parts.first() is not some(:root) { @start(tree) }
  for part in parts {
    folder = @folder(tree)
    match part {
      :root => @start(tree)
      :here => {}
      :up => @go_up(tree)
      :name(name) => {
        id = tree.child(folder, name) else fail :missing(paths.join(@path(tree), name))
        @go_down(tree, id)
      }
    }
  }
}

fn Walk.start<T: Owned>(edit self, _tree: Tree<T>) {
  @route.clear()
  if @is_traced { @steps.push(:start) }
}

// The root is its own parent, so a path can't leave the tree.
fn Walk.go_up<T: Owned>(edit self, tree: Tree<T>) {
  _ = @route.pop()
  if @is_traced { @steps.push(:up(@path(tree))) }
}

fn Walk.go_down<T: Owned>(edit self, tree: Tree<T>, id: Id) {
  @route.push(id)
  if @is_traced { @steps.push(:down(@path(tree))) }
}
