// The reasons why a call is refused.

// The folder `source` is shown in place of the folder `point`, or on top of it if this is an
// overlay. These are the paths where the two are stored, which they'd have if nothing were mounted.
pub data Mount { source: Text, point: Text, is_overlay: Bool = false }

fn Mount.relation(self) -> Str {
  if @is_overlay { "overlaid on" } else { "mounted over" }
}

// A path in a problem is canonical, unless its comment says otherwise.
pub type Problem =
  | empty_path
  | missing(Text)  // Nothing has this path, though its folder exists.
  | not_a_folder(Text)
  | not_a_value(Text)
  | already_exists(Text)
  | not_empty(Text)
  | inside_itself(Text)   // The change would put this folder inside itself.
  | read_only(Text)       // An overlay shows this from a lower layer, so it can't be changed here.
  | several_layers(Text)  // This folder is made of several, so it can't be a source.
  | not_mounted(Text)
  | no_such_mount(Mount)        // This mount, as it was given, isn't one that `mounts` lists.
  | in_use(Mount)               // The removal would take a folder that this mount needs.
  | no_name(Text)               // This path, as it was given, is "/" or ends in "." or "..".
  | link_loop(List<Text>)       // Each of these links needs the next, and the last needs the first.
  | too_many_links(List<Text>)  // The links in the order they were met. The last was one too many.

Problem is Shown {
  fn text(self) -> Text {
    match self {
      :empty_path => "a path can't be empty"
      :missing(path) => "{path} doesn't exist"
      :not_a_folder(path) => "{path} isn't a folder"
      :not_a_value(path) => "{path} isn't a value"
      :already_exists(path) => "{path} already exists"
      :not_empty(path) => "{path} isn't empty"
      :inside_itself(path) => "{path} can't go inside itself"
      :read_only(path) => "{path} is read-only"
      :several_layers(path) => "{path} has several layers"
      :not_mounted(path) => "nothing is mounted over {path}"
      :no_such_mount(mount) => "{mount.source} isn't {mount.relation()} {mount.point}"
      :in_use(mount) => "{mount.source} is still {mount.relation()} {mount.point}"
      :no_name(path) => "{path} doesn't end in a name"
      :link_loop(links) => "these links form a loop: {links.join(", ")}"
      :too_many_links(links) => "the link limit of {links.size - 1} was passed: {links.join(", ")}"
    }
  }
}

expect "{Problem.too_many_links(["/a", "/b"])}" == "the link limit of 1 was passed: /a, /b"
expect "{Problem.in_use(Mount { source: "/a", point: "/b" })}" == "/a is still mounted over /b"
