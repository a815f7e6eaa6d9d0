// The reasons why a call is refused.

// A path in a problem is canonical, unless its comment says otherwise.
pub type Problem =
  | empty_path
  | missing(Text)  // Nothing has this path, though its folder exists.
  | not_a_folder(Text)
  | not_a_value(Text)
  | already_exists(Text)
  | no_name(Text)  // This path, as it was given, is "/" or ends in "." or "..".

Problem is Shown {
  fn text(self) -> Text {
    match self {
      :empty_path => "a path can't be empty"
      :missing(path) => "{path} doesn't exist"
      :not_a_folder(path) => "{path} isn't a folder"
      :not_a_value(path) => "{path} isn't a value"
      :already_exists(path) => "{path} already exists"
      :no_name(path) => "{path} doesn't end in a name"
    }
  }
}
