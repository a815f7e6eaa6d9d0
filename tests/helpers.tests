import namespace { Namespace }

// Builds a namespace from lines such as "/a/" for a folder and "/a/x = 1" for a value.
pub fn build(lines: [Str]) -> Namespace<Text> {
  var space = Namespace<Text>.new()
  for line in lines {
    if line.cut_text(" = ") is (path, some(value)) {
      space.create_value(path, value)
    } else {
      space.create_folder(line)
    }
  }

  space
}
