import namespace { Namespace }

// Builds a namespace from lines such as "/a/" for a folder, "/a/x = 1" for a value, "/y -> a/x" for
// a link, "/a over /b" for a mount and "/a on /b" for an overlay.
pub fn build(lines: [Str], link_limit: Size = 40) -> Namespace<Text> {
  var space = Namespace<Text>.new(link_limit)
  for line in lines {
    if line.cut_text(" = ") is (path, some(value)) {
      space.create_value(path, value)
    } else if line.cut_text(" -> ") is (path, some(target)) {
      space.create_link(path, target)
    } else if line.cut_text(" over ") is (source, some(point)) {
      space.mount(source, point)
    } else if line.cut_text(" on ") is (source, some(point)) {
      space.overlay(source, point)
    } else {
      space.create_folder(line)
    }
  }

  space
}
