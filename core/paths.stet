// The syntax of a path. Nothing here looks at a tree.
part rules/paths, proofs/paths

import ./problem { Problem }

pub type Part = root | here | up | name(Text)

// Repeated and trailing slashes mean nothing, so "link/" is still the link and not its target.
pub fn parse(path: Str) -> List<Part> fails Problem {
  claim if path.is_empty() { fails :empty_path } else { succeeds and result == parts_of(path) }

  if path.is_empty() { fail :empty_path }

  var parts: List<Part> = if path.starts_with("/") { [:root] } else { [] }
  for word in path.split('/') {
    match word {
      "" => {}
      "." => parts.push(:here)
      ".." => parts.push(:up)
      else => parts.push(:name(word))
    }
  }

  parts
}

// Returns the parts that lead to an entry's folder, and the entry's name.
pub fn split_name(path: Str) -> (List<Part>, Text) fails Problem {
  claim if succeeds {
    parts_of(path) == result.0 + [Part.name(result.1)] and is_name(result.1)
  }

  claim succeeds == (parts_of(path).last() is some(:name(_)))
  claim if fails { fails :empty_path or fails :no_name(_) }

  var parts = parse(path)
  some(:name(name)) = parts.pop() else fail :no_name(path)
  (parts, name)
}

pub fn names_in(parts: [Part]) -> List<Text> {
  claim result == names_among(parts)
  claim every name in result { parts.has(:name(name)) }

  parts.filter_map(part => if part is :name(name) { name } else { none })
}

pub fn join(folder: Str, name: Str) -> Text {
  if folder == "/" { "/{name}" } else { "{folder}/{name}" }
}

expect parse("//a/./../.../") == [:root, :name("a"), :here, :up, :name("...")]
expect parse("a b") == [:name("a b")]
expect split_name("a/..") fails :no_name("a/..")
