// The syntax of a path. Nothing here looks at a tree.
import ./problem { Problem }

pub type Part = root | here | up | name(Text)

pub spec fn is_name(word: [u8]) -> Bool {
  word != "" and word != "." and word != ".." and not word.has('/')
}

// What a path says, for claims to use.
pub spec fn parts_of(path: [u8]) -> [Part] {
  claim every part in result {
    if part is :name(name) { is_name(name) }
  }

  (if path.first() == '/' { [Part.root] } else { [] })
    + path.parts('/').flat_map(word => meaning(word))
}

spec fn meaning(word: [u8]) -> [Part] {
  if word == "" { return [] }
  if word == "." { return [:here] }
  if word == ".." { return [:up] }
  if word.size <= 1 << 48 and word.utf8() is some(name) { [:name(name)] } else { [] }
}

// Repeated and trailing slashes mean nothing, so "link/" is still the link and not its target.
pub fn parse(path: Str) -> List<Part> fails Problem {
  claim if path.is_empty() { fails :empty_path } else { succeeds and result == parts_of(path) }

  if path.is_empty() { fail :empty_path }

  var parts: List<Part> = if path.starts_with("/") { [:root] } else { [] }
  for word in path.split('/') {
    match word {
      "" => {}
      "." => parts.push(:here)
      ".." => parts.push(:up)
      else => parts.push(:name(word))
    }
  }

  parts
}

// Returns the parts that lead to an entry's folder, and the entry's name.
pub fn split_name(path: Str) -> (List<Part>, Text) fails Problem {
  claim if succeeds {
    parts_of(path) == result.0 + [Part.name(result.1)] and is_name(result.1)
  }

  claim succeeds == (parts_of(path).last() is some(:name(_)))
  claim if fails { fails :empty_path or fails :no_name(_) }

  var parts = parse(path)
  some(:name(name)) = parts.pop() else fail :no_name(path)
  (parts, name)
}

pub spec fn names_among(parts: [Part]) -> [Text] {
  parts.filter_map(part => if part is :name(name) { name } else { none })
}

pub fn names_in(parts: [Part]) -> List<Text> {
  claim result == names_among(parts)
  claim every name in result { parts.has(:name(name)) }

  parts.filter_map(part => if part is :name(name) { name } else { none })
}

pub fn join(folder: Str, name: Str) -> Text {
  if folder == "/" { "/{name}" } else { "{folder}/{name}" }
}

// The path that goes down from the root by these names.
pub spec fn spelled(names: [Text]) -> [u8] {
  if names.is_empty() { "/" } else { slashed(names) }
}

pub spec fn slashed(names: [Text]) -> [u8] { names.flat_map(name => ['/'] + name.bytes) }

// A path that's spelled from names reads back as just those names, so it has no dots.
pub proof fn spelling_reads_back(names: [Text], parts: [Part]) {
  require are_just_names(parts, names)
  claim parts_of(spelled(names)) == [Part.root] + parts

  slashes_split(names, parts)
}

// This doesn't build the parts, since an importer's proof can't tell that a proof's names fit them.
spec fn are_just_names(parts: [Part], names: [Text]) -> Bool {
  parts.size == names.size
    and every i, part in parts { part is :name(name) and name == names[i] and is_name(name) }
}

pub proof fn joining_adds_a_name(names: [Text], name: Text) {
  require names.is_empty() or not names[names.size - 1].is_empty()
  claim spelled(names + [name])
    == if spelled(names) == "/" { ['/'] + name.bytes } else { spelled(names) + ['/'] + name.bytes }
}

proof fn slashes_split(names: [Text], parts: [Part]) {
  require are_just_names(parts, names)
  claim slashed(names).parts('/').flat_map(word => meaning(word)) == parts
  claim names.is_empty() or slashed(names).first() == '/'

  if parts.last() is some(:name(last)) {
    before = names.size - 1
    slashes_split(names[..before], parts[..before])

    // The last slash splits off just the last name.
    prove slashed(names) == slashed(names[..before]) + ['/'] + last.bytes
    prove meaning(last) == [parts[before]]
  }
}

expect parse("//a/./../.../") == [:root, :name("a"), :here, :up, :name("...")]
expect parse("a b") == [:name("a b")]
expect split_name("a/..") fails :no_name("a/..")
