// What a path's text says, and how a path is spelled from names.
part of paths

pub spec fn is_name(word: [u8]) -> Bool {
  word != "" and word != "." and word != ".." and not word.has('/')
}

pub spec fn parts_of(path: [u8]) -> [Part] {
  claim every part in result {
    if part is :name(name) { is_name(name) }
  }

  (if path.first() == '/' { [Part.root] } else { [] })
    + path.parts('/').flat_map(word => meaning(word))
}

spec fn meaning(word: [u8]) -> [Part] {
  if word == "" { return [] }
  if word == "." { return [:here] }
  if word == ".." { return [:up] }

  // A proof's bytes may be of any size or encoding, but a name is a Text, which is at most 2^48
  // bytes of UTF-8. Every word of a real path passes both tests.
  if word.size <= 1 << 48 and word.utf8() is some(name) { [:name(name)] } else { [] }
}

pub spec fn names_among(parts: [Part]) -> [Text] {
  parts.filter_map(part => if part is :name(name) { name } else { none })
}

// The path that goes down from the root by these names.
pub spec fn spelled(names: [Text]) -> [u8] {
  if names.is_empty() { "/" } else { slashed(names) }
}

pub spec fn slashed(names: [Text]) -> [u8] { names.flat_map(name => ['/'] + name.bytes) }
