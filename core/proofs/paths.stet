// Why a path that's spelled from names reads back as those names.
part of paths

// A path that's spelled from names reads back as just those names, so it has no dots.
pub proof fn spelling_reads_back(names: [Text], parts: [Part]) {
  require are_just_names(parts, names)
  claim parts_of(spelled(names)) == [Part.root] + parts

  slashes_split(names, parts)
}

// This compares the parts and doesn't build them, for importers (AGENTS.md).
spec fn are_just_names(parts: [Part], names: [Text]) -> Bool {
  parts.size == names.size
    and every i, part in parts { part is :name(name) and name == names[i] and is_name(name) }
}

pub proof fn joining_adds_a_name(names: [Text], name: Text) {
  require names.is_empty() or not names[names.size - 1].is_empty()
  claim spelled(names + [name])
    == if spelled(names) == "/" { ['/'] + name.bytes } else { spelled(names) + ['/'] + name.bytes }
}

proof fn slashes_split(names: [Text], parts: [Part]) {
  require are_just_names(parts, names)
  claim slashed(names).parts('/').flat_map(word => meaning(word)) == parts
  claim names.is_empty() or slashed(names).first() == '/'

  if parts.last() is some(:name(last)) {
    before = names.size - 1
    slashes_split(names[..before], parts[..before])

    // The last slash splits off just the last name.
    prove slashed(names) == slashed(names[..before]) + ['/'] + last.bytes
    prove meaning(last) == [parts[before]]
  }
}
