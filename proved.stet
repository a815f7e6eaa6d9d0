// Rules that take more than one call to state.
import ./namespace { Entry, Mount, Namespace, Problem }

// Resolving a canonical path finds the same entry, and gives that path back.
pub proof fn canonical_path_leads_back(space: Namespace<Int>, path: Str) {
  claim if space.resolve(path) returns found {
    space.resolve(found.path) returns again
      and again.path == found.path
      and again.entry == found.entry
  }
}

// Whatever `inspect` shows as a link can be removed, and it's the link that's returned, unless an
// overlay makes it read-only.
pub fn removal_takes_the_link(take space: Namespace<Int>, path: Str) -> ProofOnly<Bool> {
  claim succeeds and result

  link = space.inspect(path) catch _ { return proof_only(true) }
  if link.entry is not :link(_) { return proof_only(true) }
  removed = space.remove(link.path) catch :read_only(_) { return proof_only(space.has_overlays()) }
  proof_only(removed == link.entry)
}

// A link that `inspect` gets to is in the audit just if it can't be resolved.
pub proof fn audit_agrees_with_resolve(space: Namespace<Int>, path: Str) {
  claim if space.inspect(path) returns found and found.entry is :link(_) {
    (any link in space.audit() { link.path == found.path }) == (space.resolve(found.path) fails _)
  }
}

// Whatever was mounted or overlaid, unmounting by the path that was returned is accepted, and
// brings back every entry and every earlier mount.
pub fn unmount_undoes_mount(
  take space: Namespace<Int>,
  source: Str,
  point: Str,
  is_overlay: Bool,
) -> ProofOnly<Bool> {
  claim succeeds and result

  spec before = space
  mounted_at = {
    if is_overlay { space.overlay(source, point) } else { space.mount(source, point) }
  } catch _ {
    return proof_only(true)
  }

  space.unmount(mounted_at)
  proof_only(space.shows_same_as(before))
}

// A mount can be undone just when it's in the list.
pub fn undo_agrees_with_list(take space: Namespace<Int>, mount: Mount) -> Bool {
  claim result

  is_listed = space.mounts().has(mount)
  space.undo_mount(mount) catch _ { return not is_listed }
  is_listed
}

// The mount that stops either kind of removal can be undone at once.
pub fn mount_in_use_can_be_undone(
  take space: Namespace<Int>,
  path: Str,
  is_recursive: Bool,
) -> Bool {
  claim succeeds and result

  {
    if is_recursive { space.remove_all(path) } else { _ = space.remove(path) }
  } catch problem {
    if problem is :in_use(mount) { space.undo_mount(mount) }
  }

  true
}

// If no parent is missing, asking for parents gives the same namespace and the same problem.
pub fn asking_is_harmless_to_create(
  space: Namespace<Int>,
  path: Str,
  entry: Entry<Int>,
) -> ProofOnly<Bool> {
  claim result

  var asked = copy space, unasked = copy space
  is_same = create(edit asked, path, entry, true) == create(edit unasked, path, entry, false)
  proof_only(space.lacks_parent(path) or (is_same and identical(asked, unasked)))
}

inline fn create(
  edit space: Namespace<Int>,
  path: Str,
  entry: Entry<Int>,
  make_parents: Bool,
) -> Problem? {
  match entry {
    :folder => space.create_folder(path, make_parents)
    :value(value) => space.create_value(path, value, make_parents)
    :link(target) => space.create_link(path, target, make_parents)
  } catch problem {
    return problem
  }

  none
}

pub fn asking_is_harmless_to_move(
  space: Namespace<Int>,
  path: Str,
  new_path: Str,
) -> ProofOnly<Bool> {
  claim result

  var asked = copy space, unasked = copy space
  is_same = move(edit asked, path, new_path, true) == move(edit unasked, path, new_path, false)
  proof_only(space.lacks_parent(new_path) or (is_same and identical(asked, unasked)))
}

inline fn move(
  edit space: Namespace<Int>,
  path: Str,
  new_path: Str,
  make_parents: Bool,
) -> Problem? {
  space.move(path, new_path, make_parents) catch problem { return problem }
  none
}

// A move that doesn't ask for parents takes no ids, so it can't run out of them.
pub fn plain_move_never_panics(take space: Namespace<Int>, path: Str, new_path: Str) {
  claim never panics

  space.move(path, new_path)
}
