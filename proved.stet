// Rules that take more than one call to state.
import ./namespace { Namespace }

// Resolving a canonical path finds the same entry, and gives that path back.
pub proof fn canonical_path_leads_back(space: Namespace<Int>, path: Str) {
  claim if space.resolve(path) returns found {
    space.resolve(found.path) returns again
      and again.path == found.path
      and again.entry == found.entry
  }
}

// Whatever `inspect` shows as a link can be removed, and it's the link that's returned.
pub fn removal_takes_the_link(take space: Namespace<Int>, path: Str) -> Bool {
  claim succeeds and result

  link = space.inspect(path) catch _ { return true }
  link.entry is not :link(_) or space.remove(link.path) == link.entry
}

// A link that `inspect` gets to is in the audit just if it can't be resolved.
pub proof fn audit_agrees_with_resolve(space: Namespace<Int>, path: Str) {
  claim if space.inspect(path) returns found and found.entry is :link(_) {
    (any link in space.audit() { link.path == found.path }) == (space.resolve(found.path) fails _)
  }
}

// Whatever was mounted, unmounting by the path that `mount` returned is accepted, and brings back
// every entry and every earlier mount.
pub fn unmount_undoes_mount(
  take space: Namespace<Int>,
  source: Str,
  point: Str,
) -> ProofOnly<Bool> {
  claim succeeds and result

  spec before = space
  mounted_at = space.mount(source, point) catch _ { return proof_only(true) }
  space.unmount(mounted_at)
  proof_only(space.shows_same_as(before))
}
