// Rules that take more than one call to state.
import ./namespace { Namespace }

// Whatever was mounted, unmounting by the path that `mount` returned is accepted, and brings back
// every entry and every earlier mount.
pub fn unmount_undoes_mount(
  take space: Namespace<Int>,
  source: Str,
  point: Str,
) -> ProofOnly<Bool> {
  claim succeeds and result

  spec before = space
  mounted_at = space.mount(source, point) catch _ { return proof_only(true) }
  space.unmount(mounted_at)
  proof_only(space.shows_same_as(before))
}
