// Makes, undoes and describes a tree's mounts. mount_table.stet stores them.
part of tree

// Returns false, and changes nothing, if that would put a folder inside itself.
pub fn Tree.mount(edit self, cover: Cover, point: Id) -> Bool {
  proved require @is_folder(cover.source) and @is_folder(point)
  claim if not result { identical(self, old self) }
  claim result or (old self).is_inside(point, cover.source)
  claim if result {
    @mounts.covers_on(point) == (old @mounts).covers_on(point) + [cover]
  }

  claim @differs_only_over(old self, point)

  if point != root {
    folder = @node(point).parent
    enclosing = @enclosing(folder)
    if enclosing.has(cover.source) { return false }
    @ranks = proof_only(raised_past(@ranks, folder, enclosing, 0))
  }

  @mounts.push(point, cover)
  true
}

// Undoes the point's latest mount.
pub fn Tree.unmount(edit self, point: Id) {
  proved require not @mounts.covers_on(point).is_empty()
  spec before = (old @mounts).covers_on(point)

  claim @mounts.covers_on(point) == before[..before.size - 1]
  claim @differs_only_over(old self, point)

  cover = @mounts.covers_on(point).last() else panic("it has a mount")
  _ = @mounts.remove(point, cover)
}

// Undoes the latest mount that's described this way, and returns false if there is none.
pub fn Tree.undo_mount(edit self, mount: Mount) -> Bool {
  claim result == (old self).has_mount(mount)
  claim if result { @has_undone(old self, mount) } else { identical(self, old self) }
  claim identical(@nodes, old @nodes)

  source = @stored_at(mount.source) else return false
  point = @stored_at(mount.point) else return false
  @mounts.remove(point, Cover { source, is_overlay: mount.is_overlay })
}

pub fn Tree.describe_mount(self, cover: Cover, point: Id) -> Mount {
  proved require @nodes.has(cover.source) and @nodes.has(point)
  claim if @mounts.covers_on(point).has(cover) { @is_mount(result, cover, point) }

  Mount {
    source: @stored_path(cover.source),
    point: @stored_path(point),
    is_overlay: cover.is_overlay,
  }
}

// Fails if this entry is the source or the point of a mount.
pub fn Tree.check_not_in_use(self, id: Id) fails Problem {
  claim succeeds == @is_unused(id)
  claim if fails problem { problem is :in_use(mount) and @has_mount(mount) }

  if @mounts.needing(id) is some((cover, point)) { fail :in_use(@describe_mount(cover, point)) }
}
