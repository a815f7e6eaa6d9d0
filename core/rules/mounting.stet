// Which mounts a tree has, and what a call may do to them.
part of tree

// Whether this point has this cover, and the mount has its kind and their stored paths.
pub spec fn Tree.is_mount(self, mount: Mount, cover: Cover, point: Id) -> Bool {
  @mounts.covers_on(point).has(cover)
    and mount.is_overlay == cover.is_overlay
    and @is_stored_at(cover.source, mount.source)
    and @is_stored_at(point, mount.point)
}

pub spec fn Tree.has_mount(self, mount: Mount) -> Bool {
  any point, covers in @mounts.stacks {
    any cover in covers { @is_mount(mount, cover, point) }
  }
}

pub spec fn Tree.is_unused(self, id: Id) -> Bool { @mounts.is_unused(id) }

// Whether every entry is as it was, and so are the mounts over every other folder.
pub spec fn Tree.differs_only_over(self, before: Tree<T>, point: Id) -> Bool {
  opaque
  identical(@nodes, before.nodes) and every other: Id {
    other == point or @mounts.covers_on(other) == before.mounts.covers_on(other)
  }
}

// Whether the latest such mount is gone from its point, and all else is as it was.
pub spec fn Tree.has_undone(self, before: Tree<T>, mount: Mount) -> Bool {
  every point: Id {
    covers = before.mounts.covers_on(point)
    every cover in covers {
      if before.is_mount(mount, cover, point) {
        covers.find_last(cover) is some(at)
          and @mounts.covers_on(point) == covers[..at] + covers[at + 1..]
          and @differs_only_over(before, point)
      }
    }
  }
}

// Whether the mounts are those that still have both their folders, in the same order.
pub spec fn Tree.keeps_other_mounts(self, before: Tree<T>) -> Bool {
  every point: Id {
    @mounts.covers_on(point) == before.mounts.covers_on(point)
      .filter(cover => @nodes.has(point) and @nodes.has(cover.source))
  }
}
