# Notes

## Open questions about the spec
None.

## Rules that must always hold
An overlay is a mount, so these rules and those below cover both kinds.

1. Looking up a path always ends. If it meets a loop or too many links, I'm told which links.
2. The canonical path that I'm given has no links or dots in it, and leads to the same entry.
3. The audit lists every link that I can reach and that leads nowhere, and no link that works.
4. A folder never ends up inside itself, whatever links or mounts I name it through. That's judged
   as if every overlay were an ordinary mount.
5. Removing a link never removes what it points to.
6. A change that's refused changes nothing, and creating or moving never overwrites anything. Hiding
   a lower layer's entry, by a change through another path, isn't overwriting it.
7. Asking for parents adds only the missing folders on my path, besides any entry that I asked to
   create. If none is missing, it makes no difference.
8. What shows through an overlay from a lower layer can't be changed there. A change goes to the top
   layer, or is refused.
9. Undoing a mount, by `unmount` or `undo_mount`, takes away that one mount and reveals exactly what
   it covered. No other mount, and no entry, changes.
10. Any mount that I'm told about, by the list or by a refused removal, can be undone at once with
    what I was told. I'm only told that nothing is mounted over a path if none of the folders that
    merge there has a mount.
11. Unloading a folder undoes just the mounts whose source or point is that folder or is stored inside
    it.

## Other rules that a user would notice

### Paths and links
- A name is any text without a slash, apart from "", "." and "..". Names are compared byte by byte.
- An empty path or link target is refused. Any other target is accepted, whether or not it exists.
- A path to create, move or remove has to end in a name, so the root is never moved or removed. That
  problem, `:no_name`, is reported before a missing name on the path is.
- Moving an entry to the path that it already has is refused, since that path is taken.
- A move rewrites no link, so it can break links, including a relative one that's moved.
- The link limit counts every link that one path passes, and not only those nested in each other.
- A loop lists only its own links. If the limit is passed before the loop closes, the limit is
  what's reported.

### Mounts
- A trace gives a mount's source by its stored path.
- The audit leaves out a link that a mount hides, since no path reaches it.
- A mount belongs to its two folders and not to their paths. It follows them when they're moved, and
  it's seen wherever the covered folder's parent is.
- A mount keeps showing its source's own entries if the source is later covered too.
- A folder may be mounted over itself, over a folder that it's in, or over the root.
- A covered entry can be changed or removed through another mount that shows it, and an unmount
  reveals that change.
- A mount's source and point can't be removed until it's unmounted, and nor can a folder that holds
  one, except by `unload`.
- `unload` reads its path, and makes `remove_all`'s other checks, before it undoes anything. It returns
  a mount as many times as it was made, in no promised order.
- The sentence for `:no_such_mount` has both paths as they were given, even if they're empty.

### Overlays
- An overlay's problems say "overlaid on" for "mounted over".
- A trace only crosses the mounts of the first folder of a name, and not those of the folders that
  merge with it.
- A folder with an ordinary mount over it merges with nothing, so it can be moved.
- A read-only folder may be a source or a point. Of folders that merge, a new mount goes on the first.
- A folder that's only overlaid on itself has one layer, so it can be a source.
- If a new parent hides a link that its own path went through, the entry still goes inside that parent.

### Which of several problems is reported
- `move` checks its entry before its new path, and a mount checks its source before its point.
- A taken name, a missing entry, a `..` after the first missing name and a `replace` of what isn't a
  value are reported before read-only is. Read-only is reported before a mount in use, a full folder or
  a folder inside itself.
- A point that's a layer higher up its path is named even if the source would go inside itself too.
  A source that's missing, isn't a folder or has several layers is reported before either.
