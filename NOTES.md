# Notes

## Open questions about the spec
None.

## Rules that must always hold
1. Looking up a path always ends. If it meets a loop or too many links, I'm told which links.
2. The canonical path that I'm given has no links or dots in it, and leads to the same entry.
3. A folder never ends up inside itself, whatever links or mounts I name it through. That's judged
   as if every overlay were an ordinary mount.
4. Undoing a mount or an overlay, in either way, shows me exactly what it covered.
5. Removing a link never removes what it points to.
6. A change that's refused changes nothing, and creating or moving never overwrites anything. Hiding
   a lower layer's entry, by a change through another path, isn't overwriting it.
7. The audit lists every link that I can reach and that leads nowhere, and no link that works.
8. Undoing a listed mount takes away that one mount. No other mount, and no entry, changes.
9. Any mount that I'm told about, by the list or by a refused removal, can be undone at once with
   what I was told.
10. What shows through an overlay from a lower layer can't be changed there. A change goes to the top
    layer, or is refused.
11. When a call that asks for parents is accepted, it has added only the missing folders on its path,
    and the entry that I asked it to create.
12. If no parent is missing, asking for parents makes no difference.
13. I'm only told that nothing is mounted over a path if none of the folders that merge there has a
    mount.
14. Unmounting takes away one mount, and changes no entry.
15. Unloading a folder undoes just the mounts whose source or point is that folder or is stored inside
    it.

An overlay is a mount, so these rules and those below cover both kinds.

## Other rules that a user would notice
- A name is any text without a slash, apart from "", "." and "..". Names are compared byte by byte.
- An empty path or link target is refused. Any other target is accepted, whether or not it exists.
- A path to create, move or remove has to end in a name, so the root is never moved or removed.
- Moving an entry to the path that it already has is refused, since that path is taken.
- A move rewrites no link, so it can break links, including a relative one that's moved.
- The link limit counts every link that one path passes, and not only those nested in each other.
- A loop lists only its own links. If the limit is passed before the loop closes, the limit is
  what's reported.
- The canonical path of an entry that's seen through a mount keeps the mount's name, as `realpath`
  does.
- The audit leaves out a link that a mount hides, since no path reaches it.
- A mount belongs to its two folders and not to their paths. It follows them when they're moved, and
  it's seen wherever the covered folder's parent is.
- A mount keeps showing its source's own entries if the source is later covered too.
- A folder may be mounted over itself, over a folder that it's in, or over the root.
- A folder can't be mounted inside itself. A move that would have the same effect, by way of a mount,
  is refused too.
- A covered entry can still be changed or removed through another mount that shows it, and an unmount
  reveals that change.
- A mount's source and point can't be removed until it's unmounted, and nor can a folder that holds
  one, except by `unload`.
- `unload` reads its path, and makes `remove_all`'s other checks, before it undoes anything. It returns
  a mount as many times as it was made, in no promised order.
- `mount` returns its point's canonical path, which is the one to unmount by.
- After `undo_mount` of a lower mount, its point shows what it did before, and later unmounts go on
  as if that mount had never been made.
- The sentence for `:no_such_mount` has both paths as they were given, even if they're empty.
- A trace gives a mount's source by its stored path.

### Overlays
- `undo_mount` refuses a `Mount` of the wrong kind. An overlay's problems say "overlaid on" for
  "mounted over".
- A trace only crosses the mounts of the first folder of a name, and not those of the folders that
  merge with it.
- A folder with an ordinary mount over it merges with nothing, so it can be moved.
- A taken name, a missing entry and a `replace` of what isn't a value are reported before read-only
  is. Read-only is reported before a mount in use, a full folder or a folder inside itself.
- `move` checks its entry before its new path, and a mount checks its source before its point.
- A read-only folder may be a source or a point. Of folders that merge, a new mount goes on the first.
- A folder that's only overlaid on itself has one layer, so it can be a source.
- An overlay may cover a folder that holds its source, which is then seen at its own path too.
- A point that's a layer higher up its path is named even if the source would go inside itself too.
  A source that's missing, isn't a folder or has several layers is still reported first.

### Missing parents
- A `..` after the first missing name is reported before that name's being read-only is.
- A path that ends in `.` or `..` is still refused as `:no_name`, even after a missing name.
- Both paths of a move, and the path to create, are read before any folder is made. So if a new folder
  hides a link that the path went through, the entry still goes inside that folder, though the same
  path may no longer lead to it.
