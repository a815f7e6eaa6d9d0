# Notes

## Open questions about the spec
- **What is the canonical path of an entry that's seen through a mount?** Here it keeps the mount's
  name, as `realpath` does, so it always leads back to the entry. The path where the entry is stored
  is returned beside it.
- **May a folder be mounted inside itself?** Here it may not, since the tree would have no bottom.
  A move that would have the same effect, by way of a mount, is refused too.
- **Does the audit cover a link that a mount hides?** Here it doesn't, since no path reaches that
  link.
- **Is a broken link listed once, or at each path where it's broken?** Here it's at each. Mounts
  within mounts can make that list huge: 26 folders that each mount the two before them give one link
  317,810 paths, and 40 would fill the memory. Listing it at just one of them would keep it short.
- **Does "reveals exactly what the mount covered" freeze the covered entries?** Here it doesn't. One
  can still be changed or removed through another mount that shows it, and an unmount reveals that
  change. Refusing such changes would make that other mount read-only for a while.
- **How is a mount named when it's listed?** `mounts` and the `in_use` problem give stored paths, but
  `unmount` follows its path like any other. So if a folder above the point is covered, unmounting by
  the listed path fails, or undoes another mount that's seen there. Unmounting in the order of
  `mounts` is safe. A call that takes a `Mount` would always undo the one that's meant.
- **Does `resolve` have to work on very deep trees?** Each step of its trace has a whole path, so
  40,000 levels take 2.3 GB, and only `get` goes much deeper. Steps with just a name would end that,
  but change `Step` for every caller.
- **Should a refused `create_value` or `replace` hand its value back?** Here it's dropped, which
  loses a value that can't be copied.
- **What is the link limit?** Here it's 40 links for one path, unless the caller chooses another.

## Rules that must always hold
1. Looking up a path always ends. If it meets a loop or too many links, I'm told which links.
2. The canonical path that I'm given has no links or dots in it, and leads to the same entry.
3. A folder never ends up inside itself, whatever links or mounts I name it through.
4. Unmounting shows me exactly what the mount covered.
5. Removing a link never removes what it points to.
6. A change that's refused changes nothing, and creating or moving never overwrites anything.
7. The audit lists every link that I can reach and that leads nowhere, and no link that works.

## Other rules that a user would notice
- A name is any text without a slash, apart from "", "." and "..". Names are compared byte by byte.
- An empty path or link target is refused. Any other target is accepted, whether or not it exists.
- A path to create, move or remove has to end in a name, so the root is never moved or removed.
- Moving an entry to the path that it already has is refused, since that path is taken.
- A move rewrites no link, so it can break links, including a relative one that's moved.
- The link limit counts every link that one path passes, and not only those nested in each other.
- A loop lists only its own links. If the limit is passed before the loop closes, the limit is
  what's reported.
- A mount belongs to its two folders and not to their paths. It follows them when they're moved, and
  it's seen wherever the covered folder's parent is.
- A mount keeps showing its source's own entries if the source is later covered too.
- A folder may be mounted over itself, over a folder that it's in, or over the root.
- A mount's source and point can't be removed until it's unmounted, and nor can a folder that holds
  one.
- `mount` returns its point's canonical path, which is the one to unmount by.
- A trace gives a mount's source by its stored path.
