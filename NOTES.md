# Notes

## Open questions about the spec
- **What is the canonical path of an entry that's seen through a mount?** Here it keeps the mount's
  name, as `realpath` does, so it always leads back to the entry. The path where the entry is stored
  is returned beside it.
- **May a folder be mounted inside itself?** Here it may not, since the tree would have no bottom.
  A move that would have the same effect, by way of a mount, is refused too.
- **Does the audit cover a link that a mount hides?** Here it doesn't, since no path reaches that
  link. A link that's seen at several paths is judged at each of them.
- **What is the link limit?** Here it's 40 links for one path, unless the caller chooses another.

## Rules that must always hold
1. Looking up a path always ends. If it meets a loop or too many links, I'm told which links.
2. The canonical path that I'm given has no links or dots in it, and leads to the same entry.
3. A folder never ends up inside itself, whatever links or mounts I name it through.
4. Unmounting shows me exactly what the mount covered.
5. Removing a link never removes what it points to.
6. A change that's refused changes nothing, and creating or moving never overwrites anything.
7. The audit lists every link that I can reach and that leads nowhere, and no link that works.
