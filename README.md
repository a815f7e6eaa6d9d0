# namespace
A tree of named values with symbolic links and mounted folders, kept in memory. It resolves a path
step by step, and shows the route that it took. It suits asset managers and configuration trees.

Add it to a Stet project with `stet add PATH/TO/THIS/FOLDER local/namespace`, and then:

```stet
import local/namespace { Namespace }

fn main() {
  var config = Namespace<Int>.new()
  config.create_folder("/live")
  config.create_folder("/test")
  config.create_value("/live/port", 443)
  config.create_value("/test/port", 8080)
  config.create_link("/port", "live/port")

  config.mount("/test", "/live")
  found = config.resolve("/port")
  for step in found.steps { Console.print("{step}") }
  if found.entry is :value(port) { Console.print("{found.path} is {port}") }

  config.unmount("/live")
  Console.print("now it's {config.get("/port")}")

  config.remove_all("/live")
  for link in config.audit() { Console.print("{link.path} is broken: {link.problem}") }
}
```
```text
start at /
follow /port -> live/port
down to /live
cross /live, which shows /test
down to /live/port
/live/port is 8080
now it's 443
/port is broken: /live doesn't exist
```
demo/main.stet is a longer example, which also shows a loop, a refused move and unloading a pack.

| Call | What it does |
|-|-|
| `Namespace<T>.new(link_limit = 40)` | Makes an empty namespace for values of type T. A copy of it is a snapshot. |
| `create_folder(path)`, `create_value(path, value)`, `create_link(path, target)` | Adds an entry under a free name, in a folder that exists. |
| `resolve(path)` | Returns the `entry`, its canonical `path`, its `stored_path` and the `steps` taken. |
| `inspect(path)` | The same, but if the last name is a link, returns the link itself. |
| `explain(path)` | Returns the steps as far as they get, even if the path leads nowhere. |
| `get(path)`, `replace(path, value)` | Reads a value without copying it, or swaps in a new one. |
| `list(path)` | Returns a folder's names, in byte order. |
| `move(path, new_path)` | Moves or renames an entry. The new path has to be free. |
| `remove(path)`, `remove_all(path)` | Removes a value, a link or an empty folder. `remove_all` takes a full folder too. |
| `mount(source, point)`, `unmount(point)`, `mounts()` | Shows one folder in place of another, undoes the latest mount there, or lists them all. |
| `undo_mount(mount)` | Undoes just the `Mount` that `mounts` or an `:in_use` problem gave. |
| `audit()` | Lists the links that lead nowhere, each with its target and the reason. |

A call fails with a `Problem`, such as `:missing(path)`, `:link_loop(links)` or
`:too_many_links(links)`, which prints as a sentence. core/problem.stet has them all. A refused
`create_value` or `replace` drops the value that it was given, so one that can't be copied is lost.

## How a path is read
- It starts at the root, with or without a leading slash. Repeated and trailing slashes mean nothing.
- A link's target starts at the link's own folder, or at the root if it begins with a slash.
- One path may pass through 40 links, unless you give `new` another `link_limit`.
- `..` goes up the canonical path. After a link that's the target's parent, and across a mount it's
  the parent of the covered folder. At the root it stays there.
- A mount hides the covered folder's entries, and changes made through it go to the source. An
  entry's `stored_path` is its path with nothing mounted, so it tells whether two paths share an entry.

## Which way to unmount
- Use `unmount(path)` to take off whatever is on top at a path that you can see, such as the one that
  `mount` just returned. It reads its path like any other call.
- Use `undo_mount(mount)` for one mount in particular, such as the one that stops a removal. It works
  under later mounts, and where no path reaches. Don't give a listed `point` to `unmount`, which may
  find another mount there.

A `Mount` has two stored paths, and `undo_mount` follows no link and crosses no mount to read them.
They have to be spelled just as `mounts` lists them now, so list it again if a folder has moved.

## What it costs
`get` takes a few hash lookups for each name that it passes. Each step of a trace keeps its whole
path, so the memory of `resolve`, `inspect` and `explain` grows with the square of the depth, to
about 25 MB of text at 5,000 one-letter levels, and 2.3 GB in all at 40,000. Use `get` to go deeper.
`move` and `mount` visit every folder and mount that the destination is inside, and `unmount` reads
its point's layers. `undo_mount` reads its two paths and its point's layers, and no other mount.

`audit` usually looks up each link once, however many mounts show it. If the lookup has k `..` steps,
it's repeated for each way that mounts lead down the last k levels to the link's folder. A broken
link is listed at every path where it's broken, and n levels that are each mounted twice give 2^n.
So 26 folders that each mount the two before them list one link 317,810 times, and 40 would fill the
memory.

## What's proved
The claims say what a path means by the plain lookup in core/plain.stet, which puts each link's
target in place of its name until the limit is passed.

**Looking up**
- Every call on a namespace ends. None panics, apart from a check that its 2^56 ids haven't run out.
- `resolve` and `inspect` succeed just when the plain lookup finds an entry, and return that entry.
  `get` does the same for a value. `resolve` never returns a link.
- The canonical path that they return has only names, needs no link followed, and leads to the same
  entry.
- If they report a missing entry, or one that isn't a folder, it's the one where the lookup stops. If
  they report too many links, they list those that were met, in order, and one more than the limit.
- If they report a loop, no link limit would get that path through. Each listed link was met on the
  way and is listed once. Its own target names the next, and the last one's names the first.
- `list` succeeds just when the path leads to a folder, and returns that folder's names in order.
- `audit` lists a link at every canonical path from which it leads nowhere, with its target and a
  true reason, and lists nothing else.

**Changing**
- A refused change changes nothing.
- Creating is accepted just when the name is free in a folder that exists, and a link's target isn't
  empty. It adds just that entry, and loses and overwrites nothing. No other call adds an entry.
  `replace` changes only the value that the path leads to.
- A moved entry is at its new path, with all that was seen inside it. Every canonical path that
  didn't pass through it still names what it did, and nothing is lost or overwritten.
- `remove` takes the entry that `inspect` finds at that path, and leaves every other entry as it was,
  so a link's target stays. Given an entry's name, it only refuses a folder that has entries or that
  a mount needs.
- `remove_all` takes that same entry, and others only if their own folder goes. It always accepts the
  name of a link or a value.
- No folder is ever inside itself, even by way of mounts, hidden or not. That's the only reason to
  refuse a move of an entry to a free name, or a mount of two folders. No mount loses a folder.
- A mount adds one layer over its point, which then shows the source, and an unmount takes the top
  one off. Neither changes any entry or another folder's layers. Unmounting straight after a mount,
  by the path that it returned, always works and restores what was there.
- `undo_mount` takes the latest layer of that source off that point. The other layers keep their
  order, and no entry or other folder's layers change. Only these three calls change any layers.
- `mounts` lists every mount by its stored paths, and nothing else. `undo_mount` accepts just what it
  lists, and refuses anything else as `:no_such_mount`, with the `Mount` as it was given.
- The mount that a refused `remove` or `remove_all` names can be undone at once.

**Where the proofs stop**
- They're checked for values of Int, and for the demo's type in the calls that it makes. A project
  that imports the package proves some of them again for its own type, which takes about half a
  minute the first time. test/importer.sh releases such a project, and slow/importer.sh four more.
- The plain lookup is a definition, so nothing proves it right. It shares the tree's smallest readers
  with the code: `child`, `shown_at`, `is_folder` and `sources_on`.
- They suppose that memory doesn't run out, and don't say how long a call takes.

## What's only tested
- Traces, the `stored_path` of a lookup, and all that `explain` returns.
- The order of `mounts`, and that it lists a mount as many times as it was made.
- That the mount which a refused removal names is one that's in its way.
- That a loop is reported as one, and which link it starts with. Any loop would pass the limit too,
  so the claims on a lookup let it report either.
- Which problem `get`, `list` or a refused change other than `undo_mount` gives, and how a problem is
  worded.
- That `remove_all` accepts a full folder that no mount needs.
- That the audit is in order, that it and `list` repeat nothing, and that it skips needless paths.

The tests have examples of each, and compare random changes and lookups with a model in
tests/model.tests, which shares no code with the package or the plain lookup. tests/packs.tests
audits mounts within mounts, and test/large.stet runs namespaces 200,000 entries wide or deep, and
undoes that many mounts.
