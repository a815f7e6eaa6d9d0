# namespace
A tree of named values with symbolic links and mounted folders, kept in memory. It resolves a path
step by step, and shows the route that it took. It suits asset managers and configuration trees.

Add it to a Stet project with `stet add PATH/TO/THIS/FOLDER local/namespace`, and then:

```stet
import local/namespace { Namespace }

fn main() {
  var config = Namespace<Int>.new()
  config.create_folder("/live")
  config.create_folder("/test")
  config.create_value("/live/port", 443)
  config.create_value("/test/port", 8080)
  config.create_link("/port", "live/port")

  config.mount("/test", "/live")
  found = config.resolve("/port")
  for step in found.steps { Console.print("{step}") }
  if found.entry is :value(port) { Console.print("{found.path} is {port}") }

  config.unmount("/live")
  Console.print("now it's {config.get("/port")}")

  config.remove_all("/live")
  for link in config.audit() { Console.print("{link.path} is broken: {link.problem}") }
}
```
```text
start at /
follow /port -> live/port
down to /live
cross /live, which shows /test
down to /live/port
/live/port is 8080
now it's 443
/port is broken: /live doesn't exist
```
demo/main.stet is a longer example, which also shows a loop and a refused move.

| Call | What it does |
|-|-|
| `Namespace<T>.new(link_limit = 40)` | Makes an empty namespace for values of type T. A copy of it is a snapshot. |
| `create_folder(path)`, `create_value(path, value)`, `create_link(path, target)` | Adds an entry under a free name, in a folder that exists. |
| `resolve(path)` | Returns the `entry`, its canonical `path`, its `stored_path` and the `steps` taken. |
| `inspect(path)` | The same, but if the last name is a link, returns the link itself. |
| `explain(path)` | Returns the steps as far as they get, even if the path leads nowhere. |
| `get(path)`, `replace(path, value)` | Reads a value without copying it, or swaps in a new one. |
| `list(path)` | Returns a folder's names, in byte order. |
| `move(path, new_path)` | Moves or renames an entry. The new path has to be free. |
| `remove(path)`, `remove_all(path)` | Removes a value, a link or an empty folder. `remove_all` takes a full folder too. |
| `mount(source, point)`, `unmount(point)`, `mounts()` | Shows one folder in place of another, undoes the latest mount there, or lists them all. |
| `audit()` | Lists the links that lead nowhere, each with its target and the reason. |

A call fails with a `Problem`, such as `:missing(path)`, `:link_loop(links)` or
`:too_many_links(links)`, which prints as a sentence. core/problem.stet has them all.

## How a path is read
- It starts at the root, with or without a leading slash. Repeated and trailing slashes mean nothing.
- A link's target starts at the link's own folder, or at the root if it begins with a slash.
- `..` goes up the canonical path. After a link that's the target's parent, and across a mount it's
  the parent of the covered folder. At the root it stays there.
- A mount hides the covered folder's entries, and changes made through it go to the source. An
  entry's `stored_path` is its path with nothing mounted, so it tells whether two paths share an entry.

## What it costs
`get` takes a few hash lookups for each name that it passes. Each step of a trace spells out a path,
so the memory of `resolve`, `inspect` and `explain` grows with the square of the depth, to about
25 MB of text at 5,000 one-letter levels. `audit` tries each link at every path that shows it, so
mounts within mounts multiply its work: n levels that are each mounted twice give 2^n paths.

## What's proved
- `resolve`, `inspect`, `explain` and `get` always end, and never panic. `resolve` never returns a
  link, and if it reports too many links, it lists exactly one more than the limit.
- No folder is ever inside itself, even by way of mounts, hidden or not. No mount loses a folder.
- A mount adds one layer over its point, and an unmount takes the top one off. Neither changes any
  entry or another folder's layers, and no other call changes the layers at all.
- Removing a link leaves every other entry as it was. `remove_all` takes only the entry that's named
  and those whose own folder goes.
- A refused change changes nothing, and creating or moving loses and overwrites nothing.

The proofs are checked for values of Int and the demo's type. They take for granted which entry a
path names.

## What's only tested
- Which entry a path names, its canonical path and its trace.
- When a loop or the limit is reported, and which links are listed.
- That fair changes are accepted, and that moves, mounts and removals end.
- All of `audit`, `list` and `mounts`.

The tests have examples of each, and compare random changes with a plain model in tests/model.tests,
which covers all but the traces. test/large.stet runs namespaces that are 200,000 entries wide or
deep.
