# namespace
A tree of named values with symbolic links and mounted folders, kept in memory. It resolves a path
step by step, and shows the route that it took. It suits asset managers and configuration trees.

Add it to a Stet project with `stet add PATH/TO/THIS/FOLDER local/namespace`, and then:

```stet
import local/namespace { Namespace }

fn main() {
  var config = Namespace<Int>.new()
  config.create_folder("/live")
  config.create_folder("/test")
  config.create_value("/live/port", 443)
  config.create_value("/test/port", 8080)
  config.create_link("/port", "live/port")

  config.mount("/test", "/live")
  found = config.resolve("/port")
  for step in found.steps { Console.print("{step}") }
  if found.entry is :value(port) { Console.print("{found.path} is {port}") }

  config.unmount("/live")
  Console.print("now it's {config.get("/port")}")

  config.remove_all("/live")
  for link in config.audit() { Console.print("{link.path} is broken: {link.problem}") }
}
```
```text
start at /
follow /port -> live/port
down to /live
cross /live, which shows /test
down to /live/port
/live/port is 8080
now it's 443
/port is broken: /live doesn't exist
```
demo/main.stet is a longer example, which also shows an overlay, a loop and unloading a pack.

| Call | What it does |
|-|-|
| `Namespace<T>.new(link_limit = 40)` | Makes an empty namespace for values of type T. A copy of it is a snapshot. |
| `create_folder(path)`, `create_value(path, value)`, `create_link(path, target)` | Adds an entry under a free name. Its folder has to exist, unless you add `make_parents: true`. |
| `resolve(path)` | Returns the `entry`, its canonical `path`, its `stored_path` and the `steps` taken. |
| `inspect(path)` | The same, but if the last name is a link, returns the link itself. |
| `explain(path)` | Returns the steps as far as they get, even if the path leads nowhere. |
| `get(path)`, `replace(path, value)` | Reads a value without copying it, or swaps in a new one. |
| `list(path)` | Returns a folder's names, in byte order. |
| `move(path, new_path)` | Moves or renames an entry. The new path has to be free, and gets its missing folders with `make_parents: true`. |
| `remove(path)`, `remove_all(path)` | Removes a value, a link or an empty folder. `remove_all` takes a full folder too. |
| `unload(path)` | Like `remove_all`, but first undoes each mount whose source or point would go. Returns those mounts. |
| `mount(source, point)`, `unmount(point)`, `mounts()` | Shows one folder in place of another, undoes the latest mount there, or lists them all. |
| `overlay(source, point)` | Mounts a folder on top of another, and lets the rest show through. |
| `undo_mount(mount)` | Undoes just the `Mount` that `mounts` or an `:in_use` problem gave. |
| `audit()` | Lists the links that lead nowhere, each with its target and the reason. |

A call fails with a `Problem`, such as `:missing(path)`, `:link_loop(links)` or
`:too_many_links(links)`, which prints as a sentence. core/problem.stet has them all. A refused
`create_value` or `replace` drops the value that it was given, so one that can't be copied is lost.

## How a path is read
- It starts at the root, with or without a leading slash. Repeated and trailing slashes mean nothing.
- A link's target starts at the link's own folder, or at the root if it begins with a slash.
- One path may pass through 40 links, unless you give `new` another `link_limit`.
- `..` goes up the canonical path. After a link that's the target's parent, and across a mount it's
  the parent of the covered folder. At the root it stays there.
- An ordinary mount hides the covered folder's entries, and changes made through it go to the source.
  An entry's `stored_path` is its path with nothing mounted, so it tells whether two paths share one.

## Missing parents
`create_value("/pack/tex/ui/button", 5, make_parents: true)` makes /pack/tex and /pack/tex/ui if
they're missing. `create_folder`, `create_link` and `move` take the same option.

- The path is read as usual up to its first missing name. That name, and each later one but the last,
  becomes a new folder inside the one before. They're ordinary folders, and stay when they're emptied.
- The first new folder goes where creating it alone would put it, or gives that problem, such as
  `:read_only`. A refused call makes no folder.
- Only names in your own path are made, so a link on the way that leads nowhere is still refused. A
  `..` after the first missing name is refused as `:missing` too.
- The last name still has to be free, even for a folder.
- Only a move's new path gets parents. The entry that moves is the one that was named before the call.

## Overlays
After `overlay("/mod", "/game")`, /game has the mod's entries, and the game's own wherever the mod has
none. So the game's links find the mod's textures. An overlay is a mount: it has the same checks and
result, joins the same stack and is undone in the same two ways. Its `Mount` has `is_overlay: true`.

- A folder has layers, top first: its mounts' sources, latest first, and then itself. They end at an
  ordinary mount's source, and one that comes twice counts only the first time.
- A name finds its entry in the first layer that has it, and a trace says so by `:fall_through` if
  that isn't the top one. A folder merges with those of its name in the layers below, at every depth,
  until a value, a link or an ordinary mount. Its `stored_path` is its top layer's.
- Changes go to the top layer, and a name that any layer has is taken. An entry from a lower layer is
  `:read_only` at that path, with all that's inside it, except across a further mount.
- A folder that merges with a lower one can't be moved or removed either. Taking away any other
  top-layer entry reveals what it hid.
- A layer can still be changed by another path, such as its own, and the overlay shows that at once.
- A folder with `:several_layers` can't be a source. A point can't be a layer of a folder higher up
  its own path, which is refused as `:inside_itself` with the point's canonical path.

## Which way to unmount
- Use `unmount(path)` to take off whatever is on top at a path that you can see, such as the one that
  `mount` just returned. It reads its path like any other call. Of the folders that merge there, it
  takes the first that has a mount, and undoes its latest. A folder that's hidden there doesn't count.
- Use `undo_mount(mount)` for one mount in particular, such as the one that stops a removal. It works
  under later mounts, and where no path reaches. Don't give a listed `point` to `unmount`, which may
  find another mount there.
- Use `unload(path)` to remove a pack with all its mounts, as the demo does. It undoes just those whose
  source or point is that folder or is stored inside it. Undoing what a refused `remove_all` names and
  trying again reads the whole pack each time, which takes minutes for 20,000 mounts.

A `Mount` has its kind and two stored paths, which `undo_mount` reads without following a link or
crossing a mount. They have to be spelled just as `mounts` lists them now, so list it again if a
folder has moved.

## What it costs
`get` takes a few hash lookups for each name that it passes. Each step of a trace keeps its whole
path, so the memory of `resolve`, `inspect` and `explain` grows with the square of the depth, to
about 25 MB of text at 5,000 one-letter levels, and 2.3 GB in all at 40,000. Use `get` to go deeper.
`move` and `mount` visit every folder and mount that the destination is inside, and `unmount` reads
the mounts of the folders that merge at its path. `undo_mount` reads its two paths and its point's
mounts, and no others. `unload` reads the pack once, and then takes about as long as `undo_mount` for
each mount, so 20,000 mods with a mount each take about 0.1 s. With `make_parents` a path is still
read just once, and 100,000 values three folders deep take 0.1 s.

`audit` usually looks up each link once, however many mounts show it. If the lookup's `..` steps
take it k levels above the link's folder, it's repeated for each way that mounts lead down those
levels. Steps that only undo a step down don't count, and nor do any after an absolute target. A
broken link is listed at every path where it's broken, and n levels that are each mounted twice give
2^n. So 26 folders that each mount the two before them list one link 317,810 times, and 40 would fill
the memory.

**Overlays.** Nothing is kept between calls. Except in an audit, each name on a path takes a few hash
lookups for every layer of its folder, and `list` sorts every layer's names. With 100 mods over a
game, reading 20,000 links and auditing them takes 0.4 s. Stacking n overlays on one point takes time
that grows with n squared, about 0.3 s to make and unmount 5,000.

`audit` treats each different list of layers as a folder of its own. It reads all their entries, and
looks up each link once for each list that shows it. Until it returns, it remembers how they merge,
and indexes the names of those that it searches often. So its time and memory grow about in step with
the entries of a game's mods: 2,000 mods with 100 links each take under 1 s and 160 MB in all, and
4,000 take 2 s and 320 MB. But a pack that's overlaid on 1,000 points is audited 1,000 times, where
ordinary mounts would share the work. Overlays within overlays can make as many lists as there are
paths, even if no link is broken.

## What's proved
The claims say what a path means by the plain lookup in core/rules/plain.stet, which puts each link's
target in place of its name until the limit is passed. core/rules/layers.stet says what a folder's layers
are, and what's read-only. "Mount" covers overlays too.

**Looking up**
- Every call on a namespace ends. None panics, apart from a check that its 2^56 ids haven't run out.
- `resolve` and `inspect` succeed just when the plain lookup finds an entry, and return that entry.
  `get` does the same for a value. `resolve` never returns a link.
- The canonical path that they return has only names, needs no link followed, and leads to the same
  entry.
- If they report a missing entry, or one that isn't a folder, it's the one where the lookup stops. If
  they report too many links, they list those that were met, in order, and one more than the limit.
- If they report a loop, no link limit would get that path through. Each listed link was met on the
  way and is listed once. Its own target names the next, and the last one's names the first.
- `list` succeeds just when the path leads to a folder, and returns all its layers' names in order.
- `audit` lists a link at every canonical path from which it leads nowhere, with its target and a
  true reason, and lists nothing else.
- Without overlays, every folder has one layer and nothing is read-only.

**Changing entries**
- A refused change changes nothing.
- No call creates, replaces, moves or removes an entry at a path where it's read-only, or moves or
  removes a folder that merges with a lower one. A change through mounts goes to the top source of the
  last one that its path crosses.
- Creating is accepted just when the path is free, and a link's target isn't empty. A path is free if
  its folder exists, no layer has its name, and it wouldn't be read-only. Creating adds just that
  entry, to the top layer, and loses and overwrites nothing.
- With `make_parents`, a path is also free if its first missing name is free, and has no `..` after
  it. That name has to be in the path itself, and not in a link's target. Creating or moving then adds
  just the missing folders, each inside the one before, and the entry goes in the innermost. Nothing
  else ever adds an entry.
- If no parent is missing, `make_parents` changes neither the outcome nor the problem. A move without
  it never panics, even on the check for ids.
- `replace` changes only the value that the path leads to.
- A move puts the entry in its new folder's top layer, and nothing is lost or overwritten. The entry
  and all that's in it are found under its new canonical path, and canonical paths that didn't pass
  through it still name what they did. That leaves out paths that fall through to a lower layer, which
  a move may hide or reveal.
- No folder is ever inside itself, even by way of mounts, hidden or not, with overlays counted as
  ordinary ones. Apart from read-only and merged entries, that's the only reason to refuse a move to a
  free path.
- `remove` takes the entry that `inspect` finds at that path, and leaves every other entry as it was,
  so a link's target stays. If the path ends in a name that exists, it only refuses what's read-only or
  merged, and a folder that has entries or that a mount needs.
- `remove_all` takes that same entry, and nothing that's stored outside it. It accepts any link or
  value that isn't read-only.

**Mounting**
- Mounting one folder over another is refused just when a folder would be inside itself, the source
  has several layers, or the point is a layer higher up its own path.
- `mount` and `overlay` add one mount of their kind to the point, whose top layer is then the source.
  `unmount` takes the latest off the first of the merging folders that has one. None changes any entry
  or another point's mounts. Unmounting straight afterward, by the path that was returned, always works
  and restores what was there.
- If its path leads somewhere, `unmount` is only refused if no layer there comes from a mount or has
  one. The source of the mount that it undoes was a layer there.
- `undo_mount` takes the latest mount of that source and kind off that point. The others keep their
  order, and no entry or other point's mounts change.
- `unload` accepts any entry that isn't read-only or merged, and takes it and nothing that's stored
  outside it. The mounts that are left are just those that still have both their folders, in order.
- Only those five calls change any mounts, and no mount is ever left without its source or its point.
- `mounts` lists every mount by its kind and stored paths, and nothing else. `undo_mount` accepts just
  what it lists, and refuses anything else as `:no_such_mount`, with the `Mount` as it was given.
- The mount that a refused `remove` or `remove_all` names can be undone at once.

**Where the proofs stop**
- A change reads its paths before it changes anything, so the path that you gave may not lead to the
  entry afterward. That happens if the change moves or hides something that the path went through, as
  in moving the link `/cur` to `/cur/old`.
- The proofs are checked for values of Int or of the demo's type, and not for every type. A project
  that imports the package proves some of them again for its own type, which takes a minute or two
  the first time, and could fail for a type that hasn't been tried. A project that makes every call
  has been released with each of these, the first by test/importer.sh and the rest by slow/importer.sh:
  - `Int`, `Text`, `List<F64>`, `(Bool, u8?)` and a recursive type of the project's own
  - `Int where` each of `1 <= it <= 65535`, `1 <= it <= 100`, `0 <= it <= 65535`, `it > 0` and `it < 0`
  - `F64 where it > 0.0` and `Text where 1 <= it.size <= 20`
- The plain lookup and the merging are definitions, so nothing proves them right. They share the
  tree's smallest readers with the code: `child`, `shown_at`, `is_folder` and `covers_on`.
- The proofs suppose that memory doesn't run out, and don't say how long a call takes.

## What's only tested
- Traces, the `stored_path` of a lookup, and all that `explain` returns.
- The order of `mounts`, and that it lists a mount as many times as it was made.
- That the mount which a refused removal names is one that's in its way.
- That a loop is reported as one, and which link it starts with. Any loop would pass the limit too,
  so the claims on a lookup let it report either.
- Which problem `get`, `list` or a refused change other than `undo_mount` gives, and how a problem is
  worded.
- What a move does to the paths that fall through to a lower layer.
- That `remove_all` accepts a full folder that no mount needs, and that it and `unload` take all that's
  in it. The list that `unload` returns.
- That the audit is in order, that it and `list` repeat nothing, and that it skips needless paths.

The tests have examples of each, and compare random changes and lookups with a model in
tests/model.tests, which shares no code with the package or the plain lookup. tests/packs.tests
audits mounts and overlays within each other. test/large.stet runs namespaces 200,000 entries wide or
deep, undoes that many mounts and makes that many parents at once. It also unloads 20,000 mods, and
audits a game with up to 5,000 overlaid on it. test/ports.sh releases a project that moves a port.
