# namespace
This Stet package gives a program folders and paths without a disk. A namespace is a tree of named
values in memory, with symbolic links and with folders mounted over one another. It follows a path
step by step, can show the route that it took, and can list the links that lead nowhere. It suits a
game's assets and mods, or a tree of settings.

## An example
Make a project, and add the package to it:

```sh
stet new app tool empty
cd app
stet add PATH/TO/THIS/FOLDER local/namespace
```

Put this in src/main.stet. It shows the test settings in place of the live ones, follows a link to the
port, and then breaks that link.

```stet
import local/namespace { Namespace }

fn main() {
  var config = Namespace<Int>.new()
  config.create_folder("/live")
  config.create_folder("/test")
  config.create_value("/live/port", 443)
  config.create_value("/test/port", 8080)
  config.create_link("/port", "live/port")

  config.mount("/test", "/live")
  found = config.resolve("/port")
  for step in found.steps { Console.print("{step}") }
  if found.entry is :value(port) { Console.print("{found.path} is {port}") }

  config.unmount("/live")
  Console.print("now it's {config.get("/port")}")

  config.remove_all("/live")
  for link in config.audit() { Console.print("{link.path} is broken: {link.problem}") }
}
```

`stet run src/main.stet` prints:

```text
start at /
follow /port -> live/port
down to /live
cross /live, which shows /test
down to /live/port
/live/port is 8080
now it's 443
/port is broken: /live doesn't exist
```

demo/main.stet is a longer example, which also shows an overlay, a loop of links and unloading.

## The words used here
- An **entry** is a folder, a value or a link. A **link** stores a path, its **target**, and sends a
  lookup there.
- A **mount** shows one folder, its **source**, at the path of another, its **point**. An ordinary
  mount hides the point's own entries, and changes that are made through it go to the source.
- An **overlay** is a mount that lets the point's entries show through where the source has none. The
  folders that are then seen as one are its **layers**. Below, "mount" covers both kinds.
- A **canonical path** is a path to an entry with no `.`, `..` or link to follow. Across a mount it
  keeps the point's name, so an entry can have several. In the example, the test port is found at
  /live/port.
- A **stored path** is the one path that an entry would have if nothing were mounted, so it tells you
  whether two paths share an entry. That same port is stored at /test/port.
- A **trace** is the list of steps that a lookup took.
- A **pack** is any folder that you mount and remove as a whole, such as a mod.

## The calls
| Call | What it does |
|-|-|
| `Namespace<T>.new(link_limit = 40)` | Makes an empty namespace for values of type T. A copy of it is a snapshot. |
| `create_folder(path)`, `create_value(path, value)`, `create_link(path, target)` | Adds an entry under a free name. Its folder has to exist, unless you add `make_parents: true`. |
| `resolve(path)` | Returns the `entry`, its canonical `path`, its `stored_path` and the `steps` taken. |
| `inspect(path)` | The same, but if the last name is a link, returns the link itself. |
| `explain(path)` | Returns the steps as far as they get, even if the path leads nowhere. |
| `get(path)`, `replace(path, value)` | Reads a value without copying it, or swaps in a new one. |
| `list(path)` | Returns a folder's names, in byte order. |
| `move(path, new_path)` | Moves or renames an entry. The new path has to be free, and gets its missing folders with `make_parents: true`. |
| `remove(path)`, `remove_all(path)` | Removes a value, a link or an empty folder. `remove_all` takes a full folder too. |
| `unload(path)` | Like `remove_all`, but first undoes each mount whose source or point would go. Returns those mounts. |
| `mount(source, point)`, `unmount(point)`, `mounts()` | Shows one folder in place of another, undoes the latest mount there, or lists them all. |
| `overlay(source, point)` | Mounts a folder on top of another, and lets the rest show through. |
| `undo_mount(mount)` | Undoes just the `Mount` that `mounts` or an `:in_use` problem gave. |
| `audit()` | Lists the links that lead nowhere, each with its target and the reason. |

A call fails with a `Problem`, such as `:missing(path)`, `:link_loop(links)` or
`:too_many_links(links)`, which prints as a sentence. core/problem.stet has them all. A refused
`create_value` or `replace` drops the value that it was given, so one that can't be copied is lost.

## How a path is read
Every path starts at the root, with or without a leading slash, and repeated or trailing slashes mean
nothing. A link's target starts at the link's own folder, or at the root if it begins with a slash.
One path may pass through 40 links, unless you give `new` another `link_limit`.

`..` goes up the canonical path. After a link it leads to the target's parent, and across a mount it
leads to the point's parent. At the root it stays there.

## Missing parents
`create_value("/pack/tex/ui/button", 5, make_parents: true)` makes /pack/tex and /pack/tex/ui if
they're missing. `create_folder`, `create_link` and `move` take the same option.

- The path is read as usual up to its first missing name. That name, and each later one but the last,
  becomes a new folder inside the one before. They're ordinary folders, and stay when they're emptied.
- The first new folder goes where creating it alone would put it, or gives that problem, such as
  `:read_only`. A refused call makes no folder.
- Only names in your own path are made, so a link on the way that leads nowhere is still refused. A
  `..` after the first missing name is refused as `:missing` too.
- The last name still has to be free, even for a folder.
- Only a move's new path gets parents. The entry that moves is the one that was named before the call.

## Overlays
After `overlay("/mod", "/game")`, /game has the mod's entries, and the game's own wherever the mod has
none. So the game's links find the mod's textures. An overlay is a mount: it has the same checks and
result, joins the same stack and is undone in the same two ways. Its `Mount` has `is_overlay: true`.

- A folder has layers, top first: its mounts' sources, latest first, and then itself. They end at an
  ordinary mount's source, and one that comes twice counts only the first time.
- A name finds its entry in the first layer that has it, and a trace says so by `:fall_through` if
  that isn't the top one. A folder merges with those of its name in the layers below, at every depth,
  until a value, a link or an ordinary mount. Its `stored_path` is its top layer's.
- Changes go to the top layer, and a name that any layer has is taken. An entry from a lower layer is
  `:read_only` at that path, with all that's inside it, except across a further mount.
- A folder that merges with a lower one can't be moved or removed either. Taking away any other
  top-layer entry reveals what it hid.
- A layer can still be changed by another path, such as its own, and the overlay shows that at once.
- A folder with `:several_layers` can't be a source. A point can't be a layer of a folder higher up
  its own path, which is refused as `:inside_itself` with the point's canonical path.

Read-only only guards against slips, since any mount of the folder lifts it. If /game/snd shows through
from the game, then after `overlay("/game/snd", "/game/snd")` its entries can be removed for good. So
it doesn't protect a game from a mod that may ask for mounts.

## Undoing mounts
- Use `unmount(path)` to take off whatever is on top at a path that you can see, such as the point's
  canonical path, which `mount` returns. It reads its path like any other call. Of the folders that
  merge there, it takes the first that has a mount, and undoes its latest. A folder that's hidden there
  doesn't count.
- Use `undo_mount(mount)` for one mount in particular, such as the one that stops a removal. It works
  under later mounts, and where no path reaches.
- Use `unload(path)` to remove a pack with all its mounts, as the demo does. It undoes just those whose
  source or point is that folder or is stored inside it.

A `Mount` has its kind and two stored paths, which `undo_mount` reads without following a link or
crossing a mount. They have to be spelled just as `mounts` lists them now, so list it again if a
folder has moved. Don't give a listed `point` to `unmount`, which may find another mount there.

A pack that's overlaid on a folder which holds it is read-only at its own path, since that path now
goes through a lower layer. So undo that overlay before you unload the pack. After
`overlay("/hd", "/")`, for example, `unload("/hd")` is refused until you call `unmount("/")`.

## What it costs
**Looking up.** `get` takes a few hash lookups for each name on the path, times the layers of that
name's folder, and `list` also sorts every layer's names. Nothing is kept between calls. With 100 mods
overlaid on a game, reading 20,000 links and auditing them takes 0.4 s.

**Tracing.** `resolve`, `inspect` and `explain` keep a whole path for each step, so their memory grows
with the square of the depth. That's about 25 MB of text at 5,000 one-letter levels, and 2.3 GB in all
at 40,000. Each link that's followed adds the steps of its target, so a chain of 39 links with absolute
targets at 5,000 levels takes 1.5 GB. Use `get` where you don't need the trace.

**Changing.** Creating reads its path once, even with `make_parents`, so 100,000 values three folders
deep take 0.1 s. `move` and `mount` also visit every folder and mount that the destination is inside,
which makes them slower inside a folder that's mounted at thousands of points. Stacking n overlays on
one point takes time that grows with n squared, about 0.3 s to make and unmount 5,000.

**Undoing.** `unmount` and `undo_mount` only read the mounts of the folders that they name. `unload`
reads the pack once and then undoes each mount, so 20,000 mods with a mount each take about 0.1 s. It
would take minutes to undo what a refused `remove_all` names and try again, since each try reads the
whole pack.

**Auditing.** `audit` usually follows each link once, however many ordinary mounts show it, and once
more for each different list of layers that shows it. Its time and memory then grow about in step with
the entries. A game with 2,000 mods of 100 links each takes under 1 s and 160 MB in all, and one with
4,000 takes 2 s and 320 MB. Three things cost more:
- If a link's `..` steps take it above its own folder, it's followed again for each way that mounts
  lead down those levels. Steps that only undo a step down don't count, and nor do any after an
  absolute target.
- A broken link is listed at every path where it's broken. So 26 folders that each mount the two before
  them list one link 317,810 times, and 40 would fill the memory.
- A pack that's overlaid on 1,000 points is audited 1,000 times. Overlays within overlays can make as
  many lists of layers as there are paths, even if no link is broken.

## What's proved
Stet's prover checks the following for every namespace and every path. What a path means is defined by
the plain lookup in core/rules/plain.stet, which puts each link's target in place of its name until the
limit is passed. core/rules/layers.stet defines a folder's layers, and what's read-only.

**Every call ends, and a refused change changes nothing.** No call panics, apart from a check that the
namespace's 2^56 ids haven't run out. Only creating, or a move that makes parents, can fail that check.

**A lookup finds the right entry.** `resolve` and `inspect` succeed just when the plain lookup finds an
entry, and return that entry, and `get` does the same for a value. `resolve` never returns a link. The
canonical path has only names, needs no link followed, and leads to the same entry. `list` succeeds
just when the path leads to a folder, and returns all its layers' names in order.

**`resolve` and `inspect` give a true reason when they fail.** A missing entry, or one that isn't a
folder, is the one where the lookup stops. If there were too many links, they're listed in the order
that they were met, with one more than the limit. If a loop is reported, no link limit would get that
path through. Each of its links was met on the way and is listed once, and its own target names the
next, with the last naming the first.

**The audit is exact.** It lists a link at every canonical path from which it leads nowhere, with its
target and a true reason, and lists nothing else.

**Creating adds only what you asked for.** It's accepted just when the path is free, and a link's
target isn't empty. A path is free if its folder exists, no layer has its name, and it wouldn't be
read-only. The entry goes in the top layer, and nothing is lost or overwritten. With `make_parents`, a
path is also free if its first missing name is free, isn't from a link's target and has no `..` after
it. Creating or moving then adds just the missing folders, each inside the one before, and the entry
goes in the innermost. If no parent is missing, the option changes neither the outcome nor the problem.
Nothing else ever adds an entry, and `replace` changes only the value that its path leads to.

**A move loses nothing, and no folder is ever inside itself,** even by way of mounts, hidden or not,
with overlays counted as ordinary ones. Apart from read-only and merged entries, that's the only reason
to refuse a move to a free path. The entry goes in its new folder's top layer, and overwrites nothing.
It's found under its new canonical path with all that's in it, and canonical paths that didn't pass
through it still name what they did. That leaves out paths that fall through to a lower layer, which a
move may hide or reveal.

**Removing a link never removes its target.** `remove` takes the entry that `inspect` finds, and leaves
every other as it was. If the path ends in a name that exists, it only refuses what's read-only or
merged, and a folder that has entries or that a mount needs. `remove_all` and `unload` take that same
entry, and nothing that's stored outside it. `remove_all` accepts any link or value that isn't
read-only, and `unload` accepts any entry that isn't read-only or merged.

**What's read-only isn't changed at that path.** No call creates, replaces, moves or removes an entry
there, or moves or removes a folder that merges with a lower one. A change through mounts goes to the
top source of the last one that its path crosses. Without overlays, every folder has one layer and
nothing is read-only.

**Unmounting reveals what the mount covered.** Mounting one folder over another is refused just when a
folder would be inside itself, the source has several layers, or the point is a layer higher up its own
path. Otherwise it adds one mount, whose source is then the top layer. Unmounting straight afterward,
by the path that was returned, always works and restores what was there. In general `unmount` takes the
latest mount off the first of the merging folders that has one, and that mount's source was a layer
there. If its path leads somewhere, it's only refused if no layer there comes from a mount or has one.

**Any mount that you're told about can be undone.** `mounts` lists every mount by its kind and stored
paths, and nothing else. `undo_mount` accepts just those, which include any that a refused removal
names, and takes off the latest with that source, point and kind. It refuses anything else as
`:no_such_mount`, with the `Mount` as it was given.

**The other mounts stay, in their order.** `mount`, `overlay`, `unmount` and `undo_mount` each add or
take away one mount, and change no entry. `unload` leaves just the mounts that still have both their
folders. No other call changes the mounts, and none is ever left without its source or its point.

### Where the proofs stop
- A change reads its paths before it changes anything, so the path that you gave may not lead to the
  entry afterward. That happens if the change moves or hides something that the path went through, as
  in moving the link `/cur` to `/cur/old`.
- The proofs are checked for values of Int or of the demo's type, and not for every type. A project
  that imports the package proves some of them again for its own type, which takes a minute or two
  the first time, and could fail for a type that hasn't been tried. A project that makes every call
  has been released with each of these, the first by test/importer.sh and the rest by slow/importer.sh:
  - `Int`, `Text`, `List<F64>`, `(Bool, u8?)` and a recursive type of the project's own
  - `Int where` each of `1 <= it <= 65535`, `1 <= it <= 100`, `0 <= it <= 65535`, `it > 0` and `it < 0`
  - `F64 where it > 0.0` and `Text where 1 <= it.size <= 20`
- The plain lookup and the layers are definitions, so nothing proves them right. They share the
  tree's smallest readers with the code: `child`, `shown_at`, `is_folder` and `covers_on`.
- The proofs suppose that memory doesn't run out, and don't say how long a call takes.

## What's only tested
**Traces and most problems are only tested.** That covers a lookup's `steps` and `stored_path`, and all
that `explain` returns. It covers how a problem is worded, which one is given by `get`, `list` or a
refused change other than `undo_mount`, and that the mount which a refused removal names is in its way.
Any loop would pass the link limit too, so only tests show that a loop is reported as one, and which
link it starts with.

**So are some facts about lists.** Only tests show that `mounts` and `audit` are in order, that `audit`
and `list` repeat nothing, that `mounts` has a mount as many times as it was made, and that `unload`
returns the mounts that it undid. They also show that the audit skips needless paths.

**So are some effects of a change.** Only tests show that `remove_all` accepts a full folder that no
mount needs, that it and `unload` take all that's in the folder, and what a move does to the paths that
fall through to a lower layer.

The tests have examples of each, and compare random changes and lookups with a model in
tests/model.tests, which shares no code with the package or the plain lookup. tests/packs.tests
audits mounts and overlays within each other. test/large.stet runs namespaces 200,000 entries wide or
deep, undoes that many mounts and makes that many parents at once. It also unloads 20,000 mods, and
audits a game with up to 5,000 overlaid on it. test/ports.sh releases a project that moves a port.
