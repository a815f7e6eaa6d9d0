# Reviews

## 2027-01-07, at af3c063: no bug found

**What I tried**, all from projects that import the package:
- 3,000 random runs of 70 changes against a second model, written in Python for this review. They
  had mounts, overlays, missing parents, link limits of 0, 1, 3 and 40, and names such as `...`, a
  space, a NUL and `é` spelled two ways. Every answer, problem, listing and audit agreed. I only read
  traces by hand.
- Paths that go through the entry that's being moved or hidden, dots after a missing name or a value,
  and a snapshot taken before a move.
- Releases with values of F64, Bool, u8, `Text?`, a Map, a Frozen, a unique type and another
  Namespace, and with two types in one program. All passed.
- Creating, moving and removing 500,000 entries (1.6 s), and unloading a pack of 100,000 entries that's
  mounted 1,000 times (2 s).

**For the owner to decide.** README.md or NOTES.md allows each of these, but they could hurt a user.
1. **The audit can be very slow when no link is broken.**
   - Take 30 packs that each mount the two before them, at `deps/a` and `deps/b`. Give the first a
     chain of links, from `art/vN/logo` to `../../art/vN+1/logo`, that ends at a value. None leaves
     its pack, yet the audit takes 0.01 s for 10 links, 0.6 s for 15 and 14 s for 20.
   - Take folders `/mI` and `/tI`, for I from 0 to 20, each with folders `a` and `b`. Overlay each on
     both folders of the one before it, and then `/t0` on every `/mI/a` but the last. There's no link
     at all, and the audit takes 26 s and 4 GB. Each further level doubles that.
   - Overlay 1,000 mods on a game, each with 100 links from `ui/NAME` to its own `../tex/NAME`. The
     audit takes 25 s and 840 MB. With 100 mods of 200 links it takes 0.3 s.
2. **A mount lifts read-only, even at the same path.** With `/mod` overlaid on `/game`, removing the
   game's `/game/snd/s` is refused. After `overlay("/game/snd", "/game/snd")` it's accepted, and the
   value is still gone once both are unmounted. So read-only doesn't protect a game from a pack that
   may ask for mounts.
3. **An accepted path may not lead to its new entry.** Link `/game/tex` to `/mod`, and overlay `/mod`
   on `/game`. Creating `/game/tex/tex/x` with parents is accepted, but reading it gives
   "/game/tex/tex doesn't exist". The value is at `/game/tex/x`, and the call doesn't say so. NOTES.md
   has this under missing parents, but it happens without them too, as in creating `/game/tex/tex`.
4. **A new folder can stop `unmount` from finding a mount.** Overlay `/mod` on `/game`, and mount
   `/hd` over `/game/snd`. Then create `/mod/snd/fx/boom` with parents. `/game/snd` still shows /hd's
   entries, but unmounting it gives "nothing is mounted over /game/snd". It's still listed, for
   `undo_mount`.

## 2027-01-07, at 59e9e3c: two bugs

**Bug 1. A project can't be released if it moves entries and its values are Ints from 1 up.** In a new
project that has added the package, run `stet release` on this:
```stet
import local/namespace { Namespace }

type Port = Int where 1 <= it <= 65535

fn main() {
  var config = Namespace<Port>.new()
  config.create_value("/port", 443)
  config.move("/port", "/https")
  Console.print("{config.get("/https")}")
}
```
- It should be released, and print 443, as `stet run` does. The package is for other programs to
  import, README.md offers it for any type of value, and its own example stores ports.
- It gives "release: FAILED: 3 claims aren't proved", at lines 65, 634 and 635 of the package's
  core/tree.stet, each for `Tree.move<Port>`. `stet prove` fails too. It happens every time, even with
  an empty cache on an idle machine, and no line that it names is the importer's.
- So do `Int where 1 <= it <= 100` and `Int where it > 0`. The release passes without the `move`, or
  with `0 <= it <= 65535`, `Port?` or a record that holds a Port.

**Bug 2, a lesser one. Unloading packs in the way that the demo shows takes minutes.** For each I below
20,000, create five values in `/mods/mI/tex` and the folder `/game/mI`, and mount `/mods/mI` over that.
Then unload `/mods` by the demo's `unload`, which undoes the mount that `remove_all` names and tries
again.
- It should take seconds at most. README.md gives `undo_mount` for the mount that stops a removal,
  points to that demo for unloading, and names no such cost. The tickets use these sizes, 100,000 values
  and 20,000 mounts. Undoing the same mounts from `mounts()` and then removing `/mods` takes 0.1 s.
- It took 191 s, and the result was right. With the points inside `/mods` and 20 values a mod, it took
  0.4 s for 1,000 mods, 25 s for 5,000 and 101 s for 10,000.

**What else I tried**, where the last review didn't look, and found nothing wrong:
- Releases with some twenty more kinds of value, such as other ranges, an array, a stored function, a
  Decimal and a type with a claim, and one under `must only panic explicitly`.
- A library that wraps the package, released for Python, JavaScript and Wasm. The three gave the same
  answers to 720,000 random calls, with link limits up to 2^40. Listings and audits stayed in byte
  order, even for names that UTF-16 sorts the other way.
- Replaying the 58,000 traces of those runs that led somewhere. Each step followed from the one
  before, and ended at the path that `resolve` gave.
- Ten million creates and removes in one folder (7 s, under 1 MB), and auditing 1,000 users' overlays
  on one base of 100,000 values (0.2 s).

**For the owner to decide.** README.md allows both. The last review's four points are still open.
1. **Moving and mounting slow down inside a folder that's mounted widely.** Renaming 100,000 values in
   a folder takes 0.1 s if it's mounted once, 4 s at 1,000 points and 67 s at 10,000. And 5,000 packs
   that each mount five others take 0.05 s if dependencies are mounted first, but 3 s the other way.
2. **Links multiply a trace's memory,** where README.md only gives its growth with depth. At 5,000
   levels it gives 25 MB, but a chain of 39 links with absolute targets there takes `resolve` 7 s and
   1.5 GB.
