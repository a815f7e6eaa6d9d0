# Reviews

## 2027-01-07, at af3c063: no bug found

**What I tried**, all from projects that import the package:
- 3,000 random runs of 70 changes against a second model, written in Python for this review. They
  had mounts, overlays, missing parents, link limits of 0, 1, 3 and 40, and names such as `...`, a
  space, a NUL and `é` spelled two ways. Every answer, problem, listing and audit agreed. I only read
  traces by hand.
- Paths that go through the entry that's being moved or hidden, dots after a missing name or a value,
  and a snapshot taken before a move.
- Releases with values of F64, Bool, u8, `Text?`, a Map, a Frozen, a unique type and another
  Namespace, and with two types in one program. All passed.
- Creating, moving and removing 500,000 entries (1.6 s), and unloading a pack of 100,000 entries that's
  mounted 1,000 times (2 s).

**For the owner to decide.** README.md or NOTES.md allows each of these, but they could hurt a user.
1. **The audit can be very slow when no link is broken.**
   - Take 30 packs that each mount the two before them, at `deps/a` and `deps/b`. Give the first a
     chain of links, from `art/vN/logo` to `../../art/vN+1/logo`, that ends at a value. None leaves
     its pack, yet the audit takes 0.01 s for 10 links, 0.6 s for 15 and 14 s for 20.
   - Take folders `/mI` and `/tI`, for I from 0 to 20, each with folders `a` and `b`. Overlay each on
     both folders of the one before it, and then `/t0` on every `/mI/a` but the last. There's no link
     at all, and the audit takes 26 s and 4 GB. Each further level doubles that.
   - Overlay 1,000 mods on a game, each with 100 links from `ui/NAME` to its own `../tex/NAME`. The
     audit takes 25 s and 840 MB. With 100 mods of 200 links it takes 0.3 s.
2. **A mount lifts read-only, even at the same path.** With `/mod` overlaid on `/game`, removing the
   game's `/game/snd/s` is refused. After `overlay("/game/snd", "/game/snd")` it's accepted, and the
   value is still gone once both are unmounted. So read-only doesn't protect a game from a pack that
   may ask for mounts.
3. **An accepted path may not lead to its new entry.** Link `/game/tex` to `/mod`, and overlay `/mod`
   on `/game`. Creating `/game/tex/tex/x` with parents is accepted, but reading it gives
   "/game/tex/tex doesn't exist". The value is at `/game/tex/x`, and the call doesn't say so. NOTES.md
   has this under missing parents, but it happens without them too, as in creating `/game/tex/tex`.
4. **A new folder can stop `unmount` from finding a mount.** Overlay `/mod` on `/game`, and mount
   `/hd` over `/game/snd`. Then create `/mod/snd/fx/boom` with parents. `/game/snd` still shows /hd's
   entries, but unmounting it gives "nothing is mounted over /game/snd". It's still listed, for
   `undo_mount`.
