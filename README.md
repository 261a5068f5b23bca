# hsm
This package is a hierarchical file system, for data that has outgrown its disk, such as a climate institute's model output. It moves the files that nobody is using to tape, and keeps their names and opening bytes on the disk. When you read one, it fetches only the parts that you asked for.

The disk and the tapes are both simulated in memory, so nothing outlives your program. You pass in the time, and the package needs no permissions.

## A first example
Add the package to your project with `stet add PATH/TO/THIS/FOLDER climate/hsm`. This program writes a file, moves it to tape 90 days later, and reads a little of it back. Save it as your project's src/main.stet, and run it with `stet run src/main.stet`. The comments show what it prints.

```stet
import climate/hsm { Config, FileSystem, Policy }

const mib = 1 << 20

fn main() {
  var fs = FileSystem.new(Config { disk_size: 16 * mib, tape_count: 4, tape_size: 64 * mib })
  written = Clock.now()
  fs.make_folders("runs/1990")
  fs.create("runs/1990/ocean.nc", written)
  fs.write("runs/1990/ocean.nc", 0, List.filled(10 * mib, u8(7)), written)

  later = written + 24h * 90
  report = fs.migrate(Policy { free_target: 12 * mib, min_idle: 24h * 30 }, later)
  Console.print(report.migrated.join(", "))        // runs/1990/ocean.nc
  Console.print("{report.shortfall} bytes short")  // 0 bytes short

  // This recalls one segment, which joins the 4 KiB header on the disk.
  _ = fs.read("runs/1990/ocean.nc", 5 * mib, 100, later)
  Console.print("{fs.info("runs/1990/ocean.nc").disk_bytes / 1024} KiB")  // 1028 KiB
}
```

To try it from this folder, run `stet run demo/first.stet`. For a longer tour, run `stet run demo/main.stet`.

## Terms
- A file is cut into **segments**, which move between the disk and the tapes separately. The first is its **header**, which always stays on the disk. The disk hands out its space in **blocks**.
- A file is **cold** once it has gone unused for as long as you say. To **migrate** it is to copy its segments to tape and free their blocks. What's left is a **stub**, which has only its header on the disk.
- A file's **companions** are the other cold files directly in its folder, which are copied beside it.
- A read **recalls** a segment from tape to the disk. To **evict** a file is to free those blocks again.
- A tape has to be **mounted** in a drive before it's read or written. That's slow on real tapes, so the package keeps mounts few.
- A copy on tape is **current** while a file needs it. It goes **stale** when its segment is changed or deleted, when it's moved, or when it's given up as damaged.
- Tapes can only be added to, so a stale copy keeps its space until you **repack** its tape, which moves the current copies to other tapes and erases it. A **spare** is a blank tape that's kept for that.
- You can have two copies of each segment, on different tapes. Each is then the other's **twin**.
- A **flaw** is a damaged position on a tape. A copy that's written over one is **spoiled**: it goes stale at once, and is written again. To **scrub** a tape is to look for copies that have been damaged since, and replace them.

## Calls
| Call | What it does |
|-|-|
| `FileSystem.new(config)` | Sets up the disk and the tapes. By default there's one drive, one spare tape and one copy of each segment, a block and a header are 4 KiB, and a segment is 1 MiB. |
| `make_folders`, `create`, `rename`, `remove` | Change the tree of names. |
| `list`, `info`, `header` | Look at a folder, a file's details or its opening bytes, with no tape. |
| `read`, `read_many` | Read ranges, recalling what they touch. A batch mounts each tape at most once, so put scattered reads in one. |
| `write`, `resize` | Change a file, even a stub. They fail with `:disk_full(needed)` and don't migrate for you, so make room as the next section shows. |
| `migrate(policy, now)` | Turns cold files into stubs until `free_target` bytes are free. If it can't get there, the report's `shortfall` is above 0. |
| `evict(paths)` | Turns the files that you've finished with back into stubs, and returns how many bytes of the disk that freed. What isn't safe on tape stays on the disk. |
| `copies_of`, `stale_copies`, `tapes` | Say where a file's current copies are and which have been found damaged, which copies are stale and why, and how full each tape is. |
| `worth_repacking(min_stale)` | Lists the tapes whose contents are at least 50% stale, or the share that you give, with the most stale bytes first. Spoiled copies count as neither stale nor used for this, though the bytes that it reports include them. So with no new damage, repacking listed tapes ends in an empty list or a refusal. |
| `repack(tape)` | Moves a tape's current copies to other tapes, and erases it. It may use the spare tapes. |
| `scrub(tape)` | Checks a tape's current copies, and gives their segments any copies that they lack. It reports the files that are `lost`, `unmended` and `mended`. |
| `files_at_risk` | Lists the files with a segment that's off the disk and lacks a copy, with no tape. A copy that any call has found damaged doesn't count. |
| `free_bytes`, `activity` | Give the disk's free space, and count mounts, rewinds and bytes moved. |
| `damage_tape(tape, position)` | Simulates a fault, to see how your program copes. |

## When the disk is full
Migrate with the target that `:disk_full` gives, and try again, until the write goes through or there's a shortfall. **Then migrate once more, to leave some headroom.** Each `migrate` ranks every file, so without that step a full disk costs a ranking for each write, and 200,000 small files take minutes. With it they take seconds. The same goes for `resize`.

```stet
// Fails with :disk_full if migration can't make room. A good headroom is 5% of the disk.
pub fn write_making_room(
  edit fs: FileSystem,
  path: Str,
  offset: Size,
  bytes: [u8],
  headroom: Size,
  min_idle: Duration,
  now: Moment,
) {
  var was_full = false
  loop {
    fs.write(path, offset, bytes, now) catch error {
      :disk_full(needed) = error.reason else fail error
      if fs.migrate(Policy { free_target: needed, min_idle }, now).shortfall > 0 { fail error }
      was_full = true
      continue
    }

    break
  }

  // This is for the writes to come, so it doesn't matter if it falls short.
  if was_full {
    _ = fs.migrate(Policy { free_target: headroom, min_idle }, now)
  }
}
```

You can copy this function from demo/room.stet.

The headroom comes after the write, so from the same state, this gets a write through exactly when migrating just enough would. It does send files to tape a little sooner, so if you then change or remove one there's more to repack, and tapes that run out may do so a few writes earlier or later. And it only helps as far as files are cold: if `min_idle` keeps nearly the whole disk warm, each write still needs a migration.

## How migration works
1. A file is eligible if it has been idle for `min_idle`, and has more than its header on the disk.
2. Files rank by size times idle time. The one that was created first wins a tie.
3. Each chosen file is copied with its companions, onto one tape if any has room. They keep their blocks until their own turn.
4. With one copy, when the tapes surely have room for all the chosen files, the folders that can rejoin a tape which has some of their files are written together, one tape after another. If all the new copies rejoin in that way, and no damage is met, each tape is mounted at most twice: once to write, and once to compare. When there may not be room, the files get tape in rank order.
5. Each copy is verified as it's written, and compared with the disk again just before its blocks are released, in one pass over the tapes. A bad one is written afresh.

A change to a file makes only the changed segments' copies stale, and only those are copied again.

Damage near the end of the tapes may leave any chosen file `unfinished`, whatever its rank. It loses nothing, and the report lists it.

## Evicting
Recalled segments stay on the disk until their files go cold. `evict(paths)` frees them at once, however recently the files were used and however much of the disk is free. Their headers stay, and so do their times of last use. It brings no companions, and writes nothing to tape.

As in migration, each copy is compared with the disk before its blocks go. That takes one pass, which mounts each tape at most once, so name all of a job's files in one call. A file that's named twice counts once, and one that's already a stub takes no mount. A path that's missing, invalid or a folder fails as in `read_many`, and no file is evicted.

**A segment that isn't safe on tape keeps its blocks,** and the call doesn't fail for it. That's one that's new or changed, lacks one of its two copies, or has a copy that turns out to be damaged, which then goes stale. The file's other segments still go, and a migration copies the rest once the file is cold. To see whether a file kept any, look for an `info(path).disk_bytes` above `header_size()`.

## Spare tapes
`migrate` and `scrub` leave `Config.spare_tapes` tapes blank, so that full ones can still be repacked. If you don't set it, it's 1, or 0 in a library of fewer than two tapes. With 0, migration fills every tape. A value above 0 that leaves migration no tape fails with `:too_many_spares`.

No particular tape is set apart: any whose `used_bytes` is 0 counts. Migration still fills the tapes that are begun, and a file that would need a spare is `unfinished`.

With a spare, and no damage on any tape, a repack is never refused, and never leaves fewer blank tapes than it found.

**Damage can make a spare too small.** Each flaw can spoil one copy, which is then written again. So a spare is only sure to take a repack if the current bytes, plus the larger of `segment_size` and `header_size` for each of its flaws, fit in `tape_size`. Otherwise the repack may spill onto another tape, or fail with `:tapes_full`. It loses no data, but can leave fewer blank tapes than `spare_tapes`, or none. Migration then begins no blank tape until repacks have made up the number, but it does fill the former spare.

**Once damage has used up the spare, every repack may be refused,** however stale the tapes are, since no tape has room for another's current copies. If you expect damage, keep more than one spare.

## When a repack has room
A repack that meets no damage **goes through if its copies would fit on the other tapes, apart from their twins, with each counted as large as the largest of them.** For example, if the largest is 90 bytes, a tape with 200 left counts as having room for two copies, however small. That's the limit of what's promised. Copies of different sizes often go through with less room, but a repack doesn't try every way of packing them, and may fail with `:tapes_full` when one would do.

A repack that's refused without meeting damage writes nothing, though it may have read its copies. One that runs out of room because copies were spoiled as it wrote them keeps those that it has moved.

## Two copies
Set `Config.copies` to 2, and each segment gets two copies, on different tapes. Any number but 1 or 2 fails with `:not_one_or_two_copies`, and 2 fails with `:too_few_tapes` if the spares leave migration fewer than two.

- **Migration** sets room aside for both copies before it writes either, and then writes tape by tape. Both are compared with the disk before the blocks go. A segment that can't have both keeps its blocks, and its file is `unfinished`. A call that leaves no file unfinished and meets no damage mounts each tape at most twice.
- **Reads, writes, resizes and repacks** read one copy, from a mounted tape if they can, and turn to the other if it's damaged. The damaged one then goes stale, and they don't make up for it, except that a repack replaces one on its own tape. If both are damaged, both stay current and the call fails with `:damaged(tape)`.
- **A repack** never puts a copy on its twin's tape, and counts no room there.

**Up to a whole tape can go unused.** Damage aside, migration writes no first copy without room for a second, so it stops when only one of the tapes that it may use has room. However much that one has left stays unused, along with less than a segment or a header at the end of each of the others. Tapes tend to fill in pairs, so three of them besides the spares may hold no more than two would. Give migration an even number.

## Scrubbing
`scrub(tape)` finds damage before a reader does, under either setting. It checks each current copy on the tape in one forward pass. Each of those segments then gets any copies that it lacks, from the disk or its other copy, whether the damage was found now or earlier. With one copy, that only helps a segment that's still on the disk.

The report lists each affected file once, in order of path, under the first of these that applies:

| List | What it means | What to do |
|-|-|-|
| `lost` | A segment's bytes are sound nowhere. The file's other segments are still mended. | Overwrite that segment, or remove the file. |
| `unmended` | A new copy found no room. | Repack to make some, and scrub the tape that has the other copy. |
| `mended` | It got new copies. | Nothing. |

A scrub mounts no tape more than twice, and with nothing to mend it writes nothing and mounts no other tape.

`files_at_risk()` only knows of damage that has been found. For a file that it lists, look at `copies_of`, where each copy has its segment's `label.offset`, its `size` and `is_found_damaged`. If the segment has a copy that hasn't been found damaged, scrub that copy's tape. Migration only copies what's on the disk, so it doesn't do that for you. If it has none, the segment is lost, so overwrite all of it in one write.

## Speed and its limits
bench/large.stet times a large archive, and takes an argument that scales it. These times are from an optimized build on one core, with an argument of 20.

| Work | One copy | Two copies |
|-|-|-|
| Write and migrate 5 GiB through a 640 MiB disk | 3.4 s | 10 s |
| Read 20,000 scattered ranges of it in one batch | 0.7 s | 0.7 s |
| Scrub up to ten of its tapes | 0.6 s | 0.9 s |
| Create a million files | 0.4 s | 0.5 s |
| Rank them all, to migrate one | 0.05 s | 0.05 s |
| Migrate them all | 2.2 s | 3.7 s |
| Scrub ten of their tapes | 0.3 s | 1.7 s |
| Recall them all in one batch | 0.9 s | 1.2 s |
| Evict them all in one call | 0.6 s | 1.2 s |

Whatever is on the disk or a tape takes up memory, and that run peaks at 13 GB, with two copies.

Each `migrate` that has work to do looks at every file, as do `repack`, `scrub` and `files_at_risk`. Scarce tape makes things slower in two more ways.
- **Near full tapes, or with no spare, a migration or a repack can take a mount for each folder or file.** A migration that may not have room goes in rank order, and a repack keeps its copies' order, however often that means changing tapes.
- **On full tapes, asking for less free space can take longer.** Migration takes only as many files at a time as would meet your target, and looks at every tape for each such round. A small target that can't be met means a round for every eligible file.

## What's proved, and what's only tested
The compiler proves a claim for every input, while a test only tries some. The claims are in hsm.stet and core/, and core/rules.stet defines their terms. Each is about one call that returns or fails, so none rules out a panic or an endless loop. Anything that this section doesn't call proved isn't, including that a path leads to the right file.

### Keeping your data
These are proved:
- `migrate`, `evict`, `repack` and `scrub` leave every segment of every file with the bytes that it had, on the disk or else in a current copy. That holds even for a repack that's refused partway. It doesn't cover damage that a checksum misses.
- Migration or eviction frees a segment's blocks only when it has as many copies as you set, and each has the same bytes as the disk. The segment then keeps those copies.
- Each new copy from a repack or a scrub has its segment's bytes.
- Only a repack erases a tape, and only once no segment has a copy there.
- Reading, writing and repacking never free a disk block. A scrub leaves the disk as it was, and every file's size, blocks and time of last use.
- A segment never gives up both its blocks and its last copy, and a file's header is always on the disk.
- A segment that's written to or cut short no longer counts its old copies as its own.
- A refused `make_folders`, `create`, `rename`, `remove` or `evict` changes nothing, and nor does a `write` or `resize` that fails with `:disk_full`.

These are checked on every call, as the program runs:
- Bytes that are recalled, repacked or mended from tape must match their 64-bit checksum. If no copy does, the call fails with `:damaged(tape)`, or a scrub reports the file as lost.
- A call would panic rather than put a copy on its twin's tape, write past a tape's end, erase a tape that isn't all marked stale, mark a copy stale twice, or free a segment that has the wrong number of blocks. That it never has to is only tested.

That you read back what you wrote isn't proved from end to end. These parts are only tested:
- A write or a recall puts the right bytes on the disk, and a read returns them.
- Reading, changing or removing one file leaves the other files' bytes alone.
- A sound copy passes its checksum, and a read turns to it when its twin is damaged.
- A read, a write or a resize is only refused for a real cause. One that fails with `:damaged` leaves the file's bytes alone, though it may leave a recalled segment on the disk.
- The right copies go stale, for the right reasons, and only damage leaves a segment with one copy of two.

### Migration
These are proved:
- A file that hasn't been idle for `min_idle` is left exactly as it was: it loses no block and isn't copied.
- If the target is already met, nothing changes. If migration meets it, it stops there: without the lowest-ranked file that it took, it would have fallen short. `shortfall` is exactly what's missing.
- Unless the report lists a file as `unfinished`, files go in rank order: one gives up blocks only if every eligible file above it ends up as a stub. There's then a shortfall only once every eligible file is a stub.

These are only tested:
- Reading or writing a file restarts its idle time.
- A file is only `unfinished` when the tapes that migration may use are full, or all but one of them with two copies. Files still take their turns in rank order then.
- The right companions are copied, and a folder's new copies join its tape.
- The report has the right paths.

### Eviction
These are proved:
- `evict` writes nothing to tape, changes no file's size or time of last use, and leaves the files that you didn't name exactly as they were.
- It fails exactly when a path doesn't lead to a file, and otherwise returns how much the disk's free space grew.

That it frees every segment that's safe on tape is only tested.

### Spares and repacks
These are proved:
- `migrate` and `scrub` never take the number of blank tapes below `spare_tapes`, or lower it further if it's already below, whatever damage they meet.
- `spare_tapes` is what you set, or else the default above, and no file system is made whose spares leave migration no tape, or fewer than two for two copies.

These are only tested:
- A repack goes through when this page says that it will, and keeps its copies in their order on each tape. One that's refused writes nothing, unless a copy is spoiled.
- `worth_repacking` lists the right tapes, and repacking those ends in an empty list or a refusal.

### Finding damage
It's proved that `files_at_risk` picks exactly the files with a segment that's off the disk and has fewer current copies than you set, not counting any that's marked as found damaged.

These are only tested:
- A copy is marked exactly when a call has found it damaged, and the list has the paths of the files that were picked.
- A scrub finds and mends all that it can, and reports each file in the right list.

### Mounts
It's proved that `list`, `info`, `header`, `copies_of` and `files_at_risk` never mount a tape, and nor does a read that asks for nothing past the header.

Every other limit on mounts is only tested, such as that a batch of reads or an eviction mounts no tape twice. So is the rule that a read recalls only the segments that it touches.

## Running the checks
Run these from this folder. A change has to pass the second and the third.

```sh
stet test                       # Runs the tests on a few inputs, in under a minute.
stet prove --thorough           # Proves the claims, in a minute or two.
stet test --thorough --scripts  # Runs the tests in full, and the scripts in test/.
slow/all_scrubs.sh              # Times a scrub of every tape in a large archive.
```

Most of the tested rules are checked by tests/model/, which runs random work against a plain model and compares the two after every step. It uses one copy and two, full disks, full tapes, spares and damage, and blocks, headers and segments of many sizes. Begin reading it at work.tests.

| Folder | What goes there |
|-|-|
| core/ | The code behind hsm.stet goes here. A module's own tests are beside it, in a .tests file of the same name. |
| demo/ | Programs that show how to use the package go here, each with its test. |
| tests/ | Tests of the public calls go here, in a file for each subject. They share helpers.tests. |
| bench/ | Programs that time the calls on large archives go here. strain.stet, filling.stet and scrubbing.stet fail if the calls are too slow. |
| test/ | This holds only scripts that start those programs, since it's where `stet test --scripts` looks. |
| slow/ | A script that takes over a minute goes here instead, and you run it by hand. |

NOTES.md has the rules that a change must keep.
