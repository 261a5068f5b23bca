# Reviews

## 2027-01-07, at ddc2610
I found one bug, which is slowness. I saw no lost data, no wrong bytes and no panic.

### What I tried
- 30,000 random runs of 300 steps against a model of my own: up to 40 files, 14 tapes and 4 drives, one copy or two, with full disks, full tapes, damage, equal idle times and a clock that goes back. Every eviction and scrub was done twice.
- Sizes, offsets, tapes and segments of about 2^56 bytes, dates 16,000 years either side of 1970, no disk and no tapes, and names with spaces, newlines, dots and other scripts.
- Timing the calls on 200,000 files over 1,000 tapes, in one folder or many, and on one file of over 400,000 segments. No single call took 4 s.
- README.md's example, from a fresh project, and the demo.

### Bug: filling an archive as README.md says takes minutes
**Input.** There's a disk of 4,000,000 bytes and 20 tapes of that size. A block and a header are 10 bytes, and a segment is 90. Create and write 200,000 files of 100 bytes, a second apart and 100 to a folder. When a write fails with `:disk_full(needed)`, do as README.md's table of calls says: migrate with `free_target: needed` (and `min_idle: 0s`), and try again.

**Right answer.** Seconds. It's 20 MB, and README.md has five times as many files created and migrated in under 3 s. Asking for 1% of the disk more each time gets the same files written in 0.9 s.

**What it did.** It took 199 s. With the disk and tapes scaled to match, 100,000 files took 46 s and 50,000 took 13 s, so a million would take over an hour. README.md does say that each `migrate` looks at every file, but still advises this loop, with no warning.

### Known gaps, for the owner to decide
None of these loses data, and README.md or NOTES.md names or implies each. The sizes are those of the tickets' cases, and "the stub" is their migrated file f, of 280 bytes.

1. **A damaged spare can leave the library stuck.** With one copy and 5 tapes, migrate f0 to f49, which fills four. Damage the spare at positions 50 and 250, remove f0, and repack tape 0. It fails with `:tapes_full`, and the spare is used up. Now remove nine in ten of the files on tapes 1 to 3. Four tapes are at least 90% stale, but every repack is refused, and nothing more migrates.
2. **A lost file isn't listed as at risk, and stops its tapes being repacked.** Damage every copy of the stub at offset 100, with one copy or two. A scrub reports f as `lost`, but `files_at_risk()` is then empty, so someone who only watches that list sees nothing wrong. `repack(0)` fails as `:damaged`, and neither that nor the scrub says which segment to overwrite.
3. **Damage that a failed call found isn't listed either.** With two copies, migrate a and b, of 100 bytes each. At offset 10, damage a's copy on tape 0 and both of b's. Scrub tape 1, and repack tape 0, which reads a's damaged copy and then fails on b. a has one sound copy, but `files_at_risk()` is empty. A scrub of tape 0 mends it.
4. **One file that doesn't fit brings back a mount for each folder.** With one copy and one drive, a new file in each of 1,000 folders on 4 tapes is promised at most 8 mounts. Add one file, last in rank, that the tapes have no room for, and the migration takes 1,007.
5. **`evict` doesn't say which files kept blocks** (NOTES.md's open question). Evicting a new file of 280 bytes returns 0. It also happens to a file that was only read: with two copies, damage the stub's copy on tape 0 at offset 100, and read it whole. Evicting it returns 180 and not 270, and no list names f. After a scrub of tape 1, the other 90 go.
6. **An odd tape goes unused with two copies.** With 4 tapes and one spare, 10 of 50 files migrate and two tapes stay blank, though three tapes could hold 15.
7. **A refused write can take disk space,** though rule 7 says that files stay as they were. With one copy, damage the stub at offset 100, and write 2 bytes at offset 99. It fails as `:damaged`, but f goes from 10 bytes on the disk to 100.

## 2027-01-07, a second look, at a6deed0
I found two more bugs: a repack that's wrongly refused, and a slow scrub. I saw no lost data, no wrong bytes and no panic. The code hasn't changed since the review above, so its findings stand.

Unless a case says otherwise, there's one drive, one copy, one spare and tapes of 1,000 bytes. A block and a header are 10 bytes, a segment is 90, and each migration takes every file.

### What I tried
- 1,200 archives kept 70% full for 300 days, with one copy or two and up to two spares. Each day had new files, a folder moved, a migration, reads, evictions, removals and the repacks that were worth doing, and some had damage and scrubs. With a spare, no file was unfinished and no repack was refused. Evicting files one by one always matched evicting them together.
- 40,000 short histories of repacks with two copies and no spare.
- Timing whole rounds of scrubs and repacks, and migration onto full tapes with up to 64 drives.
- Odd renames, a name that's used again, a header larger than a segment, and restoring a lost file.

### Bug 1: a repack is refused though there's room, and leaves the library stuck
**Input.** There are 4 tapes, two copies, no spare and no damage. A header and a segment are both 100 bytes. Write and migrate, one at a time, a/f of 600 bytes, b/f of 800, c/f of 200 and d/f of 200. Remove a/f, and repack tape 0, which `worth_repacking` lists first.

**Right answer.** It goes through. Tape 0 holds c/f, whose twin is on tape 2, and d/f, whose twin is on tape 1. Tapes 1 and 3 have 200 bytes left each, so c/f fits on 1 and d/f on 3. README.md says that a repack "is only refused for a real cause". It only guarantees one with a spare, and adding a spare does avoid this.

**What it did.** It moved c/f to tape 3, and failed with "d/f: the other tapes have no room for its copy". After that, a repack of any of the four tapes is refused and a new file can't migrate, though tapes 0 and 1 are 80% and 75% stale. The files still read back.

### Bug 2: scrubbing a large folder's tapes takes minutes if each has one flaw
**Input.** There are two copies, and 1,011 tapes of 200,000 bytes. Migrate a million files of 100 bytes, all in one folder. Damage one byte of each of tapes 0 to 999, at position 50 on the even ones and 150 on the odd. Scrub those tapes in turn.

**Right answer.** About 25 s at most, since only 90,000 bytes need mending. The same scrubs take 25 s with no damage, and 23 s with the damage but 100 files to a folder. README.md says that scrubbing doesn't slow down out of proportion with large folders or damaged tapes.

**What it did.** It mended all 1,000 files, in 157 s. With 200,000 files on tapes a fifth the size, it took 32 s, against 3 s.

### Known gaps, for the owner to decide
None of these loses data or breaks a promise in README.md.

1. **Repacking until no tape is worth it may never end.** With 5 tapes, damage tapes 0 and 1 at positions 50 and 150, and migrate a file of 100 bytes. Repack the first tape that `worth_repacking` lists, until it lists none. I stopped at 10,000 repacks, with the file on a damaged tape again and three sound ones blank.
2. **With no spare, a repack can take a mount for each folder.** There are two copies, and 3 tapes of 300,000 bytes. Migrate a file of 100 bytes in each even folder of d0 to d999, and repack tape 0. Migrate one in each odd folder, and then a second in every folder. Repacking tape 2 takes 1,002 mounts, where 3 would do.
3. **On full tapes, migration can take a mount for each file that it only compares.** Fill 4 tapes of 25,000 bytes with 1,000 files of 100, and read them back at rising times, taking the tapes in turn. Asking for 90,000 more free bytes takes 3 mounts. With a new file of 100,000 bytes after each in rank, it takes 1,000, and migrates the same files.
4. **On full tapes, asking for less takes longer.** With two copies, 16 drives, 1,000 full tapes and a million new files of 100 bytes, asking for 90 more free bytes takes 26 s to fall short. Asking for 90,000,000 takes 2.4 s.
5. **A lost file can't be rewritten in pieces smaller than a segment.** Damage the stub at offset 100, and write it afresh 40 bytes at a time. The writes at 80, 120 and 160 fail as `:damaged`, though together they cover the segment. README.md says to overwrite the segment, but not that it takes a single write.
