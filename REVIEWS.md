# Reviews

## 2027-01-07, at ddc2610
I found one bug, which is slowness. I saw no lost data, no wrong bytes and no panic.

### What I tried
- 30,000 random runs of 300 steps against a model of my own: up to 40 files, 14 tapes and 4 drives, one copy or two, with full disks, full tapes, damage, equal idle times and a clock that goes back. Every eviction and scrub was done twice.
- Sizes, offsets, tapes and segments of about 2^56 bytes, dates 16,000 years either side of 1970, no disk and no tapes, and names with spaces, newlines, dots and other scripts.
- Timing the calls on 200,000 files over 1,000 tapes, in one folder or many, and on one file of over 400,000 segments. No single call took 4 s.
- README.md's example, from a fresh project, and the demo.

### Bug: filling an archive as README.md says takes minutes
**Input.** There's a disk of 4,000,000 bytes and 20 tapes of that size. A block and a header are 10 bytes, and a segment is 90. Create and write 200,000 files of 100 bytes, a second apart and 100 to a folder. When a write fails with `:disk_full(needed)`, do as README.md's table of calls says: migrate with `free_target: needed` (and `min_idle: 0s`), and try again.

**Right answer.** Seconds. It's 20 MB, and README.md has five times as many files created and migrated in under 3 s. Asking for 1% of the disk more each time gets the same files written in 0.9 s.

**What it did.** It took 199 s. With the disk and tapes scaled to match, 100,000 files took 46 s and 50,000 took 13 s, so a million would take over an hour. README.md does say that each `migrate` looks at every file, but still advises this loop, with no warning.

### Known gaps, for the owner to decide
None of these loses data, and README.md or NOTES.md names or implies each. The sizes are those of the tickets' cases, and "the stub" is their migrated file f, of 280 bytes.

1. **A damaged spare can leave the library stuck.** With one copy and 5 tapes, migrate f0 to f49, which fills four. Damage the spare at positions 50 and 250, remove f0, and repack tape 0. It fails with `:tapes_full`, and the spare is used up. Now remove nine in ten of the files on tapes 1 to 3. Four tapes are at least 90% stale, but every repack is refused, and nothing more migrates.
2. **A lost file isn't listed as at risk, and stops its tapes being repacked.** Damage every copy of the stub at offset 100, with one copy or two. A scrub reports f as `lost`, but `files_at_risk()` is then empty, so someone who only watches that list sees nothing wrong. `repack(0)` fails as `:damaged`, and neither that nor the scrub says which segment to overwrite.
3. **Damage that a failed call found isn't listed either.** With two copies, migrate a and b, of 100 bytes each. At offset 10, damage a's copy on tape 0 and both of b's. Scrub tape 1, and repack tape 0, which reads a's damaged copy and then fails on b. a has one sound copy, but `files_at_risk()` is empty. A scrub of tape 0 mends it.
4. **One file that doesn't fit brings back a mount for each folder.** With one copy and one drive, a new file in each of 1,000 folders on 4 tapes is promised at most 8 mounts. Add one file, last in rank, that the tapes have no room for, and the migration takes 1,007.
5. **`evict` doesn't say which files kept blocks** (NOTES.md's open question). Evicting a new file of 280 bytes returns 0. It also happens to a file that was only read: with two copies, damage the stub's copy on tape 0 at offset 100, and read it whole. Evicting it returns 180 and not 270, and no list names f. After a scrub of tape 1, the other 90 go.
6. **An odd tape goes unused with two copies.** With 4 tapes and one spare, 10 of 50 files migrate and two tapes stay blank, though three tapes could hold 15.
7. **A refused write can take disk space,** though rule 7 says that files stay as they were. With one copy, damage the stub at offset 100, and write 2 bytes at offset 99. It fails as `:damaged`, but f goes from 10 bytes on the disk to 100.
