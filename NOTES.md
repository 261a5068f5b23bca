# Notes

## Open questions about the spec
- **Is the disk simulated too?** The spec only says so of the tapes. Here both are in memory, and nothing outlives the program.
- **What are "folder companions"?** Here they're the other cold files directly in the same folder. They're copied beside the chosen file, but keep their disk blocks until their own turn, since releasing them would break the rank order.
- **How recently must a copy have been verified?** A tape can decay after it's written, so here a copy is read back and compared with the disk at the moment of release. That can cost a mount.
- **How do size and idle time combine?** Here the rank is their product.

## Rules that must always hold
1. I read back exactly what I wrote, wherever it's kept. If the only copy is damaged I'm told so, and never given wrong bytes.
2. Unless I delete the data myself, its disk blocks are released only when a verified, current copy is on tape.
3. Listing a folder or reading a file's header never mounts a tape.
4. Migration takes cold files in rank order, and stops as soon as I have the free space that I asked for.
5. A read recalls only the segments that it touches, and mounts no tape twice.
6. A copy is reported as stale exactly when no file needs it any more.
7. A change that's refused leaves my files as they were.
