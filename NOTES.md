# Notes

## Open questions about the spec
- **What is a priority?** Taken to be a thread's scheduling policy with its level: `nice`, `batch`, `idle`, `rr` or `fifo`. Deadline threads, I/O priorities and cgroups are never touched.
- **What is a process's role?** Taken to be `main` for the process that's named, `child` for its descendants, and any role whose pattern matches its command line.
- **How many are "several" and "repeated"?** Five samples and three reversals. Options change them, but not to fewer than three and two.
- **What is irreversible?** A change that the tool wouldn't have permission to undo. With CAP_SYS_NICE there are none.

## Rules that must always hold
1. A thread that matches a protected rule is never demoted, whatever else it matches.
2. No thread is changed before its name has settled, and an irreversible change waits until the name has been the same for several samples.
3. Once the program has undone the tool's changes to a thread repeatedly, the tool leaves that thread alone, and says so.
4. The tool only tries changes that it has permission to make, and only calls one done after reading it back.
5. Only the watched program's threads are changed, and only if they're still as they were when the change was planned.
6. Asking for a plan changes nothing.
