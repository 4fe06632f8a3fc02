# Notes

## Rules that must always hold
1. A thread that matches a protected rule is never demoted, whatever else it matches, even while it exits or is being restored.
2. No thread is changed or restored before its name has settled, and an irreversible change waits until the name has been the same for several samples.
3. Once the program has undone the tool's changes to a thread repeatedly, the tool leaves that thread alone, and says so. A sampled move to the winning rule's priority is never charged as such a reversal.
4. The tool only tries changes that it has permission to make, and only calls one done after reading it back.
5. Only the program's threads are changed, and only if they're still as they were when the change was planned. `run` follows every process that descends from its command, and signals no other.
6. Asking for a plan changes nothing.
7. A protected thread is never called off its priority just because a default would demote it.
8. A thread that's never judged because its name keeps changing is always reported, even if each name settles.
9. The program is never frozen, and a failure of the tool never ends it.
10. A run in which a thread ended badly never exits with 0.
11. `watch --restore` moves a thread only to the priority that it had before the tool changed it, with any part that the program has set since, and never gives it a policy or nice value that only the tool asked for. Unless /proc or the output fails, no change, and no part of one, outlasts it without a `kept` line. All of that holds within the limits that README.md gives.

## Other rules that a user would notice
These are the ones that neither SPEC.md nor README.md gives.

### Rules and options
- `--settle` and `--reversals` are at least 2, and `--settle-irreversible` is at least 3.
- A name pattern that needs more than 15 bytes is refused, since it could never match.
- A pattern's `->` is only refused if both of its characters are outside double quotes.
- Overruling a default isn't a conflict, and rules that disagree don't affect the exit code.
- A `protect` rule with no conditions is a default too. A protected thread that a default would demote is in order even if it's a deadline thread, but its drift and an inherited priority are reported, and it's listed if it's left alone.

### Settling and activity
- A change of roles counts as a rename does: it starts both the wait for a steady name and the measurement of activity again.
- A name that's gone again by the look just before the change hasn't settled, so that sample counts as unsettled.
- A thread that's reported as unsettled, is then judged, and fails to settle for as long again, is reported again.
- A thread awaits a measurement if its winning rule asks about activity, or if a protection that may not apply holds its change or undo back, or asks for an undo that can't be made. So does a protected thread that its rule or a default would demote, even if no rule asks about activity, unless it's a deadline thread. If such a thread is renamed faster than `--window`, it gets the `unsettled` line, but isn't off its priority.
- Activity is an average since the latest sample that's at least a window old, so it covers any time for which the tool was stopped or its output was blocked.
- A thread that didn't sleep during the window counts as 100% busy, however little of a core it got. One that the tool has changed only counts as quieter when a sample finds it asleep.

### Changes and reversals
- Deadline threads, I/O priorities and cgroups are never touched, and the tool never changes itself.
- The tool's rights are worked out for each thread, since threads of one process can have different users and capabilities.
- A change is also irreversible if the tool couldn't bring back the nice value that a real-time thread keeps, since that limits where the thread can go later.
- A lowered thread is raised again as soon as it might match a protected rule, without waiting for a measurement. If it can't go all the way back, its rule still raises it, and it's then reported as needing a restart.
- A change that Linux refuses isn't tried again until the thread's priority, its goal or the tool's rights change.
- A time slice that the program chose is kept when only the nice value changes, but `nice` to `batch` resets it, and an undo doesn't bring it back.
- Only the first move after a change is a reversal, whoever made it, and even if part of the change is left. A move after an undo is only one if it comes before the undo is read back. So if no rule gives the thread a priority, the program can lower it again and nothing is reported.
- Reversals count for the thread's whole life, under any name, but not across runs of the tool.
- A finding that still stands isn't printed again.

### Following a program with `plan` and `watch`
- A descendant is followed after its parent exits, but only if a sample saw it first. So watching a launcher that starts the program and exits at once ends with 0.
- A descendant that takes the number of an unrelated process that has only just ended may not be found for 40 samples.

### Restoring
- Each thread is judged by a new look at it, which measures its activity but doesn't count toward a steady name. The tool doesn't wait for a name to settle.
- A thread that's put back, but is at another priority when it's read back, is `kept` at that one.
- If a thread is `kept` for several reasons, a priority that it may have inherited from the tool is the one that's printed.
- The tool has given a priority once Linux has accepted a rule's change, even if it's overwritten at once or the thread has since ended. An undo gives none, so a new thread that inherits an undone priority is restored to it. A hidden nice value counts as inherited if the tool has given that value.
- A thread that may have inherited a policy or nice value from the tool is `kept`, and not restored to it, even if the program later sets that same value itself.
- If the program hides the tool's nice value under `idle`, `rr` or `fifo`, it's still the tool's change when it shows again.

### `run`
- A command line is refused if it doesn't have `--` between the rules and the command, since the tool could take the command's options for its own.
- If /proc can't be used from the outset, `run` starts nothing, and exits with 3.
- If the tool is started with SCHED_RESET_ON_FORK, the program starts at the priority that Linux resets it to.
- Threads end at the same time if the same sample is the last to see them. After a failure no more samples are taken, so the threads that are left are judged as they were then.
- A thread that's reported as `unsettled` wasn't only waiting, even if its change would be irreversible. One that's found to have ended by the look before its change didn't end badly.
- After it passes a signal on, the tool looks for new orphans every 100ms, and signals those too, until it finds none or has looked four times.
