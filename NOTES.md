# Notes

## Rules that must always hold
1. A thread that matches a protected rule is never demoted, whatever else it matches, even while it exits.
2. No thread is changed before its name has settled, and an irreversible change waits until the name has been the same for several samples.
3. Once the program has undone the tool's changes to a thread repeatedly, the tool leaves that thread alone, and says so.
4. The tool only tries changes that it has permission to make, and only calls one done after reading it back.
5. Only the watched program's threads are changed, and only if they're still as they were when the change was planned.
6. Asking for a plan changes nothing.
7. A protected thread is never called off its priority just because a default would demote it.
8. A thread that a sample finds to have moved to its winning rule's priority is never charged a reversal for that move.
9. A thread that's never judged because its name keeps changing is always reported, even if each name settles.
10. The program is never frozen.
11. `run` follows every process that descends from its command, and changes or signals no other.
12. A run in which a thread ended badly never exits with 0.
13. A failure of the tool never ends or freezes the program.
14. `watch --restore` moves a thread only to the priority that it had before the tool changed it, with any part that the program has set since, and never gives it a policy or nice value that only the tool asked for. Unless /proc or the output fails, no change, and no part of one, outlasts it without a `kept` line. All of that holds within the limits that README.md gives.

## Other rules that a user would notice
- When no rule gives a thread a priority any longer, the tool undoes its own change, unless that would demote a protected thread.
- A thread that the tool lowered, and that then matches a protected rule, gets its earlier priority back if the tool may raise it. So does one that still might once its activity is measured, but no restart is asked for until that's known.
- If such a thread can't go all the way back, its rule still raises it, and it's then reported as needing a restart.
- A move is a demotion if it costs the thread anything, so `nice` to `batch` always is, and so is `fifo` to `rr` at the same level.
- Apart from a sampled move to the winning rule's priority, any change to a priority that the tool set for a rule is a reversal, whoever made it. So is any move that comes before a change or an undo is read back. Reversals count for the thread's whole life, under any name, but not across runs of the tool.
- A change of roles starts the wait for a steady name again, and either change starts the measurement of activity again.
- A thread whose priority awaits a measurement doesn't count as off its priority. That includes one whose change or undo is held back by a protection that may not apply, and a protected one that its rule would demote.
- A thread that's reported as unsettled, is then judged, and fails to settle for as long again, is reported again.
- Activity is an average since the latest sample that's at least a window old, so it covers any time for which the tool was stopped or its output was blocked.
- The tool's rights are worked out for each thread, since threads of one process can have different users and capabilities.
- A thread that didn't sleep during the window counts as 100% busy, however little of a core it got. One that the tool has changed only counts as quieter when a sample finds it asleep.
- A rule with no conditions is a default, and overruling it isn't a conflict. Rules that disagree don't affect the exit code.
- A protected thread is in order where it is if the rule that would give it its priority is a default, and would demote it. That includes a deadline thread, and a `protect` rule with no conditions. Drift and an inherited priority are still reported.
- A finding that still stands isn't printed again.
- A change that Linux refuses isn't tried again until the thread's priority, its goal or the tool's rights change.
- A descendant is followed after its parent exits. The tool never changes itself.
- A name pattern that needs more than 15 bytes is refused, since it could never match.
- A pattern's `->` is only refused if both of its characters are outside double quotes.
- `run` refuses a command line that doesn't have `--` between the rules and the command, since it could take the command's options for its own.
- Threads end at the same time if the same sample is the last to see them. After a failure no more samples are taken, so the threads that are left are judged as they were then.
- A thread that's reported as `unsettled` wasn't only waiting, even if its change would be irreversible. One that's found to have ended by the look before its change didn't end badly.
- If the tool is started with SCHED_RESET_ON_FORK, the program starts at the priority that Linux resets it to.
- `--restore` judges each thread by a new look at it, and not by the last sample. That look measures its activity, but doesn't count toward a steady name.
- A thread that's put back, but is at another priority when it's read back, is `kept` at that one.
- The tool has given a priority once Linux has accepted the change, even if it's overwritten at once or the thread has since ended. A hidden nice value counts as inherited if the tool has given that value.
- If a thread is `kept` for several reasons, a priority that it may have inherited from the tool is the one that's printed.
- Only the first move after a change is a reversal, even if part of the change is left.
- If the program hides the tool's nice value under `idle`, `rr` or `fifo`, it's still the tool's change when it shows again.

### Settled by the owner
- A priority is a thread's scheduling policy with its level: `nice`, `batch`, `idle`, `rr` or `fifo`. Deadline threads, I/O priorities and cgroups are never touched.
- A process's roles are `main` if it's the one that's named, `child` if it's a descendant, and any whose pattern matches its command line.
- "Several" is five samples, and "repeated" is three reversals. Options change them, but not to fewer than three and two.
- A change is irreversible if the tool wouldn't have permission to undo it. That includes the nice value that a real-time thread keeps, since it limits where the thread can go later. With CAP_SYS_NICE there are none.
- A protected thread that's left alone is listed, with exit code 1, even if only a default would demote it.
- A change after an undo isn't a reversal. So if no rule gives the thread a priority, the program can lower it again and nothing is reported.
- For `plan` and `watch`, a process isn't the program's if its parent ended before any sample saw it. So watching a launcher that starts the program and exits at once ends with 0.
- A time slice that the program chose is kept when only the nice value changes, but `nice` to `batch` resets it, and an undo doesn't bring it back.
- For `plan` and `watch`, a descendant that takes the number of an unrelated process that has only just ended may not be found for 40 samples.
- A thread may take a protected name or role, or another priority, in the moment between the last look and the change, and is still changed.
- A thread that never settles, and whose priority depends on its activity, gets the `unsettled` line but isn't off its priority, since each new name starts the measurement again.
- A name that's gone again by the look just before the change hasn't settled, so that sample counts as unsettled.
- A process that's orphaned just as `run` passes a signal on gets it too, even one that a signal handler starts in the background and leaves at once. The tool looks for such orphans every 100ms, until it finds none or has looked four times.
- If /proc can't be used from the outset, `run` starts nothing, and exits with 3.
- `--restore` never breaks rule 1 or 2. So a protected thread that the tool raised is `kept`, and so is a thread whose name hasn't settled when the tool stops. The tool doesn't wait for it to.
- A thread gets no line from `--restore` if the rules have already led it back to its earlier priority, as from nice 0 to nice 10 and then, by a default, to nice 0.
- Only SIGINT and SIGTERM put the threads back. Other signals, such as SIGHUP, kill the tool as they do without `--restore`, and rule 14 doesn't cover that.
- A thread other than its process's first that calls exec loses its record, and takes over the first thread's. So the tool's change to it may stay with no line, or it may be put back at the first thread's earlier priority. Rule 14 doesn't cover that.
- An undo doesn't count as the tool giving a priority, since it only hands back what the program had. So a new thread that's first seen there is restored.
- A thread that may have inherited a policy or nice value from the tool is `kept`, and not restored to it, even if the program later sets that same value itself.
