# Reviews

## 2027-01-08, at bb17e72
I tried the built program on real threads. Apart from what's listed below, it did as it says.
- `watch --restore` with output that's full, closed, read-only or over its size limit, and with a stalled terminal or socket. Also with signals that were ignored or blocked at the start, without CAP_SYS_NICE, and with /proc failing partway through restoring.
- 150 stops at random moments, by three signals each, while threads came and went. No thread was left changed. With 10,000 threads, all were back 1.5 seconds after the signal.
- A first thread that has exited, names with `)`, a newline or half a character, and two tools on one thread.
- Rules with a byte-order mark, CR LF or odd patterns, and read through a link or a pipe.
- `run` with odd arguments and environment, with a crash that leaves an orphan, and on the tool itself.

### Bugs
Unless it says otherwise, each is `watch --restore --samples 16` with CAP_SYS_NICE, threads that start at nice 0, and these rules.

    rule background  name=bg-*   -> nice 10
    rule loading     name=load*  -> batch 5
    rule mixing      name=mix*   -> fifo 2

**1. If the program sets only its nice value, the tool's policy stays, and the thread is called restored.**
- Input: the ticket's case 4, with `load` in place of `bg-1`. Half a second after it's changed, the thread calls `setpriority(PRIO_PROCESS, 0, 4)`, once.
- Right: it ends at nice 4, as it does with no tool, or else has a `kept` line. Only the tool ever asked for `batch`, and by rule 14 no change outlasts `--restore` without that line.
- Seen: `restored: batch 5 -> batch 4, verified`, and exit 0. The thread stays under SCHED_BATCH, so the next trial begins from this one's leftovers. If it sets nice 0, just where it began, it ends at batch 0. Plain `watch` also undoes to batch 4, if the thread then renames itself `other`.
- The reverse happens too. A lowered `bg-1` that calls `sched_setscheduler(SCHED_BATCH)` gets `restored: nice 10 -> batch 10, verified`, and so keeps the tool's 10.

**2. A changed thread that calls exec keeps the change with no line, or is given another thread's priority.**
- Input: `bg-1`, which isn't its process's first thread, calls `execvp("cat", …)` half a second after it's lowered, and `cat` outlives the tool. A program that restarts itself from a worker thread does this.
- Right: it's back at nice 0, or else has a `kept` line, by rule 14. It hasn't ended, and the change still stands.
- Seen: only the `changed` line, and exit 0. `cat` stays at nice 10.
- With only `rule all -> nice 10`, and the first thread at nice -5, it gets `restored: nice 10 -> nice -5, verified`. It was at nice 0 and never at -5, so that breaks rule 15.
- Under plain `watch`, with `protect audio name=audio` added and an exec of a program named `audio`, the protected thread stays at nice 10, with no further line and exit 0. NOTES.md says that it gets its earlier priority back.

**3. A comment that touches a pattern turns a protection off (minor).**
- Input: `watch --samples 3`, a thread `Render`, and the two rules `protect a name=Render*#keep` and `rule all -> nice 5`.
- Right: `Render` stays at nice 0, or the line is refused, since README.md says that `#` starts a comment, with no exception.
- Seen: `check` passes the file, and `Render` is lowered to nice 5, with exit 0.

### For the owner to decide
Each of these fits the ticket, README.md or NOTES.md, but could hurt a user. I saw them all.
- **Restoring can lower a thread to a priority that came from the tool.** With headset.rules, a lowered `bg-1` starts `decode`, which the default corrects to nice 0. At the stop it gets `restored: nice 0 -> nice 10`. With no tool, it would have been at nice 0 throughout.
- **A trial of headset.rules leaves `Render` raised.** It's `kept` at nice -5, with exit 1, since it's protected.
- **A rename just before the stop leaves a thread low, even a protected one.** A lowered `bg-1` that has just become `audio` is `kept` at nice 10. Waiting two more samples would have let it go back.
- **SIGHUP and SIGQUIT leave every change in place,** with no `kept` line. Closing the terminal sends the first.
- **A real-time thread keeps the tool's nice value.** `bg-1` at fifo 5 is lowered, and restored to fifo 5. When the program later calls `sched_setscheduler(SCHED_OTHER)`, it lands at nice 10, and not at nice 0.
- **A nice value that the program sets under the tool's `fifo` or `idle` is lost.** `mix`, at fifo 2, calls `setpriority` for 4. There's no `drift` line, and it's restored to nice 0.
- **`protect a name=Worker #1 -> nice -5` is accepted,** as `protect a name=Worker` and a comment. So a default demotes the thread `Worker #1`. The same slip in a `rule` is refused.
