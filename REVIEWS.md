# Reviews

## 2027-01-08, at bb17e72
I tried the built program on real threads. Apart from what's listed below, it did as it says.
- `watch --restore` with output that's full, closed, read-only or over its size limit, and with a stalled terminal or socket. Also with signals that were ignored or blocked at the start, without CAP_SYS_NICE, and with /proc failing partway through restoring.
- 150 stops at random moments, by three signals each, while threads came and went. No thread was left changed. With 10,000 threads, all were back 1.5 seconds after the signal.
- A first thread that has exited, names with `)`, a newline or half a character, and two tools on one thread.
- Rules with a byte-order mark, CR LF or odd patterns, and read through a link or a pipe.
- `run` with odd arguments and environment, with a crash that leaves an orphan, and on the tool itself.

### Bugs
Unless it says otherwise, each is `watch --restore --samples 16` with CAP_SYS_NICE, threads that start at nice 0, and these rules.

    rule background  name=bg-*   -> nice 10
    rule loading     name=load*  -> batch 5
    rule mixing      name=mix*   -> fifo 2

**1. If the program sets only its nice value, the tool's policy stays, and the thread is called restored.**
- Input: the ticket's case 4, with `load` in place of `bg-1`. Half a second after it's changed, the thread calls `setpriority(PRIO_PROCESS, 0, 4)`, once.
- Right: it ends at nice 4, as it does with no tool, or else has a `kept` line. Only the tool ever asked for `batch`, and by rule 14 no change outlasts `--restore` without that line.
- Seen: `restored: batch 5 -> batch 4, verified`, and exit 0. The thread stays under SCHED_BATCH, so the next trial begins from this one's leftovers. If it sets nice 0, just where it began, it ends at batch 0. Plain `watch` also undoes to batch 4, if the thread then renames itself `other`.
- The reverse happens too. A lowered `bg-1` that calls `sched_setscheduler(SCHED_BATCH)` gets `restored: nice 10 -> batch 10, verified`, and so keeps the tool's 10.

**2. A changed thread that calls exec keeps the change with no line, or is given another thread's priority.**
- Input: `bg-1`, which isn't its process's first thread, calls `execvp("cat", …)` half a second after it's lowered, and `cat` outlives the tool. A program that restarts itself from a worker thread does this.
- Right: it's back at nice 0, or else has a `kept` line, by rule 14. It hasn't ended, and the change still stands.
- Seen: only the `changed` line, and exit 0. `cat` stays at nice 10.
- With only `rule all -> nice 10`, and the first thread at nice -5, it gets `restored: nice 10 -> nice -5, verified`. It was at nice 0 and never at -5, so that breaks rule 15.
- Under plain `watch`, with `protect audio name=audio` added and an exec of a program named `audio`, the protected thread stays at nice 10, with no further line and exit 0. NOTES.md says that it gets its earlier priority back.

**3. A comment that touches a pattern turns a protection off (minor).**
- Input: `watch --samples 3`, a thread `Render`, and the two rules `protect a name=Render*#keep` and `rule all -> nice 5`.
- Right: `Render` stays at nice 0, or the line is refused, since README.md says that `#` starts a comment, with no exception.
- Seen: `check` passes the file, and `Render` is lowered to nice 5, with exit 0.

### For the owner to decide
Each of these fits the ticket, README.md or NOTES.md, but could hurt a user. I saw them all.
- **Restoring can lower a thread to a priority that came from the tool.** With headset.rules, a lowered `bg-1` starts `decode`, which the default corrects to nice 0. At the stop it gets `restored: nice 0 -> nice 10`. With no tool, it would have been at nice 0 throughout.
- **A trial of headset.rules leaves `Render` raised.** It's `kept` at nice -5, with exit 1, since it's protected.
- **A rename just before the stop leaves a thread low, even a protected one.** A lowered `bg-1` that has just become `audio` is `kept` at nice 10. Waiting two more samples would have let it go back.
- **SIGHUP and SIGQUIT leave every change in place,** with no `kept` line. Closing the terminal sends the first.
- **A real-time thread keeps the tool's nice value.** `bg-1` at fifo 5 is lowered, and restored to fifo 5. When the program later calls `sched_setscheduler(SCHED_OTHER)`, it lands at nice 10, and not at nice 0.
- **A nice value that the program sets under the tool's `fifo` or `idle` is lost.** `mix`, at fifo 2, calls `setpriority` for 4. There's no `drift` line, and it's restored to nice 0.
- **`protect a name=Worker #1 -> nice -5` is accepted,** as `protect a name=Worker` and a comment. So a default demotes the thread `Worker #1`. The same slip in a `rule` is refused.

## 2027-01-08, at fe79a38
The last review was mostly of `--restore`, so this one is of `run`, roles and activity. I tried the built program on real processes. Apart from what's listed below, it did as it says.
- `run` on a terminal, with Ctrl-C, Ctrl-Z and typed input. What the command inherits, directly and through the copy: signals, limits, descriptors and CPUs. Also the tool's priority, odd PATHs, and the tool reached through a link.
- Standard error as a shared file, a pipe, a socket and a terminal, a reader that stalls for 70 seconds, and a program that outlives SIGTERM by 45.
- 3,000 children, a chain of 1,000, 500 with only 64 open files, and 1,000 rules on 3,000 threads. All were changed within seconds.
- 33,000 changes at `--interval 1ms`, while processes forked, called exec and ended. /proc never failed, and nothing panicked.
- Command lines of 1.5 MB with newlines or invalid UTF-8, threads that are 10%, 45% and 80% busy, a deadline thread, and extreme options.

I didn't try RLIMIT_NICE or RLIMIT_RTPRIO above 0, other users or namespaces.

### Bugs
Unless it says otherwise, each has CAP_SYS_NICE, the default options, and a program that starts at nice 0.

**1. `watch` demotes a process that's protected by its role, while it exits.**
- Input: `watch` with these rules, on `big --compositor`, which fills 8 GB of ordinary pages, sleeps for a second and returns from `main`. Linux takes about 0.7 seconds to free that.

      role comp  command=*--compositor*
      protect c  role=comp
      rule rest  -> nice 10

- Right: no line and no change, by rule 1. The program never changed its command line, and `run` leaves the same program alone.
- Seen, 6 times of 6: `changed: nice 0 -> nice 10 (rule rest), verified`. With `--interval 50ms`, 2 GB is enough. So is 4 GB on a core that's shared with a busy process, and the exit then took 2.0 seconds, against 0.6 with no tool.
- It gives a false alarm too. Without CAP_SYS_NICE, such a process that's rightly at `batch 5` for its role gets `restart: at batch 5, and should be at nice 0`, for the default, as it exits.

**2. With a rule about activity, a thread that's renamed for each job keeps an inherited priority, and is never reported.**
- Input: `run` with `rule busy cpu>=50 -> batch 5` and `rule d -> nice 0`. A thread at nice 10 starts `job0`, which is idle and is renamed `job1`, `job2` and so on, every 750ms for nine seconds.
- Right: at least `inherited: it started at nice 10, and the program at nice 0`. README.md promises that for a new thread if no rule asks for its priority, and neither rule does, however busy it is.
- Seen: no line about it, not even `unsettled`. It stays at nice 10, and the exit code is 0.
- Likewise, a spinning thread that's renamed at that pace never gets `batch 5`, and `watch --samples 60` prints nothing and exits with 0. NOTES.md allows that exit code, but a thread that's renamed faster does get a line.

**3. Drift just after a rename isn't reported (minor).**
- Input: `watch --samples 14` with headset.rules. `bg-1` is at nice 10 from the start. After a second it's renamed `bg-2`, and 250ms later it's moved to nice 0.
- Right: `drift`, and then `changed`. Both names ask for nice 10, so in README.md's words it left its intended priority for one that its winning rule doesn't give it.
- Seen, 5 times of 5: only `changed`. The `drift` line does come if the move follows the rename at once, or after 750ms.

### For the owner to decide
Each of these fits the tickets, README.md or NOTES.md, but could hurt a user. I saw them all.
- **Ctrl-Z and `fg` can demote a busy protected thread for good.** Without CAP_SYS_NICE, `run` a spinning program with `protect hot cpu>=50` and `rule rest -> nice 10`, and suspend it for three seconds. The stop counts as idle time, so on resuming it gets `changed: nice 0 -> nice 10 (rule rest), verified, irreversible`, and `restart` a second later.
- **A rename just before the end turns `run`'s 1 into 0.** With headset.rules and no CAP_SYS_NICE, `Render` gets `restart` and is never corrected. If it's renamed `pool` 300ms before the program ends, there's no table, and the exit code is 0.
- **A stalled reader turns it into 0 too.** While a line waits on a full pipe, `run` takes no samples, and it doesn't say so afterwards. A `Render` that lived for four seconds at the wrong priority meanwhile gave `no thread matched rule render`, and exit 0.
- **A protected thread can inherit the tool's demotion in silence.** With `protect audio name=audio` and `rule rest -> nice 10`, the lowered first thread starts `audio`. That stays at nice 10, with no line and exit 0, since the default asks for nice 10. Had it started first, it would be at nice 0.
- **A backslash before an ordinary character is dropped.** `role hmd command=*C:\Games\hmd.exe*` is accepted, but doesn't match that command line, so a process that it was meant to protect is demoted. `check` also passes `name=“Render*”`, `name=Render[0-9]`, `name=Render*,audio*` and an empty `name=`.
- **`run` doesn't hand on an ignored SIGPIPE.** After `trap '' PIPE`, a program that writes to a closed pipe exits with 0 alone, and is killed under `run`, with 141. An ignored SIGHUP or SIGINT is handed on.
- **SIGTERM to the tool's whole group reaches the program twice,** as under `timeout`. Some programs take a second one as an order to skip their cleanup.
