# threadprio
threadprio keeps each thread of a Linux program at the priority that you intend, while the program starts, renames and moves its threads.

On Linux, a new thread inherits the name and the priority of the thread that starts it. Say that you lower a background loader to nice 10, and the loader later starts the render thread. That thread runs at nice 10 too, and until it names itself, it even looks like another loader. So threadprio samples a process and its descendants four times a second, waits for each thread's name to settle, gives the thread the priority that your rules ask for, and reads the change back. It reports what it can't correct, and leaves a thread alone if the program keeps undoing its changes.

An ordinary user may lower their own threads. Raising a thread, which includes putting a lowered one back or making it real-time, takes CAP_SYS_NICE, which root has, unless the program's RLIMIT_NICE or RLIMIT_RTPRIO allows it. Changing another user's threads takes CAP_SYS_NICE too. A change that the tool couldn't undo is *irreversible*, so it waits longer before it makes one.

## Try it
You need Stet and a C compiler, but no privilege. This builds the tool, writes one rule, and applies it to `sleep`, which stands in for your program.

    stet build
    echo 'rule background name=sleep -> nice 10' > tmp/demo.rules
    sleep 20 &
    tmp/main plan tmp/demo.rules $!
    tmp/main watch tmp/demo.rules $! --samples 8

`plan` lists what would be done, and changes nothing:

    PID   TID   NAME   ROLES  CPU  NOW     WANTED   RULE        PLAN
    4100  4100  sleep  main   0%   nice 0  nice 10  background  change (irreversible)

`watch` makes the change. Each line has the time, the process and thread numbers, and the thread's name:

    2027-01-08T09:30:00.250Z 4100/4100 "sleep" waiting: at nice 0, and should be at nice 10 (rule background), but that can't be undone, so its name has to stay the same for longer
    2027-01-08T09:30:01.000Z 4100/4100 "sleep" changed: nice 0 -> nice 10 (rule background), verified, irreversible

With CAP_SYS_NICE the change can be undone, so there's no `waiting` line. If you move tmp/main, keep the folder tmp/main.foreign beside it.

## Commands
| Command | What it does |
|-|-|
| `check RULES` | It looks for mistakes in a rules file. |
| `plan RULES PID` | It lists each thread, and what would be done to it. |
| `watch RULES PID` | It keeps the threads at their priorities until the program ends, you press Ctrl-C, or it has taken `--samples`. The changes stay in place. |
| `watch --restore RULES PID` | It does the same, and then [puts the changed threads back](#restoring), so that you can try rules out. |
| `run RULES -- COMMAND...` | It starts a program, watches it, and [judges its whole run](#a-whole-run). |

Add `--help` to a command to see its options. `plan` and `watch` exit with 0 if the threads are in order or the watched program has ended, 1 if any thread is still off its priority, 2 for a mistake in the command or the rules, and 3 if /proc or the output failed.

## Rules
This is [headset.rules](headset.rules), for a headset's display program. A `#` starts a comment.

    role loader        command="*--asset-loader*"

    protect render     name=Render*                -> nice -5
    protect audio      name=*audio*

    rule background    name=bg-*                   -> nice 10
    rule busy-loading  role=loader cpu>=50         -> batch 5
    rule default                                   -> nice 0

A rule has a name, any number of conditions, and a priority, which a `protect` rule may leave out. A priority is `idle`, `batch N` or `nice N` (-20 to 19), or `rr N` or `fifo N` (1 to 99). A thread has to meet all of a rule's conditions, so alternatives take a rule each.

| Condition | Matches a thread |
|-|-|
| `name=PATTERN` | by its whole name, of which Linux keeps 15 bytes |
| `role=ROLE` | in the process that you named or started (`main`), in a descendant (`child`), or in one whose command line matches a `role` line above |
| `cpu>=N`, `cpu<N` | by the percentage of one core that it used in the last second |

A pattern has `*`, `?` and `\` to escape them, and goes in double quotes if it has a space.

The *winning rule* gives a thread its priority. It's the first protected rule that matches and has one, and otherwise the first ordinary rule that matches. A thread that matches any protected rule is never demoted, even by that rule. A demotion is a move to a lower level or class, from `nice` to `batch`, or from `fifo` to `rr` at the same level.

End with a *default*, which is a rule that has no conditions, and threads that you didn't name are corrected too. A default raises a protected thread, but one that it would demote is in order where it is.

## What it reports
| Word | Meaning |
|-|-|
| changed | The priority was set and read back. The name has to be the same in 2 samples first (`--settle`). |
| waiting | The change is irreversible, so it waits for 5 samples with the same name (`--settle-irreversible`). |
| inherited | A new thread started at another priority than the program did, and no rule asks for that one. |
| drift | The thread left its intended priority, for one that its winning rule doesn't give it. If the tool had set that priority, this is a *reversal*. |
| conflict | Two rules disagree, a rule with conditions would demote a protected thread, or there have been 3 reversals (`--reversals`) and the thread is now left alone. |
| restart | The thread has to go up further than the tool may raise it. Start the thread again from one at the right priority, or the program with a higher RLIMIT_NICE or RLIMIT_RTPRIO. A tool with CAP_SYS_NICE can correct it in place. |
| unsettled | The thread's name or roles keep changing, so it isn't changed. |
| denied, failed | The tool may not change the thread, or a change didn't take. |
| restored, kept | `watch --restore` put the thread back, or didn't, and why. |

## What's proved
The proofs start from the parsed rules and the samples, and end at the calls that change a thread or print a line, and at the exit code. They go by the tool's record of each thread, which can mislead within the [limits](#limits-of-watching) below. That record has the thread's *earlier priority*, which is the one that it had before the tool's changes, with any part that the program has since been seen to set.

**A change meets every condition.** `check` and `plan` change nothing. Going by the latest sample, or for restoring by a new look at the thread, these hold of every change:
- It never demotes a thread that matches a protected rule, or that still might once its activity is measured.
- The name has lasted for `--settle` samples, and for `--settle-irreversible` if the change is irreversible.
- The thread hasn't reached the limit of reversals, and the tool's model of Linux's permissions allows the change.
- The thread has just been read again, and still had the name, roles and priority that the change was planned for. Its activity isn't measured again.

**The right change is made.** While watching, a thread is only moved to its winning rule's priority, or by an [undo](#undoing) that's due. Once it's measured and its name has lasted for `--settle-irreversible` samples, the tool plans one of those whenever the conditions above allow it, unless Linux has refused a change to the thread. A planned change is only called off if the thread has ended, or its name, roles or priority or the tool's rights have changed.

**`watch` counts and reports faithfully.** Each sample counts once toward a steady name, another name or other roles start that count again, and the tool asks for a pause between samples. A reversal is counted just when a change is overwritten before it's read back, or a sample finds that a thread has left a rule's priority that the tool set, unless it's then at the priority of a winning rule that awaits no measurement. Unless /proc or the output fails, `changed` is printed just when a change has been read back, and each drift that's noted, each thread that's held back, and each that a sample finds at the limit of reversals gets a line. So does a thread that has been [unsettled for too long](#unsettled-threads), unless it's left alone.

**The exit code follows from the threads.** If `plan` or `watch` doesn't fail, it exits with 1 just when a thread is [off its priority](#when-a-thread-is-off-its-priority) after the last sample and its changes, or `--restore` keeps one. Of a settled thread that isn't measured yet, less is proved: it awaits the measurement, is off its priority already, or is in order whatever the measurement shows.

**Restoring passes no thread over.** A thread is only moved to its earlier priority, and is only called `restored` once it's read back there. Unless /proc or the output fails, each thread whose record shows a change is put back, gets a `kept` line, or is seen to have ended or to have nothing left of the change. No thread is given a part that its record marks as inherited from the tool.

**`run` judges the whole run.** It doesn't return until Linux says that the tool has no children left. Every sample goes into the verdict, and the exit code follows [its table](#a-whole-run), so it's never 0 if a thread ended badly. The program is only sent SIGTERM or SIGINT, after the tool has had that signal.

## What's only tested
Don't rely on a proof for anything that the last section doesn't name.
- Reading the rules file, the command line and /proc is only tested. So is that a sample holds the program's threads and no others, which process is `main`, and when the program has ended. Tests generate process trees whose numbers are reused, and have threads switch policy, call exec or exit between any two reads.
- Measuring activity, noting that a thread was at its intended priority before it drifted, the reports of inherited priorities and rules that disagree, and the words of each line are only tested. `watch`, `--restore` and `run` are compared with a plain model, src/model.tests, on generated rules, programs and rights.
- Exit code 2 is only tested, and so are exit code 3 outside `run`, that a failure of /proc stops all further changes, and that `plan` uses your rules and options and samples for long enough.
- For `--restore`, tests check that a signal leads to restoring, that a thread which may go back isn't kept and gets its line, where it goes if it has moved since the last sample, which parts are marked as inherited, and that restoring is complete after lost output.
- `run` samples and changes threads with the same code as `watch`, but that this code gets your rules, options and records there is only tested. So are how the command is started, which threads are new, reading its exit code, which processes a signal reaches, and that the program outlives the tool. Running as process 1 isn't tested at all.
- A script compares the model of permissions, which also says what's irreversible, with Linux on 180 moves, with RLIMIT_NICE and RLIMIT_RTPRIO at 0. Higher limits, other users and user namespaces are only tested on made-up data.
- src/kernel.c and src/processes.c make the system calls, in the tool's own process with no sandbox. They're only tested, and the proofs rely on them. That the first is never asked for a policy that the tool doesn't manage is checked on every call.

`stet prove --thorough` and `stet test --thorough --scripts` run all of these checks. [NOTES.md](NOTES.md) has the rules that a change to the program has to keep.

## Fine points
### Patterns and mistakes in rules
- **A backslash before an ordinary character is dropped,** so write `C:\\Games` to match `C:\Games`. Brackets, commas and curly quotes are plain text, so `name=Render[0-9]` is accepted, but doesn't match `Render1`.
- A pattern that starts with a single quote, or contains `->`, is refused unless that's inside double quotes.
- A `#` outside double quotes is refused if it touches a pattern, as in `name=Render*#keep`, or has a digit straight after it, as in `name=Worker #1`, unless it begins the line or is inside a comment. Quote the pattern, or put spaces around the `#`.
- A rule is refused if it has more than one `name=`, both `role=main` and `role=child`, or activity conditions that no percentage meets together.

### Undoing
While it watches, the tool takes a thread back to its earlier priority if no rule gives it a priority any longer, or if it's protected and its rule's priority would be a demotion from the earlier one. An undo never demotes a protected thread.

### Threads that move themselves
A move isn't drift or a reversal if the sample that finds it has the thread at exactly its winning rule's priority, whether or not its name has settled. So a pool thread may name itself `Render` and take that rule's priority. Nothing is printed, the tool's own change is never undone, and earlier reversals stay counted.

The move still counts if the winning rule depends on activity that isn't measured yet, and a rename starts that measurement again. It also counts if it comes before the tool has read its own change back, or if it's sampled before the rename, so have the thread rename itself first.

### Unsettled threads
A thread gets one `unsettled` line when its name or roles have been unsettled in ten times `--settle` samples, unless it's left alone. Settling starts that count again, but not while the thread awaits a measurement. Until the count starts again, the thread is off its priority if it would be had its latest name settled.

### When a thread is off its priority
A thread that's left alone is off its priority. Any other is only judged once its name has settled or it's reported as unsettled, and not while it awaits a measurement. It's then off its priority if it's due an undo or its winning rule asks for another priority, unless that's a default that would demote a protected thread. A thread that has begun to exit counts as ended, and its process's other threads are still watched.

So that no program passes unjudged, `watch` refuses a `--samples` below `--settle`, or, if any rule asks about activity, one whose pauses add up to less than `--window`. It says how many are needed.

### Limits of watching
- **Time spent suspended counts as idle.** So after Ctrl-Z and `fg`, a thread that's protected only by its activity can be demoted.
- **A protected thread can inherit the tool's lowering with no line,** if the default asks for that priority.
- Drift just after a rename may be corrected with no `drift` line.
- An `inherited` line waits for the name to settle, and for a measurement if a rule that might match asks for that priority.
- Linux can't check a thread and change it in one step. If a thread takes a protected name or role between the last look and the change, it's lowered until the tool undoes that, or reports that it needs a restart. If it raises its own priority in that moment, the change overwrites that.
- A thread is known by its number and starting time. One that calls exec takes those of its process's first thread, and so gets that thread's record in place of its own. The tool's change to it may then stay with no line, or it may be put back at the first thread's earlier priority.
- A sample costs about 30 microseconds of CPU for each thread, measured on a program with 10,000 of them. For `run`, add about 15 for each process on the machine.

### Restoring
When `watch --restore` stops, after `--samples` or on SIGINT or SIGTERM, it puts the threads that it changed back at their earlier priorities. **Other signals, such as SIGHUP and SIGKILL, end the tool with its changes in place.** A second SIGINT or SIGTERM doesn't cut restoring short, and nor does a stalled reader, which the tool waits for afterwards.

A thread gets no line if the tool never changed it, nothing is left of the change, it's already back, or it has ended. **So an inherited priority isn't put back:** a thread that a lowered one started stays low, unless a rule corrects it. Every other thread gets a `restored` or `kept` line, after all the other output, by process and then thread number.

Putting a thread back is a change like any other. So a thread is `kept` if it's protected and that would demote it, if its name or roles haven't lasted long enough, if it's left alone, if the tool may not move it, or if the move doesn't take. Without CAP_SYS_NICE or a high enough RLIMIT_NICE, a thread whose nice value was raised can't go back.

The closing list and the exit code are judged before anything is put back, except that a `kept` line turns 0 into 1. If the output fails, the threads are still put back. If /proc fails, nothing more is changed. Either gives exit code 3.

If the program moves a changed thread, the policy, with any real-time level, and the nice value are taken separately. A part that now differs from what the tool set is the program's, and the other is still the tool's change. So a thread that the tool moved from nice 0 to batch 5, and that then sets its nice value to 4, goes back to nice 4. This has limits:
- **A part that the program sets to just what the tool had set can't be seen,** so it's put back too.
- A move to the winning rule's priority makes both parts the program's.
- A nice value that's hidden under `idle`, `rr` or `fifo` isn't put back. If the tool gave it, a thread that's put back at one of those keeps it, and it counts as the program's from then on. If the program sets one while the tool's policy hides it, it's lost unless the program moves the thread again.

If a new thread is first seen at a priority that the tool has already given to another for a rule, it may have inherited that from the tool. So it's `kept`, and not moved back there, unless the program started at that priority. Once the program moves it, it's restored as usual, unless that would give it the inherited policy or nice value, where those differ from the ones that the program started at. An undo takes no account of this. Nothing shows which thread started another, so this rule errs both ways:
- **A thread that the program itself put at such a priority is `kept` too.**
- A thread that's first seen at any other priority is taken to have had it from the program, even if a part came from the tool. That happens if the program alters the other part, in the thread that starts it or before a sample sees the new one.

### A whole run
`run` takes the options of `watch`, except `--samples` and `--restore`, and prints to standard error. The command is looked up in PATH and gets its arguments exactly, with no shell. It has the tool's standard streams, terminal, folder, environment and priority, but **not its ambient capabilities, or an ignored SIGPIPE.**

The started process is `main`. Every descendant is `child`, even an orphan or one with a session of its own, and the run lasts until all of them have ended. Every thread but `main`'s first counts as new, and so can be `inherited`.

A thread *ended badly* if it was off its priority after the last sample that saw it, and any change that followed, unless it was only `waiting`. At the end, `run` lists the first 20 such threads under `Ended while not as intended:`, and counts the others. It then prints `no thread matched rule NAME` for each rule whose conditions no sampled thread met, which doesn't affect the exit code.

| Exit code | The first that applies |
|-|-|
| 2 | The options or the rules have a mistake, or the command can't be started. Nothing was run. |
| the program's | The started process didn't exit with 0. If a signal killed it, this is 128 plus the signal. **Its descendants' codes don't count,** so a launcher that exits at once hides the code of the program that it starts. |
| 3 | /proc or the output failed. |
| 1 | A thread ended badly. |
| 0 | None of those. |

**A rename just before the end can turn 1 into 0,** since a thread isn't judged until its new name has settled. So can a stalled reader, since no samples are taken while a line waits to be written.

SIGTERM is passed on to every process of the program, and SIGINT to those outside the tool's process group, since Ctrl-C reaches the others. **So a SIGTERM to the tool's whole group, as `timeout` sends, reaches the program twice.** A cleanup that a signal handler leaves in the background may get the signal too, as in `cleanup & exit`, so have the handler wait for it. The tool carries on until the program ends. If the tool is killed, the program runs on.

If /proc or the output fails, the tool makes no more changes, but still passes signals on and waits. Without /proc, a signal only reaches the tool's own children, the processes that a sample had seen (from Linux 5.3, and up to half the limit on open files), and any that these leave as orphans when they die of it. Finding its children then takes up to two seconds, depending on `pid_max`.

If the tool already has children, as after `helper & exec threadprio run …`, or is process 1, it hands the job to a copy of itself named `threadprio-run`, so that those children and their orphans are left alone. The program's soft limit on open files is then its hard limit.
