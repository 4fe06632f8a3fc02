# threadprio
Keeps a changing Linux program's threads at their intended priorities. It follows a process and its descendants, waits for each thread's name to settle, makes the changes that it has permission to make, and reads each one back.

Build it with `stet build`, which needs a C compiler. That writes tmp/main, which needs the folder tmp/main.foreign beside it.

    tmp/main check headset.rules                     # look for mistakes in the rules
    sleep 20 &                                       # stands in for your program
    tmp/main plan headset.rules $!                   # list each thread, and change nothing
    tmp/main watch headset.rules $! --samples 8      # without --samples, until it ends or Ctrl-C
    tmp/main run headset.rules -- sleep 2            # start a program, and judge its whole run

`plan` and `watch` exit with 0 if the threads are in order or the watched program has ended, 1 if any thread is still off its priority, 2 for a mistake in the command or the rules, and 3 if /proc or the output failed. `watch --help` lists the options. `watch` refuses a `--samples` below `--settle`, or, if any rule asks about activity, one whose pauses add up to less than `--window`, and says how many are needed. Changes stay in place when the tool stops, unless `watch` has `--restore`.

## Trying rules out
    watch --restore [options] RULES PID

When this stops, after `--samples` or on SIGINT or SIGTERM, it puts the threads that it changed back at their earlier priorities. After several changes in a row, that's the priority before the first.

If the program moves a changed thread, the policy, with any real-time level, and the nice value are taken separately. A part that now differs from what the tool set is the program's. The other is still the tool's change, to be undone, restored or `kept`. So a thread that the tool moved from nice 0 to batch 5, and that then sets its nice value to 4, goes back to nice 4. This has limits:
- **A part that the program sets to just what the tool had set can't be seen,** so it's put back too.
- A move to the [winning rule's priority](#what-it-reports) makes both parts the program's.
- A nice value that's hidden under `idle`, `rr` or `fifo` isn't put back. If the tool gave it, a thread that's put back at one of those keeps it, and it counts as the program's from then on. If the program sets one while the tool's policy hides it, it's lost unless the program moves the thread again.

A thread is left as it is, with no line, if the tool never changed it, nothing is left of the change, it's already back, or it has ended. **So an inherited priority isn't put back:** a thread that a lowered one started stays low, unless a rule corrects it. Every other thread gets one line, after all the other output, by process and then thread number:

    2027-01-08T09:30:05.000Z 4100/4107 "bg-loader" restored: nice 10 -> nice 0, verified
    2027-01-08T09:30:05.000Z 4100/4108 "Render" kept: at nice -5, and was at nice 0, but it's protected, so it isn't demoted

Putting a thread back is a change like any other. So a thread is `kept` if that would demote it and it's protected, if its name or roles haven't lasted long enough, if the tool may not move it, or if the move doesn't take. Without CAP_SYS_NICE or a high enough RLIMIT_NICE, a thread whose nice value was raised can't go back.

If a new thread is first seen at a priority that the tool has already given to another for a rule, it may have inherited that from the tool. Restoring never moves it back there, unless the program started at that priority, and it's `kept` for that reason. Once the program moves it, it's restored as usual, unless that would give it the inherited policy or nice value, where those differ from the ones that the program started at. Undoing while watching takes no account of this. Nothing shows which thread started another, so this rule errs both ways:
- **A thread that the program itself put at such a priority is `kept` too.**
- A thread that's first seen at any other priority is taken to have had it from the program, even if a part came from the tool. That happens if the program alters the other part, in the thread that starts it or before a sample sees the new one.

The closing list and the exit code are judged before anything is put back, except that a `kept` line turns 0 into 1. If the output fails, the threads are still put back. If /proc fails, nothing more is changed. Either gives exit code 3.

A second SIGINT or SIGTERM doesn't cut restoring short. If the output's reader has stalled, a signal still has the threads put back, and the tool then waits for the reader. Other signals, such as SIGHUP and SIGKILL, end the tool with its changes in place.

## Starting the program
    run [options] RULES -- COMMAND [ARGUMENT...]

`run` starts the command and keeps its threads as `watch` does, with the same options except `--samples`. The command is looked up in PATH and gets its arguments exactly, with no shell. It has the tool's standard streams, terminal, folder, environment and priority, but not its ambient capabilities. All that `run` prints goes to standard error.

The started process is `main`. Every descendant is `child`, even an orphan or one with a session of its own, and the run lasts until all of them have ended. Every thread but `main`'s first counts as new, so it's `inherited` if it starts at another priority than the program did, and no rule asks for that one.

A thread *ended badly* if it was off its priority after the last sample that saw it, and any change that followed, unless it was only `waiting`. When the program has ended, `run` lists the first 20 such threads under `Ended while not as intended:`, and counts the others. It then prints `no thread matched rule NAME` for each rule whose conditions no sampled thread met, which doesn't affect the exit code.

| Exit code | The first that applies |
|-|-|
| 2 | The options or the rules have a mistake, or the command can't be started. Nothing was run. |
| the program's | The started process didn't exit with 0. If a signal killed it, this is 128 plus the signal. **Its descendants' codes don't count,** so a launcher that exits at once hides the code of the program that it starts. |
| 3 | /proc or the output failed. |
| 1 | A thread ended badly. |
| 0 | None of those. |

SIGTERM is passed on to every process of the program, and SIGINT to those outside the tool's process group, since Ctrl-C reaches the others. **A cleanup that a signal handler leaves in the background may get the signal too,** as in `cleanup & exit`, so have the handler wait for it. The tool carries on until the program ends. If the tool is killed, the program runs on.

If /proc or the output fails, the tool makes no more changes, but still passes signals on and waits. Without /proc, a signal reaches the tool's own children, the processes that a sample had seen (from Linux 5.3, and up to half the limit on open files), and any that these leave as orphans when they die of it. The tool can't tell any other from a stranger. Finding its children then takes up to two seconds, depending on `pid_max`.

If the tool already has children, as after `helper & exec threadprio run …`, or is process 1, it hands the job to a copy of itself named `threadprio-run`, so that those children and their orphans are left alone. The program's soft limit on open files is then its hard limit.

## Rules
[headset.rules](headset.rules) is an example. Each line is one of these, and `#` starts a comment.

    role NAME command=PATTERN
    protect NAME CONDITION... [-> PRIORITY]
    rule NAME CONDITION... -> PRIORITY

| Condition | Matches a thread |
|-|-|
| `name=PATTERN` | by its whole name, of which Linux keeps 15 bytes |
| `role=ROLE` | in the process that you named or started (`main`), in a descendant (`child`), or in one whose command line matches a role declared above |
| `cpu>=N`, `cpu<N` | by the percentage of one core that it used in the last second |

A pattern has `*`, `?` and `\` to escape them, and goes in double quotes if it has a space. One that starts with a single quote, or contains `->`, is refused unless that's inside double quotes, where both are ordinary text. A priority is `idle`, `batch N` or `nice N` (-20 to 19), or `rr N` or `fifo N` (1 to 99).

A `#` outside double quotes is refused if it touches a pattern, as in `name=Render*#keep`, or has a digit straight after it, as in `name=Worker #1`, unless it begins the line or is inside a comment. Quote the pattern, or put spaces around the `#`.

A thread has to meet all of a rule's conditions, so alternatives take a rule each. A rule is refused if it has more than one `name=`, both `role=main` and `role=child`, or activity conditions that no percentage meets together.

A thread gets the priority of the first protected rule that matches and has one, and otherwise of the first ordinary rule. A thread that matches any protected rule is never demoted, even by that rule. End with a default, which is a rule that has no conditions, and threads that you didn't name are corrected too. A default raises a protected thread, but one that it would demote is in order where it is.

## What it reports
`watch` and `run` print a line for each finding, with the time, the process and thread numbers, and the name:

    2027-01-08T09:30:01.250Z 4100/4107 "bg-loader" changed: nice 0 -> nice 10 (rule background), verified

| Word | Meaning |
|-|-|
| changed | The priority was set and read back. A name has to be the same in 2 samples first, and samples are 250ms apart. |
| waiting | The tool couldn't undo this change, so it waits for 5 samples with the same name. |
| unsettled | The thread's name or roles have been unsettled in ten times `--settle` samples, which is 20, so it isn't changed. Settling starts that count again, but not while the thread's priority awaits a measurement, which each new name starts afresh. This is printed once, and not for a thread that's left alone. Until the count starts again, the thread is off its priority if it would be had its latest name settled. |
| inherited | A new thread started at another priority than the program did, and no rule asks for that one. This waits for its name to settle, but for a measurement only if a rule that might match asks for that priority. |
| drift | The thread left its intended priority, for one that its winning rule doesn't give it. |
| conflict | Two rules disagree, a rule with conditions would demote a protected thread, or the program has undone 3 changes and the thread is now left alone. |
| restart | The thread has to go up further than the tool may raise it. Start the thread again from one at the right priority, or the program with a higher RLIMIT_NICE or RLIMIT_RTPRIO. A tool with CAP_SYS_NICE can correct it in place. |
| denied, failed | The tool may not change the thread, or a change didn't take. |
| restored, kept | [`watch --restore`](#trying-rules-out) put the thread back, or didn't, and why. |

A move isn't drift or a reversal if the sample that finds it has the thread at exactly its winning rule's priority, going by that sample's name, roles and activity, settled or not. So a pool thread may name itself `Render` and take that rule's priority. Nothing is printed, the tool's own change is never undone, and earlier reversals stay counted. This has limits. The move still counts if the winning rule depends on activity that isn't measured yet, and a rename starts that measurement again. It also counts if it's sampled before the rename, so have the thread rename itself first, or if it comes before the tool has read its own change back.

In every command, a thread that has begun to exit counts as ended. Its process's other threads are still watched.

A sample costs about 30 microseconds of CPU for each thread, measured on a program with 10,000 of them. For `run`, add about 15 for each process on the machine.

## What's proved
The proofs start from the parsed rules and the samples, and end at the call to the kernel, the printing of a finding, `run`'s exit code, and the other commands' exit codes 0 and 1.

They go by the tool's record of each thread, which holds its counts and its *earlier priority*. That's the one that the thread had before the tool's changes, with any part that the program has since been seen to set. The record can mislead within the limits under [Trying rules out](#trying-rules-out), and in one more way. A thread is known by its number and starting time, so one that calls exec takes those of its process's first thread, and so gets that thread's record in place of its own.

**Changes.** Every change goes through one function, and only `watch` and `run` reach it. Going by the latest sample, or for restoring by a new look at the thread, these hold of every change:
- The thread is in that sample or look.
- It never demotes a thread that matches a protected rule, or that still might once its activity is measured. A demotion is a move to a lower level or class, from `nice` to `batch`, or from `fifo` to `rr` at the same level.
- The thread's name has been the same for `--settle` samples, and for `--settle-irreversible` if the change couldn't be undone. A change that can be undone puts no priority out of the tool's reach.
- The thread hasn't reached the limit of reversals.
- The tool's model of Linux's permissions allows it.
- The thread has just been read again, and still had the name, roles and priority that the plan was made for, and the tool the same rights over it. Its activity isn't measured again.

When those conditions allow the winning rule's change, the tool acts:
- If the thread is at its earlier priority, and Linux hasn't refused a change to it, it plans that change as soon as any activity that the rule asks about has been measured.
- Otherwise, it plans that change or an undo once the thread is measured and its name has lasted for `--settle-irreversible` samples, unless Linux has refused a change to it.
- A planned change is only called off if the thread has ended, or its name, roles or priority or the tool's rights have changed.

**Counting.** `watch` carries each thread's record from one sample to the next, and a new thread starts with none, even under an old number. It asks for a pause of one interval for each sample after the first, and only stops if the program has ended, it has taken `--samples`, a pause is interrupted or something fails. It never starts with a `--samples` that's below `--settle`, or whose pauses add up to less than `--window` if a rule asks about activity.
- A sample adds one to the count for a steady name. Another name or other roles start it again, even if they're only seen just before a change.
- A sample that leaves a thread unsettled adds one to its count of unsettled samples, whatever its name. Settling starts that count again, unless the thread's priority awaits a measurement, when the count stays as it is.
- When the tool has given a thread a rule's priority, the first sample to find it at another counts one reversal. So does a change that's already overwritten when it's read back. Nothing else changes that count.
- But a sample that finds the thread at its winning rule's priority counts neither a reversal nor drift, unless that rule awaits a measurement.
- A move by the program, even before a change is read back, replaces just those parts of the earlier priority that it alters. One that a sample finds to be to the winning rule's priority replaces both. The tool's own changes leave the earlier priority as it is.

**Which priority.** A process has just the roles that [Rules](#rules) gives it, and the winning rule is the one described there. A thread's goal is that rule's priority, or an undo to its earlier priority. An undo is due if no rule gives the thread a priority, or if it's protected and its rule's priority would be a demotion from the earlier one, but never if it would itself demote a protected thread. An undo is only planned when it's due. It's always planned then, if the thread is measured, the conditions for a change hold and Linux hasn't refused it.

**Reports.** Unless /proc or the output fails, `watch` prints `changed` just when it has set a thread's goal and read that back. It also prints a line for each drift, each thread that it holds back from its goal, and each that a sample finds at the limit of reversals. It doesn't repeat either of the last two while it stands. It reports a thread as unsettled just when its count of unsettled samples reaches ten times `--settle`, unless it's left alone.

**Exit code.** If `plan` or `watch` doesn't fail, it exits with 1 if a thread is off its priority, going by the last sample and the changes after it, or if `--restore` keeps one, and otherwise with 0.
- A thread that's left alone is off its priority. No other is until its name has settled or it's reported as unsettled, and nor is one that a change finds to have ended.
- From that report until the count starts again, an unsettled thread is off its priority just when it would be had its latest name just settled, and then has the same goal.
- One that's settled and measured is off it just when it's due an undo or its rule asks for another priority, unless that's a default that would demote a protected thread.
- One that's settled but not measured either awaits the measurement, is off its priority already, or is in order whatever the measurement shows.
- The plan only wants a protected thread lower if a rule with conditions asks for that priority.

**Restoring.** Only `watch --restore` puts threads back, and only once it has stopped watching. If the output fails while it's watching, it always starts to put them back.
- A thread is only moved to its earlier priority, which is the one in the last turn's record unless the program is seen to have moved it since. It has to have just been seen with the last sample's name and roles, and looking at it again doesn't make its name any steadier.
- Unless /proc or the output fails, each thread whose record shows a change has a `kept` line, or was read back at its earlier priority, or was there already, or was seen to have ended, or to have moved so that its record shows nothing left of the change.
- A new thread is never put back at the priority that it was first seen at, if the tool had given that for a rule in an earlier turn, and it isn't the one that the program is taken to have started at. Nor is it put back at any other with a part that its record marks as inherited. Finding where the program started, and which parts are marked, is only tested.
- A thread is only called `restored` after it's read back at its earlier priority. That it then gets this line is only tested.

**A whole run.** `run` starts nothing until the rules have been read. It takes the same turns as `watch`, each of which is a sample and the changes after it, and asks for a pause of one interval between them. So what's proved above of a change, a thread's counts and its reports holds for `run` too, provided that each turn gets your rules and options and the last turn's records. That it does is only tested.
- Once the program has started, `run` doesn't return until Linux says that the tool has no children left. It takes no turn after one that failed.
- Every turn goes into the verdict. A thread is counted as having ended badly just when its last turn left it off its priority, and not waiting. At most 20 are kept once they've ended.
- The exit code follows the table above, given the started process's code and whether anything failed. So it's never 0 if a thread ended badly.
- A rule is struck off the unmatched ones just when a sampled thread meets all its conditions, which takes a measurement if it asks about activity.
- The program is only sent SIGTERM or SIGINT, after the tool has had that signal, and only a process that has just been listed as the program's gets it. SIGINT isn't sent to one that's listed as in the tool's group.

## What's only tested
- Reading the rules file and refusing its mistakes, reading the command line and /proc, exit code 2, and exit code 3 for `check`, `plan` and `watch`. That includes accepting a `--samples` that's just enough.
- That a sample holds the program's threads and no others, which process is `main`, and when the program has ended. Tests generate process trees whose numbers are reused, and have a thread switch its policy, call exec, fall asleep or begin to exit, or the tool stand still, between any two reads.
- That a failure of /proc stops all further changes, including restoring.
- That `plan` uses the rules and options that it was given, samples for long enough to judge a steady thread, and never judges an unsettled one.
- Measuring activity, the words in each line and table, which obstacle a held thread is reported under, noting that a thread was at its intended priority before it drifted, and the reports of inherited priorities and rules that disagree. `watch` and `run` are compared with a plain model, src/model.tests, on generated rules, programs and rights. That covers every finding and priority after each sample, the threads in the last listing, the unmatched rules, and the outcome. A thread that keeps being renamed is also compared with a twin that isn't.
- For `run`: what the command is started with, which threads are new, reading the started process's exit code, that its lines go to standard error, the order and wording of the verdict, that the list for a signal has all of the program's processes and no others, that the signal then reaches each of them and no other, and that the program outlives the tool. Scripts try those on real processes, with output that's full, closed or unread, and with a tool that can't open any file. Handing the job to a copy is tested for a tool that has children, but not for process 1.
- For `--restore`: that a signal leads to restoring, that a thread which may go back isn't kept, where it goes if it has moved since the last sample, that restoring is complete after lost output, the order of the lines and their reasons, and that a printed line reaches the output, or else gives exit code 3. It's compared with the model too, and with the same program run without the tool, and a script tries it on real threads, with closed and unread pipes.
- That the model of permissions, which also says what's irreversible, is Linux's. A script compares the two on 180 moves, with RLIMIT_NICE and RLIMIT_RTPRIO at 0. Higher limits, other users and user namespaces are only tested on made-up data.
- src/kernel.c and src/processes.c, which make the system calls. They run in the tool's own process with no sandbox, so the proofs rely on them. That the first is never asked for a policy that the tool doesn't manage is checked on every call.

Linux can't check a thread and change it in one step. If a thread takes a protected name or role in the moment between the last look and the change, it's lowered until the tool undoes that, or reports that it needs a restart. If it raises its own priority in that moment, the change overwrites that.
