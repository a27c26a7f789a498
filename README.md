# why-stuck

This Linux tool explains why a job is hung, so that you can find that out before you kill it. You
give it the job's top process ID. It reads /proc, works out who is waiting on whom through pipes,
file locks and child processes, and tells the story in plain sentences. If it finds a deadlock, it
says which process to stop and what that would free. It only looks, and never stops anything itself.

## Running it
These commands build the tool as tmp/main, start a sample job that deadlocks, and examine it. Run
them in this folder. The sample needs Python 3 and gzip.

    stet build
    jobs/deadlocked/export.py &
    sleep 1; tmp/main $!

The report begins like this, with other process IDs:

    Deadlock: python3 (4378) and gzip (4379) are waiting for each other.
      python3 (4378) is waiting for gzip (4379) to exit.
      gzip (4379) is blocked writing to a full pipe (its standard output), and only python3 (4378) can read that pipe.
      Nobody else can end these waits, and they lasted through all 3 looks.

    To break it:
      Stop gzip (4379), with `kill 4379`. It catches SIGTERM, so if it's still there a few seconds later, run `kill -KILL 4379`.
      That frees python3 (4378): it would see its child exit.
      What's stopped won't finish its work, so check the job's output.
      Look again afterwards, since a freed process can get stuck anew.

It goes on to the other processes, what couldn't be seen, and each process's command. Run the `kill`
that it gives you to end the sample. There are more jobs to try in jobs/deadlocked/, and in
jobs/slow/, whose jobs end by themselves in about a minute.

The tool looks three times, a second apart. To watch for longer, add `--looks 5 --interval 10s`. To
see the last thing that the job wrote, add `--tail`. Run it as root if you can, since it then sees
more. Its exit code gives the verdict:

| Exit code | Verdict | Meaning |
|-|-|-|
| 0 | No deadlock | The waits lead to a process that's working, sleeping or suspended. |
| 1 | Deadlock | Nobody outside a cycle can break it, and nobody in it ran between the looks. |
| 2 | | It couldn't look or report, as when there's no such process, or it's a kernel thread. |
| 3 | Possible deadlock | There's a cycle, but a spare thread or child, a timer, a signal handler, another descriptor or someone unseen might break it. Or it depends on who asked for which bytes of a file. |
| 4 | Unclear | No cycle is known to hold up the job, but some waits couldn't be followed. |

Read the [limits](#limits) before you act on a report about a job that matters.

## Reading the report
### Cycles that might yet break
/proc can't show what a process's other threads will do, or its other children if it waits for any.
These are called spares. A cycle that has one is a "Possible deadlock", as a deadlocked Go or Java
program is, or a shell with a background job. So is a cycle with a member that catches SIGUSR1 or
SIGUSR2, if some of the job outside it isn't stuck, and one whose pipe or inherited lock may be
among files that are waiting in a socket. The report gives its reasons under "Why that isn't
certain", and NOTES.md has the exact rules.

### The advice
The advice breaks the whole cycle even if each process that it frees just exits, without writing or
unlocking anything. So a member that itself holds the lock or the pipe end that it waits for is
stopped. For one in poll, select or epoll, that has to be so of all its pipes, with no child whose
exit would wake it. Anyone behind the cycle who would stay stuck gets a line that says so.

The command for each process depends on what it does with SIGTERM:

| What it does with SIGTERM | Command |
|-|-|
| It simply ends. | `kill PID` |
| It ignores or blocks it. | `kill -KILL PID` |
| It catches it. | `kill PID`, so that it can clean up, and `kill -KILL PID` if it's still there a few seconds later |

"That frees" is said of a lock's waiter only if no other surviving waiter, in the job or outside it,
wants a conflicting lock. Otherwise one sentence for the file says who would take turns. If someone
unseen may hold its pipe or lock, a waiter only "could" be freed.

A process in poll, select or epoll is taken to go on waiting for its other pipes and children. It
gets "That frees" only if all who can end its wait are stopped, and that closes a pipe that its
epoll watches.

If a process to be stopped leads a session that has a terminal, its exit may send SIGHUP to the
others in that session. They count as freed only if they ignore that, and the advice warns that the
rest may be ended too.

### Waits in poll, select and epoll
A script that captures a child's output and errors together waits in one of these calls, and so does
parallel make. Poll and select keep their list in the job's memory, which the tool doesn't read. So
it guesses at that, and the report says "probably". This table shows who can end such a wait.

| Call | Who can end it |
|-|-|
| epoll | Anyone can who holds the other end of a pipe that's registered with it. |
| poll or select | The guess is whoever can write to a pipe that the process has open for reading, unless a writer is blocked on that pipe. Its standard input is left out if another such pipe counts. |
| poll or select, if full pipes leave nobody | The guess is that it wants room in its standard output, as xz does. So it's whoever can read that, if it's a pipe and isn't seen to be empty. |
| All three | Any live child can too, if the process catches SIGCHLD. |

A pipe counts only if another process in sight holds its other end. If nobody is left, the wait
isn't followed. A poll or select of no descriptors with a time limit is sleeping on a timer.

"Deadlock" doesn't rest on the guess. It needs a wait with no time limit, and nothing that could
wake it among all that it could be watching. For epoll that's what's registered. For poll and select
it's every open descriptor but ordinary files on disk and /dev/null. So a script that polls while it
has a terminal open gets only "Possible deadlock", and the report names the descriptor.

### Locks on some bytes of a file
/proc lists the bytes that are being waited for, but not which thread asked for them, or for an
open-file lock which process. A request that's the only one that some waiter can have made is ruled
out for the others. If it's still unknown who is waited for, "What couldn't be seen" names the file,
and the report only says whom each waiter "may" be waiting for. It's then a "Deadlock" if the cycle
is there whoever asked for what, and a "Possible deadlock" if those requests could form one.

### The last thing that the job said
`--tail` adds a section before the commands, with an entry for each place where the job sends its
standard output or standard error, apart from /dev/null. It changes no verdict, advice or exit code.

    Last output:
      /var/log/export.log, from sh (9127) and sleep (9129):
        Last written 3 hours ago.
        Last line: exported 40 rows

The line is the last one that isn't blank in the last 64 KiB, finished or not, and a carriage return
ends a line too. It's cut to 120 columns and made safe to print. It's read from the file that the
process has open, even if that has been renamed or deleted. Where the time or the line can't be
given, the entry says why:

| Place | Time | Line |
|-|-|-|
| An ordinary file | Yes | Yes |
| One that you may not read, or that the job has a lease on or watches for readers | Yes | No |
| A named pipe | Yes | No |
| A terminal | To within 8 seconds | No |
| Any other pipe, a socket, a device, or a file of /proc or /sys | No | No |
| A file on a network or FUSE mount, whose server might never answer | No | No |

## Limits
Those that can mislead you most come first.

### A job that would finish can get "Deadlock"
- If a descriptor is closed while a thread reads it, and its number is then reused, the thread is
  taken to be reading the new file. So a job that's only slow can get "Deadlock".
- /proc doesn't show whether `alarm` has been called, so the tool judges that by the signal
  handlers, and misses some alarms. A cycle that's about to die by an uncaught alarm, or by
  `timeout`, is still a "Deadlock".
- Nor does /proc show who is going to send a signal. A cycle is still a "Deadlock" if SIGUSR1 or
  SIGUSR2 would come from outside the job, or from a process that /proc leaves out, or if what would
  break it is a handler for some other signal, such as SIGHUP or SIGTERM.
- A hidden process outside the job's family is assumed not to share its files, though it may have
  been sent one through a socket.
- Outside the job, a process's threads are taken to share their descriptors, so a file that only one
  of them has isn't seen. And /proc can't show all of a busy process's descriptors at one instant,
  so one that keeps moving a file could dodge every reading.

### The advice can fall short
- A plain `kill` may not end a process that takes SIGTERM by `sigwait`, since /proc shows it as one
  that simply ends.
- "That frees" can be untrue of a child that asked to die with its parent, or where a mapping of the
  file also keeps the lock.
- If it's unknown who asked for which bytes of a file, someone who only queues behind the cycle may
  be named in it, and may be stopped.
- The advice only covers the waits that it saw. A freed process can get stuck anew, as when a shell
  reports its child's death into the same full pipe, so look again afterwards.
- The report says that `kill -CONT` would resume a suspended job, but that doesn't help one that's
  suspended for reading its terminal.

### A stuck job can get "No deadlock"
That verdict doesn't promise that the job will finish. The report's second line names any cycle that
the waits that it found go around, so start there.
- A heartbeat from a SIGALRM handler turns a cycle into "No deadlock".
- So does a spare that's running at every look. A lone process that waits for itself while another
  thread sleeps gets it too.
- If a descriptor is closed while a thread reads it, the thread is called running, which can hide a
  cycle.
- The guess for poll and select counts a pipe that's open but isn't watched. So it may name the
  wrong process, or say "No deadlock" because someone who can move holds that pipe.
- /proc doesn't show how full a pipe is, so the guess misses a wait for room unless a writer is seen
  to be blocked on the process's input. If xz's feeder is idle, xz is taken to be waiting for it. A
  deadlock through xz's output then gets "No deadlock", and its cycle isn't named at all.
- A member's shared open-file lock can't be told from a slow process's that looks just the same.

### A healthy job can get "Possible deadlock"
- A healthy script that logs by `exec > >(tee log)` can get it, and so can a job that feeds a filter
  now and then. Watching for longer than its pauses tells an idle job from a stuck one.
- So can a queue for bytes of a file that's merely slow, if its requests could form a cycle. Each
  waiter is mostly judged by itself, so in rare cases matching up all the requests would have
  settled that.
- If xz's feeder waits for room in an edge-triggered epoll, as Go does, the two may be wrongly named
  as a cycle.

### A real deadlock can be only possible, or "Unclear"
- On a machine that keeps starting processes, a real deadlock may be only possible. Where another
  job takes and drops locks without pause, a deadlock of byte locks may be only possible, or
  "Unclear".
- Waits in `timeout`, `pthread_join`, and dash's `wait` with a trap aren't followed.
- A wait on a socket, or in opening a named pipe, is named but isn't followed. Nor is any that may
  be for a socket, since a slow download mustn't look like a deadlock. That's an epoll with a socket
  registered, or a poll or select in a process that has one above descriptor 2. The report still
  names the socket, whoever else can end the wait, and any cycle.
- If xz reads a file, or its feeder has exited, its wait for room isn't followed, and the job is
  "Unclear". Nor is a poll's or select's wait for room in any descriptor but standard output.
- Where Yama restricts ptrace, as on Ubuntu, the kernel hides even your own job's system calls
  unless you're root.
- In a container, /proc/locks leaves out the queue for an flock whose taker has exited. There the
  tool can only count the waiters whose system calls it can read.

### `--tail` can disturb a job, or show the wrong thing
- /proc doesn't show a watch that was set by the old `F_NOTIFY`, so that would hear the log being
  read. Its signal can end the job, since SIGIO kills a process that doesn't catch or ignore it.
- If a process redirects a descriptor in the instant between its being checked and opened, whatever
  is there now is opened and closed again, unread.
- A log that was rotated by a hard link is shown as deleted, and a line of only escape codes counts
  as a line.
- What a program still holds in its own buffer can't be seen, and reading a log may update its
  access time.

### Some large jobs are slow to examine
Hundreds of pollers that inherit each other's pipes are slow to examine, and take gigabytes.
Hundreds of threads that each capture a child are slow too, since every thread's descriptors are
read, which takes about a second a look for 200 threads with 500 descriptors. These figures are for
three looks on a four-core x86-64 machine, and include the two seconds of pauses.

| Job | Time | Memory |
|-|-|-|
| 100 pollers that inherit each other's pipes, one pipe each | 3.5 s | 0.1 GB |
| 300 of them | 26 s | 2.9 GB |
| 400 of them | 54 s | 6.9 GB |
| 500 threads that each capture a child's output and errors | 18 s | 0.04 GB |
| 1,000 of them | 67 s | 0.15 GB |
| 800 waiters for different bytes of one file | 20 s | 0.3 GB |
| 1,000 readers of one pipe, or 1,000 waiters for one flock | 4 s | 0.1 GB |

### It needs a recent Linux
It needs Linux 5.14 or later. It has only been run on x86-64, though it also knows the system calls
of arm64 and riscv64.

## What's proved, and what's only tested
The proofs start from the waits that the looks found, and stop before the report's wording. Reading
/proc into those waits is only tested. That includes who holds a pipe or a lock, whether someone
unseen may hold it or be a child, what a wait in poll, select or epoll (an event wait) could be
watching, and which pipes are full. That's why the jobs under [Limits](#limits) can get a wrong
report in spite of the proofs. src/rules.stet defines the terms.

**Proved of the verdict:**
- It's "Deadlock" only if some of the job is in a stuck group. In each of at least three looks, the
  group's members waited only for each other, and none of them ran in between. That holds for each
  request for a lock that a member may have made, though finding those is only tested.
- No member waits on a named pipe, or shows a sign of a timer or a signal handler that NOTES.md
  counts as a doubt. Those signs miss some alarms and signals, as said above, so a job that one of
  those would wake can still get "Deadlock".
- If a member catches SIGUSR1 or SIGUSR2, every live process that a look found in the job is in the
  group too.
- For each member, some look after the first found no sign of an unseen holder or child.
- No member's event wait has a time limit, or could be watching anything but unnamed pipes that have
  nobody outside the group at the other end. Its own pipe is ruled out too, if it catches signals.
  None of this rests on the guess.
- All who are named after "Deadlock:" are in that group.
- If there's such a group, and its byte counts held still in the last two looks, the verdict is
  always "Deadlock".
- A cycle that fits the rule for spares in NOTES.md always gets "Deadlock" or "Possible deadlock",
  if some of the job is in it, or has slept through the looks waiting for it.
- Processes that could move one after another, however slowly, are never in the stuck group. Nor is
  one that waits only for someone unseen, or whose wait is hidden or isn't followed.
- It's never "No deadlock" while a process in the last look has a hidden thread, unless another of
  its threads is running or it moved data.

The rest of the choice among the verdicts is only tested. So are the reasons given for a doubt, and
that those who are named form a cycle, which they may not if it's unknown who asked for which bytes.

**Proved of the advice:**
- Only members of the cycle are stopped, and so never its spare child.
- The advice leaves no part of the cycle stuck, even if each freed process just exits. That's
  checked on every call, by a proved check.
- A member is always stopped if it was found to hold a lock or a pipe end that it waits for, and
  only members hold that. Finding that of an event waiter is only tested.
- A held-up process counts as let go just if it wouldn't stay stuck, isn't stopped, and can't die
  with its container or by a hangup. It may still die with its parent, if it has asked to. Finding
  whom a hangup may end is only tested.
- Such a process gets "That frees" just if all that one of its threads waits for is stopped, and no
  rival for its lock, tracer or unseen holder could keep that thread waiting. An event wait also has
  to be in epoll, with a pipe that would close, so a guessed one never gets it.
- The advice relies on a plain `kill` alone just if /proc shows that the process doesn't catch,
  ignore or block SIGTERM, isn't traced, and isn't first in its container. That doesn't prove that
  it will end: one that takes SIGTERM by `sigwait` looks the same, and may survive.

Choosing the fewest and the youngest is only tested, as are who's said to take turns or to stay
stuck, and the text of the commands.

**Proved of looking:** The compiler checks that the program can't change a file, start a process or
send a signal. Without `--tail` it's proved to read only the files that `ProcFile.path` in
src/kernel.stet names. Otherwise it can only list folders, and ask where a link leads and what's
there. That those names never lead to the job's own files is only tested.

**Proved of `--tail`:**
- A log is only opened after the verdict has been reached, and only if it was taken for an ordinary
  file on which no lease or watch was found.
- It's only read if the file that was opened has the device and inode that were asked for, so
  another file with the same name can't be read in its place.
- Each opening reads once, and at most the last 64 KiB.
- An age in seconds is rounded down to the largest unit that fits.

Finding the places, their paths and kinds, and the leases and watches is only tested. So are opening
a log through the process's descriptor, picking the line, making it safe, and that the rest of the
report stays the same.

**The tests** draw whole jobs of up to six processes, with pipes, locks, children, event waits,
signal handlers, terminals, spares and hidden processes. A process may have files waiting in a
socket or dealt out among its threads, and may move them or exit in the middle of a look. They take
each from a fake /proc to the report, and compare that with a model in src/world.tests. They also
draw mixes of signal settings and lock queues. Containers, `hidepid` and network mounts are only
tried on the fake /proc.

The scripts in test/, which need Python 3 and xz, run real jobs, carry out the advice, and check
that the stopped are gone and the freed have left their waits. For inherited locks and pipes, they
check that nobody is left but those who were said to stay stuck. They also check that looking drains
no byte, uses up no event and doesn't wake the job, that the advice for 1,000 processes costs little
more than looking, and that 200 threads in event waits cost little more than 200 idle processes.
They try `--tail` on pipes, sockets and terminals, on logs that are renamed, deleted, leased or
watched, and on one of 50 GB.

To run it all, use `stet prove --thorough`, and then `stet test --thorough --scripts`.
