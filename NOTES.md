# Notes

## Open questions
There are none.

## Rules that must always hold
The limits in README.md say where the program is known to fall short of these.

1. A job that's merely slow is never called deadlocked, whatever it waits in. It's a deadlock only if
   the same waits last through several looks, and nobody outside the cycle, nor a spare, could break
   it.
2. A cycle that fits the rule for spares below never gets "No deadlock" or "Unclear".
3. Looking never disturbs my job: no byte is drained, no signal is sent, no event wait is woken,
   and no event is used up. The only exceptions are the two for `--tail` that README.md gives.
4. I'm told what couldn't be seen, and what's unseen never counts as stuck.
5. Once I've carried out the advice as written, every process that it told me to stop is gone, and
   it has freed what it says it frees, whoever wins a lock. It breaks the whole cycle, even if every
   process that it frees just exits.
6. A wrong guess at what a process is watching never makes "Deadlock" or "That frees" untrue. No
   guess has a process waiting for more in a pipe that the report shows to be full.
7. A line of output that's shown comes from what the process really has open, and never from
   something else with the same name.
8. `--tail` changes no verdict, advice or exit code.

## Other rules
These are the ones that neither SPEC.md nor README.md gives.

### What's looked at
- A process stays in the job if its parent exits during the looks.
- A process outside the job is shown only if the job's waits lead to it, and its own wait is then
  followed like any other. It isn't shown just for holding a pipe that an event wait might be
  watching. One that's shown only for a wait with a socket doesn't make the verdict "Unclear", unless
  it's hidden.
- A process that may have run while its descriptors were read has the lowest 256 read five more
  times, and counts as holding every file that was seen. So one that moves a file between
  descriptors, as a shell does, is only missed if it dodges all six readings. In the job, a
  process's other threads share another 256 between them, with at least 16 each.
- A wait for a process group counts as a wait for any child.

### The verdict
- A deadlock is reported even if the rest of the job is still working, or a doubtful cycle runs
  through it. Only the certain part is called a deadlock, and the advice breaks both.
- A deadlock outside the job is reported only if it holds up the job. If the job's own wait for it
  might end, by a timer or someone unseen, it's only a possible deadlock, and the report says whose
  wait that is, and why.
- Threads that only wait for each other, as on a mutex, are unclear, and not deadlocked.

### Doubts
Each of these makes a cycle only a possible deadlock.
- A hidden process could share its pipe or lock by inheritance: it's a holder's parent, is in a
  holder's session, or may descend from a holder's oldest visible ancestor. Init, other daemons and
  whatever is outside a container are assumed not to, and the report says so.
- Files are waiting in a socket, and the doubt then names the receiver. Those of process 1 only count
  if it's in a holder's session.
- A member waits for any child or catches SIGCHLD, and /proc leaves processes out, as with `hidepid`.
- A member catches SIGCHLD and has a child that isn't stuck, or reads its own pipe and has a signal
  handler that might write to it.
- A member has a POSIX timer, or catches SIGALRM but not SIGVTALRM. One that catches both, as bash
  does, or doesn't catch SIGALRM, is assumed to have no alarm set.
- The cycle goes through a named pipe, since anyone could open that later.
- It goes through the upgrade of an open-file read lock, and another lock looks just like the
  upgrader's own, since /proc doesn't show who holds which.
- A member, or anyone else whose staying stuck the verdict rests on, catches SIGUSR1 or SIGUSR2, and
  a live process of the job isn't stuck beyond doubt. Catching every fatal signal counts, as bash
  does for a trap on EXIT.

### The rule for spares
- A spare is a member's other thread, or a child outside the cycle whose exit would end its wait. A
  child counts as running if any of its threads is. Each spare gets a line of its own among the doubts.
- A cycle of two or more, in the job or holding it up, is at least a possible deadlock if each member
  has a thread that slept through all the looks in a wait that can't end without a member, and no
  spare was running at every look. A wait for any child counts if one child is a member. An event
  wait counts only if all who can end it are members, and none of them is a spare.
- Such a cycle holds up a process that waits for it on the same terms, spares and all, or one that has
  moved no data and has no other way to move. So a job with a spare thread that waits for someone
  else's deadlock of two or more is a possible deadlock.
- Where it isn't known which bytes a thread asked for, this rule and the advice allow for every
  request that it may have made. That's also so of one process's threads that wait for POSIX locks.

### Event waits
An event wait is one in poll, select or epoll.
- The waiter itself is never among those who can end it, even if it holds both ends of a pipe.
- A pipe is known to be full if a writer is blocked on it, waits for room in it with a
  level-triggered epoll, or is guessed to be waiting for room in it. That writer needn't be in the
  job.
- A wait for room isn't guessed if the process may be waiting for a child or a socket. Nor is it if
  a reader is blocked on that pipe, since that would make a false cycle, against rule 6. Nor is it if
  the process has no input pipe, or any program that polls its terminal would seem to be waiting for
  whoever reads its output.
- A poll or select of no descriptors watches no pipe or socket, even if it has no time limit.
- A one-shot registration that has fired isn't watched. One whose descriptor has been closed still is.
- A pipe with nobody in sight at its other end counts as having an unseen holder if anyone's files
  are hidden, in a container, or if a level-triggered epoll watches it. Otherwise it's closed, and
  is no doubt. A hidden process 1 only counts if it's a holder's parent.
- Someone at the other end of a pipe is free unless it would be stuck for good along with the cycle,
  as `tee` is in `job | tee log`.
- A folder, a file of /proc or /sys, and a file on a network or FUSE mount aren't ordinary files on
  disk, so each is a doubt for poll and select. A file on tmpfs is ordinary.
- Another process whose epoll has just the same registrations may share that epoll. If it's free,
  that's a doubt.

### Whom the advice stops
- It prefers fewer processes, then the job's own, and then the youngest. Every choice is tried if at
  most 12 members would be left stuck once those who have to be stopped had gone. Beyond that, it may
  stop more than the fewest.
- A member has to be stopped if any of its threads waits for a lock or a pipe end that it holds
  itself, and that only members hold. Otherwise it's freed as soon as one of its waits for the cycle
  ends. A parent that waits for any child, or an event waiter, is taken to go on waiting until each
  of those who can end its wait has been stopped or let go.
- Shared locks that look alike can't be told from one that was inherited, so all their holders have
  to be stopped or freed.
- A process blocks SIGTERM only if all its live threads do, and then gets `kill -KILL` even if it has
  a handler. A container's first process counts as ignoring SIGTERM unless it catches it. A traced
  process gets `kill` and then `kill -KILL`, since its tracer may hold back the signal.
- Process 1 gets no command, since none would end it. The advice is to stop its container or machine.

### What the advice promises
- These only "could" be freed: a parent that also waits for a spare child, the parent of a traced
  process, since the tracer has to collect the exit first, and an event waiter that may share its
  epoll with a survivor, or no longer has the pipe open.
- So could a waiter if someone unseen may have another lock in its way. A lock only "could" be
  released if that's so, or if someone unseen may share it.
- Only different processes compete for a lock. If two threads of one do, that process is freed.
- Where /proc can't tell whether waiters would compete, they're said to take turns. That's so when it
  doesn't show who made which open-file request, or when flock waiters may share one open file.
- A piece of advice names those whom it would leave stuck if their waits lead to its cycle, even if
  the advice for another cycle would then free them. One whose wait is in doubt only "may" stay
  stuck.
- Stopping process 1, or a container's first process, ends all in its container. So nobody who's as
  deep in containers as it is gets named as freed.
- The warning of a hangup names everyone alive in the session who doesn't ignore SIGHUP, held up or
  not, and in the job or not. Catching or blocking it isn't enough.

### Layout
- A list of more than six names is cut to five and a count, and a command to 120 columns. Every `kill`
  command is whole, and those who take SIGTERM alike share one.

### `--tail`
- A place is one file, pipe or device, whatever names it was opened by. Its entry comes with the first
  process that writes there, and one process's output comes before its errors.
- A descriptor 1 or 2 that isn't open for writing counts as closed. Those of every thread count.
- A process whose descriptors are hidden, or that exits or redirects one just as it's read, is named
  in a last line. The section then doesn't say that the job has no output.
- Rule 3 outranks showing a line. A file isn't opened if anyone whom the look took in may be watching
  for it to be opened or read, by inotify or fanotify. Any such watch counts if the file's folder
  can't be found, and so does one on a whole mount.
- A time in the future isn't given as an age.
- A tab or a NUL in a line counts as a space, as in a command. Spaces at a line's ends are dropped, and
  those inside it are kept.
- A line that reaches back to the start of the last 64 KiB is shown from there, and the entry says so.
