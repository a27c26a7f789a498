# Notes

## Open questions
- Should a poll that has no input pipe at all be taken to want room in its standard output, as when
  xz reads a file? It isn't, so that deadlock is "Unclear". Any program that polls its terminal
  would otherwise seem to be waiting for whoever reads its output.

## Rules that must always hold
1. A job that's merely slow is never called deadlocked, whatever it waits in.
2. It's a deadlock only if nobody outside the cycle could break it.
3. It's a deadlock only if the same waits last through several looks.
4. Looking never disturbs my job: no byte is drained, no signal is sent, no event wait is woken,
   and no event is used up. The only exceptions are the two for `--tail` that README.md gives.
5. I'm told what couldn't be seen, and what's unseen never counts as stuck.
6. Stopping what the report suggests frees what it says it frees, whoever wins a lock.
7. Once I've carried out the advice as written, every process that it told me to stop is gone.
8. A cycle that a spare might break is never called a deadlock. One that fits the rule for spares
   below never gets "No deadlock" or "Unclear".
9. A wrong guess at what a process is watching never makes "Deadlock" or "That frees" untrue.
10. A line of output that's shown comes from what the process really has open, and never from
    something else with the same name.
11. `--tail` changes no verdict, advice or exit code, and without it the report has no such section.
12. No guess has a process waiting for more in a pipe that the report shows to be full.
13. The advice breaks the whole cycle, even if every process that it frees just exits.

## Other rules
- A hidden process's files make a cycle a possible deadlock only if it could share the pipe or lock
  by inheritance: it's a holder's parent, is in a holder's session, or may descend from a holder's
  oldest visible ancestor. Init, other daemons and whatever is outside a container are assumed not
  to, and the report says so. That's the limit of rules 1 and 2: if a hidden stranger was sent the
  file through a socket, a slow job can be called deadlocked.
- Files that are seen waiting in anyone's socket cast the same doubt, which names the receiver. Those
  of process 1 only count if it's in a holder's session.
- Where /proc leaves processes out, as with `hidepid`, a member that waits for any child or catches
  SIGCHLD may have a child that isn't seen, so its cycle is only a possible deadlock.
- A process that may have run while its descriptors were read has the lowest 256 read five more
  times, and counts as holding every file that was seen. So one that moves a file between
  descriptors, as a shell does, is only missed if it dodges all six readings. In the job, a
  process's other threads share another 256 between them, with at least 16 each.
- A cycle through the upgrade of an open-file read lock is only a possible deadlock if another lock
  looks just like the upgrader's own, since /proc doesn't show who holds which.
- Where it isn't known which bytes a thread asked for, the advice and the rule for spares allow for
  every request that it may have made. That's also so of one process's threads that wait for POSIX
  locks.
- A cycle through a named pipe is only a possible deadlock, since anyone could open that pipe later.
- A process may time out if it has a POSIX timer, or catches SIGALRM but not SIGVTALRM, and its cycle
  is then only a possible deadlock. One that catches both, as bash does, or doesn't catch SIGALRM,
  is assumed to have no alarm set.
- Dying is no way out of a cycle, whether by an alarm that isn't caught or by `timeout`. Such a cycle
  is still a deadlock.
- A cycle is only a possible deadlock if a member catches SIGCHLD and has a child that isn't stuck,
  or reads its own pipe and has a signal handler that might write to it.
- For SIGUSR1 and SIGUSR2, a process of the job is stuck only if that's beyond doubt, and one that
  has exited sends nothing. Catching every fatal signal counts, as bash does for a trap on EXIT. The
  same doubt applies to anyone else whose staying stuck the verdict rests on.
- A cycle of two or more, in the job or holding it up, is at least a possible deadlock if each member
  has a thread that slept through all the looks in a wait that can't end without a member, and no
  spare was running at every look. A wait for any child counts if one child is a member.
- A spare is a member's other thread, or a child outside the cycle whose exit would end its wait. A
  child counts as running if any of its threads is. Each spare gets a line of its own among the doubts.
- Such a cycle holds up a process that waits for it on the same terms, spares and all, or one that has
  moved no data and has no other way to move. So a job with a spare thread that waits for someone
  else's deadlock of two or more is a possible deadlock.
- A parent that also waits for a spare child only "could" be freed, as it may go on to wait for that.
- A wait for a process group counts as a wait for any child.
- Threads that only wait for each other, as on a mutex, are unclear, and not deadlocked.
- A deadlock is reported even if the rest of the job is still working, or a doubtful cycle runs
  through it. Only the certain part is called a deadlock, and the advice breaks both.
- A process outside the job is shown only if the job's waits lead to it, and a deadlock among such
  processes only if it holds up the job. If the job's own wait for them might end, by a timer or
  someone unseen, it's only a possible deadlock, and the report says whose wait that is, and why.
- A process stays in the job if its parent exits during the looks.
- The suggestion prefers fewer processes, then the job's own, and then the youngest. It assumes that
  a parent that waits for any child will go on to wait for the rest.
- Every choice is tried if at most 12 members would be left stuck once those who have to be stopped
  had gone. Beyond that, the advice may stop more than the fewest.
- A member has to be stopped if any of its threads waits for a lock or a pipe end that it holds
  itself, and that only members hold. Otherwise it's freed as soon as one of its waits for the cycle
  ends.
- Shared locks that look alike can't be told from one that was inherited, so all their holders have
  to be stopped or freed.
- A piece of advice names those whom it would leave stuck if their waits lead to its cycle, even if
  the advice for another cycle would then free them. One whose wait is in doubt only "may" stay
  stuck.
- A process blocks SIGTERM only if all its live threads do, and then gets `kill -KILL` even if it has
  a handler. A container's first process counts as ignoring SIGTERM unless it catches it.
- A traced process gets `kill` and then `kill -KILL`, since its tracer may hold back the signal. Its
  parent only "could" be freed, since the tracer has to collect the exit first.
- A waiter only "could" be freed, and its lock only "could" be released, if someone unseen may share
  its pipe or lock, or have another lock in its way.
- Process 1 gets no command, since none would end it. The advice is to stop its container or machine.
- Stopping process 1, or a container's first process, ends all in its container. So nobody who's as
  deep in containers as it is gets named as freed.
- The warning of a hangup names everyone alive in the session who doesn't ignore SIGHUP, held up or
  not, and in the job or not. Catching or blocking it isn't enough.
- Only different processes compete for a lock. If two threads of one do, that process is freed.
- Where /proc can't tell whether waiters would compete, they're said to take turns. That's so when it
  doesn't show who made which open-file request, or when flock waiters may share one open file.
- A list of more than six names is cut to five and a count, and a command to 120 columns. Every `kill`
  command is whole, and those who take SIGTERM alike share one.

## Other rules for event waits
An event wait is one in poll, select or epoll. README.md says who can end one, and what the doubts are.
- An outsider's is followed if the job's waits lead to it, even if the job has none of its own.
- It counts in the rule for spares only if all who can end it are members. None of them is a spare.
- The waiter itself is never among those who can end it, even if it holds both ends of a pipe.
- A pipe is known to be full if a writer is blocked on it, waits for room in it with a
  level-triggered epoll, or is guessed to be waiting for room in it. That writer needn't be in the
  job.
- A wait for room isn't guessed if the process may be waiting for a child or a socket. Nor is it if
  a reader is blocked on that pipe, since that would make a false cycle, against rule 9.
- A poll or select of no descriptors watches no pipe or socket, even if it has no time limit.
- A one-shot registration that has fired isn't watched. One whose descriptor has been closed still is.
- A pipe with nobody in sight at its other end counts as having an unseen holder if anyone's files
  are hidden, in a container, or if a level-triggered epoll watches it. Otherwise it's closed, and
  is no doubt. A hidden process 1 only counts if it's a holder's parent.
- Someone at the other end of a pipe is free unless it would be stuck for good along with the cycle,
  as `tee` is in `job | tee log`. An outsider isn't shown just for holding such a pipe.
- A folder, a file of /proc or /sys, and a file on a network or FUSE mount aren't ordinary files on
  disk, so each is a doubt for poll and select. A file on tmpfs is ordinary.
- Another process whose epoll has just the same registrations may share that epoll. If it's free,
  that's a doubt, and either way the waiter only "could" be freed.
- An outsider that's shown only for a wait with a socket doesn't make the verdict "Unclear", unless
  it's hidden.
- The advice takes an event waiter to go on waiting until each of those who can end its wait has been
  stopped or let go. It gets "That frees" only if all of them are stopped, and that closes a pipe that
  its epoll watches and that it has open. Otherwise it only "could" be freed.
- If it holds the other end of every pipe that it waits for, and no child's exit would wake it, no
  other process's exit can free it. So if it's a member, it has to be stopped.

## Other rules for `--tail`
- A place is one file, pipe or device, whatever names it was opened by. Its entry comes with the first
  process that writes there, and one process's output comes before its errors.
- A descriptor 1 or 2 that isn't open for writing counts as closed. Those of every thread count.
- A process whose descriptors are hidden, or that exits or redirects one just as it's read, is named
  in a last line. The section then doesn't say that the job has no output.
- Rule 4 outranks showing a line. A file isn't opened if the job has a lease on it, or if anyone whom
  the look took in may be watching for it to be opened or read, by inotify or fanotify. Any such watch
  counts if the file's folder can't be found, and so does one on a whole mount.
- A time in the future isn't given as an age.
- A tab or a NUL in a line counts as a space, as in a command. Spaces at a line's ends are dropped, and
  those inside it are kept.
- A line that reaches back to the start of the last 64 KiB is shown from there, and the entry says so.
