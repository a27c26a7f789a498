# Reviews

## 2027-01-07, of commit 4ec5051
I ran the built program on real jobs, and carried out its advice on the first two bugs below.

- **Jobs:** dash, bash, make, xargs, node, Python's multiprocessing, strace, a 32-bit program, odd
  process names, a 1.8 MB command, and the tool looking at its own pipeline.
- **Sizes:** a pipeline of 1,500 took 1.2 s, a queue of 400 byte locks 2 s, and 300 polling workers
  that inherit each other's pipes 14 s.
- **`--tail`:** logs that are rotated, truncated, linked or being written, odd names and lines, and
  extreme dates. It never showed a line from the wrong file.
- **Not tried:** containers, `hidepid`, network mounts, other processors, and a descriptor that's
  redirected to a pipe just as `--tail` opens it.

### Bugs, worst first
**1. The advice ends the job, but leaves its workers deadlocked and the lock held.**

    sh -c 'seq 2 | flock l xargs -P2 -n1 flock l true' &

- Right: advice after which none of the four named processes is stuck, such as stopping both inner
  flocks. README.md said "no part of the cycle stays stuck", and the report saw all of these waits.
- Seen: "Deadlock", then "Stop xargs", and "In turn, that could free" both inner flocks. After that
  `kill`, the top process exits. The inner flocks stay in the same wait as orphans, and `flock -n l
  true` fails, so the next night's job would hang too. Looking again, as the report says to, only
  gives "there's no process".
- The same happens with `flock l sh -c 'flock l true & flock l true & wait'`, and with a pipe whose
  write end two grandchildren forgot to close.

**2. A plain `kill` is advised for a process that takes SIGTERM by `sigwait`, and it survives.**

    import os, signal, threading
    r, w = os.pipe()
    if os.fork() == 0:
        os.close(r)
        signal.pthread_sigmask(signal.SIG_BLOCK, {signal.SIGTERM})
        threading.Thread(target=signal.sigwait, args=({signal.SIGTERM},)).start()
        os.write(w, bytes(1 << 20))
    os.wait()

- Right: the advice includes `kill -KILL`, as for a process that catches SIGTERM (NOTES.md, rules 6
  and 7). A thread in `sigwait` is the usual way for a threaded program to handle signals.
- Seen: "Possible deadlock", "Stop python3 (7162), with `kill 7162`." with no fallback, and "That
  frees python3 (7161)". Five seconds after that `kill`, both were still in the same waits.

**3. Other waiters on the same file hide a deadlock of byte locks, or get blamed for it.**

    import fcntl, os, struct, time
    def lock(f, byte):
        fcntl.fcntl(f, fcntl.F_OFD_SETLKW, struct.pack('hhqqi4x', fcntl.F_WRLCK, 0, byte, 1, 0))
    for first, second in (0, 1), (1, 0), (5, 5), (6, 5):
        if os.fork() == 0:
            f = open('db', 'a'); lock(f, first); time.sleep(0.2); lock(f, second)
            time.sleep(100); os._exit(0)
    os.wait()

- Right: the first two workers are deadlocked, and alone they get "Deadlock". If /proc can't show who
  asked for which byte, the report should say so (SPEC.md, and NOTES.md's rule 5), and not give
  "No deadlock".
- Seen: exit 0, "No deadlock: the waits lead to" the third worker, who has nothing that those two
  want. It says flatly that the third "can release that lock". The second line names the cycle, but
  "What couldn't be seen" has nothing on it. The last two workers can also be another job's.
- With `(0, 1), (1, 0), (2, 0), (3, 2)`, it names the third worker after "Deadlock:", though that only
  queues behind the cycle. It says to kill that one too, where one kill would do.
- Ordinary `lockf` locks also get "No deadlock", if a member has a second thread that waits for
  another byte of the file behind a sleeper. By rule 8, that's at least a possible deadlock.

**4. "That frees" is said of a process that the advice kills.** A waits for its child B, which reads
a pipe that only A can write to. B's child C has called `prctl(PR_SET_PDEATHSIG, SIGKILL)`, and reads
a pipe that only B can write to.

- Right: no promise that C goes on (rule 6), or else a stated limit, since /proc doesn't show this.
- Seen: "Stop" B, and "That frees" C: "it would reach the end of its input". C died with B.

**5. `--tail` gives a path that doesn't exist for a log that was rotated by a link.**

    sh -c 'echo hi >log; exec >>log; ln log log.0; echo new >new; mv new log; exec sleep 100' &

- Right: `log.0`, or words that say its present name isn't known. The file hasn't been deleted.
- Seen: the entry is for `…/log (deleted)`. Its time and line are right.

### Gaps for the owner to decide
README.md or NOTES.md names or implies each of these, but each could hurt.

A job that would have finished by itself got "Deadlock" and a `kill`. Each of these ended with exit 0
about three seconds later:
- A member's SIGUSR1 handler closes the pipe, and a helper in the same job sends that signal later.
  The report says "Nobody else can end these waits", and gives no caveat.
- A member has an alarm set, and catches SIGVTALRM as well as SIGALRM.
- A child limits its wait for a lock by an uncaught `alarm`, and its parent then carries on.
- The pipe was sent through a socket to a hidden stranger. The report does state its assumption.
- The pipe is held by just one thread of a process outside the job. Here the report gives no hint.

A cycle got "No deadlock" and exit 0, which a script would take for healthy. The second line did name
the cycle:
- The waiting parent writes a heartbeat from a SIGALRM handler. README.md doesn't list this case.
- A member's shared open-file lock looks just like a slow process's.
- A spare child is always running, a lone process waits for itself while another thread sleeps, or a
  select has a pipe open that it doesn't watch.

Others:
- `--tail` ended a job that had an `F_NOTIFY` watch for reads and no SIGIO handler. README.md only
  says that such a watch "would hear the read".
- A deadlock that runs through `timeout`, or through dash's `wait` with a trap on USR1, is "Unclear",
  with no advice. For `timeout` the report says "no cycle was found".
- While another job took and dropped hundreds of locks without pause, a plain `lockf` deadlock was
  "Unclear" in 5 of 60 runs, and only possible in 6.
