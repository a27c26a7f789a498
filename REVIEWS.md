# Reviews
Bugs 2, 4, 5, 7 and 9 are still open. Bugs 1, 3, 6 and 8 have been fixed, and so has the gap about
SIGUSR1. README.md gives the limits that remain of 3 and 6.

## 2027-01-07, of commit 4ec5051
I ran the built program on real jobs, and carried out its advice on the first two bugs below.

- **Jobs:** dash, bash, make, xargs, node, Python's multiprocessing, strace, a 32-bit program, odd
  process names, a 1.8 MB command, and the tool looking at its own pipeline.
- **Sizes:** a pipeline of 1,500 took 1.2 s, a queue of 400 byte locks 2 s, and 300 polling workers
  that inherit each other's pipes 14 s.
- **`--tail`:** logs that are rotated, truncated, linked or being written, odd names and lines, and
  extreme dates. It never showed a line from the wrong file.
- **Not tried:** containers, `hidepid`, network mounts, other processors, and a descriptor that's
  redirected to a pipe just as `--tail` opens it.

### Bugs, worst first
**1. The advice ends the job, but leaves its workers deadlocked and the lock held.**

    sh -c 'seq 2 | flock l xargs -P2 -n1 flock l true' &

- Right: advice after which none of the four named processes is stuck, such as stopping both inner
  flocks. README.md said "no part of the cycle stays stuck", and the report saw all of these waits.
- Seen: "Deadlock", then "Stop xargs", and "In turn, that could free" both inner flocks. After that
  `kill`, the top process exits. The inner flocks stay in the same wait as orphans, and `flock -n l
  true` fails, so the next night's job would hang too. Looking again, as the report says to, only
  gives "there's no process".
- The same happens with `flock l sh -c 'flock l true & flock l true & wait'`, and with a pipe whose
  write end two grandchildren forgot to close.

**2. A plain `kill` is advised for a process that takes SIGTERM by `sigwait`, and it survives.**

    import os, signal, threading
    r, w = os.pipe()
    if os.fork() == 0:
        os.close(r)
        signal.pthread_sigmask(signal.SIG_BLOCK, {signal.SIGTERM})
        threading.Thread(target=signal.sigwait, args=({signal.SIGTERM},)).start()
        os.write(w, bytes(1 << 20))
    os.wait()

- Right: the advice includes `kill -KILL`, as for a process that catches SIGTERM (NOTES.md, rules 6
  and 7). A thread in `sigwait` is the usual way for a threaded program to handle signals.
- Seen: "Possible deadlock", "Stop python3 (7162), with `kill 7162`." with no fallback, and "That
  frees python3 (7161)". Five seconds after that `kill`, both were still in the same waits.

**3. Other waiters on the same file hide a deadlock of byte locks, or get blamed for it.**

    import fcntl, os, struct, time
    def lock(f, byte):
        fcntl.fcntl(f, fcntl.F_OFD_SETLKW, struct.pack('hhqqi4x', fcntl.F_WRLCK, 0, byte, 1, 0))
    for first, second in (0, 1), (1, 0), (5, 5), (6, 5):
        if os.fork() == 0:
            f = open('db', 'a'); lock(f, first); time.sleep(0.2); lock(f, second)
            time.sleep(100); os._exit(0)
    os.wait()

- Right: the first two workers are deadlocked, and alone they get "Deadlock". If /proc can't show who
  asked for which byte, the report should say so (SPEC.md, and NOTES.md's rule 5), and not give
  "No deadlock".
- Seen: exit 0, "No deadlock: the waits lead to" the third worker, who has nothing that those two
  want. It says flatly that the third "can release that lock". The second line names the cycle, but
  "What couldn't be seen" has nothing on it. The last two workers can also be another job's.
- With `(0, 1), (1, 0), (2, 0), (3, 2)`, it names the third worker after "Deadlock:", though that only
  queues behind the cycle. It says to kill that one too, where one kill would do.
- Ordinary `lockf` locks also get "No deadlock", if a member has a second thread that waits for
  another byte of the file behind a sleeper. By rule 8, that's at least a possible deadlock.

**4. "That frees" is said of a process that the advice kills.** A waits for its child B, which reads
a pipe that only A can write to. B's child C has called `prctl(PR_SET_PDEATHSIG, SIGKILL)`, and reads
a pipe that only B can write to.

- Right: no promise that C goes on (rule 6), or else a stated limit, since /proc doesn't show this.
- Seen: "Stop" B, and "That frees" C: "it would reach the end of its input". C died with B.

**5. `--tail` gives a path that doesn't exist for a log that was rotated by a link.**

    sh -c 'echo hi >log; exec >>log; ln log log.0; echo new >new; mv new log; exec sleep 100' &

- Right: `log.0`, or words that say its present name isn't known. The file hasn't been deleted.
- Seen: the entry is for `…/log (deleted)`. Its time and line are right.

### Gaps for the owner to decide
README.md or NOTES.md names or implies each of these, but each could hurt.

A job that would have finished by itself got "Deadlock" and a `kill`. Each of these ended with exit 0
about three seconds later:
- A member's SIGUSR1 handler closes the pipe, and a helper in the same job sends that signal later.
  The report says "Nobody else can end these waits", and gives no caveat.
- A member has an alarm set, and catches SIGVTALRM as well as SIGALRM.
- A child limits its wait for a lock by an uncaught `alarm`, and its parent then carries on.
- The pipe was sent through a socket to a hidden stranger. The report does state its assumption.
- The pipe is held by just one thread of a process outside the job. Here the report gives no hint.

A cycle got "No deadlock" and exit 0, which a script would take for healthy. The second line did name
the cycle:
- The waiting parent writes a heartbeat from a SIGALRM handler. README.md doesn't list this case.
- A member's shared open-file lock looks just like a slow process's.
- A spare child is always running, a lone process waits for itself while another thread sleeps, or a
  select has a pipe open that it doesn't watch.

Others:
- `--tail` ended a job that had an `F_NOTIFY` watch for reads and no SIGIO handler. README.md only
  says that such a watch "would hear the read".
- A deadlock that runs through `timeout`, or through dash's `wait` with a trap on USR1, is "Unclear",
  with no advice. For `timeout` the report says "no cycle was found".
- While another job took and dropped hundreds of locks without pause, a plain `lockf` deadlock was
  "Unclear" in 5 of 60 runs, and only possible in 6.

## 2027-01-07, a second review, of commit 7b170a5
The code is the same as above, so those five bugs are still open. I looked where that review didn't.

- **Jobs:** xz, zstd, tar, sort, git, Perl, Go, Java, cargo, C threads, jobs on a terminal, descriptors
  that are closed during a wait, mapped lock files, and paths that are very long or aren't UTF-8.
- **Drawn jobs:** 1,200 of two to six real processes, with pipes, whole-file locks of all three kinds,
  threads, select and epoll. None made it panic, nobody named after "Deadlock:" moved later, and all
  who got "That frees" left their waits once I'd carried out the advice.
- **Sizes:** 2,000 waiters for one flock took 8 s, 2,000 readers of one pipe 3 s, and a holder of
  20,000 byte locks 3 s. Two slower cases are among the gaps.
- **Still not tried:** containers, `hidepid`, network mounts, other users and other processors.

### Bugs, worst first
**6. When xz is blocked on a full pipe, the report invents a cycle and misses the real one.** xz waits
for room in `poll`. README.md admits that the guess misses such a wait, but not these results. This is
SPEC.md's own story, with xz as the compressor:

    from subprocess import PIPE, Popen
    xz = Popen(['xz', '-0'], stdin=PIPE, stdout=PIPE)
    Popen(['head', '-c', '3M', '/dev/urandom'], stdout=xz.stdin)
    xz.stdin.close(); xz.wait()

- Right: the script and xz are waiting for each other, and xz is the one to stop. Or else "Unclear".
  xz can't be waiting for head to write, since the report itself says that their pipe is full.
- Seen: "Possible deadlock: xz and head are waiting for each other", and "Stop head". After that
  `kill`, the script and xz were still stuck, and looking again gave "Unclear", with no advice.
- With this filter in place of xz, the same false cycle and advice get a flat "Deadlock:", against
  NOTES.md's rule 9. The job is deadlocked, but head isn't in the cycle, and the script isn't named in it.

      import os, select
      os.set_blocking(1, False)
      while data := os.read(0, 4096):
          select.select([], [1], []); os.write(1, data)

- If the feeder is `sh -c 'head -c 160000 /dev/urandom; exec sleep 1000'`, the same deadlock gets exit
  0 and "No deadlock: the waits lead to sleep, and not around a cycle". README.md says that the second
  line then names any cycle, but there's no such line.
- A pipeline that's merely slow gets "Possible deadlock", exit 3, and advice to kill xz:

      sh -c 'head -c 3M /dev/urandom | xz -0 | (sleep 10; cat >out.xz)' &

  Left alone, it finishes. After the `kill`, it exits 0 with `out.xz` cut short. With gzip it gets "No
  deadlock", which is right. `xz -d` gets exit 3 too, and so does a reader that's seen to move data.

**7. A slow job gets "Deadlock" if a descriptor is closed and reused while a thread is reading it.**

    import os, subprocess, threading, time
    step = subprocess.Popen(['sleep', '10'], stdout=subprocess.PIPE, bufsize=0)
    reader = threading.Thread(target=step.stdout.read, args=(1,)); reader.start()
    time.sleep(0.2); step.stdout.close()  # gives up on its output
    next_pipe = os.pipe()
    reader.join()

- Right: anything but "Deadlock" (rules 1 and 2). The thread is still reading sleep's pipe, and the job
  exits 0 by itself after ten seconds.
- Seen: exit 1, "Deadlock: python3 is waiting for itself", "only python3 itself can write to that
  pipe", and a `kill` for it.
- Without `next_pipe`, the report says "python3 is running", though both its threads are asleep.
- That also hides a real cycle. Run `cat` with `stdin=subprocess.PIPE` in place of sleep, and replace
  the last two lines by `step.wait()`. It gets exit 0 and "No deadlock: the waits lead to python3". No
  spare is really running, so by rule 8 it's at least a possible deadlock.

**8. "That frees" is said of workers that the advice kills, if the job leads a terminal's session.**
Unlike bug 4, the job asks for nothing special, and /proc does show the session and its terminal. Run
this by `script -qc 'exec python3 job.py' /dev/null`, and look at python3:

    import os, subprocess
    workers = [subprocess.Popen(['sort', '-o', f'out{i}'], stdin=subprocess.PIPE) for i in (1, 2)]
    for worker in workers: os.write(worker.stdin.fileno(), b'row\n')
    os.wait()

- Right: no promise that the sorts go on (rule 6). The leader's exit sends them SIGHUP.
- Seen: "Stop python3", and for each sort, "That frees" it: "it would reach the end of its input".
  After that `kill`, `out1` and `out2` were empty. With no terminal, the report is the same, and both
  files get their row.

**9. "That frees" is said of a waiter whose lock is also kept by a mapping.** In C, A takes an flock on
`db`, maps the file, forks B, and closes its own descriptor. B keeps its copy, and reads a pipe that
only A can write to. A then opens `db` again, and waits for the flock.

- Right: no promise that stopping B frees A (rule 6), since A's mapping keeps the lock too.
- Seen: "Stop" B, and "That frees" A: "it could take the lock". After that `kill`, A stayed in the same
  wait, and looking again gave "Unclear", with "its holder couldn't be found".

### Gaps for the owner to decide
- A healthy script that logs by a common idiom gets "Possible deadlock", and advice to kill tee, during
  any step whose output goes elsewhere. README.md only warns of a job that "feeds a filter now and
  then": `bash -c 'exec > >(tee log) 2>&1; sleep 100 >out 2>err; echo done'`.
- On a busy machine, a plain deadlock is never confirmed. Beside 1,000 idle processes and three shell
  loops that run `/bin/true`, `flock l flock l true` was only a possible deadlock in all of 20 runs.
- A script with 1,500 threads, each in `subprocess.run(…, capture_output=True)`, took 110 s, and one
  with 500 took 18 s. That's about the rate that README.md gives. Waiters for different bytes of one
  file, by open-file locks, took 4 s for 400, 15 s for 800 and 51 s for 1,200.
- A C thread in `pthread_join` isn't taken to be waiting for its own threads. So a program that joins a
  sleeping worker is "Unclear", and so is one whose worker reads a pipe that only it can write to.
- A background job that was suspended for reading its terminal is told that `kill -CONT` "would resume
  it". It's suspended again at once, and the report doesn't mention the terminal.
- `--tail` counts a line of nothing but escape codes. So a log that ends in `error: disk full`, a newline
  and a colour reset shows only `�[0m`. A progress meter that has cleared its line shows `�[K`.
