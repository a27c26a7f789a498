// Waiters whose requests /proc doesn't tell apart, from /proc to the report.
import ./examining { report_on }
import ./fake_proc {
  FakeProc, lock_file, lock_line, ofd_locking, read_end, reading, sleeping, waiting_for_any_child,
  write_end,
}
import ./kernel { Proc }

with Proc = FakeProc.new()

// Process 10 waits for any of its workers, from 11 on. Each holds a byte, and may want a range.
fn FakeProc.start_workers(edit self, workers: [(Int, Str?)]) {
  @start(10, "script", 1, waiting_for_any_child)
  for at, (byte, wanted) in workers {
    held = lock_line("OFDLCK", "WRITE", -1, "{byte} {byte}")
    @start(11 + at, "w", 10, if wanted is none { sleeping } else { ofd_locking(0) }, [
      lock_file(held),
    ])
    @lock_lines.push(held)
    if wanted is some(range) {
      @lock_lines.push("-> {lock_line("OFDLCK", "WRITE", -1, range)}")
    }
  }
}

test "a waiter behind a sleeper makes a deadlock only possible, and doesn't hide it" {
  Proc.start_workers([(0, "1 1"), (1, "0 0"), (5, none), (6, "5 5")])
  expect report_on(10).cut_text("Commands:").0 == """
    Possible deadlock: w (11) and w (12) may be waiting for each other.
      w (11) is waiting for a lock on /run/lock, and may be waiting for w (12) or w (13) to release it.
      w (12) is waiting for a lock on /run/lock, and may be waiting for w (11) or w (13) to release it.

    Why that isn't certain:
      It couldn't be seen who asked for which bytes of /run/lock, so w (11) or w (12) may be waiting for someone else.

    To break it, if it does turn out to be stuck:
      Stop w (12), with `kill 12`.
      In turn, that could free script (10), w (11) and w (14).
      What's stopped won't finish its work, so check the job's output.
      Look again afterwards, since a freed process can get stuck anew.

    The other processes:
      script (10) is waiting for w (11), w (12), w (13) or w (14) to exit.
      w (13) is sleeping on a timer.
      w (14) is waiting for a lock on /run/lock, and may be waiting for w (11), w (12) or w (13) to release it.

    What couldn't be seen:
      It isn't known who asked for which bytes of /run/lock, and so who is in the way of w (11), w (12) or w (14).


    """
}

test "it's a deadlock if it's one whoever asked for what, and the advice breaks it either way" {
  Proc.start_workers([(0, "1 1"), (1, "0 0"), (2, "0 0"), (3, "2 2")])
  report = report_on(10)
  expect report.starts_with("Deadlock: w (11), w (12) and w (13) are waiting for each other.")
  expect report.contains("`kill 12 13`") and report.contains("which bytes of /run/lock")
}

test "a request that's the only one that a waiter can have made is nobody else's" {
  Proc.start_workers([(0, "1 5"), (1, "0 0"), (5, none)])
  report = report_on(10)
  expect report.starts_with("Deadlock: w (11) and w (12) are waiting for each other.")
  expect not report.contains("may be") and not report.contains("which bytes")
}

test "there's no doubt where every request has the same holder in its way" {
  Proc.start_workers([(0, none), (1, "0 0"), (2, "0 0")])
  Proc.lock_lines[2] = Proc.lock_lines[2].replace("WRITE", "READ")
  report = report_on(10)
  expect report.starts_with("No deadlock:") and not report.contains("which bytes")
}

test "the waits only may lead to a sleeper who may be in someone else's way" {
  Proc.start_workers([(0, none), (1, none), (2, "0 0"), (3, "1 1")])
  expect report_on(13).starts_with(
    "No deadlock: the waits may lead to w (11, outside the job) and w (12, outside the job)"
  )
}

test "a lone process may be waiting for its own other open file" {
  Proc.start_workers([(0, "0 0"), (5, none), (6, "5 5")])
  Proc.tasks[11].files.insert(0, lock_file())
  expect report_on(11).starts_with("Possible deadlock: w (11) may be waiting for itself.")
}

test "a job may be waiting for someone else's deadlock" {
  Proc.start_workers([(0, none), (5, none), (6, "0 0"), (7, "5 5")])
  Proc.tasks[11].files += [read_end(7), write_end(7)]
  Proc.tasks[11].call = reading(1)
  report = report_on(13)
  expect report.starts_with("Possible deadlock: w (11, outside the job) is waiting for itself.")
  expect report.contains("might still end.\n  It couldn't be seen who asked for which bytes of")
}
