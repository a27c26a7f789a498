// Waiters whose requests /proc doesn't tell apart, from /proc to the report.
import ./diagnosis { diagnose }
import ./fake_proc { FakeProc, lock_file, lock_line, ofd_locking, sleeping, waiting_for_any_child }
import ./kernel { Proc }
import ./look { watch }
import ./report { render }

with Proc = FakeProc.new()

fn report_on(top: Int) -> Text { render(diagnose(watch(:x86_64, top, 3, 1s))) }

// Process 10 waits for any of its workers, from 11 on. Each holds a byte, and may want a range.
fn FakeProc.start_workers(edit self, workers: [(Int, Str?)]) {
  @start(10, "script", 1, waiting_for_any_child)
  for at, (byte, wanted) in workers {
    held = lock_line("OFDLCK", "WRITE", -1, "{byte} {byte}")
    @start(11 + at, "w", 10, if wanted is none { sleeping } else { ofd_locking(0) }, [
      lock_file(held),
    ])
    @lock_lines.push(held)
    if wanted is some(range) {
      @lock_lines.push("-> {lock_line("OFDLCK", "WRITE", -1, range)}")
    }
  }
}

test "a waiter behind a sleeper makes a deadlock only possible, and doesn't hide it" {
  Proc.start_workers([(0, "1 1"), (1, "0 0"), (5, none), (6, "5 5")])
  expect report_on(10).cut_text("Commands:").0 == """
    Possible deadlock: w (11) and w (12) may be waiting for each other.
      w (11) is waiting for a lock on /run/lock, and may be waiting for w (12) or w (13) to release it.
      w (12) is waiting for a lock on /run/lock, and may be waiting for w (11) or w (13) to release it.

    Why that isn't certain:
      It couldn't be seen who asked for which bytes of /run/lock, so w (11) or w (12) may be waiting for someone who can move.

    To break it, if it does turn out to be stuck:
      Stop w (12), with `kill 12`.
      In turn, that could free script (10), w (11) and w (14).
      What's stopped won't finish its work, so check the job's output.
      Look again afterwards, since a freed process can get stuck anew.

    The other processes:
      script (10) is waiting for w (11), w (12), w (13) or w (14) to exit.
      w (13) is sleeping on a timer.
      w (14) is waiting for a lock on /run/lock, and may be waiting for w (11), w (12) or w (13) to release it.

    What couldn't be seen:
      It isn't known who asked for which bytes of /run/lock, and so who is in the way of w (11), w (12) or w (14).


    """
}
