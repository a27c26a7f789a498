// Waits in poll, select and epoll, from /proc to the report.
import ./diagnosis { diagnose }
import ./fake_proc {
  FakeProc, dev_null, polling, read_end, reading, sleeping, socket, terminal, write_end,
}
import ./kernel { Proc }
import ./look { next_look, watch }
import ./report { render }

with Proc = FakeProc.new()

fn report_now() -> Text { render(diagnose(watch(:x86_64, 10, 3, 1s))) }

test "a wait with a socket isn't followed, but its cycle is named" {
  Proc.start(10, "parent", 1, reading(0), [read_end(7), write_end(8)])
  Proc.start(11, "curl", 10, polling, [read_end(8), write_end(7), dev_null, socket(0)])
  if each(true, false) { Proc.wait_in_epoll(11, [0, 3]) }
  report = report_now()
  expect report.starts_with(
    "Unclear: some of the job's waits couldn't be followed.\n"
      + "  Some waits go around a cycle, through parent (10) and curl (11)."
  )
  expect report.contains(
    "to write to a pipe (its standard input), or for a socket (its descriptor 3)."
  )
  expect not report.contains("kill")
}

test "an outsider who could end it is shown, but has no say in the verdict" {
  Proc.start(10, "curl", 1, polling, [read_end(7), dev_null, dev_null, socket(0)])
  Proc.start(20, "cat", 1, reading(0), [terminal, write_end(7)])
  var looks = watch(:x86_64, 10, 2, 1s)
  Proc.tasks[10].bytes_moved += 1
  looks.push(next_look(:x86_64, looks[1]))
  report = render(diagnose(looks))
  expect report.starts_with("No deadlock: nothing in the job is waiting in a cycle.")
  expect report.contains("  cat (20, outside the job) is waiting to read")
  expect report.ends_with("20  cat\n")

  Proc.tasks[20].call = sleeping
  expect report_now().starts_with("Unclear:")
}
