import ./diagnosis { diagnose }
import ./fake_proc { FakeProc, polling, sleeping, waiting_for }
import ./kernel { Proc }
import ./look { next_look, watch }

with Proc = FakeProc.new()

fn report_on(top: Int) -> Text { render(diagnose(watch(:x86_64, top, 3, 1s))) }

fn two_looks() -> List<Look> { watch(:x86_64, 10, 2, 1s) }

fn report_after(take looks: List<Look>) -> Text {
  looks.push(next_look(:x86_64, looks[1]))
  render(diagnose(looks))
}

test "the spec's story" {
  Proc.start_export()
  Proc.start(9, "cron", 1, waiting_for(10))
  Proc.tasks[10].parent = 9
  expect report_on(9) == """
    Deadlock: export (10) and gzip (11) are waiting for each other.
      export (10) is waiting for gzip (11) to exit.
      gzip (11) is blocked writing to a full pipe (its standard input), and only export (10) can read that pipe.
      Nobody else can end these waits, and they lasted through all 3 looks.

    To break it:
      Stop gzip (11), with `kill 11`.
      That frees export (10): it would see its child exit.
      In turn, that could free cron (9).
      What's stopped won't finish its work, so check the job's output.

    The other processes:
      cron (9) is waiting for export (10) to exit. So it's held up too.

    Commands:
            9  cron
           10  export
           11  gzip

    """
}

test "with a hidden process in the job, the same story is only possible" {
  Proc.start_export()
  Proc.start_hidden(20, 10)
  report = report_on(10)
  expect report.starts_with("Possible deadlock: export (10) and gzip (11)")
  expect report.contains("A process that couldn't be seen might hold the same pipe or lock.")
  expect report.contains("The open files of 1 process couldn't be read.")
  expect report.contains("`kill 11`")
}

test "a deadlock says what it assumes of unrelated hidden processes" {
  Proc.start_export()
  Proc.tasks[1].unseen = :hidden
  report = report_on(10)
  expect report.starts_with("Deadlock:") and report.contains("The verdict assumes")
}

test "a slow job's report says where the waits lead, and suggests stopping nobody" {
  Proc.start_export()
  Proc.tasks[10].call = sleeping
  looks = two_looks()
  Proc.tasks[10].bytes_moved += 4096
  report = report_after(looks)
  expect report.starts_with("No deadlock: the waits lead to export (10), and not around a cycle.")
  expect report.contains("is sleeping on a timer. It read or wrote 4,096 bytes between the looks.")
  expect not report.contains("kill")
}

test "says whose wait couldn't be followed, and that a container hides the rest" {
  Proc.start_export()
  Proc.tasks[10].call = polling
  Proc.tasks.swap_remove(2)
  report = report_on(10)
  expect report.starts_with("Unclear:") and report.contains("who could wake export (10).")
  expect report.contains("This seems to be a container")
}

test "says who vanished" {
  Proc.start_export()
  looks = two_looks()
  Proc.tasks.retain((pid, _) => pid < 10)
  expect report_after(looks) == """
    No deadlock: the job ended while it was being watched.

    What couldn't be seen:
      export (10) and gzip (11) exited while being watched.

    """
}
