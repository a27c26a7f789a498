import ./fake_proc { FakeProc, joining_thread, read_end, sleeping, waiting_for }
import ./kernel { Proc }

with Proc = FakeProc.new()

test "takes in the descendants, and only the outsiders that their waits lead to" {
  Proc.start_export()
  Proc.start(20, "reader", 1, waiting_for(21), [read_end(7)])
  Proc.start(21, "its child", 20, sleeping)
  Proc.start(30, "bystander", 1, sleeping)
  look = first_look(:x86_64, 10)
  expect look.job() == [10, 11]
  expect look.processes.keys().sorted() == [10, 11, 20, 21]
  expect first_look(:x86_64, 99).job().is_empty()
}

test "an orphan stays in the job, and a reused ID doesn't join it" {
  Proc.start_export()
  first = first_look(:x86_64, 10)
  Proc.tasks[11].parent = 1
  Proc.tasks[10].started += 1
  expect next_look(:x86_64, first).job() == [11]
}

test "a process that exits while it's being read is noted" {
  Proc.start_export()
  Proc.tasks[11].unseen = :gone
  look = first_look(:x86_64, 10)
  expect look.job() == [10] and look.vanished.keys() == [11]
}

test "threads that only wait for the others add nothing to the graph" {
  Proc.start_export()
  alone = first_look(:x86_64, 10).wait_graph(:best_case)
  Proc.start_thread(12, 11, joining_thread)
  expect first_look(:x86_64, 10).wait_graph(:best_case) == alone
}

test "watching pauses between looks" {
  Proc.start_export()
  start = Clock.monotonic()
  expect watch(:x86_64, 10, 4, 1m).size == 4
  expect (Clock.monotonic() - start).seconds() == 180
  expect watch(:x86_64, 99, 4, 1m) fails NoSuchProcess { may_be_hidden: false }
}
