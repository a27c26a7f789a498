// Cycles that a spare thread or child might break, from /proc to the report.
import ./examining { report_after, report_on, take_looks }
import ./fake_proc {
  FakeProc, flocking, joining_thread, lock_file, lock_line, pausing, polling, read_end, reading,
  sleeping, waiting_for, waiting_for_any_child, write_end, writing,
}
import ./kernel { Proc }

with Proc = FakeProc.new()

// A shell waits for any child. One is blocked on a pipe to the shell, and the other is asleep.
fn FakeProc.start_coproc(edit self) {
  @start(10, "bash", 1, waiting_for_any_child, [read_end(7)])
  @start(11, "seq", 10, writing(0), [write_end(7)])
  @start(12, "sleep", 10, sleeping)
}

const export_cycle = "Possible deadlock: export (10) and gzip (11) are waiting for each other.\n"

test "a spare thread makes a deadlock only possible, whether it sleeps, pauses or writes a log" {
  Proc.start_export()
  Proc.start_thread(12, 10, each(sleeping, pausing))
  looks = take_looks(2)
  state = each("S", "R")
  if each(true, false) {
    Proc.tasks[12].switches += 20
    Proc.tasks[10].bytes_moved += 20
    Proc.tasks[12].state = state
  }

  report = report_after(looks)
  expect report.starts_with(export_cycle)
  expect report.contains("""
    Why that isn't certain:
      export (10) has another thread, which might yet end the wait.

    To break it, if it does turn out to be stuck:
      Stop gzip (11), with `kill 11`.
      That frees export (10): it would see its child exit.
    """)
}

test "so does a spare child, which isn't stopped though it's the youngest" {
  Proc.start_coproc()
  if each(true, false) { Proc.tasks[10].caught = 0x10000 }
  report = report_on(10)
  expect report.starts_with("Possible deadlock: bash (10) and seq (11) are waiting for each other.")
  expect report.contains("""
    Why that isn't certain:
      sleep (12) is outside the cycle, and its exit would wake bash (10).

    To break it, if it does turn out to be stuck:
      Stop seq (11), with `kill 11`.
      In turn, that could free bash (10).
    """)
}

test "a spare that's running at every look leaves the cycle named, and no more" {
  if each(true, false) {
    Proc.start_export()
    Proc.start_thread(12, 10, sleeping)
  } else {
    Proc.start_coproc()
  }

  Proc.tasks[12].state = "R"
  lines = report_on(10).lines().map(line => "{line}")
  expect lines[0].starts_with("No deadlock:")
  expect lines[1].contains("go around a cycle, through") and lines[1].contains("(10) and ")
}

test "a filter between two threads is only suspected while it's given nothing" {
  Proc.start(10, "parent", 1, sleeping, [write_end(7), read_end(8)])
  Proc.start_thread(12, 10, reading(1))
  Proc.start(11, "cat", 10, reading(0), [read_end(7), write_end(8)])
  expect report_on(10).starts_with("Possible deadlock: parent (10) and cat (11) are waiting")

  looks = take_looks(2)
  Proc.tasks[11].switches += 1
  expect report_after(looks).starts_with("No deadlock:")
}

test "a cycle that moves data just as the last look ends isn't said to be stuck for good" {
  Proc.start_export()
  looks = take_looks(2)
  Proc.tasks[11].bytes_moved += 1
  report = report_after(looks)
  expect report.starts_with(export_cycle)
  expect report.contains("certain:\n  Not every look ruled out help from outside the cycle.\n\n")
}

test "a lone process with a spare thread is no cycle" {
  Proc.start(10, "loner", 1, reading(0), [read_end(7), write_end(7)])
  Proc.start_thread(12, 10, sleeping)
  expect report_on(10).starts_with("No deadlock:")
}

test "a sleeping child that holds the pipe isn't a spare, but a way out" {
  Proc.start_export()
  Proc.start(12, "reader", 10, sleeping, [read_end(7)])
  expect report_on(10).starts_with("No deadlock:")
}

test "every spare is named, however many there are" {
  Proc.start_coproc()
  for pid in 13..20 { Proc.start(pid, "sleep", 10, sleeping) }
  Proc.start_thread(20, 10, polling)
  Proc.start_thread(21, 11, joining_thread)
  report = report_on(10)
  for pid in 10..=11 { expect report.contains("({pid}) has another thread") }
  for pid in 12..20 { expect report.contains("sleep ({pid}) is outside the cycle") }
}

// A cycle outside the job, one of whose members has the lock.
fn FakeProc.start_holder(edit self) {
  held = lock_file(lock_line("FLOCK", "WRITE", 20))
  @start(20, "holder", 1, waiting_for(21), [held, read_end(7)])
  @start(21, "seq", 20, writing(0), [write_end(7)])
}

test "a cycle with a spare may hold up the job from outside, even if the job wakes to no purpose" {
  Proc.start_holder()
  Proc.start_thread(22, 20, sleeping)
  Proc.start(10, "job", 1, flocking(0), [lock_file()])
  looks = take_looks(2)
  if each(true, false) { Proc.tasks[10].switches += 1 }
  report = report_after(looks)
  expect report.starts_with("Possible deadlock: holder (20, outside the job) and seq (21")
  expect report.contains("In turn, that could free job (10).")
  expect report.contains("can release that lock. So it's held up too.")
}

test "but it doesn't hold up a job whose output that spare is reading" {
  Proc.start_holder()
  Proc.tasks[20].files.push(read_end(8))
  Proc.start_thread(22, 20, sleeping)
  Proc.start(10, "job", 1, writing(0), [write_end(8)])
  looks = take_looks(2)
  Proc.tasks[10].switches += 1
  Proc.tasks[10].bytes_moved += 4096
  expect report_after(looks).starts_with("No deadlock:")
}

test "a job with a spare of its own may be held up by a deadlock" {
  Proc.start_holder()
  Proc.start(10, "job", 1, flocking(0), [lock_file()])
  Proc.start_thread(12, 10, sleeping)
  report = report_on(10)
  expect report.starts_with("Possible deadlock: holder (20, outside the job) and seq (21")
  expect report.contains(
    "might still end.\n  job (10) has another thread, which might yet end the wait.\n"
  )
  expect not report.contains("held up too")
}

test "the advice for a deadlock also breaks a cycle with a spare that runs through it" {
  Proc.start(10, "parent", 1, flocking(0), [lock_file(), write_end(7)])
  Proc.start(11, "a", 10, reading(0), [read_end(7), lock_file(lock_line("FLOCK", "READ", 11))])
  Proc.start(12, "b", 10, reading(0), [read_end(7), lock_file(lock_line("FLOCK", "READ", 12))])
  Proc.start_thread(13, 12, sleeping)
  report = report_on(10)
  expect report.starts_with("Deadlock: parent (10) and a (11) are waiting for each other.")
  expect report.contains("To break it:\n  Stop parent (10), with `kill 10`.\n  That frees a (11)")
  expect not report.contains("Possible deadlock")
}
