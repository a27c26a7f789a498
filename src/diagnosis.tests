import ./examining { diagnosis_of, take_looks, with_another_look }
import ./fake_proc {
  FakeProc, lock_file, lock_line, ofd_locking, pausing, read_end, reading, sleeping, write_end,
  writing,
}
import ./kernel { Proc }

with Proc = FakeProc.new()

test "each verdict" {
  Proc.start_export()
  expect diagnosis_of(10).verdict() == :deadlock
  Proc.tasks[10].timers = "ID: 0"
  expect diagnosis_of(10).verdict() == :possible_deadlock
  Proc.tasks[10].call = pausing
  expect diagnosis_of(10).verdict() == :unclear
  Proc.tasks[10].call = sleeping
  expect diagnosis_of(10).verdict() == :no_deadlock
}

test "a hidden process or an unseen reader is a dead end, and isn't stuck" {
  Proc.start_export()
  Proc.tasks[10].unseen = :hidden
  expect diagnosis_of(10).dead_ends() == [10, 11]
  expect diagnosis_of(10).stuck.is_empty()
}

test "an upgrade that waits for an unseen reader isn't waiting for its own copy of the file" {
  lock = lock_line("OFDLCK", "READ", -1)
  Proc.start(10, "upgrader", 1, ofd_locking(0), [lock_file(lock), lock_file(lock)])
  Proc.start_hidden(3, 1)
  Proc.tasks[3].started = 3
  Proc.tasks[1].unseen = :hidden
  Proc.lock_lines = [lock, lock, "-> {lock_line("OFDLCK", "WRITE", -1)}"]
  expect diagnosis_of(10).verdict() != :deadlock
}

test "and it only may be waiting for whoever blocks a stranger's request" {
  shared_lock = lock_line("OFDLCK", "READ", -1, "5 5")
  other_byte = lock_line("OFDLCK", "WRITE", -1, "0 0")
  Proc.start(10, "upgrader", 1, ofd_locking(0), [lock_file(shared_lock), read_end(7)])
  Proc.start(11, "child", 10, writing(0), [write_end(7), lock_file(other_byte)])
  Proc.start_hidden(3, 1)
  Proc.tasks[3].started = 3
  Proc.tasks[1].unseen = :hidden
  Proc.lock_lines = [shared_lock, shared_lock, other_byte, "-> {other_byte}"]
  Proc.lock_lines.push("-> {lock_line("OFDLCK", "WRITE", -1, "5 5")}")
  expect diagnosis_of(10).verdict() == :possible_deadlock and diagnosis_of(10).dead_ends() == [10]
}

test "busy processes that are caught waiting for each other aren't suspected" {
  Proc.start(10, "ping", 1, reading(0), [read_end(7), write_end(8)])
  Proc.start(11, "pong", 10, reading(0), [read_end(8), write_end(7)])
  looks = take_looks(2)
  Proc.tasks[11].switches += 1
  Proc.tasks[11].bytes_moved += 2
  expect diagnose(with_another_look(looks)).verdict() == :no_deadlock
}

test "a deadlock elsewhere counts only if it holds up the job" {
  Proc.start_export()
  Proc.tasks[10].files.push(read_end(8))
  Proc.start(20, "job", 1, writing(0), [write_end(8)])
  expect diagnosis_of(20).cycles == [Set.of([10, 11])]
  Proc.start(30, "other reader", 1, sleeping, [read_end(8)])
  expect diagnosis_of(20).verdict() == :no_deadlock
}

test "a process that exits between looks is remembered" {
  Proc.start_export()
  looks = take_looks(2)
  Proc.tasks.swap_remove(11)
  diagnosis = diagnose(with_another_look(looks))
  expect diagnosis.cycles.is_empty() and diagnosis.vanished().values() == ["gzip"]
}
