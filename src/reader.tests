import ./fake_proc {
  FakeFile, FakeProc, flocking, lock_file, lock_line, ofd_locking, posix_locking, read_end, reading,
  sleeping, waiting_for, waiting_for_any_child, write_end,
}
import ./kernel { Proc }
import ./wait_graph { Need }

with Proc = FakeProc.new()

fn main_thread(pid: Int) -> Thread { read_thread(census.take_census(), :x86_64, pid, pid) }

fn helpers(pid: Int) -> List<List<Int>> {
  main_thread(pid).wait.possible_needs().map(need => need.helpers)
}

test "a pipe's waiter needs anyone with the other end of that very pipe" {
  Proc.start_export()
  Proc.start(20, "stranger", 1, sleeping, [read_end(7), read_end(7)])
  Proc.start(21, "writer", 1, sleeping, [write_end(7)])
  Proc.start(22, "other disk", 1, sleeping, [FakeFile { inode: 7, mount: 5, device: 5 }])
  Proc.start(23, "bind mount", 1, sleeping, [FakeFile { inode: 7, mount: 6 }])
  expect helpers(11) == [[10, 20, 23]]
}

test "a thread's own descriptor is told from another thread's with the same number" {
  Proc.start(10, "waiter", 1, sleeping, [lock_file(lock_line("FLOCK", "WRITE", 10))])
  Proc.start_thread(12, 10, flocking(0))
  Proc.tasks[12].files = [lock_file()]
  expect read_thread(census.take_census([10]), :x86_64, 10, 12).wait
    == :known([Need { helpers: [10] }])

  // Now it has a pipe there, by way of a bind mount.
  Proc.tasks[12].files = [FakeFile { inode: 7, mount: 6 }]
  Proc.start(11, "reader", 10, reading(0), [read_end(7)])
  expect read_thread(census.take_census([10]), :x86_64, 11, 11).wait
    == :known([Need { helpers: [10] }])
}

test "a read of something else isn't taken for a pipe" {
  Proc.start(10, "client", 1, reading(0), [FakeFile { inode: 7, kind: :regular }])
  expect main_thread(10).activity == :on_other_file(0, :reading)
  expect helpers(10).is_empty()
}

test "a parent waits for one child, or for any child or tracee" {
  Proc.start_export()
  Proc.start(12, "sibling", 10, sleeping)
  Proc.start(13, "traced", 12, sleeping)
  Proc.tasks[13].tracer = 10
  expect helpers(10) == [[11]]
  Proc.tasks[10].call = waiting_for_any_child
  expect helpers(10) == [[11, 12, 13]]
}

test "a parent in a container names its child by the ID there" {
  Proc.start(10, "parent", 1, waiting_for(11))
  for pid in 11..=12 { Proc.start(pid, "child", 10, sleeping) }
  for pid in 10..=12 { Proc.tasks[pid].inner_pids = "{pid - 1}" }
  expect helpers(10) == [[12]]
}

test "every shared lock has to go, and anyone who inherited one could release it" {
  Proc.start(10, "waiter", 1, flocking(0), [lock_file()])
  for (pid, taker) in [(11, 77), (12, 77), (13, 13)] {
    Proc.start(pid, "holder", 1, sleeping, [lock_file(lock_line("FLOCK", "READ", taker))])
  }

  Proc.start(14, "other kind", 1, sleeping, [lock_file(lock_line("POSIX", "WRITE", 14))])
  expect helpers(10) == [[11, 12], [13]]
}

test "a lock's holder may be hidden, or not found at all" {
  Proc.start(10, "waiter", 1, flocking(0), [lock_file()])
  Proc.start(11, "taker", 1, sleeping)
  Proc.lock_lines = [lock_line("FLOCK", "WRITE", 11)]
  expect helpers(10) == [[]]
  Proc.tasks[11].unseen = :hidden
  expect helpers(10) == [[11]]
  expect main_thread(11).activity == :hidden
}

test "a hidden process's lock on another disk isn't in the way" {
  Proc.start(10, "waiter", 1, flocking(0), [lock_file()])
  Proc.start(11, "holder", 1, sleeping, [lock_file(lock_line("FLOCK", "READ", 11))])
  Proc.start_hidden(12, 1)
  Proc.lock_lines = [lock_line("FLOCK", "READ", 12)]
  expect helpers(10) == [[11], [12]]
  Proc.lock_lines[0] = Proc.lock_lines[0].replace("fe:00", "fe:01")
  expect helpers(10) == [[11]]
}

test "a range is blocked only by other owners' locks on those bytes" {
  Proc.start(10, "waiter", 1, posix_locking(0), [lock_file(lock_line("POSIX", "READ", 10, "0 4"))])
  Proc.start(11, "holder", 1, sleeping, [lock_file(lock_line("POSIX", "READ", 11, "4 5"))])
  Proc.start(12, "elsewhere", 1, sleeping, [lock_file(lock_line("POSIX", "WRITE", 12, "6 9"))])
  Proc.lock_lines = ["-> {lock_line("POSIX", "WRITE", 10, "0 4")}"]
  expect helpers(10) == [[11]]
}

test "requests that name no process are told apart by whose locks block them" {
  copies = each(1, 2)
  for pid in 10..=11 {
    lock = lock_line("OFDLCK", "WRITE", -1, "{pid} {pid}")
    Proc.start(pid, "worker", 1, ofd_locking(0), List.filled(copies, lock_file(lock)))
    Proc.lock_lines += [lock, "-> {lock}"]
  }

  expect helpers(10) == [[11]] and helpers(11) == [[10]]

  // Now either of two requests could be 10's.
  third = lock_line("OFDLCK", "WRITE", -1, "12 12")
  Proc.start(12, "worker", 1, sleeping, [lock_file(third)])
  Proc.lock_lines += [third, "-> {third}"]
  expect main_thread(10).wait is :ambiguous(_, by_request)
    and by_request == [[Need { helpers: [11, 12] }]]
  expect helpers(10) == [[11], [12]]
}

test "an upgrade waits for another open file's identical read lock" {
  lock = lock_line("OFDLCK", "READ", -1)
  Proc.start(10, "upgrader", 1, ofd_locking(0), [lock_file(lock)])
  Proc.start(11, "reader", 1, sleeping, [lock_file(lock)])
  Proc.lock_lines = [lock, lock, "-> {lock_line("OFDLCK", "WRITE", -1)}"]
  expect helpers(10) == [[11]]
}
