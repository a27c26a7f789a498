import ./examining { take_looks }
import ./fake_proc {
  FakeProc, joining_thread, lock_file, lock_line, pausing, posix_locking, read_end, reading,
  sleeping, waiting_for, waiting_for_any_child, write_end, writing,
}
import ./kernel { Proc }
import ./look { first_look }

with Proc = FakeProc.new()

fn found() -> List<Int> { deadlocked(take_looks(3)).keys().sorted() }

test "the spec's export is deadlocked, but only after three looks" {
  Proc.start_export()
  Proc.start_thread(12, 11, joining_thread)
  expect found() == [10, 11]
  expect deadlocked(take_looks(3)[..2]).is_empty()
}

type WayOut = outsider | thread | timer | alarm | named_pipe | hidden_process | stopped

test "it's no deadlock if there's any way out" {
  Proc.start_export()
  match each(WayOut.all) {
    :outsider => Proc.start(20, "reader", 1, sleeping, [read_end(7)])
    :thread => Proc.start_thread(12, 10, pausing)
    :timer => Proc.tasks[10].timers = "ID: 0"
    :alarm => Proc.tasks[10].caught = 0x2000
    :named_pipe => Proc.tasks[11].files[0].path = "/run/fifo"
    :hidden_process => Proc.start_hidden(20, 10)
    :stopped => Proc.tasks[10].state = "T"
  }

  expect found() == []
}

test "it's no deadlock if one look differs from the others" {
  Proc.start_export()
  var looks = take_looks(3)
  match each(0..4) {
    0 => Proc.tasks[11].switches += 1
    1 => Proc.tasks[11].started += 1
    2 => Proc.tasks[11].unseen = :gone
    else => Proc.start(20, "reader", 1, sleeping, [read_end(7)])
  }

  looks[each(0..3)] = first_look(:x86_64, 10)
  expect deadlocked(looks).is_empty()
}

test "reading one's own pipe is a deadlock, unless a signal handler might write to it" {
  Proc.start(10, "loner", 1, reading(0), [read_end(7), write_end(7)])
  expect found() == [10]
  Proc.tasks[10].caught = 0x10000
  expect found() == []
}

test "a slow child is a way out only for a parent that catches SIGCHLD" {
  Proc.start_export()
  Proc.start(12, "query", 10, sleeping)
  expect found() == [10, 11]
  Proc.tasks[10].caught = 0x10000
  expect found() == []
  Proc.tasks[12].state = "Z"
  expect found() == [10, 11]
}

test "SIGUSR1 or SIGUSR2 is a way out for one who catches it, if any of the job could send it" {
  Proc.start_export()
  pid = each(10, 11)
  signal: u64 = each(0x200, 0x800)
  Proc.tasks[pid].caught = signal
  expect found() == [10, 11]
  Proc.start(12, "helper", 10, sleeping)
  expect found() == []
  Proc.tasks[12].state = "Z"
  expect found() == [10, 11]
}

test "threads that only wait for each other aren't deadlocked, even with a SIGCHLD handler" {
  Proc.start_export()
  Proc.tasks[10].call = joining_thread
  Proc.tasks[10].caught = 0x10000
  expect found() == []
}

test "hidden processes can't share a POSIX lock" {
  Proc.start_hidden(20, 10)
  Proc.start(10, "parent", 1, waiting_for(11), [lock_file(lock_line("POSIX", "WRITE", 10))])
  Proc.start(11, "child", 10, posix_locking(0), [lock_file()])
  Proc.lock_lines = ["-> {lock_line("POSIX", "WRITE", 11)}"]
  expect found() == [10, 11]
}

test "a child that /proc leaves out could end a wait for any child, or run a handler" {
  Proc.start(10, "parent", 1, waiting_for(11), [lock_file(lock_line("POSIX", "WRITE", 10))])
  Proc.start(11, "child", 10, posix_locking(0), [lock_file()])
  Proc.lock_lines = ["-> {lock_line("POSIX", "WRITE", 11)}"]
  Proc.start_hidden(20, 10)
  match each(0..3) {
    0 => Proc.hides_details = true
    1 => Proc.tasks.retain((pid, _) => pid is 10 | 11)
    else => Proc.tasks[20].state = "?"  // Its status can't be understood.
  }

  expect found() == [10, 11]
  if each(true, false) {
    Proc.tasks[10].call = waiting_for_any_child
  } else {
    Proc.tasks[10].caught = 0x10000
  }

  expect found() == []
}

test "a pipeline with one slow stage isn't deadlocked, wherever that is" {
  slow = each(11..16)
  Proc.start(10, "sh", 1, waiting_for(each(11..16)))
  for pid in 11..16 {
    call: Text = if pid < slow { writing(1) } else if pid == slow { sleeping } else { reading(0) }
    Proc.start(pid, "stage", 10, call, [read_end(pid), write_end(pid + 1)])
  }

  expect found() == []
}
