import ./fake_proc {
  FakeProc, flocking, joining_thread, lock_file, lock_line, polling, read_end, reading, sleeping,
  socket, write_end,
}
import ./kernel { Proc }
import ./look { first_look }

with Proc = FakeProc.new()

fn story() -> Text { describe(first_look(:x86_64, 10), 10).join(" ") }

test "lists" {
  expect listed(["a"]) == "a"
  expect listed(["a", "b", "c"], "or") == "a, b or c"
  expect listed(List.filled_by(7, n => "{n}")) == "0, 1, 2, 3, 4 and 2 others"
}

test "a pipe's other end may be unseen, one's own or an outsider's" {
  wait = "cat (10) is waiting to read an empty pipe (its standard input)"
  Proc.start(10, "cat", 1, reading(0), [read_end(7)])
  expect story() == "{wait}, but nobody in sight can write to that pipe."
  Proc.tasks[10].files.push(write_end(7))
  Proc.start(20, "agent", 1, sleeping, [write_end(7)])
  expect story()
    == "{wait}, and only cat (10) itself and agent (20, outside the job) can write to that pipe."
}

test "a lock may have no visible holder, one or several" {
  wait = "flock (10) is waiting for a lock on /run/lock"
  Proc.start(10, "flock", 1, flocking(0), [lock_file()])
  expect story() == "{wait}, but its holder couldn't be found."
  Proc.start(11, "a", 10, sleeping, [lock_file(lock_line("FLOCK", "READ", 11))])
  expect story() == "{wait}, and only a (11) can release that lock."
  Proc.start(12, "b", 10, sleeping, [lock_file(lock_line("FLOCK", "READ", 12))])
  expect story() == "{wait}, behind the locks of a (11) and of b (12)."
}

test "an event wait names who can end it, by which descriptors, and whether that's a guess" {
  Proc.start_capture()
  pipes = "for flock (11) to write to a pipe (its descriptor 4 or its descriptor 5)"
  expect story() == "script (10) is waiting for events, with poll or select, probably {pipes}."

  Proc.tasks[10].files += [write_end(9), socket(0)]
  Proc.tasks[10].caught = 0x10000
  Proc.start(20, "logger", 1, sleeping, [read_end(9)])
  Proc.wait_in_epoll(10, [4, 5, 6, 7])
  expect story()
    == "script (10) is waiting for events, with epoll, {pipes}"
      + " or for logger (20, outside the job) to read a pipe (its descriptor 6),"
      + " or for flock (11) to exit, or for a socket (its descriptor 7)."
}

test "an event wait may name nobody, and its long lists are cut" {
  Proc.start(10, "make", 1, polling, List.filled(8, read_end(7)))
  expect story() == "make (10) is waiting for events, with poll or select."
  Proc.start(11, "cc", 10, sleeping, [write_end(7)])
  expect story().ends_with("its descriptor 4, its descriptor 5 or 2 others).")
  for pid in 12..20 {
    Proc.tasks[10].files.push(read_end(pid))
    Proc.start(pid, "cc", 10, sleeping, [write_end(pid)])
  }

  expect story().ends_with("for cc (15) to write to a pipe (its descriptor 11) or 4 others.")
}

test "threads that do the same thing share a sentence" {
  Proc.start(10, "java", 1, joining_thread)
  for id in 11..14 { Proc.start_thread(id, 10, sleeping) }
  expect story() == "java (10) is sleeping on a timer."
  Proc.tasks[13].state = "R"
  expect story()
    == "A thread of java (10) is sleeping on a timer. A thread of java (10) is running."
}

test "a name can't add a line or an escape to the report" {
  Proc.start(10, "a\n\u{1b}[2J", 1, sleeping)
  expect story() == "a\u{fffd}\u{fffd}[2J (10) is sleeping on a timer."
}
