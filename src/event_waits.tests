// Waits in poll, select and epoll, from /proc to the report.
import ./examining { doubts_on, report_after, report_on, take_looks }
import ./fake_proc {
  FakeProc, dev_null, edge_triggered, epolling, flocking, input, lock_file, output, polling,
  read_end, reading, sleeping, socket, terminal, waiting_for, write_end, writing,
}
import ./kernel { Proc }

with Proc = FakeProc.new()

test "a wait with a socket isn't followed, but its cycle is named" {
  Proc.start(10, "parent", 1, reading(0), [read_end(7), write_end(8)])
  Proc.start(11, "curl", 10, polling, [read_end(8), write_end(7), dev_null, socket(0)])
  if each(true, false) { Proc.wait_in_epoll(11, [0, 3]) }
  report = report_on(10)
  expect report.starts_with(
    "Unclear: some of the job's waits couldn't be followed.\n"
      + "  Some waits go around a cycle, through parent (10) and curl (11)."
  )
  expect report.contains(
    "to write to a pipe (its standard input), or for a socket (its descriptor 3)."
  )
  expect not report.contains("kill")
}

test "an outsider who could end it is shown, but has no say in the verdict" {
  Proc.start(10, "curl", 1, polling, [read_end(7), dev_null, dev_null, socket(0)])
  Proc.start(20, "cat", 1, reading(0), [terminal, write_end(7)])
  looks = take_looks(2)
  Proc.tasks[10].bytes_moved += 1
  report = report_after(looks)
  expect report.starts_with("No deadlock: nothing in the job is waiting in a cycle.")
  expect report.contains("  cat (20, outside the job) is waiting to read")
  expect report.ends_with("20  cat\n")

  Proc.tasks[20].call = sleeping
  expect report_on(10).starts_with("Unclear:")
}

const cycle = "script (10) and flock (11) are waiting for each other.\n"

fn doubts_about_the_cycle() -> List<Text> {
  expect report_on(10).starts_with("Possible deadlock: {cycle}")
  doubts_on(10)
}

test "a script that polls a child who wants its lock is deadlocked" {
  Proc.start_capture()
  expect report_on(10) == """
    Deadlock: script (10) and flock (11) are waiting for each other.
      script (10) is waiting for events, with poll or select, probably for flock (11) to write to a pipe (its descriptor 4 or its descriptor 5).
      flock (11) is waiting for a lock on /run/lock, and only script (10) can release that lock.
      Nobody else can end these waits, and they lasted through all 3 looks.

    To break it:
      Stop flock (11), with `kill 11`.
      In turn, that could free script (10).
      What's stopped won't finish its work, so check the job's output.
      Look again afterwards, since a freed process can get stuck anew.

    Commands:
           10  script
           11  flock

    """
}

test "a time limit is a doubt" {
  Proc.start_capture()
  Proc.wait_in_epoll(10, [4, 5])
  Proc.tasks[10].call = epolling(6, limit: "0x186a0")
  expect doubts_about_the_cycle() == ["script (10) has a time limit on its wait for events."]
}

test "so is a sleeping thread" {
  Proc.start_capture()
  Proc.start_thread(12, 10, sleeping)
  expect doubts_about_the_cycle()
    == ["script (10) has another thread, which might yet end the wait."]
}

test "any other descriptor is a doubt for poll, and for epoll only if it's registered" {
  (file, what) = each(
    (terminal, "something that can't be followed, such as a terminal or a socket"),
    (socket(0), "something that can't be followed, such as a terminal or a socket"),
    (write_end(9), "a pipe with someone at its other end who might still move"),
  )

  Proc.start_capture()
  Proc.tasks[10].files[1] = file
  Proc.start(20, "outsider", 1, sleeping, [read_end(9)])
  expect doubts_about_the_cycle() == ["script (10) could be woken by its standard output: {what}."]
  expect not report_on(10).contains("outsider")
  Proc.wait_in_epoll(10, [4, 5])
  expect report_on(10).starts_with("Deadlock: {cycle}")
  Proc.wait_in_epoll(10, [1, 4, 5])
  expect not report_on(10).starts_with("Deadlock:")
}

test "the standard input that the guess left out is a doubt, unless it's from a member" {
  Proc.start_capture()
  Proc.tasks[10].files[0] = read_end(9)
  Proc.tasks[11].files.push(write_end(9))
  expect report_on(10).starts_with("Deadlock:")
  Proc.start(20, "feeder", 1, sleeping, [write_end(9)])
  expect doubts_about_the_cycle() is [doubt]
    and doubt.contains("its standard input: a pipe with someone")
}

test "a named pipe is a doubt, and so is its own if it catches signals" {
  Proc.start_capture()
  Proc.tasks[10].files += [read_end(9), write_end(9)]
  expect report_on(10).starts_with("Deadlock:")
  Proc.tasks[10].caught = 0x200
  Proc.tasks[10].files[5].path = "/run/fifo"
  if each(true, false) { Proc.wait_in_epoll(10, [4, 5, 6, 7]) }
  expect doubts_about_the_cycle() == [
    "script (10) could be woken by its descriptor 5: a named pipe, which any other process could still open.",
    "script (10) catches signals, and a handler might write to its own pipe (its descriptor 6 or its descriptor 7).",
  ]
}

type Blindness = stranger | parent_init | container | level_triggered

test "a pipe with nobody at its other end is closed, unless someone might be out of sight" {
  Proc.start_capture()
  Proc.tasks[10].files[0] = read_end(9)
  Proc.tasks[10].parent = 5
  Proc.start(5, "sh", 1, waiting_for(10))
  Proc.tasks[1].unseen = :hidden
  expect report_on(10).starts_with("Deadlock:")
  match each(Blindness.all) {
    :stranger => {
      Proc.start_hidden(3, 1)
      Proc.tasks[3].started = 3
    }
    :parent_init => Proc.tasks[10].parent = 1
    :container => _ = Proc.tasks.swap_remove(2)
    :level_triggered => {
      Proc.wait_in_epoll(10, [0, 4], input | edge_triggered)
      expect report_on(10).starts_with("Deadlock:")
      Proc.wait_in_epoll(10, [0, 4])
    }
  }

  expect doubts_about_the_cycle() == [
    "Someone might hold the same pipe or lock where it couldn't be seen.",
    "script (10) could be woken by its standard input: a pipe whose other end may be out of sight.",
  ]
}

test "a slow child is no deadlock, and a leftover daemon is named" {
  Proc.start(10, "script", 1, polling, [dev_null, read_end(7)])
  (parent, name) = each((10, "sleep (11)"), (1, "sleep (11, outside the job)"))
  Proc.start(11, "sleep", parent, sleeping, [write_end(7)])
  report = report_on(10)
  expect report.starts_with("No deadlock: the waits lead to {name}, and not around a cycle.")
  expect report.ends_with("11  sleep\n")
}

test "a second child that can move is no spare, but a way out" {
  Proc.start_capture()
  Proc.start(12, "sleep", 10, sleeping, [write_end(9)])
  if each(true, false) {
    Proc.tasks[10].files.push(read_end(9))
  } else {
    Proc.tasks[10].caught = 0x10000
  }

  expect report_on(10).starts_with(
    "No deadlock: the waits lead to sleep (12).\n"
      + "  Some waits go around a cycle, through script (10) and flock (11)."
  )
}

test "stopping one of two children would leave it waiting for the other" {
  Proc.start_capture()
  Proc.tasks[10].files.push(read_end(9))
  Proc.start(12, "flock", 10, flocking(1), [write_end(9), lock_file()])
  expect report_on(10).contains("""
    To break it:
      Stop script (10), with `kill 10`.
      The lock on /run/lock would be released, and flock (11) and flock (12) would take turns, in no set order.
    """)
}

test "a wait for room in a pipe is followed in epoll, and isn't guessed for poll" {
  Proc.start_capture()
  Proc.tasks[10].files.truncate(4)
  Proc.tasks[10].files.push(write_end(9))
  Proc.tasks[11].files[0] = read_end(9)
  expect report_on(10).starts_with("Unclear: no cycle was found")
  Proc.wait_in_epoll(10, [4], output)
  expect report_on(10).starts_with("Deadlock: {cycle}")
}

test "nor is a wait on nothing but its own pipe" {
  Proc.start(10, "loner", 1, polling, [read_end(7), write_end(7)])
  if each(true, false) { Proc.wait_in_epoll(10, [0]) }
  expect report_on(10).contains("It isn't known who could wake loner (10).")
}

// Outside the job, the script's output goes through tee to gzip.
fn FakeProc.start_logged_capture(edit self) {
  @start_capture()
  @tasks[10].files[1] = write_end(20)
  @start(20, "tee", 1, reading(0), [read_end(20), write_end(21)])
  @start(21, "gzip", 1, reading(0), [read_end(21)])
}

test "an outsider who only waits for the cycle isn't free, and isn't shown" {
  Proc.start_logged_capture()
  report = report_on(10)
  expect report.starts_with("Deadlock: {cycle}") and not report.contains("tee")
  Proc.tasks[11].timers = "ID: 0"
  expect doubts_about_the_cycle() == ["flock (11) may have set a timer that will end its wait."]
}

test "nor is one that catches SIGCHLD, if its children only wait for the cycle too" {
  Proc.start_logged_capture()
  Proc.tasks[20].caught = 0x10000
  Proc.tasks[21].parent = 20
  expect report_on(10).starts_with("Deadlock: {cycle}")
}

test "but is free if anything else could get it going" {
  Proc.start_logged_capture()
  match each(0..3) {
    0 => Proc.tasks[20].timers = "ID: 0"
    1 => Proc.start_thread(22, 20, sleeping)
    else => Proc.start(22, "other writer", 1, sleeping, [write_end(20)])
  }

  expect doubts_about_the_cycle() is [doubt]
    and doubt.contains("its standard output: a pipe with someone")
}

test "what such an outsider is doing doesn't touch the report on a slow job" {
  Proc.start_logged_capture()
  Proc.tasks[11].call = sleeping
  expected = report_on(10)
  expect expected.starts_with("No deadlock: the waits lead to flock (11), and not")
  Proc.tasks[20].files += [terminal, read_end(30), write_end(30), read_end(31)]
  fd = each(2, 3, 5)
  Proc.tasks[20].call = reading(fd)
  expect report_on(10) == expected
}

const sure = "That frees script (10): it would see the other end of a pipe close."
const unsure = "Stop flock (11), with `kill 11`.\n  In turn, that could free script (10)."

test "an epoll waiter is surely freed if one of its pipes would close" {
  Proc.start_capture()
  Proc.wait_in_epoll(10, [4, 5])
  if each(true, false) { Proc.tasks[10].files.push(write_end(7)) }
  report = report_on(10)
  expect report.starts_with("Deadlock: {cycle}") and not report.contains("probably")
  expect report.contains("Stop flock (11), with `kill 11`.\n  {sure}")
}

test "one that holds the other end of all its pipes has to be stopped" {
  Proc.start_capture()
  Proc.tasks[10].files += [write_end(7), write_end(8)]
  if each(true, false) { Proc.wait_in_epoll(10, [4, 5]) }
  expect report_on(10).contains("Stop script (10), with `kill 10`.\n  That frees flock (11)")
}

type Snag = only_children | borrowed_end | hidden_holder | shared_epoll

test "and otherwise only could be" {
  Proc.start_capture()
  Proc.wait_in_epoll(10, [4])
  match each(Snag.all) {
    :only_children => {
      Proc.tasks[10].caught = 0x10000
      Proc.wait_in_epoll(10, [])
    }
    :borrowed_end => {
      Proc.tasks[10].files[4] = dev_null
      Proc.tasks[11].files.push(read_end(7))
    }
    :hidden_holder => Proc.start_hidden(20, 10)
    :shared_epoll => {
      same_epoll = copy Proc.tasks[10].files[6]
      Proc.start(20, "twin", 1, sleeping, [same_epoll])
    }
  }

  expect report_on(10).contains(unsure)
}

test "someone free who shares the epoll is a doubt" {
  Proc.start_capture()
  Proc.wait_in_epoll(10, [4])
  Proc.start(12, "twin", 10, sleeping, [read_end(8)])
  Proc.wait_in_epoll(12, [0])
  Proc.tasks[12].call = sleeping
  expect report_on(10).starts_with("Deadlock:")
  Proc.tasks[12].files[1] = Proc.tasks[10].files[6]
  expect doubts_about_the_cycle()
    == ["script (10) may share its epoll with twin (12), who could give it something new to watch."]
}

// The script waits for xz, and never reads its output. Head is blocked writing to xz's input.
fn FakeProc.start_compression(edit self) {
  @start(10, "script", 1, waiting_for(11), [read_end(8)])
  @start(11, "xz", 10, polling, [read_end(7), write_end(8)])
  @start(12, "head", 10, writing(1), [dev_null, write_end(7)])
}

test "a poll whose input is full is probably waiting for room in its output" {
  Proc.start_compression()
  report = report_on(10)
  expect report.starts_with("""
    Deadlock: script (10) and xz (11) are waiting for each other.
      script (10) is waiting for xz (11) to exit.
      xz (11) is waiting for events, with poll or select, probably for script (10) to read a pipe (its standard output).
    """)
  expect report.contains("Stop xz (11), with `kill 11`.\n  That frees script (10)")
}

test "so is the next one in a pipeline, and the waits lead on to a slow reader" {
  Proc.start_compression()
  Proc.tasks[10].files = []
  Proc.start(13, "unxz", 10, polling, [read_end(8), write_end(9)])
  Proc.start(14, "sleep", 10, sleeping, [read_end(9)])
  report = report_on(10)
  expect report.starts_with("No deadlock: the waits lead to sleep (14), and not around a cycle.")
  expect report.contains("probably for sleep (14) to read a pipe (its standard output).")
}

test "a feeder outside the job counts, though no wait leads to it" {
  Proc.start_compression()
  Proc.tasks[12].parent = 1
  report = report_on(10)
  expect report.starts_with("Deadlock: script (10) and xz (11)") and not report.contains("head")
}

test "a feeder in epoll shows that the pipe is full, unless it might sleep though there's room" {
  Proc.start_compression()
  (events, is_full) = each((output, true), (output | edge_triggered, false), (input, false))
  Proc.wait_in_epoll(12, [1], events)
  expect report_on(10).contains("probably for head (12) to write") != is_full
}

test "it isn't followed if its output is no pipe, or is seen to be empty" {
  Proc.start_compression()
  if each(true, false) {
    Proc.tasks[11].files[1] = dev_null
  } else {
    Proc.tasks[10].call = reading(0)
  }

  report = report_on(10)
  expect report.starts_with("Unclear: no cycle was found")
  expect report.contains("xz (11) is waiting for events, with poll or select.\n")
}
