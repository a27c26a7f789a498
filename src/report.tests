import ./examining { doubts_on, report_after, report_on, take_looks, with_another_look }
import ./fake_proc {
  FakeFile, FakeProc, flocking, joining_thread, lock_file, lock_line, pausing, polling,
  posix_locking, read_end, reading, sleeping, socket, waiting_for, waiting_for_any_child, write_end,
  writing,
}
import ./kernel { Proc }

with Proc = FakeProc.new()

test "the spec's story" {
  Proc.start_export()
  Proc.start(9, "cron", 1, waiting_for(10))
  Proc.tasks[10].parent = 9
  expect report_on(9) == """
    Deadlock: export (10) and gzip (11) are waiting for each other.
      export (10) is waiting for gzip (11) to exit.
      gzip (11) is blocked writing to a full pipe (its standard input), and only export (10) can read that pipe.
      Nobody else can end these waits, and they lasted through all 3 looks.

    To break it:
      Stop gzip (11), with `kill 11`.
      That frees export (10): it would see its child exit.
      In turn, that could free cron (9).
      What's stopped won't finish its work, so check the job's output.
      Look again afterwards, since a freed process can get stuck anew.

    The other processes:
      cron (9) is waiting for export (10) to exit. So it's held up too.

    Commands:
            9  cron
           10  export
           11  gzip

    """
}

test "those who are stopped together share a command only if they take SIGTERM alike" {
  Proc.start(10, "pool", 1, waiting_for_any_child)
  for pid in 11..=17 {
    Proc.start(pid, "w", 10, writing(1), [read_end(7), write_end(7)])
  }

  Proc.tasks[11].ignored = 0x4000
  Proc.tasks[12].blocked = 0x4000
  Proc.tasks[13].tracer = 10
  for pid in 14..=15 { Proc.tasks[pid].caught = 0x4000 }
  expect report_on(10).contains("""
    To break it:
      Stop w (16) and w (17), with `kill 16 17`.
      Stop w (14) and w (15), with `kill 14 15`. Each catches SIGTERM, so if it's still there a few seconds later, run `kill -KILL 14 15`.
      Stop w (13), with `kill 13`. It has a tracer that may hold back SIGTERM, so if it's still there a few seconds later, run `kill -KILL 13`.
      Stop w (11), with `kill -KILL 11`, since it ignores SIGTERM.
      Stop w (12), with `kill -KILL 12`, since it blocks SIGTERM.
      That frees pool (10): it would see its child exit.
    """)
}

test "each file's queue gets one sentence, which names those shown and counts the rest" {
  held = lock_file(lock_line("FLOCK", "WRITE", 10))
  other = FakeFile { ..lock_file(), mount: 3, device: 3, path: "/mnt/lock" }
  other_held = FakeFile { ..other, lock: held.lock.map(line => line.replace("fe:00", "fe:01")) }
  Proc.start(10, "holder", 1, writing(1), [read_end(7), write_end(7), held, other_held])
  for pid in 11..=12 { Proc.start(pid, "w", 10, flocking(0), [lock_file()]) }
  Proc.start(13, "w", 10, flocking(0), [other])

  // These two are outside the container, so they're listed without an ID.
  Proc.lock_lines = List.filled(2, "-> {lock_line("FLOCK", "READ", 0).replace("fe:00", "fe:01")}")
  expect report_on(10).contains("""
      Stop holder (10), with `kill 10`.
      The lock on /run/lock would be released, and w (11) and w (12) would take turns, in no set order.
      The lock on /mnt/lock would be released, and w (13) would take turns with 2 other processes, in no set order.
      What's stopped
    """)
}

test "nothing is promised of a pipe or an flock that a hidden process may have inherited" {
  Proc.start(10, "holder", 1, writing(1), [
    read_end(7),
    write_end(7),
    write_end(8),
    lock_file(lock_line("FLOCK", "WRITE", 10)),
  ])
  Proc.start(11, "reader", 10, reading(0), [read_end(8)])
  for pid in 12..=13 { Proc.start(pid, "w", 10, flocking(0), [lock_file()]) }
  Proc.start_hidden(20, 10)
  expect report_on(10).contains("""
      Stop holder (10), with `kill 10`.
      The lock on /run/lock could be released, and w (12) and w (13) would take turns, in no set order.
      In turn, that could free reader (11).
    """)
}

test "nor of a lock that someone unseen also has in the way" {
  held = lock_line("OFDLCK", "READ", -1)
  Proc.start(10, "holder", 1, writing(1), [read_end(7), write_end(7), lock_file(held)])
  Proc.start(11, "w", 10, posix_locking(0), [lock_file()])
  Proc.lock_lines = [held, "-> {lock_line("POSIX", "WRITE", 11)}"]
  Proc.tasks[1].unseen = :hidden
  expect report_on(10).contains("That frees w (11)")
  Proc.lock_lines.push(
    each(held, lock_line("OFDLCK", "READ", -1, "5 9"), lock_line("POSIX", "READ", 0))
  )
  expect report_on(10).contains("with `kill 10`.\n  In turn, that could free w (11).")
}

test "whoever would stay stuck behind the cycle is named, however many there are" {
  Proc.start_export()
  Proc.tasks[10].files.push(write_end(8))
  for pid in 12..20 {
    Proc.start(pid, "cat", 10, reading(0), [read_end(8), write_end(8)])
  }

  (timers, would) = each(("", "would"), ("ID: 0", "may"))
  Proc.tasks[19].timers = timers
  report = report_on(10)
  expect report.contains("`kill 11`.\n  That frees export (10)")
    and not report.contains("could free")
  for pid in 12..20 {
    expect report.contains("  That isn't enough for cat ({pid}), which {would} stay stuck.\n")
  }
}

test "those in a terminal's session may be ended along with its leader, unless they ignore SIGHUP" {
  Proc.start(10, "script", 1, writing(1), [read_end(7), write_end(7), write_end(8)])
  for pid in 11..=12 { Proc.start(pid, "sort", 10, reading(0), [read_end(8)]) }
  Proc.start(13, "logger", 10, reading(0), [read_end(8)])
  Proc.start(20, "orphan", 1, sleeping)
  for pid in [10, 11, 12, 20] {
    Proc.tasks[pid].session = 10
    Proc.tasks[pid].terminal = 0x8800
  }

  Proc.tasks[12].ignored = 1
  expect report_on(10).contains("""
      Stop script (10), with `kill 10`.
      That ends a terminal's session, so sort (11) and process 20 may be ended too, by SIGHUP.
      That frees sort (12): it would reach the end of its input.
      That frees logger (13): it would reach the end of its input.
      What's stopped
    """)
}

test "no command is given for process 1, since none would end it" {
  Proc.start(1, "server", 0, writing(1), [read_end(7), write_end(7)])
  report = report_on(1)
  expect report.contains("Stop server (1), by stopping its container or the machine, since")
  expect not report.contains("`kill")
}

test "with a hidden process in the job, the same story is only possible" {
  Proc.start_export()
  Proc.start_hidden(20, 10)
  report = report_on(10)
  expect report.starts_with("Possible deadlock: export (10) and gzip (11)")
  expect report.contains("Someone might hold the same pipe or lock where it couldn't be seen.")
  expect report.contains("The open files of 1 process couldn't be read.")
  expect report.contains("`kill 11`")
  expect report.contains("Look again afterwards, since a freed process can get stuck anew.\n\n")
}

test "a doubt about SIGUSR1 names those of the job who aren't stuck" {
  Proc.start_export()
  Proc.tasks[10].caught = 0xa00
  Proc.tasks[10].files.push(write_end(8))
  Proc.start(12, "logger", 10, reading(0), [read_end(8)])
  Proc.start(20, "stranger", 1, sleeping)
  expect report_on(10).starts_with("Deadlock:")
  Proc.start(13, "helper", 10, sleeping)
  expect doubts_on(10)
    == ["export (10) catches SIGUSR1 and SIGUSR2, which helper (13) might yet send it."]
}

test "a pipe may be on its way to a stranger, and the doubt says to whom" {
  Proc.start(10, "sh", 1, waiting_for(11))
  Proc.start(11, "client", 10, reading(0), [read_end(7), write_end(7)])
  Proc.start(20, "daemon", 1, sleeping, [socket(1)])
  report = report_on(10)
  expect report.starts_with("Possible deadlock: client (11) is waiting for itself.")
  expect report.contains("may be among the files that process 20 has yet to receive.\n\nTo ")
}

test "a pipe counts even if only one thread of a process holds it" {
  Proc.start(10, "parent", 1, reading(0), [read_end(7), write_end(7)])
  Proc.start(11, "child", 10, joining_thread, [read_end(7)])
  Proc.start_thread(12, 11, sleeping)
  Proc.tasks[12].files.push(write_end(7))
  report = report_on(10)
  expect report.starts_with("No deadlock: the waits lead to child (11).")
  expect report.contains("only parent (10) itself and child (11) can write to that pipe.")
}

test "a deadlock is certain even if a doubtful cycle runs through it" {
  Proc.start(10, "job", 1, flocking(0), [lock_file(), read_end(7)])
  Proc.start(11, "tar", 10, writing(0), [write_end(7), lock_file(lock_line("FLOCK", "READ", 11))])
  Proc.start(12, "timed", 10, writing(0), [write_end(7), lock_file(lock_line("FLOCK", "READ", 12))])
  Proc.tasks[12].timers = "ID: 0"
  report = report_on(10)
  expect report.starts_with("Deadlock: job (10) and tar (11) are waiting for each other.")
  expect report.contains("The other processes:\n  timed (12) is blocked writing")

  // Stopping the younger tar would leave the other two waiting for each other.
  expect report.contains("`kill 10`")
}

test "a reader that catches SIGALRM isn't named in its sibling's deadlock" {
  Proc.start(10, "parent", 1, flocking(0), [lock_file(), write_end(7)])
  Proc.start(11, "a", 10, reading(0), [read_end(7), lock_file(lock_line("FLOCK", "READ", 11))])
  Proc.start(12, "b", 10, reading(0), [read_end(7), lock_file(lock_line("FLOCK", "READ", 12))])
  Proc.tasks[12].caught = 0x2000
  expect report_on(10).starts_with("Deadlock: parent (10) and a (11) are waiting for each other.")
}

test "a job isn't called deadlocked for another's deadlock, if it may only be slow" {
  Proc.start(10, "job", 1, writing(0), [write_end(8)])
  Proc.start(20, "parent", 1, waiting_for(21), [
    lock_file(lock_line("POSIX", "WRITE", 20)),
    read_end(8),
  ])
  Proc.start(21, "child", 20, posix_locking(0), [lock_file()])
  Proc.lock_lines = ["-> {lock_line("POSIX", "WRITE", 21)}"]
  expect report_on(10).starts_with("Deadlock: parent (20, outside the job) and child")

  // The hidden child may be reading the job's pipe, slowly.
  if each(true, false) { Proc.start_hidden(22, 20) } else { Proc.tasks[10].timers = "ID: 0" }
  report = report_on(10)
  expect report.starts_with("Possible deadlock: parent (20, outside the job) and child")
  expect report.contains("stuck for good, but the job's own wait for it might still end.")
}

fn FakeProc.start_flock_behind_a_deadlock(edit self) {
  @start(10, "flock", 1, flocking(0), [lock_file()])
  held = lock_file(lock_line("FLOCK", "WRITE", 20))
  @start(20, "holder", 1, waiting_for(21), [held, read_end(7)])
  @start(21, "seq", 20, writing(0), [write_end(7)])
}

const stuck_for_good = "The cycle is stuck for good, but the job's own wait for it might still end."

test "says whose wait for a deadlock might end, and why" {
  Proc.start_flock_behind_a_deadlock()
  Proc.tasks[10].caught = 0x2000
  expected: List<Text> = [stuck_for_good, "flock (10) may have set a timer that will end its wait."]
  expect doubts_on(10) == expected

  // The top process has no doubt of its own, and its other child isn't waiting for this cycle.
  Proc.start(9, "sh", 1, waiting_for(10))
  Proc.tasks[10].parent = 9
  Proc.start(11, "loner", 9, reading(0), [read_end(8), write_end(8)])
  Proc.tasks[11].timers = "ID: 0"
  expect report_on(9).contains("{expected.join("\n  ")}\n\n")
}

test "says whose wait someone unseen might end" {
  Proc.start_flock_behind_a_deadlock()
  Proc.start(10, "job", 1, writing(0), [write_end(8)])
  Proc.tasks[20].files.push(read_end(8))
  Proc.start_hidden(3, 1)
  Proc.tasks[3].started = 3
  Proc.tasks[3].session = 10
  Proc.tasks[1].unseen = :hidden
  expect doubts_on(10) == [
    stuck_for_good,
    "Someone might hold the same pipe or lock where it couldn't be seen.",
    "Whoever holds it unseen could end the wait of job (10).",
  ]
}

test "or whose wait had another way out in the first look" {
  Proc.start_flock_behind_a_deadlock()
  Proc.start(30, "sharer", 1, sleeping, [Proc.tasks[20].files[0]])
  looks = take_looks(1)
  Proc.tasks.swap_remove(30)
  expect report_after(with_another_look(looks)).contains(
    "{stuck_for_good}\n  Not every look ruled out help for flock (10) from outside the cycle.\n"
  )
}

test "where /proc leaves processes out, says that a parent may have another child" {
  Proc.start_export()
  Proc.tasks[10].call = waiting_for_any_child
  Proc.tasks.swap_remove(1)
  expect report_on(10).contains("export (10) might be woken by a child that couldn't be seen.")
}

test "a deadlock says what it assumes of unrelated hidden processes" {
  Proc.start_export()
  Proc.tasks[1].unseen = :hidden
  report = report_on(10)
  expect report.starts_with("Deadlock:") and report.contains("The verdict assumes")
}

test "a slow job's report says where the waits lead, and suggests stopping nobody" {
  Proc.start_export()
  Proc.tasks[10].call = sleeping
  looks = take_looks(2)
  Proc.tasks[10].bytes_moved += 4096
  report = report_after(looks)
  expect report.starts_with("No deadlock: the waits lead to export (10), and not around a cycle.")
  expect report.contains("is sleeping on a timer. It read or wrote 4,096 bytes between the looks.")
  expect not report.contains("kill")
}

const loose_cycle = "  Some waits go around a cycle, through export (10) and gzip (11)."
  + " It isn't known to hold up the job for good, but if the job stays silent, start there."

test "a cycle isn't denied because one of its processes has a thread that's always running" {
  (call, headline) = each(
    (sleeping, "No deadlock: the waits lead to export (10)."),
    (polling, "Unclear: some of the job's waits couldn't be followed."),
  )

  Proc.start_export()
  Proc.start_thread(12, 10, sleeping)
  Proc.tasks[12].state = "R"
  Proc.start(13, "bystander", 10, call)
  expect report_on(10).starts_with("{headline}\n{loose_cycle}\n\n")
}

test "nor because it has only just closed, or a signal handler writes a heartbeat" {
  Proc.start_export()
  looks = take_looks(2)
  Proc.tasks[10].bytes_moved += 1
  Proc.tasks[10].switches += 1
  expect report_after(looks).starts_with("No deadlock: the job can still move.\n{loose_cycle}\n\n")
}

test "says whose wait couldn't be followed, and that a container hides the rest" {
  Proc.start_export()
  Proc.tasks[10].call = pausing
  Proc.tasks.swap_remove(2)
  report = report_on(10)
  expect report.starts_with("Unclear:") and report.contains("who could wake export (10).")
  expect report.contains("This seems to be a container")
}

test "says who vanished" {
  Proc.start_export()
  looks = take_looks(2)
  Proc.tasks.retain((pid, _) => pid < 10)
  expect report_after(looks) == """
    No deadlock: the job ended while it was being watched.

    What couldn't be seen:
      export (10) and gzip (11) exited while being watched.

    """
}
