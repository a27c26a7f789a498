import sim
import ./fake_proc {
  FakeFile, FakeProc, dev_null, flocking, inotify, lock_file, lock_line, log_file, read_end,
  sleeping, socket, terminal, waiting_for, write_end,
}
import ./kernel { OutputFiles, Proc }
import ./look { first_look }

with Proc, OutputFiles = FakeProc.new()

fn section() -> List<Text> { last_output(first_look(:x86_64, 10)) }

// The first line of each entry, and any remarks.
fn headings() -> List<Text> { section().filter(line => not line.starts_with(" ")) }

fn FakeProc.start_writer(edit self, output: FakeFile, errors: FakeFile = dev_null) {
  @start(10, "job", 1, sleeping, [dev_null, output, errors])
}

const nothing: List<Text> = ["The job has no output to show."]

test "each place has one entry, in the order of the commands, with output before errors" {
  (out, err) = (log_file(51, "/out"), log_file(50, "/err"))
  Proc.start_writer(out, err)
  Proc.start(11, "younger", 10, sleeping, [dev_null, socket(0), err])
  Proc.start(12, "older", 10, sleeping, [dev_null, write_end(7), write_end(7)])
  Proc.tasks[11].started += 1
  expect headings() == [
    "/out, from job (10):",
    "/err, from job (10) and younger (11):",
    "A pipe, from older (12):",
    "A socket, from younger (11):",
  ]
}

test "places are told apart by what they are, and not by their names" {
  Proc.start_writer(log_file(50, "/log"), FakeFile { ..log_file(50, "/log"), mount: 3, device: 3 })
  Proc.start(11, "alias", 10, sleeping, [dev_null, FakeFile { ..log_file(50, "/same"), mount: 1 }])
  expect headings() == ["/log, from job (10) and alias (11):", "/log, from job (10):"]
}

test "a long list of writers is cut, and a path is made safe" {
  Proc.start_writer(log_file(50, "/a\nb"))
  for pid in 11..=16 { Proc.start(pid, "w", 10, sleeping, Proc.tasks[10].files) }
  expect headings() == ["/a\u{fffd}b, from job (10), w (11), w (12), w (13), w (14) and 2 others:"]
}

test "/dev/null, closed descriptors and those that only read are left out" {
  Proc.start_writer(each(dev_null, read_end(7), FakeFile { ..log_file(50, "/input"), flags: "00" }))
  Proc.start(11, "closed", 10, sleeping)
  expect section() == nothing
}

test "an outsider is left out, even if it holds up the job" {
  Proc.start(10, "flock", 1, flocking(3), [dev_null, dev_null, dev_null, lock_file()])
  held = lock_file(lock_line("FLOCK", "WRITE", 20))
  Proc.start(20, "holder", 1, sleeping, [dev_null, log_file(50, "/other"), dev_null, held])
  expect first_look(:x86_64, 10).shown().has(20)
  expect section() == nothing
}

test "a thread's own descriptors count, even once the main thread has exited" {
  Proc.start_writer(log_file(50, "/first"))
  for id in 11..=12 { Proc.start_thread(id, 10, sleeping) }
  Proc.tasks[12].files[1] = log_file(51, "/second")
  Proc.tasks[10].state = "Z"
  Proc.tasks[10].files = []
  expect headings() == ["/first, from job (10):", "/second, from job (10):"]
}

test "a hidden process isn't said to have no output" {
  Proc.start(10, "job", 1, waiting_for(11))
  Proc.start_hidden(11, 10)
  expect section() == ["Not all the output of sudo (11) could be found."]
}

test "a stranger who has been given the job's ID is left out" {
  Proc.start_writer(log_file(50, "/log"))
  look = first_look(:x86_64, 10)
  Proc.tasks[10].started += 1
  expect last_output(look) == ["Not all the output of job (10) could be found."]
}

test "a server is never asked about a log" {
  Proc.file_systems[2] = each("nfs4", "fuse.sshfs")
  Proc.start_writer(log_file(50, "/log"), log_file(50, "/log"))
  expect headings() == ["/log, from job (10):"]
  expect OutputFiles.inspect never called
}

fn time_of(file: FakeFile, age: Duration) -> Text {
  sim.set_max_delay(0ms)  // Or the file would grow older during the look.
  var machine = FakeProc.new()
  machine.start_writer(FakeFile { ..file, modified: Clock.now() - age })
  with Proc, OutputFiles = machine { section()[1].trim() }
}

test "an age is rounded down to its largest unit" {
  (age, words) = each(
    (0s, "0 seconds"),
    (1999ms, "1 second"),
    (59999ms, "59 seconds"),
    (60s, "1 minute"),
    (3599s, "59 minutes"),
    (1h, "1 hour"),
    (200m, "3 hours"),
    (86399s, "23 hours"),
    (24h, "1 day"),
    (24h * 1500, "1,500 days"),
  )

  expect time_of(log_file(50, "/log"), age) == "Last written {words} ago."
}

test "an age is only given where it can be trusted" {
  log = log_file(50, "/log")
  expect time_of(log, each(-1ms, -24h * 9999)) == "No time is shown: it's dated in the future."
  expect time_of(FakeFile { ..write_end(7), path: "/fifo" }, 2m) == "Last written 2 minutes ago."
  expect time_of(terminal, 2m) == "Last written 2 minutes ago, or up to 8 seconds later."
  expect time_of(each(write_end(7), socket(0), FakeFile { ..log, mount: 50 }), 2m)
    == "No time is shown: Linux doesn't reliably record when it's written."
}

test "an entry gives the place, its writers, the time and the line" {
  Proc.start_writer(
    FakeFile { ..log_file(50, "/log", "start\nexported 40 rows\n"), modified: Clock.now() - 200m },
    FakeFile { ..log_file(51, none, "oops"), modified: Clock.now() - 50h },
  )

  expect section() == [
    "/log, from job (10):",
    "  Last written 3 hours ago.",
    "  Last line: exported 40 rows",
    "A file that has been deleted, from job (10):",
    "  Last written 2 days ago.",
    "  Last line: oops",
  ]
}

fn line_of(contents: [u8]) -> Text {
  var machine = FakeProc.new()
  machine.start_writer(log_file(50, "/log", contents))
  with Proc, OutputFiles = machine { section()[2].trim() }
}

test "a line is cut and made safe" {
  expect line_of(concat(["\u{1b}[2J", [u8(0xff)], "x".repeat(300)]))
    == "Last line: \u{fffd}[2J\u{fffd}{"x".repeat(114)}…"
}

test "no contents can add a line to the report, or drive the terminal" (contents: List<u8>) {
  expect line_of(contents).char_list().all(char => not char.is_unsafe_to_print())
}

test "the entry says where the search stopped" {
  expect line_of("") == "Found no line in it."
  expect line_of("old\n{"\n".repeat(70_000)}") == "Found no line in its last 64 KiB."
  expect line_of("older{"\n".repeat(65_534)}") == "Last line, whose start may be missing: er"
  expect line_of("{"x".repeat(70_000)}\nnew") == "Last line: new"
}

test "a file that takes up space is read even if its mount is unknown, as a memfd's is" {
  Proc.start_writer(FakeFile { ..log_file(50, none, "said"), mount: 50 })
  expect section()[2] == "  Last line: said"
}

test "only an ordinary file is opened, and only if nobody would notice" {
  Proc.file_systems[0] = "proc"
  Proc.file_systems[3] = "nfs4"
  Proc.start(11, "watcher", 10, sleeping, [inotify(51, 0x20)])
  log = log_file(50, "/log")
  (file, why) = each(
    (write_end(7), "reading a pipe"),
    (FakeFile { ..write_end(7), path: "/fifo" }, "reading a pipe"),
    (socket(0), "what's sent to a socket"),
    (terminal, "what's sent to a terminal"),
    (FakeFile { ..log, kind: :other }, "it isn't an ordinary file"),
    (FakeFile { ..log, mount: 0, path: "/proc/kmsg" }, "it isn't an ordinary file"),
    (FakeFile { ..log, mount: 3 }, "it's on a network"),
    (FakeFile { ..log, lock: "LEASE  ACTIVE    WRITE 10 fe:00:50 0 EOF" }, "opening it would"),
    (log_file(51, "/watched"), "reading it might wake"),
  )

  Proc.start_writer(file)
  expect section()[2].starts_with("  No line is shown: {why}")
  expect OutputFiles.read_ending never called
}

test "a file that can't be read still has its time, and the report goes on" {
  (unread, why) = each(
    (Unread.denied, "this user isn't allowed to read it"),
    (Unread.failed, "reading it failed"),
    (Unread.changed, "it was closed or cut short just as it was being read"),
  )

  closed = FakeFile { ..log_file(50, "/out", "secret"), unread, modified: Clock.now() - 5m }
  Proc.start_writer(closed, log_file(51, "/err", "next"))
  lines = section()
  expect lines[1] == "  Last written 5 minutes ago." and lines[2] == "  No line is shown: {why}."
  expect lines[5] == "  Last line: next"
}

test "if one writer has just closed the file, it's read through another" {
  log = log_file(50, "/log", "said")
  Proc.start_writer(FakeFile { ..log, unread: :changed }, log)
  expect section()[2] == "  Last line: said"
}
