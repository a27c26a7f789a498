import sim
import ./fake_proc {
  FakeFile, FakeProc, dev_null, flocking, lock_file, lock_line, log_file, read_end, sleeping,
  socket, terminal, waiting_for, write_end,
}
import ./kernel { OutputFiles, Proc }
import ./look { first_look }

with Proc, OutputFiles = FakeProc.new()

fn section() -> List<Text> { last_output(first_look(:x86_64, 10)) }

// The first line of each entry, and any remarks.
fn headings() -> List<Text> { section().filter(line => not line.starts_with(" ")) }

fn FakeProc.start_writer(edit self, output: FakeFile, errors: FakeFile = dev_null) {
  @start(10, "job", 1, sleeping, [dev_null, output, errors])
}

const nothing: List<Text> = ["The job has no output to show."]

test "each place has one entry, in the order of the commands, with output before errors" {
  (out, err) = (log_file(51, "/out"), log_file(50, "/err"))
  Proc.start_writer(out, err)
  Proc.start(11, "younger", 10, sleeping, [dev_null, socket(0), err])
  Proc.start(12, "older", 10, sleeping, [dev_null, write_end(7), write_end(7)])
  Proc.tasks[11].started += 1
  expect headings() == [
    "/out, from job (10):",
    "/err, from job (10) and younger (11):",
    "A pipe, from older (12):",
    "A socket, from younger (11):",
  ]
}

test "places are told apart by what they are, and not by their names" {
  Proc.start_writer(log_file(50, "/log"), FakeFile { ..log_file(50, "/log"), mount: 3, device: 3 })
  Proc.start(11, "alias", 10, sleeping, [dev_null, FakeFile { ..log_file(50, "/same"), mount: 1 }])
  expect headings() == ["/log, from job (10) and alias (11):", "/log, from job (10):"]
}

test "a long list of writers is cut, and a path is made safe" {
  Proc.start_writer(log_file(50, "/a\nb"))
  for pid in 11..=16 { Proc.start(pid, "w", 10, sleeping, Proc.tasks[10].files) }
  expect headings() == ["/a\u{fffd}b, from job (10), w (11), w (12), w (13), w (14) and 2 others:"]
}

test "/dev/null, closed descriptors and those that only read are left out" {
  Proc.start_writer(each(dev_null, read_end(7), FakeFile { ..log_file(50, "/input"), flags: "00" }))
  Proc.start(11, "closed", 10, sleeping)
  expect section() == nothing
}

test "an outsider is left out, even if it holds up the job" {
  Proc.start(10, "flock", 1, flocking(3), [dev_null, dev_null, dev_null, lock_file()])
  held = lock_file(lock_line("FLOCK", "WRITE", 20))
  Proc.start(20, "holder", 1, sleeping, [dev_null, log_file(50, "/other"), dev_null, held])
  expect first_look(:x86_64, 10).shown().has(20)
  expect section() == nothing
}

test "a thread's own descriptors count, even once the main thread has exited" {
  Proc.start_writer(log_file(50, "/first"))
  for id in 11..=12 { Proc.start_thread(id, 10, sleeping) }
  Proc.tasks[12].files[1] = log_file(51, "/second")
  Proc.tasks[10].state = "Z"
  Proc.tasks[10].files = []
  expect headings() == ["/first, from job (10):", "/second, from job (10):"]
}

test "a hidden process isn't said to have no output" {
  Proc.start(10, "job", 1, waiting_for(11))
  Proc.start_hidden(11, 10)
  expect section() == ["Not all the output of sudo (11) could be found."]
}

test "a stranger who has been given the job's ID is left out" {
  Proc.start_writer(log_file(50, "/log"))
  look = first_look(:x86_64, 10)
  Proc.tasks[10].started += 1
  expect last_output(look) == ["Not all the output of job (10) could be found."]
}

test "a server is never asked about a log" {
  Proc.file_systems[2] = each("nfs4", "fuse.sshfs")
  Proc.start_writer(log_file(50, "/log"), log_file(50, "/log"))
  expect headings() == ["/log, from job (10):"]
  expect OutputFiles.inspect never called
}

fn time_of(file: FakeFile, age: Duration) -> Text {
  sim.set_max_delay(0ms)  // Or the file would grow older during the look.
  var machine = FakeProc.new()
  machine.start_writer(FakeFile { ..file, modified: Clock.now() - age })
  with Proc, OutputFiles = machine { section()[1].trim() }
}

test "an age is rounded down to its largest unit" {
  (age, words) = each(
    (0s, "0 seconds"),
    (1999ms, "1 second"),
    (59999ms, "59 seconds"),
    (60s, "1 minute"),
    (3599s, "59 minutes"),
    (1h, "1 hour"),
    (200m, "3 hours"),
    (86399s, "23 hours"),
    (24h, "1 day"),
    (24h * 1500, "1,500 days"),
  )

  expect time_of(log_file(50, "/log"), age) == "Last written {words} ago."
}

test "an age is only given where it can be trusted" {
  log = log_file(50, "/log")
  expect time_of(log, each(-1ms, -24h * 9999)) == "No time is shown: it's dated in the future."
  expect time_of(FakeFile { ..write_end(7), path: "/fifo" }, 2m) == "Last written 2 minutes ago."
  expect time_of(terminal, 2m) == "Last written 2 minutes ago, or up to 8 seconds later."
  expect time_of(each(write_end(7), socket(0), FakeFile { ..log, mount: 50 }), 2m)
    == "No time is shown: Linux doesn't reliably record when it's written."
}
