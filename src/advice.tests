// Carries out the report's advice on drawn jobs, by Linux's rules, and holds it to its word.
import ./examining { report_on, section_of, take_looks }
import ./fake_proc {
  FakeFile, FakeProc, flocking, joining_thread, lock_file, lock_line, ofd_locking, posix_locking,
  read_end, waiting_for_any_child, write_end, writing,
}
import ./kernel { Proc }

with Proc = FakeProc.new()

fn advice_lines() -> List<Text> { section_of(report_on(10), "To break it") }

fn is_said_to_free(lines: [Text], pid: Int) -> Bool {
  lines.any(line => line.starts_with("That frees") and line.contains("({pid})"))
}

const sigterm_bit: u64 = 0x4000

type Disposition = usual | caught | ignored
type SpareThread = absent | willing | blocking | outlives_main

data Worker {
  disposition: Disposition,
  blocks: Bool,  // in its main thread
  spare: SpareThread,
  is_traced: Bool,
  is_container_init: Bool,
}

type Workers = List<Worker> where 1 <= it.size <= 8

// Each worker writes to a full pipe that they can all read, so they have to be stopped together.
fn FakeProc.start_worker(edit self, pid: Int, worker: Worker) {
  @start(pid, "worker", 10, writing(1), [read_end(7), write_end(7)])
  if worker.disposition == :caught { @tasks[pid].caught = sigterm_bit }
  if worker.disposition == :ignored { @tasks[pid].ignored = sigterm_bit }
  if worker.is_traced { @tasks[pid].tracer = 1 }
  if worker.is_container_init { @tasks[pid].inner_pids = "1" }

  match worker.spare {
    :absent => {}
    :willing => @start_thread(pid + 100, pid, joining_thread)
    :blocking => {
      @start_thread(pid + 100, pid, joining_thread)
      @tasks[pid + 100].blocked = sigterm_bit
    }
    :outlives_main => {
      @start_thread(pid + 100, pid, writing(1))
      @tasks[pid + 100].blocked = sigterm_bit
      @tasks[pid].state = "Z"
    }
  }

  if worker.blocks { @tasks[pid].blocked = sigterm_bit }
}

// The signals that the advice's commands send to a process, in order.
fn signals_sent(lines: [Text], pid: Int) -> List<Text> {
  lines.join("\n").split('`').filter_map(command => {
    arguments = (try command.strip_prefix("kill ")).words().list()
    if not arguments.has("{pid}") { return none }
    some(if arguments[0] == "-KILL" { "KILL" } else { "TERM" })
  })
}

// SIGTERM goes first wherever it could work, and SIGKILL follows wherever it might not.
fn signals_needed(worker: Worker) -> List<Text> {
  has_taker = worker.spare == :willing or (not worker.blocks and worker.spare != :outlives_main)
  is_dropped =
    worker.disposition == :ignored or (worker.is_container_init and worker.disposition == :usual)
  if is_dropped or not has_taker { return ["KILL"] }
  if worker.disposition == :caught or worker.is_traced { ["TERM", "KILL"] } else { ["TERM"] }
}

test "each process to be stopped gets the gentlest commands that are sure to end it" (
  workers: Workers,
  is_certain: Bool,
) {
  Proc.start(10, "pool", 1, waiting_for_any_child)
  Proc.tasks[10].caught = sigterm_bit
  for at, worker in workers { Proc.start_worker(11 + at, worker) }
  if not is_certain { Proc.tasks[11].timers = "ID: 0" }

  lines = advice_lines()
  expect signals_sent(lines, 10).is_empty()
  for at, worker in workers {
    expect signals_sent(lines, 11 + at) == signals_needed(worker)
  }

  // A parent isn't told of its child's death until the child's tracer has collected that.
  expect is_said_to_free(lines, 10) == not workers.any(worker => worker.is_traced)
}

test "a command ends in SIGKILL, unless SIGTERM is sure to do or nothing would" {
  response = each(Response.all)
  Proc.start_export()
  line = how_to_stop(take_looks(2)[0], [10, 11], response)
  expect line.split('`').filter(part => part.starts_with("kill")).last() == match response {
    :exits => some("kill 10 11")
    :is_unkillable => none
    else => some("kill -KILL 10 11")
  }
}

type Place = in_job | outside | hidden | on_another_disk | in_holder
type Kind = flock | posix | open_file
type Byte = Int where 0 <= it <= 3

data Waiter { place: Place, kind: Kind, is_exclusive: Bool, ends: (Byte, Byte) }

type Waiters = List<Waiter> where it.size <= 5

fn Waiter.first(self) -> Int { min(@ends.0, @ends.1) }
fn Waiter.last(self) -> Int { max(@ends.0, @ends.1) }

// The holder's own POSIX lock wouldn't make it wait for another.
fn Waiter.is_open_file(self) -> Bool {
  @kind == :open_file or (@kind == :posix and @place == :in_holder)
}

// What it would hold. An flock is apart from all byte ranges, as if it were a byte of its own.
fn Waiter.bytes(self) -> Set<Int> {
  Set.of([-1, 0, 1, 2, 3]).filter(byte => {
    if @kind == :flock { byte == -1 } else { @first() <= byte <= @last() }
  })
}

fn Waiter.would_shut_out(self, other: Waiter) -> Bool {
  [self, other].all(waiter => waiter.place is not :on_another_disk | :in_holder)
    and (@is_exclusive or other.is_exclusive)
    and @bytes().has_any(other.bytes())
}

fn Waiter.line(self, pid: Int) -> Text {
  mode = if @is_exclusive { "WRITE" } else { "READ" }
  bytes = "{@first()} {@last()}"
  line = if @kind == :flock {
    lock_line("FLOCK", mode, pid)
  } else if @is_open_file() {
    lock_line("OFDLCK", mode, -1, bytes)
  } else {
    lock_line("POSIX", mode, pid, bytes)
  }

  if @place == :on_another_disk { line.replace("fe:00", "fe:01") } else { line }
}

// Process 10 holds every kind of lock on the file, and is stuck on its own pipe.
fn FakeProc.start_holder(edit self) {
  locks = [lock_line("FLOCK", "WRITE", 10), lock_line("POSIX", "WRITE", 10)]
  files = [lock_file(), read_end(7), write_end(7)] + locks.map(lock => lock_file(lock))
  @start(10, "holder", 1, writing(2), files)
}

// In a container, /proc/locks leaves out an flock whose taker has exited, and its whole queue.
fn FakeProc.start_waiter(edit self, pid: Int, waiter: Waiter, lists_flocks: Bool) {
  call = if waiter.kind == :flock {
    flocking(0, waiter.is_exclusive)
  } else if waiter.is_open_file() {
    ofd_locking(0)
  } else {
    posix_locking(0)
  }

  match waiter.place {
    :in_job => @start(pid, "w", 10, call, [lock_file()])
    :outside => @start(pid, "w", 1, call, [lock_file()])
    :hidden => @start_hidden(pid, 1)
    :on_another_disk => @start(pid, "w", 1, call, [FakeFile { ..lock_file(), mount: 3, device: 3 }])
    :in_holder => @start_thread(pid, 10, call)
  }

  // Nothing would show a hidden waiter that wasn't listed.
  if lists_flocks or waiter.kind != :flock or waiter.place == :hidden {
    @lock_lines.push("-> {waiter.line(@tasks[pid].pid)}")
  }
}

test "a waiter that's said to be freed gets its lock, whoever goes first" (
  waiters: Waiters,
  lists_flocks: Bool,
) {
  Proc.start_holder()
  for at, waiter in waiters { Proc.start_waiter(11 + at, waiter, lists_flocks) }
  lines = advice_lines()
  turns = lines.filter(line => line.contains("take turns"))
  expect signals_sent(lines, 10) == ["TERM"] and turns.size <= 1

  // A hidden waiter may have inherited the holder's flock too, and then nothing would release that.
  has_hidden = waiters.any(waiter => waiter.place == :hidden)
  var losers = Set<Int>(), contenders = Set<Int>()
  for at, waiter in waiters {
    if waiter.place != :in_job { continue }
    pid = 11 + at
    for first, winner in waiters {
      if first == at or not winner.would_shut_out(waiter) { continue }
      losers.add(pid)
      contenders.extend([pid, 11 + first])
    }

    is_freed = is_said_to_free(lines, pid)
    expect not (is_freed and losers.has(pid))
    takes_turns = turns.any(line => line.contains("({pid})"))
    expect is_freed == not (takes_turns or (has_hidden and waiter.kind == :flock))
    expect is_freed
      or takes_turns
      or lines.any(line => line.contains("could free") and line.contains("({pid})"))
  }

  // /proc doesn't say who made which open-file request. Unless those differ, the advice is exact.
  unnamed = waiters.filter(waiter => waiter.is_open_file() and waiter.place != :on_another_disk)
  if Set.of(unnamed.map(waiter => waiter.line(-1))).size > 1 { return }
  for at, waiter in waiters {
    is_sure = not losers.has(11 + at) and not (has_hidden and waiter.kind == :flock)
    expect is_said_to_free(lines, 11 + at) == (waiter.place == :in_job and is_sure)
  }

  others = match contenders.size - losers.size {
    0 => ""
    1 => " with one other process"
    else => " with {contenders.size - losers.size} other processes"
  }

  expect turns.is_empty() == losers.is_empty()
  expect turns.all(line => line.ends_with("take turns{others}, in no set order."))
}
