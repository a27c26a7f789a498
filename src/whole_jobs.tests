// Draws whole jobs, takes each from /proc to the report, and compares that with the model.
import random { Rng }
import ./activity { Direction }
import ./diagnosis { Verdict }
import ./drawing { draw_world }
import ./examining { diagnosis_of }
import ./fake_proc { FakeFile, FakeProc, dev_null, epoll, read_end, registration, terminal }
import ./kernel { FileId, OutputFiles, Proc, ProcFile, ProcFolder }
import ./look { first_look }
import ./report { render }
import ./tail { last_output }
import ./threads { Thread }
import ./world { Claim, Pipe, Process, World, top }
import ./world_proc { as_proc }

const worlds_per_seed = 50

fn any_world(seed: u64) -> World {
  var rng = random.stream(seed, each(0..worlds_per_seed))
  draw_world(edit rng)
}

// If a test fails, `stet test -v` shows what this printed.
fn look_at(world: World) -> (Verdict, Text) {
  for pid, process in world.processes { Console.print("{pid}: {process}") }
  Console.print("{world.pipes} {world.held} {world.secrecy}")
  diagnosis = diagnosis_of(top)
  report = render(diagnosis)
  for line in report.lines() { Console.print(line) }
  (diagnosis.verdict(), report)
}

fn examine(world: World) -> (Verdict, Text) {
  with Proc = as_proc(world) { look_at(world) }
}

// The processes that a sentence names, as in "p (11)" or "p (12, outside the job)".
fn named_in(sentence: Str) -> Set<Int> {
  Set.of(sentence.split('(').filter_map(part => part.cut(')').0.cut(',').0.to_int()))
}

fn called_deadlocked(report: Str) -> List<Set<Int>> {
  report.lines().filter(line => line.starts_with("Deadlock:")).map(line => named_in(line))
}

test "whoever is called deadlocked can never move, whatever the unseen do" (seed: u64) {
  world = any_world(seed)
  (verdict, report) = examine(world)
  expect report.starts_with("Deadlock:") == (verdict == :deadlock)
  for cycle in called_deadlocked(report) {
    expect world.doomed(world.visible()).has_all(cycle)
    expect not cycle.is_empty() and world.stalled(cycle) == cycle
  }
}

fn has_pair(claims: [Claim], is_pair: fn(Claim, Claim) -> Bool) -> Bool {
  any at, later in claims { claims[..at].any(earlier => is_pair(earlier, later)) }
}

// Whether /proc shows who holds each lock.
fn shows_holders(world: World) -> Bool {
  not has_pair(world.held, (a, b) => {
    a.kind != :posix and a.looks_like(b) and (a.kind == :flock or a.bytes == b.bytes)
  })
}

// Whether it also shows who is in the way of each wait.
fn is_legible(world: World) -> Bool {
  shows_holders(world)
    and not has_pair(world.requests(), (a, b) => a.kind != :flock and a.looks_like(b))
}

fn has_files_on_their_way(world: World) -> Bool {
  world.processes.any((_, process) => process.has_unreceived_files)
}

// /proc then looks just as it would if someone who shares the upgrader's file held the other lock.
fn hides_an_upgraders_twin(world: World) -> Bool {
  hidden = world.held.filter(held => not world.visible().has_any(Set.of(held.owners)))
  world.requests().any(wanted => {
    wanted.upgradable is not none and hidden.any(held => held.bytes == wanted.bytes)
  })
}

// Whether nothing that the look leaves out could matter to the job.
fn is_in_plain_sight(world: World) -> Bool {
  world.secrecy == :files
    and not has_files_on_their_way(world)
    and not hides_an_upgraders_twin(world)
    and world.processes.all((pid, process) => {
      (pid < top or not process.is_hidden) and (world.job().has(pid) or process.trigger != :sigchld)
    })
}

test "a stuck job is reported, and as a deadlock just if there's no doubt" (seed: u64) {
  world = any_world(seed)
  (verdict, _) = examine(world)
  is_stalled = world.job().has_any(world.stalled(world.visible()))
  is_doomed = world.job().has_any(world.doomed(world.visible()))
  if not is_doomed { expect verdict != :deadlock }

  widened = world.with_every_request()

  // Where locks look alike, a process that only waits for itself may seem to wait for others too.
  may_be_idled = if is_legible(world) {
    world.is_idled(excused: world.stalled(world.visible()))
  } else {
    widened.needy_groups().any(group => group.has_any(world.job()))
  }

  if not is_stalled and not may_be_idled and is_in_plain_sight(world) {
    expect verdict != :possible_deadlock
  }

  if not shows_holders(world) { return }
  if is_stalled or world.is_idled() { expect verdict is :deadlock | :possible_deadlock }

  // That's so whoever asked for which bytes.
  if is_in_plain_sight(world) and world.job().has_any(widened.doomed(world.visible())) {
    expect verdict == :deadlock
  }
}

test "who is in a lock's way is told truly, or as a doubt that names the file" (seed: u64) {
  world = any_world(seed)
  if not shows_holders(world) or not is_in_plain_sight(world) or world.hides_anyone() { return }
  (_, report) = examine(world)
  unseen = report.cut_text("What couldn't be seen:").1 else ""
  for line in report.lines() {
    (waiter, some(rest)) = line.cut_text(" is waiting for a lock on ") else continue
    [pid] = named_in(waiter).keys() else panic("{line} doesn't name one waiter")
    locks = world.processes[pid].threads.filter(call => call is :lock(_))
    holders = locks.map(call => Set.of(world.obstacles(pid, call).join([])))
    if rest.contains("may be waiting for") {
      expect holders.any(pids => named_in(rest).has_all(pids))
      expect unseen.contains("which bytes of {rest.cut(',').0}")
    } else {
      expect holders.has(named_in(rest))
    }
  }
}

test "a report that suggests nothing still names any cycle in the job, and denies none" (
  seed: u64,
) {
  world = any_world(seed)
  (verdict, report) = examine(world)
  if verdict is :deadlock | :possible_deadlock { return }
  if world.hides_anyone() or has_files_on_their_way(world) or not is_legible(world) { return }

  on_cycles = Set.of(world.processes.keys()).filter(pid => world.is_on_a_cycle(pid))
  named = named_in(report.lines().first_where(line => line.contains("go around a cycle")) else "")
  expect on_cycles.has_all(named) and named.has_all(on_cycles.intersection(world.job()))
  if not named.is_empty() { expect not report.lines()[0].contains("cycle") }
}

// The pipes that a thread is said to be waiting at, each with its descriptor.
fn said_to_wait_at(thread: Thread) -> List<(Int, Direction)> {
  if thread.activity is :on_pipe(fd, direction) { return [(fd, direction)] }
  events = thread.events else return []
  events.wanted.map(pipe => (pipe.fd, pipe.direction))
}

test "no guess waits for more in a pipe that's shown to be full, or for room in an empty one" (
  seed: u64,
) {
  world = any_world(seed)
  look = with Proc = as_proc(world) { first_look(:x86_64, top) }
  var shown = Set<(Int, Direction)>(), guessed = Set<(Int, Direction)>()
  for pid in look.shown() {
    for thread in look.processes[pid].threads {
      for (fd, direction) in said_to_wait_at(thread) {
        end = world.end_at(pid, fd) else panic("{pid} has no pipe at {fd}")
        shown.add((end.pipe, direction))
        if thread.activity is :on_events(:in_memory, _) { guessed.add((end.pipe, direction)) }
      }
    }
  }

  for (pipe, direction) in guessed {
    expect not shown.has((pipe, if direction is :reading { :writing } else { :reading }))
  }
}

// What a report says of one cycle.
data Advice {
  members: Set<Int> = Set(),
  stop: Set<Int> = Set(),
  freed: Set<Int> = Set(),
  hopeful: Set<Int> = Set(),  // those who could be freed, or would take turns
  stranded: Set<Int> = Set(),
  warned: Set<Int> = Set(),  // those who may be ended too
}

fn advice_in(report: Str) -> List<Advice> {
  var found = List<Advice>(), advice = Advice {}
  for line in report.lines() {
    if line.starts_with("Deadlock:") or line.starts_with("Possible deadlock:") {
      advice.members.add_all(named_in(line))
    } else if line.starts_with("  Stop ") {
      command = line.split('`').get(1) else panic("there's no command in {line}")
      advice.stop.extend(command.words().filter_map(word => word.to_int()))
    } else if line.starts_with("  That frees ") {
      advice.freed.add_all(named_in(line.cut(':').0))
    } else if line.contains("could free") or line.contains("would take turns") {
      advice.hopeful.add_all(named_in(line))
    } else if line.contains("stay stuck") {
      advice.stranded.add_all(named_in(line))
    } else if line.contains("may be ended too") {
      advice.warned.extend(line.split_in(ascii_set(" (),")).filter_map(word => word.to_int()))
    } else if line.starts_with("  Look again afterwards") {
      found.push(replace(edit advice, Advice {}))
    }
  }

  found
}

// Whether the rest would all be freed with no help from a spare, even if each then just exits.
fn is_broken_by(world: World, members: Set<Int>, stop: Set<Int>) -> Bool {
  bare = world.without_spares(members)
  rest = members.difference(stop)
  bare.stranded(rest).is_empty() and not rest.any(pid => {
    bare.processes[pid].threads.any(call => bare.outlasts(pid, call, Set.of([pid])))
  })
}

test "the advice breaks its cycle, and frees just whom it says, whoever wins a lock" (seed: u64) {
  world = any_world(seed)
  (verdict, report) = examine(world)
  expect advice_in(report).is_empty() == (verdict is :no_deadlock | :unclear)
  for advice in advice_in(report) {
    expect not advice.stop.is_empty() and world.visible().has_all(advice.stop)
    after = world.without(advice.stop)
    freed = Set.of(after.processes.keys()).filter(pid => {
      after.processes[pid].threads.any(call => world.is_ended_by(advice.stop, pid, call))
    })

    expect freed.has_all(advice.freed)

    expect after.stalled(advice.members.difference(advice.stop)).is_empty()
    if not shows_holders(world) or not is_in_plain_sight(world) { continue }
    expect is_broken_by(world, advice.members, advice.stop)
    if is_legible(world) {
      held_up = world.job().intersection(world.stalled(world.visible())).union(advice.members)
      expect advice.freed.has_all(
        freed.intersection(held_up).difference(world.hung_up_by(advice.stop))
      )
    }
  }
}

test "whoever the advice would leave stuck is named as such, and never as freed" (seed: u64) {
  world = any_world(seed)
  if not is_legible(world) or not is_in_plain_sight(world) { return }
  told = advice_in(examine(world).1)
  held_up = world.job().intersection(world.stalled(world.visible()))
  var stopped = Set<Int>(), named = Set<Int>()
  for advice in told {
    left = world.stranded(held_up.difference(advice.stop))
    expect not left.has_any(advice.freed.union(advice.hopeful))
    expect not advice.stranded.has_any(advice.freed.union(advice.hopeful).union(advice.stop))
    for pid in advice.stranded {
      rest = world.visible().difference(advice.stop.union(advice.freed).union(advice.hopeful))
      expect world.processes[pid].threads.any(call => world.outlasts(pid, call, rest))
    }

    stopped.add_all(advice.stop)
    named.add_all(advice.stranded)
  }

  expect named.has_all(world.stranded(held_up.difference(stopped)))
}

test "whoever the advice may kill by a hangup is warned of, and never named as freed" (seed: u64) {
  world = any_world(seed)
  for advice in advice_in(examine(world).1) {
    hung_up = world.hung_up_by(advice.stop)
    expect not hung_up.has_any(advice.freed.union(advice.hopeful))
    expect advice.warned == hung_up.filter(pid => world.lists(pid))
  }
}

// Processes start in the order of their IDs.
fn cost(world: World, stop: Set<Int>) -> (Int, Int, Int) {
  (stop.size, stop.difference(world.job()).size, -stop.keys().sorted()[0])
}

test "of all whose exit would break a cycle, it stops the fewest, the job's, the youngest" (
  seed: u64,
) {
  world = any_world(seed)

  // Where there's a doubt, the advice may be for a larger cycle than the one that's named.
  has_doubt = world.doomed(world.visible()) != world.stalled(world.visible())
  if has_doubt or not is_legible(world) or not is_in_plain_sight(world) { return }
  for advice in advice_in(examine(world).1) {
    members = advice.members
    is_part_of_more =
      world.idle_cycles().any(cycle => cycle.has_any(members) and not members.has_all(cycle))
    if is_part_of_more { continue }
    var choices: List<List<Int>> = [[]]
    for pid in members { choices += choices.map(choice => choice + [pid]) }
    enough = choices.map(pids => Set.of(pids)).filter(stop => is_broken_by(world, members, stop))
    expect enough.map(stop => cost(world, stop)).min() == cost(world, advice.stop)
  }
}

test "the report says what it couldn't see, and doesn't call that healthy" (seed: u64) {
  world = any_world(seed)
  (verdict, report) = examine(world)
  expect report.contains("couldn't be read.")
    == (world.hides_anyone() and world.secrecy != :existence)
  expect report.contains("/proc leaves out") == (world.secrecy != :files)
  expect report.contains("Files that were sent")
    == world.visible().any(pid => world.processes[pid].has_unreceived_files)

  opaque = Set.of(world.processes.keys()).filter(pid => {
    process = world.processes[pid]
    is_unfollowed = process.threads.any(call => {
      call is :pause | :events(_) and world.obstacles(pid, call).is_empty()
    })

    process.is_hidden or (is_unfollowed and not process.threads.has(:spin))
  })

  unfollowed = opaque.intersection(world.job())
  admission = report.lines().first_where(line => line.contains("who could wake")) else ""
  expect named_in(admission).has_all(unfollowed) or admission.ends_with(" or 2 others.")
  if not unfollowed.is_empty() { expect verdict != :no_deadlock }
  if opaque.is_empty() and is_legible(world) and not has_files_on_their_way(world) {
    expect verdict != :unclear
  }
}

// The text below each "Why that isn't certain".
fn doubt_sections(report: Str) -> List<Text> {
  report.split_text("\n\n").filter_map(part => "{try part.strip_prefix("Why that isn't certain:")}")
}

test "a doubt about who holds a file names all who have yet to receive one" (seed: u64) {
  world = any_world(seed)
  receivers = world.visible().filter(pid => world.processes[pid].has_unreceived_files)
  for doubts in doubt_sections(examine(world).1) {
    lines = doubts.lines().filter(line => line.ends_with("has yet to receive."))
    named = named_in(lines.join("").replace("process ", "(").replace(" has", ")"))
    expect named == if doubts.contains("might hold the same pipe") { receivers } else { Set() }
  }
}

test "a doubt about the job's wait for a deadlock says whose it is" (seed: u64) {
  world = any_world(seed)
  for doubts in doubt_sections(examine(world).1) {
    reasons = doubts.cut_text("the job's own wait for it might still end.").1 else continue
    expect not named_in(reasons).is_empty()
    for pid in named_in(reasons.lines().first_where(line => line.contains("a timer")) else "") {
      expect world.processes[pid].trigger is some(:timer | :sigalrm)
    }
  }
}

test "a doubt about a signal names one who catches it, and those of the job who could send it" (
  seed: u64,
) {
  world = any_world(seed)
  for doubts in doubt_sections(examine(world).1) {
    for line in doubts.lines() {
      (catcher, some(senders)) = line.cut_text(", which ") else continue
      if not catcher.contains(" catches SIGUSR") { continue }
      [pid] = named_in(catcher).keys() else panic("{line} doesn't name one catcher")
      expect world.processes[pid].trigger
        == if catcher.ends_with("1") { :sigusr1 } else { :sigusr2 }
      expect not named_in(senders).is_empty() and world.job().has_all(named_in(senders))
      expect not named_in(senders).has(pid)
    }
  }
}

test "each cycle in the job is told, with its spares, and no spare child is stopped" (seed: u64) {
  world = any_world(seed)
  (_, report) = examine(world)

  // Only the certain part of a deadlock's cycle is told.
  if not is_legible(world) or report.starts_with("Deadlock:") { return }
  told = advice_in(report)
  for cycle in world.idle_cycles().filter(cycle => cycle.has_any(world.job())) {
    expect told.any(advice => advice.members.has_all(cycle))
  }

  for at, doubts in doubt_sections(report) {
    members = told[at].members
    expect members.has_all(told[at].stop)
    if doubts.contains("The cycle is stuck for good") { continue }
    expect named_where(doubts, "has another thread")
      == members.filter(pid => world.processes[pid].threads.size > 1)

    for pid in members {
      children = Set.of(world.children(pid)).intersection(world.visible())
      if world.processes[pid].threads.has(:wait(none)) and children.has_any(members) {
        expect named_where(doubts, "is outside the cycle").has_all(children.difference(members))
      }
    }
  }
}

fn named_where(doubts: Str, words: Str) -> Set<Int> {
  named_in(doubts.lines().filter(line => line.contains(words)).join(""))
}

test "a thread that moves data between the looks is as much a spare as one asleep" (seed: u64) {
  world = any_world(seed)
  if not is_legible(world) { return }
  var rng = random.new(world.processes.size + seed)
  pid = rng.choice(world.visible().keys()) else panic("the top process is visible")
  at = rng.below(world.processes[pid].threads.size)
  if world.processes[pid].threads[at] is :spin { return }

  changes_at = 2 * reads_per_look(world) + 1
  var asleep = copy world
  asleep.processes[pid].threads[at] = :sleep

  // A thread that waits on a pipe also shows how full that is, which a sleeper doesn't.
  if asleep.guesses() != world.guesses() { return }
  expected = examine(asleep).0

  var later = as_proc(world)
  later.tasks[pid + 100 * at].switches += 1
  later.tasks[pid].bytes_moved += 1
  with Proc = Changing { before: as_proc(world), after: later, changes_at } {
    verdict = look_at(world).0
    if verdict is :deadlock | :possible_deadlock or expected is :deadlock | :possible_deadlock {
      expect verdict == expected
    }
  }
}

// A machine that turns into another after some of its files have been read.
type Changing { before: FakeProc, after: FakeProc, reads: Int = 0, changes_at: Int }

fn Changing.now(self) -> read FakeProc {
  if @reads < @changes_at { @before } else { @after }
}

Changing is Proc {
  fn list(self, folder: ProcFolder) -> Proc.list {
    with Proc = @now() { Proc.list(folder) }
  }

  fn identify(self, task: Int, fd: Int) -> FileId {
    with Proc = @now() { Proc.identify(task, fd) }
  }

  fn path_of(self, task: Int, fd: Int) -> Text? {
    with Proc = @now() { Proc.path_of(task, fd) }
  }

  fn read(edit self, file: ProcFile) -> Proc.read {
    @reads += 1
    with Proc = @now() { Proc.read(file) }
  }
}

fn reads_per_look(world: World) -> Int {
  with Proc = as_proc(world) {
    _ = first_look(:x86_64, top)
    Proc.read.calls.size
  }
}

test "a process may exit at any point in the looks" (seed: u64) {
  before = any_world(seed)
  var rng = random.new(before.processes.size + seed)
  leaver = rng.choice(before.processes.keys()) else panic("no world is empty")
  var after = before.without(Set.of([leaver]))
  after.settle()

  // The first look has to find the top process.
  per_look = reads_per_look(before)
  changes_at = rng.between(if leaver == top { per_look + 1 } else { 0 }, 3 * per_look)
  Console.print("{leaver} exits at read {changes_at}, of {per_look} in each look")
  with Proc = Changing { before: as_proc(before), after: as_proc(after), changes_at } {
    (_, report) = look_at(before)
    is_before_last_look = changes_at <= 2 * per_look
    for cycle in called_deadlocked(report) {
      expect after.doomed(after.visible()).has_all(cycle)
        or (not is_before_last_look and before.doomed(before.visible()).has_all(cycle))
    }

    if per_look < changes_at and is_before_last_look and before.job().has(leaver) {
      expect report.contains("p ({leaver}) exited while being watched.")
    }
  }
}

test "a process's timer isn't overlooked because it exits while it's being read" {
  var before = World {
    pipes: [Pipe { readers: [11], writers: [11], is_full: true, is_named: false }],
  }

  before.processes[top] = Process { parent: 1 }
  before.processes[11] = Process { parent: top, threads: [:transfer(0)], trigger: :timer }
  after = before.without(Set.of([11]))
  changes_at = each(0..=3 * reads_per_look(before))
  with Proc = Changing { before: as_proc(before), after: as_proc(after), changes_at } {
    expect look_at(before).0 != :deadlock
  }
}

test "nor is what ended an event wait, though the process has let go of that since" {
  var before = FakeProc.new()
  before.start_capture()
  before.tasks[10].files[0] = terminal
  if each(true, false) { before.wait_in_epoll(10, [0, 4]) }

  var after = copy before
  after.tasks[10].state = "R"
  after.tasks[10].files[0] = dev_null
  if after.tasks[10].files.size > 6 {
    after.tasks[10].files[6] = epoll(registration(4, read_end(7)))
  }

  per_look = with Proc = before {
    _ = first_look(:x86_64, top)
    Proc.read.calls.size
  }

  with Proc = Changing { before, after, changes_at: each(2 * per_look..=3 * per_look) } {
    expect diagnosis_of(top).verdict() != :deadlock
  }
}

// A machine on which one thread moves its process's files between descriptors, a few times in each
// look. It never lets go of any.
type Restless { machine: FakeProc, mover: Int, rng: Rng, moves: Int = 0 }

const moves_per_look = 5

fn Restless.move_files(edit self) {
  pid = @machine.tasks[@mover].pid
  for _, edit task in @machine.tasks {
    if task.pid != pid { continue }
    half = task.files.size / 2
    for fd in 0..half { task.files.swap(fd, fd + half) }
  }

  @machine.tasks[@mover].switches += 1
  @moves += 1
}

Restless is Proc {
  fn list(self, folder: ProcFolder) -> Proc.list {
    with Proc = @machine { Proc.list(folder) }
  }

  fn identify(self, task: Int, fd: Int) -> FileId {
    with Proc = @machine { Proc.identify(task, fd) }
  }

  fn path_of(self, task: Int, fd: Int) -> Text? {
    with Proc = @machine { Proc.path_of(task, fd) }
  }

  fn read(edit self, file: ProcFile) -> Proc.read {
    if file is :locks { @moves = 0 }
    is_watched = file is :fdinfo(task, _) and [@mover, @machine.tasks[@mover].pid].has(task)
    if is_watched and @moves < moves_per_look and @rng.chance(0.3) { @move_files() }
    with Proc = @machine { Proc.read(file) }
  }
}

test "moving a file to another descriptor during a look doesn't change the verdict" (seed: u64) {
  var world = any_world(seed)
  var rng = random.new(world.processes.size + seed)
  pid = rng.choice(world.processes.keys()) else panic("no world is empty")
  is_main_thread = rng.chance(0.5)
  world.processes[pid].threads = if is_main_thread { [:sleep] } else { [:join, :sleep] }

  var machine = as_proc(world)
  if not machine.tasks.has(pid) { return }
  for _, edit task in machine.tasks {
    if task.pid != pid { continue }
    task.files += List.filled(task.files.size, FakeFile { inode: 500, kind: :regular })
  }

  at_rest = examine(world).0
  with Proc = Restless { machine, mover: if is_main_thread { pid } else { pid + 100 }, rng } {
    expect look_at(world).0 == at_rest
  }
}

test "--tail adds a section about the job alone, and leaves the rest as it was" (seed: u64) {
  with Proc, OutputFiles = as_proc(any_world(seed)) {
    diagnosis = diagnosis_of(top)
    lines = last_output(diagnosis.last_look())
    section = "Last output:\n  {lines.join("\n  ")}\n\n"
    expect render(diagnosis, lines) == render(diagnosis).replace("Commands:", "{section}Commands:")
    expect Set.of(diagnosis.last_look().job()).has_all(named_in(section))
  }
}

// A change to the drawing mustn't leave the tests above with nothing to check.
test "the drawn jobs often get each verdict, and advice that frees someone" {
  var rng = random.new(1)
  reports = List.filled_by(900, _ => examine(draw_world(edit rng)))
  for verdict in Verdict.all { expect reports.count(report => report.0 == verdict) >= 60 }
  for words in [
    "That frees",
    "take turns",
    "could free",
    "stay stuck",
    "which bytes",
    "may be ended too",
    "outside the job",
    "A thread of",
    "has another thread",
    "is outside the cycle",
    "probably for",
    "to read a pipe (its standard output)",
    "with epoll, for",
    "could be woken by",
    "catches SIGUSR",
  ] {
    expect reports.count(report => report.1.contains(words)) >= 15
  }
}
