// A model of a machine's processes, pipes and locks, by Linux's rules. It knows everything, hidden
// or not, and shares no code with the program. drawing.tests draws its worlds, and world_proc.tests
// shows one as /proc would.

// The job and its visible neighbors descend from one shell.
pub const top = 10
pub const shell = 5

pub type Kind = flock | posix | open_file

// A lock that's held or wanted. Its owners are all who share the open file, or for :posix just one.
pub data Claim {
  file: Int,
  kind: Kind,
  is_exclusive: Bool,
  bytes: (Int, Int),
  taker: Int,
  owners: List<Int>,
  upgradable: Int? = none,  // names an open file that both holds a lock and asks for one
}

pub fn Claim.shuts_out(self, other: Claim) -> Bool {
  if @file != other.file or not (@is_exclusive or other.is_exclusive) { return false }
  if @upgradable is not none and @upgradable == other.upgradable { return false }
  match (@kind, other.kind) {
    (:flock, :flock) => true
    (:flock, _) | (_, :flock) => false
    (:posix, :posix) if @taker == other.taker => false
    else => max(@bytes.0, other.bytes.0) <= min(@bytes.1, other.bytes.1)
  }
}

// /proc doesn't show whose an open-file lock is, or which of a process's threads made a request.
pub fn Claim.looks_like(self, other: Claim) -> Bool {
  @file == other.file and @kind == other.kind and (@kind == :open_file or @taker == other.taker)
}

pub fn Claim.is_upgraded_by(self, wanted: Claim) -> Bool {
  wanted.upgradable is not none and @upgradable == wanted.upgradable
}

// A full pipe blocks its writers, and an empty one its readers.
pub data Pipe { readers: List<Int>, writers: List<Int>, is_full: Bool, is_named: Bool }

pub data End { pipe: Int, is_for_writing: Bool }

// A wait in epoll or poll. Nobody can tell which of its descriptors a poll is really watching.
pub data Watch {
  is_epoll: Bool,
  has_time_limit: Bool,
  ends: List<End> = [],  // those that are registered, or guessed
  registers_extra: Bool = false,
}

pub type Extra = socket | terminal | null

// What a descriptor leads to. An inbox is a socket with files in it that are yet to be received.
pub type Opened = lock(Claim) | end(End) | inbox | extra(Extra)

pub type Call =
  | sleep
  | pause
  | join
  | spin
  | transfer(pipe: Int)
  | wait(child: Int?)
  | lock(Claim)
  | events(Watch)

pub type WaitCall = wait4 | waitid | pidfd
pub type Trigger = timer | sigalrm | sigchld | sigusr1 | sigusr2

pub data Process {
  parent: Int,
  threads: List<Call> = [:sleep],
  trigger: Trigger? = none,
  is_hidden: Bool = false,
  has_unreceived_files: Bool = false,  // its pipes and open-file locks are still in a socket
  has_unshared_files: Bool = false,    // each of its threads holds only some of them
  waits_by: WaitCall = :wait4,
  extra: Extra = :socket,  // one more descriptor, above 2
  output: Int? = none,     // a pipe whose write end it has moved to descriptor 1
  leader: Int? = none,     // of its session, if that isn't the one that it was born into
  ignores_sighup: Bool = false,
  wakings: Int = 0,
}

// How much /proc withholds of a hidden process. The last two are hidepid=1 and hidepid=2.
pub type Secrecy = files | details | existence

pub data World {
  processes: Map<Int, Process> = Map(),
  pipes: List<Pipe> = [],
  held: List<Claim> = [],
  secrecy: Secrecy = :files,
  has_terminals: Bool = false,  // each session has one
  is_patient: Bool = false,     // an event waiter goes on waiting until it has heard from everyone
}

pub fn World.children(self, parent: Int) -> List<Int> {
  @processes.keys().filter(pid => @processes[pid].parent == parent)
}

pub fn World.ends_held_by(self, pid: Int) -> List<End> {
  var ends = List<End>()
  for pipe, holders in @pipes {
    if holders.readers.has(pid) { ends.push(End { pipe, is_for_writing: false }) }
    if holders.writers.has(pid) { ends.push(End { pipe, is_for_writing: true }) }
  }

  ends
}

fn World.across(self, end: End) -> [Int] {
  if end.is_for_writing { @pipes[end.pipe].readers } else { @pipes[end.pipe].writers }
}

// Whether someone in sight is waiting for room at a write end, or is surely waiting for more at a
// read end.
fn World.is_waited_at(self, end: End) -> Bool {
  @visible().any(pid => @processes[pid].threads.any(call => match call {
    :transfer(at) => end == End { pipe: at, is_for_writing: @pipes[at].is_full }
    :events(watch) => watch.ends.has(end) and (watch.is_epoll or end.is_for_writing)
    else => false
  }))
}

// The process's descriptors, in order, apart from any that it opens for a call.
pub fn World.descriptors(self, pid: Int) -> List<Opened> {
  process = @processes[pid]
  held = @held.filter(lock => lock.owners.has(pid))
  if process.has_unreceived_files {
    return held.filter(lock => lock.kind == :posix).map(lock => Opened.lock(lock)) + [:inbox]
  }

  var opened = held.map(lock => Opened.lock(lock)) + @ends_held_by(pid).map(end => Opened.end(end))
  opened.grow_to(3, :extra(:null))
  if process.output is some(pipe) {
    output = Opened.end(End { pipe, is_for_writing: true })
    opened.swap(1, opened.find(output) else panic("it holds its own output"))
  }

  opened + [:extra(process.extra)]
}

pub fn World.end_at(self, pid: Int, fd: Int) -> End? {
  if @descriptors(pid).get(fd) is some(:end(end)) { end } else { none }
}

fn World.hears_children(self, pid: Int) -> Bool {
  @processes[pid].trigger == :sigchld and not @children(pid).is_empty()
}

fn World.guess(self, pid: Int) -> List<End> {
  inputs = @ends_held_by(pid)
    .filter(end => not end.is_for_writing and @across(end).any(writer => writer != pid))
  ends = inputs.filter(end => not @is_waited_at(End { ..end, is_for_writing: true }))
  others = ends.filter(end => @end_at(pid, 0) != end)
  if not ends.is_empty() {
    return if others.is_empty() { ends } else { others }
  }

  if inputs.is_empty() or @hears_children(pid) or @processes[pid].extra == :socket { return [] }
  stdout = @end_at(pid, 1) else return []
  may_lack_room = stdout.is_for_writing
    and @across(stdout).any(reader => reader != pid)
    and not @is_waited_at(End { ..stdout, is_for_writing: false })
  if may_lack_room { [stdout] } else { [] }
}

pub fn World.guesses(self) -> List<List<End>> { @processes.keys().map(pid => @guess(pid)) }

fn World.set_guess(edit self, pid: Int, guess: [End]) {
  for edit call in @processes[pid].threads {
    if edit call is :events(watch) and not watch.is_epoll { watch.ends = copy guess }
  }
}

fn World.enders(self, pid: Int, watch: Watch) -> List<Int> {
  children = @children(pid).filter(_ => @processes[pid].trigger == :sigchld)
  holders = watch.ends.flat_map(end => @across(end).filter(holder => holder != pid))
  Set.of(holders + children).keys()
}

fn World.may_watch(self, pid: Int, watch: Watch, extra: Extra) -> Bool {
  @processes[pid].extra == extra and (watch.registers_extra or not watch.is_epoll)
}

fn World.sees_a_pipe_close(self, watch: Watch) -> Bool {
  watch.is_epoll and watch.ends.any(end => @across(end).is_empty())
}

// Whether it might wake though none of these moved, whatever it's really watching.
fn World.may_wake(self, pid: Int, watch: Watch, still: Set<Int>) -> Bool {
  process = @processes[pid]
  has_odd_file = process.threads.any(call => {
    call is :events(Watch { is_epoll: true, .. })
      or (call is :wait(some(_)) and process.waits_by == :pidfd)
  })

  ends = if watch.is_epoll { copy watch.ends } else { @ends_held_by(pid) }
  watch.has_time_limit
    or @may_watch(pid, watch, :terminal)
    or (has_odd_file and not watch.is_epoll)
    or ends.any(end => {
      @pipes[end.pipe].is_named
        or not still.has_all(Set.of(@across(end)))
        or (process.trigger is not none and @across(end).has(pid))
    })
}

// For each thing in a call's way, those who could remove it. It's empty if the call can return.
pub fn World.obstacles(self, pid: Int, call: Call) -> List<List<Int>> {
  found: List<List<Int>> = match call {
    :sleep | :pause | :join | :spin => []
    :transfer(at) => [if @pipes[at].is_full { @pipes[at].readers } else { @pipes[at].writers }]
    :wait(wanted) => [@children(pid).filter(child => wanted is none or wanted == child)]
    :lock(wanted) => @held.filter(held => held.shuts_out(wanted)).map(held => held.owners)
    :events(watch) if @may_watch(pid, watch, :socket) => []
    :events(watch) if @is_patient => @enders(pid, watch).map(ender => [ender])
    :events(watch) => [@enders(pid, watch)]
  }

  found.filter(pids => not pids.is_empty())
}

// A POSIX lock is the process's, so taking the same one again changes nothing.
pub fn World.grant(edit self, lock: Claim) {
  if edit @held.first_where(held => held.is_upgraded_by(lock)) is some(held) {
    held.is_exclusive = true
  } else if lock.kind != :posix or not @held.has(lock) {
    @held.push(lock)
  }
}

// Lets every call return that can. The thread then sleeps, and keeps any lock that it was granted.
pub fn World.settle(edit self) {
  for pid in @processes.keys() {
    for at, call in copy @processes[pid].threads {
      can_return = match call {
        :sleep | :pause | :join | :spin => false
        :events(watch) => @sees_a_pipe_close(watch)
        else => @obstacles(pid, call).is_empty()
      }

      if not can_return { continue }
      if call is :lock(granted) { @grant(granted) }
      @processes[pid].threads[at] = :sleep
      @processes[pid].wakings += 1
    }

    @set_guess(pid, [])
  }

  // One process's wait for room may change the next one's guess.
  for _ in 0..@processes.size {
    for pid in @processes.keys() { @set_guess(pid, @guess(pid)) }
  }
}

// The world just after these processes have exited, before anyone has been woken.
pub fn World.without(self, gone: Set<Int>) -> World {
  var world = copy self
  world.processes.retain((pid, _) => not gone.has(pid))
  for _, edit process in world.processes {
    if gone.has(process.parent) { process.parent = 1 }
  }

  for edit pipe in world.pipes {
    pipe.readers.retain(pid => not gone.has(pid))
    pipe.writers.retain(pid => not gone.has(pid))
  }

  for edit held in world.held { held.owners.retain(pid => not gone.has(pid)) }
  world.held.retain(held => not held.owners.is_empty())
  world
}

// The others who may die of SIGHUP when these processes exit.
pub fn World.hung_up_by(self, gone: Set<Int>) -> Set<Int> {
  Set.of(@processes.keys()).difference(gone).filter(pid => {
    process = @processes[pid]
    @has_terminals and not process.ignores_sighup and process.leader is some(id) and gone.has(id)
  })
}

// Whether stopping these processes ends a call, whoever wins a lock. A parent that sees one child
// exit is taken to go back and wait for the others that /proc lists.
pub fn World.is_ended_by(self, stop: Set<Int>, pid: Int, call: Call) -> Bool {
  after = @without(stop)
  left = after.obstacles(pid, call)
  match call {
    :sleep | :pause | :join | :spin => false
    :transfer(_) => left.is_empty()
    :events(watch) =>
      left.is_empty() and not @obstacles(pid, call).is_empty() and after.sees_a_pipe_close(watch)
    :wait(_) => left != @obstacles(pid, call) and left.join([]).all(child => not @lists(child))
    :lock(wanted) => left.is_empty()
      and not after.requests().any(rival => rival.taker != pid and rival.shuts_out(wanted))
  }
}

fn World.is_blocked(self, pid: Int, still: Set<Int>) -> Bool {
  calls = @processes[pid].threads.filter(call => call is not :join)
  not calls.is_empty()
    and calls.all(call => @obstacles(pid, call).any(pids => still.has_all(Set.of(pids))))
}

// Whether something other than the end of its wait could get the process going.
fn World.has_way_out(self, pid: Int, still: Set<Int>) -> Bool {
  process = @processes[pid]
  process.trigger is some(:timer | :sigalrm)
    or (process.trigger == :sigchld and not still.has_all(Set.of(@children(pid))))
    or (process.trigger is some(:sigusr1 | :sigusr2) and not still.has_all(@job()))
    or process.threads.any(call => {
      if call is :events(watch) { return @may_wake(pid, watch, still) }
      :transfer(at) = call else return false
      pipe = @pipes[at]
      pipe.is_named or (process.trigger is not none and not pipe.is_full and pipe.writers.has(pid))
    })
}

// Lets everyone move who can, and returns who's left. Those outside the group count as moving.
fn World.left_over(self, group: Set<Int>, counts_ways_out: Bool) -> Set<Int> {
  var still = copy group
  for _ in 0..group.size {
    for pid in still.keys() {
      if not @is_blocked(pid, still) or (counts_ways_out and @has_way_out(pid, still)) {
        still.swap_remove(pid)
      }
    }
  }

  still
}

// Whether the process's waits lead back to it, even if they lead elsewhere too.
pub fn World.is_on_a_cycle(self, pid: Int) -> Bool {
  var reached = Set<Int>()
  for _ in 0..@processes.size {
    for waiter in [pid] + reached.keys() {
      for call in @processes[waiter].threads {
        reached.extend(@obstacles(waiter, call).join([]))
        if call is :events(watch) { reached.extend(@enders(waiter, watch)) }
      }
    }
  }

  reached.has(pid)
}

// Those in the group who wait only for each other.
pub fn World.stalled(self, group: Set<Int>) -> Set<Int> { @left_over(group, false) }

// Those of them whom nothing else could wake either.
pub fn World.doomed(self, group: Set<Int>) -> Set<Int> { @left_over(group, true) }

// Whether a call would go on for ever, if these stayed as they are and all the others just exited.
pub fn World.outlasts(self, pid: Int, call: Call, left: Set<Int>) -> Bool {
  holders = @obstacles(pid, call).join([])
  if call is :events(watch) and not holders.is_empty() and not @hears_children(pid) {
    if watch.ends.all(end => left.has_any(Set.of(@across(end)))) { return true }
  }

  left.has_any(Set.of(holders))
}

// Who's left of the group, if the rest have gone and each one exits as soon as a wait of its ends.
pub fn World.stranded(self, group: Set<Int>) -> Set<Int> {
  var left = copy group
  for _ in 0..group.size {
    for pid in left.keys() {
      calls = @processes[pid].threads.filter(call => call is not :join)
      if calls.is_empty() or not calls.all(call => @outlasts(pid, call, left)) {
        left.swap_remove(pid)
      }
    }
  }

  left
}

fn World.spins(self, pid: Int) -> Bool {
  @processes[pid].threads.has(:spin) and not @processes[pid].is_hidden
}

// The members without whom one of the process's waits can't end, if its spares do nothing. There
// are none if one of those spares is running.
fn World.needed_by(self, pid: Int, members: Set<Int>) -> List<Int> {
  if @spins(pid) { return [] }
  @processes[pid].threads.flat_map(call => @obstacles(pid, call).flat_map(pids => {
    outside = pids.filter(other => not members.has(other))
    counts = if call is :wait(none) {
      not outside.any(child => @spins(child))
    } else {
      outside.is_empty()
    }

    pids.filter(other => counts and members.has(other))
  }))
}

fn World.led_to(self, pid: Int, members: Set<Int>) -> Set<Int> {
  var reached = Set<Int>(), pending = @needed_by(pid, members)
  while pending.pop() is some(next) {
    if reached.add(next) { pending.extend(@needed_by(next, members)) }
  }

  reached
}

// Every group in which each needs a member, among those whose files can all be seen.
pub fn World.needy_groups(self) -> List<Set<Int>> {
  var subsets: List<List<Int>> = [[]]
  for pid in @visible().filter(pid => not @processes[pid].has_unreceived_files) {
    if not @needed_by(pid, @visible()).is_empty() {
      subsets += subsets.map(some_of => some_of + [pid])
    }
  }

  subsets
    .map(pids => Set.of(pids))
    .filter(group => group.all(pid => not @needed_by(pid, group).is_empty()))
}

// The cycles of two or more that are at least a possible deadlock, if they hold up the job.
pub fn World.idle_cycles(self) -> List<Set<Int>> {
  @needy_groups()
    .filter(group => group.size >= 2 and group.all(pid => @led_to(pid, group) == group))
}

// Whether the job's waits lead to such a cycle, through a group that has no other way to move but
// by its spares. Those who are `excused` needn't lead to one themselves.
pub fn World.is_idled(self, excused: Set<Int> = Set()) -> Bool {
  on_cycles = Set.of(@idle_cycles().flat_map(cycle => cycle.keys()))
  @needy_groups().any(group => {
    behind = group.filter(pid => @led_to(pid, group).has_any(on_cycles))
    behind.has_any(@job()) and behind.union(excused).has_all(group)
  })
}

// The world in which these processes have no spare threads or children, and go on waiting for
// events.
pub fn World.without_spares(self, members: Set<Int>) -> World {
  var world = copy self
  for pid, edit process in world.processes {
    if members.has(process.parent) and not members.has(pid) { process.parent = 1 }
  }

  for pid in members {
    world.processes[pid].threads = @processes[pid].threads.filter(call => {
      obstacles = if call is :events(_) {
        @obstacles(pid, call)
      } else {
        world.obstacles(pid, call)
      }

      obstacles.any(pids => members.has_all(Set.of(pids)))
    })
  }

  world.is_patient = true
  world
}

// The world in which a thread that waits for some bytes has a twin for each request that /proc
// doesn't tell from its own, and that would keep it waiting too.
pub fn World.with_every_request(self) -> World {
  var world = copy self
  for pid, edit process in world.processes {
    for call in @processes[pid].threads {
      :lock(own) = call else continue
      for other in @requests().filter(other => own.kind != :flock and own.looks_like(other)) {
        twin = Call.lock(Claim { ..own, bytes: other.bytes, is_exclusive: other.is_exclusive })
        if not @obstacles(pid, twin).is_empty() { process.threads.push_unique(twin) }
      }
    }
  }

  world
}

pub fn World.visible(self) -> Set<Int> {
  Set.of(@processes.keys()).filter(pid => not @processes[pid].is_hidden)
}

pub fn World.hides_anyone(self) -> Bool { @visible().size < @processes.size }

pub fn World.lists(self, pid: Int) -> Bool { @secrecy == :files or not @processes[pid].is_hidden }

// The top process's descendants, as far as /proc lets them be traced.
pub fn World.job(self) -> Set<Int> {
  var job = Set.of([top])
  for pid, process in @processes {
    if job.has(process.parent) and @lists(pid) { job.add(pid) }
  }

  job
}

pub fn World.requests(self) -> List<Claim> {
  @processes.values().flat_map(process => {
    process.threads.filter_map(call => if call is :lock(wanted) { wanted } else { none })
  })
}
