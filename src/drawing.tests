// Draws worlds of the model at random.
import random { Rng }
import ./world {
  Call, Claim, Extra, Kind, Pipe, Process, Secrecy, Trigger, WaitCall, Watch, World, shell, top,
}

// The daemon is older than the job, and is hidden. The stranger is no relation either, but can be
// seen.
const stranger = 4
const daemon = 3
const exited_taker = 77

// What a plain world may be given, in this order. A later one may replace an earlier one's waits.
table Feature      | chance: F64 {
  upgrade          | 0.1
  receiver         | 0.15
  unshared_sleeper | 0.1
  stranger         | 0.08
  spare            | 0.3
  event_waits      | 0.4
  user_signal      | 0.2
  byte_workers     | 0.1
  pipeline         | 0.15
  session          | 0.4
}

// Some faults only show where all the waits are alike, so each world leans one way.
data Style { kinds: List<Kind>, pipe_share: F64 }

pub fn draw_world(edit rng: Rng) -> World {
  style = Style {
    kinds: rng.sample(Kind.all, rng.between(1, 3)),
    pipe_share: F64(rng.below(4)) / 4,
  }

  family = List.filled_by(rng.between(2, 6), at => top + at)
  var world = World {}
  world.draw_processes(edit rng, family)
  world.draw_pipes(edit rng, family)
  world.draw_locks(edit rng, style, family)
  world.draw_threads(edit rng, style)
  for feature in Feature.all {
    if rng.chance(feature.chance) { world.draw_feature(edit rng, feature, family) }
  }

  world.settle()
  world
}

fn draw_one(edit rng: Rng, pids: [Int]) -> Int { pids[rng.below(pids.size)] }

fn draw_some(edit rng: Rng, pids: [Int]) -> List<Int> {
  rng.sample(pids, if rng.chance(0.7) { 1 } else { 2 })
}

fn World.draw_processes(edit self, edit rng: Rng, family: [Int]) {
  has_secrets = rng.chance(0.4)
  if has_secrets {
    @processes[daemon] = Process { parent: 1, is_hidden: true }
    @secrecy = if rng.chance(0.5) { :files } else { Secrecy.all[rng.between(1, 2)] }
  }

  for pid in family {
    @processes[pid] = Process {
      parent: if pid == top or rng.chance(0.2) { shell } else { rng.between(top, pid - 1) },
      trigger: if rng.chance(0.2) { rng.choice(Trigger.all) } else { none },
      is_hidden: has_secrets and pid != top and rng.chance(0.25),
      has_unshared_files: rng.chance(0.5),
      waits_by: WaitCall.all[rng.below(3)],
    }
  }
}

fn World.draw_pipes(edit self, edit rng: Rng, family: [Int]) {
  for _ in 0..rng.between(1, 3) {
    @pipes.push(Pipe {
      readers: draw_some(edit rng, family),
      writers: draw_some(edit rng, family),
      is_full: rng.chance(0.5),
      is_named: rng.chance(0.1),
    })
  }
}

fn World.draw_locks(edit self, edit rng: Rng, style: Style, family: [Int]) {
  for _ in 0..rng.between(1, 6) {
    is_the_daemons = @processes.has(daemon) and rng.chance(0.2)
    owners: List<Int> = if is_the_daemons { [daemon] } else { draw_some(edit rng, family) }
    var lock = draw_claim(edit rng, style, owners)
    if lock.kind == :flock and rng.chance(0.3) { lock.taker = exited_taker }
    if not @held.any(held => held.shuts_out(lock)) { @grant(lock) }
  }
}

fn World.draw_threads(edit self, edit rng: Rng, style: Style) {
  for pid in @processes.keys() {
    var calls: List<Call> = [@draw_call(edit rng, style, pid)]
    if rng.chance(0.15) { calls.push(@draw_call(edit rng, style, pid)) }
    if rng.chance(0.15) { calls.insert(rng.below(2), :join) }
    @processes[pid].threads = calls
  }
}

fn draw_claim(edit rng: Rng, style: Style, owners: [Int]) -> Claim {
  kind = style.kinds[rng.below(style.kinds.size)]
  first = rng.below(2)
  Claim {
    file: if rng.chance(0.8) { 0 } else { 1 },
    kind,
    is_exclusive: rng.chance(0.5),
    bytes: (first, rng.between(first, 2)),
    taker: owners[0],
    owners: if kind == :posix { [owners[0]] } else { copy owners },
  }
}

fn World.draw_call(edit self, edit rng: Rng, style: Style, pid: Int) -> Call {
  children = @children(pid)
  match rng.below(20) {
    0 => :sleep
    1 => :pause
    2..=7 if not children.is_empty() =>
      :wait(if rng.chance(0.5) { rng.choice(children) } else { none })
    _ if pid != daemon and rng.chance(style.pipe_share) => {
      at = rng.below(@pipes.size)
      edit pipe = @pipes[at]
      if pipe.is_full { pipe.writers.push_unique(pid) } else { pipe.readers.push_unique(pid) }
      :transfer(at)
    }
    else => {
      // Requests go to a file that's locked, or few would have to wait.
      wanted = draw_claim(edit rng, style, [pid])
      aim = rng.choice(@held) else return :lock(wanted)
      :lock(Claim { ..wanted, file: aim.file, is_exclusive: rng.chance(0.7) })
    }
  }
}

fn World.draw_feature(edit self, edit rng: Rng, feature: Feature, family: [Int]) {
  match feature {
    :upgrade => @draw_upgrade(edit rng, family)
    :receiver => @draw_receiver(edit rng, family)
    :unshared_sleeper => @draw_unshared_sleeper(edit rng, family)
    :stranger => @draw_stranger(edit rng)
    :spare => @draw_spare(edit rng, family)
    :event_waits => @draw_event_waits(edit rng, family)
    :user_signal => @draw_user_signal(edit rng, family)
    :byte_workers => @draw_byte_workers(edit rng, family)
    :pipeline => @draw_pipeline(edit rng, family)
    :session => @draw_session(edit rng, family)
  }
}

// Gives a process an open-file read lock, which others may have inherited, and asks to make that
// exclusive. Someone else has a read lock that looks just the same.
fn World.draw_upgrade(edit self, edit rng: Rng, family: [Int]) {
  pid = draw_one(edit rng, family)
  others = Claim {
    file: 0,
    kind: :open_file,
    is_exclusive: false,
    bytes: (5, 5),
    taker: pid,
    owners: rng.sample(@processes.keys(), 1),
  }

  owners = Set.of([pid] + draw_some(edit rng, family)).keys()
  own = Claim { ..others, owners, upgradable: pid }
  @held += [others, own]
  @processes[pid].threads = [:lock(Claim { ..own, is_exclusive: true })]
}

// Puts a process to sleep before it has taken its files out of a socket.
fn World.draw_receiver(edit self, edit rng: Rng, family: [Int]) {
  edit receiver = @processes[draw_one(edit rng, family)]
  receiver.threads = [:sleep]
  receiver.has_unreceived_files = true
}

// Deals a process's files out between a thread that sleeps and one that waits for it.
fn World.draw_unshared_sleeper(edit self, edit rng: Rng, family: [Int]) {
  edit sleeper = @processes[draw_one(edit rng, family)]
  sleeper.threads = [:join, :sleep]
  sleeper.has_unshared_files = true
}

// Sends the stranger copies of some pipe ends and open-file locks, which it has yet to receive.
fn World.draw_stranger(edit self, edit rng: Rng) {
  @processes[stranger] = Process { parent: 1, has_unreceived_files: true }
  for edit pipe in @pipes {
    if rng.chance(0.5) { pipe.readers.push(stranger) }
    if rng.chance(0.5) { pipe.writers.push(stranger) }
  }

  for edit held in @held {
    if held.kind != :posix and rng.chance(0.5) { held.owners.push(stranger) }
  }
}

// Gives a process another thread or, if there's room, has it wait for any child and start one.
fn World.draw_spare(edit self, edit rng: Rng, family: [Int]) {
  pid = draw_one(edit rng, family)
  call: Call = if rng.chance(0.3) { :spin } else if rng.chance(0.3) { :pause } else { :sleep }
  if family.size < 6 and not @children(pid).is_empty() {
    @processes[pid].threads = [:wait(none)]
    @processes[top + family.size] = Process { parent: pid, threads: [call] }
  } else {
    @processes[pid].threads.push(call)
  }
}

// Puts one of a process's threads in epoll or poll, and has the process read a pipe.
fn World.draw_event_wait(edit self, edit rng: Rng, pid: Int) {
  at = rng.below(@processes[pid].threads.size)
  if @processes[pid].has_unreceived_files { return }
  if rng.chance(0.5) { @pipes[rng.below(@pipes.size)].readers.push_unique(pid) }

  var watch = Watch { is_epoll: rng.chance(0.5), has_time_limit: rng.chance(0.1) }
  extra: Extra = if rng.chance(0.8) { :null } else if rng.chance(0.5) { :socket } else { :terminal }
  if watch.is_epoll {
    watch.ends = @ends_held_by(pid).filter(_ => rng.chance(0.7))
    watch.registers_extra = extra != :null and rng.chance(0.5)
  }

  edit process = @processes[pid]
  process.threads[at] = :events(watch)
  process.extra = extra
  if rng.chance(0.1) { process.trigger = :sigchld }
}

fn World.draw_event_waits(edit self, edit rng: Rng, family: [Int]) {
  for pid in draw_some(edit rng, family) { @draw_event_wait(edit rng, pid) }
}

fn World.draw_user_signal(edit self, edit rng: Rng, family: [Int]) {
  signal: Trigger = if rng.chance(0.5) { :sigusr1 } else { :sigusr2 }
  for pid in draw_some(edit rng, family) { @processes[pid].trigger = signal }
}

// Makes a pipeline of some of the family. The first is blocked on a full pipe, those in the middle
// are in poll, and the last may be doing anything.
fn World.draw_pipeline(edit self, edit rng: Rng, family: [Int]) {
  able = family.filter(pid => not @processes[pid].has_unreceived_files)
  if able.size < 3 { return }
  var stages = rng.sample(able, rng.between(3, min(able.size, 4)))
  rng.shuffle(edit stages)
  for at, pid in stages[..stages.size - 1] {
    pipe = @pipes.size
    @pipes.push(Pipe { readers: [stages[at + 1]], writers: [pid], is_full: true, is_named: false })
    edit process = @processes[pid]
    process.output = pipe
    process.extra = :null
    process.threads = [
      if at == 0 {
        :transfer(pipe)
      } else {
        :events(Watch { is_epoll: false, has_time_limit: false })
      },
    ]
  }

  if rng.chance(0.2) {
    @pipes[@pipes.size - 1].is_full = false
    @processes[stages[stages.size - 1]].threads = [:transfer(@pipes.size - 1)]
  }
}

// Has one of the family lead a session, which most of the younger ones are in.
fn World.draw_session(edit self, edit rng: Rng, family: [Int]) {
  leader = family[rng.below(family.size - 1)]
  @has_terminals = rng.chance(0.8)
  for pid in family {
    if pid == leader or (pid > leader and rng.chance(0.9)) { @processes[pid].leader = leader }
    @processes[pid].ignores_sighup = rng.chance(0.3)
  }
}

// Gives each of the family a byte of its own, and has most of them ask for one or two of the
// others.
fn World.draw_byte_workers(edit self, edit rng: Rng, family: [Int]) {
  locks = family.map(pid => {
    Claim {
      file: 1,
      kind: :open_file,
      is_exclusive: true,
      bytes: (pid, pid),
      taker: pid,
      owners: [pid],
    }
  })

  for at, own in locks {
    @held.push(own)
    if @processes[own.taker].has_unreceived_files or rng.chance(0.25) { continue }
    first = family[(at + rng.between(1, family.size - 1)) % family.size]
    bytes = (first, if rng.chance(0.2) and first + 1 != own.taker { first + 1 } else { first })
    @processes[own.taker].threads = [:lock(Claim { ..own, bytes })]
  }
}
