// Reads one thread, and finds the processes that could end its wait.
import ./activity { Activity, Child, Direction, Numbering }
import ./census { Census, Opening, read_descriptor, read_status }
import ./events { Events, Survey }
import ./guess { Levels, guess }
import ./inheritance { may_have_hidden_holder, possible_receivers }
import ./kernel { FileId, Proc, Unseen }
import ./locks { Lock, LockKind }
import ./procfs { Descriptor, Status }
import ./wait_graph { Need }

// The pipe or the locked file that a thread is waiting on.
pub data Target { inode: u64, path: Text? }

// What a thread that's waiting for a lock has asked for.
pub type Request =
  | exactly(Lock)
  | one_like(Lock)  // any in /proc/locks with the same file, kind and ID

pub data Thread {
  id: Int,
  switches: u64,
  activity: Activity,
  target: Target? = none,
  pipe: FileId? = none,  // the one that it's reading or writing
  needs: List<Need> = [],

  // If /proc doesn't show which bytes it asked for, what each request that it may have made would
  // need. Its `needs` are then all of those together, though only some of them are really its own.
  alternatives: List<List<Need>> = [],

  request: Request? = none,
  events: Frozen<Events>? = none,
  may_have_hidden_helper: Bool = false,  // someone unseen may share the pipe, or a lock in its way
  may_have_hidden_blocker: Bool = false,  // someone unseen may have another lock in its way
  receivers: List<Int> = [],  // those who may have that pipe or lock waiting in a socket
  blocks_sigterm: Bool = false,
  tracer: Int? = none,
}

// Those who are seen to be able to end its wait, even if that isn't followed.
pub fn Thread.helpers(self) -> List<Int> {
  if @events is some(events) { events.helpers() } else { @needs.flat_map(need => need.helpers) }
}

pub fn Thread.is_ambiguous(self) -> Bool { not @alternatives.is_empty() }

pub fn Thread.followed_events(self) -> read Events? {
  if @needs.is_empty() { none } else { (try @events).value }
}

// Whether its wait might outlast all the helpers that are seen.
pub fn Thread.may_wait_on_unseen(self) -> Bool {
  @may_have_hidden_helper or @may_have_hidden_blocker
}

pub fn Thread.may_have_asked_for(self, lock: Lock) -> Bool {
  match @request {
    none => false
    some(:exactly(own)) => lock == own
    some(:one_like(own)) =>
      lock.file() == own.file() and lock.kind == own.kind and lock.pid == own.pid
  }
}

pub fn read_thread(census: Census, numbering: Numbering, pid: Int, id: Int) -> Thread {
  // A thread that's hidden, or in a wait that isn't followed, needs nobody. So it can't be stuck.
  claim if succeeds and not result.needs.is_empty() { is_followed(result.activity) }

  syscall = procfs.parse_syscall(kernel.read_text(:of(id, :syscall))) catch :hidden { none }
  wchan = kernel.read_text(:of(id, :wchan)) catch _ { "0" }  // Some kernels have no such file.

  // This is read after the call, so that its count of switches shows if the thread has left that.
  status = read_status(id)
  doing = activity.decode(numbering, status, syscall, wchan)
  var thread = Thread {
    id,
    switches: status.switches,
    activity: doing,
    blocks_sigterm: status.blocks_sigterm,
    tracer: if status.tracer == 0 { none } else { status.tracer },
  }

  thread.find_needs(census, pid) catch why {
    // If the descriptor is gone, the thread has moved on.
    instead: Activity = if why is :gone { :running } else { :hidden }
    return Thread { id, switches: status.switches, activity: instead }
  }

  thread
}

spec fn is_followed(activity: Activity) -> Bool {
  activity is :on_child(_) | :on_pipe(_, _) | :on_flock(_, _) | :on_range_lock(_, _)
}

fn Thread.find_needs(edit self, census: Census, pid: Int) {
  require @needs.is_empty()
  claim if succeeds and not @needs.is_empty() { is_followed(@activity) }

  match @activity {
    :on_child(wanted) => @needs = [child_need(census, pid, @id, wanted)]
    :on_pipe(fd, direction) => @follow_pipe(census, fd, direction)
    :on_flock(fd, is_exclusive) => {
      own = read_descriptor(@id, fd)
      @follow_lock(census, pid, own, [Lock { kind: :flock, is_exclusive, pid, inode: own.inode }])
    }
    :on_range_lock(fd, kind) => @follow_range_lock(census, pid, fd, kind)
    else => {}
  }
}

// This is done for all of a process's threads at once, so that they can share one survey.
pub fn follow_events(census: Census, pid: Int, edit threads: [Thread]) {
  if not threads.any(thread => thread.activity is :on_events(_, _)) { return }
  var survey = Survey(census, pid)
  for edit thread in threads { thread.follow_events(census, edit survey) }
}

fn Thread.follow_events(edit self, census: Census, edit survey: Survey) {
  :on_events(list, _) = @activity else return
  events = survey.events(census, @id, list) catch why {
    // Another thread may have closed the epoll, and the wait goes on regardless.
    if why is :hidden { @activity = :hidden }
    return
  }

  // If it has woken since it was read, it may have closed whatever woke it.
  if events.is_followed() {
    status = some(read_status(@id)) catch _ { none }
    some(Status { state: :sleeping, switches, .. }) = status else {
      @activity = :running
      return
    }

    @switches = switches
  }

  @wait_for(events)
}

fn Thread.wait_for(edit self, events: Frozen<Events>) {
  // A wait that may be for a socket needs nobody, so it can't be in a cycle. Any other wait that's
  // followed keeps what it could be watching, for the doubts.
  claim if not @needs.is_empty() { @events is some(kept) and kept.sockets.is_empty() }

  is_followed = events.is_followed()
  @events = events
  @needs = if is_followed { [events.need()] } else { [] }
  @may_have_hidden_helper = is_followed and events.may_have_hidden_peer
  @receivers = if is_followed { events.receivers } else { [] }
}

pub fn Thread.is_guessed(self) -> Bool {
  @activity is :on_events(:in_memory, _) and @events is not none
}

// Notes the pipes that its wait proves to be full or empty.
pub fn Thread.note_levels(self, edit levels: Levels) {
  if @activity is :on_pipe(_, direction) and @pipe is some(id) { levels.note_wait(id, direction) }
  if @activity is :on_events(:in_epoll(_), _) and @events is some(events) {
    for pipe in events.pipes {
      if pipe.is_unready { levels.note_wait(pipe.id, pipe.direction) }
    }
  }
}

// Guesses again for a process's threads in poll or select, which all share one guess.
pub fn revise_guess(edit threads: [Thread], edit levels: Levels) {
  events = threads.first_where(thread => thread.is_guessed())?.events else return
  if not events.pipes.any(pipe => levels.full.has(pipe.id)) { return }
  wanted = guess(events.value, levels)
  if wanted == events.wanted { return }
  for pipe in wanted {
    if pipe.direction is :writing { levels.full.add(pipe.id) }
  }

  revised = Frozen.of(Events { ..events.value, wanted })
  for edit thread in threads {
    if thread.is_guessed() { thread.wait_for(revised) }
  }
}

fn child_need(census: Census, pid: Int, thread: Int, wanted: Child) -> Need {
  // A tracer's wait also ends when anything that it traces stops.
  children = Set.of(census.children_of(pid) + census.tracees_of(thread)).keys().sorted()
  helpers = match wanted {
    :any_child => children
    :with_id(id) => children.filter(child => id_known_to(census, pid, child) == id)
    :with_pidfd(fd) => {
      process = read_descriptor(thread, fd).process
      children.filter(child => process == child)
    }
  }

  Need { helpers, kind: :children }
}

// A process in a container knows its children by their IDs there.
fn id_known_to(census: Census, parent: Int, child: Int) -> Int? {
  depth = census.entries[parent].status.inner_pids.size
  if depth == 0 { child } else { census.entries[child].status.inner_pids.get(depth - 1) }
}

fn Thread.follow_pipe(edit self, census: Census, fd: Int, direction: Direction) {
  file = Proc.identify(@id, fd)
  if file.kind is not :pipe {
    @activity = :on_other_file(fd, direction)
    return
  }

  own = read_descriptor(@id, fd)
  openings = openings_of(census, @id, own)
  other_ends = openings.filter(opening => match direction {
    :reading => opening.descriptor.can_write
    :writing => opening.descriptor.can_read
  })

  @target = Target { inode: own.inode, path: Proc.path_of(@id, fd) }
  @pipe = file
  @allow_for_unseen_holders(census, openings)
  @needs = [need_from(other_ends.map(opening => opening.pid))]
}

fn Thread.allow_for_unseen_holders(edit self, census: Census, openings: [Opening]) {
  holders = openings.map(opening => opening.pid)
  if may_have_hidden_holder(census, holders) { @may_have_hidden_helper = true }
  @receivers = possible_receivers(census, holders)
}

// A call's byte range is in its own memory, so this looks for it in /proc/locks. That doesn't name
// the thread, or for an :open_file lock the process, so several requests may fit.
fn Thread.follow_range_lock(
  edit self,
  census: Census,
  pid: Int,
  fd: Int,
  kind: LockKind,
  ruled_out: Set<Lock> = Set(),
) {
  own = read_descriptor(@id, fd)
  lock_table = census.lock_table else fail Unseen.hidden
  requests = Set.of(lock_table.requests.filter(request => {
    request.kind == kind and request.inode == own.inode and (kind != :posix or request.pid == pid)
  }))

  @follow_lock(census, pid, own, requests.difference(ruled_out).keys())
}

// Narrows down what it may have asked for, given requests that are known to be other threads'.
pub fn Thread.rule_out(edit self, census: Census, pid: Int, requests: Set<Lock>) {
  :on_range_lock(fd, kind) = @activity else return
  if not @is_ambiguous() or not requests.any(request => @may_have_asked_for(request)) { return }
  var narrowed = Thread { ..self, request: none }
  narrowed.follow_range_lock(census, pid, fd, kind, requests) catch _ { return }
  self = narrowed
}

// The thread has made one of these requests.
fn Thread.follow_lock(edit self, census: Census, pid: Int, own: Descriptor, requests: [Lock]) {
  var openings = openings_of(census, @id, own)
  if edit openings.first_where(opening => opening.pid == pid and opening.descriptor == own)
      is some(waiter) {
    // It isn't waiting for the lock that it's upgrading.
    waiter.descriptor.locks.retain(held => requests.all(request => request.kind != held.kind))
  }

  holders = lock_holders(census, own.inode, openings)
  var blockers = List<Map<Lock, List<Int>>>()
  for request in on_file_of(holders, requests) {
    others = holders.filter((held, _) => is_in_the_way(census, own, request, held))
    has_unseen_blocker = may_be_blocked_unseen(census, own, request, others)

    // A request that only this thread's own locks are in the way of is someone else's.
    is_unblocked = others.is_empty() and not has_unseen_blocker
    if is_unblocked and own.locks.any(held => held.conflicts_with(request)) { continue }
    blockers.push(others)
    if has_unseen_blocker { @may_have_hidden_blocker = true }

    // If a lock in its way looks just like its own, all who seem to hold that may only be sharing
    // this open file, while the real holder is out of sight.
    if others.any((held, _) => held.kind == request.kind and own.locks.has(held)) {
      @may_have_hidden_helper = true
    }

    @request = if @request is none { :exactly(Lock { ..request, pid }) } else { :one_like(request) }
  }

  // A POSIX lock isn't inherited, so it has no holder but the one that's seen.
  if blockers.any(found => found.any((held, _) => held.kind != :posix)) {
    @allow_for_unseen_holders(census, openings)
  }

  @target = Target { inode: own.inode, path: Proc.path_of(@id, own.fd) }
  possible = Set.of(blockers.map(found => needs_to_pass(found))).into_list()
  @needs = if possible.is_empty() { [need_from([])] } else { Set.of(possible.join([])).into_list() }
  @alternatives = []
  if possible.any(needs => needs.size < @needs.size) {
    @needs.sort_by(need => need.helpers[..])
    @alternatives = merged(possible)
  }
}

// Requests that each have one lock in their way count as one, which any of their holders could let
// through. That says the same, and a file may have a thousand of them.
fn merged(alternatives: [List<Need>]) -> List<List<Need>> {
  var helpers = List<Int>(), rest = List<List<Need>>()
  for needs in alternatives {
    if needs is [only] and not only.helpers.is_empty() {
      helpers.extend(only.helpers)
    } else {
      rest.push(needs)
    }
  }

  if not helpers.is_empty() { rest.push([need_from(helpers)]) }
  rest
}

fn needs_to_pass(locks: Map<Lock, List<Int>>) -> List<Need> {
  if locks.is_empty() {
    [need_from([])]
  } else {
    Set.of(locks.map((_, pids) => need_from(pids))).keys()
  }
}

// Files on different devices may have the same number, and only the locks that are held on this one
// say which device it's on. A request for an flock was read from the call, so it has none yet.
fn on_file_of(holders: Map<Lock, List<Int>>, requests: [Lock]) -> List<Lock> {
  if holders.is_empty() { return [] }
  device = holders.key_at(0).device
  requests
    .filter(request => request.kind == :flock or request.device == device)
    .map(request => Lock { ..request, device })
}

// Returns each lock on the file, with all who could release it. That's read from their descriptors,
// since /proc/locks only names whoever took it, such as a `flock` command that exited long ago.
fn lock_holders(census: Census, inode: u64, openings: [Opening]) -> Map<Lock, List<Int>> {
  var holders = Map<Lock, List<Int>>()
  for opening in openings {
    for held in opening.descriptor.locks { holders.get_or_insert(held, []).push(opening.pid) }
  }

  lock_table = census.lock_table else return holders
  for held in lock_table.held {
    if held.inode == inode and census.coverage.hidden.has(held.pid) {
      holders.get_or_insert(held, []).push(held.pid)
    }
  }

  holders
}

// Whether /proc/locks may have a lock in the request's way besides those whose holders were found.
fn may_be_blocked_unseen(
  census: Census,
  own: Descriptor,
  request: Lock,
  found: Map<Lock, List<Int>>,
) -> Bool {
  lock_table = census.lock_table else return true
  in_the_way = lock_table.held.filter(held => is_in_the_way(census, own, request, held))

  // Of two locks that look alike, the descriptors that were found may all be for the same one.
  has_twins = Set.of(in_the_way).size < in_the_way.size
  in_the_way.any(held => not found.has(held)) or (has_twins and census.may_omit_files())
}

fn is_in_the_way(census: Census, own: Descriptor, request: Lock, held: Lock) -> Bool {
  held.file() == request.file()
    and held.conflicts_with(request)
    and not is_own(census, own, request, held)
}

// An owner's locks never block its own request. Two open files may hold read locks that look just
// alike, and only their number in /proc/locks shows that one is someone else's.
fn is_own(census: Census, own: Descriptor, request: Lock, held: Lock) -> Bool {
  if held.kind != request.kind { return false }
  if held.kind == :posix { return held.pid == request.pid }
  if not own.locks.has(held) { return false }
  lock_table = census.lock_table else return true
  lock_table.held.count(other => other == held) <= 1
}

// Returns every descriptor on the machine that leads to the same file as this one. It only asks the
// file system where the numbers leave a doubt, since a dead network mount would never answer.
pub fn openings_of(census: Census, task: Int, own: Descriptor) -> List<Opening> {
  census.openings_numbered(own.inode).filter(opening => {
    if opening.descriptor.mount == own.mount { return true }
    file = Proc.identify(opening.task, opening.descriptor.fd) catch :gone { return false }

    file == Proc.identify(task, own.fd)
  })
}

fn need_from(pids: [Int]) -> Need { Need { helpers: Set.of(pids).keys().sorted() } }
