// Reads one thread, and finds the processes that could end its wait.
import ./activity { Activity, Child, Direction, Numbering }
import ./census { Census, Opening, read_descriptor, read_status }
import ./events { Events }
import ./inheritance { may_have_hidden_holder, possible_receivers }
import ./kernel { FileId, Proc }
import ./locks { Lock, Request }
import ./procfs { Status }
import ./requests { follow_flock, follow_range_lock }
import ./survey { Survey }
import ./wait_graph { Need, need_from }

// The pipe or the locked file that a thread is waiting on.
pub data Target { inode: u64, path: Text? }

pub data Thread {
  id: Int,
  switches: u64,
  activity: Activity,
  target: Target? = none,
  pipe: FileId? = none,  // the one that it's reading or writing
  needs: List<Need> = [],

  // If /proc doesn't show which bytes it asked for, what each request that it may have made would
  // need. Its `needs` are then all of those together, though only some of them are really its own.
  alternatives: List<List<Need>> = [],

  request: Request? = none,
  events: Frozen<Events>? = none,
  may_have_hidden_helper: Bool = false,  // someone unseen may share the pipe, or a lock in its way
  may_have_hidden_blocker: Bool = false,  // someone unseen may have another lock in its way
  receivers: List<Int> = [],  // those who may have that pipe or lock waiting in a socket
  blocks_sigterm: Bool = false,
  tracer: Int? = none,
}

// Those who are seen to be able to end its wait, even if that isn't followed.
pub fn Thread.helpers(self) -> List<Int> {
  if @events is some(events) { events.helpers() } else { @needs.flat_map(need => need.helpers) }
}

pub fn Thread.is_ambiguous(self) -> Bool { not @alternatives.is_empty() }

pub fn Thread.followed_events(self) -> read Events? {
  if @needs.is_empty() { none } else { (try @events).value }
}

// Whether its wait might outlast all the helpers that are seen.
pub fn Thread.may_wait_on_unseen(self) -> Bool {
  @may_have_hidden_helper or @may_have_hidden_blocker
}

pub fn Thread.may_have_asked_for(self, lock: Lock) -> Bool {
  @request is some(request) and request.may_be(lock)
}

pub fn read_thread(census: Census, numbering: Numbering, pid: Int, id: Int) -> Thread {
  // A thread that's hidden, or in a wait that isn't followed, needs nobody. So it can't be stuck.
  claim if succeeds and not result.needs.is_empty() { is_followed(result.activity) }

  syscall = procfs.parse_syscall(kernel.read_text(:of(id, :syscall))) catch :hidden { none }
  wchan = kernel.read_text(:of(id, :wchan)) catch _ { "0" }  // Some kernels have no such file.

  // This is read after the call, so that its count of switches shows if the thread has left that.
  status = read_status(id)
  doing = activity.decode(numbering, status, syscall, wchan)
  var thread = Thread {
    id,
    switches: status.switches,
    activity: doing,
    blocks_sigterm: status.blocks_sigterm,
    tracer: if status.tracer == 0 { none } else { status.tracer },
  }

  thread.find_needs(census, pid) catch why {
    // If the descriptor is gone, the thread has moved on.
    instead: Activity = if why is :gone { :running } else { :hidden }
    return Thread { id, switches: status.switches, activity: instead }
  }

  thread
}

spec fn is_followed(activity: Activity) -> Bool {
  activity is :on_child(_) | :on_pipe(_, _) | :on_flock(_, _) | :on_range_lock(_, _)
}

fn Thread.find_needs(edit self, census: Census, pid: Int) {
  require @needs.is_empty()
  claim if succeeds and not @needs.is_empty() { is_followed(@activity) }

  match @activity {
    :on_child(wanted) => @needs = [child_need(census, pid, @id, wanted)]
    :on_pipe(fd, direction) => @follow_pipe(census, fd, direction)
    :on_flock(fd, is_exclusive) => follow_flock(edit self, census, pid, fd, is_exclusive)
    :on_range_lock(fd, kind) => follow_range_lock(edit self, census, pid, fd, kind)
    else => {}
  }
}

// This is done for all of a process's threads at once, so that they can share one survey.
pub fn follow_events(census: Census, pid: Int, edit threads: [Thread]) {
  if not threads.any(thread => thread.activity is :on_events(_, _)) { return }
  var survey = Survey(census, pid)
  for edit thread in threads { thread.follow_events(census, edit survey) }
}

fn Thread.follow_events(edit self, census: Census, edit survey: Survey) {
  :on_events(list, _) = @activity else return
  events = survey.events(census, @id, list) catch why {
    // Another thread may have closed the epoll, and the wait goes on regardless.
    if why is :hidden { @activity = :hidden }
    return
  }

  // If it has woken since it was read, it may have closed whatever woke it.
  if events.is_followed() {
    status = some(read_status(@id)) catch _ { none }
    some(Status { state: :sleeping, switches, .. }) = status else {
      @activity = :running
      return
    }

    @switches = switches
  }

  @wait_for(events)
}

pub fn Thread.wait_for(edit self, events: Frozen<Events>) {
  // A wait that may be for a socket needs nobody, so it can't be in a cycle. Any other wait that's
  // followed keeps what it could be watching, for the doubts.
  claim if not @needs.is_empty() { @events is some(kept) and kept.sockets.is_empty() }

  is_followed = events.is_followed()
  @events = events
  @needs = if is_followed { [events.need()] } else { [] }
  @may_have_hidden_helper = is_followed and events.may_have_hidden_peer
  @receivers = if is_followed { events.receivers } else { [] }
}

fn child_need(census: Census, pid: Int, thread: Int, wanted: Child) -> Need {
  // A tracer's wait also ends when anything that it traces stops.
  children = Set.of(census.children_of(pid) + census.tracees_of(thread)).keys().sorted()
  helpers = match wanted {
    :any_child => children
    :with_id(id) => children.filter(child => id_known_to(census, pid, child) == id)
    :with_pidfd(fd) => {
      process = read_descriptor(thread, fd).process
      children.filter(child => process == child)
    }
  }

  Need { helpers, kind: :children }
}

// A process in a container knows its children by their IDs there.
fn id_known_to(census: Census, parent: Int, child: Int) -> Int? {
  depth = census.entries[parent].status.inner_pids.size
  if depth == 0 { child } else { census.entries[child].status.inner_pids.get(depth - 1) }
}

fn Thread.follow_pipe(edit self, census: Census, fd: Int, direction: Direction) {
  file = Proc.identify(@id, fd)
  if file.kind is not :pipe {
    @activity = :on_other_file(fd, direction)
    return
  }

  own = read_descriptor(@id, fd)
  openings = census.openings_of(@id, own)
  other_ends = openings.filter(opening => match direction {
    :reading => opening.descriptor.can_write
    :writing => opening.descriptor.can_read
  })

  @target = Target { inode: own.inode, path: Proc.path_of(@id, fd) }
  @pipe = file
  @allow_for_unseen_holders(census, openings)
  @needs = [need_from(other_ends.map(opening => opening.pid))]
}

pub fn Thread.allow_for_unseen_holders(edit self, census: Census, openings: [Opening]) {
  holders = openings.map(opening => opening.pid)
  if may_have_hidden_holder(census, holders) { @may_have_hidden_helper = true }
  @receivers = possible_receivers(census, holders)
}
