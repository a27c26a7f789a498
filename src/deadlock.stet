// Decides when waiting in a cycle may be called a deadlock.
import ./look { Look, Sighting }
import ./rules {
  catches_on_purpose, catches_user_signal, depends_only_on, has_all_senders, is_shut_in,
  has_no_unseen_child, has_no_unseen_holder, has_no_way_out, is_always_still, is_stuck_for_good,
  may_get_an_event, may_time_out, may_wake_itself, never_ran, waits_on_named_pipe,
}
import ./threads { Thread }
import ./wait_graph {
  Need, Wakeup, WaitGraph, are_up_to, is_closed, stuck_among, stuck_if_these_are,
}

// A look isn't instant. With three, all of the middle one falls in a time when nobody in the cycle
// ran.
pub const min_looks = 3

// Whether nothing might end its waits, so long as all that it waits for are stuck. doubts.stet asks
// the same questions, to say why a cycle isn't certain.
fn is_beyond_doubt(looks: [Look], pid: Int, process: Sighting) -> Bool {
  require looks.size > 0
  claim result == has_no_way_out(looks, pid, process)

  stood_still(looks, pid, process)
    and not may_have_timer(process)
    and not is_on_named_pipe(process)
    and not may_feed_own_pipe(pid, process)
    and not process.threads.any(thread => may_get_stray_event(process, thread))
    and not may_have_unseen_holder(looks, pid)
    and not may_have_unseen_child(looks, pid)
}

fn beyond_doubt(looks: [Look]) -> Set<Int> {
  require looks.size > 0
  claim every pid: Int {
    result.has(pid)
      == (looks[looks.size - 1].processes.get(pid) is some(last)
        and has_no_way_out(looks, pid, last))
  }

  var found = Set<Int>()
  for pid, process in looks[looks.size - 1].processes {
    if is_beyond_doubt(looks, pid, process) { found.add(pid) }
  }

  found
}

// Whether every look found this process in the same waits, and it never ran in between.
pub fn stood_still(looks: [Look], pid: Int, process: Sighting) -> Bool {
  claim result == is_always_still(looks, pid, process)

  looks.all(look => look.processes.get(pid) is some(seen) and is_unchanged(seen, process))
}

fn is_unchanged(before: Sighting, after: Sighting) -> Bool {
  claim result == never_ran(before, after)

  before.stat.started == after.stat.started
    and before.threads.size == after.threads.size
    and every at in 0..before.threads.size { is_same_wait(before.threads[at], after.threads[at]) }
}

pub fn is_same_wait(before: Thread, after: Thread) -> Bool {
  before.id == after.id
    and before.switches == after.switches
    and before.activity == after.activity
    and before.target == after.target
}

pub fn may_have_timer(process: Sighting) -> Bool {
  claim result == may_time_out(process)

  process.has_timer or process.handlers.expects_alarm()
}

pub fn is_on_named_pipe(process: Sighting) -> Bool {
  claim result == waits_on_named_pipe(process)

  process.threads.any(thread => {
    thread.activity is :on_pipe(_, _) and thread.target is some(pipe) and pipe.path is not none
  })
}

// A handler that writes to the process's own pipe is a usual way to wait for a signal.
pub fn may_feed_own_pipe(pid: Int, process: Sighting) -> Bool {
  claim result == may_wake_itself(pid, process)

  has_handler(process) and process.threads.any(thread => {
    thread.activity is :on_pipe(_, :reading)
      and thread.wait.possible_needs().any(need => need.helpers.has(pid))
  })
}

fn has_handler(process: Sighting) -> Bool {
  claim result == catches_on_purpose(process)

  process.handlers.expects_any_signal()
}

// Whether its event wait might end with no help from those at the other ends of its pipes.
fn may_get_stray_event(process: Sighting, thread: Thread) -> Bool {
  claim result == may_get_an_event(process, thread)

  has_time_limit(thread)
    or not other_files_of(thread).is_empty()
    or not named_pipes_of(thread).is_empty()
    or not handlers_pipes_of(process, thread).is_empty()
}

pub fn has_time_limit(thread: Thread) -> Bool {
  thread.activity is :on_events(_, true) and thread.followed_events() is not none
}

// These three return descriptors that its event wait could be watching.
pub fn other_files_of(thread: Thread) -> List<Int> { thread.followed_events()?.others else [] }

pub fn named_pipes_of(thread: Thread) -> List<Int> {
  events = thread.followed_events() else return []
  events.pipes.filter_map(pipe => if pipe.is_named { pipe.fd } else { none })
}

// Those of the pipes that one of its own signal handlers might write to.
pub fn handlers_pipes_of(process: Sighting, thread: Thread) -> List<Int> {
  events = thread.followed_events() else return []
  events.pipes.filter_map(pipe => if pipe.is_own and has_handler(process) { pipe.fd } else { none })
}

// One clear look is enough, since those who stand still give their files to nobody new. The first
// doesn't count, as it's taken before they're seen to stand still.
pub fn may_have_unseen_holder(looks: [Look], pid: Int) -> Bool {
  require looks.size > 0
  claim result == not has_no_unseen_holder(looks, pid)

  not looks[1..].any(look => {
    look.processes.get(pid) is some(seen)
      and not seen.threads.any(thread => thread.may_have_hidden_helper)
  })
}

// Nor do they start a child, so the same goes for this.
pub fn may_have_unseen_child(looks: [Look], pid: Int) -> Bool {
  require looks.size > 0
  claim result == not has_no_unseen_child(looks, pid)

  not looks[1..].any(look => {
    look.processes.get(pid) is some(seen) and not seen.may_await_unseen_child
  })
}

// Adds a wakeup that any of these processes could bring about. That alone doesn't make one stuck.
fn also_woken_by(take wakeups: List<Wakeup>, pids: [Int]) -> List<Wakeup> {
  claim every group: Set<Int> {
    are_up_to(result, group)
      == (are_up_to(old wakeups, group) and every pid in pids { group.has(pid) })
  }

  if wakeups.is_empty() or pids.is_empty() { return wakeups }
  wakeups + [Wakeup { needs: [Need { helpers: copy pids }] }]
}

// Besides its threads' waits, a child's exit may run a SIGCHLD handler, which could close a pipe or
// release a lock. And an event wait may hear from someone whom the guess left out.
fn own_wakeups(process: Sighting) -> List<Wakeup> {
  claim every group: Set<Int> { are_up_to(result, group) == depends_only_on(process, group) }

  also_woken_by(process.wakeups(:best_case), process.watched_children + process.event_wakers())
}

fn heeds_user_signal(process: Sighting) -> Bool {
  claim result == catches_user_signal(process)

  not process.handlers.user_signals().is_empty()
}

// Any of the senders may also run its handler for SIGUSR1 or SIGUSR2.
fn all_wakeups(look: Look, pid: Int, senders: [Int]) -> List<Wakeup> {
  proved require every group: Set<Int> {
    (every sender in senders { group.has(sender) }) == has_all_senders(look, group)
  }

  claim every group: Set<Int> { are_up_to(result, group) == is_shut_in(look, pid, group) }

  process = look.processes[pid]
  wakeups = own_wakeups(process)
  if heeds_user_signal(process) { also_woken_by(wakeups, senders) } else { wakeups }
}

fn graph_with_handlers(look: Look) -> WaitGraph {
  claim every pid: Int {
    every group: Set<Int> {
      result.is_held_by(pid, group) == is_shut_in(look, pid, group)
    }
  }

  senders = look.senders()
  var wakeups = Map<Int, List<Wakeup>>()
  for pid, _ in look.processes { wakeups[pid] = all_wakeups(look, pid, senders) }
  WaitGraph { wakeups }
}

fn graphs_of(looks: [Look]) -> List<WaitGraph> { looks.map(look => graph_with_handlers(look)) }

// Returns the processes that are in a deadlock, or are stuck for good behind one.
pub fn deadlocked(looks: [Look]) -> Set<Int> {
  claim is_stuck_for_good(looks, result)
  claim every group: Set<Int> {
    if is_stuck_for_good(looks, group) { result.has_all(group) }
  }

  claim is_closed(graphs_of(looks), result)

  if looks.size < min_looks { return Set() }
  stuck_among(graphs_of(looks), beyond_doubt(looks))
}

// Returns the group, and all who would be stuck for good if it were.
pub fn stuck_along_with(looks: [Look], group: Set<Int>) -> Set<Int> {
  require looks.size > 0

  stuck_if_these_are(graphs_of(looks), group, beyond_doubt(looks).union(group))
}
