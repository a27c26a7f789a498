// What a deadlock is, in the terms of SPEC.md and NOTES.md. The claims hold the program to this, so
// it only reads what the looks found, and calls none of the code that judges them.
import ./locks { Lock }
import ./look { Case, Look, Sighting }
import ./procfs { Status }
import ./threads { Thread }
import ./wait_graph { Need, Wakeup, WaitGraph }

// Bits of a SigCgt mask. Runtimes catch the routine signals without being asked.
const sigusr1: u64 = 0x200
const sigusr2: u64 = 0x800
const sigalrm: u64 = 0x2000
const sigterm: u64 = 0x4000
const sigvtalrm: u64 = 0x2000000
const routine_signals: u64 = 0x1800004ea

// Someone in sight could meet the need, and nobody outside the group.
pub spec fn is_left_to(need: Need, group: Set<Int>) -> Bool {
  need.helpers.size > 0 and every helper in need.helpers { group.has(helper) }
}

// All that it may need, whichever request it has made.
pub spec fn needs_of(thread: Thread) -> [Need] {
  match thread.wait {
    :unfollowed => []
    :known(needs) | :ambiguous(needs, _) => needs
  }
}

spec fn acts_for_itself(thread: Thread) -> Bool { thread.activity is not :exited | :on_own_threads }

// None of its threads can go on until a member of the group does, if each that's waiting for a lock
// has asked for the worst that it may have.
pub spec fn may_be_blocked_by(process: Sighting, group: Set<Int>) -> Bool {
  (any thread in process.threads { acts_for_itself(thread) }) and every thread in process.threads {
    if acts_for_itself(thread) {
      any need in needs_of(thread) { is_left_to(need, group) }
    }
  }
}

// That's so whoever asked for which bytes.
pub spec fn is_blocked_by(process: Sighting, group: Set<Int>) -> Bool {
  may_be_blocked_by(process, group) and every thread in process.threads {
    if thread.wait is :ambiguous(_, by_request) {
      every needs in by_request {
        any need in needs { is_left_to(need, group) }
      }
    }
  }
}

pub spec fn is_blocked_in(case: Case, process: Sighting, group: Set<Int>) -> Bool {
  match case {
    :best_case => is_blocked_by(process, group)
    :worst_case => may_be_blocked_by(process, group)
  }
}

// Only members share its epoll, or hold the other ends of the pipes that it could be watching,
// whatever was guessed.
pub spec fn hears_only_from(thread: Thread, group: Set<Int>) -> Bool {
  opaque
  if thread.wait is not :unfollowed and thread.events is some(events) {
    (every sharer in events.sharers { group.has(sharer) }) and every pipe in events.pipes {
      every peer in pipe.peers { group.has(peer) }
    }
  }
}

// Nor could an outsider run its SIGCHLD handler by exiting, or wake it with an event.
pub spec fn depends_only_on(process: Sighting, group: Set<Int>) -> Bool {
  is_blocked_by(process, group)
    and (every child in process.watched_children { group.has(child) })
    and every thread in process.threads { hears_only_from(thread, group) }
}

spec fn is_alive(process: Sighting) -> Bool {
  any thread in process.threads { thread.activity is not :exited }
}

pub spec fn catches_user_signal(process: Sighting) -> Bool {
  opaque
  (process.handlers.mask & (sigusr1 | sigusr2)) != 0
}

// The group has every process of the job that could still send a signal.
pub spec fn has_all_senders(look: Look, group: Set<Int>) -> Bool {
  every pid, process in look.processes {
    if process.is_in_job and is_alive(process) { group.has(pid) }
  }
}

// Nor could any of the job outside the group run its handler for SIGUSR1 or SIGUSR2.
pub spec fn is_shut_in(look: Look, pid: Int, group: Set<Int>) -> Bool {
  look.processes.has(pid)
    and depends_only_on(look.processes[pid], group)
    and if catches_user_signal(look.processes[pid]) { has_all_senders(look, group) }
}

// It's the same process, and none of its threads ran or changed its wait.
pub spec fn never_ran(before: Sighting, after: Sighting) -> Bool {
  before.stat.started == after.stat.started
    and before.threads.size == after.threads.size
    and every at, thread in before.threads {
      thread.id == after.threads[at].id
        and thread.switches == after.threads[at].switches
        and thread.activity == after.threads[at].activity
        and thread.target == after.threads[at].target
    }
}

pub spec fn is_always_still(looks: [Look], pid: Int, last: Sighting) -> Bool {
  every look in looks {
    look.processes.has(pid) and never_ran(look.processes[pid], last)
  }
}

pub spec fn may_time_out(process: Sighting) -> Bool {
  caught = process.handlers.mask
  process.has_timer or ((caught & sigalrm) != 0 and (caught & sigvtalrm) == 0)
}

pub spec fn waits_on_named_pipe(process: Sighting) -> Bool {
  any thread in process.threads {
    thread.activity is :on_pipe(_, _) and thread.target is some(pipe) and pipe.path is not none
  }
}

pub spec fn catches_on_purpose(process: Sighting) -> Bool {
  opaque
  (process.handlers.mask & ~routine_signals) != 0
}

// It catches a signal on purpose, and reads a pipe that the handler could write to.
pub spec fn may_wake_itself(pid: Int, process: Sighting) -> Bool {
  catches_on_purpose(process) and any thread in process.threads {
    thread.activity is :on_pipe(_, :reading)
      and any need in needs_of(thread) { need.helpers.has(pid) }
  }
}

// Its event wait might end with no help from those at the other ends of its pipes. This covers all
// that it could be watching, and not just what was guessed.
pub spec fn may_get_an_event(process: Sighting, thread: Thread) -> Bool {
  opaque
  thread.wait is not :unfollowed
    and thread.events is some(events)
    and (thread.activity is :on_events(_, true)
      or events.others.size > 0
      or any pipe in events.pipes {
        pipe.is_named or (pipe.is_own and catches_on_purpose(process))
      })
}

// Some look after the first showed that nobody unseen holds its pipes or locks.
pub spec fn has_no_unseen_holder(looks: [Look], pid: Int) -> Bool {
  any at in 1..looks.size {
    looks[at].processes.get(pid) is some(seen)
      and every thread in seen.threads { not thread.may_have_hidden_helper }
  }
}

// Some look after the first showed that no unseen child could wake it.
pub spec fn has_no_unseen_child(looks: [Look], pid: Int) -> Bool {
  any at in 1..looks.size {
    looks[at].processes.get(pid) is some(seen) and not seen.may_await_unseen_child
  }
}

// It stood still, and only those it's seen to wait for could wake it.
pub spec fn has_no_way_out(looks: [Look], pid: Int, last: Sighting) -> Bool {
  opaque
  is_always_still(looks, pid, last)
    and not may_time_out(last)
    and not waits_on_named_pipe(last)
    and not may_wake_itself(pid, last)
    and (every thread in last.threads { not may_get_an_event(last, thread) })
    and has_no_unseen_holder(looks, pid)
    and has_no_unseen_child(looks, pid)
}

// Every member is in a deadlock within the group, or is stuck for good behind one.
pub spec fn is_stuck_for_good(looks: [Look], group: Set<Int>) -> Bool {
  opaque
  every pid in group {
    looks.size >= 3
      and looks[looks.size - 1].processes.get(pid) is some(last)
      and has_no_way_out(looks, pid, last)
      and every look in looks { is_shut_in(look, pid, group) }
  }
}

pub spec fn has_job_member(look: Look, group: Set<Int>) -> Bool {
  any pid in group {
    look.processes.get(pid) is some(process) and process.is_in_job
  }
}

// Its count of bytes read and written is the same in both looks, or is missing from one.
pub spec fn has_steady_count(earlier: Look, later: Look, pid: Int) -> Bool {
  before = earlier.processes.get(pid)?.bytes_moved
  after = later.processes.get(pid)?.bytes_moved
  before is none or after is none or before == after
}

// A deadlock that has to be reported: it's beyond doubt, and some of the job is in or behind it.
pub spec fn is_real_deadlock(looks: [Look], group: Set<Int>) -> Bool {
  opaque
  looks.size >= 3
    and is_stuck_for_good(looks, group)
    and has_job_member(looks[looks.size - 1], group)
    and every pid in group {
      has_steady_count(looks[looks.size - 2], looks[looks.size - 1], pid)
    }
}

// Every look found this thread of the process in the same wait, and it never woke in between.
pub spec fn never_woke(looks: [Look], pid: Int, last: Sighting, thread: Thread) -> Bool {
  opaque
  every look in looks {
    look.processes.get(pid) is some(seen)
      and seen.stat.started == last.stat.started
      and any other in seen.threads {
        other.id == thread.id
          and other.switches == thread.switches
          and other.activity == thread.activity
          and other.target == thread.target
      }
  }
}

pub spec fn has_busy_thread(looks: [Look], pid: Int, last: Sighting) -> Bool {
  opaque
  any thread in last.threads {
    every look in looks {
      look.processes.get(pid) is some(seen)
        and any other in seen.threads { other.id == thread.id and other.activity is :running }
    }
  }
}

pub spec fn is_busy(looks: [Look], pid: Int) -> Bool {
  opaque
  every look in looks {
    look.processes.get(pid) is some(seen)
      and any thread in seen.threads { thread.activity is :running }
  }
}

// The need leads to another member, and can't be met without a member. A wait for any child counts
// if none of the children outside the group was running at every look.
pub spec fn takes_a_member(looks: [Look], pid: Int, need: Need, group: Set<Int>) -> Bool {
  opaque
  (any helper in need.helpers { helper != pid and group.has(helper) })
    and every helper in need.helpers {
      group.has(helper) or (need.kind is :children and not is_busy(looks, helper))
    }
}

// One of its threads has waited for the group all along, and no spare was running at every look.
pub spec fn is_stalled_by(looks: [Look], pid: Int, group: Set<Int>) -> Bool {
  looks.size > 0
    and looks[looks.size - 1].processes.get(pid) is some(last)
    and not has_busy_thread(looks, pid, last)
    and any thread in last.threads {
      never_woke(looks, pid, last, thread)
        and any need in needs_of(thread) { takes_a_member(looks, pid, need, group) }
    }
}

// At least a possible deadlock. As each waits for another, they're cycles of two or more and those
// behind them, and some are in the job.
pub spec fn stalls_the_job(looks: [Look], group: Set<Int>) -> Bool {
  opaque
  looks.size > 0
    and has_job_member(looks[looks.size - 1], group)
    and every pid in group { is_stalled_by(looks, pid, group) }
}

// The waiter is in the group, and isn't stopped. Once these processes had exited, its need would
// still be up to the group, even if all the others just exited too. A pipe or a lock lasts as long
// as any of its holders. A parent that waits for any child is taken to go on and wait for the rest,
// and so is an event waiter.
pub spec fn outlasts(need: Need, stopped: Set<Int>, group: Set<Int>) -> Bool {
  need.is_kept_by_waiter
    or any helper in need.helpers { group.has(helper) and not stopped.has(helper) }
}

// The group would survive them, and its members would go on waiting for each other.
pub spec fn stays_stuck(graph: WaitGraph, group: Set<Int>, stopped: Set<Int>) -> Bool {
  every pid in group {
    not stopped.has(pid)
      and graph.wakeups.get(pid) is some(wakeups)
      and wakeups.size > 0
      and every wakeup in wakeups {
        any need in wakeup.needs { outlasts(need, stopped, group) }
      }
  }
}

// It holds the very lock or pipe end that one of its threads is waiting for the members to let go
// of.
pub spec fn is_in_its_own_way(graph: WaitGraph, pid: Int, members: Set<Int>) -> Bool {
  graph.wakeups.get(pid) is some(wakeups) and any wakeup in wakeups {
    any need in wakeup.needs {
      (need.is_kept_by_waiter or need.helpers.has(pid)) and is_left_to(need, members)
    }
  }
}

// It can't end without one of these, or it's a wait for any child and one of these is a child.
pub spec fn depends_on(wakeup: Wakeup, members: Set<Int>) -> Bool {
  any need in wakeup.needs {
    is_left_to(need, members)
      or (need.kind is :children and any child in need.helpers { members.has(child) })
  }
}

pub spec fn goes_on(wakeup: Wakeup, stopped: Set<Int>, group: Set<Int>) -> Bool {
  any need in wakeup.needs { outlasts(need, stopped, group) }
}

// A thread that isn't waiting for the members is a spare, and is left out.
pub spec fn all_go_on(
  wakeups: [Wakeup],
  members: Set<Int>,
  stopped: Set<Int>,
  group: Set<Int>,
) -> Bool {
  opaque
  (any wakeup in wakeups { depends_on(wakeup, members) }) and every wakeup in wakeups {
    goes_on(wakeup, stopped, group) or not depends_on(wakeup, members)
  }
}

// Like `stays_stuck`, for some of the members, if no spare did anything.
pub spec fn stays_stalled(
  graph: WaitGraph,
  members: Set<Int>,
  group: Set<Int>,
  stopped: Set<Int>,
) -> Bool {
  members.has_all(group) and every pid in group {
    not stopped.has(pid)
      and graph.wakeups.get(pid) is some(wakeups)
      and all_go_on(wakeups, members, stopped, group)
  }
}

// One of the stopped is process 1, or is first in a container that this process may be in.
pub spec fn may_lose_its_container(look: Look, pid: Int, stopped: Set<Int>) -> Bool {
  opaque
  any first in stopped {
    first == 1
      or (look.processes.get(first) is some(leader)
        and look.processes.get(pid) is some(process)
        and leader.inner_pids.last() == 1
        and process.inner_pids.size >= leader.inner_pids.size)
  }
}

// One of the stopped leads its terminal's session, and it doesn't ignore SIGHUP.
pub spec fn may_be_hung_up(look: Look, pid: Int, stopped: Set<Int>) -> Bool {
  opaque
  any leader in stopped {
    look.processes.get(leader) is some(process) and process.exposed_to_hangup.has(pid)
  }
}

pub spec fn may_be_request_of(thread: Thread, lock: Lock) -> Bool {
  match thread.request {
    none => false
    some(:exactly(own)) => lock == own
    some(:one_like(own)) =>
      is_same_file(lock, own) and lock.kind == own.kind and lock.pid == own.pid
  }
}

spec fn is_same_file(a: Lock, b: Lock) -> Bool { a.device == b.device and a.inode == b.inode }

// Two requests that outlive the stopped, may be different processes', and can't both be granted.
pub spec fn are_rivals(a: Lock, b: Lock, stopped: Set<Int>) -> Bool {
  not stopped.has(a.pid)
    and not stopped.has(b.pid)
    and (a.pid != b.pid or a.pid <= 0)
    and is_same_file(a, b)
    and (a.kind == :flock) == (b.kind == :flock)
    and (a.is_exclusive or b.is_exclusive)
    and not (a.last_byte < b.first_byte or b.last_byte < a.first_byte)
}

pub spec fn has_rival(queue: [Lock], at: Int, stopped: Set<Int>) -> Bool {
  0 <= at < queue.size
    and any other in 0..queue.size { other != at and are_rivals(queue[at], queue[other], stopped) }
}

pub spec fn may_lose_its_lock(look: Look, thread: Thread, stopped: Set<Int>) -> Bool {
  any at, request in look.requests {
    may_be_request_of(thread, request) and has_rival(look.requests, at, stopped)
  }
}

// It waits for a child whose exit would be reported to some other tracer first.
pub spec fn hears_after_tracer(look: Look, parent: Thread) -> Bool {
  parent.activity is :on_child(_) and any need in needs_of(parent) {
    any child in need.helpers {
      look.processes.get(child) is some(process)
        and any thread in process.threads { thread.tracer is some(id) and id != parent.id }
    }
  }
}

// It's in epoll, so this is no guess. A registered pipe that it has open would lose every holder of
// its other end, and no other process would be left to take that event.
pub spec fn sees_a_pipe_close(thread: Thread, stopped: Set<Int>) -> Bool {
  thread.activity is :on_events(:in_epoll(_), _)
    and thread.events is some(events)
    and (every sharer in events.sharers { stopped.has(sharer) })
    and any pipe in events.pipes {
      not pipe.is_own
        and not pipe.is_borrowed
        and pipe.peers.size > 0
        and every peer in pipe.peers { stopped.has(peer) }
    }
}

// All that it's seen to wait for goes with these processes.
pub spec fn loses_its_obstacles(look: Look, thread: Thread, stopped: Set<Int>) -> Bool {
  opaque
  thread.wait is not :unfollowed
    and (every need in needs_of(thread) { is_left_to(need, stopped) })
    and not hears_after_tracer(look, thread)
    and if thread.activity is :on_events(_, _) { sees_a_pipe_close(thread, stopped) }
}

// Its wait ends when these processes exit, whoever wins a lock and whatever the unseen do.
pub spec fn is_surely_freed(look: Look, thread: Thread, stopped: Set<Int>) -> Bool {
  loses_its_obstacles(look, thread, stopped)
    and not thread.may_have_hidden_helper
    and not thread.may_have_hidden_blocker
    and not may_lose_its_lock(look, thread, stopped)
}

// A plain `kill` ends it at once: SIGTERM has its default action, some live thread will take it,
// and no tracer can hold it back. The first process of a PID namespace is spared default actions.
pub spec fn dies_of_sigterm(pid: Int, status: Status, threads: [Thread]) -> Bool {
  pid != 1
    and status.inner_pids.last() != 1
    and not status.ignores_sigterm
    and (status.handlers.mask & sigterm) == 0
    and (any thread in threads { thread.activity is not :exited and not thread.blocks_sigterm })
    and every thread in threads { thread.tracer is none }
}

// The system hides what one of its threads is doing, and none is seen to run.
pub spec fn is_hidden(process: Sighting) -> Bool {
  (any thread in process.threads { thread.activity is :hidden })
    and every thread in process.threads { thread.activity is not :running }
}
