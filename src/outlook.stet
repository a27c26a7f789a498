// Decides what may be promised to each process that stopping some others would let go.
import ./contest { Contest, contested_requests, find_contests, is_among }
import ./locks { Lock }
import ./look { Look }
import ./rules {
  hears_after_tracer, is_surely_freed, loses_its_obstacles, may_lose_its_lock, sees_a_pipe_close,
}
import ./threads { Thread }

pub type Prospect =
  | freed(Thread)  // one whose wait is sure to end
  | takes_turns
  | could_be_freed

pub data Outlook { prospects: List<(Int, Prospect)>, contests: List<Contest> }

// The unpromised may compete for a lock, but aren't named among those who would get a turn.
pub fn foresee(look: Look, stopped: Set<Int>, pids: [Int], unpromised: Set<Int>) -> Outlook {
  claim result.prospects.size == pids.size
  claim every at, pid in pids {
    result.prospects[at].0 == pid and is_true_of(result.prospects[at].1, look, pid, stopped)
  }

  released = released_threads(look, stopped, pids)
  contested = contested_requests(look, stopped, released)
  var prospects = List<(Int, Prospect)>()
  for at, pid in pids {
    invariant prospects.size == at

    prospects.push((pid, prospect_of(look, pid, stopped, contested)))
  }

  Outlook {
    prospects,
    contests: find_contests(look, stopped.union(unpromised), released, contested),
  }
}

// A process is said to be freed just if one of its threads surely is.
pub spec fn is_true_of(prospect: Prospect, look: Look, pid: Int, stopped: Set<Int>) -> Bool {
  opaque
  look.processes.get(pid) is some(process) and match prospect {
    :freed(thread) => process.threads.has(thread) and is_surely_freed(look, thread, stopped)
    :takes_turns | :could_be_freed => every thread in process.threads {
      not is_surely_freed(look, thread, stopped)
    }
  }
}

fn prospect_of(look: Look, pid: Int, stopped: Set<Int>, contested: [Lock]) -> Prospect {
  proved require look.processes.has(pid)
  proved require every thread in look.processes[pid].threads {
    if loses_its_obstacles(look, thread, stopped) {
      is_among(thread, contested) == may_lose_its_lock(look, thread, stopped)
    }
  }

  claim is_true_of(result, look, pid, stopped)

  var has_contest = false
  for thread in look.processes[pid].threads {
    if not is_released(look, thread, stopped) { continue }
    if is_among(thread, contested) {
      has_contest = true
    } else if not thread.may_wait_on_unseen() {
      return :freed(thread)
    }
  }

  if has_contest { :takes_turns } else { :could_be_freed }
}

fn released_threads(look: Look, stopped: Set<Int>, pids: [Int]) -> List<Thread> {
  claim every pid in pids {
    look.processes.has(pid) and every thread in look.processes[pid].threads {
      if loses_its_obstacles(look, thread, stopped) { result.has(thread) }
    }
  }

  pids.flat_map(
    pid => look.processes[pid].threads.filter(thread => is_released(look, thread, stopped))
  )
}

// Whether all that a thread is seen to be waiting for would go with the stopped processes.
fn is_released(look: Look, thread: Thread, stopped: Set<Int>) -> Bool {
  claim result == loses_its_obstacles(look, thread, stopped)

  thread.wait.is_followed()
    and thread.wait.possible_needs().all(need => need.is_up_to(stopped))
    and not waits_on_tracer(look, thread)
    and (thread.activity is not :on_events(_, _) or would_see_a_pipe_close(thread, stopped))
}

// A guess promises nothing, and nor does a child's exit, since SIGCHLD may be blocked.
fn would_see_a_pipe_close(thread: Thread, stopped: Set<Int>) -> Bool {
  claim result == sees_a_pipe_close(thread, stopped)

  if thread.activity is not :on_events(:in_epoll(_), _) { return false }
  events = thread.events else return false
  events.sharers.all(sharer => stopped.has(sharer)) and events.pipes.any(pipe => {
    is_closed = not pipe.peers.is_empty() and pipe.peers.all(peer => stopped.has(peer))
    is_closed and not pipe.is_own and not pipe.is_borrowed
  })
}

// A child's exit is reported to its tracer first, and only reaches the parent if that collects it.
fn waits_on_tracer(look: Look, parent: Thread) -> Bool {
  claim result == hears_after_tracer(look, parent)

  parent.activity is :on_child(_) and parent.wait.possible_needs().any(need => {
    need.helpers.any(
      child => look.processes[child].threads.any(
        thread => thread.tracer is some(id) and id != parent.id
      )
    )
  })
}
