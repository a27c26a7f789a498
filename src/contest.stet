// Finds the waiters who would compete for a lock, once its holders had been stopped.
import ./locks { Lock, LockedFile }
import ./look { Look }
import ./threads { Thread }

// Waiters for one file who can't all have what they want at once.
pub type Contest {
  requests: List<Lock>,
  pub readonly example: Thread,   // one of the waiters
  pub readonly shown: List<Int>,  // those that the look took in
  pub readonly others: Int,       // how many more there are
  pub readonly is_certain: Bool,  // whether nobody unseen could keep the file locked
}

pub fn Contest.involves(self, thread: Thread) -> Bool { is_among(thread, @requests) }

// Returns a contest for each file where one of the released threads could lose to a survivor.
pub fn find_contests(look: Look, stopped: Set<Int>, released: [Thread]) -> List<Contest> {
  var queues = Map<LockedFile, List<Lock>>()
  for request in look.awaited {
    if not stopped.has(request.pid) { queues.get_or_insert(request.file(), []).push(request) }
  }

  queues
    .filter_map((_, queue) => {
      requests = in_conflict(queue, released)
      example = try released.first_where(thread => is_among(thread, requests))
      shown = look.processes.keys().filter(pid => {
        not stopped.has(pid)
          and look.processes[pid].threads.any(thread => is_among(thread, requests))
      })

      others = count_others(requests, Set.of(shown))
      is_certain =
        not released.any(thread => thread.may_wait_on_unseen() and is_among(thread, requests))
      some(Contest { requests, example, shown, others, is_certain })
    })
    .sorted_by(contest => contest.example.id)
}

// Returns both sides of each conflict between a released thread's request and another process's.
fn in_conflict(queue: [Lock], released: [Thread]) -> List<Lock> {
  var is_contending = List.filled(queue.size, false)
  for at, request in queue {
    if not released.any(thread => thread.may_have_asked_for(request)) { continue }
    for other_at, other in queue {
      is_same_waiter = other_at == at or (is_named(request) and other.pid == request.pid)
      if is_same_waiter or not other.conflicts_with(request) { continue }
      is_contending[at] = true
      is_contending[other_at] = true
    }
  }

  var contending = List<Lock>()
  for at, request in queue {
    if is_contending[at] { contending.push(request) }
  }

  contending
}

// Each request with no name counts as a process, unless it may be that of one who's shown.
fn count_others(requests: [Lock], shown: Set<Int>) -> Int {
  named = Set.of(requests.filter(is_named).map(request => request.pid))
  unnamed = requests.count(request => not is_named(request))
  named.difference(shown).size + max(unnamed - shown.difference(named).size, 0)
}

// /proc/locks gives -1 for an :open_file request, and 0 for one from outside our PID namespace.
fn is_named(request: Lock) -> Bool { request.pid > 0 }

fn is_among(thread: Thread, requests: [Lock]) -> Bool {
  requests.any(request => thread.may_have_asked_for(request))
}
