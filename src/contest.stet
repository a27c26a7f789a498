// Finds the waiters who would compete for a lock, once its holders had been stopped.
import ./locks { Lock }
import ./look { Look }
import ./rules { are_rivals, has_rival, may_be_request_of, may_lose_its_lock }
import ./threads { Thread }

// Waiters for one file who can't all have what they want at once.
pub type Contest {
  pub readonly example: Thread,   // one of the waiters
  pub readonly shown: List<Int>,  // those that the look took in
  pub readonly others: Int,       // how many more there are
  pub readonly is_certain: Bool,  // whether nobody unseen could keep the file locked
}

// Returns both sides of each conflict between a released thread's request and another survivor's.
pub fn contested_requests(look: Look, stopped: Set<Int>, released: [Thread]) -> List<Lock> {
  claim every thread in released {
    is_among(thread, result) == may_lose_its_lock(look, thread, stopped)
  }

  queue = look.requests
  var is_contending = List.filled(queue.size, false)
  for at, request in queue {
    invariant every marked in 0..queue.size {
      if is_contending[marked] { has_rival(queue, marked, stopped) }
    }

    invariant every done in 0..at {
      if has_rival(queue, done, stopped)
          and any thread in released { may_be_request_of(thread, queue[done]) } {
        is_contending[done]
      }
    }

    if released.any(thread => thread.may_have_asked_for(request)) {
      mark_rivals(queue, at, stopped, edit is_contending)
    }
  }

  var contending = List<Lock>()
  for at, request in queue {
    if is_contending[at] { contending.push(request) }
  }

  contending
}

fn mark_rivals(queue: [Lock], at: Size, stopped: Set<Int>, edit marks: List<Bool>) {
  require at < queue.size and marks.size == queue.size
  claim marks.size == queue.size
  claim if has_rival(queue, at, stopped) { marks[at] }
  claim every other in 0..queue.size {
    marks[other] == (old marks)[other] or (marks[other] and has_rival(queue, other, stopped))
  }

  for other in 0..queue.size {
    invariant marks[at] or every done in 0..other {
      done == at or not are_rivals(queue[at], queue[done], stopped)
    }

    if other == at or not compete(queue[at], queue[other], stopped) { continue }
    marks[at] = true
    marks[other] = true
  }
}

fn compete(request: Lock, other: Lock, stopped: Set<Int>) -> Bool {
  claim result == are_rivals(request, other, stopped)
    and result == are_rivals(other, request, stopped)

  is_same_waiter = request.names_a_process() and other.pid == request.pid
  request.file() == other.file()
    and other.conflicts_with(request)
    and not is_same_waiter
    and not stopped.has(request.pid)
    and not stopped.has(other.pid)
}

// Returns a contest for each file where one of the released threads could lose to a survivor.
// Those who are left out are never shown in one.
pub fn find_contests(
  look: Look,
  left_out: Set<Int>,
  released: [Thread],
  contested: [Lock],
) -> List<Contest> {
  contested
    .group_by(request => request.file())
    .map((_, requests) => {
      involved = released.filter(thread => is_among(thread, requests))
      shown = look.shown().filter(pid => {
        not left_out.has(pid)
          and look.processes[pid].threads.any(thread => is_among(thread, requests))
      })

      Contest {
        example: involved.first() else panic("each conflict has a released thread on one side"),
        shown,
        others: count_others(requests, Set.of(shown)),
        is_certain: not involved.any(thread => thread.may_wait_on_unseen()),
      }
    })
    .sorted_by(contest => contest.example.id)
}

// Each request with no name counts as a process, unless it may be that of one who's shown.
fn count_others(requests: [Lock], shown: Set<Int>) -> Int {
  named = Set.of(requests.filter(request => request.names_a_process()).map(request => request.pid))
  unnamed = requests.count(request => not request.names_a_process())
  named.difference(shown).size + max(unnamed - shown.difference(named).size, 0)
}

pub fn is_among(thread: Thread, requests: [Lock]) -> Bool {
  requests.any(request => thread.may_have_asked_for(request))
}
