// Which request for a lock is whose. A call's byte range is in the job's memory, which stays
// unread, so it's looked for in /proc/locks. That doesn't name the thread, or for an :open_file
// lock the process, so several requests may fit one thread. They're narrowed down twice: as each
// thread is read, by the locks on its file, and once the look has all its processes, by the other
// threads.
import ./activity { Numbering }
import ./census { Census, read_descriptor }
import ./kernel { Proc, Unseen }
import ./lock_waits {
  Blockers, Holders, allow_for_the_unseen, blockers_of, find_holders, wait_behind,
}
import ./locks { Lock, LockKind, Request }
import ./look { Sighting }
import ./procfs { Descriptor }
import ./reader { read_threads }
import ./threads { Target, Thread }

// An flock is for the whole file, so the call says all that there is to know.
pub fn follow_flock(edit thread: Thread, census: Census, pid: Int, fd: Int, is_exclusive: Bool) {
  own = read_descriptor(thread.id, fd)
  request = Lock { kind: :flock, is_exclusive, pid, inode: own.inode }
  follow_one_of(edit thread, census, pid, own, [request])
}

pub fn follow_range_lock(
  edit thread: Thread,
  census: Census,
  pid: Int,
  fd: Int,
  kind: LockKind,
  ruled_out: Set<Lock> = Set(),
) {
  own = read_descriptor(thread.id, fd)
  lock_table = census.lock_table else fail Unseen.hidden
  fitting = Set.of(lock_table.requests.filter(request => {
    request.kind == kind and request.inode == own.inode and (kind != :posix or request.pid == pid)
  }))

  follow_one_of(edit thread, census, pid, own, fitting.difference(ruled_out).keys())
}

fn follow_one_of(edit thread: Thread, census: Census, pid: Int, own: Descriptor, fitting: [Lock]) {
  openings = census.openings_of(thread.id, own)
  holders = find_holders(census, openings, pid, own, fitting)
  (possible, blockers) = possible_requests(census, own, holders, fitting)
  thread.target = Target { inode: own.inode, path: Proc.path_of(thread.id, own.fd) }
  thread.request = as_request(possible, pid)
  thread.wait = wait_behind(blockers)
  allow_for_the_unseen(edit thread, census, openings, blockers)
}

// Returns those of the requests that the locks on the file allow to be this waiter's, and what's in
// the way of each.
fn possible_requests(
  census: Census,
  own: Descriptor,
  holders: Holders,
  fitting: [Lock],
) -> (List<Lock>, List<Blockers>) {
  var possible = List<Lock>(), by_request = List<Blockers>()
  for request in on_file_of(holders, fitting) {
    blockers = blockers_of(census, own, request, holders)

    // A request that only this waiter's own locks are in the way of is someone else's.
    if blockers.are_absent() and own.locks.any(held => held.conflicts_with(request)) { continue }
    possible.push(request)
    by_request.push(blockers)
  }

  (possible, by_request)
}

// Files on different devices may have the same number, and only the locks that are held on this one
// say which device it's on. A request for an flock was read from the call, so it has none yet.
fn on_file_of(holders: Holders, requests: [Lock]) -> List<Lock> {
  if holders.is_empty() { return [] }
  device = holders.key_at(0).device
  requests
    .filter(request => request.kind == :flock or request.device == device)
    .map(request => Lock { ..request, device })
}

fn as_request(possible: [Lock], pid: Int) -> Request? {
  last = try possible.last()
  if possible.size == 1 { :exactly(Lock { ..last, pid }) } else { :one_like(last) }
}

// If a thread can only have made one of the requests that name no process, nobody else made that.
pub fn match_requests(census: Census, edit processes: Map<Int, Sighting>) {
  listed = census.lock_table?.requests else return
  var matched = Set<Lock>()
  while processes.any((_, process) => process.is_ambiguous()) {
    known = matched.size
    matched.extend(accounted_for(listed, processes))
    if matched.size == known { return }
    for pid, edit process in processes {
      for edit thread in process.threads { rule_out(edit thread, census, pid, matched) }
    }
  }
}

// A request may be listed several times, and then it takes as many threads to account for it.
fn accounted_for(listed: [Lock], processes: Map<Int, Sighting>) -> List<Lock> {
  var unmatched = Map<Lock, Int>()
  for request in listed { unmatched.increment(request) }
  for _, process in processes {
    for thread in process.threads {
      if thread.request is some(:exactly(lock)) and lock.kind == :open_file {
        unmatched.get_or_insert(lock.without_process(), 0) -= 1
      }
    }
  }

  listed.filter(request => unmatched[request] <= 0)
}

// Narrows down what a thread may have asked for, given requests that are known to be others'.
fn rule_out(edit thread: Thread, census: Census, pid: Int, matched: Set<Lock>) {
  :on_range_lock(fd, kind) = thread.activity else return
  if not thread.wait.is_ambiguous() { return }
  if not matched.any(request => thread.may_have_asked_for(request)) { return }
  var narrowed = copy thread
  follow_range_lock(edit narrowed, census, pid, fd, kind, matched) catch _ { return }
  thread = narrowed
}

// Returns the requests in /proc/locks, completed with what the threads show.
pub fn all_requests(census: Census, numbering: Numbering, seen: Map<Int, Sighting>) -> List<Lock> {
  var requests: List<Lock> = census.lock_table?.requests else []
  listed = Set.of(requests)
  var missing = seen.map((_, process) => missing_from(listed, process.threads)).join([])

  // In a container it leaves out an flock whose taker has exited, as `flock 9` does, and the whole
  // queue behind it. Those waiters are found among the processes that have the file open.
  inodes = Set.of(missing.filter(request => request.kind == :flock).map(request => request.inode))
  openings = inodes.keys().flat_map(inode => census.openings_numbered(inode))
  for pid in Set.of(openings.map(opening => opening.pid)) {
    if seen.has(pid) { continue }
    others = read_threads(census, numbering, pid) catch _ { continue }
    missing.append(missing_from(listed, others))
  }

  // It lists an :open_file request, but without its process.
  for request in missing {
    unnamed = requests.find(request.without_process())
    if unnamed is some(at) { requests[at] = request } else { requests.push(request) }
  }

  requests
}

fn missing_from(listed: Set<Lock>, threads: [Thread]) -> List<Lock> {
  threads.filter_map(thread => {
    if thread.request is some(:exactly(lock)) and not listed.has(lock) { lock } else { none }
  })
}
