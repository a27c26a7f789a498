// Who is in the way of a request for a lock, and what that leaves a thread waiting for.
// requests.stet works out which requests the thread may have made.
import ./census { Census, Opening }
import ./locks { Lock }
import ./procfs { Descriptor }
import ./threads { Thread, Wait }
import ./wait_graph { Need, need_from }

// Each lock, with all who could release it.
pub type Holders = Map<Lock, List<Int>>

// What's in the way of one request.
pub data Blockers {
  seen: Holders,
  may_be_more: Bool,  // /proc/locks may have another lock in its way, whose holders weren't found

  // One of them looks just like the waiter's own. All who seem to hold that may then only be
  // sharing the waiter's open file, while the real holder is out of sight.
  has_twin_of_own: Bool,
}

pub fn Blockers.are_absent(self) -> Bool { @seen.is_empty() and not @may_be_more }

// Returns the locks on the file that a thread is waiting for, apart from any that it's upgrading.
// They're read from the descriptors, since /proc/locks only names whoever took one, such as a
// `flock` command that exited long ago.
pub fn find_holders(
  census: Census,
  openings: [Opening],
  pid: Int,
  own: Descriptor,
  requests: [Lock],
) -> Holders {
  own_at = openings.find_where(opening => opening.pid == pid and opening.descriptor == own)
  var holders = Map<Lock, List<Int>>()
  for at, opening in openings {
    for held in opening.descriptor.locks {
      is_upgraded = own_at == at and requests.any(request => request.kind == held.kind)
      if not is_upgraded { holders.get_or_insert(held, []).push(opening.pid) }
    }
  }

  lock_table = census.lock_table else return holders
  for held in lock_table.held {
    if held.inode == own.inode and census.coverage.hidden.has(held.pid) {
      holders.get_or_insert(held, []).push(held.pid)
    }
  }

  holders
}

pub fn blockers_of(census: Census, own: Descriptor, request: Lock, holders: Holders) -> Blockers {
  seen = holders.filter((held, _) => is_in_the_way(census, own, request, held))
  may_be_more = may_be_blocked_unseen(census, own, request, seen)
  has_twin_of_own = seen.any((held, _) => held.kind == request.kind and own.locks.has(held))
  Blockers { seen, may_be_more, has_twin_of_own }
}

// Whether /proc/locks may have a lock in the request's way besides those whose holders were found.
fn may_be_blocked_unseen(census: Census, own: Descriptor, request: Lock, found: Holders) -> Bool {
  lock_table = census.lock_table else return true
  in_the_way = lock_table.held.filter(held => is_in_the_way(census, own, request, held))

  // Of two locks that look alike, the descriptors that were found may all be for the same one.
  has_twins = Set.of(in_the_way).size < in_the_way.size
  in_the_way.any(held => not found.has(held)) or (has_twins and census.may_omit_files())
}

fn is_in_the_way(census: Census, own: Descriptor, request: Lock, held: Lock) -> Bool {
  held.file() == request.file()
    and held.conflicts_with(request)
    and not is_own(census, own, request, held)
}

// An owner's locks never block its own request. Two open files may hold read locks that look just
// alike, and only their number in /proc/locks shows that one is someone else's.
fn is_own(census: Census, own: Descriptor, request: Lock, held: Lock) -> Bool {
  if held.kind != request.kind { return false }
  if held.kind == :posix { return held.pid == request.pid }
  if not own.locks.has(held) { return false }
  lock_table = census.lock_table else return true
  lock_table.held.count(other => other == held) <= 1
}

// `by_request` has the blockers of each request that the thread may have made.
pub fn allow_for_the_unseen(
  edit thread: Thread,
  census: Census,
  openings: [Opening],
  by_request: [Blockers],
) {
  if by_request.any(blockers => blockers.may_be_more) { thread.may_have_hidden_blocker = true }
  if by_request.any(blockers => blockers.has_twin_of_own) { thread.may_have_hidden_helper = true }

  // A POSIX lock isn't inherited, so it has no holder but the one that's seen.
  if by_request.any(blockers => blockers.seen.any((held, _) => held.kind != :posix)) {
    thread.allow_for_unseen_holders(census, openings)
  }
}

pub fn wait_behind(by_request: [Blockers]) -> Wait {
  if by_request.is_empty() { return :known([need_from([])]) }
  possible = Set.of(by_request.map(blockers => needs_to_pass(blockers.seen))).into_list()
  var together = Set.of(possible.join([])).into_list()
  if possible.all(needs => needs.size == together.size) { return :known(together) }
  together.sort_by(need => need.helpers[..])
  :ambiguous(together, merged(possible))
}

// Requests that each have one lock in their way count as one, which any of their holders could let
// through. That says the same, and a file may have a thousand of them.
fn merged(by_request: [List<Need>]) -> List<List<Need>> {
  var helpers = List<Int>(), rest = List<List<Need>>()
  for needs in by_request {
    if needs is [only] and not only.helpers.is_empty() {
      helpers.extend(only.helpers)
    } else {
      rest.push(needs)
    }
  }

  if not helpers.is_empty() { rest.push([need_from(helpers)]) }
  rest
}

fn needs_to_pass(locks: Holders) -> List<Need> {
  if locks.is_empty() {
    [need_from([])]
  } else {
    Set.of(locks.map((_, pids) => need_from(pids))).keys()
  }
}
