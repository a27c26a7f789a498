// Whether a process whose open files are hidden, or still in a socket, might share a pipe or a
// lock. Nearly every machine hides some, and most of them are daemons that have nothing to do with
// the job. So for those this goes by the family tree, and can't allow for a file that was sent.
import ./census { Census }

const init = 1

// `holders` are the processes that are seen to have the file open.
pub fn may_have_hidden_holder(census: Census, holders: [Int]) -> Bool {
  coverage = census.coverage
  if coverage.is_list_filtered or coverage.is_unsettled { return true }
  if not possible_receivers(census, holders).is_empty() { return true }

  // Init is the parent of every service and orphan, so that's no sign that it shares their files.
  hidden = coverage.hidden.keys().filter(pid => pid != init)
  if hidden.is_empty() { return false }

  parents = Set.of(holders.map(pid => census.entries[pid].stat.parent))
  sessions = Set.of(holders.map(pid => census.entries[pid].stat.session))
  founders = Set.of(holders.map(pid => oldest_visible_ancestor(census, pid)))
  hidden.any(pid => {
    entry = census.entries.get(pid) else return true
    parents.has(pid)
      or sessions.has(entry.stat.session)
      or founders.any(founder => may_descend_from(census, pid, founder))
  })
}

// For a pipe with nobody in sight at its other end, even a stranger is a likely holder.
pub fn may_have_holder_afar(census: Census, holders: [Int]) -> Bool {
  census.is_in_container() or census.coverage.hidden.any(pid => {
    pid != init or holders.any(holder => census.entries[holder].stat.parent == init)
  })
}

// Those in whose sockets the file may be waiting. Init only counts if it's in a holder's session.
pub fn possible_receivers(census: Census, holders: [Int]) -> List<Int> {
  census.coverage.receivers.keys().filter(pid => {
    session = census.entries[pid].stat.session
    pid != init or holders.any(holder => census.entries[holder].stat.session == session)
  })
}

fn oldest_visible_ancestor(census: Census, pid: Int) -> Int {
  var oldest = pid
  for ancestor in lineage(census, pid) {
    if census.coverage.hidden.has(ancestor) { break }
    oldest = ancestor
  }

  oldest
}

// An orphan is adopted by one of its ancestors. So any branch of the tree that's no older than the
// founder may have come from it.
fn may_descend_from(census: Census, pid: Int, founder: Int) -> Bool {
  stat = census.entries[founder].stat
  above = lineage(census, stat.parent)
  branch = lineage(census, pid).last_where(ancestor => not above.has(ancestor)) else return false
  census.entries[branch].stat.started >= stat.started
}

// The process, its parent, and so on. An ID that's reused during a census could make that a loop.
fn lineage(census: Census, pid: Int) -> List<Int> {
  var line = List<Int>(), next = pid
  while census.entries.get(next) is some(entry) and not line.has(next) {
    line.push(next)
    next = entry.stat.parent
  }

  line
}
