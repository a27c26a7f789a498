// Whether a process whose open files are hidden might share a pipe or a lock. Nearly every machine
// hides some, and most of them are daemons that have nothing to do with the job. Open files spread
// by inheritance, so this goes by the family tree. It can't allow for one that's sent by a socket.
import ./census { Census }

const init = 1

// `holders` are the processes that are seen to have the file open.
pub fn may_have_hidden_holder(census: Census, holders: [Int]) -> Bool {
  coverage = census.coverage
  if coverage.is_list_filtered or coverage.is_unsettled { return true }

  // Init is the parent of every service and orphan, so that's no sign that it shares their files.
  hidden = coverage.hidden.keys().filter(pid => pid != init)
  if hidden.is_empty() { return false }

  parents = Set.of(holders.map(pid => census.entries[pid].stat.parent))
  sessions = Set.of(holders.map(pid => census.entries[pid].stat.session))
  founders = Set.of(holders.map(pid => oldest_visible_ancestor(census, pid)))
  hidden.any(pid => {
    entry = census.entries.get(pid) else return true
    parents.has(pid)
      or sessions.has(entry.stat.session)
      or founders.any(founder => may_descend_from(census, pid, founder))
  })
}

fn oldest_visible_ancestor(census: Census, pid: Int) -> Int {
  var oldest = pid
  for ancestor in lineage(census, pid) {
    if census.coverage.hidden.has(ancestor) { break }
    oldest = ancestor
  }

  oldest
}

// An orphan is adopted by one of its ancestors. So any branch of the tree that's no older than the
// founder may have come from it.
fn may_descend_from(census: Census, pid: Int, founder: Int) -> Bool {
  stat = census.entries[founder].stat
  above = lineage(census, stat.parent)
  branch = lineage(census, pid).last_where(ancestor => not above.has(ancestor)) else return false
  census.entries[branch].stat.started >= stat.started
}

// The process, its parent, and so on. An ID that's reused during a census could make that a loop.
fn lineage(census: Census, pid: Int) -> List<Int> {
  var line = List<Int>(), next = pid
  while census.entries.get(next) is some(entry) and not line.has(next) {
    line.push(next)
    next = entry.stat.parent
  }

  line
}
