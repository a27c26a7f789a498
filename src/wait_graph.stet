// Who waits on whom, and which processes can therefore never move again. This module knows nothing
// about pipes, locks or /proc.
import graph
import ./rules { all_go_on, goes_on, depends_on, stays_stalled, stays_stuck }

// A wait for any child has spares: the children outside a cycle, whose exit would end it too.
pub table NeedKind | has_spares: Bool {
  pipe_or_lock     | false
  children         | true
  events           | false
}

// Something that a thread is waiting for. Any one of the helpers could supply it. If there are
// none, whoever could is out of sight, so it may be supplied at any time.
pub data Need {
  helpers: List<Int>,
  kind: NeedKind = :pipe_or_lock,

  // The waiter is no helper, but it holds the other end too. So the helpers' exits wouldn't meet
  // it.
  is_kept_by_waiter: Bool = false,
}

// One way in which a process could get going, once all of these needs are met. Each of its threads
// is one, and has no needs if it can go on by itself. A signal handler may be another.
pub data Wakeup { needs: List<Need> }

// Each process's wakeups, by its ID. It can move if any one of them can happen.
pub data WaitGraph { wakeups: Map<Int, List<Wakeup>> }

pub data Holdups {
  cycles: List<Set<Int>>,  // some that hold up the job
  held: Set<Int>,          // all who are in or behind them
}

pub fn need_from(pids: [Int]) -> Need { Need { helpers: Set.of(pids).keys().sorted() } }

pub fn Need.is_up_to(self, group: Set<Int>) -> Bool {
  not @helpers.is_empty() and @helpers.all(helper => group.has(helper))
}

pub fn are_up_to(wakeups: [Wakeup], group: Set<Int>) -> Bool {
  not wakeups.is_empty() and wakeups.all(wakeup => wakeup.needs.any(need => need.is_up_to(group)))
}

// Whether the process can't move until a member of the group does.
pub fn WaitGraph.is_held_by(self, pid: Int, group: Set<Int>) -> Bool {
  wakeups = @wakeups.get(pid) else return false
  are_up_to(wakeups, group)
}

// The group's waits for each other. Its members' spare threads and children are left out.
pub fn WaitGraph.within(self, group: Set<Int>) -> WaitGraph {
  claim every part: Set<Int> {
    every stopped: Set<Int> {
      if group.has_all(part) and group.has_all(stopped) {
        stays_stuck(result, part, stopped) == stays_stalled(self, group, part, stopped)
      }
    }
  }

  var wakeups = Map<Int, List<Wakeup>>()
  for pid in group { wakeups[pid] = without_spares(@wakeups[pid], group) }
  WaitGraph { wakeups }
}

fn without_spares(wakeups: [Wakeup], group: Set<Int>) -> List<Wakeup> {
  claim every part: Set<Int> {
    every stopped: Set<Int> {
      if group.has_all(part) and group.has_all(stopped) {
        (result.size > 0 and every wakeup in result { goes_on(wakeup, stopped, part) })
          == all_go_on(wakeups, group, stopped, part)
      }
    }
  }

  wakeups.filter_map(wakeup => wakeup.within(group))
}

fn Wakeup.within(self, group: Set<Int>) -> Wakeup? {
  claim (result is not none) == depends_on(self, group)
  claim every part: Set<Int> {
    every stopped: Set<Int> {
      if group.has_all(part) and group.has_all(stopped) {
        (depends_on(self, group) and goes_on(self, stopped, part))
          == (result is some(wakeup) and goes_on(wakeup, stopped, part))
      }
    }
  }

  needs = @needs.map(need => need.within(group))
  if needs.any(need => need.is_up_to(group)) { Wakeup { needs } } else { none }
}

fn Need.within(self, group: Set<Int>) -> Need {
  claim result.kind == @kind and result.is_kept_by_waiter == @is_kept_by_waiter
  claim every helper: Int {
    result.helpers.has(helper)
      == (@helpers.has(helper) and (not @kind.has_spares or group.has(helper)))
  }

  Need { ..self, helpers: @helpers.filter(helper => not @kind.has_spares or group.has(helper)) }
}

// Nobody outside the group can release any of its members.
pub spec fn is_closed(graphs: [WaitGraph], group: Set<Int>) -> Bool {
  every pid in group {
    every waits in graphs { waits.is_held_by(pid, group) }
  }
}

proof fn larger_group_holds_too(graphs: [WaitGraph], group: Set<Int>, larger: Set<Int>) {
  claim if larger.has_all(group) and is_closed(graphs, group) {
    every pid in group {
      every waits in graphs { waits.is_held_by(pid, larger) }
    }
  }
}

// Returns the largest group of candidates who, in every graph, could only be released by each
// other.
pub fn stuck_among(graphs: [WaitGraph], candidates: Set<Int>) -> Set<Int> {
  claim every pid in result { candidates.has(pid) }
  claim is_closed(graphs, result)
  claim every group: Set<Int> {
    if candidates.has_all(group) and is_closed(graphs, group) { result.has_all(group) }
  }

  stuck_if_these_are(graphs, Set(), candidates)
}

// The same, if those of the candidates who are assumed to be stuck never move.
pub fn stuck_if_these_are(
  graphs: [WaitGraph],
  assumed: Set<Int>,
  candidates: Set<Int>,
) -> Set<Int> {
  claim every pid in result { candidates.has(pid) }
  claim if assumed.is_empty() { is_closed(graphs, result) }
  claim every group: Set<Int> {
    if candidates.has_all(group) and is_closed(graphs, group) { result.has_all(group) }
  }

  var stuck = copy candidates
  loop {
    held =
      stuck.filter(pid => graphs.all(waits => waits.is_held_by(pid, stuck)) or assumed.has(pid))
    if held.has_all(stuck) { return stuck }
    prove every group: Set<Int> {
      if stuck.has_all(group) and is_closed(graphs, group) { held.has_all(group) }
    } by {
      larger_group_holds_too(graphs, group, stuck)
    }

    stuck = held
  }
}

// The process waits for nobody, or one of its threads can get all it needs from those who've moved
// or from someone unseen.
spec fn can_follow(waits: WaitGraph, pid: Int, moved: [Int]) -> Bool {
  wakeups = waits.wakeups.get(pid) else return true
  wakeups.size == 0 or any wakeup in wakeups {
    every need in wakeup.needs {
      need.helpers.size == 0 or any helper in need.helpers { moved.has(helper) }
    }
  }
}

// If processes could move one after another, however long that takes, none of them is called stuck.
pub proof fn slow_is_never_stuck(
  graphs: [WaitGraph],
  at: Size,
  candidates: Set<Int>,
  order: [Int],
) {
  require at < graphs.size
  require every turn in 0..order.size { can_follow(graphs[at], order[turn], order[..turn]) }
  claim every pid in order { not stuck_among(graphs, candidates).has(pid) }

  if order.size > 0 {
    slow_is_never_stuck(graphs, at, candidates, order[..order.size - 1])
  }
}

// The blocker is one of those who could meet a need of the process that's up to the group.
spec fn is_blocker(waits: WaitGraph, pid: Int, blocker: Int, group: Set<Int>) -> Bool {
  opaque
  waits.wakeups.get(pid) is some(wakeups) and any wakeup in wakeups {
    any need in wakeup.needs { need.is_up_to(group) and need.helpers.has(blocker) }
  }
}

// Whoever in the group keeps a member of the part waiting is in the part too.
pub spec fn has_its_blockers(waits: WaitGraph, part: Set<Int>, group: Set<Int>) -> Bool {
  every pid in part {
    every blocker: Int {
      if is_blocker(waits, pid, blocker, group) { part.has(blocker) }
    }
  }
}

// The part has some members of the group, and those wait for no others in it.
pub spec fn has_share_of(waits: WaitGraph, part: Set<Int>, group: Set<Int>) -> Bool {
  opaque
  part.has_any(group) and has_its_blockers(waits, part, group)
}

pub proof fn smaller_group_has_no_other_blockers(
  waits: WaitGraph,
  part: Set<Int>,
  group: Set<Int>,
  smaller: Set<Int>,
) {
  require has_its_blockers(waits, part, group) and group.has_all(smaller)
  claim has_its_blockers(waits, part, smaller)
}

// Those of a closed group who are in such a part would stay stuck without the rest.
pub proof fn share_is_closed(waits: WaitGraph, part: Set<Int>, group: Set<Int>, share: Set<Int>) {
  require is_closed([waits], group) and has_its_blockers(waits, part, group)
  require every pid: Int { share.has(pid) == (part.has(pid) and group.has(pid)) }
  claim is_closed([waits], share)

  prove every pid in share { waits.is_held_by(pid, group) }
  prove every pid in share {
    every wakeup in waits.wakeups[pid] {
      every need in wakeup.needs {
        if need.is_up_to(group) { need.is_up_to(share) }
      }
    }
  } by {
    prove every helper in need.helpers { is_blocker(waits, pid, helper, group) }
  }
}

// The members of the group that are keeping this process waiting.
pub fn WaitGraph.blockers(self, pid: Int, group: Set<Int>) -> List<Int> {
  claim every blocker in result { group.has(blocker) and is_blocker(self, pid, blocker, group) }
  claim every blocker: Int {
    if is_blocker(self, pid, blocker, group) { result.has(blocker) }
  }

  @wakeups[pid]
    .flat_map(wakeup => wakeup.needs.filter(need => need.is_up_to(group)))
    .flat_map(need => need.helpers)
}

// Those of the processes that are in the group, and all in it who keep them waiting.
pub fn WaitGraph.holding_up(self, pids: [Int], group: Set<Int>) -> Set<Int> {
  claim group.has_all(result) and takes_in(self, result, pids, group)
  claim every other: Set<Int> {
    if takes_in(self, other, pids, group) { other.has_all(result) }
  }

  claim result.is_empty() or any pid in pids { group.has(pid) }

  var found = Set<Int>(), pending = pids.filter(pid => group.has(pid))
  while not pending.is_empty() {
    invariant group.has_all(found) and every pid in pending { group.has(pid) }
    invariant (found.is_empty() and pending.is_empty()) or any pid in pids { group.has(pid) }
    invariant every pid in pids {
      if group.has(pid) { found.has(pid) or pending.has(pid) }
    }

    invariant every pid in found {
      every blocker: Int {
        if is_blocker(self, pid, blocker, group) { found.has(blocker) or pending.has(blocker) }
      }
    }

    invariant every other: Set<Int> {
      if takes_in(self, other, pids, group) {
        other.has_all(found) and every pid in pending { other.has(pid) }
      }
    }

    pid = pending.pop() else break
    if found.add(pid) { pending.extend(@blockers(pid, group)) }
  }

  found
}

pub spec fn takes_in(waits: WaitGraph, part: Set<Int>, pids: [Int], group: Set<Int>) -> Bool {
  has_its_blockers(waits, part, group) and every pid in pids {
    if group.has(pid) { part.has(pid) }
  }
}

// The cycles whose members wait for nobody else in the group.
fn WaitGraph.last_cycles(self, group: Set<Int>) -> List<Set<Int>> {
  claim every cycle in result {
    group.has_all(cycle) and has_its_blockers(self, cycle, group)
  }

  pids = group.keys().sorted()
  edges = pids.flat_map(pid => @blockers(pid, group).map(blocker => (pid, blocker)))
  var found = List<Set<Int>>()
  for members in graph.strongly_connected_components(pids, edges) {
    cycle = Set.of(members)
    if @waits_within(cycle, group) { found.push(cycle) }
  }

  found
}

fn WaitGraph.waits_within(self, part: Set<Int>, group: Set<Int>) -> Bool {
  claim if result { group.has_all(part) and has_its_blockers(self, part, group) }

  for pid in part {
    if not group.has(pid) { return false }
    if not @blockers(pid, group).all(blocker => part.has(blocker)) { return false }
  }

  true
}

// Returns the cycles in a group from `stuck_among`, leaving out those who only queue behind one.
pub fn WaitGraph.cycles(self, stuck: Set<Int>) -> List<Set<Int>> {
  claim every cycle in result { stuck.has_all(cycle) }

  // No closed group is missed.
  claim every group: Set<Int> {
    if not group.is_empty() and stuck.has_all(group) and is_closed([self], group) {
      any cycle in result { has_share_of(self, cycle, group) }
    }
  }

  var cycles = List<Set<Int>>(), rest = stuck
  while not rest.is_empty() {
    invariant stuck.has_all(rest) and every cycle in cycles { stuck.has_all(cycle) }
    invariant every group: Set<Int> {
      if stuck.has_all(group) and is_closed([self], group) {
        rest.has_all(group) or any cycle in cycles { has_share_of(self, cycle, group) }
      }
    }

    found = @last_cycles(rest)
    prove every cycle in found {
      every group: Set<Int> {
        if rest.has_all(group) and is_closed([self], group) and cycle.has_any(group) {
          has_share_of(self, cycle, group)
        }
      }
    } by {
      smaller_group_has_no_other_blockers(self, cycle, rest, group)
    }

    spec before = rest
    for at, cycle in found {
      invariant every pid in before {
        rest.has(pid) or any earlier in found[..at] { earlier.has(pid) }
      }

      rest.remove_all(cycle)
    }

    cycles.append(found)

    // Some of those behind a cycle may be in another one, which would outlast it.
    rest = stuck_among([copy self], rest)
  }

  cycles
}
