// Who waits on whom, and which processes can therefore never move again. This module knows nothing
// about pipes, locks or /proc.
import graph
import ./rules { all_go_on, goes_on, is_wait_for, stays_stalled, stays_stuck }

// A wait for any child has spares: the children outside a cycle, whose exit would end it too.
pub table NeedKind | has_spares: Bool {
  pipe_or_lock     | false
  children         | true
  events           | false
}

// Something that a thread is waiting for. Any one of the helpers could supply it. If there are
// none, whoever could is out of sight, so it may be supplied at any time.
pub data Need { helpers: List<Int>, kind: NeedKind = :pipe_or_lock }

// A thread goes on once all of its needs are met. One that can go on by itself has none.
pub data Wait { needs: List<Need> }

// Each process's waits, by its ID. A process can move if any one of its threads can.
pub data WaitGraph { waits: Map<Int, List<Wait>> }

pub fn need_from(pids: [Int]) -> Need { Need { helpers: Set.of(pids).keys().sorted() } }

pub fn Need.is_up_to(self, group: Set<Int>) -> Bool {
  not @helpers.is_empty() and @helpers.all(helper => group.has(helper))
}

pub fn are_up_to(waits: [Wait], group: Set<Int>) -> Bool {
  not waits.is_empty() and waits.all(wait => wait.needs.any(need => need.is_up_to(group)))
}

// Whether the process can't move until a member of the group does.
pub fn WaitGraph.is_held_by(self, pid: Int, group: Set<Int>) -> Bool {
  waits = @waits.get(pid) else return false
  are_up_to(waits, group)
}

// The group's waits for each other. Its members' spare threads and children are left out.
pub fn WaitGraph.within(self, group: Set<Int>) -> WaitGraph {
  claim every part: Set<Int> {
    every stopped: Set<Int> {
      if group.has_all(part) and group.has_all(stopped) {
        stays_stuck(result, part, stopped) == stays_stalled(self, group, part, stopped)
      }
    }
  }

  var waits = Map<Int, List<Wait>>()
  for pid in group { waits[pid] = without_spares(@waits[pid], group) }
  WaitGraph { waits }
}

fn without_spares(waits: [Wait], group: Set<Int>) -> List<Wait> {
  claim every part: Set<Int> {
    every stopped: Set<Int> {
      if group.has_all(part) and group.has_all(stopped) {
        (result.size > 0 and every wait in result { goes_on(wait, stopped, part) })
          == all_go_on(waits, group, stopped, part)
      }
    }
  }

  waits.filter_map(wait => wait.within(group))
}

fn Wait.within(self, group: Set<Int>) -> Wait? {
  claim (result is not none) == is_wait_for(self, group)
  claim every part: Set<Int> {
    every stopped: Set<Int> {
      if group.has_all(part) and group.has_all(stopped) {
        (is_wait_for(self, group) and goes_on(self, stopped, part))
          == (result is some(wait) and goes_on(wait, stopped, part))
      }
    }
  }

  needs = @needs.map(need => need.within(group))
  if needs.any(need => need.is_up_to(group)) { Wait { needs } } else { none }
}

fn Need.within(self, group: Set<Int>) -> Need {
  claim result.kind == @kind
  claim every helper: Int {
    result.helpers.has(helper)
      == (@helpers.has(helper) and (not @kind.has_spares or group.has(helper)))
  }

  Need { ..self, helpers: @helpers.filter(helper => not @kind.has_spares or group.has(helper)) }
}

// Nobody outside the group can release any of its members.
pub spec fn is_closed(looks: [WaitGraph], group: Set<Int>) -> Bool {
  every pid in group {
    every look in looks { look.is_held_by(pid, group) }
  }
}

proof fn larger_group_holds_too(looks: [WaitGraph], group: Set<Int>, larger: Set<Int>) {
  claim if larger.has_all(group) and is_closed(looks, group) {
    every pid in group {
      every look in looks { look.is_held_by(pid, larger) }
    }
  }
}

// Returns the largest group of candidates who, in every look, could only be released by each other.
pub fn stuck_among(looks: [WaitGraph], candidates: Set<Int>) -> Set<Int> {
  claim every pid in result { candidates.has(pid) }
  claim is_closed(looks, result)
  claim every group: Set<Int> {
    if candidates.has_all(group) and is_closed(looks, group) { result.has_all(group) }
  }

  var stuck = copy candidates
  loop {
    held = stuck.filter(pid => looks.all(look => look.is_held_by(pid, stuck)))
    if held.has_all(stuck) { return stuck }
    prove every group: Set<Int> {
      if stuck.has_all(group) and is_closed(looks, group) { held.has_all(group) }
    } by {
      larger_group_holds_too(looks, group, stuck)
    }

    stuck = held
  }
}

// The process waits for nobody, or one of its threads can get all it needs from those who've moved
// or from someone unseen.
spec fn can_follow(look: WaitGraph, pid: Int, moved: [Int]) -> Bool {
  waits = look.waits.get(pid) else return true
  waits.size == 0 or any wait in waits {
    every need in wait.needs {
      need.helpers.size == 0 or any helper in need.helpers { moved.has(helper) }
    }
  }
}

// If processes could move one after another, however long that takes, none of them is called stuck.
pub proof fn slow_is_never_stuck(looks: [WaitGraph], at: Size, candidates: Set<Int>, order: [Int]) {
  require at < looks.size
  require every turn in 0..order.size { can_follow(looks[at], order[turn], order[..turn]) }
  claim every pid in order { not stuck_among(looks, candidates).has(pid) }

  if order.size > 0 {
    slow_is_never_stuck(looks, at, candidates, order[..order.size - 1])
  }
}

// The blocker is one of those who could meet a need of the process that's up to the group.
spec fn is_blocker(look: WaitGraph, pid: Int, blocker: Int, group: Set<Int>) -> Bool {
  opaque
  look.waits.get(pid) is some(waits) and any wait in waits {
    any need in wait.needs { need.is_up_to(group) and need.helpers.has(blocker) }
  }
}

// Whoever in the group keeps a member of the part waiting is in the part too.
pub spec fn has_its_blockers(look: WaitGraph, part: Set<Int>, group: Set<Int>) -> Bool {
  every pid in part {
    every blocker: Int {
      if is_blocker(look, pid, blocker, group) { part.has(blocker) }
    }
  }
}

// The part has some members of the group, and those wait for no others in it.
pub spec fn has_share_of(look: WaitGraph, part: Set<Int>, group: Set<Int>) -> Bool {
  opaque
  part.has_any(group) and has_its_blockers(look, part, group)
}

pub proof fn smaller_group_has_no_other_blockers(
  look: WaitGraph,
  part: Set<Int>,
  group: Set<Int>,
  smaller: Set<Int>,
) {
  require has_its_blockers(look, part, group) and group.has_all(smaller)
  claim has_its_blockers(look, part, smaller)
}

// Those of a closed group who are in such a part would stay stuck without the rest.
pub proof fn share_is_closed(look: WaitGraph, part: Set<Int>, group: Set<Int>, share: Set<Int>) {
  require is_closed([look], group) and has_its_blockers(look, part, group)
  require every pid: Int { share.has(pid) == (part.has(pid) and group.has(pid)) }
  claim is_closed([look], share)

  prove every pid in share { look.is_held_by(pid, group) }
  prove every pid in share {
    every wait in look.waits[pid] {
      every need in wait.needs {
        if need.is_up_to(group) { need.is_up_to(share) }
      }
    }
  } by {
    prove every helper in need.helpers { is_blocker(look, pid, helper, group) }
  }
}

// The members of the group that are keeping this process waiting.
pub fn WaitGraph.blockers(self, pid: Int, group: Set<Int>) -> List<Int> {
  claim every blocker in result { group.has(blocker) and is_blocker(self, pid, blocker, group) }
  claim every blocker: Int {
    if is_blocker(self, pid, blocker, group) { result.has(blocker) }
  }

  @waits[pid]
    .flat_map(wait => wait.needs.filter(need => need.is_up_to(group)))
    .flat_map(need => need.helpers)
}

// Those of the processes that are in the group, and all in it who keep them waiting.
pub fn WaitGraph.holding_up(self, pids: [Int], group: Set<Int>) -> Set<Int> {
  claim group.has_all(result) and takes_in(self, result, pids, group)
  claim every other: Set<Int> {
    if takes_in(self, other, pids, group) { other.has_all(result) }
  }

  claim result.is_empty() or any pid in pids { group.has(pid) }

  var found = Set<Int>(), pending = pids.filter(pid => group.has(pid))
  while not pending.is_empty() {
    invariant group.has_all(found) and every pid in pending { group.has(pid) }
    invariant (found.is_empty() and pending.is_empty()) or any pid in pids { group.has(pid) }
    invariant every pid in pids {
      if group.has(pid) { found.has(pid) or pending.has(pid) }
    }

    invariant every pid in found {
      every blocker: Int {
        if is_blocker(self, pid, blocker, group) { found.has(blocker) or pending.has(blocker) }
      }
    }

    invariant every other: Set<Int> {
      if takes_in(self, other, pids, group) {
        other.has_all(found) and every pid in pending { other.has(pid) }
      }
    }

    pid = pending.pop() else break
    if found.add(pid) { pending.extend(@blockers(pid, group)) }
  }

  found
}

pub spec fn takes_in(look: WaitGraph, part: Set<Int>, pids: [Int], group: Set<Int>) -> Bool {
  has_its_blockers(look, part, group) and every pid in pids {
    if group.has(pid) { part.has(pid) }
  }
}

// The cycles whose members wait for nobody else in the group.
fn WaitGraph.last_cycles(self, group: Set<Int>) -> List<Set<Int>> {
  claim every cycle in result {
    group.has_all(cycle) and has_its_blockers(self, cycle, group)
  }

  pids = group.keys().sorted()
  edges = pids.flat_map(pid => @blockers(pid, group).map(blocker => (pid, blocker)))
  var found = List<Set<Int>>()
  for members in graph.strongly_connected_components(pids, edges) {
    cycle = Set.of(members)
    if @waits_within(cycle, group) { found.push(cycle) }
  }

  found
}

fn WaitGraph.waits_within(self, part: Set<Int>, group: Set<Int>) -> Bool {
  claim if result { group.has_all(part) and has_its_blockers(self, part, group) }

  for pid in part {
    if not group.has(pid) { return false }
    if not @blockers(pid, group).all(blocker => part.has(blocker)) { return false }
  }

  true
}

// Returns the cycles in a group from `stuck_among`, leaving out those who only queue behind one.
pub fn WaitGraph.cycles(self, stuck: Set<Int>) -> List<Set<Int>> {
  claim every cycle in result { stuck.has_all(cycle) }

  // No closed group is missed.
  claim every group: Set<Int> {
    if not group.is_empty() and stuck.has_all(group) and is_closed([self], group) {
      any cycle in result { has_share_of(self, cycle, group) }
    }
  }

  var cycles = List<Set<Int>>(), rest = stuck
  while not rest.is_empty() {
    invariant stuck.has_all(rest) and every cycle in cycles { stuck.has_all(cycle) }
    invariant every group: Set<Int> {
      if stuck.has_all(group) and is_closed([self], group) {
        rest.has_all(group) or any cycle in cycles { has_share_of(self, cycle, group) }
      }
    }

    found = @last_cycles(rest)
    prove every cycle in found {
      every group: Set<Int> {
        if rest.has_all(group) and is_closed([self], group) and cycle.has_any(group) {
          has_share_of(self, cycle, group)
        }
      }
    } by {
      smaller_group_has_no_other_blockers(self, cycle, rest, group)
    }

    spec before = rest
    for at, cycle in found {
      invariant every pid in before {
        rest.has(pid) or any earlier in found[..at] { earlier.has(pid) }
      }

      rest.remove_all(cycle)
    }

    prove every group: Set<Int> {
      if before.has_all(group) and is_closed([self], group) {
        rest.has_all(group) or any cycle in found { has_share_of(self, cycle, group) }
      }
    }

    cycles.append(found)

    // Some of those behind a cycle may be in another one, which would outlast it.
    rest = stuck_among([copy self], rest)
  }

  cycles
}
