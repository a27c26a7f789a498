// Who waits on whom, and which processes can therefore never move again. This module knows nothing
// about pipes, locks or /proc.
import graph

// Something that a thread is waiting for. Any one of the helpers could supply it. If there are
// none, whoever could is out of sight, so it may be supplied at any time.
pub data Need {
  helpers: List<Int>,
  // One helper is enough to wake the thread, but it may go back to wait for the rest, as a shell
  // does for each stage of a pipeline.
  may_repeat: Bool = false,
}

// A thread goes on once all of its needs are met. One that can go on by itself has none.
pub data Wait { needs: List<Need> }

// Each process's waits, by its ID. A process can move if any one of its threads can.
pub data WaitGraph { waits: Map<Int, List<Wait>> }

pub fn Need.is_up_to(self, group: Set<Int>) -> Bool {
  not @helpers.is_empty() and @helpers.all(helper => group.has(helper))
}

pub fn are_up_to(waits: [Wait], group: Set<Int>) -> Bool {
  not waits.is_empty() and waits.all(wait => wait.needs.any(need => need.is_up_to(group)))
}

// Whether the process can't move until a member of the group does.
pub fn WaitGraph.is_held_by(self, pid: Int, group: Set<Int>) -> Bool {
  waits = @waits.get(pid) else return false
  are_up_to(waits, group)
}

// Nobody outside the group can release any of its members.
pub spec fn is_closed(looks: [WaitGraph], group: Set<Int>) -> Bool {
  every pid in group {
    every look in looks { look.is_held_by(pid, group) }
  }
}

proof fn larger_group_holds_too(looks: [WaitGraph], group: Set<Int>, larger: Set<Int>) {
  claim if larger.has_all(group) and is_closed(looks, group) {
    every pid in group {
      every look in looks { look.is_held_by(pid, larger) }
    }
  }
}

// Returns the largest group of candidates who, in every look, could only be released by each other.
pub fn stuck_among(looks: [WaitGraph], candidates: Set<Int>) -> Set<Int> {
  claim every pid in result { candidates.has(pid) }
  claim is_closed(looks, result)
  claim every group: Set<Int> {
    if candidates.has_all(group) and is_closed(looks, group) { result.has_all(group) }
  }

  var stuck = copy candidates
  loop {
    held = stuck.filter(pid => looks.all(look => look.is_held_by(pid, stuck)))
    if held.has_all(stuck) { return stuck }
    prove every group: Set<Int> {
      if stuck.has_all(group) and is_closed(looks, group) { held.has_all(group) }
    } by {
      larger_group_holds_too(looks, group, stuck)
    }

    stuck = held
  }
}

// The process waits for nobody, or one of its threads can get all it needs from those who've moved
// or from someone unseen.
spec fn can_follow(look: WaitGraph, pid: Int, moved: [Int]) -> Bool {
  waits = look.waits.get(pid) else return true
  waits.size == 0 or any wait in waits {
    every need in wait.needs {
      need.helpers.size == 0 or any helper in need.helpers { moved.has(helper) }
    }
  }
}

// If processes could move one after another, however long that takes, none of them is called stuck.
pub proof fn slow_is_never_stuck(looks: [WaitGraph], at: Size, candidates: Set<Int>, order: [Int]) {
  require at < looks.size
  require every turn in 0..order.size { can_follow(looks[at], order[turn], order[..turn]) }
  claim every pid in order { not stuck_among(looks, candidates).has(pid) }

  if order.size > 0 {
    slow_is_never_stuck(looks, at, candidates, order[..order.size - 1])
  }
}

// The members of the group that are keeping this process waiting.
pub fn WaitGraph.blockers(self, pid: Int, group: Set<Int>) -> List<Int> {
  claim every blocker in result { group.has(blocker) }

  @waits[pid]
    .flat_map(wait => wait.needs.filter(need => need.is_up_to(group)))
    .flat_map(need => need.helpers)
}

// Those of the processes that are in the group, and all in it who keep them waiting.
pub fn WaitGraph.holding_up(self, pids: [Int], group: Set<Int>) -> Set<Int> {
  claim group.has_all(result)
  claim result.is_empty() or any pid in pids { group.has(pid) }

  graph.reachable(pids.filter(pid => group.has(pid)), pid => @blockers(pid, group))
}

// Returns the cycles in a group from `stuck_among`, leaving out those who only queue behind one.
pub fn WaitGraph.cycles(self, stuck: Set<Int>) -> List<Set<Int>> {
  var cycles = List<Set<Int>>(), rest = stuck
  while not rest.is_empty() {
    pids = rest.keys().sorted()
    edges = pids.flat_map(pid => @blockers(pid, rest).map(blocker => (pid, blocker)))
    found = graph.strongly_connected_components(pids, edges)
      .map(members => Set.of(members))
      .filter(cycle => cycle.all(pid => @blockers(pid, rest).all(blocker => cycle.has(blocker))))
    for cycle in found { rest.remove_all(cycle) }
    cycles.append(found)

    // Some of those behind a cycle may be in another one, which would outlast it.
    rest = stuck_among([copy self], rest)
  }

  cycles
}
