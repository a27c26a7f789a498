// A cycle's waits, indexed by helper. Trying a choice of whom to stop then costs only as much as
// that choice sets in motion, where a cycle of a thousand processes may have a million links.
import ./wait_graph { WaitGraph }

// a need that's up to the cycle, and how many could meet it
data Strand { knot: Int, helpers: Int }
data Knot { pid: Int, strands: Int }  // a wait, and how many of its needs are up to the cycle

pub type Tangle {
  members: Int,
  knots: List<Knot> = [],
  strands: List<Strand> = [],
  by_helper: Map<Int, List<Int>> = Map(),
}

pub fn Tangle.new(graph: WaitGraph, cycle: Set<Int>) -> Tangle {
  var tangle = Tangle { members: cycle.size }
  for pid in cycle {
    for wait in graph.waits[pid] {
      needs = wait.needs.flat_map(need => need.at_worst()).filter(need => need.is_up_to(cycle))
      for need in needs {
        for helper in need.helpers {
          tangle.by_helper.get_or_insert(helper, []).push(tangle.strands.size)
        }

        tangle.strands.push(Strand { knot: tangle.knots.size, helpers: need.helpers.size })
      }

      tangle.knots.push(Knot { pid, strands: needs.size })
    }
  }

  tangle
}

// Whether all the rest could move once these members had exited.
pub fn Tangle.is_undone_by(self, stop: Set<Int>) -> Bool {
  var loose = copy stop, pending = stop.keys()
  var met = Set<Int>(), helpers_stopped = Map<Int, Int>(), strands_met = Map<Int, Int>()
  while pending.pop() is some(helper) {
    for at in @by_helper.get(helper) else [] {
      strand = @strands[at]

      // Any helper that moves can meet a need, but of those that exit only the last does.
      if stop.has(helper) {
        helpers_stopped.increment(at)
        if helpers_stopped[at] < strand.helpers { continue }
      }

      if not met.add(at) { continue }
      strands_met.increment(strand.knot)
      knot = @knots[strand.knot]
      if strands_met[strand.knot] == knot.strands and loose.add(knot.pid) { pending.push(knot.pid) }
    }
  }

  loose.size == @members
}
