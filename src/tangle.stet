// A cycle's waits, indexed by who keeps each going. Trying a choice of whom to stop then costs
// little more than that choice sets in motion, where a cycle of a thousand processes may have a
// million links.
import ./wait_graph { WaitGraph }

// Finding the fewest takes a trial of every choice, and their number doubles with each member.
const max_for_every_choice = 12

// A wait, which lasts until all of these members have exited.
data Knot { pid: Int, keepers: List<Int> }

pub type Tangle {
  pub readonly members: Set<Int>,
  knots: List<Knot> = [],
  by_keeper: Map<Int, List<Int>> = Map(),
}

pub fn Tangle.new(graph: WaitGraph, members: Set<Int>) -> Tangle {
  var tangle = Tangle { members }
  for pid in members {
    for wakeup in graph.wakeups[pid] {
      var keepers = Set.of(wakeup.needs.flat_map(need => need.helpers)).intersection(members)
      if wakeup.needs.any(need => need.is_kept_by_waiter) { keepers.add(pid) }
      for keeper in keepers {
        tangle.by_keeper.get_or_insert(keeper, []).push(tangle.knots.size)
      }

      tangle.knots.push(Knot { pid, keepers: keepers.keys().sorted() })
    }
  }

  tangle
}

// Whether all the rest would be freed, if these members exited and then each who's freed did.
pub fn Tangle.is_undone_by(self, stop: Set<Int>) -> Bool {
  var gone = copy stop, pending = stop.keys(), left = @knots.map(knot => knot.keepers.size)
  while pending.pop() is some(keeper) {
    for at in @by_keeper.get(keeper) else [] {
      left[at] -= 1
      if left[at] == 0 and gone.add(@knots[at].pid) { pending.push(@knots[at].pid) }
    }
  }

  gone.size == @members.size
}

// Returns the choices that are worth trying, at least one of which undoes it. `dearest_first` has
// all the members.
pub fn Tangle.choices(self, dearest_first: [Int]) -> List<List<Int>> {
  if @members.size <= max_for_every_choice {
    var subsets: List<List<Int>> = [[]]
    for pid in @members { subsets += subsets.map(subset => subset + [pid]) }
    return subsets
  }

  // Ending one wait is nearly always enough. In case it isn't, spare each member who can be spared.
  var needed = copy @members
  for pid in dearest_first {
    needed.swap_remove(pid)
    if not @is_undone_by(needed) { needed.add(pid) }
  }

  Set.of(@knots.map(knot => knot.keepers)).into_list() + [needed.keys()]
}
