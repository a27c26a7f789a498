// Each entry is a thread: its process, and the helpers for each of its needs.
fn graph_of(threads: [(Int, List<List<Int>>)]) -> WaitGraph {
  var wakeups = Map<Int, List<Wakeup>>()
  for (pid, needs) in threads {
    wakeups.get_or_insert(pid, []).push(Wakeup { needs: needs.map(helpers => Need { helpers }) })
  }

  WaitGraph { wakeups }
}

fn WaitGraph.stuck(self) -> Set<Int> { stuck_among([self], Set.of(@wakeups.keys())) }

fn stuck_in(threads: [(Int, List<List<Int>>)]) -> List<Int> {
  graph_of(threads).stuck().keys().sorted()
}

fn cycles_in(threads: [(Int, List<List<Int>>)]) -> List<List<Int>> {
  look = graph_of(threads)
  look.cycles(look.stuck()).map(cycle => cycle.keys().sorted()).sorted()
}

test "a cycle is stuck, with those behind it" {
  expect stuck_in([(1, [[2]]), (2, [[1]]), (3, [[2]]), (4, [])]) == [1, 2, 3]
  expect stuck_in([(1, [[1]])]) == [1]
}

test "one free helper, free thread or unseen helper opens a cycle" {
  expect stuck_in([(1, [[2]]), (2, [[1, 3]]), (3, [])]) == []
  expect stuck_in([(1, [[2]]), (1, []), (2, [[1]])]) == []
  expect stuck_in([(1, [[2]]), (2, [[]])]) == []
}

test "meeting one of two needs isn't enough" {
  expect stuck_in([(1, [[2]]), (2, [[1], [3]]), (3, [])]) == [1, 2]
}

test "a cycle has to be there in every look" {
  closed = graph_of([(1, [[2]]), (2, [[1]])])
  open = graph_of([(1, [[2]]), (2, [[1, 3]])])
  expect stuck_among([closed, open, closed], Set.of([1, 2])).is_empty()
}

test "a cycle counts only if it would stay stuck by itself" {
  expect cycles_in([(1, [[2]]), (2, [[1, 3]]), (3, [[3]])]) == [[3]]
  expect cycles_in([(1, [[2]]), (2, [[1], [3]]), (3, [[3]])]) == [[1, 2], [3]]
}

type FewPids = Int where 1 <= it <= 4
type Helpers = List<FewPids> where it.size <= 2
type Needs = List<Helpers> where it.size <= 2

test "the stuck are those left when everyone who can move has" (threads: List<(FewPids, Needs)>) {
  var left = Set.of(threads.map(thread => Int(thread.0)))
  for _ in 0..4 {
    for (pid, needs) in threads {
      if needs.all(helpers => helpers.is_empty() or helpers.any(helper => not left.has(helper))) {
        left.swap_remove(pid)
      }
    }
  }

  look =
    graph_of(threads.map(((pid, needs)) => (Int(pid), needs.map(need => need.map(h => Int(h))))))
  expect look.stuck() == left
  cycles = look.cycles(look.stuck())
  expect cycles.is_empty() == left.is_empty()
  for cycle in cycles { expect stuck_among([look], cycle) == cycle }
}

test "a child outside a group is a spare, but any other helper outside it makes the thread one" {
  (kind, left): (NeedKind, List<Wakeup>) = each(
    (:children, [Wakeup { needs: [Need { helpers: [2], kind: :children }] }]),
    (:events, []),
    (:pipe_or_lock, []),
  )

  var look = graph_of([(2, [[1]]), (3, [])])
  look.wakeups[1] = [Wakeup { needs: [Need { helpers: [2, 3], kind }] }]
  expect look.within(Set.of([1, 2])).wakeups[1] == left
}
