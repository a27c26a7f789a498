// Which waits would last for ever if no spare did anything. A spare is another thread of the
// waiting process, or another child whose exit would end its wait. /proc can't show what one is
// going to do.
import ./deadlock { is_same_wait }
import ./look { Look, Sighting }
import ./rules {
  has_busy_thread, is_busy, is_stalled_by, needs_of, never_woke, stalls_the_job, takes_a_member,
}
import ./threads { Thread }
import ./wait_graph { Holdups, Need, Wakeup, WaitGraph, is_closed, share_is_closed, stuck_among }

// Finds the cycles of two or more that a spare might break. The quiet are those who moved no data
// between the last two looks.
pub fn find_stalls(looks: [Look], quiet: Set<Int>) -> Holdups {
  require looks.size >= 2
  claim every group: Set<Int> {
    if stalls_the_job(looks, group) { not result.cycles.is_empty() }
  }

  job = looks[looks.size - 1].job()
  lasting = stall_graph(looks)
  stalled = stuck_among([lasting], Set.of(looks[looks.size - 1].processes.keys()))
  prove every group: Set<Int> {
    if stalls_the_job(looks, group) {
      any pid in job { stalled.has(pid) }
    }
  } by {
    prove is_closed([lasting], group)
    prove any pid in job { group.has(pid) }
  }

  held = held_by(looks[looks.size - 2..], job, quiet, lasting, stalled)
  reached = lasting.holding_up(held.keys(), stalled)
  proof share_is_closed(lasting, reached, stalled, reached)
  prove if any pid in job { stalled.has(pid) } { not reached.is_empty() }
  Holdups { cycles: lasting.cycles(reached), held }
}

// A process that has woken may still queue behind the stalled, as it would behind any suspect.
fn held_by(
  recent: [Look],
  job: [Int],
  quiet: Set<Int>,
  lasting: WaitGraph,
  stalled: Set<Int>,
) -> Set<Int> {
  require recent.size == 2
  proved require is_closed([lasting], stalled)
  claim every pid in job {
    if stalled.has(pid) { result.has(pid) }
  }

  graphs = [
    overlaid(recent[0].wait_graph(:worst_case), lasting, stalled),
    overlaid(recent[1].wait_graph(:worst_case), lasting, stalled),
  ]

  prove is_closed(graphs, stalled)
  graphs[1].holding_up(job, stuck_among(graphs, stalled.union(quiet)))
}

fn overlaid(take base: WaitGraph, top: WaitGraph, pids: Set<Int>) -> WaitGraph {
  claim every pid in pids { result.wakeups.get(pid) == top.wakeups.get(pid) }

  for pid in pids { base.wakeups[pid] = top.wakeups[pid] }
  base
}

// Gives each process one wakeup, with the needs of all its threads that never woke. So any one of
// those can hold it, unless a spare was running at every look.
fn stall_graph(looks: [Look]) -> WaitGraph {
  require looks.size > 0
  claim every pid: Int {
    every group: Set<Int> {
      result.is_held_by(pid, group) == is_stalled_by(looks, pid, group)
    }
  }

  var wakeups = Map<Int, List<Wakeup>>()
  for pid, process in looks[looks.size - 1].processes {
    wakeups[pid] = [Wakeup { needs: lasting_needs(looks, pid, process) }]
  }

  WaitGraph { wakeups }
}

fn lasting_needs(looks: [Look], pid: Int, process: Sighting) -> List<Need> {
  claim every group: Set<Int> {
    result.any(need => need.is_up_to(group))
      == (not has_busy_thread(looks, pid, process) and any thread in process.threads {
        never_woke(looks, pid, process, thread)
          and any need in needs_of(thread) { takes_a_member(looks, pid, need, group) }
      })
  }

  if has_running_thread(looks, pid, process) { return [] }
  process.threads.flat_map(thread => lasting_needs_of(looks, pid, process, thread))
}

fn lasting_needs_of(looks: [Look], pid: Int, process: Sighting, thread: Thread) -> List<Need> {
  claim every group: Set<Int> {
    result.any(need => need.is_up_to(group))
      == (never_woke(looks, pid, process, thread)
        and any need in needs_of(thread) { takes_a_member(looks, pid, need, group) })
  }

  if not thread.wait.is_followed() or not slept_through(looks, pid, process, thread) { return [] }
  thread.wait.possible_needs().flat_map(need => on_others(looks, pid, need))
}

// A process that only waits for itself is no cycle. One that waits for any child is held by each
// alone, but a child that's always running can't be left out as a spare.
fn on_others(looks: [Look], pid: Int, need: Need) -> List<Need> {
  claim every group: Set<Int> {
    result.any(part => part.is_up_to(group)) == takes_a_member(looks, pid, need, group)
  }

  others = need.helpers.filter(helper => helper != pid)
  if others.is_empty() { return [] }
  if not need.kind.has_spares { return [copy need] }
  busy = need.helpers.filter(child => is_always_running(looks, child))
  others.map(child => Need { helpers: busy + [child] })
}

pub fn slept_through(looks: [Look], pid: Int, process: Sighting, thread: Thread) -> Bool {
  claim result == never_woke(looks, pid, process, thread)

  looks.all(look => {
    look.find(pid, process.stat.started) is some(seen)
      and seen.threads.any(other => is_same_wait(other, thread))
  })
}

fn has_running_thread(looks: [Look], pid: Int, process: Sighting) -> Bool {
  claim result == has_busy_thread(looks, pid, process)

  process.threads.any(thread => looks.all(look => {
    look.processes.get(pid) is some(seen)
      and seen.threads.any(other => other.activity is :running and other.id == thread.id)
  }))
}

fn is_always_running(looks: [Look], pid: Int) -> Bool {
  claim result == is_busy(looks, pid)

  looks.all(look => {
    look.processes.get(pid) is some(seen)
      and seen.threads.any(thread => thread.activity is :running)
  })
}
