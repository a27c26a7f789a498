// Chooses which processes to stop, by trying each choice on the graph.
import ./diagnosis { Diagnosis }
import ./look { Look }
import ./rules {
  is_in_its_own_way, may_be_hung_up, may_lose_its_container, outlasts, stays_stalled, stays_stuck,
}
import ./tangle { Tangle }
import ./wait_graph { Need, Wakeup, WaitGraph, are_up_to, is_closed, stuck_among }

pub data Remedy {
  stop: Set<Int>,
  freed: List<Int>,
  stranded: Set<Int> = Set(),  // those who would stay stuck, behind this cycle or another
  hung_up: Set<Int> = Set(),   // those who may be ended too, by SIGHUP
}

pub fn suggest(diagnosis: Diagnosis, cycle: Set<Int>) -> Remedy {
  require diagnosis.stuck.has_all(cycle)

  // Only members of the cycle are stopped. No part of it stays stuck, even if no spare acts and
  // each process that's freed just exits.
  claim cycle.has_all(result.stop)
  claim every part: Set<Int> {
    if stays_stalled(diagnosis.worst_case, cycle, part, result.stop) { part.is_empty() }
  }

  claim every pid in cycle {
    if is_in_its_own_way(diagnosis.worst_case, pid, cycle) { result.stop.has(pid) }
  }

  // The freed were held up, survive, and aren't left in another deadlock.
  claim every pid in result.freed {
    diagnosis.stuck.has(pid) and survives(diagnosis.last_look(), pid, result.stop)
  }

  claim every part: Set<Int> {
    if stays_stalled(diagnosis.worst_case, diagnosis.stuck, part, result.stop) {
      result.stranded.has_all(part) and every pid in result.freed { not part.has(pid) }
    }
  }

  // Any other survivor who was held up is among the stranded, and those would still be stuck.
  claim stays_stalled(diagnosis.worst_case, diagnosis.stuck, result.stranded, result.stop)
  claim every pid in diagnosis.stuck {
    if survives(diagnosis.last_look(), pid, result.stop) {
      result.freed.has(pid) or result.stranded.has(pid)
    }
  }

  claim every pid: Int {
    result.hung_up.has(pid)
      == (not result.stop.has(pid) and may_be_hung_up(diagnosis.last_look(), pid, result.stop))
  }

  look = diagnosis.last_look()
  hopeless = in_their_own_way(diagnosis.worst_case, cycle)
  stop = least_that_breaks(look, diagnosis.worst_case.within(cycle), cycle, hopeless)
  stranded = still_stuck(diagnosis.worst_case.within(diagnosis.stuck), diagnosis.stuck, stop)
  freed = survivors(look, diagnosis.stuck.difference(stranded), stop)
  Remedy { stop, freed, stranded, hung_up: hung_up_by(look, stop) }
}

fn hung_up_by(look: Look, stop: Set<Int>) -> Set<Int> {
  claim every pid: Int {
    result.has(pid) == (not stop.has(pid) and may_be_hung_up(look, pid, stop))
  }

  var found = Set<Int>()
  for leader in stop { found.extend(look.processes[leader].exposed_to_hangup) }
  found.difference(stop)
}

fn in_their_own_way(waits: WaitGraph, cycle: Set<Int>) -> Set<Int> {
  claim every pid: Int {
    result.has(pid) == (cycle.has(pid) and is_in_its_own_way(waits, pid, cycle))
  }

  var found = Set<Int>()
  for pid in cycle {
    if waits_for_itself(waits, pid, cycle) { found.add(pid) }
  }

  found
}

fn waits_for_itself(waits: WaitGraph, pid: Int, cycle: Set<Int>) -> Bool {
  claim result == is_in_its_own_way(waits, pid, cycle)

  waits.wakeups[pid].any(wakeup => wakeup.needs.any(need => {
    (need.is_kept_by_waiter or need.helpers.has(pid)) and need.is_up_to(cycle)
  }))
}

spec fn survives(look: Look, pid: Int, stop: Set<Int>) -> Bool {
  opaque
  not stop.has(pid)
    and not may_lose_its_container(look, pid, stop)
    and not may_be_hung_up(look, pid, stop)
}

fn survivors(look: Look, group: Set<Int>, stop: Set<Int>) -> List<Int> {
  claim every pid: Int {
    result.has(pid) == (group.has(pid) and survives(look, pid, stop))
  }

  var found = Set<Int>()
  for pid in group {
    if is_survivor(look, pid, stop) { found.add(pid) }
  }

  found.keys().sorted()
}

fn is_survivor(look: Look, pid: Int, stop: Set<Int>) -> Bool {
  claim result == survives(look, pid, stop)

  not stop.has(pid)
    and not may_die_with(look, pid, stop)
    and not stop.any(leader => look.processes[leader].exposed_to_hangup.has(pid))
}

// Returns the hopeless, and the least harmful choice of others that it takes to break the cycle.
fn least_that_breaks(
  look: Look,
  waits: WaitGraph,
  cycle: Set<Int>,
  hopeless: Set<Int>,
) -> Set<Int> {
  proved require cycle.has_all(hopeless)
  claim cycle.has_all(result) and result.has_all(hopeless)
  claim every part: Set<Int> {
    if cycle.has_all(part) and stays_stuck(waits, part, result) { part.is_empty() }
  }

  // The tangle proposes, and the proved check has the last word.
  others = least_that_undoes(look, Tangle(waits, still_stuck(waits, cycle, hopeless)))
  stop = hopeless.union(others.intersection(cycle))
  if not breaks(waits, cycle, stop) { panic("the tangle has the same waits") }
  stop
}

fn breaks(waits: WaitGraph, cycle: Set<Int>, stop: Set<Int>) -> Bool {
  claim every part: Set<Int> {
    if result and cycle.has_all(part) and stays_stuck(waits, part, stop) { part.is_empty() }
  }

  still_stuck(waits, cycle, stop).is_empty()
}

fn least_that_undoes(look: Look, tangle: Tangle) -> Set<Int> {
  dearest_first = tangle.members.keys().sorted_by(pid => harm(look, [pid])).reversed()
  ranked = tangle.choices(dearest_first).sorted_by(choice => harm(look, choice))
  Set.of(
    ranked.first_where(choice => tangle.is_undone_by(Set.of(choice)))
      else panic("some choice undoes it")
  )
}

// A PID namespace ends with its first process. Only its depth is known, and not who else is in it.
fn may_die_with(look: Look, pid: Int, stop: Set<Int>) -> Bool {
  claim result == may_lose_its_container(look, pid, stop)

  stop.any(stopped => {
    ids = look.processes[stopped].inner_pids
    stopped == 1 or (ids.last() == 1 and look.processes[pid].inner_pids.size >= ids.size)
  })
}

// Prefers fewer processes, then the job's own, and then the youngest, who have the least to lose.
fn harm(look: Look, stop: [Int]) -> (Int, Int, List<(Int, Int)>) {
  outsiders = stop.count(pid => not look.processes[pid].is_in_job)
  ages = stop.map(pid => (-look.processes[pid].stat.started, -pid))
  (stop.size, outsiders, ages.sorted().reversed())
}

// Who in the group might still be stuck once these processes had exited.
fn still_stuck(waits: WaitGraph, group: Set<Int>, stopped: Set<Int>) -> Set<Int> {
  claim group.has_all(result) and stays_stuck(waits, result, stopped)
  claim every part: Set<Int> {
    if group.has_all(part) and stays_stuck(waits, part, stopped) { result.has_all(part) }
  }

  rest = group.difference(stopped)
  var after = Map<Int, List<Wakeup>>()
  for pid in rest { after[pid] = without(waits.wakeups[pid], pid, stopped) }
  graph = WaitGraph { wakeups: after }
  prove every part: Set<Int> {
    if rest.has_all(part) {
      is_closed([graph], part) == stays_stuck(waits, part, stopped)
    }
  }

  stuck_among([graph], rest)
}

fn without(wakeups: [Wakeup], waiter: Int, stopped: Set<Int>) -> List<Wakeup> {
  claim every group: Set<Int> {
    if group.has(waiter) {
      are_up_to(result, group)
        == (wakeups.size > 0 and every wakeup in wakeups {
          any need in wakeup.needs { outlasts(need, stopped, group) }
        })
    }
  }

  var after = List<Wakeup>()
  for wakeup in wakeups {
    after.push(Wakeup { needs: all_that_is_left(wakeup.needs, waiter, stopped) })
  }

  after
}

fn all_that_is_left(needs: [Need], waiter: Int, stopped: Set<Int>) -> List<Need> {
  claim every group: Set<Int> {
    if group.has(waiter) {
      result.any(left => left.is_up_to(group))
        == any need in needs { outlasts(need, stopped, group) }
    }
  }

  needs.flat_map(need => what_is_left(need, waiter, stopped))
}

// A need for the exit of each who's left, and who would keep this one from being met.
fn what_is_left(need: Need, waiter: Int, stopped: Set<Int>) -> List<Need> {
  claim every group: Set<Int> {
    if group.has(waiter) {
      result.any(left => left.is_up_to(group)) == outlasts(need, stopped, group)
    }
  }

  if need.is_kept_by_waiter { return [Need { helpers: [waiter] }] }
  need.helpers.filter(helper => not stopped.has(helper)).map(helper => Need { helpers: [helper] })
}
