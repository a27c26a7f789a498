// Chooses which processes to stop, by trying each choice on the graph.
import ./diagnosis { Diagnosis }
import ./look { Look }
import ./rules { may_lose_its_container, outlasts, stays_stalled, stays_stuck }
import ./tangle { Tangle }
import ./wait_graph { Need, Wait, WaitGraph, are_up_to, is_closed, stuck_among }

pub data Remedy { stop: Set<Int>, freed: List<Int> }

pub fn suggest(diagnosis: Diagnosis, cycle: Set<Int>) -> Remedy {
  require diagnosis.stuck.has_all(cycle)

  // Only members of the cycle are stopped, and no part of it stays stuck, even if no spare acts.
  claim cycle.has_all(result.stop)
  claim every part: Set<Int> {
    if stays_stalled(diagnosis.waits, cycle, part, result.stop) { part.is_empty() }
  }

  // The freed were held up, survive, and aren't left in another deadlock.
  claim every pid in result.freed {
    diagnosis.stuck.has(pid) and survives(diagnosis.last_look(), pid, result.stop)
  }

  claim every part: Set<Int> {
    if stays_stalled(diagnosis.waits, diagnosis.stuck, part, result.stop) {
      every pid in result.freed { not part.has(pid) }
    }
  }

  // Any other survivor who was held up would still be stuck.
  claim any rest: Set<Int> {
    stays_stalled(diagnosis.waits, diagnosis.stuck, rest, result.stop)
      and every pid in diagnosis.stuck {
        if survives(diagnosis.last_look(), pid, result.stop) {
          result.freed.has(pid) or rest.has(pid)
        }
      }
  }

  look = diagnosis.last_look()
  waits = diagnosis.waits.within(cycle)
  ranked = choices(waits, cycle).sorted_by(choice => harm(look, choice))
  stop = first_that_breaks(waits, cycle, ranked)
  left = still_stuck(diagnosis.waits.within(diagnosis.stuck), diagnosis.stuck, stop)
  Remedy { stop, freed: survivors(look, diagnosis.stuck.difference(left), stop) }
}

spec fn survives(look: Look, pid: Int, stop: Set<Int>) -> Bool {
  not stop.has(pid) and not may_lose_its_container(look, pid, stop)
}

fn survivors(look: Look, group: Set<Int>, stop: Set<Int>) -> List<Int> {
  claim every pid: Int {
    result.has(pid) == (group.has(pid) and survives(look, pid, stop))
  }

  var found = Set<Int>()
  for pid in group {
    if not stop.has(pid) and not may_die_with(look, pid, stop) { found.add(pid) }
  }

  found.keys().sorted()
}

fn first_that_breaks(waits: WaitGraph, cycle: Set<Int>, ranked: [List<Int>]) -> Set<Int> {
  claim any choice in ranked {
    every pid in result { choice.has(pid) }
  }

  claim every part: Set<Int> {
    if cycle.has_all(part) and stays_stuck(waits, part, result) { part.is_empty() }
  }

  // The tangle quickly passes over the choices that fail, and the proved check has the last word.
  tangle = Tangle(waits, cycle)
  for choice in ranked {
    stop = Set.of(choice)
    if tangle.is_undone_by(stop) and still_stuck(waits, cycle, stop).is_empty() { return stop }
  }

  panic("stopping a whole cycle leaves none of it")
}

// A PID namespace ends with its first process. Only its depth is known, and not who else is in it.
fn may_die_with(look: Look, pid: Int, stop: Set<Int>) -> Bool {
  claim result == may_lose_its_container(look, pid, stop)

  stop.any(stopped => {
    ids = look.processes[stopped].inner_pids
    stopped == 1 or (ids.last() == 1 and look.processes[pid].inner_pids.size >= ids.size)
  })
}

// A pipe or a lock outlasts all but the last of its holders, so they have to be stopped together.
fn choices(waits: WaitGraph, cycle: Set<Int>) -> List<List<Int>> {
  claim every choice in result { is_within(choice, cycle) }

  var found = Set<List<Int>>()
  for pid in cycle {
    invariant every choice in found { is_within(choice, cycle) }

    for need in waits.waits[pid].flat_map(wait => wait.needs) {
      if not need.is_up_to(cycle) { continue }
      found.add(need.helpers)
      for part in need.at_worst() { found.add(part.helpers) }
    }
  }

  found.add(cycle.keys().sorted())
  found.into_list()
}

spec fn is_within(pids: [Int], group: Set<Int>) -> Bool {
  every pid in pids { group.has(pid) }
}

// Prefers fewer processes, then the job's own, and then the youngest, who have the least to lose.
fn harm(look: Look, stop: [Int]) -> (Int, Int, Int, Int) {
  oldest = stop.min_by(pid => look.processes[pid].stat.started) else panic("no choice is empty")
  outsiders = stop.count(pid => not look.processes[pid].is_in_job)
  (stop.size, outsiders, -look.processes[oldest].stat.started, -oldest)
}

// Who in the group might still be stuck once these processes had exited.
fn still_stuck(waits: WaitGraph, group: Set<Int>, stopped: Set<Int>) -> Set<Int> {
  claim group.has_all(result) and stays_stuck(waits, result, stopped)
  claim every part: Set<Int> {
    if group.has_all(part) and stays_stuck(waits, part, stopped) { result.has_all(part) }
  }

  rest = group.difference(stopped)
  var after = Map<Int, List<Wait>>()
  for pid in rest { after[pid] = without(waits.waits[pid], stopped) }
  graph = WaitGraph { waits: after }
  prove every part: Set<Int> {
    if rest.has_all(part) {
      is_closed([graph], part) == stays_stuck(waits, part, stopped)
    }
  }

  stuck_among([graph], rest)
}

fn without(waits: [Wait], stopped: Set<Int>) -> List<Wait> {
  claim every group: Set<Int> {
    are_up_to(result, group)
      == (waits.size > 0 and every wait in waits {
        any need in wait.needs { outlasts(need, stopped, group) }
      })
  }

  var after = List<Wait>()
  for wait in waits {
    after.push(Wait { needs: all_that_is_left(wait.needs, stopped) })
  }

  after
}

fn all_that_is_left(needs: [Need], stopped: Set<Int>) -> List<Need> {
  claim every group: Set<Int> {
    result.any(left => left.is_up_to(group)) == any need in needs { outlasts(need, stopped, group) }
  }

  needs.flat_map(need => what_is_left(need, stopped))
}

fn what_is_left(need: Need, stopped: Set<Int>) -> List<Need> {
  claim every group: Set<Int> {
    result.any(left => left.is_up_to(group)) == outlasts(need, stopped, group)
  }

  Need { ..need, helpers: need.helpers.filter(helper => not stopped.has(helper)) }.at_worst()
}
