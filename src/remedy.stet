// Chooses which processes to stop, by trying each choice on the graph.
import ./diagnosis { Diagnosis }
import ./look { Look }
import ./threads { Thread }
import ./wait_graph { Need, Wait, WaitGraph, stuck_among }

pub data Remedy { stop: List<Int>, freed: List<Int> }

pub fn suggest(diagnosis: Diagnosis, cycle: Set<Int>) -> Remedy {
  waits = diagnosis.waits
  ranked = choices(waits, cycle).sorted_by(choice => harm(diagnosis.last_look(), choice))
  stop = ranked.first_where(choice => still_stuck(waits, cycle, choice).is_empty())
    else panic("stopping a whole cycle leaves none of it")

  unstuck = diagnosis.stuck.difference(still_stuck(waits, diagnosis.stuck, stop))
  freed = unstuck.filter(
    pid => not stop.any(stopped => may_die_with(diagnosis.last_look(), pid, stopped))
  )
  Remedy { stop, freed: freed.keys().sorted() }
}

// A PID namespace ends with its first process. Only its depth is known, and not who else is in it.
fn may_die_with(look: Look, pid: Int, stopped: Int) -> Bool {
  ids = look.processes[stopped].inner_pids
  pid == stopped
    or stopped == 1
    or (ids.last() == 1 and look.processes[pid].inner_pids.size >= ids.size)
}

// Whether all that a thread is waiting for would go with the stopped processes.
pub fn is_released(look: Look, thread: Thread, stopped: Set<Int>) -> Bool {
  thread.needs.all(need => need.is_up_to(stopped)) and not waits_on_tracer(look, thread)
}

// A child's exit is reported to its tracer first, and only reaches the parent if that collects it.
fn waits_on_tracer(look: Look, parent: Thread) -> Bool {
  parent.activity is :on_child(_) and parent.needs.flat_map(need => need.helpers).any(child => {
    look.processes[child].threads.any(thread => thread.tracer is some(id) and id != parent.id)
  })
}

// A pipe or a lock outlasts all but the last of its holders, so they have to be stopped together.
fn choices(waits: WaitGraph, cycle: Set<Int>) -> List<List<Int>> {
  var found = Set<List<Int>>()
  for pid in cycle {
    for need in waits.waits[pid].flat_map(wait => wait.needs) {
      if not need.is_up_to(cycle) { continue }
      found.add(need.helpers)
      for part in at_worst(need) { found.add(part.helpers) }
    }
  }

  found.add(cycle.keys().sorted())
  found.into_list()
}

// Prefers fewer processes, then the job's own, and then the youngest, who have the least to lose.
fn harm(look: Look, stop: [Int]) -> (Int, Int, Int, Int) {
  oldest = stop.min_by(pid => look.processes[pid].stat.started) else panic("no choice is empty")
  outsiders = stop.count(pid => not look.processes[pid].is_in_job)
  (stop.size, outsiders, -look.processes[oldest].stat.started, -oldest)
}

// Supposes that whoever may go back to wait for the other helpers does so.
fn at_worst(need: Need) -> List<Need> {
  if need.may_repeat { need.helpers.map(helper => Need { helpers: [helper] }) } else { [need] }
}

// Who in the group might still be stuck once these processes had exited.
fn still_stuck(waits: WaitGraph, group: Set<Int>, stop: [Int]) -> Set<Int> {
  stopped = Set.of(stop)
  rest = group.difference(stopped)
  var after = Map<Int, List<Wait>>()
  for pid in rest {
    after[pid] = waits.waits[pid].map(wait => without(wait, stopped))
  }

  stuck_among([WaitGraph { waits: after }], rest)
}

fn without(wait: Wait, stopped: Set<Int>) -> Wait {
  var needs = wait.needs.flat_map(at_worst)
  for edit need in needs { need.helpers.retain(helper => not stopped.has(helper)) }
  needs.retain(need => not need.helpers.is_empty())
  Wait { needs }
}
