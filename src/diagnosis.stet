// What several looks at a job add up to. It sorts the processes into these groups:
//
//   suspected  They moved no data between the last two looks, and in both they waited only for each
//              other.
//   blocked    The suspected who are in the job, or who keep it waiting.
//   stuck      The blocked, and if they miss a doubtful cycle, all in or behind any of those.
//              A cycle is doubtful if a spare might break it, or if it depends on who asked for
//              which bytes. Every cycle that's reported is among the stuck.
//   doomed     They waited only for each other in every look, and there's no doubt about any of
//              them. deadlock.stet finds them, and they needn't be suspected or hold up the job.
//   confirmed  The blocked who are doomed, and who hold up the job by way of nobody who isn't.
//   core       A cycle's confirmed members who would stay stuck even if the rest of it moved.
//
// So a core is confirmed, the confirmed are both doomed and blocked, and the blocked are both
// suspected and stuck. A cycle is a deadlock if it has a core, and otherwise only a possible one.
import graph
import ./deadlock { deadlocked, min_looks, stood_still }
import ./look { Look, Sighting, in_order, is_graph_of }
import ./rules {
  has_job_member, has_steady_count, is_blocked_by, is_hidden, is_real_deadlock, is_stuck_for_good,
  stalls_the_job,
}
import ./spares { find_stalls }
import ./threads { Thread }
import ./wait_graph {
  Holdups, WaitGraph, has_share_of, is_closed, share_is_closed, smaller_group_has_no_other_blockers,
  stuck_among, takes_in,
}

pub table Verdict   | exit_code: u8 {
  no_deadlock       | 0
  deadlock          | 1
  possible_deadlock | 3
  unclear           | 4
}

pub type Diagnosis {
  pub readonly looks: List<Look>,
  pub readonly best_case: WaitGraph,    // the last look's waits, as the verdict takes them
  pub readonly worst_case: WaitGraph,   // and as the advice does
  pub readonly stuck: Set<Int>,         // all who are in or behind one of the cycles
  pub readonly cycles: List<Set<Int>>,  // those that hold up the job, confirmed or not
  pub readonly doomed: Set<Int>,        // all who are stuck beyond doubt
  confirmed: Set<Int>,                  // those of them who as surely hold up the job
} where looks.size >= min_looks
  claim is_stuck_for_good(@looks, @doomed)
  claim @doomed.has_all(@confirmed)
  claim @confirmed.is_empty() or has_job_member(@looks[@looks.size - 1], @doomed)
  claim is_graph_of(@looks[@looks.size - 1], :best_case, @best_case)
  claim is_graph_of(@looks[@looks.size - 1], :worst_case, @worst_case)
  claim is_closed([@best_case], @confirmed)
  claim @confirmed.is_empty() or any cycle in @cycles { has_core_in(@best_case, cycle, @confirmed) }
  claim every group: Set<Int> {
    if stalls_the_job(@looks, group) { not @cycles.is_empty() }
  }

  claim every group: Set<Int> {
    if is_real_deadlock(@looks, group) { not @confirmed.is_empty() }
  }

// Some of the cycle are in the group, and only wait for each other.
spec fn has_core_in(waits: WaitGraph, cycle: Set<Int>, group: Set<Int>) -> Bool {
  opaque
  any part: Set<Int> {
    not part.is_empty() and cycle.has_all(part) and group.has_all(part) and is_closed([waits], part)
  }
}

// A proof can't use `intersection`, which isn't known to return.
spec fn share_of(part: Set<Int>, group: Set<Int>) -> Set<Int> {
  claim every pid: Int { result.has(pid) == (part.has(pid) and group.has(pid)) }

  var share = copy part
  share.retain(pid => group.has(pid))
  share
}

proof fn share_is_a_core(waits: WaitGraph, part: Set<Int>, cycle: Set<Int>, group: Set<Int>) {
  require is_closed([waits], group)
  claim if cycle.has_all(part) and has_share_of(waits, part, group) {
    has_core_in(waits, cycle, group)
  }

  if cycle.has_all(part) and has_share_of(waits, part, group) {
    share = share_of(part, group)
    share_is_closed(waits, part, group, share)
    prove not share.is_empty() and cycle.has_all(share) and group.has_all(share)
  }
}

// Two busy processes that take turns on a pair of pipes may each be caught waiting for the other.
// So nobody who has just moved data is even suspected.
fn suspects(looks: [Look]) -> Set<Int> {
  require looks.size >= 2
  claim every group: Set<Int> {
    if is_real_deadlock(looks, group) { result.has_all(group) }
  }

  recent = looks[looks.size - 2..]
  graphs = [recent[0].wait_graph(:best_case), recent[1].wait_graph(:best_case)]
  quiet = quiet_in(recent)
  prove every group: Set<Int> {
    if is_real_deadlock(looks, group) { quiet.has_all(group) and is_closed(graphs, group) }
  } by {
    // It's blocked in every look, and so in each of the two that the graphs come from.
    is_blocked_in_each_look(looks, looks.size - 2, group)
    is_blocked_in_each_look(looks, looks.size - 1, group)
  }

  stuck_among(graphs, quiet)
}

fn quiet_in(recent: [Look]) -> Set<Int> {
  require recent.size == 2
  claim every pid, _ in recent[1].processes {
    if has_steady_count(recent[0], recent[1], pid) { result.has(pid) }
  }

  var quiet = Set<Int>()
  for pid, _ in recent[1].processes {
    if bytes_moved(recent, pid) == 0 { quiet.add(pid) }
  }

  quiet
}

proof fn is_blocked_in_each_look(looks: [Look], at: Int, group: Set<Int>) {
  require 0 <= at < looks.size and is_real_deadlock(looks, group)
  claim every pid in group {
    looks[at].processes.has(pid) and is_blocked_by(looks[at].processes[pid], group)
  }
}

pub fn diagnose(take looks: List<Look>) -> Diagnosis {
  require looks.size >= min_looks
  claim identical(result.looks, old looks)

  best_case = looks[looks.size - 1].wait_graph(:best_case)
  job = looks[looks.size - 1].job()
  suspected = suspects(looks)
  blocked = best_case.holding_up(job, suspected)
  plain = best_case.cycles(blocked)

  doomed = deadlocked(looks)
  confirmed = confirm(best_case, job, suspected, doomed)
  prove blocked.has_all(confirmed)
  prove every group: Set<Int> {
    if is_real_deadlock(looks, group) { not confirmed.is_empty() }
  } by {
    is_blocked_in_each_look(looks, looks.size - 1, group)
    prove is_closed([best_case], group)
    prove doomed.has_all(group)
    prove suspected.has_all(group)
    prove has_job_member(looks[looks.size - 1], group)
    prove any pid in job { group.has(pid) }
  }

  // Leaving out the spares finds most of those cycles again, and may find more.
  doubtful = doubtful_cycles(looks)
  added = doubtful.cycles.filter(cycle => not plain.any(known => known.has_all(cycle)))
  cycles = joined(plain, added)
  prove if not doubtful.cycles.is_empty() { not cycles.is_empty() } by {
    prove added.has(doubtful.cycles[0]) or any known in plain { known.has_all(doubtful.cycles[0]) }
  }

  prove every part in plain {
    every cycle in cycles {
      if cycle.has_all(part) and has_share_of(best_case, part, confirmed) {
        has_core_in(best_case, cycle, confirmed)
      }
    }
  } by {
    share_is_a_core(best_case, part, cycle, confirmed)
  }

  stuck = blocked.union(if added.is_empty() { Set() } else { doubtful.held })
  worst_case = looks[looks.size - 1].wait_graph(:worst_case)
  Diagnosis { looks, best_case, worst_case, stuck, cycles, doomed, confirmed }
}

fn doubtful_cycles(looks: [Look]) -> Holdups {
  require looks.size >= 2
  claim every group: Set<Int> {
    if stalls_the_job(looks, group) { not result.cycles.is_empty() }
  }

  recent = looks[looks.size - 2..]
  quiet = quiet_in(recent)
  stalls = find_stalls(looks, quiet)
  on_bytes = byte_lock_cycles(recent, quiet)
  Holdups { cycles: stalls.cycles + on_bytes.cycles, held: stalls.held.union(on_bytes.held) }
}

// Finds the cycles that may depend on who asked for which bytes of a file.
fn byte_lock_cycles(recent: [Look], quiet: Set<Int>) -> Holdups {
  require recent.size == 2

  if not recent[1].processes.any((_, process) => process.is_ambiguous()) {
    return Holdups { cycles: [], held: Set() }
  }

  graphs = [recent[0].wait_graph(:worst_case), recent[1].wait_graph(:worst_case)]
  held = graphs[1].holding_up(recent[1].job(), stuck_among(graphs, quiet))
  Holdups { cycles: graphs[1].cycles(held), held }
}

// Cycles that share a member count as one, so that one piece of advice breaks them all.
fn joined(cycles: [Set<Int>], added: [Set<Int>]) -> List<Set<Int>> {
  claim every cycle in cycles { is_part_of(cycle, result) }
  claim added.is_empty() or not result.is_empty()

  var found = copy cycles
  for cycle in added { found = joined_with(found, cycle) }

  found
}

fn joined_with(cycles: [Set<Int>], added: Set<Int>) -> List<Set<Int>> {
  claim not result.is_empty() and every cycle in cycles { is_part_of(cycle, result) }

  var apart = List<Set<Int>>(), whole = copy added
  for at, cycle in cycles {
    invariant every done in cycles[..at] { whole.has_all(done) or is_part_of(done, apart) }

    if cycle.has_any(added) { whole.add_all(cycle) } else { apart.push(cycle) }
  }

  apart + [whole]
}

spec fn is_part_of(part: Set<Int>, cycles: [Set<Int>]) -> Bool {
  any cycle in cycles { cycle.has_all(part) }
}

// Returns the doomed suspects who hold up the job, by a chain of waits that are all beyond doubt.
fn confirm(waits: WaitGraph, job: [Int], suspected: Set<Int>, doomed: Set<Int>) -> Set<Int> {
  claim doomed.has_all(result) and is_closed([waits], result)
  claim result.is_empty() or any pid in job { doomed.has(pid) }
  claim every stuck: Set<Int> {
    if takes_in(waits, stuck, job, suspected) { stuck.has_all(result) }
  }

  claim every group: Set<Int> {
    if suspected.has_all(group) and doomed.has_all(group) and is_closed([waits], group) {
      every pid in job {
        if group.has(pid) { result.has(pid) }
      }
    }
  }

  certain = stuck_among([waits], doomed.intersection(suspected))
  confirmed = waits.holding_up(job, certain)
  proof share_is_closed(waits, confirmed, certain, confirmed)
  prove every stuck: Set<Int> {
    if takes_in(waits, stuck, job, suspected) { takes_in(waits, stuck, job, certain) }
  } by {
    smaller_group_has_no_other_blockers(waits, stuck, suspected, certain)
  }

  confirmed
}

// How much a process in the last of these looks was seen to read and write during them.
pub fn bytes_moved(looks: [Look], pid: Int) -> u64 {
  claim if looks.size == 2 and has_steady_count(looks[0], looks[1], pid) { result == 0 }

  started = looks[looks.size - 1].processes[pid].stat.started
  counts = looks.filter_map(look => try look.find(pid, started)?.bytes_moved).sorted()
  if counts.is_empty() { 0 } else { counts[counts.size - 1] - counts[0] }
}

pub fn Diagnosis.last_look(self) -> read Look { @looks[@looks.size - 1] }

// This may be only some of the cycle, as when a member waits behind two shared locks, and a timer
// might end one.
pub fn Diagnosis.core(self, cycle: Set<Int>) -> Set<Int> {
  claim cycle.has_all(result) and @doomed.has_all(result)
  claim every pid in result { is_blocked_by(@last_look().processes[pid], result) }
  claim if has_core_in(@best_case, cycle, @confirmed) { not result.is_empty() }

  stuck_among([@best_case], cycle.intersection(@confirmed))
}

pub fn Diagnosis.is_deadlock(self, cycle: Set<Int>) -> Bool { not @core(cycle).is_empty() }

// If only a part of a cycle is beyond doubt, only that part is called a deadlock.
pub fn Diagnosis.parts_to_tell(self, cycle: Set<Int>) -> List<Set<Int>> {
  claim if @is_deadlock(cycle) {
    every told in result { @doomed.has_all(told) }
  }

  core = @core(cycle)
  if core.is_empty() or core == cycle { [cycle] } else { @best_case.cycles(core) }
}

// A cycle's members, in the order that their waits lead from one to the next.
pub fn Diagnosis.in_wait_order(self, cycle: Set<Int>) -> List<Int> {
  claim every pid in result { cycle.has(pid) }

  first = in_order(@last_look(), cycle.keys())[0]
  waits = @best_case.within(cycle)
  graph.reachable([first], pid => waits.blockers(pid, cycle)).into_list()
}

// These processes, and all whose waits lead to them.
pub fn Diagnosis.behind(self, members: [Int]) -> Set<Int> {
  waits = @best_case.within(@stuck)
  var waiters = Map<Int, List<Int>>()
  for pid in @stuck {
    for blocker in waits.blockers(pid, @stuck) { waiters.get_or_insert(blocker, []).push(pid) }
  }

  graph.reachable(members, pid => waiters.get(pid) else [])
}

// If these members are certainly deadlocked, returns those in the queue for them whose waits are in
// doubt. That queue has all who are behind them, and the others who keep those waiting.
pub fn Diagnosis.doubtful_waiters_for(self, members: [Int]) -> List<Int> {
  cycle = Set.of(members)
  if not members.all(pid => @doomed.has(pid) and @best_case.is_held_by(pid, cycle)) { return [] }
  queue = @best_case.within(@stuck).holding_up(@behind(members).keys(), @stuck)
  in_order(@last_look(), queue.difference(@doomed).keys())
}

// Whether it's in or behind a cycle, with no spare that could move.
pub fn Diagnosis.is_held_up(self, pid: Int) -> Bool {
  @stuck.has(pid) and @best_case.is_held_by(pid, @stuck)
}

// Whether there's no doubt that it's stuck, nor about whom it's waiting for.
pub fn Diagnosis.has_sure_wait(self, pid: Int) -> Bool {
  @doomed.has(pid) and not @last_look().processes[pid].is_ambiguous()
}

pub fn Diagnosis.verdict(self) -> Verdict {
  claim if result == :deadlock {
    is_stuck_for_good(@looks, @doomed) and has_job_member(@last_look(), @doomed)
  }

  claim every group: Set<Int> {
    if is_real_deadlock(@looks, group) { result == :deadlock }
  }

  // A spare thread or child can't hide a cycle, unless it's running at every look.
  claim every group: Set<Int> {
    if stalls_the_job(@looks, group) { result is :deadlock | :possible_deadlock }
  }

  // "No deadlock" is never said while a process is hidden, unless that was seen to move data.
  claim every pid, process in @last_look().processes {
    if result == :no_deadlock and is_hidden(process) { bytes_moved(@looks, pid) > 0 }
  }

  for at, cycle in @cycles {
    invariant every earlier in @cycles[..at] { not has_core_in(@best_case, earlier, @confirmed) }

    if @is_deadlock(cycle) { return :deadlock }
  }

  if not @cycles.is_empty() { return :possible_deadlock }
  if @dead_ends().is_empty() { :no_deadlock } else { :unclear }
}

// The processes that showed no progress, and whose waits couldn't be followed any further.
pub fn Diagnosis.dead_ends(self) -> List<Int> {
  claim every pid, process in @last_look().processes {
    if is_hidden(process) and bytes_moved(@looks, pid) == 0 { result.has(pid) }
  }

  processes = @last_look().processes
  processes.keys().filter(pid => @is_dead_end(pid, processes[pid])).sorted()
}

fn Diagnosis.is_dead_end(self, pid: Int, process: Sighting) -> Bool {
  claim if is_hidden(process) and bytes_moved(@looks, pid) == 0 { result }

  if bytes_moved(@looks, pid) > 0 { return false }
  threads = process.leading_threads()
  if threads.any(thread => thread.activity is :running) { return false }
  if process.role is not :followed { return threads.any(thread => thread.activity is :hidden) }
  if threads.is_empty() {
    return process.threads.any(thread => thread.activity is :on_own_threads)
  }

  is_still = stood_still(@looks, pid, process)
  threads.any(thread => leads_out_of_sight(thread, is_still))
}

fn leads_out_of_sight(thread: Thread, is_still: Bool) -> Bool {
  is_unmatched = thread.wait.has_unmatched_need()
  match thread.activity {
    :running | :exited | :stopped | :traced | :on_timer | :on_own_threads => false
    :on_pipe(_, _) | :on_flock(_, _) | :on_range_lock(_, _) => is_unmatched
    :on_child(_) => is_unmatched and is_still  // Otherwise the child is newer than the census.
    :uninterruptible => is_still
    :on_events(_, _) => not thread.wait.is_followed()
    :on_other_file(_, _) | :on_signal | :opening_pipe | :on_unknown(_) | :hidden => true
  }
}

// The names of the processes that exited while they were being watched.
pub fn Diagnosis.vanished(self) -> Map<Int, Text> {
  var names = Map<Int, Text>()
  for look in @looks {
    for pid, stat in look.vanished { names[pid] = stat.name }
    for pid in look.job() {
      stat = look.processes[pid].stat
      if @last_look().find(pid, stat.started) is none { names[pid] = stat.name }
    }
  }

  names
}
