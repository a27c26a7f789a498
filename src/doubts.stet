// Finds the reasons why a cycle is only a possible deadlock. explanations.stet words them.
import ./deadlock {
  handlers_pipes_of, has_time_limit, is_on_named_pipe, may_feed_own_pipe, may_have_timer,
  may_have_unseen_child, may_have_unseen_holder, named_pipes_of, other_files_of, stood_still,
  stuck_along_with,
}
import ./diagnosis { Diagnosis }
import ./look { Look, in_order }
import ./sentences { locked_file }
import ./spares { slept_through }
import ./threads { Wait }

// One line of "Why that isn't certain".
pub type Doubt =
  // Any of these processes might leave its wait, though all that it waits for are stuck.
  | woke(pids: List<Int>)
  | timer(pids: List<Int>)
  | named_pipe(pids: List<Int>)
  | signal_handler(pids: List<Int>)
  | unseen_child(pids: List<Int>)

  // Someone else might end a wait.
  | unseen_holder
  | receiver(pid: Int)
  | unknown_request(file: Text, pids: List<Int>)
  | user_signal(pid: Int, senders: List<Int>)

  // A process's event wait might end.
  | time_limit(pid: Int)
  | watches_other_files(pid: Int, fds: List<Int>)
  | watches_free_peers(pid: Int, fds: List<Int>)
  | watches_unseen_peers(pid: Int, fds: List<Int>)
  | watches_named_pipes(pid: Int, fds: List<Int>)
  | shares_epoll(pid: Int, sharers: List<Int>)
  | watches_own_pipes(pid: Int, fds: List<Int>)

  // A process's other threads or children might act.
  | spare_thread(pid: Int)
  | spare_child(pid: Int, child: Int)
  | watched_children(pid: Int, children: List<Int>)

  // The cycle is certain, and the doubts that follow this one are about those who wait for it.
  | wait_for_cycle
  | unseen_helper_for(pids: List<Int>)

  // The last look shows no reason, of the cycle or of those who wait for it.
  | earlier_help
  | earlier_help_for(pids: List<Int>)

pub fn doubts_about_cycle(diagnosis: Diagnosis, members: [Int]) -> List<Doubt> {
  waiters = diagnosis.doubtful_waiters_for(members)
  if not waiters.is_empty() {
    return [Doubt.wait_for_cycle] + doubts_about_waiters(diagnosis, waiters)
  }

  found = doubts_about(diagnosis, members, Set.of(members))
  if found.is_empty() { [:earlier_help] } else { found }
}

fn doubts_about_waiters(diagnosis: Diagnosis, waiters: [Int]) -> List<Doubt> {
  // :unseen_holder is the one doubt that names nobody, so another has to say whose wait it's about.
  helped = waiters.filter(pid => may_have_unseen_holder(diagnosis.looks, pid))
  found = doubts_about(diagnosis, waiters, diagnosis.stuck)
    + if_any(helped, pids => :unseen_helper_for(pids))
  if found.is_empty() { [:earlier_help_for(waiters)] } else { found }
}

fn if_any(take items: List<Int>, doubt: fn(List<Int>) -> Doubt) -> List<Doubt> {
  if items.is_empty() { [] } else { [doubt(items)] }
}

// Why these processes might not go on waiting for the group.
fn doubts_about(diagnosis: Diagnosis, pids: [Int], group: Set<Int>) -> List<Doubt> {
  look = diagnosis.last_look()
  receivers = pids.flat_map(pid => look.processes[pid].threads.flat_map(thread => thread.receivers))
  catchers = pids.filter(pid => not look.processes[pid].handlers.user_signals().is_empty())

  // An outsider's signal or event is no doubt if it would be stuck too. That's slow to find out.
  hears_outsiders = not catchers.is_empty()
    or pids.any(pid => not group.has_all(Set.of(look.processes[pid].event_wakers())))
  stuck = if hears_outsiders { stuck_along_with(diagnosis.looks, group) } else { copy group }

  ways_out(diagnosis, pids)
    + Set.of(receivers).keys().map(pid => Doubt.receiver(pid))
    + requests_leading_outside(look, pids, group)
      .map((file, who) => Doubt.unknown_request(file, who))
    + signal_doubts(look, catchers, stuck)
    + pids.flat_map(pid => event_doubts(look, pid, stuck))
    + pids.flat_map(pid => spare_doubts(diagnosis, pid, group))
}

fn ways_out(diagnosis: Diagnosis, pids: [Int]) -> List<Doubt> {
  looks = diagnosis.looks
  processes = diagnosis.last_look().processes
  woke = pids.filter(pid => woke_from_its_wait(diagnosis, pid))
  timed = pids.filter(pid => may_have_timer(processes[pid]))
  on_named_pipes = pids.filter(pid => is_on_named_pipe(processes[pid]))
  self_fed = pids.filter(pid => may_feed_own_pipe(pid, processes[pid]))
  helped = pids.filter(pid => may_have_unseen_holder(looks, pid))
  parents = pids.filter(pid => may_have_unseen_child(looks, pid))

  if_any(woke, who => :woke(who))
    + if_any(timed, who => :timer(who))
    + if_any(on_named_pipes, who => :named_pipe(who))
    + if_any(self_fed, who => :signal_handler(who))
    + if_any(helped, _ => :unseen_holder)
    + if_any(parents, who => :unseen_child(who))
}

// A spare thread may wake, and is a doubt of its own.
fn woke_from_its_wait(diagnosis: Diagnosis, pid: Int) -> Bool {
  process = diagnosis.last_look().processes[pid]
  is_excused = process.has_spare_thread() and process.threads.any(thread => {
    thread.wait.is_followed() and slept_through(diagnosis.looks, pid, process, thread)
  })

  not is_excused and not stood_still(diagnosis.looks, pid, process)
}

// For each file, those of the processes for whom it isn't known which bytes they asked for.
pub fn unknown_requests(look: Look, pids: [Int]) -> Map<Text, List<Int>> {
  waiters_by_file(look, pids, wait => wait.is_ambiguous())
}

// The same, but only those who may have asked for bytes that the group doesn't keep from them.
pub fn requests_leading_outside(look: Look, pids: [Int], group: Set<Int>) -> Map<Text, List<Int>> {
  waiters_by_file(look, pids, wait => {
    wait is :ambiguous(_, by_request)
      and not by_request.all(needs => needs.any(need => need.is_up_to(group)))
  })
}

fn waiters_by_file(look: Look, pids: [Int], counts: fn(Wait) -> Bool) -> Map<Text, List<Int>> {
  var waiters = Map<Text, List<Int>>()
  for pid in pids {
    counted = look.processes[pid].threads.filter_map(thread => {
      if counts(thread.wait) { locked_file(thread) } else { none }
    })

    for file in Set.of(counted) { waiters.get_or_insert(file, []).push(pid) }
  }

  waiters
}

fn signal_doubts(look: Look, catchers: [Int], stuck: Set<Int>) -> List<Doubt> {
  free = in_order(look, look.senders().filter(pid => not stuck.has(pid)))
  if free.is_empty() { [] } else { catchers.map(pid => Doubt.user_signal(pid, free)) }
}

// What else might end the process's event waits, if the stuck never move.
fn event_doubts(look: Look, pid: Int, stuck: Set<Int>) -> List<Doubt> {
  process = look.processes[pid]
  others = process.threads.flat_map(thread => other_files_of(thread))
  named = process.threads.flat_map(thread => named_pipes_of(thread))
  own = process.threads.flat_map(thread => handlers_pipes_of(process, thread))

  var free = List<Int>(), unseen = List<Int>(), sharers = Set<Int>()
  for thread in process.threads {
    events = thread.followed_events() else continue
    sharers.extend(events.sharers.filter(sharer => not stuck.has(sharer)))
    for pipe in events.pipes {
      if pipe.peers.any(peer => not stuck.has(peer)) { free.push(pipe.fd) }
      if pipe.may_lead_out_of_sight { unseen.push(pipe.fd) }
    }
  }

  timed: List<Doubt> = if process.threads.any(has_time_limit) { [:time_limit(pid)] } else { [] }
  timed
    + if_any(others, fds => :watches_other_files(pid, fds))
    + if_any(free, fds => :watches_free_peers(pid, fds))
    + if_any(unseen, fds => :watches_unseen_peers(pid, fds))
    + if_any(named, fds => :watches_named_pipes(pid, fds))
    + if_any(sharers.keys(), who => :shares_epoll(pid, who))
    + if_any(own, fds => :watches_own_pipes(pid, fds))
}

// Each spare is a doubt of its own, since a long list of names would be cut short.
fn spare_doubts(diagnosis: Diagnosis, pid: Int, group: Set<Int>) -> List<Doubt> {
  process = diagnosis.last_look().processes[pid]
  var found = List<Doubt>()
  if process.has_spare_thread() { found.push(:spare_thread(pid)) }
  spares = process.spare_children(group)
  for child in spares { found.push(:spare_child(pid, child)) }

  live = process.watched_children.filter(child => {
    not group.has(child) and not spares.has(child) and not diagnosis.is_held_up(child)
  })

  found + if_any(live, children => :watched_children(pid, children))
}
