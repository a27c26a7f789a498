// Lays out the report: the verdict, each cycle and how to break it, the rest, and what was unseen.
import graph
import ./advice { advise }
import ./deadlock { Doubt, has_doubt, stood_still, stray_events, stuck_along_with }
import ./diagnosis { Diagnosis, bytes_moved }
import ./look { Look, in_order }
import ./rules { is_stuck_for_good }
import ./sentences {
  describe, descriptor_names, label, listed, locked_file, name_of, names_of, printable_line,
}
import ./spares { slept_through }

// `last_output` has the lines of that section, if it was asked for.
pub fn render(diagnosis: Diagnosis, last_output: [Text] = []) -> Text {
  look = diagnosis.last_look()
  cycles = diagnosis.cycles.sorted_by(cycle => not diagnosis.is_deadlock(cycle))
  in_cycles =
    Set.of(cycles.flat_map(cycle => told_cycles(diagnosis, cycle)).flat_map(told => told.keys()))
  everyone = in_order(look, look.shown())
  others = everyone.filter(pid => not in_cycles.has(pid))

  var sections = cycles.map(cycle => cycle_section(diagnosis, cycle))
  if cycles.is_empty() { sections.push(opening_without_advice(diagnosis)) }
  sections.push(
    section(
      if cycles.is_empty() { "What each process is doing:" } else { "The other processes:" },
      others.flat_map(pid => describe_with_progress(diagnosis, pid)),
    )
  )
  sections.push(section("What couldn't be seen:", unseen(diagnosis)))
  sections.push(section("Last output:", last_output))
  sections.push(section("Commands:", everyone.map(pid => command_line(look, pid))))
  sections.filter(text => not text.is_empty()).join("\n")
}

fn section(title: Str, lines: [Text]) -> Text {
  if lines.is_empty() { "" } else { "{title}\n  {lines.join("\n  ")}\n" }
}

// Waits may go around a cycle that isn't suspected, because they also lead somewhere else.
fn opening_without_advice(diagnosis: Diagnosis) -> Text {
  look = diagnosis.last_look()
  circling = in_order(look, look.on_cycles())
  title = headline(diagnosis, has_cycle: not circling.is_empty())
  if circling.is_empty() { return "{title}\n" }
  go = if circling.any(pid => look.processes[pid].is_ambiguous()) { "may go" } else { "go" }
  section(title, [
    "Some waits {go} around a cycle, through {names_of(look, circling)}."
      + " It isn't known to hold up the job for good, but if the job stays silent, start there.",
  ])
}

fn headline(diagnosis: Diagnosis, has_cycle: Bool) -> Text {
  look = diagnosis.last_look()
  if look.job().is_empty() {
    return "No deadlock: the job ended while it was being watched."
  }

  if diagnosis.verdict() is :unclear {
    if has_cycle {
      return "Unclear: some of the job's waits couldn't be followed."
    }

    return "Unclear: no cycle was found, but some of the job's waits couldn't be followed."
  }

  followed = look.processes.filter_map((pid, process) => {
    if process.role is :followed { pid } else { none }
  })

  helpers = Set.of(followed.flat_map(pid => look.processes[pid].followed_helpers()))
  ends = helpers.keys().filter(pid => {
    look.processes.get(pid) is some(process) and process.has_unfollowed_thread()
  })

  if ends.is_empty() {
    if has_cycle { return "No deadlock: the job can still move." }
    return "No deadlock: nothing in the job is waiting in a cycle."
  }

  sure = followed.filter(pid => not look.processes[pid].is_ambiguous())
  is_sure =
    Set.of(sure.flat_map(pid => look.processes[pid].followed_helpers())).has_all(Set.of(ends))
  who = names_of(look, in_order(look, ends))
  lead = "No deadlock: the waits {if is_sure { "lead" } else { "may lead" }} to {who}"
  if has_cycle { "{lead}." } else { "{lead}, and not around a cycle." }
}

// If only a part of a cycle is beyond doubt, only that part is called a deadlock.
fn told_cycles(diagnosis: Diagnosis, cycle: Set<Int>) -> List<Set<Int>> {
  claim if diagnosis.is_deadlock(cycle) {
    every told in result { diagnosis.doomed.has_all(told) }
  }

  core = diagnosis.core(cycle)
  if core.is_empty() or core == cycle { [cycle] } else { diagnosis.best_case.cycles(core) }
}

// The advice is for the whole cycle, or it might leave the doubtful part stuck.
fn cycle_section(diagnosis: Diagnosis, cycle: Set<Int>) -> Text {
  advice = advise(diagnosis, cycle)
  if diagnosis.is_deadlock(cycle) {
    stories =
      told_cycles(diagnosis, cycle).map(told => deadlock_story(diagnosis, around(diagnosis, told)))
    return (stories + [section("To break it:", advice)]).join("\n")
  }

  members = around(diagnosis, cycle)
  [
    story(diagnosis.last_look(), "Possible deadlock", members),
    section("Why that isn't certain:", doubts(diagnosis, members)),
    section("To break it, if it does turn out to be stuck:", advice),
  ].join("\n")
}

// A cycle's members, in the order that their waits lead from one to the next.
fn around(diagnosis: Diagnosis, cycle: Set<Int>) -> List<Int> {
  claim every pid in result { cycle.has(pid) }

  first = in_order(diagnosis.last_look(), cycle.keys())[0]
  waits = diagnosis.best_case.within(cycle)
  graph.reachable([first], pid => waits.blockers(pid, cycle)).into_list()
}

fn deadlock_story(diagnosis: Diagnosis, members: [Int]) -> Text {
  // All who are named after "Deadlock:" are stuck beyond doubt.
  proved require is_stuck_for_good(diagnosis.looks, diagnosis.doomed)
  proved require every pid in members { diagnosis.doomed.has(pid) }

  story(diagnosis.last_look(), "Deadlock", members, [
    "Nobody else can end these waits, and they lasted through all {diagnosis.looks.size} looks.",
  ])
}

fn story(look: Look, verdict: Str, members: [Int], ending: [Text] = []) -> Text {
  (verb, whom) = if members.size == 1 { ("is", "itself") } else { ("are", "each other") }
  is_sure = unsure_requests(look, members, Set.of(members)).is_empty()
  section(
    "{verdict}: {names_of(look, members)} {if is_sure { verb } else { "may be" }} waiting for {whom}.",
    members.flat_map(pid => describe(look, pid)) + ending,
  )
}

// For each file, names those who may have asked for bytes that the group doesn't keep from them.
fn unsure_requests(look: Look, pids: [Int], group: Set<Int>) -> List<(Text, Text)> {
  var waiters = Map<Text, Set<Int>>()
  for pid in pids {
    for thread in look.processes[pid].threads {
      :ambiguous(_, by_request) = thread.wait else continue
      if by_request.all(needs => needs.any(need => need.is_up_to(group))) { continue }
      waiters.get_or_insert(locked_file(thread), Set()).add(pid)
    }
  }

  waiters.map((file, unsure) => (file, names_of(look, unsure.keys(), "or")))
}

fn doubts(diagnosis: Diagnosis, members: [Int]) -> List<Text> {
  cycle = Set.of(members)
  if members.all(pid => diagnosis.doomed.has(pid) and diagnosis.best_case.is_held_by(pid, cycle)) {
    waiters = diagnosis.queue_for(members).difference(diagnosis.doomed).keys()
    if not waiters.is_empty() {
      return waiters_doubts(diagnosis, in_order(diagnosis.last_look(), waiters))
    }
  }

  lines = doubts_about(diagnosis, members, cycle)
  if lines.is_empty() { ["Not every look ruled out help from outside the cycle."] } else { lines }
}

// Says whose wait might end, on the way from the job to a deadlock, and why.
fn waiters_doubts(diagnosis: Diagnosis, waiters: [Int]) -> List<Text> {
  look = diagnosis.last_look()
  var lines = doubts_about(diagnosis, waiters, diagnosis.stuck)

  // That's the one doubt whose words name nobody.
  sharers = doubted(diagnosis, waiters, :unseen_holders)
  if not sharers.is_empty() {
    lines.push("Whoever holds it unseen could end the wait of {names_of(look, sharers, "or")}.")
  }

  if lines.is_empty() {
    who = names_of(look, waiters, "or")
    lines.push("Not every look ruled out help for {who} from outside the cycle.")
  }

  ["The cycle is stuck for good, but the job's own wait for it might still end."] + lines
}

fn doubted(diagnosis: Diagnosis, pids: [Int], doubt: Doubt) -> List<Int> {
  pids.filter(pid => {
    process = diagnosis.last_look().processes[pid]

    // A spare thread may wake, and is a doubt of its own.
    is_excused = doubt is :woke and process.has_spare_thread() and process.threads.any(thread => {
      thread.wait.is_followed() and slept_through(diagnosis.looks, pid, process, thread)
    })

    not is_excused and has_doubt(diagnosis.looks, pid, process, doubt)
  })
}

// Why these processes might not go on waiting for the group.
fn doubts_about(diagnosis: Diagnosis, pids: [Int], group: Set<Int>) -> List<Text> {
  look = diagnosis.last_look()
  var lines = Doubt.all.filter_map(doubt => {
    found = doubted(diagnosis, pids, doubt)
    if found.is_empty() { none } else { explain(doubt, names_of(look, found, "or")) }
  })

  receivers = pids.flat_map(pid => look.processes[pid].threads.flat_map(thread => thread.receivers))
  for pid in Set.of(receivers) {
    lines.push(
      "That pipe or lock may be among the files that {name_of(look, pid)} has yet to receive."
    )
  }

  for (file, who) in unsure_requests(look, pids, group) {
    lines.push(
      "It couldn't be seen who asked for which bytes of {file}, so {who} may be waiting for someone else."
    )
  }

  catchers = pids.filter(pid => not look.processes[pid].handlers.user_signals().is_empty())
  hears_outsiders = not catchers.is_empty()
    or pids.any(pid => not group.has_all(Set.of(look.processes[pid].event_wakers())))
  stuck = if hears_outsiders { stuck_along_with(diagnosis.looks, group) } else { copy group }
  lines
    + signal_doubts(look, catchers, stuck)
    + pids.flat_map(pid => event_doubts(look, pid, stuck))
    + pids.flat_map(pid => spare_doubts(diagnosis, pid, group))
}

fn signal_doubts(look: Look, catchers: [Int], stuck: Set<Int>) -> List<Text> {
  free = look.senders().filter(pid => not stuck.has(pid))
  if free.is_empty() { return [] }
  senders = names_of(look, in_order(look, free), "or")
  catchers.map(pid => {
    signals = listed(look.processes[pid].handlers.user_signals())
    "{name_of(look, pid)} catches {signals}, which {senders} might yet send it."
  })
}

// What else might end the process's event waits, if the stuck never move.
fn event_doubts(look: Look, pid: Int, stuck: Set<Int>) -> List<Text> {
  process = look.processes[pid]
  name = name_of(look, pid)
  var lines = List<Text>(), others = List<Int>(), named = List<Int>(), own = List<Int>()
  for event in Set.of(process.threads.flat_map(thread => stray_events(process, thread))) {
    match event {
      :time_limit => lines.push("{name} has a time limit on its wait for events.")
      :other_file(fd) => others.push(fd)
      :named_pipe(fd) => named.push(fd)
      :own_pipe(fd) => own.push(fd)
    }
  }

  var free = List<Int>(), unseen = List<Int>(), sharers = Set<Int>()
  for thread in process.threads {
    events = thread.followed_events() else continue
    sharers.extend(events.sharers.filter(sharer => not stuck.has(sharer)))
    for pipe in events.pipes {
      if pipe.peers.any(peer => not stuck.has(peer)) { free.push(pipe.fd) }
      if pipe.may_lead_out_of_sight { unseen.push(pipe.fd) }
    }
  }

  for (fds, what) in [
    (others, "something that can't be followed, such as a terminal or a socket"),
    (free, "a pipe with someone at its other end who might still move"),
    (unseen, "a pipe whose other end may be out of sight"),
    (named, "a named pipe, which any other process could still open"),
  ] {
    if not fds.is_empty() {
      lines.push("{name} could be woken by {descriptor_names(fds)}: {what}.")
    }
  }

  if not sharers.is_empty() {
    who = names_of(look, sharers.keys(), "or")
    lines.push("{name} may share its epoll with {who}, who could give it something new to watch.")
  }

  if not own.is_empty() {
    lines.push(
      "{name} catches signals, and a handler might write to its own pipe ({descriptor_names(own)})."
    )
  }

  lines
}

// Each spare has a line of its own, since a long list of names would be cut short.
fn spare_doubts(diagnosis: Diagnosis, pid: Int, group: Set<Int>) -> List<Text> {
  look = diagnosis.last_look()
  process = look.processes[pid]
  name = name_of(look, pid)
  var lines = List<Text>()
  if process.has_spare_thread() {
    lines.push("{name} has another thread, which might yet end the wait.")
  }

  spares = process.spare_children(group)
  for child in spares {
    lines.push("{name_of(look, child)} is outside the cycle, and its exit would wake {name}.")
  }

  live = process.watched_children.filter(child => {
    not group.has(child) and not spares.has(child) and not diagnosis.is_held_up(child)
  })

  if not live.is_empty() {
    lines.push("{name} catches SIGCHLD, and might act when {names_of(look, live, "or")} exits.")
  }

  lines
}

fn explain(doubt: Doubt, who: Str) -> Text? {
  match doubt {
    :woke => "{who} ran between two of the looks. Look again."
    :timer => "{who} may have set a timer that will end its wait."
    :named_pipe => "{who} is waiting on a named pipe, which any other process could still open."
    :signal_handler => "{who} catches signals, and a handler might write to that pipe."
    :event => none  // These name descriptors, so each process has lines of its own.
    :unseen_holders => "Someone might hold the same pipe or lock where it couldn't be seen."
    :unseen_child => "{who} might be woken by a child that couldn't be seen."
  }
}

fn describe_with_progress(diagnosis: Diagnosis, pid: Int) -> List<Text> {
  look = diagnosis.last_look()
  process = look.processes[pid]
  moved = bytes_moved(diagnosis.looks, pid)
  is_running = process.threads.any(thread => thread.activity is :running)
  remark: Text = if diagnosis.is_held_up(pid) {
    " So it's held up too."
  } else if moved > 0 {
    " It read or wrote {Int(moved).with_commas()} byte{if moved == 1 { "" } else { "s" }} between the looks."
  } else if not is_running and not stood_still(diagnosis.looks, pid, process) {
    " It ran between the looks."
  } else {
    ""
  }

  var lines = describe(look, pid)
  lines[lines.size - 1] += remark
  lines
}

fn unseen(diagnosis: Diagnosis) -> List<Text> {
  look = diagnosis.last_look()
  var lines = List<Text>()
  dead_ends = diagnosis.dead_ends()
  if not dead_ends.is_empty() {
    lines.push("It isn't known who could wake {names_of(look, dead_ends, "or")}.")
  }

  for (file, who) in unsure_requests(look, in_order(look, look.shown()), Set()) {
    lines.push(
      "It isn't known who asked for which bytes of {file}, and so who is in the way of {who}."
    )
  }

  vanished = diagnosis.vanished().map((pid, name) => label(name, pid))
  if not vanished.is_empty() { lines.push("{listed(vanished)} exited while being watched.") }

  if not look.coverage.hidden.is_empty() {
    count = look.coverage.hidden.size.with_noun("process", "processes")
    lines.push("The open files of {count} couldn't be read. Root may be able to see them.")
    if diagnosis.verdict() is :deadlock {
      lines.push(
        "The verdict assumes that no hidden process outside the job's family shares its files."
      )
    }
  }

  if not look.coverage.receivers.is_empty() {
    receivers = names_of(look, look.coverage.receivers.keys().sorted())
    lines.push("Files that were sent to {receivers} are still in a socket, and couldn't be seen.")
  }

  if look.coverage.is_list_filtered {
    lines.push("/proc leaves out other users' processes. Root may be able to see them.")
  }

  if look.coverage.is_unsettled {
    lines.push("Processes kept starting faster than they could be read.")
  }

  if look.is_in_container {
    lines.push("This seems to be a container, and no process outside it was taken into account.")
  }

  lines
}

fn command_line(look: Look, pid: Int) -> Text {
  process = look.processes[pid]
  command: Text = if process.command.is_empty() { "[{process.stat.name}]" } else { process.command }
  "{"{pid}".pad_start(7)}  {printable_line(command)}"
}
