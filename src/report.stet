// Lays out the report: the verdict, each cycle and how to break it, the rest, and what was unseen.
// The judging is done in diagnosis.stet and doubts.stet.
import ./advice { advise }
import ./deadlock { stood_still }
import ./diagnosis { Diagnosis, bytes_moved }
import ./doubts { doubts_about_cycle, requests_leading_outside, unknown_requests }
import ./explanations { explain }
import ./look { Look, in_order }
import ./rules { is_stuck_for_good }
import ./sentences { describe, label, listed, name_of, names_of, printable_line }

// `last_output` has the lines of that section, if it was asked for.
pub fn render(diagnosis: Diagnosis, last_output: [Text] = []) -> Text {
  look = diagnosis.last_look()
  cycles = diagnosis.cycles.sorted_by(cycle => not diagnosis.is_deadlock(cycle))
  in_cycles =
    Set.of(cycles.flat_map(cycle => diagnosis.parts_to_tell(cycle)).flat_map(told => told.keys()))
  everyone = in_order(look, look.shown())
  others = everyone.filter(pid => not in_cycles.has(pid))

  var sections = cycles.map(cycle => cycle_section(diagnosis, cycle))
  if cycles.is_empty() { sections.push(opening_without_advice(diagnosis)) }
  sections.push(
    section(
      if cycles.is_empty() { "What each process is doing:" } else { "The other processes:" },
      others.flat_map(pid => describe_with_progress(diagnosis, pid)),
    )
  )
  sections.push(section("What couldn't be seen:", unseen(diagnosis)))
  sections.push(section("Last output:", last_output))
  sections.push(section("Commands:", everyone.map(pid => command_line(look, pid))))
  sections.filter(text => not text.is_empty()).join("\n")
}

fn section(title: Str, lines: [Text]) -> Text {
  if lines.is_empty() { "" } else { "{title}\n  {lines.join("\n  ")}\n" }
}

// Waits may go around a cycle that isn't suspected, because they also lead somewhere else.
fn opening_without_advice(diagnosis: Diagnosis) -> Text {
  look = diagnosis.last_look()
  circling = in_order(look, look.on_cycles())
  title = headline(diagnosis, has_cycle: not circling.is_empty())
  if circling.is_empty() { return "{title}\n" }
  go = if circling.any(pid => look.processes[pid].is_ambiguous()) { "may go" } else { "go" }
  section(title, [
    "Some waits {go} around a cycle, through {names_of(look, circling)}."
      + " It isn't known to hold up the job for good, but if the job stays silent, start there.",
  ])
}

fn headline(diagnosis: Diagnosis, has_cycle: Bool) -> Text {
  look = diagnosis.last_look()
  if look.job().is_empty() {
    return "No deadlock: the job ended while it was being watched."
  }

  if diagnosis.verdict() is :unclear {
    if has_cycle {
      return "Unclear: some of the job's waits couldn't be followed."
    }

    return "Unclear: no cycle was found, but some of the job's waits couldn't be followed."
  }

  ends = look.ends_of_waits()
  if ends.is_empty() {
    if has_cycle { return "No deadlock: the job can still move." }
    return "No deadlock: nothing in the job is waiting in a cycle."
  }

  verb = if look.surely_leads_to(ends) { "lead" } else { "may lead" }
  lead = "No deadlock: the waits {verb} to {names_of(look, in_order(look, ends))}"
  if has_cycle { "{lead}." } else { "{lead}, and not around a cycle." }
}

// The advice is for the whole cycle, or it might leave the doubtful part stuck.
fn cycle_section(diagnosis: Diagnosis, cycle: Set<Int>) -> Text {
  advice = advise(diagnosis, cycle)
  if diagnosis.is_deadlock(cycle) {
    stories = diagnosis.parts_to_tell(cycle)
      .map(told => deadlock_story(diagnosis, diagnosis.in_wait_order(told)))
    return (stories + [section("To break it:", advice)]).join("\n")
  }

  look = diagnosis.last_look()
  members = diagnosis.in_wait_order(cycle)
  reasons = doubts_about_cycle(diagnosis, members).map(doubt => explain(look, doubt))
  [
    story(look, "Possible deadlock", members),
    section("Why that isn't certain:", reasons),
    section("To break it, if it does turn out to be stuck:", advice),
  ].join("\n")
}

fn deadlock_story(diagnosis: Diagnosis, members: [Int]) -> Text {
  // All who are named after "Deadlock:" are stuck beyond doubt.
  proved require is_stuck_for_good(diagnosis.looks, diagnosis.doomed)
  proved require every pid in members { diagnosis.doomed.has(pid) }

  story(diagnosis.last_look(), "Deadlock", members, [
    "Nobody else can end these waits, and they lasted through all {diagnosis.looks.size} looks.",
  ])
}

fn story(look: Look, verdict: Str, members: [Int], ending: [Text] = []) -> Text {
  (verb, whom) = if members.size == 1 { ("is", "itself") } else { ("are", "each other") }
  is_sure = requests_leading_outside(look, members, Set.of(members)).is_empty()
  section(
    "{verdict}: {names_of(look, members)} {if is_sure { verb } else { "may be" }} waiting for {whom}.",
    members.flat_map(pid => describe(look, pid)) + ending,
  )
}

fn describe_with_progress(diagnosis: Diagnosis, pid: Int) -> List<Text> {
  look = diagnosis.last_look()
  process = look.processes[pid]
  moved = bytes_moved(diagnosis.looks, pid)
  is_running = process.threads.any(thread => thread.activity is :running)
  remark: Text = if diagnosis.is_held_up(pid) {
    " So it's held up too."
  } else if moved > 0 {
    " It read or wrote {Int(moved).with_commas()} byte{if moved == 1 { "" } else { "s" }} between the looks."
  } else if not is_running and not stood_still(diagnosis.looks, pid, process) {
    " It ran between the looks."
  } else {
    ""
  }

  var lines = describe(look, pid)
  lines[lines.size - 1] += remark
  lines
}

fn unseen(diagnosis: Diagnosis) -> List<Text> {
  look = diagnosis.last_look()
  var lines = List<Text>()
  dead_ends = diagnosis.dead_ends()
  if not dead_ends.is_empty() {
    lines.push("It isn't known who could wake {names_of(look, dead_ends, "or")}.")
  }

  for file, waiters in unknown_requests(look, in_order(look, look.shown())) {
    who = names_of(look, waiters, "or")
    lines.push(
      "It isn't known who asked for which bytes of {file}, and so who is in the way of {who}."
    )
  }

  vanished = diagnosis.vanished().map((pid, name) => label(name, pid))
  if not vanished.is_empty() { lines.push("{listed(vanished)} exited while being watched.") }

  if not look.coverage.hidden.is_empty() {
    count = look.coverage.hidden.size.with_noun("process", "processes")
    lines.push("The open files of {count} couldn't be read. Root may be able to see them.")
    if diagnosis.verdict() is :deadlock {
      lines.push(
        "The verdict assumes that no hidden process outside the job's family shares its files."
      )
    }
  }

  if not look.coverage.receivers.is_empty() {
    receivers = names_of(look, look.coverage.receivers.keys().sorted())
    lines.push("Files that were sent to {receivers} are still in a socket, and couldn't be seen.")
  }

  if look.coverage.is_list_filtered {
    lines.push("/proc leaves out other users' processes. Root may be able to see them.")
  }

  if look.coverage.is_unsettled {
    lines.push("Processes kept starting faster than they could be read.")
  }

  if look.is_in_container {
    lines.push("This seems to be a container, and no process outside it was taken into account.")
  }

  lines
}

fn command_line(look: Look, pid: Int) -> Text {
  process = look.processes[pid]
  command: Text = if process.command.is_empty() { "[{process.stat.name}]" } else { process.command }
  "{"{pid}".pad_start(7)}  {printable_line(command)}"
}
