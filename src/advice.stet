// Words the advice for a cycle. remedy.stet chooses whom to stop, and outlook.stet what to promise.
import ./contest { Contest }
import ./diagnosis { Diagnosis }
import ./look { Look, in_order }
import ./outlook { foresee }
import ./remedy { suggest }
import ./sentences { locked_file, name_of, names_of, release }
import ./sigterm { Response }

pub fn advise(diagnosis: Diagnosis, cycle: Set<Int>) -> List<Text> {
  look = diagnosis.last_look()
  remedy = suggest(diagnosis, cycle)
  stopped = remedy.stop
  var lines = Response.all.filter_map(response => {
    pids = stopped.keys().sorted().filter(pid => look.processes[pid].on_sigterm == response)
    if pids.is_empty() { none } else { how_to_stop(look, pids, response) }
  })

  if not remedy.hung_up.is_empty() {
    who = names_of(look, remedy.hung_up.keys().sorted())
    lines.push("That ends a terminal's session, so {who} may be ended too, by SIGHUP.")
  }

  unpromised = remedy.stranded.union(remedy.hung_up)
  outlook = foresee(look, stopped, in_order(look, remedy.freed), unpromised)
  var later = List<Int>()
  for (pid, prospect) in outlook.prospects {
    match prospect {
      :freed(thread) => {
        effect = release(thread) else panic("only a wait that was followed has needs")
        lines.push("That frees {name_of(look, pid)}: it {effect}.")
      }
      :takes_turns => {}  // Its contest names it.
      :could_be_freed => later.push(pid)
    }
  }

  lines.append(outlook.contests.map(contest => turns(look, contest)))
  if not later.is_empty() {
    lines.push("In turn, that could free {names_of(look, later)}.")
  }

  // Those who only wait for another cycle are left to its advice. Each of the rest has a line of
  // its own, since the job's top process may be gone by the next look.
  for pid in in_order(look, remedy.stranded.intersection(diagnosis.behind(cycle.keys())).keys()) {
    would = if diagnosis.has_sure_wait(pid) { "would" } else { "may" }
    lines.push("That isn't enough for {name_of(look, pid)}, which {would} stay stuck.")
  }

  lines.push("What's stopped won't finish its work, so check the job's output.")
  lines.push("Look again afterwards, since a freed process can get stuck anew.")
  lines
}

fn how_to_stop(look: Look, pids: [Int], response: Response) -> Text {
  stop = "Stop {names_of(look, pids)}"
  ids = pids.map(pid => "{pid}").join(" ")
  gently = "{stop}, with `kill {ids}`."
  force = "`kill -KILL {ids}`"
  (subject, opener) = if pids.size == 1 { ("it", "It") } else { ("each", "Each") }
  fallback = "so if it's still there a few seconds later, run {force}."
  match response {
    :exits => gently
    :catches => "{gently} {opener} catches SIGTERM, {fallback}"
    :asks_tracer => "{gently} {opener} has a tracer that may hold back SIGTERM, {fallback}"
    :ignores => "{stop}, with {force}, since {subject} ignores SIGTERM."
    :blocks => "{stop}, with {force}, since {subject} blocks SIGTERM."
    :is_unkillable =>
      "{stop}, by stopping its container or the machine, since process 1 can't be killed from here."
  }
}

fn turns(look: Look, contest: Contest) -> Text {
  waiters = names_of(look, in_order(look, contest.shown))
  others: Text = match contest.others {
    0 => ""
    1 => " with one other process"
    else => " with {contest.others} other processes"
  }

  would = if contest.is_certain { "would" } else { "could" }
  "The lock on {locked_file(contest.example)} {would} be released, and {waiters} would take turns{others}, in no set order."
}
