// Words the section that `--tail` adds to the report.
import ./look { Look }
import ./outputs { Kind, Outlet, Output, find_outputs }
import ./sentences { names_of, printable }

pub fn last_output(look: Look) -> List<Text> {
  found = find_outputs(look)
  var lines = found.places.flat_map(output => entry(look, output))
  if not found.unseen.is_empty() {
    lines.push("Not all the output of {names_of(look, found.unseen)} could be found.")
  }

  if lines.is_empty() { ["The job has no output to show."] } else { lines }
}

fn entry(look: Look, output: Output) -> List<Text> {
  place = output[0].path.map(path => printable(path)) else without_path(output[0].kind)
  writers = Set.of(output.map(outlet => outlet.pid)).keys()
  ["{place}, from {names_of(look, writers)}:", "  {when_written(output[0], Clock.now())}"]
}

table without_path(kind: Kind) -> Text {
  :file or :kernel_file or :remote_file => "A file that has been deleted"
  :pipe or :named_pipe                  => "A pipe"
  :socket                               => "A socket"
  :terminal                             => "A terminal"
  :other                                => "Something with no path"
}

const on_a_server = "it's on a network or FUSE mount, whose server might never answer"

fn when_written(outlet: Outlet, now: Moment) -> Text {
  state = outlet.state else return "No time is shown: {on_a_server}."
  if outlet.kind is not :file | :named_pipe | :terminal {
    return "No time is shown: Linux doesn't reliably record when it's written."
  }

  if state.modified > now { return "No time is shown: it's dated in the future." }
  (count, unit) = round_down((now - state.modified).seconds())
  caveat = if outlet.kind is :terminal { ", or up to 8 seconds later" } else { "" }
  "Last written {count.with_noun(unit.name)} ago{caveat}."
}

table Unit | seconds: Int {
  day      | 86_400
  hour     | 3600
  minute   | 60
  second   | 1
}

fn round_down(seconds: Int) -> (Int, Unit) {
  require seconds >= 0
  claim 0 <= seconds - result.0 * result.1.seconds < result.1.seconds
  claim result.0 >= 1 or result.1 is :second
  claim every unit: Unit { unit.seconds <= result.1.seconds or unit.seconds > seconds }

  for unit in [Unit.day, Unit.hour, Unit.minute] {
    if seconds >= unit.seconds { return (seconds / unit.seconds, unit) }
  }

  (seconds, :second)
}
