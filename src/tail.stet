// Words the section that `--tail` adds to the report.
import ./kernel { Ending, OutputFiles, Unread, ending_kib }
import ./last_line { last_line }
import ./listeners { Listener, listener_to, read_watches }
import ./look { Look }
import ./outputs { Kind, Output, find_outputs }
import ./procfs { Watch }
import ./sentences { names_of, printable, printable_line }

pub fn last_output(look: Look) -> List<Text> {
  found = find_outputs(look)
  watches = read_watches(look)
  var lines = found.places.flat_map(output => entry(look, output, watches))
  if not found.unseen.is_empty() {
    lines.push("Not all the output of {names_of(look, found.unseen)} could be found.")
  }

  if lines.is_empty() { ["The job has no output to show."] } else { lines }
}

type Reading = ending(Ending) | not_a_file(Kind) | would_disturb(Listener) | unread(Unread)

fn read_output(output: Output, watches: Set<Watch>) -> Reading {
  claim before OutputFiles.read_ending(_, _, _) {
    output[0].kind is :file and last listener_to returned none
  }

  kind = output[0].kind
  if kind is not :file { return :not_a_file(kind) }
  if listener_to(output, watches) is some(listener) { return :would_disturb(listener) }

  // One writer may have moved on, while another still has it open.
  for outlet in output {
    state = outlet.state else panic("only a remote file has no state")
    ending = OutputFiles.read_ending(outlet.task, outlet.descriptor.fd, state.id) catch why {
      if why is :changed { continue }
      return :unread(why)
    }

    return :ending(ending)
  }

  :unread(:changed)
}

fn entry(look: Look, output: Output, watches: Set<Watch>) -> List<Text> {
  reading = read_output(output, watches)
  first = output[0]

  // What's known of the file that was read is surer to belong with its line.
  (path, modified): (Text?, Moment?) = if reading is :ending(ending) {
    (ending.path else first.path, ending.modified)
  } else {
    (first.path, first.state?.modified)
  }

  place = path.map(known => printable(known)) else without_path(first.kind)
  writers = Set.of(output.map(outlet => outlet.pid)).keys()
  [
    "{place}, from {names_of(look, writers)}:",
    "  {when_written(first.kind, modified, Clock.now())}",
    "  {what_was_written(reading)}",
  ]
}

table without_path(kind: Kind) -> Text {
  :file or :kernel_file or :remote_file => "A file that has been deleted"
  :pipe or :named_pipe                  => "A pipe"
  :socket                               => "A socket"
  :terminal                             => "A terminal"
  :other                                => "Something with no path"
}

const on_a_server = "it's on a network or FUSE mount, whose server might never answer"

fn what_was_written(reading: Reading) -> Text {
  why = match reading {
    :ending(ending) => return quote(ending)
    :not_a_file(:pipe | :named_pipe) => "reading a pipe would take what's in it"
    :not_a_file(:socket) => "what's sent to a socket can't be read back"
    :not_a_file(:terminal) => "what's sent to a terminal can't be read back"
    :not_a_file(:remote_file) => on_a_server
    :not_a_file(_) => "it isn't an ordinary file"
    :would_disturb(:lease) => "opening it would break a lease, and send its holder a signal"
    :would_disturb(:watch) => "reading it might wake a process that's watching for readers"
    :unread(:changed) => "it was closed or cut short just as it was being read"
    :unread(:denied) => "this user isn't allowed to read it"
    :unread(:failed) => "reading it failed"
  }

  "No line is shown: {why}."
}

fn quote(ending: Ending) -> Text {
  searched: Text = if ending.is_whole { "it" } else { "its last {ending_kib} KiB" }
  line = last_line(ending.bytes) else return "Found no line in {searched}."
  caveat = if line.is_first and not ending.is_whole { ", whose start may be missing" } else { "" }
  "Last line{caveat}: {printable_line(line.text)}"
}

fn when_written(kind: Kind, modified: Moment?, now: Moment) -> Text {
  written = modified else return "No time is shown: {on_a_server}."
  if kind is not :file | :named_pipe | :terminal {
    return "No time is shown: Linux doesn't reliably record when it's written."
  }

  if written > now { return "No time is shown: it's dated in the future." }
  (count, unit) = round_down((now - written).seconds())
  caveat = if kind is :terminal { ", or up to 8 seconds later" } else { "" }
  "Last written {count.with_noun(unit.name)} ago{caveat}."
}

table Unit | seconds: Int {
  day      | 86_400
  hour     | 3600
  minute   | 60
  second   | 1
}

fn round_down(seconds: Int) -> (Int, Unit) {
  require seconds >= 0
  claim 0 <= seconds - result.0 * result.1.seconds < result.1.seconds
  claim result.0 >= 1 or result.1 is :second
  claim every unit: Unit { unit.seconds <= result.1.seconds or unit.seconds > seconds }

  for unit in [Unit.day, Unit.hour, Unit.minute] {
    if seconds >= unit.seconds { return (seconds / unit.seconds, unit) }
  }

  (seconds, :second)
}
