// Words the section that `--tail` adds to the report.
import ./look { Look }
import ./outputs { Kind, Output, find_outputs }
import ./sentences { names_of, printable }

pub fn last_output(look: Look) -> List<Text> {
  found = find_outputs(look)
  var lines = found.places.flat_map(output => entry(look, output))
  if not found.unseen.is_empty() {
    lines.push("Not all the output of {names_of(look, found.unseen)} could be found.")
  }

  if lines.is_empty() { ["The job has no output to show."] } else { lines }
}

fn entry(look: Look, output: Output) -> List<Text> {
  place = output[0].path.map(path => printable(path)) else without_path(output[0].kind)
  writers = Set.of(output.map(outlet => outlet.pid)).keys()
  ["{place}, from {names_of(look, writers)}:"]
}

table without_path(kind: Kind) -> Text {
  :file or :kernel_file or :remote_file => "A file that has been deleted"
  :pipe or :named_pipe                  => "A pipe"
  :socket                               => "A socket"
  :terminal                             => "A terminal"
  :other                                => "Something with no path"
}
