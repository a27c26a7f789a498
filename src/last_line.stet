// Finds the last line that isn't blank, in the bytes at the end of a file.
import unicode

pub data Line {
  text: Text,
  is_first: Bool,  // no line ends before it, so it may have begun before these bytes
}

const line_ends = ascii_set("\r\n")

pub fn last_line(bytes: [u8]) -> Line? {
  // A log that was truncated under its writer begins with NULs, and one that was laid out in
  // advance ends with them.
  text = bytes.utf8_lossy().replace("\u{0}", " ").replace("\t", " ")
  lines = text.split_in(line_ends)
  at = try lines.find_last_where(line => not unicode.trim(line).is_empty())
  Line { text: unicode.trim(lines[at]), is_first: at == 0 }
}
