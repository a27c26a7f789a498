// File locks, as /proc/locks and a descriptor's fdinfo list them.

// A POSIX lock belongs to a process. The other kinds belong to an open file, so they're shared by
// every process that has inherited it.
pub table LockKind | label: Str {
  flock            | "FLOCK"
  posix            | "POSIX"
  open_file        | "OFDLCK"
}

pub data Lock {
  kind: LockKind,
  is_exclusive: Bool,
  pid: Int,  // who asked for it, who may since have exited. It's -1 for :open_file
  device: (u64, u64) = (0, 0),  // as locks give it, which isn't always as `stat` does
  inode: u64,
  first_byte: Int = 0,
  last_byte: Int = Int.max_value(),
}

// The locks of the whole machine.
pub data LockTable { held: List<Lock> = [], requests: List<Lock> = [] }

pub data LockedFile { device: (u64, u64), inode: u64 }

pub fn Lock.file(self) -> LockedFile { LockedFile { device: @device, inode: @inode } }

// Whether two different owners can't have these locks on one file at once.
pub fn Lock.conflicts_with(self, other: Lock) -> Bool {
  (@kind == :flock) == (other.kind == :flock)
    and (@is_exclusive or other.is_exclusive)
    and @first_byte <= other.last_byte
    and other.first_byte <= @last_byte
}

// Reads a line such as "1: -> POSIX  ADVISORY  WRITE 2628 fe:00:9978 0 EOF". Returns none for any
// other entry, such as a lease.
pub fn parse_lock(line: Str) -> Lock? {
  words = line.words().list()
  [label, _, mode, pid, file, first, last] = words.last_items(7) else return none
  if mode != "READ" and mode != "WRITE" { return none }
  [major, minor, inode] = file.split(':').list() else return none

  Lock {
    kind: try LockKind.all.first_where(kind => kind.label == label),
    is_exclusive: mode == "WRITE",
    pid: try pid.to_int(),
    device: (try major.bytes.parse_digits_u64(16), try minor.bytes.parse_digits_u64(16)),
    inode: try inode.to_u64(),
    first_byte: try first.to_int(),
    last_byte: if last == "EOF" { Int.max_value() } else { try last.to_int() },
  }
}

pub fn parse_table(text: Str) -> LockTable {
  var locks = LockTable {}
  for line in text.lines() {
    lock = parse_lock(line) else continue
    if line.contains("->") { locks.requests.push(lock) } else { locks.held.push(lock) }
  }

  locks
}
