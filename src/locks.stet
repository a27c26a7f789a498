// File locks, as /proc/locks and a descriptor's fdinfo list them.

// A POSIX lock belongs to a process. The other kinds belong to an open file, so they're shared by
// every process that has inherited it.
pub table LockKind | label: Str {
  flock            | "FLOCK"
  posix            | "POSIX"
  open_file        | "OFDLCK"
}

// What /proc gives in place of a process's ID, for any :open_file lock or request.
const no_process = -1

pub data Lock {
  kind: LockKind,
  is_exclusive: Bool,
  pid: Int,  // who asked for it, who may since have exited. See `names_a_process`
  device: (u64, u64) = (0, 0),  // as locks give it, which isn't always as `stat` does
  inode: u64,
  first_byte: Int = 0,
  last_byte: Int = Int.max_value(),
}

// The locks of the whole machine.
pub data LockTable { held: List<Lock> = [], requests: List<Lock> = [] }

// What a thread that's waiting for a lock has asked for.
pub type Request =
  | exactly(Lock)
  | one_like(Lock)  // any in /proc/locks with the same file, kind and ID

pub fn Request.may_be(self, lock: Lock) -> Bool {
  match self {
    :exactly(own) => lock == own
    :one_like(own) => lock.file() == own.file() and lock.kind == own.kind and lock.pid == own.pid
  }
}

pub data LockedFile { device: (u64, u64), inode: u64 }

pub fn Lock.file(self) -> LockedFile { LockedFile { device: @device, inode: @inode } }

// Besides `no_process`, /proc gives 0 for a process that's outside our PID namespace.
pub fn Lock.names_a_process(self) -> Bool { @pid > 0 }

pub fn Lock.without_process(self) -> Lock { Lock { ..self, pid: no_process } }

// Whether two different owners can't have these locks on one file at once.
pub fn Lock.conflicts_with(self, other: Lock) -> Bool {
  (@kind == :flock) == (other.kind == :flock)
    and (@is_exclusive or other.is_exclusive)
    and @first_byte <= other.last_byte
    and other.first_byte <= @last_byte
}

// Reads a line such as "1: -> POSIX  ADVISORY  WRITE 2628 fe:00:9978 0 EOF". Returns none for any
// other entry, such as a lease.
pub fn parse_lock(line: Str) -> Lock? {
  words = line.words().list()
  [label, _, mode, pid, file, first, last] = words.last_items(7) else return none
  if mode != "READ" and mode != "WRITE" { return none }
  [major, minor, inode] = file.split(':').list() else return none

  Lock {
    kind: try LockKind.all.first_where(kind => kind.label == label),
    is_exclusive: mode == "WRITE",
    pid: try pid.to_int(),
    device: (try major.bytes.parse_digits_u64(16), try minor.bytes.parse_digits_u64(16)),
    inode: try inode.to_u64(),
    first_byte: try first.to_int(),
    last_byte: if last == "EOF" { Int.max_value() } else { try last.to_int() },
  }
}

pub fn parse_table(text: Str) -> LockTable {
  var locks = LockTable {}
  for line in text.lines() {
    lock = parse_lock(line) else continue
    if line.contains("->") { locks.requests.push(lock) } else { locks.held.push(lock) }
  }

  locks
}
