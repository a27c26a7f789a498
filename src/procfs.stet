// Parsers for the files that /proc has for each process. Each returns none for text that it doesn't
// understand.
import ./locks { Lock }
import ./signals { Handlers, includes_sighup, includes_sigterm }

const kernel_thread_flag = 0x200000  // PF_KTHREAD
const path_only_flag = 0o10000000    // O_PATH

// Bits of an epoll registration.
const epoll_input = 0x41              // EPOLLIN and EPOLLRDNORM
const epoll_output = 0x104            // EPOLLOUT and EPOLLWRNORM
const epoll_armed = 0x18              // EPOLLERR and EPOLLHUP, which only a spent one-shot lacks
const epoll_edge_triggered = 1 << 31  // EPOLLET

// The events that reading a file causes: ACCESS, CLOSE_NOWRITE and OPEN, which inotify and fanotify
// number alike, and fanotify's OPEN_PERM, ACCESS_PERM and PRE_ACCESS.
const reading_events = 0x130031

pub data Stat {
  name: Text,
  parent: Int,
  session: Int,
  started: Int,  // clock ticks since boot, which tell apart two processes with the same ID
  threads: Int = 1,
  is_kernel_thread: Bool = false,
  has_terminal: Bool = false,  // its session has one
}

pub fn parse_stat(text: Str) -> Stat? {
  // A name may have spaces and parentheses of its own.
  (head, tail) = text.cut_last(')')
  fields = (try tail).words().list()
  if fields.size < 20 { return none }

  Stat {
    name: try head.cut('(').1,
    parent: try fields[1].to_int(),
    session: try fields[3].to_int(),
    started: try fields[19].to_int(),
    threads: try fields[17].to_int(),
    is_kernel_thread: ((try fields[6].to_int()) & kernel_thread_flag) != 0,
    has_terminal: (try fields[4].to_int()) != 0,
  }
}

pub type State = running | sleeping | uninterruptible | stopped | traced | exited

table parse_state(letter: Str) -> State? {
  "R"               => :running
  "S"               => :sleeping
  "D" or "I" or "P" => :uninterruptible
  "T"               => :stopped
  "t"               => :traced
  "Z" or "X"        => :exited
  else              => none
}

pub data Status {
  state: State,
  switches: u64,  // how often the thread has left the CPU, so it can't run unnoticed
  tracer: Int,
  handlers: Handlers,
  ignores_sighup: Bool = false,
  ignores_sigterm: Bool = false,
  blocks_sigterm: Bool = false,  // in this thread, as each has a mask of its own
  inner_pids: List<Int>,         // its IDs in the PID namespaces below ours, outermost first
}

pub fn parse_status(text: Str) -> Status? {
  voluntary = try number(text, "voluntary_ctxt_switches:")
  forced = try number(text, "nonvoluntary_ctxt_switches:")
  ignored = try number(text, "SigIgn:", 16)

  // A kernel that's built without PID namespaces has no such line.
  inner_pids = (field(text, "NStgid:") else "").cut('\t').1 else ""
  Status {
    state: try parse_state((try field(text, "State:")).cut(' ').0),
    switches: try voluntary.checked_add(forced),
    tracer: try (try field(text, "TracerPid:")).to_int(),
    handlers: Handlers { mask: try number(text, "SigCgt:", 16) },
    ignores_sighup: includes_sighup(ignored),
    ignores_sigterm: includes_sigterm(ignored),
    blocks_sigterm: includes_sigterm(try number(text, "SigBlk:", 16)),
    inner_pids: inner_pids.words().filter_map(word => word.to_int()),
  }
}

// One open file of a process.
pub data Descriptor {
  fd: Int,
  mount: u64,
  inode: u64,
  can_read: Bool,
  can_write: Bool,
  locks: List<Lock>,  // those that are held through it
  has_unreceived_files: Bool = false,  // it's a socket, and open files are queued in it
  process: Int? = none,  // whom it stands for, if it's a pidfd
  registrations: Text = "",  // an epoll's, which are only parsed if it's waited on
  has_watches: Bool = false,  // it's an inotify or a fanotify, which is only parsed for `--tail`
  has_lease: Bool = false,  // its holder gets a signal if anyone else opens the file
}

pub fn parse_fdinfo(fd: Int, text: Str) -> Descriptor? {
  flags = try number(text, "flags:", 8)
  is_usable = (flags & path_only_flag) == 0
  Descriptor {
    fd,
    mount: try number(text, "mnt_id:"),
    inode: try number(text, "ino:"),
    can_read: is_usable and (flags & 3) is 0 | 2,
    can_write: is_usable and (flags & 3) is 1 | 2,
    locks: text.split('\n').filter_map(line => locks.parse_lock(try line.strip_prefix("lock:"))),
    has_unreceived_files: number(text, "scm_fds:") is some(count) and count > 0,
    process: field(text, "Pid:")?.to_int(),
    registrations: text[text.find_bytes("tfd:") else text.size..],
    has_watches: text.contains("notify "),
    has_lease: text.contains(" LEASE "),
  }
}

// A file that an epoll is watching. It stays registered even if that descriptor is closed.
pub data Registration {
  fd: Int,
  device: u64,  // as `stat` gives it
  inode: u64,
  for_reading: Bool,
  for_writing: Bool,
  is_edge_triggered: Bool,
}

// Reads lines such as "tfd: 3 events: 19 data: 3  pos:0 ino:1a08 sdev:12".
pub fn parse_registrations(text: Str) -> List<Registration>? {
  var found = List<Registration>()
  for line in text.lines() {
    ["tfd:", fd, "events:", mask, "data:", _, _, inode, device, ..] =
      line.words().list() else return none
    events = try mask.bytes.parse_digits_u64(16)
    if (events & epoll_armed) == 0 { continue }
    found.push(Registration {
      fd: try fd.to_int(),
      device: as_in_stat(try number(device, "sdev:", 16)),
      inode: try number(inode, "ino:", 16),
      for_reading: (events & epoll_input) != 0,
      for_writing: (events & epoll_output) != 0,
      is_edge_triggered: (events & epoll_edge_triggered) != 0,
    })
  }

  found.sorted_by(registration => registration.fd)
}

// The kernel has 12 bits of a device's major number above 20 of its minor, and `stat` puts them
// between the minor's lowest 8 and the rest.
fn as_in_stat(device: u64) -> u64 {
  (device & 0xff) | (((device >> 20) & 0xfff) << 8) | ((device & 0xfff00) << 12)
}

// A watch on a folder also hears of the files in it.
pub type Watch = on_inode(u64) | on_anything

// Returns those that would hear a file being read, from lines such as "inotify wd:1 ino:98 sdev:12
// mask:fff" or "fanotify mnt_id:20 mflags:0 mask:20".
pub fn parse_read_watches(text: Str) -> List<Watch> {
  text.split('\n').filter_map(line => {
    fields = line.replace(" ", "\n")
    if ((try number(fields, "mask:", 16)) & reading_events) == 0 { return none }
    if number(fields, "ino:", 16) is some(inode) {
      Watch.on_inode(inode)
    } else {
      Watch.on_anything
    }
  })
}

// Returns how many bytes the process has read and written in all.
pub fn parse_io(text: Str) -> u64? {
  (try number(text, "rchar:")).checked_add(try number(text, "wchar:"))
}

// What a thread is doing. The number is -1 if it's asleep outside any system call.
pub type Syscall = running | blocked(number: Int, arguments: [u64; 6])

pub fn parse_syscall(text: Str) -> Syscall? {
  words = text.words().list()
  if words is ["running"] { return :running }
  call = try (try words.first()).to_int()
  var arguments = [u64(0); 6]
  if call >= 0 {
    for at in 0..6 {
      arguments[at] = try (try words.get(at + 1)).trim_prefix("0x").bytes.parse_digits_u64(16)
    }
  }

  :blocked(call, arguments)
}

fn field(text: Str, label: Str) -> Str? {
  for line in text.split('\n') {
    if line.strip_prefix(label) is some(value) { return value.trim() }
  }

  none
}

fn number(text: Str, label: Str, radix: Int = 10) -> u64? {
  (try field(text, label)).bytes.parse_digits_u64(radix)
}
