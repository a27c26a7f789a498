const stat_text = "20 (a) b (c) S 3 3 1 0 -1 4194304 118 0 0 0 0 0 0 0 20 0 1 0 4398 3133440 413\n"

const status_text = "Name:\tState: R\nState:\tS (sleeping)\nTracerPid:\t9\nNStgid:\t20\t7\t1\n"
  + "SigBlk:\t0000000000004000\nSigIgn:\t0000000001001000\n"
  + "SigCgt:\tfffffffd7fc1feff\nvoluntary_ctxt_switches:\t5\nnonvoluntary_ctxt_switches:\t2\n"

const fdinfo_text = "pos:\t0\nflags:\t02100001\nmnt_id:\t32\nino:\t99\n"
  + "lock:\t1: POSIX  ADVISORY  WRITE 28 fe:00:99 0 4\n"

const syscall_text = "61 0xffffffffffffffff 0x10 0x0 0x0 0x2 0x1 0x7ffd8c7e6488 0x7fe3a1ae\n"

test "a name can't be mistaken for other fields" {
  expect parse_stat(stat_text) == Stat { name: "a) b (c", parent: 3, session: 1, started: 4398 }
  expect parse_status(status_text) == Status {
    state: :sleeping,
    switches: 7,
    tracer: 9,
    handlers: Handlers { mask: 0xfffffffd7fc1feff },
    ignores_sigterm: false,
    blocks_sigterm: true,
    inner_pids: [7, 1],
  }
}

test "a descriptor has a direction, a file and locks" {
  device: (u64, u64) = (0xfe, 0)
  lock = Lock { kind: :posix, is_exclusive: true, pid: 28, device, inode: 99, last_byte: 4 }
  expect parse_fdinfo(3, fdinfo_text)
    == Descriptor { fd: 3, mount: 32, inode: 99, can_read: false, can_write: true, locks: [lock] }
}

test "an O_PATH descriptor is neither end of a pipe" {
  expect parse_fdinfo(3, "flags:\t010000000\nmnt_id:\t1\nino:\t2\n")
    is some(Descriptor { can_read: false, can_write: false, .. })
}

const epoll_text = """
  tfd:       12 events: 8000001c data:     7f0000000c  pos:0 ino:1a0a sdev:fe00101
  tfd:       14 events: 40000000 data:                e  pos:0 ino:1a0c sdev:12
  tfd:        3 events:       19 data:                3  pos:0 ino:1a08 sdev:12

  """

test "an epoll lists what's registered, but for a one-shot that has fired" {
  epoll =
    parse_fdinfo(9, "flags:\t02\nmnt_id:\t21\nino:\t1041\n{epoll_text}") else panic("it's valid")
  reader = Registration {
    fd: 3,
    device: 0x12,
    inode: 0x1a08,
    for_reading: true,
    for_writing: false,
    is_edge_triggered: false,
  }

  writer = Registration {
    fd: 12,
    device: 0x10fe01,
    inode: 0x1a0a,
    for_reading: false,
    for_writing: true,
    is_edge_triggered: true,
  }

  expect parse_registrations(epoll.registrations) == [reader, writer]
  expect parse_registrations("") == [] and parse_registrations("tfd: 3 events: 19") is none
}

test "the three forms of a syscall file" {
  expect parse_syscall(syscall_text) == :blocked(61, [0xffffffffffffffff, 16, 0, 0, 2, 1])
  expect parse_syscall("-1 0x7ffd 0x7fe3\n") == :blocked(-1, [0; 6])
  expect parse_syscall("running\n") == :running
}

expect parse_io("rchar: 6976\nwchar: 24\nsyscr: 10\n") == 7000

test "empty files aren't understood" {
  expect parse_stat("") is none and parse_status("") is none and parse_fdinfo(0, "") is none
  expect parse_syscall("") is none and parse_io("") is none
}

test "damaged text never makes a parser panic" (position: u16, new_byte: u8?) {
  for sample in [
    stat_text[..],
    status_text[..],
    fdinfo_text[..],
    syscall_text[..],
    epoll_text[..],
  ] {
    var bytes = copy sample.bytes
    index = Int(position) % bytes.size
    if new_byte is some(byte) { bytes[index] = byte } else { bytes.truncate(index) }
    text = bytes.utf8_lossy()
    _ = (parse_stat(text), parse_status(text), parse_fdinfo(0, text), parse_syscall(text))
    _ = parse_registrations(text)
  }
}
