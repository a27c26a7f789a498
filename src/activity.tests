// Decodes a sleeping thread's call, which is given as its number and its first few arguments.
fn asleep_in(
  call: Str,
  wchan: Str = "0",
  caught: u64 = 0,
  numbering: Numbering = :x86_64,
) -> Activity {
  decode(numbering, sleeper(caught), procfs.parse_syscall("{call} 0 0 0 0 0 0"), wchan)
}

fn sleeper(caught: u64) -> Status {
  Status {
    state: :sleeping,
    switches: 1,
    tracer: 0,
    handlers: Handlers { mask: caught },
    inner_pids: [],
  }
}

test "reads and writes" {
  expect asleep_in("0 0x3", "anon_pipe_read") == :on_pipe(3, :reading)
  expect asleep_in("1 0x1", "pipe_write") == :on_pipe(1, :writing)
  expect asleep_in("64 0x1", "pipe_write", numbering: :generic) == :on_pipe(1, :writing)
  expect asleep_in("0 0x3", "wait_woken") == :on_other_file(3, :reading)
  expect asleep_in("275 0x3 0x0 0x4", "pipe_wait_readable") == :on_pipe(3, :reading)
  expect asleep_in("275 0x3 0x0 0x4", "pipe_wait_writable") == :on_pipe(4, :writing)
  expect asleep_in("275 0x3 0x0 0x4", "sk_wait_data") == :on_unknown("sk_wait_data")
  expect asleep_in("257", "wait_for_partner") == :opening_pipe
}

test "each event wait says where its list is, and whether it has a time limit" {
  (call, forever, limited, list): (Str, Str, Str, Watchlist) = each(
    ("7 0x5500 0x2", "0xffffffff", "0x186a0", :in_memory),
    ("7 0x5500 0x2", "0xffffffffffffff00", "0x1", :in_memory),
    ("271 0x5500 0x2", "0x0", "0x7ffdffffffff", :in_memory),
    ("23 0x4 0x5500 0x0 0x0", "0x0", "0x7f00", :in_memory),
    ("270 0x4 0x5500 0x0 0x0", "0x0 0x7f00", "0x7f00", :in_memory),
    ("232 0x9 0x5500 0x1", "0xffffffff", "0x186a0", :in_epoll(9)),
    ("281 0x9 0x5500 0x1", "0xffffffff", "0x186a0", :in_epoll(9)),
    ("441 0x9 0x5500 0x1", "0x0", "0x7ffdffffffff", :in_epoll(9)),
  )

  expect asleep_in("{call} {forever}") == :on_events(list, false)
  expect asleep_in("{call} {limited}") == :on_events(list, true)
}

test "a poll or select of no descriptors is a timer, if it has a time limit" {
  expect asleep_in(each("7 0x0 0x0 0x64", "271 0x0 0x0 0x7f00", "270 0x0 0x0 0x0 0x0 0x7f00"))
    == :on_timer
  expect asleep_in(each("7 0x0 0x0 0xffffffff", "23")) == :on_events(:empty, false)
}

test "a call that goes on after being suspended is told by where it sleeps" {
  expect asleep_in("219 0x5500 0x1 0xffffffff", "do_sys_poll") == :on_events(:in_memory, false)
  expect asleep_in("219 0x5500 0x1 0xffffffff", "do_nanosleep") == :on_timer
  expect asleep_in("219 0x5500 0x1 0xffffffff", "futex_wait") == :on_unknown("futex_wait")
}

test "waits for children" {
  expect asleep_in("61 0x91e") == :on_child(:with_id(2334))
  expect asleep_in("61 {each("0xffffffff", "0xffffffffffffffff", "0x0")}") == :on_child(:any_child)
  expect asleep_in("247 0x1 0x10") == :on_child(:with_id(16))
  expect asleep_in("247 0x3 0x10") == :on_child(:with_pidfd(16))
  expect asleep_in(each("247 0x0", "247 0x2 0x10")) == :on_child(:any_child)
  expect asleep_in("130", caught: 0x10002) == :on_child(:any_child)
  expect asleep_in("130", caught: 0x10202) == :on_signal
}

test "waits for locks" {
  expect asleep_in("73 0x9 0x2") == :on_flock(9, true)
  expect asleep_in("73 0x9 0x1") == :on_flock(9, false)
  expect asleep_in("72 0x4 0x7") == :on_range_lock(4, :posix)
  expect asleep_in("72 0x4 0x26") == :on_range_lock(4, :open_file)
}

test "only a private futex with no time limit is left to the process's own threads" {
  expect asleep_in("202 0x5500 0x189") == :on_own_threads
  expect asleep_in("202 0x5500 0x189 0x0 0x7f00") == :on_timer
  expect asleep_in("202 0x5500 0x109", "futex_wait") == :on_unknown("futex_wait")
}

test "a stopped thread isn't waiting, and a hidden call isn't guessed" {
  call = procfs.parse_syscall("61 0x1 0 0 0 0 0")
  expect decode(:x86_64, Status { ..sleeper(0), state: :stopped }, call, "do_wait") == :stopped
  expect decode(:x86_64, sleeper(0), none, "do_wait") == :hidden
}
