// Decodes a sleeping thread's call, which is given as its number and its first few arguments.
fn asleep_in(
  call: Str,
  wchan: Str = "0",
  caught: u64 = 0,
  numbering: Numbering = :x86_64,
) -> Activity {
  decode(numbering, sleeper(caught), procfs.parse_syscall("{call} 0 0 0 0 0 0"), wchan)
}

fn sleeper(caught: u64) -> Status {
  Status {
    state: :sleeping,
    switches: 1,
    tracer: 0,
    handlers: Handlers { mask: caught },
    inner_pids: [],
  }
}

test "reads and writes" {
  expect asleep_in("0 0x3", "anon_pipe_read") == :on_pipe(3, :reading)
  expect asleep_in("1 0x1", "pipe_write") == :on_pipe(1, :writing)
  expect asleep_in("64 0x1", "pipe_write", numbering: :generic) == :on_pipe(1, :writing)
  expect asleep_in("0 0x3", "wait_woken") == :on_other_file(3, :reading)
  expect asleep_in("275 0x3 0x0 0x4", "pipe_wait_readable") == :on_pipe(3, :reading)
  expect asleep_in("275 0x3 0x0 0x4", "pipe_wait_writable") == :on_pipe(4, :writing)
  expect asleep_in("275 0x3 0x0 0x4", "sk_wait_data") == :on_unknown("sk_wait_data")
  expect asleep_in("257", "wait_for_partner") == :opening_pipe
  expect asleep_in("7") == :polling
}

test "waits for children" {
  expect asleep_in("61 0x91e") == :on_child(:with_id(2334))
  expect asleep_in("61 {each("0xffffffff", "0xffffffffffffffff", "0x0")}") == :on_child(:any_child)
  expect asleep_in("247 0x1 0x10") == :on_child(:with_id(16))
  expect asleep_in("247 0x3 0x10") == :on_child(:with_pidfd(16))
  expect asleep_in(each("247 0x0", "247 0x2 0x10")) == :on_child(:any_child)
  expect asleep_in("130", caught: 0x10002) == :on_child(:any_child)
  expect asleep_in("130", caught: 0x10202) == :on_signal
}

test "waits for locks" {
  expect asleep_in("73 0x9 0x2") == :on_flock(9, true)
  expect asleep_in("73 0x9 0x1") == :on_flock(9, false)
  expect asleep_in("72 0x4 0x7") == :on_range_lock(4, :posix)
  expect asleep_in("72 0x4 0x26") == :on_range_lock(4, :open_file)
}

test "only a private futex with no time limit is left to the process's own threads" {
  expect asleep_in("202 0x5500 0x189") == :on_own_threads
  expect asleep_in("202 0x5500 0x189 0x0 0x7f00") == :on_timer
  expect asleep_in("202 0x5500 0x109", "futex_wait") == :on_unknown("futex_wait")
}

test "a stopped thread isn't waiting, and a hidden call isn't guessed" {
  call = procfs.parse_syscall("61 0x1 0 0 0 0 0")
  expect decode(:x86_64, Status { ..sleeper(0), state: :stopped }, call, "do_wait") == :stopped
  expect decode(:x86_64, sleeper(0), none, "do_wait") == :hidden
}
