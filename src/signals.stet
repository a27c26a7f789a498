// What a process's signal handlers suggest about its waits. /proc shows which signals are caught,
// but not what the handlers do, or whether an alarm is set.

table Signal  | number: Int {
  hangup      | 1
  interrupt   | 2
  quit        | 3
  illegal     | 4
  abort       | 6
  bus         | 7
  arithmetic  | 8
  user_1      | 10
  segfault    | 11
  user_2      | 12
  pipe        | 13
  alarm       | 14
  terminate   | 15
  child       | 17
  cpu_alarm   | 26
  resize      | 28
  libc_cancel | 32
  libc_set_id | 33
}

// Language runtimes catch these without the program asking.
const routine: List<Signal> = [
  :interrupt,
  :illegal,
  :abort,
  :bus,
  :arithmetic,
  :segfault,
  :libc_cancel,
  :libc_set_id,
]

// Reads a mask such as the SigIgn or SigBlk line of a status.
pub fn includes_sigterm(mask: u64) -> Bool { (mask & bit(:terminate)) != 0 }

pub fn includes_sighup(mask: u64) -> Bool { (mask & bit(:hangup)) != 0 }

// The signals that a process has handlers for, as in the SigCgt line of its status.
pub data Handlers { mask: u64 = 0 }

fn bit(signal: Signal) -> u64 { u64(1) << (signal.number - 1) }

fn Handlers.catches(self, signal: Signal) -> Bool { (@mask & bit(signal)) != 0 }

fn Handlers.catches_only(self, signals: [Signal]) -> Bool {
  var others = @mask
  for signal in signals { others = others & ~bit(signal) }
  others == 0
}

// A program that also catches SIGVTALRM, as bash and sort do, is catching every fatal signal to
// clean up, and that's no sign of a timeout.
pub fn Handlers.expects_alarm(self) -> Bool { @catches(:alarm) and not @catches(:cpu_alarm) }

pub fn Handlers.notices_children(self) -> Bool { @catches(:child) }

pub fn Handlers.catches_sigterm(self) -> Bool { @catches(:terminate) }

// Those of the signals that are set aside for programs to send each other.
pub fn Handlers.user_signals(self) -> List<Text> {
  var names = List<Text>()
  if @catches(:user_1) { names.push("SIGUSR1") }
  if @catches(:user_2) { names.push("SIGUSR2") }
  names
}

pub fn Handlers.expects_any_signal(self) -> Bool { not @catches_only(routine) }

// dash and zsh wait for a child by sleeping until SIGCHLD comes.
pub fn Handlers.expects_only_children(self) -> Bool {
  @catches(:child) and @catches_only(routine + [:child, :hangup, :quit, :pipe, :terminate, :resize])
}

test "the handlers of real programs" {
  dash = Handlers { mask: 0x10002 }
  bash_with_exit_trap = Handlers { mask: 0x43817efb }
  flock_with_timeout = Handlers { mask: 0x2000 }
  timeout = Handlers { mask: 0x16007 }
  threaded_python = Handlers { mask: 0x100000002 }

  expect flock_with_timeout.expects_alarm() and timeout.expects_alarm()
  expect not bash_with_exit_trap.expects_alarm() and not dash.expects_alarm()
  expect dash.expects_only_children()
  expect not timeout.expects_only_children() and not threaded_python.expects_only_children()
  expect dash.expects_any_signal() and not threaded_python.expects_any_signal()
}
