// Works out what a thread is doing, from its state and the system call that it's asleep in.
import ./locks { LockKind }
import ./procfs { Status, Syscall }
import ./signals { Handlers }

pub type Direction = reading | writing

// Whom a parent is waiting for. An ID is the one in the parent's own PID namespace.
pub type Child = any_child | with_id(Int) | with_pidfd(fd: Int)

// Where an event wait's list of descriptors is.
pub type Watchlist =
  | in_memory  // of the job, which stays unread, as with poll and select
  | empty
  | in_epoll(fd: Int)

pub type Activity =
  | running
  | exited
  | stopped
  | traced
  | uninterruptible
  | on_timer
  | on_pipe(fd: Int, Direction)
  | on_other_file(fd: Int, Direction)  // such as a socket or a terminal
  | on_child(Child)
  | on_flock(fd: Int, is_exclusive: Bool)
  | on_range_lock(fd: Int, LockKind)
  | on_own_threads
  | on_signal
  | opening_pipe
  | on_events(Watchlist, has_time_limit: Bool)
  | on_unknown(kernel_function: Text)
  | hidden

// How a machine numbers its system calls. Newer architectures share the generic numbers.
pub type Numbering = x86_64 | generic

pub table numbering_of(machine: Str) -> Numbering? {
  "x86_64"               => :x86_64
  "aarch64" or "riscv64" => :generic
  else                   => none
}

table Call        | x86_64: Int | generic: Int? {
  read            | 0           | 63
  readv           | 19          | 65
  write           | 1           | 64
  writev          | 20          | 66
  sendfile        | 40          | 71
  splice          | 275         | 76
  wait4           | 61          | 260
  waitid          | 247         | 95
  flock           | 73          | 32
  fcntl           | 72          | 25
  futex           | 202         | 98
  nanosleep       | 35          | 101
  clock_nanosleep | 230         | 115
  pause           | 34          | none
  sigsuspend      | 130         | 133
  sigtimedwait    | 128         | 137
  poll            | 7           | none
  ppoll           | 271         | 73
  select          | 23          | none
  pselect         | 270         | 72
  epoll_wait      | 232         | none
  epoll_pwait     | 281         | 22
  epoll_pwait2    | 441         | 441
  restart_syscall | 219         | 128
}

fn Call.has_number(self, numbering: Numbering, number: Int) -> Bool {
  match numbering {
    :x86_64 => @x86_64 == number
    :generic => @generic == number
  }
}

// These have the kernel's names and values.
const p_pid = 1
const p_pidfd = 3
const lock_ex = 2
const f_setlkw = 7
const f_ofd_setlkw = 38
const futex_private_flag = 128

// `wchan` names the kernel function that the thread is asleep in, or is "0" if that's not known.
pub fn decode(numbering: Numbering, status: Status, syscall: Syscall?, wchan: Str) -> Activity {
  match status.state {
    :running => :running
    :exited => :exited
    :stopped => :stopped
    :traced => :traced
    :uninterruptible => :uninterruptible
    :sleeping => match syscall {
      none => :hidden
      some(:running) => :running
      some(:blocked(number, arguments)) => {
        call = Call.all.first_where(known => known.has_number(numbering, number))
          else return from_wchan(wchan)
        from_call(call, arguments, wchan, status.handlers) else from_wchan(wchan)
      }
    }
  }
}

fn from_call(call: Call, arguments: [u64; 6], wchan: Str, handlers: Handlers) -> Activity? {
  first = c_int(arguments[0])
  second = c_int(arguments[1])
  match call {
    :read | :readv => transfer(first, :reading, wchan)
    :write | :writev => transfer(first, :writing, wchan)
    :splice if wchan == "pipe_wait_readable" => :on_pipe(first, :reading)
    :splice if wchan == "pipe_wait_writable" => :on_pipe(c_int(arguments[2]), :writing)
    :sendfile if wchan == "pipe_wait_writable" => :on_pipe(first, :writing)

    :wait4 if first > 0 => :on_child(:with_id(first))
    :waitid if first == p_pid => :on_child(:with_id(second))
    :waitid if first == p_pidfd => :on_child(:with_pidfd(second))

    // A wait for a process group counts as one for any child, since any of them could join it.
    :wait4 | :waitid => :on_child(:any_child)
    :sigsuspend if handlers.expects_only_children() => :on_child(:any_child)
    :sigsuspend | :sigtimedwait | :pause => :on_signal

    :flock => :on_flock(first, (second & lock_ex) != 0)
    :fcntl if second == f_setlkw => :on_range_lock(first, :posix)
    :fcntl if second == f_ofd_setlkw => :on_range_lock(first, :open_file)

    :futex if arguments[3] != 0 => :on_timer
    :futex if (second & futex_private_flag) != 0 => :on_own_threads
    :nanosleep | :clock_nanosleep => :on_timer

    // A time limit is either a count of milliseconds, or the address of a time.
    :poll => polling(second, c_int(arguments[2]) >= 0)
    :ppoll => polling(second, arguments[2] != 0)
    :select | :pselect => polling(first, arguments[4] != 0)
    :epoll_wait | :epoll_pwait => :on_events(:in_epoll(first), c_int(arguments[3]) >= 0)
    :epoll_pwait2 => :on_events(:in_epoll(first), arguments[3] != 0)

    // A poll that was suspended goes on under this number, with the same arguments.
    :restart_syscall if wchan.contains("poll") => from_call(:poll, arguments, wchan, handlers)
    :splice | :sendfile | :fcntl | :futex | :restart_syscall => none
  }
}

fn polling(descriptors: Int, has_time_limit: Bool) -> Activity {
  if descriptors != 0 { return :on_events(:in_memory, has_time_limit) }
  if has_time_limit { :on_timer } else { :on_events(:empty, false) }
}

// An int fills only the low half of its register.
fn c_int(argument: u64) -> Int { Int(i32.wrap(argument)) }

// With no wchan this guesses at a pipe, and the caller has to check the descriptor.
fn transfer(fd: Int, direction: Direction, wchan: Str) -> Activity {
  if wchan.contains("pipe") or wchan == "0" { return :on_pipe(fd, direction) }
  :on_other_file(fd, direction)
}

fn from_wchan(wchan: Str) -> Activity {
  match wchan {
    "wait_for_partner" | "fifo_open" => :opening_pipe
    "hrtimer_nanosleep" | "do_nanosleep" | "hrtimer_nanosleep_restart" => :on_timer
    else => :on_unknown(wchan)
  }
}
