// Says in plain English what a process is doing.
import printf
import unicode
import ./activity { Direction, Watchlist }
import ./events { Events }
import ./look { Look }
import ./threads { Thread }

const max_names = 5
const line_columns = 120

// Names and paths are chosen by the job, and mustn't be able to add lines or drive the terminal.
pub fn printable(text: Str) -> Text { printf.replace_control_chars(text) }

pub fn printable_line(text: Str) -> Text { unicode.truncate(printable(text), line_columns) }

pub fn label(name: Str, pid: Int) -> Text { "{printable(name)} ({pid})" }

pub fn name_of(look: Look, pid: Int) -> Text {
  if look.processes.get(pid) is some(process) {
    if process.is_in_job { return label(process.stat.name, pid) }
    return "{printable(process.stat.name)} ({pid}, outside the job)"
  }

  if look.vanished.get(pid) is some(stat) { label(stat.name, pid) } else { "process {pid}" }
}

pub fn names_of(look: Look, pids: [Int], conjunction: Str = "and") -> Text {
  listed(pids.map(pid => name_of(look, pid)), conjunction)
}

// Writes "a, b and c", and cuts a long list short.
pub fn listed(items: [Text], conjunction: Str = "and") -> Text {
  if items.size > max_names + 1 {
    return "{items[..max_names].join(", ")} {conjunction} {items.size - max_names} others"
  }

  if items.size <= 1 { return items.join("") }
  "{items[..items.size - 1].join(", ")} {conjunction} {items[items.size - 1]}"
}

// Returns a sentence for each different thing that the process's threads are doing.
pub fn describe(look: Look, pid: Int) -> List<Text> {
  name = name_of(look, pid)
  process = look.processes[pid]
  doings = Set.of(process.leading_threads().map(thread => doing(look, pid, thread))).into_list()
  match doings {
    [] if process.threads.all(thread => thread.activity is :exited) => [
      "{name} has exited, and its parent hasn't collected it yet.",
    ]
    [] => ["{name} is waiting on something of its own, such as a mutex or a queue."]
    [only] => ["{name} {only}."]
    else => doings.map(what => "A thread of {name} {what}.")
  }
}

fn doing(look: Look, pid: Int, thread: Thread) -> Text {
  helpers = thread.wait.helpers()
  match thread.activity {
    :on_child(_) if helpers.is_empty() => "is waiting for a child that couldn't be found"
    :on_child(_) => "is waiting for {names_of(look, helpers, "or")} to exit"
    :on_pipe(fd, direction) => {
      pipe = thread.target?.path.map(path => printable(path)) else descriptor_name(fd)
      on_pipe(
        pipe,
        direction,
        if helpers.is_empty() { none } else { who(look, pid, helpers, "and") },
      )
    }
    :on_flock(_, _) | :on_range_lock(_, _) =>
      "is waiting for a lock on {locked_file(thread)}, {lock_holders(look, pid, thread)}"
    :on_other_file(fd, :reading) => "is waiting to read {descriptor_name(fd)}, which isn't a pipe"
    :on_other_file(fd, :writing) =>
      "is waiting to write to {descriptor_name(fd)}, which isn't a pipe"
    :running => "is running"
    :exited => "has exited"
    :stopped => "has been suspended, and `kill -CONT {pid}` would resume it"
    :traced => "is paused by a debugger"
    :uninterruptible => "is held in the kernel, perhaps by a disk or a network mount"
    :on_timer => "is sleeping on a timer"
    :on_own_threads => "is waiting for another of its threads"
    :on_signal => "is waiting for a signal"
    :opening_pipe => "is waiting for someone to open the other end of a named pipe"
    :on_events(list, _) => on_events(look, list, thread)
    :on_unknown(function) if function == "0" => "is waiting for something unknown"
    :on_unknown(function) => "is waiting in the kernel function {printable(function)}"
    :hidden => "is doing something that the system hides"
  }
}

fn on_pipe(pipe: Str, direction: Direction, other_end: Text?) -> Text {
  (wait, verb) = match direction {
    :reading => ("is waiting to read an empty pipe", "write to")
    :writing => ("is blocked writing to a full pipe", "read")
  }

  holders = other_end else return "{wait} ({pipe}), but nobody in sight can {verb} that pipe"
  "{wait} ({pipe}), and only {holders} can {verb} that pipe"
}

fn on_events(look: Look, list: Watchlist, thread: Thread) -> Text {
  call = if list is :in_epoll(_) { "epoll" } else { "poll or select" }
  wait = "is waiting for events, with {call}"
  events = thread.events else return wait
  wanted = wanted_events(look, events.value)
  if wanted.is_empty() { return wait }
  "{wait}, {if list is :in_memory { "probably " } else { "" }}{wanted.join(", or ")}"
}

fn wanted_events(look: Look, events: Events) -> List<Text> {
  by_peers = events.wanted.group_by(pipe => (pipe.direction, copy pipe.peers))
  pipes = by_peers.map(((direction, peers), ends) => {
    verb = if direction is :reading { "write to" } else { "read" }
    fds = descriptor_names(ends.map(pipe => pipe.fd))
    "for {names_of(look, peers, "or")} to {verb} a pipe ({fds})"
  })

  var wanted = List<Text>()
  if not pipes.is_empty() { wanted.push(listed(pipes, "or")) }
  if not events.children.is_empty() {
    wanted.push("for {names_of(look, events.children, "or")} to exit")
  }

  if not events.sockets.is_empty() {
    wanted.push("for a socket ({descriptor_names(events.sockets)})")
  }

  wanted
}

fn lock_holders(look: Look, pid: Int, thread: Thread) -> Text {
  if thread.wait.is_ambiguous() {
    seen = who(look, pid, Set.of(thread.helpers()).keys().sorted(), "or")
    unseen = if thread.wait.has_unmatched_need() { ", or someone unseen," } else { "" }

    return "and may be waiting for {seen}{unseen} to release it"
  }

  if thread.wait.has_unmatched_need() { return "but its holder couldn't be found" }
  holders = thread.wait.possible_needs().map(need => who(look, pid, need.helpers, "or"))
  if holders is [only] { return "and only {only} can release that lock" }
  "behind the locks {listed(holders.map(holder => "of {holder}"))}"
}

fn who(look: Look, waiter: Int, helpers: [Int], conjunction: Str) -> Text {
  listed(
    helpers.map(pid => name_of(look, pid) + if pid == waiter { " itself" } else { "" }),
    conjunction,
  )
}

pub fn locked_file(thread: Thread) -> Text {
  :on_flock(fd, _) | :on_range_lock(fd, _) = thread.activity else panic("it's waiting for a lock")
  thread.target?.path.map(path => printable(path)) else "a deleted file ({descriptor_name(fd)})"
}

fn descriptor_name(fd: Int) -> Text {
  match fd {
    0 => "its standard input"
    1 => "its standard output"
    2 => "its standard error"
    else => "its descriptor {fd}"
  }
}

pub fn descriptor_names(fds: [Int]) -> Text {
  listed(Set.of(fds).keys().sorted().map(fd => descriptor_name(fd)), "or")
}

// What would end a thread's wait, once those it's waiting for had been stopped.
pub fn release(thread: Thread) -> Text? {
  match thread.activity {
    :on_child(_) => "would see its child exit"
    :on_pipe(_, :reading) => "would reach the end of its input"
    :on_pipe(_, :writing) => "would get a broken pipe, which ends most programs"
    :on_flock(_, _) | :on_range_lock(_, _) => "could take the lock on {locked_file(thread)}"
    :on_events(_, _) => "would see the other end of a pipe close"
    else => none
  }
}
