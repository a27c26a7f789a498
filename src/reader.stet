// Reads the processes for one look. Each is read just once, so that a guess at what a poll is
// watching rests on the very waits that the report shows.
import ./activity { Activity, Numbering }
import ./census { Census, Entry, read_status }
import ./child_waits { child_need }
import ./event_waits { follow_events }
import ./guess { Levels, read_and_settle }
import ./kernel
import ./look { Sighting }
import ./pipe_waits { follow_pipe }
import ./procfs
import ./requests { follow_flock, follow_range_lock }
import ./sigterm { response_of }
import ./threads { Thread }

pub type Reader {
  pub readonly census: read Census,
  numbering: Numbering,
  job: Set<Int>,
  known: Map<Int, Sighting?> = Map(),
  levels: Levels = Levels {},
}

pub fn Reader.new(census: Census, numbering: Numbering, job: Set<Int>) -> Reader {
  Reader { census, numbering, job }
}

// Returns none if the process has exited since the census.
pub fn Reader.sighting_of(edit self, pid: Int) -> Sighting? {
  read_and_settle(pid, edit @known, edit @levels, next => {
    read_if_there(@census, @numbering, next, @job.has(next))
  })

  @known[pid]
}

fn read_if_there(census: Census, numbering: Numbering, pid: Int, is_in_job: Bool) -> Sighting? {
  entry = census.entries[pid]
  read_process(census, numbering, pid, entry, is_in_job) catch why {
    if why is :gone { return none }
    unread = Thread { id: pid, switches: entry.status.switches, activity: :hidden }
    Sighting { stat: entry.stat, is_in_job, threads: [unread] }
  }
}

fn read_process(
  census: Census,
  numbering: Numbering,
  pid: Int,
  entry: Entry,
  is_in_job: Bool,
) -> Sighting {
  // A kernel may be built without this file. A process that has just exited shows no timer either,
  // so the threads have to be read afterwards, to tell the two apart.
  has_timer = (not kernel.read_text(:of(entry.task, :timers)).is_empty()) catch :gone { false }
  var threads = read_threads(census, numbering, pid)
  follow_events(census, pid, edit threads)

  // Reading a command line takes a lock on the process's memory, which one that's wedged in the
  // kernel may be holding.
  is_wedged = threads.any(thread => thread.activity is :uninterruptible)
  command = if is_wedged { "" } else { kernel.read_text(:of(entry.task, :cmdline)) }

  // A kernel may be built without this file too, and the diagnosis can do without it.
  bytes_moved = procfs.parse_io(kernel.read_text(:of(entry.task, :io))) catch _ { none }

  heeds_any_child = entry.status.handlers.notices_children()
    or threads.any(thread => thread.activity is :on_child(:any_child))

  Sighting {
    stat: entry.stat,
    is_in_job,
    threads,
    handlers: entry.status.handlers,
    on_sigterm: response_of(pid, entry.status, threads),
    inner_pids: entry.status.inner_pids,
    command: command.replace("\u{0}", " ").words().list().join(" "),
    bytes_moved,
    has_timer,
    watched_children: census.watched_children(pid),
    may_await_unseen_child: heeds_any_child and census.may_omit_processes(),
    exposed_to_hangup: census.exposed_to_hangup(pid),
  }
}

pub fn read_threads(census: Census, numbering: Numbering, pid: Int) -> List<Thread> {
  kernel.list(:threads(pid)).map(id => read_thread(census, numbering, pid, id) catch why {
    if id == pid or why is :hidden { fail why }
    Thread { id, switches: 0, activity: :running }  // It has just run, in order to exit.
  })
}

fn read_thread(census: Census, numbering: Numbering, pid: Int, id: Int) -> Thread {
  // A thread that's hidden, or doing anything else, isn't followed. So it can't be stuck.
  claim if succeeds and result.wait is not :unfollowed { can_be_followed(result.activity) }

  syscall = procfs.parse_syscall(kernel.read_text(:of(id, :syscall))) catch :hidden { none }
  wchan = kernel.read_text(:of(id, :wchan)) catch _ { "0" }  // Some kernels have no such file.

  // This is read after the call, so that its count of switches shows if the thread has left that.
  status = read_status(id)
  doing = activity.decode(numbering, status, syscall, wchan)
  var thread = Thread {
    id,
    switches: status.switches,
    activity: doing,
    blocks_sigterm: status.blocks_sigterm,
    tracer: if status.tracer == 0 { none } else { status.tracer },
  }

  follow_wait(edit thread, census, pid) catch why {
    // If the descriptor is gone, the thread has moved on.
    instead: Activity = if why is :gone { :running } else { :hidden }
    return Thread { id, switches: status.switches, activity: instead }
  }

  thread
}

spec fn can_be_followed(activity: Activity) -> Bool {
  activity is :on_child(_) | :on_pipe(_, _) | :on_flock(_, _) | :on_range_lock(_, _)
}

fn follow_wait(edit thread: Thread, census: Census, pid: Int) {
  require thread.wait is :unfollowed
  claim if succeeds and thread.wait is not :unfollowed { can_be_followed(thread.activity) }

  match thread.activity {
    :on_child(wanted) => thread.wait = :known([child_need(census, pid, thread.id, wanted)])
    :on_pipe(fd, direction) => follow_pipe(edit thread, census, fd, direction)
    :on_flock(fd, is_exclusive) => follow_flock(edit thread, census, pid, fd, is_exclusive)
    :on_range_lock(fd, kind) => follow_range_lock(edit thread, census, pid, fd, kind)
    else => {}
  }
}
