// Reads the processes for one look. Each is read just once, so that a guess at what a poll is
// watching rests on the very waits that the report shows.
import ./activity { Numbering }
import ./census { Census, Entry }
import ./guess { Levels, read_and_settle }
import ./kernel
import ./look { Sighting }
import ./procfs
import ./sigterm { response_of }
import ./threads { Thread, follow_events, read_thread }

pub type Reader {
  pub readonly census: read Census,
  numbering: Numbering,
  job: Set<Int>,
  known: Map<Int, Sighting?> = Map(),
  levels: Levels = Levels {},
}

pub fn Reader.new(census: Census, numbering: Numbering, job: Set<Int>) -> Reader {
  Reader { census, numbering, job }
}

// Returns none if the process has exited since the census.
pub fn Reader.sighting_of(edit self, pid: Int) -> Sighting? {
  read_and_settle(pid, edit @known, edit @levels, next => {
    read_if_there(@census, @numbering, next, @job.has(next))
  })

  @known[pid]
}

fn read_if_there(census: Census, numbering: Numbering, pid: Int, is_in_job: Bool) -> Sighting? {
  entry = census.entries[pid]
  read_process(census, numbering, pid, entry, is_in_job) catch why {
    if why is :gone { return none }
    unread = Thread { id: pid, switches: entry.status.switches, activity: :hidden }
    Sighting { stat: entry.stat, is_in_job, threads: [unread] }
  }
}

pub fn read_threads(census: Census, numbering: Numbering, pid: Int) -> List<Thread> {
  kernel.list(:threads(pid)).map(id => read_thread(census, numbering, pid, id) catch why {
    if id == pid or why is :hidden { fail why }
    Thread { id, switches: 0, activity: :running }  // It has just run, in order to exit.
  })
}

fn read_process(
  census: Census,
  numbering: Numbering,
  pid: Int,
  entry: Entry,
  is_in_job: Bool,
) -> Sighting {
  // A kernel may be built without this file. A process that has just exited shows no timer either,
  // so the threads have to be read afterwards, to tell the two apart.
  has_timer = (not kernel.read_text(:of(entry.task, :timers)).is_empty()) catch :gone { false }
  var threads = read_threads(census, numbering, pid)
  follow_events(census, pid, edit threads)

  // Reading a command line takes a lock on the process's memory, which one that's wedged in the
  // kernel may be holding.
  is_wedged = threads.any(thread => thread.activity is :uninterruptible)
  command = if is_wedged { "" } else { kernel.read_text(:of(entry.task, :cmdline)) }

  // A kernel may be built without this file too, and the diagnosis can do without it.
  bytes_moved = procfs.parse_io(kernel.read_text(:of(entry.task, :io))) catch _ { none }

  heeds_any_child = entry.status.handlers.notices_children()
    or threads.any(thread => thread.activity is :on_child(:any_child))

  Sighting {
    stat: entry.stat,
    is_in_job,
    threads,
    handlers: entry.status.handlers,
    on_sigterm: response_of(pid, entry.status, threads),
    inner_pids: entry.status.inner_pids,
    command: command.replace("\u{0}", " ").words().list().join(" "),
    bytes_moved,
    has_timer,
    watched_children: census.watched_children(pid),
    may_await_unseen_child: heeds_any_child and census.may_omit_processes(),
    exposed_to_hangup: census.exposed_to_hangup(pid),
  }
}
