// Every process on the machine, and what it has open. It isn't enough to look at the job, since
// anyone might hold the other end of its pipes.
import ./kernel { Unseen }
import ./locks { LockTable }
import ./procfs { Descriptor, Stat, Status }

const max_listings = 20

// How often a busy process's descriptors are read again, and how many of them. Redirections use the
// lowest numbers, and a server may have a great many more.
const rereadings = 5
const max_reread = 256

pub data Entry {
  stat: Stat,
  status: Status,
  task: Int,  // a live thread, if there is one, through which to see what the threads share
  has_exited: Bool,
}

pub data Opening { pid: Int, descriptor: Descriptor }

// How much of the machine a census saw.
pub data Coverage {
  hidden: Set<Int> = Set(),  // processes whose open files couldn't be read
  receivers: Set<Int> = Set(),  // those that were sent files by a socket, and don't have them yet
  is_list_filtered: Bool = false,  // /proc leaves out other users' processes, by `hidepid`
  is_unsettled: Bool = false,  // new processes kept coming faster than they could be read
}

pub type Census {
  pub readonly entries: Map<Int, Entry> = Map(),
  pub readonly coverage: Coverage = Coverage {},
  pub readonly lock_table: LockTable? = none,
  children: Map<Int, List<Int>> = Map(),
  tracees: Map<Int, List<Int>> = Map(),
  openings: Map<u64, List<Opening>> = Map(),
}

pub fn Census.children_of(self, pid: Int) -> [Int] { @children.get(pid) else [] }

pub fn Census.tracees_of(self, task: Int) -> [Int] { @tracees.get(task) else [] }

// Files on different file systems may have the same number.
pub fn Census.openings_numbered(self, inode: u64) -> [Opening] { @openings.get(inode) else [] }

// Whether there may be a process of which nothing is known, not even its parent.
pub fn Census.may_omit_processes(self) -> Bool {
  @coverage.is_list_filtered
    or @coverage.is_unsettled
    or @coverage.hidden.any(pid => not @entries.has(pid))
}

// Whether anyone at all may have an open file that wasn't seen.
pub fn Census.may_omit_files(self) -> Bool {
  @may_omit_processes() or not @coverage.hidden.is_empty() or not @coverage.receivers.is_empty()
}

// Only the machine's outermost PID namespace has the kernel's threads in it.
pub fn Census.is_in_container(self) -> Bool {
  not @coverage.is_list_filtered and not @entries.any((_, entry) => entry.stat.is_kernel_thread)
}

pub fn take_census() -> Census {
  var census = Census {}, listed = Set<Int>()
  census.coverage.is_unsettled = true

  // A process may pass a pipe to a new child and exit before it's read, so list them again until
  // there's nobody new.
  for _ in 0..max_listings {
    newcomers = kernel.list(:processes).filter(pid => not listed.has(pid))
    if newcomers.is_empty() {
      census.coverage.is_unsettled = false
      break
    }

    listed.extend(newcomers)
    for pid in newcomers {
      census.add(pid) catch why {
        if why is :hidden { census.coverage.hidden.add(pid) }
      }
    }
  }

  census.coverage.is_list_filtered = not census.entries.has(1)
  census.lock_table = some(locks.parse_table(kernel.read_text(:locks))) catch _ { none }
  census
}

fn Census.add(edit self, pid: Int) {
  stat = procfs.parse_stat(kernel.read_text(:of(pid, :stat))) else fail Unseen.hidden
  status = read_status(pid)

  // The main thread may exit and leave the others running.
  live = if status.state is :exited {
    kernel.list(:threads(pid)).first_where(id => id != pid)
  } else {
    pid
  }

  @entries[pid] = Entry { stat, status, task: live else pid, has_exited: live is none }
  @children.get_or_insert(stat.parent, []).push(pid)
  if status.tracer != 0 { @tracees.get_or_insert(status.tracer, []).push(pid) }

  task = live else return
  if stat.is_kernel_thread { return }
  var found = Set<Descriptor>()
  @add_openings(pid, kernel.list(:descriptors(task)), edit found)

  // A file is missed if it moves to a descriptor that has already been read, as a shell's output
  // does at each redirection. Only a process that ran meanwhile can have moved one.
  if stat.threads <= 1 and status.state is not :running and read_status(pid) == status { return }
  for _ in 0..rereadings {
    @add_openings(pid, kernel.list(:descriptors(task)).first_items(max_reread), edit found)
  }
}

fn Census.add_openings(edit self, pid: Int, fds: [Int], edit found: Set<Descriptor>) {
  for fd in fds {
    descriptor = read_descriptor(@entries[pid].task, fd) catch :gone { continue }
    if descriptor.has_unreceived_files { @coverage.receivers.add(pid) }
    if found.add(descriptor) {
      @openings.get_or_insert(descriptor.inode, []).push(Opening { pid, descriptor })
    }
  }
}

pub fn read_status(task: Int) -> Status {
  procfs.parse_status(kernel.read_text(:of(task, :status))) else fail Unseen.hidden
}

pub fn read_descriptor(task: Int, fd: Int) -> Descriptor {
  procfs.parse_fdinfo(fd, kernel.read_text(:fdinfo(task, fd))) else fail Unseen.hidden
}
