// Every process on the machine, and what it has open. It isn't enough to look at the job, since
// anyone might hold the other end of its pipes.
import graph
import ./kernel { Proc, Unseen }
import ./locks { LockTable }
import ./procfs { Descriptor, Stat, Status }

const max_listings = 20

// How often a busy process's descriptors are read again, and how many of them. Redirections use the
// lowest numbers, and a server may have a great many more.
const rereadings = 5
const max_reread = 256
const min_reread = 16  // for each of a process's other threads, which share one more such allowance

pub data Entry {
  stat: Stat,
  status: Status,
  task: Int,  // a live thread, if there is one, through which to see what the threads share
  has_exited: Bool,
}

// The task is one of the process's threads that has this descriptor.
pub data Opening { pid: Int, task: Int, descriptor: Descriptor }

// How much of the machine a census saw.
pub data Coverage {
  hidden: Set<Int> = Set(),  // processes whose open files couldn't be read
  receivers: Set<Int> = Set(),  // those that were sent files by a socket, and don't have them yet
  is_list_filtered: Bool = false,  // /proc leaves out other users' processes, by `hidepid`
  is_unsettled: Bool = false,  // new processes kept coming faster than they could be read
}

pub type Census {
  pub readonly entries: Map<Int, Entry> = Map(),
  pub readonly coverage: Coverage = Coverage {},
  pub readonly lock_table: LockTable? = none,
  pub readonly watchers: List<Opening> = [],  // each inotify and fanotify
  children: Map<Int, List<Int>> = Map(),
  tracees: Map<Int, List<Int>> = Map(),
  openings: Map<u64, List<Opening>> = Map(),
  descriptors: Map<Int, Map<Descriptor, Int>> = Map(),  // each process's, with a task that has it
  epolls: Map<(Int, Int), u64> = Map(),  // the inode of each, by its process and descriptor
}

pub fn Census.children_of(self, pid: Int) -> [Int] { @children.get(pid) else [] }

pub fn Census.with_descendants(self, roots: [Int]) -> Set<Int> {
  graph.reachable(roots.filter(pid => @entries.has(pid)), pid => @children_of(pid))
}

pub fn Census.tracees_of(self, task: Int) -> [Int] { @tracees.get(task) else [] }

// Files on different file systems may have the same number.
pub fn Census.openings_numbered(self, inode: u64) -> [Opening] { @openings.get(inode) else [] }

// Returns every descriptor on the machine that leads to the same file as this one. It only asks the
// file system where the numbers leave a doubt, since a dead network mount would never answer.
pub fn Census.openings_of(self, task: Int, own: Descriptor) -> List<Opening> {
  @openings_numbered(own.inode).filter(opening => {
    if opening.descriptor.mount == own.mount { return true }
    file = Proc.identify(opening.task, opening.descriptor.fd) catch :gone { return false }

    file == Proc.identify(task, own.fd)
  })
}

pub fn Census.openings_by(self, pid: Int) -> List<Opening> {
  known = @descriptors.get(pid) else return []
  known.map((descriptor, task) => Opening { pid, task, descriptor })
}

// The children whose exit would run a signal handler in this process.
pub fn Census.watched_children(self, pid: Int) -> List<Int> {
  if not @entries[pid].status.handlers.notices_children() { return [] }
  @children_of(pid).filter(child => not @entries[child].has_exited)
}

// Those whom this process's exit may end by SIGHUP, since it leads their terminal's session. Only
// the foreground's are sure to get that, but a shell passes it on to the rest.
pub fn Census.exposed_to_hangup(self, leader: Int) -> List<Int> {
  stat = @entries[leader].stat
  if stat.session != leader or not stat.has_terminal { return [] }
  @entries.filter_map((pid, entry) => {
    is_spared = pid == leader or entry.has_exited or entry.status.ignores_sighup
    if entry.stat.session == leader and not is_spared { pid } else { none }
  })
}

// Whether there may be a process of which nothing is known, not even its parent.
pub fn Census.may_omit_processes(self) -> Bool {
  @coverage.is_list_filtered
    or @coverage.is_unsettled
    or @coverage.hidden.any(pid => not @entries.has(pid))
}

// Whether anyone at all may have an open file that wasn't seen.
pub fn Census.may_omit_files(self) -> Bool {
  @may_omit_processes() or not @coverage.hidden.is_empty() or not @coverage.receivers.is_empty()
}

// Only the machine's outermost PID namespace has the kernel's threads in it.
pub fn Census.is_in_container(self) -> Bool {
  not @coverage.is_list_filtered and not @entries.any((_, entry) => entry.stat.is_kernel_thread)
}

// A thread may have descriptors of its own. Those are only read in the job and its descendants.
pub fn take_census(job: [Int] = []) -> Census {
  var census = Census {}, listed = Set<Int>(), searched = Set<Int>()
  census.coverage.is_unsettled = true

  // A process may pass a pipe to a new child and exit before it's read, so list them again until
  // there's nobody new.
  for _ in 0..max_listings {
    newcomers = kernel.list(:processes).filter(pid => not listed.has(pid))
    if newcomers.is_empty() {
      census.coverage.is_unsettled = false
      break
    }

    listed.extend(newcomers)
    for pid in newcomers {
      census.add(pid) catch why {
        if why is :hidden { census.coverage.hidden.add(pid) }
      }
    }

    for pid in census.with_descendants(job) {
      if not searched.add(pid) { continue }
      census.add_other_threads(pid) catch why {
        if why is :hidden { census.coverage.hidden.add(pid) }
      }
    }
  }

  census.coverage.is_list_filtered = not census.entries.has(1)
  census.lock_table = some(locks.parse_table(kernel.read_text(:locks))) catch _ { none }
  census
}

fn Census.add(edit self, pid: Int) {
  stat = procfs.parse_stat(kernel.read_text(:of(pid, :stat))) else fail Unseen.hidden
  status = read_status(pid)

  // The main thread may exit and leave the others running.
  live = if status.state is :exited {
    kernel.list(:threads(pid)).first_where(id => id != pid)
  } else {
    pid
  }

  @entries[pid] = Entry { stat, status, task: live else pid, has_exited: live is none }
  @children.get_or_insert(stat.parent, []).push(pid)
  if status.tracer != 0 { @tracees.get_or_insert(status.tracer, []).push(pid) }

  task = live else return
  if stat.is_kernel_thread { return }
  @add_openings(pid, task, kernel.list(:descriptors(task)))

  // A file is missed if it moves to a descriptor that has already been read, as a shell's output
  // does at each redirection. Only a process that ran meanwhile can have moved one.
  if stat.threads > 1 or may_have_run(task, status) { @reread(pid, task, max_reread) }
}

// /proc doesn't show which threads share their descriptors, so each one's have to be read.
fn Census.add_other_threads(edit self, pid: Int) {
  if @entries[pid].stat.threads <= 1 { return }
  others = kernel.list(:threads(pid)).filter(id => id != pid and id != @entries[pid].task)
  for task in others {
    @add_thread(pid, task, max(max_reread / others.size, min_reread)) catch :gone { continue }
  }
}

fn Census.add_thread(edit self, pid: Int, task: Int, reread_limit: Size) {
  status = read_status(task)
  fds = kernel.list(:descriptors(task))
  @add_openings(pid, task, fds)
  if not may_have_run(task, status) { return }
  if fds.size <= max_reread {
    @reread(pid, task, reread_limit)
  } else {
    // Listing so many again would cost far more than trying the lowest numbers.
    for _ in 0..rereadings {
      @add_openings(pid, task, List.filled_by(reread_limit, fd => fd))
    }
  }
}

fn may_have_run(task: Int, since: Status) -> Bool {
  since.state is :running or read_status(task) != since
}

fn Census.reread(edit self, pid: Int, task: Int, limit: Size) {
  for _ in 0..rereadings {
    @add_openings(pid, task, kernel.list(:descriptors(task)).first_items(limit))
  }
}

fn Census.add_openings(edit self, pid: Int, task: Int, fds: [Int]) {
  for fd in fds {
    if @is_known_epoll(pid, task, fd) { continue }
    descriptor = read_descriptor(task, fd) catch :gone { continue }
    if not descriptor.registrations.is_empty() { @epolls[(pid, fd)] = descriptor.inode }
    if descriptor.has_unreceived_files { @coverage.receivers.add(pid) }
    edit known = @descriptors.get_or_insert(pid, Map())
    if known.has(descriptor) { continue }
    known[descriptor] = task
    if descriptor.has_watches { @watchers.push(Opening { pid, task, descriptor }) }
    @openings.get_or_insert(descriptor.inode, []).push(Opening { pid, task, descriptor })
  }
}

// An epoll's fdinfo has a line for all that it watches, which is too much to read for each thread.
fn Census.is_known_epoll(self, pid: Int, task: Int, fd: Int) -> Bool {
  inode = @epolls.get((pid, fd)) else return false
  file = Proc.identify(task, fd) catch _ { return false }
  file.kind is :other and u64.of(file.inode) == inode
}

pub fn read_status(task: Int) -> Status {
  procfs.parse_status(kernel.read_text(:of(task, :status))) else fail Unseen.hidden
}

pub fn read_descriptor(task: Int, fd: Int) -> Descriptor {
  procfs.parse_fdinfo(fd, kernel.read_text(:fdinfo(task, fd))) else fail Unseen.hidden
}
