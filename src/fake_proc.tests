// A machine for tests, which answers in the text that Linux would.
import ./kernel {
  Ending, Unread, FileId, FileKind, FileState, OutputFiles, Proc, ProcFile, ProcFolder, TaskFile,
  Unseen,
}

pub const sleeping = "230"
pub const waiting_for_any_child = "61 0xffffffff"
pub const polling = "7 0x5500 0x1 0xffffffff"
pub const polling_for_a_while = "7 0x5500 0x1 0x186a0"
pub const pausing = "34"
pub const joining_thread = "202 0x5500 0x189"

pub fn epolling(fd: Int, limit: Str = "0xffffffff") -> Text { "232 {fd.hex(1)} 0x5500 0x1 {limit}" }
pub fn reading(fd: Int) -> Text { "0 {fd.hex(1)}" }
pub fn writing(fd: Int) -> Text { "1 {fd.hex(1)}" }
pub fn waiting_for(pid: Int) -> Text { "61 {pid.hex(1)}" }
pub fn waiting_by_id(pid: Int) -> Text { "247 0x1 {pid.hex(1)}" }
pub fn waiting_by_pidfd(fd: Int) -> Text { "247 0x3 {fd.hex(1)}" }
pub fn posix_locking(fd: Int) -> Text { "72 {fd.hex(1)} 0x7" }
pub fn ofd_locking(fd: Int) -> Text { "72 {fd.hex(1)} 0x26" }

pub fn flocking(fd: Int, is_exclusive: Bool = true) -> Text {
  "73 {fd.hex(1)} {if is_exclusive { "0x2" } else { "0x1" }}"
}

pub data FakeFile {
  inode: Int,
  flags: Text = "02",
  mount: Int = 1,
  device: Int = 1,
  kind: FileKind = :pipe,
  path: Text? = none,
  lock: Text? = none,
  details: Text = "",  // what fdinfo adds for this kind of file
  contents: List<u8> = [],
  unread: Unread? = none,  // why its contents can't be read
  modified: Moment = Moment.epoch(),
}

pub fn read_end(inode: Int) -> FakeFile { FakeFile { inode, flags: "00" } }
pub fn write_end(inode: Int) -> FakeFile { FakeFile { inode, flags: "01" } }

// A Unix socket, with this many files in it that haven't been received yet.
pub fn socket(files: Int) -> FakeFile {
  FakeFile { inode: 600, mount: 9, device: 9, kind: :socket, details: "scm_fds: {files}\n" }
}

pub fn pidfd(pid: Int) -> FakeFile {
  FakeFile { inode: 700, mount: 8, device: 8, kind: :other, details: "Pid:\t{pid}\n" }
}

// Events that an epoll may be asked for. The kernel adds those for errors and a closed end.
pub const input = 0x19
pub const output = 0x1c
pub const edge_triggered = 0x80000000

pub fn registration(fd: Int, file: FakeFile, events: Int = input, tag: Int = 0) -> Text {
  "tfd: {fd} events: {events.hex(1)} data: {tag}  pos:0 ino:{file.inode.hex(1)} sdev:{file.device.hex(1)}\n"
}

pub fn epoll(registrations: Str) -> FakeFile {
  FakeFile { inode: 701, mount: 8, device: 8, kind: :other, details: registrations }
}

pub fn inotify(inode: Int, mask: Int) -> FakeFile {
  details = "inotify wd:1 ino:{inode.hex(1)} sdev:2 mask:{mask.hex(1)} ignored_mask:0\n"
  FakeFile { inode: 702, flags: "00", mount: 8, device: 8, kind: :other, details }
}

pub const root_folder = 40  // the inode of the only folder that can be found

pub const dev_null = FakeFile { inode: 800, mount: 7, device: 7, kind: :null_device }
pub const terminal = FakeFile { inode: 801, mount: 7, device: 7, kind: :other }

// The file /run/lock, through which this lock is held.
pub fn lock_file(lock: Text? = none) -> FakeFile {
  FakeFile { inode: 99, mount: 2, device: 2, kind: :regular, path: "/run/lock", lock }
}

// An ordinary file that's open for writing.
pub fn log_file(inode: Int, path: Text?, contents: [u8] = []) -> FakeFile {
  FakeFile { inode, flags: "01", mount: 2, device: 2, kind: :regular, path, contents }
}

pub fn lock_line(kind: Str, mode: Str, pid: Int, bytes: Str = "0 EOF") -> Text {
  "{kind}  ADVISORY  {mode} {pid} fe:00:99 {bytes}"
}

pub data FakeTask {
  name: Text,
  pid: Int,
  parent: Int,
  session: Int,
  call: Text,
  files: List<FakeFile>,  // by descriptor
  terminal: Int = 0,      // its session's
  state: Text = "S",
  started: Int = 100,
  switches: Int = 1,
  bytes_moved: Int = 0,
  caught: u64 = 0,
  ignored: u64 = 0,
  blocked: u64 = 0,
  tracer: Int = 0,
  inner_pids: Text = "",
  timers: Text = "",
  is_kernel_thread: Bool = false,
  unseen: Unseen? = none,  // why nothing but its stat and status can be read
}

pub data FakeProc {
  tasks: Map<Int, FakeTask> = Map(),
  lock_lines: List<Text> = [],
  file_systems: List<Text> = List.filled(4, "btrfs"),  // by mount
  hides_details: Bool = false,  // even a hidden process's stat and status, as with hidepid=1
}

pub fn FakeProc.new() -> FakeProc {
  var machine = FakeProc {}
  machine.start(1, "init", 0, polling)
  machine.start(2, "kthreadd", 0, sleeping)
  machine.tasks[2].is_kernel_thread = true
  machine.tasks[2].unseen = :hidden
  machine
}

pub fn FakeProc.start(
  edit self,
  pid: Int,
  name: Str,
  parent: Int,
  call: Str,
  files: [FakeFile] = [],
) {
  @tasks[pid] = FakeTask { name, pid, parent, session: pid, call, files }
}

pub fn FakeProc.start_hidden(edit self, pid: Int, parent: Int) {
  @start(pid, "sudo", parent, sleeping)
  @tasks[pid].unseen = :hidden
}

pub fn FakeProc.start_thread(edit self, id: Int, pid: Int, call: Str) {
  @tasks[id] = FakeTask { ..@tasks[pid], call }
}

// Gives the process a new epoll that watches these descriptors, and has it wait on that.
pub fn FakeProc.wait_in_epoll(edit self, id: Int, fds: [Int], events: Int = input) {
  edit task = @tasks[id]
  task.call = epolling(task.files.size)
  task.files.push(epoll(fds.map(fd => registration(fd, task.files[fd], events)).join("")))
}

// A script holds the lock, and polls the output and errors of a child that wants it. Those are
// pipes 7 and 8, at its descriptors 4 and 5.
pub fn FakeProc.start_capture(edit self) {
  held = lock_file(lock_line("FLOCK", "WRITE", 10))
  @start(10, "script", 1, polling, [dev_null, dev_null, dev_null, held, read_end(7), read_end(8)])
  @start(11, "flock", 10, flocking(3), [dev_null, write_end(7), write_end(8), lock_file()])
}

// The spec's deadlock, through pipe 7.
pub fn FakeProc.start_export(edit self) {
  @start(10, "export", 1, waiting_for(11), [read_end(7)])
  @start(11, "gzip", 10, writing(0), [write_end(7)])
}

fn FakeProc.visible(self, id: Int) -> read FakeTask {
  task = @tasks.get(id) else fail Unseen.gone
  if task.unseen is some(why) { fail why }
  task
}

fn FakeProc.threads_of(self, pid: Int) -> List<Int> {
  @tasks.filter_map((id, task) => if task.pid == pid { id } else { none })
}

fn FakeProc.opened(self, id: Int, fd: Int) -> FakeFile {
  @visible(id).files.get(fd) else fail Unseen.gone
}

fn FakeProc.file(self, task: Int, file: TaskFile) -> Text {
  found = @tasks.get(task) else fail Unseen.gone
  if @hides_details and found.unseen == :hidden { fail Unseen.hidden }
  flags = if found.is_kernel_thread { 0x200000 } else { 0 }
  match file {
    :stat => "{task} ({found.name}) S {found.parent} 0 {found.session} {found.terminal} 0 {flags}{" 0".repeat(10)} {@threads_of(found.pid).size} 0 {found.started}"
    :status => """
      State:\t{found.state}
      TracerPid:\t{found.tracer}
      NStgid:\t{found.pid}\t{found.inner_pids}
      SigBlk:\t{found.blocked.hex(16)}
      SigIgn:\t{found.ignored.hex(16)}
      SigCgt:\t{found.caught.hex(16)}
      voluntary_ctxt_switches:\t{found.switches}
      nonvoluntary_ctxt_switches:\t0
      """
    :syscall => "{@visible(task).call} 0 0 0 0 0 0"
    :wchan => "0"
    :cmdline => "{found.name}\u{0}"
    :io => "rchar: {@visible(task).bytes_moved}\nwchar: 0"
    :timers => @visible(task).timers
    :mountinfo => List
      .filled_by(@file_systems.size, mount => {
        "{mount} 0 0:{mount} / /mnt rw shared:1 - {@file_systems[mount]} none rw"
      })
      .join("\n")
  }
}

fn FakeProc.fdinfo(self, task: Int, fd: Int) -> Text {
  file = @opened(task, fd)
  lock = file.lock.map(line => "lock:\t1: {line}") else ""
  "flags:\t{file.flags}\nmnt_id:\t{file.mount}\nino:\t{file.inode}\n{file.details}{lock}"
}

pub FakeProc is Proc {
  fn list(self, folder: ProcFolder) -> Proc.list {
    match folder {
      :processes => :ok(@tasks.filter((id, task) => id == task.pid).keys().sorted())
      :threads(pid) => :ok(@threads_of(pid))
      :descriptors(task) => {
        count = @visible(task).files.size catch why { return :failed(why) }
        :ok(List.filled_by(count, fd => fd))
      }
    }
  }

  fn read(self, file: ProcFile) -> Proc.read {
    :ok(match file {
      :of(task, which) => @file(task, which) catch why { return :failed(why) }
      :fdinfo(task, fd) => @fdinfo(task, fd) catch why { return :failed(why) }
      :locks => @lock_lines.map(line => "1: {line}").join("\n")
    })
  }

  fn identify(self, task: Int, fd: Int) -> FileId {
    file = @opened(task, fd)
    FileId { device: file.device, inode: file.inode, kind: file.kind }
  }

  fn path_of(self, task: Int, fd: Int) -> Text? { @opened(task, fd).path }
}

pub FakeProc is OutputFiles {
  fn inspect(self, task: Int, fd: Int) -> FileState {
    file = @opened(task, fd)
    FileState {
      id: @identify(task, fd),
      modified: file.modified,
      is_terminal: file.inode == terminal.inode,
      has_blocks: not file.contents.is_empty(),
    }
  }

  fn read_ending(self, task: Int, fd: Int, expected: FileId) -> Ending {
    file = @opened(task, fd) catch _ { fail Unread.changed }
    if file.inode != expected.inode { fail Unread.changed }
    if file.unread is some(why) { fail why }
    bytes = file.contents.last_items(65536)
    Ending { bytes, is_whole: bytes == file.contents, modified: file.modified, path: file.path }
  }

  fn folder_of(self, _file: FileId, path: Str) -> Int? {
    if path.count("/") == 1 { root_folder } else { none }
  }
}
