// The only way that this program reaches the machine. It reads the files of /proc that are named
// here. It asks what a descriptor leads to, but doesn't open that, which could wake a process
// that's waiting on a pipe. The one exception is an ordinary file that `--tail` reads.
import file_details
import io
import unix { FileInfo, Metadata }

pub type Unseen = gone | hidden

pub type TaskFile = stat | status | syscall | wchan | cmdline | io | timers | mountinfo

// A `task` is the ID of a process or of any thread, since /proc answers to both.
pub type ProcFile = of(task: Int, TaskFile) | fdinfo(task: Int, fd: Int) | locks
pub type ProcFolder = processes | threads(task: Int) | descriptors(task: Int)

// These are the only files that a look opens, so none may be a link to something of the job's.
pub fn ProcFile.path(self) -> Path {
  match self {
    :of(task, which) => "/proc/{task}/{which.name}"
    :fdinfo(task, fd) => "/proc/{task}/fdinfo/{fd}"
    :locks => "/proc/locks"
  }
}

pub type FileKind = pipe | socket | regular | null_device | other

pub data FileId { device: Int, inode: Int, kind: FileKind }

pub port Proc {
  list(folder: ProcFolder) readonly within forever -> ok(List<Int>) | failed(Unseen)
  read(file: ProcFile) readonly within forever -> ok(Text) | failed(Unseen)
  identify(task: Int, fd: Int) -> FileId fails Unseen

  // Returns none for an anonymous pipe or a deleted file.
  path_of(task: Int, fd: Int) -> Text? fails Unseen
}

pub data FileState {
  id: FileId,
  modified: Moment,
  is_terminal: Bool = false,
  has_blocks: Bool = false,  // it takes up space, as no file that the kernel makes up does
}

pub const ending_kib = 64

// The last bytes of a file.
pub data Ending { bytes: List<u8>, is_whole: Bool, modified: Moment, path: Text? }

pub type Unread = changed | denied | failed

// What `--tail` needs besides. The looks never use it.
pub port OutputFiles {
  inspect(task: Int, fd: Int) -> FileState fails Unseen

  // Fails with :changed if the descriptor no longer leads to this file.
  read_ending(task: Int, fd: Int, file: FileId) -> Ending fails Unread

  // Returns the inode of the folder that has this file at this path. It's none if the path leads
  // somewhere else from here, as a container's may.
  folder_of(file: FileId, path: Str) -> Int?
}

// Returns the numbers in a folder, in order.
pub fn list(folder: ProcFolder) -> List<Int> {
  match take Proc.list(folder) {
    :ok(numbers) => numbers
    :failed(why) => fail why
    :timed_out | :canceled | :malformed => fail Unseen.hidden
  }
}

pub fn read_text(file: ProcFile) -> Text {
  match take Proc.read(file) {
    :ok(text) => text
    :failed(why) => fail why
    :timed_out | :canceled | :malformed => fail Unseen.hidden
  }
}

pub data Linux {}

pub Linux is Proc {
  fn list(self, folder: ProcFolder) -> Proc.list {
    (path, owner): (Path, Int?) = match folder {
      :processes => ("/proc", none)
      :threads(task) => ("/proc/{task}/task", task)
      :descriptors(task) => ("/proc/{task}/fdinfo", task)
    }

    names = io.list_names(path) catch e { return :failed(why_unseen(owner, e)) }
    :ok(names.filter_map(name => name.to_int()).sorted())
  }

  fn read(self, file: ProcFile) -> Proc.read {
    owner: Int? = match file {
      :of(task, _) | :fdinfo(task, _) => task
      :locks => none
    }

    bytes = io.read(file.path()) catch e { return :failed(why_unseen(owner, e)) }
    :ok(bytes.utf8_lossy())
  }

  fn identify(self, task: Int, fd: Int) -> FileId { id_of(metadata_at(task, fd)) }

  fn path_of(self, task: Int, fd: Int) -> Text? {
    io.real_path(link(task, fd)) catch e {
      if e.reason is :missing { return none }
      fail why_unseen(task, e)
    }
  }
}

pub Linux is OutputFiles {
  fn inspect(self, task: Int, fd: Int) -> FileState {
    metadata = metadata_at(task, fd)
    FileState {
      id: id_of(metadata),
      modified: metadata.modified.moment(),
      // Consoles, serial lines and pseudo-terminals. /dev/tty stands for any of them.
      is_terminal: metadata.kind is :char_device and metadata.major is 4 | 136..=143,
      has_blocks: metadata.blocks > 0,
    }
  }

  fn read_ending(self, task: Int, fd: Int, file: FileId) -> Ending {
    ending_of(task, fd, file) catch io.Error(e) {
      fail match e.reason {
        :missing | :not_file | :is_folder => Unread.changed
        :denied => Unread.denied
        else => Unread.failed
      }
    }
  }

  fn folder_of(self, file: FileId, path: Str) -> Int? {
    if id_of(try metadata_named(path)) != file { return none }
    metadata_named(path.cut_last('/').0)?.inode
  }
}

// The link leads to the very file that's open, whatever has become of its name.
fn ending_of(task: Int, fd: Int, expected: FileId) -> Ending {
  // It opens nothing by name, and takes no byte from any file but the one that was found there.
  claim never uses files except [
    file_details.open_regular_file,
    file_details.metadata_of,
    io.File.read_exact,
    FileInfo.real_path_of,
  ]

  claim before file_details.open_regular_file(path) { path == link(task, fd) }
  claim file_details.open_regular_file.calls.size <= 1
  claim before io.File.read_exact(_, _, _) {
    last file_details.metadata_of returned found
      and found.device == expected.device
      and found.inode == expected.inode
  }

  // A huge log costs no more than a small one.
  claim io.File.read_exact.calls.size <= 1
  claim before io.File.read_exact(_, at, count) {
    count <= 65_536 and last file_details.metadata_of returned found and at + count == found.size
  }

  file = file_details.open_regular_file(link(task, fd))
  metadata = file_details.metadata_of(file)
  if id_of(metadata) != expected { fail Unread.changed }
  size = min(metadata.size, ending_kib * 1024)
  Ending {
    bytes: file.read_exact(metadata.size - size, size) else fail Unread.changed,
    is_whole: size == metadata.size,
    modified: metadata.modified.moment(),
    path: if FileInfo.real_path_of(file.handle) is :ok(path) { path } else { none },
  }
}

fn metadata_at(task: Int, fd: Int) -> Metadata {
  found = file_details.metadata(link(task, fd), true) catch e { fail why_unseen(task, e) }
  found else fail Unseen.gone
}

fn metadata_named(path: Str) -> Metadata? {
  root: Path = "/"
  inside = if path.is_empty() { root } else { try root.inside(path.trim_prefix("/")) }
  file_details.metadata(inside, false) catch _ { none }
}

fn id_of(metadata: Metadata) -> FileId {
  kind: FileKind = match metadata.kind {
    :pipe => :pipe
    :socket => :socket
    :file => :regular
    :char_device if metadata.major == 1 and metadata.minor == 3 => :null_device
    else => :other
  }

  FileId { device: metadata.device, inode: metadata.inode, kind }
}

// The kernel makes these links, and they lead to wherever the process has a file open.
fn link(task: Int, fd: Int) -> Path {
  path: Path = "/proc/{task}/fd/{fd}"
  path.any_links()
}

// A process that exits in the middle of a read gives ESRCH or EACCES, and not ENOENT.
fn why_unseen(owner: Int?, error: io.Error) -> Unseen {
  task = owner else return :hidden
  if error.reason is :missing { return :gone }
  is_there = io.exists("/proc/{task}") catch _ { return :hidden }
  if is_there { :hidden } else { :gone }
}
