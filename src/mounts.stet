// Tells what a descriptor leads to, as far as that matters to a wait for events.
import ./kernel { FileId, Proc }

pub type Source =
  | pipe(FileId)
  | socket
  // an ordinary file on disk or /dev/null, which is always ready and so is never waited for
  | inert
  | other

// These keep ordinary files, though `stat` gives them no disk of their own. Those in /proc, /sys
// and the like look just as ordinary, but can wake a poll.
const diskless = [
  "tmpfs", "ramfs", "rootfs", "overlay", "btrfs", "bcachefs", "zfs", "9p", "virtiofs",
]

// Names that begin so stand for a server, which would never answer if it had died.
const served = ["nfs", "cifs", "smb", "ceph", "afs", "lustre", "fuse"]

// The kind of file system on each mount that a process can see.
pub type Mounts { file_systems: Map<u64, Text> }

pub fn read_mounts(task: Int) -> Mounts {
  text = kernel.read_text(:of(task, :mountinfo)) catch _ { "" }  // Then fewer files are inert.
  Mounts { file_systems: Map.of_pairs(text.split('\n').filter_map(line => parse_mount(line))) }
}

// Reads a line such as "32 2 254:0 / / rw shared:1 - ext4 /dev/vda rw".
fn parse_mount(line: Str) -> (u64, Text)? {
  (head, tail) = line.cut_text(" - ")
  (try head.cut(' ').0.to_u64(), "{(try tail).cut(' ').0}")
}

pub fn Mounts.file_system(self, mount: u64) -> Text? { try @file_systems.get(mount) }

pub fn is_served(file_system: Str) -> Bool { served.any(prefix => file_system.starts_with(prefix)) }

pub fn is_ordinary(file: FileId, file_system: Str) -> Bool {
  has_disk = (file.device & 0xfff00) != 0  // the bits of its major number
  file.kind is :regular and (has_disk or diskless.has(file_system))
}

pub fn Mounts.source_of(self, task: Int, fd: Int, mount: u64) -> Source {
  file_system = @file_systems.get(mount) else ""
  if is_served(file_system) { return :other }

  file = Proc.identify(task, fd)
  match file.kind {
    :pipe => :pipe(file)
    :socket => :socket
    :null_device => :inert
    :regular if is_ordinary(file, file_system) => :inert
    :regular | :other => :other
  }
}
