import ./fake_proc { FakeFile, FakeProc, dev_null, lock_file, polling, read_end, socket, terminal }

with Proc = FakeProc.new()

fn source(file: FakeFile, file_system: Str = "btrfs") -> Source {
  var machine = FakeProc.new()
  machine.start(10, "poller", 1, polling, [file])
  machine.file_systems[2] = file_system
  with Proc = machine { read_mounts(10).source_of(10, 0, u64(file.mount)) }
}

test "each kind of descriptor" {
  expect source(read_end(7)) == :pipe(FileId { device: 1, inode: 7, kind: :pipe })
  expect source(socket(0)) == :socket
  expect source(each(dev_null, lock_file())) == :inert
  expect source(terminal) == :other
}

test "a file of the kernel's isn't an ordinary one, and nor is one on an unknown mount" {
  expect source(lock_file(), each("proc", "sysfs", "cgroup2", "mqueue")) == :other
  expect source(FakeFile { ..lock_file(), mount: 50 }) == :other
}

test "a file on a disk is ordinary, even if its mount is out of sight" {
  expect source(FakeFile { ..lock_file(), mount: 50, device: 0xfe00 }) == :inert
}

test "a server is never asked about its files" {
  Proc.file_systems[2] = each("nfs4", "cifs", "fuse.sshfs")
  Proc.start(10, "poller", 1, polling, [lock_file()])
  expect read_mounts(10).source_of(10, 0, 2) == :other
  expect Proc.identify.calls.is_empty()
}

expect parse_mount("32 2 254:0 / /a\\040-\\040b rw - ext4 /dev/vda rw") == (32, "ext4")
expect parse_mount("") is none
