import ./fake_proc { FakeFile, FakeProc, dev_null, inotify, log_file, root_folder, sleeping }
import ./kernel { Proc }
import ./look { first_look }
import ./outputs { find_outputs }

const log = log_file(50, "/log")
const accessed = 0x1
const modified = 0x2
const closed_unwritten = 0x10
const opened = 0x20

// The job is process 10. The watcher is its child, unless it has another parent.
fn listener(output: FakeFile, watcher: FakeFile = dev_null, parent: Int = 10) -> Listener? {
  var machine = FakeProc.new()
  machine.start(10, "job", 1, sleeping, [dev_null, output])
  machine.start(11, "watcher", parent, sleeping, [watcher])
  with Proc, OutputFiles = machine {
    look = first_look(:x86_64, 10)
    listener_to(find_outputs(look).places[0], read_watches(look))
  }
}

fn fanotify(mark: Str) -> FakeFile {
  FakeFile { ..inotify(0, 0), details: "fanotify flags:0 event-flags:8000\nfanotify {mark}\n" }
}

test "a lease would notice a reader, and a lock wouldn't" {
  expect listener(FakeFile { ..log, lock: "LEASE  ACTIVE    WRITE 10 fe:00:50 0 EOF" }) == :lease
  expect listener(FakeFile { ..log, lock: "FLOCK  ADVISORY  WRITE 10 fe:00:50 0 EOF" }) is none
}

test "a watch for readers of the file or its folder would notice" {
  watcher = inotify(each(50, root_folder), each(accessed, closed_unwritten, opened, 0xfff))
  expect listener(log, watcher) == :watch
}

test "a watch for changes, on another file or by a stranger is no obstacle" {
  expect listener(log, inotify(each(50, root_folder), modified)) is none
  expect listener(log, inotify(51, opened)) is none
  expect listener(log, inotify(50, opened), parent: 1) is none
}

test "any watch for readers counts if the file's folder can't be found" {
  lost = each(log_file(50, none), log_file(50, "/container/log"))
  expect listener(lost, inotify(51, opened)) == :watch
  expect listener(lost, inotify(51, modified)) is none
}

test "fanotify may watch a file or a whole mount" {
  expect listener(log, fanotify("ino:32 sdev:2 mflags:0 mask:10000 ignored_mask:0")) == :watch
  expect listener(log, fanotify("ino:33 sdev:2 mflags:0 mask:10000 ignored_mask:0")) is none
  expect listener(log, fanotify("mnt_id:2 mflags:0 mask:1 ignored_mask:0")) == :watch
  expect listener(log, fanotify("mnt_id:2 mflags:0 mask:2 ignored_mask:1")) is none
}
