// Shows a world of the model as /proc would.
import ./fake_proc {
  FakeFile, FakeProc, dev_null, epoll, epolling, flocking, input, output, polling,
  polling_for_a_while, registration, terminal, joining_thread, lock_file, ofd_locking, pidfd,
  pausing, posix_locking, read_end, reading, sleeping, socket, waiting_by_id, waiting_by_pidfd,
  waiting_for, waiting_for_any_child, write_end, writing,
}
import ./world { Call, Claim, Opened, World, shell }

// The two locked files have the same inode number, on different disks.
fn Claim.line(self) -> Text {
  mode = if @is_exclusive { "WRITE" } else { "READ" }
  file = "fe:0{@file}:99"
  match @kind {
    :flock => "FLOCK  ADVISORY  {mode} {@taker} {file} 0 EOF"
    :posix => "POSIX  ADVISORY  {mode} {@taker} {file} {@bytes.0} {@bytes.1}"
    :open_file => "OFDLCK ADVISORY  {mode} -1 {file} {@bytes.0} {@bytes.1}"
  }
}

fn Claim.opened(self, lock: Text? = none) -> FakeFile {
  FakeFile { ..lock_file(lock), mount: 2 + @file, device: 2 + @file, path: "/disk{@file}/lock" }
}

fn World.pipe_end(self, at: Int, is_for_writing: Bool) -> FakeFile {
  end = if is_for_writing { write_end(at + 1) } else { read_end(at + 1) }
  FakeFile { ..end, path: if @pipes[at].is_named { "/run/fifo{at}" } else { none } }
}

fn World.file_for(self, opened: Opened) -> FakeFile {
  match opened {
    :lock(held) => held.opened(held.line())
    :end(end) => @pipe_end(end.pipe, end.is_for_writing)
    :inbox => socket(1)
    :extra(:socket) => socket(0)
    :extra(:terminal) => terminal
    :extra(:null) => dev_null
  }
}

// Returns the call as /proc shows it, and opens the file that it needs.
fn World.syscall(self, pid: Int, call: Call, edit files: List<FakeFile>) -> Text {
  match call {
    :sleep | :spin => sleeping
    :pause => pausing
    :join => joining_thread
    :wait(none) => waiting_for_any_child
    :wait(some(child)) => match @processes[pid].waits_by {
      :wait4 => waiting_for(child)
      :waitid => waiting_by_id(child)
      :pidfd => {
        files.push(pidfd(child))
        waiting_by_pidfd(files.size - 1)
      }
    }
    :transfer(at) => {
      fd = files.find(@pipe_end(at, @pipes[at].is_full)) else panic("it holds its own end")
      if @pipes[at].is_full { writing(fd) } else { reading(fd) }
    }
    :events(watch) if not watch.is_epoll => if watch.has_time_limit {
      polling_for_a_while
    } else {
      polling
    }
    :events(watch) => {
      var watched = watch.ends.map(end => @pipe_end(end.pipe, end.is_for_writing))
      if watch.registers_extra { watched.push(@file_for(:extra(@processes[pid].extra))) }
      lines = watched.map(file => {
        fd = files.find(file) else panic("it registered its own files")
        registration(fd, file, if file.flags == "01" { output } else { input }, tag: pid)
      })

      files.push(epoll(lines.join("")))
      epolling(files.size - 1, if watch.has_time_limit { "0x186a0" } else { "0xffffffff" })
    }
    :lock(wanted) if wanted.upgradable is not none => {
      own = @held.first_where(held => held.is_upgraded_by(wanted)) else panic("it holds that")
      ofd_locking(files.find(own.opened(own.line())) else panic("it has that open"))
    }
    :lock(wanted) => {
      files.push(wanted.opened())
      match wanted.kind {
        :flock => flocking(files.size - 1, wanted.is_exclusive)
        :posix => posix_locking(files.size - 1)
        :open_file => ofd_locking(files.size - 1)
      }
    }
  }
}

// Deals the files out among the threads, each of which also keeps the one that it's waiting on.
// Something else takes the place of the rest, so that all the threads list the same descriptors.
fn unshare(edit machine: FakeProc, threads: [Int]) {
  for at, id in threads {
    edit task = machine.tasks[id]
    for fd in 0..task.files.size {
      if fd % threads.size == at or "{task.call} ".contains(" {fd.hex(1)} ") { continue }
      task.files[fd] = FakeFile { inode: 500, kind: :regular }
    }
  }
}

pub fn as_proc(world: World) -> FakeProc {
  var machine = FakeProc.new()
  machine.tasks[1].started = 1
  machine.start(shell, "sh", 1, sleeping)
  machine.tasks[shell].started = shell
  for pid, process in world.processes {
    var files = world.descriptors(pid).map(opened => world.file_for(opened))
    calls = process.threads.map(call => world.syscall(pid, call, edit files))
    machine.start(pid, "p", process.parent, calls[0], files)
    edit task = machine.tasks[pid]
    task.started = pid
    task.session = process.leader else if pid < shell { pid } else { shell }
    if world.has_terminals { task.terminal = 0x8800 }
    if process.ignores_sighup { task.ignored = 1 }
    task.switches += process.wakings
    if process.is_hidden { task.unseen = :hidden }
    match process.trigger {
      none => {}
      some(:timer) => task.timers = "ID: 0"
      some(:sigalrm) => task.caught = 0x2000
      some(:sigchld) => task.caught = 0x10000
      some(:sigusr1) => task.caught = 0x200
      some(:sigusr2) => task.caught = 0x800
    }

    for at in 1..calls.size { machine.start_thread(pid + 100 * at, pid, calls[at]) }
    for at, call in process.threads {
      if call is :spin { machine.tasks[pid + 100 * at].state = "R" }
    }

    // Outside the job, the program may take threads to share their descriptors.
    if process.has_unshared_files and world.job().has(pid) {
      unshare(edit machine, List.filled_by(calls.size, at => pid + 100 * at))
    }
  }

  if world.hides_anyone() { machine.tasks[1].unseen = :hidden }
  machine.hides_details = world.secrecy == :details
  if world.secrecy == :existence { machine.tasks.retain((_, task) => task.unseen is none) }
  machine.lock_lines =
    world.held.map(held => held.line()) + world.requests().map(wanted => "-> {wanted.line()}")
  machine
}
