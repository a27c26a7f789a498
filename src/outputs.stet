// Finds the places where a job sends its standard output and standard error.
import ./census { read_descriptor }
import ./kernel { FileId, FileState, OutputFiles, Proc, Unseen }
import ./look { Look, Sighting, in_order }
import ./mounts { is_ordinary, is_served, read_mounts }
import ./procfs { Descriptor }

pub type Kind = file | kernel_file | remote_file | pipe | named_pipe | socket | terminal | other

// A descriptor that a thread of the job writes to.
pub data Outlet {
  pid: Int,
  task: Int,
  descriptor: Descriptor,
  kind: Kind,
  path: Text?,
  state: FileState?,  // none for a remote file, since its server is never asked
}

// Two files may have the same name, and one file may have several.
type Place = local(FileId) | remote(mount: u64, inode: u64)

fn Outlet.place(self) -> Place {
  if @state is some(state) {
    :local(state.id)
  } else {
    :remote(@descriptor.mount, @descriptor.inode)
  }
}

// All who write to one place.
pub type Output = List<Outlet> where not it.is_empty()

pub data Outputs {
  places: List<Output>,
  unseen: List<Int>,  // those who may also write somewhere else
}

pub fn find_outputs(look: Look) -> Outputs {
  var outlets = List<Outlet>(), unseen = List<Int>(), file_systems = Map<u64, Text>()
  for pid in in_order(look, look.job()) {
    (found, is_complete) = outlets_of(pid, look.processes[pid], edit file_systems) catch _ {
      (List<Outlet>(), false)
    }

    outlets.append(found)
    if not is_complete { unseen.push(pid) }
  }

  Outputs { places: outlets.group_by(outlet => outlet.place()).map((_, group) => group), unseen }
}

// Also returns whether all of them could be seen.
fn outlets_of(
  pid: Int,
  process: Sighting,
  edit file_systems: Map<u64, Text>,
) -> (List<Outlet>, Bool) {
  // Only root may ask a thread that has exited, and it has nothing open.
  exited =
    Set.of(process.threads.filter(thread => thread.activity is :exited).map(thread => thread.id))
  tasks = kernel.list(:threads(pid)).filter(task => not exited.has(task))
  var outlets = List<Outlet>(), is_complete = true
  for fd in 1..=2 {
    for task in tasks {
      outlet = read_outlet(pid, task, fd, edit file_systems) catch why {
        if why is :hidden { is_complete = false }
        continue
      }

      if outlet is some(found) { outlets.push(found) }
    }
  }

  // Its ID may have gone to a stranger since the look.
  stat = procfs.parse_stat(kernel.read_text(:of(pid, :stat)))
  if stat?.started != process.stat.started { fail Unseen.gone }
  (outlets, is_complete)
}

fn read_outlet(pid: Int, task: Int, fd: Int, edit file_systems: Map<u64, Text>) -> Outlet? {
  descriptor = read_descriptor(task, fd)
  if not descriptor.can_write { return none }
  path = Proc.path_of(task, fd)

  // After a chroot, a process no longer lists the mounts outside it.
  mount = descriptor.mount
  file_system = file_systems.get_or_insert_by(mount, () => {
    read_mounts(task).file_system(mount) else read_mounts(1).file_system(mount) else ""
  })

  if is_served(file_system) {
    return Outlet { pid, task, descriptor, kind: :remote_file, path, state: none }
  }

  // If the descriptor has just been redirected, these readings are of different files.
  state = OutputFiles.inspect(task, fd)
  if u64.of(state.id.inode) != descriptor.inode { fail Unseen.hidden }

  kind: Kind = match state.id.kind {
    :null_device => return none
    :regular if state.has_blocks or is_ordinary(state.id, file_system) => :file
    :regular => :kernel_file
    :pipe => if path is none { :pipe } else { :named_pipe }
    :socket => :socket
    :other => if state.is_terminal { :terminal } else { :other }
  }

  Outlet { pid, task, descriptor, kind, path, state }
}
