// Whose exit would end a wait for a child.
import ./activity { Child }
import ./census { Census, read_descriptor }
import ./wait_graph { Need }

pub fn child_need(census: Census, pid: Int, thread: Int, wanted: Child) -> Need {
  // A tracer's wait also ends when anything that it traces stops.
  children = Set.of(census.children_of(pid) + census.tracees_of(thread)).keys().sorted()
  helpers = match wanted {
    :any_child => children
    :with_id(id) => children.filter(child => id_known_to(census, pid, child) == id)
    :with_pidfd(fd) => {
      process = read_descriptor(thread, fd).process
      children.filter(child => process == child)
    }
  }

  Need { helpers, kind: :children }
}

// A process in a container knows its children by their IDs there.
fn id_known_to(census: Census, parent: Int, child: Int) -> Int? {
  depth = census.entries[parent].status.inner_pids.size
  if depth == 0 { child } else { census.entries[child].status.inner_pids.get(depth - 1) }
}
