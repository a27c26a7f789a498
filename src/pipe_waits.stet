// Follows a read or a write to those who hold the pipe's other end.
import ./activity { Direction }
import ./census { Census, read_descriptor }
import ./kernel { Proc }
import ./threads { Target, Thread }
import ./wait_graph { need_from }

pub fn follow_pipe(edit thread: Thread, census: Census, fd: Int, direction: Direction) {
  file = Proc.identify(thread.id, fd)
  if file.kind is not :pipe {
    thread.activity = :on_other_file(fd, direction)
    return
  }

  own = read_descriptor(thread.id, fd)
  openings = census.openings_of(thread.id, own)
  other_ends = openings.filter(opening => match direction {
    :reading => opening.descriptor.can_write
    :writing => opening.descriptor.can_read
  })

  thread.target = Target { inode: own.inode, path: Proc.path_of(thread.id, fd) }
  thread.pipe = file
  thread.allow_for_unseen_holders(census, openings)
  thread.wait = :known([need_from(other_ends.map(opening => opening.pid))])
}
