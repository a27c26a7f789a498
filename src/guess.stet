// Guesses which pipes a poll or select is watching. Its list is in the job's memory, which stays
// unread, so this goes by what the process has open, and by who else is waiting on those pipes.
import ./activity { Direction }
import ./events { Events, PipeEnd }
import ./kernel { FileId }

const standard_input = 0
const standard_output = 1

// What the waits that are known so far show of the pipes.
pub data Levels { full: Set<FileId> = Set(), empty: Set<FileId> = Set() }

pub fn Levels.note_wait(edit self, pipe: FileId, direction: Direction) {
  match direction {
    :reading => @empty.add(pipe)
    :writing => @full.add(pipe)
  }
}

pub fn guess(events: Events, levels: Levels) -> List<PipeEnd> {
  // Nobody waits for more in a full pipe, or for room in an empty one.
  claim every pipe in result {
    match pipe.direction {
      :reading => not levels.full.has(pipe.id)
      :writing => not levels.empty.has(pipe.id)
    }
  }

  inputs = events.pipes.filter(pipe => pipe.direction is :reading and pipe.counts())
  open = inputs.filter(pipe => not levels.full.has(pipe.id))
  others = open.filter(pipe => pipe.fd != standard_input)
  if not others.is_empty() { return others }
  if not open.is_empty() { return open }

  // A filter that has stopped taking its input is probably unable to pass it on.
  if inputs.is_empty() or not events.children.is_empty() or not events.sockets.is_empty() {
    return []
  }

  events.pipes.filter(pipe => {
    pipe.fd == standard_output
      and pipe.direction is :writing
      and pipe.counts()
      and not levels.empty.has(pipe.id)
  })
}
