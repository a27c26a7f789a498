// Guesses which pipes a poll or select is watching. Its list is in the job's memory, which stays
// unread, so this goes by what the process has open, and by who else is waiting on those pipes.
//
// `guess` is the rule. It's first applied as a process is read, with nothing known of its pipes.
// `read_and_settle` then reads those at the other ends, whose waits show which pipes are full or
// empty, and applies it again until no more are found to be full.
import ./activity { Direction }
import ./events { Events, PipeEnd }
import ./kernel { FileId }
import ./look { Sighting }
import ./threads { Thread }

const standard_input = 0
const standard_output = 1

// What the waits that are known so far show of the pipes.
pub data Levels { full: Set<FileId> = Set(), empty: Set<FileId> = Set() }

fn Levels.note_wait(edit self, pipe: FileId, direction: Direction) {
  match direction {
    :reading => @empty.add(pipe)
    :writing => @full.add(pipe)
  }
}

// Notes the pipes that a thread's wait proves to be full or empty.
fn Levels.note_thread(edit self, thread: Thread) {
  if thread.activity is :on_pipe(_, direction) and thread.pipe is some(id) {
    @note_wait(id, direction)
  }

  if thread.activity is :on_events(:in_epoll(_), _) and thread.events is some(events) {
    for pipe in events.pipes {
      if pipe.is_unready { @note_wait(pipe.id, pipe.direction) }
    }
  }
}

fn guess(events: Events, levels: Levels) -> List<PipeEnd> {
  // Nobody waits for more in a full pipe, or for room in an empty one.
  claim every pipe in result {
    match pipe.direction {
      :reading => not levels.full.has(pipe.id)
      :writing => not levels.empty.has(pipe.id)
    }
  }

  inputs = events.pipes.filter(pipe => pipe.direction is :reading and pipe.counts())
  open = inputs.filter(pipe => not levels.full.has(pipe.id))
  others = open.filter(pipe => pipe.fd != standard_input)
  if not others.is_empty() { return others }
  if not open.is_empty() { return open }

  // A filter that has stopped taking its input is probably unable to pass it on.
  if inputs.is_empty() or not events.children.is_empty() or not events.sockets.is_empty() {
    return []
  }

  events.pipes.filter(pipe => {
    pipe.fd == standard_output
      and pipe.direction is :writing
      and pipe.counts()
      and not levels.empty.has(pipe.id)
  })
}

pub fn first_guess(events: Events) -> List<PipeEnd> { guess(events, Levels {}) }

// Adds the process to those that are known, with all who have a bearing on its guess. One that has
// exited is known as none.
pub fn read_and_settle(
  pid: Int,
  edit known: Map<Int, Sighting?>,
  edit levels: Levels,
  read_one: fn(Int) -> Sighting?,
) {
  // Whoever is at the other end of a poller's pipes may poll too.
  var pollers = List<Int>(), pending: List<Int> = [pid], followed = Set<(FileId, Direction)>()
  while pending.pop() is some(next) {
    if known.has(next) { continue }
    known[next] = read_one(next)
    process = known[next] else continue
    for thread in process.threads { levels.note_thread(thread) }
    events = process.threads.first_where(is_guessed)?.events else continue
    pollers.push(next)
    for pipe in events.pipes {
      if followed.add((pipe.id, pipe.direction)) { pending.extend(pipe.peers) }
    }
  }

  // One that's waiting for room shows that the next one's input is full.
  loop {
    full = levels.full.size
    for poller in pollers {
      edit process = known[poller] else panic("a poller has been read")
      guess_again(edit process.threads, edit levels)
    }

    if levels.full.size == full { return }
  }
}

fn is_guessed(thread: Thread) -> Bool {
  thread.activity is :on_events(:in_memory, _) and thread.events is not none
}

// A process's threads in poll or select all share one guess.
fn guess_again(edit threads: [Thread], edit levels: Levels) {
  events = threads.first_where(is_guessed)?.events else return
  if not events.pipes.any(pipe => levels.full.has(pipe.id)) { return }
  wanted = guess(events.value, levels)
  if wanted == events.wanted { return }
  for pipe in wanted {
    if pipe.direction is :writing { levels.full.add(pipe.id) }
  }

  revised = Frozen.of(Events { ..events.value, wanted })
  for edit thread in threads {
    if is_guessed(thread) { thread.wait_for(revised) }
  }
}
