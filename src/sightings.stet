// Reads the processes for one look. Each is read just once, so that a guess at what a poll is
// watching rests on the very waits that the report shows.
import ./activity { Direction, Numbering }
import ./census { Census }
import ./guess { Levels }
import ./kernel { FileId }
import ./look { Sighting, read_process }
import ./threads { Thread, revise_guess }

pub type Sightings {
  pub readonly census: read Census,
  numbering: Numbering,
  job: Set<Int>,
  known: Map<Int, Sighting?> = Map(),
  levels: Levels = Levels {},
}

pub fn Sightings.new(census: Census, numbering: Numbering, job: Set<Int>) -> Sightings {
  Sightings { census, numbering, job }
}

// Returns none if the process has exited since the census.
pub fn Sightings.of(edit self, pid: Int) -> Sighting? {
  // Whoever is at the other end of a poller's pipes has a bearing on the guess, and may poll too.
  var pollers = List<Int>(), pending: List<Int> = [pid], followed = Set<(FileId, Direction)>()
  while pending.pop() is some(next) {
    if @known.has(next) { continue }
    @known[next] = @read_one(next)
    process = @known[next] else continue
    for thread in process.threads { thread.note_levels(edit @levels) }
    events = process.threads.first_where(thread => thread.is_guessed())?.events else continue
    pollers.push(next)
    for pipe in events.pipes {
      if followed.add((pipe.id, pipe.direction)) { pending.extend(pipe.peers) }
    }
  }

  // One that's waiting for room shows that the next one's input is full.
  loop {
    full = @levels.full.size
    for poller in pollers {
      edit process = @known[poller] else panic("a poller has been read")
      revise_guess(edit process.threads, edit @levels)
    }

    if @levels.full.size == full { return @known[pid] }
  }
}

fn Sightings.read_one(self, pid: Int) -> Sighting? {
  entry = @census.entries[pid]
  read_process(@census, @numbering, pid, entry, @job.has(pid)) catch why {
    if why is :gone { return none }
    unread = Thread { id: pid, switches: entry.status.switches, activity: :hidden }
    Sighting { stat: entry.stat, is_in_job: @job.has(pid), threads: [unread] }
  }
}
