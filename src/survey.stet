// Finds what a process's event waits could be watching, and who is at the other ends of the pipes.
import ./activity { Direction, Watchlist }
import ./census { Census, Opening, read_descriptor }
import ./events { Events, PipeEnd }
import ./guess { first_guess }
import ./inheritance { may_have_hidden_holder, may_have_holder_afar, possible_receivers }
import ./kernel { FileId, Proc, Unseen }
import ./mounts { Mounts, Source, read_mounts }
import ./procfs { Descriptor, Registration }

const standard_error = 2

// What a descriptor leads to, and for a pipe, who holds each end.
data Finding {
  source: Source,
  readers: List<Int> = [],
  writers: List<Int> = [],
  is_named: Bool = false,
}

// One process's event waits. Its threads mostly watch the same things, which are looked up once.
pub type Survey {
  pid: Int,
  mounts: Mounts,
  findings: Map<Opening, Finding> = Map(),
  known: Map<(Watchlist, Descriptor?), Frozen<Events>> = Map(),
}

pub fn Survey.new(census: Census, pid: Int) -> Survey {
  Survey { pid, mounts: read_mounts(census.entries[pid].task) }
}

pub fn Survey.events(edit self, census: Census, thread: Int, list: Watchlist) -> Frozen<Events> {
  if census.coverage.hidden.has(@pid) { fail Unseen.hidden }
  epoll = if list is :in_epoll(fd) { read_descriptor(thread, fd) } else { none }
  if @known.get((list, epoll)) is some(events) { return events }

  var events = Events { children: census.watched_children(@pid) }
  if epoll is some(descriptor) { @add_registered(census, descriptor, edit events) }
  if list is :in_memory {
    @add_all_open(census, edit events)
    events.wanted = first_guess(events)
  }

  if not events.pipes.is_empty() {
    holders = Set.of(events.pipes.flat_map(pipe => pipe.holders)).keys()
    events.receivers = possible_receivers(census, holders)
    events.may_have_hidden_peer = may_have_hidden_holder(census, holders)
      or events.pipes.any(pipe => pipe.may_lead_out_of_sight)
  }

  frozen = Frozen.of(events)
  @known[(list, epoll)] = frozen
  frozen
}

fn Survey.add_all_open(edit self, census: Census, edit events: Events) {
  for opening in census.openings_by(@pid) {
    descriptor = opening.descriptor
    found = @find(census, opening)
    match found.source {
      :pipe(id) => {
        if descriptor.can_read {
          events.pipes.push(@end_of(census, found, id, descriptor.fd, :reading))
        }

        if descriptor.can_write {
          events.pipes.push(@end_of(census, found, id, descriptor.fd, :writing))
        }
      }
      :socket if descriptor.fd > standard_error => events.sockets.push(descriptor.fd)
      :socket | :other => events.others.push(descriptor.fd)
      :inert => {}
    }
  }
}

fn Survey.add_registered(edit self, census: Census, epoll: Descriptor, edit events: Events) {
  registrations = procfs.parse_registrations(epoll.registrations) else fail Unseen.hidden
  for registration in registrations {
    opening = registered_file(census, @pid, registration) else {
      events.others.push(registration.fd)
      continue
    }

    fd = if opening.pid == @pid { opening.descriptor.fd } else { registration.fd }
    found = @find(census, opening)
    match found.source {
      :pipe(id) => for direction in directions(opening.descriptor, registration) {
        var pipe = @end_of(census, found, id, fd, direction)
        pipe.is_borrowed = opening.pid != @pid
        pipe.is_unready = asks_for(registration, direction) and not registration.is_edge_triggered

        // If the other end had closed, a level-triggered wait would have returned.
        if pipe.is_unmatched() and not registration.is_edge_triggered {
          pipe.may_lead_out_of_sight = true
        }

        events.pipes.push(pipe)
      }
      :socket => events.sockets.push(fd)
      :inert | :other => events.others.push(fd)  // An epoll refuses a file that's always ready.
    }
  }

  events.wanted = events.pipes.filter(pipe => pipe.counts())

  // Every epoll has the same inode, so only what's registered can tell them apart.
  if registrations.is_empty() { return }
  events.sharers = owners(census.openings_numbered(epoll.inode).filter(other => {
    other.pid != @pid and other.descriptor.registrations == epoll.registrations
  }))
}

// If its descriptor has been closed, the file lives on in a copy, which may be another process's.
fn registered_file(census: Census, pid: Int, registration: Registration) -> Opening? {
  openings = census.openings_numbered(registration.inode)
  if openings.first_where(held => held.pid == pid and held.descriptor.fd == registration.fd)
      is some(opening) {
    return opening
  }

  openings.sorted_by(held => held.pid != pid).first_where(held => {
    fits = (registration.for_reading and held.descriptor.can_read)
      or (registration.for_writing and held.descriptor.can_write)
    if not fits { return false }
    file = Proc.identify(held.task, held.descriptor.fd) catch _ { return false }
    u64.of(file.device) == registration.device
  })
}

fn asks_for(registration: Registration, direction: Direction) -> Bool {
  if direction is :reading { registration.for_reading } else { registration.for_writing }
}

// Whatever was asked for, an epoll reports that the other end has closed.
fn directions(descriptor: Descriptor, registration: Registration) -> List<Direction> {
  Direction.all.filter(direction => match direction {
    :reading => descriptor.can_read and (registration.for_reading or not descriptor.can_write)
    :writing => descriptor.can_write and (registration.for_writing or not descriptor.can_read)
  })
}

fn Survey.find(edit self, census: Census, opening: Opening) -> Finding {
  if @findings.get(opening) is some(found) { return found }

  // Of one that has been closed since the census, nothing is known.
  found = examine(census, @mounts, opening) catch :gone { Finding { source: :other } }
  @findings[opening] = found
  found
}

fn examine(census: Census, mounts: Mounts, opening: Opening) -> Finding {
  source = mounts.source_of(opening.task, opening.descriptor.fd, opening.descriptor.mount)
  if source is not :pipe(_) { return Finding { source } }
  ends = census.openings_of(opening.task, opening.descriptor)
  Finding {
    source,
    readers: owners(ends.filter(end => end.descriptor.can_read)),
    writers: owners(ends.filter(end => end.descriptor.can_write)),
    is_named: Proc.path_of(opening.task, opening.descriptor.fd) is not none,
  }
}

fn owners(openings: [Opening]) -> List<Int> {
  Set.of(openings.map(opening => opening.pid)).keys().sorted()
}

fn Survey.end_of(
  self,
  census: Census,
  found: Finding,
  id: FileId,
  fd: Int,
  direction: Direction,
) -> PipeEnd {
  across = if direction is :reading { found.writers } else { found.readers }
  holders = found.readers + found.writers
  PipeEnd {
    id,
    fd,
    direction,
    peers: across.filter(holder => holder != @pid),
    is_own: across.has(@pid),
    holders,
    is_named: found.is_named,
    may_lead_out_of_sight: across.is_empty() and may_have_holder_afar(census, holders),
  }
}
