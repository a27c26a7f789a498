// What a look found of one thread. reader.stet reads it, and the modules named x_waits.stet follow
// each kind of wait to the processes that could end it.
import ./activity { Activity }
import ./census { Census, Opening }
import ./events { Events }
import ./inheritance { may_have_hidden_holder, possible_receivers }
import ./kernel { FileId }
import ./locks { Lock, Request }
import ./wait_graph { Need }

// The pipe or the locked file that a thread is waiting on.
pub data Target { inode: u64, path: Text? }

pub type Needs = List<Need> where it.size > 0

// What a thread's wait was followed to.
pub type Wait =
  | unfollowed    // it isn't waiting, or not for anything that leads to other processes
  | known(Needs)  // it ends once all of these are met

  // /proc doesn't show which bytes it asked for. Each request that it may have made has its own
  // needs, and `together` has all of those, though only some are really this thread's.
  | ambiguous(together: Needs, by_request: List<List<Need>>)

pub fn Wait.is_followed(self) -> Bool { self is not :unfollowed }

pub fn Wait.is_ambiguous(self) -> Bool { self is :ambiguous(_, _) }

// It's sure to end once all of these are met, if it's followed at all.
pub fn Wait.possible_needs(self) -> [Need] {
  match self {
    :unfollowed => []
    :known(needs) | :ambiguous(needs, _) => needs
  }
}

pub fn Wait.helpers(self) -> List<Int> { @possible_needs().flat_map(need => need.helpers) }

// Whether it may need something that nobody in sight could supply.
pub fn Wait.has_unmatched_need(self) -> Bool {
  @possible_needs().any(need => need.helpers.is_empty())
}

pub data Thread {
  id: Int,
  switches: u64,
  activity: Activity,
  target: Target? = none,
  pipe: FileId? = none,  // the one that it's reading or writing
  wait: Wait = :unfollowed,
  request: Request? = none,
  events: Frozen<Events>? = none,
  may_have_hidden_helper: Bool = false,  // someone unseen may share the pipe, or a lock in its way
  may_have_hidden_blocker: Bool = false,  // someone unseen may have another lock in its way
  receivers: List<Int> = [],  // those who may have that pipe or lock waiting in a socket
  blocks_sigterm: Bool = false,
  tracer: Int? = none,
}

// Those who are seen to be able to end its wait, even if that isn't followed.
pub fn Thread.helpers(self) -> List<Int> {
  if @events is some(events) { events.helpers() } else { @wait.helpers() }
}

pub fn Thread.followed_events(self) -> read Events? {
  if @wait.is_followed() { (try @events).value } else { none }
}

// Whether its wait might outlast all the helpers that are seen.
pub fn Thread.may_wait_on_unseen(self) -> Bool {
  @may_have_hidden_helper or @may_have_hidden_blocker
}

pub fn Thread.may_have_asked_for(self, lock: Lock) -> Bool {
  @request is some(request) and request.may_be(lock)
}

pub fn Thread.wait_for(edit self, events: Frozen<Events>) {
  // A wait that may be for a socket isn't followed, so it can't be in a cycle. Any other wait
  // that's followed keeps what it could be watching, for the doubts.
  claim if @wait is not :unfollowed { @events is some(kept) and kept.sockets.is_empty() }

  is_followed = events.is_followed()
  @events = events
  @wait = if is_followed { :known([events.need()]) } else { :unfollowed }
  @may_have_hidden_helper = is_followed and events.may_have_hidden_peer
  @receivers = if is_followed { events.receivers } else { [] }
}

pub fn Thread.allow_for_unseen_holders(edit self, census: Census, openings: [Opening]) {
  holders = openings.map(opening => opening.pid)
  if may_have_hidden_holder(census, holders) { @may_have_hidden_helper = true }
  @receivers = possible_receivers(census, holders)
}
