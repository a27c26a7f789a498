// What a wait in poll, select or epoll could be watching, and who can end it.
import ./activity { Direction }
import ./kernel { FileId }
import ./wait_graph { Need }

pub data PipeEnd {
  id: FileId,
  fd: Int,
  direction: Direction,
  peers: List<Int>,    // the other processes that hold the other end
  is_own: Bool,        // this process holds it too
  holders: List<Int>,  // of either end
  is_named: Bool,
  is_borrowed: Bool = false,    // its epoll watches an end that only other processes have open
  is_unready: Bool = false,     // its epoll would have returned, if this could be read or written
  may_lead_out_of_sight: Bool,  // nobody is seen at the other end, which may not be closed
}

pub fn PipeEnd.counts(self) -> Bool { not @peers.is_empty() }

pub fn PipeEnd.is_unmatched(self) -> Bool { @peers.is_empty() and not @is_own }

pub data Events {
  // These can end the wait. For poll and select, the pipes are a guess.
  wanted: List<PipeEnd> = [],
  children: List<Int> = [],

  // If there are any, the wait may be for anyone on the network.
  sockets: List<Int> = [],

  // All else that it could be watching, and that might wake it. This doesn't depend on the guess.
  pipes: List<PipeEnd> = [],  // the wanted too
  others: List<Int> = [],     // descriptors that aren't followed, such as a terminal
  sharers: List<Int> = [],    // other processes that may have the same epoll, and could add to it
  may_have_hidden_peer: Bool = false,
  receivers: List<Int> = [],  // those who may have one of the pipes waiting in a socket
}

pub fn Events.helpers(self) -> List<Int> {
  Set.of(@wanted.flat_map(pipe => pipe.peers) + @children).keys().sorted()
}

pub fn Events.need(self) -> Need {
  // If it holds the other end of each of its pipes itself, none would close without it.
  is_kept_by_waiter = @children.is_empty() and @wanted.all(pipe => pipe.is_own)
  Need { helpers: @helpers(), kind: :events, is_kept_by_waiter }
}

// A slow download mustn't look like even a possible deadlock.
pub fn Events.is_followed(self) -> Bool {
  @sockets.is_empty() and not (@wanted.is_empty() and @children.is_empty())
}

// All who might wake it, whatever it's really watching.
pub fn Events.wakers(self) -> List<Int> { @pipes.flat_map(pipe => pipe.peers) + @sharers }
