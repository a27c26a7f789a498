import ./census { take_census }
import ./fake_proc {
  FakeFile, FakeProc, dev_null, input, output, polling, read_end, sleeping, socket, write_end,
}

with Proc = FakeProc.new()

fn events_in(list: Watchlist) -> Frozen<Events> {
  census = take_census([10])
  var survey = Survey(census, 10)
  survey.events(census, 10, list)
}

fn wanted_in(list: Watchlist) -> List<(Int, List<Int>)> {
  events_in(list).wanted.map(pipe => (pipe.fd, pipe.peers))
}

test "the guess is the pipes that it can read, and that another process can write to" {
  Proc.start(10, "poller", 1, polling, [
    dev_null,
    write_end(6),
    read_end(7),
    read_end(8),
    read_end(9),
    write_end(9),
  ])
  Proc.start(20, "peer", 1, sleeping, [read_end(6), write_end(7), read_end(8)])
  Proc.start(21, "peer", 1, sleeping, [write_end(7)])
  expect wanted_in(:in_memory) == [(2, [20, 21])]
  expect wanted_in(:empty) == []
}

test "the guess leaves out standard input just if another pipe counts" {
  Proc.start(10, "poller", 1, polling, [read_end(7), read_end(8), write_end(8)])
  Proc.start(20, "feeder", 1, sleeping, [write_end(7)])
  expect wanted_in(:in_memory) == [(0, [20])]
  Proc.start(21, "child", 10, sleeping, [write_end(8)])
  expect wanted_in(:in_memory) == [(1, [21])]
}

test "an epoll waits on just what's registered, for reading or writing" {
  Proc.start(10, "poller", 1, polling, [read_end(7), write_end(8), read_end(9)])
  Proc.start(20, "feeder", 1, sleeping, [write_end(7), write_end(9)])
  Proc.start(21, "reader", 1, sleeping, [read_end(8)])
  Proc.wait_in_epoll(10, [0, 1], each(input, output))
  expect wanted_in(:in_epoll(3)) == [(0, [20]), (1, [21])]
}

test "of a pipe that's open both ways, only the way that's registered counts" {
  Proc.start(10, "poller", 1, polling, [FakeFile { inode: 7 }])
  Proc.start(20, "feeder", 1, sleeping, [write_end(7)])
  Proc.start(21, "reader", 1, sleeping, [read_end(7)])
  (events, peer) = each((input, 20), (output, 21))
  Proc.wait_in_epoll(10, [0], events)
  expect wanted_in(:in_epoll(1)) == [(0, [peer])]
}

test "a registration is followed to its file, though its descriptor now leads elsewhere" {
  Proc.start(9, "other disk", 1, sleeping, [FakeFile { inode: 7, mount: 3, device: 3 }])
  Proc.start(10, "poller", 1, polling, [read_end(7)])
  Proc.start(20, "feeder", 1, sleeping, [write_end(7)])
  Proc.start(21, "other feeder", 1, sleeping, [write_end(8), read_end(7)])
  Proc.wait_in_epoll(10, [0])
  Proc.tasks[10].files[0] = read_end(8)
  expect wanted_in(:in_epoll(1)) == [(0, [20])]
  Proc.tasks[10].files.push(read_end(7))
  expect wanted_in(:in_epoll(1)) == [(2, [20])]
}

test "live children count if it catches SIGCHLD" {
  Proc.start(10, "poller", 1, polling)
  Proc.wait_in_epoll(10, [])
  for pid in 11..=12 { Proc.start(pid, "child", 10, sleeping) }
  Proc.tasks[12].state = "Z"
  list: Watchlist = each(:in_memory, :empty, :in_epoll(0))
  expect events_in(list).helpers() == []
  Proc.tasks[10].caught = 0x10000
  expect events_in(list).helpers() == [11]
}

test "a socket counts if it's registered, or for poll if it's above descriptor 2" {
  Proc.start(10, "poller", 1, polling, List.filled(4, socket(0)))
  Proc.wait_in_epoll(10, [1])
  expect events_in(:in_memory).sockets == [3]
  expect events_in(:in_epoll(4)).sockets == [1]
}
