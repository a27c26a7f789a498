import ./fake_proc { FakeProc, read_end, sleeping }
import ./kernel { Proc }

with Proc = FakeProc.new()

fn holders(inode: u64) -> List<Int> {
  take_census().openings_numbered(inode).map(opening => opening.pid)
}

test "finds children and open files, and doesn't count kernel threads as hidden" {
  Proc.start_export()
  census = take_census()
  expect census.children_of(10) == [11]
  expect holders(7) == [10, 11]
  expect census.coverage == Coverage {} and not census.is_in_container()
}

test "a hidden process leaves the census incomplete, but one that exits doesn't" {
  Proc.start_export()
  Proc.tasks[10].unseen = :gone
  Proc.tasks[11].unseen = :hidden
  expect take_census().coverage == Coverage { hidden: Set.of([11]) }
}

test "closing one descriptor doesn't hide the rest" {
  Proc.start(10, "busy", 1, sleeping, [read_end(6), read_end(7)])
  Proc.list.answer_next(:ok([10]))
  Proc.list.answer_next(:ok([0, 5, 1]))
  expect holders(7) == [10]
}

test "finds a process that starts during the census" {
  Proc.start_export()
  Proc.list.answer_next(:ok([1, 2, 10]))
  expect holders(7) == [10, 11]
}

test "gives up on processes that never stop coming, and says so" {
  for pid in 100..100 + max_listings { Proc.list.answer_next(:ok([1, pid])) }
  expect take_census().coverage == Coverage { is_unsettled: true }
}

test "finds the files of a process whose main thread has exited" {
  Proc.start(10, "server", 1, sleeping, [read_end(7)])
  Proc.start_thread(12, 10, sleeping)
  Proc.tasks[10].state = "Z"
  Proc.tasks[10].files = []
  expect holders(7) == [10]
}

test "notices a container, and a /proc that hides other users" {
  Proc.tasks.swap_remove(2)
  expect take_census().is_in_container()
  Proc.tasks.swap_remove(1)
  expect take_census().coverage.is_list_filtered
}

test "a busy thread's many descriptors are listed once, and the lowest are still read six times" {
  Proc.start(10, "server", 1, sleeping, List.filled(500, read_end(7)))
  Proc.start_thread(12, 10, sleeping)
  Proc.tasks[12].state = "R"
  _ = take_census([10])
  expect Proc.list.calls.count(call => call.args.folder == :descriptors(12)) == 1
  expect Proc.read.calls.count(call => call.args.file == :fdinfo(12, 255)) == 6
  expect Proc.read.calls.count(call => call.args.file == :fdinfo(12, 256)) == 1
}

test "an epoll is read just once, but a thread may have something else at that descriptor" {
  Proc.start(10, "server", 1, sleeping, [read_end(6)])
  Proc.wait_in_epoll(10, [0])
  for id in 11..=12 { Proc.start_thread(id, 10, sleeping) }
  Proc.tasks[12].files[1] = read_end(7)
  expect take_census([10]).openings_numbered(7).map(opening => opening.task) == [12]
  expect Proc.read.calls.count(call => call.args.file is :fdinfo(10 | 11, 1)) == 1
}
