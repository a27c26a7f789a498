import random
import ./drawing { draw_world }
import ./examining { diagnosis_of }
import ./fake_proc {
  FakeProc, flocking, lock_file, lock_line, read_end, reading, waiting_for, waiting_for_any_child,
  write_end, writing,
}
import ./kernel { Proc }
import ./world { top }
import ./world_proc { as_proc }

with Proc = FakeProc.new()

fn remedies(root: Int = 10) -> List<Remedy> {
  found = diagnosis_of(root)
  found.cycles.map(cycle => suggest(found, cycle)).sorted_by(remedy => remedy.stop.key_at(0))
}

test "stops the youngest, and frees those behind the cycle too" {
  Proc.start_export()
  Proc.start(9, "cron", 1, waiting_for(10))
  Proc.tasks[10].parent = 9
  Proc.tasks[11].started += 1
  expect remedies(9) == [Remedy { stop: Set.of([11]), freed: [9, 10] }]
}

test "doesn't stop a stage whose shell would only go back to waiting" {
  Proc.start(10, "sh", 1, waiting_for_any_child, [read_end(8)])
  Proc.start(11, "gzip", 10, writing(1), [read_end(7), write_end(8)])
  Proc.start(12, "tar", 10, writing(0), [write_end(7)])
  expect remedies() == [Remedy { stop: Set.of([11]), freed: [10, 12] }]
}

test "prefers the job's own process to a younger outsider" {
  Proc.start(10, "job", 1, reading(0), [read_end(7), write_end(8)])
  Proc.start(20, "stranger", 1, reading(0), [read_end(8), write_end(7)])
  Proc.tasks[20].started += 1
  expect remedies() == [Remedy { stop: Set.of([10]), freed: [20] }]
}

test "stops several where no one process is enough" {
  Proc.start(10, "pool", 1, waiting_for_any_child)
  for pid in 11..=12 {
    Proc.start(pid, "worker", 10, reading(0), [read_end(7), write_end(7)])
  }

  expect remedies() == [Remedy { stop: Set.of([11, 12]), freed: [10] }]
}

test "stops those who have inherited the lock that they wait for, and not their parent" {
  held = lock_file(lock_line("FLOCK", "WRITE", 10))
  Proc.start(10, "flock", 1, waiting_for(11), [held])
  Proc.start(11, "xargs", 10, waiting_for_any_child, [held])
  for pid in 12..=13 {
    Proc.start(pid, "flock", 11, flocking(1), [held, lock_file()])
  }

  expect remedies() == [Remedy { stop: Set.of([12, 13]), freed: [10, 11] }]
}

test "doesn't say that it frees those who would die with a container's first process" {
  Proc.start(10, "runtime", 1, waiting_for(11))
  Proc.start(11, "server", 10, writing(1), [read_end(7), write_end(7), write_end(8)])
  Proc.start(12, "logger", 11, reading(0), [read_end(8)])
  for pid in 11..=12 { Proc.tasks[pid].inner_pids = "{pid}" }
  expect remedies() == [Remedy { stop: Set.of([11]), freed: [10, 12] }]
  Proc.tasks[11].inner_pids = "1"
  expect remedies() == [Remedy { stop: Set.of([11]), freed: [10] }]
}

test "nor anyone, if it's process 1 that has to stop" {
  Proc.start(1, "server", 0, writing(1), [read_end(7), write_end(7), write_end(8)])
  Proc.start(10, "logger", 1, reading(0), [read_end(8)])
  expect remedies(1) == [Remedy { stop: Set.of([1]), freed: [] }]
}

test "doesn't promise to free a process that another deadlock would still hold" {
  Proc.start(10, "sh", 1, waiting_for_any_child)
  for pid in 11..=12 {
    Proc.start(pid, "loner", 10, reading(0), [read_end(pid), write_end(pid)])
  }

  expect remedies() == [
    Remedy { stop: Set.of([11]), freed: [], stranded: Set.of([10, 12]) },
    Remedy { stop: Set.of([12]), freed: [], stranded: Set.of([10, 11]) },
  ]
}

// Each parent waits for its child, which wants a lock that all the parents share.
test "where no one wait's end is enough, it still stops only the younger of each pair" {
  pairs = each(3, 20)
  Proc.start(10, "pool", 1, waiting_for_any_child)
  for pid in 11..11 + pairs {
    held = lock_file(lock_line("FLOCK", "READ", pid))
    Proc.start(pid, "parent", 10, waiting_for(pid + 100), [held])
    Proc.start(pid + 100, "flock", pid, flocking(0), [lock_file()])
  }

  expect remedies().map(remedy => remedy.stop) == [Set.of(List.filled_by(pairs, at => 111 + at))]
}

test "the quick trial of a choice agrees with the proved one" (seed: u64) {
  var rng = random.stream(seed, each(0..20))
  with Proc = as_proc(draw_world(edit rng)) {
    found = diagnosis_of(top)
    for cycle in found.cycles {
      waits = found.best_case.within(cycle)
      tangle = Tangle(waits, cycle)
      var subsets: List<List<Int>> = [[]]
      for pid in cycle { subsets += subsets.map(subset => subset + [pid]) }
      for stop in subsets.map(subset => Set.of(subset)) {
        expect tangle.is_undone_by(stop) == still_stuck(waits, cycle, stop).is_empty()
      }
    }
  }
}
