// Draws whole jobs, takes each from /proc to the report, and compares that with the model.
import random
import ./diagnosis { Verdict, diagnose }
import ./kernel { Proc }
import ./look { watch }
import ./report { render }
import ./world { World, draw_world, top }

const worlds_per_seed = 50

fn any_world(seed: u64) -> World {
  var rng = random.stream(seed, each(0..worlds_per_seed))
  draw_world(edit rng)
}

// If a test fails, `stet test -v` shows what this printed.
fn examine(world: World) -> (Verdict, Text) {
  for pid, process in world.processes { Console.print("{pid}: {process}") }
  Console.print("{world.pipes} {world.held} {world.secrecy}")
  with Proc = world.as_proc() {
    diagnosis = diagnose(watch(:x86_64, top, 3, 1s))
    report = render(diagnosis)
    for line in report.lines() { Console.print(line) }
    (diagnosis.verdict(), report)
  }
}

// The processes that a sentence names, as in "p (11)" or "p (12, outside the job)".
fn named_in(sentence: Str) -> Set<Int> {
  Set.of(sentence.split('(').filter_map(part => part.cut(')').0.cut(',').0.to_int()))
}

fn called_deadlocked(report: Str) -> List<Set<Int>> {
  report.lines().filter(line => line.starts_with("Deadlock:")).map(line => named_in(line))
}

test "whoever is called deadlocked can never move, whatever the unseen do" (seed: u64) {
  world = any_world(seed)
  (verdict, report) = examine(world)
  expect report.starts_with("Deadlock:") == (verdict == :deadlock)
  for cycle in called_deadlocked(report) {
    expect world.doomed(world.visible()).has_all(cycle)
    expect not cycle.is_empty() and world.stalled(cycle) == cycle
  }
}
