// Carries out the report's advice on drawn jobs, by Linux's rules, and holds it to its word.
import ./diagnosis { diagnose }
import ./fake_proc { FakeProc, joining_thread, read_end, waiting_for_any_child, write_end, writing }
import ./kernel { Proc }
import ./look { watch }
import ./report { render }

with Proc = FakeProc.new()

fn advice() -> List<Text> {
  report = render(diagnose(watch(:x86_64, 10, 3, 1s)))
  section = report.cut_text("To break it").1 else panic("there's no advice in {report}")
  section.cut_text("\n\n").0.lines()[1..].map(line => "{line.trim()}")
}

fn is_said_to_free(lines: [Text], pid: Int) -> Bool {
  lines.any(line => line.starts_with("That frees") and line.contains("({pid})"))
}

const sigterm: u64 = 0x4000

type Disposition = usual | caught | ignored
type SpareThread = absent | willing | blocking | outlives_main

data Worker {
  disposition: Disposition,
  blocks: Bool,  // in its main thread
  spare: SpareThread,
  is_traced: Bool,
  is_container_init: Bool,
}

type Workers = List<Worker> where 1 <= it.size <= 8

// Each worker writes to a full pipe that they can all read, so they have to be stopped together.
fn FakeProc.start_worker(edit self, pid: Int, worker: Worker) {
  @start(pid, "worker", 10, writing(1), [read_end(7), write_end(7)])
  if worker.disposition == :caught { @tasks[pid].caught = sigterm }
  if worker.disposition == :ignored { @tasks[pid].ignored = sigterm }
  if worker.is_traced { @tasks[pid].tracer = 1 }
  if worker.is_container_init { @tasks[pid].inner_pids = "1" }

  match worker.spare {
    :absent => {}
    :willing => @start_thread(pid + 100, pid, joining_thread)
    :blocking => {
      @start_thread(pid + 100, pid, joining_thread)
      @tasks[pid + 100].blocked = sigterm
    }
    :outlives_main => {
      @start_thread(pid + 100, pid, writing(1))
      @tasks[pid + 100].blocked = sigterm
      @tasks[pid].state = "Z"
    }
  }

  if worker.blocks { @tasks[pid].blocked = sigterm }
}

// The signals that the advice's commands send to a process, in order.
fn signals_sent(lines: [Text], pid: Int) -> List<Text> {
  lines.join("\n").split('`').filter_map(command => {
    arguments = (try command.strip_prefix("kill ")).words().list()
    if not arguments.has("{pid}") { return none }
    some(if arguments[0] == "-KILL" { "KILL" } else { "TERM" })
  })
}

// SIGTERM goes first wherever it could work, and SIGKILL follows wherever it might not.
fn signals_needed(worker: Worker) -> List<Text> {
  has_taker = worker.spare == :willing or (not worker.blocks and worker.spare != :outlives_main)
  is_dropped =
    worker.disposition == :ignored or (worker.is_container_init and worker.disposition == :usual)
  if is_dropped or not has_taker { return ["KILL"] }
  if worker.disposition == :caught or worker.is_traced { ["TERM", "KILL"] } else { ["TERM"] }
}

test "each process to be stopped gets the gentlest commands that are sure to end it" (
  workers: Workers,
  is_certain: Bool,
) {
  Proc.start(10, "pool", 1, waiting_for_any_child)
  Proc.tasks[10].caught = sigterm
  for at, worker in workers { Proc.start_worker(11 + at, worker) }
  if not is_certain { Proc.tasks[11].timers = "ID: 0" }

  lines = advice()
  expect signals_sent(lines, 10).is_empty()
  for at, worker in workers {
    expect signals_sent(lines, 11 + at) == signals_needed(worker)
  }

  // A parent isn't told of its child's death until the child's tracer has collected that.
  expect is_said_to_free(lines, 10) == not workers.any(worker => worker.is_traced)
}
