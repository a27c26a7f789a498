// What a plain `kill` would do to a process.
import ./procfs { Status }
import ./rules { dies_of_sigterm }
import ./threads { Thread }

pub type Response =
  | exits
  | catches
  | asks_tracer
  | ignores
  | blocks
  | is_unkillable  // even by SIGKILL

pub fn response_of(pid: Int, status: Status, threads: [Thread]) -> Response {
  claim (result == :exits) == dies_of_sigterm(pid, status, threads)
  claim (result == :is_unkillable) == (pid == 1)

  // The first process of a PID namespace gets only the signals that it catches, and SIGKILL if that
  // comes from outside.
  if pid == 1 { return :is_unkillable }
  is_caught = status.handlers.catches_sigterm()
  if status.ignores_sigterm or (status.inner_pids.last() == 1 and not is_caught) { return :ignores }

  // The kernel gives the signal to any thread that will take it.
  takers = threads.filter(thread => thread.activity is not :exited and not thread.blocks_sigterm)
  if takers.is_empty() { return :blocks }
  if is_caught { return :catches }
  if threads.any(thread => thread.tracer is not none) { :asks_tracer } else { :exits }
}
