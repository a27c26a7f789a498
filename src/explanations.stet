// Words each doubt about a cycle.
import ./doubts { Doubt }
import ./look { Look }
import ./sentences { descriptor_names, listed, name_of, names_of }

pub fn explain(look: Look, doubt: Doubt) -> Text {
  match doubt {
    :woke(pids) => "{any_of(look, pids)} ran between two of the looks. Look again."
    :timer(pids) => "{any_of(look, pids)} may have set a timer that will end its wait."
    :named_pipe(pids) =>
      "{any_of(look, pids)} is waiting on a named pipe, which any other process could still open."
    :signal_handler(pids) =>
      "{any_of(look, pids)} catches signals, and a handler might write to that pipe."
    :unseen_child(pids) => "{any_of(look, pids)} might be woken by a child that couldn't be seen."

    :unseen_holder => "Someone might hold the same pipe or lock where it couldn't be seen."
    :receiver(pid) =>
      "That pipe or lock may be among the files that {name_of(look, pid)} has yet to receive."
    :unknown_request(file, pids) => "It couldn't be seen who asked for which bytes of {file}, so {any_of(look, pids)} may be waiting for someone else."
    :user_signal(pid, senders) => {
      signals = listed(look.processes[pid].handlers.user_signals())
      "{name_of(look, pid)} catches {signals}, which {any_of(look, senders)} might yet send it."
    }

    :time_limit(pid) => "{name_of(look, pid)} has a time limit on its wait for events."
    :watches_other_files(pid, fds) =>
      woken_by(look, pid, fds, "something that can't be followed, such as a terminal or a socket")
    :watches_free_peers(pid, fds) =>
      woken_by(look, pid, fds, "a pipe with someone at its other end who might still move")
    :watches_unseen_peers(pid, fds) =>
      woken_by(look, pid, fds, "a pipe whose other end may be out of sight")
    :watches_named_pipes(pid, fds) =>
      woken_by(look, pid, fds, "a named pipe, which any other process could still open")
    :shares_epoll(pid, sharers) => "{name_of(look, pid)} may share its epoll with {any_of(look, sharers)}, who could give it something new to watch."
    :watches_own_pipes(pid, fds) => "{name_of(look, pid)} catches signals, and a handler might write to its own pipe ({descriptor_names(fds)})."

    :spare_thread(pid) => "{name_of(look, pid)} has another thread, which might yet end the wait."
    :spare_child(pid, child) =>
      "{name_of(look, child)} is outside the cycle, and its exit would wake {name_of(look, pid)}."
    :watched_children(pid, children) =>
      "{name_of(look, pid)} catches SIGCHLD, and might act when {any_of(look, children)} exits."

    :wait_for_cycle => "The cycle is stuck for good, but the job's own wait for it might still end."
    :unseen_helper_for(pids) =>
      "Whoever holds it unseen could end the wait of {any_of(look, pids)}."

    :earlier_help => "Not every look ruled out help from outside the cycle."
    :earlier_help_for(pids) =>
      "Not every look ruled out help for {any_of(look, pids)} from outside the cycle."
  }
}

fn any_of(look: Look, pids: [Int]) -> Text { names_of(look, pids, "or") }

fn woken_by(look: Look, pid: Int, fds: [Int], what: Str) -> Text {
  "{name_of(look, pid)} could be woken by {descriptor_names(fds)}: {what}."
}
