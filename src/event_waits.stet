// Follows a process's waits in poll, select and epoll to those who can end them.
import ./census { Census, read_status }
import ./procfs { Status }
import ./survey { Survey }
import ./threads { Thread }

// This is done for all of a process's threads at once, so that they can share one survey.
pub fn follow_events(census: Census, pid: Int, edit threads: [Thread]) {
  if not threads.any(thread => thread.activity is :on_events(_, _)) { return }
  var survey = Survey(census, pid)
  for edit thread in threads { follow_one(edit thread, census, edit survey) }
}

fn follow_one(edit thread: Thread, census: Census, edit survey: Survey) {
  :on_events(list, _) = thread.activity else return
  events = survey.events(census, thread.id, list) catch why {
    // Another thread may have closed the epoll, and the wait goes on regardless.
    if why is :hidden { thread.activity = :hidden }
    return
  }

  // If it has woken since it was read, it may have closed whatever woke it.
  if events.is_followed() {
    status = some(read_status(thread.id)) catch _ { none }
    some(Status { state: :sleeping, switches, .. }) = status else {
      thread.activity = :running
      return
    }

    thread.switches = switches
  }

  thread.wait_for(events)
}
