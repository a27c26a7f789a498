// One look at a job: its processes, and everyone whom their waits lead to.
import graph
import tasks
import ./activity { Numbering }
import ./census { Census, Coverage, Opening, take_census }
import ./locks { Lock }
import ./procfs { Stat }
import ./reader { Reader }
import ./requests { all_requests, match_requests }
import ./rules { has_all_senders, hears_only_from, is_blocked_in }
import ./signals { Handlers }
import ./sigterm { Response }
import ./threads { Thread, Wait }
import ./wait_graph { Wakeup, WaitGraph, are_up_to }

// Why a look took in a process.
pub type Role =
  | followed   // it's in the job, or the job's waits are followed to it
  | mentioned  // it can end a wait that isn't followed
  | bystander  // an event wait might hear from it, so it matters whether it's stuck. It isn't shown

// What to assume of a thread whose request for a lock is ambiguous. The two agree on any other.
pub type Case =
  // It moves if any request that it may have made could be granted. Whoever is stuck even so is
  // really stuck, so this is the safe one for the verdict.
  | best_case

  // It only moves once they all could. Whoever is freed even so is really freed, so this is the
  // safe one for the advice, and for finding every cycle that there may be.
  | worst_case

pub data Sighting {
  stat: Stat,
  is_in_job: Bool,
  threads: List<Thread>,
  role: Role = :followed,
  handlers: Handlers = Handlers {},
  on_sigterm: Response = :exits,
  inner_pids: List<Int> = [],  // its IDs in the PID namespaces below ours
  command: Text = "",
  bytes_moved: u64? = none,
  has_timer: Bool = false,
  watched_children: List<Int> = [],  // those whose exit would run a signal handler here
  may_await_unseen_child: Bool = false,
  exposed_to_hangup: List<Int> = [],  // those whom its exit may end by SIGHUP
}

// A thread that only waits for the others can't move until one of those does, so it's left out.
pub fn Sighting.leading_threads(self) -> List<Thread> {
  @threads.filter(thread => thread.activity is not :exited | :on_own_threads)
}

pub fn Sighting.wakeups(self, case: Case) -> List<Wakeup> {
  claim every group: Set<Int> { are_up_to(result, group) == is_blocked_in(case, self, group) }

  sure = @leading_threads().map(thread => Wakeup { needs: thread.wait.possible_needs() })
  if case is :worst_case or sure.is_empty() { return sure }
  sure + @threads.flat_map(thread => lucky_wakeups(thread.wait))
}

// Each of these works only if that request is the one that the thread made.
fn lucky_wakeups(wait: Wait) -> List<Wakeup> {
  :ambiguous(_, by_request) = wait else return []
  by_request.map(needs => Wakeup { needs })
}

// Whether it may move with no help from any process.
pub fn Sighting.has_unfollowed_thread(self) -> Bool {
  @leading_threads().any(thread => not thread.wait.is_followed())
}

pub fn Sighting.is_ambiguous(self) -> Bool { @threads.any(thread => thread.wait.is_ambiguous()) }

// Those to whom its waits are followed.
pub fn Sighting.followed_helpers(self) -> List<Int> {
  @threads.flat_map(thread => if thread.wait.is_followed() { thread.helpers() } else { [] })
}

pub fn Sighting.helpers(self) -> List<Int> { @threads.flat_map(thread => thread.helpers()) }

// All who might end one of its event waits, whatever that's really watching.
pub fn Sighting.event_wakers(self) -> List<Int> {
  claim every group: Set<Int> {
    (every pid in result { group.has(pid) })
      == every thread in @threads { hears_only_from(thread, group) }
  }

  @threads.flat_map(thread => wakers_of(thread))
}

fn wakers_of(thread: Thread) -> List<Int> {
  claim every group: Set<Int> {
    (every pid in result { group.has(pid) }) == hears_only_from(thread, group)
  }

  thread.followed_events()?.wakers() else []
}

pub fn Sighting.has_spare_thread(self) -> Bool {
  @threads.count(thread => thread.activity is not :exited) > 1
}

// The children outside the group whose exit would end a wait for one that's in it.
pub fn Sighting.spare_children(self, group: Set<Int>) -> Set<Int> {
  waits_for_children = @threads
    .flat_map(thread => thread.wait.possible_needs())
    .filter(need => need.kind.has_spares and need.helpers.any(child => group.has(child)))
  Set.of(waits_for_children.flat_map(need => need.helpers)).difference(group)
}

pub data Look {
  processes: Map<Int, Sighting> = Map(),
  vanished: Map<Int, Stat> = Map(),  // those that exited while they were being read
  requests: List<Lock> = [],         // for locks, on the whole machine
  watchers: List<Opening> = [],      // its processes' inotify and fanotify descriptors
  coverage: Coverage = Coverage {},
  is_in_container: Bool = false,
}

pub fn Look.job(self) -> List<Int> {
  claim every pid: Int {
    result.has(pid) == (@processes.get(pid) is some(process) and process.is_in_job)
  }

  @processes.filter_map((pid, process) => if process.is_in_job { pid } else { none }).sorted()
}

// The job's processes that could still send a signal.
pub fn Look.senders(self) -> List<Int> {
  claim every group: Set<Int> {
    (every pid in result { group.has(pid) }) == has_all_senders(self, group)
  }

  @job().filter(pid => @processes[pid].threads.any(thread => thread.activity is not :exited))
}

pub fn Look.shown(self) -> List<Int> {
  @processes.keys().filter(pid => @processes[pid].role is not :bystander)
}

// The job's own come first, and parents before their children.
pub fn in_order(look: Look, pids: [Int]) -> List<Int> {
  pids.sorted_by(pid => (not look.processes[pid].is_in_job, look.processes[pid].stat.started, pid))
}

// The processes whose waits lead back to them, even if they lead elsewhere too.
pub fn Look.on_cycles(self) -> List<Int> {
  pids = @shown()
  edges = pids.flat_map(pid => {
    @processes[pid].helpers().filter(helper => @processes.has(helper)).map(helper => (pid, helper))
  })

  graph.strongly_connected_components(pids, edges)
    .filter(members => members.size > 1 or @processes[members[0]].helpers().has(members[0]))
    .join([])
}

// Those whom the job's waits lead to, and who may move with no help from any process.
pub fn Look.ends_of_waits(self) -> List<Int> {
  @waited_for_by(_ => true).keys().filter(pid => {
    @processes.get(pid) is some(process) and process.has_unfollowed_thread()
  })
}

// Whether the waits lead to all of these, whoever asked for which bytes.
pub fn Look.surely_leads_to(self, pids: [Int]) -> Bool {
  @waited_for_by(process => not process.is_ambiguous()).has_all(Set.of(pids))
}

fn Look.waited_for_by(self, counts: fn(Sighting) -> Bool) -> Set<Int> {
  var helpers = Set<Int>()
  for _, process in @processes {
    if process.role is :followed and counts(process) { helpers.extend(process.followed_helpers()) }
  }

  helpers
}

// Finds the same process, and not a later one that was given its ID.
pub fn Look.find(self, pid: Int, started: Int) -> read Sighting? {
  process = try @processes.get(pid)
  if process.stat.started == started { process } else { none }
}

pub spec fn is_graph_of(look: Look, case: Case, graph: WaitGraph) -> Bool {
  every pid: Int {
    every group: Set<Int> {
      graph.is_held_by(pid, group)
        == (look.processes.has(pid) and is_blocked_in(case, look.processes[pid], group))
    }
  }
}

pub fn Look.wait_graph(self, case: Case) -> WaitGraph {
  claim is_graph_of(self, case, result)

  var wakeups = Map<Int, List<Wakeup>>()
  for pid, process in @processes { wakeups[pid] = process.wakeups(case) }
  WaitGraph { wakeups }
}

pub fn first_look(numbering: Numbering, top: Int) -> Look {
  look_from(take_census([top]), numbering, [top])
}

// A process stays in the job even if its parent has exited since the last look.
pub fn next_look(numbering: Numbering, last: Look) -> Look {
  census = take_census(last.job())
  survivors = last.job().filter(pid => {
    census.entries.get(pid)?.stat.started == last.processes[pid].stat.started
  })

  look_from(census, numbering, survivors)
}

fn look_from(census: Census, numbering: Numbering, roots: [Int]) -> Look {
  job = census.with_descendants(roots)
  var look = Look { coverage: census.coverage, is_in_container: census.is_in_container() }
  var reader = Reader(census, numbering, job)
  look.take_in(edit reader, job.keys(), :followed)
  helpers = look.processes.map((_, process) => process.helpers()).join([])
  look.take_in(edit reader, helpers, :mentioned)
  wakers = look.processes.map((_, process) => process.event_wakers()).join([])
  look.take_in(edit reader, wakers, :bystander)
  match_requests(census, edit look.processes)
  look.requests = all_requests(census, numbering, look.processes)
  look.watchers = census.watchers.filter(watcher => look.processes.has(watcher.pid))
  look
}

// Adds these processes, and all whom their waits lead to.
fn Look.take_in(edit self, edit reader: Reader, take pending: List<Int>, role: Role) {
  var tried = Set<Int>()
  while pending.pop() is some(pid) {
    if @processes.has(pid) or @vanished.has(pid) or not tried.add(pid) { continue }
    if not reader.census.entries.has(pid) { continue }  // It's known only by its ID, on a lock.
    process = reader.sighting_of(pid) else {
      if role is not :bystander { @vanished[pid] = reader.census.entries[pid].stat }
      continue
    }

    match role {
      :followed => pending.extend(process.followed_helpers())
      :mentioned => pending.extend(process.helpers())

      // Whoever is left out of a look counts as free.
      :bystander if process.has_unfollowed_thread() => continue
      :bystander => pending.extend(
        process.followed_helpers() + process.event_wakers() + process.watched_children
      )
    }

    @processes[pid] = Sighting { ..process, role }
  }
}

pub data NoSuchProcess { may_be_hidden: Bool }
pub data KernelThread {}
pub data Interrupted {}

pub fn watch(numbering: Numbering, top: Int, count: Int, interval: Duration) -> List<Look> {
  first = first_look(numbering, top)
  stat = first.processes.get(top)?.stat else first.vanished.get(top) else fail NoSuchProcess {
    may_be_hidden: first.coverage.is_list_filtered or first.coverage.hidden.has(top),
  }

  // It makes no system calls, though /proc shows it in one.
  if stat.is_kernel_thread { fail KernelThread {} }

  var looks: List<Look> = [first]
  while looks.size < count {
    if tasks.sleep(interval) is not :woke { fail Interrupted {} }
    looks.push(next_look(numbering, looks[looks.size - 1]))
  }

  looks
}
