import ./census { take_census }
import ./fake_proc { FakeProc, sleeping, socket }
import ./kernel { Proc }

// Processes start in the order of their IDs.
fn FakeProc.add(edit self, pid: Int, parent: Int, is_hidden: Bool = true) {
  @start(pid, "process", parent, sleeping)
  @tasks[pid].started = pid
  if is_hidden { @tasks[pid].unseen = :hidden }
}

// An ordinary user sees her shell (20) and her job (30), but not init or sshd (10).
fn login() -> FakeProc {
  var machine = FakeProc.new()
  machine.add(1, 0)
  machine.add(10, 1)
  machine.add(20, 10, is_hidden: false)
  machine.add(30, 20, is_hidden: false)
  machine
}

with Proc = login()

fn is_in_doubt(holders: [Int] = [30]) -> Bool { may_have_hidden_holder(take_census(), holders) }

test "older daemons and their new children have inherited nothing from the job" {
  Proc.add(11, 1)
  Proc.add(40, 11)
  expect not is_in_doubt()
}

test "a hidden child, an older sibling or a newer orphan may have" {
  (pid, parent) = each((40, 30), (25, 20), (40, 1))
  Proc.add(pid, parent)
  expect is_in_doubt()
}

test "so may an older orphan in the same session" {
  Proc.add(15, 1)
  Proc.tasks[15].session = Proc.tasks[30].session
  expect is_in_doubt()
}

test "a hidden parent may have handed the file down, unless it's init" {
  expect is_in_doubt([20, 30])
  Proc.tasks[20].parent = 1
  expect not is_in_doubt([20, 30])
}

test "a file that's still in a socket may be the job's, whoever it was sent to" {
  (parent, session) = each((30, 40), (20, 40), (1, 30), (1, 40))
  Proc.start(40, "worker", parent, sleeping, [socket(0)])
  Proc.tasks[40].session = session
  expect not is_in_doubt()
  Proc.tasks[40].files = [socket(1)]
  expect is_in_doubt()
}

test "but one in init's socket only counts if init is in a holder's session" {
  Proc.tasks[1].unseen = none
  Proc.tasks[1].files = [socket(1)]
  expect not is_in_doubt()
  Proc.tasks[30].session = 1
  expect is_in_doubt()
}

test "anyone may have, if /proc doesn't list them all" {
  Proc.tasks.swap_remove(1)
  expect is_in_doubt()
}
