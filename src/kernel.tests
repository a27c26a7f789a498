// Reading any of these takes nothing from a process, and none of them is a link to its open files.
const harmless = ["stat", "status", "syscall", "wchan", "cmdline", "io", "timers", "mountinfo"]

test "the files that may be opened only describe a process or the locks" (file: ProcFile) {
  expect match file.path().display().split('/').list() {
    ["", "proc", "locks"] => true
    ["", "proc", task, name] => task.to_int() is not none and harmless.has(name)
    ["", "proc", task, "fdinfo", fd] => task.to_int() is not none and fd.to_int() is not none
    else => false
  }
}
