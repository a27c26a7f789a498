// These tests run the real main on a simulated machine.
import unix { Process }
import server/scenarios { CommandResult, run_command }

const status = "State:\tS\nTracerPid:\t0\nSigBlk:\t0\nSigIgn:\t0\nSigCgt:\t0\n"
  + "voluntary_ctxt_switches:\t1\nnonvoluntary_ctxt_switches:\t0\n"

fn run_on_x86(arguments: Str) -> CommandResult {
  Process.uname.answer_next(:ok("x86_64"))
  run_command(arguments)
}

fn with_one_sleeper(scene: fn()) {
  scenarios.run(
    main,
    autostart: false,
    files: [
      ("/proc/1/stat", "1 (sleep) S{" 0".repeat(19)}"),
      ("/proc/1/status", status),
      ("/proc/1/task/1/status", status),
      ("/proc/1/syscall", "-1 0x0 0x0"),
      ("/proc/1/wchan", "hrtimer_nanosleep"),
      ("/proc/1/cmdline", "sleep\u{0}60\u{0}"),
      ("/proc/1/fdinfo/0", "flags:\t02\nmnt_id:\t1\nino:\t3\n"),
      ("/proc/2/stat", "2 (kthreadd) S 0 0 0 0 -1 2129984{" 0".repeat(13)}"),
      ("/proc/2/status", status),
      ("/proc/2/task/2/status", status),
      ("/proc/2/syscall", "0{" 0x0".repeat(8)}"),
      ("/proc/2/wchan", "kthreadd"),
      ("/proc/2/cmdline", ""),
    ],
    scene,
  )
}

test "reports on a process" with scenarios {
  with_one_sleeper(() => {
    outcome = run_on_x86("1 --looks 5 --interval 2s")
    expect outcome.exit_code == 0
    expect outcome.stdout.contains("sleep (1) is sleeping on a timer.\n")
    expect outcome.stdout.ends_with("1  sleep 60\n")
  })
}

test "--tail adds a section just before the commands, and changes nothing else" with scenarios {
  with_one_sleeper(() => {
    plain = run_on_x86("1")
    section = "Last output:\n  The job has no output to show.\n\n"
    stdout = plain.stdout.replace("Commands:", "{section}Commands:")
    expect not plain.stdout.contains("Last output")
    expect run_on_x86("1 --tail") == CommandResult { ..plain, stdout }
  })
}

test "refuses a missing process, and too few looks" with scenarios {
  with_one_sleeper(() => {
    expect run_on_x86("7")
      == CommandResult { exit_code: 2, stderr: "why-stuck: there's no process 7\n" }
    expect run_command(each("", "0", "x", "1 -n 2", "1 -i 0s")).exit_code == 2
    expect run_command("--help").stdout.contains("usage")
  })
}

test "refuses a kernel thread" with scenarios {
  with_one_sleeper(() => {
    expect run_on_x86("2")
      == CommandResult { exit_code: 2, stderr: "why-stuck: 2 is a kernel thread, and not a job\n" }
  })
}

test "refuses a machine whose system calls it doesn't know" with scenarios {
  with_one_sleeper(() => {
    expect run_command("1") == CommandResult {
      exit_code: 2,
      stderr: "why-stuck: the system calls of fake aren't known\n",
    }
  })
}

test "says so if there's no /proc" with scenarios {
  scenarios.run(main, autostart: false, () => {
    expect run_on_x86("1")
      == CommandResult { exit_code: 2, stderr: "why-stuck: can't list the processes in /proc\n" }
  })
}
