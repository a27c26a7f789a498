// why-stuck PID
//
// Watches a job through /proc, and explains who in it is waiting on whom.
import cli
import file_details
import io
import system
import unix { Process }
import ./activity { numbering_of }
import ./deadlock { min_looks }
import ./diagnosis { diagnose }
import ./kernel { Linux, OutputFiles, Proc, ProcFile }
import ./look { Interrupted, KernelThread, NoSuchProcess, watch }
import ./report
import ./tail { last_output }

// Looking changes no file, and starts or signals no process.
claim never uses files except [files.read]
claim never uses programs
claim never uses unix.ProcessControl

// Apart from the logs that `--tail` reads, only `io.read` opens a file, and it's only given the
// files that describe a process or the machine's locks.
claim never uses files except [
  io.read,
  io.list_names,
  io.exists,
  io.real_path,
  file_details.metadata,
  kernel.ending_of,
]

claim before io.read(path, _) {
  any file: ProcFile { path == file.path() }
}

// No log is opened without `--tail`, or before the verdict has been reached.
claim never uses kernel.ending_of except [OutputFiles.read_ending]
claim never uses OutputFiles.read_ending except [tail.read_output]

claim before OutputFiles.read_ending(_, _, _) {
  diagnose returned _ and any cli.read<Options>(_, _, _, _, _) returned options { options.tail }
}

type Pid = Int where it > 0, "must be a process ID"
type LookCount = Int where it >= min_looks, "must be at least 3"
type Interval = Duration where it > 0s, "must be more than 0s"

// Explains why a job is stuck, given the ID of its top process.
//
// Exits with 0 for no deadlock, 1 for a deadlock, 3 for a possible deadlock, 4 if it's unclear,
// and 2 if it couldn't look.
data Options {
  top: Pid,
  looks: LookCount = 3,     // how many times to look
  interval: Interval = 1s,  // the pause between looks
  tail: Bool,               // show the last thing that the job said, and when
}

Options is cli.Cli {
  top as "PID", looks as "-n --looks", interval as "-i --interval"
}

fn give_up(message: Str) -> u8 { io.report(2, "why-stuck: {system.unquoted_line(message)}") }

fn main() -> u8 {
  options = cli.read<Options>("why-stuck") catch e { return cli.report(e) }
  :ok(machine) = Process.uname(:machine) else return give_up("can't tell what machine this is")
  numbering =
    numbering_of(machine) else return give_up("the system calls of {machine} aren't known")

  with Proc, OutputFiles = Linux {} {
    looks = watch(numbering, options.top, options.looks, options.interval) catch e {
      return give_up(match e {
        NoSuchProcess(missing) if missing.may_be_hidden =>
          "there's no process {options.top}, or it's hidden from this user"
        NoSuchProcess(_) => "there's no process {options.top}"
        KernelThread(_) => "{options.top} is a kernel thread, and not a job"
        kernel.Unseen(_) => "can't list the processes in /proc"
        Interrupted(_) => "interrupted"
      })
    }

    diagnosis = diagnose(looks)
    said: List<Text> = if options.tail { last_output(diagnosis.last_look()) } else { [] }
    io.write_stdout(report.render(diagnosis, said)) catch e {
      return give_up("the report was lost: {e}")
    }

    diagnosis.verdict().exit_code
  }
}
