// The operator's program, which is the steward's only way to reach a server.
import cli
import exec { any_argument }
import io
import tasks
import ./history { EraNumber }
import ./poll { Answer, Name, Poll, Report }

pub data Driver { program: cli.Setting, poll_timeout: Duration, command_timeout: Duration }

// A command that failed may still have taken effect, so each has to be safe to repeat.
pub type Outcome = done | failed(why: Text)

// More than this could run out of processes or open files.
pub const max_commands_at_once = 64

// How long to go on reading once the driver has exited, if something still holds its output open.
const read_after = 200ms

// The driver may leave a process running on purpose, such as a shared SSH connection. But if it's
// stopped, all that it started is stopped too.
fn start_options() -> exec.Start {
  exec.Start { group: :tree_until_exit, overrides: exec.any_environment() }
}

// Asks all the servers at once, so that one that hangs costs just one timeout.
pub fn Driver.poll(self, servers: [Name]) -> Poll {
  claim if succeeds {
    result.reports.size == servers.size
      and every i in 0..servers.size { result.reports[i].server == servers[i] }
  }

  reports = tasks.map(servers, max_tasks: max_commands_at_once, server => {
    Report { server, answer: @ask(server) }
  })

  // After a cancel every server looks silent, and nothing may be concluded from that.
  if tasks.is_canceled() { fail NoAnswer {} }
  Poll { reports }
}

fn Driver.ask(self, server: Name) -> Answer {
  program = @program.setting()
  result = exec.run(
    "{program} status {any_argument(server)}",
    exec.Start { ..start_options(), has_side_effects: false },
    timeout: @poll_timeout,
    stop: exec.StopOptions { grace: 0s, read_after },
  ) catch e {
    e.result
  }

  // Output that was cut short isn't valid JSON, so it can't pass for an answer.
  if result.status is :exited(0) { return poll.parse_answer(result.unchecked_output) }
  reason = describe_ending(result.status)
  errors = result.error.utf8_lossy()
  :silent(if errors.trim().lines().last() is some(line) { "{reason}: {line}" } else { reason })
}

pub fn Driver.shut_out(self, server: Name) -> Outcome {
  claim if result is :done {
    any Driver.command(_, words) returned :done {
      words.size == 2 and words[0] == "shut-out" and words[1] == server
    }
  }

  @command(["shut-out", server])
}

pub fn Driver.promote(self, server: Name, era: EraNumber) -> Outcome {
  @command(["promote", server, "{era}"])
}

pub fn Driver.repoint(self, server: Name, primary: Name) -> Outcome {
  @command(["repoint", server, primary])
}

pub fn Driver.stop_writes(self, server: Name) -> Outcome { @command(["stop-writes", server]) }

pub fn Driver.resume_writes(self, server: Name) -> Outcome { @command(["resume-writes", server]) }

// What the command prints on standard error is passed on to the steward's log. If it wrote there
// itself, a log that's closed or full would make it fail.
fn Driver.command(self, words: [Text]) -> Outcome {
  // Only an exit with 0 confirms anything.
  claim if result is :done {
    (any exec.run returned ran { ran.status is :exited(0) })
      or any exec.run failed stopped { stopped.result.status is :exited(0) }
  }

  program = @program.setting()
  result = exec.run(
    "{program} {any_argument(words)}",
    exec.Start { ..start_options(), output: :discard },
    timeout: @command_timeout,
    stop: exec.StopOptions { read_after },
  ) catch e {
    e.result
  }

  if not result.error.is_empty() { io.print_error(result.error.trim_end().utf8_lossy()) }
  if result.status is :exited(0) { :done } else { :failed(describe_ending(result.status)) }
}

fn describe_ending(status: exec.ExitStatus) -> Text {
  match status {
    :exited(code) => "the driver exited with {code}"
    :killed(signal) => "the driver was killed by signal {signal}"
    :timed_out => "the driver timed out"
    :not_runnable => "the driver isn't a program"
    :failed(cause) => "the driver couldn't be run: {cause}"
    :needs_terminal => "the driver needed a terminal"
    :too_large | :canceled => "the driver was stopped"
  }
}
