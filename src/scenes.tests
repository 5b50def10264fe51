// Helpers for the tests that run the real main against the servers in world.tests.
import server/scenarios { CommandResult, HostProcess, run_command, start_command, wait }
import ./main
import ./world { World }

// The options that every command needs, with all the servers that there are.
pub fn options() -> Text {
  servers = World.servers().map(server => "-s {server.name}").join(" ")
  "--state state --driver ./driver {servers}"
}

pub fn with_tool(scene: fn()) {
  scenarios.run(main.main, autostart: false, other_programs: _ => world.drive(), scene)
}

// Starts a command that acts as a steward, and tells the referee its --max-lag and --never-promote.
fn launch(more_options: Str, command: Str) -> HostProcess {
  max_lag = more_options.cut_text("--max-lag ").1 else "0"
  World.set_max_lag(max_lag.cut(' ').0.to_int() else panic("a lag is a number"))
  mentions = more_options.split_text("--never-promote ").list()[1..]
  World.set_never_promote(mentions.map(rest => "{rest.cut(' ').0}"))
  World.note_start()
  start_command("{options()} {more_options} {command}")
}

pub fn launch_steward(more_options: Str) -> HostProcess { launch(more_options, "watch") }

// This is for when no steward is watching.
pub fn launch_switchover(name: Str, more_options: Str = "") -> HostProcess {
  World.note_request(name)
  launch(more_options, "switchover {name}")
}

// And this is for when one is, or may be.
pub fn ask_for_switchover(name: Str, more_options: Str = "") -> HostProcess {
  World.note_request(name)
  start_command("{options()} {more_options} switchover {name}")
}

pub fn switched_to(name: Str) -> CommandResult {
  CommandResult { stdout: "the primary is {name}, in era 2\ndb1 is shut out\n" }
}

pub fn failed_with(message: Str) -> CommandResult {
  CommandResult { exit_code: 1, stderr: "steward: {message}\n" }
}

pub fn refused(name: Str, why: Str) -> CommandResult {
  failed_with("can't switch over to {name}: {why}")
}

pub fn called_off(why: Str) -> CommandResult { failed_with("the switchover was called off: {why}") }

// Waits for the command to end. Only the last line of its standard error is kept, if it fails.
pub fn result_of(process: HostProcess) -> CommandResult {
  exit_code = process.wait_for_exit(2m) else panic("it's still running: {process.stderr()}")
  errors = process.stderr()
  stderr = if exit_code != 0 and errors.lines().last() is some(line) { "{line}\n" } else { "" }
  CommandResult { exit_code, stdout: process.stdout(), stderr }
}

// Starts a steward, and lets it see the servers as they are.
pub fn start_steward(more_options: Str = "") -> HostProcess {
  process = launch_steward(more_options)
  wait(2s)
  process
}

pub fn adopt_by_hand(name: Str) -> CommandResult {
  World.note_start()
  result = run_command("{options()} adopt {name}")
  if result.exit_code == 0 { World.note_adoption(name) }
  result
}

pub fn status_prints(line: Str) -> Bool {
  run_command("{options()} status").stdout.lines().has(line)
}

// Whether `status` prints this line, and also exits as it does when something needs attention.
pub fn status_warns(line: Str) -> Bool {
  result = run_command("{options()} status")
  result.exit_code == 3 and result.stdout.lines().has(line)
}

// Its log, without the times.
pub fn log_of(process: HostProcess) -> Text {
  log = process.stderr()
  log.lines().map(line => line.cut(' ').1 else line).join("\n")
}
