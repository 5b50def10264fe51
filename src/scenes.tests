// Helpers for the tests that run the real main against the servers in world.tests.
import server/scenarios { HostProcess, start_command, wait }
import ./main
import ./world

pub const options = "--state state --driver ./driver -s db1 -s db2 -s db3"

pub fn with_tool(scene: fn()) {
  scenarios.run(main.main, autostart: false, other_programs: _ => world.drive(), scene)
}

// Starts a steward, and lets it see the servers as they are.
pub fn start_steward(more_options: Str = "") -> HostProcess {
  process = start_command("{options} {more_options} watch")
  wait(2s)
  process
}

// Its log, without the times.
pub fn log_of(process: HostProcess) -> Text {
  log = process.stderr()
  log.lines().map(line => line.cut(' ').1 else line).join("\n")
}
