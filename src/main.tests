// These tests run the real main on a simulated machine, against the servers in world.tests.
import server/scenarios { CommandResult, checkpoint, run_command }
import ./world { World, change, crash }

with World = world.Servers.new(3)

const options = "--driver ./driver -s db1 -s db2 -s db3"

fn with_tool(scene: fn()) {
  scenarios.run(main, autostart: false, other_programs: _ => world.drive(), scene)
}

test "status prints what each server says" with scenarios {
  with_tool(() => {
    change("db3", (edit server) => server.is_applying = false)
    World.write(7)
    expect run_command("{options} status") == CommandResult {
      stdout: """
        db1 accepts writes (era 1, position 7)
        db2 follows db1 (era 1, position 7, applied 7)
        db3 follows db1 (era 1, position 7, applied 0)

        """,
    }
  })
}

test "servers that hang are waited for together" with scenarios {
  with_tool(() => {
    crash("db1")
    for name in ["db2", "db3"] { change(name, (edit server) => server.is_reachable = false) }
    began = checkpoint().at
    expect run_command("{options} status").stdout == """
      db1 doesn't answer: the driver exited with 1: connection refused
      db2 doesn't answer: the driver timed out
      db3 doesn't answer: the driver timed out

      """
    expect checkpoint().at - began < 4000
  })
}

test "a wrong command line is refused" with scenarios {
  with_tool(() => {
    arguments = each("-s db1", "-s db1 -s db1", "-s db1 -s a/b", "-s db1 -s db2 --poll-timeout 0s")
    expect run_command("--driver ./driver {arguments} status").exit_code == 2
  })
}
