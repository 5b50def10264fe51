// These tests run the real main on a simulated machine, against the servers in world.tests.
import server/scenarios {
  CommandResult, HostProcess, checkpoint, read_file, run_command, set_disk_fault, start_command,
  wait, write_file,
}
import ./scenes { failed_with, log_of, options, start_steward, with_tool }
import ./world { World, change, crash }

with World = world.Servers.new(3)

test "status prints what each server says" with scenarios {
  with_tool(() => {
    change("db3", (edit server) => server.is_applying = false)
    World.write(7)
    expect run_command("{options()} status") == CommandResult {
      stdout: """
        db1 accepts writes (era 1, position 7)
        db2 follows db1 (era 1, position 7, applied 7)
        db3 follows db1 (era 1, position 7, applied 0)
        the primary is db1, in era 1
        the last known position is 7

        """,
    }
  })
}

test "servers that hang are waited for together" with scenarios {
  with_tool(() => {
    crash("db1")
    for name in ["db2", "db3"] { change(name, (edit server) => server.is_reachable = false) }
    began = checkpoint().at
    expect run_command("{options()} status").stdout == """
      db1 doesn't answer: the driver exited with 1: connection refused
      db2 doesn't answer: the driver timed out
      db3 doesn't answer: the driver timed out
      no primary is known, until exactly one server accepts writes

      """
    expect checkpoint().at - began < 4000
  })
}

test "a wrong command line is refused" with scenarios {
  with_tool(() => {
    arguments = each("-s db1", "-s db1 -s db1", "-s db1 -s a/b", "-s db1 -s db2 --poll-timeout 0s")
    expect run_command("--state state --driver ./driver {arguments} status").exit_code == 2
  })
}

test "watch reports each change once" with scenarios {
  with_tool(() => {
    process = start_steward()
    World.write(3)
    change("db3", (edit server) => server.eras.push((2, 3)))
    wait(5s)
    expect run_command("{options()} status").exit_code == 3
    change("db3", (edit server) => server.eras.truncate(1))
    wait(5s)
    expect run_command("{options()} status").exit_code == 0
    expect log_of(process) == """
      db1 accepts writes
      db2 follows db1
      db3 follows db1
      the primary is db1, in era 1
      db3 has lost contact with db1
      db3 is set aside: its history has diverged
      db3 follows db1
      """
  })
}

test "the last known position outlasts the steward and the primary" with scenarios {
  with_tool(() => {
    change("db1", (edit server) => server.is_linked = false)
    World.write(9)
    process = start_steward()
    process.signal(:term)
    expect process.wait_for_exit(1s) == 143
    crash("db1")
    expect run_command("{options()} status").stdout.contains("the last known position is 9\n")
  })
}

test "status says what holds up a failover, and changes nothing" with scenarios {
  with_tool(() => {
    start_steward().signal(:kill)
    saved = read_file("state/state.json")
    for name in ["db1", "db2"] { crash(name) }
    result = run_command("{options()} status")
    expect result.exit_code == 3
    expect result.stdout.ends_with("only 1 of the 2 copies needed have lost the primary\n")

    change("db2", (edit server) => server.is_up = true)
    expect run_command("{options()} status").stdout.ends_with("the last known position is 0\n")
    expect World.commands().is_empty() and read_file("state/state.json") == saved
  })
}

test "status judges the copies by --max-lag" with scenarios {
  with_tool(() => {
    change("db1", (edit server) => server.is_linked = false)
    World.write(2)
    start_steward().signal(:kill)
    crash("db1")
    expect run_command("{options()} --max-lag 1 status").stdout.contains("no sound copy is close")
    expect not run_command("{options()} --max-lag 2 status").stdout.contains("waiting")
  })
}

test "nothing is concluded from a poll that a signal cuts short" with scenarios {
  with_tool(() => {
    process = start_steward("--poll-timeout 1m")
    log = log_of(process)
    change("db1", (edit server) => server.is_reachable = false)
    wait(5s)
    process.signal(:term)
    expect process.wait_for_exit(1s) == 143 and log_of(process) == log
  })
}

test "a second steward refuses to start" with scenarios {
  with_tool(() => {
    _ = start_steward()
    expect run_command("{options()} watch") == failed_with("another steward is using state")
  })
}

test "a steward refuses to start on a damaged state, or without its primary" with scenarios {
  with_tool(() => {
    start_steward().signal(:kill)
    expect run_command("--state state --driver ./driver -s db2 -s db3 watch")
      == failed_with("the primary, db1, has to be one of the servers")

    write_file("state/state.json", "\{")
    result = run_command("{options()} watch")
    expect result.exit_code == 1 and result.stderr.contains("is damaged")
    expect read_file("state/state.json") == "\{"
  })
}

test "a state that contradicts itself counts as damaged" with scenarios {
  with_tool(() => {
    start_steward().signal(:kill)
    saved = read_file("state/state.json") else panic("it was saved")
    (phase, shut_out) = each(
      (`"watching"`, `["db1"]`),
      (`"choosing"`, `[]`),
      (`{"promoting":{"server":"db2","era":2}}`, `[]`),
      (`{"promoting":{"server":"db1","era":2}}`, `["db1"]`),
    )

    write_file("state/state.json", saved.replace(`"watching"`, phase).replace(`[]`, shut_out))
    result = run_command("{options()} watch")
    expect result.exit_code == 1 and result.stderr.contains("is damaged: breaks a rule")
    expect World.commands().is_empty()
  })
}

test "a copy that follows the wrong server is repointed, until that works" with scenarios {
  with_tool(() => {
    change("db3", (edit server) => {
      server.source = "db2"
      server.refuses = ["repoint"]
    })

    process = start_steward()
    expect log_of(process).count("couldn't repoint db3: the driver exited with 1") == 1
    change("db3", (edit server) => server.refuses = [])
    wait(2s)
    expect World.server("db3").source == "db1"
    expect World.commands().all(command => command == "repoint db3 db1")
  })
}

test "nothing is done while the state can't be saved" with scenarios {
  with_tool(() => {
    process = start_steward()
    set_disk_fault(:full)
    change("db3", (edit server) => server.source = none)
    wait(5s)
    expect World.commands().is_empty()
    expect log_of(process).contains("can't act until the state is saved")

    set_disk_fault(:ok)
    wait(2s)
    expect World.commands() == ["repoint db3 db1"]
  })
}
