// The servers that are never to be promoted, from end to end.
import server/scenarios { CommandResult, becomes_true, read_file, run_command, wait }
import ./scenes { log_of, options, start_steward, with_tool }
import ./world { World, change, crash, promote_by_hand }

with World = world.Servers.new(3)

test "status names each never-promote server once, in the order of --server" with scenarios {
  with_tool(() => {
    never_promote = "--never-promote db3 --never-promote db1 --never-promote db3"
    expect run_command("{options()} {never_promote} status") == CommandResult {
      stdout: """
        db1 accepts writes (era 1, position 0)
        db2 follows db1 (era 1, position 0, applied 0)
        db3 follows db1 (era 1, position 0, applied 0)
        the primary is db1, in era 1
        db1 is never to be promoted
        db3 is never to be promoted
        the last known position is 0

        """,
    }
  })
}

test "a never-promote name that isn't one of the servers is a wrong command line" with scenarios {
  with_tool(() => {
    name = each("db9", "DB2", "db2,db3")
    command = each("watch", "status", "adopt db1", "switchover db3")
    result = run_command("{options()} --never-promote db2 --never-promote {name} {command}")
    expect result.exit_code == 2 and result.stdout == "" and result.stderr.contains(name)
    expect read_file("state/state.json") is none
  })
}

test "--never-promote isn't saved" with scenarios {
  with_tool(() => {
    _ = start_steward("--never-promote db2")
    expect read_file("state/state.json") is some(saved) and not saved.contains("db2")
    expect not run_command("{options()} status").stdout.contains("never")
  })
}

// db2 gets 3 more records than db3, and applies none of them.
fn put_db2_ahead() {
  change("db2", (edit server) => server.is_applying = false)
  change("db3", (edit server) => server.is_linked = false)
  World.write(3)
}

test "a failover passes over a never-promote copy that has more records" with scenarios {
  with_tool(() => {
    put_db2_ahead()
    process = start_steward("--never-promote db1 --never-promote db2 --max-lag 3")
    wait(20s)
    expect World.commands().is_empty()

    crash("db1")
    wait(20s)
    expect World.commands() == ["shut-out db1", "shut-out db1", "promote db3 2"]
    expect log_of(process).ends_with("db2 is set aside: its history has diverged")
  })
}

const no_copy_allowed = "waiting: the only fit copies are never to be promoted"

test "no failover begins if only a never-promote copy is fit" with scenarios {
  with_tool(() => {
    put_db2_ahead()
    process = start_steward("--never-promote db2 --max-lag 2")
    crash("db1")
    wait(30s)
    expect World.commands().is_empty() and log_of(process).ends_with(no_copy_allowed)

    result = run_command("{options()} --never-promote db2 --max-lag 2 status")
    expect result.exit_code == 3 and result.stdout.ends_with("position is 3\n{no_copy_allowed}\n")
  })
}

const successor_not_allowed = "waiting: the successor is never to be promoted"

test "a successor that --never-promote names after it was chosen is neither promoted nor replaced"
    with scenarios {
  with_tool(() => {
    put_db2_ahead()
    first = start_steward("--max-lag 3")
    crash("db1")
    wait(20s)
    first.signal(:kill)

    second = start_steward("--never-promote db2 --max-lag 3")
    change("db2", (edit server) => server.is_applying = true)
    wait(30s)
    expect World.commands() == ["shut-out db1"] and log_of(second).ends_with(successor_not_allowed)
    expect run_command("{options()} --never-promote db2 status").stdout
      .ends_with("{successor_not_allowed}\n")

    second.signal(:kill)
    _ = start_steward("--max-lag 3")
    expect World.server("db2").accepts_writes()
  })
}

test "if its promotion has already worked, it's the primary" with scenarios {
  with_tool(() => {
    first = start_steward()
    crash("db1")
    expect becomes_true(20s, () => World.server("db2").is_primary)
    first.signal(:kill)
    expect not log_of(first).contains("the primary is db2")

    expect log_of(start_steward("--never-promote db2")).contains("the primary is db2, in era 2")
    expect World.commands() == ["shut-out db1", "shut-out db1", "promote db2 2", "repoint db3 db2"]
  })
}

test "a never-promote copy has a vote, and is repointed" with scenarios {
  with_tool(() => {
    _ = start_steward("--never-promote db2")
    change("db2", (edit server) => server.is_reachable = false)
    crash("db1")
    wait(30s)
    expect World.commands().is_empty()

    change("db2", (edit server) => server.is_reachable = true)
    wait(20s)
    expect World.commands() == ["shut-out db1", "shut-out db1", "promote db3 2", "repoint db2 db3"]
  })
}

test "adopt ignores --never-promote" with scenarios {
  with_tool(() => {
    start_steward().signal(:kill)
    crash("db1")
    promote_by_hand("db2", 2)
    expect run_command("{options()} --never-promote db2 adopt db2")
      == CommandResult { stdout: "the primary is db2, in era 2\n" }
  })
}
