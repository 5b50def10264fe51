// The servers that are never to be promoted, from end to end.
import server/scenarios { CommandResult, read_file, run_command }
import ./scenes { options, start_steward, with_tool }
import ./world { World }

with World = world.Servers.new(3)

test "status names each listed server once, in the order of --server" with scenarios {
  with_tool(() => {
    list = "--never-promote db3 --never-promote db1 --never-promote db3"
    expect run_command("{options()} {list} status") == CommandResult {
      stdout: """
        db1 accepts writes (era 1, position 0)
        db2 follows db1 (era 1, position 0, applied 0)
        db3 follows db1 (era 1, position 0, applied 0)
        the primary is db1, in era 1
        db1 is never to be promoted
        db3 is never to be promoted
        the last known position is 0

        """,
    }
  })
}

test "a listed name that isn't one of the servers is a wrong command line" with scenarios {
  with_tool(() => {
    name = each("db9", "DB2", "db2,db3")
    command = each("watch", "status", "adopt db1", "switchover db3")
    result = run_command("{options()} --never-promote db2 --never-promote {name} {command}")
    expect result.exit_code == 2 and result.stdout == "" and result.stderr.contains(name)
    expect read_file("state/state.json") is none
  })
}

test "the list isn't saved" with scenarios {
  with_tool(() => {
    _ = start_steward("--never-promote db2")
    expect read_file("state/state.json") is some(saved) and not saved.contains("db2")
    expect not run_command("{options()} status").stdout.contains("never")
  })
}
