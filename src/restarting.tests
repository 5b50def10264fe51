// How `watch` carries on with a switchover from db1 to db3 that it finds in the saved state.
import server/scenarios { HostProcess, becomes_true, run_command, wait, write_file }
import ./scenes {
  adopt_by_hand, failed_with, launch_steward, log_of, options, status_warns, with_tool,
}
import ./world { Server, World, change, crash, promote_by_hand }

with World = world.Servers.new(3)

// The format is spelled out, since a later build has to finish what this one began.
const begun = `{"primary":"db1","known":{"eras":[{"number":1,"after":0}],"position":0},`
  + `"switchover":{"server":"db3","step":"draining"}}`

fn restart(more_options: Str = "--max-lag 50") -> HostProcess {
  write_file("state/state.json", begun)
  World.note_request("db3")
  launch_steward(more_options)
}

// db3 lacks 5 records until it's linked again.
fn hold_db3_back() {
  change("db3", (edit server) => server.is_linked = false)
  World.write(5)
}

fn let_db3_catch_up() { change("db3", (edit server) => server.is_linked = true) }

test "the primary is shut out once the successor has every record" with scenarios {
  with_tool(() => {
    hold_db3_back()
    process = restart()
    wait(5s)
    expect World.commands() == ["stop-writes db1"]
      and status_warns("switching over from db1 to db3")

    let_db3_catch_up()
    wait(5s)
    expect World.commands()[1..]
      == ["shut-out db1", "shut-out db1", "promote db3 2", "repoint db2 db3"]
    expect World.server("db3").records.size == 5
    expect log_of(process).ends_with("""
      switching over from db1 to db3
      stopping writes on db1
      db1 is a copy that follows nobody
      waiting: the successor trails the last known position too far
      db3 follows db1
      shutting out db1
      db1 is shut out
      db1 doesn't answer: the driver exited with 1: connection refused
      db2 has lost contact with db1
      db3 has lost contact with db1
      promoting db3; the last known position is 5
      db3 accepts writes
      the primary is db3, in era 2
      repointing db2 to db3
      db2 follows db3
      """)
  })
}

test "a restart gives it a fresh patience, and then the call-off outlasts another" with scenarios {
  with_tool(() => {
    hold_db3_back()
    change("db1", (edit server) => server.refuses = ["resume-writes"])
    first = restart()
    wait(8s)
    first.signal(:kill)
    second = launch_steward("")
    wait(8s)
    expect World.commands() == ["stop-writes db1"]

    wait(5s)
    expect status_warns("calling off the switchover from db1 to db3")
    second.signal(:kill)
    let_db3_catch_up()
    change("db1", (edit server) => server.refuses = [])
    _ = launch_steward("")
    wait(5s)
    expect World.commands()[1..].all(command => command == "resume-writes db1")
    expect run_command("{options()} status").exit_code == 0
  })
}

test "it's called off if stop-writes fails, whether or not that took effect" with scenarios {
  with_tool(() => {
    took_effect = each(false, true)
    change("db1", (edit server) => {
      if took_effect {
        server.fails_after = ["stop-writes"]
      } else {
        server.refuses = ["stop-writes"]
      }
    })

    process = restart()
    wait(5s)
    expect World.commands().size == (if took_effect { 2 } else { 1 })
    expect World.server("db1").accepts_writes()
    expect log_of(process).contains("""
      calling off the switchover from db1 to db3
      can't finish the switchover: the primary's writes couldn't be stopped: the driver exited with 1
      """)
  })
}

test "a signal during stop-writes only interrupts it" with scenarios {
  with_tool(() => {
    change("db1", (edit server) => server.hangs_on = ["stop-writes"])
    process = restart()
    wait(5s)
    process.signal(:term)
    expect process.wait_for_exit(10s) == 143 and status_warns("switching over from db1 to db3")
  })
}

test "a shut-out that worked and then failed is repeated" with scenarios {
  with_tool(() => {
    change("db1", (edit server) => server.fails_after = ["shut-out"])
    _ = restart()
    wait(4s)
    change("db1", (edit server) => server.fails_after = [])
    wait(4s)
    expect World.server("db3").accepts_writes()
  })
}

test "a confirmed shut-out is saved at once, and is never called off" with scenarios {
  with_tool(() => {
    first = restart()
    expect becomes_true(5s, () => World.commands().has("shut-out db1"))
    wait(100ms)
    first.signal(:kill)
    crash("db3")
    change("db1", (edit server) => server.is_up = true)
    _ = launch_steward("")
    wait(30s)
    expect not World.commands().has("resume-writes db1")
    expect status_warns("switching over from db1 to db3")
  })
}

test "a primary that dies meanwhile is failed over, a whole patience after the call-off"
    with scenarios {
  with_tool(() => {
    hold_db3_back()
    _ = restart()
    wait(2s)
    crash("db1")
    wait(16s)
    expect not World.commands().has("shut-out db1")
    wait(8s)
    expect World.server("db2").accepts_writes()
  })
}

test "its successor has to be one of the servers, and adopt gives it up" with scenarios {
  with_tool(() => {
    hold_db3_back()
    process = restart()
    wait(2s)
    process.signal(:kill)
    expect run_command("--state state --driver ./driver -s db1 -s db2 watch")
      == failed_with("the successor, db3, has to be one of the servers")

    promote_by_hand("db2", 2)
    expect adopt_by_hand("db2").stdout == "the primary is db2, in era 2\n"
    _ = launch_steward("")
    wait(20s)
    expect World.commands() == ["stop-writes db1", "repoint db1 db2", "repoint db3 db2"]
  })
}

// db1 is switched on again after its maintenance.
fn bring_db1_back() {
  change("db1", (edit server) => server.is_up = true)
  wait(3s)
}

test "the old primary stays shut out, and rejoins unaided once it's back as a copy" with scenarios {
  with_tool(() => {
    first = restart()
    wait(10s)
    World.write(3)
    first.signal(:kill)
    _ = launch_steward("")
    expect status_warns("db1 is shut out")

    bring_db1_back()
    expect World.commands().last() == "repoint db1 db3"
    expect run_command("{options()} status").exit_code == 0
  })
}

test "it isn't repointed if it has taken writes since" with scenarios {
  with_tool(() => {
    _ = restart()
    wait(10s)
    World.put(Server { ..World.server("db1"), is_up: true, is_primary: true })
    World.write(1)
    wait(3s)
    expect not World.server("db1").is_up

    change("db1", (edit server) => server.is_primary = false)
    bring_db1_back()
    expect status_warns("db1 is set aside: its history has diverged")
    expect not World.commands().has("repoint db1 db3")
  })
}

test "nor if it was a failover that shut it out, once the switchover was called off"
    with scenarios {
  with_tool(() => {
    hold_db3_back()
    _ = restart()
    wait(2s)
    crash("db1")
    wait(30s)
    bring_db1_back()
    expect status_warns("db1 is shut out") and status_warns("the primary is db2, in era 2")
    expect not World.commands().has("repoint db1 db2")
  })
}
