// Failovers, from end to end.
import server/scenarios { HostProcess, becomes_true, run_command, wait }
import ./scenes { log_of, options, start_steward, with_tool }
import ./world { Server, World, change, crash, promote_by_hand }

with World = world.Servers.new(3)

test "a dead primary is shut out once the patience has run out" with scenarios {
  with_tool(() => {
    _ = start_steward()
    crash("db1")
    wait(9s)
    expect World.commands().is_empty()
    wait(4s)
    expect World.commands().first() == "shut-out db1"
  })
}

test "short outages don't add up to a failover" with scenarios {
  with_tool(() => {
    _ = start_steward()
    for _ in 0..3 {
      crash("db1")
      wait(8s)
      change("db1", (edit server) => server.is_up = true)
      wait(2s)
    }

    expect World.commands().is_empty()
  })
}

test "a primary that the steward or the copies can still reach is left alone" with scenarios {
  with_tool(() => {
    process = start_steward()
    change("db1", (edit server) => server.is_reachable = false)
    wait(30s)
    expect log_of(process).ends_with("waiting: db2 is still in contact with the primary")

    change("db1", (edit server) => {
      server.is_reachable = true
      server.is_linked = false
    })

    wait(30s)
    expect World.commands().is_empty()
  })
}

test "the primary isn't shut out if every copy trails too far" with scenarios {
  with_tool(() => {
    change("db1", (edit server) => server.is_linked = false)
    World.write(6)
    process = start_steward("--max-lag 5")
    crash("db1")
    wait(30s)
    expect World.commands().is_empty()
    expect log_of(process).ends_with("no sound copy is close enough to the last known position")
  })
}

test "a failover is called off if the primary comes back before it's shut out" with scenarios {
  with_tool(() => {
    process = start_steward()
    change("db1", (edit server) => server.refuses = ["shut-out"])
    crash("db1")
    wait(30s)
    expect World.commands().size > 1 and World.commands().all(command => command == "shut-out db1")

    change("db1", (edit server) => server.is_up = true)
    wait(2s)
    change("db1", (edit server) => server.refuses = [])
    wait(30s)
    expect World.server("db1").is_up and log_of(process).ends_with("the primary is db1, in era 1")
  })
}

test "a shut-out that times out isn't confirmed" with scenarios {
  with_tool(() => {
    process = start_steward("--command-timeout 2s")
    change("db1", (edit server) => server.hangs_on = ["shut-out"])
    crash("db1")
    wait(30s)
    expect World.commands().all(command => command == "shut-out db1")
    expect log_of(process).ends_with("couldn't shut out db1: the driver timed out")
  })
}

// db2 has 5 of the primary's 9 records, and db3 has 8.
fn fall_behind() {
  World.write(5)
  change("db2", (edit server) => server.is_linked = false)
  World.write(3)
  change("db3", (edit server) => server.is_linked = false)
  World.write(1)
}

// The steward has seen the primary's last position, and then the primary dies.
fn lose_primary(more_options: Str = "--max-lag 4") -> HostProcess {
  fall_behind()
  process = start_steward(more_options)
  crash("db1")
  for name in ["db2", "db3"] { change(name, (edit server) => server.is_linked = true) }
  process
}

test "the best copy is promoted, and the other is repointed" with scenarios {
  with_tool(() => {
    process = lose_primary("--max-lag 1")
    wait(20s)
    expect World.commands() == ["shut-out db1", "shut-out db1", "promote db3 2", "repoint db2 db3"]
    expect World.server("db2").records.size == 8
    expect log_of(process).ends_with("""
      db1 doesn't answer: the driver exited with 1: connection refused
      waiting: the primary is lost, but may yet come back
      failing over from db1
      shutting out db1
      failing over from db1 to db3
      db1 is shut out
      promoting db3; the last known position is 9
      db3 accepts writes
      the primary is db3, in era 2
      repointing db2 to db3
      db2 follows db3
      """)
  })
}

test "the successor catches up first, and a restart doesn't change who it is" with scenarios {
  with_tool(() => {
    change("db3", (edit server) => server.is_applying = false)
    process = lose_primary()
    wait(20s)
    expect log_of(process).ends_with("the successor is still applying its records")

    // By now db2 would be the better choice, and then the only one.
    process.signal(:kill)
    change("db2", (edit server) => server.records = World.server("db3").records)
    crash("db3")
    again = start_steward("--max-lag 4")
    wait(20s)
    expect log_of(again).ends_with("the successor doesn't answer as a sound copy")

    World.put(Server { ..World.server("db3"), is_up: true, is_applying: true })
    wait(5s)
    expect World.commands() == ["shut-out db1", "shut-out db1", "promote db3 2", "repoint db2 db3"]
  })
}

test "a promotion that stops halfway is finished, in the same era" with scenarios {
  with_tool(() => {
    change("db3", (edit server) => server.stops_halfway = true)
    process = lose_primary()
    wait(20s)
    process.signal(:kill)
    change("db3", (edit server) => server.stops_halfway = false)
    _ = start_steward("--max-lag 4")
    wait(2s)
    expect World.server("db3").is_primary and World.server("db3").eras == [(1, 0), (2, 8)]
    expect World.server("db2").source == "db3"
  })
}

test "it's finished even if a silent copy has followed the successor into that era" with scenarios {
  with_tool(() => {
    change("db3", (edit server) => server.stops_halfway = true)
    _ = lose_primary()
    wait(20s)
    World.put(Server { ..World.server("db2"), source: "db3", refuses: ["status"] })
    change("db3", (edit server) => server.stops_halfway = false)
    wait(4s)
    expect World.server("db3").is_primary and World.server("db2").eras == [(1, 0), (2, 8)]
  })
}

test "a silent copy that may be the best is waited for, until the patience runs out"
    with scenarios {
  with_tool(() => {
    process = lose_primary()
    expect becomes_true(20s, () => World.commands() == ["shut-out db1"])
    crash("db3")
    wait(8s)
    expect log_of(process).ends_with("db3 may have more records than the copies that answered")

    comes_back = each(true, false)
    change("db3", (edit server) => server.is_up = comes_back)
    wait(6s)
    expect World.server(if comes_back { "db3" } else { "db2" }).is_primary
  })
}

test "an old primary that's switched back on holds up the promotion" with scenarios {
  with_tool(() => {
    change("db3", (edit server) => server.is_applying = false)
    _ = lose_primary()
    wait(20s)

    // Either the steward sees it, or the copies do, or shutting it out fails.
    match each(0..3) {
      0 => change("db1", (edit server) => {
        server.has_broken_switch = true
        server.is_linked = false
      })
      1 => change("db1", (edit server) => {
        server.has_broken_switch = true
        server.is_reachable = false
      })
      else => World.put(Server {
        ..World.server("db1"),
        refuses: ["status", "shut-out"],
        is_linked: false,
      })
    }

    change("db1", (edit server) => server.is_up = true)
    change("db3", (edit server) => server.is_applying = true)
    wait(20s)
    expect World.commands().all(command => command == "shut-out db1")

    change("db1", (edit server) => {
      server.has_broken_switch = false
      server.refuses = []
    })

    wait(20s)
    expect World.server("db3").is_primary and not World.server("db1").is_up
  })
}

test "records that reach the successor just before the last shut-out are applied too"
    with scenarios {
  with_tool(() => {
    _ = start_steward()
    change("db2", (edit server) => server.is_applying = false)
    World.put(Server { ..World.server("db1"), is_up: false, is_reachable: false })
    expect becomes_true(30s, () => World.commands() == ["shut-out db1"])

    // The copies have answered the next poll, which is still waiting for db1.
    wait(2s)
    change("db1", (edit server) => server.is_up = true)
    World.write(3)
    wait(10s)
    expect not World.server("db2").is_primary

    change("db2", (edit server) => server.is_applying = true)
    wait(10s)
    expect World.server("db2").eras == [(1, 0), (2, 3)]
  })
}

test "a successor that turns out to trail too far is neither promoted nor replaced" with scenarios {
  with_tool(() => {
    change("db3", (edit server) => server.is_applying = false)
    process = lose_primary()
    wait(20s)
    World.put(Server { ..World.server("db1"), is_up: true, is_linked: false })
    World.write(4)
    change("db3", (edit server) => server.is_applying = true)
    wait(20s)
    expect World.commands().all(command => command == "shut-out db1")
    expect log_of(process).ends_with("the successor trails the last known position too far")
  })
}

test "the old primary is kept out until it has been rebuilt" with scenarios {
  with_tool(() => {
    process = lose_primary()
    wait(20s)
    change("db1", (edit server) => server.is_up = true)
    wait(2s)
    expect not World.server("db1").is_up

    World.put(Server { ..World.server("db1"), is_up: true, is_primary: false })
    wait(2s)
    expect log_of(process).ends_with("db1 is set aside: its history has diverged")
    expect not World.commands().has("repoint db1 db3")

    World.put(Server { name: "db1", source: "db3" })
    wait(2s)
    expect run_command("{options()} status").exit_code == 0
  })
}

test "a second failover follows the first" with scenarios {
  with_tool(() => {
    _ = lose_primary()
    wait(20s)
    World.write(2)
    crash("db3")
    wait(20s)
    expect World.server("db2").eras == [(1, 0), (2, 8), (3, 10)]
  })
}

test "an earlier primary that came back unseen is shut out before the next promotion"
    with scenarios {
  with_tool(() => {
    _ = lose_primary()
    wait(20s)
    World.put(Server { ..World.server("db1"), is_up: true, refuses: ["status", "shut-out"] })
    crash("db3")
    wait(20s)
    expect not World.server("db2").is_primary

    change("db1", (edit server) => server.refuses = ["status"])
    wait(5s)
    expect World.server("db2").is_primary and not World.server("db1").is_up
  })
}

test "the successor gets another era if a person has used its own meanwhile" with scenarios {
  with_tool(() => {
    for name in ["db2", "db3"] { change(name, (edit server) => server.is_applying = false) }
    World.write(5)
    process = start_steward()
    crash("db1")
    wait(20s)

    // db3 takes writes in era 2 for a while, and is then made a copy again.
    promote_by_hand("db3", 2)
    World.write(3)
    change("db3", (edit server) => server.is_primary = false)
    wait(2s)
    if each(false, true) { crash("db3") }
    change("db2", (edit server) => server.is_applying = true)
    wait(5s)
    change("db3", (edit server) => server.is_up = true)
    wait(5s)
    expect World.commands() == ["shut-out db1", "shut-out db1", "promote db2 3"]
    expect log_of(process).contains("db3 is set aside: its history has diverged")
  })
}

test "a copy is pointed at a primary that stepped down once that is silent, so that it can vote"
    with scenarios {
  with_tool(() => {
    World.write(5)
    _ = start_steward()
    World.put(Server { name: "db1" })
    change("db3", (edit server) => server.source = none)
    wait(20s)
    expect World.commands().is_empty()

    crash("db1")
    wait(20s)
    expect World.commands().first() == "repoint db3 db1" and World.server("db2").is_primary
  })
}
