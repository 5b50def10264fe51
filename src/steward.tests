// Failovers, from end to end.
import server/scenarios { wait }
import ./scenes { log_of, start_steward, with_tool }
import ./world { World, change, crash }

with World = world.Servers.new(3)

test "a dead primary is shut out once the patience has run out" with scenarios {
  with_tool(() => {
    _ = start_steward()
    crash("db1")
    wait(9s)
    expect World.commands().is_empty()
    wait(4s)
    expect World.commands().first() == "shut-out db1"
  })
}

test "short outages don't add up to a failover" with scenarios {
  with_tool(() => {
    _ = start_steward()
    for _ in 0..3 {
      crash("db1")
      wait(8s)
      change("db1", (edit server) => server.is_up = true)
      wait(2s)
    }

    expect World.commands().is_empty()
  })
}

test "a primary that the steward or the copies can still reach is left alone" with scenarios {
  with_tool(() => {
    process = start_steward()
    change("db1", (edit server) => server.is_reachable = false)
    wait(30s)
    expect log_of(process).ends_with("waiting: db2 is still in contact with the primary")

    change("db1", (edit server) => {
      server.is_reachable = true
      server.is_linked = false
    })

    wait(30s)
    expect World.commands().is_empty()
  })
}

test "the primary isn't shut out if every copy trails too far" with scenarios {
  with_tool(() => {
    change("db1", (edit server) => server.is_linked = false)
    World.write(6)
    process = start_steward("--max-lag 5")
    crash("db1")
    wait(30s)
    expect World.commands().is_empty()
    expect log_of(process).ends_with("no sound copy is close enough to the last known position")
  })
}

test "a failover is called off if the primary comes back before it's shut out" with scenarios {
  with_tool(() => {
    process = start_steward()
    change("db1", (edit server) => server.refuses = ["shut-out"])
    crash("db1")
    wait(30s)
    expect World.commands().size > 1 and World.commands().all(command => command == "shut-out db1")

    change("db1", (edit server) => server.is_up = true)
    wait(2s)
    change("db1", (edit server) => server.refuses = [])
    wait(30s)
    expect World.server("db1").is_up and log_of(process).ends_with("the primary is db1, in era 1")
  })
}
