// Failovers and switchovers under kills, power cuts, a bad disk and failing commands. The servers
// in world.tests and their referee check each command as it arrives.
import server/scenarios { becomes_true, wait }
import ./scenes { ask_for_switchover, launch_steward, log_of, start_steward, with_tool }
import ./world { Server, World, change, crash }

with World = world.Servers.new(3)

const quick = "--patience 1s --poll-timeout 1s --command-timeout 2s --max-lag 3"

fn successors() -> Set<Text> {
  Set.of(World.commands().filter(command => command.starts_with("promote")))
}

test "wherever a failover is interrupted, it ends with one successor" with scenarios {
  with_tool(() => {
    World.write(5)
    first = start_steward(quick)
    for name in ["db2", "db3"] { change(name, (edit server) => server.refuses = ["promote"]) }
    crash("db1")
    simulate(() => {
      wait(5s)
      first.signal(:kill)
    })

    // The copy that was told to take over now looks the worse one, so only what was saved can keep
    // the steward to it.
    told = if successors().has("promote db3 2") { "db3" } else { "db2" }
    for name in ["db2", "db3"] { change(name, (edit server) => server.refuses = []) }
    World.put(Server { ..World.server(told), applied: 0, is_applying: false })
    _ = start_steward(quick)
    wait(4s)
    change(told, (edit server) => server.is_applying = true)
    wait(4s)

    expect successors().size == 1
    expect World.server("db2").source == "db3" or World.server("db3").source == "db2"
  })
}

test "a primary counts as silent if the question never reaches it" with scenarios {
  with_tool(() => {
    World.write(5)
    _ = start_steward(quick)
    crash("db1")
    simulate(
      replay: "error(Exec.spawn, 1, failed(other)), error(Exec.spawn, 4, failed(other))",
      () => wait(5s),
    )

    expect World.server("db2").is_primary
  })
}

test "whatever fails as a failover ends, the next steward finishes it" with scenarios {
  with_tool(() => {
    World.write(5)
    change("db2", (edit server) => server.refuses = ["promote"])
    first = start_steward(quick)
    crash("db1")
    wait(4s)
    change("db2", (edit server) => server.refuses = [])
    simulate(() => {
      wait(3s)
      first.signal(:kill)
    })

    _ = start_steward(quick)
    wait(3s)
    expect successors() == Set.of(["promote db2 2"])
    expect World.server("db2").is_primary and World.server("db3").source == "db2"
  })
}

test "of three stewards that start together, one does the work" with scenarios {
  with_tool(() => {
    stewards = simulate(only: [], () => {
      started = List.filled_by(3, _ => launch_steward(quick))
      wait(3s)
      started
    })

    wait(10s)
    expect stewards.count(steward => steward.exit_code() is none) == 1
    crash("db1")
    wait(8s)
    expect World.commands() == ["shut-out db1", "shut-out db1", "promote db2 2", "repoint db3 db2"]
  })
}

const patient = "--patience 4s --poll-timeout 1s --command-timeout 2s --max-lag 50"

test "wherever a switchover is interrupted, it loses no record and leaves one primary"
    with scenarios {
  set_time_limit(120s)
  with_tool(() => {
    World.write(5)
    first = start_steward(patient)
    command = ask_for_switchover("db3")

    // The last records reach neither copy at first, though a failover could do without them.
    expect becomes_true(3s, () => World.commands() == ["stop-writes db1"])
    World.put(Server {
      ..World.server("db1"),
      records: World.server("db1").records + [-1],
      is_linked: false,
    })

    World.allow_lost_exits()
    simulate(() => {
      wait(1500ms)
      change("db1", (edit server) => server.is_linked = true)
      wait(4s)
      for process in [command, first] { process.signal(:kill) }
    })

    second = start_steward(patient)
    wait(10s)

    // A fault can hide the driver's exit code, so only a steward's log shows what was confirmed to
    // it.
    for process in [first, command, second] {
      expect not (log_of(process).cut_text("db1 is shut out").1 else "").contains("resuming writes")
    }

    writers = World.servers().filter(server => server.accepts_writes())
    expect writers.size == 1 and writers[0].records.size == 6

    // Only a failover, which needs a call-off first, may choose the other copy.
    log = [first, command, second].map(process => log_of(process)).join("\n")
    expect writers[0].name != "db2"
      or (log.contains("calling off the switchover") and log.contains("failing over from db1"))
  })
}
