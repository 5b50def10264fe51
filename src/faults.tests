// Failovers under kills, power cuts, a bad disk and failing commands, and random stories. The
// servers in world.tests and their referee check each command as it arrives.
import sim
import server/scenarios { power_loss, wait }
import ./scenes { launch_steward, log_of, start_steward, with_tool }
import ./world { Server, World, change, crash }

with World = world.Servers.new(3)

const quick = "--patience 1s --poll-timeout 1s --command-timeout 2s --max-lag 3"

fn successors() -> Set<Text> {
  Set.of(World.commands().filter(command => command.starts_with("promote")))
}

test "wherever a failover is interrupted, it ends with one successor" with scenarios {
  with_tool(() => {
    World.write(5)
    first = start_steward(quick)
    for name in ["db2", "db3"] { change(name, (edit server) => server.refuses = ["promote"]) }
    crash("db1")
    simulate(() => {
      wait(5s)
      first.signal(:kill)
    })

    // The copy that was told to take over now looks the worse one, so only what was saved can keep
    // the steward to it.
    told = if successors().has("promote db3 2") { "db3" } else { "db2" }
    for name in ["db2", "db3"] { change(name, (edit server) => server.refuses = []) }
    World.put(Server { ..World.server(told), applied: 0, is_applying: false })
    _ = start_steward(quick)
    wait(4s)
    change(told, (edit server) => server.is_applying = true)
    wait(4s)

    expect successors().size == 1
    expect World.server("db2").source == "db3" or World.server("db3").source == "db2"
  })
}

test "whatever fails as a failover ends, the next steward finishes it" with scenarios {
  with_tool(() => {
    World.write(5)
    change("db2", (edit server) => server.refuses = ["promote"])
    first = start_steward(quick)
    crash("db1")
    wait(4s)
    change("db2", (edit server) => server.refuses = [])
    simulate(() => {
      wait(3s)
      first.signal(:kill)
    })

    _ = start_steward(quick)
    wait(3s)
    expect successors() == Set.of(["promote db2 2"])
    expect World.server("db2").is_primary and World.server("db3").source == "db2"
  })
}

test "of three stewards that start together, one does the work" with scenarios {
  with_tool(() => {
    stewards = simulate(only: [], () => {
      started = List.filled_by(3, _ => launch_steward(quick))
      wait(3s)
      started
    })

    wait(10s)
    expect stewards.count(steward => steward.exit_code() is none) == 1
    crash("db1")
    wait(8s)
    expect World.commands() == ["shut-out db1", "shut-out db1", "promote db2 2", "repoint db3 db2"]
  })
}

type Machine = db1 | db2 | db3

type Event =
  | write(Few)
  | lose_primary
  | toggle_power(Machine)
  | toggle_steward_link(Machine)
  | toggle_server_link(Machine)
  | toggle_applying(Machine)
  | toggle_refusing(Machine, Order)
  | kill_steward
  | cut_steward_power

table Order | word: Str {
  shut_out  | "shut-out"
  promote   | "promote"
  repoint   | "repoint"
}

type Few = Int where 1 <= it <= 4
type Seconds = Int where 0 <= it <= 4
type Story = List<(Event, Seconds)> where it.size <= 12

// No steward could notice a server that's switched on between its shut-out and the next command.
fn wait_for_a_lull() {
  loop {
    count = World.commands().size
    wait(100ms)
    if World.commands().size == count { return }
  }
}

fn play(event: Event) {
  match event {
    :write(count) => World.write(count)
    :lose_primary => for machine in Machine.all {
      if World.server(machine.name).is_primary { crash(machine.name) }
    }
    :toggle_power(machine) => {
      wait_for_a_lull()
      change(machine.name, (edit server) => server.is_up = not server.is_up)
    }
    :toggle_steward_link(machine) =>
      change(machine.name, (edit server) => server.is_reachable = not server.is_reachable)
    :toggle_server_link(machine) =>
      change(machine.name, (edit server) => server.is_linked = not server.is_linked)
    :toggle_applying(machine) =>
      change(machine.name, (edit server) => server.is_applying = not server.is_applying)
    :toggle_refusing(machine, order) => change(machine.name, (edit server) => {
      server.refuses = if server.refuses.is_empty() { [order.word] } else { [] }
    })
    :kill_steward => scenarios.kill()
    :cut_steward_power => power_loss()
  }
}

test "no story breaks a rule, and the cluster recovers once it's over" (story: Story)
    with scenarios {
  with_tool(() => {
    var process = start_steward(quick)
    for (event, seconds) in story {
      play(event)
      if event is :kill_steward | :cut_steward_power { process = launch_steward(quick) }

      wait(1s * seconds)
    }

    for machine in Machine.all {
      server = World.server(machine.name)
      is_up = server.is_up or not World.commands().has("shut-out {machine.name}")
      World.put(Server {
        ..server,
        is_up,
        is_reachable: true,
        is_linked: true,
        is_applying: true,
        refuses: [],
      })
    }

    wait(12s)
    servers = Machine.all.map(machine => World.server(machine.name))
    writers = servers.count(server => server.accepts_writes())

    // The steward has to hold back if the old primary came back and left the successor behind.
    is_held_back = log_of(process).contains("close enough") or log_of(process).contains("trails")
    longest = servers.map(server => server.records.size).max() else 0
    is_behind = servers.any(server => server.is_up and longest - server.records.size > 3)
    expect writers == 1 or (writers == 0 and is_held_back and is_behind)
  })
}
