// Random stories, in clusters of two to five servers. The servers in world.tests and their referee
// check each command as it arrives.
import server/scenarios { HostProcess, power_loss, wait }
import ./scenes { launch_steward, log_of, with_tool }
import ./world { Server, World, change, crash }

with World = world.Servers.new(2)

data Setup { server_count: ServerCount, max_lag: Lag }
type ServerCount = Int where 2 <= it <= 5
type Lag = Int where 0 <= it <= 4

// In a small cluster, several of these stand for the same server.
type Machine = db1 | db2 | db3 | db4 | db5

type Event =
  | write(Few)
  | lose_primary
  | toggle_power(Machine)
  | toggle_steward_link(Machine)
  | toggle_server_link(Machine)
  | toggle_applying(Machine)
  | toggle_refusing(Machine, Order)
  | kill_steward
  | cut_steward_power

table Order | word: Str {
  shut_out  | "shut-out"
  promote   | "promote"
  repoint   | "repoint"
}

type Few = Int where 1 <= it <= 4
type Seconds = Int where 0 <= it <= 4
type Story = List<(Event, Seconds)> where it.size <= 12

fn name_of(machine: Machine) -> Text {
  servers = World.servers()
  servers[Int(machine) % servers.size].name
}

// A story that's being played.
type Stage { max_lag: Lag, steward: HostProcess }

fn launch(max_lag: Lag) -> HostProcess {
  launch_steward("--patience 1s --poll-timeout 1s --command-timeout 2s --max-lag {max_lag}")
}

fn Stage.new(setup: Setup) -> Stage {
  World.grow_to(setup.server_count)
  steward = launch(setup.max_lag)
  wait(2s)
  Stage { max_lag: setup.max_lag, steward }
}

// No steward could notice a server that's switched on between its shut-out and the next command.
fn wait_for_a_lull() {
  loop {
    count = World.commands().size
    wait(100ms)
    if World.commands().size == count { return }
  }
}

fn Stage.play(edit self, event: Event) {
  match event {
    :write(count) => World.write(count)
    :lose_primary => for server in World.servers() {
      if server.is_primary { crash(server.name) }
    }
    :toggle_power(machine) => {
      wait_for_a_lull()
      change(name_of(machine), (edit server) => server.is_up = not server.is_up)
    }
    :toggle_steward_link(machine) =>
      change(name_of(machine), (edit server) => server.is_reachable = not server.is_reachable)
    :toggle_server_link(machine) =>
      change(name_of(machine), (edit server) => server.is_linked = not server.is_linked)
    :toggle_applying(machine) =>
      change(name_of(machine), (edit server) => server.is_applying = not server.is_applying)
    :toggle_refusing(machine, order) => change(name_of(machine), (edit server) => {
      server.refuses = if server.refuses.is_empty() { [order.word] } else { [] }
    })
    :kill_steward => {
      scenarios.kill()
      @steward = launch(@max_lag)
    }
    :cut_steward_power => {
      power_loss()
      @steward = launch(@max_lag)
    }
  }
}

// Ends every fault, and switches on each server that the steward hasn't tried to shut out.
fn heal() {
  for server in World.servers() {
    World.put(Server {
      ..World.server(server.name),
      is_up: server.is_up or not World.commands().has("shut-out {server.name}"),
      is_reachable: true,
      is_linked: true,
      is_applying: true,
      refuses: [],
    })
  }

  wait(12s)
}

fn Stage.expect_recovery(self) {
  servers = World.servers()
  writers = servers.count(server => server.accepts_writes())

  // The steward has to hold back if the old primary came back and left the successor behind.
  log = log_of(@steward)
  is_held_back = log.contains("close enough") or log.contains("trails")
  longest = servers.map(server => server.records.size).max() else 0
  is_behind = servers.any(server => server.is_up and longest - server.records.size > @max_lag)
  expect writers == 1 or (writers == 0 and is_held_back and is_behind)
}

fn tell(setup: Setup, story: [(Event, Seconds)]) {
  with_tool(() => {
    var stage = Stage.new(setup)
    for (event, seconds) in story {
      stage.play(event)
      wait(1s * seconds)
    }

    heal()
    stage.expect_recovery()
  })
}

test "no story breaks a rule, and the cluster recovers once it's over" (setup: Setup, story: Story)
    with scenarios {
  tell(setup, story)
}
