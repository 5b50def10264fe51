// Random stories, in clusters of two to five servers. The servers in world.tests and their referee
// check each command as it arrives.
import random
import server/scenarios { HostProcess, power_loss, run_command, wait }
import ./scenes { adopt_by_hand, ask_for_switchover, launch_steward, log_of, options, with_tool }
import ./world { Server, World, change, crash, promote_by_hand }

with World = world.Servers.new(2)

data Setup { server_count: ServerCount, max_lag: Lag }
type ServerCount = Int where 2 <= it <= 5
type Lag = Int where 0 <= it <= 4

// In a small cluster, several of these stand for the same server.
type Machine = db1 | db2 | db3 | db4 | db5

type Event =
  | write(Few)
  | lose_primary
  | toggle_power(Machine)
  | toggle_steward_link(Machine)
  | toggle_server_link(Machine)
  | toggle_applying(Machine)
  | toggle_refusing(Machine, Order)
  | toggle_stopping_halfway
  | kill_steward
  | cut_steward_power
  | by_hand(Deed, Machine)
  | switch_over(Machine)
  | toggle_botching(SwitchoverOrder, takes_effect: Bool)
  | toggle_never_promoting(Machine)

// What a person may do to a server.
type Deed = promote | demote | wipe | rebuild | adopt

table Order | word: Str {
  shut_out  | "shut-out"
  promote   | "promote"
  repoint   | "repoint"
}

// The commands that take a switchover as far as its shut-out, or undo it.
table SwitchoverOrder | word: Str {
  stop_writes         | "stop-writes"
  resume_writes       | "resume-writes"
  shut_out            | "shut-out"
}

type Few = Int where 1 <= it <= 4
type Seconds = Int where 0 <= it <= 4
type Story = List<(Event, Seconds)> where it.size <= 12

fn name_of(machine: Machine) -> Text {
  servers = World.servers()
  servers[Int(machine) % servers.size].name
}

// A story that's being played.
type Stage {
  max_lag: Lag,
  patience: Duration,
  steward: HostProcess,
  never_promote: Set<Text> = Set(),
  last_era_by_hand: Int = 0,
  switchovers: List<HostProcess> = [],
}

fn launch(max_lag: Lag, patience: Duration, never_promote: Set<Text>) -> HostProcess {
  names = never_promote.keys().map(name => " --never-promote {name}").join("")
  launch_steward(
    "--patience {patience} --poll-timeout 1s --command-timeout 2s --max-lag {max_lag}{names}"
  )
}

fn Stage.new(setup: Setup, patience: Duration) -> Stage {
  World.grow_to(setup.server_count)
  steward = launch(setup.max_lag, patience, never_promote: Set())
  wait(2s)
  Stage { max_lag: setup.max_lag, patience, steward }
}

// No steward could notice a server that's switched on between its shut-out and the next command.
fn wait_for_a_lull() {
  loop {
    count = World.commands().size
    wait(100ms)
    if World.commands().size == count { return }
  }
}

fn Stage.play(edit self, event: Event) {
  match event {
    :write(count) => World.write(count)
    :lose_primary => for server in World.servers() {
      if server.is_primary { crash(server.name) }
    }
    :toggle_power(machine) => {
      wait_for_a_lull()
      change(name_of(machine), (edit server) => server.is_up = not server.is_up)
    }
    :toggle_steward_link(machine) =>
      change(name_of(machine), (edit server) => server.is_reachable = not server.is_reachable)
    :toggle_server_link(machine) =>
      change(name_of(machine), (edit server) => server.is_linked = not server.is_linked)
    :toggle_applying(machine) =>
      change(name_of(machine), (edit server) => server.is_applying = not server.is_applying)
    :toggle_refusing(machine, order) => change(name_of(machine), (edit server) => {
      server.refuses = if server.refuses.is_empty() { [order.word] } else { [] }
    })
    :toggle_stopping_halfway => for server in World.servers() {
      change(server.name, (edit each) => each.stops_halfway = not each.stops_halfway)
    }
    :kill_steward => {
      scenarios.kill()
      @steward = launch(@max_lag, @patience, @never_promote)
    }
    :cut_steward_power => {
      power_loss()
      @steward = launch(@max_lag, @patience, @never_promote)
    }
    :switch_over(machine) => {
      wait(100ms)  // A steward that's just starting gets the lock first.
      @switchovers.push(ask_for_switchover(name_of(machine)))
    }
    :toggle_botching(order, takes_effect) => for server in World.servers() {
      change(server.name, (edit each) => {
        edit orders = if takes_effect { each.fails_after } else { each.refuses }
        orders = if orders.is_empty() { [order.word] } else { [] }
      })
    }
    :toggle_never_promoting(machine) => {
      if not @never_promote.add(name_of(machine)) { @never_promote.swap_remove(name_of(machine)) }
      @play(:kill_steward)
    }
    :by_hand(deed, machine) => match deed {
      :promote => @promote(name_of(machine))
      :demote => change(name_of(machine), (edit server) => server.is_primary = false)
      :wipe => wipe(name_of(machine))
      :rebuild => rebuild(name_of(machine))
      :adopt => @adopt(name_of(machine))
    }
  }
}

// The era is far from the steward's own, since no steward could avoid one that it hasn't seen.
fn Stage.promote(edit self, name: Str) {
  @last_era_by_hand += 100
  promote_by_hand(name, @last_era_by_hand)
}

// If a wiped primary wrote on in the same era, out of sight, no steward could tell. So it gets no
// writes here, and losses.tests has the cases in which it's seen to lose records and then writes.
fn wipe(name: Str) {
  server = World.server(name)
  World.put(Server { ..server, records: [], eras: [(1, 0)], applied: 0, has_clients: false })
}

fn rebuild(name: Str) {
  source = World.servers().first_where(other => other.name != name and other.accepts_writes())?.name
  World.put(Server { name, source })
}

// These are the README's steps for changing the primary by hand.
fn Stage.adopt(edit self, name: Str) {
  scenarios.kill()
  for server in World.servers() { change(server.name, (edit each) => each.is_primary = false) }
  @promote(name)
  expect (adopt_by_hand(name).exit_code == 0) == World.server(name).is_reachable
  @steward = launch(@max_lag, @patience, @never_promote)
}

// Whether the steward has tried to shut it out, and hasn't taken it back since.
fn is_left_out(name: Str) -> Bool {
  orders = Order.all.map(order => "{order.word} {name}")
  World.commands().last_where(command => orders.any(order => command.starts_with(order)))
    == "shut-out {name}"
}

// Ends every fault, and switches on each server that isn't left out.
fn heal() {
  for server in World.servers() {
    World.put(Server {
      ..World.server(server.name),
      is_up: server.is_up or not is_left_out(server.name),
      is_reachable: true,
      is_linked: true,
      is_applying: true,
      stops_halfway: false,
      refuses: [],
      fails_after: [],
    })
  }

  wait(12s)
}

fn Stage.expect_recovery(edit self) {
  // If it says that --never-promote is what holds it up, it has to recover without that.
  if log_of(@steward).lines().last_where(line => line.starts_with("waiting")) is some(line)
      and line.ends_with("never to be promoted") {
    expect not @never_promote.is_empty()
    @never_promote.clear()
    @play(:kill_steward)
    wait(12s)
  }

  servers = World.servers()
  writers = servers.count(server => server.accepts_writes())

  // The steward has to hold back if the old primary came back and left the successor behind.
  log = log_of(@steward)
  is_held_back = log.contains("close enough") or log.contains("trails")
  longest = servers.map(server => server.records.size).max() else 0
  is_behind = servers.any(server => server.is_up and longest - server.records.size > @max_lag)
  expect writers == 1 or (writers == 0 and is_held_back and is_behind)
  expect writers == 0 or @switchovers.all(command => command.exit_code() is not none)
}

// However bad things are, a person can put them right, and the steward then does its job again.
fn Stage.expect_repair(edit self) {
  @never_promote.clear()
  @adopt("db1")
  for server in World.servers()[1..] { rebuild(server.name) }
  wait(2s)
  expect run_command("{options()} status").exit_code == 0

  crash("db1")
  wait(5s + @patience)
  expect World.server("db2").accepts_writes()
  expect World.servers()[2..].all(server => server.source == "db2")
}

fn tell(setup: Setup, story: [(Event, Seconds)]) {
  with_tool(() => {
    // A switchover needs a few rounds.
    has_switchover = story.any(((event, _)) => event is :switch_over(_))
    var stage = Stage.new(setup, patience: if has_switchover { 3s } else { 1s })
    for (event, seconds) in story {
      stage.play(event)
      wait(1s * seconds)
    }

    heal()
    if not story.any(((event, _)) => event is :by_hand(_, _)) { stage.expect_recovery() }
    stage.expect_repair()
  })
}

test "no story breaks a rule, and the cluster recovers once it's over" (setup: Setup, story: Story)
    with scenarios {
  tell(setup, story)
}

// Generated stories are few, and often end before a failover has begun. These are long and busy.
fn draw_event(edit rng: random.Rng, has_person: Bool) -> Event {
  machine = Machine.all[rng.below(Machine.all.size)]
  match rng.below(if has_person { 22 } else { 17 }) {
    0..=2 => :write(rng.below(4) + 1)
    3..=4 => :lose_primary
    5..=7 => :toggle_power(machine)
    8 => :toggle_steward_link(machine)
    9..=11 => :toggle_server_link(machine)
    12 => :toggle_applying(machine)
    13 => :toggle_refusing(machine, Order.all[rng.below(Order.all.size)])
    14 => :kill_steward
    15 => :cut_steward_power
    16 => :toggle_stopping_halfway
    else => :by_hand(Deed.all[rng.below(Deed.all.size)], machine)
  }
}

fn draw_switchover_event(edit rng: random.Rng, has_person: Bool) -> Event {
  match rng.below(12) {
    0..=3 => :switch_over(Machine.all[rng.below(Machine.all.size)])
    4 => :toggle_botching(
      SwitchoverOrder.all[rng.below(SwitchoverOrder.all.size)],
      rng.below(2) == 0,
    )
    5 => :write(rng.below(4) + 1)
    else => draw_event(edit rng, has_person)
  }
}

fn tell_long_story(
  seed: Int,
  has_person: Bool,
  has_switchovers: Bool = false,
  has_never_promote: Bool = false,
) {
  var rng = random.new(seed)
  setup = Setup { server_count: rng.below(4) + 2, max_lag: rng.below(5) }
  var story = List<(Event, Seconds)>()
  for _ in 0..24 {
    event = if has_never_promote and rng.below(5) == 0 {
      Event.toggle_never_promoting(Machine.all[rng.below(Machine.all.size)])
    } else if has_switchovers {
      draw_switchover_event(edit rng, has_person)
    } else {
      draw_event(edit rng, has_person)
    }

    story.push((event, rng.below(5)))
  }

  tell(setup, story)
}

test "nor do long stories of faults" with scenarios {
  set_time_limit(120s)
  run_as_written()
  tell_long_story(each(0..150), has_person: false)
}

test "nor do long stories in which a person steps in" with scenarios {
  set_time_limit(120s)
  run_as_written()
  tell_long_story(each(0..150), has_person: true)
}

test "nor do long stories with switchovers" with scenarios {
  set_time_limit(120s)
  run_as_written()
  tell_long_story(each(0..150), has_person: false, has_switchovers: true)
}

test "nor do those in which a person steps in too" with scenarios {
  set_time_limit(120s)
  run_as_written()
  tell_long_story(each(0..150), has_person: true, has_switchovers: true)
}

test "nor do those in which --never-promote keeps changing" with scenarios {
  set_time_limit(120s)
  run_as_written()
  tell_long_story(
    each(0..40),
    has_person: each(false, true),
    has_switchovers: each(false, true),
    has_never_promote: true,
  )
}
