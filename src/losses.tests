// What the steward does when records seem to have been lost, from end to end.
import server/scenarios { HostProcess, becomes_true, run_command, wait }
import ./scenes { adopt_by_hand, ask_for_switchover, log_of, options, start_steward, with_tool }
import ./world { Server, World, change, crash, promote_by_hand, restore }

with World = world.Servers.new(3)

const needs_a_person = "waiting: the primary is set aside, so a person has to adopt a server"

// The steward has seen every server at position 100.
fn start_at_100(more_options: Str = "") -> HostProcess {
  World.write(100)
  start_steward(more_options)
}

// db3 shows records that no other server has had.
fn give_db3_other_records(position: Int) {
  records = List.filled_by(position, i => -1 - i)
  World.put(Server { name: "db3", source: "db1", records })
}

test "a working primary isn't replaced by a server from another cluster" with scenarios {
  with_tool(() => {
    process = start_at_100()
    give_db3_other_records(5000)
    change("db2", (edit server) => server.is_linked = false)
    wait(30s)
    expect World.commands().is_empty()
    expect log_of(process).ends_with(needs_a_person)
  })
}

test "a person can then keep it, in a new era" with scenarios {
  with_tool(() => {
    process = start_at_100()
    give_db3_other_records(5000)
    wait(5s)
    process.signal(:kill)
    promote_by_hand("db1", 2)
    expect adopt_by_hand("db1").stdout
      == "the primary is db1, in era 2\ndb3 is set aside: its records may not be the primary's\n"

    _ = start_steward()
    World.put(Server { name: "db3", source: "db1" })
    expect run_command("{options()} status").exit_code == 0 and World.commands().is_empty()
  })
}

test "a restored primary isn't replaced by a copy that has gained records unseen" with scenarios {
  with_tool(() => {
    process = start_at_100()
    restore("db1", 60)
    wait(2s)
    if each(false, true) { crash("db1") }
    give_db3_other_records(120)
    wait(30s)
    expect World.commands().is_empty()
    expect log_of(process).lines().filter(line => line.starts_with("waiting")) == [needs_a_person]
  })
}

test "a failover is called off if the primary is set aside before it's shut out" with scenarios {
  with_tool(() => {
    process = start_at_100()
    World.put(Server { ..World.server("db1"), is_up: false, refuses: ["shut-out"] })
    expect becomes_true(30s, () => World.commands() == ["shut-out db1"])

    restore("db1", 60)
    change("db1", (edit server) => server.refuses = [])
    wait(2s)
    crash("db1")
    wait(30s)
    expect World.commands() == ["shut-out db1"]
    expect log_of(process).count("the primary is db1, in era 1") == 2
    expect log_of(process).contains(needs_a_person)
  })
}

test "but it goes on once the shut-out is confirmed" with scenarios {
  with_tool(() => {
    process = start_at_100()
    crash("db1")
    expect becomes_true(30s, () => World.commands() == ["shut-out db1"])

    restore("db1", 60)
    wait(10s)
    expect World.server("db2").accepts_writes() and not World.server("db1").is_up
    expect log_of(process).contains("db1 is set aside")
    expect not log_of(process).contains(needs_a_person)
  })
}

// These are the README's steps for replacing db1, once it's set aside. Returns the new steward.
fn replace_db1_by_hand(process: HostProcess, name: Str) -> HostProcess {
  process.signal(:kill)
  crash("db1")
  promote_by_hand(name, 2)
  expect adopt_by_hand(name).exit_code == 0
  start_steward()
}

test "a primary that comes back empty keeps running until a person replaces it" with scenarios {
  with_tool(() => {
    World.write(5)
    process = start_steward()
    World.put(Server { name: "db1", is_primary: true })
    wait(2s)
    World.write(20)
    wait(20s)
    expect World.commands().is_empty()

    _ = replace_db1_by_hand(process, "db2")
    expect World.server("db2").is_primary and World.server("db2").records.size == 5
    expect World.commands() == ["repoint db3 db2"]
  })
}

// The primary is restored to its first 3 records, of 5, and writes this many others. db2 had only
// those 3, so it carries on from there, and its numbers don't show what it has missed.
fn mislead_db2(new_records: Int) -> HostProcess {
  World.write(3)
  change("db2", (edit server) => server.is_linked = false)
  World.write(2)
  process = start_steward("--max-lag 1")
  restore("db1", 3)
  change("db2", (edit server) => server.is_linked = true)
  wait(2s)
  World.write(new_records)
  wait(2s)
  process
}

test "a copy that has followed a restored primary is neither promoted nor repointed"
    with scenarios {
  with_tool(() => {
    process = mislead_db2(new_records: each(1..=3))
    crash("db1")
    wait(20s)
    again = replace_db1_by_hand(process, "db3")
    expect World.commands().is_empty()
    expect log_of(again).contains("db2 is set aside: its records may not be the primary's")

    World.put(Server { name: "db2", source: "db3" })
    wait(2s)
    expect not run_command("{options()} status").stdout.contains("db2 is set aside")
  })
}

test "nor is a copy that has taken its records through another copy" with scenarios {
  with_tool(() => {
    World.grow_to(5)
    process = mislead_db2(new_records: 2)
    World.put(Server { name: "db3", source: "db2" })
    wait(2s)
    _ = replace_db1_by_hand(process, "db4")
    crash("db4")
    wait(20s)
    expect World.commands() == ["repoint db5 db4", "shut-out db4", "shut-out db4", "promote db5 3"]
  })
}

test "nor is either of them chosen, if the primary is restored after its shut-out" with scenarios {
  with_tool(() => {
    World.grow_to(5)
    World.write(3)
    change("db2", (edit server) => server.is_linked = false)
    World.write(2)
    _ = start_steward("--max-lag 1")
    crash("db1")
    expect becomes_true(30s, () => World.commands() == ["shut-out db1"])

    change("db1", (edit server) => server.has_broken_switch = true)
    restore("db1", 3)
    change("db2", (edit server) => server.is_linked = true)
    World.put(Server { name: "db3", source: "db2" })
    wait(2s)
    World.write(each(1..=3))
    wait(2s)
    change("db1", (edit server) => server.has_broken_switch = false)
    wait(10s)
    expect World.commands().filter(command => command != "shut-out db1")
      == ["promote db4 2", "repoint db5 db4"]
  })
}

const successor_trails = "waiting: the successor trails the last known position too far"

// db1 dies and db2 is chosen. It then accepts writes in era 2, with 40 of the 100 records.
fn lose_records_in_promotion(more_options: Str = "") -> HostProcess {
  process = start_at_100(more_options)
  change("db2", (edit server) => server.refuses = ["promote"])
  crash("db1")
  expect becomes_true(30s, () => World.commands().has("promote db2 2"))

  restore("db2", 40)
  promote_by_hand("db2", 2)
  change("db2", (edit server) => server.refuses = [])
  wait(2s)
  process
}

test "a successor that has lost records doesn't become the primary, however much it writes"
    with scenarios {
  with_tool(() => {
    process = lose_records_in_promotion(each("", "--max-lag 59"))
    World.write(90)
    wait(30s)
    expect log_of(process).ends_with("""
      db2 accepts writes
      db2 is set aside: it has accepted writes, and isn't the primary
      {successor_trails}
      """)
    expect World.commands() == ["shut-out db1", "shut-out db1", "promote db2 2"]

    crash("db2")
    wait(2s)
    expect log_of(process).ends_with("waiting: another server may be accepting writes")
  })
}

test "it does if it lacks no more than is allowed" with scenarios {
  with_tool(() => {
    process = lose_records_in_promotion("--max-lag 60")
    expect log_of(process).contains("the primary is db2, in era 2")
  })
}

test "a person can adopt it, or the copy that has all the records" with scenarios {
  with_tool(() => {
    lose_records_in_promotion().signal(:kill)
    if each(true, false) {
      expect adopt_by_hand("db2").stdout.ends_with("db3 is set aside: its history has diverged\n")
    } else {
      crash("db2")
      promote_by_hand("db3", 3)
      expect adopt_by_hand("db3").stdout.starts_with("the primary is db3, in era 3\n")
    }
  })
}

test "it stays the successor, and is promoted in a fresh era once it has the records again"
    with scenarios {
  with_tool(() => {
    _ = lose_records_in_promotion()
    World.write(each(0, 90))
    wait(2s)
    World.put(Server { ..World.server("db3"), name: "db2" })
    wait(5s)
    expect World.server("db2").eras == [(1, 0), (3, 100)] and World.server("db3").source == "db2"
  })
}

const primary_trails = "waiting: the primary answers without all the known records"

// A switchover to db2 has stopped db1, which is then seen with 60 of the 100 records. db3 is down,
// so there are too few copies for a failover.
fn restore_stopped_primary() -> HostProcess {
  process = start_at_100()
  _ = ask_for_switchover("db2")
  expect becomes_true(5s, () => World.server("db1").is_stopped)
  restore("db1", 60)
  crash("db3")
  wait(2s)
  process
}

test "a stopped primary that lacks records stays stopped until it answers with them"
    with scenarios {
  with_tool(() => {
    var process = restore_stopped_primary()
    wait(each(0s, 15s))  // It goes silent before the switchover is called off, or after.
    change("db1", (edit server) => server.refuses = ["status"])
    if each(false, true) {
      scenarios.kill()
      process = start_steward()
    }

    wait(30s)
    expect World.commands() == ["stop-writes db1"]
    expect log_of(process).lines().filter(line => line.starts_with("waiting")) == [primary_trails]
    expect run_command("{options()} status").stdout.ends_with("{primary_trails}\n")

    World.put(Server { ..World.server("db1"), records: World.server("db2").records, refuses: [] })
    wait(2s)
    expect World.commands() == ["stop-writes db1", "resume-writes db1"]
  })
}

test "it can still be failed over" with scenarios {
  with_tool(() => {
    _ = restore_stopped_primary()
    if each(false, true) { change("db1", (edit server) => server.refuses = ["status"]) }
    change("db3", (edit server) => server.is_up = true)
    wait(30s)
    expect World.commands()
      == ["stop-writes db1", "shut-out db1", "shut-out db1", "promote db2 2", "repoint db3 db2"]
  })
}
