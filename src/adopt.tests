import server/scenarios { CommandResult, read_file, run_command, wait }
import ./scenes { adopt_by_hand, failed_with, log_of, options, start_steward, with_tool }
import ./world { Server, World, change, crash, promote_by_hand, restore }

with World = world.Servers.new(3)

test "a person ends a failover whose successor is gone for good" with scenarios {
  with_tool(() => {
    change("db2", (edit server) => server.refuses = ["promote"])
    process = start_steward()
    crash("db1")
    wait(20s)
    crash("db2")
    process.signal(:kill)
    expect run_command("--state state --driver ./driver -s db1 -s db3 watch")
      == failed_with("the successor, db2, has to be one of the servers")

    promote_by_hand("db3", 3)
    expect adopt_by_hand("db3")
      == CommandResult { stdout: "the primary is db3, in era 3\ndb1 is shut out\n" }

    change("db2", (edit server) => server.is_up = true)
    _ = start_steward()
    expect World.server("db2").source == "db3"
  })
}

test "a switch by hand is left alone until it's adopted" with scenarios {
  with_tool(() => {
    process = start_steward()
    crash("db1")
    promote_by_hand("db2", 2)
    wait(30s)
    expect World.commands().is_empty()
    expect log_of(process).ends_with("another server may be accepting writes")
    expect adopt_by_hand("db2") == failed_with("another steward is using state")

    process.signal(:kill)
    expect adopt_by_hand("db2").exit_code == 0
    _ = start_steward()
    expect World.commands() == ["repoint db3 db2"]
  })
}

test "the old primary can be taken back after it was shut out" with scenarios {
  with_tool(() => {
    change("db2", (edit server) => server.refuses = ["promote"])
    process = start_steward()
    crash("db1")
    wait(20s)
    process.signal(:kill)
    change("db1", (edit server) => server.is_up = true)
    expect adopt_by_hand("db1").exit_code == 0
    _ = start_steward()
    expect run_command("{options()} status").exit_code == 0
  })
}

test "the era of a failover that was given up isn't handed out again" with scenarios {
  with_tool(() => {
    change("db2", (edit server) => server.refuses = ["promote"])
    process = start_steward()
    crash("db1")
    wait(20s)
    process.signal(:kill)
    change("db1", (edit server) => server.is_up = true)
    expect adopt_by_hand("db1").exit_code == 0

    change("db2", (edit server) => server.refuses = [])
    _ = start_steward()
    crash("db1")
    wait(20s)
    expect World.server("db2").eras == [(1, 0), (3, 0)]
  })
}

test "adopting reports the copies that have diverged from the new primary" with scenarios {
  with_tool(() => {
    change("db2", (edit server) => server.is_linked = false)
    World.write(3)
    crash("db1")
    promote_by_hand("db2", 2)
    expect adopt_by_hand("db2") == CommandResult {
      stdout: "the primary is db2, in era 2\ndb3 is set aside: its history has diverged\n",
    }
  })
}

// db1 is seen to go back to 3 of its 5 records, and writes 2 others. Then the steward is stopped.
fn let_db1_lose_records() {
  World.write(5)
  process = start_steward()
  restore("db1", 3)
  wait(2s)
  World.write(2)
  process.signal(:kill)
}

test "a primary that lost records stays set aside once it's replaced, until it's rebuilt"
    with scenarios {
  with_tool(() => {
    let_db1_lose_records()
    crash("db1")
    promote_by_hand("db2", 2)
    expect adopt_by_hand("db2").exit_code == 0
    _ = start_steward()

    // It may come back as a primary before it's made a copy.
    World.put(Server { ..World.server("db1"), is_up: true, is_primary: each(false, true) })
    wait(2s)
    change("db1", (edit server) => server.is_primary = false)
    wait(2s)
    expect World.commands() == ["repoint db3 db2"]
    expect run_command("{options()} status").stdout.contains("db1 is set aside")

    World.put(Server { name: "db1", source: "db2" })
    expect run_command("{options()} status").exit_code == 0
  })
}

test "it isn't cleared by being rewound, once it has shown a history that has diverged"
    with scenarios {
  with_tool(() => {
    let_db1_lose_records()
    crash("db1")
    promote_by_hand("db2", 2)
    expect adopt_by_hand("db2").exit_code == 0
    _ = start_steward()

    // It writes past the end of its era, as a second primary or in an era with the present number.
    if each(false, true) {
      change("db1", (edit server) => server.is_up = true)
      World.write(2)
      wait(2s)
    } else {
      World.put(Server { ..World.server("db1"), eras: [(1, 0), (2, 4)] })
    }

    World.put(Server { ..World.server("db1"), is_up: true, is_primary: false })
    wait(2s)
    expect run_command("{options()} status").stdout.contains("db1 is set aside: its history has")

    restore("db1", 4)
    wait(2s)
    expect World.commands() == ["repoint db3 db2"]
    expect run_command("{options()} status").stdout.contains("db1 is set aside: its records may")

    World.put(Server { name: "db1", source: "db2" })
    expect run_command("{options()} status").exit_code == 0
  })
}

fn needs_era_above(era: Int, name: Str) -> CommandResult {
  failed_with("can't adopt {name}: its era isn't its own, so give it one above {era} first")
}

test "a primary that lost records is adopted only in a new era" with scenarios {
  with_tool(() => {
    let_db1_lose_records()
    saved = read_file("state/state.json")
    expect adopt_by_hand("db1") == needs_era_above(1, "db1")
    expect read_file("state/state.json") == saved

    promote_by_hand("db1", 2)
    expect adopt_by_hand("db1").exit_code == 0
  })
}

test "once a restored primary is adopted, its copies are set aside until they reach its era"
    with scenarios {
  with_tool(() => {
    let_db1_lose_records()
    promote_by_hand("db1", 2)
    crash("db3")
    expect adopt_by_hand("db1").stdout.contains("db2 is set aside")

    change("db3", (edit server) => server.is_up = true)
    World.put(Server { name: "db2", source: "db1" })
    _ = start_steward()
    crash("db1")
    wait(20s)
    expect World.commands() == ["shut-out db1", "shut-out db1", "promote db2 3"]
  })
}

test "nobody is adopted in an era that a successor was given" with scenarios {
  with_tool(() => {
    if each(false, true) { change("db2", (edit server) => server.refuses = ["promote"]) }
    change("db3", (edit server) => server.is_linked = false)
    process = start_steward()
    crash("db1")
    wait(20s)
    World.write(3)
    crash("db2")
    process.signal(:kill)

    promote_by_hand("db3", 2)
    expect adopt_by_hand("db3") == needs_era_above(2, "db3")
    promote_by_hand("db3", 3)
    expect adopt_by_hand("db3").exit_code == 0
  })
}

test "nor in an era before the present primary's, even an earlier primary that lost nothing"
    with scenarios {
  with_tool(() => {
    World.write(100)
    process = start_steward()
    for name in ["db1", "db2"] {
      crash(name)
      wait(20s)
      World.write(50)
    }

    process.signal(:kill)
    crash("db3")
    change("db1", (edit server) => server.is_up = true)
    if each(true, false) { promote_by_hand("db1", 2) }
    World.write(60)
    saved = read_file("state/state.json")
    expect adopt_by_hand("db1") == needs_era_above(3, "db1")
    expect read_file("state/state.json") == saved

    promote_by_hand("db1", 4)
    expect adopt_by_hand("db1").exit_code == 0
  })
}

test "only the one server that accepts writes can be adopted" with scenarios {
  with_tool(() => {
    expect adopt_by_hand("db4") == failed_with("can't adopt db4: it isn't one of the servers")
    expect adopt_by_hand("db2")
      == failed_with("can't adopt db2: it doesn't say that it accepts writes")
    promote_by_hand("db2", 2)
    expect adopt_by_hand("db2")
      == failed_with("can't adopt db2: db1 accepts writes too, so shut it out first")
    expect read_file("state/state.json") is none
  })
}
