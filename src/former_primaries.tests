// What the steward does about primaries that it has replaced, from end to end.
import server/scenarios { HostProcess, becomes_true, run_command, wait }
import ./scenes {
  ask_for_switchover, called_off, launch_switchover, log_of, options, refused, result_of,
  start_steward, status_prints, with_tool,
}
import ./world { Server, World, change, crash, restore }

with World = world.Servers.new(3)

// Every server has 100 records, and db1 has been failed over to db2.
fn fail_over_to_db2() -> HostProcess {
  World.write(100 - World.server("db1").records.size)
  process = start_steward()
  crash("db1")
  wait(20s)
  expect World.server("db2").accepts_writes()
  process
}

fn count_of(command: Str) -> Int { World.commands().count(each => each == command) }

// db1 is seen to accept writes and can't be shut out, and then goes silent.
fn revive_db1() {
  World.put(Server { ..World.server("db1"), is_up: true, refuses: ["shut-out"] })
  wait(2s)
  change("db1", (edit server) => server.refuses = ["shut-out", "status"])
}

fn mend_db1s_switch() { change("db1", (edit server) => server.refuses = ["status"]) }

test "writes aren't resumed beside a former primary that came back, until it's shut out again"
    with scenarios {
  with_tool(() => {
    var process = fail_over_to_db2()
    var command = ask_for_switchover("db3")
    expect becomes_true(5s, () => World.server("db2").is_stopped)
    revive_db1()
    if each(false, true) {
      scenarios.kill()
      process = start_steward()
      command = ask_for_switchover("db3")
    }

    tries = count_of("shut-out db1")
    wait(20s)
    expect count_of("shut-out db1") >= tries + 15 and count_of("resume-writes db2") == 0
    expect status_prints("db1 has to be shut out again") and not status_prints("db1 is shut out")
    expect log_of(process).contains("db1 has to be shut out again")

    mend_db1s_switch()
    expect result_of(command) == called_off("another server accepted writes")
    expect status_prints("db1 is shut out") and not World.server("db1").is_up
  })
}

test "nor does a switchover begin, unless it has since answered as a copy" with scenarios {
  with_tool(() => {
    _ = fail_over_to_db2()
    revive_db1()
    expect result_of(ask_for_switchover("db3"))
      == refused("db3", "another server may be accepting writes")

    World.put(Server { ..World.server("db1"), is_primary: false, refuses: ["shut-out"] })
    expect result_of(ask_for_switchover("db3")).exit_code == 0
  })
}

test "a shut-out that's confirmed in a command's last round is saved" with scenarios {
  with_tool(() => {
    fail_over_to_db2().signal(:kill)
    command = launch_switchover("db3")
    expect becomes_true(10s, () => World.server("db3").accepts_writes())
    change("db1", (edit server) => server.is_up = true)
    expect result_of(command).exit_code == 0 and not World.server("db1").is_up
    expect status_prints("db1 is shut out")
  })
}

fn is_suspect(name: Str) -> Bool {
  status_prints("{name} is set aside: its records may not be the primary's")
}

// db1 is restored to 60 records, is seen to accept writes, and takes 10 before it's shut out.
fn let_db1_overwrite() {
  World.put(Server {
    ..World.server("db1"),
    is_primary: true,
    is_stopped: false,
    refuses: ["shut-out"],
  })

  restore("db1", 60)
  wait(2s)
  World.write(10)
  wait(2s)
  change("db1", (edit server) => server.refuses = [])
  wait(2s)
  expect not World.server("db1").is_up
}

test "a former primary that wrote over lost records is set aside until it's rebuilt"
    with scenarios {
  with_tool(() => {
    World.write(100)
    _ = start_steward()
    expect result_of(ask_for_switchover("db2")).exit_code == 0
    let_db1_overwrite()
    World.put(Server { ..World.server("db1"), is_up: true, is_primary: false })
    wait(2s)
    expect is_suspect("db1") and count_of("repoint db1 db2") == 0

    // It holds up no failover.
    crash("db2")
    wait(20s)
    expect World.server("db3").accepts_writes() and count_of("repoint db1 db3") == 0

    World.put(Server { name: "db1", source: "db3" })
    wait(2s)
    expect not is_suspect("db1") and not status_prints("db1 is shut out")
  })
}

test "so is a copy that it fed" with scenarios {
  with_tool(() => {
    World.grow_to(4)
    World.write(60)
    crash("db4")
    _ = fail_over_to_db2()
    change("db4", (edit server) => server.is_up = true)
    let_db1_overwrite()
    expect is_suspect("db4") and count_of("repoint db4 db2") == 0

    World.put(Server { name: "db4", source: "db2" })
    expect not is_suspect("db4")
  })
}

test "a switchover is called off before it stops writes, if a former primary can't be shut out"
    with scenarios {
  with_tool(() => {
    process = fail_over_to_db2()
    if each(false, true) { process.signal(:kill) }
    hangs = each(false, true)
    change("db1", (edit server) => {
      if hangs { server.hangs_on = ["shut-out"] } else { server.refuses = ["shut-out"] }
    })

    before = World.commands()
    why = if hangs { "the driver timed out" } else { "the driver exited with 1" }
    expect result_of(ask_for_switchover("db3")) == called_off("db1 couldn't be shut out: {why}")
    expect World.commands() == before + ["shut-out db1"]
    expect World.server("db2").accepts_writes() and status_prints("db1 is shut out")
  })
}

test "otherwise that's shut out both then and just before the promotion" with scenarios {
  with_tool(() => {
    _ = fail_over_to_db2()
    before = World.commands()
    expect result_of(ask_for_switchover("db1"))
      == refused("db1", "it isn't a sound copy in contact with the primary")
    expect result_of(ask_for_switchover("db3")).exit_code == 0
    expect World.commands()[before.size..].join(", ")
      == "shut-out db1, stop-writes db2, shut-out db2, shut-out db1, shut-out db2, promote db3 3"
  })
}

test "a signal during the first of those only interrupts the switchover" with scenarios {
  with_tool(() => {
    fail_over_to_db2().signal(:kill)
    change("db1", (edit server) => server.hangs_on = ["shut-out"])
    command = launch_switchover("db3")
    wait(5s)
    command.signal(:term)
    expect command.wait_for_exit(10s) == 143 and status_prints("switching over from db2 to db3")
    expect count_of("stop-writes db2") == 0
  })
}
