// The switchover command, when no steward is watching.
import server/scenarios { CommandResult, becomes_true, read_file, run_command, wait }
import ./scenes {
  called_off, launch_switchover, log_of, options, refused, result_of, start_steward, switched_to,
  with_tool,
}
import ./world { Server, World, change, crash, promote_by_hand }

with World = world.Servers.new(3)

const everyone = "--never-promote db1 --never-promote db2 --never-promote db3"

fn switch_to(name: Str, more_options: Str = "") -> CommandResult {
  result_of(launch_switchover(name, more_options))
}

fn expect_unchanged(name: Str, result: CommandResult, more_options: Str = "") {
  saved = read_file("state/state.json")
  commands = World.commands()
  World.note_start()
  expect run_command("{options()} {more_options} switchover {name}") == result
  expect read_file("state/state.json") == saved and World.commands() == commands
}

// It's the same with and without --never-promote, whose own refusal comes last.
fn expect_refusal(name: Str, why: Str) {
  for more_options in ["", everyone] { expect_unchanged(name, refused(name, why), more_options) }
}

test "the command does a steward's work, and tries once to repoint the copies" with scenarios {
  with_tool(() => {
    World.write(5)
    change("db2", (edit server) => server.refuses = ["repoint"])
    process = launch_switchover("db3")
    expect result_of(process) == switched_to("db3")
    expect log_of(process).contains("switching over from db1 to db3\nstopping writes on db1\n")
    expect World.commands()
      == ["stop-writes db1", "shut-out db1", "shut-out db1", "promote db3 2", "repoint db2 db3"]
  })
}

test "nothing changes for the working primary, though a copy needs repointing" with scenarios {
  with_tool(() => {
    if each(false, true) { start_steward().signal(:kill) }
    change("db2", (edit server) => server.source = none)
    expect_unchanged("db1", CommandResult { stdout: "the primary is db1, in era 1\n" })
  })
}

test "the first refusal that applies is given" with scenarios {
  with_tool(() => {
    World.write(5)
    start_steward().signal(:kill)
    match each(0..4) {
      0 => crash("db3")
      1 => change("db3", (edit server) => server.source = "db2")
      2 => change("db3", (edit server) => server.is_linked = false)
      else => change("db3", (edit server) => server.eras.push((9, 5)))
    }

    expect_refusal("db3", "it isn't a sound copy in contact with the primary")
    promote_by_hand("db2", 2)
    expect_refusal("db3", "another server may be accepting writes")
    start_steward().signal(:kill)
    crash("db2")
    expect_refusal("db3", "another server may be accepting writes")

    match each(0..3) {
      0 => crash("db1")
      1 => change("db1", (edit server) => server.is_primary = false)
      else => World.put(Server { name: "db1", is_primary: true })
    }

    expect_refusal(each("db1", "db3"), "the primary isn't working")
    expect_refusal("db4", "it isn't one of the servers")
  })
}

test "it's refused for a copy that's never to be promoted, but not for the primary" with scenarios {
  with_tool(() => {
    if each(false, true) { start_steward().signal(:kill) }
    expect_unchanged("db3", refused("db3", "it's never to be promoted"), everyone)
    expect_unchanged("db1", CommandResult { stdout: "the primary is db1, in era 1\n" }, everyone)
    expect switch_to("db3", "--never-promote db1 --never-promote db2") == switched_to("db3")
  })
}

test "it's refused if no primary is known" with scenarios {
  with_tool(() => {
    if each(false, true) { crash("db1") } else { promote_by_hand("db2", 2) }
    expect_refusal("db3", "the primary isn't working")
  })
}

test "it's refused during a failover, and while a shut-out server accepts writes" with scenarios {
  with_tool(() => {
    change("db2", (edit server) => server.refuses = ["promote"])
    first = start_steward()
    crash("db1")
    wait(20s)
    first.signal(:kill)
    change("db1", (edit server) => server.is_up = true)
    for name in ["db1", "db2", "db3"] { expect_refusal(name, "a change of primary is under way") }

    change("db2", (edit server) => server.refuses = [])
    second = start_steward()
    wait(5s)
    second.signal(:kill)
    change("db1", (edit server) => server.is_up = true)
    expect_refusal("db3", "another server may be accepting writes")
  })
}

test "a primary that's back before its shut-out is the working primary" with scenarios {
  with_tool(() => {
    change("db1", (edit server) => server.refuses = ["shut-out"])
    process = start_steward()
    crash("db1")
    wait(20s)
    process.signal(:kill)
    change("db1", (edit server) => server.is_up = true)
    expect_unchanged("db1", CommandResult { stdout: "the primary is db1, in era 1\n" })
  })
}

test "the same command finishes it after any of the driver's commands, and no other may"
    with scenarios {
  with_tool(() => {
    World.write(5)
    first = launch_switchover("db3")
    count = each(1..=4)
    expect becomes_true(10s, () => World.commands().size >= count)
    first.signal(each(:kill, :int))
    _ = first.wait_for_exit(10s)
    if not World.server("db3").is_primary {
      for name in ["db1", "db2"] { expect_refusal(name, "a change of primary is under way") }
    }

    expect switch_to("db3") == switched_to("db3") and World.server("db2").source == "db3"
  })
}

test "a call-off is reported once the primary is working, even by a later command" with scenarios {
  with_tool(() => {
    change("db3", (edit server) => server.is_applying = false)
    change("db1", (edit server) => server.refuses = ["resume-writes"])
    World.write(1)
    var process = launch_switchover("db3", "--max-lag 50")
    expect process.wait_for_exit(1m) is none
    if each(false, true) {
      process.signal(:kill)
      expect_refusal("db2", "a change of primary is under way")
      process = launch_switchover("db3")
    }

    wait(2s)
    change("db1", (edit server) => server.refuses = [])
    expect result_of(process) == called_off("the patience ran out")
    expect World.server("db1").accepts_writes() and World.server("db1").era() == 1
  })
}

test "if the primary is lost meanwhile, the result depends on who succeeds it" with scenarios {
  with_tool(() => {
    change("db1", (edit server) => server.hangs_on = ["stop-writes"])
    name = each("db2", "db3")
    process = launch_switchover(name, "--command-timeout 5s")
    wait(1s)
    crash("db1")
    expect result_of(process)
      == if name == "db2" {
        switched_to("db2")
      } else {
        called_off("the primary's writes couldn't be stopped: the driver timed out")
      }
  })
}
