// The switchover command, beside a steward that's watching or another such command.
import server/scenarios {
  CommandResult, becomes_true, count_files_containing, run_command, set_disk_fault, wait,
}
import sim
import ./scenes {
  ask_for_switchover, called_off, launch_steward, log_of, options, refused, result_of,
  start_steward, switched_to, with_tool,
}
import ./switchover { Refusal }
import ./world { World, change, crash }

with World = world.Servers.new(3)

fn set_applying(name: Str, is_applying: Bool) {
  change(name, (edit server) => server.is_applying = is_applying)
  World.write(1)
}

test "the watching steward does the work, and keeps watching" with scenarios {
  with_tool(() => {
    steward = start_steward()
    for (name, era, other) in [("db3", 2, "db1"), ("db1", 3, "db3")] {
      World.write(5)
      command = ask_for_switchover(name)
      expect result_of(command).stdout
        == "the primary is {name}, in era {era}\n{other} is shut out\n"
      expect command.stderr() == ""
        and log_of(steward).contains("switching over from {other} to {name}")
      change(other, (edit server) => server.is_up = true)
      wait(3s)
    }

    expect run_command("{options()} status").exit_code == 0
    expect count_files_containing("progress") == 0
  })
}

test "it goes by its own options, and gives each switchover a whole patience" with scenarios {
  with_tool(() => {
    _ = start_steward("--patience 5s")
    set_applying("db3", false)
    for _ in 0..2 {
      command = ask_for_switchover("db3", "--patience 1h")
      expect command.wait_for_exit(5s) is none and command.wait_for_exit(4s) == 1
      expect result_of(command) == called_off("the patience ran out")
    }

    expect result_of(ask_for_switchover("db4", "-s db4"))
      == refused("db4", "it isn't one of the servers")
    expect result_of(ask_for_switchover("db1")).stdout == "the primary is db1, in era 1\n"
    expect World.commands()
      == ["stop-writes db1", "resume-writes db1", "stop-writes db1", "resume-writes db1"]
  })
}

test "it goes by its own --never-promote, and not by the command's" with scenarios {
  with_tool(() => {
    _ = start_steward("--never-promote db2")
    expect result_of(ask_for_switchover("db2")) == refused("db2", "it's never to be promoted")
    expect World.commands().is_empty()
    expect result_of(ask_for_switchover("db3", "--never-promote db3")) == switched_to("db3")
  })
}

test "it refuses even if it knows of no primary" with scenarios {
  with_tool(() => {
    crash("db1")
    _ = start_steward()
    expect result_of(ask_for_switchover("db3")) == refused("db3", "the primary isn't working")
  })
}

test "a request isn't carried out if its command ends before it has begun" with scenarios {
  with_tool(() => {
    _ = start_steward("--interval 5s")

    // The steward is asleep, in the middle of a poll, or can't save, when the command ends.
    delay = each(0..3)
    if delay == 1 { change("db2", (edit server) => server.is_reachable = false) }
    command = ask_for_switchover("db3")
    wait(1s)
    if delay == 2 { set_disk_fault(:full) }
    if delay > 0 { wait(4s) }
    command.signal(each(:kill, :term))
    wait(1s)
    set_disk_fault(:ok)
    wait(30s)
    expect World.commands().is_empty()
    expect not run_command("{options()} status").stdout.contains("switch")
  })
}

test "nor if it ends while the steward is saving" with scenarios {
  with_tool(() => {
    _ = start_steward("--interval 5s")
    command = ask_for_switchover("db3")
    wait(1s)
    set_disk_fault(:slow(4s))
    wait(4s)
    command.signal(:kill)
    wait(1s)
    set_disk_fault(:ok)
    wait(30s)
    expect World.commands().is_empty() and run_command("{options()} status").exit_code == 0
  })
}

test "once it has begun, it's finished by whichever of the two is left" with scenarios {
  with_tool(() => {
    steward = start_steward()
    command = ask_for_switchover("db3")
    count = each(1..=4)
    expect becomes_true(10s, () => World.commands().size >= count)
    if each(false, true) {
      command.signal(:kill)
      wait(10s)
    } else {
      steward.signal(:kill)
      World.note_start()
      expect result_of(command) == switched_to("db3")
    }

    expect World.server("db3").accepts_writes() and World.server("db2").source == "db3"
  })
}

test "a command that takes over a call-off doesn't try again" with scenarios {
  with_tool(() => {
    steward = start_steward()
    set_applying("db3", false)
    command = ask_for_switchover("db3")
    expect becomes_true(20s, () => World.commands().has("resume-writes db1"))
    wait(200ms)
    steward.signal(:kill)
    World.note_start()
    expect result_of(command) == called_off("the patience ran out") and World.commands().size == 2
  })
}

test "a command that takes over goes by its own --never-promote, and calls the switchover off"
    with scenarios {
  with_tool(() => {
    steward = start_steward()
    command = ask_for_switchover("db3", "--never-promote db3")
    expect becomes_true(10s, () => World.commands() == ["stop-writes db1"])
    wait(200ms)
    steward.signal(:kill)
    World.note_start()
    expect result_of(command) == called_off("the successor is never to be promoted")
    expect World.commands() == ["stop-writes db1", "resume-writes db1"]
  })
}

test "of several commands at once, those for one server share a switchover" with scenarios {
  with_tool(() => {
    World.write(5)
    if each(false, true) { _ = start_steward() }
    names = ["db2", "db3", "db2", "db3"]
    commands = simulate(only: [], () => {
      sim.set_max_delay(50ms)  // One that's paused for seconds would ask only once it's all over.
      started = names.map(name => ask_for_switchover(name))
      wait(2s)
      started
    })

    results = commands.map(command => result_of(command))
    winner = if World.server("db2").is_primary { "db2" } else { "db3" }
    for index, name in names {
      expect results[index]
        == if name == winner {
          switched_to(name)
        } else {
          refused(name, "a change of primary is under way")
        }
    }

    expect World.commands().count(command => command.starts_with("promote")) == 1
  })
}

test "a refusal is spelled as earlier builds read it" {
  expect json.encode(Refusal.unknown_server) == `"unlisted"`
  expect json.encode(Refusal.never_promote) == `"barred"`
}
