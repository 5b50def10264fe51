import system { FakeDisk }
import ./cluster { Successor }

with Fs, Disk, FileInfo, FileControl = FakeDisk.new()

// The format is spelled out, since a later build has to finish what this one began.
const mid_failover = `{"primary":"db1","known":{"eras":[{"number":1,"after":0}],"position":9},`
  + `"newest_era":2,"phase":{"promoting":{"server":"db3","era":3}},`
  + `"set_aside":{"db2":"diverged","db4":"second_primary","db5":"misled"},"shut_out":["db1"]}`

test "a failover is read back, and saved again with all that it had" {
  io.make_folders("state")
  expect load("state") is none

  io.save("state/state.json", mid_failover + each("\n", ""))
  cluster = load("state") else panic("it was saved")
  expect cluster.phase == :promoting(Successor { server: "db3", era: 3 })
  save("state", cluster)
  added = `,"retired":[],"revived":[],"is_primary_short":false}`
  expect io.read_text("state/state.json") == mid_failover.trim_suffix("}") + added + "\n"
}

test "so is a switchover, at each step" {
  (phase, out, step) = each(
    (`"watching"`, `[]`, `"draining"`),
    (`"watching"`, `[]`, `{"drained":9}`),
    (`"choosing"`, `["db1"]`, `{"drained":9}`),
    (`"watching"`, `[]`, `{"called_off":"out_of_patience"}`),
    (`"watching"`, `[]`, `{"called_off":"successor_barred"}`),
    (`"shutting_out"`, `[]`, `{"called_off":{"stop_failed":"the driver timed out"}}`),
  )

  saved = `{"primary":"db1","known":{"eras":[{"number":1,"after":0}],"position":9},"newest_era":1,`
    + `"phase":`
    + phase
    + `,"set_aside":{},"shut_out":`
    + out
    + `,"retired":`
    + out
    + `,"revived":`
    + out
    + `,"switchover":{"server":"db3","step":`
    + step
    + "}"
  io.make_folders("state")
  io.save("state/state.json", saved + "}\n")
  save("state", load("state") else panic("it was saved"))
  expect io.read_text("state/state.json") == saved + `,"is_primary_short":false}` + "\n"
}

test "so is each fault and each former primary, in the same order" {
  saved = `{"primary":"db1","known":{"eras":[{"number":1,"after":0}],"position":9},"newest_era":1,`
    + `"phase":"watching","set_aside":{"db5":"misled","db1":"diverged","db4":"diverged_suspect",`
    + `"db2":"diverged","db3":"second_primary"},"shut_out":["db7","db8","db6"],`
    + `"retired":["db6","db7"],"revived":["db8","db7"],"is_primary_short":true}`
  io.make_folders("state")
  io.save("state/state.json", saved + "\n")
  save("state", load("state") else panic("it was saved"))
  expect io.read_text("state/state.json") == saved + "\n"
}

test "a server counts as retired only if it's shut out" {
  io.make_folders("state")
  io.save("state/state.json", mid_failover.trim_suffix("}") + `,"retired":["db2","db1"]}`)
  cluster = load("state") else panic("it was saved")
  expect cluster.former.retired.keys() == ["db1"]
}

test "a state that can't be read isn't taken for none" {
  io.make_folders("state/state.json")
  expect load("state") fails io.Error { reason: :is_folder, .. }
}
