import ./poll { Answer }
import ./samples { copy_of, cut_off, first_era, history_of, poll_of, silent, writer }

// The plan for a cluster whose primary, db1, was last seen at position 100.
fn plan_for(answers: [Answer]) -> Plan {
  var cluster = Cluster.new("db1", first_era(100))
  poll = poll_of(answers)
  cluster.observe(poll, max_lag: 0)
  decide(edit cluster, poll, Policy { max_lag: 0 }, has_waited: true)
}

fn stray() -> Answer { copy_of("elsewhere", first_era(90)) }

test "only a sound copy that follows someone else is repointed" {
  diverged = copy_of("elsewhere", history_of([(1, 0), (2, 90)], 95))
  primary = each(writer(first_era(100)), silent())
  expect plan_for([primary, stray(), diverged, copy_of("db1", first_era(90)), silent()]).repoint
    == ["db2"]
}

test "nobody is repointed to a primary that has lost records, or has stepped down" {
  primary = each(writer(first_era(99)), copy_of("db3", first_era(100)))
  expect plan_for([primary, stray()]).repoint.is_empty()
}

test "a second primary stops the repointing only if the first is silent" {
  rival = writer(first_era(100))
  expect plan_for([silent(), stray(), rival]).repoint.is_empty()
  expect plan_for([writer(first_era(100)), stray(), rival]).repoint == ["db2"]
}

// Plays one round in which db1 is silent, and confirms the shut-outs that it plans.
fn play_round(edit cluster: Cluster, copies: [Answer], never_promote: List<Name> = []) -> Plan {
  poll = poll_of([silent()] + copies)
  cluster.observe(poll, max_lag: 0)
  next = decide(edit cluster, poll, Policy { max_lag: 0, never_promote }, has_waited: true)
  for server in next.shut_out { cluster.note_shut_out(server) }
  next
}

test "a successor that accepts writes is said to trail only if that's why it isn't the primary" {
  lost = cut_off(first_era(100))
  var cluster = Cluster.new("db1", first_era(100))
  for _ in 0..2 { _ = play_round(edit cluster, [lost, lost]) }

  db3 = each(lost, writer(first_era(100)))
  trailing = writer(history_of([(1, 0), (each(2, 3), 99)], 130))
  expect play_round(edit cluster, [trailing, db3]) == Plan { obstacle: :successor_trails }

  db2 = each(silent(), writer(first_era(99)), writer(first_era(100)))
  expect play_round(edit cluster, [db2, db3]) == Plan { obstacle: :other_writer }
}

test "a second primary holds up each phase of a failover, even once it has gone silent" {
  lost = cut_off(first_era(100))
  var cluster = Cluster.new("db1", first_era(100))
  for _ in 0..each(0..=2) { _ = play_round(edit cluster, [lost, lost]) }
  phase = cluster.phase

  for db3 in [writer(history_of([(1, 0), (7, 100)], 100)), silent()] {
    expect play_round(edit cluster, [lost, db3]) == Plan { obstacle: :other_writer }
    expect cluster.phase == phase
  }

  _ = play_round(edit cluster, [lost, lost])
  expect play_round(edit cluster, [lost, lost]).promote?.server == "db2"
}

test "with only never-promote copies, a failover is called off, or else chooses nobody" {
  lost = cut_off(first_era(100))
  var cluster = Cluster.new("db1", first_era(100))
  is_shut_out = each(false, true)
  if is_shut_out { cluster.note_shut_out("db1") } else { cluster.begin_failover() }
  expect play_round(edit cluster, [lost, lost], never_promote: ["db2", "db3"])
    == Plan { obstacle: :only_never_promote_copies }
  expect cluster.phase == if is_shut_out { :choosing } else { :watching }
}

test "a silent never-promote copy is waited for, since it may show that the best trails too far" {
  var cluster = Cluster.new("db1", first_era(101))
  cluster.note_shut_out("db1")
  poll = poll_of([silent(), cut_off(first_era(100)), silent()])
  policy = Policy { max_lag: 1, never_promote: ["db3"] }
  expect decide(edit cluster, poll, policy, has_waited: false)
    == Plan { obstacle: :silent_copy("db3") }
}
