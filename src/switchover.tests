// A switchover from db1 to db3, a round at a time. --max-lag is 50.
import json
import ./cluster { SavedCluster, Successor }
import ./plan { Plan }
import ./poll { Answer, Replica }
import ./samples { copy_of, cut_off, first_era, history_of, poll_of, silent, stopped, writer }

fn begun() -> Cluster {
  var cluster = Cluster.new("db1", first_era(100))
  cluster.begin_switchover("db3")
  cluster
}

fn play(
  edit cluster: Cluster,
  answers: [Answer],
  has_waited: Bool = false,
  never_promote: List<Name> = [],
) -> Plan {
  poll = poll_of(answers)
  cluster.observe(poll, max_lag: 50)
  plan.decide(edit cluster, poll, Policy { max_lag: 50, never_promote }, has_waited)
}

fn follower(position: Int) -> Answer { copy_of("db1", first_era(position)) }

fn shut_out_db1() -> Plan { Plan { shut_out: ["db1"] } }

// The shut-out has been planned, at position 105, but not confirmed.
fn drained() -> Cluster {
  var cluster = begun()
  expect play(edit cluster, [stopped(first_era(105)), silent(), follower(105)]) == shut_out_db1()
  cluster
}

test "writes are stopped whenever the primary says that it accepts them" {
  var cluster = each(begun(), drained())
  expect play(edit cluster, [writer(first_era(105)), follower(105), follower(105)])
    == Plan { stop_writes: true }

  // It may have taken more before it went silent.
  expect play(edit cluster, [silent(), cut_off(first_era(105)), cut_off(first_era(105))])
    == Plan { obstacle: :primary_silent }
}

test "the shut-out waits until the primary and the successor both have every record" {
  var cluster = each(begun(), drained())
  applying = Replica { history: first_era(105), applied: 104, source: "db1", in_contact: true }
  (db1, db2, db3, obstacle) = each(
    (105, 105, follower(104), Obstacle.successor_trails),
    (105, 105, Answer.answered(:replica(applying)), Obstacle.catching_up),
    (105, 105, silent(), Obstacle.successor_unavailable),
    (104, 105, follower(105), Obstacle.primary_trails),
    (105, 105, follower(5000), Obstacle.primary_trails),
  )

  expect play(edit cluster, [stopped(first_era(db1)), follower(db2), db3]) == Plan { obstacle }
}

test "a shut-out that may have worked is run again, unless the primary has been active since" {
  var cluster = drained()
  expect play(edit cluster, [
    silent(),
    cut_off(first_era(99)),
    each(cut_off(first_era(105)), silent()),
  ]) == shut_out_db1()
  expect play(edit cluster, [silent(), cut_off(first_era(99)), cut_off(first_era(0))])
    == Plan { obstacle: :successor_trails }
  expect play(edit cluster, [
    silent(),
    each(follower(105), cut_off(first_era(106))),
    cut_off(first_era(105)),
  ]) == Plan { obstacle: :primary_silent }
}

test "only the server that was asked for succeeds, and with no lag" {
  var cluster = drained()
  cluster.note_shut_out("db1")
  expect play(edit cluster, [silent(), cut_off(first_era(105)), cut_off(first_era(104))])
    == Plan { obstacle: :successor_trails }
  expect play(edit cluster, [silent(), cut_off(first_era(105)), cut_off(first_era(105))])
    == Plan { promote: Successor { server: "db3", era: 2 } }
  expect play(edit cluster, [silent(), cut_off(first_era(105)), cut_off(first_era(104))])
    == Plan { obstacle: :successor_trails }

  inherited = each(104, 105)
  promoted = writer(history_of([(1, 0), (2, inherited)], 130))
  _ = play(edit cluster, [silent(), cut_off(first_era(100)), promoted])
  expect (cluster.primary == "db3") == (inherited == 105)
  expect cluster.is_switching_over() == (inherited == 104)
}

test "a successor that --never-promote names once the primary is shut out holds it up" {
  var cluster = drained()
  cluster.note_shut_out("db1")
  if each(false, true) { cluster.name_successor(Successor { server: "db3", era: 2 }) }
  before = cluster
  ready = [silent(), cut_off(first_era(105)), cut_off(first_era(105))]
  expect play(edit cluster, ready, has_waited: true, never_promote: ["db3"])
    == Plan { obstacle: :never_promote_successor }
  expect cluster == before
}

fn resume_db1() -> Plan { Plan { resume_writes: true } }

// The patience ran out just as everything was ready.
fn called_off() -> Cluster {
  var cluster = each(begun(), drained())
  ready = [stopped(first_era(105)), follower(105), follower(105)]
  expect play(edit cluster, ready, has_waited: true) == resume_db1()
  cluster
}

test "a setback calls it off, and writes are resumed only if that's safe" {
  var cluster = each(begun(), drained())
  db1 = stopped(first_era(105))
  forked = history_of([(1, 0), (7, 90)], 105)
  (answers, why, next) = each(
    ([db1, follower(105), copy_of("db1", forked)], Setback.successor_set_aside, resume_db1()),
    (
      [stopped(forked), cut_off(first_era(105)), cut_off(first_era(105))],
      Setback.primary_set_aside,
      Plan { obstacle: :primary_set_aside },
    ),
    ([db1, writer(forked), follower(105)], Setback.other_writer, Plan { obstacle: :other_writer }),
  )

  expect play(edit cluster, answers) == next
  expect cluster.switchover?.step == :called_off(why)
}

test "so does a successor that --never-promote has named since it began" {
  var cluster = each(begun(), drained())
  is_stopped = each(false, true)
  db1 = if is_stopped { stopped(first_era(105)) } else { writer(first_era(105)) }
  expect play(edit cluster, [db1, follower(105), follower(105)], never_promote: ["db1", "db3"])
    == Plan { resume_writes: is_stopped }
  expect cluster.switchover?.step == :called_off(:never_promote_successor)
}

test "writes are resumed until the primary says that it accepts them" {
  var cluster = called_off()
  for db1 in [stopped(first_era(105)), silent()] {
    expect play(edit cluster, [db1, follower(105), follower(105)], has_waited: true) == resume_db1()
  }

  expect play(edit cluster, [writer(first_era(105)), follower(105), follower(105)]) == Plan {}
  expect cluster == Cluster.new("db1", first_era(105))
}

test "they aren't resumed beside a second primary that has gone silent" {
  var cluster = called_off()
  for db2 in [writer(first_era(105)), silent()] {
    expect play(edit cluster, [stopped(first_era(105)), db2, follower(105)])
      == Plan { obstacle: :other_writer }
  }

  expect play(edit cluster, [stopped(first_era(105)), follower(105), follower(105)]) == resume_db1()
}

test "nor on a primary that lacks more records than --max-lag" {
  var cluster = called_off()
  expect play(edit cluster, [stopped(first_era(54)), follower(105), follower(105)])
    == Plan { obstacle: :primary_trails }
  expect play(edit cluster, [stopped(first_era(55)), follower(105), follower(105)]) == resume_db1()
}

// What the next steward would start from.
fn restarted(cluster: Cluster) -> Cluster {
  Cluster.from_saved(json.decode_saved<SavedCluster>(json.encode(cluster.to_saved())))
}

// Either side of the 50 records that the primary needs. It's none if the primary is silent.
type Held = Int where 48 <= it <= 51

test "through silence and restarts, they're resumed just if its last answer had enough records" (
  rounds: List<(Held?, Bool)>,
) {
  var cluster = begun(), is_short = false, is_called_off = false
  for (held, has_waited) in rounds {
    if held is some(position) { is_short = position < 50 }
    is_called_off = is_called_off or has_waited
    db1 = if held is some(position) { stopped(first_era(position)) } else { silent() }
    next = play(edit cluster, [db1, follower(40), follower(100)], has_waited)
    expect next.resume_writes == (is_called_off and not is_short)
    expect next.obstacle == :primary_trails or not is_short
    cluster = restarted(cluster)
  }
}

type Says = nothing | it_writes | it_is_a_copy

test "a former primary holds them back from when it accepts writes until it's known not to" (
  rounds: List<(Says, Bool)>,
) {
  present = history_of([(1, 0), (2, 100)], 100)
  var idle = Cluster.new("db1", present), may_be_writing = false
  idle.note_shut_out("db2")
  var undoing = copy idle
  undoing.begin_switchover("db3")
  undoing.move_switchover_to(:called_off(:out_of_patience))
  for (says, is_confirmed) in rounds {
    if says is not :nothing { may_be_writing = says is :it_writes }
    db2 = match says {
      :nothing => silent()
      :it_writes => writer(first_era(100))
      :it_is_a_copy => stopped(first_era(100))
    }

    shut_out: List<Name> = if may_be_writing { ["db2"] } else { [] }
    next = play(edit undoing, [stopped(present), db2, copy_of("db1", present)])
    expect next.shut_out == shut_out and next.resume_writes == not may_be_writing

    // Nor can a switchover begin meanwhile.
    working = [writer(present), db2, copy_of("db1", present)]
    expect play(edit idle, working) == Plan { shut_out }
    expect refusal("db3", idle, poll_of(working), Policy { max_lag: 50 })
      == if may_be_writing { :other_writer } else { none }

    if may_be_writing and is_confirmed {
      idle.note_shut_out("db2")
      undoing.note_shut_out("db2")
      may_be_writing = false
    }

    idle = restarted(idle)
    undoing = restarted(undoing)
  }
}

test "a primary that its copies have lost gets a new patience once it's called off" {
  var cluster = begun()
  lost = [each(silent(), stopped(first_era(100))), cut_off(first_era(100)), cut_off(first_era(100))]
  expect not plan.is_being_patient(cluster, poll_of(lost))
  expect play(edit cluster, lost, has_waited: true) == Plan { ..resume_db1(), obstacle: :too_soon }
  expect plan.is_being_patient(cluster, poll_of(lost))
}

test "it's then failed over by the usual rules, and is resumed only if that's called off too" {
  var cluster = called_off()
  lost = [silent(), cut_off(first_era(100)), cut_off(first_era(90))]
  expect play(edit cluster, lost, has_waited: true) == shut_out_db1()
  expect play(edit cluster, [stopped(first_era(105)), follower(100), cut_off(first_era(90))])
    == resume_db1()
  expect play(edit cluster, lost, has_waited: true) == shut_out_db1()

  cluster.note_shut_out("db1")
  expect play(edit cluster, lost) == Plan { promote: Successor { server: "db2", era: 2 } }
}
