// A switchover from db1 to db3, a round at a time. --max-lag is 50, and is never used.
import ./cluster { Successor }
import ./plan { Plan }
import ./poll { Answer, Replica }
import ./samples { copy_of, first_era, history_of, poll_of, silent, stopped, writer }

fn begun() -> Cluster {
  var cluster = Cluster.new("db1", first_era(100))
  cluster.begin_switchover("db3")
  cluster
}

fn play(edit cluster: Cluster, answers: [Answer]) -> Plan {
  poll = poll_of(answers)
  cluster.observe(poll, max_lag: 50)
  plan.decide(edit cluster, poll, max_lag: 50, has_waited: false)
}

fn follower(position: Int) -> Answer { copy_of("db1", first_era(position)) }

fn cut_off(position: Int) -> Answer { copy_of("db1", first_era(position), in_contact: false) }

fn shut_out_db1() -> Plan { Plan { shut_out: ["db1"] } }

// The shut-out has been planned, at position 105, but not confirmed.
fn drained() -> Cluster {
  var cluster = begun()
  expect play(edit cluster, [stopped(first_era(105)), silent(), follower(105)]) == shut_out_db1()
  cluster
}

test "writes are stopped whenever the primary says that it accepts them" {
  var cluster = each(begun(), drained())
  expect play(edit cluster, [writer(first_era(105)), follower(105), follower(105)])
    == Plan { stop_writes: true }

  // It may have taken more before it went silent.
  expect play(edit cluster, [silent(), cut_off(105), cut_off(105)])
    == Plan { obstacle: :primary_silent }
}

test "the shut-out waits until the primary and the successor both have every record" {
  var cluster = each(begun(), drained())
  applying = Replica { history: first_era(105), applied: 104, source: "db1", in_contact: true }
  (db1, db2, db3, obstacle) = each(
    (105, 105, follower(104), Obstacle.successor_trails),
    (105, 105, Answer.answered(:replica(applying)), Obstacle.catching_up),
    (105, 105, silent(), Obstacle.successor_unavailable),
    (104, 105, follower(105), Obstacle.primary_trails),
    (105, 105, follower(5000), Obstacle.primary_trails),
  )

  expect play(edit cluster, [stopped(first_era(db1)), follower(db2), db3]) == Plan { obstacle }
}

test "a shut-out that may have worked is run again, unless the primary has been active since" {
  var cluster = drained()
  expect play(edit cluster, [silent(), cut_off(99), each(cut_off(105), silent())]) == shut_out_db1()
  expect play(edit cluster, [silent(), cut_off(99), cut_off(0)])
    == Plan { obstacle: :successor_trails }
  expect play(edit cluster, [silent(), each(follower(105), cut_off(106)), cut_off(105)])
    == Plan { obstacle: :primary_silent }
}

test "only the server that was asked for succeeds, and with no lag" {
  var cluster = drained()
  cluster.note_shut_out("db1")
  expect play(edit cluster, [silent(), cut_off(105), cut_off(104)])
    == Plan { obstacle: :successor_trails }
  expect play(edit cluster, [silent(), cut_off(105), cut_off(105)])
    == Plan { promote: Successor { server: "db3", era: 2 } }
  expect play(edit cluster, [silent(), cut_off(105), cut_off(104)])
    == Plan { obstacle: :successor_trails }

  inherited = each(104, 105)
  promoted = writer(history_of([(1, 0), (2, inherited)], 130))
  _ = play(edit cluster, [silent(), cut_off(100), promoted])
  expect (cluster.primary == "db3") == (inherited == 105)
  expect cluster.is_switching_over() == (inherited == 104)
}
