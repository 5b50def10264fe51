import ./samples { copy_of, cut_off, first_era, history_of, poll_of, silent, writer }

fn cluster_at(known: History) -> Cluster {
  Cluster { primary: "db1", known, newest_era: known.era() }
}

test "the first primary is the only server that accepts writes" {
  one = writer(first_era(5))
  expect Cluster.discover(poll_of([one, silent()])) == cluster_at(first_era(5))
  expect Cluster.discover(poll_of([one, one])) is none
  expect Cluster.discover(poll_of([silent(), copy_of("db1", first_era(5))])) is none
}

test "the last known position is the furthest that anyone has reported" {
  var cluster = cluster_at(first_era(5))
  cluster.observe(poll_of([writer(first_era(8)), copy_of("db1", first_era(6))]), max_lag: 0)
  expect cluster == cluster_at(first_era(8))

  cluster.observe(poll_of([writer(first_era(9)), copy_of("db1", first_era(10))]), max_lag: 0)
  expect cluster == cluster_at(first_era(10))

  cluster.observe(poll_of([silent(), copy_of("db1", first_era(3))]), max_lag: 0)
  expect cluster == cluster_at(first_era(10))
}

test "a copy that has diverged is set aside until it's rebuilt, and its position doesn't count" {
  known = history_of([(1, 0), (2, 10)], 12)
  var cluster = cluster_at(known)
  cluster.observe(poll_of([writer(known), copy_of("db1", first_era(50))]), max_lag: 0)
  cluster.observe(poll_of([writer(known), silent()]), max_lag: 0)
  expect cluster.set_aside.get("db2") == :diverged and cluster.known == known

  cluster.observe(poll_of([writer(known), copy_of("db1", first_era(10))]), max_lag: 0)
  expect cluster == cluster_at(known)
}

test "a second primary is set aside until it's removed from the servers" {
  var cluster = cluster_at(first_era(5))
  cluster.observe(poll_of([silent(), silent(), writer(first_era(9))]), max_lag: 0)
  expect cluster.set_aside.get("db3") == :suspect(:second_primary) and cluster.known == first_era(5)

  cluster.observe(poll_of([silent(), silent()]), max_lag: 0)
  expect cluster == cluster_at(first_era(5))
}

test "a primary that has lost records stays set aside, however much it then writes" {
  var cluster = cluster_at(first_era(5))
  cluster.observe(poll_of([writer(first_era(4))]), max_lag: 0)
  cluster.observe(poll_of([each(writer(first_era(50)), copy_of("db2", first_era(50)))]), max_lag: 0)
  expect cluster.set_aside.get("db1") == :suspect(:diverged) and cluster.known == first_era(5)
}

test "a copy in contact with a primary that has lost records is set aside until the next era" {
  var cluster = cluster_at(first_era(5))
  lost = cut_off(first_era(4))
  cluster.observe(poll_of([writer(first_era(4)), copy_of("db1", first_era(4)), lost]), max_lag: 0)
  cluster.observe(poll_of([silent(), lost, lost]), max_lag: 0)
  expect cluster.set_aside.get("db2") == :suspect(:misled) and not cluster.set_aside.has("db3")

  adopted = history_of([(1, 0), (2, 4)], 4)
  _ = cluster.install_primary("db1", adopted)
  cluster.observe(poll_of([writer(adopted), lost, lost]), max_lag: 0)
  expect cluster.set_aside.get("db2") == :suspect(:misled)

  cluster.observe(poll_of([writer(adopted), copy_of("db1", adopted), lost]), max_lag: 0)
  expect cluster == cluster_at(adopted)
}

test "so is a whole chain of copies, in whatever order it's polled, and no other chain" {
  forked = copy_of("elsewhere", history_of([(1, 0), (2, 4)], 4))
  var poll = poll_of([
    each(writer(first_era(4)), forked),
    copy_of("db1", first_era(4)),
    copy_of("db2", first_era(4)),
    copy_of("db3", first_era(4)),
    copy_of("db4", first_era(5), in_contact: false),
    copy_of("db5", first_era(5)),
  ])
  if each(false, true) { poll.reports.reverse() }

  var cluster = cluster_at(first_era(5))
  cluster.observe(poll, max_lag: 0)
  expect cluster.set_aside.keys().sorted().join(" ") == "db1 db2 db3 db4"
}

test "a copy in an old era may follow a sound primary, even beside a suspect" {
  present = history_of([(1, 0), (2, 5)], 8)
  var cluster = Cluster { primary: "db2", known: present, newest_era: 2 }
  db1 = each(silent(), writer(first_era(5)))
  cluster.observe(poll_of([db1, writer(present), copy_of("db2", first_era(5))]), max_lag: 0)
  expect cluster.is_in_service("db3")
}

test "the primary may begin a new era by itself" {
  later = history_of([(1, 0), (2, 6)], 7)
  var cluster = Cluster { primary: "db2", known: first_era(5) }
  cluster.observe(poll_of([copy_of("db2", later), writer(later)]), max_lag: 0)
  expect cluster == Cluster { primary: "db2", known: later, newest_era: 2 }
}

fn db1_shut_out() -> FormerPrimaries {
  var former = FormerPrimaries.new()
  former.note_shut_out("db1")
  former
}

// db1 has been shut out at position 5, and db2 is to begin era 3.
fn promoting_db2() -> Cluster {
  Cluster {
    ..cluster_at(first_era(5)),
    newest_era: 3,
    phase: :promoting(Successor { server: "db2", era: 3 }),
    former: db1_shut_out(),
  }
}

test "a failover ends when the successor accepts writes in its era, or in a later one" {
  promoted = history_of([(1, 0), (each(3, 4), 5)], 5)
  var cluster = promoting_db2()
  cluster.observe(poll_of([silent(), writer(promoted)]), max_lag: 0)
  expect cluster.phase is :watching and cluster.primary == "db2" and cluster.known == promoted
}

test "but not if it lacks more of the records known before that poll than is allowed" {
  (eras, lacking) = each<(List<(Int, Int)>, Int)>(
    ([(1, 0), (3, 5)], 0),
    ([(1, 0), (3, 7)], 0),
    ([(1, 0), (3, 3)], 2),
    ([(1, 0), (3, 3), (4, 9)], 2),
    ([(1, 0), (2, 1), (3, 5)], 4),
    ([(2, 0), (3, 5)], 5),
    ([(3, 0)], 5),
  )
  max_lag = each(0..=5)
  var cluster = promoting_db2()
  further_on = cut_off(first_era(20))
  cluster.observe(poll_of([silent(), writer(history_of(eras, 30)), further_on]), max_lag)
  if lacking <= max_lag {
    expect cluster.primary == "db2" and cluster.set_aside.keys() == ["db3"]
  } else {
    expect cluster.phase == promoting_db2().phase and cluster.known == first_era(20)
    expect cluster.set_aside == Map.of_pairs([("db2", :suspect(:second_primary))])
  }
}

test "its own records don't pass for those that the old primary wrote under the same era" {
  var cluster = promoting_db2()
  cluster.observe(poll_of([writer(history_of([(1, 0), (3, 5)], 8)), silent()]), max_lag: 2)
  cluster.observe(poll_of([silent(), writer(history_of([(1, 0), (3, 5)], 9))]), max_lag: 2)
  expect cluster.set_aside.get("db2") == :suspect(:second_primary) and cluster.known.position == 8
}

test "a successor that accepts writes in an earlier era is a second primary" {
  history = each(first_era(5), history_of([(1, 0), (2, 5)], 5))
  var cluster = promoting_db2()
  cluster.observe(poll_of([silent(), writer(history)]), max_lag: 0)
  expect cluster.phase == promoting_db2().phase and cluster.primary == "db1"
  expect cluster.set_aside.get("db2") == :suspect(:second_primary)
}

test "only the successor may have an era of its own, and only an empty one" {
  (after, position) = each((5, 5), (4, 4), (4, 5), (5, 6))
  halfway = cut_off(history_of([(1, 0), (each(3, 4), after)], position))
  var cluster = promoting_db2()
  cluster.observe(poll_of([silent(), halfway, halfway]), max_lag: 0)
  expect cluster.set_aside.has("db2") == (position > after) and cluster.set_aside.has("db3")
}

test "the successor's era is used up once it has a record" {
  position = each(5, 6)
  var cluster = Cluster { ..promoting_db2(), newest_era: 2 }
  cluster.observe(
    poll_of([silent(), copy_of("db1", history_of([(1, 0), (3, 5)], position))]),
    max_lag: 0,
  )
  expect cluster.newest_era == if position == 5 { 2 } else { 3 }
}

test "an era is remembered, whoever showed it and however far ahead it is" {
  far_ahead = history_of([(1, 0), (700, 5)], 5)
  var cluster = cluster_at(first_era(5))
  cluster.observe(
    poll_of([silent(), each(writer(far_ahead), copy_of("db1", far_ahead))]),
    max_lag: 0,
  )
  cluster.observe(poll_of([silent(), copy_of("db1", first_era(5))]), max_lag: 0)
  expect cluster.newest_era == 700
}

test "an old primary rejoins only as a copy in the present era" {
  present = history_of([(1, 0), (3, 5)], 5)
  var cluster = promoting_db2()
  answer = each(silent(), writer(present), copy_of("db2", first_era(5)))
  cluster.observe(poll_of([answer, writer(present)]), max_lag: 0)
  expect cluster.former.shut_out.has("db1")

  cluster.observe(poll_of([copy_of("db2", present), writer(present)]), max_lag: 0)
  expect cluster == Cluster { primary: "db2", known: present, newest_era: 3 }
}

test "an era belongs to the server that began it, while that has its records" {
  present = history_of([(1, 0), (3, 5)], 8)
  var cluster = promoting_db2()
  expect cluster.may_own_era("db2", present) and not cluster.may_own_era("db3", present)

  cluster.observe(poll_of([silent(), writer(present), silent()]), max_lag: 0)
  expect cluster.may_own_era("db2", present)
  expect not cluster.may_own_era(each("db1", "db3"), present)
  expect not cluster.may_own_era("db2", history_of([(1, 0), (3, 5)], 7))

  expect not cluster.may_own_era("db1", first_era(each(4, 5, 6)))
  expect not cluster.may_own_era(each("db2", "db3"), first_era(5))

  by_hand = history_of([(1, 0), (4, 5)], 5)
  expect cluster.may_own_era(each("db1", "db2", "db3"), by_hand)
  cluster.observe(poll_of([silent(), silent(), writer(by_hand)]), max_lag: 0)
  expect cluster.may_own_era("db3", by_hand) and not cluster.may_own_era("db2", by_hand)
}

test "a successor's era isn't its own once the old primary has begun a later one" {
  var cluster = promoting_db2()
  cluster.observe(poll_of([writer(history_of([(1, 0), (4, 5)], 5)), silent()]), max_lag: 0)
  expect not cluster.may_own_era("db2", history_of([(1, 0), (3, 5)], 5))
}

test "any one thing that's amiss needs attention" {
  present = history_of([(1, 0), (3, 5)], 5)
  follower = copy_of("db2", present)
  var cluster = promoting_db2()
  well = poll_of([follower, writer(present), follower])
  cluster.observe(well, max_lag: 0)
  expect cluster.is_well(well)

  db3 = each(silent(), writer(present), copy_of("db1", present), copy_of("db2", present, false))
  expect not cluster.is_well(poll_of([follower, writer(present), db3]))
  expect not cluster.is_well(poll_of([follower, follower, follower]))
  expect not Cluster { ..cluster, phase: :shutting_out }.is_well(well)
  expect not Cluster { ..cluster, former: db1_shut_out() }.is_well(well)
  expect not Cluster { ..cluster, set_aside: Map.of_pairs([("db1", :suspect(:misled))]) }.is_well(
    well
  )
}

test "a revived primary is forgotten only once it's adopted or removed from the servers" {
  present = history_of([(1, 0), (3, 5)], 5)
  var cluster = promoting_db2()
  cluster.observe(poll_of([writer(first_era(5)), silent(), silent()]), max_lag: 0)
  cluster.observe(poll_of([silent(), writer(present), silent()]), max_lag: 0)
  by_hand = history_of([(1, 0), (4, 5)], 5)
  cluster.adopt("db3", by_hand, poll_of([silent(), silent(), writer(by_hand)]))
  expect cluster.former.revived.keys() == ["db1"]

  if each(false, true) {
    later = history_of([(1, 0), (5, 5)], 5)
    cluster.adopt("db1", later, poll_of([writer(later), silent(), silent()]))
  } else {
    cluster.observe(Poll { reports: [Report { server: "db3", answer: silent() }] }, max_lag: 0)
  }

  expect cluster.former.revived.is_empty()
}

// db1 was shut out, and its era ended at position 5. The primary is db2.
fn after_failover() -> Cluster {
  known = history_of([(1, 0), (3, 5)], 8)
  Cluster { primary: "db2", known, newest_era: 3, former: db1_shut_out() }
}

test "a former primary is a suspect just if it accepts writes short of the end of its era" {
  (db1, is_short) = each(
    (writer(first_era(0)), true),
    (writer(first_era(4)), true),
    (writer(first_era(5)), false),
    (writer(first_era(6)), false),
    (writer(history_of([(1, 0), (each(2, 4), 4)], 4)), false),
    (copy_of("db2", first_era(4)), false),
  )

  var cluster = after_failover()
  cluster.observe(poll_of([db1, silent(), copy_of("db1", first_era(0))]), max_lag: 50)
  expect cluster.set_aside.keys().join(" ") == if is_short { "db1 db3" } else { "" }
}

test "it stays one however much it writes, and so does a copy that it has fed past that end" {
  var cluster = after_failover()
  rest = [silent(), silent()]
  cluster.observe(poll_of([each(silent(), copy_of("db2", first_era(9)))] + rest), max_lag: 0)
  cluster.observe(poll_of([writer(first_era(4))] + rest), max_lag: 0)
  cluster.observe(
    poll_of([writer(first_era(9)), silent(), copy_of("db1", first_era(9))]),
    max_lag: 0,
  )
  for position in [9, 5] {
    fallen_back = copy_of("db2", first_era(position), in_contact: false)
    cluster.observe(poll_of([fallen_back, silent(), fallen_back]), max_lag: 0)
    expect cluster.set_aside
      == Map.of_pairs([("db1", :suspect(:misled)), ("db3", :suspect(:misled))])
  }
}
