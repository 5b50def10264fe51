import ./history { History }
import ./poll { Answer, Replica }
import ./samples { copy_of, cut_off, first_era, history_of, poll_of, silent, writer }

// db1, the primary, was last seen in era 2 at position 100. It's silent, and these are the others.
fn after_failure(others: [Answer]) -> (Cluster, Poll) {
  var cluster = Cluster.new("db1", at(100))
  poll = poll_of([silent()] + others)
  cluster.observe(poll, max_lag: 0)
  (cluster, poll)
}

// The primary's history, up to this position in its second era.
fn at(position: Int) -> History { history_of([(1, 0), (2, 90)], position) }

fn diverged() -> Answer { cut_off(first_era(500)) }

fn doubt(others: [Answer]) -> Obstacle? {
  (cluster, poll) = after_failure(others)
  doubt_about_failure(cluster, poll)
}

fn best(others: [Answer], max_lag: Lag, never_promote: List<Name> = []) -> Name? {
  (cluster, poll) = after_failure(others)
  best_copy(cluster, poll, Policy { max_lag, never_promote })?.server
}

test "one copy that's in contact outweighs any number that aren't" {
  in_contact = copy_of("db1", each(at(100), first_era(500)))
  expect doubt([cut_off(at(100)), cut_off(at(100)), cut_off(at(100)), in_contact])
    == :copy_in_contact("db5")
}

test "more than half of the copies have to agree" {
  expect doubt([cut_off(at(100))]) is none
  expect doubt([silent()]) == :too_few_witnesses(0, 1)
  expect doubt([cut_off(at(100)), silent()]) == :too_few_witnesses(1, 2)
  expect doubt([cut_off(at(100)), cut_off(at(95)), silent()]) is none
  expect doubt([cut_off(at(100)), cut_off(at(95)), silent(), silent()]) == :too_few_witnesses(2, 3)
}

test "a diverged copy has no vote, and one that follows someone else abstains" {
  expect doubt([cut_off(at(100)), diverged()]) is none
  expect doubt([diverged()]) == :too_few_witnesses(0, 1)
  expect doubt([cut_off(at(100)), copy_of("db2", at(100))]) == :too_few_witnesses(1, 2)
}

test "the copy with the most records is chosen, if it's within the limit" {
  expect best([cut_off(at(95)), cut_off(at(97)), diverged()], 3) == "db3"
  expect best([cut_off(at(95)), cut_off(at(97)), diverged()], 2) is none
  expect best([cut_off(at(100)), cut_off(at(101))], 0) == "db3"
  expect best([silent(), diverged()], Int.max_value()) is none
}

test "a copy that's never to be promoted is passed over, though its records count" {
  expect best([cut_off(at(100)), cut_off(at(100))], 0, ["db2"]) == "db3"
  expect best([cut_off(at(95)), cut_off(at(103)), cut_off(at(98))], 5, ["db1", "db3"]) == "db4"
  expect best([cut_off(at(95)), cut_off(at(103)), cut_off(at(98))], 4, ["db3"]) is none
}

test "ties are broken by era, by what's applied, and by the order of --server" {
  expect best([copy_of("db1", first_era(90)), cut_off(at(90))], 10) == "db3"
  slow = Replica { history: at(100), applied: 0, source: "db1", in_contact: false }
  expect best([:answered(:replica(slow)), cut_off(at(100))], 0) == "db3"
  expect best([:answered(:replica(slow)), cut_off(at(99))], 5) == "db2"
  expect best([cut_off(at(100)), cut_off(at(100))], 0) == "db2"
}

test "the primary can't be replaced beside a second one, or with nobody fit to follow it" {
  (cluster, poll) = after_failure([cut_off(at(99)), writer(at(100))])
  expect obstacle_to_replacing(cluster, poll, Policy { max_lag: 1 }) == :other_writer

  (alone, answers) = after_failure([cut_off(at(99))])
  expect obstacle_to_replacing(alone, answers, Policy { max_lag: 0 }) == :no_fit_copy
  expect obstacle_to_replacing(alone, answers, Policy { max_lag: 1 }) is none
}

test "--never-promote is blamed only if a copy that it names is fit" {
  (cluster, poll) = after_failure([cut_off(at(99)), each(cut_off(at(90)), silent(), diverged())])
  expect obstacle_to_replacing(cluster, poll, Policy { max_lag: 1, never_promote: ["db2"] })
    == :only_never_promote_copies
  expect obstacle_to_replacing(cluster, poll, Policy { max_lag: 0, never_promote: ["db2"] })
    == :no_fit_copy
  expect obstacle_to_replacing(cluster, poll, Policy { max_lag: 1, never_promote: ["db3"] }) is none
}

fn awaited(others: [Answer]) -> Name? {
  (cluster, poll) = after_failure(others)
  copy_worth_waiting_for(try best_copy(cluster, poll, Policy { max_lag: 5 }), cluster, poll)
}

test "a silent copy is waited for only if the best of the others is missing records" {
  expect awaited([cut_off(at(99)), silent()]) == "db3"
  expect awaited([cut_off(at(100)), silent()]) is none
  expect awaited([cut_off(at(99)), cut_off(at(98))]) is none
}
