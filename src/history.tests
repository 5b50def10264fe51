import ./samples { first_era, history_of }

test "a copy may be behind or ahead in the latest era" {
  expect not first_era(each(0, 99, 100, 101)).has_diverged_from(first_era(100))
}

test "a copy that stayed in an era past its end has diverged" {
  line = history_of([(1, 0), (2, 100)], 150)
  expect not first_era(100).has_diverged_from(line)
  expect first_era(101).has_diverged_from(line)
}

test "an era that the line doesn't have is a divergence, even with no records in it" {
  line = history_of([(1, 0), (3, 100)], 150)
  expect history_of([(1, 0), (2, 100)], 100).has_diverged_from(line)
  expect history_of([(1, 0), (3, 99)], 120).has_diverged_from(line)
  expect history_of([(1, 0), (3, 100), (4, 150)], 150).has_diverged_from(line)
  expect history_of([(3, 0)], 0).has_diverged_from(line)
}

test "a history continues another only if it lost nothing" {
  expect first_era(100).continues(first_era(100))
  expect not first_era(99).continues(first_era(100))
  expect history_of([(1, 0), (2, 100)], 100).continues(first_era(100))
  expect not history_of([(1, 0), (2, 99)], 200).continues(first_era(100))
  expect not first_era(200).continues(history_of([(1, 0), (2, 100)], 100))
}

test "a history that makes no sense can't be read" {
  eras = each(
    `[]`,
    `[{"number":0,"after":0}]`,
    `[{"number":1,"after":1}]`,
    `[{"number":1,"after":0},{"number":1,"after":2}]`,
    `[{"number":1,"after":0},{"number":2,"after":3},{"number":3,"after":2}]`,
    `[{"number":1,"after":0},{"number":2,"after":6}]`,
  )
  expect json.try_decode<History>("\{\"eras\":{eras},\"position\":5}") is none
}

// The model keeps a log with an entry for each record, and for the start of each era.
type Entry = record | next_era | skip_an_era

fn history_of_log(log: [Entry]) -> History {
  var eras: List<(Int, Int)> = [(1, 0)], number = 1, position = 0
  for entry in log {
    if entry is :record {
      position += 1
    } else {
      number += if entry is :next_era { 1 } else { 2 }
      eras.push((number, position))
    }
  }

  history_of(eras, position)
}

fn begins_with(log: [Entry], start: [Entry]) -> Bool { log.first_items(start.size) == start }

test "histories compare as their whole logs do" (
  both: List<Entry>,
  a: List<Entry>,
  b: List<Entry>,
) {
  mine = both + a
  line = both + b
  is_ahead = begins_with(mine, line) and mine[line.size..].all(entry => entry is :record)
  expect history_of_log(mine).has_diverged_from(history_of_log(line))
    == not (begins_with(line, mine) or is_ahead)
  expect history_of_log(mine).continues(history_of_log(line)) == begins_with(mine, line)
}

test "a history inherits the records that its log shares, up to its latest era" (
  both: List<Entry>,
  a: List<Entry>,
  b: List<Entry>,
) {
  mine = both + a
  line = both + b
  var shared = mine.first_items(mine.find_last_where(entry => entry is not :record) else 0)
  while not begins_with(line, shared) { shared = shared[..shared.size - 1] }
  expect history_of_log(mine).inherited_from(history_of_log(line))
    == shared.count(entry => entry is :record)
}
