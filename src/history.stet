// A server's history: how many records it has, and in which era each of them was written.
import json { Json }

// A count of records.
pub type Position = Int where it >= 0

// How many records a successor may trail the last known position by.
pub type Lag = Int where it >= 0

pub type EraNumber = Int where it >= 1

// One primary's time in charge. It wrote the records that come after position `after`.
pub data Era is Json { number: EraNumber, after: Position }

// The eras are listed oldest first.
pub data History is Json { eras: List<Era>, position: Position }
  where eras.size > 0 and eras[0].after == 0, "the first era has to begin after position 0",
    every i in 1..eras.size {
      eras[i - 1].number < eras[i].number and eras[i - 1].after <= eras[i].after
    }, "the eras have to be in order",
    every era in eras { era.after <= position }, "an era begins past the position"

// The number of the latest era.
pub fn History.era(self) -> EraNumber {
  claim every era in @eras { era.number <= result }
  claim any era in @eras { era.number == result }

  @eras[@eras.size - 1].number
}

// Whether the era at this index wrote the record at this position.
pub spec fn History.wrote(self, index: Int, record: Int) -> Bool {
  0 <= index < @eras.size
    and @eras[index].after < record <= @position
    and (index + 1 == @eras.size or record <= @eras[index + 1].after)
}

// Whether this history has the first `count` records of `line`, and had them before its latest era.
pub spec fn History.inherits(self, count: Int, line: History) -> Bool {
  every index: Int, record: Int {
    if line.wrote(index, record) and record <= count {
      @wrote(index, record) and @eras[index] == line.eras[index] and index + 1 < @eras.size
    }
  }
}

// Whether the next record of this history would have the same era and position as one that `line`
// had before its latest era.
pub spec fn History.would_overwrite(self, line: History) -> Bool {
  any index in 0..line.eras.size - 1 {
    line.eras[index].number == @era() and line.wrote(index, @position + 1)
  }
}

// Whether this history has diverged from `line`: it has an era that `line` doesn't, or it stayed in
// an era after `line` had left it. Being further along in the latest era of `line` isn't diverging,
// since two servers are never asked at quite the same moment.
pub fn History.has_diverged_from(self, line: History) -> Bool {
  // If it hasn't, each record that both have was written in the same era.
  claim every index: Int, record: Int {
    if not result and @wrote(index, record) and record <= line.position {
      line.wrote(index, record) and line.eras[index] == @eras[index]
    }
  }

  // A history that `line` went through hasn't, however far behind it is.
  claim if @eras == line.eras { not result }
  claim if @eras.size < line.eras.size and @eras == line.eras[..@eras.size] {
    result == (@position > line.eras[@eras.size].after)
  }

  count = @eras.size
  if count > line.eras.size or @eras != line.eras[..count] { return true }
  count < line.eras.size and @position > line.eras[count].after
}

// Whether this history has every era and every record of `earlier`.
pub fn History.continues(self, earlier: History) -> Bool {
  claim if @eras == earlier.eras { result == (@position >= earlier.position) }
  claim every index: Int, record: Int {
    if result and earlier.wrote(index, record) {
      @wrote(index, record) and @eras[index] == earlier.eras[index]
    }
  }

  not earlier.has_diverged_from(self) and earlier.position <= @position
}

// Whether this history stops short of the position at which its latest era ended in `line`.
pub fn History.ends_early_in(self, line: History) -> Bool {
  claim if @would_overwrite(line) { result }

  era = @era()
  any i in 1..line.eras.size {
    line.eras[i - 1].number == era and @position < line.eras[i].after
  }
}

// How many of the records of `line` this history had when its latest era began. From the first era
// in which the two differ, their records do too.
pub fn History.inherited_from(self, line: History) -> Position {
  claim result <= line.position and @inherits(result, line)

  // None is left out that both wrote after the same eras.
  claim every index: Int, record: Int {
    if index + 1 < @eras.size and @wrote(index, record) and line.wrote(index, record) {
      record <= result or any earlier in 0..=index { @eras[earlier] != line.eras[earlier] }
    }
  }

  var count = 0
  while count + 1 < @eras.size and line.eras.get(count) == @eras[count] { count += 1 }
  min(@eras[count].after, line.eras.get(count)?.after else line.position)
}

// This history as it was just after its last record, before any later era began.
pub fn History.up_to_last_record(self) -> History {
  claim every index: Int, record: Int {
    if @wrote(index, record) {
      result.wrote(index, record) and result.eras[index] == @eras[index]
    }
  }

  last = @eras.find_last_where(era => era.after < @position) else 0
  History { eras: @eras[..last + 1], position: @position }
}

// Adds records to the latest era, unless it reaches that position already.
pub fn History.extend_to(edit self, position: Position) { @position = max(@position, position) }
