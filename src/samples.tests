// Short ways to write the values that tests need.
import ./history { Era, History }
import ./poll { Answer, Poll, Primary, Replica, Report }

// Each era is its number, and the position that it begins after.
pub fn history_of(eras: [(Int, Int)], position: Int) -> History {
  History { eras: eras.map(((number, after)) => Era { number, after }), position }
}

// A history that has never had a failover.
pub fn first_era(position: Int) -> History { history_of([(1, 0)], position) }

pub fn silent() -> Answer { :silent("it's down") }

pub fn writer(history: History) -> Answer { :answered(:primary(Primary { history })) }

// A copy that has applied all that it has.
pub fn copy_of(source: Str, history: History, in_contact: Bool = true) -> Answer {
  :answered(:replica(Replica { history, applied: history.position, source, in_contact }))
}

// A copy that follows db1, and has lost contact with it.
pub fn cut_off(history: History) -> Answer { copy_of("db1", history, in_contact: false) }

// A primary whose writes have been stopped.
pub fn stopped(history: History) -> Answer {
  :answered(:replica(Replica {
    history,
    applied: history.position,
    source: none,
    in_contact: false,
  }))
}

// The answers of db1, db2 and so on.
pub fn poll_of(answers: [Answer]) -> Poll {
  Poll {
    reports: List.filled_by(answers.size, i => Report { server: "db{i + 1}", answer: answers[i] }),
  }
}
