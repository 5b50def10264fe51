// Short ways to write the values that tests need.
import ./history { Era, History }

// Each era is its number, and the position that it begins after.
pub fn history_of(eras: [(Int, Int)], position: Int) -> History {
  History { eras: eras.map(((number, after)) => Era { number, after }), position }
}

// A history that has never had a failover.
pub fn first_era(position: Int) -> History { history_of([(1, 0)], position) }
