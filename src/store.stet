// The folder in which the steward keeps what it knows.
import error
import io
import json
import ./cluster { Cluster }

// Keeps other stewards out until the result is dropped. The system releases it however the process
// ends, so it's never left stale.
pub fn lock(folder: Path) -> io.Lock {
  io.make_folders(folder)
  io.lock("{folder}/lock", 0s) catch io.Error { reason: :busy, .. } {
    fail error.other("another steward is using {folder.display()}")
  }
}

// Returns none if nothing has been saved yet. A damaged file is a failure, since starting afresh
// would forget a failover that's under way.
pub fn load(folder: Path) -> Cluster? {
  file = state_file(folder)
  saved = io.read(file) catch io.Error { reason: :missing, .. } { return none }
  json.decode_saved<Cluster>(saved) catch e { fail error.other("{file.display()} is damaged: {e}") }
}

pub fn save(folder: Path, cluster: Cluster) {
  io.save(state_file(folder), json.encode(cluster) + "\n")
}

fn state_file(folder: Path) -> Path { "{folder}/state.json" }
