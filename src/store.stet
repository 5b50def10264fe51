// The folder in which the steward keeps what it knows.
import error
import io
import json
import ./cluster { Cluster, SavedCluster }

// Keeps other stewards out until the result is dropped. The system releases it however the process
// ends, so it's never left stale.
pub fn lock(folder: Path) -> io.Lock {
  try_lock(folder) else fail error.other("another steward is using {folder.display()}")
}

// Returns none if another steward has the lock.
pub fn try_lock(folder: Path) -> io.Lock? {
  io.make_folders(folder)
  io.lock("{folder}/lock", 0s) catch io.Error { reason: :busy, .. } { none }
}

// Whether these bytes are a line of JSON that says just this.
pub spec fn records(contents: [u8], cluster: Cluster) -> Bool {
  contents.strip_suffix("\n") is some(line)
    and any saved: SavedCluster { json.spells(line, saved) and saved.describes(cluster) }
}

// Returns none if nothing has been saved yet. A damaged file is a failure, since starting afresh
// would forget a failover that's under way.
pub fn load(folder: Path) -> Cluster? {
  claim before io.read(path, _) { path == state_file(folder) }
  claim if succeeds and result is none { io.read failed io.Error { reason: :missing, .. } }
  claim every cluster: Cluster {
    every io.read(_, _) returned contents {
      if records(contents, cluster) {
        succeeds and result is some(loaded) and loaded.is_copy_of(cluster)
      }
    }
  }

  file = state_file(folder)
  contents = io.read(file) catch io.Error { reason: :missing, .. } { return none }
  line = contents.strip_suffix("\n") else contents
  saved = json.decode_saved<SavedCluster>(line) catch e {
    fail error.other("{file.display()} is damaged: {e}")
  }

  prove every cluster: Cluster {
    if records(contents, cluster) { saved.describes(cluster) }
  }

  Cluster.from_saved(saved)
}

pub fn save(folder: Path, cluster: Cluster) {
  claim if succeeds {
    any io.save(path, contents, durable) returned _ {
      path == state_file(folder) and records(contents, cluster) and durable
    }
  }

  io.save(state_file(folder), json.encode(cluster.to_saved()) + "\n")
}

fn state_file(folder: Path) -> Path { "{folder}/state.json" }
