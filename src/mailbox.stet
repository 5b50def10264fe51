// How the switchover command talks to a steward, through files in the state folder. The command
// writes request-ID, and keeps it locked for as long as it runs. The steward writes reply-ID, and
// removes both once the lock is gone. Nothing here has to outlast a power cut.
import io
import json
import uuid
import ./poll { Name }
import ./request { Request }

// A request that's awaited until this is dropped, or the process ends.
pub type Posted { folder: Path, id: Text, _locked: io.File }

pub fn post(folder: Path, server: Name) -> Posted {
  id = "{uuid.v4(Random.bytes(16))}"

  // It's locked before a steward can see it. Under sudo, it gets the owner of the steward's lock.
  draft: Path = "{folder}/draft-{id}"
  file = io.create_new(draft, replacing: "{folder}/lock")
  file.lock(0s)
  file.add(json.encode(Request { id, server }))
  io.rename(draft, request_file(folder, id), durable: false)
  Posted { folder, id, _locked: file }
}

pub fn Posted.latest(self) -> Request { read_request(@folder, @id) }

// The requests whose commands are still running.
pub fn collect(folder: Path) -> List<Request> {
  var requests = List<Request>()
  for name in io.list_names(folder) {
    (kind, some(id)) = name.cut('-') else continue
    if kind != "request" and kind != "reply" { continue }
    if not is_awaited(folder, id) {
      io.remove("{folder}/{name}", durable: false)
    } else if kind == "request" {
      requests.push(read_request(folder, id))
    }
  }

  requests
}

pub fn is_awaited(folder: Path, id: Str) -> Bool {
  file = io.open(request_file(folder, id)) catch io.Error { reason: :missing, .. } { return false }
  file.lock(0s, shared: true) catch io.Error { reason: :busy, .. } { return true }
  false
}

pub fn reply(folder: Path, id: Str, request: Request) {
  io.save(reply_file(folder, id), json.encode(request), durable: false)
}

fn read_request(folder: Path, id: Str) -> Request {
  contents = io.read(reply_file(folder, id)) catch io.Error { reason: :missing, .. } {
    io.read(request_file(folder, id))
  }

  json.decode<Request>(contents)
}

fn request_file(folder: Path, id: Str) -> Path { "{folder}/request-{id}" }

fn reply_file(folder: Path, id: Str) -> Path { "{folder}/reply-{id}" }
