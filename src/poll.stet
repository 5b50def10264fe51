// What the servers say about themselves in one round of questions.
import json { Json }
import ./history { History }

// A server's name. It's passed to the driver as an argument, so it mustn't look like an option.
pub type Name = Text
  where is_name(it), "has to be letters, digits and . _ : -, and not begin with -"

fn is_name(text: Str) -> Bool {
  not text.is_empty()
    and not text.starts_with("-")
    and text.bytes.all(byte => byte.is_letter() or byte.is_digit() or ".:_-".has(byte))
}

pub type Status = primary(Primary) | replica(Replica)

pub Status is Json {
  tag = :member("role")
  replica as "copy"
}

pub fn Status.history(self) -> read History {
  match self {
    :primary(primary) => primary.history
    :replica(replica) => replica.history
  }
}

// A server that accepts writes.
pub data Primary { history: History }

// A copy. (`copy` is a reserved word.)
pub data Replica {
  history: History,  // This counts all that it has received.
  applied: history.Position,
  source: Text?,     // the server that it's set to follow
  in_contact: Bool,  // whether it's connected to that server
} where applied <= history.position, "applied is past the position"

pub fn Replica.follows(self, server: Str) -> Bool { @source is some(source) and source == server }

pub fn Replica.is_in_contact_with(self, server: Str) -> Bool { @follows(server) and @in_contact }

pub fn Replica.is_fed_by_any(self, servers: Set<Name>) -> Bool {
  @in_contact and @source is some(source) and servers.has(source)
}

pub type Answer = answered(Status) | silent(why: Text)

pub data Report { server: Name, answer: Answer }

// It has one report for each server, in the order of --server.
pub data Poll { reports: List<Report> }

pub fn Poll.has(self, server: Str) -> Bool { @reports.any(report => report.server == server) }

// Whether no two reports are about the same server. The command line refuses a repeated name.
pub spec fn Poll.has_each_once(self) -> Bool {
  every i in 0..@reports.size {
    every j in 0..i { @reports[i].server != @reports[j].server }
  }
}

// The servers that say that they accept writes.
pub fn Poll.writers(self) -> List<Name> {
  claim every report in @reports {
    if report.answer is :answered(:primary(_)) { result.has(report.server) }
  }

  claim every server in result {
    any report in @reports {
      report.server == server and report.answer is :answered(:primary(_))
    }
  }

  @reports.filter(report => report.answer is :answered(:primary(_))).map(report => report.server)
}

pub data Standby { server: Name, replica: Replica }

// The servers that say that they're copies.
pub fn Poll.copies(self) -> List<Standby> {
  claim every report in @reports {
    if report.answer is :answered(:replica(replica)) {
      result.has(Standby { server: report.server, replica })
    }
  }

  claim every each in result {
    @reports.has(Report { server: each.server, answer: :answered(:replica(each.replica)) })
  }

  claim result.size == @reports.count(report => report.answer is :answered(:replica(_)))

  @reports.filter_map(report => {
    if report.answer is :answered(:replica(replica)) {
      Standby { server: report.server, replica }
    } else {
      none
    }
  })
}

pub fn Poll.is_copy(self, server: Str) -> Bool { @copies().any(each => each.server == server) }

// Returns none unless the server says that it's a copy.
pub fn Poll.history_as_copy(self, server: Str) -> History? {
  claim match result {
    some(history) => any each in @copies() {
      each.server == server and each.replica.history == history
    }
    none => every each in @copies() { each.server != server }
  }

  @copies().first_where(each => each.server == server)?.replica.history
}

pub fn Poll.copy_in_contact_with(self, server: Str) -> Name? {
  @copies().first_where(each => each.replica.is_in_contact_with(server))?.server
}

// These servers, and each copy that's in contact with one of them, even through other copies.
pub fn Poll.with_followers(self, servers: Set<Name>) -> Set<Name> {
  claim every server in servers { result.has(server) }
  claim if servers.is_empty() { result.is_empty() }
  claim every each in @copies() {
    if each.replica.is_fed_by_any(result) { result.has(each.server) }
  }

  claim every server in result {
    servers.has(server)
      or any each in @copies() { each.server == server and each.replica.is_fed_by_any(result) }
  }

  copies = @copies()
  var reached = copy servers
  loop {
    next = copies.first_where(
      each => not reached.has(each.server) and each.replica.is_fed_by_any(reached)
    ) else return reached
    reached.add(next.server)
  }
}

// Returns none unless the server says that it accepts writes.
pub fn Poll.history_as_primary(self, server: Str) -> History? {
  claim if result is some(history) {
    any report in @reports {
      report.server == server and report.answer == :answered(:primary(Primary { history }))
    }
  }

  claim every report in @reports {
    if report.server == server and @has_each_once() and report.answer is :answered(:primary(said)) {
      result == said.history
    }
  }

  report = try @reports.first_where(report => report.server == server)
  if report.answer is :answered(:primary(primary)) { primary.history } else { none }
}

// An answer that can't be understood counts as no answer.
pub fn parse_answer(output: [u8]) -> Answer {
  :answered(json.decode<Status>(output) catch e { return :silent("its status is invalid: {e}") })
}
