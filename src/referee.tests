// Judges each of the steward's commands by the rules in NOTES.md. It goes by the records that the
// servers really had when they answered, and shares no code with the steward.
import ./world { Server }

// A server, as it was when it answered.
pub data Sighting { server: Server, is_in_contact: Bool }

// Some of a log's entries.
data Entries { records: List<Int> = [], eras: List<(Int, Int)> = [] }

pub type Referee {
  max_lag: Int = 0,
  never_promote: List<Text> = [],
  primary: Server = Server { name: "db1" },  // as it was when it took over
  known: Server? = Server { name: "db1" },   // its log, as far as the steward has to know it
  has_lost_records: Bool = false,            // whether it has accepted writes with fewer than those
  is_short: Bool = false,                    // whether its last answer lacked more than is allowed
  successor: (Text, Int)? = none,            // who was told to take over, and in which era
  shut_out: Set<Text> = Set(),
  absent: Set<Text> = Set(),  // those of them that haven't answered in a later primary's era since
  latest: Map<Text, Sighting?> = Map(),  // It's none if the server didn't answer.
  asked: Set<Text> = Set(),  // in this poll
  saved: Map<Text, Server> = Map(),  // each server's last answer that the steward has to remember
  newest_era: Int = 1,  // in any of those, so far
  unsaved: List<Server> = [],  // the answers that a kill could still lose
  shown: List<Server> = [],  // all the different answers, saved or not
  heirs: Set<Text> = Set(),  // those that have accepted writes with enough of the known records
  excused: Map<Text, Entries> = Map(),  // what each has got since it answered: see `note_receipt`
  // those that accepted writes beside the primary when they last answered
  rivals: Set<Text> = Set(),
  // and the earlier primaries that did, if they haven't been shut out since
  revived: Set<Text> = Set(),
  requested: Set<Text> = Set(),  // the servers that a person has asked to switch over to
  // all the records that the primary really had when a switchover shut it out
  owed: List<Int> = [],
  may_forget: Bool = false,  // whether a kill could have lost the primary's confirmed shut-out
  // whether the steward may be told that a command that worked has failed
  may_lose_exits: Bool = false,
}

pub fn Referee.new() -> Referee { Referee {} }

pub fn Referee.set_max_lag(edit self, max_lag: Int) { @max_lag = max_lag }

pub fn Referee.set_never_promote(edit self, names: [Text]) { @never_promote = names }

// The program is started afresh, so its last run may have been killed before it saved a poll.
pub fn Referee.note_start(edit self) {
  @asked.clear()
  @unsaved.clear()
  @may_forget = @successor is none
}

pub fn Referee.note_shut_out(edit self, name: Text) {
  @shut_out.add(name)
  @absent.add(name)
  @revived.swap_remove(name)
  if name == @primary.name { @may_forget = @may_lose_exits }
}

pub fn Referee.allow_lost_exits(edit self) { @may_lose_exits = true }

pub fn Referee.note_request(edit self, name: Text) { @requested.add(name) }

pub fn Referee.note_adoption(edit self, server: Server) { @install(server, known: server) }

pub fn Referee.note_answer(edit self, name: Text, sighting: Sighting?) {
  if @asked.has(name) { @end_poll() }
  @asked.add(name)

  // A poll asks each server once, so whatever came before its last answer is from an earlier poll.
  names = @latest.keys()
  if names.find(name) is some(at) { @latest.retain((other, _) => names[at + 1..].has(other)) }
  @latest[name] = sighting
  server = sighting?.server else return
  @unsaved.push(server)
  @excused.swap_remove(name)
  @shown.push_unique(server)
  if not server.is_primary { @revived.swap_remove(name) }
  if name == @primary.name and not @shows_too_few(server) { @is_short = false }
  if server.is_primary and (@known is not some(known) or @has_enough_of(known, server)) {
    @heirs.add(name)
  }
}

// No steward could foresee what a server gets after it has answered, from one that a person
// tampered with or that was shut out. A copy that a person promotes is the sender of its own era
// and writes.
pub fn Referee.note_receipt(edit self, before: Server, after: Server, sender: Server) {
  if sender.tamperings == 0 and not @shut_out.has(sender.name) { return }
  edit excused = @excused.get_or_insert(after.name, Entries {})
  excused.records += after.records.filter(record => not before.records.has(record))
  excused.eras += after.eras.filter(era => not before.eras.has(era))
}

fn Referee.has_enough_of(self, log: Server, server: Server) -> Bool {
  log.records.count(record => not server.records.has(record)) <= @max_lag
}

fn Referee.shows_too_few(self, server: Server) -> Bool {
  @known is some(known) and server.records.size + @max_lag < known.records.size
}

// The steward may know of more records than it has to, and hold those against a successor too.
fn Referee.must_accept(self, successor: Server) -> Bool {
  @shown
    .filter(log => @known is not some(known) or known.fits(log))
    .all(log => @has_enough_of(log, successor))
}

// A steward that goes on to a command, or to another poll, has to remember this one.
fn Referee.end_poll(edit self) {
  @asked.clear()
  answers = replace(edit @unsaved, [])
  for server in answers {
    @saved[server.name] = server
    is_rival = server.is_primary and server.name != @primary.name and not @shut_out.has(server.name)
    if is_rival { @rivals.add(server.name) } else { @rivals.swap_remove(server.name) }
    if server.is_primary and server.name != @primary.name and not is_rival {
      @revived.add(server.name)
    }

    is_half_promoted = not server.is_primary and @successor == (server.name, server.era())
    if not is_half_promoted { @newest_era = max(@newest_era, server.era()) }
    if @successor is some((name, era)) and server.name == name and server.is_primary {
      if server.era() >= era and @must_accept(server) { @install(server, known: server) }
    }
  }

  if answers.first_where(server => server.name == @primary.name) is some(server)
      and server.is_primary
      and @known is some(known)
      and server.records.size < known.records.size {
    @has_lost_records = true
  }

  if answers.any(server => server.name == @primary.name and @shows_too_few(server)) {
    @is_short = true
  }

  for server in answers {
    known = @known else return
    if server.name != @primary.name {
      if server.era() == known.era() { @absent.swap_remove(server.name) }
      if not server.is_primary and known.fits(server) and known.era() == server.era() {
        @known = server
      }
    } else if server.era() != known.era() {
      @known = none  // A person gave it a new era, which the steward may or may not accept.
    } else if server.tamperings == @primary.tamperings and known.fits(server) {
      @known = server
    }
  }
}

fn Referee.install(edit self, server: Server, known: Server?) {
  @primary = server
  @known = known
  @has_lost_records = false
  @is_short = false
  @successor = none
  @owed.clear()
  @heirs.clear()
  @rivals.swap_remove(server.name)
  @revived.swap_remove(server.name)
  @shut_out.swap_remove(server.name)
}

// A failover may have ended in a poll that a kill cut short, with a successor that the steward
// might have refused, or by a person's promoting the successor. The next command then shows it.
fn Referee.expect_primary(edit self, target: Server) {
  name = target.name
  if name == @primary.name { return }
  expect @shut_out.has(@primary.name)
  expect if @successor is some((told, _)) { told == name } else { target.tamperings > 0 }

  // Rule 7: it has been seen to accept writes, and lacked no more records than is allowed.
  expect @heirs.has(name)
  if @saved_as_primary(name) is some(seen) and @knows_of(target) {
    @install(seen, known: seen)
  } else {
    @install(Server { name }, known: none)
  }
}

// Whether the steward has had an answer from this server since a person last tampered with it.
pub fn Referee.knows_of(self, server: Server) -> Bool {
  server.tamperings == (@saved.get(server.name)?.tamperings else 0)
}

fn Referee.sightings(self) -> List<Sighting> { @latest.filter_map((_, sighting) => sighting) }

fn Referee.last_answer(self, name: Str) -> Server? {
  @sightings().first_where(seen => seen.server.name == name)?.server
}

// Returns none unless the last answer that the steward has to remember was a primary's.
fn Referee.saved_as_primary(self, name: Str) -> Server? {
  seen = try @saved.get(name)
  if seen.is_primary { seen } else { none }
}

// Rule 5: a primary is never shut out for the first time if it has just said that it accepts
// writes, was seen to lose records, or can still be reached by a copy.
pub fn Referee.judge_shut_out(edit self, target: Server, servers: [Server]) {
  @end_poll()
  if @shut_out.has(target.name) { return }
  @expect_primary(target)
  expect not @has_lost_records
  if @last_answer(target.name) is some(seen) { expect not seen.is_primary }

  followers = @sightings().filter(seen => seen.server.source == target.name)
  is_cut_off = not followers.is_empty() and followers.all(seen => not seen.is_in_contact)

  // Once a person has stepped in, the logs no longer show which copies are in service.
  copies = servers.count(
    server => server.name != target.name
      and not @absent.has(server.name)
      and not server.is_primary
      and server.fits(target)
  )
  is_agreed = followers.size * 2 > copies or servers.any(server => server.tamperings > 0)
  @owed.clear()
  if not (is_cut_off and is_agreed) { @judge_switchover_shut_out(target) }
}

// What isn't a failover has to be a switchover. The primary has answered as a copy, and a server
// that was asked for has applied all of its records.
fn Referee.judge_switchover_shut_out(edit self, target: Server) {
  stopped = @saved.get(target.name) else panic("{target.name} has never answered")
  expect not stopped.is_primary
  expect @requested.any(name => {
    name != target.name
      and @saved.get(name) is some(seen)
      and seen.applied == seen.records.size
      and stopped.records.all(record => seen.records.has(record))
  })

  if @knows_of(target) { @owed = target.records }
}

pub fn Referee.judge_stopping(edit self, target: Server) {
  @end_poll()
  @expect_primary(target)
  expect @requested.any(name => name != target.name) and not @has_lost_records
  expect @revived.is_empty()
}

// Rule 9: it isn't confirmed shut out, and no other server may be accepting writes.
pub fn Referee.judge_resuming(edit self, target: Server) {
  @end_poll()
  @expect_primary(target)
  expect not @shut_out.has(target.name) or (@may_forget and @successor is none)
  @shut_out.swap_remove(target.name)
  expect not @has_lost_records and @sightings().all(seen => not seen.server.is_primary)
  expect @rivals.is_empty() and @revived.is_empty()

  // Rule 7: it had enough of the records when it last answered, however long ago that was.
  expect not @is_short
}

pub fn Referee.judge_promotion(edit self, name: Text, era: Int) {
  @end_poll()

  // Rule 1: the old primary has been shut out.
  expect @shut_out.has(@primary.name)

  // Rule 10: this steward's --never-promote doesn't name it.
  expect not @never_promote.has(name)

  // Rule 3: nobody else has been told to take over from it.
  expect @successor is none or @successor?.0 == name
  @successor = (name, era)
  expect era > @newest_era

  // Rule 2: it has just answered, and lacked no more of the known records than is allowed.
  seen = @last_answer(name) else panic("{name} didn't answer, and yet it's promoted")
  expect not seen.is_primary

  // Rule 8: after a switchover, it has all that the old primary really had.
  expect @owed.all(record => seen.records.has(record))
  known = @known else return
  expect @has_enough_of(known, seen)

  // Rule 4: it hasn't diverged. An earlier attempt may have left it an era with no records.
  eras = seen.eras.filter(((_, after)) => after < seen.records.size)
  expect Server { ..seen, eras }.fits(known) or known.fits(seen)
}

// Rule 4: a server whose history has diverged is never repointed.
pub fn Referee.judge_repointing(edit self, target: Server, source: Server) {
  @end_poll()
  @expect_primary(source)
  seen = @last_answer(target.name) else panic("{target.name} didn't answer, and yet it's repointed")
  expect not seen.is_primary and @may_follow(seen, source)
  expect @is_fit_to_repoint(target, source)
}

// This goes by all that the server really has, but for what's excused.
pub fn Referee.is_fit_to_repoint(self, target: Server, source: Server) -> Bool {
  excused = @excused.get(target.name) else Entries {}
  records = target.records.filter(record => not excused.records.has(record))
  eras = target.eras.filter(era => not excused.eras.has(era))
  @may_follow(target, source) or @may_follow(Server { ..target, records, eras }, source)
}

// The steward may not have seen what a person has done to the primary.
fn Referee.may_follow(self, server: Server, source: Server) -> Bool {
  if source.tamperings == @primary.tamperings { return server.fits(source) }
  known = @known else @saved_as_primary(source.name) else return true
  server.fits(known) or known.fits(server)
}
