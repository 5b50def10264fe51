// Simulated database servers, and the driver that reaches them. They keep every record, so they
// know the truth without the steward's arithmetic on eras.
import io
import sim
import tasks
import ./referee { Referee, Sighting }

pub data Server {
  name: Text,
  is_primary: Bool = false,
  is_stopped: Bool = false,  // by stop-writes
  source: Text? = none,
  records: List<Int> = [],            // Every record in the world is a different number.
  eras: List<(Int, Int)> = [(1, 0)],  // each era's number, and the position that it began after
  applied: Int = 0,
  is_up: Bool = true,
  is_reachable: Bool = true,  // by the steward
  is_linked: Bool = true,     // to the other servers
  is_applying: Bool = true,
  has_clients: Bool = true,         // whether anyone writes to it, if it's a primary
  has_broken_switch: Bool = false,  // Shutting it out succeeds, and does nothing.
  stops_halfway: Bool = false,      // Promoting it begins the era, and then fails.
  refuses: List<Text> = [],         // the driver's commands that fail on it
  hangs_on: List<Text> = [],        // and those that never end
  fails_after: List<Text> = [],     // and those that take effect, and then fail
  tamperings: Int = 0,              // how often a person has changed its role or its history
}

pub type Reply = printed(Text) | refused | hung

pub shared port World = Servers {
  server,
  servers,
  grow_to,
  put,
  write,
  respond,
  commands,
  set_max_lag,
  set_never_promote,
  note_start,
  note_adoption,
  note_request,
  allow_lost_exits,
}

pub type Servers {
  by_name: Map<Text, Server>,
  written: Int = 0,
  log: List<Text> = [],
  referee: Referee = Referee.new(),
}

// db1 is the primary, and the others follow it.
pub fn Servers.new(count: Int) -> Servers {
  var servers = Servers { by_name: Map() }
  servers.grow_to(count)
  servers
}

fn Servers.grow_to(edit self, count: Int) {
  for n in @by_name.size + 1..=count {
    source: Text? = if n == 1 { none } else { "db1" }
    @by_name["db{n}"] = Server { name: "db{n}", is_primary: n == 1, source }
  }
}

fn Servers.servers(self) -> List<Server> { @by_name.values() }

fn Servers.server(self, name: Str) -> Server { @by_name[name] }

// All the commands so far, apart from status.
fn Servers.commands(self) -> List<Text> { @log }

fn Servers.set_max_lag(edit self, max_lag: Int) { @referee.set_max_lag(max_lag) }

fn Servers.set_never_promote(edit self, names: [Text]) { @referee.set_never_promote(names) }

fn Servers.note_start(edit self) { @referee.note_start() }

fn Servers.note_adoption(edit self, name: Str) { @referee.note_adoption(@by_name[name]) }

fn Servers.note_request(edit self, name: Str) { @referee.note_request(name) }

fn Servers.allow_lost_exits(edit self) { @referee.allow_lost_exits() }

// A change that the test makes, and not the steward.
fn Servers.put(edit self, server: Server) {
  before = @by_name[server.name]
  is_tampering =
    before.is_primary != server.is_primary or before.eras != server.eras or not before.fits(server)
  after = Server { ..server, tamperings: before.tamperings + if is_tampering { 1 } else { 0 } }
  if after.is_primary { @referee.note_receipt(before, after, sender: after) }
  @update(after)
}

fn Servers.update(edit self, server: Server) {
  @by_name[server.name] = server
  @replicate()
}

// Every server that accepts writes gets this many.
fn Servers.write(edit self, count: Int) {
  for name in @by_name.keys() {
    before = @by_name[name]
    if not (before.accepts_writes() and before.has_clients) { continue }
    for _ in 0..count {
      @written += 1
      @by_name[name].records.push(@written)
    }

    @referee.note_receipt(before, @by_name[name], sender: before)
  }

  @replicate()
}

pub fn Server.accepts_writes(self) -> Bool { @is_up and @is_primary }

pub fn Server.era(self) -> Int { @eras[@eras.size - 1].0 }

// Whether this server could carry on from the other's log.
pub fn Server.fits(self, other: Server) -> Bool {
  other.records.first_items(@records.size) == @records
    and other.eras.first_items(@eras.size) == @eras
}

fn Servers.is_in_contact(self, server: Server) -> Bool {
  source = @by_name.get(server.source else return false) else return false
  server.is_up and server.is_linked and source.is_up and source.is_linked and server.fits(source)
}

fn Servers.replicate(edit self) {
  for name in @by_name.keys() {
    var server = @by_name[name]
    if @is_in_contact(server) and server.source is some(source) {
      server.records = @by_name[source].records
      server.eras = @by_name[source].eras
      @referee.note_receipt(@by_name[name], server, sender: @by_name[source])
    }

    if server.is_up and server.is_applying { server.applied = server.records.size }
    @by_name[name] = server
  }
}

// The referee judges each command as it arrives, even one that then fails.
fn Servers.respond(edit self, words: [Text]) -> Reply {
  name = words[1]
  server = @by_name[name]
  if words[0] != "status" { @log.push(words.join(" ")) }
  match words {
    ["shut-out", _] => @referee.judge_shut_out(server, @servers())
    ["promote", _, era] => @referee.judge_promotion(name, parse_era(era))
    ["repoint", _, source] => @referee.judge_repointing(server, @by_name[source])
    ["stop-writes", _] => @referee.judge_stopping(server)
    ["resume-writes", _] => @referee.judge_resuming(server)
    else => {}
  }

  reply = @carry_out(server, words)
  if words[0] == "shut-out" and reply is :printed(_) { @referee.note_shut_out(name) }
  if words[0] == "status" {
    sighting = Sighting { server, is_in_contact: @is_in_contact(server) }
    @referee.note_answer(name, if reply is :printed(_) { sighting } else { none })
  }

  reply
}

fn parse_era(word: Str) -> Int { word.to_int() else panic("an era is a number") }

fn Servers.carry_out(edit self, server: Server, words: [Text]) -> Reply {
  if server.hangs_on.has(words[0]) or sim.should_fail("the driver hangs") { return :hung }
  if server.refuses.has(words[0]) { return :refused }

  // This is a power switch, so it doesn't need the server's help.
  if words[0] == "shut-out" {
    if not server.has_broken_switch { @update(Server { ..server, is_up: false }) }
    return if server.fails_after.has("shut-out") { :refused } else { :printed("") }
  }

  if not server.is_reachable { return :hung }
  if not server.is_up { return :refused }
  match words {
    ["status", _] => return :printed(@status_of(server))
    ["promote", _, era] => return @promote(server, parse_era(era))
    ["repoint", _, source] => @update(Server { ..server, source, is_stopped: false })
    ["stop-writes", _] => if server.is_primary {
      @update(Server { ..server, is_primary: false, is_stopped: true })
    }
    ["resume-writes", _] => {
      if not server.is_stopped and not server.is_primary { return :refused }
      @update(Server { ..server, is_primary: true, is_stopped: false })
    }
    else => panic("the driver has no such command")
  }

  if server.fails_after.has(words[0]) { :refused } else { :printed("") }
}

fn Servers.promote(edit self, server: Server, era: Int) -> Reply {
  if server.is_primary { return :printed("") }

  // The steward can't know what a person has done to a server since it last answered.
  expect not @by_name.any((_, other) => other.accepts_writes() and @referee.knows_of(other))
  expect server.applied == server.records.size or not @referee.knows_of(server)
  has_begun = server.eras.last() == (era, server.records.size)
  for _, other in @by_name {
    expect (has_begun and other.fits(server)) or other.eras.all(((number, _)) => number != era)
  }

  var eras = server.eras
  if not has_begun { eras.push((max(era, server.era() + 1), server.records.size)) }
  if server.stops_halfway or sim.should_fail("the promotion stops halfway") {
    @update(Server { ..server, eras })
    return :refused
  }

  @update(Server {
    ..server,
    is_primary: true,
    is_stopped: false,
    has_clients: true,
    source: none,
    eras,
  })

  :printed("")
}

fn Servers.status_of(self, server: Server) -> Text {
  eras = server.eras.map(((number, after)) => "\{\"number\":{number},\"after\":{after}}").join(",")
  history = "\"history\":\{\"eras\":[{eras}],\"position\":{server.records.size}}"
  if server.is_primary { return "\{\"role\":\"primary\",{history}}" }

  source = if server.source is some(name) { "\"{name}\"" } else { "null" }
  contact = "\"source\":{source},\"in_contact\":{@is_in_contact(server)}"
  "\{\"role\":\"copy\",{history},\"applied\":{server.applied},{contact}}"
}

pub fn change(name: Str, how: fn(edit Server)) {
  var server = World.server(name)
  how(edit server)
  World.put(server)
}

pub fn crash(name: Str) { change(name, (edit server) => server.is_up = false) }

// The server comes back from a backup that was taken just after this many records.
pub fn restore(name: Str, position: Int) {
  change(name, (edit server) => {
    server.records.truncate(position)
    server.eras.retain(((number, after)) => number == 1 or after < position)
    server.applied = position
    server.is_up = true
  })
}

pub fn promote_by_hand(name: Str, era: Int) {
  server = World.server(name)
  eras = server.eras + [(era, server.records.size)]
  World.put(Server {
    ..server,
    is_up: true,
    is_primary: true,
    is_stopped: false,
    has_clients: true,
    source: none,
    eras,
  })
}

// The driver's main.
pub fn drive() -> u8 {
  match World.respond(Env.args().map(word => "{word}")) {
    :printed(text) => {
      Console.print(text)
      0
    }
    :refused => io.report(1, "connection refused")
    :hung => {
      _ = tasks.sleep(1h)
      1
    }
  }
}

// db3 follows db2, which accepts writes beside db1 from the start, so nobody has tampered with it.
fn with_second_primary() -> Servers {
  var servers = Servers.new(3)
  servers.by_name["db1"].has_clients = false
  servers.by_name["db2"] = Server { name: "db2", is_primary: true }
  servers.by_name["db3"].source = "db2"
  servers
}

fn Servers.ask_db3(edit self) { _ = @respond(["status", "db3"]) }

fn Servers.may_repoint_db3(self) -> Bool {
  @referee.is_fit_to_repoint(@by_name["db3"], @by_name["db1"])
}

test "a repointed copy is judged by what it really has" {
  var servers = with_second_primary()
  servers.ask_db3()
  expect servers.may_repoint_db3()
  servers.write(1)
  expect not servers.may_repoint_db3()
}

test "what it gets from a server that's tampered with or shut out is excused, until it answers" {
  var servers = with_second_primary()
  servers.ask_db3()
  match each(0..3) {
    0 => servers.referee.note_shut_out("db2")
    1 => servers.put(Server { ..servers.server("db2"), eras: [(1, 0), (2, 0)] })
    else => servers.put(Server { name: "db3", is_primary: true, eras: [(1, 0), (2, 0)] })
  }

  servers.write(1)
  expect servers.may_repoint_db3()
  servers.ask_db3()
  expect not servers.may_repoint_db3()
}

test "that doesn't excuse what it got before the shut-out" {
  var servers = with_second_primary()
  servers.ask_db3()
  servers.write(1)
  servers.referee.note_shut_out("db2")
  servers.write(1)
  expect not servers.may_repoint_db3()
}
