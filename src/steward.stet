// The loop. Each round polls the servers, decides what to do, saves that, and then does it.
import error
import tasks
import ./cluster { Cluster, Setback, Successor, Switchover }
import ./driver { Driver, Outcome, max_commands_at_once }
import ./journal { Journal }
import ./mailbox
import ./plan { Plan }
import ./policy { Policy }
import ./poll { Name, Poll }
import ./request { Ending, Request }
import ./store
import ./switchover
import ./wording

part steward/round, steward/commands

pub data Config {
  folder: Path,
  driver: Driver,
  servers: List<Name>,
  policy: Policy,
  patience: Duration,
  interval: Duration,
}

type Steward {
  config: Config,
  cluster: Cluster?,
  errand: Request?,        // what it was started for, unless that's to watch
  saved: Cluster? = none,  // what this run last saved
  patient_since: MonotonicTime? = none,
  switching_since: MonotonicTime? = none,
  journal: Journal = Journal.new(),
}

// Runs until the task is canceled.
pub fn watch(config: Config) {
  claim before store.load(folder) { folder == config.folder and store.lock(folder) returned _ }

  _lock = store.lock(config.folder)
  _ = serve(config, errand: none)
}

// How often a command looks for its reply, and for whether the steward is still there.
const reply_interval = 50ms

// Leaves the work to any steward that's watching, and does it whenever none is. Returns none if the
// task is canceled first.
pub fn switch_over(config: Config, server: Name) -> Ending? {
  claim before store.load(folder) {
    folder == config.folder
      and any store.try_lock(locked) returned lock { locked == folder and lock is not none }
  }

  if not config.servers.has(server) { return :refused(:unknown_server) }
  if store.try_lock(config.folder) is some(_lock) { return serve(config, Request { server }) }

  posted = mailbox.post(config.folder, server)
  while tasks.sleep(reply_interval) is :woke {
    lock = store.try_lock(config.folder)
    progress = posted.latest().progress
    if progress is :ended(ending) { return ending }
    if lock is not none {
      _ = take posted
      return serve(config, Request { server, progress })
    }
  }

  none
}

// Does a steward's work until its errand has ended, or the task is canceled. The caller has the
// lock.
fn serve(config: Config, errand: Request?) -> Ending? {
  // A steward never promotes a server that its --never-promote names.
  claim before Driver.promote(_, server, _) { not config.policy.never_promote.has(server) }

  // The first round starts from what was loaded, and each later one from what an earlier one left.
  claim before Steward.take_turn(steward) {
    identical(steward.config, config)
      and if not Steward.take_turn called {
        any store.load(_) returned loaded { identical(steward.cluster, loaded) }
      } else {
        (last Steward.take_turn(left) returned _ and identical(steward.cluster, left.cluster))
          or any Steward.take_turn(stopped) failed { identical(steward.cluster, stopped.cluster) }
      }
  }

  var steward = Steward { config, cluster: load(config), errand }
  loop {
    // A full disk mustn't end the watch. The next round tries again.
    steward.take_turn() catch e {
      if not tasks.is_canceled() {
        steward.journal.say("can't act until the state is saved: {e}")
      }
    }

    if steward.errand?.progress is some(:ended(ending)) { return ending }
    steward.journal.end_round()
    if tasks.sleep(config.interval) is not :woke { return none }
  }
}

// Polls the servers, runs a round, and sees what has come of each request.
fn Steward.take_turn(edit self) {
  // There's one round, with a fresh poll, and nothing else changes the cluster.
  claim Steward.run_round.calls.size <= 1
  claim before Steward.run_round(steward, poll, _) {
    identical(steward.config, old @config)
      and identical(steward.cluster, old @cluster)
      and Driver.poll(_, old @config.servers) returned poll
  }

  claim before Driver.promote(_, server, _) { not (old @config.policy.never_promote).has(server) }
  claim identical(@config, old @config)
  claim if not Steward.run_round called { identical(@cluster, old @cluster) }
  claim every Steward.run_round(left) returned _ { identical(@cluster, left.cluster) }
  claim every Steward.run_round(stopped) failed { identical(@cluster, stopped.cluster) }

  // The requests come first, so that none is judged by answers that are older than it is.
  var requests = mailbox.collect(@config.folder) catch e {
    if not tasks.is_canceled() { @journal.say("couldn't read the requests: {e}") }
    []
  }

  poll = @config.driver.poll(@config.servers)
  if edit @errand is some(errand) {
    errand.answer_at_once(@cluster, poll, @config.policy)
    if errand.progress is :ended(_) { return }
    requests.insert(0, errand)
  }

  @run_round(poll, request.wanted(requests))
  for asked in requests { @reply(asked, poll) }
}

fn Steward.reply(edit self, asked: Request, poll: Poll) {
  var answered = asked
  answered.advance(@cluster, poll, @config.policy)
  if answered == asked { return }
  if asked.id is some(id) {
    mailbox.reply(@config.folder, id, answered) catch e {
      @journal.say("couldn't reply to a request: {e}")
    }
  } else {
    @errand = answered
  }
}

// A primary or a successor that no --server names would never be asked, and would seem dead.
pub fn load(config: Config) -> Cluster? {
  cluster = try store.load(config.folder)
  if not config.servers.has(cluster.primary) {
    fail error.other("the primary, {cluster.primary}, has to be one of the servers")
  }

  if cluster.successor() is some(successor) and not config.servers.has(successor) {
    fail error.other("the successor, {successor}, has to be one of the servers")
  }

  cluster
}
