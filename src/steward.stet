// The loop. Each round polls the servers, decides what to do, saves that, and then does it.
import error
import tasks
import ./cluster { Cluster, Setback, Successor, Switchover }
import ./driver { Driver, Outcome, max_commands_at_once }
import ./journal { Journal }
import ./mailbox
import ./plan { Plan }
import ./policy { Policy }
import ./poll { Name, Poll }
import ./request { Ending, Request }
import ./store
import ./switchover
import ./wording

pub data Config {
  folder: Path,
  driver: Driver,
  servers: List<Name>,
  policy: Policy,
  patience: Duration,
  interval: Duration,
}

type Steward {
  config: Config,
  cluster: Cluster?,
  errand: Request?,        // what it was started for, unless that's to watch
  saved: Cluster? = none,  // what this run last saved
  patient_since: MonotonicTime? = none,
  switching_since: MonotonicTime? = none,
  journal: Journal = Journal.new(),
}

// Runs until the task is canceled.
pub fn watch(config: Config) {
  claim before store.load(folder) { folder == config.folder and store.lock(folder) returned _ }

  _lock = store.lock(config.folder)
  _ = serve(config, errand: none)
}

// How often a command looks for its reply, and for whether the steward is still there.
const reply_interval = 50ms

// Leaves the work to any steward that's watching, and does it whenever none is. Returns none if the
// task is canceled first.
pub fn switch_over(config: Config, server: Name) -> Ending? {
  claim before store.load(folder) {
    folder == config.folder
      and any store.try_lock(locked) returned lock { locked == folder and lock is not none }
  }

  if not config.servers.has(server) { return :refused(:unknown_server) }
  if store.try_lock(config.folder) is some(_lock) { return serve(config, Request { server }) }

  posted = mailbox.post(config.folder, server)
  while tasks.sleep(reply_interval) is :woke {
    lock = store.try_lock(config.folder)
    progress = posted.latest().progress
    if progress is :ended(ending) { return ending }
    if lock is not none {
      _ = take posted
      return serve(config, Request { server, progress })
    }
  }

  none
}

// Does a steward's work until its errand has ended, or the task is canceled. The caller has the
// lock.
fn serve(config: Config, errand: Request?) -> Ending? {
  // A steward never promotes a server that its --never-promote names.
  claim before Driver.promote(_, server, _) { not config.policy.never_promote.has(server) }

  // The first round starts from what was loaded, and each later one from what an earlier one left.
  claim before Steward.take_turn(steward) {
    identical(steward.config, config)
      and if not Steward.take_turn called {
        any store.load(_) returned loaded { identical(steward.cluster, loaded) }
      } else {
        (last Steward.take_turn(left) returned _ and identical(steward.cluster, left.cluster))
          or any Steward.take_turn(stopped) failed { identical(steward.cluster, stopped.cluster) }
      }
  }

  var steward = Steward { config, cluster: load(config), errand }
  loop {
    // A full disk mustn't end the watch. The next round tries again.
    steward.take_turn() catch e {
      if not tasks.is_canceled() {
        steward.journal.say("can't act until the state is saved: {e}")
      }
    }

    if steward.errand?.progress is some(:ended(ending)) { return ending }
    steward.journal.end_round()
    if tasks.sleep(config.interval) is not :woke { return none }
  }
}

// Polls the servers, runs a round, and sees what has come of each request.
fn Steward.take_turn(edit self) {
  // There's one round, with a fresh poll, and nothing else changes the cluster.
  claim Steward.run_round.calls.size <= 1
  claim before Steward.run_round(steward, poll, _) {
    identical(steward.config, old @config)
      and identical(steward.cluster, old @cluster)
      and Driver.poll(_, old @config.servers) returned poll
  }

  claim before Driver.promote(_, server, _) { not (old @config.policy.never_promote).has(server) }
  claim identical(@config, old @config)
  claim if not Steward.run_round called { identical(@cluster, old @cluster) }
  claim every Steward.run_round(left) returned _ { identical(@cluster, left.cluster) }
  claim every Steward.run_round(stopped) failed { identical(@cluster, stopped.cluster) }

  // The requests come first, so that none is judged by answers that are older than it is.
  var requests = mailbox.collect(@config.folder) catch e {
    if not tasks.is_canceled() { @journal.say("couldn't read the requests: {e}") }
    []
  }

  poll = @config.driver.poll(@config.servers)
  if edit @errand is some(errand) {
    errand.answer_at_once(@cluster, poll, @config.policy)
    if errand.progress is :ended(_) { return }
    requests.insert(0, errand)
  }

  @run_round(poll, request.wanted(requests))
  for asked in requests { @reply(asked, poll) }
}

fn Steward.reply(edit self, asked: Request, poll: Poll) {
  var answered = asked
  answered.advance(@cluster, poll, @config.policy)
  if answered == asked { return }
  if asked.id is some(id) {
    mailbox.reply(@config.folder, id, answered) catch e {
      @journal.say("couldn't reply to a request: {e}")
    }
  } else {
    @errand = answered
  }
}

// A primary or a successor that no --server names would never be asked, and would seem dead.
pub fn load(config: Config) -> Cluster? {
  cluster = try store.load(config.folder)
  if not config.servers.has(cluster.primary) {
    fail error.other("the primary, {cluster.primary}, has to be one of the servers")
  }

  if cluster.successor() is some(successor) and not config.servers.has(successor) {
    fail error.other("the successor, {successor}, has to be one of the servers")
  }

  cluster
}

spec fn was_saved(cluster: Cluster) -> Bool {
  last store.save(_, saved) returned _ and identical(saved, cluster)
}

// Whether `now` is `was` with a new switchover to this server, which there was no reason to refuse.
spec fn has_just_begun(
  server: Name,
  now: Cluster,
  was: Cluster,
  poll: Poll,
  policy: Policy,
) -> Bool {
  now.differs_only_in_phase(was)
    and now.phase == was.phase
    and now.switchover == Switchover { server, step: :draining }
    and switchover.refusal(server, was, poll, policy) is none
}

fn Steward.run_round(edit self, poll: Poll, wanted: [Request]) {
  // What it keeps and what it saves carry on from the last round, even if this one fails.
  claim identical(@config, old @config)
  claim if old @cluster is some(was) {
    @cluster is some(now) and now.carries_on_from(was, old @config.policy.max_lag)
  }

  claim before store.save(folder, saved) {
    folder == old @config.folder
      and (old @cluster is not some(was) or saved.carries_on_from(was, old @config.policy.max_lag))
  }

  // Nobody who is set aside or shut out is forgotten between one round and the next.
  claim before Cluster.observe(cluster, _, _) {
    old @cluster is not some(was) or identical(cluster, was)
  }

  claim every plan.decide(cluster, _, _, _) returned _ {
    @cluster is some(now)
      and identical(now.set_aside, cluster.set_aside)
      and now.is_primary_short == cluster.is_primary_short
      and every server in cluster.former.shut_out { now.former.shut_out.has(server) }
  }

  // A server that may be accepting writes is forgotten only once its shut-out is confirmed.
  claim every server: Name {
    Driver.shut_out(_, server) returned :done or every plan.decide(cluster, _, _, _) returned _ {
      not cluster.former.revived.has(server)
        or (@cluster is some(now) and now.former.revived.has(server))
    }
  }

  // There's one plan, made from the poll, which the cluster has observed.
  claim plan.decide.calls.size <= 1
  claim before plan.decide(cluster, given, policy, _) {
    policy == old @config.policy
      and given == poll
      and any Cluster.observe(observer, observed, allowed) returned _ {
        observed == poll
          and allowed == policy.max_lag
          and (identical(observer, cluster) or any asked in wanted {
            has_just_begun(asked.server, cluster, observer, poll, policy)
          })
      }
  }

  // Each command is in that plan, and runs only once the state behind the plan has been saved.
  claim before Driver.shut_out(_, server) {
    any plan.decide(cluster, _, _, _) returned next {
      was_saved(cluster)
        and (next.shut_out.has(server) or (next.promote is not none and server == cluster.primary))
    }
  }

  claim before Driver.repoint(_, server, primary) {
    any plan.decide(cluster, _, _, _) returned next {
      was_saved(cluster) and next.repoint.has(server) and primary == cluster.primary
    }
  }

  claim before Driver.stop_writes(_, server) {
    any plan.decide(cluster, _, _, _) returned next {
      was_saved(cluster) and next.stop_writes and server == cluster.primary
    }
  }

  claim before Driver.resume_writes(_, server) {
    any plan.decide(cluster, _, _, _) returned next {
      was_saved(cluster) and next.resume_writes and server == cluster.primary
    }
  }

  claim before Driver.promote(_, server, era) {
    any plan.decide(cluster, _, _, _) returned next {
      was_saved(cluster) and next.promote == Successor { server, era }
    }
  }

  claim before Driver.promote(_, server, _) { not (old @config.policy.never_promote).has(server) }

  // A promotion waits until the driver has confirmed all of the plan's shut-outs.
  claim before Driver.promote(_, _, _) {
    any plan.decide(_, _, _, _) returned next {
      every server in next.shut_out { Driver.shut_out(_, server) returned :done }
    }
  }

  // So does stopping the primary's writes.
  claim before Driver.stop_writes(_, _) {
    any plan.decide(_, _, _, _) returned next {
      every server in next.shut_out { Driver.shut_out(_, server) returned :done }
    }
  }

  // And nothing but such a confirmation marks a server as shut out.
  claim before Cluster.note_shut_out(_, server) { Driver.shut_out(_, server) returned :done }

  for report in poll.reports { @journal.say(wording.describe_report(report)) }

  if @cluster is none { @cluster = Cluster.discover(poll) }
  var cluster = @cluster else return @journal.say(wording.no_primary)
  cluster.observe(poll, @config.policy.max_lag)
  if wanted.first_where(
    each => switchover.refusal(each.server, cluster, poll, @config.policy) is none
  ) is some(asked) {
    @begin_switchover(edit cluster, asked)
  }

  has_waited = @has_waited(cluster, poll)
  next = plan.decide(edit cluster, poll, @config.policy, has_waited)
  if cluster.phase is :shutting_out { @patient_since = none }
  @cluster = cluster

  // From here on, only a confirmed shut-out or a call-off changes it.
  prove if old @cluster is some(was) { cluster.carries_on_from(was, @config.policy.max_lag) }
  @report(cluster)
  if next.obstacle is some(obstacle) { @journal.say(wording.describe_obstacle(obstacle)) }

  if next.has_commands() or @saved != cluster { @save(cluster) }
  began = Clock.monotonic()
  failure = @shut_out(next.shut_out)
  prove if old @cluster is some(was) {
    @cluster is some(now) and now.carries_on_from(was, @config.policy.max_lag)
  }

  if next.stop_writes {
    @extend_patience(Clock.monotonic() - began)
    if failure is some(setback) { @call_off(setback) } else { @stop_writes(cluster.primary) }
  }

  if next.resume_writes { @resume_writes(cluster.primary) }
  @repoint(next.repoint, cluster.primary)
  if failure is none and next.promote is some(successor) { @promote(successor, cluster, poll) }

  // This can't wait for the next round, or a restart could resume writes on a shut-out server. And
  // a `switchover` command may have no next round in which to save a repeated shut-out.
  if copy @cluster is some(now) and now != cluster {
    if cluster.switchover is not none { @report(now) }
    as_cleanup(() => @save(now))
  }
}

// It has begun only if it's saved while its command is still waiting, however slow the disk is.
// Otherwise it could be carried out long after that command has ended.
fn Steward.begin_switchover(edit self, edit cluster: Cluster, asked: Request) {
  proved require not cluster.is_changing_primary() and asked.server != cluster.primary

  @cluster = cluster
  if not @is_awaited(asked) { return }
  var begun = cluster
  begun.begin_switchover(asked.server)
  @save(begun)
  if not @is_awaited(asked) { return }
  cluster = begun
  @switching_since = none
}

fn Steward.is_awaited(self, asked: Request) -> Bool {
  mailbox.is_awaited(@config.folder, asked.id else return true)
}

fn Steward.report(edit self, cluster: Cluster) {
  for line in wording.describe_cluster(cluster) { @journal.say(line) }
  if cluster.setback() is some(setback) {
    @journal.say("can't finish the switchover: {wording.describe_setback(setback)}")
  }
}

// Each phase gets the whole patience, and so does each fresh loss of the primary.
fn Steward.has_waited(edit self, cluster: Cluster, poll: Poll) -> Bool {
  now = Clock.monotonic()
  @patient_since = if plan.is_being_patient(cluster, poll) { @patient_since else now } else { none }
  @switching_since = if cluster.can_call_off_switchover() {
    @switching_since else now
  } else {
    none
  }

  (@switching_since else @patient_since) is some(since) and now - since >= @config.patience
}

// Otherwise a slow shut-out of an earlier primary would leave a switchover no time for its wait.
fn Steward.extend_patience(edit self, extra: Duration) {
  if edit @switching_since is some(since) { since += extra }
}

fn Steward.save(edit self, cluster: Cluster) {
  @saved = none  // A save that fails may still have replaced the file.
  store.save(@config.folder, cluster)
  @saved = cluster
}

// Returns the first failure, or none if that was confirmed for all of them.
fn Steward.shut_out(edit self, servers: [Name]) -> Setback? {
  claim if old @cluster is some(was) {
    @cluster is some(now)
      and now.primary == was.primary
      and now.known == was.known
      and now.newest_era == was.newest_era
      and (was.phase is not :promoting(_) or now.phase == was.phase)
      and (now.switchover == was.switchover
        or (servers.has(was.primary) and was.switchover?.step is not some(:drained(_))))
      and identical(now.set_aside, was.set_aside)
      and now.is_primary_short == was.is_primary_short
      and (every server in was.former.shut_out { now.former.shut_out.has(server) })
      and every server in was.former.revived {
        now.former.revived.has(server) or Driver.shut_out(_, server) returned :done
      }
  }

  claim before Driver.shut_out(_, server) { servers.has(server) }
  claim before Cluster.note_shut_out(_, server) { Driver.shut_out(_, server) returned :done }
  claim if result is none {
    every server in servers { Driver.shut_out(_, server) returned :done }
  }

  for server in servers { @journal.say("shutting out {server}") }
  outcomes =
    tasks.map(servers, max_tasks: max_commands_at_once, server => @config.driver.shut_out(server))
  prove every i in 0..servers.size {
    if outcomes[i] is :done { Driver.shut_out(_, servers[i]) returned :done }
  }

  for index, outcome in outcomes {
    @report_failure("shut out {servers[index]}", outcome)
    if outcome is :done and edit @cluster is some(cluster) { cluster.note_shut_out(servers[index]) }
  }

  for index, outcome in outcomes {
    if outcome is :failed(why) { return :shut_out_failed(servers[index], why) }
  }

  none
}

// The old primary is shut out once more first. The earlier confirmation may be hours old, or from
// before a restart, and someone may have switched that server back on since.
fn Steward.promote(edit self, successor: Successor, cluster: Cluster, poll: Poll) {
  claim before Driver.promote(_, server, era) {
    last Driver.shut_out(_, cluster.primary) returned :done
      and server == successor.server
      and era == successor.era
  }

  // The successor is asked again once nothing can feed it, and has to say just what it said before.
  claim before Driver.poll(_, _) { Driver.shut_out(_, cluster.primary) returned :done }
  claim before Driver.promote(_, server, _) {
    any Driver.poll(_, _) returned again {
      any report in again.reports { report.server == server and poll.reports.has(report) }
    }
  }

  outcome = @config.driver.shut_out(cluster.primary)
  if outcome is not :done {
    return @report_failure("shut out {cluster.primary}", outcome)
  }

  again = @config.driver.poll([successor.server])
  if not poll.reports.has(again.reports[0]) {
    return @journal.say("waiting: the successor's answer has changed")
  }

  @journal.say("promoting {successor.server}; the last known position is {cluster.known.position}")
  @report_failure(
    "promote {successor.server}",
    @config.driver.promote(successor.server, successor.era),
  )
}

fn Steward.stop_writes(edit self, primary: Name) {
  // This never moves the switchover on, and only a failure calls it off.
  claim if old @cluster is some(was) and @cluster is some(now) {
    now.switchover == was.switchover
      or (now.is_calling_off() and Driver.stop_writes(_, primary) returned :failed(_))
  }

  @journal.say("stopping writes on {primary}")
  if @config.driver.stop_writes(primary) is :failed(why) { @call_off(:stop_failed(why)) }
}

fn Steward.call_off(edit self, setback: Setback) {
  claim if old @cluster is some(was) {
    @cluster is some(now)
      and now.differs_only_in_phase(was)
      and now.phase == was.phase
      and (now.switchover == was.switchover
        or (was.can_call_off_switchover()
          and now.is_calling_off()
          and now.switchover?.server == was.switchover?.server))
  }

  // A signal only interrupts the switchover.
  if not tasks.is_canceled()
      and edit @cluster is some(cluster)
      and cluster.can_call_off_switchover() {
    cluster.move_switchover_to(:called_off(setback))
  }
}

fn Steward.resume_writes(edit self, primary: Name) {
  @journal.say("resuming writes on {primary}")
  @report_failure("resume writes on {primary}", @config.driver.resume_writes(primary))
}

fn Steward.repoint(edit self, servers: [Name], primary: Name) {
  for server in servers { @journal.say("repointing {server} to {primary}") }
  outcomes = tasks.map(
    servers,
    max_tasks: max_commands_at_once,
    server => @config.driver.repoint(server, primary),
  )
  for index, outcome in outcomes { @report_failure("repoint {servers[index]}", outcome) }
}

fn Steward.report_failure(edit self, attempt: Str, outcome: Outcome) {
  if outcome is :failed(why) { @journal.say("couldn't {attempt}: {why}") }
}
