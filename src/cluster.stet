// What the steward knows about the servers, and how each poll adds to that.
import json { Json }
import ./history { EraNumber, History, Lag, Position }
import ./poll { Name, Poll, Replica, Report, Standby }

// Why a server is set aside.
pub type Fault =
  | diverged
  | second_primary
  | misled            // It may have the wrong records, though its numbers fit.
  | diverged_suspect  // It may have wrong records from before the point where its numbers differ.

// How far a failover has got. Until it ends, `Cluster.primary` is the old primary.
pub type Phase = watching | shutting_out | choosing | promoting(Successor)

// The copy that was chosen, and the era that it's to begin.
pub data Successor { server: Name, era: EraNumber }

// A change of primary that a person asked for. Its shut-out leads to the phases of a failover.
pub data Switchover { server: Name, step: Step }

pub type Step =
  | draining
  | drained(Position)    // The primary stopped there, and the successor had applied all of that.
  | called_off(Setback)  // until the primary accepts writes again, or a failover shuts it out

// Why a switchover was called off.
pub type Setback =
  | stop_failed(Text)
  | out_of_patience
  | primary_set_aside
  | successor_set_aside
  | other_writer
  | never_promote_successor  // It began under a steward with other --never-promote options.
  | shut_out_failed(server: Name, why: Text)  // on an earlier primary

// This is the spelling in the states that have been saved.
pub Setback is Json { never_promote_successor as "successor_barred" }

pub type Cluster {
  pub readonly primary: Name,
  // the primary's history, as far as any server has been seen to have it
  pub readonly known: History,
  // the highest that any server has shown, or an earlier failover had, but for a successor's own
  pub readonly newest_era: EraNumber = 1,
  pub readonly phase: Phase = :watching,
  pub readonly set_aside: Map<Name, Fault> = Map(),
  // the primaries that were shut out, and haven't rejoined
  pub readonly shut_out: Set<Name> = Set(),
  // those of them that a switchover shut out, which may be repointed
  pub readonly retired: Set<Name> = Set(),
  // those of them that have since said that they accept writes, and may still be doing so
  pub readonly revived: Set<Name> = Set(),
  pub readonly switchover: Switchover? = none,
  // whether the primary's last answer was as a copy that lacked more than --max-lag of the records
  pub readonly is_primary_short: Bool = false,
}
  // A state that's read from the disk is tested against these too.
  claim @shut_out.has(@primary) == (@phase is :choosing | :promoting(_))
  claim every server in @revived { @shut_out.has(server) }
  claim if @phase is :promoting(successor) { successor.server != @primary }
  claim if @switchover is some(switching) {
    switching.server != @primary and match @phase {
      :watching => true
      :shutting_out => switching.step is :called_off(_)
      :choosing => switching.step is :drained(_)
      :promoting(successor) =>
        switching.step is :drained(_) and successor.server == switching.server
    }
  }

pub Cluster is Json { is_saved = true }
pub Cluster is Equal

pub fn Cluster.new(primary: Name, known: History) -> Cluster { Cluster { primary, known } }

// The steward starts from the server that accepts writes, if there's exactly one.
pub fn Cluster.discover(poll: Poll) -> Cluster? {
  [server] = poll.writers() else return none
  Cluster.new(server, try poll.history_as_primary(server))
}

pub fn Cluster.observe(edit self, poll: Poll, max_lag: Lag) {
  // A failover keeps its successor until that server is the primary.
  claim (@phase == old @phase and @primary == old @primary)
    or (old @phase is :promoting(successor)
      and @phase is :watching
      and @primary == successor.server)

  // That's when it says that it accepts writes, in the era that it was given or a later one,
  // and has enough of the records that were known before this poll.
  claim if old @phase is :promoting(successor) {
    (@phase is :watching)
      == (poll.history_as_primary(successor.server) is some(history)
        and history.era() >= successor.era
        and history.inherited_from(old @known) + (old self).allowed_lag(max_lag)
          >= old @known.position)
  }

  claim @phase == old @phase
    or @known.inherits(old @known.position - (old self).allowed_lag(max_lag), old @known)

  // A switchover ends in the same way, or if it was called off, once the primary accepts writes.
  claim if @phase != old @phase or ((old self).is_calling_off() and poll.writers().has(@primary)) {
    @switchover is none
  } else {
    @switchover == old @switchover
  }

  claim every server in @retired { (old @retired).has(server) }

  // No era that a server has shown is ever forgotten. The phase holds the successor's own.
  claim @newest_era >= old @newest_era
  claim every report in poll.reports {
    if report.answer is :answered(status) {
      status.history().era() <= @newest_era or @has_begun_own_era(report.server, status.history())
    }
  }

  // No poll marks a server as shut out. An old primary that's still one of the servers rejoins
  // only as a copy in the present era.
  claim every server in @shut_out { (old @shut_out).has(server) }
  claim every server in old @shut_out {
    if not @shut_out.has(server) and poll.has(server) {
      (server == @primary and @phase != old @phase) or any report in poll.reports {
        report.server == server
          and report.answer is :answered(:replica(replica))
          and replica.history.era() == @known.era()
      }
    }
  }

  // One that says that it accepts writes may be doing so until it answers as a copy or isn't one
  // of the servers.
  claim every server: Name {
    @revived.has(server)
      == (@shut_out.has(server) and may_be_writing(server, poll, (old @revived).has(server)))
  }

  // The last known position never goes back while the primary is the same, and no era is dropped.
  claim if @phase == old @phase { @known.position >= old @known.position }
  claim if @phase == old @phase { not (old @known).has_diverged_from(@known) }

  // It reaches at least as far as any other server that answered as a copy and hasn't diverged.
  claim every report in poll.reports {
    if report.answer is :answered(:replica(replica))
        and report.server != @primary
        and not replica.history.has_diverged_from(@known) {
      replica.history.position <= @known.position
    }
  }

  // And as far as the primary said, unless that is set aside.
  claim if poll.history_as_primary(@primary) is some(history) and not @set_aside.has(@primary) {
    history.position <= @known.position
  }

  // Only an answer changes whether it's short of records.
  claim @is_primary_short
    == if poll.history_as_copy(@primary) is some(history) {
      history.position + max_lag < @known.position
    } else {
      old @is_primary_short and not poll.writers().has(@primary)
    }

  // Each other server is set aside, or not, as its report calls for.
  claim every report in poll.reports {
    if poll.has_each_once() and report.server != @primary {
      @has_judged(report, earlier: (old self).fault_unless_primary(report.server))
    }
  }

  // No copy in service is taking records from a suspect, unless its era vouches for it.
  claim every report in poll.reports {
    if poll.has_each_once() and @is_in_service(report.server) { not @is_being_misled(report) }
  }

  // Suspicion has to start somewhere. Until it does, a copy is set aside only as diverged.
  claim if poll.has_each_once() and (old self).has_no_suspect() and @has_no_new_suspect(poll) {
    @has_judged_by_history_alone(poll)
  }

  // The primary is set aside if it has lost records or diverged, and then it stays so.
  claim every report in poll.reports {
    if poll.has_each_once() and report.server == @primary and @phase == old @phase {
      @set_aside.has(@primary)
        == ((old @set_aside).has(@primary) or shows_unsound_primary(report, old @known))
    }
  }

  @forget_removed_servers(poll)
  @observe_eras(poll)
  @observe_promotion(poll, max_lag)
  prove every report in poll.reports {
    if report.server != @primary {
      @set_aside.get(report.server) == (old self).fault_unless_primary(report.server)
    } else {
      @phase != old @phase or @set_aside.has(@primary) == (old @set_aside).has(@primary)
    }
  }

  prove every server in @shut_out { (old @shut_out).has(server) }
  prove every server in old @shut_out {
    if poll.has(server) {
      @shut_out.has(server) or (server == @primary and @phase != old @phase)
    }
  }

  prove if (old self).has_no_suspect() { @has_no_suspect() }

  // The primary comes first, since the others are judged by its history.
  @observe_primary(poll)
  @observe_positions(poll)
  @observe_shortfall(poll, max_lag)
  prove if (old self).has_no_suspect() and not @set_aside.has(@primary) { @has_no_suspect() }
  @judge_others(poll)
  prove if poll.has_each_once() and (old self).has_no_suspect() and @has_no_new_suspect(poll) {
    @has_judged_by_history_alone(poll)
  }

  @observe_revivals(poll)
  @readmit(poll)
  @retired.retain(server => @shut_out.has(server))
  if @is_calling_off() and poll.writers().has(@primary) { @switchover = none }
}

// `was_writing` says whether it may have been before this poll.
pub spec fn may_be_writing(server: Name, poll: Poll, was_writing: Bool) -> Bool {
  (poll.writers().has(server) or (was_writing and poll.has(server))) and not poll.is_copy(server)
}

// Whether the primary's own report shows that it has lost records or diverged.
pub spec fn shows_unsound_primary(report: Report, known: History) -> Bool {
  match report.answer {
    :silent(_) => false
    :answered(:primary(said)) => not said.history.continues(known)
    :answered(:replica(said)) => said.history.has_diverged_from(known)
  }
}

// Whether this server may have the wrong records, however right its numbers look.
pub spec fn Cluster.is_suspect(self, server: Str) -> Bool {
  @set_aside.get(server) is some(fault) and (server == @primary or fault is not :diverged)
}

pub spec fn Cluster.has_no_suspect(self) -> Bool {
  every server: Name { not @is_suspect(server) }
}

// Whether the primary is sound, and any other server that accepts writes has been shut out, and
// isn't short of the end of its era.
pub spec fn Cluster.has_no_new_suspect(self, poll: Poll) -> Bool {
  not @set_aside.has(@primary)
    and (every server in poll.writers() { server == @primary or @shut_out.has(server) })
    and every report in poll.reports { not @is_overwriting(report) }
}

pub spec fn Cluster.has_judged_by_history_alone(self, poll: Poll) -> Bool {
  every report in poll.reports {
    if report.server != @primary and report.answer is :answered(:replica(replica)) {
      fault = @set_aside.get(report.server)
      if @has_diverged(report.server, replica.history) { fault == :diverged } else { fault is none }
    }
  }
}

// Why this server is set aside, once it isn't the primary.
pub fn Cluster.fault_unless_primary(self, server: Name) -> Fault? {
  if server == @primary and @set_aside.has(server) { :misled } else { @set_aside.get(server) }
}

// Whether this copy has reached the era of a sound primary.
pub spec fn Cluster.vouches_for(self, replica: Replica) -> Bool {
  not @set_aside.has(@primary) and replica.history.era() == @known.era()
}

pub spec fn Cluster.is_being_misled(self, report: Report) -> Bool {
  report.answer is :answered(:replica(replica))
    and replica.in_contact
    and replica.source is some(source)
    and @is_suspect(source)
    and not @vouches_for(replica)
}

// Whether a server other than the primary stands as its report calls for. `earlier` is why it was
// set aside until then. A suspect stays one until it's a sound copy in a sound primary's era.
pub spec fn Cluster.has_judged(self, report: Report, earlier: Fault?) -> Bool {
  fault = @set_aside.get(report.server)
  was_suspect = earlier is not none and earlier != :diverged
  match report.answer {
    :silent(_) => fault == earlier
    :answered(:primary(said)) => if not @shut_out.has(report.server) {
      fault == :second_primary
    } else if said.history.would_overwrite(@known) {
      fault == :misled
    } else {
      not was_suspect or @is_suspect(report.server)
    }
    :answered(:replica(replica)) => {
      is_misled = (was_suspect and not @vouches_for(replica))
        or (@set_aside.has(@primary) and replica.in_contact and replica.source == @primary)
      may_be_misled = replica.in_contact and not @vouches_for(replica)
      if @has_diverged(report.server, replica.history) {
        fault is not none and (not was_suspect or @is_suspect(report.server))
      } else if is_misled {
        fault == :misled
      } else {
        fault is none or may_be_misled
      }
    }
  }
}

// These are the ones that no --server option names any more.
fn Cluster.forget_removed_servers(edit self, poll: Poll) {
  claim every report in poll.reports {
    @set_aside.get(report.server) == (old @set_aside).get(report.server)
  }

  claim if (old self).has_no_suspect() { @has_no_suspect() }
  claim every server: Name {
    @shut_out.has(server)
      == ((old @shut_out).has(server) and (server == @primary or poll.has(server)))
  }

  claim every server: Name {
    @revived.has(server) == ((old @revived).has(server) and poll.has(server))
  }

  @set_aside.retain((server, _) => poll.has(server))
  @revived.retain(server => poll.has(server))
  @shut_out.retain(server => server == @primary or poll.has(server))
}

// As a copy, the successor doesn't use up its own era, so a promotion that stopped halfway is
// simply repeated.
fn Cluster.observe_eras(edit self, poll: Poll) {
  claim @newest_era >= old @newest_era
  claim every report in poll.reports {
    if report.answer is :answered(status) {
      status.history().era() <= @newest_era or @has_begun_own_era(report.server, status.history())
    }
  }

  for report in poll.reports {
    :answered(status) = report.answer else continue
    if status is :primary(_) or not @has_begun_own_era(report.server, status.history()) {
      @newest_era = max(@newest_era, status.history().era())
    }
  }
}

// Whether this is the successor, in the era that it was given, with nothing written in it yet.
pub fn Cluster.has_begun_own_era(self, server: Name, history: History) -> Bool {
  @phase == :promoting(Successor { server, era: history.era() })
    and history.eras.last()?.after == history.position
}

// The successor's history, if it says that it accepts writes in its new era.
pub fn Successor.history_if_promoted(self, poll: Poll) -> History? {
  history = try poll.history_as_primary(@server)
  if history.era() >= @era { history } else { none }
}

// A failover ends when the successor has been promoted, unless it lacks too many of the known
// records. Then it's judged as any second primary is.
fn Cluster.observe_promotion(edit self, poll: Poll, max_lag: Lag) {
  claim every server in old @shut_out {
    @shut_out.has(server) or (server == @primary and @phase != old @phase)
  }

  :promoting(successor) = @phase else return
  history = successor.history_if_promoted(poll) else return
  if @known.position - history.inherited_from(@known) <= @allowed_lag(max_lag) {
    @install_primary(successor.server, history)
  }
}

// The server that's to be the next primary, if that's settled.
pub fn Cluster.successor(self) -> Name? {
  if @phase is :promoting(successor) { return successor.server }
  if @is_switching_over() { @switchover?.server } else { none }
}

// How many of the known records the successor may lack.
pub fn Cluster.allowed_lag(self, max_lag: Lag) -> Lag {
  if @is_switching_over() { 0 } else { max_lag }
}

pub fn Cluster.is_changing_primary(self) -> Bool {
  @phase is not :watching or @switchover is not none
}

pub fn Cluster.setback(self) -> Setback? {
  if @switchover?.step is some(:called_off(setback)) { setback } else { none }
}

pub fn Cluster.is_calling_off(self) -> Bool { @setback() is not none }

pub fn Cluster.is_switching_over(self) -> Bool { @switchover is not none and not @is_calling_off() }

// Whether a switchover is going ahead, and its shut-out isn't confirmed yet.
pub fn Cluster.can_call_off_switchover(self) -> Bool {
  @is_switching_over() and @phase is :watching
}

// A successor may have begun its era unseen.
pub fn Cluster.last_era_in_use(self) -> EraNumber {
  if @phase is :promoting(successor) { max(@newest_era, successor.era) } else { @newest_era }
}

// Whether this server, which accepts writes, may have all the records of its era. It doesn't if it
// has lost some, or if another server was given that number. Who had an earlier era isn't kept.
pub fn Cluster.may_own_era(self, server: Name, history: History) -> Bool {
  era = history.era()
  if era < @known.era() { return false }
  if @phase is :promoting(successor) and era == successor.era {
    return server == successor.server and era != @known.era()
  }

  // Who showed a later era isn't kept, but that server was taken out of service for it.
  if era > @known.era() {
    return era > @newest_era or @set_aside.has(server) or @shut_out.has(server)
  }

  server == @primary and not @set_aside.has(server) and history.continues(@known)
}

// Takes this server's history as the true one. If its records were in doubt, the others' now are.
pub fn Cluster.adopt(edit self, server: Name, history: History, poll: Poll) {
  proved require poll.history_as_primary(server) == history
  claim not @is_changing_primary()
  claim @primary == server and @known.era() == history.era() and @known.position >= history.position
  claim every report in poll.reports {
    if (old self).fault_unless_primary(server) == :misled
        and poll.has_each_once()
        and @is_in_service(report.server) {
      report.answer is :answered(:replica(replica)) and @vouches_for(replica)
    }
  }

  was_misled = @fault_unless_primary(server) == :misled
  @install_primary(server, history)
  if was_misled { @suspect_others(poll) }
  @observe(poll, max_lag: 0)  // No successor is left for the lag to apply to.
}

fn Cluster.suspect_others(edit self, poll: Poll) {
  claim @set_aside.has(@primary) == (old @set_aside).has(@primary)
  claim every report in poll.reports { report.server == @primary or @is_suspect(report.server) }

  for report in poll.reports {
    if report.server != @primary and @set_aside.get(report.server) != :second_primary {
      @set_aside[report.server] = :misled
    }
  }
}

fn Cluster.install_primary(edit self, server: Name, history: History) {
  // A change of primary clears no other suspect.
  claim every other: Name {
    if other != server and (old self).is_suspect(other) { @is_suspect(other) }
  }

  @newest_era = @last_era_in_use()

  // An old primary that lost records may have written others in their place.
  if @set_aside.has(@primary) { @set_aside[@primary] = :misled }
  @primary = server
  @known = history
  @phase = :watching
  @switchover = none
  @set_aside.swap_remove(server)
  @shut_out.swap_remove(server)
  @revived.swap_remove(server)
}

// A primary that lacks records that were seen in an earlier poll has been wiped or restored. It
// stays set aside, because once it has written more, its numbers look right again.
fn Cluster.observe_primary(edit self, poll: Poll) {
  claim @known.continues(old @known)
  claim every other: Name {
    if other != @primary { @set_aside.get(other) == (old @set_aside).get(other) }
  }

  claim if poll.history_as_primary(@primary) is some(history) and not @set_aside.has(@primary) {
    @known == history
  }

  claim every report in poll.reports {
    if poll.has_each_once() and report.server == @primary {
      @set_aside.has(@primary)
        == ((old @set_aside).has(@primary) or shows_unsound_primary(report, old @known))
    }
  }

  if @set_aside.has(@primary) { return }
  if poll.history_as_primary(@primary) is some(history) {
    if history.continues(@known) { @known = history } else { @set_aside[@primary] = :diverged }
  }

  has_diverged_as_copy = poll.copies()
    .any(each => each.server == @primary and each.replica.history.has_diverged_from(@known))
  if has_diverged_as_copy { @set_aside[@primary] = :diverged }
}

// A primary that has lost records writes others at the same positions, and so may a second one.
fn Cluster.suspects(self) -> Set<Name> {
  claim every server: Name { result.has(server) == @is_suspect(server) }

  Set.of(
    @set_aside.keys().filter(server => server == @primary or @set_aside[server] is not :diverged)
  )
}

// A misled copy's records count too, since they may be true ones.
fn Cluster.observe_positions(edit self, poll: Poll) {
  claim @known.eras == old @known.eras and @known.position >= old @known.position
  claim every each in poll.copies() {
    if each.server != @primary and not each.replica.history.has_diverged_from(@known) {
      each.replica.history.position <= @known.position
    }
  }

  for each in poll.copies() {
    if each.server == @primary and @set_aside.has(@primary) { continue }
    history = each.replica.history
    if not history.has_diverged_from(@known) { @known.extend_to(history.position) }
  }
}

// A primary that accepts writes has all the known records, or else it's set aside.
fn Cluster.observe_shortfall(edit self, poll: Poll, max_lag: Lag) {
  if poll.history_as_copy(@primary) is some(history) {
    @is_primary_short = @known.position - history.position > max_lag
  } else if poll.writers().has(@primary) {
    @is_primary_short = false
  }
}

// Whether this is a former primary that's writing other records in place of some that it has lost.
pub fn Cluster.is_overwriting(self, report: Report) -> Bool {
  report.server != @primary
    and @shut_out.has(report.server)
    and report.answer is :answered(:primary(said))
    and said.history.ends_early_in(@known)
}

// The servers that are suspects because of the writes that they accept in this poll.
fn Cluster.new_suspects(self, poll: Poll) -> Set<Name> {
  claim every server in result { poll.writers().has(server) }
  claim every server in poll.writers() {
    server == @primary or @shut_out.has(server) or result.has(server)
  }

  claim every report in poll.reports { not @is_overwriting(report) or result.has(report.server) }
  claim if @has_no_new_suspect(poll) { result.is_empty() }

  rivals = poll.writers().filter(server => server != @primary and not @shut_out.has(server))
  overwriters = poll.reports.filter(report => @is_overwriting(report)).map(report => report.server)
  Set.of(rivals + overwriters)
}

// Sets aside or clears each server but the primary.
fn Cluster.judge_others(edit self, poll: Poll) {
  claim @set_aside.get(@primary) == (old @set_aside).get(@primary)
  claim every report in poll.reports {
    if poll.has_each_once() and report.server != @primary {
      @has_judged(report, earlier: (old @set_aside).get(report.server))
    }
  }

  claim every report in poll.reports {
    if poll.has_each_once() and not @set_aside.has(report.server) and report.server != @primary {
      not @is_being_misled(report)
    }
  }

  claim if poll.has_each_once() and (old self).has_no_suspect() and @has_no_new_suspect(poll) {
    @has_judged_by_history_alone(poll)
  }

  newcomers = @new_suspects(poll)
  exposed = poll.with_followers(@suspects().union(newcomers))
  prove every each in poll.copies() { not (poll.has_each_once() and newcomers.has(each.server)) }
  prove every report in poll.reports {
    if poll.has_each_once() and report.answer is :answered(:replica(replica)) {
      exposed.has(report.server) == (@is_suspect(report.server) or replica.is_fed_by_any(exposed))
    }
  }

  prove if @has_no_suspect() and @has_no_new_suspect(poll) { exposed.is_empty() } by {
    prove newcomers.is_empty()
  }

  spec start = self
  @set_aside = @faults_after(poll, exposed)
  prove every server, _ in @set_aside {
    if @is_suspect(server) { exposed.has(server) }
  }

  prove every report in poll.reports {
    if poll.has_each_once() and report.server != @primary {
      @has_judged(report, start.set_aside.get(report.server))
        and (@set_aside.has(report.server) or not @is_being_misled(report))
    }
  } by {
    fault_is_right(start, self, report, exposed)
  }
}

proof fn fault_is_right(start: Cluster, end: Cluster, report: Report, exposed: Set<Name>) {
  require end.primary == start.primary and report.server != start.primary
  require end.phase == start.phase
    and end.known == start.known
    and identical(end.shut_out, start.shut_out)
  require end.set_aside.has(end.primary) == start.set_aside.has(start.primary)
  require end.set_aside.get(report.server) == start.fault_of(report, exposed)
  require every server, _ in end.set_aside {
    if end.is_suspect(server) { exposed.has(server) }
  }

  require if report.answer is :answered(:replica(replica)) {
    exposed.has(report.server)
      == (start.is_suspect(report.server) or replica.is_fed_by_any(exposed))
  }

  claim end.has_judged(report, start.set_aside.get(report.server))
  claim end.set_aside.has(report.server) or not end.is_being_misled(report)
}

fn Cluster.faults_after(self, poll: Poll, exposed: Set<Name>) -> Map<Name, Fault> {
  proved require every report in poll.reports {
    not @is_overwriting(report) or exposed.has(report.server)
  }

  claim result.get(@primary) == @set_aside.get(@primary)
  claim every server, fault in result {
    @set_aside.get(server) == fault or match fault {
      :diverged => true
      :second_primary => poll.writers().has(server) and not @shut_out.has(server)
      :misled => exposed.has(server)
      :diverged_suspect => @is_suspect(server)
    }
  }

  claim every report in poll.reports {
    if poll.has_each_once() and report.server != @primary {
      result.get(report.server) == @fault_of(report, exposed)
    }
  }

  var faults = @set_aside
  for report in poll.reports {
    if report.server == @primary { continue }
    if @fault_of(report, exposed) is some(fault) {
      faults[report.server] = fault
    } else {
      faults.swap_remove(report.server)
    }
  }

  faults
}

// `exposed` has the suspects, and the copies that are taking records from them.
fn Cluster.fault_of(self, report: Report, exposed: Set<Name>) -> Fault? {
  earlier = @set_aside.get(report.server)
  match report.answer {
    :silent(_) => earlier
    :answered(:primary(_)) if @is_overwriting(report) => :misled
    :answered(:primary(_)) => if @shut_out.has(report.server) { earlier } else { :second_primary }
    :answered(:replica(replica)) => {
      // The wrong records have the right numbers, so only a sound primary's era can clear a copy.
      is_cleared = not @set_aside.has(@primary) and replica.history.era() == @known.era()
      is_misled = exposed.has(report.server) and not is_cleared

      // After a loss of records, the numbers can't show where a history has diverged.
      follows_loss = @set_aside.has(@primary) or replica.is_fed_by_any(@shut_out)
      if is_misled and (earlier == :misled or follows_loss) { return :misled }
      if @has_diverged(report.server, replica.history) {
        return if earlier is none or earlier == :diverged { :diverged } else { :diverged_suspect }
      }

      if is_misled { :misled } else { none }
    }
  }
}

fn Cluster.observe_revivals(edit self, poll: Poll) {
  claim every server: Name {
    @revived.has(server)
      == (((old @revived).has(server) or (@shut_out.has(server) and poll.writers().has(server)))
        and not poll.is_copy(server))
  }

  claim every each in poll.copies() { not @revived.has(each.server) }

  @revived.extend(poll.writers().filter(server => @shut_out.has(server)))
  for each in poll.copies() { @revived.swap_remove(each.server) }
}

// An old primary rejoins only once a person has brought it up to the present era.
fn Cluster.readmit(edit self, poll: Poll) {
  proved require every each in poll.copies() { not @revived.has(each.server) }
  claim every server in @shut_out { (old @shut_out).has(server) }
  claim every server in old @shut_out {
    @shut_out.has(server)
      or (server != @primary and any report in poll.reports {
        report.server == server
          and report.answer is :answered(:replica(replica))
          and replica.history.era() == @known.era()
      })
  }

  claim every report in poll.reports {
    if poll.has_each_once() and report.answer is :answered(:primary(_)) {
      @shut_out.has(report.server) == (old @shut_out).has(report.server)
    }
  }

  for report in poll.reports {
    if report.server == @primary or @set_aside.has(report.server) { continue }
    if report.answer is :answered(:replica(replica)) and replica.history.era() == @known.era() {
      @shut_out.swap_remove(report.server)
    }
  }
}

pub fn Cluster.note_shut_out(edit self, server: Name) {
  claim every other: Name {
    @shut_out.has(other) == (other == server or (old @shut_out).has(other))
  }

  claim every other: Name {
    @revived.has(other) == (other != server and (old @revived).has(other))
  }

  // A primary may be repointed later just if it's a switchover that shuts it out.
  claim every other: Name {
    @retired.has(other)
      == if other == server and server == @primary and not (old @shut_out).has(server) {
        old @switchover?.step is some(:drained(_))
      } else {
        (old @retired).has(other)
      }
  }

  @shut_out.add(server)
  @revived.swap_remove(server)
  if server != @primary or @phase is :choosing | :promoting(_) { return }
  @phase = :choosing
  if @switchover?.step is some(:drained(_)) {
    @retired.add(server)
  } else {
    @retired.swap_remove(server)
    @switchover = none
  }
}

pub fn Cluster.begin_switchover(edit self, server: Name) {
  proved require not @is_changing_primary() and server != @primary

  @switchover = Switchover { server, step: :draining }
}

pub fn Cluster.move_switchover_to(edit self, step: Step) {
  proved require @phase is :watching

  if edit @switchover is some(switching) { switching.step = step }
}

pub fn Cluster.begin_failover(edit self) {
  proved require @phase is :watching and not @is_switching_over()

  @phase = :shutting_out
}

pub fn Cluster.call_off_failover(edit self) {
  proved require @phase is :watching | :shutting_out

  @phase = :watching
}

pub fn Cluster.name_successor(edit self, successor: Successor) {
  proved require @shut_out.has(@primary) and successor.server != @primary
  proved require @switchover is none or @switchover?.server == successor.server

  @phase = :promoting(successor)
}

// Whether this has the same primary and any successor, and has forgotten no records, or else that
// successor has taken over with all but `max_lag` of them. Either way, it has forgotten no era.
// A switchover allows no lag, and can't be called off once its shut-out is confirmed.
pub spec fn Cluster.carries_on_from(self, earlier: Cluster, max_lag: Int) -> Bool {
  lag = if earlier.is_switching_over() { 0 } else { max_lag }
  keeps_switchover = not earlier.is_switching_over()
    or @switchover == earlier.switchover
    or (earlier.phase is :watching and @switchover?.server == earlier.switchover?.server)
  is_same_line =
    @primary == earlier.primary and @known.position >= earlier.known.position and keeps_switchover
  @newest_era >= earlier.newest_era
    and if earlier.phase is :promoting(successor) {
      (@primary == successor.server
          and @known.inherits(earlier.known.position - lag, earlier.known))
        or (is_same_line and @phase is :promoting(now) and now.server == successor.server)
    } else {
      is_same_line
    }
}

pub spec fn Cluster.differs_only_in_phase(self, other: Cluster) -> Bool {
  @primary == other.primary
    and @known == other.known
    and @newest_era == other.newest_era
    and identical(@set_aside, other.set_aside)
    and identical(@shut_out, other.shut_out)
    and identical(@retired, other.retired)
    and identical(@revived, other.revived)
    and @is_primary_short == other.is_primary_short
}

// Whether the primary accepts writes, and every other server is a sound copy in contact with it.
pub fn Cluster.is_well(self, poll: Poll) -> Bool {
  not @is_changing_primary()
    and @set_aside.is_empty()
    and @shut_out.is_empty()
    and poll.reports.all(report => match report.answer {
      :silent(_) => false
      :answered(:primary(_)) => report.server == @primary
      :answered(:replica(replica)) =>
        report.server != @primary and replica.is_in_contact_with(@primary)
    })
}

// Whether this server counts as one of the primary's copies, even if it doesn't answer.
pub fn Cluster.is_in_service(self, server: Name) -> Bool {
  server != @primary and not @set_aside.has(server) and not @shut_out.has(server)
}

// A promotion that stops halfway leaves the successor in an empty era, which isn't held against it.
pub fn Cluster.has_diverged(self, server: Name, history: History) -> Bool {
  claim result == history.has_diverged_from(@known)
    or (not result and @phase is :promoting(successor) and successor.server == server)

  // Even then, each record that it shares with the primary was written in the same era.
  claim every index: Int, record: Int {
    if not result and history.wrote(index, record) and record <= @known.position {
      @known.wrote(index, record) and @known.eras[index] == history.eras[index]
    }
  }

  if not history.has_diverged_from(@known) { return false }
  is_successor = @phase is :promoting(successor) and successor.server == server
  not is_successor or history.up_to_last_record().has_diverged_from(@known)
}

pub fn Cluster.is_sound(self, server: Name, replica: Replica) -> Bool {
  @is_in_service(server) and not @has_diverged(server, replica.history)
}

// An old primary that a switchover shut out has no records of its own, so it can follow the new
// one.
pub fn Cluster.may_rejoin(self, server: Name, replica: Replica) -> Bool {
  @retired.has(server)
    and server != @primary
    and not @set_aside.has(server)
    and not @has_diverged(server, replica.history)
}

// The copies that answered, and that may be repointed or promoted.
pub fn Cluster.sound_copies(self, poll: Poll) -> List<Standby> {
  poll.copies().filter(each => @is_sound(each.server, each.replica))
}

pub fn Cluster.is_primary_working(self, poll: Poll) -> Bool {
  poll.writers().has(@primary) and not @set_aside.has(@primary)
}

pub fn Cluster.has_second_primary(self) -> Bool {
  @set_aside.any((_, fault) => fault is :second_primary)
}

pub fn Cluster.may_have_other_writer(self, poll: Poll) -> Bool {
  @has_second_primary()
    or not @revived.is_empty()
    or poll.writers().any(server => server != @primary)
}

// Whether there's a sign that the primary shouldn't be followed, as when a person has replaced it.
pub fn Cluster.is_primary_in_doubt(self, poll: Poll) -> Bool {
  if @is_primary_working(poll) { return false }
  poll.is_copy(@primary) or @set_aside.has(@primary) or @has_second_primary()
}
