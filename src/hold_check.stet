// What an agent does when its holds are in a search's way: it has no favor to spare, but a verdict
// could free one.
//
// It checks them, by asking each hold's graduate for a verdict now. A favor that comes free is
// there for whoever comes next. But if the hold was a leftover, from a request that has ended, the
// search that it stopped also gets a second chance:
// - A probe that was put off goes on, and so do the rest of its round's.
// - An introducer who turned the search's chain back stops sitting out.
// - A mentor who turned away its last sweep answers again.
//
// Only a leftover earns that, since two unfinished searches could go on freeing favors for each
// other, and taking them again, forever.
part of agent

// Long enough for an inquiry and its verdict.
const check_ticks = 2 * max_delay + 1

// How long a last sweep lingers after "my place is held". The mentor's agent answers again
// `check_ticks` after it said that, and the new answer then has to reach the graduate's.
const linger_ticks = check_ticks + max_delay

// A point in an agent's past, which can tell whether it has found a leftover since.
pub type Mark = distinct Int

// A probe that's waiting for a check to end.
pub data PutOffProbe { round: Round, from: MemberId, end: End, links: Int, since: Mark }

// A round whose call for consent this agent refused, as an introducer.
data RefusedRound { round: Round, since: Mark }

type HoldCheck {
  is_under_way: Bool = false,
  leftovers: Int = 0,                           // How many it has found.
  cleared: Map<Request, Int> = Map(),           // The latest round whose probes no hold may stop.
  refused: Map<Request, RefusedRound> = Map(),  // The latest round that it refused.
}

fn HoldCheck.mark(self) -> Mark { Mark(@leftovers) }

fn HoldCheck.has_found_leftover(self, since: Mark) -> Bool { @mark() != since }

// ---- The check itself ----

fn Core.is_blocked_by_holds(self, round: Round) -> Bool {
  @favors.is_tied_up(round.request) and not @consents.has_declined(round.request, round.mentor)
}

// The next inquiry may be far off, so holds that are in another search's way are asked about now.
// Searches that come by together share one check.
fn Core.check_holds(edit self, blocked: Round) -> List<Intent> {
  claim every intent in result {
    match intent {
      :act(:send(_, sent)) => sent.body is :inquiry and @favors.held.has(sent.round.request)
      :act(:set_alarm(_, alarm)) => alarm.request() == blocked.request
      else => false
    }
  }

  if @check.is_under_way or not @is_blocked_by_holds(blocked) { return [] }
  @check.is_under_way = true
  @favors.held.values().map(round => inquiry_about(round))
    + [:act(:set_alarm(check_ticks, :end_check(blocked)))]
}

// Whoever shares the check that's under way relies on its covering every hold.
fn Core.check_new_hold(self, round: Round) -> List<Intent> {
  if @check.is_under_way { [inquiry_about(round)] } else { [] }
}

// This has to see the verdict before it's settled. It counts even if the hold has since moved to a
// later round of the same request, which this verdict won't free.
fn Core.count_if_leftover(edit self, request: Request, verdict: Verdict) {
  if verdict is :leftover and @favors.held.has(request) { @check.leftovers += 1 }
}

fn Core.end_check(edit self) -> List<Intent> {
  @check.is_under_way = false
  []
}

// ---- A probe waits ----

// A probe waits once, while the holds in its way are checked. If it were dropped, each sweep would
// only free the next person on a chain, and a search could run out of sweeps.
fn Core.should_put_off_probe(self, round: Round) -> Bool {
  @is_blocked_by_holds(round) and not round.has_end(@id) and not @overlooks_holds(round)
}

fn Core.put_off_probe(
  edit self,
  from: MemberId,
  round: Round,
  end: End,
  links: Int,
) -> List<Intent> {
  probe = PutOffProbe { round, from, end, links, since: @check.mark() }
  @check_holds(round) + [:act(:set_alarm(check_ticks, :resume_probe(probe)))]
}

// If the wait has turned up a leftover, the round's probes go on even if the favor has been taken
// again. Calls from withdrawn requests can keep coming, and the round has no time to wait for each.
fn Core.resume_probe(edit self, probe: PutOffProbe) -> List<Intent> {
  round = probe.round
  if @check.has_found_leftover(probe.since) {
    edit latest = @check.cleared.get_or_insert(round.request, round.number)
    latest = max(latest, round.number)
  }

  @on_probe(probe.from, round, probe.end, probe.links)
}

fn Core.overlooks_holds(self, round: Round) -> Bool {
  @is_blocked_by_holds(round) and @check.cleared.get(round.request) == round.number
}

// ---- An introducer sits out ----

fn HoldCheck.note_refusal(edit self, round: Round) {
  @refused[round.request] = RefusedRound { round, since: @mark() }
}

// An agent that refused a chain sits out the rounds that look for another way, even if a favor has
// come free, unless it has found a leftover.
fn HoldCheck.sits_out(self, later: Round) -> Bool {
  @refused.get(later.request) is some(refusal)
    and not @has_found_leftover(refusal.since)
    and later.mentor == refusal.round.mentor
    and later.sweep == refusal.round.sweep
    and later.reach == refusal.round.reach
}

// ---- A mentor answers again ----

// If the check frees the place, the next sweep will find it. The last sweep has no next, so the
// agent sets an alarm to answer that one again.
fn Core.answer_held(edit self, round: Round) -> List<Intent> {
  held = @answer(round, :held)
  if round.sweep < max_sweeps { return [held] }
  [held, :act(:set_alarm(check_ticks, :answer_again(round, @check.mark())))]
}

fn Core.answer_again(edit self, round: Round, since: Mark) -> List<Intent> {
  if @id != round.mentor or not @check.has_found_leftover(since) { return [] }
  @on_invite(round) + @check_holds(round)
}
