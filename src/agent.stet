// The rules that each member's agent follows. An agent has no clock and no network of its own: it
// takes one input at a time, and returns what should be done. Any message may be lost, late or
// repeated.
//
// hold_check.stet has the rules for when a favor that's held is in another search's way.
part agent_terms, hold_check, privacy

import ./chain { Chain, MemberId, Request }
import ./consent { Consents }
import ./favors { Favors }
import ./message { Body, End, Message, Place, Refusal, Round, Verdict, max_delay }
import ./person { Person }
import ./search { Event, Outcome, Search, max_sweeps }
import ./trails { Trail, Trails }

pub type Alarm =
  | time_up(Round)
  | inquire(Round, waited: Int)
  | end_check(Round)
  | answer_again(Round, since: Mark)
  | resume_probe(PutOffProbe)

pub type Input = start(Request) | withdraw(Request) | receive(from: MemberId, Message) | wake(Alarm)

pub type Action =
  | send(to: MemberId, Message)
  | set_alarm(after: Int, Alarm)
  | announce(Request, Outcome)

// What an agent's core wants done. It leaves the agent to address probes, which go to every contact
// but the one that the trail came through.
type Intent = act(Action) | probe_contacts(Round, End, Trail)

// All of an agent but its address book. It writes every message, and can't give away what it can't
// see.
pub type Core {
  pub readonly id: MemberId,
  pub readonly consents: Consents,
  pub readonly favors: Favors,
  pub readonly searches: Map<Request, Search>,  // The owner's own requests.
  trails: Map<Request, Trails>,                 // For the latest round that has come by.
  last_answer_numbers: Map<Request, Int>,       // Of its own answers, as a mentor.
  check: HoldCheck,
}
  claim every request, own in @searches { own.round.request == request and request.graduate == @id }
  // A turn that's over never leads to an introduction.
  claim every _, own in @searches {
    if own.stage is :ended(:introduced(whole)) { whole.mentor == own.round.mentor }
  }
  claim every request: Request {
    if @favors.held.has(request) or @favors.spent.has(request) { request.graduate != @id }
  }

pub type Agent { pub readonly core: Core, contacts: Set<MemberId> }
  claim every request: Request {
    if @core.onward(request) is some(next) { @contacts.has(next) }
  }

pub fn Agent.new(id: MemberId, contacts: [MemberId], favors: Size, declines: [MemberId]) -> Agent {
  core = Core {
    id,
    consents: Consents(Person(declines)),
    favors: Favors(favors),
    searches: Map(),
    trails: Map(),
    last_answer_numbers: Map(),
    check: HoldCheck {},
  }

  Agent { core, contacts: Set.of(contacts) }
}

pub fn Agent.handle(edit self, input: Input) -> List<Action> {
  claim @follows(old self) and @core.keeps_favors(old @core, input)

  // Every question goes on the owner's record, so none is put to a copy of them.
  claim Person.ask.calls.size
    == @core.consents.owner.asked.size - old @core.consents.owner.asked.size

  claim every action in result { @core.can_vouch_for(action, input) and action.is_faithful() }

  claim every action in result {
    if action is :send(to, sent) and sent.body is :ask(_) { @lists(to) }
  }

  claim if input is :receive(from, received) and received.body is :ask(_) and not @lists(from) {
    result.is_empty()
  }

  // An agent can't make up a request, whose list of mentors would be a place for contacts' names.
  claim every action in result { (old @core).knows_of(action.request(), input) }
  claim every request, _ in @core.favors.held { (old @core).knows_of(request, input) }

  // A search is only announced as it ends.
  claim every action in result {
    if action is :announce(request, outcome) {
      result.size == 1 and @core.has_just_ended(old @core, request, outcome)
    }
  }

  // Every search that ends is announced.
  claim every request: Request {
    if @core.outcome(request) is some(outcome) and (old @core).outcome(request) is none {
      result == [:announce(request, outcome)]
    }
  }

  claim @core.believes_only_what_it_hears(old @core, input)
  claim if input is :receive(_, received) {
    @core.heeds_mentors(old @core, received.round, received.body)
  }

  claim every action in result { @core.speaks_truly(action, input) }

  // A withdrawal ends its own request, and no input touches the search for another.
  claim @core.has_obeyed(input) and @core.leaves_other_searches(old @core, input.request())

  // Probes and chains only pass between people who each list the other.
  if input.neighbor() is some(from) and not @contacts.has(from) { return [] }

  addressed(@core.decide(input), @contacts)
}

// Returns who sent a probe or a call for consent, and so would be next to this member in a chain.
fn Input.neighbor(self) -> MemberId? {
  match self {
    :receive(from, received) if received.body is :probe(_, _) | :ask(_) => from
    :wake(:resume_probe(probe)) => probe.from
    else => none
  }
}

fn addressed(take intents: List<Intent>, contacts: Set<MemberId>) -> List<Action> {
  claim every action in result {
    intents.has(:act(action)) or (action is :send(_, sent) and sent.body is :probe(_, _))
  }

  claim every reader: MemberId {
    without_others_mail(result, reader) == addressed_to(intents, reader, contacts.has(reader))
  }

  claim every action in result {
    any intent in intents { intent.request() == action.request() }
  }

  claim if intents is [:act(action)] { result == [action] }

  var actions = List<Action>()
  for at, intent in take intents {
    invariant if (old intents) is [:act(only)] {
      actions == if at == 0 { [] } else { [only] }
    }

    invariant every reader: MemberId {
      without_others_mail(actions, reader)
        == addressed_to((old intents)[..at], reader, contacts.has(reader))
    }

    match take intent {
      :act(action) => actions.push(action)
      :probe_contacts(round, end, trail) => {
        actions += send_to_all(contacts, trail.via, Message {
          round,
          body: :probe(end, trail.links),
        })
      }
    }
  }

  actions
}

fn send_to_all(contacts: Set<MemberId>, skipped: MemberId?, sent: Message) -> List<Action> {
  claim every action in result { action is :send(_, copied) and copied == sent }
  claim every reader: MemberId {
    without_others_mail(result, reader)
      == if contacts.has(reader) and skipped != reader { [:send(reader, sent)] } else { [] }
  }

  var actions = List<Action>()
  for contact in contacts {
    if skipped != contact { actions.push(:send(contact, sent)) }
  }

  actions
}

// The prover reads the body of a callee that has no claims, and all of this one's callees together
// are more than its limit allows. So `advance`, `on_invite` and `explore` have long claims of their
// own, which stand in for their bodies here. A new claim here may need a match in those.
fn Core.decide(edit self, input: Input) -> List<Intent> {
  claim @follows(old self) and @keeps_favors(old self, input)
  claim every intent in result {
    if intent is :act(action) { @can_vouch_for(action, input) and action.is_faithful() }
  }

  claim @asks_along_trails(result)

  // A trail only leads to someone who sent a probe.
  claim every request: Request {
    if @onward(request) is some(next) and (old self).onward(request) != next {
      input.is_probe_from(next)
    }
  }

  claim every intent in result { (old self).knows_of(intent.request(), input) }
  claim every request, _ in @favors.held { (old self).knows_of(request, input) }
  claim every intent in result {
    if intent is :act(:announce(request, outcome)) {
      result.size == 1 and @has_just_ended(old self, request, outcome)
    }
  }

  claim every request: Request {
    if @outcome(request) is some(outcome) and (old self).outcome(request) is none {
      result == [:act(:announce(request, outcome))]
    }
  }

  claim @believes_only_what_it_hears(old self, input)
  claim if input is :receive(_, received) {
    @heeds_mentors(old self, received.round, received.body)
  }

  claim every intent in result {
    if intent is :act(action) { @speaks_truly(action, input) }
  }

  claim @has_obeyed(input) and @leaves_other_searches(old self, input.request())

  match input {
    :start(request) => @start(request)
    :withdraw(request) => @withdraw(request)
    :receive(from, received) => @receive(from, received)
    :wake(:time_up(round)) => @advance(round, :time_up)
    :wake(:inquire(round, waited)) => @inquire(round, waited)
    :wake(:end_check(_)) => @end_check()
    :wake(:answer_again(round, since)) => @answer_again(round, since)
    :wake(:resume_probe(probe)) => @resume_probe(probe)
  }
}

fn Core.receive(edit self, from: MemberId, received: Message) -> List<Intent> {
  round = received.round
  match received.body {
    :invite => @on_invite(round) + @check_holds(round)
    :answer(place, number) => @advance(round, :answered(place, number))
    :declined => @advance(round, :declined)
    :probe(end, links) if @should_put_off_probe(round) => @put_off_probe(from, round, end, links)
    :probe(end, links) => @on_probe(from, round, end, links)
    :ask(so_far) => @on_ask(from, round, so_far) + @check_holds(round)
    :turned_back(refusal) => @turn_back(round, refusal)
    :agreed(whole) if @has_withdrawn(round.request) => give_back_favors(round, whole)
    :agreed(whole) => @advance(round, :agreed(whole))
    :inquiry => @on_inquiry(from, round)
    :verdict(verdict) => @on_verdict(round, verdict)
  }
}

fn tell(to: MemberId, round: Round, body: Body) -> Intent {
  :act(:send(to, Message { round, body }))
}

// Returns why this agent already knows that it can't help, without troubling its owner.
fn Core.known_refusal(self, round: Round) -> Refusal? {
  if @consents.has_declined(round.request, round.mentor) { return :declined }
  if @favors.can_spare(round.request) { none } else { :no_favor }
}

// ---- Leading a search, as the graduate ----

fn Core.start(edit self, request: Request) -> List<Intent> {
  if request.graduate != @id or @searches.has(request) { return [] }
  started = Search(request)
  @searches[request] = started
  invite(started.round)
}

// An agent that was offline may withdraw a request before it has started it, and then never does.
fn Core.withdraw(edit self, request: Request) -> List<Intent> {
  claim identical(self, Core { ..old self, searches: @searches }) and @follows(old self)
  claim @has_obeyed(:withdraw(request)) and @leaves_other_searches(old self, request)
  claim @believes_only_what_it_hears(old self, :withdraw(request))
  claim if result.is_empty() {
    @outcome(request) == (old self).outcome(request)
  } else {
    result == [:act(:announce(request, :gave_up))] and @has_just_ended(old self, request, :gave_up)
  }

  if request.graduate != @id { return [] }
  edit own = @searches.get_or_insert(request, Search(request))
  if own.stage is :ended(_) { return [] }
  own.withdraw()
  [:act(:announce(request, :gave_up))]
}

fn Core.has_withdrawn(self, request: Request) -> Bool {
  claim if result { @outcome(request) is some(:gave_up) }

  @searches.get(request) is some(own) and own.is_withdrawn()
}

fn invite(round: Round) -> List<Intent> {
  [tell(round.mentor, round, :invite), :act(:set_alarm(round.duration(), :time_up(round)))]
}

// The claims keep the proof of `decide` within the prover's limit.
fn Core.advance(edit self, round: Round, event: Event) -> List<Intent> {
  proved require if event is :agreed(whole) {
    whole.request == round.request and whole.mentor == round.mentor
  }

  claim identical(self, Core { ..old self, searches: @searches, trails: @trails })
  claim @follows(old self) and @leaves_other_searches(old self, round.request)
  claim @asks_along_trails(result) and @has_no_new_trail(old self)
  claim every intent in result { intent.request() == round.request }
  claim every intent in result {
    match intent {
      :act(:announce(request, outcome)) => result.size == 1
        and @has_just_ended(old self, request, outcome)
        and Action.announce(request, outcome).is_faithful()
        and if outcome is :introduced(whole) {
          event == :agreed(whole) and @searches.get(request)?.round == round
        } else {
          true
        }
      :act(:send(to, sent)) if sent.body is :invite => to == sent.round.mentor
      else => intent is :act(:set_alarm(_, _)) or intent.is_exploring()
    }
  }

  claim if @outcome(round.request) is some(outcome) and (old self).outcome(round.request) is none {
    result == [:act(:announce(round.request, outcome))]
  }

  claim every mentor: MemberId {
    if @believes_full(round.request, mentor)
        and not (old self).believes_full(round.request, mentor) {
      event is :answered(:full, _) and round.mentor == mentor
    }
  }

  claim if event is :declined { @heeds_mentors(old self, round, :declined) }
  claim if event is :answered(place, number) {
    @heeds_mentors(old self, round, :answer(place, number))
  }

  edit own = @searches.get(round.request) else return []
  next = own.advance(round, event)
  current = own.round
  match next {
    :wait => []
    :invite => invite(current)
    :spread => @explore(current, :graduate, Trail { via: none, links: 0 })
    :ask => @pass_on(current, Chain(current.request, current.mentor))
    :rest => [:act(:set_alarm(own.rest_ticks(), :time_up(current)))]
    :linger => [:act(:set_alarm(linger_ticks, :time_up(current)))]
    :announce(outcome) => [:act(:announce(current.request, outcome))]
  }
}

// ---- Searching from both ends ----

// The claims keep the proof of `decide` within the prover's limit.
fn Core.on_invite(edit self, round: Round) -> List<Intent> {
  claim identical(self, Core {
    ..old self,
    searches: @searches,
    trails: @trails,
    last_answer_numbers: @last_answer_numbers,
  })

  claim @follows(old self) and @leaves_other_searches(old self, round.request)
  claim @concludes_nothing(old self) and @asks_along_trails(result) and @has_no_new_trail(old self)
  claim every intent in result {
    intent.request() == round.request and (intent.is_exploring() or @may_reply(intent, round))
  }

  if @known_refusal(round) is some(refusal) { return @turn_away(round, refusal) }
  [@answer(round, :free)] + @explore(round, :mentor, Trail { via: none, links: 0 })
}

fn Core.answer(edit self, round: Round, place: Place) -> Intent {
  @last_answer_numbers.increment(round.request)
  tell(round.request.graduate, round, :answer(place, @last_answer_numbers[round.request]))
}

// An agent that couldn't introduce anyone lets probes drop, which is how the round after a refusal
// finds another way.
fn Core.on_probe(edit self, from: MemberId, round: Round, end: End, links: Int) -> List<Intent> {
  may_help = round.has_end(@id) or @known_refusal(round) is none or @overlooks_holds(round)
  if not may_help or @check.sits_out(round) { return [] }
  @explore(round, end, Trail { via: from, links: links + 1 })
}

// Takes note of a way to one end. If it's the best so far, passes the news on. The claims keep the
// proof of `decide` within the prover's limit.
fn Core.explore(edit self, round: Round, end: End, trail: Trail) -> List<Intent> {
  claim identical(self, Core { ..old self, searches: @searches, trails: @trails })
  claim @follows(old self) and @leaves_other_searches(old self, round.request)
  claim @concludes_nothing(old self) and @asks_along_trails(result)
  claim every intent in result { intent.request() == round.request and intent.is_exploring() }
  claim every request: Request {
    if @onward(request) is some(next) and (old self).onward(request) != next { trail.via == next }
  }

  edit known = @trails.get_or_insert(round.request, Trails { round })
  if known.round.number < round.number { known = Trails { round } }
  if known.round != round or not known.improve(end, trail) { return [] }

  is_far_end = trail.via is not none and round.has_end(@id)
  should_spread = known.should_spread(end, trail.links) and not is_far_end
  meeting = known.meeting()
  is_mentors_half = known.to_mentor is some(onward) and known.should_spread(:mentor, onward.links)

  var intents = List<Intent>()
  if should_spread { intents.push(:probe_contacts(round, end, trail)) }

  // Past the place where the searches meet, the mentor's probe goes on toward the graduate. It goes
  // to every contact, since the one that the graduate's came through may have dropped out.
  if meeting is some(met) {
    intents += match met.back.via {
      none => @on_met(round)
      some(back) if met.back.links == 1 => [tell(back, round, :probe(:mentor, met.onward.links))]
      some(_) if is_mentors_half => []  // They've all been told.
      some(_) => [:probe_contacts(round, :mentor, met.onward)]
    }
  }

  intents
}

// ---- Asking along the chain ----

// This doesn't go through `advance`, which calls `explore`, since the prover can't see through a
// recursion.
fn Core.on_met(edit self, round: Round) -> List<Intent> {
  edit own = @searches.get(round.request) else return []
  if own.advance(round, :met) is :ask {
    @pass_on(round, Chain(round.request, round.mentor))
  } else {
    []
  }
}

fn Core.on_ask(edit self, from: MemberId, round: Round, so_far: Chain) -> List<Intent> {
  proved require so_far.request == round.request and so_far.mentor == round.mentor

  if so_far.last() != from { return [] }
  joined = so_far.extended(@id) else return []
  edit known = @trails.get(round.request) else return []
  if known.round != round or known.call is not :not_seen { return [] }
  known.call = :came_from(from)

  // The owner isn't asked for a favor that they have no room for.
  if @known_refusal(round) is some(refusal) { return @refuse(round, refusal) }
  if not @consents.obtain(round.request, round.mentor) { return @refuse(round, :declined) }
  @favors.hold(round)
  @pass_on(round, joined) + [inquire_after(round.duration(), round)] + @check_new_hold(round)
}

fn Core.pass_on(self, round: Round, so_far: Chain) -> List<Intent> {
  if so_far.is_complete() {
    return [tell(round.request.graduate, round, :agreed(so_far))]
  }

  onward = @onward(round.request) else return []
  [tell(onward, round, :ask(so_far))]
}

fn Core.onward(self, request: Request) -> MemberId? { @trails.get(request)?.to_mentor?.via }

fn Core.refuse(edit self, round: Round, refusal: Refusal) -> List<Intent> {
  proved require refusal is :declined or not @favors.can_spare(round.request)

  if @id == round.mentor { return @turn_away(round, refusal) }
  @check.note_refusal(round)
  @turn_back(round, refusal)
}

// The mentor's refusal goes straight to the graduate.
fn Core.turn_away(edit self, round: Round, refusal: Refusal) -> List<Intent> {
  proved require refusal is :declined or not @favors.can_spare(round.request)
  claim identical(self, Core { ..old self, last_answer_numbers: @last_answer_numbers })
  claim every intent in result { @may_reply(intent, round) }

  if refusal is :declined { return [tell(round.request.graduate, round, :declined)] }
  if @favors.is_tied_up(round.request) { @answer_held(round) } else { [@answer(round, :full)] }
}

// An introducer's refusal goes back a link at a time, so that it doesn't show who refused.
fn Core.turn_back(edit self, round: Round, refusal: Refusal) -> List<Intent> {
  if @id == round.request.graduate { return @advance(round, :turned_back(refusal)) }
  edit known = @trails.get(round.request) else return []
  if known.round != round { return [] }
  :came_from(caller) = known.call else return []
  known.call = :turned_back
  [tell(caller, round, :turned_back(refusal))]
}

// ---- Settling favors ----

fn inquiry_about(round: Round) -> Intent { tell(round.request.graduate, round, :inquiry) }

fn inquire_after(ticks: Int, round: Round) -> Intent {
  :act(:set_alarm(ticks, :inquire(round, ticks)))
}

// A hold can't just expire, since silence may mean that the introduction was made and its verdict
// was lost. So the agent keeps asking, less and less often.
fn Core.inquire(self, round: Round, waited: Int) -> List<Intent> {
  if not @favors.is_held(round.request, round.number) { return [] }
  [inquiry_about(round), inquire_after(2 * waited, round)]
}

fn Core.on_inquiry(self, from: MemberId, round: Round) -> List<Intent> {
  own = @searches.get(round.request) else return []
  verdict = own.verdict(round, from) else return []
  [tell(from, round, :verdict(verdict))]
}

fn Core.on_verdict(edit self, round: Round, verdict: Verdict) -> List<Intent> {
  @count_if_leftover(round.request, verdict)
  @favors.settle(round.request, round.number, verdict)
  []
}

// A withdrawal leaves a call for consent on its way. On a long chain, its helpers wouldn't ask for
// a verdict for hundreds of ticks.
fn give_back_favors(round: Round, unused: Chain) -> List<Intent> {
  claim every intent in result {
    intent is :act(:send(_, sent)) and sent.round == round and sent.body is :verdict(:leftover)
  }

  unused.people[1..].map(helper => tell(helper, round, :verdict(:leftover)))
}
