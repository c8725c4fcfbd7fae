// The rules that each member's agent follows. An agent has no clock and no network of its own: it
// takes one input at a time, and returns what should be done. Any message may be lost, late or
// repeated.
import ./chain { Chain, MemberId, Request }
import ./consent { Consents }
import ./favors { Favors }
import ./message { Body, End, Message, Refusal, Round }
import ./person { Person }
import ./search { Event, Outcome, Search }
import ./trails { Trail, Trails }

pub type Alarm = time_up(Round) | inquire(Round, waited: Int)

pub type Input = start(Request) | receive(from: MemberId, Message) | wake(Alarm)

pub type Action =
  | send(to: MemberId, Message)
  | set_alarm(after: Int, Alarm)
  | announce(Request, Outcome)

pub spec fn Input.chain(self) -> Chain? {
  :receive(_, received) = self else return none
  received.body.chain()
}

pub spec fn Action.chain(self) -> Chain? {
  match self {
    :send(_, sent) => sent.body.chain()
    :announce(_, :introduced(whole)) => whole
    :announce(_, :gave_up(_)) | :set_alarm(_, _) => none
  }
}

// An introduction joins the two people that its request names.
pub spec fn Action.is_faithful(self) -> Bool {
  :announce(request, :introduced(whole)) = self else return true
  whole.request == request and whole.is_complete()
}

// The action has no chain, or has one with nobody but the graduate in it.
spec fn Action.names_no_helper(self) -> Bool {
  self is not :announce(_, :introduced(_))
    and if @chain() is some(sent) { sent.people == [sent.request.graduate] } else { true }
}

pub type Agent {
  pub readonly id: MemberId,
  pub readonly consents: Consents,
  pub readonly favors: Favors,
  pub readonly searches: Map<Request, Search>,  // The owner's own requests.
  contacts: Set<MemberId>,
  trails: Map<Request, Trails>,  // For the latest round that has come by.
}

pub fn Agent.new(id: MemberId, contacts: [MemberId], favors: Size, declines: [MemberId]) -> Agent {
  Agent {
    id,
    consents: Consents(Person(declines)),
    favors: Favors(favors),
    searches: Map(),
    contacts: Set.of(contacts),
    trails: Map(),
  }
}

// Everyone in the action's chain is the graduate, was in the chain that the agent received, or is
// its owner and has agreed.
pub spec fn Agent.can_vouch_for(self, action: Action, received: Chain?) -> Bool {
  sent = action.chain() else return true
  every person in sent.people {
    person == sent.request.graduate
      or (person == @id and @consents.has_agreed(sent.request))
      or (received is some(earlier)
        and earlier.request == sent.request
        and earlier.people.has(person))
  }
}

pub fn Agent.handle(edit self, input: Input) -> List<Action> {
  claim @id == old @id
  claim every request: Request {
    if (old @consents).has_agreed(request) { @consents.has_agreed(request) }
  }

  claim every action in result {
    @can_vouch_for(action, input.chain()) and action.is_faithful()
  }

  match input {
    :start(request) => @start(request)
    :receive(from, received) => @receive(from, received)
    :wake(:time_up(round)) => @advance(round, :time_up)
    :wake(:inquire(round, waited)) => @inquire(round, waited)
  }
}

fn Agent.receive(edit self, from: MemberId, received: Message) -> List<Action> {
  round = received.round
  match received.body {
    :invite => @on_invite(round)
    :ready => @advance(round, :mentor_ready)
    :unavailable(refusal) => @advance(round, :mentor_unavailable(refusal))
    :probe(end, links) => @on_probe(from, round, end, links)
    :ask(so_far) => @on_ask(from, round, so_far)
    :turned_back(refusal) => @turn_back(round, refusal)
    :agreed(whole) => @advance(round, :agreed(whole))
    :inquiry => @on_inquiry(from, round)
    :verdict(was_used) => {
      @favors.settle(round.request, round.number, was_used)
      []
    }
  }
}

fn send(to: MemberId, round: Round, body: Body) -> Action { :send(to, Message { round, body }) }

// Returns why this agent already knows that it can't help, without troubling its owner.
fn Agent.known_refusal(self, request: Request) -> Refusal? {
  if @consents.has_declined(request) { return :declined }
  if @favors.can_spare(request) { none } else { :no_favor }
}

// ---- Leading a search, as the graduate ----

fn Agent.start(edit self, request: Request) -> List<Action> {
  if request.graduate != @id or @searches.has(request) { return [] }
  started = Search(request)
  @searches[request] = started
  invite(started.round)
}

fn invite(round: Round) -> List<Action> {
  [send(round.request.mentor, round, :invite), :set_alarm(round.duration(), :time_up(round))]
}

fn Agent.advance(edit self, round: Round, event: Event) -> List<Action> {
  claim @id == old @id and identical(@consents, old @consents)
  claim every action in result {
    action.names_no_helper()
      or (event is :agreed(whole)
        and whole.is_complete()
        and action == :announce(round.request, :introduced(whole)))
  }

  edit own = @searches.get(round.request) else return []
  next = own.advance(round, event)
  current = own.round
  match next {
    :wait => []
    :invite => invite(current)
    :spread => @explore(current, :graduate, Trail { via: none, links: 0 })
    :ask => @pass_on(current, Chain(current.request))
    :rest => [:set_alarm(own.rest_ticks(), :time_up(current))]
    :announce(outcome) => [:announce(current.request, outcome)]
  }
}

// ---- Searching from both ends ----

fn Agent.on_invite(edit self, round: Round) -> List<Action> {
  graduate = round.request.graduate
  if @known_refusal(round.request) is some(refusal) {
    return [send(graduate, round, :unavailable(refusal))]
  }

  [send(graduate, round, :ready)] + @explore(round, :mentor, Trail { via: none, links: 0 })
}

// Probes only pass between people who each list the other. An agent that couldn't introduce anyone
// lets them drop, which is how the round after a refusal finds another way.
fn Agent.on_probe(edit self, from: MemberId, round: Round, end: End, links: Int) -> List<Action> {
  if not @contacts.has(from) { return [] }
  if not round.request.has_end(@id) and @known_refusal(round.request) is not none { return [] }
  @explore(round, end, Trail { via: from, links: links + 1 })
}

// Takes note of a way to one end. If it's the best so far, passes the news on.
fn Agent.explore(edit self, round: Round, end: End, trail: Trail) -> List<Action> {
  claim @id == old @id and identical(@consents, old @consents)
  claim every action in result { action.names_no_helper() }

  edit known = @trails.get_or_insert(round.request, Trails { round })
  if known.round.number < round.number { known = Trails { round } }
  if known.round != round or not known.improve(end, trail) { return [] }

  is_far_end = trail.via is not none and round.request.has_end(@id)
  should_spread = known.should_spread(end, trail.links) and not is_far_end
  meeting = known.meeting()

  var actions = List<Action>()
  if should_spread {
    for contact in @contacts {
      if trail.via != contact { actions.push(send(contact, round, :probe(end, trail.links))) }
    }
  }

  // Past the place where the searches meet, the mentor's probe follows the graduate's trail home.
  if meeting is some(met) {
    actions += match met.back.via {
      some(back) => [send(back, round, :probe(:mentor, met.onward.links))]
      none => @advance(round, :met)
    }
  }

  actions
}

// ---- Asking along the chain ----

fn Agent.on_ask(edit self, from: MemberId, round: Round, so_far: Chain) -> List<Action> {
  if not @contacts.has(from) or so_far.last() != from { return [] }
  joined = so_far.extended(@id) else return []
  edit known = @trails.get(round.request) else return []
  if known.round != round or known.call is not :not_seen { return [] }
  known.call = :came_from(from)

  // The owner isn't asked for a favor that they have no room for.
  if @known_refusal(round.request) is some(refusal) { return @refuse(round, refusal) }
  if not @consents.obtain(round.request) { return @refuse(round, :declined) }
  @favors.hold(round.request, round.number)
  @pass_on(round, joined) + [inquire_after(round.duration(), round)]
}

fn Agent.pass_on(self, round: Round, so_far: Chain) -> List<Action> {
  if so_far.is_complete() {
    return [send(round.request.graduate, round, :agreed(so_far))]
  }

  onward = @trails.get(round.request)?.to_mentor?.via else return []
  [send(onward, round, :ask(so_far))]
}

fn Agent.refuse(edit self, round: Round, refusal: Refusal) -> List<Action> {
  if @id != round.request.mentor { return @turn_back(round, refusal) }
  [send(round.request.graduate, round, :unavailable(refusal))]
}

// An introducer's refusal goes back a link at a time, so that it doesn't show who refused.
fn Agent.turn_back(edit self, round: Round, refusal: Refusal) -> List<Action> {
  if @id == round.request.graduate { return @advance(round, :turned_back(refusal)) }
  edit known = @trails.get(round.request) else return []
  if known.round != round { return [] }
  :came_from(caller) = known.call else return []
  known.call = :turned_back
  [send(caller, round, :turned_back(refusal))]
}

// ---- Settling favors ----

fn inquire_after(ticks: Int, round: Round) -> Action { :set_alarm(ticks, :inquire(round, ticks)) }

// A hold can't just expire, since silence may mean that the introduction was made and its verdict
// was lost. So the agent keeps asking, less and less often.
fn Agent.inquire(self, round: Round, waited: Int) -> List<Action> {
  if not @favors.is_held(round.request, round.number) { return [] }
  [send(round.request.graduate, round, :inquiry), inquire_after(2 * waited, round)]
}

fn Agent.on_inquiry(self, from: MemberId, round: Round) -> List<Action> {
  own = @searches.get(round.request) else return []
  was_used = own.verdict(round, from) else return []
  [send(from, round, :verdict(was_used))]
}
