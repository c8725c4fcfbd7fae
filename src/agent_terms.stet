// The terms that an agent's claims use.
part of agent

pub spec fn Alarm.request(self) -> Request {
  match self {
    :time_up(round) | :inquire(round, _) => round.request
    :end_check(round) | :answer_again(round, _) => round.request
    :resume_probe(probe) => probe.round.request
  }
}

pub spec fn Input.request(self) -> Request {
  match self {
    :start(request) | :withdraw(request) => request
    :receive(_, received) => received.round.request
    :wake(alarm) => alarm.request()
  }
}

pub spec fn Action.request(self) -> Request {
  match self {
    :send(_, sent) => sent.round.request
    :set_alarm(_, alarm) => alarm.request()
    :announce(request, _) => request
  }
}

spec fn Intent.request(self) -> Request {
  match self {
    :act(action) => action.request()
    :probe_contacts(round, _, _) => round.request
  }
}

// The request is the input's, or one that the agent holds a favor for.
pub spec fn Core.knows_of(self, request: Request, input: Input) -> Bool {
  request == input.request() or @favors.held.has(request)
}

// The input is the member's probe, which has either just arrived or was put off.
spec fn Input.is_probe_from(self, member: MemberId) -> Bool {
  match self {
    :receive(from, received) => received.body is :probe(_, _) and from == member
    :wake(:resume_probe(probe)) => probe.from == member
    else => false
  }
}

pub spec fn Input.chain(self) -> Chain? {
  :receive(_, received) = self else return none
  received.body.chain()
}

pub spec fn Action.chain(self) -> Chain? {
  match self {
    :send(_, sent) => sent.body.chain()
    :announce(_, :introduced(whole)) => whole
    :announce(_, :gave_up) | :set_alarm(_, _) => none
  }
}

// An introduction joins its request's graduate to one of the mentors that it lists.
pub spec fn Action.is_faithful(self) -> Bool {
  :announce(request, :introduced(whole)) = self else return true
  whole.request == request and request.mentors.has(whole.mentor) and whole.is_complete()
}

pub spec fn Agent.lists(self, other: MemberId) -> Bool { @contacts.has(other) }

// What no input changes or undoes.
pub spec fn Agent.follows(self, earlier: Agent) -> Bool {
  identical(@contacts, earlier.contacts) and @core.follows(earlier.core)
}

spec fn Core.follows(self, earlier: Core) -> Bool {
  @id == earlier.id
    and @favors.limit == earlier.favors.limit
    and @favors.spent.size >= earlier.favors.spent.size
    and @consents.remembers(earlier.consents)
    and every request, before in earlier.searches {
      @searches.get(request) is some(own) and own.follows(before)
    }
}

pub spec fn Core.outcome(self, request: Request) -> Outcome? {
  if @searches.get(request) is some(own) and own.stage is :ended(outcome) { outcome } else { none }
}

pub spec fn Core.has_just_ended(self, earlier: Core, request: Request, outcome: Outcome) -> Bool {
  earlier.outcome(request) is none and @outcome(request) == outcome
}

// If the input withdraws one of the owner's requests, that has now ended.
pub spec fn Core.has_obeyed(self, input: Input) -> Bool {
  :withdraw(request) = input else return true
  request.graduate != @id or @outcome(request) is not none
}

pub spec fn Core.leaves_other_searches(self, earlier: Core, request: Request) -> Bool {
  every other: Request {
    other == request or identical(@searches.get(other), earlier.searches.get(other))
  }
}

pub spec fn Core.has_released(self, request: Request, round: Int, member: MemberId) -> Bool {
  @searches.get(request) is some(own) and own.has_released(round, member)
}

// Only a verdict that it went unused frees a favor.
pub spec fn Core.keeps_favors(self, earlier: Core, input: Input) -> Bool {
  every request: Request {
    every round: Int {
      if earlier.favors.covers(request, round) and not @favors.covers(request, round) {
        input is :receive(_, received)
          and received.body is :verdict(:unused | :leftover)
          and received.round.request == request
          and received.round.number >= round
      }
    }
  }
}

// An agent starts a chain with just the graduate, or adds its willing owner to the one that it was
// handed, and holds a favor for that. It only announces a chain that came back in the current
// round.
pub spec fn Core.can_vouch_for(self, action: Action, input: Input) -> Bool {
  match action {
    :send(to, sent) if sent.body is :verdict(:unused | :leftover) =>
      @has_released(sent.round.request, sent.round.number, to)
    :send(_, sent) => {
      carried = sent.body.chain() else return true
      carried.people == [carried.request.graduate]
        or (input is :receive(from, received)
          and received.round == sent.round
          and received.body is :ask(so_far)
          and so_far.people.last() == from
          and carried.people == so_far.people + [@id]
          and @consents.has_agreed(carried.request, carried.mentor)
          and @favors.covers(carried.request, sent.round.number))
    }
    :announce(request, :introduced(whole)) => input is :receive(_, received)
      and received.body == :agreed(whole)
      and @searches.get(request)?.round == received.round
    :announce(_, :gave_up) | :set_alarm(_, _) => true
  }
}

pub spec fn Core.believes_full(self, request: Request, mentor: MemberId) -> Bool {
  @searches.get(request) is some(own) and own.believes_full(mentor)
}

pub spec fn Core.is_full(self) -> Bool { @favors.spent.size == @favors.limit }

// The owner's search ended in an introduction that has the member in it.
pub spec fn Core.has_used(self, request: Request, member: MemberId) -> Bool {
  @outcome(request) is some(:introduced(whole)) and whole.people.has(member)
}

spec fn Input.says(self, request: Request, body: Body) -> Bool {
  self is :receive(_, received) and received.round.request == request and received.body == body
}

spec fn Input.says_in_turn(self, request: Request, mentor: MemberId, body: Body) -> Bool {
  @says(request, body) and self is :receive(_, received) and received.round.mentor == mentor
}

spec fn Input.says_full(self, request: Request, mentor: MemberId) -> Bool {
  :receive(_, received) = self else return false
  received.body is :answer(:full, _) and @says_in_turn(request, mentor, received.body)
}

// An agent only counts a favor as spent, or a mentor as full, when it's told so.
pub spec fn Core.believes_only_what_it_hears(self, earlier: Core, input: Input) -> Bool {
  (every request in @favors.spent {
    earlier.favors.spent.has(request) or input.says(request, :verdict(:used))
  })
    and every request: Request {
      every mentor: MemberId {
        if @believes_full(request, mentor) {
          earlier.believes_full(request, mentor) or input.says_full(request, mentor)
        }
      }
    }
}

// The graduate's agent acts on a mentor's answer, whichever round it's from.
pub spec fn Core.heeds_mentors(self, earlier: Core, round: Round, heard: Body) -> Bool {
  before = earlier.searches.get(round.request) else return true
  own = @searches.get(round.request) else return false
  match heard {
    :declined => own.has_taken_no(before, round.mentor)
    :answer(:full, _) if before.is_turn_of(round.mentor) => own.believes_full(round.mentor)
    else => true
  }
}

// It only says that a favor was used, or that it's full, when that's so. Whoever is invited answers
// as the mentor.
pub spec fn Core.speaks_truly(self, action: Action, input: Input) -> Bool {
  :send(to, sent) = action else return true
  request = sent.round.request
  match sent.body {
    :invite => to == sent.round.mentor
    :answer(:full, _) => @is_full()
      and (@id == sent.round.mentor or input.says_in_turn(request, sent.round.mentor, :invite))
    :verdict(:used) => @has_used(request, to)
    else => true
  }
}

// A call for consent only goes to the next person on the trail.
spec fn Core.asks_along_trails(self, intents: [Intent]) -> Bool {
  every intent in intents {
    if intent is :act(:send(to, sent)) and sent.body is :ask(_) {
      @onward(sent.round.request) == to
    }
  }
}

spec fn Core.has_no_new_trail(self, earlier: Core) -> Bool {
  every request: Request {
    if @onward(request) is some(next) { earlier.onward(request) == next }
  }
}

// This is a mentor's reply, which only says "full" if that's so, or an alarm to reply again.
spec fn Core.may_reply(self, intent: Intent, round: Round) -> Bool {
  match intent {
    :act(:send(_, sent)) if sent.body is :answer(:full, _) => sent.round == round and @is_full()
    :act(:send(_, sent)) => sent.round == round and sent.body is :answer(_, _) | :declined
    :act(:set_alarm(_, alarm)) => alarm.request() == round.request
    else => false
  }
}

// No search has ended, or has come to believe that a mentor is full.
spec fn Core.concludes_nothing(self, earlier: Core) -> Bool {
  every request: Request {
    @outcome(request) == earlier.outcome(request) and every mentor: MemberId {
      if @believes_full(request, mentor) { earlier.believes_full(request, mentor) }
    }
  }
}

// This is a probe, or the start of a call for consent.
spec fn Intent.is_exploring(self) -> Bool {
  match self {
    :probe_contacts(_, _, _) => true
    :act(:send(_, sent)) => sent.body is :probe(_, _)
      or (sent.body is :ask(begun) and begun.people == [begun.request.graduate])
    else => false
  }
}
