// These tests hand single messages to one agent: Ann's, unless they say otherwise.
import ./samples { ann, bob, chain_through, graduate, mentor, request_within }

const stranger = MemberId(9)

fn request() -> Request { request_within(4) }

fn round() -> Round {
  Round { request: request(), mentor, number: 7, sweep: 1, reach: 4 }
}

fn first_round() -> Round {
  Round { request: request(), mentor, number: 1, sweep: 1, reach: 1 }
}

fn rival() -> Round {
  Round { ..round(), request: Request(graduate, [bob], 4), mentor: bob }
}

fn anns_agent(favors: Size = 1, declines: [MemberId] = []) -> Agent {
  Agent(ann, [graduate, bob, mentor], favors, declines)
}

fn send(to: MemberId, during: Round, body: Body) -> Action {
  :send(to, Message { round: during, body })
}

// Returns just the messages that the agent sends in reply.
fn Agent.hear(edit self, from: MemberId, body: Body, during: Round = round()) -> List<Action> {
  @handle(:receive(from, Message { round: during, body })).filter(action => action is :send(_, _))
}

fn Agent.hear_both_ends(edit self, during: Round = round()) {
  _ = @hear(graduate, :probe(:graduate, 0), during)
  _ = @hear(mentor, :probe(:mentor, 0), during)
}

// Returns the agent's reply to a call for consent that comes straight from the graduate.
fn Agent.hear_ask(edit self, during: Round = round()) -> List<Action> {
  @hear(graduate, :ask(Chain(during.request, during.mentor)), during)
}

// Plays a round as far as its call for consent, and returns the agent's reply to that.
fn Agent.hear_call(edit self, during: Round = round()) -> List<Action> {
  @hear_both_ends(during)
  @hear_ask(during)
}

fn Agent.has_every_favor(self) -> Bool {
  @core.favors.held.is_empty() and @core.favors.spent.is_empty()
}

test "a probe goes on to the other contacts, once" {
  var agent = anns_agent()
  onward: Body = :probe(:graduate, 1)
  expect agent.hear(graduate, :probe(:graduate, 0))
    == [send(bob, round(), onward), send(mentor, round(), onward)]
  expect agent.hear(graduate, :probe(:graduate, 0)).is_empty()
}

test "a probe stops halfway, until the other end's arrives" {
  var agent = anns_agent()
  expect agent.hear(bob, :probe(:graduate, 1)).is_empty()
  expect agent.hear(mentor, :probe(:mentor, 1))
    == [send(graduate, round(), :probe(:mentor, 2)), send(bob, round(), :probe(:mentor, 2))]
}

test "the graduate's own contact tells nobody else of a meeting" {
  var agent = anns_agent()
  _ = agent.hear(graduate, :probe(:graduate, 0))
  expect agent.hear(bob, :probe(:mentor, 1)) == [send(graduate, round(), :probe(:mentor, 2))]
}

test "a stranger is ignored, and so is an earlier round" {
  var agent = anns_agent()
  expect agent.hear(stranger, :probe(:graduate, 0)).is_empty()

  agent.hear_both_ends(Round { ..round(), number: 8 })
  expect agent.hear(graduate, each(:probe(:graduate, 0), :ask(Chain(request(), mentor)))).is_empty()
  expect agent.core.consents.owner.asked.is_empty()
}

test "a chain is ignored unless a contact at its end hands it over, and the owner can join it" {
  var agent = anns_agent()
  agent.hear_both_ends()
  expect agent.hear(stranger, :ask(chain_through(request(), [stranger]))).is_empty()
  expect agent.hear(bob, :ask(chain_through(request(), [stranger]))).is_empty()
  expect agent.hear(bob, :ask(chain_through(request(), [ann, bob]))).is_empty()
  expect agent.core.consents.owner.asked.is_empty() and agent.has_every_favor()

  expect agent.hear(bob, :ask(chain_through(request(), [bob])))
    == [send(mentor, round(), :ask(chain_through(request(), [bob, ann])))]
}

test "an agent with no favor to spare passes no probe on" {
  var agent = anns_agent(favors: 0)
  expect agent.hear(graduate, :probe(:graduate, 0)).is_empty()
}

test "a willing owner joins the chain in each round, and is asked only in the first" {
  var agent = anns_agent()
  for number in 7..9 {
    current = Round { ..round(), number }
    expect agent.hear_call(current)
      == [send(mentor, current, :ask(chain_through(request(), [ann])))]
    expect agent.hear_ask(current).is_empty()
  }

  expect agent.core.consents.owner.asked == [request()] and agent.core.favors.is_held(request(), 8)
}

test "an unwilling owner turns the chain back, and stays out of later rounds" {
  var agent = anns_agent(declines: [graduate])
  expect agent.hear_call() == [send(graduate, round(), :turned_back(:declined))]

  expect agent.hear(graduate, :probe(:graduate, 0), Round { ..round(), number: 8 }).is_empty()
  expect agent.has_every_favor()
}

test "a refusal from further on is passed back once" {
  var agent = anns_agent()
  _ = agent.hear_call()

  refusal: Body = :turned_back(each(Refusal.all))
  expect agent.hear(mentor, refusal) == [send(graduate, round(), refusal)]
  expect agent.hear(mentor, refusal).is_empty()
}

test "the owner isn't asked once another request has taken their last favor" {
  var agent = anns_agent()
  agent.hear_both_ends(rival())
  _ = agent.hear_call()

  expect agent.hear_ask(rival())
    == [send(graduate, rival(), :turned_back(:no_favor)), send(graduate, round(), :inquiry)]
  expect agent.core.consents.owner.asked == [request()]
}

test "the mentor's agent searches when invited, and sends the whole chain to the graduate" {
  var agent = Agent(mentor, [ann], 1, [])
  expect agent.hear(graduate, :invite)
    == [send(graduate, round(), :answer(:free, 1)), send(ann, round(), :probe(:mentor, 0))]
  expect agent.hear(ann, :ask(chain_through(request(), [ann])))
    == [send(graduate, round(), :agreed(chain_through(request(), [ann, mentor])))]
}

test "the graduate's agent starts a request once" {
  var agent = Agent(graduate, [ann], 0, [])
  first = first_round()
  expect agent.handle(:start(request()))
    == [send(mentor, first, :invite), :set_alarm(first.duration(), :time_up(first))]
  expect agent.handle(:start(request())).is_empty()
}

test "a request that's withdrawn before it starts ends once, and never starts" {
  var agent = Agent(graduate, [ann], 0, [])
  expect agent.handle(:withdraw(request())) == [:announce(request(), :gave_up)]
  expect agent.handle(each(:start(request()), :withdraw(request()))).is_empty()
}

test "the graduate's agent does no more searching for a request that it has withdrawn" {
  var agent = Agent(graduate, [mentor], 0, [])
  first = first_round()
  _ = agent.handle(:start(request()))
  if each(false, true) {
    expect not agent.hear(mentor, :answer(:free, 1), first).is_empty()
  }

  expect agent.handle(:withdraw(request())) == [:announce(request(), :gave_up)]
  body: Body = each(:answer(:free, 1), :probe(:mentor, 0), :turned_back(:declined), :declined)
  expect agent.hear(mentor, body, first).is_empty()
  expect agent.handle(:wake(:time_up(first))).is_empty()
}

test "a chain that comes back after a withdrawal has its favors given back at once" {
  var agent = Agent(graduate, [ann], 0, [])
  first = first_round()
  _ = agent.handle(:start(request()))
  _ = agent.handle(:withdraw(request()))
  expect agent.hear(mentor, :agreed(chain_through(request(), [ann, mentor])), first)
    == [send(ann, first, :verdict(:leftover)), send(mentor, first, :verdict(:leftover))]
}

test "only the graduate's agent can withdraw a request" {
  var agent = anns_agent()
  expect agent.handle(:withdraw(request())).is_empty() and agent.core.searches.is_empty()
}

test "an agent asks about a held favor until it hears the verdict" {
  var agent = anns_agent()
  agent.hear_both_ends()
  actions = agent.handle(:receive(graduate, Message {
    round: round(),
    body: :ask(Chain(request(), mentor)),
  }))

  expect actions.has(:set_alarm(round().duration(), :inquire(round(), round().duration())))
  expect agent.handle(:wake(:inquire(round(), 50)))
    == [send(graduate, round(), :inquiry), :set_alarm(100, :inquire(round(), 100))]

  verdict = each(Verdict.all)
  _ = agent.hear(graduate, :verdict(verdict))
  expect agent.core.favors.spent.has(request()) == (verdict is :used)
  expect agent.core.favors.held.is_empty()
  expect agent.handle(:wake(:inquire(round(), 100))).is_empty()
}

test "the graduate's agent gives no verdict on a round until it's over" {
  var agent = Agent(graduate, [ann], 0, [])
  first = first_round()
  _ = agent.handle(:start(request()))
  expect agent.hear(ann, :inquiry, first).is_empty()

  _ = agent.handle(:wake(:time_up(first)))
  expect agent.hear(ann, :inquiry, first) == [send(ann, first, :verdict(:unused))]
}

test "the mentor's agent says that a place is held, until every favor is spent" {
  var agent = Agent(mentor, [ann, bob], 2, [])
  others =
    [ann, bob].map(other => Round { ..round(), request: Request { ..request(), graduate: other } })
  for other in others {
    _ = agent.hear(other.request.graduate, :invite, other)
    _ = agent.hear(other.request.graduate, :ask(Chain(other.request, mentor)), other)
  }

  for at, other in others {
    expect agent.hear(graduate, :invite).first() == send(graduate, round(), :answer(:held, at + 1))
    _ = agent.hear(other.request.graduate, :verdict(:used), other)
  }

  expect agent.hear(graduate, :invite) == [send(graduate, round(), :answer(:full, 3))]
}

// Returns a round from each turn of one request, with the same sweep and reach.
fn two_turns(second_choice: MemberId) -> (Round, Round) {
  first = Round { ..round(), request: Request(graduate, [mentor, second_choice], 4) }
  (first, Round { ..first, mentor: second_choice, number: first.number + 4 })
}

test "an owner's one answer decides whether their agent takes part in the next turn" {
  (first, second) = two_turns(bob)
  declined = each(graduate, mentor, bob, stranger)
  var agent = anns_agent(declines: [declined])
  _ = agent.hear_call(first)

  reply = agent.hear_call(second)
  if declined == graduate or declined == bob {
    expect reply.is_empty()
  } else {
    expect reply is [:send(_, sent)] and sent.body is :ask(joined) and joined.mentor == bob
    expect agent.core.favors.held.values() == [second]
  }

  expect agent.core.consents.owner.asked == [first.request]
}

test "an owner's answer as an introducer covers their own turn as the mentor" {
  (first, own_turn) = two_turns(ann)
  (declined, answer) = each((stranger, Body.answer(:free, 1)), (ann, Body.declined))
  var agent = anns_agent(declines: [declined])
  _ = agent.hear_call(first)

  expect agent.core.favors.held.values() == [first]
  expect agent.hear(graduate, :invite, own_turn).first() == send(graduate, own_turn, answer)
}
