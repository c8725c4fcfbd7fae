// Checks the rules in NOTES.md on generated associations. The checks work from the association's
// own data, and use none of the agents' helpers.
import random
import ./agent { Agent, Input }
import ./association { Association, MemberEntry, Name, Outage, RequestEntry }
import ./chain { MemberId, Request }
import ./message { Body }
import ./network { Conditions, Ending, Network, Percent }
import ./search { Outcome, Reason }
import ./towns { Town, run_to_end }

fn numbered_names(count: Size) -> List<Name> { List.filled_by(count, at => Name("m{at}")) }

// Everyone is a volunteer, and the first `links` + 1 of them know each other in a line.
fn line_among(names: [Name], links: Int) -> Town {
  members = names.map(name => MemberEntry { name, is_mentor: true, favors: 1, contacts: [] })
  var file = Town { members }
  for at in 0..links { file.link(at, at + 1) }
  file
}

// Favors are scarce and refusals are common, so that searches get in each other's way. Some
// contacts are one-sided or listed twice, and some members list themselves.
fn small_file(edit rng: random.Rng, requests: Int, has_outages: Bool, most_mentors: Int) -> Town {
  names = numbered_names(rng.between(2, 12))
  members = names.map(name => MemberEntry {
    name,
    is_mentor: true,
    favors: [0, 1, 1, 1, 1, 2, 2, 3][rng.below(8)],
    contacts: rng.sample(names, rng.below(2)),
    declines: rng.sample(names, rng.below(2)),
  })

  var file = Town { members }
  for _ in 0..2 * names.size {
    (a, b) = (rng.below(names.size), rng.below(names.size))
    file.link(a, b)
    if has_outages and rng.chance(0.5) {
      from = u32(rng.below(300))
      file.go_offline(names[a], from, until: from + u32(rng.between(1, 200)))
    }
  }

  for _ in 0..requests {
    people = rng.sample(names, 1 + rng.between(1, most_mentors))
    graduate = people[0]
    taken =
      file.requests.filter(entry => entry.graduate == graduate).flat_map(entry => entry.choices())
    mentors = people[1..].filter(name => not taken.has(name))
    if mentors.is_empty() { continue }
    (max_links, start) = (rng.between(1, 8), u32(rng.below(20)))
    file.requests.push(RequestEntry { graduate, mentors, max_links, start })
  }

  file
}

fn small_association(
  edit rng: random.Rng,
  requests: Int,
  has_outages: Bool,
  most_mentors: Int,
) -> Association {
  small_file(edit rng, requests, has_outages, most_mentors).association()
}

// Withdraws about half of the requests. Some will have ended by then.
fn add_withdrawals(edit rng: random.Rng, edit file: Town) {
  for edit entry in file.requests {
    longest_wait = [20, 80, 1000][rng.below(3)]
    if rng.chance(0.5) {
      entry.withdraw = entry.start + u32(rng.between(1, longest_wait))
    }
  }
}

fn know_each_other(alumni: Association, a: MemberId, b: MemberId) -> Bool {
  alumni.members[Int(a)].contacts.has(b) and alumni.members[Int(b)].contacts.has(a)
}

fn is_willing_and_offers_favors(
  alumni: Association,
  person: MemberId,
  request: Request,
  mentor: MemberId,
) -> Bool {
  member = alumni.members[Int(person)]
  member.favors > 0 and member.declines.all(id => id != request.graduate and id != mentor)
}

// The fewest links to the mentor, found by someone who can read every address book and mind.
fn shortest_willing_chain(alumni: Association, request: Request, mentor: MemberId) -> Int? {
  everyone = List.filled_by(alumni.members.size, at => MemberId(at))
  var reached: List<MemberId> = [request.graduate]
  for links in 1..=request.max_links {
    reached = everyone.filter(
      person => is_willing_and_offers_favors(alumni, person, request, mentor)
        and reached.any(earlier => know_each_other(alumni, earlier, person))
    )
    if reached.has(mentor) { return links }
  }

  none
}

fn best_reachable_mentor(alumni: Association, request: Request) -> MemberId? {
  request.mentors.first_where(mentor => shortest_willing_chain(alumni, request, mentor) is not none)
}

fn introduced_to(outcome: Outcome) -> MemberId? {
  :introduced(whole) = outcome else return none
  whole.people.last()
}

fn expect_rules_held(alumni: Association, agents: [Agent], endings: [(Request, Outcome)]) {
  expect endings.size == alumni.requests.size
  for scheduled in alumni.requests {
    expect endings.count(ending => ending.0 == scheduled.request) == 1

    own = agents[Int(scheduled.request.graduate)].core.searches[scheduled.request]
    if scheduled.withdraw is none { expect own.misses.all(miss => miss.reason is not :withdrawn) }
  }

  var favors_done = List.filled(agents.size, 0)
  for (request, outcome) in endings {
    // Each mentor has a reason, in order, as far as the one who was introduced.
    missed = agents[Int(request.graduate)].core.searches[request].misses.map(miss => miss.mentor)
    expect missed == request.mentors[..missed.size]
    expect introduced_to(outcome) == request.mentors.get(missed.size)

    :introduced(whole) = outcome else continue
    (people, mentor) = (whole.people, request.mentors[missed.size])
    expect people.first() == request.graduate
    expect Set.of(people).size == people.size and people.size - 1 <= request.max_links
    for at in 1..people.size {
      expect know_each_other(alumni, people[at - 1], people[at])
      expect agents[Int(people[at])].core.consents.owner.asked.has(request)
      expect is_willing_and_offers_favors(alumni, people[at], request, mentor)
      favors_done[Int(people[at])] += 1
    }
  }

  for (request, _) in endings {
    for miss in agents[Int(request.graduate)].core.searches[request].misses {
      at = Int(miss.mentor)
      if miss.reason is :mentor_declined {
        expect not is_willing_and_offers_favors(alumni, miss.mentor, request, miss.mentor)
      }

      if miss.reason is :mentor_full { expect favors_done[at] == alumni.members[at].favors }
    }
  }

  for at, each_agent in agents {
    asked = each_agent.core.consents.owner.asked
    expect Set.of(asked).size == asked.size

    // Every favor that was used is counted, and no other is left held.
    expect favors_done[at] <= alumni.members[at].favors
    favors = each_agent.core.favors
    expect favors.spent.size == favors_done[at] and favors.held.is_empty()
  }
}

fn checked_run(alumni: Association, conditions: Conditions) -> Network {
  finished = run_to_end(alumni, conditions)
  endings = finished.endings.map(ending => (ending.request, ending.outcome))
  expect_rules_held(alumni, finished.agents, endings)
  finished
}

test "a lone search finds a shortest willing chain to the first mentor who has one" (
  seed: Int,
  repeat_percent: Percent,
) {
  var rng = random.new(seed)
  most_mentors = each(1, 5)
  for _ in 0..10 {
    alumni =
      small_association(edit rng, requests: 1, has_outages: false, most_mentors: most_mentors)
    finished = checked_run(alumni, Conditions { seed, repeat_percent })
    ending = finished.endings[0]
    request = ending.request
    expect introduced_to(ending.outcome) == best_reachable_mentor(alumni, request)
    if ending.outcome is :introduced(whole) {
      expect shortest_willing_chain(alumni, request, whole.mentor) == whole.people.size - 1
    }

    for miss in finished.search_for(request).misses {
      expect miss.reason is not :mentor_silent | :mentor_held | :went_quiet | :no_favor
    }
  }
}

test "the rules hold when searches compete and agents go offline" (
  seed: Int,
  repeat_percent: Percent,
) {
  var rng = random.new(seed)
  alumni = small_association(edit rng, requests: 10, has_outages: true, most_mentors: each(1, 5))
  _ = checked_run(alumni, Conditions { seed, repeat_percent })
}

fn first_tick_online(alumni: Association, person: MemberId, from: Int) -> Int {
  var tick = from
  while alumni.members[Int(person)].offline.any(away => away.from <= tick < away.until) {
    tick += 1
  }

  tick
}

fn deliveries_before(
  file: Town,
  conditions: Conditions,
  tick: Int,
) -> List<(Int, MemberId, Input)> {
  var running = Network(file.association(), conditions), seen = List<(Int, MemberId, Input)>()
  while running.step() is some(step) and step.delivery.at < tick {
    seen.push((step.delivery.at, step.delivery.to, step.delivery.input))
  }

  seen
}

// The model is the same run without this one withdrawal. Half the time, it comes within a tick or
// two of when the request would have ended.
test "a withdrawal changes nothing before its tick, and then ends a request that hadn't" (
  seed: Int,
  repeat_percent: Percent,
) {
  var rng = random.new(seed)
  conditions = Conditions { seed, repeat_percent }
  var kept = small_file(edit rng, requests: 6, has_outages: true, most_mentors: each(1, 5))
  add_withdrawals(edit rng, edit kept)
  kept.requests[0].withdraw = none
  alumni = kept.association()
  (request, start) = (alumni.requests[0].request, Int(alumni.requests[0].start))
  model = checked_run(alumni, conditions)
  usual = model.endings.first_where(ending => ending.request == request) else panic("no ending")

  earliest = each(start, usual.at - 2)
  tick = max(rng.between(earliest, usual.at + 1), start + 1)
  var file = copy kept
  file.requests[0].withdraw = u32(tick)
  finished = checked_run(file.association(), conditions)
  expect deliveries_before(file, conditions, tick) == deliveries_before(kept, conditions, tick)
  if usual.at < tick {
    expect finished.endings == model.endings and finished.traffic == model.traffic
    return
  }

  at = first_tick_online(alumni, request.graduate, tick)
  expect finished.endings.has(Ending { request, at, outcome: :gave_up })
  misses = finished.search_for(request).misses
  failed = misses.find_where(miss => miss.reason is :withdrawn) else panic("it wasn't withdrawn")
  expect misses[..failed] == model.search_for(request).misses[..failed]
  expect misses[failed..].all(miss => miss.reason is :withdrawn)
}

// The first `links` + 1 members are a chain for the first request, and are always online, willing
// and free. The rest offer detours and shortcuts, but may decline, drop out or be taken by a rival.
fn around_a_reliable_chain(edit rng: random.Rng, links: Int) -> Association {
  rivals = 4
  names = numbered_names(4 * links + 1)
  var file = line_among(names, links)
  for at in 0..=links { file.members[at].favors = rivals + 1 }

  longest_skip = rng.between(2, 4)
  for at in links + 1..names.size {
    near = rng.below(links)
    file.link(at, near)
    file.link(at, min(near + rng.between(2, longest_skip), links))
    if rng.chance(0.2) { file.members[at].declines = [names[0]] }
    period = rng.between(4, 12)
    file.members[at].offline = List.filled_by(rng.below(100), cycle => Outage {
      from: u32(period * cycle + period / 2),
      until: u32(period * (cycle + 1)),
    })
  }

  max_links = rng.between(links, 8)
  file.ask(names[0], names[links], max_links)
  for graduate in rng.sample(names[links + 1..], rivals) {
    file.ask(graduate, names[rng.between(1, links)], max_links)
  }

  file.association()
}

test "a search does as well as a reliable chain, whatever happens to everyone else" (
  seed: Int,
  repeat_percent: Percent,
) {
  var rng = random.new(seed)
  for links in 1..=8 {
    alumni = around_a_reliable_chain(edit rng, links)
    finished = checked_run(alumni, Conditions { seed, repeat_percent })
    own = finished.agents[0].core.searches[alumni.requests[0].request]
    expect own.stage is :ended(:introduced(whole)) and whole.people.size - 1 <= links

    // No round that could reach the chain has overlooked it.
    expect own.round.sweep == 1 and own.round.reach <= links
  }
}

// The first `links` + 1 members know each other in a line. Rivals' searches pass through them, and
// mostly fail. Rivals and helpers drop out, perhaps for very long, around the time of the verdicts.
fn after_rivals(edit rng: random.Rng, links: Int) -> Town {
  rivals = 2 * links
  names = numbered_names(links + 1 + 2 * rivals)
  var file = line_among(names, links)
  for graduate in links + 1..names.size by 2 {
    (helper, mentor) = (rng.between(1, links), graduate + 1)
    file.link(graduate, helper)
    file.link(helper, mentor)
    file.members[helper].favors = rng.between(1, 2)
    if rng.chance(0.85) { file.members[mentor].declines = [names[graduate]] }
    file.ask(names[graduate], names[mentor], 2)

    for at in [graduate, helper] {
      from = u32(rng.between(40, 70))
      until = from + u32([20, 8000, 4_000_000_000][rng.below(3)])
      if rng.chance(0.8) { file.members[at].offline = [Outage { from, until }] }
    }
  }

  file
}

test "a search that has the network to itself can use any favor that no introduction did" (
  seed: Int,
  repeat_percent: Percent,
) {
  var rng = random.new(seed)
  conditions = Conditions { seed, repeat_percent }
  (other_choices, rivals_withdraw) = each((0, false), (4, false), (2, true))
  for links in 1..=8 {
    var file = after_rivals(edit rng, links)
    if rivals_withdraw { add_withdrawals(edit rng, edit file) }
    earlier = checked_run(file.association(), conditions).endings
    returns = file.members.flat_map(member => member.offline.map(outage => Int(outage.until)))
    var mentors: List<Name> = [file.members[links].name]
    for other in rng.sample(file.members[1..], other_choices) { mentors.push_unique(other.name) }
    rng.shuffle(edit mentors)
    file.requests.push(RequestEntry {
      graduate: file.members[0].name,
      mentors,
      max_links: links,
      start: u32((earlier.map(ending => ending.at) + returns).max() else 0),
    })

    last = checked_run(file.association(), conditions).endings[earlier.size]

    // The model only sees the favors that are left.
    for ending in earlier {
      :introduced(whole) = ending.outcome else continue
      for helper in whole.people[1..] { file.members[Int(helper)].favors -= 1 }
    }

    expect introduced_to(last.outcome) == best_reachable_mentor(file.association(), last.request)
  }
}

test "the rules hold for searches whose mentors are still waiting for verdicts" (
  seed: Int,
  repeat_percent: Percent,
) {
  var rng = random.new(seed)
  var file = after_rivals(edit rng, links: 4)
  for at in 1..=4 {
    file.ask(file.members[at - 1].name, file.members[at].name, 1, start: u32(rng.below(100)))
  }

  _ = checked_run(file.association(), Conditions { seed, repeat_percent })
}

// A few graduates want the same two mentors, who have hardly any places. Everyone drops out now and
// then, so that answers are lost, and come again in a later round or turn.
fn around_busy_mentors(edit rng: random.Rng) -> Town {
  names = numbered_names(rng.between(4, 7))
  var members = List<MemberEntry>(), requests = List<RequestEntry>()
  for at, name in names {
    var offline = List<Outage>()
    for _ in 0..rng.below(4) {
      from = u32(rng.below([40, 800][rng.below(2)]))
      offline.push(Outage { from, until: from + u32(rng.between(1, [10, 60, 900][rng.below(3)])) })
    }

    (contacts, declines) = (rng.sample(names, names.size - 1), rng.sample(names, rng.below(2)))
    favors = [0, 1, 1, 1, 2][rng.below(5)]
    members.push(MemberEntry { name, is_mentor: true, favors, contacts, declines, offline })
    if at < 2 { continue }
    mentors = rng.sample(names[..2], rng.between(1, 2))
    (max_links, start) = (rng.between(1, 2), u32(rng.below(20)))
    requests.push(RequestEntry { graduate: name, mentors, max_links, start })
  }

  var file = Town { members, requests }
  add_withdrawals(edit rng, edit file)
  file
}

// Returns the reason that a mentor's answer stands for, which is :mentor_silent for "searching".
fn reason_in(body: Body) -> Reason? {
  match body {
    :answer(:free, _) => :mentor_silent
    :answer(:held, _) => :mentor_held
    :answer(:full, _) => :mentor_full
    :declined => :mentor_declined
    else => none
  }
}

// Only the network knows for certain which of two answers was sent later.
test "a reason is the newest answer that arrived in the mentor's turn" (seed: Int) {
  var rng = random.new(seed)
  for _ in 0..40 {
    alumni = around_busy_mentors(edit rng).association()
    var running = Network(alumni, Conditions { seed, repeat_percent: [10, 100][rng.below(2)] })
    var turns = Map<Request, Int>(), newest = Map<(Request, MemberId), (Int, Reason)>()
    while running.step() is some(step) {
      if step.was_offline { continue }
      delivery = step.delivery
      if delivery.input is :receive(_, sent) and reason_in(sent.body) is some(said) {
        (request, mentor) = (sent.round.request, sent.round.mentor)
        if request.mentors.get(turns[request]) == mentor {
          edit known = newest.get_or_insert((request, mentor), (delivery.order, said))
          if delivery.order > known.0 { known = (delivery.order, said) }
        }
      }

      for request, own in running.agents[Int(delivery.to)].core.searches {
        turns[request] = own.misses.size
      }
    }

    for ending in running.endings {
      for miss in running.search_for(ending.request).misses {
        said = newest.get((ending.request, miss.mentor))?.1 else :mentor_silent
        if miss.reason is :withdrawn {
          expect said is not :mentor_declined
        } else if said is :mentor_silent {
          expect miss.reason is not :mentor_declined | :mentor_full | :mentor_held
        } else {
          expect miss.reason == said
        }
      }
    }
  }
}

// Each agent has a twin that hears all that it does, and has one more contact, who never writes.
test "nobody can tell from their messages who else is in an address book" (seed: Int) {
  var rng = random.new(seed)
  alumni = small_association(edit rng, requests: 10, has_outages: true, most_mentors: each(1, 5))
  var running = Network(alumni, Conditions { seed, repeat_percent: 10 })
  secret = MemberId(alumni.members.size)
  var agents = copy running.agents, twins = List<Agent>()
  for at, member in alumni.members {
    twins.push(Agent(MemberId(at), [secret] + member.contacts, member.favors, member.declines))
  }

  while running.step() is some(step) {
    if step.was_offline { continue }
    (at, input) = (Int(step.delivery.to), step.delivery.input)
    overheard =
      twins[at].handle(input).filter(action => not (action is :send(to, _) and to == secret))
    expect overheard == agents[at].handle(input)
  }
}

// This network keeps no time. Messages arrive in any order or never, ones from long ago turn up
// again, and alarms go off early. It calms down in the end, so that the favors can be settled.
test "the rules hold on a network that breaks every timeout" (seed: Int) {
  var rng = random.new(seed)
  var file = small_file(edit rng, requests: 10, has_outages: false, most_mentors: each(1, 5))
  if each(false, true) { add_withdrawals(edit rng, edit file) }
  alumni = file.association()
  var agents = copy Network(alumni, Conditions { seed, repeat_percent: 0 }).agents
  var messages = List<(MemberId, Input)>(), history = List<(MemberId, Input)>()
  var alarms = alumni.requests.map(entry => (entry.request.graduate, Input.start(entry.request)))
  for entry in alumni.requests {
    if entry.withdraw is not none {
      alarms.push((entry.request.graduate, :withdraw(entry.request)))
    }
  }

  var endings = List<(Request, Outcome)>(), wild_steps = 3000
  haste = [0.005, 0.02, 0.1][rng.below(3)]

  while not (messages.is_empty() and alarms.is_empty()) {
    wild_steps -= 1
    is_wild = wild_steps > 0
    if is_wild and rng.chance(0.2) and rng.choice(history) is some(stale) { messages.push(stale) }

    is_alarm = messages.is_empty() or (is_wild and not alarms.is_empty() and rng.chance(haste))
    edit pool = if is_alarm { alarms } else { messages }
    (member, input) = pool.swap_remove(rng.below(pool.size))
    if is_wild and not is_alarm and rng.chance(0.05) { continue }

    for action in agents[Int(member)].handle(input) {
      match action {
        :send(to, sent) => {
          messages.push((to, :receive(member, sent)))
          history.push((to, :receive(member, sent)))
        }
        :set_alarm(_, alarm) => alarms.push((member, :wake(alarm)))
        :announce(request, outcome) => endings.push((request, outcome))
      }
    }
  }

  expect_rules_held(alumni, agents, endings)
}
