// The terms that the network's claims use, and lemmas about them.
part of network

// Whether this is an introduction that the person takes part in, as an introducer or the mentor.
spec fn Ending.has_helper(self, person: MemberId) -> Bool {
  @outcome is :introduced(whole) and whole.people.has(person) and person != @request.graduate
}

// Everyone in the chain, apart from the graduate who made the request, was asked and said yes to
// its mentor.
spec fn all_agreed(agents: [Agent], carried: Chain?) -> Bool {
  some(whole) = carried else return true
  every person in whole.people {
    person == whole.request.graduate
      or (0 <= Int(person) < agents.size
        and agents[Int(person)].core.consents.has_agreed(whole.request, whole.mentor))
  }
}

spec fn would_agree(member: Member, request: Request, mentor: MemberId) -> Bool {
  not member.declines.has(request.graduate) and not member.declines.has(mentor)
}

// The agent has this member's contacts, limit on favors and objections.
spec fn acts_for(deputy: Agent, member: Member) -> Bool {
  deputy.core.favors.limit == member.favors
    and (every other: MemberId { deputy.lists(other) == member.contacts.has(other) })
    and every request: Request {
      every mentor: MemberId {
        deputy.core.consents.owner.is_willing(request, mentor)
          == would_agree(member, request, mentor)
      }
    }
}

spec fn lists(members: [Member], person: MemberId, other: MemberId) -> Bool {
  members.get(Int(person)) is some(member) and member.contacts.has(other)
}

// Each two neighbors in the chain are in each other's contacts.
spec fn is_linked(members: [Member], carried: Chain?) -> Bool {
  some(whole) = carried else return true
  every at in 1..whole.people.size {
    lists(members, whole.people[at - 1], whole.people[at])
      and lists(members, whole.people[at], whole.people[at - 1])
  }
}

// A call for consent is about to add a link, and its reader can only check their own half of that.
spec fn keeps_to_contacts(members: [Member], from: MemberId, to: MemberId, sent: Message) -> Bool {
  is_linked(members, sent.body.chain()) and (sent.body is not :ask(_) or lists(members, from, to))
}

// An agent only takes a call for consent from a contact, and only passes it on to one.
proof fn step_keeps_to_contacts(members: [Member], actor: Agent, input: Input, actions: [Action]) {
  require members.get(Int(actor.core.id)) is some(member) and acts_for(actor, member)
  require if input is :receive(from, sent) {
    keeps_to_contacts(members, from, actor.core.id, sent)
      and (sent.body is not :ask(_) or actor.lists(from) or actions.is_empty())
  }

  require every action in actions { actor.core.can_vouch_for(action, input) }
  require every action in actions {
    if action is :send(to, sent) and sent.body is :ask(_) { actor.lists(to) }
  }

  claim every action in actions { is_linked(members, action.chain()) }
  claim every action in actions {
    if action is :send(to, sent) { keeps_to_contacts(members, actor.core.id, to, sent) }
  }
}

spec fn is_requested(alumni: Association, request: Request) -> Bool {
  any scheduled in alumni.requests { scheduled.request == request }
}

spec fn has_ended(agents: [Agent], request: Request, outcome: Outcome) -> Bool {
  agents.get(Int(request.graduate)) is some(leader) and leader.core.outcome(request) == outcome
}

spec fn is_over(agents: [Agent], request: Request) -> Bool {
  agents.get(Int(request.graduate)) is some(leader) and leader.core.outcome(request) is not none
}

spec fn has_missed(agents: [Agent], request: Request, miss: Miss) -> Bool {
  leader = agents.get(Int(request.graduate)) else return false
  leader.core.searches.get(request) is some(own) and own.misses.has(miss)
}

spec fn is_released(agents: [Agent], round: Round, person: MemberId) -> Bool {
  agents.get(Int(round.request.graduate)) is some(leader)
    and leader.core.has_released(round.request, round.number, person)
}

spec fn has_favor_for(agents: [Agent], round: Round, person: MemberId) -> Bool {
  agents.get(Int(person)) is some(helper) and helper.core.favors.covers(round.request, round.number)
}

// A verdict only frees a favor that can't be used any more. Until then, each helper in a chain
// holds one, however late or often the chain arrives.
spec fn respects_favors(agents: [Agent], to: MemberId, sent: Message) -> Bool {
  if sent.body is :verdict(:unused | :leftover) { return is_released(agents, sent.round, to) }
  carried = sent.body.chain() else return true
  every person in carried.people {
    person == carried.request.graduate
      or has_favor_for(agents, sent.round, person)
      or is_released(agents, sent.round, person)
  }
}

// Each helper in an introduction has given a favor for the round that made it.
spec fn is_paid_for(agents: [Agent], request: Request, outcome: Outcome) -> Bool {
  :introduced(whole) = outcome else return true
  leader = agents.get(Int(request.graduate)) else return false
  own = leader.core.searches.get(request) else return false
  every person in whole.people {
    person == request.graduate or has_favor_for(agents, own.round, person)
  }
}

// What the rest of the network relies on is still true after one agent has handled an input.
proof fn step_undoes_nothing(before: [Agent], after: [Agent], actor: MemberId, input: Input) {
  require after.size == before.size and 0 <= Int(actor) < before.size
  require every index, earlier in before { index == Int(actor) or identical(after[index], earlier) }
  require after[Int(actor)].follows(before[Int(actor)])
  require after[Int(actor)].core.keeps_favors(before[Int(actor)].core, input)
  require if input is :receive(_, sent) { respects_favors(before, actor, sent) }
  claim every carried: Chain? {
    if all_agreed(before, carried) { all_agreed(after, carried) }
  }

  claim every to: MemberId {
    every sent: Message {
      if respects_favors(before, to, sent) { respects_favors(after, to, sent) }
    }
  }

  claim every request: Request {
    every outcome: Outcome {
      if has_ended(before, request, outcome) and is_paid_for(before, request, outcome) {
        has_ended(after, request, outcome) and is_paid_for(after, request, outcome)
      }
    }
  }

  // A release is final.
  prove every round: Round {
    every person: MemberId {
      if is_released(before, round, person) { is_released(after, round, person) }
    }
  }

  // Only a released favor is freed.
  prove every round: Round {
    every person: MemberId {
      if has_favor_for(before, round, person) {
        has_favor_for(after, round, person) or is_released(before, round, person)
      }
    }
  }
}

spec fn is_full(agents: [Agent], person: MemberId) -> Bool {
  agents.get(Int(person)) is some(deputy) and deputy.core.is_full()
}

spec fn was_used(agents: [Agent], request: Request, person: MemberId) -> Bool {
  agents.get(Int(request.graduate)) is some(leader) and leader.core.has_used(request, person)
}

// A message only says that a mentor is full, or that a favor was used, if that's so.
spec fn is_true(agents: [Agent], to: MemberId, sent: Message) -> Bool {
  request = sent.round.request
  match sent.body {
    :invite => to == sent.round.mentor
    :answer(:full, _) => is_full(agents, sent.round.mentor)
    :verdict(:used) => was_used(agents, request, to)
    else => true
  }
}

// The same goes for what each agent believes.
spec fn beliefs_are_true(agents: [Agent]) -> Bool {
  every index, deputy in agents {
    (every request in deputy.core.favors.spent { was_used(agents, request, MemberId(index)) })
      and every request: Request {
        every mentor: MemberId {
          if deputy.core.believes_full(request, mentor) { is_full(agents, mentor) }
        }
      }
  }
}

spec fn has_ending(endings: [Ending], request: Request) -> Bool {
  any ending in endings { ending.request == request }
}

// Every search that has ended is on the list of endings. This isn't a claim on the type, since it
// doesn't hold partway through a step. A new network meets it, and each step keeps it.
pub spec fn Network.lists_every_ending(self) -> Bool {
  every request: Request {
    if is_over(@agents, request) { has_ending(@endings, request) }
  }
}

proof fn step_keeps_the_truth(before: [Agent], after: [Agent], actor: MemberId, input: Input) {
  require after.size == before.size and 0 <= Int(actor) < before.size
  require every index, earlier in before { index == Int(actor) or identical(after[index], earlier) }
  require after[Int(actor)].follows(before[Int(actor)])
  require after[Int(actor)].core.believes_only_what_it_hears(before[Int(actor)].core, input)
  require beliefs_are_true(before)
  require if input is :receive(_, sent) { is_true(before, actor, sent) }
  claim beliefs_are_true(after)
  claim every to: MemberId {
    every sent: Message {
      if is_true(before, to, sent) { is_true(after, to, sent) }
    }
  }

  prove every request: Request {
    every person: MemberId {
      if was_used(before, request, person) { was_used(after, request, person) }
    }
  }
}

// ---- Withdrawals ----

spec fn is_withdrawn_by(alumni: Association, request: Request, now: Int) -> Bool {
  any scheduled in alumni.requests {
    scheduled.request == request and scheduled.withdraw is some(tick) and tick <= now
  }
}

spec fn is_offline(outages: [List<Outage>], person: MemberId, now: Int) -> Bool {
  outages.get(Int(person)) is some(own) and any away in own { away.from <= now < away.until }
}

// This withdraws the request no later than the first tick, from `due` on, that its graduate's agent
// is online.
spec fn Delivery.withdraws_in_time(
  self,
  request: Request,
  due: Int,
  outages: [List<Outage>],
) -> Bool {
  @input is :withdraw(withdrawn)
    and withdrawn == request
    and @to == request.graduate
    and every tick in due..@at { is_offline(outages, @to, tick) }
}

spec fn Agenda.withdraws_in_time(
  self,
  request: Request,
  due: Int,
  outages: [List<Outage>],
) -> Bool {
  any delivery in @pending.items() { delivery.withdraws_in_time(request, due, outages) }
}

spec fn Delivery.is_for(self, at: Int, to: MemberId, input: Input) -> Bool {
  @at == at and @to == to and @input == input
}

spec fn Delivery.is_withdrawal_for(self, scheduled: Scheduled) -> Bool {
  request = scheduled.request
  scheduled.withdraw is some(tick) and @is_for(tick, request.graduate, :withdraw(request))
}

spec fn Delivery.comes_from(self, scheduled: Scheduled) -> Bool {
  (@input is :start(request) and request == scheduled.request) or @is_withdrawal_for(scheduled)
}

spec fn Agenda.has_withdrawal_for(self, scheduled: Scheduled) -> Bool {
  scheduled.withdraw is none
    or any delivery in @pending.items() { delivery.is_withdrawal_for(scheduled) }
}

// A withdrawal that's put off until the end of an outage is still in time.
proof fn outage_keeps_withdrawals(
  before: Agenda,
  after: Agenda,
  missed: Delivery,
  outages: [List<Outage>],
  away: Outage,
) {
  require outages.get(Int(missed.to)) is some(own) and own.has(away) and away.from <= missed.at
  require every kept in before.pending.items() {
    identical(kept, missed) or after.pending.items().has(kept)
  }

  require if missed.input is :withdraw(_) {
    any later in after.pending.items() { later.is_for(away.until, missed.to, missed.input) }
  }

  claim every request: Request {
    every due: Int {
      if before.withdraws_in_time(request, due, outages) {
        after.withdraws_in_time(request, due, outages)
      }
    }
  }
}

// Once a withdrawal is due, its agent handles nothing but withdrawals until it has made it.
proof fn withdrawals_come_first(agenda: Agenda, next: Delivery, outages: [List<Outage>]) {
  require agenda.pending.items().has(next) and not is_offline(outages, next.to, next.at)
  require every other in agenda.pending.items() { not is_earlier(other, next) }
  claim every request: Request {
    every due: Int {
      if agenda.withdraws_in_time(request, due, outages) and next.to == request.graduate {
        next.at < due or next.input is :withdraw(_)
      }
    }
  }
}
