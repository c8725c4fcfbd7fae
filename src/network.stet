// A simulated network, which runs every member's agent. It delays and reorders messages, repeats
// some of them, and loses those that reach an agent while it's offline.
part network_terms

import random
import ./agent { Action, Agent, Input }
import ./association { Association, Member, Outage, Scheduled }
import ./chain { Chain, MemberId, Request }
import ./message { Message, Round, max_delay }
import ./search { Miss, Outcome, Search }

// A repeat may come long after the original, when its round is over.
const max_repeat_delay = 100

pub type Percent = Int where 0 <= it <= 100

pub data Conditions { seed: Int, repeat_percent: Percent }

// The input is boxed since moving deliveries within the agenda takes much of a large run's time.
// For the same reason, `is_withdrawal` repeats what's in it, so that `is_earlier` needn't look
// inside the box.
pub data Delivery {
  at: Int,
  order: Int,
  to: MemberId,
  input: Box<Input>,
  is_repeat: Bool,
  is_withdrawal: Bool,
}

// A withdrawal comes first in its tick, even if an outage has put it off until then.
fn is_earlier(a: Delivery, b: Delivery) -> Bool {
  (a.at, not a.is_withdrawal, a.order) < (b.at, not b.is_withdrawal, b.order)
}

pub data Step { delivery: Delivery, was_offline: Bool }

pub data Ending { request: Request, at: Int, outcome: Outcome }

pub data Traffic { sent: Int = 0, repeated: Int = 0, lost: Int = 0 }

// What is yet to happen, in order of time.
type Agenda { pending: Heap<Delivery> = Heap(), added: Int = 0 }
  claim is_heap(@pending.items(), is_earlier)
  claim every delivery in @pending.items() {
    delivery.is_withdrawal == (delivery.input is :withdraw(_))
  }

fn Agenda.add(edit self, at: Int, to: MemberId, input: Input, is_repeat: Bool = false) {
  claim every kept in (old self).pending.items() { @pending.items().has(kept) }
  claim any added in @pending.items() { added.is_for(at, to, input) }
  claim every listed in @pending.items() {
    (old self).pending.items().has(listed) or listed.is_for(at, to, input)
  }

  is_withdrawal = input is :withdraw(_)
  delivery = Delivery { at, order: @added, to, input: Box.of(input), is_repeat, is_withdrawal }
  @pending.push(delivery, is_earlier)
  @added += 1
}

fn Agenda.of(requests: [Scheduled]) -> Agenda {
  claim every delivery in result.pending.items() {
    any scheduled in requests { delivery.comes_from(scheduled) }
  }

  claim every scheduled in requests { result.has_withdrawal_for(scheduled) }

  var agenda = Agenda {}
  for at, scheduled in requests {
    invariant every delivery in agenda.pending.items() {
      any source in requests { delivery.comes_from(source) }
    }

    invariant every done in requests[..at] { agenda.has_withdrawal_for(done) }

    request = scheduled.request
    agenda.add(scheduled.start, request.graduate, :start(request))
    if scheduled.withdraw is some(tick) { agenda.add(tick, request.graduate, :withdraw(request)) }
  }

  agenda
}

pub type Network {
  alumni: ProofOnly<Association>,  // What the claims below judge the agents by.
  pub readonly agents: List<Agent>,
  pub readonly endings: List<Ending>,
  pub readonly traffic: Traffic,
  agenda: Agenda,
  outages: List<List<Outage>>,
  repeat_percent: Percent,
  rng: random.Rng,
}
  claim every method { identical(@alumni, old @alumni) }
  claim @agents.size == @alumni.members.size
  claim every index, member in @agents { Int(member.core.id) == index }
  claim every index, member in @agents { acts_for(member, @alumni.members[index]) }
  // No message names anyone but its request's graduate and mentors, and people who have agreed to
  // help with the mentor whose turn it is.
  claim every delivery in @agenda.pending.items() { all_agreed(@agents, delivery.input.chain()) }
  // An introduction is made only after everyone in its chain agrees.
  claim every ending in @endings {
    if ending.outcome is :introduced(whole) {
      whole.request == ending.request
        and ending.request.mentors.has(whole.mentor)
        and whole.people.last() == whole.mentor
        and all_agreed(@agents, whole)
    }
  }
  // Neighbors in a chain know each other.
  claim every delivery in @agenda.pending.items() {
    if delivery.input is :receive(from, sent) {
      keeps_to_contacts(@alumni.members, from, delivery.to, sent)
    }
  }
  claim every ending in @endings {
    if ending.outcome is :introduced(whole) { is_linked(@alumni.members, whole) }
  }
  // Every message and ending is about one of the association's requests, with its own length.
  claim every delivery in @agenda.pending.items() {
    is_requested(@alumni, delivery.input.request())
  }
  claim every ending in @endings { is_requested(@alumni, ending.request) }
  claim every member in @agents {
    every request, _ in member.core.favors.held { is_requested(@alumni, request) }
  }
  // A search ends at most once, and its graduate's agent remembers how.
  claim @endings.all_distinct(ending => ending.request)
  claim every ending in @endings { has_ended(@agents, ending.request, ending.outcome) }
  // Every introduction has a favor from each helper, which is never freed.
  claim every delivery in @agenda.pending.items() {
    if delivery.input is :receive(_, sent) { respects_favors(@agents, delivery.to, sent) }
  }
  claim every ending in @endings { is_paid_for(@agents, ending.request, ending.outcome) }
  // Nobody is wrongly told that a mentor is full, or that a favor was used.
  claim every delivery in @agenda.pending.items() {
    if delivery.input is :receive(_, sent) { is_true(@agents, delivery.to, sent) }
  }
  claim beliefs_are_true(@agents)
  // Nobody helps to introduce someone whom their entry declines.
  claim every ending in @endings {
    every index, member in @alumni.members {
      if ending.outcome is :introduced(whole) and ending.has_helper(MemberId(index)) {
        would_agree(member, ending.request, whole.mentor)
      }
    }
  }
  claim @outages.size == @agents.size
  // A request is only withdrawn if its entry says so, and never early.
  claim every delivery in @agenda.pending.items() {
    if delivery.input is :withdraw(request) { is_withdrawn_by(@alumni, request, delivery.at) }
  }
  // From the tick that a request is withdrawn, it makes no new introduction.
  claim every scheduled in @alumni.requests {
    if scheduled.withdraw is some(tick) and not is_over(@agents, scheduled.request) {
      @agenda.withdraws_in_time(scheduled.request, tick, @outages)
    }
  }
  claim every ending in @endings {
    if ending.outcome is :introduced(_) { not is_withdrawn_by(@alumni, ending.request, ending.at) }
  }

// Nobody takes part in more introductions for others than their entry offers.
pub proof fn favors_stay_within_offer(running: Network, index: Int) {
  require 0 <= index < running.alumni.members.size
  claim running.endings.count(ending => ending.has_helper(MemberId(index)))
    <= running.alumni.members[index].favors

  helped = running.endings.filter(ending => ending.has_helper(MemberId(index)))
  given = running.agents[index].core.favors

  // Each of those is for a different request, and each such request has one of their favors.
  prove helped.all_distinct(ending => ending.request)
  prove every ending in helped {
    given.held.has(ending.request) or given.spent.has(ending.request)
  }

  pigeonhole(helped, ending => ending.request, given.held.keys() + given.spent.keys())
}

// A mentor is only said to have no place free if every favor that their entry offers went to an
// introduction.
pub proof fn full_means_every_favor_was_used(running: Network, told: Request, mentor: MemberId) {
  require running.lists_every_ending()
  require has_missed(running.agents, told, Miss { mentor, reason: :mentor_full })
  claim running.alumni.members.get(Int(mentor)) is some(entry)
    and running.endings.count(ending => ending.has_helper(mentor)) == entry.favors

  // The mentor has spent every favor, and each is for a different one of those introductions.
  index = Int(mentor)
  prove is_full(running.agents, mentor)
  helped = running.endings.filter(ending => ending.has_helper(mentor))
  spent = running.agents[index].core.favors.spent
  prove every request in spent {
    any ending in running.endings { ending.request == request and ending.has_helper(mentor) }
  }

  prove every request in spent {
    any ending in helped { ending.request == request }
  }

  pigeonhole(spent.keys(), request => request, helped.map(ending => ending.request))
  favors_stay_within_offer(running, index)
}

// An ending's reasons are for the first mentors on its list, in order. An introduction is to the
// next one, and a search that gave up has none left.
pub proof fn turns_follow_the_list(running: Network, ending: Ending) {
  require running.endings.has(ending)
  claim every at, miss in running.search_for(ending.request).misses {
    ending.request.mentors.get(at) == miss.mentor
  }

  claim ending.request.mentors.get(running.search_for(ending.request).misses.size)
    == if ending.outcome is :introduced(whole) { whole.people.last() } else { none }
}

pub fn Network.new(alumni: Association, conditions: Conditions) -> Network {
  claim identical(result.alumni, alumni) and result.lists_every_ending()

  var agents = List<Agent>()
  for index, member in alumni.members {
    agents.push(Agent(MemberId(index), member.contacts, member.favors, member.declines))
  }

  Network {
    alumni: proof_only(alumni),
    agents,
    endings: [],
    traffic: Traffic {},
    agenda: Agenda.of(alumni.requests),
    outages: alumni.members.map(member => member.offline),
    repeat_percent: conditions.repeat_percent,
    rng: random.new(conditions.seed),
  }
}

// Returns the search for a request that has started.
pub fn Network.search_for(self, request: Request) -> read Search {
  @agents[Int(request.graduate)].core.searches[request]
}

// Makes the next delivery. Returns none once every search has ended and every favor is settled.
pub fn Network.step(edit self) -> Step? {
  // Nobody's questions or answers are forgotten, so a Person's list covers the whole run.
  claim @agents.size == old @agents.size
  claim every index, earlier in old @agents {
    @agents[index].core.consents.remembers(earlier.core.consents)
  }

  // An ending is never taken back.
  claim (old @endings).is_prefix_of(@endings)
  claim if (old self).lists_every_ending() { @lists_every_ending() }

  // Withdrawing one request never ends another: a step only changes its own request's search.
  claim if result is some(made) {
    every index, earlier in old @agents {
      @agents[index].core.leaves_other_searches(earlier.core, made.delivery.input.request())
    }
  }

  delivery = try @agenda.pending.pop(is_earlier)
  (now, member) = (delivery.at, delivery.to)
  prove every kept in (old self).agenda.pending.items() {
    identical(kept, delivery) or @agenda.pending.items().has(kept)
  }

  prove every kept in (old self).agenda.pending.items() { not is_earlier(kept, delivery) }

  if @outages[Int(member)].first_where(away => away.from <= now < away.until) is some(outage) {
    // An agent keeps its memory while it's offline, and catches up on its own work afterward.
    match delivery.input {
      :receive(_, _) => @traffic.lost += 1
      // A probe that went on so late could start a call for consent that outlives its search.
      :wake(:resume_probe(_)) => {}
      :start(_) | :withdraw(_) | :wake(_) => @agenda.add(outage.until, member, delivery.input)
    }

    proof outage_keeps_withdrawals(old @agenda, @agenda, delivery, @outages, outage)
    return Step { delivery, was_offline: true }
  }

  proof withdrawals_come_first(old @agenda, delivery, @outages)
  actions = @agents[Int(member)].handle(delivery.input)
  proof step_undoes_nothing(old @agents, @agents, member, delivery.input)
  proof step_keeps_the_truth(old @agents, @agents, member, delivery.input)
  proof step_keeps_to_contacts(@alumni.members, @agents[Int(member)], delivery.input, actions)
  for at, action in actions {
    invariant if at == 0 { @endings == old @endings }
    invariant if at > 0 and actions is [:announce(request, _)] { has_ending(@endings, request) }

    @carry_out(now, member, action)
  }

  Step { delivery, was_offline: false }
}

fn Network.carry_out(edit self, now: Int, actor: MemberId, action: Action) {
  proved require all_agreed(@agents, action.chain()) and action.is_faithful()
  proved require is_requested(@alumni, action.request())
  proved require is_linked(@alumni.members, action.chain())
  proved require if action is :send(to, sent) {
    keeps_to_contacts(@alumni.members, actor, to, sent)
  }

  proved require if action is :announce(request, outcome) {
    has_ended(@agents, request, outcome) and every ending in @endings { ending.request != request }
  }

  proved require if action is :send(to, sent) {
    respects_favors(@agents, to, sent) and is_true(@agents, to, sent)
  }

  proved require if action is :announce(request, outcome) { is_paid_for(@agents, request, outcome) }
  proved require if action is :announce(request, :introduced(_)) {
    not is_withdrawn_by(@alumni, request, now)
  }

  claim identical(@agents, old @agents) and (old @endings).is_prefix_of(@endings)
  claim if action is :announce(request, _) { has_ending(@endings, request) }

  match action {
    :send(to, sent) => {
      @traffic.sent += 1
      arrival = now + @rng.between(1, max_delay)
      @agenda.add(arrival, to, :receive(actor, sent))
      if @rng.below(100) < @repeat_percent {
        @traffic.repeated += 1
        again = arrival + @rng.between(0, max_repeat_delay)
        @agenda.add(again, to, :receive(actor, sent), is_repeat: true)
      }
    }
    :set_alarm(after, alarm) => @agenda.add(now + after, actor, :wake(alarm))
    :announce(request, outcome) => @endings.push(Ending { request, at: now, outcome })
  }
}
