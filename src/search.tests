import ./samples { ann, bob, chain_through, graduate, mentor, request_within }

const free: Event = :answered(:free, 0)
const held: Event = :answered(:held, 0)
const full: Event = :answered(:full, 0)

// Plays an event in the current round. An answer is numbered as the mentor's newest, so the numbers
// above don't matter.
fn Search.on(edit self, event: Event) -> Next {
  if event is :answered(place, _) {
    return @advance(@round, :answered(place, (@turn.newest_answer?.number else 0) + 1))
  }

  @advance(@round, event)
}

// Returns a search for up to two links, whose second round has met and is asking for consent.
fn asking_search(mentors: [MemberId] = [mentor]) -> Search {
  var search = Search(Request(graduate, mentors, 2))
  expect search.on(free) == :spread and search.on(:time_up) == :invite
  expect search.on(free) == :spread and search.on(:met) == :ask
  search
}

// Plays the same events in every round. Returns each round's reach, and each mentor's reason.
fn run_out(take search: Search, events: [Event]) -> (List<Int>, List<Reason>) {
  var reaches = List<Int>()
  loop {
    reaches.push(search.round.reach)
    for event in events { _ = search.on(event) }
    match search.on(:time_up) {
      :announce(:gave_up) => return (reaches, search.misses.map(miss => miss.reason))
      :rest => expect search.on(:time_up) == :invite
      :linger => if search.on(:time_up) == :announce(:gave_up) {
        return (reaches, search.misses.map(miss => miss.reason))
      }
      else => expect search.stage == :inviting
    }
  }
}

fn through_ann() -> Chain { chain_through(request_within(2), [ann, mentor]) }

test "a search that never meets sweeps three times" {
  expect run_out(Search(request_within(3)), [free]) == ([1, 2, 3, 1, 2, 3, 1, 2, 3], [:never_met])
}

test "the longest request is swept in under a hundred rounds" {
  (reaches, _) = run_out(Search(request_within(1_000_000_000)), [free])
  expect reaches[..9] == [1, 2, 3, 4, 5, 6, 7, 8, 10]
  expect reaches.size < 100 * max_sweeps and reaches.last() == 1_000_000_000
}

test "there's no point in reaching further for a mentor who is silent or full" {
  search = Search(request_within(3))
  expect run_out(search, []) == ([1, 1, 1], [:mentor_silent])
  expect run_out(search, [full]) == ([1, 1, 1], [:mentor_full])
}

test "a place is said to be held only if that was the mentor's last answer" {
  var search = Search(request_within(1))
  expect search.on(held) == :wait and search.on(:time_up) == :rest
  expect search.on(:time_up) == :invite

  expect run_out(search, [held]) == ([1, 1, 1], [:mentor_held])
  expect run_out(search, []).1 == [:mentor_held]
  expect run_out(search, [free, :met, held]).1 == [:mentor_held]
  expect run_out(search, [free]).1 == [:never_met]
  expect run_out(search, each([held, full], [full, held])).1 == [:mentor_full]

  expect search.on(free) == :spread
  expect run_out(search, []).1 == [:mentor_silent]
}

test "an answer counts by its number, whichever round it's from and whenever it arrives" {
  var search = Search(request_within(1))
  first = search.round
  expect search.on(:time_up) == :rest
  (older, newer, reason) = each(
    (Place.held, Place.free, Reason.mentor_silent),
    (Place.free, Place.held, Reason.mentor_held),
    (Place.held, Place.full, Reason.mentor_full),
  )
  var answers: List<Event> = [:answered(older, 1), :answered(newer, 2)]
  if each(false, true) { answers.reverse() }
  for answer in answers { expect search.advance(first, answer) == :wait }

  expect search.on(:time_up) == :invite
  expect run_out(search, []) == ([1, 1], [reason])
}

test "a round that was turned away is run again if the place has come free since" {
  var search = Search(request_within(1))
  first = search.round
  if each(false, true) {
    expect search.advance(first, :answered(:held, 1)) == :wait
    expect search.advance(first, :answered(:free, 2)) == :invite
  } else {
    expect search.advance(Round { ..first, number: 0 }, :answered(:free, 2)) == :wait
    expect search.advance(first, :answered(:held, 1)) == :invite
  }

  expect search.round == Round { ..first, number: 2 }
}

test "the last sweep asks again about a held place, and then lingers after each such answer" {
  var search = Search(Request(graduate, [mentor, bob], 1))
  for _ in [mentor, bob] {
    for _ in 1..max_sweeps {
      expect search.on(held) == :wait and search.on(:time_up) == :rest
      expect search.on(:time_up) == :invite
    }

    expect search.on(held) == :wait and search.on(:time_up) == :invite
    for _ in 0..2 {
      expect search.on(held) == :wait and search.on(:time_up) == :linger
    }

    expect search.on(free) == :invite and search.round.sweep == max_sweeps
    expect search.on(held) == :wait and search.on(:time_up) == :linger
    _ = search.on(:time_up)
  }

  expect search.misses.map(miss => miss.reason) == [:mentor_held, :mentor_held]
}

test "a chain that comes back is used, though the place was held while it was on its way" {
  var search = asking_search()
  expect search.on(held) == :wait
  expect search.on(:agreed(through_ann())) == :announce(:introduced(through_ann()))
}

test "a chain that goes quiet or has no favor to spare is the reason if no other is found" {
  (event, reason) =
    each((Event.time_up, Reason.went_quiet), (Event.turned_back(:no_favor), Reason.no_favor))
  var search = asking_search()
  expect search.on(event) == :invite
  expect run_out(search, [free]) == ([2, 1, 2, 1, 2], [reason])
}

test "a refusal starts a new round at the same reach, and counts once" {
  var search = asking_search()
  refused_round = search.round
  expect search.on(:turned_back(:declined)) == :invite
  expect search.advance(refused_round, :turned_back(:declined)) == :wait

  expect search.round.reach == 2 and search.refusals == 1
  expect run_out(search, [free]).1 == [:refused]
}

test "a mentor's refusal ends the search at once" {
  var search = asking_search()
  expect search.on(:declined) == :announce(:gave_up)
  expect search.misses == [Miss { mentor, reason: :mentor_declined }]
}

test "a mentor's refusal from an earlier round ends the search, even during a rest" {
  var search = Search(request_within(1))
  first = search.round
  expect search.on(:time_up) == :rest
  if each(false, true) { expect search.on(:time_up) == :invite }
  expect search.advance(first, :declined) == :announce(:gave_up)
  expect search.misses == [Miss { mentor, reason: :mentor_declined }]
}

test "a complete chain is announced once, and uses only its own people's favors" {
  var search = asking_search()
  expect search.on(:agreed(chain_through(request_within(2), [ann]))) == :wait
  expect search.verdict(search.round, ann) is none

  expect search.on(:agreed(through_ann())) == :announce(:introduced(through_ann()))
  expect search.on(each(:agreed(through_ann()), :time_up)) == :wait
  expect search.verdict(search.round, ann) == :used
  expect search.verdict(search.round, bob) == :leftover
}

test "a chain that arrives after its favors were freed isn't used" {
  var search = asking_search()
  late_round = search.round
  expect search.on(:time_up) == :invite

  expect search.verdict(late_round, ann) == :unused
  expect search.advance(late_round, :agreed(through_ann())) == :wait
}

test "each mentor gets three sweeps" {
  expect run_out(Search(Request(graduate, [mentor, bob], 2)), [free])
    == ([1, 2, 1, 2, 1, 2, 1, 2, 1, 2, 1, 2], [:never_met, :never_met])
}

test "a reason is about one turn, but refusals are counted through all of them" {
  var search = asking_search([mentor, bob])
  expect search.on(:turned_back(:declined)) == :invite
  while search.round.mentor == mentor {
    if search.stage is :inviting { _ = search.on(held) }
    _ = search.on(:time_up)
  }

  expect search.refusals == 1
  expect run_out(search, []).1 == [:mentor_held, :mentor_silent]
  expect run_out(search, [free]).1 == [:mentor_held, :never_met]
}

test "a mentor's first answer counts, though the last mentor's had higher numbers" {
  var search = asking_search([mentor, bob])
  expect search.on(:declined) == :invite
  expect search.advance(search.round, :answered(:held, 1)) == :wait
  expect run_out(search, []).1 == [:mentor_declined, :mentor_held]
}

test "nothing that arrives from a turn that's over has any effect" {
  var search = asking_search([mentor, bob])
  late_round = search.round
  expect search.on(:declined) == :invite
  expect search.verdict(late_round, ann) == :unused
  expect search.on(free) == :spread and search.on(:time_up) == :invite
  expect search.on(free) == :spread and search.on(:met) == :ask

  before = search
  whole = chain_through(late_round.request, [ann, mentor])
  event: Event = each(:agreed(whole), :declined, :turned_back(:declined), :time_up)
  expect search.advance(late_round, event) == :wait and search == before
}

test "withdrawing keeps the reasons and refusals so far, and gives every other mentor its own" {
  var search = asking_search([mentor, bob, ann])
  expect search.on(:turned_back(:declined)) == :invite
  expect search.on(:declined) == :invite
  _ = search.on(each(free, full, :time_up))

  search.withdraw()
  expect search.refusals == 1
    and search.misses == [
      Miss { mentor, reason: :mentor_declined },
      Miss { mentor: bob, reason: :withdrawn },
      Miss { mentor: ann, reason: :withdrawn },
    ]
}

test "a chain that comes back to a withdrawn search isn't used, and its favors are freed" {
  var search = asking_search()
  search.withdraw()
  expect search.on(:agreed(through_ann())) == :wait
  expect search.verdict(search.round, each(ann, mentor)) == :leftover
}
