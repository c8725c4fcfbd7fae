// Whole searches whose people are tied up by other requests' leftover holds. Most of these need
// chains of hundreds of links, whose calls for consent take long enough to outlive their requests.
import random
import ./association { Name }
import ./chain { Links }
import ./message { Round, max_delay }
import ./network { Conditions, Network }
import ./samples
import ./towns { Town, far_future, run_to_end, town }

// About how long a message takes.
const ticks_per_link = 2

// The letters from here on are a block of 20,000, so a town can have crowds of one-letter names.
const first_letter = 0x4e00

// Returns a route of many people, whose letters begin this far into that block.
fn crowd(size: Size, offset: Int) -> Text {
  List
    .filled_by(size, at => "{Char.of(u32(first_letter + offset + at)) else panic("not a letter")}")
    .join("")
}

fn round_ticks(reach: Links) -> Int {
  Round {
    request: samples.request_within(reach),
    mentor: samples.mentor,
    number: 1,
    sweep: 1,
    reach,
  }.duration()
}

// ---- Probes that were put off ----

// Adds a search along a route of three people, which leaves the middle one's favor held. Its
// graduate goes offline until `until`, after the mentor has declined in the second round, and
// before the middle one asks for a verdict.
fn leave_held(edit file: Town, route: Str, start: u32, until: u32) {
  (graduate, mentor) = (route[..1], route[2..])
  file.member(mentor).declines = [Name(graduate)]
  file.go_offline(
    graduate,
    from: start + u32(round_ticks(1) + round_ticks(2) - max_delay),
    until: until,
  )
  file.ask(graduate, mentor, 2, start)
}

// G's first probe reaches `a` within three messages of the start, and its wait ends after that.
test "a probe that was put off is dropped if its agent is offline when the wait ends" {
  var file = town("GaM paq")
  leave_held(edit file, "paq", start: 0, until: 5000)
  file.ask("G", "M", 1, start: 1000)
  file.go_offline("a", from: 1000 + 3 * max_delay + 1, until: 5000)

  var network = Network(file.association(), Conditions { seed: each(0..10), repeat_percent: 0 })
  var resumed_offline = List<Bool>()
  while network.step() is some(step) {
    if step.delivery.input is :wake(:resume_probe(_)) { resumed_offline.push(step.was_offline) }
  }

  expect resumed_offline == [true]
}

// H and J each have a probe put off at the start of a 400-link round, by an agent that then goes
// offline. If those went on afterward, their calls for consent would outlive their searches, and
// take M's place before each of G's later sweeps.
test "a probe that was put off doesn't come back after an outage to take a later search's favor" {
  // Both start at tick 100, and their 26 shorter rounds take 16,973 ticks.
  round_start = u32(100 + 16_973)
  round_end = round_start + u32(round_ticks(400))

  // With H, a, M and N, a crowd of 397 makes 400 links.
  crowds = [0, 512].map(offset => crowd(397, offset))
  var file = town("Ha{crowds[0]}MN HcN paq Jb{crowds[1]}MO JdO rbs tMu GM")

  // From the holder's return, it would take about 1,600 ticks for the probes to meet and the call
  // to reach M. So these leads aim the calls at 200 and 500 ticks after the round, while G rests.
  for (graduate, holder, shortcut, mentor, lead) in [
    ("H", "a", "c", "N", 1400),
    ("J", "b", "d", "O", 1100),
  ] {
    // With some seeds, the holder has had its verdict 12 ticks in, and the probe is still waiting.
    file.go_offline(holder, from: round_start + 12, until: round_end - u32(lead))

    // The shortcut opens after the long round, so that the next sweep soon ends with a no.
    file.go_offline(shortcut, from: 0, until: round_end)
    file.member(mentor).declines = [Name(graduate)]
    file.ask(graduate, mentor, 400, start: 100)
  }

  // These holds are why the probes are put off.
  for route in ["paq", "rbs"] { leave_held(edit file, route, start: 0, until: round_start) }

  // This one costs G its first sweep. It's taken well before that, and M is offline from its
  // graduate's return until G starts, so as not to hear the verdict any sooner.
  g_start = round_end + 30
  leave_held(edit file, "tMu", start: round_end - 500, until: round_end)
  file.go_offline("M", from: round_end, until: g_start)
  file.ask("G", "M", 1, start: g_start)
  expect file.outcomes().has("GM")
}

// ---- Calls for consent from withdrawn requests ----

// Returns how long a lone request takes to get its first call for consent under way.
fn ticks_to_call(file: Town, graduate: Str, mentor: Str, max_links: Links) -> u32 {
  var alone = Town { members: file.members }
  alone.ask(graduate, mentor, max_links)
  var network = Network(alone.association(), Conditions { seed: 1, repeat_percent: 0 })
  loop {
    delivery = (network.step() else panic("nobody was asked")).delivery
    if delivery.input is :receive(_, sent) and sent.body is :ask(_) { return u32(delivery.at) }
  }
}

// A, B and C withdraw while their calls for consent are on their way down a long line. One reaches
// M before each of G's sweeps, and M wouldn't ask about its hold for hundreds of ticks.
test "calls for consent that outlive their withdrawn requests don't keep a mentor's place" {
  withdrawal: u32 = 50_000
  var file = town("GM{crowd(59, 0)}A{crowd(19, 256)}B{crowd(139, 512)}C")
  for edit entry in file.members[2..] { entry.favors = 3 }

  // At two ticks to a link, the calls reach M about 20, 140 and 420 ticks after the withdrawal.
  for (graduate, links, head_start) in [("A", 60, 100), ("B", 80, 20), ("C", 220, 20)] {
    start = withdrawal - ticks_to_call(file, graduate, "M", links) - u32(head_start)
    file.ask(graduate, "M", links, start)
    file.withdraw(withdrawal)
  }

  file.ask("G", "M", 1, start: withdrawal + 60)
  expect file.outcomes() == ["withdrawn", "withdrawn", "withdrawn", "GM"]
}

// Returns the tick at which each sweep begins, if the only request's mentor never answers.
fn sweep_starts(take alone: Town) -> List<u32> {
  alone.go_offline("M", from: 0, until: far_future)
  var network = Network(alone.association(), Conditions { seed: 1, repeat_percent: 0 })
  var starts: List<u32> = [alone.requests[0].start]
  while network.step() is some(step) {
    if step.delivery.input is :wake(:time_up(round)) and round.sweep > starts.size {
      starts.push(u32(step.delivery.at))
    }
  }

  starts
}

const most_rivals = 24

// More letters than any rival's way needs.
const letters_per_rival = 300

// About how long a last sweep goes on after "held": one more short round, and then its lingering.
const overtime_ticks = 30

// G's way to M is `route`, and only G's last sweep finds M online. Rivals withdraw just before it,
// some of them as they come back online. Their calls for consent need some of the `wanted` people,
// and reach them before that sweep or all through it. Each rival's own mentor declines.
fn crowded_last_sweep(edit rng: random.Rng, route: Str, wanted: Str) -> Town {
  rounds = List.filled_by(route.size - 1, at => round_ticks(at + 1))
  last_round_start = rounds[..rounds.size - 1].sum()
  var routes: Text = route, rivals = List<(Text, Text, Links, u32)>()
  for at in 0..rng.between(1, most_rivals) {
    offset = letters_per_rival * at
    (graduate, mentor) = (crowd(1, offset), crowd(1, offset + 1))
    from = rng.below(wanted.size)
    shared = wanted[from..rng.between(from + 1, wanted.size)]

    // Half of the calls are aimed at the round that can reach M, and the rest anywhere in the
    // sweep.
    arrival = rng.between([0, last_round_start][rng.below(2)], rounds.sum() + overtime_ticks)
    way = graduate + crowd(arrival / ticks_per_link, offset + 2) + shared + mentor
    routes.add(" {way}")
    links = way.char_count() - 1
    rivals.push((graduate, mentor, links, ticks_to_call(town(way), graduate, mentor, links)))
  }

  // G starts late enough for the rival with the longest way to get to its call first.
  var file = town(routes)
  file.ask("G", "M", route.size - 1, start: 10_000)
  starts = sweep_starts(file)
  for (graduate, mentor, links, lead) in rivals {
    // Two calls in three set out in the last eight ticks before their withdrawal. The others may be
    // anywhere along their way by then.
    withdrawal = starts[2] - u32(rng.between(1, 3))
    call = withdrawal - u32(rng.below([8, 8, ticks_per_link * links][rng.below(3)]))
    file.ask(graduate, mentor, links, start: call - lead)
    file.withdraw(withdrawal)
    file.member(mentor).declines = [Name(graduate)]
    if rng.chance(0.2) { file.go_offline(graduate, from: call - 1, until: withdrawal) }
  }

  // M is away just long enough to lose the invitations of the first two sweeps.
  for from in starts[..2] { file.go_offline("M", from, until: from + max_delay + 1) }
  file
}

fn expect_first_request_met(file: Town, conditions: Conditions) {
  alumni = file.association()
  network = run_to_end(alumni, conditions)
  expect network.search_for(alumni.requests[0].request).stage is :ended(:introduced(_))
}

// Returns a route from G to M through this many introducers.
fn route_through(introducers: Int) -> Text { "G{"abcdefi"[..introducers]}M" }

test "a last sweep gets a place that's only held for requests that have ended" (seed: Int) {
  var rng = random.new(seed)
  for introducers in [0, rng.below(8)] {
    file = crowded_last_sweep(edit rng, route_through(introducers), wanted: "M")
    expect_first_request_met(file, Conditions { seed, repeat_percent: rng.below(3) * 50 })
  }
}

test "a last sweep gets introducers' favors that are only held for ended requests" (seed: Int) {
  var rng = random.new(seed)
  for introducers in [1, rng.between(2, 7)] {
    route = route_through(introducers)
    file = crowded_last_sweep(edit rng, route, wanted: route[1..route.size - rng.below(2)])
    expect_first_request_met(file, Conditions { seed, repeat_percent: rng.below(3) * 50 })
  }
}
