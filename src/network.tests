// Whole searches, on associations that are small enough to follow by hand.
import random
import ./chain { Links }
import ./towns { Town, far_future, run_to_end, town }

// Returns each search's chain or reason, in the order that they ended. The test is run for several
// seeds, with no repeats and with every message repeated.
fn Town.outcomes(self) -> List<Text> {
  alumni = @association()
  network = run_to_end(alumni, Conditions { seed: each(0..10), repeat_percent: each(0, 100) })
  network.endings.map(ending => match ending.outcome {
    :introduced(whole) => whole.people.map(person => alumni.name(person)).join("")
    :gave_up => network.search_for(ending.request).misses.map(miss => miss.reason.name).join(" ")
  })
}

// Returns how many of 300 seeds lead to another number of introductions.
fn Town.runs_without(self, introductions: Int) -> Int {
  alumni = @association()
  List.filled_by(300, seed => seed).count(seed => {
    network = run_to_end(alumni, Conditions { seed, repeat_percent: 0 })
    network.endings.count(ending => ending.outcome is :introduced(_)) != introductions
  })
}

test "the shortest chain is chosen" {
  var file = town("GabcM GdeM")
  file.ask("G", "M", 6)
  expect file.outcomes() == ["GdeM"]
}

test "a probe that arrives first by a detour doesn't hide the short way" {
  var file = town("GabcM Gda Gea Gfa Gha Gia Gja")
  file.ask("G", "M", 6)
  expect file.outcomes() == ["GabcM"]
}

test "each refusal leads to another way, which may reuse an earlier yes" {
  var file = town("GabM acdM ceM")
  file.member("b").declines = ["G"]
  file.member("d").declines = ["M"]
  file.ask("G", "M", 4)
  expect file.outcomes() == ["GaceM"]
}

test "a way that's one link too long isn't taken" {
  var file = town("GaM GbcM")
  file.member("a").declines = ["G"]
  file.ask("G", "M", 2)
  expect file.outcomes() == ["refused"]
}

test "a contact counts only if both people list each other" {
  var file = town("GabM")
  file.member(each("a", "b")).contacts.retain(name => name != "a" and name != "b")
  file.ask("G", "M", 5)
  expect file.outcomes() == ["never_met"]
}

test "the mentor has the last word" {
  var file = town("GaM")
  file.member("M").declines = ["G"]
  file.ask("G", "M", 2)
  expect file.outcomes() == ["mentor_declined"]
}

test "a search outlasts a short outage anywhere on the chain" {
  var file = town("GabM")
  file.go_offline(each("G", "a", "b", "M"), from: 3, until: 300)
  file.ask("G", "M", 3)
  expect file.outcomes() == ["GabM"]
}

test "a long outage is avoided if there's another way" {
  var file = town("GaM GbcM")
  file.go_offline("a", from: 0, until: far_future)
  file.ask("G", "M", 3)
  expect file.outcomes() == ["GbcM"]
}

test "a mentor who stays offline is reported" {
  var file = town("GaM")
  file.go_offline("M", from: 0, until: far_future)
  file.ask("G", "M", 3)
  expect file.outcomes() == ["mentor_silent"]
}

test "a mentor with one place takes one of two graduates who ask at the same time" {
  var file = town("GaM HbM")
  file.ask("G", "M", 2)
  file.ask("H", "M", 2)
  outcomes = file.outcomes()
  expect outcomes == ["GaM", "mentor_full"] or outcomes == ["HbM", "mentor_full"]
}

test "a favor that a refused chain held goes to the next search" {
  var file = town("GaM HaN")
  file.member("M").declines = ["G"]
  file.ask("G", "M", 2)
  file.ask("H", "N", 2, start: 10)
  expect file.outcomes() == ["mentor_declined", "HaN"]
}

test "a search gets through eight people whose favors were all left held" {
  var file = town("HabcdefiMN Ga")
  file.member("N").declines = ["H"]
  file.go_offline("H", from: 480, until: 1_000_000)
  file.ask("H", "N", 9)
  file.ask("G", "M", 8, start: 1_000_000)
  expect file.outcomes() == ["mentor_declined", "GabcdefiM"]
}

// By the time `a` is back, G's rounds are so long that `a` expects no verdict for a long while.
test "a favor that a long round left held goes to the next search" {
  var file = town("GaM HaN")
  file.member("M").declines = ["G"]
  file.go_offline("a", from: 0, until: 100_000)
  file.ask("G", "M", 1_000_000)
  file.ask("H", "N", 2, start: 130_000)
  expect file.outcomes() == ["mentor_declined", "HaN"]
}

// Adds a search along a route of three people, which leaves the middle one's favor held.
fn Town.leave_held(edit self, route: Str, start: u32, until: u32) {
  (graduate, mentor) = (route[..1], route[2..])
  @member(mentor).declines = [association.Name(graduate)]
  @go_offline(graduate, from: start + 44, until: until)
  @ask(graduate, mentor, 2, start)
}

// Returns a route of many people, whose letters begin at this code point.
fn crowd(size: Size, first: Int) -> Text {
  List.filled_by(size, at => "{Char.of(u32(first + at)) else panic("not a letter")}").join("")
}

// H and J each have a probe put off at the start of a 400-link round, by an agent that then goes
// offline. If those went on afterward, their calls for consent would outlive their searches, and
// take M's place before each of G's later sweeps.
test "a probe that was put off doesn't come back after an outage to take a later search's favor" {
  (round_start, round_end) = (u32(17_073), u32(20_683))
  crowds = [0x4e00, 0x5000].map(first => crowd(397, first))
  var file = town("Ha{crowds[0]}MN HcN paq Jb{crowds[1]}MO JdO rbs tMu GM")
  for (graduate, holder, shortcut, mentor, lead) in [
    ("H", "a", "c", "N", 1400),
    ("J", "b", "d", "O", 1100),
  ] {
    file.go_offline(holder, from: round_start + 12, until: round_end - u32(lead))
    file.go_offline(shortcut, from: 0, until: round_end)
    file.member(mentor).declines = [association.Name(graduate)]
    file.ask(graduate, mentor, 400, start: 100)
  }

  for route in ["paq", "rbs"] { file.leave_held(route, 0, round_start) }
  file.leave_held("tMu", round_end - 500, round_end)
  file.go_offline("M", from: round_end, until: round_end + 30)
  file.ask("G", "M", 1, start: round_end + 30)
  expect file.outcomes().has("GM")
}

// Each search may hold the favor that the other needs next, and then both turn back.
test "two searches that cross don't block each other in every sweep" {
  var file = town("Gab HbaN bM")
  file.ask("G", "M", 3)
  file.ask("H", "N", 3)
  expect file.runs_without(introductions: 1) == 0
}

test "a search that loses an introducer's last favor to a rival tries another way" {
  var file = town("GaM GbM HaM HbM")
  file.member("M").favors = 2
  file.go_offline("M", from: 150, until: 5000)
  file.ask("G", "M", 2)
  file.ask("H", "M", 2)
  outcomes = file.outcomes().sorted()
  expect outcomes == ["GaM", "HbM"] or outcomes == ["GbM", "HaM"]
}

// Three ticks online and three offline, for longer than three sweeps take.
const bad_connection =
  List.filled_by(300, cycle => Outage { from: u32(6 * cycle + 3), until: u32(6 * cycle + 6) })

test "a search whose chain goes quiet tries another way" {
  var file = town("GaM GbM GcM GdM")
  for name in ["a", "b", "c"] { file.member(name).offline = bad_connection }
  file.ask("G", "M", 2)
  expect file.runs_without(introductions: 1) == 0
}

// When they've blocked each other on two bridges, only the third is free, and after that only the
// first. Each search should lose a bridge at most once in a sweep.
test "two searches that cross on any of three bridges don't chase each other round them" {
  var file = town("GabcdefM GopqrstM GuvwxyzM Hf Ht Hz aN oN uN")
  file.ask("G", "M", 7)
  file.ask("H", "N", 7)
  var network = Network(file.association(), Conditions { seed: each(0..60), repeat_percent: 0 })
  var losses = Map<Request, Int>()
  while network.step() is some(step) {
    :receive(_, sent) = step.delivery.input else continue
    request = sent.round.request
    if sent.body is :turned_back(_) and step.delivery.to == request.graduate {
      losses.increment(request)
    }
  }

  expect losses.values().all(count => count <= 3 * search.max_sweeps)
  expect network.endings.count(ending => ending.outcome is :introduced(_)) == 2
}

test "a contact who passes a probe on and then goes offline doesn't hide the other ways" {
  var file = town("GaeM Gbe Gce Gde")
  for name in ["a", "b", "c"] { file.member(name).offline = bad_connection }
  file.ask("G", "M", 3)
  expect file.runs_without(introductions: 1) == 0
}

// G's last sweep runs out of time while G is away, and that alarm is put off before the withdrawal.
test "an agent that's back from several outages withdraws before it catches up" {
  var file = town("GM")
  file.member("M").favors = 0
  file.ask("G", "M", 1)
  usual = run_to_end(file.association(), Conditions { seed: 1, repeat_percent: 0 })
  last_tick = u32(usual.endings[0].at)

  file.member("G").offline = [
    Outage { from: 3000, until: 4000 },
    Outage { from: last_tick, until: 2000 },
    Outage { from: 1500, until: 3000 },
  ]
  file.withdraw(each(last_tick, 1600, 3000, 4000))
  expect file.outcomes() == ["withdrawn"]
}

// Returns how long a lone request takes to get its first call for consent under way.
fn Town.ticks_to_call(self, graduate: Str, mentor: Str, max_links: Links) -> u32 {
  var alone = Town { ..self, requests: [] }
  alone.ask(graduate, mentor, max_links)
  var network = Network(alone.association(), Conditions { seed: 1, repeat_percent: 0 })
  loop {
    delivery = (network.step() else panic("nobody was asked")).delivery
    if delivery.input is :receive(_, sent) and sent.body is :ask(_) { return u32(delivery.at) }
  }
}

// A, B and C withdraw while their calls for consent are on their way down a long line. One reaches
// M before each of G's sweeps, and M wouldn't ask about its hold for hundreds of ticks.
test "calls for consent that outlive their withdrawn requests don't keep a mentor's place" {
  var file = town("GM{crowd(59, 0x4e00)}A{crowd(19, 0x4f00)}B{crowd(139, 0x5000)}C")
  for edit entry in file.members[2..] { entry.favors = 3 }
  for (graduate, links, head_start) in [("A", 60, 100), ("B", 80, 20), ("C", 220, 20)] {
    start = 50_000 - file.ticks_to_call(graduate, "M", links) - u32(head_start)
    file.ask(graduate, "M", links, start)
    file.withdraw(50_000)
  }

  file.ask("G", "M", 1, start: 50_060)
  expect file.outcomes() == ["withdrawn", "withdrawn", "withdrawn", "GM"]
}

// Returns the tick at which each sweep begins, if the only request's mentor never answers.
fn Town.sweep_starts(self) -> List<u32> {
  var alone = copy self
  alone.go_offline("M", from: 0, until: far_future)
  var network = Network(alone.association(), Conditions { seed: 1, repeat_percent: 0 })
  var starts: List<u32> = [@requests[0].start]
  while network.step() is some(step) {
    if step.delivery.input is :wake(:time_up(round)) and round.sweep > starts.size {
      starts.push(u32(step.delivery.at))
    }
  }

  starts
}

// G's way to M is `route`, and only G's last sweep finds M online. Rivals withdraw just before it,
// some of them as they come back online. Their calls for consent need some of the `wanted` people,
// and reach them before that sweep or all through it. Each rival's own mentor declines.
fn crowded_last_sweep(edit rng: random.Rng, route: Str, wanted: Str) -> Town {
  // How long G's rounds take. Many calls are aimed at the last one, at two ticks to a link.
  rounds = List.filled_by(route.size - 1, at => 9 * (at + 1) + 10)
  var routes: Text = route, rivals = List<(Text, Text, Links, u32)>()
  for at in 0..rng.between(1, 24) {
    first = 0x4e00 + 300 * at
    (graduate, mentor) = (crowd(1, first), crowd(1, first + 1))
    from = rng.below(wanted.size)
    shared = wanted[from..rng.between(from + 1, wanted.size)]
    arrival = rng.between([0, rounds[..rounds.size - 1].sum()][rng.below(2)], rounds.sum() + 30)
    way = graduate + crowd(arrival / 2, first + 2) + shared + mentor
    routes.add(" {way}")
    links = way.char_count() - 1
    rivals.push((graduate, mentor, links, town(way).ticks_to_call(graduate, mentor, links)))
  }

  var file = town(routes)
  file.ask("G", "M", route.size - 1, start: 10_000)
  starts = file.sweep_starts()
  for (graduate, mentor, links, ticks_to_call) in rivals {
    withdrawal = starts[2] - u32(rng.between(1, 3))
    call = withdrawal - u32(rng.below([8, 8, 2 * links][rng.below(3)]))
    file.ask(graduate, mentor, links, start: call - ticks_to_call)
    file.withdraw(withdrawal)
    file.member(mentor).declines = [association.Name(graduate)]
    if rng.chance(0.2) { file.go_offline(graduate, from: call - 1, until: withdrawal) }
  }

  file.member("M").offline = starts[..2].map(from => Outage { from, until: from + 4 })
  file
}

fn expect_first_request_met(file: Town, conditions: Conditions) {
  alumni = file.association()
  network = run_to_end(alumni, conditions)
  expect network.search_for(alumni.requests[0].request).stage is :ended(:introduced(_))
}

// Returns a route from G to M through this many introducers.
fn route_through(introducers: Int) -> Text { "G{"abcdefi"[..introducers]}M" }

test "a last sweep gets a place that's only held for requests that have ended" (seed: Int) {
  var rng = random.new(seed)
  for introducers in [0, rng.below(8)] {
    file = crowded_last_sweep(edit rng, route_through(introducers), wanted: "M")
    expect_first_request_met(file, Conditions { seed, repeat_percent: rng.below(3) * 50 })
  }
}

test "a last sweep gets introducers' favors that are only held for ended requests" (seed: Int) {
  var rng = random.new(seed)
  for introducers in [1, rng.between(2, 7)] {
    route = route_through(introducers)
    file = crowded_last_sweep(edit rng, route, wanted: route[1..route.size - rng.below(2)])
    expect_first_request_met(file, Conditions { seed, repeat_percent: rng.below(3) * 50 })
  }
}
