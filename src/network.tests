// Whole searches, on small towns that are written out by hand. leftovers.tests has the long chains,
// and whole_runs.tests checks the rules on generated associations.
import ./towns { Town, far_future, run_to_end, town }

// Returns how many of 300 seeds lead to another number of introductions.
fn Town.runs_without(self, introductions: Int) -> Int {
  alumni = @association()
  List.filled_by(300, seed => seed).count(seed => {
    network = run_to_end(alumni, Conditions { seed, repeat_percent: 0 })
    network.endings.count(ending => ending.outcome is :introduced(_)) != introductions
  })
}

test "the shortest chain is chosen" {
  var file = town("GabcM GdeM")
  file.ask("G", "M", 6)
  expect file.outcomes() == ["GdeM"]
}

test "a probe that arrives first by a detour doesn't hide the short way" {
  var file = town("GabcM Gda Gea Gfa Gha Gia Gja")
  file.ask("G", "M", 6)
  expect file.outcomes() == ["GabcM"]
}

test "each refusal leads to another way, which may reuse an earlier yes" {
  var file = town("GabM acdM ceM")
  file.member("b").declines = ["G"]
  file.member("d").declines = ["M"]
  file.ask("G", "M", 4)
  expect file.outcomes() == ["GaceM"]
}

test "a way that's one link too long isn't taken" {
  var file = town("GaM GbcM")
  file.member("a").declines = ["G"]
  file.ask("G", "M", 2)
  expect file.outcomes() == ["refused"]
}

test "a contact counts only if both people list each other" {
  var file = town("GabM")
  file.member(each("a", "b")).contacts.retain(name => name != "a" and name != "b")
  file.ask("G", "M", 5)
  expect file.outcomes() == ["never_met"]
}

test "the mentor has the last word" {
  var file = town("GaM")
  file.member("M").declines = ["G"]
  file.ask("G", "M", 2)
  expect file.outcomes() == ["mentor_declined"]
}

test "a search outlasts a short outage anywhere on the chain" {
  var file = town("GabM")
  file.go_offline(each("G", "a", "b", "M"), from: 3, until: 300)
  file.ask("G", "M", 3)
  expect file.outcomes() == ["GabM"]
}

test "a long outage is avoided if there's another way" {
  var file = town("GaM GbcM")
  file.go_offline("a", from: 0, until: far_future)
  file.ask("G", "M", 3)
  expect file.outcomes() == ["GbcM"]
}

test "a mentor who stays offline is reported" {
  var file = town("GaM")
  file.go_offline("M", from: 0, until: far_future)
  file.ask("G", "M", 3)
  expect file.outcomes() == ["mentor_silent"]
}

test "a mentor with one place takes one of two graduates who ask at the same time" {
  var file = town("GaM HbM")
  file.ask("G", "M", 2)
  file.ask("H", "M", 2)
  outcomes = file.outcomes()
  expect outcomes == ["GaM", "mentor_full"] or outcomes == ["HbM", "mentor_full"]
}

test "a favor that a refused chain held goes to the next search" {
  var file = town("GaM HaN")
  file.member("M").declines = ["G"]
  file.ask("G", "M", 2)
  file.ask("H", "N", 2, start: 10)
  expect file.outcomes() == ["mentor_declined", "HaN"]
}

test "a search gets through eight people whose favors were all left held" {
  var file = town("HabcdefiMN Ga")
  file.member("N").declines = ["H"]
  file.go_offline("H", from: 480, until: 1_000_000)
  file.ask("H", "N", 9)
  file.ask("G", "M", 8, start: 1_000_000)
  expect file.outcomes() == ["mentor_declined", "GabcdefiM"]
}

// By the time `a` is back, G's rounds are so long that `a` expects no verdict for a long while.
test "a favor that a long round left held goes to the next search" {
  var file = town("GaM HaN")
  file.member("M").declines = ["G"]
  file.go_offline("a", from: 0, until: 100_000)
  file.ask("G", "M", 1_000_000)
  file.ask("H", "N", 2, start: 130_000)
  expect file.outcomes() == ["mentor_declined", "HaN"]
}

// Each search may hold the favor that the other needs next, and then both turn back.
test "two searches that cross don't block each other in every sweep" {
  var file = town("Gab HbaN bM")
  file.ask("G", "M", 3)
  file.ask("H", "N", 3)
  expect file.runs_without(introductions: 1) == 0
}

test "a search that loses an introducer's last favor to a rival tries another way" {
  var file = town("GaM GbM HaM HbM")
  file.member("M").favors = 2
  file.go_offline("M", from: 150, until: 5000)
  file.ask("G", "M", 2)
  file.ask("H", "M", 2)
  outcomes = file.outcomes().sorted()
  expect outcomes == ["GaM", "HbM"] or outcomes == ["GbM", "HaM"]
}

// Three ticks online and three offline, for longer than three sweeps take.
const bad_connection =
  List.filled_by(300, cycle => Outage { from: u32(6 * cycle + 3), until: u32(6 * cycle + 6) })

test "a search whose chain goes quiet tries another way" {
  var file = town("GaM GbM GcM GdM")
  for name in ["a", "b", "c"] { file.member(name).offline = bad_connection }
  file.ask("G", "M", 2)
  expect file.runs_without(introductions: 1) == 0
}

// When they've blocked each other on two bridges, only the third is free, and after that only the
// first. Each search should lose a bridge at most once in a sweep.
test "two searches that cross on any of three bridges don't chase each other round them" {
  var file = town("GabcdefM GopqrstM GuvwxyzM Hf Ht Hz aN oN uN")
  file.ask("G", "M", 7)
  file.ask("H", "N", 7)
  var network = Network(file.association(), Conditions { seed: each(0..60), repeat_percent: 0 })
  var losses = Map<Request, Int>()
  while network.step() is some(step) {
    :receive(_, sent) = step.delivery.input else continue
    request = sent.round.request
    if sent.body is :turned_back(_) and step.delivery.to == request.graduate {
      losses.increment(request)
    }
  }

  expect losses.values().all(count => count <= 3 * search.max_sweeps)
  expect network.endings.count(ending => ending.outcome is :introduced(_)) == 2
}

test "a contact who passes a probe on and then goes offline doesn't hide the other ways" {
  var file = town("GaeM Gbe Gce Gde")
  for name in ["a", "b", "c"] { file.member(name).offline = bad_connection }
  file.ask("G", "M", 3)
  expect file.runs_without(introductions: 1) == 0
}

// G's last sweep runs out of time while G is away, and that alarm is put off before the withdrawal.
test "an agent that's back from several outages withdraws before it catches up" {
  var file = town("GM")
  file.member("M").favors = 0
  file.ask("G", "M", 1)
  usual = run_to_end(file.association(), Conditions { seed: 1, repeat_percent: 0 })
  last_tick = u32(usual.endings[0].at)

  file.member("G").offline = [
    Outage { from: 3000, until: 4000 },
    Outage { from: last_tick, until: 2000 },
    Outage { from: 1500, until: 3000 },
  ]
  file.withdraw(each(last_tick, 1600, 3000, 4000))
  expect file.outcomes() == ["withdrawn"]
}
