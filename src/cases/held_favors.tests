// Searches that need a favor, or a mentor's place, which is held for another request.
import server/scenarios
import ../association { Name }
import ../main { expect_brief }
import ../towns { Town, far_future, named_town, town_along }

// Ada goes offline after Mira's no, and before Ben has asked what became of his favor.
test "an unused favor can be had as soon as its graduate is back" with scenarios {
  (back, start) = each((u32(8000), u32(11_000)), (far_future, far_future))
  var file = named_town("Ada-Ben, Cleo-Ben-Mira", without_favors: ["Ada", "Cleo"])
  file.member("Mira").declines = ["Ada"]
  file.go_offline("Ada", from: 44, until: back)
  file.ask("Ada", "Mira", 2)
  file.ask("Cleo", "Mira", 2, start)
  expect_brief(file, ["Ada seeking Mira: the mentor declined", "Cleo -> Ben -> Mira"])
}

// Mira's place is held for Ada, who comes back and withdraws between Cleo's last two sweeps.
fn held_until_withdrawn() -> Town {
  var file = named_town("Ada-Mira-Cleo")
  file.go_offline("Ada", from: 10, until: 650)
  file.ask("Ada", "Mira", 1)
  file.withdraw(650)
  file.ask("Cleo", "Mira", 1, start: 50)
  file
}

const cleo_instead: [Str] = ["Ada seeking Mira: the graduate withdrew", "Cleo -> Mira"]

test "a place that's held for a withdrawn request is had in the last sweep" with scenarios {
  expect_brief(held_until_withdrawn(), cleo_instead)
}

// With this seed, Cleo's last invitation is repeated, and Mira's second answer is that she's free.
test "a place isn't called held after a newer answer that it's free" with scenarios {
  expect_brief(held_until_withdrawn(), cleo_instead, "--seed 537")
}

// Ada gets Mira, but is offline until Cleo's last sweep, so Mira doesn't know that until then.
test "a held place that turns out in the last sweep to have been used is gone" with scenarios {
  var file = named_town("Ada-Mira-Cleo")
  file.go_offline("Ada", from: 16, until: 650)
  file.ask("Ada", "Mira", 1)
  file.ask("Cleo", "Mira", 1, start: 50)
  expect_brief(file, ["Ada -> Mira", "Cleo seeking Mira: the mentor has no place free"])
}

// Ben's favor is held for Ada, who comes back and withdraws between Cleo's last two sweeps.
test "an introducer's favor that's held for a withdrawn request is had in the last sweep"
    with scenarios {
  var file = named_town("Ada-Ben-Noor, Cleo-Ben-Mira")
  file.go_offline("Ada", from: 31, until: 650)
  file.ask("Ada", "Noor", 2)
  file.withdraw(650)
  file.ask("Cleo", "Mira", 2, start: 100)
  expect_brief(file, ["Ada seeking Noor: the graduate withdrew", "Cleo -> Ben -> Mira"])
}

// A route of this many links, whose last introducer is Mira. Ada's others are A1, A2 and so on.
fn through_mira(graduate: Str, mentor: Str, links: Int) -> List<Name> {
  introducers = List.filled_by(links - 2, at => Name("{graduate[..1]}{at + 1}"))
  [Name(graduate)] + introducers + [Name("Mira"), Name(mentor)]
}

// Ada, Ben and Dev each withdraw while a call for consent is on its way down a long chain, through
// Mira to a mentor who declines. Cleo knows Mira, and starts after they've all withdrawn. The
// rivals' starts are such that one call reaches Mira before each of Cleo's sweeps.
test "requests withdrawn on long chains don't cost a later one its mentor" with scenarios {
  rivals: [(Str, Str, Int, u32)] = [
    ("Ada", "Noor", 61, 17_323),
    ("Ben", "Omar", 141, 13_892),
    ("Dev", "Pia", 221, 10_661),
  ]
  var routes: List<List<Name>> = [["Cleo", "Mira"]]
  for (graduate, mentor, links, _) in rivals { routes.push(through_mira(graduate, mentor, links)) }

  var file = town_along(routes)
  for (graduate, mentor, links, start) in rivals {
    file.member(mentor).declines = [Name(graduate)]
    file.ask(graduate, mentor, links, start)
    file.withdraw(20_030)
  }

  file.ask("Cleo", "Mira", 1, start: 20_140)
  expect_brief(file, [
    "Ada seeking Noor: the graduate withdrew",
    "Ben seeking Omar: the graduate withdrew",
    "Dev seeking Pia: the graduate withdrew",
    "Cleo -> Mira",
  ])
}
