// Which reason is given for a mentor, when their answers are late, lost or repeated.
import server/scenarios
import ../main { expect_brief, output_for }
import ../towns { Town, named_town }

test "a mentor who has spent every favor, or offered none, has no place free" with scenarios {
  routes = "Ada-Mira, Cleo-Mira, Dev-Mira, Noor"
  var file = named_town(routes, without_favors: ["Ada", "Cleo", "Dev", "Noor"])
  file.ask("Dev", "Mira", 1, start: 6000)
  file.ask("Ada", "Mira", 1)
  file.ask("Cleo", "Mira", 1, start: 100)
  file.ask("Cleo", "Noor", 1)
  expect_brief(file, [
    "Dev seeking Mira: the mentor has no place free",
    "Ada -> Mira",
    "Cleo seeking Mira: the mentor has no place free",
    "Cleo seeking Noor: the mentor has no place free",
  ])
}

// Ada goes offline before her chain comes back, and Ben is away when she tries again.
test "a mentor's place that's only held isn't reported as gone" with scenarios {
  var file = named_town("Ada-Ben-Mira, Cleo-Mira", without_favors: ["Ada", "Cleo"])
  file.go_offline("Ada", from: 30, until: 5000)
  file.go_offline("Ben", from: 4000, until: 9000)
  file.ask("Ada", "Mira", 2)
  file.ask("Cleo", "Mira", 1, start: 100)
  expect_brief(file, [
    "Ada seeking Mira: a chain was found, but no answer came back along it",
    "Cleo seeking Mira: the mentor's place is held for another search",
  ])
}

// Mira's no is lost while Ada is offline, and Mira is gone before she can be invited again. With
// the seeds below, its repeat arrives while Ada rests between sweeps.
fn lose_miras_no(edit file: Town) {
  file.member("Mira").declines = ["Ada"]
  file.go_offline("Ada", from: 12, until: 20)
  file.go_offline("Mira", from: 20, until: 2000)
}

test "a mentor's no ends their turn as it arrives, even after its round" with scenarios {
  var file = named_town("Ada-Mira", without_favors: ["Ada"])
  lose_miras_no(edit file)
  file.ask("Ada", "Mira", 1)
  lines = output_for(file, "--seed 58 --trace").lines()
  expect lines.has("tick 27 [Ada seeking Mira, round 1] Mira to Ada: no, thank you (repeat)")
  expect lines.has("  Ada seeking Mira: the mentor declined (tick 27)")
}

test "a late no doesn't cost the graduate her second choice" with scenarios {
  var file = named_town("Mira-Ada-Noor-Cleo")
  lose_miras_no(edit file)
  file.ask_in_order("Ada", ["Mira", "Noor"], 1)
  file.ask("Cleo", "Noor", 1, start: 300)
  lines = [
    "Ada -> Noor; not Mira: the mentor declined",
    "Cleo seeking Noor: the mentor has no place free",
  ]
  expect_brief(file, lines, "--seed 11")
}

// With this seed, Cleo's first invitation is repeated, and Mira answers "held" and then "full".
test "no place free is the reason, even after word that the place was held" with scenarios {
  var file = named_town("Ada-Mira-Cleo")
  file.go_offline("Mira", from: 150, until: 2000)
  file.ask("Ada", "Mira", 1)
  file.ask("Cleo", "Mira", 1, start: 12)
  expect_brief(
    file,
    ["Ada -> Mira", "Cleo seeking Mira: the mentor has no place free"],
    "--seed 12",
  )
}

test "no place free outlasts the mentor's silence, but not a withdrawal" with scenarios {
  var file = named_town("Ada-Mira", without_favors: ["Mira"])
  file.go_offline("Mira", from: 100, until: 2000)
  file.ask("Ada", "Mira", 1)
  expect_brief(file, ["Ada seeking Mira: the mentor has no place free"])

  file.withdraw(400)
  expect_brief(file, ["Ada seeking Mira: the graduate withdrew"])
}

// Mira answers nine invitations in her turn. Noor answers just one in hers, while her place is held
// for Cleo, and then goes offline.
test "a second choice's only answer counts, however many the first choice gave" with scenarios {
  var file = named_town("Ada-Noor-Cleo, Mira")
  file.go_offline("Noor", from: 940, until: 4000)
  file.go_offline("Cleo", from: 13, until: 5000)
  file.ask("Cleo", "Noor", 1)
  file.ask_in_order("Ada", ["Mira", "Noor"], 3, start: 100)
  lines = [
    "Cleo -> Noor",
    "Ada seeking Mira: no chain of available people was found within 3 links"
      + "; then Noor: the mentor's place is held for another search",
  ]
  expect_brief(file, lines, "--repeats 0")
}

// Ben passes on both searches' probes, and then Ada's call for consent reaches him first.
test "a chain whose last favor went to a rival is the reason if no other is found" with scenarios {
  var file = named_town("Ada-Ben-Mira, Cleo-Ben-Noor")
  file.ask("Ada", "Mira", 2)
  file.ask("Cleo", "Noor", 2, start: 3)
  expect_brief(file, [
    "Ada -> Ben -> Mira",
    "Cleo seeking Noor: a chain was found, but someone on it had no favor left",
  ])
}
