// Requests that are withdrawn. held_favors.tests has the ones whose holds are in a search's way.
import json
import server/scenarios
import ../association { File }
import ../main { example, expect_brief, output_for }
import ../towns { Town, named_town }

// Ada and, long afterward, Cleo both need Ben's one favor and Mira's one place.
fn ada_withdraws(tick: u32) -> Town {
  var file = named_town("Ada-Ben, Cleo-Ben-Mira", without_favors: ["Ada", "Cleo"])
  file.ask("Ada", "Mira", 2)
  file.withdraw(tick)
  file.ask("Cleo", "Mira", 2, start: 20_000)
  file
}

const cleo_instead: [Str] = ["Ada seeking Mira: the graduate withdrew", "Cleo -> Ben -> Mira"]

test "a withdrawn request leaves its mentor's place for someone else" with scenarios {
  var file = ada_withdraws(100)
  file.go_offline("Mira", from: 0, until: 150)
  expect_brief(file, cleo_instead)
}

test "the favors that a withdrawn request was given come back" with scenarios {
  expect_brief(ada_withdraws(33), cleo_instead, "--repeats 100")
}

test "an agent that's offline withdraws when it's back, before it starts" with scenarios {
  var file = ada_withdraws(100)
  file.go_offline("Ada", from: 0, until: 500)
  expect_brief(file, cleo_instead)

  output = output_for(file, "--trace")
  expect output.contains("Other searches: 1\n  {cleo_instead[0]} (tick 500)\n")
  expect not output.contains("[Ada seeking")
}

test "an introduction that was already made stands, and keeps its favors" with scenarios {
  expect_brief(ada_withdraws(100), [
    "Ada -> Ben -> Mira",
    "Cleo seeking Mira: the mentor has no place free",
  ])
}

test "a withdrawn request keeps the reasons of the turns that had failed" with scenarios {
  var file = named_town("Ada-Mira, Ada-Noor, Ada-Omar", without_favors: ["Ada"])
  file.member("Mira").declines = ["Ada"]
  file.go_offline("Noor", from: 0, until: 100_000)
  file.ask_in_order("Ada", ["Mira", "Noor", "Omar"], 2)
  file.withdraw(200)
  expect_brief(file, [
    "Ada seeking Mira: the mentor declined"
      + "; then Noor: the graduate withdrew; then Omar: the graduate withdrew",
  ])
}

// In the example, Ada's chain comes back at tick 78.
test "a chain that comes back in the withdrawal's tick is too late, and refusals are kept"
    with scenarios {
  sample = json.decode<File>(example)
  var file = Town { members: sample.members, requests: sample.requests }
  file.requests[0].withdraw = 78
  lines = output_for(file).lines()
  expect lines.has("  Ada seeking Mira: the graduate withdrew (tick 78, after 1 refusal)")
}

test "withdrawing one request leaves the same graduate's other one running" with scenarios {
  var file = named_town("Ada-Mira, Ada-Noor", without_favors: ["Ada"])
  for mentor in ["Mira", "Noor"] { file.go_offline(mentor, from: 0, until: 150) }
  file.ask("Ada", "Mira", 1)
  file.withdraw(100)
  file.ask("Ada", "Noor", 1)
  expect_brief(file, ["Ada seeking Mira: the graduate withdrew", "Ada -> Noor"])
}

test "withdrawing a request that has already failed changes nothing" with scenarios {
  var file = named_town("Ada-Mira, Ada-Noor", without_favors: ["Ada", "Noor"])
  file.member("Mira").declines = ["Ada"]
  file.ask_in_order("Ada", ["Mira", "Noor"], 1)
  usual = output_for(file, "--trace")

  file.withdraw(20_000)
  expect output_for(file, "--trace") == usual
  expect_brief(file, [
    "Ada seeking Mira: the mentor declined; then Noor: the mentor has no place free",
  ])
}

const late_chain_trace = """
  tick 3 [Ada seeking Mira, round 1] Ada to Mira: let's search within 1 of 1 link, in sweep 1
  tick 5 [Ada seeking Mira, round 1] Mira to Ada: searching
  tick 8 [Ada seeking Mira, round 1] Ada to Mira: I'm the graduate
  tick 9 [Ada seeking Mira, round 1] Mira to Ada: I'm the mentor
  tick 12 [Ada seeking Mira, round 1] Ada to Mira: will you join Ada?
  tick 15 [Ada seeking Mira, round 1] Mira to Ada: all agreed: Ada -> Mira
  tick 18 [Ada seeking Mira, round 1] Ada to Mira: your favor is free again, and my search is over
  Ada seeking Mira: the graduate withdrew

  """

test "a mentor who agrees after a withdrawal is told at once that their place is free"
    with scenarios {
  var file = named_town("Ada-Mira")
  file.ask("Ada", "Mira", 1)
  file.withdraw(10)
  expect output_for(file, "--brief --trace --repeats 0") == late_chain_trace
}
