// Requests that list several mentors.
import server/scenarios
import ../main { expect_brief, output_for }
import ../towns { named_town }

test "a request ends at its first introduction" with scenarios {
  var file = named_town("Ada-Ben-Mira, Ben-Noor, Ben-Omar", without_favors: ["Ada"])
  file.member("Mira").declines = ["Ada"]
  file.ask_in_order("Ada", ["Mira", "Noor", "Omar"], 2)
  expect_brief(file, ["Ada -> Ben -> Noor; not Mira: the mentor declined"])

  output = output_for(file, "--trace")
  expect output.contains("People were asked 3 questions, and did 2 favors.")
  expect output.contains("[Ada seeking Mira, round 2] Mira to Ada: no, thank you")
  expect output.contains("[Ada seeking Noor, round 4] Ada to Ben: your favor was used")
  expect not output.contains("seeking Omar")

  // Ben's hold from Mira's turn is settled after Noor's has begun.
  later = output.cut_text("[Ada seeking Noor").1 else panic("Noor had no turn")
  expect later.contains("[Ada seeking Mira, round 2] Ada to Ben: your favor is free again")
}

test "a better mentor beats a shorter chain" with scenarios {
  var file = named_town("Ada-Ben-Dev-Mira, Ada-Noor-Cleo", without_favors: ["Ada", "Cleo"])
  file.ask_in_order("Ada", ["Mira", "Noor"], 3)
  file.ask_in_order("Cleo", ["Noor"], 1, start: 20_000)
  expect_brief(file, ["Ada -> Ben -> Dev -> Mira", "Cleo -> Noor"])
}

test "a no to one mentor isn't a no to the others" with scenarios {
  var file = named_town("Ada-Ben-Mira, Ben-Noor, Omar", without_favors: ["Ada"])
  file.member("Ben").declines = ["Mira"]
  file.ask_in_order("Ada", ["Mira", "Omar", "Noor"], 2)
  expect_brief(file, [
    "Ada -> Ben -> Noor"
      + "; not Mira: someone declined, and no other way was found within 2 links"
      + "; not Omar: no chain of available people was found within 2 links",
  ])

  line = output_for(file).lines()[1]
  expect line.count("(") == 1 and line.ends_with("within 2 links (tick 1609, after 1 refusal)")
}

test "a yes to one mentor isn't a yes to the others" with scenarios {
  routes = "Ada-Ben, Cleo-Ben-Mira, Ben-Noor, Ada-Omar"
  var file = named_town(routes, without_favors: ["Ada", "Cleo", "Omar"])
  file.member("Ben").declines = ["Noor"]
  file.member("Mira").declines = ["Ada"]
  file.ask_in_order("Ada", ["Mira", "Noor", "Omar"], 2)
  file.ask("Cleo", "Mira", 2, start: 20_000)
  expect_brief(file, [
    "Ada seeking Mira: the mentor declined"
      + "; then Noor: no chain of available people was found within 2 links"
      + "; then Omar: the mentor has no place free",
    "Cleo -> Ben -> Mira",
  ])
}

test "a listed mentor may be an introducer to another" with scenarios {
  var file = named_town("Ada-Noor-Mira, Noor-Cleo-Mira", without_favors: ["Ada", "Cleo"])
  file.member("Mira").declines = ["Ada"]
  file.ask_in_order("Ada", ["Mira", "Noor"], 2)
  file.ask_in_order("Cleo", ["Noor", "Mira"], 1, start: 20_000)
  expect_brief(file, [
    "Ada -> Noor; not Mira: the mentor declined",
    "Cleo -> Mira; not Noor: the mentor has no place free",
  ])
}

test "each of five mentors has their own reason" with scenarios {
  routes = "Mira-Ada-Ben-Dev-Noor, Ben-Omar, Ben-Pia, Ben-Rosa"
  var file = named_town(routes, without_favors: ["Ada", "Omar"])
  file.go_offline("Mira", from: 0, until: 100_000)
  file.member("Pia").declines = ["Ada"]
  file.ask_in_order("Ada", ["Mira", "Noor", "Omar", "Pia", "Rosa"], 2)
  line = "Ada -> Ben -> Rosa"
    + "; not Mira: no answer came from the mentor's agent"
    + "; not Noor: no chain of available people was found within 2 links"
    + "; not Omar: the mentor has no place free"
    + "; not Pia: the mentor declined"
  expect_brief(file, [line], "--repeats 100")
}
