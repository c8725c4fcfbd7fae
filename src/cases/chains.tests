// Which chains a search may use.
import json
import server/scenarios { CommandResult, run_command, write_file }
import ../main { expect_brief, with_tool }
import ../towns { named_town }

const detour_report = """
  Introductions: 1
    Ada -> Cleo -> Dev -> Mira (tick 82, after 1 refusal)

  Other searches: 0

  People were asked 4 questions, and did 3 favors.
  Agents sent 38 messages. The network repeated 0, and lost 0 to offline agents.

  """

test "after a refusal, a longer chain is used, and the report counts what that took"
    with scenarios {
  var file = named_town("Ada-Ben-Mira, Ada-Cleo-Dev-Mira")
  file.member("Ben").declines = ["Ada"]
  file.ask("Ada", "Mira", 3)
  with_tool(() => {
    write_file("town.json", json.encode(file.file()))
    expect run_command("run town.json --repeats 0") == CommandResult { stdout: detour_report }
  })
}

test "declines only covers a request's two ends, and a link needs both people" with scenarios {
  var file = named_town("Ada-Ben-Noor-Mira, Cleo-Omar")
  file.member("Ben").declines = ["Noor"]
  file.member("Noor").is_mentor = true
  file.member("Omar").contacts = []
  file.ask("Ada", "Mira", 3)
  file.ask("Cleo", "Omar", 1)
  expect_brief(file, [
    "Ada -> Ben -> Noor -> Mira",
    "Cleo seeking Omar: no chain of available people was found within 1 link",
  ])
}
