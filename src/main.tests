// These tests run the real main on a simulated machine.
import server/scenarios { CommandResult, run_command }
import ./association { File, MemberEntry, Name, RequestEntry }
import ./towns { Town }

pub const example: [u8] = embed "../examples/alumni.json"

pub fn with_tool(scene: fn()) {
  scenarios.run(main, autostart: false, files: [("alumni.json", example.utf8_lossy())], scene)
}

// Returns what `run` prints for the town. It has to succeed, with nothing on standard error.
pub fn output_for(file: Town, options: Str = "") -> Text {
  var output = ""
  with_tool(() => {
    ran = run_command("run - {options}", input: json.encode(file.file()))
    expect ran == CommandResult { stdout: ran.stdout }
    output = ran.stdout
  })

  output
}

pub fn expect_brief(file: Town, lines: [Str], options: Str = "") {
  expect output_for(file, "--brief {options}") == lines.join("\n") + "\n"
}

const example_report = """
  Introductions: 2
    Ada -> Cleo -> Dev -> Mira (tick 78, after 1 refusal)
    Esme -> Gus -> Omar (tick 470)

  Other searches: 3
    Finn seeking Noor: the mentor declined (tick 66)
    Esme seeking Noor: no chain of available people was found within 3 links (tick 681)
    Finn seeking Mira: the mentor has no place free (tick 927)

  People were asked 9 questions, and did 5 favors.
  Agents sent 137 messages. The network repeated 15, and lost 14 to offline agents.

  """

test "the example, from a file or from standard input" with scenarios {
  with_tool(() => {
    expect run_command("run alumni.json") == CommandResult { stdout: example_report }
    expect run_command("run -", input: example) == CommandResult { stdout: example_report }
  })
}

test "repeating every message troubles nobody further" with scenarios {
  with_tool(() => {
    output = run_command("run alumni.json --repeats 100").stdout
    expect output.contains("Introductions: 2\n") and output.contains("did 5 favors")
    expect output.contains("asked 9 questions")
  })
}

test "an empty association has nothing to report" with scenarios {
  with_tool(() => {
    output = run_command("run -", input: `{"members": [], "requests": []}`).stdout
    expect output.starts_with("Introductions: 0\n\nOther searches: 0\n")
    expect run_command("run - --brief", input: `{"members": [], "requests": []}`)
      == CommandResult {}
  })
}

test "bad input exits with 2" with scenarios {
  with_tool(() => {
    expect run_command("run x")
      == CommandResult { exit_code: 2, stderr: "introduce: \"x\": no such file or folder\n" }
    expect run_command("run -", input: example.utf8_lossy().replace(`["Dev"]`, `["Zed"]`))
      == CommandResult { exit_code: 2, stderr: "introduce: no member is called Zed\n" }
    expect run_command("run -", input: "\{").exit_code == 2
    expect run_command("run alumni.json --repeats 101").exit_code == 2
  })
}

test "what invent prints can be run" with scenarios {
  with_tool(() => {
    invented = run_command("invent --members 30 --requests 7").stdout
    output = run_command("run -", input: invented).stdout
    expect output.lines().count(line => line.starts_with("  ")) == 7
    expect run_command("invent --members 3 --requests 4").exit_code == 2
  })
}

test "invent lists from one to five mentors, and writes one as it always did" with scenarios {
  with_tool(() => {
    plain = run_command("invent")
    expect run_command("invent --choices 1") == plain and not plain.stdout.contains("mentors")
    expect run_command("invent --choices {each(0, 6)}").exit_code == 2

    invented = run_command("invent --requests 7 --choices 5").stdout
    expect invented.count(`"mentors"`) == 7
    expect run_command("run - --brief", input: invented).stdout.lines().size == 7
  })
}

test "the trace has a line for every message, and then the same report" with scenarios {
  with_tool(() => {
    output = run_command("run alumni.json --trace").stdout
    lines = (output.strip_suffix(example_report) else panic("the report changed")).lines()
    expect lines.size == 137 + 15
    expect lines.count(line => line.contains("(repeat)")) == 15
    expect lines.count(line => line.contains("(lost: offline)")) == 14
    expect lines.any(line => line.ends_with("Ben to Ada: someone declined"))
    expect lines.any(line => line.ends_with("Cleo to Dev: will you join Ada -> Cleo?"))
  })
}

const example_brief = """
  Ada -> Cleo -> Dev -> Mira
  Esme -> Gus -> Omar
  Finn seeking Noor: the mentor declined
  Esme seeking Noor: no chain of available people was found within 3 links
  Finn seeking Mira: the mentor has no place free

  """

test "a brief report takes the whole one's place, after any trace" with scenarios {
  with_tool(() => {
    expect run_command("run alumni.json --brief") == CommandResult { stdout: example_brief }
    expect run_command("run alumni.json --brief --trace").stdout
      == run_command("run alumni.json --trace").stdout.replace(example_report, example_brief)
  })
}

fn expect_brief_of_json(input: Str, lines: [Str], command: Str = "run - --brief") {
  with_tool(() => {
    expect run_command(command, input: input) == CommandResult { stdout: lines.join("\n") + "\n" }
  })
}

test "a brief report keeps a name's accents and parentheses" with scenarios {
  file = `
    {"members": [
       {"name": "Ada", "favors": 0, "contacts": ["Jose (2019)"]},
       {"name": "Jose (2019)", "favors": 1, "contacts": ["Ada", "José (2019)"]},
       {"name": "José (2019)", "favors": 1, "contacts": ["Jose (2019)", "Mira"]},
       {"name": "Mira", "favors": 1, "contacts": ["José (2019)"], "is_mentor": true}],
     "requests": [{"graduate": "Ada", "mentor": "Mira", "max_links": 3}]}
    `
  expect_brief_of_json(file, ["Ada -> Jose (2019) -> José (2019) -> Mira"])
}

test "an unused favor can be had as soon as its graduate is back" with scenarios {
  file = `
    {"members": [
       {"name": "Ada", "favors": 0, "contacts": ["Ben"], "offline": [{"from": 44, "until": BACK}]},
       {"name": "Ben", "favors": 1, "contacts": ["Ada", "Cleo", "Mira"]},
       {"name": "Cleo", "favors": 0, "contacts": ["Ben"]},
       {"name": "Mira", "favors": 1, "contacts": ["Ben"], "is_mentor": true, "declines": ["Ada"]}],
     "requests": [
       {"graduate": "Ada", "mentor": "Mira", "max_links": 2},
       {"graduate": "Cleo", "mentor": "Mira", "max_links": 2, "start": START}]}
    `
  (back, start) = each((8000, 11_000), (4_000_000_000, 4_000_000_000))
  expect_brief_of_json(file.replace("BACK", "{back}").replace("START", "{start}"), [
    "Ada seeking Mira: the mentor declined",
    "Cleo -> Ben -> Mira",
  ])
}

test "a mentor's place that's only held isn't reported as gone" with scenarios {
  file = `
    {"members": [
       {"name": "Ada", "favors": 0, "contacts": ["Ben"], "offline": [{"from": 30, "until": 5000}]},
       {"name": "Ben", "favors": 1, "contacts": ["Ada", "Mira"],
        "offline": [{"from": 4000, "until": 9000}]},
       {"name": "Cleo", "favors": 0, "contacts": ["Mira"]},
       {"name": "Mira", "favors": 1, "contacts": ["Ben", "Cleo"], "is_mentor": true}],
     "requests": [
       {"graduate": "Ada", "mentor": "Mira", "max_links": 2},
       {"graduate": "Cleo", "mentor": "Mira", "max_links": 1, "start": 100}]}
    `
  expect_brief_of_json(file, [
    "Ada seeking Mira: a chain was found, but no answer came back along it",
    "Cleo seeking Mira: the mentor's place is held for another search",
  ])
}

test "a mentor who has spent every favor, or offered none, has no place free" with scenarios {
  file = `
    {"members": [
       {"name": "Ada", "favors": 0, "contacts": ["Mira"]},
       {"name": "Cleo", "favors": 0, "contacts": ["Mira"]},
       {"name": "Dev", "favors": 0, "contacts": ["Mira"]},
       {"name": "Mira", "favors": 1, "contacts": ["Ada", "Cleo", "Dev"], "is_mentor": true},
       {"name": "Noor", "favors": 0, "contacts": [], "is_mentor": true}],
     "requests": [
       {"graduate": "Dev", "mentor": "Mira", "max_links": 1, "start": 6000},
       {"graduate": "Ada", "mentor": "Mira", "max_links": 1},
       {"graduate": "Cleo", "mentor": "Mira", "max_links": 1, "start": 100},
       {"graduate": "Cleo", "mentor": "Noor", "max_links": 1}]}
    `
  expect_brief_of_json(file, [
    "Dev seeking Mira: the mentor has no place free",
    "Ada -> Mira",
    "Cleo seeking Mira: the mentor has no place free",
    "Cleo seeking Noor: the mentor has no place free",
  ])
}

// With these seeds, Mira's no is lost, and its repeat arrives while Ada rests between sweeps.
test "a mentor's no ends their turn as it arrives, even after its round" with scenarios {
  file = `
    {"members": [
       {"name": "Ada", "favors": 0, "contacts": ["Mira"], "offline": [{"from": 12, "until": 20}]},
       {"name": "Mira", "favors": 1, "contacts": ["Ada"], "is_mentor": true, "declines": ["Ada"],
        "offline": [{"from": 20, "until": 2000}]}],
     "requests": [{"graduate": "Ada", "mentor": "Mira", "max_links": 1}]}
    `
  with_tool(() => {
    lines = run_command("run - --seed 58 --trace", input: file).stdout.lines()
    expect lines.has("tick 27 [Ada seeking Mira, round 1] Mira to Ada: no, thank you (repeat)")
    expect lines.has("  Ada seeking Mira: the mentor declined (tick 27)")
  })
}

test "a late no doesn't cost the graduate her second choice" with scenarios {
  file = `
    {"members": [
       {"name": "Mira", "favors": 1, "contacts": ["Ada"], "is_mentor": true, "declines": ["Ada"],
        "offline": [{"from": 20, "until": 2000}]},
       {"name": "Ada", "favors": 1, "contacts": ["Mira", "Noor"],
        "offline": [{"from": 12, "until": 20}]},
       {"name": "Noor", "favors": 1, "contacts": ["Ada", "Cleo"], "is_mentor": true},
       {"name": "Cleo", "favors": 1, "contacts": ["Noor"]}],
     "requests": [
       {"graduate": "Ada", "mentors": ["Mira", "Noor"], "max_links": 1},
       {"graduate": "Cleo", "mentor": "Noor", "max_links": 1, "start": 300}]}
    `
  expect_brief_of_json(
    file,
    [
      "Ada -> Noor; not Mira: the mentor declined",
      "Cleo seeking Noor: the mentor has no place free",
    ],
    command: "run - --brief --seed 11",
  )
}

test "no place free is the reason, even after word that the place was held" with scenarios {
  file = `
    {"members": [
       {"name": "Ada", "favors": 1, "contacts": ["Mira"]},
       {"name": "Mira", "favors": 1, "contacts": ["Ada", "Cleo"], "is_mentor": true,
        "offline": [{"from": 150, "until": 2000}]},
       {"name": "Cleo", "favors": 1, "contacts": ["Mira"]}],
     "requests": [
       {"graduate": "Ada", "mentor": "Mira", "max_links": 1},
       {"graduate": "Cleo", "mentor": "Mira", "max_links": 1, "start": 12}]}
    `
  expect_brief_of_json(
    file,
    ["Ada -> Mira", "Cleo seeking Mira: the mentor has no place free"],
    command: "run - --brief --seed 12",
  )
}

test "no place free outlasts the mentor's silence, but not a withdrawal" with scenarios {
  file = `
    {"members": [
       {"name": "Ada", "favors": 1, "contacts": ["Mira"]},
       {"name": "Mira", "favors": 0, "contacts": ["Ada"], "is_mentor": true,
        "offline": [{"from": 100, "until": 2000}]}],
     "requests": [{"graduate": "Ada", "mentor": "Mira", "max_links": 1 MORE}]}
    `
  (more, reason) =
    each(("", "the mentor has no place free"), (`, "withdraw": 400`, "the graduate withdrew"))
  expect_brief_of_json(file.replace("MORE", more), ["Ada seeking Mira: {reason}"])
}

// Mira's place is held for Ada, who comes back and withdraws between Cleo's last two sweeps.
const held_until_withdrawn = `
  {"members": [
     {"name": "Ada", "favors": 1, "contacts": ["Mira"], "offline": [{"from": 10, "until": 650}]},
     {"name": "Mira", "favors": 1, "contacts": ["Ada", "Cleo"], "is_mentor": true},
     {"name": "Cleo", "favors": 1, "contacts": ["Mira"]}],
   "requests": [
     {"graduate": "Ada", "mentor": "Mira", "max_links": 1, "withdraw": 650},
     {"graduate": "Cleo", "mentor": "Mira", "max_links": 1, "start": 50}]}
  `

// With this seed, Cleo's last invitation is repeated, and Mira's second answer is that she's free.
test "a place isn't called held after a newer answer that it's free" with scenarios {
  expect_brief_of_json(
    held_until_withdrawn,
    ["Ada seeking Mira: the graduate withdrew", "Cleo -> Mira"],
    command: "run - --brief --seed 537",
  )
}

test "a place that's held for a withdrawn request is had in the last sweep" with scenarios {
  expect_brief_of_json(held_until_withdrawn, [
    "Ada seeking Mira: the graduate withdrew",
    "Cleo -> Mira",
  ])
}

// Ada, Ben and Dev each withdraw while a call for consent is on its way down a long chain, through
// Mira to a mentor who declines. Cleo knows Mira, and starts after they've all withdrawn.
fn after_long_chains() -> Text {
  var members: List<MemberEntry> = [
    MemberEntry { name: "Cleo", favors: 1, contacts: ["Mira"] },
    MemberEntry { name: "Mira", favors: 1, contacts: ["Cleo"], is_mentor: true },
  ]
  var requests = List<RequestEntry>()
  for (graduate, mentor, links, start) in [
    (Name("Ada"), Name("Noor"), 61, 17_323),
    (Name("Ben"), Name("Omar"), 141, 13_892),
    (Name("Dev"), Name("Pia"), 221, 10_661),
  ] {
    introducers = List.filled_by(links - 2, at => Name("{graduate[..1]}{at + 1}"))
    line = [graduate] + introducers + [Name("Mira")]
    for at in 0..links - 1 {
      contacts: List<Name> = if at == 0 { [line[1]] } else { [line[at - 1], line[at + 1]] }
      members.push(MemberEntry { name: line[at], favors: 1, contacts })
    }

    members[1].contacts.extend([line[links - 2], mentor])
    declines: List<Name> = [graduate]
    members.push(MemberEntry {
      name: mentor,
      favors: 1,
      contacts: ["Mira"],
      is_mentor: true,
      declines,
    })

    requests.push(RequestEntry {
      graduate,
      mentor,
      max_links: links,
      start: u32(start),
      withdraw: 20_030,
    })
  }

  requests.push(RequestEntry { graduate: "Cleo", mentor: "Mira", max_links: 1, start: 20_140 })
  json.encode(File { members, requests })
}

test "requests withdrawn on long chains don't cost a later one its mentor" with scenarios {
  expect_brief_of_json(after_long_chains(), [
    "Ada seeking Noor: the graduate withdrew",
    "Ben seeking Omar: the graduate withdrew",
    "Dev seeking Pia: the graduate withdrew",
    "Cleo -> Mira",
  ])
}

fn entry_of(file: File, name: Str) -> MemberEntry {
  file.members.first_where(entry => entry.name == name) else panic("no such member")
}

// The proofs start after the JSON is read, and stop before the report is worded. So this works from
// nothing but the file and the printed names.
test "each printed introduction is one that the file allows" (seed: Int) with scenarios {
  file =
    invent.make(invent.Plan { members: 30, requests: 15, choices: each(1, 3), max_links: 3, seed })
  with_tool(() => {
    output = run_command("run - --repeats 50", input: json.encode(file)).stdout
    endings = output.lines().filter(line => line.starts_with("  "))
    expect endings.size == 15

    var helpers = List<Text>()
    for line in endings.filter(ending => ending.contains(" -> ")) {
      parts = line.trim().cut_text(" (tick").0.split_text("; not ").list()
      people = parts[0].split_text(" -> ").map(name => entry_of(file, name))
      (graduate, mentor) = (people[0].name, people[people.size - 1].name)
      tried = parts[1..].map(part => entry_of(file, part.cut(':').0).name) + [mentor]
      expect file.requests.any(
        asked => asked.graduate == graduate
          and asked.choices().first_items(tried.size) == tried
          and people.size - 1 <= asked.max_links
      )

      for at in 1..people.size {
        (previous, helper) = (people[at - 1], people[at])
        helpers.push(helper.name)
        expect helper.contacts.has(previous.name) and previous.contacts.has(helper.name)
        expect not helper.declines.has(graduate) and not helper.declines.has(mentor)
        expect helpers.count(name => name == helper.name) <= helper.favors
      }
    }

    expect output.contains("did {helpers.size} favor")
  })
}
