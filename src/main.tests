// These tests run the real main on a simulated machine, and cover its options and what it prints.
// The files in cases/ use the helpers here to try how searches end, one subject to a file.
import server/scenarios { CommandResult, run_command }
import ./association { File, MemberEntry }
import ./towns { Town, named_town }

pub const example: [u8] = embed "../examples/alumni.json"

pub fn with_tool(scene: fn()) {
  scenarios.run(main, autostart: false, files: [("alumni.json", example.utf8_lossy())], scene)
}

// Returns what `run` prints for the town. It has to succeed, with nothing on standard error.
pub fn output_for(file: Town, options: Str = "") -> Text {
  var output = ""
  with_tool(() => {
    ran = run_command("run - {options}", input: json.encode(file.file()))
    expect ran == CommandResult { stdout: ran.stdout }
    output = ran.stdout
  })

  output
}

pub fn expect_brief(file: Town, lines: [Str], options: Str = "") {
  expect output_for(file, "--brief {options}") == lines.join("\n") + "\n"
}

const example_report = """
  Introductions: 2
    Ada -> Cleo -> Dev -> Mira (tick 78, after 1 refusal)
    Esme -> Gus -> Omar (tick 470)

  Other searches: 3
    Finn seeking Noor: the mentor declined (tick 66)
    Esme seeking Noor: no chain of available people was found within 3 links (tick 681)
    Finn seeking Mira: the mentor has no place free (tick 927)

  People were asked 9 questions, and did 5 favors.
  Agents sent 137 messages. The network repeated 15, and lost 14 to offline agents.

  """

// ---- Reading a file ----

test "the example gives the same report from a file and from standard input" with scenarios {
  with_tool(() => {
    expect run_command("run alumni.json") == CommandResult { stdout: example_report }
    expect run_command("run -", input: example) == CommandResult { stdout: example_report }
  })
}

test "an empty association has nothing to report" with scenarios {
  with_tool(() => {
    output = run_command("run -", input: `{"members": [], "requests": []}`).stdout
    expect output.starts_with("Introductions: 0\n\nOther searches: 0\n")
    expect run_command("run - --brief", input: `{"members": [], "requests": []}`)
      == CommandResult {}
  })
}

test "bad input exits with 2" with scenarios {
  with_tool(() => {
    expect run_command("run x")
      == CommandResult { exit_code: 2, stderr: "introduce: \"x\": no such file or folder\n" }
    expect run_command("run -", input: example.utf8_lossy().replace(`["Dev"]`, `["Zed"]`))
      == CommandResult { exit_code: 2, stderr: "introduce: no member is called Zed\n" }
    expect run_command("run -", input: "\{").exit_code == 2
    expect run_command("run alumni.json --repeats 101").exit_code == 2
  })
}

// ---- The report and the trace ----

test "the trace has a line for every message, and then the same report" with scenarios {
  with_tool(() => {
    output = run_command("run alumni.json --trace").stdout
    lines = (output.strip_suffix(example_report) else panic("the report changed")).lines()
    expect lines.size == 137 + 15
    expect lines.count(line => line.contains("(repeat)")) == 15
    expect lines.count(line => line.contains("(lost: offline)")) == 14
    expect lines.any(line => line.ends_with("Ben to Ada: someone declined"))
    expect lines.any(line => line.ends_with("Cleo to Dev: will you join Ada -> Cleo?"))
  })
}

test "repeating every message troubles nobody further" with scenarios {
  with_tool(() => {
    output = run_command("run alumni.json --repeats 100").stdout
    expect output.contains("Introductions: 2\n") and output.contains("did 5 favors")
    expect output.contains("asked 9 questions")
  })
}

const example_brief = """
  Ada -> Cleo -> Dev -> Mira
  Esme -> Gus -> Omar
  Finn seeking Noor: the mentor declined
  Esme seeking Noor: no chain of available people was found within 3 links
  Finn seeking Mira: the mentor has no place free

  """

test "a brief report takes the whole one's place, after any trace" with scenarios {
  with_tool(() => {
    expect run_command("run alumni.json --brief") == CommandResult { stdout: example_brief }
    expect run_command("run alumni.json --brief --trace").stdout
      == run_command("run alumni.json --trace").stdout.replace(example_report, example_brief)
  })
}

test "a brief report keeps a name's accents and parentheses" with scenarios {
  var file = named_town("Ada-Jose (2019)-José (2019)-Mira", without_favors: ["Ada"])
  file.ask("Ada", "Mira", 3)
  expect_brief(file, ["Ada -> Jose (2019) -> José (2019) -> Mira"])
}

fn entry_of(file: File, name: Str) -> MemberEntry {
  file.members.first_where(entry => entry.name == name) else panic("no such member")
}

// The proofs start after the JSON is read, and stop before the report is worded. So this works from
// nothing but the file and the printed names.
test "each printed introduction is one that the file allows" (seed: Int) with scenarios {
  file =
    invent.make(invent.Plan { members: 30, requests: 15, choices: each(1, 3), max_links: 3, seed })
  with_tool(() => {
    output = run_command("run - --repeats 50", input: json.encode(file)).stdout
    endings = output.lines().filter(line => line.starts_with("  "))
    expect endings.size == 15

    var helpers = List<Text>()
    for line in endings.filter(ending => ending.contains(" -> ")) {
      parts = line.trim().cut_text(" (tick").0.split_text("; not ").list()
      people = parts[0].split_text(" -> ").map(name => entry_of(file, name))
      (graduate, mentor) = (people[0].name, people[people.size - 1].name)
      tried = parts[1..].map(part => entry_of(file, part.cut(':').0).name) + [mentor]
      expect file.requests.any(
        asked => asked.graduate == graduate
          and asked.choices().first_items(tried.size) == tried
          and people.size - 1 <= asked.max_links
      )

      for at in 1..people.size {
        (previous, helper) = (people[at - 1], people[at])
        helpers.push(helper.name)
        expect helper.contacts.has(previous.name) and previous.contacts.has(helper.name)
        expect not helper.declines.has(graduate) and not helper.declines.has(mentor)
        expect helpers.count(name => name == helper.name) <= helper.favors
      }
    }

    expect output.contains("did {helpers.size} favor")
  })
}

// ---- Inventing a file ----

test "what invent prints can be run" with scenarios {
  with_tool(() => {
    invented = run_command("invent --members 30 --requests 7").stdout
    output = run_command("run -", input: invented).stdout
    expect output.lines().count(line => line.starts_with("  ")) == 7
    expect run_command("invent --members 3 --requests 4").exit_code == 2
  })
}

test "invent lists from one to five mentors, and writes a single one without a list"
    with scenarios {
  with_tool(() => {
    plain = run_command("invent")
    expect run_command("invent --choices 1") == plain and not plain.stdout.contains("mentors")
    expect run_command("invent --choices {each(0, 6)}").exit_code == 2

    invented = run_command("invent --requests 7 --choices 5").stdout
    expect invented.count(`"mentors"`) == 7
    expect run_command("run - --brief", input: invented).stdout.lines().size == 7
  })
}
