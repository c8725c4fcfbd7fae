// What the command says about a file that it can't accept. These files are given as text, since
// most of them can't be built from the types that would check them.
import server/scenarios { CommandResult, run_command }
import ../main { with_tool }

fn expect_refused(input: Str, complaint: Str) {
  with_tool(() => {
    refused = run_command(each("run -", "run - --brief"), input: input)
    expect refused.exit_code == 2 and refused.stdout == "" and refused.stderr.contains(complaint)
  })
}

// Ada seeks Mira through two introducers, who have these names.
fn with_introducers(first: Str, second: Str) -> Text {
  """
    \{"members": [
       \{"name": "Ada", "favors": 0, "contacts": ["{first}"]},
       \{"name": "{first}", "favors": 1, "contacts": ["Ada", "{second}"]},
       \{"name": "{second}", "favors": 1, "contacts": ["{first}", "Mira"]},
       \{"name": "Mira", "favors": 1, "contacts": ["{second}"], "is_mentor": true}],
     "requests": [\{"graduate": "Ada", "mentor": "Mira", "max_links": 3}]}
    """
}

// Ada knows two mentors, Mira and Noor.
fn with_requests(requests: [Str]) -> Text {
  """
    \{"members": [
       \{"name": "Ada", "favors": 0, "contacts": ["Mira", "Noor"]},
       \{"name": "Mira", "favors": 1, "contacts": ["Ada"], "is_mentor": true},
       \{"name": "Noor", "favors": 1, "contacts": ["Ada"], "is_mentor": true}],
     "requests": [{requests.join(", ")}]}
    """
}

test "a file is refused if someone is in it twice" with scenarios {
  (first, second) = each(
    ("Ben", "ben "),
    ("Jos\u{e9}", "Jose\u{301}"),
    ("Yıldız", "YILDIZ"),
    ("Ali", "ALİ"),
    ("İpek", "ipek"),
  )
  expect_refused(with_introducers(first, second), "two members are called")
}

test "a file is refused if a name reads as two people" with scenarios {
  expect_refused(with_introducers("Ben", "Cleo -> Dev"), "->")
}

test "a name that ends in a right-to-left mark is refused as an invisible character"
    with scenarios {
  input = with_introducers("Ben", "\u{5e9}\u{5e8}\u{5d4}\u{200f}")
  with_tool(() => {
    expect run_command("run - --brief", input: input) == CommandResult {
      exit_code: 2,
      stderr: "introduce: \"members[1].contacts[1]\": has an invisible or control character\n",
    }
  })
}

test "a file is refused if a graduate names a mentor twice" with scenarios {
  input = with_requests([
    `{"graduate": "Ada", "mentors": ["Mira", "Noor"], "max_links": 2}`,
    `{"graduate": "Ada", "mentor": "Noor", "max_links": 1}`,
  ])
  expect_refused(input, "Ada asks for Noor more than once")
}

test "a file is refused if a request has both a mentor and a list" with scenarios {
  request = `{"graduate": "Ada", "mentors": ["Noor"], "max_links": 2, "mentor": "Mira"}`
  expect_refused(with_requests([request]), "mentors")
}

test "a file is refused if a request is withdrawn as it starts" with scenarios {
  request = `{"graduate": "Ada", "mentor": "Mira", "max_links": 1, "start": 50, "withdraw": 50}`
  expect_refused(with_requests([request]), "withdraw")
}

test "a file is refused if a member's declines is misspelled" with scenarios {
  input = `
    {"members": [
       {"name": "Ada", "favors": 1, "contacts": ["Ben"]},
       {"name": "Ben", "favors": 1, "contacts": ["Ada", "Mira"], "decline": ["Ada"]},
       {"name": "Mira", "favors": 1, "contacts": ["Ben"], "is_mentor": true}],
     "requests": [{"graduate": "Ada", "mentor": "Mira", "max_links": 2}]}
    `
  expect_refused(input, "decline")
}
