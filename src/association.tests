import random

const sample = `
  {
    "members": [
      {"name": "Ada", "favors": 0, "contacts": ["Ben"]},
      {"name": "Ben", "is_mentor": true, "favors": 2, "contacts": [], "declines": ["Ada"],
       "offline": [{"from": 5, "until": 9}]}
    ],
    "requests": [{"graduate": "Ada", "mentor": "Ben", "max_links": 3, "start": 7}]
  }
  `

fn parse_edited(part: Str, replacement: Str) -> Association {
  expect sample.contains(part)
  Association.parse(sample.replace(part, replacement))
}

test "names become ids" {
  parsed = Association.parse(sample)
  (ada, ben) = (MemberId(0), MemberId(1))
  expect parsed.members[0].contacts == [ben] and parsed.name(ben) == "Ben"
  expect parsed.members[1] == Member {
    name: "Ben",
    favors: 2,
    contacts: [],
    declines: [ada],
    offline: [Outage { from: 5, until: 9 }],
  }

  expect parsed.requests == [Scheduled { request: Request(ada, [ben], 3), start: 7 }]
}

test "every name belongs to exactly one member" {
  expect parse_edited(`"name": "Ben"`, `"name": "Ada"`) fails Problem.repeated_member("Ada")
  expect parse_edited(each(`["Ben"]`, `["Ada"]`), `["Cy"]`) fails Problem.unknown_member("Cy")
  expect parse_edited(`"mentor": "Ben"`, `"mentor": "Cy"`) fails Problem.unknown_member("Cy")
}

fn of_names(names: [Name]) -> Association {
  members = names.map(name => MemberEntry { name, favors: 0, contacts: [] })
  Association.of(File { members, requests: [] })
}

test "case, whitespace at either end and the way an accent is typed don't make another person" {
  spelling = each("Jos\u{e9}", "jos\u{e9}", "JOS\u{c9}", "Jose\u{301}", "JOSE\u{301}")
  twin = Name("{each("", " ", "\u{a0}")}{spelling}{each("", "  ", "\u{3000}")}")
  expect of_names(["Jos\u{e9}", "Ada", twin]) fails Problem.repeated_member(_)
  expect of_names([twin, "Ada", "Jos\u{e9}"]) fails Problem.repeated_member(_)
}

test "an accent, or a space inside a name, makes another person" {
  expect of_names(["Jose", "Jos\u{e9}", "Jose\u{300}", "Jo se", "Jo  se"]).members.size == 5
}

// Each row has ways to write one letter, and no two rows are the same letter.
const spellings: [[Str]] = [
  ["i", "I", "ı", "İ", "I\u{307}", "i\u{307}"],
  ["í", "Í", "i\u{301}", "ı\u{301}", "İ\u{301}"],
  ["î", "Î", "I\u{302}", "ı\u{302}"],
  ["ị", "Ị", "ı\u{323}", "İ\u{323}", "I\u{323}\u{307}"],
  ["z", "Z"],
  ["ż", "Ż", "z\u{307}"],
  ["c", "C"],
  ["ç", "Ç", "C\u{327}"],
  ["ß", "ss", "SS"],
]

fn spell(edit rng: random.Rng, letters: [Int]) -> Name {
  Name(letters.map(letter => spellings[letter][rng.below(spellings[letter].size)]).join(""))
}

test "two names are one person's just when they have the same letters" (seed: Int) {
  var rng = random.new(seed)
  letters = List.filled_by(rng.between(1, 4), _ => rng.below(spellings.size))
  for at in 0..letters.size {
    for letter in 0..spellings.size {
      var others = copy letters
      others[at] = letter
      names = [spell(edit rng, letters), spell(edit rng, others)]
      if others == letters {
        expect of_names(names) fails Problem.repeated_member(_)
      } else {
        expect of_names(names).members.size == 2
      }
    }
  }
}

test "a name is kept, and has to be referred to, exactly as it's entered" {
  expect parse_edited("Ben", " Be\u{301}N ").name(MemberId(1)) == " Be\u{301}N "
  expect parse_edited(`["Ben"]`, `["ben"]`) fails Problem.unknown_member("ben")
}

test "a name can't contain an arrow, but may contain its halves" {
  expect parse_edited("Ada", each("A->da", "->", "Ada->")) fails json.Error { .. }
  expect parse_edited("Ada", ">A- >da-").name(MemberId(0)) == ">A- >da-"
}

test "a request is for someone else who has volunteered, and is made once" {
  expect parse_edited("true", "false") fails Problem.not_a_mentor("Ben")
  expect parse_edited(`"graduate": "Ada"`, `"graduate": "Ben"`) fails Problem.own_mentor("Ben")
  expect parse_edited(
    "7}",
    `7}, {"graduate": "Ada", "mentor": "Ben", "max_links": 4}`,
  ) fails Problem.repeated_request("Ada", "Ben")
}

test "numbers out of range and unprintable names are refused" {
  expect parse_edited(`"max_links": 3`, `"max_links": 0`) fails json.Error { .. }
  expect parse_edited(`"favors": 2`, `"favors": -1`) fails json.Error { .. }
  expect parse_edited(`"until": 9`, `"until": 5`) fails json.Error { .. }
  expect parse_edited("Ada", each(" ", `A\nda`, `\u001b[2J`)) fails json.Error { .. }
}

fn complaint_about_name(name: Str) -> Text {
  _ = json.decode<Name>(json.encode(name)) catch json.Error(e) { return "{e}" }
  "accepted"
}

// This range has every control character, line break and mark of direction.
test "whatever is in a name, the complaint about it is true" {
  for code in 0..0x2100 {
    odd = Char.of(u32(code)) else panic("not a character")
    for name in ["{odd}", "{odd}Ada", "A{odd}da", "Ada{odd}"] {
      complaint = complaint_about_name(name)
      if name.chars.all(c => c.is_space()) or odd is '\n' | '\r' {
        expect complaint.ends_with("must be one line of text, and not blank")
      } else if odd.is_unsafe_to_print() {
        expect complaint.ends_with("has an invisible or control character")
      } else {
        expect complaint == "accepted"
      }
    }
  }
}

test "a misspelled field is refused, so that a refusal can't be lost" {
  expect parse_edited("declines", "decline") fails json.Error { .. }
}

// Reads a request from A with these fields. A to G are volunteers, and H isn't.
fn parse_request(fields: Str) -> Request {
  members = "A B C D E F G H".words()
    .map(name => MemberEntry { name, is_mentor: name != "H", favors: 1, contacts: [] })
  requests = `"requests":[{"graduate": "A", FIELDS, "max_links": 2}]`.replace("FIELDS", fields)
  file = json.encode(File { members, requests: [] }).replace(`"requests":[]`, requests)
  Association.parse(file).requests[0].request
}

fn complaint_about(fields: Str) -> Text {
  _ = parse_request(fields) catch json.Error(e) { return "{e}" }
  "accepted"
}

test "a list of mentors keeps its order, and a list of one is the same as a mentor" {
  expect parse_request(`"mentors": ["F", "B", "E", "C", "D"]`).mentors.map(id => Int(id))
    == [5, 1, 4, 2, 3]
  expect parse_request(`"mentors": ["B"]`) == parse_request(`"mentor": "B"`)
}

test "a request has a mentor or a list of one to five, and not both" {
  fields = each(
    `"start": 0`,
    `"mentor": "B", "mentors": ["B"]`,
    `"mentor": "B", "mentors": []`,
    `"mentor": "B", "mentors": null`,
    `"mentors": []`,
    `"mentors": "B"`,
    `"mentors": ["B", "C", "D", "E", "F", "G"]`,
  )
  expect complaint_about(fields).contains("mentors")
  expect parse_request(`"mentor": null, "mentors": ["B"]`) fails json.Error { .. }
}

test "every name on a list is checked" {
  expect parse_request(`"mentors": ["B", "Z"]`) fails Problem.unknown_member("Z")
  expect parse_request(`"mentors": ["B", "A"]`) fails Problem.own_mentor("A")
  expect parse_request(`"mentors": ["B", "H"]`) fails Problem.not_a_mentor("H")
  expect parse_request(`"mentors": ["B", "C", "B"]`) fails Problem.repeated_request("A", "B")
}

test "a request may be withdrawn at any later tick" {
  tick = u32(each(8, 4_294_967_295))
  expect parse_edited("7}", "7, \"withdraw\": {tick}}").requests[0].withdraw == tick
}

test "a withdraw that isn't a later tick is refused, and the message names the field" {
  tick = each("7", "6", "0", "-1", "4294967296", "1e30", "8.5", "null", "true", `"8"`, "[8]", `{}`)
  expect complaint_about(`"mentor": "B", "start": 7, "withdraw": ` + tick).contains("withdraw")
  expect complaint_about(`"mentor": "B", "withdraw": 0`).contains("withdraw")
}
