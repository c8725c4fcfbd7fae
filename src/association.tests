const sample = `
  {
    "members": [
      {"name": "Ada", "favors": 0, "contacts": ["Ben"]},
      {"name": "Ben", "is_mentor": true, "favors": 2, "contacts": [], "declines": ["Ada"],
       "offline": [{"from": 5, "until": 9}]}
    ],
    "requests": [{"graduate": "Ada", "mentor": "Ben", "max_links": 3, "start": 7}]
  }
  `

fn parse_edited(part: Str, replacement: Str) -> Association {
  expect sample.contains(part)
  Association.parse(sample.replace(part, replacement))
}

test "names become ids" {
  parsed = Association.parse(sample)
  (ada, ben) = (MemberId(0), MemberId(1))
  expect parsed.members[0].contacts == [ben] and parsed.name(ben) == "Ben"
  expect parsed.members[1] == Member {
    name: "Ben",
    favors: 2,
    contacts: [],
    declines: [ada],
    offline: [Outage { from: 5, until: 9 }],
  }

  expect parsed.requests
    == [Scheduled { request: Request { graduate: ada, mentor: ben, max_links: 3 }, start: 7 }]
}

test "every name belongs to exactly one member" {
  expect parse_edited(`"name": "Ben"`, `"name": "Ada"`) fails Problem.repeated_member("Ada")
  expect parse_edited(each(`["Ben"]`, `["Ada"]`), `["Cy"]`) fails Problem.unknown_member("Cy")
  expect parse_edited(`"mentor": "Ben"`, `"mentor": "Cy"`) fails Problem.unknown_member("Cy")
}

test "a request is for someone else who has volunteered, and is made once" {
  expect parse_edited("true", "false") fails Problem.not_a_mentor("Ben")
  expect parse_edited(`"graduate": "Ada"`, `"graduate": "Ben"`) fails Problem.own_mentor("Ben")
  expect parse_edited(
    "7}",
    `7}, {"graduate": "Ada", "mentor": "Ben", "max_links": 4}`,
  ) fails Problem.repeated_request("Ada", "Ben")
}

test "numbers out of range and unprintable names are refused" {
  expect parse_edited(`"max_links": 3`, `"max_links": 0`) fails json.Error { .. }
  expect parse_edited(`"favors": 2`, `"favors": -1`) fails json.Error { .. }
  expect parse_edited(`"until": 9`, `"until": 5`) fails json.Error { .. }
  expect parse_edited("Ada", each(" ", `A\nda`, `\u001b[2J`)) fails json.Error { .. }
}

test "a misspelled field is refused, so that a refusal can't be lost" {
  expect parse_edited("declines", "decline") fails json.Error { .. }
}
