import ./association { Association }

test "an invented association is valid, however small it is" (seed: Int) {
  members = each(2, 3, 13)
  alumni = Association.of(make(Plan { members, requests: members, choices: each(1..=5), seed }))
  expect alumni.members.size == members and alumni.requests.size == members
}

test "names stay distinct after every pair has been used" {
  file = make(Plan { members: 1000, requests: none })
  expect Set.of(file.members.map(entry => entry.name)).size == 1000 and file.requests.size == 200
}

test "nobody or everybody may go offline" {
  expect make(Plan { requests: none, offline: 0 }).members.all(m => m.offline.is_empty())
  expect make(Plan { requests: none, offline: 100 }).members.all(m => m.offline.size == 1)
}

test "each extra choice adds a mentor to every list that has one left, and changes nothing else" (
  seed: Int,
) {
  members = each(2, 13, 25, 60)
  plan = Plan { members, requests: members, choices: each(2..=5), seed }
  (more, fewer) = (make(plan), make(Plan { ..plan, choices: plan.choices - 1 }))
  expect more.members == fewer.members and more.requests.size == fewer.requests.size

  for at, entry in more.requests {
    (before, listed) = (fewer.requests[at], entry.choices())
    others = more.members.count(other => other.is_mentor and other.name != entry.graduate)
    expect listed.size == min(plan.choices, others) and Set.of(listed).size == listed.size
    expect listed.first_items(plan.choices - 1) == before.choices()
    expect RequestEntry { ..entry, mentor: before.mentor, mentors: before.mentors } == before
  }
}
