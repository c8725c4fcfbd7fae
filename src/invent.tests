import ./association { Association }

test "an invented association is valid, however small it is" (seed: Int) {
  members = each(2, 3, 13)
  alumni = Association.of(make(Plan { members, requests: members, seed }))
  expect alumni.members.size == members and alumni.requests.size == members
}

test "names stay distinct after every pair has been used" {
  file = make(Plan { members: 1000, requests: none })
  expect Set.of(file.members.map(entry => entry.name)).size == 1000 and file.requests.size == 200
}

test "nobody or everybody may go offline" {
  expect make(Plan { requests: none, offline: 0 }).members.all(m => m.offline.is_empty())
  expect make(Plan { requests: none, offline: 100 }).members.all(m => m.offline.size == 1)
}
