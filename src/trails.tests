import ./samples { ann, bob, mentor, request_within }

fn trails_within(reach: Int) -> Trails {
  Trails { round: Round { request: request_within(9), mentor, number: 1, sweep: 1, reach } }
}

test "only a shorter trail replaces the one that's known" {
  var trails = trails_within(6)
  expect trails.improve(:mentor, Trail { via: ann, links: 3 })
  expect not trails.improve(:mentor, Trail { via: bob, links: each(3, 4) })
  expect trails.to_mentor?.via == ann

  expect trails.improve(:mentor, Trail { via: bob, links: 2 })
  expect trails.to_mentor?.via == bob and trails.to_graduate is none
}

test "the two ends' probes together cover exactly the reach" {
  reach = each(1..10)
  trails = trails_within(reach)
  var covered = 0
  for links in 0..20 {
    covered += End.all.count(end => trails.should_spread(end, links))
  }

  expect covered == reach
}

test "searches meet only where both trails fit in the reach" {
  var trails = trails_within(4)
  _ = trails.improve(:graduate, Trail { via: ann, links: 2 })
  expect trails.meeting() is none

  _ = trails.improve(:mentor, Trail { via: bob, links: 3 })
  expect trails.meeting() is none

  _ = trails.improve(:mentor, Trail { via: bob, links: 2 })
  expect trails.meeting() is some(met) and met.back.via == ann and met.onward.via == bob
}
