import ./samples { bob, mentor, request_within }

fn first() -> Request { request_within(3) }
fn second() -> Request { Request(bob, [mentor], 3) }

fn first_in(number: Int) -> Round {
  Round { request: first(), mentor, number, sweep: 1, reach: 3 }
}

fn holding_the_only_favor(round: Int) -> Favors {
  var favors = Favors(1)
  favors.hold(first_in(round))
  favors
}

expect not Favors(0).can_spare(first())

test "a held favor isn't offered to another request until it's freed" {
  var favors = holding_the_only_favor(round: 1)
  expect favors.can_spare(first()) and not favors.can_spare(second())

  favors.settle(first(), 1, :unused)
  expect favors.can_spare(second())
}

test "a spent favor never comes back" {
  var favors = holding_the_only_favor(round: 2)
  favors.settle(first(), 2, :used)

  round = each(1, 2, 3)
  favors.hold(first_in(round))
  favors.settle(first(), round, :unused)
  expect favors.spent.has(first()) and favors.held.is_empty()
}

test "late messages from an earlier round don't free a newer hold" {
  var favors = holding_the_only_favor(round: 1)
  favors.hold(first_in(2))

  favors.hold(first_in(1))
  favors.settle(first(), 1, :unused)
  expect favors.is_held(first(), 2)
}
