import ./samples { ann, bob, chain_through, graduate, mentor, request_within }

test "a chain grows from the graduate to the mentor, and no further" {
  partial = chain_through(request_within(5), [ann])
  expect partial.links() == 1 and not partial.is_complete()

  whole = chain_through(request_within(5), [ann, mentor])
  expect whole.people == [graduate, ann, mentor] and whole.is_complete()
  expect whole.extended(bob) is none
}

test "nobody joins a chain twice" {
  expect chain_through(request_within(5), [ann, bob]).extended(each(graduate, ann, bob)) is none
}

test "a chain may reach the requested length, but not pass it" {
  expect chain_through(request_within(2), [ann]).extended(mentor) is not none
  expect chain_through(request_within(2), [ann, bob]).extended(mentor) is none
}
