import ./samples { ann, bob, graduate, mentor, request_within }

test "a yes is remembered" {
  var consents = Consents(Person([ann]))
  request = request_within(3)
  expect not consents.has_agreed(request) and not consents.has_declined(request)

  expect consents.obtain(request) and consents.obtain(request)
  expect consents.has_agreed(request) and consents.owner.asked == [request]
}

test "a no is remembered, whichever end the owner objects to" {
  var consents = Consents(Person([each(graduate, mentor)]))
  request = request_within(3)

  expect not consents.obtain(request) and not consents.obtain(request)
  expect consents.has_declined(request) and consents.owner.asked == [request]
}

test "an answer doesn't carry over to another request" {
  var consents = Consents(Person([bob]))

  expect consents.obtain(request_within(3))
  expect not consents.obtain(Request { graduate: bob, mentor, max_links: 3 })
  expect consents.owner.asked.size == 2
}
