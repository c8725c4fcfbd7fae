import ./samples { ann, bob, graduate, mentor, request_within }

test "a yes is remembered" {
  var consents = Consents(Person([ann]))
  request = request_within(3)
  expect not consents.has_agreed(request, mentor) and not consents.has_declined(request, mentor)

  expect consents.obtain(request, mentor) and consents.obtain(request, mentor)
  expect consents.has_agreed(request, mentor) and consents.owner.asked == [request]
}

test "a no is remembered, whichever end the owner objects to" {
  var consents = Consents(Person([each(graduate, mentor)]))
  request = request_within(3)

  expect not consents.obtain(request, mentor) and not consents.obtain(request, mentor)
  expect consents.has_declined(request, mentor) and consents.owner.asked == [request]
}

test "an answer doesn't carry over to another request" {
  var consents = Consents(Person([bob]))

  expect consents.obtain(request_within(3), mentor)
  expect not consents.obtain(Request(bob, [mentor], 3), mentor)
  expect consents.owner.asked.size == 2
}

test "one answer says yes or no to each mentor, whichever of them prompts the question" {
  request = Request(graduate, [mentor, ann, bob], 3)
  (declined, answers) = each((ann, [true, false, true]), (graduate, [false, false, false]))
  var consents = Consents(Person([declined]))
  _ = consents.obtain(request, each(mentor, ann, bob))

  for at, listed in request.mentors {
    expect consents.has_declined(request, listed) != answers[at]
    expect consents.obtain(request, listed) == answers[at]
  }

  expect consents.owner.asked == [request]
}
