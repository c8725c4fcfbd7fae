// Stands in for the human behind an agent. The only way to learn what they want is to ask them.
import ./chain { MemberId, Request }

pub type Person { declines: Set<MemberId>, pub readonly asked: List<Request> }
  // Nobody is asked twice about the same request.
  claim every later in 0..@asked.size {
    every earlier in 0..later { @asked[earlier] != @asked[later] }
  }
  claim every method { @remembers(old self) }

// No question has been struck off the list, and the person still declines the same people.
pub spec fn Person.remembers(self, earlier: Person) -> Bool {
  earlier.asked.is_prefix_of(@asked) and identical(@declines, earlier.declines)
}

// This person won't help with a graduate or a mentor who is in `declines`.
pub fn Person.new(declines: [MemberId]) -> Person {
  Person { declines: Set.of(declines), asked: [] }
}

pub spec fn Person.is_willing(self, request: Request, mentor: MemberId) -> Bool {
  not @declines.has(request.graduate) and not @declines.has(mentor)
}

pub spec fn Person.would_answer(self, request: Request, answer: [MemberId]) -> Bool {
  every mentor: MemberId {
    answer.has(mentor) == (request.mentors.has(mentor) and @is_willing(request, mentor))
  }
}

// Returns those of the request's mentors that the person would help with.
pub fn Person.ask(edit self, request: Request) -> List<MemberId> {
  proved require not @asked.has(request)
  claim @would_answer(request, result)
  claim @asked == old @asked + [request]

  @asked.push(request)
  if @declines.has(request.graduate) { return [] }
  request.mentors.filter(mentor => not @declines.has(mentor))
}
