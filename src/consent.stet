// An agent's memory of what its owner has said, which spares them from being asked again.
import ./chain { MemberId, Request }
import ./person { Person }

// An answer lists the mentors that the owner would help with.
pub type Consents { pub readonly owner: Person, answers: Map<Request, List<MemberId>> }
  claim every request in @owner.asked { @answers.has(request) }
  // Every answer on file is one that the owner was asked for, and gave.
  claim every request, answer in @answers {
    @owner.asked.has(request) and @owner.would_answer(request, answer)
  }
  claim every method { @remembers(old self) }

// Every question is still on record, with its answer, whether that was yes or no.
pub spec fn Consents.remembers(self, earlier: Consents) -> Bool {
  @owner.remembers(earlier.owner) and every request: Request {
    if earlier.answers.has(request) {
      identical(@answers.get(request), earlier.answers.get(request))
    }
  }
}

pub fn Consents.new(take owner: Person) -> Consents {
  require owner.asked.is_empty()

  Consents { owner, answers: Map() }
}

pub fn Consents.has_agreed(self, request: Request, mentor: MemberId) -> Bool {
  @answers.get(request) is some(answer) and answer.has(mentor)
}

pub fn Consents.has_declined(self, request: Request, mentor: MemberId) -> Bool {
  @answers.get(request) is some(answer) and not answer.has(mentor)
}

// Returns whether the owner agrees to help with this mentor. They're only asked the first time that
// the request comes by, since their answer covers its whole list.
pub fn Consents.obtain(edit self, request: Request, mentor: MemberId) -> Bool {
  claim result == (request.mentors.has(mentor) and (old self).owner.is_willing(request, mentor))
  claim result == @has_agreed(request, mentor)
  claim result != @has_declined(request, mentor)

  if not @answers.has(request) { @answers[request] = @owner.ask(request) }
  @has_agreed(request, mentor)
}
