// An agent's memory of what its owner has said, which spares them from being asked again.
import ./chain { Request }
import ./person { Person }

pub type Consents { pub readonly owner: Person, answers: Map<Request, Bool> }
  claim every request in @owner.asked { @answers.has(request) }
  // Every answer on file is one that the owner was asked for, and gave.
  claim every request, is_yes in @answers {
    @owner.asked.has(request) and is_yes == @owner.is_willing(request)
  }
  claim every method { @remembers(old self) }

// Every question is still on record, with its answer, whether that was yes or no.
pub spec fn Consents.remembers(self, earlier: Consents) -> Bool {
  @owner.remembers(earlier.owner) and every request: Request {
    if earlier.answers.has(request) { @answers.get(request) == earlier.answers.get(request) }
  }
}

pub fn Consents.new(take owner: Person) -> Consents {
  require owner.asked.is_empty()

  Consents { owner, answers: Map() }
}

pub fn Consents.has_agreed(self, request: Request) -> Bool { @answers.get(request) == true }

pub fn Consents.has_declined(self, request: Request) -> Bool { @answers.get(request) == false }

// Returns whether the owner agrees to the request, and asks them only the first time.
pub fn Consents.obtain(edit self, request: Request) -> Bool {
  claim result == (old self).owner.is_willing(request)
  claim result == @has_agreed(request)
  claim result != @has_declined(request)

  if @answers.get(request) is some(is_yes) { return is_yes }
  is_yes = @owner.ask(request)
  @answers[request] = is_yes
  is_yes
}
