// Stands in for the human behind an agent. The only way to learn what they want is to ask them.
import ./chain { MemberId, Request }

pub type Person { declines: Set<MemberId>, pub readonly asked: List<Request> }
  // Nobody is asked twice about the same request.
  claim every later in 0..@asked.size {
    every earlier in 0..later { @asked[earlier] != @asked[later] }
  }
  claim every method { @remembers(old self) }

// No question has been struck off the list, and the person still declines the same people.
pub spec fn Person.remembers(self, earlier: Person) -> Bool {
  earlier.asked.is_prefix_of(@asked) and identical(@declines, earlier.declines)
}

// This person turns down any request whose graduate or mentor is in `declines`.
pub fn Person.new(declines: [MemberId]) -> Person {
  Person { declines: Set.of(declines), asked: [] }
}

pub spec fn Person.is_willing(self, request: Request) -> Bool {
  not @declines.has(request.graduate) and not @declines.has(request.mentor)
}

pub fn Person.ask(edit self, request: Request) -> Bool {
  proved require not @asked.has(request)
  claim result == @is_willing(request)
  claim @asked == old @asked + [request]

  @asked.push(request)
  not (@declines.has(request.graduate) or @declines.has(request.mentor))
}
