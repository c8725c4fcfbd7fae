// Requests, and the chains of people that answer them.

pub type MemberId = distinct Int

// A chain's length counts its links, so one introducer makes two. The upper bound is only there to
// keep the timeouts, which grow with the length, from overflowing.
pub type Links = Int where 1 <= it <= 1_000_000_000

// The mentors are listed best first. Every message has its request, so they all share one list.
pub data Request { graduate: MemberId, mentors: Frozen<List<MemberId>>, max_links: Links }
  where mentors.size >= 1 and not mentors.has(graduate)

pub fn Request.new(graduate: MemberId, take mentors: List<MemberId>, max_links: Links) -> Request {
  Request { graduate, mentors: Frozen.of(mentors), max_links }
}

// The people who have agreed so far to help with one of a request's mentors, in order from the
// graduate.
pub type Chain {
  pub readonly request: Request,
  pub readonly mentor: MemberId,
  pub readonly people: List<MemberId>,
}
  claim @people.size >= 1 and @people[0] == @request.graduate
  // No chain exceeds the requested length.
  claim @people.size - 1 <= @request.max_links
  // Nobody appears twice in a chain.
  claim every later in 0..@people.size {
    every earlier in 0..later { @people[earlier] != @people[later] }
  }

pub fn Chain.new(request: Request, mentor: MemberId) -> Chain {
  Chain { request, mentor, people: [request.graduate] }
}

pub fn Chain.links(self) -> Int { @people.size - 1 }

pub fn Chain.last(self) -> MemberId { @people[@people.size - 1] }

pub fn Chain.is_complete(self) -> Bool { @last() == @mentor }

// Returns none if the member is already in the chain, or the chain can't grow.
pub fn Chain.extended(self, member: MemberId) -> Chain? {
  claim (result is none)
    == (@people.has(member) or @links() == @request.max_links or @is_complete())
  claim if result is some(longer) {
    longer.request == @request and longer.mentor == @mentor and longer.people == @people + [member]
  }

  if @people.has(member) or @links() >= @request.max_links or @is_complete() { return none }
  Chain { request: @request, mentor: @mentor, people: @people + [member] }
}
