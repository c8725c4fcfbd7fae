// All that agents can say to each other. The only names in a message are its request's graduate
// and mentors, and the people in a chain. There's no place for an address book.
import ./chain { Chain, Links, MemberId, Request }

// Time is counted in ticks. A message takes at least one, and agents expect it within this many.
// Only their timeouts depend on that, so a later one can spoil a round but can't break a rule.
pub const max_delay = 3

// One attempt at a request, which looks for a chain of at most `reach` links to the mentor whose
// turn it is. If its chain falls through, the next round has the same mentor, sweep and reach.
pub data Round { request: Request, mentor: MemberId, number: Int, sweep: Int, reach: Links }
  where request.mentors.has(mentor)

pub fn Round.has_end(self, member: MemberId) -> Bool {
  member == @request.graduate or member == @mentor
}

// How long a round can take: the invitation and its reply, the probes' way out and back, and the
// way along the chain and back.
pub fn Round.duration(self) -> Int { (2 + (@reach + 1) + 2 * @reach) * max_delay + 1 }

pub type End = graduate | mentor

pub type Refusal = declined | no_favor

// A mentor is only full once every favor is spent, since one that's held may still come free.
pub type Place = free | held | full

// A leftover is an unused favor whose request has ended, and so can never need it again.
pub type Verdict = used | unused | leftover

// A mentor numbers their answers about each request, since those can arrive in any order.
pub type Body =
  | invite                      // graduate to mentor: start searching from your end
  | answer(Place, number: Int)  // mentor to graduate: I have, if my place is free
  | declined                    // mentor to graduate
  | probe(End, links: Int)      // between contacts: I'm this many links from that end
  | ask(Chain)                  // along the chain: these people agree, so do you?
  | turned_back(Refusal)        // back along the chain, without saying who refused
  | agreed(Chain)               // mentor to graduate: everyone has
  | inquiry                     // to the graduate: was my favor used?
  | verdict(Verdict)

pub fn Body.chain(self) -> read Chain? {
  match self {
    :ask(carried) | :agreed(carried) => carried
    :invite | :answer(_, _) | :declined | :probe(_, _) | :turned_back(_) => none
    :inquiry | :verdict(_) => none
  }
}

pub data Message { round: Round, body: Body }
  where if body.chain() is some(carried) {
    carried.request == round.request and carried.mentor == round.mentor
  } else {
    true
  }

// A message has no part but the ones that are listed here, so it has no place for a list of names,
// such as those of the contacts that an agent has heard from. A new field or case fails this proof.
// Before you list it, ask what it could give away.
pub proof fn has_no_other_part(a: Message, b: Message) {
  require is_same_request(a.round.request, b.round.request)
  require a.round.mentor == b.round.mentor and a.round.number == b.round.number
  require a.round.sweep == b.round.sweep and a.round.reach == b.round.reach
  require say_the_same(a.body, b.body)
  claim identical(a, b)
}

spec fn is_same_request(a: Request, b: Request) -> Bool {
  a.graduate == b.graduate and a.mentors == b.mentors and a.max_links == b.max_links
}

spec fn say_the_same(a: Body, b: Body) -> Bool {
  match a {
    :ask(one) => b is :ask(other) and is_same_chain(one, other)
    :agreed(one) => b is :agreed(other) and is_same_chain(one, other)
    // These name nobody.
    :invite | :declined | :inquiry | :probe(:graduate | :mentor, _) => a == b
    :verdict(:used | :unused | :leftover) => a == b
    :answer(:free | :held | :full, _) | :turned_back(:declined | :no_favor) => a == b
  }
}

spec fn is_same_chain(a: Chain, b: Chain) -> Bool {
  is_same_request(a.request, b.request) and a.mentor == b.mentor and a.people == b.people
}
