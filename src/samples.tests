// People and requests that several modules' tests share.
import ./chain { Chain, Links, MemberId, Request }

pub const graduate = MemberId(0)
pub const ann = MemberId(1)
pub const bob = MemberId(2)
pub const mentor = MemberId(3)

pub fn request_within(max_links: Links) -> Request { Request(graduate, [mentor], max_links) }

// Returns the chain that leads from the request's graduate through these people, toward its first
// mentor.
pub fn chain_through(request: Request, people: [MemberId]) -> Chain {
  var grown = Chain(request, request.mentors[0])
  for person in people {
    grown = grown.extended(person) else panic("the chain has no room")
  }

  grown
}
