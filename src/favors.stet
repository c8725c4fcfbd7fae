// Keeps a member within their limit on favors. Joining a chain holds one, since the introduction
// may be made at any moment after that, and only the graduate's verdict frees it again.
import ./chain { Request }

// A hold is for one round of a search, so that a late verdict on an earlier round can't free it.
pub type Favor = held(round: Int) | spent

pub type Favors { pub readonly limit: Size, pub readonly given: Map<Request, Favor> }
  claim @given.size <= @limit

pub fn Favors.new(limit: Size) -> Favors { Favors { limit, given: Map() } }

// A request costs one favor, however many of its chains pass through this member.
pub fn Favors.can_spare(self, request: Request) -> Bool {
  @given.has(request) or @given.size < @limit
}

pub fn Favors.is_held(self, request: Request, round: Int) -> Bool {
  @given.get(request) == :held(round)
}

// The request's favor is spent, or is held for this round or a later one.
pub spec fn Favors.covers(self, request: Request, round: Int) -> Bool {
  match @given.get(request) {
    none => false
    some(:held(latest)) => round <= latest
    some(:spent) => true
  }
}

pub fn Favors.hold(edit self, request: Request, round: Int) {
  require @can_spare(request)
  claim @covers(request, round)

  is_newest = match @given.get(request) {
    none => true
    some(:held(earlier)) => earlier < round
    some(:spent) => false
  }

  if is_newest { @given[request] = :held(round) }
}

pub fn Favors.settle(edit self, request: Request, round: Int, was_used: Bool) {
  // A favor only comes back if it was held for this very round, and went unused.
  claim every other, favor in (old self).given {
    @given.has(other) or (other == request and favor == :held(round) and not was_used)
  }

  if not @is_held(request, round) { return }
  if was_used { @given[request] = :spent } else { @given.swap_remove(request) }
}
