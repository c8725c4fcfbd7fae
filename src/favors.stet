// Keeps a member within their limit on favors. Joining a chain holds one, since the introduction
// may be made at any moment after that, and only the graduate's verdict frees it again.
import ./chain { Request }
import ./message { Round, Verdict }

// A hold is for one round of a search, so that a late verdict on an earlier round can't free it.
pub type Favors {
  pub readonly limit: Size,
  pub readonly held: Map<Request, Round>,
  pub readonly spent: Set<Request>,
}
  claim @held.size + @spent.size <= @limit
  claim every request, round in @held { round.request == request and not @spent.has(request) }

pub fn Favors.new(limit: Size) -> Favors { Favors { limit, held: Map(), spent: Set() } }

// A request costs one favor, however many of its chains pass through this member.
pub fn Favors.can_spare(self, request: Request) -> Bool {
  @held.size + @spent.size < @limit or @held.has(request) or @spent.has(request)
}

// There's no favor to spare now, but a verdict could free one.
pub fn Favors.is_tied_up(self, request: Request) -> Bool {
  not @held.is_empty() and not @can_spare(request)
}

pub fn Favors.is_held(self, request: Request, round: Int) -> Bool {
  @held.get(request)?.number == round
}

// The request's favor is spent, or is held for this round or a later one.
pub spec fn Favors.covers(self, request: Request, round: Int) -> Bool {
  @spent.has(request) or (@held.get(request) is some(latest) and round <= latest.number)
}

pub fn Favors.hold(edit self, round: Round) {
  require @can_spare(round.request)
  claim @covers(round.request, round.number)

  if @spent.has(round.request) { return }
  if @held.get(round.request) is some(latest) and round.number <= latest.number { return }
  @held[round.request] = round
}

pub fn Favors.settle(edit self, request: Request, round: Int, verdict: Verdict) {
  // A favor only comes back if it was held for this very round, and went unused.
  claim every other in (old self).spent { @spent.has(other) }
  claim every other, during in (old self).held {
    @held.has(other)
      or @spent.has(other)
      or (other == request and during.number == round and verdict is not :used)
  }

  if not @is_held(request, round) { return }
  @held.swap_remove(request)
  if verdict is :used { @spent.add(request) }
}
