// What one agent remembers of one round: which contact leads toward each end, and how far that is.
// Probes carry no names, so a route exists only as these trails, one link in each agent.
import ./chain { MemberId }
import ./message { End, Round }

// `via` is none at the end itself.
pub data Trail { via: MemberId?, links: Int }

// How far the round's call for consent has got, as this agent has seen it.
pub type Call = not_seen | came_from(MemberId) | turned_back

pub data Trails {
  round: Round,
  to_graduate: Trail? = none,
  to_mentor: Trail? = none,
  call: Call = :not_seen,
}

// Keeps the trail if it's the shortest so far, and returns whether it was. Probes can overtake each
// other, so the first to arrive may have come the long way.
pub fn Trails.improve(edit self, end: End, trail: Trail) -> Bool {
  edit best = if end is :graduate { @to_graduate } else { @to_mentor }
  if best is some(known) and known.links <= trail.links { return false }
  best = trail
  true
}

// Each end's probes cover half of the round's reach.
pub fn Trails.should_spread(self, end: End, links: Int) -> Bool {
  match end {
    :graduate => links < @round.reach.ceil_div(2)
    :mentor => links < @round.reach / 2
  }
}

// Where the two searches have met: the way back to the graduate, and the way on to the mentor.
pub data Meeting { back: Trail, onward: Trail }

pub fn Trails.meeting(self) -> Meeting? {
  (back, onward) = (try @to_graduate, try @to_mentor)
  if back.links + onward.links <= @round.reach { Meeting { back, onward } } else { none }
}
