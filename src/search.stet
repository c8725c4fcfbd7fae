// The graduate's side of a request: which round to run next, and when to stop.
//
// A sweep is a series of rounds whose reach grows from one link to the requested length, so short
// chains are tried first and the probes spread no further than they have to. A refusal repeats the
// round without the person who refused. A sweep that comes to nothing is repeated after a rest, by
// which time agents may be back online, and favors may have been freed.
import splitmix
import ./chain { Chain, Links, MemberId, Request }
import ./message { Refusal, Round }

pub const max_sweeps = 3
const min_rest_ticks = 200

// Why a search ended with no introduction. This is what the graduate's agent saw in its last round.
pub type Reason =
  | mentor_declined
  | mentor_full
  | mentor_silent
  | never_met
  | refused
  | no_favor
  | went_quiet

pub type Outcome = introduced(Chain) | gave_up(Reason)

pub type Stage = resting | inviting | spreading | asking | blocked(Reason) | ended(Outcome)

pub type Event =
  | mentor_ready
  | mentor_unavailable(Refusal)
  | met
  | turned_back(Refusal)
  | agreed(Chain)
  | time_up

// What the agent has to do after an event.
pub type Next = wait | invite | spread | ask | rest | announce(Outcome)

pub type Search {
  pub readonly round: Round,
  pub readonly stage: Stage,
  pub readonly refusals: Int,
  sweep: Int,
}
  claim every pub method { @follows(old self) }

// A search never goes back to an earlier round, and never changes once it has ended.
pub spec fn Search.follows(self, earlier: Search) -> Bool {
  if earlier.stage is :ended(_) { return identical(self, earlier) }
  @round.request == earlier.round.request and @round.number >= earlier.round.number
}

// A new search is waiting for the reply to its first invitation.
pub fn Search.new(request: Request) -> Search {
  Search { round: Round { request, number: 1, reach: 1 }, stage: :inviting, refusals: 0, sweep: 1 }
}

pub fn Search.advance(edit self, round: Round, event: Event) -> Next {
  // An introduction is only ever a complete chain that came back during this round.
  claim if result is :announce(:introduced(whole)) {
    event == :agreed(whole) and whole.is_complete() and round == @round
  }

  // A search ends only once.
  claim if (old @stage) is :ended(_) { result == :wait and self == old self }
  claim if result is :announce(outcome) { @stage == :ended(outcome) }

  // Only the mentor, or a full-length round in which the probes never met, can make a search rest
  // or give up. One chain's failure says nothing about the others.
  claim if result is :rest | :announce(:gave_up(_)) {
    event is :mentor_unavailable(_)
      or (old @stage) is :inviting | :blocked(:mentor_full)
      or ((old @stage) is :spreading and round.reach == round.request.max_links)
  }

  // The agent expects nothing else of a meeting.
  claim if event is :met { result is :ask | :wait }

  if round != @round or @stage is :ended(_) { return :wait }

  match event {
    :mentor_ready if @stage is :inviting => @enter(:spreading, :spread)
    :met if @stage is :spreading => @enter(:asking, :ask)
    :agreed(whole) if @stage is :asking and whole.is_complete() => @end(:introduced(whole))
    :turned_back(:declined) if @stage is :asking => {
      @refusals += 1
      @next_round(@round.reach)
      @enter(:inviting, :invite)
    }
    // Favors may only be held for now, so wait out the round, and don't race their holder again.
    :turned_back(:no_favor) if @stage is :asking => @enter(:blocked(:no_favor), :wait)
    :mentor_unavailable(:no_favor) => @enter(:blocked(:mentor_full), :wait)
    :mentor_unavailable(:declined) => @end(:gave_up(:mentor_declined))
    :time_up => @time_up()
    :mentor_ready | :met | :agreed(_) | :turned_back(_) => :wait  // A repeat, or too late.
  }
}

fn Search.time_up(edit self) -> Next {
  reason: Reason = match @stage {
    :resting => return @enter(:inviting, :invite)
    :ended(_) => return :wait
    :inviting => :mentor_silent
    :spreading => if @refusals > 0 { :refused } else { :never_met }
    :asking => :went_quiet
    :blocked(why) => why
  }

  max_links = @round.request.max_links
  if @round.reach < max_links and reason is not :mentor_silent | :mentor_full {
    @next_round(wider(@round.reach, max_links))
    return @enter(:inviting, :invite)
  }

  if @sweep == max_sweeps { return @end(:gave_up(reason)) }
  @sweep += 1
  @next_round(1)
  @enter(:resting, :rest)
}

// Grows by one link as far as eight, and by a quarter after that, so that even a request with no
// practical limit takes fewer than a hundred rounds to sweep.
fn wider(reach: Links, max_links: Links) -> Links { min(reach + max(1, reach / 4), max_links) }

// Two searches can each hold a favor that the other needs. If they rested for equally long, they'd
// do the same again in the next sweep, so the length of a rest depends on the request.
pub fn Search.rest_ticks(self) -> Int {
  var noise: u64 = 0
  for part in [Int(@round.request.graduate), Int(@round.request.mentor), @sweep] {
    noise = splitmix.mix((noise ^ u64.wrap(part)) +% splitmix.increment)
  }

  min_rest_ticks + Int(noise % min_rest_ticks)
}

fn Search.next_round(edit self, reach: Links) {
  @round = Round { ..@round, number: @round.number + 1, reach }
}

fn Search.enter(edit self, stage: Stage, next: Next) -> Next {
  @stage = stage
  next
}

fn Search.end(edit self, outcome: Outcome) -> Next { @enter(:ended(outcome), :announce(outcome)) }

// No introduction from this round has the member in it, and none ever will.
pub spec fn Search.has_released(self, round: Int, member: MemberId) -> Bool {
  round < @round.number
    or @stage is :ended(:gave_up(_))
    or (@stage is :ended(:introduced(whole)) and not whole.people.has(member))
}

// Returns whether the favor that a member held for a round was used, or none while it still may be.
pub fn Search.verdict(self, round: Round, member: MemberId) -> Bool? {
  claim (result == false) == @has_released(round.number, member)

  if round.number < @round.number { return false }
  :ended(outcome) = @stage else return none
  outcome is :introduced(whole) and whole.people.has(member)
}
