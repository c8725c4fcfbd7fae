// The graduate's side of a request: which round to run next, and when to stop.
//
// A sweep is a series of rounds whose reach grows from one link to the requested length, so short
// chains are tried first and the probes spread no further than they have to. If a chain is refused
// or goes quiet, the round is repeated to find another. A sweep that comes to nothing is repeated
// after a rest, by which time agents may be back online, and favors may have been freed.
//
// The last sweep has no such hope, so it doesn't take the first word that the mentor's place is
// held. It asks once more, and then lingers while the mentor's agent checks on its holds.
//
// Each mentor on the request's list gets a turn, with sweeps of its own, until one is introduced.
import splitmix
import ./chain { Chain, Links, MemberId, Request }
import ./message { Place, Refusal, Round, Verdict }

pub const max_sweeps = 3
const min_rest_ticks = 200

// Why a mentor's turn ended with no introduction. This is only what the graduate's agent saw.
pub type Reason =
  | mentor_declined
  | mentor_full
  | mentor_held
  | mentor_silent
  | never_met
  | refused
  | no_favor
  | went_quiet
  | withdrawn

pub data Miss { mentor: MemberId, reason: Reason }

pub type Outcome = introduced(Chain) | gave_up

pub type Stage = resting | inviting | spreading | asking | turned_away | lingering | ended(Outcome)

pub type Event =
  | answered(Place, number: Int)
  | declined
  | met
  | turned_back(Refusal)
  | agreed(Chain)
  | time_up

// What the agent has to do after an event.
pub type Next = wait | invite | spread | ask | rest | linger | announce(Outcome)

// Why a chain that was found fell through.
table Setback | reason: Reason {
  refused     | :refused
  no_favor    | :no_favor
  went_quiet  | :went_quiet
}

data Answer { place: Place, number: Int }

// What a search has learned in one mentor's turn. The next turn starts with a new one.
data Turn {
  newest_answer: Answer? = none,
  setback: Setback? = none,       // For the latest chain.
  has_asked_again: Bool = false,  // About a held place, in the last sweep.
}

// Returns none if the mentor hasn't answered.
fn Turn.place(self) -> Place? { @newest_answer?.place }

// A spent favor never comes back, so no answer can be newer than word that the mentor is full.
fn Turn.is_news(self, heard: Answer) -> Bool {
  known = @newest_answer else return true
  known.place is not :full and (heard.place is :full or heard.number > known.number)
}

pub type Search {
  pub readonly round: Round,
  pub readonly stage: Stage,
  pub readonly refusals: Int,       // In all turns.
  pub readonly misses: List<Miss>,  // The turns that have ended with no introduction.
  turn: Turn,
}
  claim @round.reach <= @round.request.max_links
  claim if @stage is :spreading | :asking { @turn.place() == :free }
  // Mentors take their turns in the list's order, and a search only gives up after the last.
  claim every at, miss in @misses { @round.request.mentors.get(at) == miss.mentor }
  claim if @stage is :ended(:gave_up) {
    @misses.size == @round.request.mentors.size
  } else {
    @round.request.mentors.get(@misses.size) == @round.mentor
  }
  claim every pub method { @follows(old self) }

// A search never goes back to an earlier round or turn, and never changes once it has ended.
pub spec fn Search.follows(self, earlier: Search) -> Bool {
  if earlier.stage is :ended(_) { return identical(self, earlier) }
  @round.request == earlier.round.request
    and @round.number >= earlier.round.number
    and earlier.misses.is_prefix_of(@misses)
}

pub spec fn Search.is_turn_of(self, mentor: MemberId) -> Bool {
  @stage is not :ended(_) and @round.mentor == mentor
}

// A mentor's no ends their own turn at once, with that reason, and ends no other.
pub spec fn Search.has_taken_no(self, earlier: Search, mentor: MemberId) -> Bool {
  if not earlier.is_turn_of(mentor) { return identical(self, earlier) }
  @misses == earlier.misses + [Miss { mentor, reason: :mentor_declined }]
}

pub spec fn Search.believes_full(self, mentor: MemberId) -> Bool {
  (@is_turn_of(mentor) and @turn.place() == :full)
    or @misses.has(Miss { mentor, reason: :mentor_full })
}

// A new search is waiting for the reply to its first invitation.
pub fn Search.new(request: Request) -> Search {
  round = Round { request, mentor: request.mentors[0], number: 1, sweep: 1, reach: 1 }
  Search { round, stage: :inviting, refusals: 0, misses: [], turn: Turn {} }
}

pub fn Search.advance(edit self, round: Round, event: Event) -> Next {
  // An introduction is only ever a complete chain that came back during this round.
  claim if result is :announce(:introduced(whole)) {
    event == :agreed(whole) and whole.is_complete() and round == @round
  }

  // A search ends only once.
  claim if (old @stage) is :ended(_) { result == :wait and self == old self }
  claim if result is :announce(outcome) { @stage == :ended(outcome) }
  claim if @stage is :ended(outcome) and (old @stage) is not :ended(_) {
    result == :announce(outcome)
  }

  // A mentor is only believed to be full if they say so in their own turn.
  claim every mentor: MemberId {
    if @believes_full(mentor) and not (old self).believes_full(mentor) {
      event is :answered(:full, _) and round.mentor == mentor
    }
  }

  claim if event is :declined { @has_taken_no(old self, round.mentor) }

  // "No place free" is believed whenever it comes in the mentor's turn, and is then their reason.
  claim if event is :answered(:full, _) and (old self).is_turn_of(round.mentor) {
    @believes_full(round.mentor)
  }

  claim every mentor: MemberId {
    if (old self).believes_full(mentor) and event is not :declined { @believes_full(mentor) }
  }

  // Only the mentor, or a full-length round in which the probes never met, can make a search rest
  // or give up on a mentor. One chain's failure says nothing about the others.
  claim if result is :rest | :announce(:gave_up) or @misses != old @misses {
    event is :declined
      or (old @stage) is :inviting | :turned_away | :lingering
      or ((old @stage) is :spreading and round.reach == round.request.max_links)
  }

  // A place is only called held if the mentor's newest answer said so.
  claim if @misses != old @misses and @misses.last()?.reason == :mentor_held {
    (old @turn).place() == :held
  }

  // Short of "no place free", the newest answer is the one with the highest number.
  claim if event is :answered(place, number) and (old self).is_turn_of(round.mentor) {
    @turn.place() == :full
      or @turn.newest_answer
        == if (old @turn).newest_answer is some(known) and known.number >= number {
          known
        } else {
          Answer { place, number }
        }
  }

  // The agent expects nothing else of a meeting.
  claim if event is :met { result is :ask | :wait }

  if round.mentor != @round.mentor or @stage is :ended(_) { return :wait }

  // What a mentor says holds for their whole turn, whichever of its rounds it's from.
  if round != @round and event is not :answered(_, _) | :declined { return :wait }

  match event {
    :answered(place, number) => @take_answer(round, Answer { place, number })
    :declined => @end_turn(:mentor_declined)
    :met if @stage is :spreading => @enter(:asking, :ask)
    // A place that was held may have come free before the call for consent got there.
    :agreed(whole) if (@stage is :asking or @is_held_up()) and whole.is_complete() =>
      @enter(:ended(:introduced(whole)), :announce(:introduced(whole)))
    :turned_back(:declined) if @stage is :asking => {
      @refusals += 1
      @try_another_way(:refused)
    }
    :turned_back(:no_favor) if @stage is :asking => @try_another_way(:no_favor)
    :time_up => @time_up()
    :met | :agreed(_) | :turned_back(_) => :wait  // A repeat, or too late.
  }
}

fn Search.is_held_up(self) -> Bool {
  @stage is :turned_away | :lingering and @turn.place() == :held
}

fn Search.take_answer(edit self, round: Round, heard: Answer) -> Next {
  proved require @stage is not :ended(_)

  @note_answer(heard)
  if @turn.place() != :free { return :wait }

  match @stage {
    // This is the reply that the round was waiting for.
    :inviting if round == @round and heard.place is :free => @enter(:spreading, :spread)
    // In these, the round was turned away, but a newer answer says that the place has come free.
    :inviting if round == @round => @repeat_round()
    :turned_away | :lingering => @repeat_round()
    // Otherwise, the round is still waiting for its own reply, has had it or hasn't begun.
    :inviting | :spreading | :asking | :resting | :ended(_) => :wait
  }
}

// News that the place isn't free turns away whichever round is under way.
fn Search.note_answer(edit self, heard: Answer) {
  proved require @stage is not :ended(_)

  if not @turn.is_news(heard) { return }
  if heard.place is not :free and @stage is not :resting { @stage = :turned_away }
  @turn.newest_answer = heard
}

// Ends the current turn, and all that were still to come.
pub fn Search.withdraw(edit self) {
  proved require @stage is not :ended(_)
  claim @stage is :ended(:gave_up)
  claim every at in old @misses.size..@misses.size { @misses[at].reason is :withdrawn }
  claim every mentor: MemberId {
    if @believes_full(mentor) { (old self).believes_full(mentor) }
  }

  remaining = @round.request.mentors[@misses.size..]
  @misses += remaining.map(mentor => Miss { mentor, reason: :withdrawn })
  @stage = :ended(:gave_up)
}

pub fn Search.is_withdrawn(self) -> Bool {
  @stage is :ended(:gave_up) and @misses.any(miss => miss.reason is :withdrawn)
}

fn Search.time_up(edit self) -> Next {
  max_links = @round.request.max_links
  match @stage {
    :resting => @enter(:inviting, :invite)
    :turned_away if @turn.place() == :held and @round.sweep == max_sweeps => {
      if @turn.has_asked_again { return @enter(:lingering, :linger) }

      // The first answer may rest on a check of the holds that began before this sweep did.
      @turn.has_asked_again = true
      @repeat_round()
    }
    :inviting | :turned_away | :lingering => @end_sweep(match @turn.place() {
      none | some(:free) => :mentor_silent
      some(:held) => :mentor_held
      some(:full) => :mentor_full
    })
    :spreading if @round.reach < max_links => {
      @next_round(@round.sweep, wider(@round.reach, max_links))
      @enter(:inviting, :invite)
    }
    :spreading => @end_sweep(@turn.setback?.reason else :never_met)
    :asking => @try_another_way(:went_quiet)
    :ended(_) => :wait
  }
}

fn Search.end_sweep(edit self, reason: Reason) -> Next {
  proved require @stage is not :ended(_)

  if @round.sweep == max_sweeps { return @end_turn(reason) }
  @next_round(@round.sweep + 1, reach: 1)
  @enter(:resting, :rest)
}

// Round numbers run on into the next turn, so whatever comes late from this one is ignored, and its
// holds are freed, just as after any other round.
fn Search.end_turn(edit self, reason: Reason) -> Next {
  proved require @stage is not :ended(_)

  @misses.push(Miss { mentor: @round.mentor, reason })
  mentor = @round.request.mentors.get(@misses.size) else {
    @stage = :ended(:gave_up)
    return :announce(:gave_up)
  }

  @round = Round { ..@round, mentor, number: @round.number + 1, sweep: 1, reach: 1 }
  @stage = :inviting
  @turn = Turn {}
  :invite
}

// This doesn't go on forever: whoever turned the chain back stays out of the new round unless they
// find a leftover, and a chain only goes quiet when a message is lost or late.
fn Search.try_another_way(edit self, setback: Setback) -> Next {
  proved require @stage is not :ended(_)

  @turn.setback = setback
  @repeat_round()
}

fn Search.repeat_round(edit self) -> Next {
  proved require @stage is not :ended(_)

  @next_round(@round.sweep, @round.reach)
  @enter(:inviting, :invite)
}

// Grows by one link as far as eight, and by a quarter after that, so that even a request with no
// practical limit takes fewer than a hundred rounds to sweep.
fn wider(reach: Links, max_links: Links) -> Links { min(reach + max(1, reach / 4), max_links) }

// Two searches can each hold a favor that the other needs. If they rested for equally long, they'd
// do the same again in the next sweep, so the length of a rest depends on the request.
pub fn Search.rest_ticks(self) -> Int {
  var noise: u64 = 0
  for part in [Int(@round.request.graduate), Int(@round.mentor), @round.sweep] {
    noise = splitmix.mix((noise ^ u64.wrap(part)) +% splitmix.increment)
  }

  min_rest_ticks + Int(noise % min_rest_ticks)
}

fn Search.next_round(edit self, sweep: Int, reach: Links) {
  require reach <= @round.request.max_links

  @round = Round { ..@round, number: @round.number + 1, sweep, reach }
}

fn Search.enter(edit self, stage: Stage, next: Next) -> Next {
  proved require @stage is not :ended(_) and stage is not :ended(:gave_up)
  proved require if stage is :spreading | :asking { @turn.place() == :free }

  @stage = stage
  next
}

// No introduction from this round has the member in it, and none ever will.
pub spec fn Search.has_released(self, round: Int, member: MemberId) -> Bool {
  round < @round.number
    or @stage is :ended(:gave_up)
    or (@stage is :ended(:introduced(whole)) and not whole.people.has(member))
}

// Returns what became of the favor that a member held for a round, or none while it may be used.
pub fn Search.verdict(self, round: Round, member: MemberId) -> Verdict? {
  claim (result is some(:unused | :leftover)) == @has_released(round.number, member)
  claim if result is some(:leftover) { @stage is :ended(_) }

  was_used = @stage is :ended(:introduced(whole)) and whole.people.has(member)
  if @stage is :ended(_) and not was_used { return :leftover }
  if round.number < @round.number { return :unused }
  if was_used { :used } else { none }
}
