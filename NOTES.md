# Notes

## Open questions about the spec
None.

## Rules that must always hold
README.md explains turns, sweeps, rounds and holds.

1. I'm only part of an introduction if I agreed to help with its graduate and its mentor.
2. My chain runs through people who know each other, has nobody in it twice, and is never longer than
   I asked for.
3. I'm never asked twice about the same request, however many mentors it lists.
4. No message carries my contact list. A chain may show its own members, and a probe may show how near
   its sender is to one end. Neither counts as a list, though README.md warns that they can add up to one.
5. I never do more favors than I offered. A request costs me one if I'm in its introduction after the
   graduate, and otherwise none. A favor that I hold from one of its turns never stands in the way of
   another.
6. My search always ends, with one introduction or with a reason for each mentor on my list. It never
   makes two, and a turn that's over never leads to one, whatever arrives late.
7. Once a mentor's no has reached my agent in their turn, their reason is "the mentor declined". It
   ends that turn in that tick, and never ends another mentor's.
8. I'm only told that a mentor has no place free if every favor that they offered went to an
   introduction that was made.
9. From the tick that I withdraw a request, it makes no new introduction, whatever arrives late.
   Withdrawing it never ends another request, even one of my own.
10. Requests that have ended don't keep me from a mentor with favors that they never used.
    - If my search starts after all the others have ended, no agent is offline from then on, and I
      don't withdraw it, I'm introduced whenever there's a willing chain within my limit, of up to eight
      links, whose people each have a favor that no introduction has used. I get the first mentor on my
      list who has such a chain, unless a longer one within my limit gets me a better mentor. No
      withdrawn request costs me such a mentor, however long its chain.
    - Whenever my search starts, a turn never fails over a place that's held for a request which had
      ended, without using it, before the turn's last sweep began, so long as the agents concerned stay
      online. The same goes for the introducers' favors, on a chain of up to eight links.

## Other rules that a user would notice

### Consent
- A person is asked when a call for consent first needs them, and answers at once. They're told the
  graduate and the whole list, and say which mentors they'd help with. That covers every chain that's
  tried for the request, as an introducer or as the mentor, and can't depend on who else helps.
- The graduate isn't asked, and the mentor is asked last. Nobody is asked while all their favors are
  held or spent.
- An introducer whose earlier answer rules out a mentor stays out of that turn, which isn't a refusal.
  A mentor whose answer as an introducer rules themselves out declines as soon as they're invited.

### Timing
- A message takes 1 to 3 ticks, and its repeat up to 100 more. An offline agent keeps its memory, and
  its own searches go on when it's back.
- A sweep's reach grows a link at a time up to eight, and then by a quarter, so a longer chain may not
  be the shortest. The rest between two sweeps is 200 to 399 ticks.
- A turn begins in the tick that the last one ends. A trace's round numbers run on through the turns,
  and its sweeps start again in each.

### Held favors
- A held favor never expires. It's freed only when the graduate's agent says that it went unused, and
  its holder asks at doubling intervals. That verdict also says whether the request has ended. If a
  withdrawn request's whole chain comes back too late, its people are told at once.
- An agent also asks about all its holds whenever they're in another search's way, at most once in
  seven ticks, and about any that it takes in those ticks. So many holds for offline graduates cost
  many messages.
- A probe waits seven ticks for those verdicts, and is dropped if its agent is offline by then. A
  mentor's agent answers at once, and a place that it frees in the first two sweeps is found by the next.
- If the last sweep hears that the mentor's place is held, it runs that round once more, and then
  waits ten more ticks. It goes on for as long as the holds in its way turn out to be for requests
  that have ended.

### Reasons
- The reason given for a mentor is what the graduate's agent saw in that turn: the newest answer from
  the mentor's, or else why its latest chain fell through. So "no answer" may mean that it was offline
  itself. "After N refusals" counts the introducers' refusals that got back to it in time, in all turns.
- "Newest" goes by when the mentor's agent sent an answer, from any round of the turn. If the newest says
  that a held place is free, the round that was turned away is run again at once.
- "The mentor's place is held for another search" means that their agent had no favor to spare when
  it last answered, and that at least one was only held. That one may turn out to have been used.
  The reason stands if the agent then falls silent. After "searching", silence gives "no answer".
- A turn still gets its sweeps after "no place free". A withdrawal during them, or in the very tick
  that any turn would have failed, gives "the graduate withdrew".

### Refused files
- A file is refused if it has an unknown field or name, a request for oneself or for someone who isn't
  a mentor, or the same graduate and mentor twice, within a list or across requests. A null `mentor` or
  `mentors` is refused too, and doesn't count as left out.
- A name is refused if it's blank, or has a line break, a control character or a mark that changes the
  direction of text. For the last two, the message says "has an invisible or control character".
- `max_links` is 1 to 1,000,000,000, and a tick in the file is below 2^32.
- An error quotes a name that begins the message or isn't one plain word, as in `"Ada" can't be their
  own mentor`. The exception is `Ada asks for Noor more than once`, which has no quotes.
