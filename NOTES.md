# Notes

## Open questions about the spec
- **What does a chain's length count?** Here it counts links. Graduate, introducer, mentor is two.
- **Is consent given to a request or to one chain?** Nobody may be asked twice about a request, so
  one answer covers every chain that's tried for it. A person is told the graduate and the mentor,
  and can't make their answer depend on who else helps.
- **How much may a chain reveal?** Those who are asked see who agreed before them, and the graduate
  sees the finished chain. That shows up to two contacts of each person who agreed, even if those
  are all the contacts that they have. It isn't counted as carrying a contact list.
- **May a probe show how near its sender is?** "I'm 1 link from the mentor" tells the sender's other
  contacts that the two know each other, before anyone is asked. That's one contact for each end of a
  request, and isn't counted as carrying a contact list, though many requests can add up to one.
  With `invent --requests 60`, a contact can piece together 6 of the 60 address books that way.
- **Who chooses the mentor?** The request names one volunteer, whose agent is the search's other end.
- **Should a search wait for a favor that's only held?** Here held counts as spent, so a graduate can
  be told that a mentor "has no place free" who ends the run with one. Waiting would leave a search
  open for as long as the other graduate is offline.
- **Is a limit like 1,000 links worth searching in full?** A failing search probes everyone again at
  each reach, so on 20,000 members that limit takes ten times as long as 20 links. Bigger steps would
  be quicker, but could give longer chains and longer holds.
- **Are names that look alike one person?** Here "Ben", "ben" and "Ben " can be three members, so
  someone who's entered twice can be in a chain twice. A name may also contain " -> ". Such files
  could be refused instead.

## Rules that must always hold
1. I'm only part of an introduction if I agreed to it.
2. Nobody appears twice in a chain.
3. I'm never asked twice about the same request.
4. My chain is never longer than I asked for.
5. No message carries my contact list.
6. I never do more favors than I offered.
7. My search always ends, with one introduction through people who know each other, or with a reason.

## Other rules that a user would notice
- A link counts only if both people list each other. Graduate and mentor may be linked directly.
- The graduate isn't asked and spends no favor. The mentor is asked last, and their no ends the search.
- People answer at once. Nobody is asked while all their favors are held or spent.
- Any agent can write to the graduate's or the mentor's, so the graduate learns of everyone who
  agreed, even on a chain that failed. An introducer's refusal doesn't name who refused.
- A message takes 1 to 3 ticks, and its repeat up to 100 more. One that reaches an offline agent is
  lost. The agent keeps its memory, and its own searches go on when it's back.
- A search's reach grows a link at a time up to eight, and then by a quarter, so a longer chain may
  not be the shortest.
- A search sweeps up to the requested length at most three times, with rests of 200 to 399 ticks. So
  it can miss a chain whose people are offline, or whose favors are held for others, each time.
- The reason given for a search is what the graduate's agent saw: what it last heard from the
  mentor's, or else why its latest chain fell through. So "no answer" may mean that it was offline
  itself. "After N refusals" counts the introducers' refusals that got back to it in time.
- A held favor never expires. It's freed only when the graduate's agent says that it went unused.
  Its holder asks at doubling intervals, so after an outage, it can stay held for as long again.
- A file is refused if it has an unknown field or name, two members with exactly the same name, a
  request for oneself or for someone who isn't a mentor, or the same graduate and mentor twice.
- `max_links` is 1 to 1,000,000,000, and a tick in the file is below 2^32.
- The same file and options always give the same output.
