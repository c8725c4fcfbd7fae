# Notes

## Open questions about the spec
- **What does a chain's length count?** Here it counts links. Graduate, introducer, mentor is two.
- **Is consent given to a request or to one chain?** Nobody may be asked twice about a request, so
  one answer covers every chain that's tried for it. A person is told the graduate and the mentor,
  and can't make their answer depend on who else helps.
- **How much may a chain reveal?** Those who are asked see who agreed before them, and the graduate
  sees the finished chain. That shows up to two contacts of each person who agreed, even if those
  are all the contacts that they have. It isn't counted as carrying a contact list.
- **Who chooses the mentor?** The request names one volunteer, whose agent is the search's other end.

## Rules that must always hold
1. I'm only part of an introduction if I agreed to it.
2. Nobody appears twice in a chain.
3. I'm never asked twice about the same request.
4. My chain is never longer than I asked for.
5. No message carries my contact list.
6. I never do more favors than I offered.
7. My search always ends, with one introduction through people who know each other, or with a reason.
