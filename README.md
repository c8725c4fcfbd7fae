# Introductions through willing friends

Each member of an alumni association has an agent, which holds their contacts and their limit on
favors. To introduce a graduate to a mentor, the agents search outward from both ends until they
meet, ask each person along the chain for consent, and try another way after a refusal. This command
runs them on a simulated network, with delays, repeated messages and offline agents.

    stet build -o introduce
    ./introduce run examples/alumni.json
    ./introduce run examples/alumni.json --trace --repeats 50 --seed 7
    ./introduce invent --members 200 --offline 30 | ./introduce run -

The first run prints this. `--trace` also prints every message, and `--help` lists each command's
options. The exit code is 0 however the searches end, and 2 for bad input.

    Introductions: 2
      Ada -> Cleo -> Dev -> Mira (tick 78, after 1 refusal)
      Esme -> Gus -> Omar (tick 470)

    Other searches: 3
      Finn seeking Noor: the mentor declined (tick 66)
      Esme seeking Noor: no chain of available people was found within 3 links (tick 681)
      Finn seeking Mira: the mentor has no place free (tick 927)

    People were asked 9 questions, and did 5 favors.
    Agents sent 137 messages. The network repeated 15, and lost 14 to offline agents.

To compare results without their timing, `run --brief` prints just each request's line, in the file's
order, without the indent or the closing part in parentheses. A trace still comes first.

## Listing several mentors
A request may list up to five mentors, best first. They take turns, and each gets a whole search, so a
better mentor beats a shorter chain. The request ends at its first introduction, or after its last
mentor. Its line says why each was passed over:

    Ada -> Ben -> Omar; not Mira: the mentor declined; not Noor: the mentor has no place free
    Ada seeking Mira: the mentor declined; then Noor: the mentor has no place free

Each person is asked at most once, about the whole list. In a trace, the brackets name the mentor whose
turn a message belongs to.

`invent --choices N` gives each request N mentors, or all that it could name if there are fewer. A
larger N only adds later choices, so runs can be compared. With `--members 500`, 53 of 100 graduates
are introduced with one choice, 78 with three and 85 with five.

## Withdrawing a request
A request with a `withdraw` tick is called off then, before anything else in that tick. If the
graduate's agent is offline, it withdraws as soon as it's back, and the report gives that later tick.
The line keeps the reasons of the turns that had already failed:

    Ada seeking Mira: the mentor declined; then Noor: the graduate withdrew

A call for consent that's on its way may still reach people, but everyone gets their favor back. A
request that had already ended prints as usual, so an introduction that was made stands.

## The association's file
It's JSON, with a list of `members` and a list of `requests`, as in examples/alumni.json.

| A member's field | Meaning |
|-|-|
| `name`, `contacts` | Who they are, and the names in their address book |
| `favors` | How many introductions they'll take part in for others, as an introducer or the mentor |
| `is_mentor` (optional) | Whether they've volunteered as a mentor |
| `declines` (optional) | The graduates whom they won't help, and the mentors whom they won't help with |
| `offline` (optional) | When their agent is away, as in `[{"from": 0, "until": 150}]`, in ticks |

A request has a `graduate`, a `mentor`, a `max_links` and an optional `start` tick. In place of
`mentor`, it may have `mentors`, a list of one to five names. It may also have `withdraw`, a tick that's
later than its `start`.

Names are referred to and printed exactly as they're entered. A file is refused if a name contains
`->`, or if two members' names differ only in case, in whitespace at either end, or in whether an
accented letter is one character or two. Because of Turkish capitals, i, I, ı and İ count as one
letter. That makes Yıldız and Yildiz one name, as Groß and Gross already are. Other accents count, so
Jose and José are two people. Other look-alikes aren't caught, such as a Cyrillic letter for a Latin
one, or two spaces inside a name.

## How a search works
1. The graduate's agent invites the mentor's to a round, and both send probes to their contacts. A
   probe only says how far its sender is from one end. Each agent remembers who it heard from.
2. Where the probes meet, the mentor's goes on to the graduate, by every way that's short enough. If
   they don't meet, the next round reaches further.
3. A call for consent follows the trail to the mentor. Each agent asks its owner, or recalls their
   answer, and holds a favor. If the chain is refused or goes quiet, the round is run again to find
   another. An agent that refused, or had no favor left, stays out of it.
4. The mentor returns the finished chain, and the graduate's agent makes the introduction. Agents
   that hold a favor ask it whether theirs was used, and ask again when another search needs it.
5. If the mentor declines, or three sweeps up to the requested length come to nothing, the next
   mentor's turn begins.

A call for consent can outlive its request, and hold a favor in a later search's way. An agent that
finds such a leftover lets that search through again, and a last sweep waits a few ticks for the
mentor's agent to look. No search waits for an offline graduate, or for another search to finish.

src/agent.stet has the rules that each node follows, and src/network.stet has the simulation. An
agent's messages are written by its core, which can't see the address book.

## What's proved, and what's tested
Proved for every association, and any timing of delays, repeats and outages:
- **The file.** If it's accepted, each agent has the contacts, `favors` and `declines` of its member's
  entry, for the whole run. Every message and result is about one of the file's requests, with its
  mentors in the file's order. No graduate names a mentor twice.
- **Names.** No two members have names that count as alike. Which names count is only tested. The
  rules below take each entry to be a different person.
- **Consent.** An introduction runs from its request's graduate to a mentor on its list, who is a
  volunteer. Everyone in it after the graduate was asked about that request and said yes to that
  mentor, and has neither end in their `declines`.
- **Chains.** Neighbors in a chain list each other. Nobody appears twice in one, and none exceeds
  the requested length.
- **Questions.** Nobody is asked twice about the same request, however many mentors it lists. Their
  agent never forgets a question, a yes or a no.
- **Favors.** Nobody is an introducer or the mentor in more introductions than their `favors`, and
  no agent has more than that held or spent.
- **Full mentors.** A mentor's turn only ends with "no place free" if they have taken part in as many
  introductions for others as their `favors`.
- **Mentors' answers.** A no that the graduate's agent gets in that mentor's turn ends the turn at once,
  with "the mentor declined". It never ends another's. Once the agent has got "no place free" in a
  turn, only a no or a withdrawal can give that turn another reason.
- **Endings.** A request ends at most once, so it makes at most one introduction. Its ending is never
  taken back.
- **Turns.** An introduction is to the first mentor on the list whose turn hadn't already failed. A
  request only ends without one when every mentor has a reason.
- **Withdrawals.** No introduction is made at or after its request's `withdraw` tick. An agent is never
  told to withdraw a request early, or one that has no such tick. The withdrawal itself ends no other
  search, even the same graduate's. But other searches may turn out differently afterward, or even fail,
  since it changes which favors are free and how long later messages take.
- **Contact lists.** The only names in a message are its request's graduate and listed mentors and, in
  a chain, people who have agreed to help with that chain's mentor. What an agent sends you doesn't
  depend on who is in its address book, apart from you and those who have written to it.

Where the proofs stop:
- They don't cover reading the JSON or printing the results.
- They say what never happens. Agents that introduced nobody, or passed over a mentor who could have
  been reached, would satisfy them. So would refusing every file.
- Messages do depend on the contacts who have written to an agent, and that may be all of them. A
  chain shows its neighbors, and a probe from one link away shows that its sender knows that end.
  Over many requests, those can add up to a whole address book. It isn't proved that a message's
  numbers, or the choice of which to send, give no more away.
- They assume that agents follow the rules. Messages aren't signed.

Only tested, on hand-made and generated associations:
- Every search does end. A favor is only spent on an introduction that was made, and every other
  hold is freed. That's also tested on a network that loses any message and breaks every timeout.
- A lone search with everyone online finds a shortest willing chain to the first mentor who has one.
  That's compared with a model that sees every address book, for requests of up to eight links.
- If a chain of up to eight links stays online, willing and free, a search that may go that far finds
  it or one as short, whoever else declines, drops out or runs out of favors. That test's requests
  each have one mentor.
- A search that starts after all the others have ended, with nobody offline from then on, can use
  every favor that no introduction did, on a chain of up to eight links. It gets the first mentor who
  has such a chain.
- A last sweep gets a place, and introducers' favors, that are only held for requests which ended
  before it began. That's tried on chains of up to eight links, against crowds of withdrawn calls.
- A favor that's held from one turn can be used in the next, and whoever ruled out a mentor stays out
  of that turn.
- A run is the same as without a withdrawal until its tick. The request ends as soon as its agent is
  online, and the favors that were held for it can go to a later search.
- A place is called held just when that was the newest of the mentor's answers to arrive in their turn.
- Which other reason is given for a mentor, and when agents are offline.
- Decoding the JSON, with its limits on `mentors` and `withdraw`, accepting a valid file, inventing
  one, and wording the output. The printed introductions are compared with the file by name.

Checked at run time: a message's chain is for that message's request and mentor, and that mentor is on
the request's list. A slip would stop the program.
