# Introductions through willing friends

An alumni association wants to introduce graduates to volunteer mentors, through a chain of people who
know each other, without collecting anyone's address book. So each member has an agent, a small program
that holds their contacts and their limit on favors. The agents search outward from the graduate and
the mentor until they meet, ask each person along the chain for consent, and try another way after a
refusal.

This command runs those agents on a simulated network, and prints the introductions that were agreed
and why the other searches ended. The network delays messages, repeats some, and loses those that
reach an agent while it's offline. Its time is counted in ticks.

## Running it
Build the command, and run it on the sample association:

    stet build -o introduce
    ./introduce run examples/alumni.json

It prints this:

    Introductions: 2
      Ada -> Cleo -> Dev -> Mira (tick 78, after 1 refusal)
      Esme -> Gus -> Omar (tick 470)

    Other searches: 3
      Finn seeking Noor: the mentor declined (tick 66)
      Esme seeking Noor: no chain of available people was found within 3 links (tick 681)
      Finn seeking Mira: the mentor has no place free (tick 927)

    People were asked 9 questions, and did 5 favors.
    Agents sent 137 messages. The network repeated 15, and lost 14 to offline agents.

The same file and options always give the same output. The exit code is 0 however the searches end,
and 2 for bad input. `--help` lists each command's options, and these are the main ones:

    ./introduce run examples/alumni.json --trace --repeats 50 --seed 7
    ./introduce run examples/alumni.json --brief
    ./introduce invent --members 200 --offline 30 | ./introduce run -

- `--trace` prints every message before the report. `--repeats` says how many messages in a hundred
  arrive twice, and `--seed` chooses the network's delays and repeats.
- `--brief` lets you compare results without their timing. It prints just each request's line, in the
  file's order, without the indent or the closing part in parentheses. A trace still comes first.
- `invent` prints the file of a made-up association, and `run -` reads a file from standard input.

## The association's file
The file is JSON, with a list of `members` and a list of `requests`, as in examples/alumni.json.

| A member's field | Meaning |
|-|-|
| `name`, `contacts` | Who they are, and the names in their address book |
| `favors` | How many introductions they'll take part in for others, as an introducer or the mentor |
| `is_mentor` (optional) | Whether they've volunteered as a mentor |
| `declines` (optional) | The graduates whom they won't help, and the mentors whom they won't help with |
| `offline` (optional) | When their agent is away, as in `[{"from": 0, "until": 150}]`, in ticks |

A request has a `graduate`, a `mentor`, a `max_links` and an optional `start` tick. In place of
`mentor`, it may have `mentors`, a list of one to five names. It may also have `withdraw`, a tick that's
later than its `start`.

`max_links` is the longest chain that the graduate will accept. A link joins two people who each list
the other as a contact. So a graduate who knows the mentor needs one link, and one introducer makes two.

Names are referred to and printed exactly as they're entered. A file is refused if a name contains
`->`, or if two members' names differ only in case, in whitespace at either end, or in whether an
accented letter is one character or two. Because of Turkish capitals, i, I, ı and İ count as one
letter. That makes Yıldız and Yildiz one name, as Groß and Gross already are. Other accents count, so
Jose and José are two people.

## Listing several mentors
A request may list up to five mentors, best first. They take turns, and each gets a whole search, so a
better mentor beats a shorter chain. The request ends at its first introduction, or after its last
mentor. Its line says why each was passed over:

    Ada -> Ben -> Omar; not Mira: the mentor declined; not Noor: the mentor has no place free
    Ada seeking Mira: the mentor declined; then Noor: the mentor has no place free

Each person is asked at most once, about the whole list. In a trace, the brackets name the mentor whose
turn a message belongs to.

`invent --choices N` gives each request N mentors, or all that it could name if there are fewer. A
larger N only adds later choices, so runs can be compared. With `--members 500`, 53 of 100 graduates
are introduced with one choice, 78 with three and 85 with five. Those figures flatter the later
choices. `invent` makes about a fifth of first choices decline their graduate, and never does that for a
later choice. A later choice only declines in the rare case that they're also an unwilling classmate.

## Withdrawing a request
A request with a `withdraw` tick is called off then, before anything else in that tick. If the
graduate's agent is offline, it withdraws as soon as it's back, and the report gives that later tick.
The line keeps the reasons of the turns that had already failed:

    Ada seeking Mira: the mentor declined; then Noor: the graduate withdrew

A call for consent that's on its way may still reach people, but everyone gets their favor back. A
request that had already ended prints as usual, so an introduction that was made stands.

## How a search works
Each mentor on a request's list gets a **turn**, which is made of sweeps, and a sweep is made of rounds.

A **round** is one attempt to find a chain of at most a certain length, which is called its reach.
1. The graduate's agent invites the mentor's, and both send **probes** to their contacts, who pass them
   on. A probe only says how far its sender is from one end. Each agent remembers who it heard from.
2. Where the probes meet, the mentor's probe goes on to the graduate, by every way that's short enough.
3. A **call for consent** follows that trail to the mentor. Each agent asks its owner, or recalls their
   answer, and **holds** one of their favors for the request. A mentor's favor is also called a place.
4. The mentor's agent returns the finished chain, and the graduate's makes the introduction. Agents
   that hold a favor ask it whether theirs was used, and ask again when another search needs it.

If the chain is refused or goes quiet, the round is run again to find another. An agent that refused,
or had no favor left, stays out of it.

A **sweep** is a series of rounds whose reach grows from one link to the request's `max_links`, so that
short chains are tried first. It stops early if the mentor's agent is silent or has no place to spare.
A sweep that comes to nothing is repeated after a rest, by which time agents may be back online and
favors may be free. If the mentor declines, or the third sweep fails too, the next mentor's turn begins.

A call for consent can outlive its request, and hold a favor in a later search's way. An agent that
finds such a **leftover** lets that search through again, and the last sweep of a turn waits a few ticks
for the mentor's agent to look. No search waits for an offline graduate, or for another search to finish.

## What others can learn
An agent's messages are written by its core, which can't see the address book. So no message carries a
contact list, but messages do give some things away.
- A chain shows that its neighbors know each other, and a probe from one link away shows that its sender
  knows that end. Those can add up to a whole address book. One request can show both ends' whole books
  to someone who knows all their contacts.
- Any agent can write to the graduate's or the mentor's. So the graduate learns of everyone who agreed,
  even on a chain that failed.
- An introducer's refusal carries no name. But a two-link chain has only one introducer, so there the
  graduate can tell who refused.

## Limits
- `declines` covers only a request's two ends. If Ben declines Noor, he won't help anyone who seeks Noor
  as their mentor, but he may still be next to her in `Ada -> Ben -> Noor -> Mira`.
- A turn can miss a chain if, in each of its three sweeps, someone on it is offline, or has their favors
  held for unfinished searches or offline graduates.
- Searches that cross on very long chains can all fail, though any one of them could have succeeded.
  Two graduates who start together, and need the same 60-link line from opposite ends, usually both fail.
- A larger `max_links` makes a failing turn last longer. That delays the request's later choices, and
  another graduate may take one's last place in the meantime.
- A huge `max_links` is also slow to run, since a failing search probes everyone again at each reach. On
  20,000 members, 1,000 links takes ten times as long as 20.
- Some names that look alike count as two people. A zero-width space is accepted in a name, and makes a
  second person. So does a Cyrillic letter in place of a Latin one, or a doubled space inside a name.

## What's proved, and what's tested
`stet prove` proves these rules for every association, and any timing of delays, repeats and outages:
- **The file.** If it's accepted, each agent has the contacts, `favors` and `declines` of its member's
  entry, for the whole run. Every message and result is about one of the file's requests, with its
  mentors in the file's order. No graduate names a mentor twice.
- **Names.** No two members have names that count as alike. Which names count is only tested. The
  rules below take each entry to be a different person.
- **Consent.** An introduction runs from its request's graduate to a mentor on its list, who is a
  volunteer. Everyone in it after the graduate was asked about that request and said yes to that
  mentor, and has neither end in their `declines`.
- **Chains.** Neighbors in a chain list each other. Nobody appears twice in one, and none exceeds
  the requested length.
- **Questions.** Nobody is asked twice about the same request, however many mentors it lists. Their
  agent never forgets a question, a yes or a no.
- **Favors.** Nobody is an introducer or the mentor in more introductions than their `favors`, and
  no agent has more than that held or spent.
- **Full mentors.** A mentor's turn only ends with "no place free" if they have taken part in as many
  introductions for others as their `favors`.
- **Mentors' answers.** A no that the graduate's agent gets in that mentor's turn ends the turn at once,
  with "the mentor declined". It never ends another's. Once the agent has got "no place free" in a
  turn, only a no or a withdrawal can give that turn another reason.
- **Endings.** A request ends at most once, so it makes at most one introduction. Its ending is never
  taken back.
- **Turns.** An introduction is to the first mentor on the list whose turn hadn't already failed. A
  request only ends without one when every mentor has a reason.
- **Withdrawals.** No introduction is made at or after its request's `withdraw` tick. An agent is never
  told to withdraw a request early, or one that has no such tick. The withdrawal itself ends no other
  search, even the same graduate's. But other searches may turn out differently afterward, or even fail,
  since it changes which favors are free and how long later messages take.
- **Contact lists.** The only names in a message are its request's graduate and listed mentors and, in
  a chain, people who have agreed to help with that chain's mentor. What an agent sends you doesn't
  depend on who is in its address book, apart from you and those who have written to it.

The proofs have limits:
- They don't cover reading the JSON or printing the results.
- They say what never happens. Agents that introduced nobody, or passed over a mentor who could have
  been reached, would satisfy them. So would refusing every file.
- Messages do depend on the contacts who have written to an agent, and that may be all of them. It isn't
  proved that a message's numbers, or the choice of which to send, give away no more than is listed
  under "What others can learn".
- They assume that agents follow the rules. Messages aren't signed.

These rules are only tested, by `stet test --scripts`, on hand-made and generated associations:
- Every search does end. A favor is only spent on an introduction that was made, and every other
  hold is freed. That's also tested on a network that loses any message and breaks every timeout.
- A lone search with everyone online finds a shortest willing chain to the first mentor who has one.
  That's compared with a model that sees every address book, for requests of up to eight links.
- If a chain of up to eight links stays online, willing and free, a search that may go that far finds
  it or one as short, whoever else declines, drops out or runs out of favors. That test's requests
  each have one mentor.
- A search that starts after all the others have ended, with nobody offline from then on, can use
  every favor that no introduction did, on a chain of up to eight links. It gets the first mentor who
  has such a chain.
- A last sweep gets a place, and introducers' favors, that are only held for requests which ended
  before it began. That's tried on chains of up to eight links, against crowds of withdrawn calls.
- A favor that's held from one turn can be used in the next, and whoever ruled out a mentor stays out
  of that turn.
- A run is the same as without a withdrawal until its tick. The request ends as soon as its agent is
  online, and the favors that were held for it can go to a later search.
- A place is called held just when that was the newest of the mentor's answers to arrive in their turn.
- The other reasons are given in the right cases, and agents are offline just when the file says.
- The JSON is decoded correctly, with its limits on `mentors` and `withdraw`. A valid file is accepted,
  an invented one is valid, and the output is worded as shown here. The printed introductions are
  compared with the file by name.

Two things are checked as the program runs: that a message's chain is for that message's request and
mentor, and that this mentor is on the request's list. A slip would stop the program.

## Where things are
- src/agent.stet has the rules that each agent follows, and src/hold_check.stet has those for holds
  that are in a search's way. src/search.stet has the graduate's turns, sweeps and rounds.
- src/network.stet has the simulation, and src/main.stet has the command.
- A module's tests are beside it. src/cases/ runs the whole command, with a file for each subject, and
  src/towns.tests builds associations for tests. The scripts in test/ run the built program.
- NOTES.md lists the rules that must always hold, and the finer ones that this page leaves out.
