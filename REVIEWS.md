# Reviews

## 2027-01-08, at f2a4b64
One bug, in the check on names. Runs below use the default options, and everyone has one favor and is
online and willing, unless it says otherwise. A-B means that A and B list each other.

### Bug: someone who is entered twice, once in Turkish capitals, can be in a chain twice

    {"members": [{"name": "Ada", "favors": 0, "contacts": ["Yıldız"]},
                 {"name": "Yıldız", "favors": 1, "contacts": ["Ada", "YILDIZ"]},
                 {"name": "YILDIZ", "favors": 1, "contacts": ["Yıldız", "Mira"]},
                 {"name": "Mira", "is_mentor": true, "favors": 1, "contacts": ["YILDIZ"]}],
     "requests": [{"graduate": "Ada", "mentor": "Mira", "max_links": 3}]}

- **The right answer** is exit code 2 and "two members are called YILDIZ", as it is with Yildiz. YILDIZ
  is Yıldız in capitals, and README.md says that a file is refused if two members' names differ only in
  case. SPEC.md says that nobody appears twice in a chain.
- **The program** exits with 0 and prints `Ada -> Yıldız -> YILDIZ -> Mira`. It also accepts Işık with
  IŞIK, İpek with ipek, and Ali with ALİ. If both entries know Ada and Mira, and Yıldız declines Ada,
  she's asked again as YILDIZ, and it prints `Ada -> YILDIZ -> Mira`.

### For the owner to decide
Each of these was seen, could hurt a user, and may be deliberate.
1. **Withdrawing one request can cost another its introduction.** Is that within "withdrawing one
   request never ends another" (rule 13)?
   - Through a favor: take Ada-Ben-Noor, Cleo-Ben-Mira and Dev-Mira. Ada seeks Noor from tick 0, Cleo
     seeks Mira from 100, and Dev seeks Mira from 200. Dev gets Mira. If Ada withdraws at tick 1, Cleo
     gets Ben's favor and Mira's place, and Dev is told "the mentor has no place free".
   - Through the network's random delays alone: take Ada-Ben-Mira and Cleo-Dev-Noor, who share nobody.
     Ada seeks Mira and Cleo seeks Noor, both from tick 0 and within two links. Dev is offline from 29
     until 5,000. Cleo is introduced at tick 30, but not at all if Ada withdraws at tick 1.
2. **A graduate can be turned away over a place that's held for a withdrawn request.** Take
   Ada-Mira-Cleo, where both seek Mira within one link, Ada from tick 0 and Cleo from 50. Ada is offline
   from 10 until 650, and withdraws at 650. At 777, Cleo's search ends with "the mentor's place is held
   for another search", and Mira takes nobody. NOTES.md allows it, but the ticket gives favors back
   "for other searches to use".
3. **Rule 8's known limit can be reached with nobody offline.** Three graduates have separate chains of
   61, 141 and 221 links, each through Mira and then straight to a mentor who declines. Those are also
   their `max_links`. They start at 17,323, 13,892 and 10,661, and all withdraw at 20,030. Cleo knows
   Mira and seeks her from 20,140. She isn't introduced with 36 of 40 seeds, and no favor is ever used.
4. **A withdrawn request can still trouble a whole chain.** On a lone chain of eight links, withdrawn
   at tick 346, nobody has been asked before that tick, and all eight are asked from then on.
5. **Searches that cross can all fail, though any one of them could succeed.** Two graduates start
   together, and need the same line of introducers in opposite directions. At 60 links, neither is
   introduced with 192 of 200 seeds. With four graduates at 30 links it's 34 of 200, and with ten at 12
   links it's one. It wasn't seen at eight links or fewer.
6. **Withdrawing after an introduction frees nothing** (NOTES.md's first question). Ada gets Mira at
   tick 15 and withdraws at 50. Cleo starts at 100, and is told "the mentor has no place free".
7. **One outage can outlast all three sweeps.** Ada knows Mira, who is offline until tick 800. With a
   `max_links` of 1, Ada gives up at 640 with "no answer came from the mentor's agent". She's told the
   same if Mira answers that she has no place free, and then goes offline at 100.
8. **An invisible character makes a second person.** "Ben" is accepted beside "Ben" with a zero-width
   space after it or a byte order mark before it, and the line reads `Ada -> Ben -> Ben -> Mira`. A
   name that's only a zero-width space is accepted too, and prints as a blank.

### What else was tried, with nothing wrong
- 40,000 random associations of 3 to 25 members, checked against a model written for this review. They
  had one-sided contacts, people who list themselves, overlapping outages, up to five mentors, up to
  100% repeats, and withdrawals aimed within two ticks of a call for consent. The model checked chains,
  consent, favors, the order of turns, the reasons that blame a mentor, withdrawal ticks and the totals
  of favors and messages. It also checked that a trace is unchanged before the first withdrawal, and
  rule 8, for a search that starts one tick after the others end.
- `withdraw` at and past its limits, of every JSON type, and given twice. Files that are empty, cut
  short, doubled, deeply nested or not UTF-8. Thirty-odd pairs of odd names. A folder as the file, a
  full disk, and `invent` with two members and with extreme seeds.
- A chain of 4,999 links, 5,000 graduates for one mentor, a member who knows 5,000 people, 400 people
  who all know each other, and 100,000 outages in a row each took under 3 s. 100,000 invented members
  took 15 s with one choice, and 105 s and 1.2 GB with five, for 14 and 78 million messages.

## 2027-01-08, at 9cd6fbb
A second look at the same code, so all that's above still stands. Two bugs, both in the reason that's
given for a mentor, and both seen only with a repeated message. The conventions are as above, and a
file's members are in the order that their links first name them.

### Bug: a mentor's no reaches the graduate, who goes on and then says that no answer came
Run this with `--seed 58 --trace`. It happens with 19 of the first 400 seeds.

    {"members": [{"name": "Ada", "favors": 0, "contacts": ["Mira"],
                  "offline": [{"from": 12, "until": 20}]},
                 {"name": "Mira", "is_mentor": true, "favors": 1, "contacts": ["Ada"],
                  "declines": ["Ada"], "offline": [{"from": 20, "until": 2000}]}],
     "requests": [{"graduate": "Ada", "mentor": "Mira", "max_links": 1}]}

- **The right answer** is "the mentor declined", at tick 27. Mira's no is lost at 13, but its repeat
  reaches Ada at 27, while she's online and it's still Mira's turn. NOTES.md says that a mentor's "no
  ends their turn", and that the reason is what the agent "saw in that turn: what it last heard from
  the mentor's".
- **The program** traces `Mira to Ada: no, thank you (repeat)` at 27, invites Mira twice more, and
  prints `Ada seeking Mira: no answer came from the mentor's agent (tick 660)`.
- **It can cost an introduction.** Take Mira-Ada-Noor-Cleo, with the same outages and refusal, and
  `--seed 11`. Ada lists Mira and then Noor, and Cleo seeks Noor from tick 300, both within one link.
  Ada hears Mira's no at 21, but doesn't get to Noor until 733. Cleo takes Noor's place at 312.

### Bug: "the mentor's place is held" is given after the mentor has said otherwise
NOTES.md says that this "means that their agent had no favor to spare when it last answered, and that
at least one was only held". Both cases are Ada-Mira-Cleo, where Ada and Cleo seek Mira within one link.
- **The place is gone.** Cleo starts at 12, and Mira is offline from 150 until 2,000. With `--seed 12`,
  Ada gets Mira at 13, and Cleo hears "my place is held" at 16 and "no place free" at 78. The right
  answer by NOTES.md is "no answer came from the mentor's agent", since Mira fell silent after another
  answer. "No place free" would be true too. The program says at 739 that the place is held, as if it
  might come free. It does so with 33 of the first 400 seeds.
- **The place is free.** Cleo starts at 50. Ada is offline from 10 until 650, and withdraws at 650. With
  `--seed 537`, Mira's favor is freed at 767, and Cleo hears "searching" from her at 773, in the current
  round. The right answer is the introduction, or at least another reason. The program says at 777 that
  the place is held. It does so after such an answer with 4 of the first 1,000 seeds.

### For the owner to decide
Each of these was seen, could hurt a user, and may be deliberate.
1. **One request can give away two whole address books.** README.md warns of this only "over many
   requests". Ada knows Ben, Cleo and Dev, Mira knows Esme and Finn, and Ben-Gus-Esme joins them. Hub
   knows those five contacts, and offers no favors. When Ada seeks Mira within four links, all five tell
   Hub that they're one link from Ada or from Mira. Hub is never asked, and isn't in the chain.
2. **On a two-link chain, the graduate can tell who refused.** With Ada-Ben-Mira, where Ben declines
   Ada, the trace has `Ben to Ada: someone declined`. A mentor's no is a different message, so it can
   only be Ben's. NOTES.md says that a refusal "doesn't name who refused".
3. **A more generous `max_links` can lose the introduction.** Take Ada-Noor-Cleo, and Mira, who knows
   nobody. Ada lists Mira and then Noor, and Cleo seeks Noor from 5,000. With five links, Ada gets Noor
   at 1,141. With 100, she's still looking for Mira when Cleo takes the place. With 1,000,000,000, her
   request ends at tick 149,382,656,066, in an association of four.
4. **Brief outages can defeat a search.** On a lone chain of six links, the mentor is offline for a
   random tenth of all ten-tick spans. The graduate wasn't introduced with 19 of 200 such files.
5. **`declines` doesn't keep someone out of my chain.** With Ada-Ben-Noor-Mira, where Ben declines the
   mentor Noor, it prints `Ada -> Ben -> Noor -> Mira`, so Ben introduces Ada to Noor after all.
6. **Some real names get the whole file refused.** Anna Groß and Anna Gross count as one member. A
   Hebrew name that ends in an invisible right-to-left mark, as a pasted one may, gets "must be one line
   of text, and not blank", though it's both.
7. **`invent --members 4294967295`**, which `--help` allows, stops with "ran out of memory" and exit
   code 102.

### What else was tried, with nothing wrong
- 30,000 random rings, ladders, trees and meshes of 4 to 40 members, with up to eight requests, limits
  up to 1,000,000,000 links, runs across tick 2^32, and up to 25 short outages each, in no order. Their
  traces were checked for searching after a request had ended, and against the counts of refusals and
  favors. No mentor was passed over who had a chain that stayed online, willing and free, and rule 8
  held, both even past eight links.
- 7,500 of those, without `withdraw`, gave the same trace and report as the build before the ticket.
- A byte order mark, CRLF, UTF-16, nulls, repeated and misspelled fields, odd numbers, and names in a
  dozen scripts. A file reached through a link, a broken link, a slow pipe, closed input and output, and
  the program's report as its input. README.md's sample run and its 54, 78 and 84 are right.
- An invented file of a million members and ten requests (313 MB) ran in 4 s. One graduate with 5,000
  requests took under a second. With 5,000 members of 150 contacts each, one request that all of the
  mentor's contacts decline took 15 s and 9 million messages.
