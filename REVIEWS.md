# Reviews

## 2027-01-08, at f2a4b64
One bug, in the check on names. Runs below use the default options, and everyone has one favor and is
online and willing, unless it says otherwise. A-B means that A and B list each other.

### Bug: someone who is entered twice, once in Turkish capitals, can be in a chain twice

    {"members": [{"name": "Ada", "favors": 0, "contacts": ["Yıldız"]},
                 {"name": "Yıldız", "favors": 1, "contacts": ["Ada", "YILDIZ"]},
                 {"name": "YILDIZ", "favors": 1, "contacts": ["Yıldız", "Mira"]},
                 {"name": "Mira", "is_mentor": true, "favors": 1, "contacts": ["YILDIZ"]}],
     "requests": [{"graduate": "Ada", "mentor": "Mira", "max_links": 3}]}

- **The right answer** is exit code 2 and "two members are called YILDIZ", as it is with Yildiz. YILDIZ
  is Yıldız in capitals, and README.md says that a file is refused if two members' names differ only in
  case. SPEC.md says that nobody appears twice in a chain.
- **The program** exits with 0 and prints `Ada -> Yıldız -> YILDIZ -> Mira`. It also accepts Işık with
  IŞIK, İpek with ipek, and Ali with ALİ. If both entries know Ada and Mira, and Yıldız declines Ada,
  she's asked again as YILDIZ, and it prints `Ada -> YILDIZ -> Mira`.

### For the owner to decide
Each of these was seen, could hurt a user, and may be deliberate.
1. **Withdrawing one request can cost another its introduction.** Is that within "withdrawing one
   request never ends another" (rule 13)?
   - Through a favor: take Ada-Ben-Noor, Cleo-Ben-Mira and Dev-Mira. Ada seeks Noor from tick 0, Cleo
     seeks Mira from 100, and Dev seeks Mira from 200. Dev gets Mira. If Ada withdraws at tick 1, Cleo
     gets Ben's favor and Mira's place, and Dev is told "the mentor has no place free".
   - Through the network's random delays alone: take Ada-Ben-Mira and Cleo-Dev-Noor, who share nobody.
     Ada seeks Mira and Cleo seeks Noor, both from tick 0 and within two links. Dev is offline from 29
     until 5,000. Cleo is introduced at tick 30, but not at all if Ada withdraws at tick 1.
2. **A graduate can be turned away over a place that's held for a withdrawn request.** Take
   Ada-Mira-Cleo, where both seek Mira within one link, Ada from tick 0 and Cleo from 50. Ada is offline
   from 10 until 650, and withdraws at 650. At 777, Cleo's search ends with "the mentor's place is held
   for another search", and Mira takes nobody. NOTES.md allows it, but the ticket gives favors back
   "for other searches to use".
3. **Rule 8's known limit can be reached with nobody offline.** Three graduates have separate chains of
   61, 141 and 221 links, each through Mira and then straight to a mentor who declines. Those are also
   their `max_links`. They start at 17,323, 13,892 and 10,661, and all withdraw at 20,030. Cleo knows
   Mira and seeks her from 20,140. She isn't introduced with 36 of 40 seeds, and no favor is ever used.
4. **A withdrawn request can still trouble a whole chain.** On a lone chain of eight links, withdrawn
   at tick 346, nobody has been asked before that tick, and all eight are asked from then on.
5. **Searches that cross can all fail, though any one of them could succeed.** Two graduates start
   together, and need the same line of introducers in opposite directions. At 60 links, neither is
   introduced with 192 of 200 seeds. With four graduates at 30 links it's 34 of 200, and with ten at 12
   links it's one. It wasn't seen at eight links or fewer.
6. **Withdrawing after an introduction frees nothing** (NOTES.md's first question). Ada gets Mira at
   tick 15 and withdraws at 50. Cleo starts at 100, and is told "the mentor has no place free".
7. **One outage can outlast all three sweeps.** Ada knows Mira, who is offline until tick 800. With a
   `max_links` of 1, Ada gives up at 640 with "no answer came from the mentor's agent". She's told the
   same if Mira answers that she has no place free, and then goes offline at 100.
8. **An invisible character makes a second person.** "Ben" is accepted beside "Ben" with a zero-width
   space after it or a byte order mark before it, and the line reads `Ada -> Ben -> Ben -> Mira`. A
   name that's only a zero-width space is accepted too, and prints as a blank.

### What else was tried, with nothing wrong
- 40,000 random associations of 3 to 25 members, checked against a model written for this review. They
  had one-sided contacts, people who list themselves, overlapping outages, up to five mentors, up to
  100% repeats, and withdrawals aimed within two ticks of a call for consent. The model checked chains,
  consent, favors, the order of turns, the reasons that blame a mentor, withdrawal ticks and the totals
  of favors and messages. It also checked that a trace is unchanged before the first withdrawal, and
  rule 8, for a search that starts one tick after the others end.
- `withdraw` at and past its limits, of every JSON type, and given twice. Files that are empty, cut
  short, doubled, deeply nested or not UTF-8. Thirty-odd pairs of odd names. A folder as the file, a
  full disk, and `invent` with two members and with extreme seeds.
- A chain of 4,999 links, 5,000 graduates for one mentor, a member who knows 5,000 people, 400 people
  who all know each other, and 100,000 outages in a row each took under 3 s. 100,000 invented members
  took 15 s with one choice, and 105 s and 1.2 GB with five, for 14 and 78 million messages.
