// Makes up an association, in which most contacts are classmates and a few are from other years.
import cli
import random
import ./association { File, MemberEntry, Name, Outage, RequestEntry, max_mentors }
import ./chain { Links }
import ./network { Percent }

// The upper bound is as many names as a Map holds.
pub type Headcount = Int where 2 <= it <= 4_294_967_295

pub type ChoiceCount = Int where 1 <= it <= max_mentors

pub data Plan {
  members: Headcount = 60,   // how many members to invent
  requests: Size?,           // how many of them seek a mentor (a fifth by default)
  choices: ChoiceCount = 1,  // how many mentors each lists
  max_links: Links = 5,      // the longest chain that each accepts
  offline: Percent = 20,     // how many agents in a hundred go offline for a while
  seed: Int = 1,             // chooses the association
} where (requests else 0) <= members, "--requests is above --members"

pub Plan is cli.Cli { offline as "--offline PERCENT" }

const class_size = 12

const given_names: List<Text> = [
  "Ada", "Ben", "Cleo", "Dev", "Esme", "Finn", "Gus", "Hana", "Ivo", "Jun", "Kofi", "Lena", "Mira",
  "Noor", "Omar", "Pia", "Quinn", "Rosa", "Sami", "Tess", "Uma", "Vik", "Wren",
]

const family_names: List<Text> = [
  "Abara", "Brandt", "Chen", "Diaz", "Egan", "Fofana", "Gupta", "Haddad", "Ito", "Jensen", "Kim",
  "Lund", "Moreau", "Novak", "Okafor", "Park", "Rossi", "Silva", "Tran", "Weiss",
]

// The two lists' sizes have no common factor, so every pair is used before one comes round again.
fn name_at(index: Int) -> Name {
  name = "{given_names[index % given_names.size]} {family_names[index % family_names.size]}"
  lap = index / (given_names.size * family_names.size)
  if lap == 0 { name } else { "{name} {lap + 1}" }
}

pub fn make(plan: Plan) -> File {
  var rng = random.new(plan.seed)
  var members = List.filled_by(plan.members, index => member(edit rng, index, plan.offline))
  add_contacts(edit rng, edit members)

  // With two mentors or more, even a mentor has someone to ask.
  everyone = List.filled_by(plan.members, index => index)
  mentors = rng.sample(everyone, max(2, plan.members / 5))
  for mentor in mentors { members[mentor].is_mentor = true }

  var requests = List<RequestEntry>()
  for graduate in rng.sample(everyone, plan.requests else plan.members.ceil_div(5)) {
    pick = rng.below(mentors.size)
    mentor = if mentors[pick] == graduate {
      mentors[(pick + 1) % mentors.size]
    } else {
      mentors[pick]
    }

    requests.push(RequestEntry {
      graduate: name_at(graduate),
      mentor: name_at(mentor),
      max_links: plan.max_links,
      start: u32(rng.below(200)),
    })

    // Some people would rather not help this graduate. Only those nearby would ever be asked.
    for index in classmates(graduate, plan.members) + [mentor] {
      if index != graduate and rng.chance(0.2) { members[index].declines.push(name_at(graduate)) }
    }
  }

  if plan.choices > 1 {
    requests = with_later_choices(edit rng, requests, mentors.map(name_at), plan.choices)
  }

  File { members, requests }
}

// These are drawn after everything else, and all second choices before any third, so that asking
// for more choices changes nothing that was there with fewer.
fn with_later_choices(
  edit rng: random.Rng,
  requests: [RequestEntry],
  mentors: [Name],
  choices: ChoiceCount,
) -> List<RequestEntry> {
  var lists = requests.map(entry => entry.choices())
  for _ in 1..choices {
    for at, entry in requests {
      if another_mentor(edit rng, mentors, lists[at] + [entry.graduate]) is some(drawn) {
        lists[at].push(drawn)
      }
    }
  }

  List.filled_by(requests.size, at => RequestEntry {
    ..requests[at],
    mentor: none,
    mentors: lists[at],
  })
}

fn another_mentor(edit rng: random.Rng, mentors: [Name], ruled_out: [Name]) -> Name? {
  if mentors.all(mentor => ruled_out.has(mentor)) { return none }
  loop {
    drawn = mentors[rng.below(mentors.size)]
    if not ruled_out.has(drawn) { return drawn }
  }
}

fn member(edit rng: random.Rng, index: Int, offline_percent: Percent) -> MemberEntry {
  var offline = List<Outage>()
  if rng.below(100) < offline_percent {
    from = u32(rng.below(300))
    offline.push(Outage { from, until: from + u32(rng.between(20, 1000)) })
  }

  MemberEntry { name: name_at(index), favors: rng.between(1, 3), contacts: [], offline }
}

fn classmates(index: Int, headcount: Int) -> List<Int> {
  first = index - index % class_size
  List.filled_by(min(class_size, headcount - first), offset => first + offset)
}

fn add_contacts(edit rng: random.Rng, edit members: List<MemberEntry>) {
  for index in 0..members.size {
    for other in rng.sample(classmates(index, members.size), 2) + [rng.below(members.size)] {
      if other == index { continue }
      members[index].contacts.push_unique(name_at(other))
      members[other].contacts.push_unique(name_at(index))
    }
  }
}
