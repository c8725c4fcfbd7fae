// The file that describes an association, and the checked form of it that a simulation runs.
import json { Json }
import system
import unicode
import ./chain { Links, MemberId, Request }

pub type Name = Text
  where is_one_line(it), "must be one line of text, and not blank",
    not it.chars.any(c => c.is_unsafe_to_print()), "has an invisible or control character",
    not it.contains("->"), "can't contain ->, which reads as two people"

fn is_one_line(text: Str) -> Bool {
  not unicode.trim(text).is_empty() and not text.has('\n') and not text.has('\r')
}

// Two names are one person's if they have the same key.
fn person_key(name: Str) -> Text { with_one_i(unicode.name_key(name)) }

// Turkish pairs i with İ and ı with I, so all four count as one letter. In lower case, İ is an i
// with a dot above, and another accent may come between the two.
fn with_one_i(lowercase: Str) -> Text {
  var merged = "", is_on_i = false
  for c in unicode.nfd(lowercase).chars {
    if unicode.category(c) is not :nonspacing_mark { is_on_i = c is 'i' | 'ı' }
    if is_on_i and c == '\u{307}' { continue }
    merged.push_char(if c == 'ı' { 'i' } else { c })
  }

  merged
}

// The agent is away from the tick `from`, and back at the tick `until`.
pub data Outage { from: u32, until: u32 } where from < until, "an outage must end after it begins"

pub data MemberEntry {
  name: Name,
  is_mentor: Bool = false,
  favors: Size,
  contacts: List<Name>,
  declines: List<Name> = [],
  offline: List<Outage> = [],
}

pub const max_mentors = 5

pub type Choices = List<Name> where 1 <= it.size <= max_mentors, "must list one to five mentors"

pub data RequestEntry {
  graduate: Name,
  mentor: Name? = none,
  mentors: Choices? = none,
  max_links: Links,
  start: u32 = 0,
  withdraw: u32? = none,
}
  where (mentor is none) != (mentors is none), "must have either mentor or mentors, and not both",
    if withdraw is some(tick) { start < tick } else { true }, "withdraw must be later than start"

pub RequestEntry is Json { null_is_none = false }

// Returns the request's mentors, best first, whichever field has them.
pub fn RequestEntry.choices(self) -> List<Name> {
  if @mentor is some(only) { return [only] }
  @mentors else panic("a request has one field or the other")
}

pub data File is Json { members: List<MemberEntry>, requests: List<RequestEntry> }

pub data Member {
  name: Name,
  favors: Size,
  contacts: List<MemberId>,
  declines: List<MemberId>,
  offline: List<Outage>,
}

pub data Scheduled { request: Request, start: u32, withdraw: u32? = none }

// A MemberId is a position in `members`.
pub type Association { pub readonly members: List<Member>, pub readonly requests: List<Scheduled> }

pub type Problem =
  | repeated_member(Name)
  | unknown_member(Name)
  | not_a_mentor(Name)
  | own_mentor(Name)
  | repeated_request(graduate: Name, mentor: Name)

pub Problem is Shown {
  fn text(self) -> LogLine {
    match self {
      :repeated_member(name) => "two members are called {name}"
      :unknown_member(name) => "no member is called {name}"
      :not_a_mentor(name) => "{name} hasn't volunteered as a mentor"
      :own_mentor(name) => "{name} can't be their own mentor"
      :repeated_request(graduate, mentor) => {
        // A plain LogLine would put quotes around the name that begins it.
        system.unquoted_line("{graduate} asks for {mentor} more than once")
      }
    }
  }
}

pub fn Association.parse(source: [u8]) -> Association {
  Association.of(json.decode_strict<File>(source))
}

spec fn File.names(self, id: MemberId, name: Str) -> Bool {
  @members.get(Int(id)) is some(entry) and entry.name == name
}

spec fn File.names_all(self, ids: [MemberId], names: [Name]) -> Bool {
  ids.size == names.size and every at, id in ids { @names(id, names[at]) }
}

// The request is what the entry says. Its mentors are volunteers, and none is listed twice.
spec fn File.asks_for(self, request: Request, entry: RequestEntry) -> Bool {
  opaque
  request.max_links == entry.max_links
    and @names(request.graduate, entry.graduate)
    and (if entry.mentor is some(only) { @names_all(request.mentors, [only]) } else { true })
    and (if entry.mentors is some(listed) { @names_all(request.mentors, listed) } else { true })
    and request.mentors.all_distinct(mentor => mentor)
    and every mentor in request.mentors { @members.get(Int(mentor))?.is_mentor == true }
}

spec fn share_no_pair(a: Request, b: Request) -> Bool {
  a.graduate != b.graduate or every mentor in a.mentors { not b.mentors.has(mentor) }
}

pub fn Association.of(file: File) -> Association {
  // Nobody is entered twice, in another case, with stray spaces or with an accent typed
  // differently.
  claim if succeeds {
    result.members.all_distinct(member => person_key(member.name))
  }

  // Each member is just what their entry says.
  claim if succeeds { result.members.size == file.members.size }
  claim if succeeds {
    every index, member in result.members {
      file.members.get(index) is some(entry)
        and (member.name, member.favors, member.offline)
          == (entry.name, entry.favors, entry.offline)
        and file.names_all(member.contacts, entry.contacts)
        and file.names_all(member.declines, entry.declines)
    }
  }

  // So is each request.
  claim if succeeds { result.requests.size == file.requests.size }
  claim if succeeds {
    every index, made in result.requests {
      file.requests.get(index) is some(entry)
        and made.start == entry.start
        and made.withdraw == entry.withdraw
        and file.asks_for(made.request, entry)
    }
  }

  // No two requests are for the same two people.
  claim if succeeds {
    every later in 0..result.requests.size {
      every earlier in 0..later {
        share_no_pair(result.requests[earlier].request, result.requests[later].request)
      }
    }
  }

  ids = file.ids_by_name()
  members = file.members.map(entry => Member {
    name: entry.name,
    favors: entry.favors,
    contacts: ids_of(ids, entry.contacts),
    declines: ids_of(ids, entry.declines),
    offline: entry.offline,
  })

  var requests = List<Scheduled>(), pairs = Set<(MemberId, MemberId)>()
  for entry in file.requests {
    invariant every made in requests {
      every mentor in made.request.mentors { pairs.has((made.request.graduate, mentor)) }
    }

    request = file.request_of(entry, ids, edit pairs)
    requests.push(Scheduled { request, start: entry.start, withdraw: entry.withdraw })
  }

  Association { members, requests }
}

// `pairs` has each graduate and mentor that have been asked for so far.
fn File.request_of(
  self,
  entry: RequestEntry,
  ids: Map<Text, MemberId>,
  edit pairs: Set<(MemberId, MemberId)>,
) -> Request {
  proved require every name, id in ids { @names(id, name) }
  claim if succeeds { @asks_for(result, entry) }
  claim every pair in old pairs { pairs.has(pair) }
  claim if succeeds {
    every mentor in result.mentors {
      pairs.has((result.graduate, mentor)) and not (old pairs).has((result.graduate, mentor))
    }
  }

  graduate = id_of(ids, entry.graduate)
  var mentors = List<MemberId>()
  for name in entry.choices() {
    mentor = id_of(ids, name)
    if graduate == mentor { fail Problem.own_mentor(name) }
    if not @members[Int(mentor)].is_mentor { fail Problem.not_a_mentor(name) }

    // A second request for the same pair would have people asked the same question twice.
    if not pairs.add((graduate, mentor)) { fail Problem.repeated_request(entry.graduate, name) }
    mentors.push(mentor)
  }

  Request(graduate, mentors, entry.max_links)
}

fn File.ids_by_name(self) -> Map<Text, MemberId> {
  claim if succeeds {
    every name, id in result { @names(id, name) }
  }

  claim if succeeds { @members.all_distinct(entry => person_key(entry.name)) }

  var ids = Map<Text, MemberId>(), keys = Set<Text>()
  for index, entry in @members {
    if not keys.add(person_key(entry.name)) { fail Problem.repeated_member(entry.name) }
    ids[entry.name] = MemberId(index)
  }

  ids
}

fn ids_of(ids: Map<Text, MemberId>, names: [Name]) -> List<MemberId> {
  claim if succeeds {
    result.size == names.size and every at, id in result { ids.get(names[at]) == id }
  }

  names.map(name => id_of(ids, name))
}

fn id_of(ids: Map<Text, MemberId>, name: Name) -> MemberId {
  ids.get(name) else fail Problem.unknown_member(name)
}

pub fn Association.name(self, id: MemberId) -> Str { @members[Int(id)].name }
