// Builds associations for tests, and runs them. Everyone starts out willing, online and with one
// favor, so a test only has to say what's different.
import ./association { Association, File, MemberEntry, Name, Outage, RequestEntry }
import ./chain { Links }
import ./network { Conditions, Network }

// A tick that no test's search lasts until.
pub const far_future: u32 = 4_000_000_000

// An association's file while it's being built. It has a type of its own so that the tests of
// several modules can share its methods.
pub data Town { members: List<MemberEntry>, requests: List<RequestEntry> = [] }

// Each route is a line of people who know each other. Members, and each member's contacts, are in
// the order that the routes first name them.
pub fn town_along(routes: [List<Name>]) -> Town {
  var built = Town { members: [] }, positions = Map<Name, Int>()
  for route in routes {
    for at, name in route {
      if not positions.has(name) {
        positions[name] = built.members.size
        built.members.push(MemberEntry { name, favors: 1, contacts: [] })
      }

      if at > 0 { built.link(positions[route[at - 1]], positions[name]) }
    }
  }

  built
}

// Each member is one letter, and each word is a route, as in "GabM GcM".
pub fn town(routes: Str) -> Town {
  town_along(routes.words().map(route => route.char_list().map(letter => Name("{letter}"))))
}

// Each route is names joined by hyphens, as in "Ada-Ben-Mira, Cleo-Ben". A name by itself is a
// member who knows nobody.
pub fn named_town(routes: Str, without_favors: [Str] = []) -> Town {
  var built =
    town_along(routes.split_text(", ").map(route => route.split('-').map(name => Name(name))))
  for name in without_favors { built.member(name).favors = 0 }
  built
}

// Has the members at these two positions list each other.
pub fn Town.link(edit self, a: Int, b: Int) {
  (first, second) = (@members[a].name, @members[b].name)
  @members[a].contacts.push(second)
  @members[b].contacts.push(first)
}

pub fn Town.member(self, name: Str) -> edit MemberEntry {
  @members.first_where(entry => entry.name == name) else panic("no such member")
}

pub fn Town.go_offline(edit self, name: Str, from: u32, until: u32) {
  @member(name).offline.push(Outage { from, until })
}

// Adds a request, and has its mentor volunteer.
pub fn Town.ask(edit self, graduate: Str, mentor: Str, max_links: Links, start: u32 = 0) {
  @member(mentor).is_mentor = true
  @requests.push(RequestEntry { graduate, mentor, max_links, start })
}

// Does the same for a request that lists its mentors, best first.
pub fn Town.ask_in_order(
  edit self,
  graduate: Str,
  mentors: List<Name>,
  max_links: Links,
  start: u32 = 0,
) {
  for mentor in mentors { @member(mentor).is_mentor = true }
  @requests.push(RequestEntry { graduate, mentors, max_links, start })
}

// Withdraws the latest request.
pub fn Town.withdraw(edit self, tick: u32) { @requests[@requests.size - 1].withdraw = tick }

pub fn Town.file(self) -> File { File { members: @members, requests: @requests } }

pub fn Town.association(self) -> Association { Association.of(@file()) }

pub fn run_to_end(alumni: Association, conditions: Conditions) -> Network {
  var running = Network(alumni, conditions)
  while running.step() is not none {}
  running
}

// Returns each search's chain or reason, in the order that they ended. The test is run for several
// seeds, with no repeats and with every message repeated.
pub fn Town.outcomes(self) -> List<Text> {
  alumni = @association()
  network = run_to_end(alumni, Conditions { seed: each(0..10), repeat_percent: each(0, 100) })
  network.endings.map(ending => match ending.outcome {
    :introduced(whole) => whole.people.map(person => alumni.name(person)).join("")
    :gave_up => network.search_for(ending.request).misses.map(miss => miss.reason.name).join(" ")
  })
}
