// The terms that the network's claims use.
part of network

// Whether this is an introduction that the person takes part in, as an introducer or the mentor.
spec fn Ending.has_helper(self, person: MemberId) -> Bool {
  @outcome is :introduced(whole) and whole.people.has(person) and person != @request.graduate
}

// Everyone in the chain, apart from the graduate who made the request, was asked and said yes.
spec fn all_agreed(agents: [Agent], carried: Chain?) -> Bool {
  some(whole) = carried else return true
  every person in whole.people {
    person == whole.request.graduate
      or (0 <= Int(person) < agents.size
        and agents[Int(person)].core.consents.has_agreed(whole.request))
  }
}

spec fn would_agree(member: Member, request: Request) -> Bool {
  not member.declines.has(request.graduate) and not member.declines.has(request.mentor)
}

// The agent has this member's contacts, limit on favors and objections.
spec fn acts_for(deputy: Agent, member: Member) -> Bool {
  deputy.core.favors.limit == member.favors
    and (every other: MemberId { deputy.lists(other) == member.contacts.has(other) })
    and every request: Request {
      deputy.core.consents.owner.is_willing(request) == would_agree(member, request)
    }
}

spec fn lists(members: [Member], person: MemberId, other: MemberId) -> Bool {
  members.get(Int(person)) is some(member) and member.contacts.has(other)
}

// Each two neighbors in the chain are in each other's contacts.
spec fn is_linked(members: [Member], carried: Chain?) -> Bool {
  some(whole) = carried else return true
  every at in 1..whole.people.size {
    lists(members, whole.people[at - 1], whole.people[at])
      and lists(members, whole.people[at], whole.people[at - 1])
  }
}

// A call for consent is about to add a link, and its reader can only check their own half of that.
spec fn keeps_to_contacts(members: [Member], from: MemberId, to: MemberId, sent: Message) -> Bool {
  is_linked(members, sent.body.chain()) and (sent.body is not :ask(_) or lists(members, from, to))
}

spec fn is_requested(alumni: Association, request: Request) -> Bool {
  any scheduled in alumni.requests { scheduled.request == request }
}

spec fn has_ended(agents: [Agent], request: Request, outcome: Outcome) -> Bool {
  agents.get(Int(request.graduate)) is some(leader) and leader.core.outcome(request) == outcome
}
