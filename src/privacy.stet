// Proves that no message carries a member's contact list. Nothing calls this code.
part of agent

// Leaves the messages to one reader, and all of the agent's alarms and announcements.
spec fn without_others_mail(actions: [Action], reader: MemberId) -> [Action] {
  actions.filter(action => if action is :send(to, _) { to == reader } else { true })
}

// What those are. Of the address book, this needs only whether it lists the reader.
spec fn addressed_to(intents: [Intent], reader: MemberId, is_contact: Bool) -> [Action] {
  intents.flat_map(intent => intent.addressed_to(reader, is_contact))
}

spec fn Intent.addressed_to(self, reader: MemberId, is_contact: Bool) -> [Action] {
  match self {
    :act(action) => without_others_mail([action], reader)
    :probe_contacts(round, end, trail) => {
      if not is_contact or reader == trail.via { return [] }
      [:send(reader, Message { round, body: :probe(end, trail.links) })]
    }
  }
}

spec fn differ_only_in_contacts(a: Agent, b: Agent) -> Bool {
  identical(a, Agent { ..b, contacts: a.contacts })
}

// A new agent keeps no second copy of its address book, or of anything that depends on it.
pub proof fn contacts_start_in_one_place(
  id: MemberId,
  contacts: [MemberId],
  other_contacts: [MemberId],
  favors: Size,
  declines: [MemberId],
) {
  claim differ_only_in_contacts(
    Agent(id, contacts, favors, declines),
    Agent(id, other_contacts, favors, declines),
  )
}

// Two agents differ only in their address books, which agree about the input's sender and one
// reader. They send that reader the very same messages, whatever fields those have. They also
// remember the same things and set the same alarms, so nothing can leak later.
// - A probe that was put off still has its sender.
// - A core does learn of the contacts who write to it. `message.has_no_other_part` is what leaves
//   it no place to list those.
pub fn contacts_change_no_message(
  edit a: Agent,
  edit b: Agent,
  input: Input,
  reader: MemberId,
) -> ProofOnly<Bool> fails nothing {
  proved require differ_only_in_contacts(a, b)
  proved require a.contacts.has(reader) == b.contacts.has(reader)
  proved require if input is :receive(from, _) | :wake(:resume_probe(PutOffProbe { from, .. })) {
    a.contacts.has(from) == b.contacts.has(from)
  }

  claim result

  (from_a, from_b) = (a.handle(input), b.handle(input))
  proof_only(
    identical(without_others_mail(from_a, reader), without_others_mail(from_b, reader))
      and differ_only_in_contacts(a, b)
  )
}
