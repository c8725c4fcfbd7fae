// These tests hand single messages to Ann's agent, with the helpers in agent.tests.
import ./samples { ann, bob, graduate, mentor }

// Returns Ann's agent, whose only favor is held for another request.
fn tied_up_agent() -> Agent {
  var agent = anns_agent()
  _ = agent.hear_call(rival())
  agent
}

// The alarm that resumes the graduate's own probe, if it was put off before any leftover was found.
fn resume() -> Alarm {
  :resume_probe(PutOffProbe {
    round: round(),
    from: graduate,
    end: :graduate,
    links: 0,
    since: Mark(0),
  })
}

test "an agent checks the holds that are in a search's way, but not twice at once" {
  var agent = tied_up_agent()
  blocked = Round { ..round(), request: Request(graduate, [ann], 4), mentor: ann }
  body: Body = each(:invite, :ask(Chain(blocked.request, ann)))
  inquiry = send(graduate, rival(), :inquiry)
  expect agent.hear(graduate, body, blocked).has(inquiry)
  expect not agent.hear(graduate, body, blocked).has(inquiry)

  _ = agent.handle(:wake(:end_check(blocked)))
  expect agent.hear(graduate, body, blocked).has(inquiry)
}

test "a hold that's taken during a check is asked about at once" {
  var agent = tied_up_agent()
  _ = agent.hear(graduate, :probe(:graduate, 0))
  _ = agent.hear(graduate, :verdict(:unused), rival())
  expect agent.hear_call().last() == send(graduate, round(), :inquiry)
}

test "a leftover is only counted while the request has a hold, from whichever round" {
  var agent = tied_up_agent()
  earlier = Round { ..rival(), number: rival().number - 1 }
  _ = agent.hear(graduate, :verdict(:unused), earlier)
  _ = agent.hear(graduate, :verdict(:leftover), round())
  expect agent.core.check.leftovers == 0

  _ = agent.hear(graduate, :verdict(:leftover), earlier)
  expect agent.core.check.leftovers == 1 and agent.core.favors.held.values() == [rival()]
  for _ in 0..2 { _ = agent.hear(graduate, :verdict(:leftover), rival()) }
  expect agent.core.check.leftovers == 2 and agent.core.favors.held.is_empty()
}

test "a probe waits once for the verdict on a hold, and only goes on if that frees the favor" {
  var agent = tied_up_agent()
  expect agent.handle(:receive(graduate, Message { round: round(), body: :probe(:graduate, 0) }))
    == [
      send(graduate, rival(), :inquiry),
      :set_alarm(7, :end_check(round())),
      :set_alarm(7, resume()),
    ]

  verdict: Verdict? = each(none, :used, :unused, :leftover)
  if verdict is some(given) { _ = agent.hear(graduate, :verdict(given), rival()) }
  onward: Body = :probe(:graduate, 1)
  expect agent.handle(:wake(resume()))
    == if verdict is some(:unused | :leftover) {
      [send(bob, round(), onward), send(mentor, round(), onward)]
    } else {
      []
    }

  expect agent.core.favors.held.has(rival().request) == (verdict is none)
}

test "after a wait that finds a leftover, that round's probes pass a new hold" {
  var agent = tied_up_agent()
  _ = agent.hear(graduate, :probe(:graduate, 0))
  verdict: Verdict = each(:unused, :leftover)
  _ = agent.hear(graduate, :verdict(verdict), rival())
  _ = agent.hear_call(Round {
    ..rival(),
    request: Request(graduate, [stranger], 4),
    mentor: stranger,
  })

  is_clear = verdict is :leftover
  expect agent.handle(:wake(resume())).is_empty() != is_clear
  expect agent.hear(mentor, :probe(:mentor, 0)).is_empty() != is_clear
  expect agent.hear(graduate, :probe(:graduate, 0), Round { ..round(), number: 8 }).is_empty()
}

test "an agent that had no favor for a chain sits out the next try, but not the next sweep" {
  var agent = anns_agent()
  agent.hear_both_ends(rival())
  agent.hear_both_ends()
  _ = agent.hear_ask(rival())
  _ = agent.hear_ask()
  _ = agent.hear(graduate, :verdict(:unused), rival())

  again = Round { ..round(), number: 8 }
  expect agent.hear(graduate, :probe(:graduate, 0), again).is_empty()

  later = Round { request: request(), mentor, number: 9, sweep: 2, reach: 4 }
  expect agent.hear(graduate, :probe(:graduate, 0), later).size == 2
}

test "an agent that had no favor for a chain doesn't sit out if the hold was a leftover" {
  var agent = anns_agent()
  agent.hear_both_ends()
  _ = agent.hear_call(rival())
  _ = agent.hear_ask()
  _ = agent.hear(graduate, :verdict(:leftover), rival())
  expect agent.hear(graduate, :probe(:graduate, 0), Round { ..round(), number: 8 }).size == 2
}

test "a mentor's agent answers a last sweep again, if a hold in its way was a leftover" {
  var agent = tied_up_agent()
  sweep = each(1..=max_sweeps)
  blocked = Round { ..round(), request: Request(graduate, [ann], 4), mentor: ann, sweep }
  again: Alarm = :answer_again(blocked, Mark(0))
  actions = agent.handle(:receive(graduate, Message { round: blocked, body: :invite }))
  expect actions.has(:set_alarm(7, again)) == (sweep == max_sweeps)

  verdict = each(Verdict.all)
  _ = agent.hear(graduate, :verdict(verdict), rival())
  expect agent.handle(:wake(again)).first()
    == if verdict is :leftover { send(graduate, blocked, :answer(:free, 2)) } else { none }
}
