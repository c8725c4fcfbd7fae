// Words the results of a run. The simulation can look inside every agent, which no agent can do.
import ./association { Association }
import ./chain { Chain, Links }
import ./network { Ending, Network }
import ./search { Miss, Reason }

pub fn summary(alumni: Association, finished: Network) -> Text {
  var introduced = List<Text>(), ended = List<Text>()
  for ending in finished.endings {
    own = finished.search_for(ending.request)
    line = "{describe(alumni, ending, own.misses)} ({progress(ending, own.refusals)})"
    match ending.outcome {
      :introduced(_) => introduced.push(line)
      :gave_up => ended.push(line)
    }
  }

  section("Introductions", introduced) + section("Other searches", ended) + totals(finished)
}

// One line for each request, in the file's order.
pub fn brief(alumni: Association, finished: Network) -> Text {
  lines = Map.of(finished.endings, ending => {
    (ending.request, describe(alumni, ending, finished.search_for(ending.request).misses))
  })

  alumni.requests.map(scheduled => "{lines[scheduled.request]}\n").join("")
}

fn describe(alumni: Association, ending: Ending, misses: [Miss]) -> Text {
  request = ending.request
  reasons =
    misses.map(miss => "{alumni.name(miss.mentor)}: {explain(miss.reason, request.max_links)}")
  match ending.outcome {
    :introduced(whole) => route(alumni, whole) + reasons.map(reason => "; not {reason}").join("")
    :gave_up => "{alumni.name(request.graduate)} seeking {reasons.join("; then ")}"
  }
}

fn section(title: Str, lines: [Text]) -> Text {
  "{title}: {lines.size.with_commas()}\n" + lines.map(line => "  {line}\n").join("") + "\n"
}

pub fn route(alumni: Association, people: Chain) -> Text {
  people.people.map(person => alumni.name(person)).join(" -> ")
}

fn progress(ending: Ending, refusals: Int) -> Text {
  when = "tick {ending.at}"
  if refusals == 0 { when } else { "{when}, after {refusals.with_noun("refusal")}" }
}

// An agent can't tell a missing link from one that's offline or out of favors, so these don't say.
fn explain(reason: Reason, max_links: Links) -> Text {
  limit = max_links.with_noun("link")
  match reason {
    :mentor_declined => "the mentor declined"
    :mentor_full => "the mentor has no place free"
    :mentor_held => "the mentor's place is held for another search"
    :mentor_silent => "no answer came from the mentor's agent"
    :never_met => "no chain of available people was found within {limit}"
    :refused => "someone declined, and no other way was found within {limit}"
    :no_favor => "a chain was found, but someone on it had no favor left"
    :went_quiet => "a chain was found, but no answer came back along it"
    :withdrawn => "the graduate withdrew"
  }
}

fn totals(finished: Network) -> Text {
  traffic = finished.traffic
  questions = finished.agents.sum(member => member.core.consents.owner.asked.size)
  favors = finished.agents.sum(member => member.core.favors.spent.size)
  "People were asked {questions.with_noun("question")}, and did {favors.with_noun("favor")}.\n"
    + "Agents sent {traffic.sent.with_noun("message")}. The network repeated "
    + "{traffic.repeated.with_commas()}, and lost {traffic.lost.with_commas()} to offline agents.\n"
}
