// Words the messages of a run, one to a line. A line shows all that its message carries, apart from
// an answer's number, and the request's length and the round's sweep and reach, which only the
// invitation's line gives.
import ./association { Association }
import ./message { Message }
import ./network { Step }
import ./report

// Returns none for a step that isn't a message.
pub fn line(alumni: Association, step: Step) -> Text? {
  delivery = step.delivery
  :receive(from, sent) = delivery.input else return none
  repeat = if delivery.is_repeat { " (repeat)" } else { "" }
  lost = if step.was_offline { " (lost: offline)" } else { "" }
  turn = "{alumni.name(sent.round.request.graduate)} seeking {alumni.name(sent.round.mentor)}"
  "tick {delivery.at} [{turn}, round {sent.round.number}] "
    + "{alumni.name(from)} to {alumni.name(delivery.to)}: {wording(alumni, sent)}{repeat}{lost}\n"
}

fn wording(alumni: Association, sent: Message) -> Text {
  round = sent.round
  match sent.body {
    :invite => {
      limit = round.request.max_links.with_noun("link")
      "let's search within {round.reach} of {limit}, in sweep {round.sweep}"
    }
    :answer(:free, _) => "searching"
    :answer(:held, _) => "my place is held for another search"
    :answer(:full, _) => "no place free"
    :declined => "no, thank you"
    :probe(end, 0) => "I'm the {end.name}"
    :probe(end, links) => "I'm {links.with_noun("link")} from the {end.name}"
    :ask(so_far) => "will you join {report.route(alumni, so_far)}?"
    :turned_back(:declined) => "someone declined"
    :turned_back(:no_favor) => "someone has no favor left"
    :agreed(whole) => "all agreed: {report.route(alumni, whole)}"
    :inquiry => "was my favor used?"
    :verdict(:used) => "your favor was used"
    :verdict(:unused) => "your favor is free again"
    :verdict(:leftover) => "your favor is free again, and my search is over"
  }
}
