import ./samples { request_within }

const request = request_within(2)

test explain {
  :mentor_declined, request => "the mentor declined"
  :mentor_full, request     => "the mentor has no place free"
  :mentor_held, request     => "the mentor's place is held for another search"
  :mentor_silent, request   => "no answer came from the mentor's agent"
  :never_met, request       => "no chain of available people was found within 2 links"
  :refused, request         => "someone declined, and no other way was found within 2 links"
  :no_favor, request        => "a chain was found, but someone on it had no favor left"
  :went_quiet, request      => "a chain was found, but no answer came back along it"
}
