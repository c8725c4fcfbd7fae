test explain {
  :mentor_declined, 2 => "the mentor declined"
  :mentor_full, 2     => "the mentor has no place free"
  :mentor_held, 2     => "the mentor's place is held for another search"
  :mentor_silent, 2   => "no answer came from the mentor's agent"
  :never_met, 2       => "no chain of available people was found within 2 links"
  :refused, 2         => "someone declined, and no other way was found within 2 links"
  :no_favor, 2        => "a chain was found, but someone on it had no favor left"
  :went_quiet, 2      => "a chain was found, but no answer came back along it"
  :withdrawn, 2       => "the graduate withdrew"
}
