import ../shipped

// Returns every list of up to `length` of these terms.
fn lists_of(terms: [Term], length: Int) -> List<List<Term>> {
  if length == 0 { return [[]] }
  lists_of(terms, length - 1).flat_map(rest => terms.map(term => rest + [term])) + [[]]
}

fn is_only_for_counts(term: Term) -> Bool {
  term is :weekday(_) | :feria | :before | :count(_) | :eve
}

test "the few heads and tails that are tried finish any count that others would" {
  loaded = shipped.loaded()
  christmas = shipped.feast(loaded, "Christmas")
  terms: List<Term> = [
    :weekday(3),
    :feria,
    :before,
    :count(:day_after),
    :count(:octave),
    :eve,
    :after,
    :unit(:sunday),
    :unit(:day),
    :number(:nth(1)),
    :number(:nth(4)),
    :number(:last),
    :feast(christmas),
  ]
  ends = lists_of(terms, 2)
  for meaning in lists_of(terms, 3) {
    if not meaning.any(term => is_only_for_counts(term)) { continue }
    is_usable = ends.any(
      head => open_with(head + meaning) is some(start)
        and ends.any(tail => can_be_finished(start.with_terms(tail), [christmas]))
    )
    expect (meaning, can_name_a_day(meaning, [christmas])) == (meaning, is_usable)
  }
}
