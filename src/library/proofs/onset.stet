// A lemma about the spans that the search picks.
part of onset

proof fn filter_chooses(spans: [Span], keeps: fn(Span) -> Bool) {
  claim if tanks.are_in_order(spans) { are_chosen_from(spans.filter(keeps), spans) }
}
