// Why a line's notes always have room for all of its excess.
part of shares

proof fn notes_hold_what_was_kept(shares: [Share], family: [Document], product: Product) {
  require have_distinct_ids(family), lists_notes(shares, family, product)
  claim shares.sum(kept_of) >= max(matching.holding(family, product, none), 0)

  notes = family.filter(document => delivers(document, product))
  prove shares.map(share => share.delivered)
    == notes.map(note => units_on(note.content.lines(), product))
  prove shares.map(share => share.returned)
    == notes.map(note => returned_from(family, note.id, product))
  prove shares.sum(share => share.delivered)
    == notes.sum(note => units_on(note.content.lines(), product))
  prove shares.sum(share => share.returned)
    == notes.sum(note => returned_from(family, note.id, product))
  notes_are_all_deliveries(family, product)
  returns_count_once(notes, family, product)
}

proof fn notes_are_all_deliveries(family: [Document], product: Product) {
  claim family
      .filter(document => delivers(document, product))
      .sum(note => units_on(note.content.lines(), product))
    == matching.units(family, :delivery, product, none)
}

// A return names one delivery, so it comes off one note at most.
proof fn returns_count_once(notes: [Document], family: [Document], product: Product) {
  require have_distinct_ids(notes)
  claim notes.sum(note => returned_from(family, note.id, product))
    <= matching.units(family, :goods_return, product, none)

  last = family.last() else return
  rest = family[..family.size - 1]
  returns_count_once(notes, rest, product)
  if last.content is :goods_return(back) {
    amount = units_on(back.lines, product)
    one_id_counts_once(notes, back.delivery, amount)
  }
}

proof fn one_id_counts_once(notes: [Document], id: DocumentId, amount: Int) {
  require have_distinct_ids(notes), amount >= 0
  claim notes.sum(note => if note.id == id { amount } else { 0 }) <= amount
}
