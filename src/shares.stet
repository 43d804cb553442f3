// Says which delivery notes a line's excess is on, and how it came about.
part proofs/shares

import json { Json }
import sql { Row }
import ./documents { Document, Product, have_distinct_ids }
import ./ids { DocumentId }
import ./matching { Figures, units_on }

// One delivery's part in one line of an order.
pub data Share { delivery: DocumentId, at: Moment, delivered: Int, returned: Int, excess: Int }
pub Share is Json { is_saved = true }

// A return may be for more than its own delivery, when a driver takes back the goods of two.
fn Share.kept(self) -> Size { max(@delivered - @returned, 0) }

// ## What the shares have to be

spec fn delivers(document: Document, product: Str) -> Bool {
  document.content is :delivery(delivery) and delivery.lines.any(line => line.product == product)
}

spec fn returned_from(family: [Document], delivery: DocumentId, product: Str) -> Int {
  family.sum(document => {
    if document.content is :goods_return(back) and back.delivery == delivery {
      units_on(back.lines, product)
    } else {
      0
    }
  })
}

spec fn describes(share: Share, note: Document, family: [Document], product: Str) -> Bool {
  share.delivery == note.id
    and share.at == note.at
    and share.delivered == units_on(note.content.lines(), product)
    and share.returned == returned_from(family, note.id, product)
}

// There's a share for each note that has the product, in the family's order, and no other.
pub spec fn lists_notes(shares: [Share], family: [Document], product: Str) -> Bool {
  notes = family.filter(document => delivers(document, product))
  shares.size == notes.size
    and every i, share in shares { describes(share, notes[i], family, product) }
}

spec fn kept_of(share: Share) -> Int { max(share.delivered - share.returned, 0) }

// No note carries more than was kept of it, or carries any unless the later ones carry all they
// can.
pub spec fn is_on_latest(shares: [Share]) -> Bool {
  every j, share in shares {
    0 <= share.excess <= kept_of(share)
      and every i in 0..j { shares[i].excess == 0 or share.excess == kept_of(share) }
  }
}

// ## Working them out

// Puts `excess` on the shares, starting with the last.
fn put_on_latest(edit shares: List<Share>, excess: Size) {
  claim shares.size == (old shares).size
  claim every i, share in shares {
    Share { ..share, excess: (old shares)[i].excess } == (old shares)[i]
  }

  claim is_on_latest(shares)
  claim shares.sum(share => share.excess) == min(excess, (old shares).sum(kept_of))

  taken = take_from_last(shares.map(Share.kept), excess)
  for i, edit share in shares { share.excess = taken[i] }
}

// Takes `excess` from the amounts, starting with the last. Returns how much it took from each.
fn take_from_last(amounts: [Size], excess: Size) -> List<Size> {
  claim result.size == amounts.size and result.sum() == min(excess, amounts.sum())
  claim every i in 0..amounts.size { result[i] <= amounts[i] }
  claim every j in 0..amounts.size {
    every i in 0..j { result[i] == 0 or result[j] == amounts[j] }
  }

  var taken = List.filled(amounts.size, Size(0)), left = excess
  for i, amount in reverse amounts {
    invariant taken.sum() == min(excess, amounts[i..].sum()) and left == excess - taken.sum()

    taken[i] = min(left, amount)
    left -= taken[i]
  }

  taken
}

// Returns each delivered product's shares, oldest first. The latest deliveries carry the excess.
pub fn share_out(family: [Document], lines: Map<Product, Figures>) -> Map<Product, List<Share>> {
  proved require family.sorted(documents.is_earlier)
  claim every product: Product { lists_notes(result.get(product) else [], family, product) }
  claim every _, shares in result { is_on_latest(shares) }

  // All of a line's excess is on its notes, so the office can always point to a signature.
  claim every product, figures in lines {
    if have_distinct_ids(family)
        and 0 <= figures.excess <= max(matching.holding(family, product, none), 0) {
      (result.get(product) else []).sum(share => share.excess) == figures.excess
    }
  }

  var shares = shares_of(family)
  spec plain = shares
  prove every product: Product {
    if have_distinct_ids(family) {
      (plain.get(product) else []).sum(kept_of) >= max(matching.holding(family, product, none), 0)
    }
  } by {
    notes_hold_what_was_kept(plain.get(product) else [], family, product)
  }

  for product, edit of_product in shares { put_on_latest(edit of_product, lines[product].excess) }
  prove every product: Product {
    own = shares.get(product) else []
    if lines.get(product) is some(figures) and figures.excess >= 0 {
      own.sum(share => share.excess)
        == min(figures.excess, (plain.get(product) else []).sum(kept_of))
    }
  }

  shares
}

// For each delivery that a return names, the units of each product that came back.
fn add_up_returns(family: [Document]) -> Map<DocumentId, Map<Product, Int>> {
  claim every delivery: DocumentId {
    every product: Product {
      total_in(result, delivery, product) == returned_from(family, delivery, product)
    }
  }

  var returned = Map<DocumentId, Map<Product, Int>>()
  for i, document in family {
    invariant every delivery: DocumentId {
      every product: Product {
        total_in(returned, delivery, product) == returned_from(family[..i], delivery, product)
      }
    }

    :goods_return(goods_return) = document.content else continue
    matching.add_lines(
      edit returned.get_or_insert(goods_return.delivery, Map()),
      goods_return.lines,
    )
  }

  returned
}

fn total_in(
  totals: Map<DocumentId, Map<Product, Int>>,
  delivery: DocumentId,
  product: Product,
) -> Int {
  of_delivery = totals.get(delivery) else return 0
  of_delivery.get(product) else 0
}

// Gives the note a share of each of its products.
fn add_note(
  edit shares: Map<Product, List<Share>>,
  note: Document,
  returned: Map<DocumentId, Map<Product, Int>>,
) {
  claim every product: Product {
    before = (old shares).get(product) else []
    after = shares.get(product) else []
    if delivers(note, product) {
      after.size == before.size + 1
        and after[..before.size] == before
        and after[before.size].delivery == note.id
        and after[before.size].at == note.at
        and after[before.size].delivered == units_on(note.content.lines(), product)
        and after[before.size].returned == total_in(returned, note.id, product)
    } else {
      after == before
    }
  }

  :delivery(delivery) = note.content else return
  for product, lines in delivery.lines.group_by(line => line.product) {
    shares.get_or_insert(product, []).push(Share {
      delivery: note.id,
      at: note.at,
      delivered: lines.sum(line => line.quantity),
      returned: total_in(returned, note.id, product),
      excess: 0,
    })
  }
}

fn shares_of(family: [Document]) -> Map<Product, List<Share>> {
  claim every product: Product { lists_notes(result.get(product) else [], family, product) }

  returned = add_up_returns(family)
  var shares = Map<Product, List<Share>>()
  for i, document in family {
    invariant every product: Product {
      notes = family[..i].filter(each => delivers(each, product))
      own = shares.get(product) else []
      own.size == notes.size
        and every j, share in own { describes(share, notes[j], family, product) }
    }

    add_note(edit shares, document, returned)
  }

  shares
}

// ## The cause

pub type Cause =
  | not_ordered         // The order doesn't have this product.
  | after_cancellation  // It would fit the order, if that hadn't been canceled.
  | double_filled       // Two or more devices' deliveries add up to more than the order.
  | over_delivered      // One device's do.

pub Cause is Row

spec fn is_from_two_devices(shares: [Share]) -> Bool {
  any a in shares {
    any b in shares {
      kept_of(a) > 0 and kept_of(b) > 0 and a.delivery.device != b.delivery.device
    }
  }
}

pub fn cause(figures: Figures, shares: [Share]) -> Cause? {
  claim (result is none) == (figures.excess == 0)
  claim if result is some(why) {
    is_over = figures.ordered != 0 and figures.matched + figures.excess > figures.ordered
    match why {
      :not_ordered => figures.ordered == 0
      :after_cancellation => figures.ordered != 0 and not is_over
      :double_filled => is_over and is_from_two_devices(shares)
      :over_delivered => is_over and not is_from_two_devices(shares)
    }
  }

  if figures.excess == 0 { return none }
  if figures.ordered == 0 { return :not_ordered }
  if figures.matched + figures.excess <= figures.ordered { return :after_cancellation }

  devices = Set.of(shares.filter(share => share.kept() > 0).map(share => share.delivery.device))
  if devices.size > 1 { :double_filled } else { :over_delivered }
}
