// Says which delivery notes a line's excess is on, and how it came about.
import json { Json }
import sql { Row }
import ./documents { Document, Product }
import ./ids { DocumentId }
import ./matching { Figures }

// One delivery's part in one line of an order.
pub data Share { delivery: DocumentId, at: Moment, delivered: Int, returned: Int, excess: Int }
pub Share is Json { is_saved = true }

// A return may be for more than its own delivery, when a driver takes back the goods of two.
fn Share.kept(self) -> Size { max(@delivered - @returned, 0) }

// Takes `excess` from the amounts, starting with the last. Returns how much it took from each.
fn take_from_last(amounts: [Size], excess: Size) -> List<Size> {
  claim result.size == amounts.size and result.sum() == min(excess, amounts.sum())
  claim every i in 0..amounts.size { result[i] <= amounts[i] }

  var taken = List.filled(amounts.size, Size(0)), left = excess
  for i, amount in reverse amounts {
    invariant taken.sum() == min(excess, amounts[i..].sum()) and left == excess - taken.sum()

    taken[i] = min(left, amount)
    left -= taken[i]
  }

  taken
}

// Returns each delivered product's shares, oldest first. The latest deliveries carry the excess.
pub fn share_out(family: [Document], lines: Map<Product, Figures>) -> Map<Product, List<Share>> {
  proved require family.sorted(documents.is_earlier)

  var shares = shares_of(family)
  for product, edit of_product in shares {
    taken = take_from_last(of_product.map(Share.kept), lines[product].excess)
    for i, edit share in of_product { share.excess = taken[i] }
  }

  shares
}

fn shares_of(family: [Document]) -> Map<Product, List<Share>> {
  var returned = Map<(DocumentId, Product), Int>()
  for document in family {
    :goods_return(goods_return) = document.content else continue
    for line in goods_return.lines {
      returned.get_or_insert((goods_return.delivery, line.product), 0) += line.quantity
    }
  }

  var shares = Map<Product, List<Share>>()
  for document in family {
    :delivery(delivery) = document.content else continue
    for product, lines in delivery.lines.group_by(line => line.product) {
      shares.get_or_insert(product, []).push(Share {
        delivery: document.id,
        at: document.at,
        delivered: lines.sum(line => line.quantity),
        returned: returned.get((document.id, product)) else 0,
        excess: 0,
      })
    }
  }

  shares
}

pub type Cause =
  | not_ordered         // The order doesn't have this product.
  | after_cancellation  // It would fit the order, if that hadn't been canceled.
  | double_filled       // Two or more devices' deliveries add up to more than the order.
  | over_delivered      // One device's do.

pub Cause is Row

pub fn cause(figures: Figures, shares: [Share]) -> Cause? {
  if figures.excess == 0 { return none }
  if figures.ordered == 0 { return :not_ordered }
  if figures.matched + figures.excess <= figures.ordered { return :after_cancellation }

  devices = Set.of(shares.filter(share => share.kept() > 0).map(share => share.delivery.device))
  if devices.size > 1 { :double_filled } else { :over_delivered }
}
