// The lemmas behind charge.stet's claims.
part of charge

// Think of a table with a row for each charge and a column for each of the bill's tallies. Its rows
// add up to the charges' amounts, and its columns to the bill's.
proof fn adds_up_to_bill(charges: [Charge], bill: Bill, amount: fn(Charge) -> Int) {
  require every labels, _ in bill.tallies { charges.count(charge => charge.labels == labels) == 1 }
  require every charge in charges {
    amount(charge) == nearest_cent(bill.tally(charge.labels).converted)
  }

  claim charges.sum(amount) == bill.total()

  entries = bill.tallies.entry_list()

  prove every entry in entries {
    nearest_cent(entry.value.converted) == charges.sum(charge => share(charge, entry))
  } by {
    column_total(charges, entry)
  }

  sum_by_rows_or_columns(
    charges,
    entries,
    (charge, entry) => share(charge, entry),
    amount,
    entry => nearest_cent(entry.value.converted),
  )
}

spec fn share(charge: Charge, entry: MapEntry<Labels, Tally>) -> Int {
  if charge.labels == entry.key { nearest_cent(entry.value.converted) } else { 0 }
}

proof fn column_total(charges: [Charge], entry: MapEntry<Labels, Tally>) {
  claim charges.sum(charge => share(charge, entry))
    == charges.count(charge => charge.labels == entry.key) * nearest_cent(entry.value.converted)
}

spec fn scaled(amount: Int, to: Int, from: Int) -> Int {
  opaque

  claim if from > 0 and (to == from or amount == 0) { result == amount }

  if from > 0 { (amount * to).floor_div(from) } else { 0 }
}

proof fn same_ratio_scales_alike(amount: Int, a: Int, b: Int, c: Int, d: Int) {
  require b > 0 and d > 0 and a * d == b * c
  claim scaled(amount, a, b) == scaled(amount, c, d)

  x = (amount * a).floor_div(b)
  mul_monotonic(x * b, amount * a, d)
  scaling_keeps_order(amount * a, (x + 1) * b, d)
}

proof fn floor_compares_exactly(top: Int, bottom: Int, floor: Int, limit: Int) {
  require bottom > 0 and floor * bottom <= top < (floor + 1) * bottom
  claim (floor < limit) == (top < limit * bottom)
}
