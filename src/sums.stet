// Facts about adding things up, for the proof that a debrief accounts for every point.

// Two lists with the same items, each once, add up alike.
pub proof fn same_items_same_sum<T: Exact>(ones: [T], others: [T], f: fn(T) -> Int) {
  require ones.all_distinct(it => it), others.all_distinct(it => it)
  require every one in ones { others.has(one) }
  require every other in others { ones.has(other) }
  claim ones.sum(f) == others.sum(f)

  permutation_sum(ones, others, f)
}

// Subtotals add up to the total, if each item is in one group.
pub proof fn subtotals<T: Exact, G: Exact, K: Exact>(
  items: [T],
  group_of: fn(T) -> K,
  amount: fn(T) -> Int,
  groups: [G],
  name: fn(G) -> K,
  subtotal: fn(G) -> Int,
) {
  require groups.all_distinct(name)
  require every item in items {
    amount(item) == 0 or groups.any(it => name(it) == group_of(item))
  }

  require every group in groups {
    subtotal(group) == items.filter(it => group_of(it) == name(group)).sum(amount)
  }

  claim groups.sum(subtotal) == items.sum(amount)

  sum_by_rows_or_columns(
    groups,
    items,
    (group, item) => if name(group) == group_of(item) { amount(item) } else { 0 },
    subtotal,
    amount,
  )
}

// Two lists without repeats agree on how much they have in common.
pub proof fn overlap<T: Exact, K: Exact>(ones: [T], others: [T], name: fn(T) -> K) {
  require every one in ones { others.count(it => name(it) == name(one)) <= 1 }
  require every other in others { ones.count(it => name(it) == name(other)) <= 1 }
  claim ones.count(one => others.any(it => name(it) == name(one)))
    == others.count(other => ones.any(it => name(it) == name(other)))

  sum_by_rows_or_columns(
    ones,
    others,
    (one, other) => Int(name(one) == name(other)),
    one => Int(others.any(it => name(it) == name(one))),
    other => Int(ones.any(it => name(it) == name(other))),
  )
}
