// Terms for lists, and lemmas about ones that have been grouped or joined.

// This is 0 if no amount is above that. A proof's numbers may be too large for `max` and `min`.
pub spec fn greatest(amounts: [Int]) -> Int {
  claim result >= 0 and amounts.all(amount => amount <= result)
  claim result == 0 or amounts.has(result)

  if amounts.size == 0 { 0 } else { max(amounts[0], greatest(amounts[1..])) }
}

pub spec fn smallest(amounts: [Int]) -> Int? {
  claim if result is some(least) {
    amounts.has(least) and amounts.all(amount => least <= amount)
  } else {
    amounts.size == 0
  }

  if amounts.size == 0 { return none }
  min(amounts[0], smallest(amounts[1..]) else amounts[0])
}

// Each group becomes a line, which is worth the group's amount at a rate that goes by its key. The
// lines are then worth what the items are.
pub proof fn sum_by_lines<Item, K: Key, Line>(
  items: [Item],
  key: fn(Item) -> K,
  groups: Map<K, List<Item>>,
  amount: fn(Item) -> Int,
  lines: [Line],
  rate: fn(K) -> Int,
  worth: fn(Line) -> Int,
) {
  require every item in items { groups.has(key(item)) }
  require every name, group in groups { identical(group, items.filter(item => key(item) == name)) }
  require lines.size == groups.size
  require every at, entry in groups.entry_list() {
    worth(lines[at]) == entry.value.sum(amount) * rate(entry.key)
  }

  claim lines.sum(worth) == items.sum(item => amount(item) * rate(key(item)))

  entries = groups.entry_list()
  sum_by_groups(items, key, groups, item => amount(item) * rate(key(item)))
  prove every at, entry in entries {
    worth(lines[at]) == entry.value.sum(item => amount(item) * rate(key(item)))
  } by {
    sum_scaled(entry.value, rate(entry.key), amount, item => amount(item) * rate(key(item)))
  }
}

// A filter that keeps the lines of just one item gets them back from the lines of all items.
pub proof fn lines_of_one<Item: Exact, Line: Exact>(
  items: [Item],
  chosen: Int,
  lines_of: fn(Item) -> List<Line>,
  keep: fn(Line) -> Bool,
) {
  require every at, item in items {
    every line in lines_of(item) { keep(line) == (at == chosen) }
  }

  spec kept = items.flat_map(lines_of).filter(keep)
  claim if 0 <= chosen < items.size {
    identical(kept, lines_of(items[chosen]))
  } else {
    kept.size == 0
  }

  if items.size > 0 {
    lines_of_one(items[..items.size - 1], chosen, lines_of, keep)
  }
}

// Each part is worth the items that have its key, so together they're worth all that have any.
pub proof fn sum_by_parts<Item: Exact, K: Exact, Part: Exact>(
  items: [Item],
  key: fn(Item) -> K,
  amount: fn(Item) -> Int,
  parts: [Part],
  key_of: fn(Part) -> K,
  worth: fn(Part) -> Int,
) {
  require every at, one in parts {
    parts[..at].all(other => not identical(key_of(other), key_of(one)))
  }

  require every one in parts {
    worth(one)
      == items.sum(item => if identical(key(item), key_of(one)) { amount(item) } else { 0 })
  }

  claim parts.sum(worth)
    == items.sum(item => if parts.any(one => identical(key(item), key_of(one))) {
      amount(item)
    } else {
      0
    })

  if parts.size > 0 {
    sum_by_parts(items, key, amount, parts[..parts.size - 1], key_of, worth)
  }
}
