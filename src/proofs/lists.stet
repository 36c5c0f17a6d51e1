// Lemmas about lists that have been grouped or joined.

// If each group becomes a line that weighs what its items do, the lines weigh what all items do.
pub proof fn sum_by_lines<Item, K: Key, Line>(
  items: [Item],
  key: fn(Item) -> K,
  groups: Map<K, List<Item>>,
  lines: [Line],
  of_item: fn(Item) -> Int,
  of_line: fn(Line) -> Int,
) {
  require every item in items { groups.has(key(item)) }
  require every name, group in groups { identical(group, items.filter(item => key(item) == name)) }
  require lines.size == groups.size
  require every at, entry in groups.entry_list() { of_line(lines[at]) == entry.value.sum(of_item) }
  claim lines.sum(of_line) == items.sum(of_item)

  sum_by_groups(items, key, groups, of_item)
  prove every size in 0..=lines.size {
    lines[..size].sum(of_line) == groups.entry_list()[..size].sum(entry => entry.value.sum(of_item))
  }
}

// A filter that keeps the lines of just one item gets them back from the lines of all items.
pub proof fn lines_of_one<Item: Exact, Line: Exact>(
  items: [Item],
  chosen: Int,
  lines_of: fn(Item) -> List<Line>,
  keep: fn(Line) -> Bool,
) {
  require every at, item in items {
    every line in lines_of(item) { keep(line) == (at == chosen) }
  }

  spec kept = items.flat_map(lines_of).filter(keep)
  claim if 0 <= chosen < items.size {
    identical(kept, lines_of(items[chosen]))
  } else {
    kept.size == 0
  }

  if items.size > 0 {
    lines_of_one(items[..items.size - 1], chosen, lines_of, keep)
  }
}
