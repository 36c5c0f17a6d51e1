// Why grouping and sorting a ledger's wood doesn't change what its lines say.
part of cutting

proof fn felled_in_any_order(
  sale: Sale,
  history: LotHistory,
  lines: [Harvested],
  sorted: [Harvested],
) {
  require lists_felled(sale, lines, history) and is_permutation(sorted, lines)
  claim lists_felled(sale, sorted, history)

  prove every day: Date { harvested_on(sorted, day) == harvested_on(lines, day) }
  prove every cut in sorted { lines.has(cut) }
}

proof fn standing_in_any_order(sale: Sale, history: LotHistory, lines: [Cut], sorted: [Cut]) {
  require lists_standing(sale, lines, history) and is_permutation(sorted, lines)
  claim lists_standing(sale, sorted, history)

  prove every cut in sorted { lines.has(cut) }
}
