// Why grouping and sorting a ledger's wood doesn't change what its lines say.
part of cutting

proof fn felled_in_any_order(
  sale: Sale,
  history: LotHistory,
  lines: [Harvested],
  sorted: [Harvested],
) {
  require lists_felled(sale, lines, history) and is_permutation(sorted, lines)
  claim lists_felled(sale, sorted, history)
}

proof fn standing_in_any_order(sale: Sale, history: LotHistory, lines: [Cut], sorted: [Cut]) {
  require lists_standing(sale, lines, history) and is_permutation(sorted, lines)
  claim lists_standing(sale, sorted, history)
}

proof fn standing_among_offers(
  sale: Sale,
  history: LotHistory,
  own: [Cut],
  offered: [Cut],
  sorted: [Cut],
) {
  spec lines = own.filter(cut => cut.is_of(history.lot))

  require lists_standing(sale, lines, history) and offered.all(cut => cut.kind == :substitute)
  require is_permutation(sorted, own + offered)

  claim lists_standing(sale, sorted.filter(cut => cut.is_of(history.lot)), history)

  prove offered.filter(cut => cut.is_of(history.lot)).size == 0
  prove (own + offered).filter(cut => cut.is_of(history.lot)) == lines
  standing_in_any_order(sale, history, lines, sorted.filter(cut => cut.is_of(history.lot)))
}

proof fn groups_list_standing(
  sale: Sale,
  history: LotHistory,
  extended_to: Date?,
  standing: [Parcel],
  groups: Map<Alike, List<Parcel>>,
  cuts: [Cut],
) {
  require standing == history.ledger.standing.map(parcel => Parcel {
    ..parcel,
    due: history.ledger.due_with(parcel, extended_to),
  })

  require every parcel in standing { groups.has(standing_key(parcel)) }
  require every key, group in groups {
    group.size > 0 and identical(group, standing.filter(parcel => standing_key(parcel) == key))
  }

  require cuts.size == groups.size
  require every at, group in groups.entry_list() {
    (due, rank, price) = group.key
    cuts[at].cut_by == due
      and sale.grades.get(rank) == cuts[at].cut_as
      and cuts[at].price == price
      and (cuts[at].kind == :sound) == (rank == history.ledger.rank)
      and cuts[at].volume.units == total(group.value)
  }

  claim if sale.is_unambiguous() and extended_to == sale.extended_to(history.lot.stand) {
    lists_standing(sale, cuts, history)
  }

  if not sale.is_unambiguous() { return }
  sum_by_lines(standing, standing_key, groups, litres, cuts, _ => 1, cut => cut.volume.units)
  sum_by_lines(
    standing,
    standing_key,
    groups,
    litres,
    cuts,
    key => key.2.units,
    cut => cut.volume.units * cut.price.units,
  )
  prove every rank, grade in sale.grades { sale.rank(grade) == rank }
  prove every rank: Rank { listed_from(sale, cuts, rank) == total_from(standing, rank) } by {
    sum_by_lines(
      standing,
      standing_key,
      groups,
      litres,
      cuts,
      key => if key.1 >= rank { 1 } else { 0 },
      cut => if sale.rank(cut.cut_as) >= rank { cut.volume.units } else { 0 },
    )
  }
}

proof fn groups_list_felled(
  sale: Sale,
  history: LotHistory,
  groups: Map<Alike, List<Felled>>,
  cuts: [Harvested],
) {
  spec felled = history.ledger.felled

  require every cut in felled { groups.has(felled_key(cut)) }
  require every key, group in groups {
    group.size > 0 and identical(group, felled.filter(cut => felled_key(cut) == key))
  }

  require cuts.size == groups.size
  require every at, group in groups.entry_list() {
    (date, rank, price) = group.key
    cuts[at].date == date
      and sale.grades.get(rank) == cuts[at].cut_as
      and cuts[at].price == price
      and cuts[at].volume.units == total_felled(group.value)
  }

  claim if sale.is_unambiguous() { lists_felled(sale, cuts, history) }

  if not sale.is_unambiguous() { return }
  sum_by_lines(felled, felled_key, groups, litres_cut, cuts, _ => 1, cut => cut.volume.units)
  sum_by_lines(
    felled,
    felled_key,
    groups,
    litres_cut,
    cuts,
    key => key.2.units,
    cut => cut.volume.units * cut.price.units,
  )
  prove every day: Date { harvested_on(cuts, day) == felled_on(felled, day) } by {
    sum_by_lines(
      felled,
      felled_key,
      groups,
      litres_cut,
      cuts,
      key => if key.0 == day { 1 } else { 0 },
      cut => if cut.date == day { cut.volume.units } else { 0 },
    )
  }

  prove every rank, grade in sale.grades { sale.rank(grade) == rank }
  prove every rank: Rank {
    harvested_from(sale, cuts, rank) == felled_from(felled, rank)
  } by {
    sum_by_lines(
      felled,
      felled_key,
      groups,
      litres_cut,
      cuts,
      key => if key.1 >= rank { 1 } else { 0 },
      cut => if sale.rank(cut.cut_as) >= rank { cut.volume.units } else { 0 },
    )
  }
}

spec fn litres(parcel: Parcel) -> Int { parcel.volume.units }
spec fn litres_cut(cut: Felled) -> Int { cut.parcel.volume.units }
