part of report

proof fn answer_is_named(ranks: [Rank], catalog: Catalog, bench: Bench, limit: Int) {
  spec count = catalog.instruments.size + bench.strays.size

  require search.is_answer(ranks, catalog, bench.tray, limit),
    trays.is_within(bench.tray.items, count)

  claim every rank in ranks { is_named(rank, count) }

  prove every rank in ranks { is_named(rank, count) } by {
    prove every found in rank.matches {
      trays.is_within(found.changes.remove, count) and trays.is_within(found.changes.add, count)
    } by {
      trays.changes_are_within(bench.tray, found.changes, catalog.recipes[found.id].tray, count)
    }
  }
}
