// What an announcement has to save, given what was sent.
part of announcing

// Whether the limits that the batch is held to, and the rules of scoring, are the ones that were
// sent.
spec fn NewRound.has_numbers_of(self, terms: Terms) -> Bool {
  terms.limits.places == @places
    and terms.limits.budget_cents == @budget_cents
    and terms.limits.max_per_family == @max_per_family
    and terms.limits.sample_mg == @sample_mg
    and terms.success_um == @success_um
    and terms.min_depth == @min_depth
    and terms.controls == @controls
    and terms.controls < terms.limits.places
    and terms.closes_at == @closes_at
}

// Whether the round is open, nobody has two roles in it, and its catalog can fill a list.
spec fn is_ready_for_lists(round: Round, catalog: Catalog) -> Bool {
  round.stage is :open and round.terms.has_one_role_each() and catalog.size >= round.terms.min_depth
}

// Whether the saved catalog is the one that was sent, less what the listed rounds have measured.
spec fn NewRound.has_catalog_left(self, saved: Catalog, sent: Catalog, state: State) -> Bool {
  (every code, _ in saved { sent.has(code) }) and every entry in @catalog {
    if earlier_rounds.is_spent(state, @earlier_rounds, entry.id) {
      not saved.has(entry.id)
    } else {
      has_entry(saved, entry)
    }
  }
}

// Whether the catalog has nothing that a listed round measured, or may yet measure. Lists, controls
// and the batch are all proved to come from the saved catalog.
spec fn pays_for_nothing_twice(saved: Catalog, state: State, listed: [Text]) -> Bool {
  every earlier in listed {
    every code, _ in saved { not earlier_rounds.may_measure(state, earlier, code) }
  }
}

// Whether this round and its catalog are new, and every other row is as it was.
spec fn adds_one_round(before: State, after: State, id: Str) -> Bool {
  before.rounds.row(id) is none
    and before.catalogs.row(id) is none
    and after.rounds.differs_only_at(before.rounds, id)
    and after.catalogs.differs_only_at(before.catalogs, id)
    and identical(after.lists, before.lists)
    and identical(after.batches, before.batches)
    and identical(after.fates, before.fates)
    and identical(after.controls, before.controls)
    and identical(after.results, before.results)
}

spec fn has_entries(catalog: Catalog, entries: [CatalogEntry]) -> Bool {
  catalog.size == entries.size and every entry in entries { has_entry(catalog, entry) }
}

spec fn has_entry(catalog: Catalog, entry: CatalogEntry) -> Bool {
  catalog.get(entry.id) is some(compound)
    and compound.family == entry.family
    and compound.cost_cents == entry.cost_cents
    and compound.stock_mg == entry.stock_mg
    and compound.structure == entry.structure
}
