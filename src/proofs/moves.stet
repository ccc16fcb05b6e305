// Why the factories' scores count the pairs that the rule says. None of this runs.
part of moves

spec fn are_assessed(catalog: Catalog, order: Order, assessed: [AssessedShoe]) -> Bool {
  assessed.size == order.shoes.size and every at, entry in order.shoes.entry_list() {
    assessed[at].shoe == entry.key
      and assessed[at].pairs == entry.value
      and is_standing_of(catalog, entry.key, assessed[at].standing)
  }
}

// All the catalog's factories, with the best for this style first.
spec fn is_ranking(catalog: Catalog, order: Order, style: Text, ranking: [Text]) -> Bool {
  every factory, _ in catalog.factories { ranking.has(factory) } and every j in 0..ranking.size {
    every i in 0..j { is_as_good(catalog, order, style, ranking[i], ranking[j]) }
  }
}

proof fn tooled_is_within_reach(
  catalog: Catalog,
  order: Order,
  assessed: [AssessedShoe],
  style: Text,
  factory: Text,
) {
  require are_assessed(catalog, order, assessed), catalog.factories.has(factory)
  claim assessed
      .filter(each => each.shoe.style == style)
      .sum(each => counted(catalog.factories[factory], each))
    == pairs_within_reach(catalog, order, style, factory)

  prove assessed.map(each => if each.shoe.style == style {
    counted(catalog.factories[factory], each)
  } else {
    0
  })
    == order.shoes.entry_list()
      .map(entry => if is_within_reach(catalog, entry.key, style, factory) {
        entry.value
      } else {
        0
      })
}

spec fn counted(tooling: Tooling, each: AssessedShoe) -> Int {
  if each.standing is :short(tools) and every tool in tools { tooling.has(tool) } {
    each.pairs
  } else {
    0
  }
}
