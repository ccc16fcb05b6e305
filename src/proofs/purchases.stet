// Why a shoe can be built just when the tools that it lacks are all listed. None of this runs.
part of purchases

spec fn has_no_repeat(planned: PlannedShoe) -> Bool {
  planned.fate is not :waiting(lacking) or lacking.all_distinct(tool => tool)
}

// The lists differ only in what each line frees.
spec fn are_same_lines(a: [Purchase], b: [Purchase]) -> Bool {
  a.size == b.size and every at, line in a {
    b[at].want == line.want and b[at].needed_by == line.needed_by
  }
}

spec fn is_covered(planned: PlannedShoe, listed: [Purchase]) -> Bool {
  planned.fate is :waiting(_)
    and every want: Want { not lacks(planned, want) or is_listed(listed, want) }
}

spec fn covered_pairs(planned: [PlannedShoe], listed: [Purchase]) -> Int {
  planned.sum(each => if is_covered(each, listed) { each.pairs } else { 0 })
}

proof fn covered_is_buildable(
  catalog: Catalog,
  factories: Map<Text, Tooling>,
  planned: PlannedShoe,
  listed: [Purchase],
) {
  require is_true_fate(catalog, planned), have_got(catalog, factories, listed)
  claim is_covered(planned, listed)
    == (planned.fate is :waiting(_)
      and is_buildable(Catalog { ..catalog, factories }, planned.shoe))

  standings.only_tools_change(catalog, factories, planned.shoe)
}

proof fn covered_is_freed(
  catalog: Catalog,
  planned: [PlannedShoe],
  unfreed: [Purchase],
  listed: [Purchase],
) {
  require every each in planned { is_true_fate(catalog, each) }
  require are_needed_as_said(planned, unfreed), are_same_lines(unfreed, listed)
  require every count in 0..=listed.size {
    listed[..count].sum(line => line.frees) == covered_pairs(planned, unfreed[..count])
  }

  claim are_needed_as_said(planned, listed)
  claim frees_as_said(catalog, planned, listed)
  claim listed.sum(line => line.frees) == waiting_pairs(planned)

  prove every count in 0..=listed.size {
    every factories: Map<Text, Tooling> {
      if have_got(catalog, factories, listed[..count]) {
        buildable_waiting_pairs(Catalog { ..catalog, factories }, planned)
          == covered_pairs(planned, unfreed[..count])
      }
    }
  } by {
    prove every each in planned {
      is_covered(each, unfreed[..count])
        == (each.fate is :waiting(_) and is_buildable(Catalog { ..catalog, factories }, each.shoe))
    } by {
      covered_is_buildable(catalog, factories, each, unfreed[..count])
    }
  }

  prove listed[..listed.size] == listed and unfreed[..listed.size] == unfreed
}
