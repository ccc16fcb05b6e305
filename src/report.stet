// The outcome of a check, as it's printed.
part proofs/report

import json { Json }
import ./catalog { Catalog, Shoe }
import ./complaints { Complaint }
import ./failures { Detail, Failure }
import ./orders { FailedShoe, Order, Pairs }
import ./sizes { span_name }
import ./specs/complaints_spec { complaint_of, is_justified }
import ./specs/failures_spec { is_named, is_reported, is_true_account }
import ./specs/faults_spec { is_buildable }

pub data Report { ordered_pairs: Pairs, affected_pairs: Pairs, failures: List<Failure> }
Report is Json

// The total comes from the shoes, and never from adding up failures, which can overlap.
pub fn of(catalog: Catalog, order: Order) -> Report {
  claim result.ordered_pairs == order.total
  claim result.affected_pairs == order.check(catalog).affected_pairs
  claim (result.affected_pairs == 0) == order.can_be_built(catalog)
  claim is_true_account(catalog, order, result.failures)

  // Whatever the faults are called, no good shoe is blamed, even one that wasn't ordered.
  claim every shoe: Shoe {
    not (is_buildable(catalog, shoe) and is_named(catalog, result.failures, shoe))
  }

  // Nor does anybody miss a bad one.
  claim every shoe, _ in order.shoes {
    is_buildable(catalog, shoe) or is_named(catalog, result.failures, shoe)
  }

  verdict = order.check(catalog)
  listed = failures.of(catalog, verdict.failed, proof_only(order))
  proof names_the_failed(catalog, order, verdict.failed, listed)
  Report {
    ordered_pairs: verdict.ordered_pairs,
    affected_pairs: verdict.affected_pairs,
    failures: listed,
  }
}

pub fn Report.as_json(self) -> Text {
  claim json.means(result, self)

  json.encode(self) + "\n"
}

pub fn Report.as_text(self) -> Text {
  var text = ""
  for group in @failures.chunks_by(heading) {
    text.add("{heading(group[0])}\n")
    for failure in group {
      text.add("  {headline(failure)}\n")
      for detail in failure.details {
        text.add("      {detail_line(failure, detail)}\n")
        for note in detail.notes { text.add("        {note}\n") }
      }
    }

    text.add("\n")
  }

  text + "Affected: {@affected_pairs.with_commas()} of {@ordered_pairs.with_noun("pair")}\n"
}

fn heading(failure: Failure) -> Text {
  "{failure.style} at {failure.factory}, width {failure.width}"
}

fn headline(failure: Failure) -> Text {
  span = span_name(failure.scale, failure.first_size, failure.last_size)
  subject = if failure.subject is some(name) { " ({name})" } else { "" }
  "{span}, {failure.pairs.with_noun("pair")}: {failure.kind.title}{subject}"
}

// A detail only names its sizes if that adds something to the headline.
fn detail_line(failure: Failure, detail: Detail) -> Text {
  span = span_name(failure.scale, detail.first_size, detail.last_size)
  if not detail.built_sizes.is_empty() {
    "{span}, built as {detail.built_sizes.join(", ")}: {detail.text}"
  } else if failure.details.size > 1 {
    "{span}: {detail.text}"
  } else {
    detail.text
  }
}
