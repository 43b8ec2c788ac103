// Quotes the marks that are most worth doubting in each dispute.
import ./conflict_report
import ./family { Family }
import ./findings { Findings }
import ./network { Networks }
import ./suspects
import ./wording { indented }

pub fn report(family: Family, networks: Networks, findings: Findings) -> Text {
  if findings.conflicts.is_empty() { return "{conflict_report.none_found}\n" }
  undisputed = findings.undisputed(family)
  var blocks = List<List<Text>>()
  for at, dispute in suspects.group(family, findings) {
    found = dispute.suspects(undisputed, family, networks)
    (verdict, marks) = if found.is_empty() {
      (
        "needs more than one doubt. The marks below are in the most conflicts",
        dispute.most_involved(family),
      )
    } else {
      ("would be settled by doubting any one mark below", found)
    }

    heading =
      "Dispute {at + 1}{wording.conflict_numbers(findings, dispute.statements())} {verdict}."
    blocks.push([heading] + indented(wording.quotations(marks)))
  }

  wording.page(blocks)
}
