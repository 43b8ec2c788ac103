// Weighs each doubted mark against the undisputed statements. That puts nothing in dispute.
import ./conflict_search
import ./conflicts { Trouble }
import ./family { Family, Statement, StatementId }
import ./findings { Findings }
import ./network { Networks }
import ./story { Mark }

// The conflict that believing a doubted mark would bring. Its statements are in the order read.
pub data Objection { trouble: Trouble, statements: List<Statement> }

pub data Doubt { mark: Mark, objection: Objection? }

// There's one for each doubted mark, in the order read.
pub fn weigh(family: Family, findings: Findings) -> List<Doubt> {
  // No doubted mark is lost.
  claim every mark, _ in family.doubted {
    any doubt in result { doubt.mark == mark }
  }

  if family.doubted.is_empty() { return [] }
  undisputed = findings.undisputed(family)
  var supposing = copy family
  added = state_doubted_facts(edit supposing, undisputed)
  networks = Networks.of(supposing)
  family.doubted.map((mark, _) => {
    objection = conflict_search.on_supposing(added[mark], undisputed, supposing, networks)
      .map(conflict => {
        statements = conflict.statements
          .map(id => supposing.statements[id])
          .sorted_by(each => (each.marks[0].place.file[..], each.marks[0].position))
        Objection { trouble: conflict.trouble, statements }
      })

    Doubt { mark, objection }
  })
}

// Gives each doubted mark statements of its own, for whatever it adds to the undisputed ones. A
// disputed or doubted mark that says the same mustn't be quoted with it.
fn state_doubted_facts(
  edit family: Family,
  undisputed: [StatementId],
) -> Map<Mark, List<StatementId>> {
  known = Set.of(undisputed.map(id => family.statements[id].fact))
  var added = Map<Mark, List<StatementId>>()
  for mark, facts in family.doubted {
    added[mark] = []
    for fact in Set.of(facts).difference(known) {
      family.statements.push(Statement { fact, marks: [mark] })
      added[mark].push(StatementId.at(family.statements, family.statements.size - 1))
    }
  }

  added
}
