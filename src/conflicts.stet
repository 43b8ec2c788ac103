// What a conflict is: some statements that can't all be true, and the trouble with them.
// kinship.stet, dates.stet and ages.stet each find their own kinds.
import ./facts { Kinship, Tag }
import ./family { StatementId }
import ./network { Networks }
import ./rules { Assumption, Scale }

pub type Trouble =
  | years(out_by: Int, assumed: List<Assumption>)
  | order(assumed: List<Assumption>)
  | two_ages(person: Tag)
  | own_ancestor
  | more_than_one(role: Kinship, child: Tag)
  | too_many_parents(child: Tag)
  | mother_and_father(parent: Tag)
  | sibling_and_ancestor
  | no_shared_parent
  | twins_apart

// The scale whose limits show this trouble. It's none for kinship, and for two ages.
pub fn Trouble.scale(self) -> Scale? {
  match self {
    :years(_, _) => :years
    :order(_) => :order
    else => none
  }
}

// Whether it's a trouble with dates that calendar years are too coarse to show.
pub fn Trouble.is_within_a_year(self) -> Bool { self is :order(_) | :two_ages(_) }

pub data Conflict { trouble: Trouble, statements: List<StatementId> }

pub spec fn Conflict.is_real(self, networks: Networks) -> Bool {
  (if @trouble is :years(_, _) { not networks.years.is_possible(@statements) })
    and (if @trouble is :order(_) { not networks.order.is_possible(@statements) })
}

pub spec fn Conflict.is_on(self, scale: Scale) -> Bool {
  if scale == :years { @trouble is :years(_, _) } else { @trouble is :order(_) }
}

// Whether this is one of those conflicts, perhaps with more statements.
pub spec fn Conflict.grew_from(self, earlier: [Conflict]) -> Bool {
  any other in earlier {
    other.trouble == @trouble and every id in other.statements { @statements.has(id) }
  }
}
