// What each fact means for the years of births, marriages and deaths, and for their order.
import ./facts { Dating, Event, Fact, Span, Tie }

// What's taken for granted. A report quotes one of these wherever it's used.
pub table Assumption | text: Str {
  born_first         | "nobody dies before they are born"
  longest_life       | "nobody lives more than 120 years"
  youngest_parent    | "a parent is at least 12 years older than their child"
  oldest_parent      | "a parent is at most 90 years older than their child"
  oldest_mother      | "a mother is at most 60 years older than her child"
  mother_alive       | "a mother is alive at her child's birth"
  parent_alive       | "a child is born no later than the year after a parent dies"
  grandparent_age    | "a grandparent is 24 to 180 years older than their grandchild"
  grandparent_alive  | "a grandparent lived long enough to have the grandchild's parent"
  sibling_gap        | "brothers and sisters are born at most 50 years apart"
  twin_year          | "twins are born in the same year"
  youngest_spouse    | "nobody marries less than 12 years after their birth"
  spouse_alive       | "nobody marries after their death"
}

// What an event's time is measured in. On the scale of order, it's only a place in a line of
// events. So a gap of at least 1 means "later", and one of at least 0 means "no earlier".
pub type Scale = years | order

// The time of `to`, less the time of `from`, is within `span`.
pub data Gap { from: Event, to: Event, span: Span, assumption: Assumption? = none }

fn assumed(assumption: Assumption, from: Event, to: Event, span: Span) -> Gap {
  Gap { from, to, span, assumption }
}

// These hold for everyone, whatever the stories say.
pub fn gaps_in_life(person: Str, scale: Scale) -> List<Gap> {
  born_first = assumed(:born_first, :birth(person), :death(person), Span { least: 0 })
  if scale == :order { return [born_first] }
  [born_first, assumed(:longest_life, :birth(person), :death(person), Span { most: 120 })]
}

pub fn gaps_in(fact: Fact, scale: Scale) -> List<Gap> {
  if scale == :order { return order_in(fact) }
  match fact {
    :kin(tie) => gaps_in_tie(tie)
    :married(couple) => [couple.first, couple.second].flat_map(spouse => [
      assumed(:youngest_spouse, :birth(spouse), :wedding(couple), Span { least: 12 }),
      assumed(:spouse_alive, :wedding(couple), :death(spouse), Span { least: 0 }),
    ])
    :dated(dating) => gaps_in_dating(dating)
  }
}

fn gaps_in_tie(tie: Tie) -> List<Gap> {
  born = Event.birth(tie.relative)
  died = Event.death(tie.relative)
  birth = Event.birth(tie.person)
  match tie.kinship {
    :parent | :father => [
      assumed(:youngest_parent, born, birth, Span { least: 12 }),
      assumed(:oldest_parent, born, birth, Span { most: 90 }),
      assumed(:parent_alive, died, birth, Span { most: 1 }),
    ]
    :mother => [
      assumed(:youngest_parent, born, birth, Span { least: 12 }),
      assumed(:oldest_mother, born, birth, Span { most: 60 }),
      assumed(:mother_alive, died, birth, Span { most: 0 }),
    ]
    :grandparent => [
      assumed(:grandparent_age, born, birth, Span { least: 24, most: 180 }),
      assumed(:grandparent_alive, born, died, Span { least: 11 }),
      assumed(:grandparent_alive, died, birth, Span { most: 91 }),
    ]
    :sibling => [assumed(:sibling_gap, born, birth, Span { least: -50, most: 50 })]
    :twin => [assumed(:twin_year, born, birth, Span.exactly(0))]
  }
}

fn gaps_in_dating(dating: Dating) -> List<Gap> {
  match dating.what {
    :happened(event) => [Gap { from: dating.anchor, to: event, span: dating.offset }]
    :aged(person, age) => {
      // Someone who is 30 was born 30 calendar years ago, or 31 if their birthday is still to come.
      since_birth = Span { ..age, most: age.most.map(most => most + 1) }
      [
        Gap {
          from: dating.anchor,
          to: :birth(person),
          span: dating.offset.plus(since_birth.negated()),
        },
        // To be that age at that time, they had to live until then, and to that age.
        Gap { from: dating.anchor, to: :death(person), span: Span { least: dating.offset.least } },
        Gap { from: :birth(person), to: :death(person), span: Span { least: age.least } },
      ]
    }
  }
}

// This leaves out what can't be in one year, such as a birth and the parent's birth, since the
// years settle that.
fn order_in(fact: Fact) -> List<Gap> {
  match fact {
    :kin(Tie { relative, kinship: :mother, person }) => [
      assumed(:mother_alive, :birth(person), :death(relative), Span { least: 0 }),
    ]
    :kin(_) => []
    :married(couple) => [couple.first, couple.second].map(
      spouse => assumed(:spouse_alive, :wedding(couple), :death(spouse), Span { least: 0 })
    )
    :dated(Dating { what, order, anchor, .. }) => {
      // Someone is alive, or some age, from their birth until their death.
      (start, end) = match what {
        :happened(event) => (event, event)
        :aged(person, _) => (Event.birth(person), Event.death(person))
      }

      match order {
        :unstated => []
        :before => [Gap { from: start, to: anchor, span: Span { least: 1 } }]
        :after => [Gap { from: anchor, to: end, span: Span { least: 1 } }]
        :at => [
          Gap { from: start, to: anchor, span: Span { least: 0 } },
          Gap { from: anchor, to: end, span: Span { least: 0 } },
        ]
      }
    }
  }
}
