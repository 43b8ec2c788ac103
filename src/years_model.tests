// A slow, plain way to work out the years that some facts allow. It's written from README.md and
// NOTES.md, and has to share no code with rules.stet, network.stet or timeline.stet.
import graph
import ./facts { Dating, Event, Fact, Kinship, Order, Span, Tie }
import ./family { Family, StatementId }

// `then` is when someone was the age that a statement gives.
type Time = of(Event) | then(StatementId)

// For each pair of times, the most years by which the second can follow the first.
// `ages` has those that a person could still have been at an event, and `steps` what came before
// what.
pub type Model {
  numbers: Map<Time, Size> = Map(),
  most: List<List<Int?>> = [],
  ages: Map<(Text, Event), List<Int>> = Map(),
  steps: List<Step> = [],
}

// `first` was no later than `second`.
data Step { first: Time, second: Time, may_be_together: Bool = true }

pub fn Model.of(family: Family, believed: [StatementId]) -> Model {
  var model = Model {}
  _ = model.number(:of(:year_zero))
  for person, _ in family.people.by_tag {
    model.limit(:of(:birth(person)), :of(:death(person)), 0, 120)
    model.steps.push(Step { first: :of(:birth(person)), second: :of(:death(person)) })
  }

  for id in believed { model.believe(id, family.statements[id].fact) }
  model.close()
  model
}

pub fn Model.is_possible(self) -> Bool {
  @years_fit() and @order_fits() and @ages.all((_, left) => not left.is_empty())
}

pub fn Model.years_fit(self) -> Bool { @numbers.all((_, at) => @most[at][at] == 0) }

// Whether nothing comes before itself.
pub fn Model.order_fits(self) -> Bool {
  @steps.all(step => {
    step.may_be_together
      or not graph
        .reachable([step.second], time => {
          @steps.filter(next => next.first == time).map(next => next.second)
        })
        .has(step.first)
  })
}

pub fn Model.years(self, event: Event) -> Span {
  at = @numbers.get(:of(event)) else return Span {}
  Span { least: @most[at][0].map(most => -most), most: @most[0][at] }
}

fn Model.believe(edit self, id: StatementId, fact: Fact) {
  match fact {
    :kin(tie) => @believe_tie(tie)
    :married(couple) => for spouse in [couple.first, couple.second] {
      @limit(:of(:birth(spouse)), :of(:wedding(couple)), 12, none)
      @limit(:of(:wedding(couple)), :of(:death(spouse)), 0, none)
      @steps.push(Step { first: :of(:wedding(couple)), second: :of(:death(spouse)) })
    }
    :dated(Dating { what: :happened(event), offset, anchor, order }) => {
      @limit(:of(anchor), :of(event), offset.least, offset.most)
      @believe_order(:of(event), order, :of(anchor))
    }
    :dated(Dating { what: :aged(person, age), offset, anchor, order }) => {
      @limit(:of(anchor), :then(id), offset.least, offset.most)
      @limit(:of(:birth(person)), :then(id), age.least, age.most.map(most => most + 1))
      @limit(:then(id), :of(:death(person)), 0, none)
      @believe_order(:then(id), order, :of(anchor))
      @steps.push(Step { first: :of(:birth(person)), second: :then(id) })
      @steps.push(Step { first: :then(id), second: :of(:death(person)) })
      if order == :at {
        @ages.get_or_insert((person, anchor), List.filled_by(121, years => years))
          .retain(years => (age.least else years) <= years <= (age.most else years))
      }
    }
  }
}

fn Model.believe_order(edit self, time: Time, order: Order, anchor: Time) {
  may_be_together = order == :at
  if order is :before | :at {
    @steps.push(Step { first: time, second: anchor, may_be_together })
  }

  if order is :after | :at {
    @steps.push(Step { first: anchor, second: time, may_be_together })
  }
}

// How much older the relative is, and how long after their death the person can be born.
table ages(kinship: Kinship) -> (Int, Int, Int?) {
  :mother            => (12, 60, 0)
  :father or :parent => (12, 90, 1)
  :grandparent       => (24, 180, 91)
  :sibling           => (-50, 50, none)
  :twin              => (0, 0, none)
}

fn Model.believe_tie(edit self, tie: Tie) {
  (least, most, after_death) = ages(tie.kinship)
  @limit(:of(:birth(tie.relative)), :of(:birth(tie.person)), least, most)
  @limit(:of(:death(tie.relative)), :of(:birth(tie.person)), none, after_death)
  if tie.kinship == :mother {
    @steps.push(Step { first: :of(:birth(tie.person)), second: :of(:death(tie.relative)) })
  }

  if tie.kinship == :grandparent {
    @limit(:of(:birth(tie.relative)), :of(:death(tie.relative)), 11, none)
  }
}

fn Model.limit(edit self, from: Time, to: Time, least: Int?, most: Int?) {
  first = @number(from)
  second = @number(to)
  if most is some(years) { @tighten(first, second, years) }
  if least is some(years) { @tighten(second, first, -years) }
}

fn Model.number(edit self, time: Time) -> Size {
  if @numbers.get(time) is some(known) { return known }
  at = @numbers.size
  @numbers[time] = at
  for edit row in @most { row.push(none) }
  @most.push(List.filled(at + 1, none))
  @most[at][at] = 0
  at
}

fn Model.tighten(edit self, from: Size, to: Size, years: Int) {
  @most[from][to] = min(years, @most[from][to] else years)
}

// Floyd and Warshall's method. It stops at a contradiction, which would lower the numbers forever.
fn Model.close(edit self) {
  count = @most.size
  for through in 0..count {
    if not @years_fit() { return }
    for from in 0..count {
      first = @most[from][through] else continue
      for to in 0..count {
        if @most[through][to] is some(second) { @tighten(from, to, first + second) }
      }
    }
  }
}
