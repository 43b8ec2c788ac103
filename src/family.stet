// Gathers the marks of all the stories into one family.
import ./facts { Couple, Dating, Event, Fact, Tag }
import ./numbers { Margin }
import ./people { People, Person }
import ./phrases { Anchor, Phrase }
import ./story { Mark, Mistake, Story }
import ./words { Unclear }

// A fact, and every mark that says it.
pub data Statement { fact: Fact, marks: List<Mark> }

// Whether doubting this mark would take the statement away.
pub fn Statement.is_only_in(self, mark: Mark) -> Bool { @marks.all(other => other == mark) }

pub type StatementId = index of Family.statements

// Every tag in a statement is someone's, and every wedding in one has a statement of its marriage.
// What the doubted marks say is kept apart from the statements, in the order in which it was read.
pub data Family { people: People, statements: List<Statement>, doubted: Map<Mark, List<Fact>> }

pub fn Family.ids(self) -> List<StatementId> {
  List.filled_by(@statements.size, at => StatementId.at(@statements, at))
}

// A mark that says several of these is given once.
pub fn Family.marks_in(self, statements: [StatementId]) -> List<Mark> {
  Set.of(statements.flat_map(id => @statements[id].marks)).keys()
}

pub data Mistakes { all: List<Mistake> }

// One mark may have several mistakes. A lone brace counts as a mark.
pub fn Mistakes.mark_count(self) -> Int {
  marks = Set.of(@all.filter_map(mistake => (mistake.place, try mistake.mark)))
  marks.size + @all.count(mistake => mistake.mark is none)
}

// One thing that a mark says. `paragraph` is a story's position and a paragraph's.
pub type Remark { phrase: Phrase, mark: Mark, paragraph: (Size, Size) }

fn Remark.is_doubted(self) -> Bool { phrases.is_doubted(@mark.text) }

// A story may use a tag that a later one introduces. Fails with every mistake that it finds.
pub fn gather(stories: [read Story], about: Margin) -> Family {
  // No statement comes from a doubted mark, and no other mark is set aside.
  claim if succeeds {
    every statement in result.statements {
      every mark in statement.marks { not phrases.is_doubted(mark.text) }
    }
  }

  claim if succeeds {
    every mark, _ in result.doubted { phrases.is_doubted(mark.text) }
  }

  remarks = understand_marks(stories, about)
  var mistakes = List<Mistake>()
  everyone = introduce(remarks, edit mistakes)
  marriages = Marriages.of(remarks)

  var marks_by_fact = Map<Fact, List<Mark>>(), doubted = Map<Mark, List<Fact>>()
  for remark in remarks {
    {
      fact = marriages.fact_in(remark) else continue
      check_tags(fact.people(), everyone)
      marriages.check_weddings(fact, remark)
      if remark.is_doubted() {
        doubted.get_or_insert(remark.mark, []).push(fact)
      } else {
        marks_by_fact.get_or_insert(fact, []).push(remark.mark)
      }
    } catch unclear {
      mistakes.push(remark.mark.mistake(unclear.reason))
    }
  }

  mistakes.dedup()
  if not mistakes.is_empty() { fail Mistakes { all: mistakes } }
  Family {
    people: everyone,
    statements: marks_by_fact.map((fact, marks) => Statement { fact, marks }),
    doubted,
  }
}

// The marks that are the first to use a tag that none of these remarks introduces.
pub fn marks_about_strangers(remarks: [Remark]) -> List<Mark> {
  var met = Set<Tag>(), marks = List<Mark>()
  for remark in remarks {
    if remark.phrase is :introduction(tag, _) { met.add(tag) }
  }

  for remark in remarks {
    for tag in remark.phrase.people() {
      if met.add(tag) { marks.push(remark.mark) }
    }
  }

  marks.dedup()
  marks
}

// Fails unless every mark is understood, which a story can be without the others.
pub fn understand_marks(stories: [read Story], about: Margin) -> List<Remark> {
  var remarks = List<Remark>(), mistakes = List<Mistake>()
  for index, told in stories {
    var in_story = told.mistakes()
    for mark in told.marks {
      said = phrases.read(mark.text, about) catch unclear {
        in_story.push(mark.mistake(unclear.reason))
        continue
      }

      for phrase in said {
        remarks.push(Remark { phrase, mark, paragraph: (index, mark.paragraph) })
      }
    }

    mistakes.append(in_story.sorted_by(mistake => mistake.place.line))
  }

  if not mistakes.is_empty() { fail Mistakes { all: mistakes } }
  remarks
}

fn introduce(remarks: [Remark], edit mistakes: List<Mistake>) -> People {
  var everyone = People.new()
  for remark in remarks {
    :introduction(tag, name) = remark.phrase else continue
    if everyone.introduce(tag, Person { name, introduced: remark.mark.place }) { continue }
    owner = everyone.get(tag)
    reason = "the tag {tag} already belongs to {owner.name} ({owner.introduced}). "
      + "For the same person, write the name with no mark. For someone else, choose another tag"
    mistakes.push(remark.mark.mistake(reason))
  }

  everyone
}

fn check_tags(tags: [Tag], everyone: People) {
  if tags.first_where(tag => not everyone.by_tag.has(tag)) is some(tag) {
    fail Unclear { reason: "nobody has the tag {tag}. Introduce them with \{Their Name = {tag}}" }
  }
}

// Where to look for the marriage that a mark means.
type Scope = person(Tag) | paragraph((Size, Size)) | couple(Couple)

type Marriages { undoubted: Map<Scope, List<Couple>>, doubted: Map<Scope, List<Couple>> }

fn Marriages.of(remarks: [Remark]) -> Marriages {
  var found = Marriages { undoubted: Map(), doubted: Map() }
  for remark in remarks {
    :married(couple) = remark.phrase else continue
    scopes: List<Scope> = [
      :person(couple.first),
      :person(couple.second),
      :paragraph(remark.paragraph),
      :couple(couple),
    ]
    edit by_scope = if remark.is_doubted() { found.doubted } else { found.undoubted }
    for scope in scopes { by_scope.get_or_insert(scope, []).push_unique(couple) }
  }

  found
}

// The marriages that a remark could mean. A doubted one only counts for a doubted remark, and only
// if there's no other.
fn Marriages.meant_by(self, remark: Remark, scope: Scope) -> List<Couple> {
  if @undoubted.get(scope) is some(couples) { return couples }
  doubted = @doubted.get(scope) else return []
  if remark.is_doubted() { return doubted }
  place = if scope is :paragraph(_) { " in this paragraph" } else { "" }
  fail Unclear {
    reason: "the marriage{place} is doubted. Doubt this mark too, or if they did marry, add "
      + "\{{doubted[0].first} married {doubted[0].second}}{place}",
  }
}

fn Marriages.fact_in(self, remark: Remark) -> Fact? {
  match remark.phrase {
    :introduction(_, _) => none
    :kin(tie) => :kin(tie)
    :married(couple) => :married(couple)
    :dated(what, when) => {
      anchor = @event_for(when.anchor, remark)
      :dated(Dating { what, offset: when.offset, anchor, order: when.order })
    }
  }
}

fn Marriages.event_for(self, anchor: Anchor, remark: Remark) -> Event {
  match anchor {
    :event(event) => event
    :wedding_of(person) => only_wedding(@meant_by(remark, :person(person)), "for {person}")
    :the_wedding =>
      only_wedding(@meant_by(remark, :paragraph(remark.paragraph)), "in this paragraph")
  }
}

fn only_wedding(couples: [Couple], scope: Str) -> Event {
  if couples is [couple] { return :wedding(couple) }
  count = if couples.is_empty() { "no marriage is" } else { "{couples.size} marriages are" }
  fail Unclear {
    reason: "{count} marked {scope}, so name the couple, as in \"the wedding of tom and ann\"",
  }
}

// A slip in a tag mustn't marry two people.
fn Marriages.check_weddings(self, fact: Fact, remark: Remark) {
  :dated(Dating { anchor: :wedding(couple), .. }) = fact else return
  if @meant_by(remark, :couple(couple)).is_empty() {
    fail Unclear { reason: "no mark says \{{couple.first} married {couple.second}}" }
  }
}
