// Gathers the marks of all the stories into one family.
import ./facts { Couple, Dating, Event, Fact, Tag }
import ./numbers { Margin }
import ./people { People, Person }
import ./phrases { Anchor, Phrase }
import ./story { Mark, Mistake, Story }
import ./words { Unclear }

// A fact, and every mark that says it.
pub data Statement { fact: Fact, marks: List<Mark> }

pub type StatementId = index of Family.statements

// Every tag in a statement is someone's, and every wedding in one has a statement of its marriage.
pub data Family { people: People, statements: List<Statement> }

pub fn Family.ids(self) -> List<StatementId> {
  List.filled_by(@statements.size, at => StatementId.at(@statements, at))
}

pub data Mistakes { all: List<Mistake> }

// `paragraph` is a story's position and a paragraph's.
data Remark { phrase: Phrase, mark: Mark, paragraph: (Size, Size) }

// A story may use a tag that a later one introduces. Fails with every mistake that it finds.
pub fn gather(stories: [Story], about: Margin) -> Family {
  remarks = read_remarks(stories, about)
  var mistakes = List<Mistake>()
  everyone = introduce(remarks, edit mistakes)
  marriages = Marriages.of(remarks)

  var marks_by_fact = Map<Fact, List<Mark>>()
  for remark in remarks {
    {
      fact = marriages.fact_in(remark) else continue
      check_tags(fact.people(), everyone)
      marriages.check_weddings(fact)
      marks_by_fact.get_or_insert(fact, []).push(remark.mark)
    } catch unclear {
      mistakes.push(remark.mark.mistake(unclear.reason))
    }
  }

  mistakes.dedup()
  if not mistakes.is_empty() { fail Mistakes { all: mistakes } }
  Family {
    people: everyone,
    statements: marks_by_fact.map((fact, marks) => Statement { fact, marks }),
  }
}

// The marks that are the first to use a tag that none of these stories introduces. Fails unless
// every mark is understood, which a story can be without the others.
pub fn marks_about_strangers(stories: [Story], about: Margin) -> List<Mark> {
  remarks = read_remarks(stories, about)
  var met = Set<Tag>(), marks = List<Mark>()
  for remark in remarks {
    if remark.phrase is :introduction(tag, _) { met.add(tag) }
  }

  for remark in remarks {
    for tag in remark.phrase.people() {
      if met.add(tag) { marks.push(remark.mark) }
    }
  }

  marks.dedup()
  marks
}

fn read_remarks(stories: [Story], about: Margin) -> List<Remark> {
  var remarks = List<Remark>(), mistakes = List<Mistake>()
  for index, told in stories {
    var in_story = told.mistakes
    for mark in told.marks {
      said = phrases.read(mark.text, about) catch unclear {
        in_story.push(mark.mistake(unclear.reason))
        continue
      }

      for phrase in said {
        remarks.push(Remark { phrase, mark, paragraph: (index, mark.paragraph) })
      }
    }

    mistakes.append(in_story.sorted_by(mistake => mistake.place.line))
  }

  if not mistakes.is_empty() { fail Mistakes { all: mistakes } }
  remarks
}

fn introduce(remarks: [Remark], edit mistakes: List<Mistake>) -> People {
  var everyone = People.new()
  for remark in remarks {
    :introduction(tag, name) = remark.phrase else continue
    if everyone.introduce(tag, Person { name, introduced: remark.mark.place }) { continue }
    owner = everyone.get(tag)
    reason = "the tag {tag} already belongs to {owner.name} ({owner.introduced}). "
      + "For the same person, write the name with no mark. For someone else, choose another tag"
    mistakes.push(remark.mark.mistake(reason))
  }

  everyone
}

fn check_tags(tags: [Tag], everyone: People) {
  if tags.first_where(tag => not everyone.by_tag.has(tag)) is some(tag) {
    fail Unclear { reason: "nobody has the tag {tag}. Introduce them with \{Their Name = {tag}}" }
  }
}

type Marriages { by_person: Map<Tag, List<Couple>>, by_paragraph: Map<(Size, Size), List<Couple>> }

fn Marriages.of(remarks: [Remark]) -> Marriages {
  var found = Marriages { by_person: Map(), by_paragraph: Map() }
  for remark in remarks {
    :married(couple) = remark.phrase else continue
    found.by_person.get_or_insert(couple.first, []).push_unique(couple)
    found.by_person.get_or_insert(couple.second, []).push_unique(couple)
    found.by_paragraph.get_or_insert(remark.paragraph, []).push_unique(couple)
  }

  found
}

fn Marriages.fact_in(self, remark: Remark) -> Fact? {
  match remark.phrase {
    :introduction(_, _) => none
    :kin(tie) => :kin(tie)
    :married(couple) => :married(couple)
    :dated(what, when) => {
      anchor = @event_for(when.anchor, remark.paragraph)
      :dated(Dating { what, offset: when.offset, anchor })
    }
  }
}

fn Marriages.event_for(self, anchor: Anchor, paragraph: (Size, Size)) -> Event {
  match anchor {
    :event(event) => event
    :wedding_of(person) => only_wedding(@by_person.get(person) else [], "for {person}")
    :the_wedding => only_wedding(@by_paragraph.get(paragraph) else [], "in this paragraph")
  }
}

fn only_wedding(couples: [Couple], scope: Str) -> Event {
  if couples is [couple] { return :wedding(couple) }
  count = if couples.is_empty() { "no marriage is" } else { "{couples.size} marriages are" }
  fail Unclear {
    reason: "{count} marked {scope}, so name the couple, as in \"the wedding of tom and ann\"",
  }
}

// A slip in a tag mustn't marry two people.
fn Marriages.check_weddings(self, fact: Fact) {
  :dated(Dating { anchor: :wedding(couple), .. }) = fact else return
  if not (@by_person.get(couple.first) else []).has(couple) {
    fail Unclear { reason: "no mark says \{{couple.first} married {couple.second}}" }
  }
}
