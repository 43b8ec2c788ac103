// Who is who. A person is known by a tag, and a tag is given out only once.
import ./facts { Tag }
import ./story { Place }

pub data Person { name: Text, introduced: Place }

// People are in the order in which they were introduced.
pub type People { pub readonly by_tag: Map<Tag, Person> }

pub fn People.new() -> People { People { by_tag: Map() } }

// Returns false if the tag is taken.
pub fn People.introduce(edit self, tag: Tag, person: Person) -> Bool {
  // A new tag makes one more person, whatever the name.
  claim result == not (old @by_tag).has(tag)
  claim if result {
    @by_tag.get(tag) == person and @by_tag.size == (old @by_tag).size + 1
  }

  // Nobody is replaced or changed by a newcomer.
  claim every earlier, known in old @by_tag { @by_tag.get(earlier) == known }

  if @by_tag.has(tag) { return false }
  @by_tag[tag] = person
  true
}

pub fn People.get(self, tag: Str) -> read Person {
  @by_tag.get(tag) else panic("a tag is checked when it's read")
}
