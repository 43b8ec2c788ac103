import ./family { Family }
import ./story

// The stories are called 1.txt, 2.txt and so on.
pub fn family_in(texts: [Str]) -> Family {
  family.gather(List.filled_by(texts.size, at => story.read("{at + 1}.txt", texts[at])), 3)
}
