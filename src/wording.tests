import ./story

table Filler | text: Str {
  space      | " "
  word       | " Yes "
  stop       | ". "
  newline    | "\n"
}

// The last line number that's given up to the end of the line that has this mark.
fn line_cited(quoted: [Text], written: Str) -> Int? {
  at = try quoted.find_where(line => line.contains(written))
  if quoted[at].cut_text("{written} (line ").1 is some(rest) { return rest.cut(')').0.to_int() }
  heading = try quoted[..at + 1].last_where(line => line.starts_with("a:"))
  (try heading.split(':').get(1)).to_int()
}

test "every quoted mark is cited at its own line" (layout: List<List<Filler>>) {
  var text = ""
  for at, fillers in layout {
    text += fillers.map(filler => filler.text).join("") + "\{m{at}}"
  }

  quoted = quotations(story.read("a", text).marks)
  for at in 0..layout.size {
    written = "\{m{at}}"
    expect line_cited(quoted, written) == 1 + text.cut_text(written).0.count("\n")
  }
}
