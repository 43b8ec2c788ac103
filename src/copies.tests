test "a lone brace is still the new copy's after an edit on one side of it" {
  edited = each(`Tom drew a { in chalk.`, `Ann painted one {, on the door.`)
  expect not would_lose_a_mark(`Tom drew a { on the wall.`, "A new line.\n" + edited)
}

test "a lone brace in the new copy excuses no other" {
  existing = each(
    `Tom was born {tom born 1890.`,
    `Tom drew a } on the wall.`,
    `Tom drew a { on the wall as a {tom aged 5 in 1895 boy.`,
  )
  expect would_lose_a_mark(existing, `Tom drew a { on the wall.`)
}
