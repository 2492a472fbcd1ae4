import ./driver { has_row, screen_after }

test "the heading has the totals" {
  expect has_row(screen_after(""), "Draft 1 5 people · 1 vacant · budget 2,300.50")
}
