// Marks that stand for a character that can't be read.

import ./books { book }

test "damage to the page doesn't make a class" {
  expect book(["東 □紅", "公 □紅"]).grouped(:opening) fails
}
