test "Overview's groups and the sentence on Cars have two fifths of the rows, rounded up" {
  expect groups(16) == Share { usual: 7, most: 16 } and cars_sentence(16, 11) == 7
}

test "the sentence on Cars leaves the titles, five rows and the caption's first" {
  expect cars_sentence(9, 11) == 2 and cars_sentence(9, 4) == 3
}

test "a what-if has as many rows as the table, and at most all but the cursor's" {
  expect what_if(17, caption_height: 1) == Share { usual: 8, most: 14 }
}

test "a caption leaves the titles and five rows, and has at most three on Garages" {
  expect caption(:lots, 19, 60) == 13 and caption(:lots, 19, 2) == 16
  expect caption(:garages, 19, 60) == 3 and caption(:garages, 8, 60) == 2
}
