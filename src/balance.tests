// The Folio carries the Missal behind, and the Atlas with the teacup in front.
const seesaw = [
  Placement { piece: :folio, middle: 0, row: 0 },
  Placement { piece: :missal, middle: -6, row: 1 },
  Placement { piece: :atlas, middle: 7, row: 1 },
  Placement { piece: :teacup, middle: 14, row: 2 },
]

test "a book's load is all that it carries, and nothing that's beside it" {
  expect [0, 1, 2, 3].map(at => balance_of(seesaw, at).weight) == [88, 40, 28, 4]
  expect [0, 1, 2, 3].map(at => balance_of(seesaw, at).moment) == [-16, -240, 224, 56]
}

test "the tipping point is the nearer end of the support" {
  expect [0, 1, 2, 3].map(at => balance_of(seesaw, at).pivot) == [0, -8, 8, 14]
  expect [0, 1, 2, 3].map(at => balance_of(seesaw, at).spare_torque) == [16, 80, 0, 0]
  expect balance_of(seesaw, 1).side == :left
}

test "without its counterweight, the Folio has a negative margin" {
  expect balance_of([seesaw[0], seesaw[2]], 0).spare_torque == -168
}

test "a margin runs to the end of the support, however short the piece is" {
  placed = [seesaw[0], Placement { piece: :missal, middle: -3, row: 1 }]
  expect balance_of(placed, 1).pivot == -8
  expect balance_of(placed, 1).spare_torque == 5 * 40
}

test "a book by the wall still has its margin measured to the table's edge" {
  balance = balance_of([Placement { piece: :hymnal, middle: -12, row: 0 }], 0)
  expect balance.pivot == 0 and balance.spare_torque == 12 * 22
}
