// The Folio carries the Missal behind, and the Atlas with the teacup in front.
const seesaw = [
  Placement { piece: :folio, middle: 0, row: 0 },
  Placement { piece: :missal, middle: -6, row: 1 },
  Placement { piece: :atlas, middle: 7, row: 1 },
  Placement { piece: :teacup, middle: 14, row: 2 },
]

test "a book's load is all that it carries, and nothing that's beside it" {
  expect [0, 1, 2, 3].map(at => balance_of(seesaw, at).weight) == [88, 40, 28, 4]
  expect [0, 1, 2, 3].map(at => balance_of(seesaw, at).moment) == [-16, -240, 224, 56]
}

test "the tipping point is the nearer end of the contact" {
  expect [0, 1, 2, 3].map(at => balance_of(seesaw, at).pivot()) == [0, -8, 8, 14]
  expect [0, 1, 2, 3].map(at => balance_of(seesaw, at).spare_torque()) == [16, 80, 0, 0]
  expect balance_of(seesaw, 1).side() == :left
}

test "without its counterweight, the Folio has a negative margin" {
  expect balance_of([seesaw[0], seesaw[2]], 0).spare_torque() == -168
}
