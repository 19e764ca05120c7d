import ./placement { Placement }
import ./puzzles
import ./stack { Stack }

// The Seesaw's solution, as far as the given step.
fn seesaw(steps: Size) -> Stack {
  var built = puzzles.all[3].empty_stack()
  for next in puzzles.all[3].solution[..steps] { built.place(next) }
  built
}

expect [0, 12, -12, 4, -4, 15, -14].map(n => fraction(n, 6))
  == ["0", "2", "-2", "2/3", "-2/3", "2 1/2", "-2 1/3"]

test "a fraction reads back as the same number" (numerator: i16, weight: u8) {
  denominator = Int(weight) + 1
  text = fraction(numerator, denominator)
  var total = 0
  for word in text.trim_prefix("-").words() {
    (above, below) = word.cut('/')
    top = above.to_int() else panic("{text}")
    bottom = (below else "1").to_int() else panic("{text}")
    expect denominator % bottom == 0
    total += top * (denominator / bottom)
  }

  expect numerator == if text.starts_with("-") { -total } else { total }
}

test "the table has each margin and tipping point, and what's still in hand" {
  built = seesaw(3)
  expect tabulated(built.books, built.balances()) == """
            in  oz  at  on     total  center  margin  would tip
    Missal   6  40  -6  F         40      -6       2  left at -8
    Atlas   14  24   7  F         24       7       1  right at 8
    Folio   16  20   0  table     84    -6/7     6/7  right at 0
    Teacup   2   4      hand
    """
}

test "the closest call goes by inches, and not by torque" {
  expect weakest(seesaw(0).balances()) is none
  expect weakest(seesaw(2).balances()).map(closest_call)
    == "Closest to tipping: the Missal, to the left over the end of the Folio (at -8), with 2 in to spare."
  expect weakest(seesaw(3).balances()).map(closest_call)
    == "Closest to tipping: the Folio, to the right over the table's edge (at 0), with 6/7 in to spare."
}

test "a tie for the closest call goes to the piece that was placed first" {
  expect weakest(seesaw(4).balances())?.own.piece == :atlas  // The teacup has no margin either.
}

fn tip_of(take built: Stack, next: Placement) -> Text {
  built.place(next) catch :tips(outcome) { return tip(highest_tipping(outcome)) }
  "accepted"
}

test "a refusal names the highest book that would tip, and where" {
  expect tip_of(seesaw(1), Placement { piece: :atlas, middle: 7, row: 1 })
    == "The Folio would tip to the right over the table's edge (at 0). "
      + "With its load, its center of weight would be at 3 9/11, which is 3 9/11 in too far."
  expect tip_of(seesaw(1), Placement { piece: :atlas, middle: 9, row: 1 })
    == "The Atlas would tip to the right over the end of the Folio (at 8). "
      + "Its center of weight would be at 9, which is 1 in too far."
}
