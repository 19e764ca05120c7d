test "any move can be typed in full" (piece: Piece, middle: Position, lower: Piece) {
  expect parse("{piece.title} {middle} on {lower.title}")
    == :place(Move { piece, middle, onto: :book(lower) })
}

test "any move can be typed by its letter" (piece: Piece, middle: Position) {
  expect parse("{piece.letter()} {middle}") == :place(Move { piece, middle })
}

test "every name of every piece can be placed, and placed on" {
  piece = each(Piece.all)
  name = each(piece.title, piece.name, piece.letter(), piece.name[..1])
  for middle in left_wall..=right_wall {
    expect parse("{name} {middle}") == :place(Move { piece, middle })
    expect parse("{name} {middle} on table") == :place(Move { piece, middle, onto: :tabletop })
    expect parse("a {middle} on {name}")
      == :place(Move { piece: :atlas, middle, onto: :book(piece) })
  }
}

expect parse("  CUP\t+3 on Table ") == :place(Move { piece: :teacup, middle: 3, onto: :tabletop })
expect parse("") == :look
expect parse("u") == :undo
expect parse("puzzle 2") == :open(2)
expect parse("Back") == :back(1)
expect parse("back 3") == :back(3)
expect parse("b 3") == :place(Move { piece: :bestiary, middle: 3 })

expect parse("dance") fails :unknown_command
expect parse("a 1 on floor") fails :unknown_piece
expect parse("puzzle two") fails :bad_puzzle
expect parse("a 1 1/2") fails :bad_support

test "numbers are checked as they come in" {
  expect parse(each("a", "a 1.5", "a 25", "a -15", "a 99999999999999999999")) fails :bad_position
  expect parse("puzzle {each(0, puzzles.count + 1)}") fails :bad_puzzle
}

test "back takes one count, from 1 up" {
  expect parse("back {each("0", "-1")}") fails :bad_count
  expect parse("back {each("two", "1.5", "1 2", "99999999999999999999")}") fails :bad_back
}

test "back takes any name of any piece" {
  piece = each(Piece.all)
  name = each(piece.title, piece.name, piece.letter(), piece.name[..1])
  expect parse("back {name}") == :back_piece(piece)
}

expect parse("BACK cup") == :back_piece(:teacup)

test "back with anything else gets advice that shows both forms" {
  expect parse("back {each("table", "missal 2", "2 missal", "m a", "m alone")}") fails :bad_back
  expect Mistake.bad_back.advice()
    == `Give one piece or one count, as in "back missal" or "back 2".`
}

test "any shift can be typed" (piece: Piece, middle: Position) {
  expect parse("shift {piece.letter()} {middle}") == :shift(Shift { piece, middle })
  expect parse("Shift {piece.title} {middle} ALONE")
    == :shift(Shift { piece, middle, is_alone: true })
}

test "a shift has a piece, a position, and nothing else but alone" {
  expect parse(
    each("shift", "shift f", "shift f 1 a", "shift f 1 on a", "shift f 1 alone now")
  ) fails :bad_shift
}

expect parse("shift table 1") fails :unknown_piece
expect parse("shift f alone") fails :bad_position
expect parse("shift f 25") fails :bad_position
expect parse("s 3") == :place(Move { piece: :songbook, middle: 3 })

expect parse("Where cup") == :ask_where(:teacup)
expect parse("where table") fails :unknown_piece
expect parse("where") fails :bad_where
expect parse("where t on f") fails :bad_where
