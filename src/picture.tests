test "every solution is drawn with each letter above its place on the ruler" {
  puzzle = puzzles.all[each(0..puzzles.all.size)]
  lines = draw(puzzle, puzzle.solution).lines().reversed()
  expect lines.all(line => line.size < 80)
  for placement in puzzle.solution {
    expect lines[placement.row + 4].find_bytes(placement.piece.letter())
      == 28 + 2 * placement.middle
  }
}

test "lamps, books of each shading, and two books that meet" {
  puzzle = puzzles.all[10]
  expect draw(puzzle, puzzle.solution) == `
    |                                         |                     goal        |
    |                                     /~~~~~~~\                   :         |
    |                                     |__(o)__|                 \_T_/       |
    |   /~~~~~~~\   [#########E#########]     [-----------J-----------]         |
    |   |__(o)__|             [===============F===============]       :         |
    |       [#######D#######|===========G===========]                 :         |
    |       |   [=============A=============]                         :         |
    |"""""""""""""""""""""""""""|                                     :         |
    |  | |                 | |                                        :         |
    +-'-+-'-+-'-+-'-+-'-+-'-+-'-+-'-+-'-+-'-+-'-+-'-+-'-+-'-+-'-+-'-+-'-+-'-+-'-+
       -12 -10 -8  -6  -4  -2   0   2   4   6   8  10  12  14  16  18  20  22  24
    `
}

test "a tipping point is marked on the support" {
  placed = [Placement { piece: :journal, middle: 1, row: 0 }]
  picture = draw(puzzles.all[0], placed, Pivot { position: 0, row: 0 })
  expect picture.lines()[3].starts_with(`|"""""""""""""""""""""""""""^ `)
}
