// What the game tells a player about how to play.

pub const introduction = """
  PAST THE TABLE'S EDGE

  You're a bored librarian, and you'd like your tea a long way from the table.
  Stack books out past the edge, one at a time, and set the teacup on one.
  Name a piece and say where its middle goes. The edge is at 0, so "journal -3"
  is 3 inches back from it, and "teacup 2" is 2 past it. Type help for more.
  """

pub const help = """
  atlas -2          lower the Atlas onto the stack, with its middle at -2
  a -2              the same, by its first letter
  a -2 on f         slide it in on the Folio, under whatever is higher up
  a -2 on table     slide it in on the table
  t 9               set the teacup down with its middle at 9
  shift f 1         move the Folio's middle to 1, with all that it carries
  shift f 1 alone   move only the Folio
  where t           list where the teacup can go, or shift to if it's placed
  back, back 2      take back the last piece that went on, or the last two
  back missal       take back the Missal, with all that it carries
  undo, u           reverse the latest placement, shift or back
  restart           clear the table
  hint              suggest a placement
  look              draw the stack again
  puzzles           list the puzzles
  puzzle 4, next    go to another puzzle
  quit, q           go back to work

  Each piece rests on one book or the table, and a book may carry several. It
  stands if the center of weight of it and its load is over its support, and
  exactly on the end will do. The stack has to stand after every placement.
  A shift is made if the stack could have been built that way, in that order.
  You can take back a piece if the rest could have been built without it.
  You may touch lamps, shelves and walls, but they hold nothing up or down.

  Books are drawn by weight: [--light--] [==middling==] [##heavy##]. Under the
  picture, "total" is the ounces of a piece and its load, "center" is their
  center of weight, and "margin" is the inches from there to the tipping point.
  """
