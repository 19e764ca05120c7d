import ./pieces { Piece }
import ./placement { Placement }
import ./room { Obstacle, Position, hanging_lamp, left_wall, right_wall, shelf, standing_lamp }
import ./stack { Stack }

pub data Puzzle {
  title: Text,
  story: Text,
  books: List<Piece>,
  obstacles: List<Obstacle>,
  target: Position,           // The teacup's middle has to get this far.
  solution: List<Placement>,  // A building order that reaches the target. Hints come from it.
}

pub fn Puzzle.empty_stack(self) -> Stack { Stack.new(@books, @obstacles) }

pub fn Puzzle.is_solved_by(self, stack: Stack) -> Bool {
  stack.placed.any(each => each.piece is :teacup and each.middle >= @target)
}

pub const count = all.size

// A puzzle's number, as the player knows it.
pub type Number = Int where 1 <= it <= count

pub fn numbered(number: Number) -> Puzzle { all[number - 1] }

fn put(piece: Piece, middle: Position, row: Size) -> Placement { Placement { piece, middle, row } }

pub const all: List<Puzzle> = [
  Puzzle {
    title: "A Slow Afternoon",
    story: "Nobody has come in since lunch. Even a teacup weighs something.",
    books: [:journal],
    obstacles: [],
    target: 4,
    solution: [put(:journal, -2, 0), put(:teacup, 4, 1)],
  },
  Puzzle {
    title: "Two Steps Out",
    story: "Each book can lean a little farther than the one below it.",
    books: [:gazetteer, :songbook],
    obstacles: [],
    target: 7,
    solution: [put(:gazetteer, -2, 0), put(:songbook, 2, 1), put(:teacup, 7, 2)],
  },
  Puzzle {
    title: "Ballast",
    story: "The Hymnal is too short to reach anywhere, but it has other gifts.",
    books: [:atlas, :hymnal],
    obstacles: [],
    target: 7,
    solution: [put(:atlas, 0, 0), put(:hymnal, -2, 1), put(:teacup, 7, 1)],
  },
  Puzzle {
    title: "The Seesaw",
    story: "One book can carry two, if they climb on in the right order.",
    books: [:atlas, :folio, :missal],
    obstacles: [],
    target: 14,
    solution: [put(:folio, 0, 0), put(:missal, -6, 1), put(:atlas, 7, 1), put(:teacup, 14, 2)],
  },
  Puzzle {
    title: "The Reading Lamp",
    story: "It's screwed to the table, just where you'd like to put things.",
    books: [:cookbook, :folio, :missal],
    obstacles: standing_lamp(-7, row: 2),
    target: 9,
    solution: [put(:cookbook, -2, 0), put(:folio, 1, 1), put(:missal, -1, 2), put(:teacup, 9, 2)],
  },
  Puzzle {
    title: "The Returns Shelf",
    story: "A book can slide under a shelf or pass over it, but can't lean on it.",
    books: [:dictionary, :folio, :gazetteer, :journal],
    obstacles: shelf(left_wall, -3, row: 1),
    target: 13,
    solution: [
      put(:folio, -5, 0),
      put(:gazetteer, 3, 1),
      put(:dictionary, -3, 2),
      put(:journal, 7, 2),
      put(:teacup, 13, 3),
    ],
  },
  Puzzle {
    title: "Mind Your Head",
    story: "The lamp hangs low, though there's plenty of air behind it.",
    books: [:atlas, :bestiary, :hymnal, :journal],
    obstacles: hanging_lamp(2, row: 2),
    target: 12,
    solution: [
      put(:journal, 0, 0),
      put(:hymnal, -5, 1),
      put(:bestiary, -7, 2),
      put(:atlas, 5, 1),
      put(:teacup, 12, 2),
    ],
  },
  Puzzle {
    title: "The Floor Lamp",
    story: "There's no way under it, so the tea will have to go over.",
    books: [:atlas, :bestiary, :missal, :novel, :pamphlet],
    obstacles: standing_lamp(8, row: 1),
    target: 12,
    solution: [
      put(:bestiary, 0, 0),
      put(:missal, -5, 1),
      put(:pamphlet, 2, 1),
      put(:novel, 2, 2),
      put(:atlas, 5, 3),
      put(:teacup, 12, 4),
    ],
  },
  Puzzle {
    title: "Checks and Balances",
    story: "A counterweight can be useful even when it's past the edge itself.",
    books: [:bestiary, :dictionary, :folio, :gazetteer, :hymnal],
    obstacles: hanging_lamp(-1, row: 2),
    target: 16,
    solution: [
      put(:folio, 0, 0),
      put(:dictionary, -8, 1),
      put(:gazetteer, 6, 1),
      put(:hymnal, 3, 2),
      put(:bestiary, 11, 2),
      put(:teacup, 16, 3),
    ],
  },
  Puzzle {
    title: "Reshelving",
    story: "Tea is filed under 641, in the gap between those two shelves.",
    books: [:cookbook, :folio, :gazetteer, :missal, :songbook],
    obstacles: standing_lamp(-10, row: 2)
      + shelf(7, right_wall, row: 1)
      + shelf(7, right_wall, row: 4),
    target: 15,
    solution: [
      put(:gazetteer, 0, 0),
      put(:missal, -6, 1),
      put(:cookbook, 3, 1),
      put(:folio, 7, 2),
      put(:songbook, -1, 3),
      put(:teacup, 15, 3),
    ],
  },
  Puzzle {
    title: "Between Two Lamps",
    story: "The head librarian is in a meeting. It should be a long one.",
    books: [:atlas, :dictionary, :encyclopedia, :folio, :gazetteer, :journal],
    obstacles: standing_lamp(-10, row: 2) + hanging_lamp(7, row: 4),
    target: 19,
    solution: [
      put(:atlas, -1, 0),
      put(:dictionary, -6, 1),
      put(:gazetteer, 4, 1),
      put(:folio, 7, 2),
      put(:encyclopedia, -1, 3),
      put(:journal, 13, 3),
      put(:teacup, 19, 4),
    ],
  },
  Puzzle {
    title: "Closing Time",
    story: "The doors are locked, and there's one cup left in the pot.",
    books: [:atlas, :encyclopedia, :folio, :hymnal, :journal, :missal, :songbook],
    obstacles: shelf(left_wall, -5, row: 3)
      + hanging_lamp(4, row: 5)
      + shelf(13, right_wall, row: 2),
    target: 20,
    solution: [
      put(:atlas, -2, 0),
      put(:encyclopedia, -9, 1),
      put(:journal, 5, 1),
      put(:missal, -1, 2),
      put(:songbook, 7, 2),
      put(:folio, 12, 3),
      put(:hymnal, 5, 4),
      put(:teacup, 20, 4),
    ],
  },
]
