// The things that can be stacked. Every length is even, so that a piece whose middle is on a whole
// inch has its ends on whole inches too, and balance needs only integers.

pub type Inches = Int where 2 <= it <= 16 and it % 2 == 0
pub type Ounces = Int where 1 <= it <= 64

pub table Piece | title: Str     | length: Inches | weight: Ounces {
  atlas         | "Atlas"        | 14             | 24
  bestiary      | "Bestiary"     | 10             | 18
  cookbook      | "Cookbook"     | 8              | 14
  dictionary    | "Dictionary"   | 8              | 64
  encyclopedia  | "Encyclopedia" | 10             | 48
  folio         | "Folio"        | 16             | 20
  gazetteer     | "Gazetteer"    | 12             | 30
  hymnal        | "Hymnal"       | 4              | 22
  journal       | "Journal"      | 12             | 8
  missal        | "Missal"       | 6              | 40
  novel         | "Novel"        | 8              | 12
  pamphlet      | "Pamphlet"     | 6              | 3
  songbook      | "Songbook"     | 10             | 6
  teacup        | "Teacup"       | 2              | 4
}

// The capital that stands for this piece in pictures and commands.
pub fn Piece.letter(self) -> Str { @title[..1] }

test "each piece has a letter of its own" {
  piece = each(Piece.all)
  expect Piece.all.count(other => other.letter() == piece.letter()) == 1
}
