// Reads a line that the player typed.
import ./moves { Move }
import ./pieces { Piece }
import ./placement { Support }
import ./puzzles
import ./room { Position, left_wall, right_wall }
import ./shifts { Shift }

pub type Count = Int where it >= 1

pub type Command =
  | place(Move)
  | shift(Shift)
  | ask_where(Piece)
  | back(Count)
  | back_piece(Piece)
  | undo
  | restart
  | hint
  | look
  | list_puzzles
  | open(puzzles.Number)
  | next
  | help
  | quit

pub type Mistake =
  | unknown_command
  | unknown_piece
  | bad_position
  | bad_support
  | bad_shift
  | bad_where
  | bad_back
  | bad_count
  | bad_puzzle

pub fn Mistake.advice(self) -> Text {
  match self {
    :unknown_command => "That isn't a book or a command. Type help to see what you can do."
    :unknown_piece => "Name a book or the teacup by its title or its first letter."
    :bad_position =>
      "Say where its middle goes, as a whole number from {left_wall} to {right_wall}."
    :bad_support => "Only a support can follow the number, as in \"on atlas\" or \"on table\"."
    :bad_shift => "Type it as in \"shift folio 1\" or \"shift folio 1 alone\"."
    :bad_where => "Ask about one piece, as in \"where teacup\"."
    :bad_back => "Give one piece or one count, as in \"back missal\" or \"back 2\"."
    :bad_count => "Say how many pieces to take back, from 1 up, as in \"back 2\"."
    :bad_puzzle => "The puzzles are numbered from 1 to {puzzles.count}."
  }
}

// Whether the words, in lowercase, are a way to type this move.
pub spec fn spells(words: [[u8]], move: Move) -> Bool {
  words.size >= 2
    and is_name_of(words[0], move.piece)
    and parsed_int(words[1]) == move.middle
    and match move.onto {
      none => words.size == 2
      some(:tabletop) => words.size == 4 and words[2] == "on" and words[3] == "table"
      some(:book(lower)) => words.size == 4 and words[2] == "on" and is_name_of(words[3], lower)
    }
}

// Whether the words, in lowercase, are a way to type this shift.
pub spec fn spells_shift(words: [[u8]], shift: Shift) -> Bool {
  words.size == (if shift.is_alone { 4 } else { 3 })
    and words[0] == "shift"
    and is_name_of(words[1], shift.piece)
    and parsed_int(words[2]) == shift.middle
    and (not shift.is_alone or words[3] == "alone")
}

// Whether the words, in lowercase, are a way to take back this piece.
pub spec fn spells_back(words: [[u8]], piece: Piece) -> Bool {
  words.size == 2 and words[0] == "back" and is_name_of(words[1], piece)
}

pub spec fn is_name_of(word: [u8], piece: Piece) -> Bool {
  word == piece.name or word == piece.name[..1] or (word == "cup" and piece is :teacup)
}

pub fn parse(line: Str) -> Command {
  claim if succeeds and result is :place(move) { spells(line.lower_ascii().word_list(), move) }
  claim if succeeds and result is :shift(shift) {
    spells_shift(line.lower_ascii().word_list(), shift)
  }

  claim if succeeds and result is :back_piece(piece) {
    spells_back(line.lower_ascii().word_list(), piece)
  }

  lowered = line.lower_ascii()
  words = lowered.words().list()
  match words {
    [] | ["look"] => :look
    ["shift", ..] => :shift(parse_shift(words[1..]))
    ["where", name] => :ask_where(piece_named(name) else fail Mistake.unknown_piece)
    ["where", ..] => fail Mistake.bad_where
    ["back", ..] => parse_back(words[1..])
    ["undo"] | ["u"] => :undo
    ["restart"] => :restart
    ["hint"] => :hint
    ["puzzles"] | ["puzzle"] => :list_puzzles
    ["puzzle", number] => :open(parse_puzzle(number))
    ["next"] => :next
    ["help"] | ["?"] => :help
    ["quit"] | ["q"] => :quit
    [first, ..] => {
      piece = piece_named(first) else fail Mistake.unknown_command
      :place(parse_move(piece, words[1..]))
    }
  }
}

fn parse_back(words: [Str]) -> Command {
  if words.is_empty() { return :back(1) }
  [word] = words else fail Mistake.bad_back
  if piece_named(word) is some(piece) { return :back_piece(piece) }
  number = word.to_int() else fail Mistake.bad_back
  :back(Count.of(number) else fail Mistake.bad_count)
}

fn parse_puzzle(word: Str) -> puzzles.Number {
  number = word.to_int() else fail Mistake.bad_puzzle
  puzzles.Number.of(number) else fail Mistake.bad_puzzle
}

fn parse_move(piece: Piece, words: [Str]) -> Move {
  middle = parse_position(words.first() else fail Mistake.bad_position)
  onto: Support? = match words[1..] {
    [] => none
    ["on", "table"] => :tabletop
    ["on", name] => :book(piece_named(name) else fail Mistake.unknown_piece)
    else => fail Mistake.bad_support
  }

  Move { piece, middle, onto }
}

fn parse_shift(words: [Str]) -> Shift {
  if words is not [_, _] | [_, _, "alone"] { fail Mistake.bad_shift }
  piece = piece_named(words[0]) else fail Mistake.unknown_piece
  Shift { piece, middle: parse_position(words[1]), is_alone: words.size == 3 }
}

fn parse_position(word: Str) -> Position {
  number = word.to_int() else fail Mistake.bad_position
  Position.of(number) else fail Mistake.bad_position
}

fn piece_named(word: Str) -> Piece? {
  claim if result is some(piece) { is_name_of(word, piece) }

  if word == "cup" { return :teacup }
  Piece.all.first_where(piece => word == piece.name or word == piece.letter().lower_ascii())
}
