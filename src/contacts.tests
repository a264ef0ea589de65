import ./dataset { Dataset }
import ./samples
import ./state { State }

// Each list has the ways to write one letter, and no two lists are for the same one.
const letters: List<List<Text>> = [
  ["i", "I", "ı", "İ", "I\u{307}", "i\u{307}"],
  ["î", "Î", "ı\u{302}", "İ\u{302}"],
  ["ị", "Ị", "ı\u{323}", "İ\u{323}"],
  ["s", "S"],
  ["ş", "Ş", "s\u{327}"],
  ["z", "Z"],
  ["ż", "Ż", "z\u{307}"],
  ["aß", "ASS", "aẞ"],
  ["-"],
  ["\u{200b}"],  // A zero-width space isn't white space.
]

const gaps: List<Text> = [" ", "  ", "\t", "\r\n", "\u{a0}", "\u{85}\u{2028}\u{202f}\u{3000}"]

type LetterNumber = Int where 0 <= it <= 9
type Way = Int where 0 <= it <= 5

data Piece { letter: LetterNumber, starts_word: Bool }
data Style { letters: [Way; 3], gaps: [Way; 3], ending: Way? }

fn spell(name: [Piece; 3], style: Style) -> Text {
  var text = ""
  for n, piece in name {
    if piece.starts_word { text += gaps[style.gaps[n]] }
    ways = letters[piece.letter]
    text += ways[style.letters[n] % ways.size]
  }

  if style.ending is some(way) { text += gaps[way] }
  text
}

fn is_found(stored: Str, typed: Str) -> Bool {
  row = samples.row("C-1", fields: [("name", stored)])
  var state = State.new()
  state.load(Dataset { records: [row] }.to_records(), [])
  state.find_customers(typed) == ["C-1"]
}

test "a customer is found however their name was stored, and however it's typed" (
  name: [Piece; 3],
  stored: Style,
  typed: Style,
) {
  expect is_found(spell(name, stored), spell(name, typed))
}

test "another letter, accent or break between words makes another name" (
  name: [Piece; 3],
  piece: Piece,
  stored: Style,
  typed: Style,
) {
  for at, original in name {
    var other = name
    other[at] = piece
    is_same = if at == 0 { piece.letter == original.letter } else { piece == original }
    expect is_found(spell(name, stored), spell(other, typed)) == is_same
  }
}
