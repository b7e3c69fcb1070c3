// Finds the numbers that a browser would turn round. It runs each group of digits from left to
// right, but after an Arabic word, or if the digits are Arabic, it puts the first group on the
// right.
import unicode
import ../../share/wording { words }

// A word, or the part of one that's in a run. `word` is its position, or none for a space.
pub data Piece { text: Text, word: Int? }

// A stretch of a line, which is either one of those numbers or what's between them.
pub data Run { pieces: List<Piece> = [], is_number: Bool = false }

pub fn Run.text(self) -> Text { @pieces.map(piece => copy piece.text).join("") }

// A `link` joins two groups of digits, and a `point` is inside one, as in 2.50 or 9:30.
type Kind = digit | arabic_digit | plus | link | point | left_to_right | right_to_left | other

data Letter { text: Text, word: Int?, kind: Kind }

pub fn runs(line: Str) -> List<Run> {
  letters = letters_of(line)
  var found = List<Run>(), is_among_arabic = false, at = 0
  while at < letters.size {
    part = letters[at..max(end_of_number(letters, at), at + 1)]
    has_groups = part.size > 1 and part.any(it => it.kind is :plus | :link)
    is_number = has_groups and (is_among_arabic or part.any(it => it.kind is :arabic_digit))
    if is_number or found.last()?.is_number != false { found.push(Run { is_number }) }
    for letter in part { found[found.size - 1].add(letter) }

    if is_number or part[0].kind is :right_to_left { is_among_arabic = true }
    if part[0].kind is :left_to_right { is_among_arabic = false }
    at += part.size
  }

  found
}

fn Run.add(edit self, letter: Letter) {
  if @pieces.last() is some(last) and last.word == letter.word {
    @pieces[@pieces.size - 1].text.add(letter.text)
  } else {
    @pieces.push(Piece { text: letter.text, word: letter.word })
  }
}

// Returns `start` if no number begins there. A plus between two digits joins them, so that 1+2
// isn't taken for 1 and +2.
fn end_of_number(letters: [Letter], start: Int) -> Int {
  var end = start
  for at in start..letters.size {
    match letters[at].kind {
      :digit | :arabic_digit => end = at + 1
      :link if end > start and letters[at - 1].kind is not :plus | :point => {}
      :plus if at == end => {}
      :point if at == end and end > start => {}
      else => break
    }
  }

  end
}

fn letters_of(line: Str) -> List<Letter> {
  var letters = List<Letter>()
  for position, word in words(line) {
    if position > 0 { letters.push(Letter { text: " ", word: none, kind: :link }) }
    for text in unicode.graphemes(word) {
      letters.push(Letter { text, word: position, kind: kind_of(text) })
    }
  }

  letters
}

// A letter goes by its first character, since any others are marks on that.
fn kind_of(letter: Str) -> Kind {
  for first in letter.chars {
    return match first {
      '+' => :plus
      '-' | '\u{2010}' | '\u{2011}' => :link
      '.' | ',' | ':' | '/' | '\u{60c}' | '\u{66b}' | '\u{66c}' => :point
      '\u{200e}' => :left_to_right     // A list has this mark between two lines.
      '\u{6f0}'..='\u{6f9}' => :digit  // A browser orders Persian digits as it does ours.
      _ if unicode.is_digit(first) => if is_right_to_left(first) { :arabic_digit } else { :digit }
      _ if is_right_to_left(first) => :right_to_left
      _ if unicode.is_letter(first) and unicode.category(first) is not :modifier_letter =>
        :left_to_right
      else => :other
    }
  }

  panic("a letter has a character")
}

// The blocks that Unicode keeps for Arabic, Hebrew and the other scripts that run that way.
fn is_right_to_left(character: Char) -> Bool {
  character is '\u{590}'..='\u{8ff}' | '\u{fb1d}'..='\u{fdff}' | '\u{fe70}'..='\u{feff}'
    | '\u{10800}'..='\u{10fff}' | '\u{1e800}'..='\u{1efff}'
}
