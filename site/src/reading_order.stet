// Decides which way wording runs, wherever that can't be left to the browser. It runs each group of
// digits from left to right, but after an Arabic word, or if the digits are Arabic, it puts the
// first group on the right. And it can't tell which way the word in a gap used to run.
import unicode
import ../../share/compare { Patch }
import ../../share/wording { words }

pub type Direction = left_to_right | right_to_left

// `position` counts the line's words, and leaves out its gaps.
pub type LinePart = word(position: Int) | space | gap

// As much of a part as is in one run. A gap's text is the word that was dropped.
pub data Piece { text: Text, part: LinePart }

// A run that has `stands_as` is drawn from left to right, and takes its place among its neighbours
// as a word of that direction would. Any other is left to the browser.
pub data Run { stands_as: Direction?, pieces: List<Piece> = [] }

pub fn Run.text(self) -> Text { @pieces.map(piece => copy piece.text).join("") }

pub fn runs(line: Str, gaps: [Patch] = []) -> List<Run> {
  tokens = tokens_of(parts_of(line, gaps))
  units = units_of(tokens)
  var found = List<Run>()
  for i, stands_as in standings(units) {
    joins_last_run = stands_as is none and found.last() is some(last) and last.stands_as is none
    if not joins_last_run { found.push(Run { stands_as }) }
    for token in units[i] { found[found.size - 1].add(token) }
  }

  found
}

fn Run.add(edit self, token: Token) {
  if @pieces.last()?.part == token.part {
    @pieces[@pieces.size - 1].text.add(token.text)
  } else {
    @pieces.push(Piece { text: token.text, part: token.part })
  }
}

// ## Placing the gaps

// The line's words, with each gap where its word stood.
fn parts_of(line: Str, gaps: [Patch]) -> List<Piece> {
  var parts = List<Piece>()
  for position, text in words(line) { parts.push(Piece { text, part: :word(position) }) }
  for gap in gaps {
    parts.insert(gap.position, Piece { text: gap.before, part: :gap })
  }

  parts
}

// A letter, a space or a whole gap.
data Token { text: Text, part: LinePart, class: Class }

fn tokens_of(parts: [Piece]) -> List<Token> {
  var tokens = List<Token>()
  for i, piece in parts {
    Piece { text, part } = piece
    if i > 0 { tokens.push(Token { text: " ", part: :space, class: :link }) }
    if part is :gap {
      tokens.push(Token { text, part, class: class_of_word(text) })
    } else {
      for letter in unicode.graphemes(text) {
        tokens.push(Token { text: letter, part, class: class_of_letter(letter) })
      }
    }
  }

  tokens
}

// ## Finding the numbers

// Each unit is a whole number, with any gaps inside it, or else one token.
fn units_of(tokens: [Token]) -> List<[Token]> {
  var units = List<[Token]>(), at = 0
  while at < tokens.size {
    end = max(end_of_number(tokens, at), at + 1)
    units.push(tokens[at..end])
    at = end
  }

  units
}

// Returns `start` if no number begins there. A plus between two digits joins them, so that 1+2
// isn't taken for 1 and +2.
fn end_of_number(tokens: [Token], start: Int) -> Int {
  var end = start
  for at in start..tokens.size {
    match tokens[at].class {
      :digit | :arabic_digit => end = at + 1
      :link if end > start and tokens[at - 1].class is not :plus | :point => {}
      :plus if at == end => {}
      :point if at == end and end > start => {}
      _ if end > start and tokens[at].part is :gap => {}
      else => break
    }
  }

  end
}

// ## Following the direction

// What each unit has to stand as, or none if the browser would get it right.
fn standings(units: [[Token]]) -> List<Direction?> {
  var found = List<Direction?>(), so_far = Direction.left_to_right
  for i, unit in units {
    stands_as = match unit[0].class {
      :digit | :arabic_digit | :plus => standing_of_number(unit, so_far)
      :letter(own) if unit[0].part is :gap => some(standing_of_gap(own, so_far, units[i + 1..]))
      else => none
    }

    found.push(stands_as)
    so_far = stands_as else unit[0].class.direction() else so_far
  }

  found
}

// The browser only goes wrong on a number in several groups, among words that run from the right.
fn standing_of_number(number: [Token], so_far: Direction) -> Direction? {
  has_groups = number.size > 1 and number.any(it => it.class is :plus | :link)
  has_gap = number.any(it => it.part is :gap)
  is_from_right = so_far is :right_to_left or number.any(it => it.class is :arabic_digit)
  if is_from_right and (has_groups or has_gap) { :right_to_left } else { none }
}

// A gap stands as its word did, unless that would turn round the Arabic words on each side of it.
fn standing_of_gap(own: Direction, so_far: Direction, rest: [[Token]]) -> Direction {
  next = rest.first_where(unit => unit[0].part is not :gap and unit[0].class is :letter(_))
  is_amid_arabic =
    so_far is :right_to_left and next is some(unit) and unit[0].class == :letter(:right_to_left)
  if is_amid_arabic { :right_to_left } else { own }
}

// ## Telling characters apart

// A `link` joins two groups of digits, and a `point` is inside one, as in 2.50 or 9:30.
type Class = letter(Direction) | digit | arabic_digit | plus | link | point | other

fn Class.direction(self) -> Direction? {
  if self is :letter(direction) { direction } else { none }
}

fn class_of_word(word: Str) -> Class {
  classes = wording.letters_of(word).map(letter => class_of_letter(letter))
  classes.first_where(class => class is :letter(_))
    else classes.first_where(class => class is :digit | :arabic_digit)
    else :other
}

// A letter goes by its first character, since any others are marks on that.
fn class_of_letter(letter: Str) -> Class {
  for first in letter.chars {
    return match first {
      '+' => :plus
      '-' | '\u{2010}' | '\u{2011}' => :link
      '.' | ',' | ':' | '/' | '\u{60c}' | '\u{66b}' | '\u{66c}' => :point
      '\u{6f0}'..='\u{6f9}' => :digit  // A browser orders Persian digits as it does ours.
      _ if unicode.is_digit(first) => if is_right_to_left(first) { :arabic_digit } else { :digit }
      _ if is_right_to_left(first) => :letter(:right_to_left)
      _ if unicode.is_letter(first) and unicode.category(first) is not :modifier_letter =>
        :letter(:left_to_right)
      else => :other
    }
  }

  panic("a letter has a character")
}

// The blocks that Unicode keeps for Arabic, Hebrew and the other scripts that run that way.
fn is_right_to_left(character: Char) -> Bool {
  character is '\u{590}'..='\u{8ff}' | '\u{fb1d}'..='\u{fdff}' | '\u{fe70}'..='\u{feff}'
    | '\u{10800}'..='\u{10fff}' | '\u{1e800}'..='\u{1efff}'
}
