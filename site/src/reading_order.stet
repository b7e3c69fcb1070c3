// Splits a line into the stretches whose direction can't be left to the browser. It runs each group
// of digits from left to right, but after an Arabic word, or if the digits are Arabic, it puts the
// first group on the right. And it can't tell which way the word in a gap used to run.
import unicode
import ../../share/compare { Patch }
import ../../share/wording { words }

// `position` counts the line's words, and leaves out its gaps.
pub type Place = word(position: Int) | space | gap

// As much of a place as is in one run. A gap's text is the word that was dropped.
pub data Piece { text: Text, place: Place }

// Which words a number or a gap has to stand among. Any other text is `free`.
pub type Setting = free | arabic | latin

pub data Run { setting: Setting, pieces: List<Piece> = [] }

pub fn Run.text(self) -> Text { @pieces.map(piece => copy piece.text).join("") }

// A `link` joins two groups of digits, and a `point` is inside one, as in 2.50 or 9:30.
type Kind = digit | arabic_digit | plus | link | point | left_to_right | right_to_left | other

// A whole gap counts as one of these.
data Letter { text: Text, place: Place, kind: Kind }

pub fn runs(line: Str, gaps: [Patch] = []) -> List<Run> {
  letters = letters_of(line, gaps)
  var found = List<Run>(), follows_arabic = false, at = 0
  while at < letters.size {
    end = max(end_of_number(letters, at), at + 1)
    setting = setting_of(letters[at..end], follows_arabic, letters[end..])
    if setting is not :free or found.last()?.setting != :free { found.push(Run { setting }) }
    for letter in letters[at..end] { found[found.size - 1].add(letter) }

    if setting is :arabic or letters[at].kind is :right_to_left {
      follows_arabic = true
    } else if letters[at].kind is :left_to_right {
      follows_arabic = false
    }

    at = end
  }

  found
}

// `part` is a number, or else one letter.
fn setting_of(part: [Letter], follows_arabic: Bool, rest: [Letter]) -> Setting {
  has_gap = part.any(it => it.place is :gap)
  match part[0].kind {
    :right_to_left if has_gap => :arabic

    // The Arabic words on each side of a gap still run from right to left.
    :left_to_right if has_gap => if follows_arabic and begins_in_arabic(rest) {
      :arabic
    } else {
      :latin
    }
    :digit | :arabic_digit | :plus => {
      has_groups = part.size > 1 and part.any(it => it.kind is :plus | :link)
      is_arabic = follows_arabic or part.any(it => it.kind is :arabic_digit)
      if is_arabic and (has_groups or has_gap) { :arabic } else { :free }
    }
    else => :free
  }
}

fn begins_in_arabic(letters: [Letter]) -> Bool {
  first =
    letters.first_where(it => it.place is not :gap and it.kind is :left_to_right | :right_to_left)
  first?.kind == :right_to_left
}

fn Run.add(edit self, letter: Letter) {
  if @pieces.last()?.place == letter.place {
    @pieces[@pieces.size - 1].text.add(letter.text)
  } else {
    @pieces.push(Piece { text: letter.text, place: letter.place })
  }
}

// Returns `start` if no number begins there. A plus between two digits joins them, so that 1+2
// isn't taken for 1 and +2.
fn end_of_number(letters: [Letter], start: Int) -> Int {
  var end = start
  for at in start..letters.size {
    match letters[at].kind {
      :digit | :arabic_digit => end = at + 1
      :link if end > start and letters[at - 1].kind is not :plus | :point => {}
      :plus if at == end => {}
      :point if at == end and end > start => {}
      _ if end > start and letters[at].place is :gap => {}
      else => break
    }
  }

  end
}

fn letters_of(line: Str, gaps: [Patch]) -> List<Letter> {
  var places = List<Piece>(), letters = List<Letter>()
  for position, text in words(line) { places.push(Piece { text, place: :word(position) }) }
  for gap in gaps {
    places.insert(gap.position, Piece { text: gap.before, place: :gap })
  }

  for i, piece in places {
    Piece { text, place } = piece
    if i > 0 {
      letters.push(Letter { text: " ", place: :space, kind: :link })
    }

    if place is :gap {
      letters.push(Letter { text, place, kind: kind_of_word(text) })
    } else {
      for letter in unicode.graphemes(text) {
        letters.push(Letter { text: letter, place, kind: kind_of(letter) })
      }
    }
  }

  letters
}

fn kind_of_word(word: Str) -> Kind {
  kinds = letters_of(word, []).map(letter => letter.kind)
  kinds.first_where(kind => kind is :left_to_right | :right_to_left)
    else kinds.first_where(kind => kind is :digit | :arabic_digit)
    else :other
}

// A letter goes by its first character, since any others are marks on that.
fn kind_of(letter: Str) -> Kind {
  for first in letter.chars {
    return match first {
      '+' => :plus
      '-' | '\u{2010}' | '\u{2011}' => :link
      '.' | ',' | ':' | '/' | '\u{60c}' | '\u{66b}' | '\u{66c}' => :point
      '\u{200e}' => :left_to_right     // A list has this mark between two lines.
      '\u{6f0}'..='\u{6f9}' => :digit  // A browser orders Persian digits as it does ours.
      _ if unicode.is_digit(first) => if is_right_to_left(first) { :arabic_digit } else { :digit }
      _ if is_right_to_left(first) => :right_to_left
      _ if unicode.is_letter(first) and unicode.category(first) is not :modifier_letter =>
        :left_to_right
      else => :other
    }
  }

  panic("a letter has a character")
}

// The blocks that Unicode keeps for Arabic, Hebrew and the other scripts that run that way.
fn is_right_to_left(character: Char) -> Bool {
  character is '\u{590}'..='\u{8ff}' | '\u{fb1d}'..='\u{fdff}' | '\u{fe70}'..='\u{feff}'
    | '\u{10800}'..='\u{10fff}' | '\u{1e800}'..='\u{1efff}'
}
