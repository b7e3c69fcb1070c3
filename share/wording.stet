// The lines of a sign, and how their text is measured.
import unicode

pub const max_lines = 8

// How many characters a line has room for, counting its spaces.
pub type Room = Int where 1 <= it <= 60, "Enter a number from 1 to 60."

// A line's text. One character can be any number of bytes, so those are limited too.
pub type LineText = Text where it.size <= 600, "That's far too long for a sign."

pub data Line { text: LineText, room: Room } where width(text) <= room

pub fn texts(lines: [Line]) -> List<Text> { lines.map(line => Text(line.text)) }

// How much room a text takes. A letter and its tone marks take the room of one character.
pub fn width(text: Str) -> Int { unicode.grapheme_count(text) }

pub fn words(text: Str) -> List<Text> { unicode.words(text).map(word => Text(word)) }

pub fn letters_of(word: Str) -> List<Text> {
  var letters = List<Text>()
  for letter in unicode.graphemes(word) { letters.push(letter) }
  letters
}

// Leaves only what a painter could paint, so that texts which look the same compare as the same.
pub fn tidy(typed: Str) -> Text {
  visible_words = words(typed).map(word => visible_part(word)).filter(word => not word.is_empty())
  unicode.nfc(visible_words.join(" "))
}

fn visible_part(word: Str) -> Text {
  var visible = ""
  for character in word.chars {
    if unicode.is_printable(character) and not unicode.is_default_ignorable(character) {
      visible.push_char(character)
    }
  }

  visible
}

// Returns none if the text doesn't fit.
pub fn fitted(typed: Str, room: Room) -> Line? {
  claim (result is none) == (width(tidy(typed)) > room or tidy(typed).size > 600)
  claim if result is some(line) { line.text == tidy(typed) and line.room == room }

  text = try LineText.of(tidy(typed))
  if width(text) <= room { Line { text, room } } else { none }
}

pub fn why_it_does_not_fit(position: Int, typed: Str, room: Int) -> Text {
  "Line {position + 1} has {width(tidy(typed))} characters, and only has room for {room}."
}

// Whether these have the same lines of text, whatever their room.
pub fn reads_the_same(one: [Line], other: [Line]) -> Bool {
  claim result
    == (one.size == other.size and every i in 0..one.size { one[i].text == other[i].text })

  one.map(line => line.text) == other.map(line => line.text)
}

// Whether each of `lines` would fit the room that `measured` has for it.
pub fn fits_room_of(lines: [Line], measured: [Line]) -> Bool {
  claim result
    == (lines.size == measured.size
      and every i in 0..lines.size { width(lines[i].text) <= measured[i].room })

  if lines.size != measured.size { return false }
  for i, line in lines {
    if width(line.text) > measured[i].room { return false }
  }

  true
}

// The text of `lines`, with the room of `measured`.
pub fn in_room_of(lines: [Line], measured: [Line]) -> List<Line> {
  require fits_room_of(lines, measured)
  claim reads_the_same(result, lines)
  claim result.map(line => line.room) == measured.map(line => line.room)

  List.filled_by(lines.size, i => Line { text: lines[i].text, room: measured[i].room })
}
