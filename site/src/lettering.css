/* These marks of direction keep a number or a gap in its place among the words.
   They're here so that they aren't copied with the text. */
.as-right_to_left::before, .as-right_to_left::after { content: "\200f" }
.as-left_to_right::before, .as-left_to_right::after { content: "\200e" }
