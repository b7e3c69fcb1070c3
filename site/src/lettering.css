/* These marks of direction keep a number or a gap in its place among the words.
   They're here so that they aren't copied with the text. */
.among-arabic::before, .among-arabic::after { content: "\200f" }
.among-latin::before, .among-latin::after { content: "\200e" }
