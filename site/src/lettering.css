/* These right-to-left marks keep the number in its place among the Arabic words.
   They're here so that they aren't copied with it. */
.among-arabic::before, .among-arabic::after { content: "\200f" }
