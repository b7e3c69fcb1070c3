// The colours that a sign is drawn in. site/src/board.css has a class for each.
pub table Paint | label: Str {
  yellow        | "Red on yellow"
  blue          | "White on blue"
  red           | "White on red"
  green         | "Yellow on green"
  white         | "Blue on white"
  black         | "Gold on black"
}
