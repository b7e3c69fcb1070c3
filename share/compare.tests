fn patch(position: Int, before: Str, after: Str) -> Patch { Patch { position, before, after } }

test "a line that stays the same is left alone" {
  expect least_work("FUFU GH₵20", "FUFU GH₵20") is :keep
  expect least_work("", "") is :keep
}

test "a word is patched if its replacement is as long, or shorter" {
  expect least_work("CALL 024 555 0192", "CALL 055 555 777")
    == :patch([patch(1, "024", "055"), patch(3, "0192", "777")])
}

test "one longer word has the whole line repainted, even if the line gets shorter" {
  expect least_work("BANKU 9", "YAM 10") == :repaint("BANKU 9", "YAM 10")
}

test "an added word has the line repainted" {
  expect least_work(each("FUFU", "FUFU&SOUP", ""), "FUFU 5") is :repaint(_, _)
}

test "a dropped word is painted out where it stands" {
  expect least_work("FUFU BANKU", "FUFU") == :patch([patch(1, "BANKU", "")])
  expect least_work("FUFU BANKU RICE", "FUFU RICE") == :patch([patch(1, "BANKU", "")])
  expect least_work("FUFU RICE BANKU", "FUFU BANKU") == :patch([patch(1, "RICE", "")])
}

test "length is counted in characters, and not in bytes" {
  expect least_work("ODO", "ƆDƆ") == :patch([patch(0, "ODO", "ƆDƆ")])
  expect least_work("ƆDƆ", "LOVE") is :repaint(_, _)
}

test "a change of capitals is a change" {
  expect least_work("Ama", "AMA") == :patch([patch(0, "Ama", "AMA")])
}

type Dish = yam | rice | fufu | banku

fn menu(dishes: [Dish]) -> Text { dishes.map(dish => Text(dish.name)).join(" ") }

test "doing the work leaves the new wording on the board" (was: List<Dish>, now: List<Dish>) {
  var board = words(menu(was))
  match least_work(menu(was), menu(now)) {
    :keep => {}
    :patch(found) => for one in found { board[one.position] = one.after }
    :repaint(_, after) => board = words(after)
  }

  expect board.filter(word => not word.is_empty()).join(" ") == menu(now)
}

// Every way to choose `count` of the first `size` positions, with the earliest choices first.
pub fn choices(size: Int, count: Int) -> List<List<Int>> {
  var found: List<List<Int>> = [[]]
  for _ in 0..count {
    var longer = List<List<Int>>()
    for chosen in found {
      for next in (chosen.last() else -1) + 1..size { longer.push(chosen + [next]) }
    }

    found = longer
  }

  found
}

// The rule in NOTES.md, by trying every way. These words are ASCII, so a byte is a letter.
fn best_work(was: [Text], now: [Text]) -> Work {
  if was == now { return :keep }
  var best = Work.repaint(was.join(" "), now.join(" ")), most = -1
  for way in choices(was.size, now.size) {
    var found = List<Patch>(), fits = true, untouched = 0
    for position, before in was {
      after: Str = if way.find(position) is some(i) { now[i] } else { "" }
      if after.size > before.size {
        fits = false
      } else if after == before {
        untouched += before.size
      } else {
        found.push(patch(position, before, after))
      }
    }

    if fits and untouched > most { (best, most) = (:patch(found), untouched) }
  }

  best
}

// One long word can outweigh two short ones, tie with them, or lose to three.
fn lines_of_up_to(size: Int) -> List<List<Text>> {
  var lines: List<List<Text>> = [[]]
  for _ in 0..size {
    var longer: List<List<Text>> = [[]]
    for line in lines {
      for word in ["A", "B", "CC", "DDD"] { longer.push(line + [Text(word)]) }
    }

    lines = longer
  }

  lines
}

// The words of `line` that a drawing of that side of the work marks.
fn marked(work: Work, side: Side, line: [Text]) -> List<Text> {
  var found = List<Text>()
  for i, word in line {
    if work.patches_word(side, i) { found.push(word) }
  }

  found
}

test "work that was planned from the left is still marked where it was" {
  work = Work.patch([patch(1, "HOT", "BAR"), patch(2, "BAR", "")])
  expect marked(work, :before, ["AMA", "HOT", "BAR"]) == ["HOT", "BAR"]
  expect marked(work, :after, ["AMA", "BAR"]) == ["BAR"]
}

fn expect_best_work(was: [Text], now: [Text]) {
  work = least_work(was.join(" "), now.join(" "))
  expect work == best_work(was, now)
  if work is :patch(found) {
    expect marked(work, :before, was) == found.map(one => copy one.before)
    expect marked(work, :after, now)
      == found.map(one => copy one.after).filter(word => not word.is_empty())
  }
}

test "every short line gets the work that leaves the most letters untouched" {
  set_time_limit(120s)
  new_lines = lines_of_up_to(3)
  for was in lines_of_up_to(4) {
    for now in new_lines { expect_best_work(was, now) }
  }
}

type Menu = List<Dish> where it.size <= 10
type Edit = keep | drop | change(Dish)

test "so does a long line that loses and changes words" (was: Menu, edits: List<Edit>) {
  var now = List<Dish>()
  for i, dish in was {
    match edits.get(i) else :keep {
      :keep => now.push(dish)
      :drop => {}
      :change(to) => now.push(to)
    }
  }

  expect_best_work(words(menu(was)), words(menu(now)))
}

test "a painter may repaint a line that could be patched, but not one that doesn't change" {
  current = ["A 1", "B 1", "C 1"].map(text => Line { text, room: 9 })
  wanted = ["A 2", "B 2", "C 1"].map(text => Line { text, room: 9 })
  expect plan(current, wanted, [1, 2])
    == [:patch([patch(1, "1", "2")]), :repaint("B 1", "B 2"), :keep]
}
