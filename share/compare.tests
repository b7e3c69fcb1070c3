fn patch(position: Int, before: Str, after: Str) -> Patch { Patch { position, before, after } }

test "a line that stays the same is left alone" {
  expect least_work("FUFU GH₵20", "FUFU GH₵20") is :keep
  expect least_work("", "") is :keep
}

test "a word is patched if its replacement is as long, or shorter" {
  expect least_work("CALL 024 555 0192", "CALL 055 555 777")
    == :patch([patch(1, "024", "055"), patch(3, "0192", "777")])
}

test "one longer word has the whole line repainted, even if the line gets shorter" {
  expect least_work("BANKU 9", "YAM 10") == :repaint("BANKU 9", "YAM 10")
}

test "an added word has the line repainted" {
  expect least_work(each("FUFU", "FUFU&SOUP", ""), "FUFU 5") is :repaint(_, _)
}

test "a dropped word is painted out, and leaves no hole in the line" {
  expect least_work("FUFU BANKU", "FUFU") == :patch([patch(1, "BANKU", "")])
  expect least_work("FUFU BANKU RICE", "FUFU RICE")
    == :patch([patch(1, "BANKU", "RICE"), patch(2, "RICE", "")])
  expect least_work("FUFU RICE BANKU", "FUFU BANKU") is :repaint(_, _)
}

test "length is counted in characters, and not in bytes" {
  expect least_work("ODO", "ƆDƆ") == :patch([patch(0, "ODO", "ƆDƆ")])
  expect least_work("ƆDƆ", "LOVE") is :repaint(_, _)
}

test "a change of capitals is a change" {
  expect least_work("Ama", "AMA") == :patch([patch(0, "Ama", "AMA")])
}

type Dish = yam | rice | fufu | banku

fn menu(dishes: [Dish]) -> Text { dishes.map(dish => Text(dish.name)).join(" ") }

test "doing the work leaves the new wording on the board" (was: List<Dish>, now: List<Dish>) {
  var board = words(menu(was))
  match least_work(menu(was), menu(now)) {
    :keep => {}
    :patch(found) => for one in found { board[one.position] = one.after }
    :repaint(_, after) => board = words(after)
  }

  expect board.join(" ").trim() == menu(now)
}

test "a painter may repaint a line that could be patched, but not one that doesn't change" {
  current = ["A 1", "B 1", "C 1"].map(text => Line { text, room: 9 })
  wanted = ["A 2", "B 2", "C 1"].map(text => Line { text, room: 9 })
  expect plan(current, wanted, [1, 2])
    == [:patch([patch(1, "1", "2")]), :repaint("B 1", "B 2"), :keep]
}
