import ../share/cash { Details }

const in_cash = Details { method: :cash }

test "an entry can't pass as another kind, or go from an alteration to itself" {
  (from_id, to_id): (Text?, Text?) = (each(none, "1"), each(none, "1", "2"))
  expect has_ends_for(:payment(in_cash), from_id, to_id) == (from_id is none and to_id is not none)
  expect has_ends_for(:refund(in_cash), from_id, to_id) == (from_id == "1" and to_id is none)
  expect has_ends_for(:move, from_id, to_id) == (from_id == "1" and to_id == "2")
}
