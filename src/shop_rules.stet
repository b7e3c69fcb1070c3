// The part of `State.rules` that's about names, signs and prices. No mutation can skip these.
import server/saved_state { Tx }
import ./roles { Role }
import ./state { State }

// It takes two rules, because a painter adds a name with an invitation, and removes it when that's
// withdrawn. The first lets only a painter do so, and the second stops even them from changing one.
pub fn check_names(before: State, after: State, edit tx: Tx) {
  is_painter = tx.role >= Role.painter.rank()
  only_own_name =
    after.names.all_changes(before.names, (member_id, _, _) => member_id == tx.user_id)
  kept_names = tx.keeps_rule("only a painter sets someone else's name", only_own_name or is_painter)
  proved require kept_names

  renames_nobody_else = after.names.all_changes(before.names, (member_id, was, now) => {
    member_id == tx.user_id or was is none or now is none or was == now
  })

  kept_others_names = tx.keeps_rule("nobody renames someone else", renames_nobody_else)
  proved require kept_others_names
}

pub fn check_signs(before: State, after: State, edit tx: Tx) {
  is_painter = tx.role >= Role.painter.rank()
  same_signs = after.all_signs().all_changes(before.all_signs(), (_, _, _) => false)
  kept_signs = tx.keeps_rule("only a painter keeps the record of a sign", same_signs or is_painter)
  proved require kept_signs

  to_enabled = after.all_signs().all_changes(before.all_signs(), (_, was, now) => {
    now is not some(sign)
      or was?.customer_id == sign.customer_id
      or tx.members.get(sign.customer_id)?.disabled != true
  })

  kept_enabled = tx.keeps_rule("a disabled customer isn't given a sign", to_enabled)
  proved require kept_enabled
}

pub fn check_prices(before: State, after: State, edit tx: Tx) {
  is_owner = tx.role >= Role.owner.rank()
  kept_rates =
    tx.keeps_rule("only an owner sets the prices", after.rates == before.rates or is_owner)
  proved require kept_rates
}
