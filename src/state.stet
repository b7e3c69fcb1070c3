// What the server saves, and the rules that it follows. Rows are held in memory, and each change is
// synced to a log on disk before the reply is sent.
import server/members
import server/private_rows { Private }
import server/saved_state
import server/store
import ../share/pricing { Rates }
import ./alteration { Alteration, AlterationIndexes }
import ./alteration_rules
import ./books
import ./entry { Entry, EntryIndexes, Holding }
import ./entry_rules
import ./invariants
import ./roles { Role }
import ./shop_rules
import ./sign { Sign, SignIndexes }

// A form shows the message that follows each `where`.
pub type UserName = Text
  where not it.is_blank() and it.char_count() <= 100, "Enter a name of up to 100 characters."

pub type State {
  // By user id. Show these to others, and not email addresses.
  pub names: store.Table<Text, UserName> = store.Table(),
  signs: store.Table<Text, Sign, store.InMemory, SignIndexes> = store.Table(),  // by id
  pub alterations: store.Table<Text, Private<Alteration>, store.InMemory, AlterationIndexes> =
    store.Table(),
  pub rates: Rates = pricing.first_rates,

  // By number.
  pub entries: store.Table<Int, Private<Entry>, store.InMemory, EntryIndexes> = store.Table(),
  pub holdings: store.Table<Text, Private<Holding>> = store.Table(),  // by the alteration's id
}

pub State is store.Tables

// The only way to read a sign. The claim in main.stet lists the functions that may call it.
pub fn State.all_signs(self) -> read store.Table<Text, Sign, store.InMemory, SignIndexes> { @signs }

pub fn State.add_sign(edit self, id: Str, take sign: Sign) { @signs.insert(id, sign) }
pub fn State.put_sign(edit self, id: Str, take sign: Sign) { @signs.put(id, sign) }
pub fn State.remove_sign(edit self, id: Str) { @signs.remove(id) }

pub const database = saved_state.Database<State>.new()

// Users sign in with an email address that they've shown is theirs. Their session is in a cookie.
pub const store_options: saved_state.Options = saved_state.Options {
  members: members.Options {
    token_transport: :cookie,
    names: :confirmed_emails,
    // This lets an owner who leaves be removed by another.
    top_role: Role.owner.rank(),
  },
}

pub State is saved_state.Stored {
  keeps_members = true
  keeps_jobs = true
  staff_role = Role.painter.rank()  // The lowest rank for an export that takes `Staff`.

  // This runs after every change, whichever mutation, job or sign-up made it. If a rule is broken,
  // nothing is saved. Each `proved require` has `stet prove` show that no mutation breaks it.
  fn rules(before: State, after: State, edit tx: saved_state.Tx) {
    // A new table won't compile until it's listed here, so that it isn't left without rules.
    State { names: _, signs: _, alterations: _, rates: _, entries: _, holdings: _ } = after

    // Only the first broken rule is reported, and many of the tests' edits break several. So the
    // tests depend on this order, and on the order inside each of these.
    shop_rules.check_names(before, after, edit tx)
    shop_rules.check_signs(before, after, edit tx)
    shop_rules.check_prices(before, after, edit tx)
    alteration_rules.check_permanence(before, after, edit tx)
    alteration_rules.check_quotes(before, after, edit tx)
    alteration_rules.check_people(before, after, edit tx)
    alteration_rules.check_terms(before, after, edit tx)
    alteration_rules.check_room(before, after, edit tx)
    alteration_rules.check_painting(before, after, edit tx)
    alteration_rules.check_sign_changes(before, after, edit tx)
    alteration_rules.check_history(before, after, edit tx)
    alteration_rules.check_growth(before, after, edit tx)
    entry_rules.check_record(before, after, edit tx)
    entry_rules.check_kinds(before, after, edit tx)
    entry_rules.check_holdings(before, after, edit tx)
    entry_rules.check_work(before, after, edit tx)

    // books.stet shows that either keeps the money adding up.
    if not tx.skips_proof {
      proved require books.leaves_money_alone(before, after) or books.makes_one_entry(before, after)
    }
  }

  fn invariants(before: State, after: State, edit checks: saved_state.Checks) {
    // At a start, `before` is empty.
    is_sound = before.alterations.size() > 0 or invariants.has_valid_rows(after)
    checks.guard_rule("the saved alterations agree with their signs", is_sound)
    proved require if invariants.is_valid(before) and checks.have_passed() {
      invariants.is_valid(after)
    }
  }
}

pub proof fn a_new_shop_is_valid() { claim invariants.is_valid(State {}) }
pub proof fn a_new_shops_money_adds_up() { claim books.add_up(State {}) }
