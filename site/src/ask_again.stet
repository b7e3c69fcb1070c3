// What "Ask again" fills in, and how that's taken back if the sign goes to another customer.
import editing { Draft }
import ../../share/wording { Line, LineText, texts }
import ../../src/alterations { ShownAlteration }
import ../../src/signs { ShownSign }
import ./follow_wording { Carried, FollowWording, Followed, carried }

// The earlier alteration's changes, on today's wording. It's none if the sign is someone else's.
pub fn suggestion(earlier: ShownAlteration, sign: ShownSign) -> Carried? {
  if earlier.customer_id != sign.customer_id { return none }
  carried(earlier.basis.lines, texts(earlier.wanted), sign.lines)
}

pub fn filled_in(latest: [Line], suggested: Carried?) -> Followed {
  filled = suggested else return Followed(latest)
  Followed { first_lines: filled.lines, typed_over: latest, doubts: filled.doubts }
}

// `FollowWording`, for a form that may have been filled in. Once `suggested` is none, it's taken
// out of the lines that the person hasn't typed over.
pub view FollowSuggestion(
  suggested: Carried?,
  latest: [Line],
  edit followed: Followed,
  edit typed: Draft<List<LineText>>,
) {
  var last_suggested = suggested

  fn take_back(withdrawn: Carried) {
    for i, line in withdrawn.lines {
      if @typed[i].text() != line { continue }
      @typed[i].set(@followed.typed_over[i].text)
      @followed.doubts.clashes.retain(clash => clash != i)
    }

    @followed.doubts.left_over.retain(line => not withdrawn.doubts.left_over.has(line))
  }

  // This runs before the task of the view below, which would carry it over to the new wording.
  task notice_withdrawal {
    restart on suggested

    if suggested is none and @last_suggested is some(withdrawn) { take_back(copy withdrawn) }
    @last_suggested = suggested
  }

  <FollowWording latest={latest} followed={edit @followed} typed={edit @typed}/>
}
