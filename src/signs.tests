import test_tabs { css, open_tab }
import server/scenarios
import ./account { join_by_form }
import ./main { play }

test "someone who has just joined is told how a sign gets here" with scenarios, test_tabs {
  play(() => {
    tab = open_tab("/")
    join_by_form(tab, "ama")
    expect tab.has_text(css(".empty"), "No signs are on record yet")
  })
}
