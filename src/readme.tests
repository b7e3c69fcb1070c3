// The example in README.md, step by step.
import test_tabs { css, open_tab }
import server/scenarios { checkpoint }
import ./account { mailed_code, sign_in_by_form }
import ./main { play }
import ./helpers/shop { old_wording }
import ./helpers/tabs { comes_to }

test "a new shop takes one phone number from request to payment" with scenarios, test_tabs {
  play(() => {
    (owner, since) = (open_tab("/"), checkpoint())
    sign_in_by_form(owner, "admin", "a-password")
    for target in ["People", "Invite someone"] { owner.click(target) }
    owner.type("Their name", "Ama")
    owner.type("Their email", "ama@example.com")
    owner.click("Invite")

    for target in ["Signs", "Record a sign"] { owner.click(target) }
    owner.type("Customer", "Ama")
    owner.click("Ama (ama@example.com)")
    owner.type("Name of the sign", "Chop bar")
    for i, line in old_wording { owner.type("Line {i + 1}", line) }
    owner.click("Save the sign")

    ama = open_tab("/reset#{mailed_code("ama", since)}", browser: "private")
    ama.type("Password", "her-password")
    for target in ["Set password", "Sign in with it"] { ama.click(target) }
    sign_in_by_form(ama, "ama", "her-password")
    for target in ["Chop bar", "Change the wording"] { ama.click(target) }
    ama.type("Line 3", "CALL 024 555 7788")
    expect ama.texts(css(".total .amount")) == ["GH₵ 20.00"]
    ama.click("Ask for a quote")

    owner.click("Desk")
    owner.click(css(".ticket"))
    for target in ["Prepare the quote", "Send the quote"] { owner.click(target) }
    expect comes_to(ama, "Line 3 is right")
    for target in ["Line 3 is right", "Approve for GH₵ 20.00"] { ama.click(target) }

    expect comes_to(owner, "Start painting")
    for target in ["Start painting", "Mark as finished", "Yes, it's done"] { owner.click(target) }
    expect owner.has_text(css(".next-step"), "GH₵ 20.00 is left to pay.")
    owner.click("Record a payment")
    owner.type("Amount (GH₵)", "20")
    for target in ["Save the payment", "Money"] { owner.click(target) }
    expect owner.texts(css(".takings dd")) == ["GH₵ 20.00", "GH₵ 0.00", "GH₵ 20.00"]
  })
}
