# Reviews

## 2027-01-09, of 700a618
Two bugs were seen, both in the page. None was found in the server's prices, money or access.

### Bugs, worst first
**1. The quote form, when it's reached by Back, can silently undo the customer's correction.**
- *Input.* Ama asks for CALL 024 555 7788. The painter presses "Prepare the quote", follows the link to Prices, and switches to another app. Ama corrects line 3 to CALL 024 555 7789. A minute later the painter returns, presses the browser's Back, and presses "Send the quote" without typing anything.
- *Right answer.* Line 3 reads 7789, or the press is stopped. NOTES.md says that if the wording changes under a quote that's being typed, "each line keeps whichever change it had". The painter didn't change this one.
- *What it did.* Line 3 still read 7788, with no warning, and the quote was saved at the first press. The alteration now says 7788, and its history doesn't keep the number that Ama sent. Unless she notices when she approves, the wrong number is painted.
- *When.* It depends on timing. It happened for each wait of 0.2 to 30 s between returning and Back, after a spell offline, and with the tab in view throughout if the reply to `starting_offer` was 300 ms late. In that form the old line was still there two minutes later, under Ama's new note. After another painter's quote, the form had their deposit with the old wording. A form that stayed open was right, and so were the forms for a request, a correction and a record.

This gives `("CALL 024 555 7788", quoted)`:

```sh
stet eval src/main.stet <<'END'
s = open_shop(); a = s.ask(shop.new_number); tab = s.kwame.open_tab("/alterations/{a}"); tab.click("Prepare the quote"); tab.click("Prices"); tab.hide()
  s.ama.send(Server.requests.correct(s.seen(a), shop.request_for(["AMA CHOP BAR", "FUFU GH₵9", "CALL 024 555 7789"])))
    wait(1m); tab.show(); wait(1s); tab.back(); wait(15s); tab.click("Send the quote"); (s.shown(a).wanted[2].text, s.shown(a).stage)
END
```

**2. A phone number that follows an Arabic word is drawn and spelled with its groups backwards.**
- *Input.* Ask for a line that's the word `اتصل` ("call"), a space, and `024 555 7788`. Quote it, and open the alteration.
- *Right answer.* From the left, the number reads 024 555 7788. NOTES.md says that digits "always run from left to right".
- *What it did.* From the left, both the drawing and the tiles read 7788 555 024, under "We'll paint exactly this". With hyphens, the tiles read 7788-555-024. Typing a left-to-right mark doesn't help, and only a number with no gaps came out right.

### For the owner to decide
- **A true room that's too small for open work can't be recorded,** as NOTES.md's open question says. With FUFU GH₵12 being painted, correcting line 2's room to 9 is refused with "Shorten its wording or cancel it first". At that stage the page offers neither, and the message doesn't say to put the work back.
- **A payment on the alteration that money is being moved to doesn't stop the move.** With the form filled in to move GH₵ 10, a payment of GH₵ 5 was entered there, and the move was saved at the first press. It can't overpay. But NOTES.md says that a change which arrives while an entry's form is open stops its next press.
- **Correcting only the room stops the first press of a new request that's being typed,** saying that "this has changed", though no word has. The second press works.
- **Searching Alterations for "Awaiting deposit" finds nothing,** though a row has that badge. "Ready to paint" finds it.

### What was tried
- **The built server.** 5,000 random jobs went from request to finish, with Ɛ, ₵, accents in both forms, odd spaces and invisible marks. Each price matched a separate search of all pairings, and the takings matched the payments. The lists then took under 25 ms, and so did quoting the largest sign. Another customer and a visitor got nothing. Of 12 payments sent at once, one was saved, and a repeated one was saved once. The lists were the same after a kill.
- **Scenes.** Back, Forward, reloads, hidden tabs and late or lost replies on the forms for wording and records; ticks and half-typed payments across alterations and new quotes; a finish during a correction of the room; odd amounts and days; inviting an address that's in use; and an alteration's page on a phone.
- **Not tried.** Data from an earlier release, a real mail relay, and any browser but Chromium.
