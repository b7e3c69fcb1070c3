# Reviews

The bugs below have been fixed, as have the hidden gap, the request that went to a new customer and the invitation that renamed one. The owner has settled that the other points stay as they are.

## 2027-01-09, a second review, of 9a69b61
The code is the same as in the review below, so its two bugs stand. No separate bug was found, but its first one is wider than it and README.md say.

### Bugs
**1. The quote form can undo the customer's correction without Back, too.**
- *Input.* Ama asks for CALL 024 555 7788. The painter presses "Prepare the quote" on a slow connection. While the form is loading, Ama corrects line 3 to CALL 024 555 7789. Two minutes later the painter presses "Send the quote", having typed nothing.
- *Right answer.* Line 3 reads 7789, or the press is stopped. By NOTES.md, "each line keeps whichever change it had", and the painter didn't change this one.
- *What it did.* The form showed no warning, and the first press saved a quote for 7788 over her correction. It did so with the reply to `starting_offer` 0.3, 1 or 1.5 s late. A correction that came before the press of "Prepare the quote" was taken in.

This gives `("CALL 024 555 7788", quoted)`:

```sh
stet eval src/main.stet <<'END'
s = open_shop(); a = s.ask(shop.new_number); tab = s.kwame.open_tab("/alterations/{a}")
  tab.set_network(:late_reply(1s), only: "starting_offer"); tab.click("Prepare the quote")
    s.ama.send(Server.requests.correct(s.seen(a), shop.request_for(["AMA CHOP BAR", "FUFU GH₵9", "CALL 024 555 7789"])))
      wait(2m); tab.click("Send the quote"); (s.shown(a).wanted[2].text, s.shown(a).stage)
END
```

### For the owner to decide
- **The drawing hides the gap that a dropped word leaves.** For AMA CHOP BAR to AMA BAR, only CHOP is painted out, so the wall will have a hole between the two words. "After" and the tiles show them side by side, and the customer approves that under "We'll paint exactly this". NOTES.md only says that the gap isn't remembered.
- **A request can go to a sign's new customer without a stop.** The painter was typing Ama's new number when the sign was moved to Yaw, and the first press saved it as Yaw's. After such a move, "Ask again" on Ama's void alteration also makes a request for Yaw, with her number. Only the name under the form's heading says so.
- **A line that two painters both add is there twice.** Each adds OPEN DAILY to the record. The second one's form then has it as lines 4 and 5, and saves both at the second press. One painter's form also doubles the line if their save went through and all its replies were lost.
- **Inviting an address that's already invited renames that customer.** With a sign on record for Yaw Barber, inviting Efua Salon at his address gave no warning, and his sign then showed her as its customer.
- **An emoji that's made with joiners is taken apart, and each part is charged.** AMA CHOP 👩🏾‍🍳 is saved as AMA CHOP 👩🏾🍳. With 👨‍👩‍👧‍👦 in place of BAR, it's four characters and a repaint for GH₵ 54, where one would be a patch for GH₵ 7. The preview shows this. NOTES.md has both "a character is what a reader sees as one" and that invisible characters are dropped.
- **Only the log says that the relay refused an email.** After a 550, a quote's email is given up at once. An invitation to ɛsi@example.com was accepted and given up too, since the relay took only ASCII addresses.

### What was tried
- **Earlier releases.** Each of 3ef1c9b, fcac99f and 2f7d8b5 saved 208 alterations, at every stage, and this build then started on that data. Wording, work and totals were unchanged. The open ones were approved, had their room corrected during painting, and were finished, and what was owed added up. The two releases from before money then refused to start, as README.md says, and lost nothing.
- **A real SMTP relay,** on this machine. One customer's refused or deferred mail didn't delay another's. A deferred email came five minutes later, waiting mail survived a restart, and none came late to a customer who had been disabled.
- **Accounts.** Two owners demoted each other at once 60 times, and one was always left. A restart didn't enable a disabled first owner, ADMIN_EMAIL didn't promote a customer, and joining with an invited address was refused with advice.
- **Scenes.** Payments and refunds through lost replies, double presses and reloads; amounts in French, German, Arabic and Ghanaian English browsers; dialogs left open across a change or Back; takings past midnight; sorting and searching the tables; the page's price against the server's in Devanagari, Ge'ez and Thai; and the lists and the record form on a phone. A name of 100 letters with no space runs off a phone's screen.
- **Not tried.** A relay with TLS or a login, backups, and any browser but Chromium.

## 2027-01-09, of 700a618
Two bugs were seen, both in the page. None was found in the server's prices, money or access.

### Bugs, worst first
**1. The quote form, when it's reached by Back, can silently undo the customer's correction.**
- *Input.* Ama asks for CALL 024 555 7788. The painter presses "Prepare the quote", follows the link to Prices, and switches to another app. Ama corrects line 3 to CALL 024 555 7789. A minute later the painter returns, presses the browser's Back, and presses "Send the quote" without typing anything.
- *Right answer.* Line 3 reads 7789, or the press is stopped. NOTES.md says that if the wording changes under a quote that's being typed, "each line keeps whichever change it had". The painter didn't change this one.
- *What it did.* Line 3 still read 7788, with no warning, and the quote was saved at the first press. The alteration now says 7788, and its history doesn't keep the number that Ama sent. Unless she notices when she approves, the wrong number is painted.
- *When.* It depends on timing. It happened for each wait of 0.2 to 30 s between returning and Back, after a spell offline, and with the tab in view throughout if the reply to `starting_offer` was 300 ms late. In that form the old line was still there two minutes later, under Ama's new note. After another painter's quote, the form had their deposit with the old wording. A form that stayed open was right, and so were the forms for a request, a correction and a record.

This gives `("CALL 024 555 7788", quoted)`:

```sh
stet eval src/main.stet <<'END'
s = open_shop(); a = s.ask(shop.new_number); tab = s.kwame.open_tab("/alterations/{a}"); tab.click("Prepare the quote"); tab.click("Prices"); tab.hide()
  s.ama.send(Server.requests.correct(s.seen(a), shop.request_for(["AMA CHOP BAR", "FUFU GH₵9", "CALL 024 555 7789"])))
    wait(1m); tab.show(); wait(1s); tab.back(); wait(15s); tab.click("Send the quote"); (s.shown(a).wanted[2].text, s.shown(a).stage)
END
```

**2. A phone number that follows an Arabic word is drawn and spelled with its groups backwards.**
- *Input.* Ask for a line that's the word `اتصل` ("call"), a space, and `024 555 7788`. Quote it, and open the alteration.
- *Right answer.* From the left, the number reads 024 555 7788. NOTES.md says that digits "always run from left to right".
- *What it did.* From the left, both the drawing and the tiles read 7788 555 024, under "We'll paint exactly this". With hyphens, the tiles read 7788-555-024. Typing a left-to-right mark doesn't help, and only a number with no gaps came out right.

### For the owner to decide
- **A true room that's too small for open work can't be recorded,** as NOTES.md's open question says. With FUFU GH₵12 being painted, correcting line 2's room to 9 is refused with "Shorten its wording or cancel it first". At that stage the page offers neither, and the message doesn't say to put the work back.
- **A payment on the alteration that money is being moved to doesn't stop the move.** With the form filled in to move GH₵ 10, a payment of GH₵ 5 was entered there, and the move was saved at the first press. It can't overpay. But NOTES.md says that a change which arrives while an entry's form is open stops its next press.
- **Correcting only the room stops the first press of a new request that's being typed,** saying that "this has changed", though no word has. The second press works.
- **Searching Alterations for "Awaiting deposit" finds nothing,** though a row has that badge. "Ready to paint" finds it.

### What was tried
- **The built server.** 5,000 random jobs went from request to finish, with Ɛ, ₵, accents in both forms, odd spaces and invisible marks. Each price matched a separate search of all pairings, and the takings matched the payments. The lists then took under 25 ms, and so did quoting the largest sign. Another customer and a visitor got nothing. Of 12 payments sent at once, one was saved, and a repeated one was saved once. The lists were the same after a kill.
- **Scenes.** Back, Forward, reloads, hidden tabs and late or lost replies on the forms for wording and records; ticks and half-typed payments across alterations and new quotes; a finish during a correction of the room; odd amounts and days; inviting an address that's in use; and an alteration's page on a phone.
- **Not tried.** Data from an earlier release, a real mail relay, and any browser but Chromium.
