# Just Change the Number

The alterations desk of a Ghanaian sign shop. A shopkeeper types their new number, price or name, and sees which words can be patched, which lines need repainting, and the price by the letter. The painter adjusts the quote and sends it, and the customer approves the exact spelling. Finishing the work updates the sign, and voids its other quotes. Painters record deposits, payments and refunds, and the Money page shows who owes what. NOTES.md has the rules.

    ADMIN_EMAIL=you@example.com ADMIN_PASSWORD=a-long-password stet run --watch

Open http://127.0.0.1:8081 and sign in as that owner. Invite a customer under People, and record their sign. `stet run` prints the mail that it would send, and needs Node 22.15 or later. Anyone can also join as a customer. Owners give out roles, and can demote or disable each other.

A new shop charges GH₵ 4.00 to paint a letter and GH₵ 1.00 to paint one out.

## Limits
- Every customer needs an email address, since a painter can't approve for them, even at the counter. Painters get no notices by email, so they have to watch the desk. If the mail relay refuses an email, only the server's log says so.
- The gap that a shorter patch or a dropped word leaves isn't remembered, so each word is measured as it reads today. Once FUFU 100 has been patched to FUFU 95, it can't be patched back, and the line is repainted.
- A look-alike letter, such as a Greek Α in place of a Latin A, is charged as a change. A joined emoji is taken apart, and each part takes room and is charged for.
- Brackets end a number, so after an Arabic word (024) 555 7788 is drawn in another order, with (024) on the right.
- Two numbers side by side count as one, so after an Arabic word the first is on the left. To keep them apart, put a word or a slash with spaces between them.
- The app only records money, and never moves any. A debt can't be let off, so it stays on the Money page until it's paid.
- The list of alterations is sent to the browser whole, so that page gets slower as the shop's history grows.
- Alterations are numbered across the whole shop, so a customer can tell how many others there have been.

## What's proved
The proofs are about the server, and the code that it shares with the page. What a screen shows, and what a form is filled in with and sends, are only tested.

### Of every change
`stet prove` shows these for every mutation, which is any call that saves something, including one that's added later. The server also checks them at each change.

People, signs and alterations:
- Nobody changes someone else's name.
- Only a painter records a sign, quotes or paints, and only an owner sets the prices.
- A sign is never recorded for a disabled customer, or moved to one.
- Only its customer or a painter changes an alteration, and only the customer corrects it.
- Nothing is painted until its own customer has approved it, and the wording and the quote can't change while that approval stands. Only a correction or a new quote ever changes them.
- Each change to an alteration adds one step to its history, with the true stage, person, time and total. Earlier steps never change.
- An alteration starts from what its sign says, and can't add a line or give one more room. Its wording fits the room that's on record when it's saved.
- A quote is sent at the shop's rates, has work for just the lines that change, gives a reason for any other amount, and isn't below zero. Its deposit is no more than its total.
- A sign has only one alteration being painted at a time. That work can only be finished or put back, and no other work can be finished.
- Finishing puts the approved wording on the sign, and leaves the sign's room as it is.
- When a sign's text, its number of lines or its customer changes, its other open alterations are voided. Nothing is voided otherwise.
- Correcting only the room changes no saved alteration, and nothing that one holds.
- A closed alteration never changes. No alteration is deleted, and nor is a sign that has had one.
- A customer can't add an alteration to a sign that's at its limit of open or cancelled ones. Once a history is at its limit of steps, they can only approve a quote or cancel. That the limits are NOTES.md's, and that the right rows are counted, is only tested.

Money, where an *entry* is a payment, a refund, a move or a reversal:
- Painting never begins until the deposit that the customer approved is held.
- No entry is edited or deleted. Each has the next number, and its true person and time, and changes no alteration. Only a painter makes one, and only an owner a reversal.
- Only an entry changes what an alteration holds, by exactly its amount, and only on its own customer's alterations. That none holds less than nothing is checked at every entry.
- A payment or a move goes only to work that has been approved, up to its total, and never to work that was finished before the app recorded money. A refund or a move takes only spare money.
- Finishing marks the work as having to be paid for. That it then shows as owed is only tested.
- A reversal is the exact opposite of one payment, refund or move that hadn't been reversed, and has a reason.

It's also proved that a customer's alterations together hold exactly their payments less their refunds, leaving out those reversed, and that entries' numbers have no gaps. That's true before the first entry, and every mutation keeps it so. The server doesn't add the rows up again, at a change or at a start.

Two more things are proved to stay true, and some of the proofs above rest on them:
- Each open alteration is a change to what its customer's sign says now, and fits the room that the sign has now.
- No sign has two alterations being painted.

For a shop's very first request, those two are checked as it's saved. A new release checks them on the rows that it starts with, and doesn't start if they're false.

### Of today's routes
These are proved of the routes that exist, so a new route would need proofs of its own.
- An approval is of the spelling and the quote, with its deposit, that the customer's page was sent, however old that page is. The proof takes it that an alteration which has changed since then has more steps, which follows from the rule about the history.
- A request is saved for the customer whose sign it was when the form was last drawn, or else it's refused.
- A request, a correction and a quote each save the lines that the form sent, once they've been tidied of extra spaces and invisible characters. A quote saves the deposit that was sent.
- A payment, a refund or a move saves the amount and the details that were sent, on the alterations that were named. A reversal saves the entry that was named, and the reason.
- A quote charges for exactly the letters to be painted and painted out, at the rates that the painter saw, plus their adjustment. share/price_rule.stet has that rule.
- An invitation gives no role to anyone who already has a name on record. That every account has one is only tested.
- The check that each step of an alteration begins with lets through just the people and the stages that NOTES.md gives.

### Of who sees what
- A route can only read a sign, an alteration, an entry or what's held through a function in src/access.stet, and those give one only to its customer or a painter. That covers any route that's added later, but not new code in src/state.stet, what src/alteration.stet or src/entry.stet puts in an index, or a copy that a route has saved elsewhere.
- The five queries for one sign, one alteration or its money give a customer the same reply, or the same refusal, whether or not another customer's row exists, and whatever it holds.

This doesn't hide everything. Any route could count the rows by their customer, sign, stage, alteration or day, and the number of an alteration or an entry shows how many the shop has had.

### Of the wording
- A line can be patched just when each new word can take the place of an old one that's at least as long, in order. A line that could be patched is repainted just when the painter asks.
- A line's patches leave exactly its new words, in order. None is longer than the word that it covers, or the same as it.
- No other way of pairing the words is cheaper, and that includes pairing them from the left. In a tie, each new word takes the earliest place that loses nothing.
- A patch never costs more than a repaint, and an unchanged line costs nothing.
- A line is found too long just when its tidied text has more characters than its room, or over 600 bytes.

The proofs take on trust the library code that stores the rows and says who is calling.

## What's only tested
- Counting characters, splitting words and tidying text, which the proofs rely on, and writing out an amount.
- That what should be allowed succeeds, and that lists leave nothing out. src/model.tests compares the server with a plain model of the shop, on generated days.
- That lists, and mutations' refusals, give away nothing about another customer, and that only painters see email addresses.
- That an out-of-date screen is refused, for any entry, and any step but an approval.
- The sums that are shown: what's left to pay, spare or missing from a deposit, who owes what and in which order, and a day's takings, which only painters get.
- That work which was finished before the app recorded money owes nothing.
- That each mutation takes the step that it's named for, and changes nothing else. The rules would count any of the customer's own calls as their approval, and would let finishing change a sign's place too.
- That no two alterations have the same number, and that open work shows its sign's name, place, colours and room as they're recorded today.
- That a correction of the room saves what was typed, and is allowed whenever the sign and its open work fit.
- Who may invite people or give out roles, which repeated invitations are refused, that a sign is recorded only for a customer, the limit on lines, and the limits on open alterations and corrections for a painter.
- That a half-typed form follows a change to the wording, whether it was open, loading or reached by Back. All that's proved is of the functions which merge them: each line is taken whole, one that the person left alone gets the new wording, and each change is either kept or listed as left over.
- That a form which has followed a sign to another customer stops its first press, and that "Ask again" carries nothing over to them.
- That quoting again ticks "Repaint instead" only where the painter chose it, and that a quote from when words were paired from the left can still be finished.
- Which emails are sent, and that a disabled customer gets none. One that's already being handed to the relay when they're disabled may still go.
- What the screens show, including the words that are marked, the gaps that dropped words leave, and whether a step was the customer's or the shop's. The order of the words and numbers in the drawings and the tiles, where each gap stands, the bill's line breaks and the header's width are measured in Chromium, which those tests need, and in no other browser. For a number in a list, it's only tested that the page sets its direction.
- Races, lost replies and crashes.

## Reading the code
share/ pairs words, and compares and prices wording, for both the page and the server. In src/, state.stet, alteration_rules.stet, entry_rules.stet and invariants.stet have the rules, access.stet says who may do what, and requests, quotes and painting.stet take an alteration through its steps. entries.stet records its money, and money.stet and balances.stet show that. promises.stet, privacy.stet and books.stet are only proofs. site/src/ has the screens, and its reading_order.stet works out which way numbers and gaps run.

Three of Stet's page parts might have fitted, and were left. extra/diff_view makes its own comparison, where the marks here have to be the patches that are charged for. extra/sortable isn't needed, since a sign's lines can't move. The forms for money aren't in widgets/dialog, which would cover an entry that another painter has just made.

## Putting it online
A release from before the app recorded money can't start on data that has entries, deposits or newly finished work, so back up before you upgrade from one. One from when correcting the room voided work can't start while an alteration is open whose sign's room has since been corrected.

Stet's pages are experimental, and `stet doc KNOWN.pages` lists their known bugs.

For a hosting service, run `stet release --verify --target x86_64-linux-gnu` and then `stet deploy docker`, which adds a Dockerfile and out/backup. Ship everything in out/, and give it these settings. `stet doc DEPLOY BACKUPS` has the rest.
- HOST=0.0.0.0 serves other machines, and PORT is 8080 by default. HOSTS lists the names that people call it by, separated by commas, such as notes.example.com or a router's nas.lan or nas.fritz.box. The server refuses any other, apart from an address or a local name such as localhost.
- STET_BEHIND_PROXY=https says that a proxy in front of it handles TLS. With no proxy, as on a local network, set it to `none`. Passwords and cookies then travel unencrypted.
- DATA is the folder that it saves in, which has to be on a disk that lasts. After the first start, set DATA_THERE=1, so that it won't start empty if that disk is missing. Back it up with `out/backup --from FOLDER --to NEW_FOLDER`, and never with cp.
- ADMIN_EMAIL and ADMIN_PASSWORD add an owner. Use an address that's yours, since its mail can reset the password. If no owner can sign in, a new address adds another.
- SMTP is the mail relay's HOST:PORT, and SMTP_LOGIN is user:password@HOST if it needs a login. MAIL_FROM is the sender's address, and SITE_URL is where a mail's links lead.
