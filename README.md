# Just Change the Number

This web app is the alterations desk of a Ghanaian sign shop. A shopkeeper types a new phone number, price or name for their hand-painted sign. The app shows which words can be patched, which lines need repainting, and the price by the letter. The painter adjusts the quote and sends it, and the customer approves the exact spelling before work begins. Finishing the work updates the sign's record, and voids its other quotes. Painters also record deposits, payments and refunds, and can see who owes what. NOTES.md has the rules in full.

## Trying it
You need Stet, and Node 22.15 or later. Start the server from this folder:

    ADMIN_EMAIL=you@example.com ADMIN_PASSWORD=a-long-password stet run

It saves in the folder data/, and prints each email in place of sending it. A new shop charges GH₵ 4.00 to paint a letter and GH₵ 1.00 to paint one out. These steps take one new phone number from request to payment.

1. Open http://127.0.0.1:8080 and sign in with that address and password. You're the owner, who is also a painter.
2. Under People, press "Invite someone", and invite Ama at ama@example.com as a customer.
3. Under Signs, press "Record a sign". Choose Ama as the customer, and name the sign Chop bar. Type `AMA CHOP BAR`, `FUFU GH₵9` and `CALL 024 555 0192` as its three lines, and press "Save the sign".
4. The server has printed Ama's invitation. Open its link in a private window, choose a password, and sign in as ama@example.com.
5. As Ama, open Chop bar and press "Change the wording". Change line 3 to `CALL 024 555 7788`. The estimate is **GH₵ 20.00**, which is for painting out four digits and painting four new ones. Press "Ask for a quote".
6. As the owner, open the request on the Desk. Press "Prepare the quote", and then "Send the quote".
7. As Ama, tick "Line 3 is right", and press "Approve for GH₵ 20.00".
8. As the owner, press "Start painting", "Mark as finished" and "Yes, it's done". The sign now has its new number, and the page says "GH₵ 20.00 is left to pay."
9. Press "Record a payment", type 20, and press "Save the payment". The server prints Ama's receipt, and the Money page shows GH₵ 20.00 in today's takings.

Anyone can also join as a customer by themselves. Owners give out roles under People, and can demote or disable each other.

## Limits
- Every customer needs an email address, since a painter can't approve for them, even at the counter. Painters get no notices by email, so they have to watch the desk. If the mail relay refuses an email, only the server's log says so.
- The gap that a shorter patch or a dropped word leaves isn't remembered, so each word is measured as it reads today. Once FUFU 100 has been patched to FUFU 95, it can't be patched back, and the line is repainted.
- A look-alike letter, such as a Greek Α in place of a Latin A, is charged as a change. A joined emoji is taken apart, and each part takes room and is charged for.
- Brackets end a number, so after an Arabic word (024) 555 7788 is drawn in another order, with (024) on the right.
- Two numbers side by side count as one, so after an Arabic word the first is on the left. To keep them apart, put a word or a slash with spaces between them.
- The app only records money, and never moves any. A debt can't be let off, so it stays on the Money page until it's paid.
- The list of alterations is sent to the browser whole, so that page gets slower as the shop's history grows.
- Alterations are numbered across the whole shop, so a customer can tell how many others there have been.

## What's proved
`stet prove` shows the following for all inputs. The proofs are about the server and the code that it shares with the page, and they trust the library code that stores the rows and says who is calling.

These are proved of every call that saves something, including one that's added later:
- **Roles.** Only a painter records a sign, quotes, paints or enters money. Only an owner sets the prices or reverses an entry. Nobody renames someone else, and a disabled customer isn't given a sign.
- **Approval.** Nothing is painted until its own customer has approved it and its deposit is held. The wording and the quote can't change while that approval stands.
- **Open work.** It's always a change to what its sign says now, and fits the room that it has now. A sign has one alteration being painted at a time. Those are checked for a shop's very first request, and when a new release starts, and proved from then on.
- **Finishing.** It puts the approved wording on the sign. Other work is voided just when the sign's wording or customer changes.
- **The history.** Each change to an alteration adds one true step. No step or entry is ever edited, and a closed alteration never changes.
- **Money.** Together, a customer's alterations hold exactly their payments less their refunds, leaving out those reversed. A payment can't take work above its approved total, and only spare money is refunded or moved. That no alteration holds less than nothing is checked at every entry.

These are proved of the routes that exist today:
- **What's saved.** An approval is of the spelling and the quote that the customer's page was sent. A request is for the customer that its form was sent. Requests, corrections, quotes and entries save the wording and the amounts that were sent, once the wording has been tidied.
- **The price.** A quote charges for exactly the letters to be painted and painted out, at the rates that the painter saw, plus their adjustment. A line's patches leave exactly its new words, none is longer than the word that it covers, and no other pairing of the words is cheaper.
- **Privacy.** The functions by which a route reads a sign, an alteration or its money give it only to its customer or a painter. The five queries for just one of those give a customer the same reply whatever another customer's row holds. None of that hides how many rows there are.

## What's only tested
`stet test` checks the rest by examples, by generated inputs and by simulation.
- Everything that a screen shows is only tested, and so is what a form is filled in with and sends. That includes a half-typed form following someone else's change. The order of words and numbers is measured in Chromium, which those tests need, and in no other browser.
- The proofs would pass a server that refused too much. src/model.tests plays generated days against a plain model of the shop, to test that what's allowed succeeds, that each call takes just the step that it's named for, and that lists leave nothing out.
- Counting characters, splitting words and tidying text are only tested, though the proofs of the price rely on them.
- The sums that are shown are only tested. They are what's owed, spare or missing from a deposit, and a day's takings.
- It's only tested that lists and refusals give away nothing about another customer, and that only painters see email addresses.
- Refusing an out-of-date screen is only tested, apart from the approval and the request above. So are the exact limits on lines, open alterations and corrections, and who may invite people or give out roles.
- Emails, races, lost replies and crashes are only tested. An email that's already being handed to the relay may still go to a customer who has just been disabled.

## Reading the code
The folder share/ pairs words, and compares and prices wording, for both the page and the server. The folder site/src/ has the screens, and src/ has the server.

In src/, state.stet lists the rules that every change has to pass, and access.stet says who may do what. The files requests.stet, quotes.stet and painting.stet take an alteration through its steps, and entries.stet records its money. The files promises.stet, privacy.stet and books.stet are only proofs. AGENTS.md says what to keep in mind when you change any of it.

Three of Stet's page parts might have fitted, and were left. extra/diff_view makes its own comparison, where the marks here have to be the patches that are charged for. extra/sortable isn't needed, since a sign's lines can't move. The forms for money aren't in widgets/dialog, which would cover an entry that another painter has just made.

## Putting it online
A release from before the app recorded money can't start on data that has entries, deposits or newly finished work, so back up before you upgrade from one. One from when correcting the room voided work can't start while an alteration is open whose sign's room has since been corrected.

Stet's pages are experimental, and `stet doc KNOWN.pages` lists their known bugs.

For a hosting service, run `stet release --verify --target x86_64-linux-gnu` and then `stet deploy docker`, which adds a Dockerfile and out/backup. Ship everything in out/, and give it these settings. `stet doc DEPLOY BACKUPS` has the rest.
- HOST=0.0.0.0 serves other machines, and PORT is 8080 by default. HOSTS lists the names that people call it by, separated by commas, such as notes.example.com or a router's nas.lan or nas.fritz.box. The server refuses any other, apart from an address or a local name such as localhost.
- STET_BEHIND_PROXY=https says that a proxy in front of it handles TLS. With no proxy, as on a local network, set it to `none`. Passwords and cookies then travel unencrypted.
- DATA is the folder that it saves in, which has to be on a disk that lasts. After the first start, set DATA_THERE=1, so that it won't start empty if that disk is missing. Back it up with `out/backup --from FOLDER --to NEW_FOLDER`, and never with cp.
- ADMIN_EMAIL and ADMIN_PASSWORD add an owner. Use an address that's yours, since its mail can reset the password. If no owner can sign in, a new address adds another.
- SMTP is the mail relay's HOST:PORT, and SMTP_LOGIN is user:password@HOST if it needs a login. MAIL_FROM is the sender's address, and SITE_URL is where a mail's links lead.
