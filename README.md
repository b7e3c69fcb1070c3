# Just Change the Number

The alterations desk of a Ghanaian sign shop. A shopkeeper types their new number, price or name, and sees which words can be patched, which lines need repainting, and the price by the letter. The painter adjusts the quote and sends it, and the customer approves the exact spelling. Finishing the work updates the sign, and voids its other quotes. NOTES.md has the rules.

    ADMIN_EMAIL=you@example.com ADMIN_PASSWORD=a-long-password stet run --watch

Open http://127.0.0.1:8081 and sign in as that owner. Invite a customer under People, and record their sign. `stet run` prints the mail that it would send, and needs Node 22.15 or later. Anyone can also join as a customer. Owners give out roles, and can demote or disable each other.

## What's proved
`stet prove` shows these for every mutation. The server also checks them at each change.
- Only a painter records a sign, quotes or paints, and only an owner sets the prices.
- Nothing is painted until its own customer has approved it, and the wording and the quote can't change while that approval stands.
- A quote isn't below zero, and has work for just the lines that change. That it repaints a patchable line only when the painter asks is only tested.
- An alteration starts from what its sign says, and a sign has only one being painted at a time.
- Finishing puts the approved wording on the sign.
- A closed alteration never changes, and none is deleted.

That a change of wording leaves no alteration open is checked on every call, by counting them after they're voided.

`stet prove` also shows that a line can be patched just when no new word is longer than the one that it covers, that the patches are for just the words that differ, that a patch never costs more than a repaint, and that an unchanged line costs nothing. The one function by which a query can read an alteration opens it only for its customer or a painter.

## What's only tested
- Counting characters, splitting words and tidying text, which those proofs rely on, and the exact prices.
- That text which doesn't fit is refused. A line's type also checks that it fits, whenever one is made.
- That what should be allowed is allowed, and that a decision from an out-of-date screen is refused.
- That a half-typed form follows a change to the wording. All that's proved is that the function which merges them takes each line whole, from one or the other.
- That no route shows or changes another customer's data.
- Races, lost replies, crashes, the emails, and what the screens show.

## Reading the code
share/ compares and prices wording, for both the page and the server. In src/, state.stet and alteration_rules.stet have the rules, access.stet says who may do what, and requests, quotes and painting.stet take an alteration through its steps. site/src/ has the screens.

Two of Stet's page parts might have fitted, and were left. extra/diff_view makes its own comparison, where the marks here have to be the patches that are charged for. extra/sortable isn't needed, since a sign's lines can't move.

## Putting it online
Stet's pages are experimental, and `stet doc KNOWN.pages` lists their known bugs.

For a hosting service, run `stet release --verify --target x86_64-linux-gnu` and then `stet deploy docker`, which adds a Dockerfile and out/backup. Ship everything in out/, and give it these settings. `stet doc DEPLOY BACKUPS` has the rest.
- HOST=0.0.0.0 serves other machines, and PORT is 8080 by default. HOSTS lists the names that people call it by, separated by commas, such as notes.example.com or a router's nas.lan or nas.fritz.box. The server refuses any other, apart from an address or a local name such as localhost.
- STET_BEHIND_PROXY=https says that a proxy in front of it handles TLS. With no proxy, as on a local network, set it to `none`. Passwords and cookies then travel unencrypted.
- DATA is the folder that it saves in, which has to be on a disk that lasts. After the first start, set DATA_THERE=1, so that it won't start empty if that disk is missing. Back it up with `out/backup --from FOLDER --to NEW_FOLDER`, and never with cp.
- ADMIN_EMAIL and ADMIN_PASSWORD add an owner. Use an address that's yours, since its mail can reset the password. If no owner can sign in, a new address adds another.
- SMTP is the mail relay's HOST:PORT, and SMTP_LOGIN is user:password@HOST if it needs a login. MAIL_FROM is the sender's address, and SITE_URL is where a mail's links lead.
