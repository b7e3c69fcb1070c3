# Notes

## Rules that always hold
Lines that are indented under a rule give today's details of it.

### People
- A visitor sees nothing until they sign in.
- A customer sees only their own signs, alterations and money. They ask for a change, correct it, approve its quote or cancel it.
- A painter sees every sign, alteration and entry. They record signs, take down requests, quote, paint, cancel, enter money, and invite or disable customers.
- An owner is a painter who also sets the prices, gives out roles and reverses entries.
- An invitation never changes anyone's name or role.
  - If an address is already invited, whatever its capitals, an invitation with another name or role is refused with "That address is already invited, as Yaw Barber." It sends no email, and the first link still works.
  - The same name and role send a new link. Spaces around the name don't count, but its capitals do.
  - An invitation can be withdrawn only if its customer has no sign or alteration. That frees the address.
- A disabled customer is never given a sign, whether it's new or moved, and is sent no email about an alteration.
  - No late email comes when they're enabled again, even one that was waiting to go when they were disabled.
  - Their signs and alterations stay, and a painter can still work on them, which includes taking down a request.
- Wherever a step, its note or an entry is shown with a name, a badge before the name says "Customer" or "For the shop". No choice of name changes or imitates it.
  - It says "Customer" for the alteration's own customer, whatever their role. That includes a painter who prices their own sign or enters its money, which they may do.
  - Names may be shared and changed, and a history shows today's.

### The wording
- No word is patched with a longer one, and doing the work on a quote leaves exactly the approved words, in order.
- Unless the painter chooses to repaint or adjust, a line is quoted at the lowest price that the pairing of words allows. That's never more than pairing them from the left would cost.
- A line that doesn't change is never charged for, and a patch never costs more than repainting its line.
- No line is recorded, asked for or quoted with more characters than it has room for.
- An open alteration always fits the room that's on record today. Correcting only the room never changes an alteration's spelling, price, approval or money, and finishing never undoes such a correction.
  - A room that's too small for an open alteration is refused, and the refusal names the alteration. The painter first quotes it again with shorter wording, or cancels it. If it's being painted, they put it back for that.
  - Any other correction of the room adds no step and sends no email, and can be made during painting. A quote can still be approved from a page that was already open.
  - Open alterations are then drawn, corrected and quoted by the new room. A closed one is drawn with the room that its old and new wording each had when they were saved.

### Forms
- A form never silently puts back wording that someone else has changed. However it's reached, a line that was left alone takes the latest wording, or the press is stopped.
  - In a request, a correction, a quote or "Ask again", each line keeps whichever change it had. If both changed a line, it stays as it was typed, and the form points it out.
  - If the sign has gained or lost a line, a change stays only on a line that still reads as it did, and the form quotes any other.
  - The form for a sign's record takes in the other change, and asks only about a field that both have changed.
- A request is only ever saved for the customer that its form showed.
  - If the sign is moved while a request is being typed, the next press saves nothing, and the form keeps the typing and says whose the sign now is. A second press saves it. If the form was left or reloaded meanwhile, the typing is quoted in a notice, and isn't put back.
  - "Ask again" carries a void or cancelled alteration's changes over to today's wording, and is only offered while the sign belongs to that alteration's customer. Otherwise its link carries nothing over, and a form that it had already filled in keeps just what was typed.

### An alteration
- Only a painter sends a quote. It's sent at the shop's rates, and never comes to less than nothing.
- A quote that has been sent never changes its work or its price, unless it's corrected or quoted again.
- Only the customer approves, and they approve just the spelling and the price that they were shown.
- Work never begins without that approval. A change to the spelling or the price takes the approval away.
- A sign has only one alteration being painted at a time. That work can only be finished or put back, and no other work can be finished.
- Finishing puts exactly the approved wording on the sign.
- An open alteration is voided just when its sign's wording or customer changes, so none is ever based on wording that the sign no longer has.
  - The wording changes when other work is finished, or when a line's text or the number of lines is corrected. Requests and approved quotes are voided too.
  - A correction that would void is refused while the sign is being painted. The form says which corrections void.
  - When a sign is moved, its earlier alterations and their money stay with the customer that they were for.
- Every change to an alteration adds one true step to its history, and no step is ever edited.
- An alteration that's finished, cancelled or void never changes again, and none is ever deleted.
- Without a painter's help, a customer can only save so many alterations and steps.
  - A sign has at most 5 open alterations, and one with 50 steps in its history takes no more corrections.
  - A customer can't ask for a change to a sign once 20 more of their alterations of it have been cancelled than finished. A painter can still take the request down.

### Money
- Money never appears or vanishes. Together, a customer's alterations hold exactly their payments less their refunds, leaving out those reversed. None holds less than nothing.
- Painting never begins until the deposit that the customer approved is held.
  - While approved work holds less, the refusal to begin, the desk's card and the alteration's page say how much is missing. Work that's put back needs its deposit again.
  - Its badge says "Awaiting deposit", on its page and in lists, though the desk's columns and the filter by stage count it as "Ready to paint".
- Only painters make entries, and no entry is ever edited or deleted.
- Entries are numbered from 1 across the shop, without gaps. They're kept beside an alteration, and leave its stage, approval and history alone.

## Other rules

### Signs
- A sign has 1 to 8 lines, each with room for 1 to 60 characters. A line may be blank. An alteration can't add a line or change its room.
- A character is what a reader sees as one, so Ɛ, ₵ and a letter with a tone mark each count once. Capitals and small letters differ.
- Extra spaces and invisible characters, which come with pasted phone numbers, are dropped.
- A sign can only be recorded for a customer. One who later becomes a painter keeps their signs, and still approves those quotes.
- A corrected name, place or colours shows on the sign's open alterations. A closed one shows the sign as it was when the change was asked for.
- A sign can be removed only if it has never had an alteration.

### Patches and prices
- Each new word takes the place of one old word that's at least as long, in the same order. Old words that are left over are painted out, which counts as a patch. If there's no way to do that, the line is repainted.
- Of all the ways, the one whose untouched words have the most letters is taken. In a tie, the first new word goes as early in the line as it can, then the second, and so on.
- There's one rate for each new letter, and one for each old letter that's painted out. A patch counts its whole word, even if one digit differs. Spaces take room, and cost nothing.

### Quotes and steps
- When quoting, a painter may fix the wording, repaint a line that could be patched, and add or take off an amount, for which they give a reason.
- A quote may ask for a deposit, from nothing up to its total, which the customer sees where they approve. A correction takes it away with the rest of the quote.
- The form for quoting again works the words out afresh, and begins with the last quote's amount, reason and deposit. "Repaint instead" is ticked only where the painter chose that last time, and not where the line had to be repainted.
- A quote doesn't expire.
- Either side can cancel until painting begins. A painter who began by mistake can put the job back.
- The customer gets an email when a quote is sent, when the work is finished, when an alteration is voided, and when anyone else cancels it.

### How wording is shown
- The preview, the bill, the drawings and the spelling tiles all show the same work, and mark just the words to be painted or painted out.
- In the preview and on an alteration's page, "After" has an empty, marked space where each dropped word stood, about as wide as that word, and under the line's tiles it says "Leaves a gap in place of AMA, BAR." A repainted line has no gap, and nor has a shorter patch. A gap never turns round a number or Arabic words, so digits on each side of one are drawn as one number.
- The bill says "Patch 20 → 25", or "Paint out HOT" for a word that's dropped. It doesn't split a patch that would fit on one line.
- A line's words and letters run the same way in the tiles as in the drawing, so Arabic runs from right to left. Latin letters always run from left to right.
- Groups of digits, Arabic ones included, with only spaces or hyphens between them are one number, with any + that's directly in front. It reads from left to right, as typed, in every drawing, list and row of tiles, though not in the boxes for typing. A point, comma, colon, slash or + that's directly between two digits doesn't end it, so 2.50 and 9:30 stay whole.

### Entries
- An amount is above zero, in whole pesewas. An alteration *holds* what has come in, less what has gone out.
- A payment or a refund is in cash or mobile money, with an optional reference of up to 40 characters. There, a tone mark that's typed after its letter counts separately.
- A payment is taken on work that's approved, being painted or finished, and can't take it above its total.
- *Spare* money is all that a cancelled or void alteration holds, or what any other holds above its approved total. After a correction or a new quote the money stays, and none is spare until there's an approval.
- Only spare money is refunded or moved. It moves to another alteration of the same customer, which must be able to take a payment of that much.
- An owner can reverse a payment, a refund or a move once, giving a reason, which the customer sees too. That's a new entry, and can't itself be reversed. It's refused if an alteration would hold less than nothing. It may leave one above its total or below its deposit, and painting that has begun carries on. A move can be reversed from the page of either alteration.
- An entry is refused from a page that didn't show the alteration's latest entries and steps. A change to that alteration which arrives while an entry's form is open stops its next press, so that it's read first. A change to a move's destination only stops the move if the form's list hadn't yet shown it, or if the money no longer fits.
- Each payment or refund emails the customer "Alteration N: receipt R", where R is the entry's number. A move or a reversal sends nothing.
- A customer *owes* what's left to pay on their finished work, and the top of that work's page says how much, if anything. The Money page shows painters each customer who owes or has spare money, with both amounts, never netted. The largest debt comes first, and ties go by name, whatever its capitals. A customer sees only their own two amounts and links.
- A day's takings are its payments less its refunds, with cash and mobile money apart, so they can be below zero. Moves, reversals and reversed entries don't count, so a reversal changes the day of the mistake, even once that has been cashed up. The day is Ghana's, though an entry's time is shown by the reader's clock, as a step's is.
- Work that was finished before the app recorded money counts as settled. It owes nothing, and takes no entries.
