# Notes

## Open questions
- **How is a painter marked when they work on their own sign?** They're its customer and act for the shop too. Today each of their steps is marked "Customer", so that the history shows that they priced it themselves.

## Rules that always hold
Who may see and do what:
- A customer sees only their own signs and alterations. They ask for a change, correct it, approve its quote or cancel it.
- A painter sees every sign and alteration. They record signs, take down requests, quote, paint, cancel, and invite or disable customers.
- An owner is a painter who also sets the prices and gives out roles.
- A disabled customer is never given a sign, whether it's new or moved, and is sent no email about an alteration.
- A visitor sees nothing until they sign in.

The wording:
- No word is patched with a longer one, and doing the work on a quote leaves exactly the approved words, in order.
- Unless the painter chooses to repaint or adjust, a line is quoted at the lowest price that the pairing of words allows. That's never more than pairing them from the left would cost.
- No line is recorded, asked for or quoted with more characters than it has room for.
- A line that doesn't change is never charged for, and a patch never costs more than repainting its line.

An alteration:
- Only a painter sends a quote. It's sent at the shop's rates, and never comes to less than nothing.
- A quote that has been sent never changes its work or its price, unless it's corrected or quoted again.
- Only the customer approves, and they approve just the spelling and the price that they were shown.
- Work never begins without that approval. A change to the spelling or the price takes the approval away.
- A sign has only one alteration being painted at a time. That work can only be finished or put back, and no other work can be finished.
- Finishing puts exactly the approved wording on the sign, and voids the sign's other open alterations.
- No open alteration is based on wording that the sign no longer has, and none is voided unless its sign changes.
- Every change to an alteration adds one true step to its history, and no step is ever edited.
- Wherever a step or its note is shown with a name, a badge before the name says "Customer" or "For the shop". No choice of name changes or imitates it.
- Without a painter's help, a customer can only save so many alterations and steps.
- An alteration that's finished, cancelled or void never changes again, and none is ever deleted.

## Other rules
- A character is what a reader sees as one, so Ɛ, ₵ and a letter with a tone mark each count once. Capitals and small letters differ.
- Extra spaces and invisible characters, which come with pasted phone numbers, are dropped.
- A sign has 1 to 8 lines, each with room for 1 to 60 characters. A line may be blank. An alteration can't add a line or change its room.
- Each new word takes the place of one old word that's at least as long, in the same order. Old words that are left over are painted out, which counts as a patch. If there's no way to do that, the line is repainted.
- Of all the ways, the one whose untouched words have the most letters is taken. In a tie, the first new word goes as early in the line as it can, then the second, and so on.
- A word is measured as it reads today. The gap that a shorter patch or a dropped word left isn't remembered.
- There's one rate for each new letter, and one for each old letter that's painted out. A patch counts its whole word, even if one digit differs. Spaces take room, and cost nothing.
- The preview, the bill, the drawings and the spelling tiles all show the same work, and mark just the words to be painted or painted out.
- A line's words and letters run the same way in the tiles as in the drawing, so Arabic runs from right to left. Digits and Latin letters always run from left to right.
- When quoting, a painter may fix the wording, repaint a line that could be patched, and add or take off an amount, for which they give a reason.
- The form for quoting again works the words out afresh. It begins with "Repaint instead" ticked only where the painter chose that last time, and not where the line had to be repainted.
- Names may be shared and changed, and a history shows today's. A step is marked as the customer's if the alteration's own customer took it, whatever their role, and otherwise as the shop's.
- A painter may price their own sign, since the history shows it.
- A painter can't approve for a customer, even one who is at the counter. So each customer needs an email address.
- Alterations are numbered across the whole shop, so a customer can tell how many others there have been.
- Requests and approved quotes are voided along with other quotes. "Ask again" carries their changes over to the new wording.
- A quote keeps the prices that it was sent with, and doesn't expire. A new shop charges GH₵ 4.00 to paint a letter and GH₵ 1.00 to paint one out.
- If the wording changes under a request, a correction or a quote that's being typed, or before "Ask again", each line keeps whichever change it had. If both changed a line, it stays as it was typed, and the form points it out. If the sign has gained or lost a line, a change stays only on a line that still reads as it did, and the form quotes any other.
- Either side can cancel until painting begins. A painter who began by mistake can put the job back.
- Correcting a sign's recorded lines, or moving it to another customer, voids its open alterations, and is refused while it's being painted. Earlier alterations stay with the customer that they were for.
- If a sign changes while its record is being corrected, the form takes in that change, and asks only about a field that both have changed.
- Correcting a sign's name, place or colours voids nothing, and shows on its open alterations. A closed one shows the sign as it was when the change was asked for.
- A sign can only be recorded for a customer. One who later becomes a painter keeps their signs, and still approves those quotes.
- A disabled customer's signs and alterations stay, and a painter can still work on them, which includes taking down a request. No late email comes when they're enabled again, even one that was waiting to go when they were disabled.
- A sign can be removed only if it has never had an alteration, and an invitation only if its customer has no sign or alteration.
- A customer can't ask for a change to a sign once 20 more of their alterations of it have been cancelled than finished. A painter can still take the request down.
- A sign has at most 5 open alterations, and one with 50 steps in its history takes no more corrections.
- The customer gets an email when a quote is sent, when the work is finished, when an alteration is voided, and when anyone else cancels it.
