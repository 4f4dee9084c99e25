# Notes

There are no open questions about the spec.

## Rules that always hold

Everyone who is signed in can be both a grower and a neighbor.

**Dividing, at closing**
- The shares never add up to more than the pile, nobody gets more than they asked for, and no piece is left over while someone still wants one.
- Two people who both wanted more differ by at most one piece, and the odd piece goes to whoever asked first.
- However much the others ask for, I get at least an even split of the pile, rounded down, or all that I asked for if that's less.

**Offers**
- Nobody posts an offer in my name, and nobody else edits mine or changes its address.
- Only the grower closes an offer, corrects its count, passes its pieces on or offers them again. Staff can't, and nor can an admin.
- Only its grower or staff can withdraw an offer, and only while it's open.
- Closing and passing on have just the result that the grower's screen showed. A correction is refused from a screen that shows another count. So is any marking of a pickup, from one that shows another pickup or another number of pieces.
- Once an offer is closed, its requests never change, and it's never reopened or deleted. Its count at closing and the shares that were dealt stay on record, whoever is disabled or enabled later.

**Requests**
- Only I can make, change or cancel my request, except that disabling my account takes it out of open offers.
- I have at most one request for an offer, and none for my own.
- Nobody gets ahead of me in line. A new request goes to the back, and one that's changed keeps its place.

**Pickups**
- Only the grower ticks off a pickup, unticks it or restores it. Only the grower or its owner releases it.
- A pickup that has been collected can't be released. Once a further pickup follows it, its pieces stay collected for good.

**Counts and leftovers**
- No piece is promised twice. The count is the whole pile, including pieces that have gone, and the pieces collected, waiting and offered again never exceed it.
- A correction moves the spare pieces by the difference. It deals nothing, takes no piece from anyone, changes no other offer and mails nobody.
- Offering the leftovers puts all the spare pieces in a new offer of the same produce, by the same grower. They never come back, and that offer never has more than it was given, unless the app's first release posted it.

**Passing on**
- Spare pieces are only passed on once the offer is closed.
- It skips anyone who has all that they asked for, whose latest pickup is released, who is disabled, or who has said "No more for me".
- It never gives a piece to someone while another who isn't skipped has fewer, counting those collected. A tie goes to whoever is earlier in line.
- It leaves no piece spare while someone who isn't skipped wants one. It never takes anyone above their request, takes no piece from anyone, and is never undone.
- Only I can say "No more for me" or take it back, and that leaves my pieces alone.

**Mail**
- Once the mail has all gone out, the last that I got about an offer isn't older news than an earlier one.
- No mail has a pickup address.

**Accounts**
- Only an admin chooses whether anyone can join. While it's by invitation, nobody joins by code, even one that was already mailed.
- Nobody joins by code if another account has the same mailbox, even one that's invited or disabled. Staff may still invite such an address.
- Nobody is given a name that another account has, even one that's invited or disabled. Case and spaces at the ends are ignored, and a run of spaces counts as one.

**Who sees what**
- A visitor sees no offers and no members, and can't find out whether a name or a mailbox is taken without first giving the right code from their own mail.
- Everyone who is signed in sees each offer, who asked for how many, their shares, what was passed on to them, what they've collected, and who wants no more.
- The pickup address is seen only by the grower and by neighbors who have at least one piece of a closed offer, waiting or collected. Staff don't see it.
- Only staff see email addresses.

## Other rules

**Accounts**
- While joining is by invitation, no code to join is mailed, even one that was held up. The visitor's screens say so.
- Someone whose name is taken can choose another and finish joining with the same code. An invitation can be sent again under its own name, and deleting it frees the name.
- An admin who is added by the settings is called "Admin", or if that's taken, "Admin 2" and so on.
- Disabling a member reaches even the open offers whose day has passed, and enabling them brings back no offer or request.

**Offers and requests**
- A pile or a request is 1 to 999 pieces, and small things are counted by the bag or the bunch. A request may be larger than the pile.
- A pickup day is from today to 90 days ahead.
- A grower can have up to 100 offers whose pickup day hasn't passed, counting closed and withdrawn ones. At that limit they can't post, offer leftovers or give a new day to an offer whose day has passed.
- When its pickup day ends, an open offer leaves the board. Asking, closing and passing on are then refused until the grower chooses a new day.
- An offer can't be closed with no requests, and pieces can't be passed on if nobody would get one.
- The produce's name can't be edited while anyone is asking for it. The pickup's day, hours and place can be, even after the closing.
- A basket lists every request that's still live, and the 20 newest of the rest.

**Shares and pickups**
- A share is kept past its pickup day until it's released. The grower may release one early, after a warning, and may undo a tick.
- A released pickup's pieces stay spare until the grower passes them on, offers them again or lowers the count. It can be restored only while enough are spare.
- Pieces that are passed on join a pickup that's waiting. Someone who has collected gets a further pickup of just the new ones.
- "No more for me" is for anyone in a closed offer's line who has fewer than they asked for, and released pieces don't count as theirs. It can always be taken back.
- A row's total leaves out a further pickup that was released. If all of someone's pieces were released, it shows them struck out.
- While a grower is disabled, their waiting pickups are on hold, even past the pickup day. No screen tells those neighbors to come, and nor does any mail that's worded meanwhile, which gives the hold in place of the share and the day. The basket lists such pickups apart, and doesn't count them as ready. Their owners still see the address, and can give them back.

**Counts and leftovers**
- An open offer's count is edited on its form. A closed offer's is corrected from the top of its screen, any number of times, even after the pickup day.
- The offer's screen and the garden show the corrected count. While that differs from the count at closing, the offer's screen gives both. "Watch the deal" plays the deal from the count at closing, and then goes back to the shares as they are now.
- A latecomer asks for a closed offer's leftovers, which have a deal of their own. Its screen leads to each offer of them, oldest first, or to just the latest of those that an older release posted.
- The form of an offer that has leftovers has a box, ticked at first: "Change the leftovers' address too". A new address then also goes to each offer that it leads to, and that those lead to, which had exactly the old address and isn't withdrawn. That's a move of their pickups, and changes nothing else about them.

**Mail**
- A neighbor is mailed when an offer that they asked for is closed or withdrawn, and when the grower releases or restores their share or passes pieces on to them. Someone who gets none at closing is told that pieces may yet be passed on.
- A neighbor is mailed when a pickup that they may yet make is moved. If it moved while it was ticked off, even there and back, unticking sends that mail. Any other unticking mails nobody.
- Disabling a grower mails the hold to each neighbor with a pickup waiting, and enabling them mails those still waiting their share and its day. Neither is sent once the pickup day has passed, or if the account was already that way.
- A grower is mailed when a neighbor gives pieces back, with how many are spare, even if that's none. If an offer with requests is still open, they're reminded at 8 am on the day before the pickup, and on the day.
- Each mail is worded as it's sent. A reminder, a move or news of a hold that was held up isn't sent if it no longer applies.
- The subject of a mail about leftovers begins with "Leftovers: ", unless the first release posted them. A mail that there's "nothing to collect from this offer" adds "Your other share from Gus is still waiting." if the reader has a pickup waiting in another of that grower's offers, even past its day, and it isn't on hold.
- For one offer, a neighbor gets up to five mails at once about their share, five about the pickup and five about a hold, and the grower five about pieces given back. After that they get one of each an hour, with the latest news. A restart resets those counts.
- One person's mails about an offer go to the relay one at a time, and a slow one doesn't hold up other people's.
