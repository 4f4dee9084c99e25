# Notes

## Open questions

- **Should unticking also send a mail that was held up until after the tick?** For now it doesn't, since the ticket says that only a move during the tick counts. Say that Gus moves the pickup while the relay is down or Ann's mail is being paced, and then ticks her off by mistake. If that mail's turn comes while she's ticked off, it's dropped, and she isn't told of the move when he unticks her.

## Rules that always hold

Everyone who is signed in can be both a grower and a neighbor.

**Dividing, at closing**
- The shares never add up to more than the pile, and nobody gets more than they asked for.
- Two people who both wanted more differ by at most one piece, and the odd piece goes to whoever asked first.
- No piece is left over while someone still wants one.
- However much the others ask for, I get at least an even split of the pile, rounded down, or all that I asked for if that's less.

**Offers**
- Nobody posts an offer in my name, and nobody else edits mine or changes its address.
- Only the grower can close an offer. Staff can't, and nor can an admin.
- Closing fixes the shares that the grower was looking at, and no others.
- Once an offer is closed, its requests never change, its count at closing and the shares that were dealt from it stay on record, and it's never reopened or deleted.
- Only its grower or staff can withdraw an offer, and only while it's open.
- Disabling or enabling someone never changes a fixed share.

**Requests**
- Only I can make, change or cancel my request, except that disabling my account takes it out of open offers. Staff can change it in no other way.
- I have at most one request for an offer, and none for my own.
- Nobody gets ahead of me in line. A new request goes to the back, and one that's changed keeps its place.

**Pickups**
- Only the grower ticks off a pickup. Only the grower or its owner releases a share.
- A pickup that has been collected can't be released. Once a further pickup follows it, its pieces stay collected for good.
- A tick or a release only counts for the pickup, and the number of pieces, that the screen showed.
- No piece is promised twice: the pieces collected, waiting and offered again never exceed the pile.
- Only the grower offers pieces again. They go into a new offer of theirs, which starts with just that many of the same produce and never has more, and they never come back.

**Passing on**
- Only the grower passes spare pieces on, only on a closed offer, and only with the result that their screen showed.
- It skips anyone who has all that they asked for, whose latest pickup is released, who is disabled, or who has said "No more for me".
- It never gives a piece to someone while another who isn't skipped has fewer, counting those collected. A tie goes to whoever is earlier in line.
- It never takes anyone above their request, takes no piece from anyone, and is never undone.
- It leaves no piece spare while someone who isn't skipped wants one.
- Only I can say "No more for me" or take it back, and that leaves my pieces alone.

**Correcting the count**
- Only the grower corrects a closed offer's count. Staff can't, and nor can an admin.
- The count is the whole pile, including pieces that have gone. The spare pieces go up or down by the difference.
- A correction deals nothing, takes no piece from anyone, and mails nobody.
- It's refused from a screen that still shows an earlier count.

**Mail**
- Once the mail has all gone out, the last that I got about an offer isn't older news than an earlier one.
- No mail has a pickup address.

**Accounts**
- Only an admin chooses whether anyone can join. While it's by invitation, nobody joins by code, even one that was already mailed.
- Nobody joins by code if another account has the same mailbox, even one that's invited or disabled. Staff may still invite such an address.
- Nobody is given a name that another account has, even one that's invited or disabled. Case and spaces at the ends are ignored, and a run of spaces counts as one.

**Who sees what**
- A visitor sees no offers and no members.
- A visitor can't find out whether a name or a mailbox is taken without first giving the right code from their own mail.
- Everyone who is signed in sees each offer, who asked for how many, their shares, what was passed on to them, what they've collected, and who wants no more.
- The pickup address is seen only by the grower and by neighbors who have at least one piece of a closed offer, waiting or collected. Staff don't see it.
- Only staff see email addresses.

## Other rules

- While joining is by invitation, no code to join is mailed, even one that was held up. The visitor's screens say so.
- Someone whose name is taken can choose another and finish joining with the same code. An invitation can be sent again under its own name, and deleting it frees the name.
- An admin who is added by the settings is called "Admin", or if that's taken, "Admin 2" and so on.
- Accounts from an older release that share a name or a mailbox stay as they are.
- A pile or a request is 1 to 999 pieces. Small things are counted by the bag or the bunch.
- A pickup day is from today to 90 days ahead, by the server's time zone.
- A grower can have up to 100 offers whose pickup day hasn't passed, counting closed and withdrawn ones. At that limit they can't post, offer leftovers or give a new day to an offer whose day has passed.
- An open offer leaves the board and stops taking requests when its pickup day ends.
- A request may be larger than the pile. Canceling it gives up its place in line. A grower can't turn one down.
- A closed offer refuses requests. A latecomer asks for its leftovers, which have a deal of their own.
- Disabling a member withdraws their open offers, with the usual mail, and takes their requests out of all other open offers, even those whose day has passed. Enabling them brings nothing back.
- While a grower is disabled, their waiting pickups are on hold, even past the pickup day, and even if an older release disabled them. Those neighbors' screens say so and don't tell them to come, and the basket lists them apart and doesn't count them as ready. They still see the address, and can give their share back.
- An offer can't be closed with no requests, or once its pickup day has passed. The grower can choose a new day first.
- A share is kept past its pickup day until it's released. The grower may release one early, after a warning, and may undo a tick or a release.
- A released pickup's pieces become spare, and stay so until the grower passes them on, offers them again or lowers the count.
- Passing on is refused if nobody would get a piece, or once the pickup day has passed. The grower can choose a new day first.
- Pieces that are passed on join a pickup that's waiting. Someone who has collected gets a further pickup of just the new ones.
- Unticking, giving back and restoring are refused from a screen that shows another pickup or another number of pieces, as a tick is.
- "No more for me" is for anyone in a closed offer's line who has fewer than they asked for, and released pieces don't count as theirs. It can always be taken back.
- A row's total leaves out a further pickup that was released. If all of someone's pieces were released, it shows them struck out.
- "Watch the deal" plays the deal as it was closed, from the count at closing, and then goes back to the shares as they are now.
- The produce's name can't be edited while anyone is asking for it. The count can until the offer is closed, and the pickup's day, hours and place can even after that.
- A closed offer's count is corrected from the top of its screen, and not on the form for editing. That can be done any number of times, even after the pickup day, and doesn't change any offer of its leftovers.
- A count can't be corrected to below the pieces that are collected, waiting or offered again, or for leftovers, to above the pieces that they were given.
- If the count was corrected and then put back, a screen from before that shows the right count, so it isn't refused.
- Leftovers that the first release posted have no record of how many they were given. Their count can be edited or corrected like any other offer's.
- The offer's screen and the garden show the corrected count. While that differs from the count at closing, the offer's screen gives both.
- Offering the leftovers takes all the spare pieces for good, even if that offer is later withdrawn. A released pickup can be restored only while enough pieces are spare.
- If an offer has leftovers, its form has a box, ticked at first: "Change the leftovers' address too". A new address then also goes to each offer of its leftovers, and of theirs, that had exactly the old one and isn't withdrawn. That's a move of their pickups, and changes nothing else about them. Editing leftovers never changes an earlier offer.
- An offer's screen leads to each offer of its leftovers, oldest first. Of those from an older release, it has only the latest, and a new address reaches only that one.
- A basket lists every request that's still live, and the 20 newest of the rest.
- A neighbor is emailed when an offer that they asked for is closed or withdrawn, when the grower releases or restores their share or passes pieces on to them, and when a pickup that they may yet make is moved.
- If a pickup moved while it was ticked off, unticking it sends the mail about a move, even if it was moved back. Any other unticking mails nobody. Moves that an older release saved don't count.
- Someone who gets none at closing is told that pieces may yet be passed on to them.
- A mail that there's "nothing to collect from this offer" adds "Your other share from Gus is still waiting." if the reader has a pickup waiting in any other offer of that grower's, even past its day, and it isn't on hold.
- The subject of every mail about leftovers begins with "Leftovers: ", unless the first release posted them.
- Disabling a grower mails the hold to each neighbor with a pickup waiting, and enabling them mails those still waiting their share and its day. Neither is sent once the pickup day has passed, or if the account was already that way.
- No mail that's worded during a hold tells anyone to come. One that was held up gives the hold instead of the share and the day.
- A grower is emailed when a neighbor gives pieces back, with how many are spare as the mail is sent, even if that's none.
- If an offer with requests is still open, its grower is emailed at 8 am on the day before the pickup, and on the day.
- For one offer, a neighbor gets up to five mails at once about their share, five about the pickup and five about a hold, and the grower five about pieces given back. After that they get one of each an hour, with the latest news. A restart resets those counts.
- One person's mails about an offer are worded and handed to the relay one at a time, whatever each is about. A slow one doesn't hold up other people's.
- A reminder, a change of pickup or news of a hold that was held up isn't sent if it no longer applies.
