# Reviews

## 2027-01-08, of commit 8c034f7

**No bug found.**

What I tried:
- **The built server, with a mail relay of my own.** A visitor, an admin and neighbors with no share looking for an address. Invisible, control and very long text in names, produce and hours, and aliases of a mailbox. Both ends of the pickup days, and a far time zone. Inviting, re-inviting and deleting across ranks. Full and refused mailboxes among good ones.
- **Many callers, and restarts.** 3,000 random corrections, passings on, ticks, releases, restorings and offers of leftovers on one offer, eight at a time. None got a 500, and the offer was the same after `kill -9`. Data and an unsent mail from the first release (9b5267c) survived an upgrade.
- **The page, in scenes.** Changes that arrive while "Fix the shares", "Yes, pass on", the count's dialog or the edit form is open. Late, lost and repeated ticks. A tab left open past the pickup day, half-typed forms after signing out, and a reminder that fell due while the server was down. The forecast and the replay against the server's deal, searching, sorting the garden, and the longest texts on a 360 px phone.

### For the owner to decide

I saw each of these. They follow the rules as written, but could hurt someone. The worst is first.

1. **When promised pieces go soft, one person bears the whole loss.** Ann, Bo and Cy each ask for 9 of 12, and get 4. Two go soft, and a count of 10 is refused. Gus releases Cy and corrects it to 10, and now can't restore her. Passing on gives 5, 5 and 0, where a fresh deal would give 4, 3 and 3. This is the first open question in NOTES.md.
2. **Passing on makes a mistaken tick permanent.** Ann has 2 waiting, and Gus ticks her off by mistake. He then passes 1 on to her. The tick can't be undone, and she's mailed that she has 1 waiting, when she's owed 3. The confirmation doesn't mention ticks.
3. **A disabled grower's closed offer still sends people to their door.** After Gus is disabled, Ann gets no mail, and her screen still says "Collect it on Saturday, Mar 6, from:" with his address. Staff can't withdraw a closed offer, or release its shares.
4. **An invisible character gets round "That name is taken".** With a second mailbox, "Ann" followed by a zero-width space (U+200B) joins beside Ann, and gets a share of its own. "Ann" with a soft hyphen in it can join too. The grower can't tell their rows apart.
5. **A move of the pickup can go untold.** Gus ticks Ann off by mistake, moves the pickup from March 6 to March 3, and unticks her. She's mailed nothing.
6. **Mail can name a day that has passed.** On March 6, Gus restores Bo's share of a March 3 pickup. Bo is mailed "Pickup is on Wednesday, Mar 3." Passing on would have asked for a new day first.
7. **Withdrawing leftovers strands their pieces.** Gus releases Cy's 3 of 9, offers them again, and withdraws that offer before anyone asks. He can't restore Cy's share, and can't correct the count to 6.
8. **Someone who has collected is sent every later address.** Ann collects her share, and Gus then edits that offer's address for those still to come. Ann is sent the new one too.
9. **Leftovers that the first release posted can promise a piece twice.** Of 10, Ann and Bo hold 5, and Cy gets the other 5 as leftovers. After the upgrade, Gus corrects the leftovers' count to 10 and passes on. Now 15 are waiting.

### What's called proved

I planted these slips in a copy, all at once, and `stet prove` still passed. README.md now names each gap.
- Passing on never finds anyone who would gain, so it's always refused.
- A tick lands on the first person in line, whoever it names.
- Every share, and every gain in the preview of passing on, has the grower's name beside it.
- The offer's screen is sent terms with which no request is accepted.
- A new export takes the address from a neighbor's own view of an offer, and saves it as their name, which everyone sees.
