# Reviews

## 2027-01-08, of commit 8c034f7

**No bug found.**

What I tried:
- **The built server, with a mail relay of my own.** A visitor, an admin and neighbors with no share looking for an address. Invisible, control and very long text in names, produce and hours, and aliases of a mailbox. Both ends of the pickup days, and a far time zone. Inviting, re-inviting and deleting across ranks. Full and refused mailboxes among good ones.
- **Many callers, and restarts.** 3,000 random corrections, passings on, ticks, releases, restorings and offers of leftovers on one offer, eight at a time. None got a 500, and the offer was the same after `kill -9`. Data and an unsent mail from the first release (9b5267c) survived an upgrade.
- **The page, in scenes.** Changes that arrive while "Fix the shares", "Yes, pass on", the count's dialog or the edit form is open. Late, lost and repeated ticks. A tab left open past the pickup day, half-typed forms after signing out, and a reminder that fell due while the server was down. The forecast and the replay against the server's deal, searching, sorting the garden, and the longest texts on a 360 px phone.

### For the owner to decide

I saw each of these. They follow the rules as written, but could hurt someone. The worst is first.

1. **When promised pieces go soft, one person bears the whole loss.** Ann, Bo and Cy each ask for 9 of 12, and get 4. Two go soft, and a count of 10 is refused. Gus releases Cy and corrects it to 10, and now can't restore her. Passing on gives 5, 5 and 0, where a fresh deal would give 4, 3 and 3. The owner has since decided that this stays.
2. **Passing on makes a mistaken tick permanent.** Ann has 2 waiting, and Gus ticks her off by mistake. He then passes 1 on to her. The tick can't be undone, and she's mailed that she has 1 waiting, when she's owed 3. The confirmation doesn't mention ticks.
3. **A disabled grower's closed offer still sends people to their door.** After Gus is disabled, Ann gets no mail, and her screen still says "Collect it on Saturday, Mar 6, from:" with his address. Staff can't withdraw a closed offer, or release its shares.
4. **An invisible character gets round "That name is taken".** With a second mailbox, "Ann" followed by a zero-width space (U+200B) joins beside Ann, and gets a share of its own. "Ann" with a soft hyphen in it can join too. The grower can't tell their rows apart.
5. **A move of the pickup can go untold.** Gus ticks Ann off by mistake, moves the pickup from March 6 to March 3, and unticks her. She's mailed nothing.
6. **Mail can name a day that has passed.** On March 6, Gus restores Bo's share of a March 3 pickup. Bo is mailed "Pickup is on Wednesday, Mar 3." Passing on would have asked for a new day first.
7. **Withdrawing leftovers strands their pieces.** Gus releases Cy's 3 of 9, offers them again, and withdraws that offer before anyone asks. He can't restore Cy's share, and can't correct the count to 6.
8. **Someone who has collected is sent every later address.** Ann collects her share, and Gus then edits that offer's address for those still to come. Ann is sent the new one too.
9. **Leftovers that the first release posted can promise a piece twice.** Of 10, Ann and Bo hold 5, and Cy gets the other 5 as leftovers. After the upgrade, Gus corrects the leftovers' count to 10 and passes on. Now 15 are waiting.

### What's called proved

I planted these slips in a copy, all at once, and `stet prove` still passed. README.md now names each gap.
- Passing on never finds anyone who would gain, so it's always refused.
- A tick lands on the first person in line, whoever it names.
- Every share, and every gain in the preview of passing on, has the grower's name beside it.
- The offer's screen is sent terms with which no request is accepted.
- A new export takes the address from a neighbor's own view of an offer, and saves it as their name, which everyone sees.

## 2027-01-08, a second review, of commit ae52332

**No bug found.**

What I tried, where the first review hadn't looked:
- **The built page, in Chromium.** Double clicks, Back, reloading with text half typed, nine tabs at once, a tick while offline, and a 70-second outage. Odd numbers and dates typed by key, joining across a reload, and someone else signing in after a session ends. The forecast against the server's deal on 25 random offers.
- **A large board.** 400 neighbors in each of 100 lines. The board, the basket, closing and passing on each took under 0.1 s. Disabling the grower took 0.9 s, and all 39,103 mails arrived.
- **The saved data.** A log that was cut short, damaged, emptied or removed, a folder reached by a link, two servers on one folder, and writes that fail. It never lost data without saying so.
- **Upgrades** from three later releases (939d0cd, d62f8e1 and fa713d2), each with an old tab left open.
- **Accounts.** Reset links and invitations after disabling, inviting an address that has an account, and an ADMIN_EMAIL that's a member's.
- **Mail and time.** A slow relay, `kill -9` during a mail, text that looks like mail headers or SMTP, and reminders on the day that the clocks change.

I couldn't try `stet deploy docker`, out/backup or the `--verify` of a release, since this copy of Stet lacks their tools.

### For the owner to decide

I saw each of these, and none is in the list above. The worst is first.

1. **A grower can't keep their address from one neighbor.** Di, whom Gus doesn't want at his door, asks for 1 of 12. He can't turn her down, or release her before he closes, and closing gives her the address at once. He can only withdraw the offer from everyone, or have staff disable her.
2. **Mail about leftovers reads as if it were about the first offer.** Ann has 3 waiting, and also asks for the leftovers. Gus withdraws those, and she's mailed "This offer has been withdrawn, so there's nothing to collect." Its subject is "Zucchini from Gus", like the mail about her 3, and only the link differs. If she gets none of the leftovers, she's also told that "there's nothing to collect".
3. **Correcting an address doesn't reach the leftovers.** Gus types 41 Elm Street, closes, and offers the leftovers, of which Di gets 1. He corrects the first offer to 14 Elm Street. Di is still sent to number 41, and nothing tells Gus so.
4. **Leftovers can pass over someone who got nothing.** Ann, Bo and Cy each ask for 1 of 2, and Cy is mailed that pieces may yet be passed on. Gus releases Ann and offers the leftovers. Cy isn't told, and Bo asks and gets a second piece.
5. **With a slow relay, old news can arrive last.** Gus releases Ann's share, and the relay takes 8 seconds over that mail. He restores it after 3. The last mail to reach her says "Your share has been released", while 4 are waiting. Two moves of the pickup cross in the same way, so that the last mail has the wrong day. The mails' Date lines are in the right order.
6. **An offer for today can lapse with no mail to anyone.** Gus posts at 9 am for that day, after the 8 am reminder, and Ann asks for 2. He's never told that she asked, and she's never told that the day passed.
7. **Dots in an address get one person several shares.** Where a provider ignores dots, Ann joins again as a.nn@ and an.n@, named "Änn" and "Аnn" with a Cyrillic А. When all three and Bo ask for all of 12, she gets 9 and he gets 3. README.md names this gap.
8. **A grower isn't told what staff have done.** When staff withdraw Gus's offer, only those who asked are mailed. When they disable Cy, who has 4 waiting, her row on his checklist looks like any other, though she can no longer sign in to see the address.
9. **A long outage of the relay loses mail for good.** Gus closes on March 1 for a pickup on March 20, and the relay is down for 80 hours. Ann is never mailed her share.
