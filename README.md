# Too Many Zucchini

A neighborhood board for surplus produce. A grower posts a glut, and neighbors ask for the most they can use. The pile is dealt one piece at a time, so small requests are filled and the rest is split evenly. The grower closes the offer to fix the shares, ticks off each pickup, and can pass spare pieces on to those in line who wanted more, or put them back on the board. If more turn up or some go soft, they can correct the count even after closing.

    stet run --watch    # serves it at http://127.0.0.1:8081, and prints any mail, such as your code to join
    stet prove          # proves the claims
    stet test --scripts # runs the tests

It needs no settings to start. Running it that way needs Node 22.15 or later, and the scripts need Python 3 and Chromium.

## Limits to know about

Pickups and leftovers:
- Passing on makes a mistaken tick permanent. If the grower ticks someone off by mistake and then passes pieces on to them, the first pickup can't be unticked.
- Leftovers never come back to the earlier offer, even if the grower withdraws them.
- Nobody in the earlier offer's line is told of its leftovers, so someone who got nothing can miss them.

Growers:
- A grower can't turn one neighbor down. They can only withdraw the offer from everyone, or ask staff to disable that member.
- Someone who has collected a share still sees the offer's address, even if the grower changes it later.
- A grower isn't told what staff do, such as withdrawing their offer or disabling someone in their line.

Mail:
- The mail about a restored share can name a pickup day that has passed.
- An offer that's posted after 8 am for that same day gets no reminder to close it.
- If the mail about a move is held up, and the neighbor is ticked off when its turn comes, it's dropped. Unticking them doesn't send it, though their screen has the new details.
- A mail is given up once the relay has been down for 72 hours.

## What's proved

These hold for every input. They're about what the server saves and sends. **The page itself is only tested:** that it shows what it's sent, and that its buttons send back what it showed. So are all mail, and which name is shown beside a share.

### The deal at closing
For every pile and every list of requests (share/dealing.stet):
- The shares never exceed the pile or anyone's request, and no piece is left while someone wants one.
- Two people who both wanted more differ by at most one piece, in favor of whoever is earlier in line. Releasing, passing on and restoring can widen that gap later.
- However much the others ask for, each person gets all that they asked for, or at least an even split rounded down.

### What no change can break
Each of these is also checked whenever a change is saved (src/state.stet and src/offer_rules.stet).

Offers:
- Only the grower posts or edits their offer or its address. Only they or staff withdraw it.
- Only the grower closes it, and that fixes the deal as it stood.
- A closed offer keeps its requests, its count at closing and the shares that were fixed. It's never reopened or deleted.
- Only the grower corrects its count, and that changes no share or pickup.
- The pieces collected, waiting and offered again never exceed the count, even once that's corrected.

Requests:
- Nobody changes someone else's request, except that staff take a disabled member's out of an open offer. That the member is disabled is checked on every call.
- Nobody asks twice from one account, or asks for their own produce.
- A new request goes to the back of the line, and one that's changed keeps its place. Nobody is reordered.

Pickups:
- Only the grower ticks off a pickup, unticks it or restores it.
- Only the grower or its owner releases it, and not while it's ticked off.

Passing on:
- Only the grower passes pieces on, and only once the offer is closed.
- It skips anyone who is disabled, who has said "No more for me" or whose latest pickup is released. It takes nobody above their request.
- Nobody is passed a piece while another who wants more and isn't skipped has fewer. A tie goes to whoever is earlier in line.
- Passed pieces start out waiting, and only a release gives them up. Whatever that person had already collected can no longer be unticked.
- Nobody says "No more for me" for someone else, or takes it back for them.

Leftovers:
- Pieces that are offered again go into a new offer by the same grower, of just that many of the same produce. They never come back.
- The earlier offer lists each such offer for good, oldest first.
- An offer of leftovers never has more than it was given. Leftovers that the app's first release posted have no such limit.

Accounts:
- Only staff set someone else's name.
- Nobody is given a name that another account has. Which spellings count as one name is only tested.
- Only an admin chooses who may join. While it's by invitation, only staff can give a new account its name. That nobody joins without a name is only tested.

### What each screen is sent
These and the next list are the claims on the exports in src/. For an offer's screen and the basket they're on the function that the export calls, and that it passes in the current data and accounts is only tested.
- An offer's screen is sent the count, the count at closing, and which offers are its leftovers.
- It's sent every request, in order, with the share that it would get. Once the offer is closed, each has its fixed share, its total, its latest pickup and whether its owner wants no more.
- The basket and the board give the reader their own share, the same as on the offer's screen. That they list the right offers is only tested.
- An offer's screen is told of a hold just when the reader has a pickup waiting and the grower is disabled. The basket never lists a disabled grower's pickup as ready to collect, or anyone else's as on hold. The count beside "My basket" is only tested.

### What each action does
- **Asking** saves the request as it was made, and canceling removes it. A neighbor can always ask while the offer is open and its pickup day hasn't passed, unless the produce, day, hours or area has changed since they looked.
- **Closing** fixes just the people and shares that the grower's screen was sent. The grower can always close if those still stand, someone has asked, and the pickup day hasn't passed.
- **Ticking, unticking, releasing, giving back and restoring** are refused unless they name the person's latest pickup and its number of pieces. That they then change that pickup, and no other, is only tested.
- **Passing on** gives just the gains that the grower agreed to, and leaves no piece spare while someone who isn't skipped wants one. That it's on offer whenever someone could gain is only tested.
- **"No more for me"** is saved, as is taking it back. Neither changes anyone's pieces or pickup in that offer.
- **Offering the leftovers** takes all the spare pieces.
- **Editing** saves the listing and the address that were typed. It changes nothing about any other offer but its address, and the note of who has missed a move. That address only changes with the box ticked, to the new one, and if the offer had exactly the old one and isn't withdrawn. That it reaches all such leftovers, and no offer that isn't among the leftovers, is only tested.
- **Correcting the count** saves the number that was typed, moves the spare pieces by the difference, and changes no other offer. The grower can do it on any day. It's refused if their screen showed another count, or if it would break a limit above, and for no other reason. The form for editing can't change a closed offer's count.
- **Disabling a member** withdraws their open offers, and takes their request out of every other open one. It changes nothing else about any offer, and enabling changes none. That a disabled member can't then ask or post is only tested.

Asking, closing and correcting are proved to be accepted when they should be. For the other actions that's only tested, and so is that a neighbor's screen is sent the details that it needs to ask.

### Who learns a pickup address
An outsider to an offer is anyone, even an admin, who isn't its grower and has no piece of it waiting or collected (src/privacy.stet and src/main.stet).
- An offer's address makes no difference to what an outsider is sent, even in a refusal. That covers an offer's screen, its form, its preview of passing on, the board, the basket and the garden. It also covers posting, editing and offering leftovers. For the offer's screen, the preview, the basket and editing, it's proved of the function that the export calls.
- Those are the only ways for any code to get at a saved address.
- Posting, editing and offering leftovers put none of the address in the listing, which everyone sees.

Leftovers start with a copy of the earlier offer's address, and the box passes a new one on to them. So a share of them reveals that address too.

It's only tested that the server doesn't copy an address anywhere else, such as into a mail, while it acts for someone who may see it. Nothing stops new code from telling whether two addresses are the same, and nothing checks what a reply's timing gives away.

### What the proofs take for granted
They're about calls that don't panic, and they trust Stet's store and accounts. Who gets to be staff or an admin is only tested. They don't show that what an older release saved follows today's rules.

## What's only tested

Everything else. Besides the gaps named above, that includes the forecast of what a newcomer would get, that someone who holds a share is given the address, who may say "No more for me", the garden's figures, pickup days, the limit on a grower's offers, that produce isn't renamed once it's asked for, that a mailbox joins only once, what a visitor sees or can find out, and who sees email addresses.
- src/routes.tests takes generated steps on the server and on a plain model, and compares what each accepts and shows.
- src/access.tests plays scenes twice with different addresses, and compares all that outsiders are sent. They include a released share, an address that's edited after that, and leftovers.
- src/mail_order.tests draws runs of news with a slow relay, and checks that no mail overtakes an earlier one. src/moving.tests draws ticks and moves, and checks that whoever is waiting has been told of the latest move. src/hold.tests and src/leftovers_mail.tests try each kind of mail under a hold, and for leftovers.
- src/state.tests breaks each rule for a saved change on purpose, so that a weakened rule is noticed.
- Other tests cover screens that are out of date, races, lost replies and crashes.

## Finding your way

NOTES.md has the rules in a user's words. Then read share/dealing.stet, src/offer.stet, src/offer_rules.stet and src/access.stet. Most other files in src/ export what the screens in site/src/ call.

The page uses Stet's look, data table, dialog, toasts, menus, avatars and icons. An offer's shares are a list and not a data table, since their order is part of the deal and mustn't be sorted. So is the preview of passing on, which is in that same order. The basket has no tabs, so that a share to collect is never hidden. The picture is chosen by radio buttons and not a combobox, since all fourteen fit on the screen, and those drawings stand in for uploads.

## Accounts

A board starts with "Anyone can join", by a code that's mailed to them. An admin can change that to "By invitation only" on the People screen.

Joining by code is refused if another account has the same mailbox, even one that's invited or disabled. Two addresses are one mailbox if they match when case, and everything from the first + up to the @, are ignored. It guesses no further, so someone with two mailboxes or any other kind of alias, such as a.nn@ for ann@, can still join twice and get two shares. Staff can invite a second person who shares a mailbox.

Joining and inviting refuse a name that another account has, whatever its case and spacing. Names that only look alike, such as Ann and Änn, are different names.

Staff can invite members, disable them and withdraw open offers. While a grower is disabled, their waiting pickups are on hold. If a disabled member still has open offers or requests from an older release, enable them and disable them again. Admins also give roles, and can demote or disable each other.

## Putting it online
Stet's pages are experimental, and `stet doc KNOWN.pages` lists their known bugs.

**Before you go online, sign in as an admin and choose "By invitation only" on the People screen.** Otherwise any stranger can join, ask for one piece and learn a grower's home address.

For a hosting service, run `stet release --verify --target x86_64-linux-gnu` and then `stet deploy docker`, which adds a Dockerfile and out/backup. Ship everything in out/, and give it these settings. `stet doc DEPLOY BACKUPS` has the rest.
- HOST=0.0.0.0 serves other machines, and PORT is 8080 by default. HOSTS lists the names that people call it by, separated by commas, such as notes.example.com or a router's nas.lan or nas.fritz.box. The server refuses any other, apart from an address or a local name such as localhost.
- STET_BEHIND_PROXY=https says that a proxy in front of it handles TLS. With no proxy, as on a local network, set it to `none`. Passwords and cookies then travel unencrypted.
- DATA is the folder that it saves in, which has to be on a disk that lasts. After the first start, set DATA_THERE=1, so that it won't start empty if that disk is missing. Back it up with `out/backup --from FOLDER --to NEW_FOLDER`, and never with cp.
- TZ is the neighborhood's time zone, such as America/Chicago. It decides when a pickup day ends, and is otherwise the machine's, which is often UTC.
- ADMIN_EMAIL and ADMIN_PASSWORD add an admin. Use an address that's yours, since its mail can reset the password. If no admin can sign in, a new address adds another.
- SMTP is the mail relay's HOST:PORT, and SMTP_LOGIN is user:password@HOST if it needs a login. MAIL_FROM is the sender's address, and SITE_URL is where a mail's links lead. Without these, a built server starts but nobody can join. To try one on your own machine, set just SMTP=log, which prints the mail.
