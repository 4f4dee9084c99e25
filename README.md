# Too Many Zucchini

This is a neighborhood board for surplus produce. A grower posts a glut, and neighbors ask for the most they can use. The pile is dealt one piece at a time, so small requests are filled, the rest is split evenly, and one large request can't take the whole harvest.

The grower closes the offer to fix the shares, and then ticks off each pickup or releases it. They can pass spare pieces on to those in line who wanted more, or put them back on the board as leftovers. If more turn up or some go soft, they can correct the count even after closing.

## Try it

You need Stet and Node 22.15 or later. The app needs no settings to start, and saves what you enter in the folder data/.

    stet run

Once it prints `ready 8080`, open http://127.0.0.1:8080. It sends no mail, and prints each one in the terminal instead.

1. **Join as the grower.** Press "Create an account". Enter gus@example.com, the name Gus and the password `zucchini-glut`, and press "Join". The terminal prints a code, on the line after "Your code to join". Enter that, and press "Join" again.
2. **Post a glut.** Press "Post a glut". Enter Zucchini as the produce, 11 as how many, tomorrow as the pickup day, Elm Street as the area and 14 Elm Street as the address. Press "Post to the board", and then sign out from the round button at the top right.
3. **Ask for a share.** Join in the same way as Ann, with ann@example.com. Open Zucchini on the board, enter 50 as the most you can use, press "Ask for a share" and sign out. Do the same as Bo, who asks for 2, and then as Cy, who asks for 6.
4. **Close the offer.** Sign in as Gus and open Zucchini. Press "Close the offer", and then "Fix the shares".

The offer now says "Shares fixed", and lists these shares:

    Ann   5 of 50
    Bo    2 of 2
    Cy    4 of 6

Bo has all that he asked for. Ann and Cy split the other nine, and the odd piece went to Ann because she asked first. The terminal prints a mail to each of them. If you sign in as Ann, "My basket" has her five pieces and Gus's address.

## Limits to know about

Pickups and leftovers:
- Shares are only kept within one piece of each other at closing. Releasing, passing on and restoring can widen the gap later.
- Passing on makes a mistaken tick permanent. If the grower ticks someone off by mistake and then passes pieces on to them, the first pickup can't be unticked.
- Leftovers never come back to the earlier offer, even if the grower withdraws them.
- Nobody in the earlier offer's line is told of its leftovers, so someone who got nothing can miss them.
- Leftovers that the app's first release posted have no record of how many pieces they were given, so nothing stops their count from being raised.

Growers:
- A grower can't turn one neighbor down. They can only withdraw the offer from everyone, or ask staff to disable that member.
- Someone who has collected a share still sees the offer's address, even if the grower changes it later.
- A grower isn't told what staff do, such as withdrawing their offer or disabling someone in their line.

Mail:
- The mail about a restored share can name a pickup day that has passed.
- An offer that's posted after 8 am for that same day gets no reminder to close it.
- If the mail about a move is held up, and the neighbor is ticked off when its turn comes, it's dropped. Unticking them doesn't send it, though their screen has the new details.
- A mail is given up once the relay has been down for 72 hours.

## What's proved

`stet prove` shows that these statements hold for every input. They're about what the server saves and sends. Anything that isn't listed here is only tested, as the next section explains.

### The brief's promises

- **The shares never exceed the pile or anyone's request.** That goes for the deal, and for the pieces that people hold later. At closing, no piece is left over while someone wants one.
- **Two people who both wanted more are dealt shares that differ by at most one piece.** The odd piece goes to whoever is earlier in line.
- **One large request can't take the harvest.** Each person is dealt all that they asked for, or at least an even split of the pile, rounded down.
- **Only the grower can close an offer.** Closing fixes just the people and shares that their screen was sent.
- **Later requests can't reduce a fixed share.** A closed offer keeps its requests, its count at closing and the shares that were dealt. It's never reopened or deleted.

### What no change can break

These rules are also checked whenever a change is saved.

- Only the grower posts or edits an offer or its address, or corrects its count. Only they or staff withdraw it.
- Nobody asks twice from one account, or for their own produce. A new request goes to the back of the line, and nobody is reordered.
- Only its owner changes a request. The one other way is that staff take a disabled member's out of an open offer.
- Only the grower ticks off a pickup, unticks it or restores it. Only they or its owner release it, and not while it's ticked off.
- The pieces collected, waiting and offered again never exceed the count. Correcting the count changes no share or pickup.
- Only the grower passes pieces on, once the offer is closed. That takes nobody above their request, and skips anyone who is disabled, has said "No more for me" or has a released pickup.
- Nobody is passed a piece while another who wants more and isn't skipped has fewer. A tie goes to whoever is earlier in line.
- Passed pieces start out waiting, and only a release gives them up. What that person had already collected stays collected.
- Nobody says "No more for me" for someone else, or takes it back for them.
- Leftovers go into a new offer by the same grower, of just that many of the same produce. They never come back, and never grow beyond the number on record. The earlier offer lists them for good, oldest first.
- Only staff set someone else's name, and nobody is given a name that's taken. Only an admin chooses who may join. While that's by invitation, only staff can give a new account its name.

### What each action does

- Asking saves the request as it was made, and canceling removes it. A neighbor can always ask until the offer is closed or withdrawn or its day passes, if they've seen its current produce, day, hours and area.
- The grower can always close an open offer if someone has asked, the pickup day hasn't passed and the shares that they saw still stand.
- Ticking, unticking, releasing, giving back and restoring are refused unless they name the person's latest pickup and its number of pieces.
- Passing on gives just the gains that the grower agreed to, and leaves no piece spare while someone who isn't skipped wants one. "No more for me" is saved, and changes nobody's pieces or pickup in that offer.
- Offering the leftovers takes all the spare pieces.
- Editing saves the listing and the address that were typed, and can't change a closed offer's count. In any other offer, it can only change the address and the note of who has missed a move. That address only changes to the new one, with the box ticked, in an offer that had exactly the old one and isn't withdrawn.
- Correcting the count saves the number that was typed, moves the spare pieces by the difference and changes no other offer. It's only refused to the grower of a closed offer if their screen showed another count, or if it would break a rule above.
- Disabling a member withdraws their open offers and takes their request out of the other open ones. It changes nothing else about any offer, and enabling them changes none.

### What each screen is sent

- An offer's screen is sent the count, the count at closing, its leftovers, and every request in order with the share that it would get. Once the offer is closed, each request has its fixed share, its total, its latest pickup and whether its owner wants no more.
- For each offer that the basket or the board lists, the reader is sent the same share as on the offer's screen.
- An offer's screen is told of a hold just when the reader has a pickup waiting and the grower is disabled. The basket never lists a disabled grower's pickup as ready to collect, or anyone else's as on hold.

### Who learns a pickup address

An outsider to an offer is anyone, even an admin, who isn't its grower and has no piece of it waiting or collected.

- An offer's address makes no difference to what an outsider is sent, even in a refusal. That covers an offer's screen, its form, its preview of passing on, the board, the basket, the basket's count and the garden. It also covers posting, editing and offering leftovers.
- No other code can get at a saved address.
- Posting, editing and offering leftovers put none of the address in the listing, which everyone sees.

Leftovers start with a copy of the earlier offer's address, and the box passes a new one on to them. So a share of them reveals that address too.

Four queries have to see who is disabled, and Stet only lets a query do that if it reads the store itself. They are `offer_page.get`, `basket.mine`, `basket.count_to_collect` and `passing_on.preview`. The proofs in src/privacy.stet can't run such a query on changed data, so they run the function that it calls. The query does nothing but fetch the data and the accounts, and call that function. It's proved to call it as the user, on what the store gave it, and to return the result unchanged.

### What the proofs take for granted

They're about calls that don't panic, and they trust Stet's store and accounts. That a member really is disabled when their request is taken out is checked on every call. The proofs don't show that what an older release saved follows today's rules.

## What's only tested

`stet test --scripts` runs the tests. Its scripts need Python 3 and Chromium. Tests are all that check these:

- **The page.** That includes whether it shows what it's sent, whether its buttons send back what it showed, the forecast for a newcomer, and which name is shown beside a share.
- **All mail,** including who gets it, what it says, its order and its pace.
- **Lists and figures.** These are which offers the board and the basket list, the count beside "My basket", and the garden's figures.
- **That an action is accepted when it should be,** apart from asking, closing and correcting. That includes whether passing on is offered whenever someone could gain, and whether a neighbor's screen is sent the details that it needs to ask.
- **That marking a pickup changes that pickup,** and no other.
- **That a new address reaches all the leftovers that had the old one,** and no offer that isn't among them.
- **That someone who holds a share is given the address,** and that the server copies it nowhere else, such as into a mail.
- **The other rules about offers.** These are which pickup days may be chosen, the limit on a grower's offers, who may say "No more for me", and that produce isn't renamed once it's asked for.
- **The other rules about accounts.** These are who gets to be staff or an admin, which spellings count as one name, that nobody joins without a name, that a mailbox joins only once, and that a disabled member can't ask or post. So are what a visitor can find out, and who sees email addresses.

Two things aren't checked at all. Nothing stops new code from telling whether two addresses are the same, and nothing checks what a reply's timing gives away.

Most tests play a scene on the real page and server, and some add races, lost replies and crashes. src/routes.tests compares the server with a plain model, over generated steps. src/access.tests plays scenes twice with different addresses, and compares all that outsiders are sent. src/state.tests breaks each rule for a saved change on purpose, so that a weakened rule is noticed.

## Accounts

A board starts with "Anyone can join", by a code that's mailed to them. An admin can change that to "By invitation only" on the People screen.

Joining by code is refused if another account has the same mailbox, even one that's invited or disabled. Two addresses are one mailbox if they match when case, and everything from the first + up to the @, are ignored. It guesses no further, so someone with two mailboxes or any other kind of alias, such as a.nn@ for ann@, can still join twice and get two shares. Staff can invite a second person who shares a mailbox.

Joining and inviting refuse a name that another account has, whatever its case and spacing. Names that only look alike, such as Ann and Änn, are different names.

Staff can invite members, disable them and withdraw open offers. While a grower is disabled, their waiting pickups are on hold. If a disabled member still has open offers or requests from an older release, enable them and disable them again. Admins also give roles, and can demote or disable each other.

## Putting it online

Stet's pages are experimental, and `stet doc KNOWN.pages` lists their known bugs.

**Before you go online, sign in as an admin and choose "By invitation only" on the People screen.** Otherwise any stranger can join, ask for one piece and learn a grower's home address.

For a hosting service, run `stet release --verify --target x86_64-linux-gnu` and then `stet deploy docker`, which adds a Dockerfile and out/backup. Ship everything in out/, and give it these settings. `stet doc DEPLOY BACKUPS` has the rest.
- HOST=0.0.0.0 serves other machines, and PORT is 8080 by default. HOSTS lists the names that people call it by, separated by commas, such as notes.example.com or a router's nas.lan or nas.fritz.box. The server refuses any other, apart from an address or a local name such as localhost.
- STET_BEHIND_PROXY=https says that a proxy in front of it handles TLS. With no proxy, as on a local network, set it to `none`. Passwords and cookies then travel unencrypted.
- DATA is the folder that it saves in, which has to be on a disk that lasts. After the first start, set DATA_THERE=1, so that it won't start empty if that disk is missing. Back it up with `out/backup --from FOLDER --to NEW_FOLDER`, and never with cp.
- TZ is the neighborhood's time zone, such as America/Chicago. It decides when a pickup day ends, and is otherwise the machine's, which is often UTC.
- ADMIN_EMAIL and ADMIN_PASSWORD add an admin. Use an address that's yours, since its mail can reset the password. If no admin can sign in, a new address adds another.
- SMTP is the mail relay's HOST:PORT, and SMTP_LOGIN is user:password@HOST if it needs a login. MAIL_FROM is the sender's address, and SITE_URL is where a mail's links lead. Without these, a built server starts but nobody can join. To try one on your own machine, set just SMTP=log, which prints the mail.

## Finding your way

NOTES.md has the rules in a user's words. Then read share/dealing.stet, src/offer.stet, src/offer_rules.stet and src/access.stet. The top of src/offer.stet explains the words for shares and pickups. Most other files in src/ export what the screens in site/src/ call. `stet run --watch` rebuilds the app as you edit, and serves it at http://127.0.0.1:8081.

The page uses Stet's look, data table, dialog, toasts, menus, avatars and icons. An offer's shares are a list and not a data table, since their order is part of the deal and mustn't be sorted. So is the preview of passing on, which is in that same order. The basket has no tabs, so that a share to collect is never hidden. The picture is chosen by radio buttons and not a combobox, since all fourteen fit on the screen, and those drawings stand in for uploads.
