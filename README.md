# Too Many Zucchini

A neighborhood board for surplus produce. A grower posts a glut, and neighbors ask for the most they can use. The pile is dealt one piece at a time, so small requests are filled and the rest is split evenly. The grower closes the offer to fix the shares, ticks off each pickup, and can pass spare pieces on to those in line who wanted more, or put them back on the board. If more turn up or some go soft, they can correct the count even after closing.

    stet run --watch    # serves it at http://127.0.0.1:8081, and prints any mail, such as your code to join
    stet prove          # proves the claims
    stet test --scripts # runs the tests

It needs no settings to start. Running it that way needs Node 22.15 or later, and the scripts need Python 3 and Chromium.

## What's proved

For every pile and every list of requests (share/dealing.stet):
- The shares that are dealt never exceed the pile or anyone's request, and no piece is left while someone wants one.
- Two people who both wanted more differ by at most one piece, in favor of the one who is earlier in line.
- However much the others ask for, each person gets all that they asked for, or at least an even split rounded down.

For every change that the server can save (src/state.stet and src/offer_rules.stet). Each of these is also checked as the change is saved:
- Only the grower closes an offer, and the shares that are fixed are those of the deal as it stood.
- After that its count at closing, its requests and the shares that were fixed stay as they were, and it isn't reopened or deleted.
- Only the grower corrects a closed offer's count, and that leaves its shares, its pickups and the pieces offered again as they were.
- Only the grower posts or edits their offer or its address, and only they or staff withdraw it.
- Nobody changes someone else's request, except that staff take a disabled member's out of an open offer, and the rest keep their order. That the member is disabled is checked on every call.
- Nobody asks twice from one account, or asks for their own produce.
- A new request goes to the back of the line, and one that's changed keeps its place.
- Only the grower ticks off a pickup. Only they or its owner release it, and not while it's ticked off.
- Only the grower passes pieces on, and only once the offer is closed. It skips anyone who is disabled, who has said "No more for me" or whose latest pickup is released, and takes nobody above their request.
- Nobody is passed a piece while another who wants more and isn't skipped has fewer, and a tie goes to whoever is earlier in line.
- Pieces that are passed on start out waiting, and stay in that person's share, though they can be released with it. What the person had collected until then stays collected for good.
- Nobody says "No more for me" for someone else, or takes it back for them.
- The pieces collected, waiting and offered again never exceed the pile, even once its count is corrected.
- The count of pieces offered again never goes down. It only goes up as the grower posts a new offer of just that many of the same produce. That offer's count never goes above those pieces, and it's listed for good after any earlier leftovers.
- Only staff set someone else's name.
- Nobody is given a name that another account has. Which spellings count as one name is only tested.
- Only an admin chooses who may join. While it's by invitation, only staff can give a new account its name. That nobody joins without a name is only tested.

For what's sent to the page, and what a call does (the claims on the exports in src/):
- An offer's screen is sent every request, in order, with its previewed share, or once the offer is closed, its fixed share, its total, its latest pickup and whether its owner wants no more. It's also sent the count, the count at closing, and each offer that's listed as its leftovers, in that order.
- Each entry in a basket has that same share, and it's the reader's own. So does a card on the board for an offer that they've asked for. That those two lists have the right offers is only tested.
- A closing names the people and shares that the screen was sent, and fixes exactly those. That the page draws them and sends them back is only tested.
- Passing on names who gains how many, and gives exactly those. It leaves no piece spare while someone who isn't skipped wants one. That the grower's screen shows that list and sends it back is only tested.
- A tick, an untick, a release, a giving back or a restoring only works if it names the latest pickup and its number of pieces. That the page names the one that it showed is only tested.
- A correction saves the count that was typed, moves the spare pieces by the difference, and changes no other offer. It only works if it names the count as it stands, and the form for editing can't make one. That the page names the count that it showed, and that nobody is mailed, are only tested.
- Saying "No more for me", or taking it back, is saved, and changes nobody's pieces or pickup in that offer.
- A request is saved as it was asked, and a canceled one is gone. An offer of leftovers starts with all the spare pieces.
- Disabling a member withdraws every open offer of theirs, and takes their request out of every other. It changes nothing else about any offer, and enabling changes no offer at all. That a disabled member can't then ask or post is only tested.
- A neighbor's request is accepted if the offer is open, its pickup day hasn't passed, and it's as they saw it. So is the grower's closing, if anyone has asked, and their passing on, if the pickup day hasn't passed, someone would gain, and it names the gains as they now stand. So is their correction of a closed offer, on any day, if it names the current count, covers the pieces collected, waiting and offered again, and doesn't take leftovers above what they were given. That other valid changes are accepted is only tested.

For pickup addresses (src/privacy.stet and src/main.stet). An outsider is anyone, even an admin, who isn't the offer's grower and doesn't hold a share of at least one piece in it. A released pickup isn't held, but pieces that were collected before it are.
- An address makes no difference to what an outsider is sent for an offer's screen, its preview of passing on, its form, the board, their basket or their garden, including any refusal.
- Nor does it when they post, edit an offer or offer leftovers. No other export or job can read a saved address, or build one to compare with it.
- Posting an offer, editing it or offering its leftovers puts none of the address in the listing.

That leaves some ways out of the proofs. Mail is only tested, and so is a grower's own change copying the address to somewhere other than that offer. Nothing stops a new export from telling whether two saved addresses are the same, and nothing checks what a reply's timing gives away.

All of the proofs are about calls that don't panic, and take Stet's store and accounts on trust. Those about saved changes don't vouch for rows that another release saved.

## What's only tested

Everything else. That includes all that the page shows, the forecast of what a newcomer would get, that someone who holds a share is given the address, who may say "No more for me", the garden's figures, pickup days, the limit on a grower's offers, mail and its pacing, that produce isn't renamed once it's asked for, that a mailbox joins only once, what a visitor sees or can find out, and who sees email addresses.
- src/routes.tests takes generated steps on the server and on a plain model, and compares what each accepts and shows.
- src/access.tests plays scenes twice with different addresses, and compares all that outsiders are sent. They include a released share, an address that's edited after that, and leftovers.
- src/state.tests breaks each rule for a saved change on purpose, so that a weakened rule is noticed.
- Other tests cover screens that are out of date, races, lost replies and crashes.

## Finding your way

NOTES.md has the rules in a user's words, and any open questions. Then read share/dealing.stet, src/offer.stet, src/offer_rules.stet and src/access.stet. Most other files in src/ export what the screens in site/src/ call.

The page uses Stet's look, data table, dialog, toasts, menus, avatars and icons. An offer's shares are a list and not a data table, since their order is part of the deal and mustn't be sorted. So is the preview of passing on, which is in that same order. The basket has no tabs, so that a share to collect is never hidden. The picture is chosen by radio buttons and not a combobox, since all fourteen fit on the screen, and those drawings stand in for uploads.

## Accounts

A board starts with "Anyone can join", by a code that's mailed to them. An admin can change that to "By invitation only" on the People screen.

Joining by code is refused if another account has the same mailbox, even one that's invited or disabled. Two addresses are one mailbox if they match when case, and everything from the first + up to the @, are ignored. It guesses no further, so someone with two mailboxes or any other kind of alias, such as a.nn@ for ann@, can still join twice and get two shares. Staff can invite a second person who shares a mailbox.

Joining and inviting refuse a name that another account has, whatever its case and spacing. Names that only look alike, such as Ann and Änn, are different names.

Staff can invite members, disable them and withdraw open offers. If a disabled member still has open offers or requests from an older release, enable them and disable them again. Admins also give roles, and can demote or disable each other.

## Putting it online
Stet's pages are experimental, and `stet doc KNOWN.pages` lists their known bugs.

**Before you go online, sign in as an admin and choose "By invitation only" on the People screen.** Otherwise any stranger can join, ask for one piece and learn a grower's home address.

For a hosting service, run `stet release --verify --target x86_64-linux-gnu` and then `stet deploy docker`, which adds a Dockerfile and out/backup. Ship everything in out/, and give it these settings. `stet doc DEPLOY BACKUPS` has the rest.
- HOST=0.0.0.0 serves other machines, and PORT is 8080 by default. HOSTS lists the names that people call it by, separated by commas, such as notes.example.com or a router's nas.lan or nas.fritz.box. The server refuses any other, apart from an address or a local name such as localhost.
- STET_BEHIND_PROXY=https says that a proxy in front of it handles TLS. With no proxy, as on a local network, set it to `none`. Passwords and cookies then travel unencrypted.
- DATA is the folder that it saves in, which has to be on a disk that lasts. After the first start, set DATA_THERE=1, so that it won't start empty if that disk is missing. Back it up with `out/backup --from FOLDER --to NEW_FOLDER`, and never with cp.
- TZ is the neighborhood's time zone, such as America/Chicago. It decides when a pickup day ends, and is otherwise the machine's, which is often UTC.
- ADMIN_EMAIL and ADMIN_PASSWORD add an admin. Use an address that's yours, since its mail can reset the password. If no admin can sign in, a new address adds another.
- SMTP is the mail relay's HOST:PORT, and SMTP_LOGIN is user:password@HOST if it needs a login. MAIL_FROM is the sender's address, and SITE_URL is where a mail's links lead. Without these, a built server starts but nobody can join. To try one on your own machine, set just SMTP=log, which prints the mail.
