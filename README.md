# Lunch Across the Office

This is a web app that helps an office's separate groups get to know each other. It maps who already knows whom, and sends the colleagues who are furthest apart to lunch together.

Employees tick the people that they know, and sign up for the next round. An organizer previews the pairs, may swap people between them, and publishes them. Everyone is then emailed their partner. Once both say that they met, the lunch is a new acquaintance, and the map replays the office's clusters joining up, round by round.

If plans change, a guest can drop out until the day is over. From a round's results, an organizer can drop a guest out, reseat those who are left alone, or call the round off.

## Running a round

Start the server from this folder. It saves its data in data/, and prints each mail in place of sending it.

    ADMIN_EMAIL=admin@example.com ADMIN_PASSWORD=choose-a-long-one stet run --watch

Once it's built, open http://127.0.0.1:8081. In this example you play six people, so sign out between them, with the button at the top right.

1. Choose "Create an account" for each of Olga, Ann, Bo, Cy and Di, with addresses such as olga@example.com. Each needs a code, which the server prints under "Your code to join".
2. Sign in as admin@example.com, with the password above. Under Accounts, choose "Make organizer" from the menu in Olga's row.
3. As Olga, go to Rounds. Enter today's date and "12:30 in the lobby", and press "Open sign-ups".
4. As Ann, Bo, Cy and Di in turn, press "Count me in", and then tick whom they know under Colleagues. Ann ticks Bo, Bo ticks Ann and Cy, Cy ticks Bo and Di, and Di ticks Cy.
5. As Olga, press "Preview pairs" under Rounds. Ann and Di come first, 3 steps apart, and then Bo and Cy, who are already acquainted. Press "Publish round", and confirm it.
6. As Di and then as Ann, press "We met" on the lunch's card.
7. Still as Ann, open Map. A new link curves from her to Di. There are 3 separate clusters, since Olga and the admin are on their own, and 4 acquaintances, 1 of them made over lunch.
8. Pick Di, and it says "Already acquainted". Drag the slider back to "Before any lunch", and she's "3 steps apart" again.

## What's proved

The proofs take Stet's store and sign-in on trust, and go by the app's own record of who works here. They say nothing of a call that panics, or of data that another release saved.

- **Acquaintances.** Two people are acquainted just when both work here and each has ticked the other. The pairing and the map get exactly those acquaintances. Nobody ticks, signs up or answers in someone else's name, and "We didn't" never adds a tick.
- **The map.** Steps are counted along the shortest chain, and two people share a cluster just when there's a chain between them. In the colors that are worked out for each round, a cluster of two or more has one color, and shares it only if there are more than eight such clusters.
- **Pairs.** A new preview gives everyone who signed up exactly one lunch, and nobody else any. Each pair is as far apart as any two who were left, so those with no chain come first. A swap trades just those two people's seats.
- **Publishing.** Only an organizer publishes a round, and only before its day is over. What's saved is the preview, the day and the meeting point that they agreed to. It's refused if anyone in it has withdrawn, anyone else has signed up, or the pairs no longer fit the map.
- **Seats.** A published round's day, meeting point and first tables never change. A seat is given up only by its guest or an organizer, before the day is over, and a drop-out frees no other. Only the stranded get a new seat, and only from an organizer. A reseating costs nobody who works here their lunch.
- **Mail.** News that someone has left, or is back, is queued only for the others at their table who still work here.
- **What's hidden.** An employee's screens read from the five queries in src/privacy.stet. What those send doesn't depend on which colleagues have signed up, on any preview, on two other people's answers about each other, or on the address of someone who doesn't work here. "We met" also makes a tick, though, and the map shows that once it's returned.

## What's checked on every call

A swap is refused if the furthest apart would no longer come first. No change is saved if it gives someone two seats in a round, lets a new sign-up undo a withdrawal, passes a changed preview off as the old one, or breaks any other of the rules in src/state.stet.

## What's only tested

- The tests play scenes that open the page and read back what it shows. They're the only check on what the page draws, on days and time zones, and on keeping the record of who works here.
- They show that a good preview, swap or reseating goes through, that reseated guests sit as previewed, and that ties are settled as NOTES.md says.
- They compare random runs with plain models, for what ticks and answers add up to, which round a link belongs to, swaps, seats, and who is mailed.
- They check what each mail says, which held-up mail replaces which, and that earlier releases' data and waiting mail still work.
- They check the rest of who can see what, such as unreturned ticks and who said "We didn't", by playing scenes with and without the secret.
- test/large_office.py runs a round for 251 people on the built server. slow/large_map.py times a map of 1,001, and is run by hand.

To check a change, run `stet prove --thorough`, and then `stet test --thorough --scripts`. Those need Node 22.15 or later, Python 3.9 or later, and Chromium.

## Known limits

Size:
- It's meant for up to 1,000 people. A preview for that many takes about 2 s, while other changes wait, and one for 2,000 is refused after 10 s. Their map takes up to about 3 s to open.
- A large office slows down with age. After three years of weekly rounds for 1,000, a preview took 5 to 8 s. With 50 home screens left open it took 17 s, and some calls got a 503.
- One IP address can ask for only 600 join codes an hour. If a large office shares an address, invite people under Accounts instead.

Mail:
- A mail is given up after three days of trying, and organizers aren't told.
- While the relay is down, news of one round can replace another's cancellation, so someone may still expect that lunch.
- Someone who is enabled again isn't told what they missed, even if their round was called off.
- Mail and a lunch's card give no year, so a mistyped year is easy to miss.

Rounds:
- Some pairs can't be split by any swap, since the furthest apart always come first.
- "Preview again" forgets every swap without asking, even another organizer's. After a withdrawal or a late sign-up, it's the only way on.
- The odd one out's seat isn't checked again when a round is published, so they may sit with someone whom they've come to know since the preview.
- A stranded guest can be sent to a lunch that both hosts say didn't happen, if a disabled third still has a seat there.
- Organizers don't see who said what about a lunch, but can sometimes work it out from the outcome, as by dropping out one of three.

The page:
- A name that begins with a right-to-left override, U+202E, shows its address reversed in the swap's pickers.
- The map's query can fail with a 500, in place of a 401, if its caller is being disabled at that moment. The server carries on.
- A long name in the map's drawing stays on one line, so it can overlap its neighbors' names or be cut off at the edge.
- A round's results show addresses, but can't be searched by them.

## Reading the code

NOTES.md has the rules, and AGENTS.md has advice on changing the code.

| Where | What |
|-|-|
| src/state.stet, rules.stet, access.stet | What's saved, how it may change, and who may see it |
| share/network.stet, src/pairing.stet | Chains and pairs, on plain numbers. src/matching.stet applies them to the office |
| src/previews.stet, reseatings.stet | Previewing and publishing a round, and a reseating. proposals.stet has what they share, and swapping.stet swaps two people |
| src/seating.stet | Who sits where once a round is published |
| src/lunch_mail.stet, src/letters/ | Who is mailed. The folder has the words, which held-up letter replaces which, sending, and an upgrade |
| src/privacy.stet | The proofs about what's hidden |
| share/proofs/, src/proofs/, site/src/proofs/ | Lemmas, which you needn't read to know what's claimed |
| The rest of src/ | The other queries and mutations, with a file for each job |
| src/office.tests, mailbox.tests | The helpers with which tests set up an office and read its mail |
| site/src/ | The screens. For the map, replay.stet says who knew whom at each round, placement.stet lays it out, coloring.stet colors it, and map_drawing.stet draws it |

The page uses Stet's look, data tables, zoomable frame, combobox, dialogs, menus, toasts and tooltips. Colleagues are ticked with checkboxes and not a MultiSelect, since people need to look through everyone and see where each tick stands. A team is free text with the browser's own suggestions, since the combobox's field for a draft only takes listed options. A swap's two people are picked in comboboxes and not dragged with extra/sortable, which moves one row and doesn't trade two, and they may be on different pages of the table. The screens have addresses, so they're links and not tabs.

## Putting it online
Stet's pages are experimental, and `stet doc KNOWN.pages` lists their known bugs.

For a hosting service, run `stet release --verify --target x86_64-linux-gnu` and then `stet deploy docker`, which adds a Dockerfile and out/backup. Ship everything in out/, and give it these settings. `stet doc DEPLOY BACKUPS` has the rest.
- HOST=0.0.0.0 serves other machines, and PORT is 8080 by default. HOSTS lists the names that people call it by, separated by commas, such as notes.example.com or a router's nas.lan or nas.fritz.box. The server refuses any other, apart from an address or a local name such as localhost.
- STET_BEHIND_PROXY=https says that a proxy in front of it handles TLS. With no proxy, as on a local network, set it to `none`. Passwords and cookies then travel unencrypted.
- DATA is the folder that it saves in, which has to be on a disk that lasts. After the first start, set DATA_THERE=1, so that it won't start empty if that disk is missing. Back it up with `out/backup --from FOLDER --to NEW_FOLDER`, and never with cp. Take a backup before an upgrade too, since an earlier release may refuse what a later one has saved.
- ADMIN_EMAIL and ADMIN_PASSWORD add an admin. Use an address that's yours, since its mail can reset the password. If no admin can sign in, a new address adds another.
- OFFICE_DOMAIN, such as example.com, lets anyone with an address there create an account. Without it, an organizer has to invite each person. An address with a "+" tag is refused either way, but the app can't know a mailbox's other aliases. Someone who has one at the domain can make a second account with it, even after being disabled.
- SMTP is the mail relay's HOST:PORT, and SMTP_LOGIN is user:password@HOST if it needs a login. MAIL_FROM is the sender's address, and SITE_URL is where a mail's links lead. To try the built server with no relay, set SMTP=log.
