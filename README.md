# Lunch Across the Office

A web app that maps who already knows whom, and sends the colleagues who are furthest apart to lunch together.

Employees tick the people that they know, and sign up for the next round. An organizer previews the pairs and publishes them, and everyone is emailed their partner. Once both say that they met, the lunch is a new acquaintance. The map replays the office's clusters joining up, round by round, and traces the chain from you to anyone.

Before publishing, an organizer can swap two people in the preview, so long as the furthest apart are still paired first.

Until a round's day is over, a guest can drop out from their card. In the round's results, an organizer can drop a guest out, reseat those who are left alone, or call the whole round off.

Names needn't be unique, so colleagues see each other's email addresses. People are also emailed if their round moves or is canceled, if they're taken off it or dropped out, if it's called off, or if their table changes.

Organizers see whether each lunch met, and not who said what. But they can sometimes work out an answer from that outcome, as when a lunch turns to missed after one of its two guests has left, or changes when they drop out one of three.

## Starting it

    ADMIN_EMAIL=you@example.com ADMIN_PASSWORD=choose-a-long-one stet run --watch

Open http://127.0.0.1:8081 and sign in with those. Others can create accounts there, with a code that's printed in place of being mailed. To try a whole round at once, open one for today. An admin makes people organizers under Accounts, and can demote or disable any other admin.

To check a change, run `stet prove --thorough`, and then `stet test --thorough --scripts`. Those need Node 22.15 or later, Python 3.9 or later, and Chromium.

## What's proved, and what's tested

The proofs take Stet's store and sign-in on trust, and say nothing of a call that panics. They go by the app's own record of who works here. That inviting, joining and disabling keep that record right is only tested.

**Proved of the map:**
- Two people are acquainted just when both work here and each has ticked the other. The pairing and the map get every such acquaintance, both ways round, and no other.
- Ticking or unticking someone changes that tick and no other. "We met" ticks that partner alone, and "We didn't" never adds a tick. It takes the tick back, unless that's also on record as given by hand or for another lunch. Keeping that record is only tested.
- The steps between two people are those of their shortest chain, and "no chain" means that there's none. The chain that the map traces is a real one, and as short as any.
- Everyone is in exactly one cluster, and two people share one just when there's a chain between them. That holds at each round of the replay, but which round a link belongs to is only tested.
- At each round of the replay, just those who are alone are gray, and people in one cluster share a color. Two clusters share one only if there are more than eight of two or more. A cluster that joins no other keeps its color in the next round, unless it was sharing it. That the page draws those colors, and says when they repeat, is only tested.
- "Find a colleague" offers eight at most. If what's typed is a colleague's whole address, the first has that address. The rest of the order, and that the field searches everyone else and shows the answer, are only tested.

**Proved of a round,** from the saved ticks and sign-ups to the saved lunches:
- A new preview gives everyone who has signed up exactly one lunch, and nobody else any.
- Each pair is as far apart as any two who were left, so those with no chain come first. Settling ties is only tested.
- At most one person is left over. A new preview seats them with a pair whose nearer guest is furthest from them. That isn't checked again, so after a swap or a change to the map they may be published with a nearer pair.
- Publish saves the preview, the day and the meeting point that the organizer agreed to. It does so only if nobody in it has withdrawn, nobody else has signed up, and the pairs are still right on the map. A preview that meets those is never called out of date. That Preview and Publish then go through is only tested.
- Withdrawing, or being taken off, works until the round is published, and removes that sign-up and no other.
- Someone's partners are just the others at their table. A lunch has met, is missed or is broken up just as NOTES.md says.
- News that someone has left, or is back, is queued only for the others at their table who are still in the office, and only before its day is over. That it's sent, to the right mailbox and with the right words, is only tested.
- For a mail that says that lunch is off, the meeting points that are looked up are just those where its reader has a seat on the given day. That it's the right day, and that the mail then gives them, are only tested.

**Proved of a swap:**
- The two take each other's seats, and everyone else keeps theirs. So the preview has the same people, each with one seat.
- It works only on the preview that the organizer saw, while that can be published and the round's day isn't over.
- It changes no sign-up, tick or round. A refused swap changes nothing.
- Afterward the steps are right, and the furthest apart still come first. That's checked on every call, and a swap that fails the check is refused.
- The rest is only tested: a good swap goes through, tied tables stay in order, two people at one table are refused, and nobody is mailed.

**Proved of dropping out and reseating:**
- Dropping out works for just those in the round, until its day is over, whatever anyone has answered. It frees that seat and no other, and changes no tick. Calling off leaves nobody a seat.
- A reseating is published only from the preview that the organizer agreed to. That has to move just those who are stranded now, and nobody in it may have dropped out. It's also refused if anyone in it was disabled meanwhile, even briefly, but noticing that is only tested.
- That preview's new tables are furthest first on the map, and the odd one out is with the furthest pair. A single guest joins a table where just two are still coming, and whose lunch is waiting. Of those tables, it's one whose nearer guest is furthest, and the steps are right.
- A reseating leaves a seat for everyone who had one, unless they're disabled.
- Settling ties, that a good reseating goes through, and that its guests then sit as previewed, are only tested.

**Proved whatever request is sent,** though not of data that another release saved:
- Only an organizer makes a preview, swaps people in one, or publishes a round. A round is published before its day is over, with the pairs of its saved preview. Its day, meeting point and first tables never change afterward, and its seats don't once the day is over.
- A seat is given up only by its guest or an organizer. A new one is given only by an organizer, to someone who is stranded, so never to anyone who has no seat in that round.
- A round is published only if everyone in it still has the sign-up that they were previewed with.
- Nobody ticks, signs up or answers in someone else's name.
- A published round's sign-ups never change, and nobody signs up once the day is over.
- Someone who has left is taken off the open round, and can't sign up.
- People answer only about those who have a seat at their table, and not before the day.

**Proved of what's hidden.** An employee's screens read from five queries, which src/privacy.stet lists. What those send, even in a refusal, doesn't depend on:
- Which colleagues have signed up, only how many.
- A preview of a round or a reseating, or any swap in one.
- What two other people have answered about each other. But "We met" also makes a tick, and once that's returned the map shows the link and its round.
- The address of someone who is only invited, or has left.

It's also proved that a guest's card doesn't depend on a table where they have no seat, unless they dropped out of it. That the rest of the app hides other tables is only tested. So is what the reply to a change gives away.

**Checked at each change,** which isn't saved if it breaks one of these:
- Signing up again makes a new sign-up, so it can't undo a withdrawal from a preview.
- A round's preview that changes counts as a new one, so agreeing to the old one can't publish it.
- Nobody has two seats in a round, and no table has more than three.
- A new employee's address has no "+" tag, unless they're the admin from the server's settings.
- The address that's saved to show for someone is the one that they sign in with. The list of colleagues is proved to send that one.
- Only one round is open, and only an organizer changes someone else's record.
- Whatever publishes a round, everyone who signed up has exactly one lunch, and the pairs are furthest first on the map as it is then. That last check is proved to pass just the right pairs.

**Only tested:**
- The rest of who can see what. src/access.tests plays scenes with and without a secret, and compares what the routes send to outsiders. It has the secrets above, unreturned ticks, and which partner said "We didn't". The compiler also limits which functions can open the private ticks and answers.
- What a run of ticks and answers adds up to. src/ticks.tests draws two people's histories, and checks from each whether they've ticked each other, and in which round the map links them.
- What a run of swaps adds up to. src/swapping.tests draws maps and swaps, and compares the tables and the refusals with a model. It also makes a swap by touch, at a phone's size in Chromium.
- Who is mailed when a lunch is lost. src/lost_lunches.tests draws runs of sign-ups, withdrawals, take-offs, leavers and returns, with the relay up or down, and compares everyone's mail with a model.
- Who is mailed when seats change. src/seating.tests does the same for drop-outs, leavers and reseatings, and checks everyone's seat too.
- What a mail says when a lunch is off. src/other_seats.tests draws runs of rounds on two days, with the relay down for some of them, and compares each such mail with a model of its reader's seats.
- That a round from an earlier release, and its held-up letters, work like any other.
- When a day begins and ends in the office's time zone, the rest of the mail, how the queries present the saved lunches, and all that the page draws. The map's names are measured in Chromium, for 15 people on a phone. src/long_text.tests measures each signed-in screen there too, with every field as long as it may be.
- Size: test/large_office.py runs a round for 251 people on the built server, with a swap, and then reseats it and calls it off. Measured by hand, a preview takes about 0.25 s for 500 people and 2 s for 1,000, and other changes wait for it. A swap takes about 1 s for 1,000. Reseating 500 stranded guests takes under a second for each step. A preview for 2,000 is refused after 10 s.
- The map's size: site/src/placement.tests draws offices of 1,001, and checks that their islands are apart. slow/large_map.py times them in Chromium, and the gate doesn't run it. On a wide screen or a phone, the map opens in about 0.3 s if they know nobody, or just their teams of five. A wide screen then redraws in about 0.1 s when someone joins or two confirm each other. Measured by hand, it opens in about 3 s once their teams have joined into one island.

## Reading the code

NOTES.md has the rules.

| Where | What |
|-|-|
| src/state.stet, rules.stet, access.stet | What's saved, how it may change, and who may see it |
| share/network.stet, src/pairing.stet | Chains and pairs, on plain numbers. src/matching.stet applies them to the office |
| src/swapping.stet | Swapping two people in a preview |
| src/seating.stet | Who sits where once a round is published |
| src/privacy.stet | The proofs about what's hidden |
| share/proofs/, src/proofs/, site/src/proofs/ | Lemmas, which you needn't read to know what's claimed |
| The rest of src/ | The queries and mutations, a file for each job, and the mail |
| site/src/ | The screens. placement.stet lays out the map, coloring.stet colors it, and map_drawing.stet draws it |

The page uses Stet's look, data tables, zoomable frame, combobox, dialogs, menus, toasts and tooltips. Colleagues are ticked with checkboxes and not a MultiSelect, since people need to look through everyone and see where each tick stands. A team is free text with the browser's own suggestions, since the combobox's field for a draft only takes listed options. A swap's two people are picked in comboboxes and not dragged with extra/sortable, which moves one row and doesn't trade two, and they may be on different pages of the table. The screens have addresses, so they're links and not tabs.

## Putting it online
Stet's pages are experimental, and `stet doc KNOWN.pages` lists their known bugs.

For a hosting service, run `stet release --verify --target x86_64-linux-gnu` and then `stet deploy docker`, which adds a Dockerfile and out/backup. Ship everything in out/, and give it these settings. `stet doc DEPLOY BACKUPS` has the rest.
- HOST=0.0.0.0 serves other machines, and PORT is 8080 by default. HOSTS lists the names that people call it by, separated by commas, such as notes.example.com or a router's nas.lan or nas.fritz.box. The server refuses any other, apart from an address or a local name such as localhost.
- STET_BEHIND_PROXY=https says that a proxy in front of it handles TLS. With no proxy, as on a local network, set it to `none`. Passwords and cookies then travel unencrypted.
- DATA is the folder that it saves in, which has to be on a disk that lasts. After the first start, set DATA_THERE=1, so that it won't start empty if that disk is missing. Back it up with `out/backup --from FOLDER --to NEW_FOLDER`, and never with cp. Take a backup before an upgrade too, since an earlier release may refuse what a later one has saved.
- ADMIN_EMAIL and ADMIN_PASSWORD add an admin. Use an address that's yours, since its mail can reset the password. If no admin can sign in, a new address adds another.
- OFFICE_DOMAIN, such as example.com, lets anyone with an address there create an account. Without it, an organizer has to invite each person. An address with a "+" tag is refused either way, but the app can't know a mailbox's other aliases. Someone who has one at the domain can make a second account with it, even after being disabled.
- SMTP is the mail relay's HOST:PORT, and SMTP_LOGIN is user:password@HOST if it needs a login. MAIL_FROM is the sender's address, and SITE_URL is where a mail's links lead. To try the built server with no relay, set SMTP=log.
