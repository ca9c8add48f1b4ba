# Lunch Across the Office

A web app that maps who already knows whom, and sends the colleagues who are furthest apart to lunch together.

Employees tick the people that they know, and sign up for the next round. An organizer previews the pairs and publishes them, and everyone is emailed their partner. Once both say that they met, the lunch is a new acquaintance. The map replays the office's clusters joining up, round by round, and traces the chain from you to anyone.

## Starting it

    ADMIN_EMAIL=you@example.com ADMIN_PASSWORD=choose-a-long-one stet run --watch

Open http://127.0.0.1:8081 and sign in with those. Others can create accounts there, with a code that's printed in place of being mailed. To try a whole round at once, open one for today. An admin makes people organizers under Accounts, and can demote or disable any other admin.

To check a change, run `stet prove --thorough`, and then `stet test --thorough --scripts`. Those need Node 22.15 or later, and Python 3.9 or later.

## What's proved, and what's tested

Proved, taking the store's library on trust:
- Every acquaintance that's found has been ticked by both people. That none is missed is only tested.
- The steps between two people are those of their shortest chain, and "no chain" means that there's none.
- Given everyone's distances, each pair is as far apart as any two who were left, those with no chain come first, nobody is in two pairs, and at most one person is left over. Getting those distances from the saved ticks, settling ties and seating the odd one out are only tested.
- Whichever mutation is called:
  - A round is published only by an organizer, before its day is over, with the pairs of its saved preview. It never changes afterward.
  - It's published only if everyone in it still holds the sign-up that they were previewed with. That withdrawing ends a sign-up for good is only tested.
  - Nobody ticks, signs up or answers in someone else's name.
  - Nobody joins or leaves a published round, or signs up once its day is over.
  - People answer only about their own partners, and not before the day.

Checked each time that a round is published: everyone who signed up has exactly one lunch, and the pairs are furthest first on the map as it is then.

Only tested: who can see what, when a day begins in the office's time zone, the mail, and everything on the page. The compiler does limit which functions can open the private ticks and answers. test/large_office.py runs a round for 251 people on the built server, which is the largest office that has been tried.

## Reading the code

NOTES.md has the rules, and the questions that the brief left open.

| Where | What |
|-|-|
| src/state.stet, rules.stet, access.stet | What's saved, how it may change, and who may see it |
| share/network.stet, src/pairing.stet | Chains and pairs, on plain numbers. src/matching.stet applies them to the office |
| The rest of src/ | The queries and mutations, a file for each job, and the mail |
| site/src/ | The screens. placement.stet lays out the map, and map_drawing.stet draws it |

The page uses Stet's look, data tables, zoomable frame, combobox, dialogs, menus, toasts and tooltips. Colleagues are ticked with checkboxes and not a MultiSelect, since people need to look through everyone and see where each tick stands. A team is free text with the browser's own suggestions, since the combobox's field for a draft only takes listed options. The screens have addresses, so they're links and not tabs.

## Putting it online
Stet's pages are experimental, and `stet doc KNOWN.pages` lists their known bugs.

For a hosting service, run `stet release --verify --target x86_64-linux-gnu` and then `stet deploy docker`, which adds a Dockerfile and out/backup. Ship everything in out/, and give it these settings. `stet doc DEPLOY BACKUPS` has the rest.
- HOST=0.0.0.0 serves other machines, and PORT is 8080 by default. HOSTS lists the names that people call it by, separated by commas, such as notes.example.com or a router's nas.lan or nas.fritz.box. The server refuses any other, apart from an address or a local name such as localhost.
- STET_BEHIND_PROXY=https says that a proxy in front of it handles TLS. With no proxy, as on a local network, set it to `none`. Passwords and cookies then travel unencrypted.
- DATA is the folder that it saves in, which has to be on a disk that lasts. After the first start, set DATA_THERE=1, so that it won't start empty if that disk is missing. Back it up with `out/backup --from FOLDER --to NEW_FOLDER`, and never with cp.
- ADMIN_EMAIL and ADMIN_PASSWORD add an admin. Use an address that's yours, since its mail can reset the password. If no admin can sign in, a new address adds another.
- OFFICE_DOMAIN, such as example.com, lets anyone with an address there create an account. Without it, an organizer has to invite each person.
- SMTP is the mail relay's HOST:PORT, and SMTP_LOGIN is user:password@HOST if it needs a login. MAIL_FROM is the sender's address, and SITE_URL is where a mail's links lead. To try the built server with no relay, set SMTP=log.
