# Reviews

## 2027-01-08, at 382b7e8

Three bugs, all in what the page draws. I found no wrong pair, seat, swap or refusal, no leak, and no panic.

### Bugs, worst first

**1. The map freezes the tab for half a minute in a large office where few have ticked anyone.**
- Input: 1,000 employees and the admin, with no acquaintances, as on the day that the app is launched. One opens /map in Chromium, 1,280 px wide.
- Right answer: about 3 s, as README.md said. NOTES.md has the map name everyone, and rounds work for up to 1,000.
- What it did: the map appeared after 27 to 35 s. With it open, the tab froze for another 27 s when two colleagues confirmed each other, and for 26 s when someone joined. So a few of those in a row cost minutes. It still took 20 s once 200 people knew their teams of five, and 5 s for an office of 500. The same 1,001 took 3 s at a phone's width, and 2 s once everyone knew a team.

**2. The map gives separate clusters one color, even when there are only two.**
- Input: ten people who know nobody, and who joined in the order Admin, Ann, Bo, Cy, Di, Ed, Flo, Gus, Hal, Ida. All sign up for today in that order, and every pair says "We met". The first eight then have two more rounds, and all meet. Open /map.
- Right answer: Hal and Ida in a different color from the other eight. The page says "Each color is a cluster: people who can reach each other", and showing which clusters have joined is the diagram's job in SPEC.md.
- What it did: all ten are the same green, as if the whole office had joined up, though the figure above says 2 separate clusters. After the first round, with five clusters, Admin–Ann and Hal–Ida already share that green.

**3. A name can turn the address around in the swap's pickers.** This one is small.
- Input: u4@example.com has a name that begins with U+202E, the right-to-left override, followed by "Ed". He's in the preview, and an organizer opens "With this person".
- Right answer: his address reads u4@example.com. NOTES.md says that nothing in a profile changes the address that's shown, and it's what tells namesakes apart.
- What it did: the option shows his address as "(moc.elpmaxe@4u)".

### For the owner to decide
I saw each of these. They may be deliberate, but could hurt someone.

- **Some pairs can't be split by any swap.** This is the open question in NOTES.md. Bo knows Di, Di knows Ann, and Ann knows Cy. The preview is Bo–Cy and Ann–Di, and all four swaps between the tables are refused. If Di is Ann's manager, the ticket's own problem remains.
- **Swaps are easily lost.** After a withdrawal or a late sign-up, the only way on is "Preview again", which forgets every swap. It doesn't ask first, and isn't stopped when another organizer has just swapped, as Swap and Publish are.
- **The third's seat isn't checked again at publishing.** The preview is Ann–Bo–Ed and Cy–Di, and nobody knows anybody. Ed and Ann then confirm each other. It's published with no objection, so Ed sits with someone he knows, though he has no chain to Cy or Di. A reseating does check this.
- **Someone who is enabled again isn't told what they missed.** Ann–Bo is published and mailed. Bo is disabled, Ann drops out, and Bo is enabled. His only mail still says that he's having lunch with Ann. He isn't mailed either if the round was called off meanwhile.
- **Mail is given up after three days, and organizers aren't told.** A round is published for March 20, and the relay is down from March 1 for 80 hours. Once it's back, Bo never gets the mail that names his partner. That's the job queue's default, and neither README.md nor NOTES.md gives it.
- **News of one round can replace another's cancellation,** as NOTES.md says. With the relay down, March 4 is canceled, and a new round is published for March 11. Ann hears only of March 11, and may still expect March 4.

### What I tried
- On the built server, 19,200 random steps in offices of 5 to 11: ticks, sign-ups, previews, swaps, publishing, drop-outs, reseatings, calling off, answers, disabling, and killing the server. A model of my own checked each swap and its refusal, the published pairs and the map's links. Cards agreed with the results, nobody had two seats, and no call gave a 500.
- Two organizers swapping at once, 30 times. Exactly one succeeded each time.
- Swapping in Chromium: a double press, a reload or Back halfway through, typing over a pick, another organizer's swap while the Publish dialog is open, 360 px with a name of 100 letters, and the pickers with 1,000 people.
- Rounds of 1,000 on four shapes of office, and 55 rounds in a row. No preview failed, and the 55th took 3.5 s.
- Other spellings of a disabled address, inviting someone who is disabled or outranks the organizer, an employee's address as ADMIN_EMAIL, and old names of time zones.
- A relay that refuses one guest and defers another, with a restart just after publishing. The others each got one mail. Markup and control characters in names did no harm there.

I didn't try upgrading an earlier release's data, or a day's end on the built server.

## 2027-01-08, a second look, at 618c9b1

The code is as it was above, so I didn't try those bugs again. I found four more. The first can cost people their lunch, and the rest are small. I found no wrong pair or seat, no leak and no lost data.

### Bugs, worst first

**1. After a short mail outage, everyone's last mail can say that their lunch is called off when it's on.**
- Input: Ann, Bo, Cy and Di have a published round for January 11, at "Noon, lobby", and have been mailed. The relay starts answering 421, and an organizer calls the round off. Two minutes later the relay is back. The organizer then opens a round for the same day, at "1pm, roof", and the four sign up and it's published. That's the only way to correct a published meeting point.
- Right answer: someone who reads their mail can tell that they have a lunch on January 11. NOTES.md says that the older mail isn't replaced, but not that it may come last and read as if it were about the new round.
- What it did: all four got "You're having lunch with … on January 11: 1pm, roof". From 2 to 73 s later, each got "Lunch is called off", whose only sentence is "The lunch on January 11 has been called off." Its Date header is the later one too, and nothing in it says which round. Their seats in the new round stood. With the relay still down at publishing, six of six got the two in that order.

**2. The map's "Find a colleague" can't find someone with a short name.**
- Input: Anna Berg, Hannah Cole, Joanne Diaz, Annika Eze, Marianne Fox, Danny Gray, Susanna Hill and Giovanni Ito join, and then someone whose name is just "Ann". The admin opens /map and types "Ann".
- Right answer: Ann is offered, since that's her whole name. README.md says that the map traces the chain to anyone, and with a keyboard this field is the only way on the map to pick someone.
- What it did: it offered the other eight, and not her. There's nothing more of her name to type, and her address matches nobody.

**3. The map's query panics if its caller is being disabled.**
- Input: Bo calls `office_map/whole` over and over, while an admin disables him. The home screen and the map both use that query.
- Right answer: the map, or a 401.
- What it did: a 500, in 2 of 40 tries. With six calls at a time it was 33 in 60 tries, and the log says "stopped by a panic (MissingKey at src/office_map.stet:55)". The server carried on. An idle tab didn't hit it in 8 tries.

**4. A link as the meeting point runs off a round's results on a phone.**
- Input: the meeting point is `https://maps.example.com/place/ChIJN1t_tDeuEmsRUsoyG83frY4ChIJN1t_tDeuEmsRUsoyG83frY4xyz`. An organizer opens that round's results at 360 px.
- Right answer: it wraps, as it does on a guest's card.
- What it did: the page became 708 px wide, with the link cut off and the bottom bar of links out of sight.

### For the owner to decide
I saw each of these. They may be deliberate, but could hurt someone.

- **A large office slows down with age.** 1,000 people had 156 rounds, or three years of weekly ones, and all met. A preview then took 5 to 8 s, where README.md says 2 s, and other changes wait for it. Twenty home screens that were just left showing kept four cores busy. With 50, on the same eight-core machine, a preview took 17 s, the server logged 503s, and four tabs said that they couldn't be brought up to date. After 52 rounds of 600, a preview took 4 s.
- **A stranded guest can be sent to a lunch that both hosts say didn't happen.** The tables are Ann–Bo–Ed and Cy–Di. Ed is disabled, Ann and Bo each say "We didn't" of the other, and Di drops out. Ed's seat keeps that lunch "waiting", so the reseating puts Cy there.
- **A round's results can't be searched by address,** though they show it. Searching for ann@example gives "No results", while Accounts finds her.
- **Cards and mail give no year.** On January 8, 2027, a round for January 9, 2028 is allowed. Its mail says "January 9" and its card "Sunday, Jan 9", so a mistyped year reads as tomorrow.

### What I tried
- Upgrading data that four earlier releases had saved, each built from its commit, with answers, a leaver, an invitation, an open preview and held-up mail. Links, cards, results and accounts came through unchanged, the mail went out, and a drop-out and a reseating then worked.
- A real midnight, in Sydney and in Adelaide. Publishing, swapping, signing up, reseating, calling off and dropping out were refused just after it, and the next day's answers were taken. Open tabs changed by themselves, and the overdue round could be moved and published.
- 800 random steps under six open screens, at two widths. Each screen matched a freshly loaded one at all 80 checks.
- 150 previews against my own model of the tie-breaks, with no difference.
- Joining and accepting an invitation through the page, used and deleted links, 15 odd addresses, a demotion with the preview open, and two admins demoting or disabling each other at once, 60 times. One admin was always left.
- Two organizers changing one round, a take-off dialog over a changing list, ticking on a slow or dead network, and whether a swap wakes an employee's live connection. It doesn't.
- Rounds of 1,000 who each know 19 to 70 others. The slowest step took 5 s.
- A second server on the same data, a missing data folder and a journal cut short. The first two were refused, and the third was reported in the log.

I didn't try a backup or the Dockerfile, since `stet deploy docker` needs a tool that this machine lacks.
