# Reviews

## 2027-01-08, at 382b7e8

Three bugs, all in what the page draws. I found no wrong pair, seat, swap or refusal, no leak, and no panic.

### Bugs, worst first

**1. The map freezes the tab for half a minute in a large office where few have ticked anyone.**
- Input: 1,000 employees and the admin, with no acquaintances, as on the day that the app is launched. One opens /map in Chromium, 1,280 px wide.
- Right answer: about 3 s, as README.md said. NOTES.md has the map name everyone, and rounds work for up to 1,000.
- What it did: the map appeared after 27 to 35 s. With it open, the tab froze for another 27 s when two colleagues confirmed each other, and for 26 s when someone joined. So a few of those in a row cost minutes. It still took 20 s once 200 people knew their teams of five, and 5 s for an office of 500. The same 1,001 took 3 s at a phone's width, and 2 s once everyone knew a team.

**2. The map gives separate clusters one color, even when there are only two.**
- Input: ten people who know nobody, and who joined in the order Admin, Ann, Bo, Cy, Di, Ed, Flo, Gus, Hal, Ida. All sign up for today in that order, and every pair says "We met". The first eight then have two more rounds, and all meet. Open /map.
- Right answer: Hal and Ida in a different color from the other eight. The page says "Each color is a cluster: people who can reach each other", and showing which clusters have joined is the diagram's job in SPEC.md.
- What it did: all ten are the same green, as if the whole office had joined up, though the figure above says 2 separate clusters. After the first round, with five clusters, Admin–Ann and Hal–Ida already share that green.

**3. A name can turn the address around in the swap's pickers.** This one is small.
- Input: u4@example.com has a name that begins with U+202E, the right-to-left override, followed by "Ed". He's in the preview, and an organizer opens "With this person".
- Right answer: his address reads u4@example.com. NOTES.md says that nothing in a profile changes the address that's shown, and it's what tells namesakes apart.
- What it did: the option shows his address as "(moc.elpmaxe@4u)".

### For the owner to decide
I saw each of these. They may be deliberate, but could hurt someone.

- **Some pairs can't be split by any swap.** This is the open question in NOTES.md. Bo knows Di, Di knows Ann, and Ann knows Cy. The preview is Bo–Cy and Ann–Di, and all four swaps between the tables are refused. If Di is Ann's manager, the ticket's own problem remains.
- **Swaps are easily lost.** After a withdrawal or a late sign-up, the only way on is "Preview again", which forgets every swap. It doesn't ask first, and isn't stopped when another organizer has just swapped, as Swap and Publish are.
- **The third's seat isn't checked again at publishing.** The preview is Ann–Bo–Ed and Cy–Di, and nobody knows anybody. Ed and Ann then confirm each other. It's published with no objection, so Ed sits with someone he knows, though he has no chain to Cy or Di. A reseating does check this.
- **Someone who is enabled again isn't told what they missed.** Ann–Bo is published and mailed. Bo is disabled, Ann drops out, and Bo is enabled. His only mail still says that he's having lunch with Ann. He isn't mailed either if the round was called off meanwhile.
- **Mail is given up after three days, and organizers aren't told.** A round is published for March 20, and the relay is down from March 1 for 80 hours. Once it's back, Bo never gets the mail that names his partner. That's the job queue's default, and neither README.md nor NOTES.md gives it.
- **News of one round can replace another's cancellation,** as NOTES.md says. With the relay down, March 4 is canceled, and a new round is published for March 11. Ann hears only of March 11, and may still expect March 4.

### What I tried
- On the built server, 19,200 random steps in offices of 5 to 11: ticks, sign-ups, previews, swaps, publishing, drop-outs, reseatings, calling off, answers, disabling, and killing the server. A model of my own checked each swap and its refusal, the published pairs and the map's links. Cards agreed with the results, nobody had two seats, and no call gave a 500.
- Two organizers swapping at once, 30 times. Exactly one succeeded each time.
- Swapping in Chromium: a double press, a reload or Back halfway through, typing over a pick, another organizer's swap while the Publish dialog is open, 360 px with a name of 100 letters, and the pickers with 1,000 people.
- Rounds of 1,000 on four shapes of office, and 55 rounds in a row. No preview failed, and the 55th took 3.5 s.
- Other spellings of a disabled address, inviting someone who is disabled or outranks the organizer, an employee's address as ADMIN_EMAIL, and old names of time zones.
- A relay that refuses one guest and defers another, with a restart just after publishing. The others each got one mail. Markup and control characters in names did no harm there.

I didn't try upgrading an earlier release's data, or a day's end on the built server.
