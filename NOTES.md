# Notes

## Open questions
None.

## Rules that always hold
Who may see and do what:

- A visitor sees nothing about the office.
- An employee sees their colleagues, the map, the next round and their own lunches. They see how many have signed up, but not who. They tick, sign up, withdraw, drop out and answer only for themselves.
- Beyond the map, employees learn nothing of other tables, or of a reseating's preview. They learn nothing of a swap before the round is published.
- An organizer is an employee who also opens, changes, cancels, previews, publishes, reseats and calls off rounds. They see who has signed up and how each lunch went, can take someone off a round or drop them out of one, and invite and disable employees.
- An admin is an organizer who also gives out roles.
- Nobody gets a new account by adding a "+" tag to an address.
- The address shown for someone is the one that they sign in with, and nothing in their profile changes it.
- Colleagues see a current employee's address. That of someone who is only invited, or is disabled, is for organizers alone.

Acquaintances:

- An acquaintance counts only when both people have confirmed it.
- Nobody can tick a colleague, or say that a lunch happened, in someone else's name.
- A tick that hasn't been returned is seen only by those two people, and not by an organizer.
- On the map, people in one cluster share a color. With up to eight clusters of two or more, no two of those do, at any round of the replay.
- Typing a colleague's whole address on the map always offers them.

Rounds:

- Each pair is the two people, of those still unpaired, with the longest chain of acquaintances between them. A chain is measured by the shortest way.
- Two people with no chain between them are always paired ahead of two who have one.
- Only an organizer can swap two people in a preview. After any swaps it has the same people as before, each with exactly one seat, and both of the rules above still hold. A swap that would break either is refused, even where no swap can split a pair.
- A preview can't be published if anyone in it has since withdrawn.
- Everyone who is signed up when a round is published gets exactly one lunch, and nobody else gets one.
- Only organizers see a preview, and what's published is the preview that they saw.
- A published round's plan and first tables stay on record. Its seats change only by dropping out, reseating and calling off, and only until its day is over.
- Nobody has two seats in a round, and no table has more than three.
- Only a guest or an organizer can give up that guest's seat, and that's final for the round.
- Guests are still coming unless they've dropped out or are disabled. The only one at a table is stranded.
- Reseating moves only the stranded, and never seats anyone who dropped out or wasn't in the round.
- A reseating can't be published if anyone in it has since dropped out or been disabled, even if they were enabled again.
- Only one round is open at a time.
- Nobody signs up for a round, or publishes it, once its day is over.
- Only those who have seats at the same table can say whether they met, and not before its day.
- What someone says about a lunch is seen only by them and their partner. Organizers see whether it was met, missed or broken up, or is still waiting. It's accepted that they can sometimes work out an answer from that, as by dropping out one of three.
- News that a partner has dropped out, has left or is back goes only to the others at that table.
- A mail that says that someone's lunch is off also tells them of any other seat that they have on that day.

## Other rules
- An employee is anyone who is invited, or who shows that they have an address at the office's domain. With no domain set and mail only printed, it's whoever can read the printed code.
- The map names everyone, so it also shows who knows nobody yet.
- Someone alone is gray. With more than eight clusters of two or more, colors repeat, and the page says so for that round. From one round of the replay to the next, a cluster that joins no other keeps its color, unless it was sharing one. Clusters that join take the color of the largest, unless that one was gray or sharing its color.
- If rounds are called off while the map is wound back, and its round is no longer there, it shows the last.
- The map opens and redraws about as fast on a wide screen as on a phone, however few have ticked anyone. Its islands don't overlap, and people stay where they are through the replay.
- The map's "Find a colleague" searches names and addresses, ignoring case and accents, and offers eight at most. First comes whoever has what was typed as their whole address, ahead of any whose address differs only in accents. Then come those who have it as their whole name, other matches by name, and those by address alone. Each group is in the order that their accounts were made.
- Nothing that people can type makes a screen wider than a phone, since long words wrap. A name in the map's drawing stays on one line, and is cut off at the drawing's edge.
- On a phone the map is laid out tall and narrow, and scrolls with the page, so that names can be read without zooming. They begin to shrink past about 40 people.
- A chain may pass through people who haven't signed up.
- Of equally distant pairs, the first choice is one with someone from the cluster that has the most people still unpaired, then two who haven't shared a table before, and then the earliest to sign up. Someone who dropped out didn't share that table.
- The last pair may already know each other. They still get a lunch, and the preview points it out. They may also repeat, since ties are settled one pair at a time.
- The odd one out joins, as a third, the pair that they're furthest from. A swap may change that, but they still count as unpaired at every pair's turn.
- In a swap, two people at different tables of the open round's preview take each other's seats, and either may be a third. The new pairs are measured, and the tables are listed furthest first, and otherwise in the order that they had. A swap may repeat a pair, and mails nobody.
- Swaps add up, are saved for every organizer, and are published as they stand. "Preview again" forgets them. A reseating's preview has none.
- A swap is refused, with the reason, for one person twice, two at one table, someone who isn't in the preview, a preview or a plan that has changed since the organizer saw it, and a round that's published or whose day is over. A preview that can no longer be published takes no swaps either, so a swap never revives one.
- A preview also can't be published after a later sign-up, or a change to the map that makes its pairs or their steps wrong. Someone who withdraws, is taken off or is disabled has withdrawn since the preview, even if they sign up again.
- Two rounds may be on the same day, and someone who signs up for both gets two lunches.
- Rounds and the map have to work for up to 1,000 people. There's no cap on sign-ups.
- A round's day is from today to 366 days ahead, and runs from midnight to midnight in the time zone of the organizer who last set it.
- Those who have signed up stay in when a round is changed. They're emailed when it's changed or canceled. Nobody is emailed when one opens.
- Someone whom an organizer takes off the open round is mailed, and told that they can sign up again while it's open. Nothing goes to someone who wasn't signed up, who withdraws, or who is disabled.
- "I can't come" is on a guest's card until the day is over, except while they've said "We met" of a partner who is still coming, which a disabled one isn't. No answer stops a drop-out, and its tick stays. Repeating a drop-out or a calling off does nothing.
- The card of someone who has dropped out says so, and names nobody. Those still coming at their table are mailed. So are they, unless they did it themselves, even as an organizer.
- A stranded guest's card and mail say that an organizer may find them another table. The card stops saying so when the day is over.
- Two or more stranded guests are seated among themselves as a round is, on the current map. A single one joins a table where exactly two are still coming and whose lunch is waiting: the one whose nearer guest is furthest, and then the first listed. If there's none, or nobody is stranded, the preview is refused with the reason.
- A reseating also can't be published if different people are now stranded, or if its seats or steps no longer fit those rules, ties apart. That includes the odd one out's seat. The two whom a single guest would join count as being in it.
- Publishing a reseating mails everyone at a new or enlarged table. New tables are listed last, and their links belong to the same round. Anyone disabled at a table that loses or gains a guest is dropped out, with no mail. Otherwise, being enabled again gives a seat back.
- Calling a round off drops everyone out, and mails each guest who was still coming once. Every guest's card, and the results, say that it was called off.
- Results show who has dropped out, is stranded or was reseated. Once the day is over, a guest whose lunch met isn't shown as stranded. The list of rounds points out any where someone is stranded and the day isn't over.
- When someone who has a seat is disabled or enabled again, each of their partners who is in the office is mailed, for each lunch whose day isn't over. The mail says who is back and who has left. Repeating either sends nothing.
- Each mail about a published round gives the day and, to someone still coming, the meeting point and who else is coming.
- A mail that says that a round is called off or canceled, or that its reader was dropped out or taken off, gives that round's day and meeting point. It then gives the meeting point of each other round on that day in which they have a seat when it's sent, even if they're stranded there. A sign-up isn't a seat. Mail that an earlier release left waiting keeps its words.
- A held-up mail about being taken off, or about a published round, is replaced by a newer mail to that person about the same round, and not by one about another. It's discarded if they drop themselves out, or if their table changes while they're disabled.
- A held-up mail about a move or a cancellation is replaced by that person's next about a move, a cancellation or a round being published, in any round. Being taken off also replaces news of a move.
- A mail that's already being handed to the relay is never replaced.
- Saying "We met" ticks that partner. Changing it to "We didn't" takes that tick back, unless, since last unticking them, that person has also ticked them by hand or said "We met" of another lunch.
- A lunch has met when two of its guests have each said so of the other. It's missed when, for every two of them, one has said that it didn't happen. Those who have dropped out don't count, and a table that's left with fewer than two seats is broken up, even if it had met. Its link then stays on the map. A disabled guest still has a seat.
- Either person can untick the other at any time, which ends the acquaintance.
- The map's replay uses today's people and acquaintances. Each person's tick dates from the first lunch that they've marked "We met" since last unticking, unless they had ticked by hand before its day. An acquaintance belongs to the later of its two ticks' rounds, and if neither has one, it's there from the start. A round appears on its day, but one that was called off only while a link belongs to it.
- A link that came from "We met" is drawn with its round, so the office can tell that at least one of those two said it. That includes a disputed lunch if each has ticked the other, though organizers see it as missed.
- Someone who is invited appears once they've chosen a password. Someone who is disabled leaves the directory, the map and the open round, and no chain passes through them.
- An address with a "+" before its "@" can't join or be invited, whether or not a domain is set. The refusal asks for the plain address, is the same whoever has an account, and mails nothing. The first admin's address may have a tag, and older accounts that have one keep working. So does an older invitation's link, but it can't be sent again.
- Two people may have the same name, so their addresses are shown in the list of colleagues, whose search finds them, in the map's suggestions and chain, and as a mail link on a lunch's card. Organizers also see them in the sign-ups, the preview and a round's results. The map's drawing has only names.
- A mail gives the address of each partner that it says is coming. If they've left by the time that it's sent, it says so instead.
