# Notes

## Rules that always hold

### Who may see and do what
- A visitor sees nothing about the office.
- An employee sees their colleagues, the map, the next round and their own lunches. They see how many have signed up, but not who. Beyond the map, they learn nothing of other tables, or of any preview or swap before it's published.
- People tick, sign up and answer only for themselves, and an employee withdraws or drops out only themselves.
- An organizer is an employee who also opens, changes, cancels, previews, publishes, reseats and calls off rounds. They see who has signed up, can swap two people in a preview, can take someone off a round or drop them out of one, and invite and disable employees.
- An admin is an organizer who also gives out roles, and can demote or disable any other admin.
- A tick that hasn't been returned is seen only by those two people, and not by an organizer.
- What someone says about a lunch is seen only by them and their partner. Organizers see whether it was met, missed or broken up, or is still waiting. It's accepted that they can sometimes work out an answer from that.

### Addresses
- Nobody gets a new account by adding a "+" tag to an address. One with a "+" before its "@" can't join or be invited, whether or not a domain is set. The refusal asks for the plain address, is the same whoever has an account, and mails nothing. The first admin's may have a tag, and so may an older account's. An older invitation to such an address still works, but can't be sent again.
- Two people may have the same name, so colleagues see each other's addresses. That of someone who is only invited, or is disabled, is for organizers alone. The address shown is the one that they sign in with, and nothing in their profile changes it. It's in the list of colleagues, whose search finds it, in the map's suggestions and chain, in a mail link on a lunch's card, and in an organizer's sign-ups, previews and results.

### The map
- An acquaintance counts only when both people have confirmed it.
- People in one cluster share a color, and someone alone is gray. At any round of the replay, clusters of two or more share colors only if there are more than eight of them, and the page then says so. From one round to the next, a cluster that joins no other keeps its color, unless it was sharing one. Clusters that join take the color of the largest, unless that one was gray or sharing its color.
- Typing a colleague's whole address on the map always offers them.

### Rounds
- Only one round is open at a time. Nobody signs up for it, or publishes it, once its day is over.
- Each pair is the two people, of those still unpaired, with the longest chain of acquaintances between them, measured by the shortest way. Two people with no chain between them are always paired ahead of two who have one. A swap that would break this is refused.
- After any swaps, a preview has the same people as before, each with exactly one seat.
- Everyone who is signed up when a round is published gets exactly one lunch, and nobody else gets one.
- What's published is the preview that the organizer saw, and only while it's still right:
  - A round's can't be published if anyone in it has since withdrawn, been taken off or been disabled, even if they signed up again. Nor can it after a later sign-up, or a change to the map that makes its pairs or their steps wrong.
  - A reseating's can't be published if anyone in it has since dropped out or been disabled, even if they were enabled again. The two whom a single guest would join count as being in it. Nor can it if different people are now stranded, or if its seats or steps no longer fit the rules for reseating, ties apart. That includes the odd one out's seat.

### Seats
- A published round's plan and first tables stay on record. Its seats change only by dropping out, reseating and calling off, and only until its day is over.
- Nobody has two seats in a round, and no table has more than three.
- Only a guest or an organizer can give up that guest's seat, and that's final for the round.
- Guests are still coming unless they've dropped out or are disabled. The only one still coming at a table is stranded. Reseating moves only the stranded, and never seats anyone who dropped out or wasn't in the round.
- Only those who have seats at the same table can say whether they met, and not before its day.

### Mail
- News that a partner has dropped out, has left or is back goes only to the others at that table.
- A mail that says that a round is called off or canceled, or that its reader was dropped out or taken off, gives that round's day and meeting point. It then gives the meeting point of each other round on that day in which they have a seat when it's sent, even if they're stranded there. A sign-up isn't a seat.

## Other rules

### Who works here
- An employee is anyone who is invited, or who shows that they have an address at the office's domain. With no domain set and mail only printed, it's whoever can read the printed code.
- Someone who is invited appears once they've chosen a password. Someone who is disabled leaves the directory, the map and the open round, and no chain passes through them. They keep their seats in published rounds, unless a reseating drops them out.

### Ticks and answers
- Either person can untick the other at any time, which ends the acquaintance.
- Saying "We met" ticks that partner. Changing it to "We didn't" takes that tick back, unless, since last unticking them, that person has also ticked them by hand or said "We met" of another lunch.
- A lunch has met when two of its guests have each said so of the other. It's missed when, for every two of them, one has said that it didn't happen. Those who have dropped out don't count, but a disabled guest does. A table that's left with fewer than two seats is broken up, even if it had met, and its link stays on the map.

### Planning a round
- A round's day is from today to 366 days ahead, and runs from midnight to midnight in the time zone of the organizer who last set it.
- Two rounds may be on the same day, and someone who signs up for both gets two lunches.
- Those who have signed up stay in when a round is changed.

### Pairing and swapping
- A chain may pass through people who haven't signed up.
- Of equally distant pairs, the first choice is one with someone from the cluster that has the most people still unpaired, then two who haven't shared a table before, and then the earliest to sign up. Someone who dropped out didn't share that table.
- The last pair may already know each other. They still get a lunch, and the preview points it out. They may also repeat, since ties are settled one pair at a time.
- The odd one out joins, as a third, the pair that they're furthest from. A swap may change that, but they still count as unpaired at every pair's turn.
- In a swap, two people at different tables of the open round's preview take each other's seats, and either may be a third. The new pairs are measured, and the tables are listed furthest first, and otherwise in the order that they had. A swap may repeat a pair, and mails nobody. Swaps add up, are saved for every organizer, and are published as they stand. A reseating's preview has none.
- A swap is refused, with the reason, for one person twice, two at one table, someone who isn't in the preview, a preview or a plan that has changed since the organizer saw it, a preview that can no longer be published, and a round that's published or whose day is over.

### Dropping out, reseating and calling off
- "I can't come" is on a guest's card until the day is over, except while they've said "We met" of a partner who is still coming. No answer stops a drop-out, and its tick stays. The card of someone who has dropped out says so, and names nobody.
- A stranded guest's card and mail say that an organizer may find them another table. The card stops saying so when the day is over.
- Two or more stranded guests are seated among themselves as a round is, on the current map. A single one joins a table where exactly two are still coming and whose lunch is waiting: the one whose nearer guest is furthest, and then the first listed. If there's none, or nobody is stranded, the preview is refused with the reason.
- A reseating's new tables are listed last, and their links belong to the same round. Anyone disabled at a table that loses or gains a guest is dropped out, with no mail.
- Calling a round off drops everyone out. Every guest's card, and the results, say that it was called off.
- Repeating a drop-out or a calling off does nothing.
- Results show who has dropped out, is stranded or was reseated. Once the day is over, a guest whose lunch met isn't shown as stranded. The list of rounds points out any where someone is stranded and the day isn't over.

### Who is mailed, and what it says
- Those who have signed up are mailed when the open round is changed or canceled. Nobody is mailed when one opens.
- Someone whom an organizer takes off the open round is mailed, and told that they can sign up again while it's open. Nothing goes to someone who wasn't signed up, who withdraws, or who is disabled.
- When someone drops out, those still coming at their table are mailed. So are they, unless they did it themselves, even as an organizer.
- A reseating mails everyone at a new or enlarged table, and calling off mails each guest who was still coming once.
- When someone who has a seat is disabled or enabled again, each of their partners who is in the office is mailed, for each lunch whose day isn't over. The mail says who is back and who has left. Repeating either sends nothing.
- Each mail about a published round gives the day and, to someone still coming, the meeting point and the name and address of each partner who is coming. If one has left by the time that it's sent, it says so in place of the address.
- A held-up mail is replaced by a newer one to the same person, unless it's already being handed to the relay:
  - News of a move or a cancellation is replaced by news of a move, a cancellation or a round being published, in any round. Being taken off also replaces news of a move.
  - Any other is replaced by the next about the same round, and not by one about another. It's discarded if they drop themselves out, or if their table changes while they're disabled.

### The map's replay
- The replay uses today's people and acquaintances. Each person's tick dates from the first lunch that they've marked "We met" since last unticking, unless they had ticked by hand before its day. An acquaintance belongs to the later of its two ticks' rounds, and if neither has one, it's there from the start.
- A link is drawn with its round, so the office can tell that at least one of those two said "We met". That includes a disputed lunch if each has ticked the other, though organizers see it as missed.
- A round appears on its day, but one that was called off only while a link belongs to it. If the map is wound back to a round that then goes, it shows the last.

### The screens
- The map names everyone, so it also shows who knows nobody yet. Its islands don't overlap, and people stay where they are through the replay. It opens and redraws about as fast on a wide screen as on a phone, however few have ticked anyone.
- On a phone the map is laid out tall and narrow, and scrolls with the page, so that names can be read without zooming. They begin to shrink past about 40 people.
- The map's "Find a colleague" searches names and addresses, ignoring case and accents, and offers eight at most. First comes whoever has what was typed as their whole address, ahead of any whose address differs only in accents. Then come those who have it as their whole name, other matches by name, and those by address alone. Each group is in the order that their accounts were made.
- Nothing that people can type makes a screen wider than a phone, since long words wrap.
