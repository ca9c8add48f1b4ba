# Notes

## Open questions
The brief leaves these open. Each says what the app does today.

- **Who eats with the odd one out?** They join, as a third, the pair that they're furthest from. Nobody sits out.
- **Does anything but a withdrawal stop a preview from being published?** Yes, two things: a later sign-up, who would get no lunch, and a change to the map after which the pairs or their steps are no longer right. The organizer previews again.
- **What if someone withdraws and then signs up again?** They have still withdrawn since the preview, so it can't be published.
- **Who may see the map?** Everyone in the office, with names. So it also shows who knows nobody yet.
- **Who counts as an employee?** Anyone who is invited, or who shows that they have an address at the office's domain.

## Rules that always hold
Who may see and do what:

- A visitor sees nothing about the office.
- An employee sees their colleagues, the map, the next round and their own lunches. They tick, sign up, withdraw and answer only for themselves.
- An organizer is an employee who also opens, changes, cancels, previews and publishes rounds. They see who has signed up and how each lunch went, can take someone off a round, and invite and disable employees.
- An admin is an organizer who also gives out roles.

Acquaintances:

- An acquaintance counts only when both people have confirmed it.
- Nobody can tick a colleague, or say that a lunch happened, in someone else's name.
- A tick that hasn't been returned is seen only by those two people, and not by an organizer.

Rounds:

- Each pair is the two people, of those still unpaired, with the longest chain of acquaintances between them. A chain is measured by the shortest way.
- Two people with no chain between them are always paired ahead of two who have one.
- A preview can't be published if anyone in it has since withdrawn.
- Everyone who is signed up when a round is published gets exactly one lunch, and nobody else gets one.
- Only organizers see a preview, and what's published is the preview that they saw.
- A published round never changes, and nobody joins or leaves it.
- Only one round is open at a time.
- Nobody signs up for a round, or publishes it, once its day is over.
- Only those who had a lunch together can say whether they met, and not before its day.
