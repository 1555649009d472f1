# Notes

## Open questions
There are none.

## Rules that always hold

### People
- A visitor can only join or sign in. Whoever joins waits for a manager to let them in, and until then sees and changes nothing but their own account.
- A sailor sees every profile, passage, delivery, reference and appointment, and the logbook. They log passages and write references.
- A manager does all that a sailor does, and also invites, lets people in and marks them as having left. Only managers see email addresses.
- Only someone who is in the firm now is made a manager. Whoever is let back in is a sailor, with the level that they had.
- Only you can edit your profile. A manager can't, even by inviting your address again under another name.
- Nobody comes into the firm, or is renamed in it, under the name of someone who is or was in it. Case, extra spaces and the choice among the apostrophes ', ‘ and ’ don't make a name different. A new name can't have a hidden character, apart from the joiners that some scripts need, which don't make it different either.
- Someone who has accepted an invitation, or joined by themselves, is never deleted.

### Levels and appointments
- A sailor holds the highest level that they were appointed to, or that two different qualified people support. Someone is qualified for a level if they hold it, or a higher one, and a reference supports its own level and those below.
- Every level traces back to a manager's appointments, so sailors who vouch for one another in a circle gain nothing. A level falls as soon as what it rests on is taken away.
- Only a manager makes, changes or ends an appointment, and never their own.

### Passages
- A passage is logged only after it has arrived, going by the date in Cape Town. It lasts at most a year, and a year before 1900 is refused as a slip.
- Only you can confirm that you were aboard, or take that back. Whoever logs a passage was on it. You can't come off one that you logged, or one that a reference by you or for you comes from.
- Once a shipmate has confirmed a passage, it can't be deleted, and only a manager can correct it.
- Nobody is on two passages at once, so no miles count twice. One may begin on the day that another ends, but two with the same dates are at once.

### References
- Nobody vouches for themselves, in someone else's name, or above the level that they hold as they write.
- A reference comes from a passage that both sailors have confirmed.
- Only its writer can withdraw or reword a reference. Its level, its passage and whom it's for never change.
- Once the words that everyone reads have changed, even by a space, the reference shows "reworded" beside its first date, with the Cape Town date of the latest such change. Nothing else marks it.
- Its private advice is read only by its writer and the sailor that it's for, and not by a manager. Nobody else can tell that it has changed.

### The logbook
- Every appointment, reference and withdrawal goes in the logbook, with who did it and whose levels it moved. Nothing else does, such as a rewording, a correction, a new manager or a delivery.
- Nobody can alter the logbook, and no entry is lost or comes to name another person.

### Deliveries
- Only a manager plans, changes, cancels or restores a delivery, or offers its places.
- A delivery's details are within a passage's limits. When it's first planned, it departs today or later, by the date in Cape Town.
- It has one to eight places. The first is the skipper's, which needs coastal or ocean skipper and is never removed. Only an empty place has its level changed or is removed.
- A place is offered to, and accepted by, only someone who is eligible then. They're in the firm, are qualified for it, have no other place or offer on that delivery, and haven't accepted another open delivery at the same time. Only you can accept for yourself.
- Nobody ever holds two places on one delivery, or accepted places on two open deliveries at once. Dates clash as passages' do. A change of details or a restoring that would double-book someone is refused, even if they've left.
- A new date of departure, port of departure or destination turns acceptances back into offers, and empties the place of anyone who has left. Any other change keeps them.
- Someone who has left, or whose invitation was deleted, has no offers.
- An open delivery is "At risk" if anyone who has accepted has left or is no longer qualified for their place, which they keep. It's "Ready" exactly when every place is accepted by someone who is in the firm and qualified for it now. Otherwise it "Needs crew". Risk never forbids a withdrawal or an appointment.
- Only whoever has accepted the skipper's place logs a delivery. That makes one passage, under all the rules for passages, which names the others who accepted and are still in the firm. Or else it links to a passage that she has confirmed and chosen, whoever logged it, and changes nothing about that passage. The app never chooses for her, and no passage belongs to two deliveries.
- A logged or canceled delivery keeps showing who had accepted. It books nobody, has no offers and never changes, except that it shows as "Canceled" once its passage is deleted, and that a delivery which shows as "Canceled" can be restored.
- A restored delivery is an ordinary open one, with the details and places that it had, even if its dates have passed. Every place that had been accepted is given back, even to someone who has left or is no longer qualified, and no other is. Offers that ended stay ended, and a deleted passage stays deleted.
- Deliveries move no level, count no miles and send no mail.

### Late presses
- A late press never undoes a later decision about the same thing. It's refused if that thing has changed since it was shown, even if it has changed back, or has come and gone. The exception is a Remove of a shipmate who is already off the passage, which has nothing left to do, so it changes nothing and isn't refused.
- Whoever is refused is told why, and keeps what they typed. Pressing again from an up-to-date screen works, and the retry of a press whose reply was lost succeeds, once.

## Other rules

### People
- There can be several managers, and two can appoint each other. One whom the server's settings add is called Manager, or Manager 2 and so on if that's taken.
- A name that has been given up can be taken at once. Old references and logbook entries show today's names.
- Someone who has left can't sign in. Their profile and level stay, and their references go on counting. They can still be vouched for from a passage that they had confirmed, Home prompts for that, and their level can rise.
- A manager can delete anyone who has never accepted their invitation, even if they're marked as having left, once any appointment of theirs has been ended. Delete asks first. They go from every list and passage, their link stops working, and their name and address are free. Whoever takes either inherits nothing. The logbook keeps their entries under their name, marked "invitation deleted", with no link to a profile.

### Levels and references
- Anyone with a level may vouch, and not only a skipper. They write one reference for each shipmate on each passage. All of those stand until they're withdrawn, but one writer only ever counts as one person.
- If a writer's level falls, their references stay, and count only up to the level that they hold now. If they get the level back, so do the references.
- A manager can't strike out a reference, or a level that was earned by references, even when the writer has left. They can only change the appointments that a chain rests on.
- A withdrawal or an appointment is stopped if its preview is out of date. That includes its list of the accepted places, on open deliveries, whose sailors would stop being qualified, which leaves out anyone who is unqualified already. A new reference is saved anyway.
- Home prompts you to vouch for shipmates below your own level, for 90 days after a passage. Any other reference can be written from the passage or the profile, at any time.

### Passages
- A passage and its miles count on a profile only once that sailor has confirmed it. Miles make no difference to a level.
- Anyone who has confirmed a passage can name more shipmates, or remove one who hasn't confirmed.
- A manager can correct a passage even if they sailed it themselves.

### Deliveries
- Logged and canceled deliveries are listed after the open ones, with the latest departure first. An open one stays open after its dates have passed, until it's logged or canceled, and a manager may move it into the past.
- Everyone in the firm sees who has been offered a place. Only managers see who is eligible. A manager can offer a place to themselves, or to an invitee who has yet to sign in.
- An offer books nobody and puts nothing at risk. It stays when its sailor stops being eligible, and they can accept it once they're eligible again.
- Cancel and Restore ask first.
- A logged delivery keeps the details that the manager planned, and its passage has the skipper's corrections. So one that's restored after its passage was deleted has the planned details.
- Passages book nobody. One that clashes with a delivery only stops the skipper from logging it as a new passage, or a shipmate from confirming that.
- When the dates in Log delivery clash with passages that the skipper has confirmed, she's shown those that no delivery links to, latest first, even if her dates haven't arrived yet. Choosing one drops the corrections that she typed, and is refused if its details aren't those that she was shown. "None of these" takes her back to the form.
- A skipper can come off a shipmate's passage that she chose as her delivery's, as anyone can. The delivery stays Logged, and still links to it.

### Late presses
- Each of these is one thing, and a change to one doesn't stop a press about another:
  - Someone's role, status and invitation. An invitation goes by its address, which the server keeps, and never shows, once it has been deleted.
  - Someone's profile.
  - A sailor's appointment.
  - One writer's reference for one sailor from one passage, with its words and advice.
  - A passage's details. Its Delete is also stopped if a delivery has since been logged as it.
  - One sailor's berth on a passage, which is whether they're named and whether they've confirmed.
  - The passage that a sailor logs for a pair of dates. A late Log a passage is refused if they've since deleted one with the same dates.
  - A delivery's details, and its being restored. Those stop only Accept, Cancel, Restore, Change details and Log delivery.
  - One place on a delivery, which stops whatever is pressed about that place.
- Plan a delivery and Add a place are always about a new one. So a slow one is saved, even if one like it has since been made and then canceled or removed.
- Saving a profile, a reference's words or a passage's details counts as a decision even if nothing was changed.

### Forms and tables
- A dialog that you're typing in stays open until you save it, cancel it or press Escape, unless its whole screen goes. If a refused press's dialog has gone, along with its reference or passage, what was typed is quoted in a notice.
- What's typed in Log a passage or Plan a delivery stays on the device, for that account, until it's saved, canceled or discarded, or is left for six months. It comes back after a reload or a sign-out, but shipmates have to be picked again.
- A table's search finds the rows that have every word, going by what they show, apart from their buttons. It also finds a departure or an arrival as 2027-03-10 and a number without its comma, and reads a column that the person has hidden.
