# Notes

## Open questions
There are none.

## Rules that always hold

### Late presses
- A late press never undoes a later decision about the same thing. It's refused if that thing has changed since it was shown, even if it has changed back, or has come and gone. A Remove of a shipmate who is already off the passage has nothing left to do, so it changes nothing and isn't refused.
- The person is told why, and keeps what they typed. Pressing again from an up-to-date screen works, and the retry of a press whose reply was lost succeeds, once.

### Levels
- A sailor holds the highest level that they were appointed to, or that two different qualified people support. Someone is qualified for a level if they hold it, or a higher one.
- Every level traces back to a manager's appointments. Sailors who vouch for one another in a circle gain nothing by it.
- A level falls as soon as what it rests on is taken away, and so does every level that rests on it.
- Only a manager makes, changes or ends an appointment, and never their own.

### References
- Nobody vouches for themselves, or in someone else's name.
- Nobody vouches above the level that they hold as they write.
- A reference comes from a passage that both sailors have confirmed they were on.
- Only its writer can withdraw or reword a reference. Its level, its passage and whom it's for never change.
- Once the words that everyone reads have changed, even by a space, the reference shows "reworded" beside its first date, with the Cape Town date of the latest such change. Changing only the advice, or saving the same words, shows nothing. Rewording adds no logbook entry, and any that was done before these dates were kept isn't marked.

### Passages
- A passage is logged only after it has arrived, going by the date in Cape Town. A year before 1900 is refused, as a slip for one in this century.
- Whoever logs a passage was on it, and can't come off its crew.
- Only you can confirm that you were aboard, or take that back.
- Once a shipmate has confirmed a passage, it can't be deleted, and only a manager can correct it.
- Nobody is on two passages at once, so no miles count twice. One may begin on the day that another ends.

### Deliveries
- Only a manager plans, changes, cancels or restores a delivery, or offers its places.
- A delivery's details are within a passage's limits. When it's first planned, it departs today or later, by the date in Cape Town.
- It has one to eight places. The first is the skipper's, which needs coastal or ocean skipper and is never removed. Only an empty place has its level changed or is removed.
- A place is offered only to someone eligible: they're in the firm, are qualified for it, have no other place or offer on that delivery, and haven't accepted another open delivery at the same time. Dates clash as passages' do. An offer books nobody.
- Only you can accept a place for yourself, and only while you're eligible, and so qualified for it. It's refused if the details or your place have changed since you were shown them.
- Nobody ever holds accepted places on two open deliveries at once, or two places on one.
- A new date of departure, port of departure or destination turns acceptances back into offers, and empties the place of anyone who has left. Any other change keeps them, and is refused if it would double-book someone.
- Someone who has left, or whose invitation was deleted, has no offers.
- An open delivery is "At risk" if anyone who has accepted has left or is no longer qualified for their place, which they keep. It's "Ready" exactly when every place is accepted by someone who is in the firm and qualified for it now. Otherwise it "Needs crew".
- Risk never forbids a withdrawal or an appointment.
- Only whoever has accepted the skipper's place logs a delivery. That makes one passage, under all the rules for passages, which names the others who accepted and are still in the firm. Or else it links to a passage that she has confirmed and chosen, whoever logged it, and changes nothing about that passage or anyone's miles. The app never chooses for her.
- No passage belongs to two deliveries.
- A logged or canceled delivery keeps showing who had accepted. It books nobody, has no offers and never changes, except that it shows as "Canceled" once its passage is deleted, and that one which shows as "Canceled" can be restored.
- Only a delivery that shows as "Canceled" is restored. It's then an ordinary open one, with the details and places that it had, even if its dates have passed. Offers that ended stay ended, and a deleted passage stays deleted.
- Restoring gives back every place that had been accepted, even to someone who has left or is no longer qualified, and gives nobody any other. It's refused if it would double-book someone, even a sailor who has left.
- Deliveries move no level, count no miles, send no mail and add nothing to the logbook.

### Who sees and does what
- A visitor can only join or sign in.
- Someone who has joined waits for a manager to let them in. Until then they see and change nothing but their own account.
- A sailor sees every profile, passage, delivery, reference and appointment, and the logbook. They edit their own profile, log passages and write references.
- A manager does all that a sailor does, and also appoints, invites, lets people in and marks them as having left. Only managers see email addresses.
- Only someone who is in the firm now is made a manager.
- Coming back to the firm never makes anyone a manager. Whoever is let back in is a sailor, whenever they left, with their level untouched. Make manager then works as usual.
- Only you can edit your profile. A manager can't, even by inviting your address again under another name.
- You can't take the name of someone who is or was in the firm, and a manager can't invite or let in anyone who has one. Case, extra spaces and the choice among the apostrophes ', ‘ and ’ don't make a name different. A new name can't have a hidden character, apart from the joiners that some scripts need, which don't make it different either. Names that are already saved stay.
- The private advice in a reference is read only by its writer and the sailor that it's for, and not by a manager. Nobody else can tell that it has changed.
- Every appointment, reference and withdrawal goes in the logbook, with who did it and whose levels it moved. Nobody can alter it, and no entry is lost or comes to name another person.
- Someone who has accepted an invitation, or joined by themselves, is never deleted.

## Other rules
- For a late press, each of these is one thing, and a change to one doesn't stop a press about another:
  - Someone's role, status and invitation. An invitation goes by its address, even once it has been deleted.
  - Someone's profile.
  - A sailor's appointment.
  - One writer's reference for one sailor from one passage, with its words and advice.
  - A passage's details. Its Delete is also stopped if a delivery has since been logged as it.
  - One sailor's berth on a passage: whether they're named, and whether they've confirmed.
  - The passage that a sailor logs for a pair of dates. A late Log a passage is refused if they've since deleted one with the same dates.
  - A delivery, and each of its places, as below.
- Plan a delivery and Add a place are always about a new one, so a late one is saved, even if one like it has since been made and then canceled or removed.
- Saving a profile, a reference's words or a passage's details counts as a decision even if nothing was changed.
- If a refused press's dialog has gone, along with its reference or passage, what was typed is quoted in a notice.
- Anyone with a level may vouch, up to that level, and not only a skipper.
- A reference for a level supports the lower levels too.
- If a writer's level falls, their references stay, and count only up to the level that they hold now. If they get the level back, so do the references.
- A manager can't strike out a reference, or a level that was earned by references, even when the writer has left. They can only change the appointments that a chain rests on.
- A sailor writes one reference for each shipmate on each passage. All of them stand until they're withdrawn, but one writer only ever counts as one person.
- A withdrawal or an appointment is stopped if its preview is out of date. That includes its list of the accepted places, on open deliveries, whose sailors would stop being qualified, which leaves out anyone who is unqualified already. A new reference is saved anyway.
- An appointment is a floor: references can raise an appointed sailor above it.
- Miles and passages count on a profile only once that sailor has confirmed them.
- You can't take back that you were aboard while a reference by you or for you comes from that passage.
- The first screen prompts you to vouch for shipmates below your own level, for 90 days after a passage. Any other reference can be written from the passage or the profile, at any time.
- A dialog that you're typing in stays open until you save it, cancel it or press Escape, unless its whole screen goes.
- What's typed in Log a passage stays on the device, for that account, until it's logged, canceled or discarded, or is left for six months. It comes back after a reload or a sign-out, but shipmates have to be picked again. Plan a delivery keeps its typing in the same way.
- Miles are as the crew logged them, and make no difference to a level. They need no witness: a passage with nobody else aboard counts, up to 30,000 miles in a day, and a manager can't delete it.
- A manager can correct a passage that they sailed themselves. No correction is logged.
- There can be several managers, and two can appoint each other. The logbook doesn't say who was made a manager.
- Only the manager, who invites or lets in each account, stops one person from having two.
- Nobody approves a new name. One that copies another in look-alike letters, such as a Cyrillic "о", is accepted, and one that has been given up can be taken at once. Old references and logbook entries show today's names.
- Anyone can join, and the only limit on an account's use is Stet's, of 100,000 retryable saves a day.
- A manager whom the server's settings add is called Manager, or Manager 2 and so on if that's taken.
- Anyone who has confirmed a passage can name more shipmates, or remove one who hasn't confirmed.
- A passage lasts at most a year, and two with the same dates count as being at once.
- The app stops showing a withdrawn reference's words, and doesn't destroy them. They linger on the server's disk and in backups, and for a day the writer's own retry of a rewording gets them back. The logbook keeps who withdrew it, and whose levels fell.
- Someone who has left can't sign in, be appointed or be named on a new passage. Their profile stays, leaving doesn't change their level, and their references go on counting.
- Someone who has left can still be vouched for, from a passage that they had confirmed. The first screen prompts for it, and their level can rise.
- An invitation that's sent again has the role that was given last.
- A manager can delete anyone who has never accepted their invitation, even if they're marked as having left, once any appointment of theirs has been ended. Delete asks first. They go from every list and passage, their link stops working, and their name and address are free. Whoever takes either inherits nothing. The server keeps the address, to stop a late invitation, and never shows it.
- The logbook keeps a deleted invitee's entries under their name, marked "invitation deleted", with no link to a profile.
- Logged and canceled deliveries are listed after the open ones, with the latest departure first. An open one stays open after its dates have passed, until it's logged or canceled, and a manager may move it into the past.
- Everyone in the firm sees who has been offered a place. Only managers see who is eligible. A manager can offer a place to themselves, or to an invitee who has yet to sign in.
- Any change to the spelling of the port of departure or the destination makes it a new port.
- An offer stays when its sailor stops being eligible, and puts nothing at risk. They can accept it once they're eligible again.
- Whatever is pressed about a place is refused if that place has changed since it was shown, even if it has changed back. Changes to other places stop nothing, and changes to the details stop only Accept, Cancel, Restore and a form that has them.
- Cancel and Restore ask first. They, Change details and Log delivery are refused if the delivery has been restored, or its details changed, since it was shown.
- A logged delivery keeps the details that the manager planned, and its passage has the skipper's corrections. So one that's restored after its passage was deleted has the planned details.
- Passages book nobody. One that clashes with a delivery only stops the skipper from logging it as a new passage, or a shipmate from confirming that.
- When the dates in Log delivery clash with passages that the skipper has confirmed, she's shown those that no delivery links to, latest first, even if her dates haven't arrived yet. Choosing one drops the corrections that she typed, and is refused if its details aren't those that she was shown. "None of these" takes her back to the form.
- A skipper can come off a shipmate's passage that she chose as her delivery's, as anyone can. The delivery stays Logged, and still links to it.
- A table's search finds the rows that have every word, going by what they show, apart from their buttons. It also finds a departure or an arrival as 2027-03-10 and a number without its comma, and still reads a column that the person has hidden.
