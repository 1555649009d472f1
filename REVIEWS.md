# Reviews

## 9 January 2027, at 5aa4b49

### What was tried
- **The built server:** visitors and newcomers asking for the firm's records, joining at an invited address, odd names, addresses and dates, ADMIN_EMAIL set to someone's address, a kill and a restart, and a store that was cut short, on which it refuses to start. Of 60 races between Restore and a clashing Accept, just one succeeded each time.
- **Size:** 120 sailors and 4,300 references, in one chain that was written backward. The slowest request that was timed took about 100 ms, and the logbook's pages gave each of its 4,562 entries once.
- **The page, in scenes and in Chromium:** changes made while a question or a form is open, double clicks, Back, drafts through a reload and a lost reply, slow requests, a far time zone, and whether an outsider's open screen hears of a change to private advice.

Nothing was found wrong in working out levels, or in crewing, canceling or restoring a delivery.

### Bugs
All three are a manager's slow press undoing a later decision, with no warning. The owner called that a fault for a slow "I wasn't", and the app stops it for places, Cancel and Restore. They need a request to be held up while a manager acts elsewhere, so they'll be rare.

Each was seen in a scene with `sample_firm()`. Marike presses in a tab with `set_network(:late_request(20s))`, does the rest elsewhere before that request arrives, and waits two minutes.

**1. A slow press gives back a manager's powers.**
- **Input:** She presses Make manager for Tom, and agrees. In a second tab she makes him a manager, and then a sailor again.
- **Right answer:** The first press is refused, and Tom stays a sailor, which is what she decided last.
- **What happened:** Tom is a manager, who can appoint anyone else and remove her. The logbook doesn't record roles, so only People shows it.
- He also ends up a manager if, in the second tab, she marks him as having left and lets him back in, which should leave him a sailor.
- So does an invitee. She invites Ann as a manager in the slow tab, and then invites her again as a sailor. Ann is a manager, though NOTES.md says that an invitation has the role that was given last.

**2. A slow Let in undoes a later Mark as left.**
- **Input:** Tom has left. She presses Let in. In a second tab she lets him in, and then marks him as having left.
- **Right answer:** The first press is refused, and Tom stays out, which is what she decided last.
- **What happened:** Tom is Active, and so back in the firm.

**3. A slow appointment brings back one that was ended.**
- **Input:** She saves Zanele's appointment as ocean skipper. In a second tab she makes the same appointment, and then ends it, which leaves Zanele unrated.
- **Right answer:** The first press is refused as out of date, since the appointment has changed twice after its preview. Zanele stays unrated.
- **What happened:** Zanele is an ocean skipper again. The built server also answers 200 to that request.

### For the owner to decide
Each of these was tried, and follows the rules as they're written.
- **Should someone who has left stop a Restore?** Petrel is canceled, Zanele accepts Skua for the same days, and she then leaves the firm. Restore is refused with "Zanele Nkosi is booked on Skua then", and she can't be taken off Petrel while it's canceled. This bears on the open question in NOTES.md.
- **Should a sailor be able to step off a canceled delivery?** Giving up the place is refused. So someone who has made other plans is booked again by a Restore, with no mail, and the delivery shows as Ready.
- **Should a stray space count as a new port?** Changing "St Helena" to "St Helena " turns all three acceptances into offers, though the screen shows the same destination.
- **Should a manager be able to undo a wrong Log delivery?** Two months before Petrel departs, its skipper, who is no longer qualified, logs it as another yacht's day trip in 2019. Petrel is Logged, and its warning goes from the manager's Home. She can neither restore it nor delete the passage, so she has to ask the skipper or plan it again.
- **How does someone who was turned away come back, once their name is taken?** Let in is refused for the name, they can't sign in to change it, and their address can't be invited or deleted. They need another address, or their namesake has to take a new name.

## 9 January 2027, second review, at 40c5c0a
The code is the same as in the review above, so this one looked elsewhere.

### What was tried
- **Accounts:** invitation and reset links after a week, a leaving, a refused second invitation and a new password, and restarts once ADMIN_EMAIL's manager had been demoted or had left.
- **Private advice:** half-written references through a reload and Back, a session that ends under an open dialog, the next person at that browser, and the HTML that the server draws for six kinds of reader.
- **Releases:** data from the first release came through an upgrade unchanged, and that release refused to start on today's data. `stet release` passes. `--verify` and out/backup weren't tried, since their tools aren't installed here.
- **The page:** each table's search, miles typed in three locales, markup in text, a restart or an outage under an open dialog, a second click, tap or Enter as rows move up, a small phone and dark mode. With 150 sailors and 3,500 references, a chain of 124 cards and a profile with 1,030 references each showed within a second.
- **Slow presses** on the buttons that the first review doesn't list.

Nothing was found wrong in working out levels, or in who can read what.

### Bugs
Bugs 1 to 5 are of the kind above, in five more places, three of which are a sailor's. So they'll be rare too. Each was seen in a scene with `sample_firm()`. The first press is made in a tab with `set_network(:late_request(20s))`, the rest is done from another device before it arrives, and the result is read two minutes later. The right answer each time is that the slow press is refused, and the later decision stands.

**1. A slow Save reference brings back a withdrawn reference, and the level with it.**
- **Input:** Lerato saves a reference for Zanele as deckhand, from Dassie's passage. On her phone she writes it again, and then withdraws it, which leaves Zanele unrated.
- **Right answer:** Zanele stays unrated, since Lerato has taken her support away.
- **What happened:** Zanele is a deckhand, on Lerato's word. From a second tab of the same browser, in place of a phone, the slow press was refused.

**2. A slow Change details sends a crewed delivery somewhere else.**
- **Input:** With `crewed_petrel`, Marike changes the destination to Rio. Elsewhere she makes the same change, and then changes it back to St Helena. All three accept again, and it's Ready.
- **Right answer:** It stays Ready for St Helena. NOTES.md says that changes to the details stop a form that has them, and there have been two.
- **What happened:** Petrel is bound for Rio, and needs crew.

**3. A slow rewording publishes words that their writer took back.**
- **Input:** Thandi rewords her reference for Lerato to "Drunk". Elsewhere she makes the same change, and then puts the first words back.
- **Right answer:** The first words stay.
- **What happened:** The reference says "Drunk", for the whole firm to read.

**4. A slow Mark as left undoes a later Let in.**
- **Input:** Marike marks Tom as having left. Elsewhere she does so again, and then lets him back in.
- **Right answer:** Tom stays Active.
- **What happened:** Tom has left.

**5. A slow "I wasn't aboard" undoes a later confirmation.**
- **Input:** Lerato, who has confirmed Albatross's passage, presses "I wasn't aboard" and agrees. Elsewhere she comes off it, Anika names her again, and she confirms.
- **Right answer:** She stays on the crew. The owner called this a fault for a press that was made while unconfirmed.
- **What happened:** She's off the crew.

**6. A table's search misses words that the table shows.** This is minor, but it happens every time.
- **Input:** Start from `sample_firm()` and `crewed_petrel`, invite Ann Smit, and mark Zanele as having left. Search People for "Invited", "Has left" and "Active", Crew for "Unrated" and "Appointed", and Deliveries for "Mar 24", which is Petrel's arrival.
- **Right answer:** The rows that show those words, as a search for "At risk", "Ocean skipper" or "Mar 10" gives.
- **What happened:** "Active" lists Ann, whose status reads Invited, and the other five find nothing. So a manager who looks for unanswered invitations is shown none.

### For the owner to decide
Each of these was tried, and follows the rules as they're written.
- **Should a delivery be linked to a passage that was logged the ordinary way?** Home offers Petrel's skipper "Log a passage", while Log delivery is only on Petrel's own screen. She uses the first, and Lerato confirms. Log delivery is then refused with "You were aboard Petrel then", and the passage can't be deleted. Petrel stays Ready, until the manager cancels a delivery that was in fact sailed, or the shipmates come off the passage so that it can be deleted.
- **Who logs a delivery whose skipper has left?** Anika sails Petrel, and is marked as having left before she logs it. Neither the manager nor the crew can log it, so it stays At risk. Anika has to be let back in to log it.
- **Should a manager be able to join two records of one passage?** Anika and Lerato each log the same trip. Tom confirms Anika's, Zanele confirms Lerato's, and each is vouched for. The two halves can't confirm each other's record, so can't vouch for each other, and the manager can't delete either. One half has to withdraw its references and start again.
- **Should People show that an invitation's link is dead?** It still says Invited once the week is up. Marking an invitee as having left and letting them back in also ends their link, and sends no new one. Inviting them again mends both.
