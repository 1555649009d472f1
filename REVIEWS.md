# Reviews

## 9 January 2027, at 5aa4b49

### What was tried
- **The built server:** visitors and newcomers asking for the firm's records, joining at an invited address, odd names, addresses and dates, ADMIN_EMAIL set to someone's address, a kill and a restart, and a store that was cut short, on which it refuses to start. Of 60 races between Restore and a clashing Accept, just one succeeded each time.
- **Size:** 120 sailors and 4,300 references, in one chain that was written backward. The slowest request that was timed took about 100 ms, and the logbook's pages gave each of its 4,562 entries once.
- **The page, in scenes and in Chromium:** changes made while a question or a form is open, double clicks, Back, drafts through a reload and a lost reply, slow requests, a far time zone, and whether an outsider's open screen hears of a change to private advice.

Nothing was found wrong in working out levels, or in crewing, canceling or restoring a delivery.

### Bugs
All three are a manager's slow press undoing a later decision, with no warning. The owner called that a fault for a slow "I wasn't", and the app stops it for places, Cancel and Restore. They need a request to be held up while a manager acts elsewhere, so they'll be rare.

Each was seen in a scene with `sample_firm()`. Marike presses in a tab with `set_network(:late_request(20s))`, does the rest elsewhere before that request arrives, and waits two minutes.

**1. A slow press gives back a manager's powers.**
- **Input:** She presses Make manager for Tom, and agrees. In a second tab she makes him a manager, and then a sailor again.
- **Right answer:** The first press is refused, and Tom stays a sailor, which is what she decided last.
- **What happened:** Tom is a manager, who can appoint anyone else and remove her. The logbook doesn't record roles, so only People shows it.
- He also ends up a manager if, in the second tab, she marks him as having left and lets him back in, which should leave him a sailor.
- So does an invitee. She invites Ann as a manager in the slow tab, and then invites her again as a sailor. Ann is a manager, though NOTES.md says that an invitation has the role that was given last.

**2. A slow Let in undoes a later Mark as left.**
- **Input:** Tom has left. She presses Let in. In a second tab she lets him in, and then marks him as having left.
- **Right answer:** The first press is refused, and Tom stays out, which is what she decided last.
- **What happened:** Tom is Active, and so back in the firm.

**3. A slow appointment brings back one that was ended.**
- **Input:** She saves Zanele's appointment as ocean skipper. In a second tab she makes the same appointment, and then ends it, which leaves Zanele unrated.
- **Right answer:** The first press is refused as out of date, since the appointment has changed twice after its preview. Zanele stays unrated.
- **What happened:** Zanele is an ocean skipper again. The built server also answers 200 to that request.

### For the owner to decide
Each of these was tried, and follows the rules as they're written.
- **Should someone who has left stop a Restore?** Petrel is canceled, Zanele accepts Skua for the same days, and she then leaves the firm. Restore is refused with "Zanele Nkosi is booked on Skua then", and she can't be taken off Petrel while it's canceled. This bears on the open question in NOTES.md.
- **Should a sailor be able to step off a canceled delivery?** Giving up the place is refused. So someone who has made other plans is booked again by a Restore, with no mail, and the delivery shows as Ready.
- **Should a stray space count as a new port?** Changing "St Helena" to "St Helena " turns all three acceptances into offers, though the screen shows the same destination.
- **Should a manager be able to undo a wrong Log delivery?** Two months before Petrel departs, its skipper, who is no longer qualified, logs it as another yacht's day trip in 2019. Petrel is Logged, and its warning goes from the manager's Home. She can neither restore it nor delete the passage, so she has to ask the skipper or plan it again.
- **How does someone who was turned away come back, once their name is taken?** Let in is refused for the name, they can't sign in to change it, and their address can't be invited or deleted. They need another address, or their namesake has to take a new name.
