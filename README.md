# Vouched For at Sea

This is a web app in which a Cape Town yacht delivery firm keeps its crew references. It rates each sailor as a deckhand, a watch leader, a coastal skipper or an ocean skipper, and shows why.

A manager appoints a few senior sailors to their levels. After a passage, shipmates write references that say what level each other are ready for, and the app awards the highest level that two qualified people support. Each profile draws the chain of references back to the appointments. Before anyone vouches, withdraws or appoints, they're shown whose levels will move, and a logbook records it afterward.

The manager also plans deliveries and offers their places to qualified sailors. The app warns the manager when a fallen level or someone's leaving puts a delivery at risk. Once it has been sailed, its skipper logs it as a passage.

SPEC.md is the owner's brief, NOTES.md has the rules in full, and AGENTS.md tells a programmer where things are.

## Earning a first level
You need Stet, and Node 22.15 or later. Start the server from this folder. It saves in data/, and prints each mail in place of sending it.

    ADMIN_EMAIL=you@example.com ADMIN_PASSWORD=a-long-password stet run

1. Open http://127.0.0.1:8080, and sign in with that address and password. You're the manager.
2. Under **People**, invite Pieter, Thandi and Anika as sailors, at pieter@example.com, thandi@example.com and anika@example.com. The server prints a link for each of them.
3. Under **Appointments**, pick Pieter in **Appoint someone**, choose **Ocean skipper** and press **Save appointment**. Do the same for Thandi.
4. Open Anika's link, and set the password `a-long-password`. Press **Sign in with it**, and sign in with her address.
5. Press **Log a passage**. The yacht is Southern Cross, which sailed 5700 miles from Cape Town to Tortola, between 2 February and 16 March 2026. Pick Pieter and Thandi as shipmates, and press **Log passage**.
6. Sign in as Pieter, by way of his own link. On Home, open **Cape Town to Tortola**, and press **I was aboard**.
7. Press **Vouch** beside Anika, choose **Watch leader**, write what you saw and press **Save reference**. She's still unrated, since a level takes two people.
8. Repeat steps 6 and 7 as Thandi. This time the form says "Anika: Unrated → Watch leader" before you save it.
9. Press Anika's name. Her profile says that she's a watch leader, and its **Chain of trust** leads through Pieter's and Thandi's references to your two appointments.

People can also create their own accounts, and then wait for a manager to let them in under **People**. With no settings the server still starts, but nobody can be let in until there's a manager.

## What's proved
A proof covers every input, and a test covers only those that it tries. A few rules are checked on every call, which means that the server saves nothing if one is broken. These two commands run the proofs and the tests, one of which needs Python 3.9.

    stet prove
    stet test --scripts

Each proof is about requests that finish, and takes Stet's store and accounts on trust. Several of them also rest on three things that are only tested:
- The page shows what the server sends, and tells the server truly what you were shown.
- Only a manager makes another, and one who has left can't sign in.
- The server knows today's date in Cape Town.

### The brief's rules
All of these are proved.
- **Nobody vouches for themselves,** in someone else's name, or above their own level.
- **Only its writer withdraws a reference,** or rewords it.
- **A reference comes from a passage** that both sailors have confirmed.
- **Only a manager changes an appointment,** and never their own.
- **Nobody is denied a level** that they were appointed to, or that two qualified people support.
- **Every level traces back to the appointments.** It's an appointment, or rests on references by two different people who hold it, in a chain that ends at appointments.
- **A circle gains nothing by vouching for one another.** If none of them was appointed to a level or above, none holds it unless two qualified outsiders support one of them.
- **The chain that's sent for a profile is true.** It starts at that sailor, each step is a saved appointment or cites standing references by two different qualified people, and every branch ends at an appointment.

### Levels, references and the logbook
- The levels above are those that the server sends for the crew list and for the sailor on a profile, and that limit what each person may vouch for.
- The references that you write never raise your own level, and a new reference never lowers anyone's.
- A reference's level, its passage and whom it's for never change.
- A reference is marked as reworded, with the time, exactly when its public words change.
- Each appointment, reference and withdrawal adds one entry to the logbook, with the right people, deed and time, and just the levels that it moved. No other entry is added, and none is changed or removed.

It's only tested that previews are right, that the other replies have the right levels, and that a chain shows nobody but those it rests on. So is showing the mark of a rewording, and showing the logbook as it was saved, under the right names.

### Private advice
- Only three requests read a reference's advice: opening a profile, opening a passage and rewording. Withdrawing and its preview also read how often it has been reworded.
- Their replies and refusals give nothing of either away, except to the writer and the sailor that it's for. That doesn't cover how long a reply takes.
- Changing only the advice changes nothing but the advice and that count, and withdrawing a reference removes its advice.

It's only tested that no other route gives advice away, whether it's written, reworded or withdrawn.

### People
- Only a manager lets someone in. Whoever is let in, or let back in, is made a sailor in the same change.
- Someone who is waiting to be let in changes nothing but their own account. Nobody who is waiting or has left is appointed, or named on a passage.
- Make manager refuses anyone who is waiting, was turned away or has left.
- An invitation sets the role that it names, even when it's sent again.
- Nobody edits someone else's profile, not even a manager.
- Nobody comes into the firm, or is renamed in it, under the name of someone who is or was in it. Names that an earlier release saved stay as they are.
- An account is deleted only by deleting its invitation. That person is left with no appointment and on no passage, and their name is kept for the logbook.

It's checked on every call that nothing else makes a manager of someone who isn't in the firm, and that no account is given a deleted invitee's id. It's only tested that someone who has accepted can't be deleted, that only managers see email addresses, and that visitors, newcomers and those who have left see nothing of the firm. So is which spellings count as the same name, and which characters are refused as hidden.

### Passages
- Only you can confirm that you were aboard, or take that back.
- Nobody ends up confirmed on two passages at once, going by the dates that were logged.
- No passage is saved with an arrival after today, or a year before 1900.

It's checked on every call that deleting a passage or an invitee takes away nobody else's confirmation, and that only a manager changes a passage that a shipmate has confirmed. The same goes for three rules about crews: whoever logged a passage stays on it, nobody comes off one that a reference rests on, and no crew is left without its passage. That miles add up is only tested.

### Deliveries
- Nobody but a manager plans, changes, cancels or restores a delivery. A sailor can only accept or let go of their own place, or log a delivery.
- Nobody ends up with accepted places on two open deliveries at once, or with two places or offers on one.
- Only you accept a place for yourself, and only while you're in the firm and qualified for it. Accept succeeds only if the details and the place are those that you were shown. After that, nobody else can change the level that it needs without taking you off it.
- A new delivery departs today or later, and nobody stays accepted through a new date of departure, port of departure or destination.
- Only whoever has accepted the skipper's place logs a delivery. It then links to a passage that they've confirmed, and that no other delivery links to.
- Choosing a passage links the delivery to that one, and leaves passages, crews, references and the logbook alone.
- Logging or canceling a delivery keeps its details and who had accepted. After that it changes only by being restored, and none is removed.
- A manager's Restore succeeds exactly when the delivery shows as Canceled, is the version that they were shown, and would double-book nobody. It keeps the details and places exactly, so those who had accepted have theirs back even if they've left, and nobody gains a place or an offer. It leaves levels, passages and the logbook alone.
- The server sends Ready exactly when a delivery is open, and every place is accepted by someone who is in the firm and qualified for it now. It sends At risk exactly when one is open, and someone who accepted has left or is no longer qualified. It sends Canceled exactly when one was canceled, or its passage has been deleted. That holds in the list, on a delivery's own screen and on Home, and a manager's Home has every delivery that's at risk.

It's checked on every call that a delivery has one to eight places and begins with a skipper's, and that only an open one has offers, and only for people in the firm.

The rest is only tested. That includes the other two statuses, the details and crew that are sent, who is named as the risk, and that no delivery is missing from the list or from your own. It includes who is eligible for a place, that only an empty one is altered or removed, and which places a preview names. It also includes a new passage's details and crew, which passages a skipper is offered, and that deliveries otherwise leave levels, miles, mail and the logbook alone.

### Late presses
A press is late if what it decides has been decided again since it was shown. The app numbers each thing's decisions with a revision, as src/revisions.stet explains.
- Every change to someone's status or profile, an appointment, a passage's details or a sailor's berth raises that thing's revision, and so does writing or withdrawing a reference. Rewording one changes its count. No revision is ever lowered. This leaves out the berths that come or go when a passage is logged or deleted, or an invitee is deleted.
- The check of a revision refuses a press exactly when there has been a later decision. Nothing raises one without that check, apart from deleting a passage or an invitee, withdrawing a reference and choosing a delivery's passage.
- An "I wasn't" that you pressed while unconfirmed is refused if you've since confirmed the passage.

It's checked on every call that a change of role raises a revision. It's only tested that each button brings the revision that was shown, that those four requests and rewording make their own checks, and that a delivery's revision is raised.

## How the rest is tested
The proofs mostly say what can't happen, so it's the tests that show that fair requests succeed. Everything that the page does is only tested too.
- src/model.tests compares the server with a plain model, on generated stories of passages, references and appointments. src/delivery_model.tests does the same for deliveries.
- src/late_presses.tests holds up each of 29 presses against each decision about the same thing, and against decisions about others. A late one has to be refused, keep its typing, and then work when it's pressed again.
- src/access.tests sends 2,000 generated requests, and none may get an error in place of a reason. It gets every write to save except setting a password, accepting a place and logging a delivery in either way, which have tests of their own.
- Scenes run the real page against the real server, through stale screens, races, lost replies and crashes. They check the example above, the chain's drawing, and that each word in each table finds the rows that show it. They also check that forms keep their typing, and that the screens about deliveries fit a phone that's 320 pixels wide.
- test/large_firm.py runs 100 sailors, about 1,900 references and 320 fully crewed deliveries through the built server. Every request works the levels out afresh, and the slowest takes about 30 ms at that size.

## Limits
- Nothing can show that two accounts aren't the same person, so the manager who invites them or lets them in has to check that.
- Nobody approves a new name, and look-alike letters, such as a Cyrillic "о", can copy one. A manager has to watch for that too.
- Someone who was turned away needs another address once their name is taken.
- People says Invited even when the link is dead. Inviting again sends a new one.
- Managers can demote or remove each other.
- Miles need no witness. A passage with nobody else aboard counts as it was logged, even at 30,000 miles in a day, and a manager can't delete it.
- A manager can't undo a wrong Log delivery, log a delivery whose skipper has left, or join two records of one passage.
- Nobody can step off a canceled delivery until it's restored.
- A stray space makes a new port, as does any other change to its spelling, so a delivery's crew have to accept again.
- Advice is private from the app's users, and not from whoever can read the server's disk or its backups. A withdrawn reference's words are no longer shown, but may linger there, and for a day the writer's own retry of a rewording gets them back.
- A withdrawal or an appointment sends its preview back, so one that would put more than about 9,000 places at risk is refused as too large.
- One account's saves can hold much of the server's memory for a day. That's about 270 MB at Stet's limit of 100,000 retryable saves a day, which is the only limit on an account's use. Anyone can join and do that, even before they're let in. To make joining by invitation only, set `anyone_may_join` to false in share/joining.stet, build the app again, and turn away anyone who is still waiting.

## Stet's parts
The page uses the look, data_table, zoomable, dialog, toasts, tabs, combobox, drafts, avatar and icons. It leaves out tree_view, since a chain isn't a tree: one skipper often backs several people in it, and a tree would repeat all that's under them. A passage's crew, a delivery's places and the logbook are short lists that nobody sorts, so they aren't tables. Those eligible for a place are a list and not a combobox, since the manager has to see them all, in order of level.

## Putting it online
Stet's pages are experimental, and `stet doc KNOWN.pages` lists their known bugs.

For a hosting service, run `stet release --verify --target x86_64-linux-gnu` and then `stet deploy docker`, which adds a Dockerfile and out/backup. Ship everything in out/, and give it these settings. `stet doc DEPLOY BACKUPS` has the rest.
- HOST=0.0.0.0 serves other machines, and PORT is 8080 by default. HOSTS lists the names that people call it by, separated by commas, such as notes.example.com or a router's nas.lan or nas.fritz.box. The server refuses any other, apart from an address or a local name such as localhost.
- STET_BEHIND_PROXY=https says that a proxy in front of it handles TLS. With no proxy, as on a local network, set it to `none`. Passwords and cookies then travel unencrypted.
- DATA is the folder that it saves in, which has to be on a disk that lasts. After the first start, set DATA_THERE=1, so that it won't start empty if that disk is missing. Back it up with `out/backup --from FOLDER --to NEW_FOLDER`, and never with cp.
- ADMIN_EMAIL and ADMIN_PASSWORD add a manager. Use an address that's yours, since its mail can reset the password. If no manager can sign in, a new address adds another.
- SMTP is the mail relay's HOST:PORT, and SMTP_LOGIN is user:password@HOST if it needs a login. MAIL_FROM is the sender's address, and SITE_URL is where a mail's links lead.
