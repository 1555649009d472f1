# Vouched For at Sea

Crew references for a Cape Town yacht delivery firm. A manager appoints a few senior sailors. After a passage, shipmates say what level each other are ready for, and the app awards the highest level that two qualified people support. Each profile draws the chain of references back to the appointments. Before anyone vouches, withdraws or appoints, they're shown whose levels will move, and a logbook records it afterward. The manager plans deliveries and offers their places to qualified sailors, and is warned when a fallen level or someone's leaving puts one at risk. A canceled delivery can be restored, with its crew, and a sailed one is logged as a new passage or as one that its skipper has already confirmed. NOTES.md has the rules.

    ADMIN_EMAIL=you@example.com ADMIN_PASSWORD=a-long-password stet run --watch

Open http://127.0.0.1:8081 and sign in with those, as the manager. Invite sailors under People, or let in those who have joined, and appoint at least two of them. `stet run` prints each mail in place of sending it. With no settings the server still starts, but newcomers wait until there's a manager. It needs Node 22.15 or later, and one test needs Python 3.9.

    stet prove              # proves the claims
    stet test --scripts     # runs the tests, and the built server too

Start reading at src/rating.stet, which works out the levels. src/state.stet has the tables and their rules, and src/access.stet says who may do what. src/crewing.stet says who is eligible for a delivery, and src/readiness.stet whether it's ready. src/revisions.stet stops a late press. The screens are in site/src/.

## What's proved
Each proof is about requests that finish, and takes Stet's store and accounts on trust. Three things that several rules rest on are only tested:
- The page: that it shows what the server sends, and tells the server truly what you were shown.
- Who is a manager: that only a manager makes another, and that one who has left can't sign in.
- Today's date in Cape Town.

Of the levels that are worked out from the saved appointments and references:
- Every level is an appointment, or rests on references by two different people who hold it, in a chain that ends at appointments.
- Nobody is denied a level that they were appointed to, or that two qualified people support.
- A circle gains nothing by vouching for one another. If none of them was appointed to a level or above, none holds it unless two qualified outsiders support one of them.
- The references that you write never raise your own level, and a new reference never lowers anyone's.
- Those are the levels that the server sends for the crew list and for the sailor on a profile, and that limit what each person may vouch for.
- The chain that's sent for a profile starts at that sailor. Each link is a saved appointment, or cites standing references by two different qualified people, and every branch ends at an appointment.

Of every change that the server can save:
- Nobody vouches for themselves, in someone else's name, or above their own level.
- A reference is written only from a passage that both sailors have confirmed.
- Only its writer withdraws or rewords a reference. Its level, its passage and whom it's for never change, and withdrawing it removes its advice.
- A reference is marked as reworded, with the time, exactly when its public words change. Showing that mark is only tested.
- Only a manager lets someone in or changes an appointment, and never their own appointment.
- Whoever is let in, or let back in, is made a sailor in the same change.
- Someone who is waiting to be let in changes nothing but their own account. Nobody who is waiting or has left is appointed, or named on a passage.
- Nobody edits someone else's profile, not even a manager.
- Only you can confirm that you were aboard, or take that back. That deleting a passage or an invitee takes away nobody else's confirmation is checked on every call.
- Nobody is given the name of someone else in the firm. Which spellings count as the same name, and which characters are refused as hidden, is only tested. Names that are already saved stay as they are.
- Nobody ends up confirmed on two passages at once, going by the dates that were logged.
- No passage is saved with an arrival after today, or a year before 1900.
- Each appointment, reference and withdrawal adds one entry to the logbook, with the right people, deed and time, and just the levels that it moved. No other entry is added, and none is changed or removed. That the logbook shows what was saved, under the right names, is only tested.
- An account is deleted only by deleting its invitation. That person is left with no appointment and on no passage, and their name is kept for the logbook. That someone who has accepted can't be deleted is only tested.

Of deliveries, through every change that the server can save:
- Nobody ends up with accepted places on two open deliveries at once, or with two places or offers on one.
- Only you accept a place for yourself, and only while you're in the firm and qualified for it. Once you've accepted, nobody else can change the level that it needs without taking you off it.
- Nobody but a manager plans, changes, cancels or restores one. A sailor can only accept or let go of their own place, or log a delivery.
- A new one departs today or later, and nobody stays accepted through a new date of departure, port of departure or destination.
- Only whoever has accepted the skipper's place logs one, and it then links to a passage that they're confirmed on. A new passage's details, and who else is named on it, are only tested.
- No delivery is linked to a passage that another links to.
- Logging or canceling one keeps its details and who had accepted. After that it changes only by being restored, and none is removed.
- Only one that shows as Canceled is restored. It keeps its details and places exactly, so nobody gains a place or an offer, and those who had accepted have theirs back, even if they've left.

Of what the server sends about deliveries:
- A delivery is Ready exactly when it's open and every place is accepted by someone who is in the firm and qualified for it now.
- It's At risk exactly when it's open and someone who accepted has left or is no longer qualified. A manager's Home has every such delivery.
- It's Canceled exactly when it was canceled or its passage has been deleted.

Those hold in the list, on a delivery's own screen and on Home. The other two statuses are only tested. So are the details and crew that are sent, who is named as the risk, and that none is missing from the list or from your own deliveries.

Of late presses:
- Every change to someone's status or profile, an appointment, a passage's details or a sailor's berth raises that thing's revision, and so does writing or withdrawing a reference. Rewording one changes its count. No revision is ever lowered. Logging or deleting a passage, or deleting an invitee, doesn't count the berths that come or go with it.
- The check of a revision refuses a press exactly when there has been a later decision. Nothing raises one without that check, apart from deleting a passage or an invitee, withdrawing a reference and choosing a delivery's passage.

That each button brings the revision that was shown, that those four and rewording have their own checks, and that a delivery's revision is raised, are only tested.

Of single requests:
- Choosing a passage links the delivery to the one that was chosen, and leaves passages, crews, references and the logbook alone. Which passages are offered is only tested.
- Make manager refuses anyone who is waiting, was turned away or has left.
- Accept succeeds only if the details and the place are those that you were shown.
- A manager's Restore succeeds exactly when the delivery shows as Canceled, is the version that they were shown, and would double-book nobody. It leaves levels, passages and the logbook alone. That it sends no mail is only tested.
- An invitation sets the role that it names, even when it's sent again.
- An "I wasn't" that you pressed while unconfirmed is refused if you've since confirmed the passage.

Of a reference's private advice, and its count of rewordings:
- Only three requests read the advice: opening a profile, opening a passage and rewording. Withdrawing and its preview read the count too.
- Their replies and refusals give nothing of either away, except to its writer and the sailor that it's for. That doesn't cover how long a reply takes.
- Changing only the advice changes nothing but those two.

## What's only checked or tested
These rules in src/state.stet are checked on every change, and aren't proved: nothing makes a manager of someone who isn't in the firm, each change of role raises a revision, a passage that a shipmate has confirmed is changed only by a manager, whoever logged a passage stays on its crew, nobody comes off a passage that their reference rests on, no crew is left without its passage, no account is given a deleted invitee's id, a delivery has one to eight places and begins with a skipper's (which is in src/rows.stet), and only an open delivery has offers, and only for people in the firm.

The rest is tested:
- That fair requests succeed, and that miles add up. src/model.tests compares the server with a plain model, on generated stories of passages, references and appointments.
- Who is eligible for a place, that only an empty one is altered or removed, which places a preview names, and that deliveries leave levels, miles, mail and the logbook alone. src/delivery_model.tests compares the server with a plain model of crewing, changes, risk, logging, choosing a passage and restoring.
- That a late press is refused and keeps its typing, and then works when it's pressed again. src/late_presses.tests holds up each of 29 presses against each decision about the same thing, and against decisions about others.
- That each word in each table finds the rows that show it.
- That visitors, newcomers and those who have left see nothing of the firm, and that only managers see email addresses.
- That no other route gives advice away, whether it's written, reworded or withdrawn. Advice is private from the app's users, and not from whoever can read the server's disk or its backups, where a withdrawn reference's words may linger.
- That previews are right, that a chain shows nobody but those it rests on, that the other replies show the right levels, and all that the page does with a reply, including the chain's drawing.
- That neither someone else's change nor a stray click closes a dialog that you're typing in, that Log a passage and Plan a delivery keep their typing through a reload, and that the screens about deliveries fit a phone that's 320 pixels wide.
- That no request gets an error in place of a reason. A search sends 2,000 generated requests, and gets every write to save except setting a password, accepting a place and logging a delivery in either way, which have scenes.

Scenes cover stale screens, races, lost replies and crashes. test/large_firm.py runs 100 sailors, about 1,900 references and 320 fully crewed deliveries through the built server. Every request works the levels out afresh, and the slowest takes about 30 ms at that size.

## Limits
- Nothing can show that two accounts aren't the same person, so a manager has to check that.
- Look-alike letters, such as a Cyrillic "о", can copy a name, so a manager has to watch for that too.
- Miles need no witness. A passage with nobody else aboard counts as it was logged.
- A withdrawal or an appointment sends its preview back, so one that would put more than about 9,000 places at risk is refused as too large.
- Managers can demote or remove each other.
- One account's saves can hold much of the server's memory for a day: about 270 MB, at Stet's limit of 100,000 saves. Anyone can join and do that, even before they're let in. To make joining by invitation only, set `anyone_may_join` to false in share/joining.stet, build the app again, and turn away anyone who is still waiting.

## Stet's parts
The page uses the look, data_table, zoomable, dialog, toasts, tabs, combobox, drafts, avatar and icons. It leaves out tree_view, since a chain isn't a tree: one skipper often backs several people in it, and a tree would repeat all that's under them. A passage's crew, a delivery's places and the logbook are short lists that nobody sorts, so they aren't tables. Those eligible for a place are a list and not a combobox, since the manager has to see them all, in order of level.

## Putting it online
Stet's pages are experimental, and `stet doc KNOWN.pages` lists their known bugs.

For a hosting service, run `stet release --verify --target x86_64-linux-gnu` and then `stet deploy docker`, which adds a Dockerfile and out/backup. Ship everything in out/, and give it these settings. `stet doc DEPLOY BACKUPS` has the rest.
- HOST=0.0.0.0 serves other machines, and PORT is 8080 by default. HOSTS lists the names that people call it by, separated by commas, such as notes.example.com or a router's nas.lan or nas.fritz.box. The server refuses any other, apart from an address or a local name such as localhost.
- STET_BEHIND_PROXY=https says that a proxy in front of it handles TLS. With no proxy, as on a local network, set it to `none`. Passwords and cookies then travel unencrypted.
- DATA is the folder that it saves in, which has to be on a disk that lasts. After the first start, set DATA_THERE=1, so that it won't start empty if that disk is missing. Back it up with `out/backup --from FOLDER --to NEW_FOLDER`, and never with cp.
- ADMIN_EMAIL and ADMIN_PASSWORD add a manager. Use an address that's yours, since its mail can reset the password. If no manager can sign in, a new address adds another.
- SMTP is the mail relay's HOST:PORT, and SMTP_LOGIN is user:password@HOST if it needs a login. MAIL_FROM is the sender's address, and SITE_URL is where a mail's links lead.
