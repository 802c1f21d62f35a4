# Notes

## Rules that must always hold
### Who may see and do what
- One server is for one team. Nobody joins without an invitation, and a visitor sees nothing.
- **Crew** see every poll and its log, and answer for the systems that they own.
- **A flight director** can also open a poll, take one over, and invite or disable crew. Only they see email addresses, as admins do.
- **An admin** can do all that a flight director can, and gives out the roles.

### Answers
- Only a system's owner answers for it. Neither the director nor an admin can.
- An answer is a no, or a yes with a start and a later end. Every yes expires.
- Only a system's latest answer counts.
- A no stands until the system's owner answers again, or undoes it.
- While a poll is open, an owner's no is never turned away for coming from an old screen.
- On a working connection, an owner's one press on No always saves a no in an open poll, whatever became of earlier presses. One press is never saved twice.
- A yes from an old screen never replaces an answer that its sender hasn't seen. Nor does an Undo.
- Undo puts back exactly the yes that the no replaced, and never a longer one.
- No Undo is accepted after its five minutes.

### The shared window
- The window is exactly the moments at which every system's yes holds.
- If the yeses share no moment, the board names each one that runs out before another begins, once, against only the latest start.

### The go
- Only a poll's director records a go, and only while the server's time lies inside every system's latest span.
- A no that was saved a moment earlier blocks the go, whatever the director's screen shows.
- A screen says "Go for launch" only while a go stands, by a board that the server read in the last 15 seconds. If it can't tell, it says "Go not confirmed". Otherwise, an open poll that has had a go says "Hold".
- The headline and any Hold show without scrolling, whichever way a phone is held. README.md gives the least sizes.
- A go stands only for as long as every system stays ready. After any break, it takes a new go.
- No go is recorded, or stands, unless every system's yes lasts beyond its launch's due end, which is one launch length after the go.
- The board offers a go exactly when the answers, length and time allow one.
- Only the director of an open poll changes its launch length.

### No way round an answer
- No poll is opened while another is open, even by two directors at once.
- No system is ever dropped from a poll.
- The director can't take a system away from an owner whose answer is on the board, by any run of changes. It stays that owner's even once their yes has been ended by disabling them.
- A poll's director never makes someone else's system their own by a handover.
- A yes counts only while the person who gave it owns the system, and one that has time left ends if their account is disabled. A no outlasts both.

### The record
- Every change to a poll is logged, with who made it, when, and what it was. Nothing is logged that wasn't saved, and the log is never edited.
- A closed poll never changes.
- A poll that this build closes says that its last go had ended exactly when it had.
- A name that a board or a log shows never changes, and stays taken, even if its invitation is withdrawn.
- No name reorders the text around it, even one that an earlier build saved.

## Other rules
These are the ones that neither SPEC.md nor README.md gives.

### Polls
- A new poll's form offers the last one's systems, owners and launch length. The first one's offers a length of 0.
- The refusal to open a poll names the open one, and the page says so in place of the form.
- The director can add a system at any time, and may own one from its start.
- Any flight director can take over an open poll without its director's consent. A go that stands goes on standing.
- A go doesn't end the poll, which stays open until its director closes it. It can be closed as launched once it has had any go, since a launch is entered after the fact.
- The log is shown, searched and sorted 500 entries at a time.

### A yes and its form
- A yes holds from its start up to its end, but not at its end. So two that only touch share nothing.
- A yes is in whole minutes, can't have ended already, and lies within 30 days of now. It may have begun already.
- README.md's rule for a retyped time applies in a form that opened on a yes that hadn't run out. It applies even if the time is retyped as it was, or after a button such as Now has set it. An end that's left alone moves with the start, unless the form had to give it a day of its own.
- The form previews what the board will say, or else says that the end has passed. While a go stands, it says whether the yes would leave it standing or withdraw it.

### Sending a no
- Sending a reason saves a no too, and the reason stays in its field until the board shows it. A double click is two presses, and logs two noes.
- From a press on No, its card says that the no is being sent, and then, unless the board shows it saved, that it isn't confirmed. That stays until the owner dismisses it, or the board shows an answer of theirs that was saved after the press, from any device. It lasts through a reload, and shows by itself if the system has moved or the poll has closed.

### Undo
- After a no replaces a yes, its owner's card offers Undo on any device, with the times that one press would put back. It sits at the other side of the card from No, moves no button, and stays while the card warns of a later no.
- The offer ends exactly five minutes after the no was saved, or when the yes runs out. A handover or a disabling ends it for good, even if the system comes back or the account is enabled in time. Once the yes is back, a new no has five minutes of its own.
- A refused Undo says why, and saves nothing. One that's saved is logged as "Undid the no. Yes, 08:30 to 10:00.", with the yes's note.

### The launch length
- A poll's launch length is in whole minutes from 0 to 720, and is shown on its board.
- A change of length is refused if the poll has changed since its form opened.
- While no go stands and one is possible, now or later, it has to be recorded before the deadline, which is the window's end less the length. The timeline marks that and gives its time. With a length above 0 the outlook gives it too, and counts down to it once the window is open.
- A yes is short if it ends at or before the end of the earliest launch. While no go stands, that makes the headline "Window too short", on the board, the home screen and the yes form's preview, unless something outranks it. With a length above 0, the board then names each short yes with its owner and the end needed, whatever the headline. So does its card, unless it has run out.

### A go and its end
- A go is refused if anything in the poll has changed since the director pressed the button, even if all are still ready. A refusal names each system that falls short.
- With a length above 0, the confirmation, the go's log line and "Go for launch" give the due end, to the second. While the go stands, a new length moves its due end, still counted from the go. Once it no longer stands, none does.
- A go runs out with the first yes, and not at the deadline, so it grows when its yeses are lengthened in time. A new yes or length that leaves any yes ending at or before the due end is saved, and withdraws the go for good.
- The timeline marks the last go and its launch, up to the due end, in grey once it no longer stands. A closed poll draws it as it was at the closing, and Fit takes it in.
- Once a go has ended, its row, the closing form and the summary, of a scrub too, all say when it first stopped, and whether it ran out or was withdrawn. If it ran out, the next change to a system or to the length is logged with that time, and not as withdrawing it.

### Handovers
- An owner can hand their system to anyone on the team, including the director, but one that has a no only to someone who has accepted their invitation. The director can hand over someone else's only while it has no answer and no struck yes, and the form doesn't offer them to themselves.
- While the poll is open and the system is someone else's, an owner whom a director replaced is told on their board who moved it and who has it now. That goes by the log's latest line in which the system left them.

### Disabling an owner
- A struck yes is shown as ended by its owner's disabling, and not as no answer, until the system is answered for or handed over. A yes that runs out at that very moment isn't struck.
- A disabling is logged as ending their yeses if it strikes a yes or ends an Undo, and otherwise isn't logged.
- A disabled owner who had answered keeps the system. If they've really left, the director scrubs and opens a new poll.

### Names
- No two people have the same name, and nor do two of a poll's systems. Names are the same if they differ only in case, in the size of their spaces or in invisible characters. A name has to show something.
- A new name is refused with its reason if it holds U+2800, a line break, another control character such as a tab, or a direction control from U+202A to U+202E or U+2066 to U+2069. A saved one keeps working, and its invitee can be invited again by it, but a new poll can't take it over.
- With such an ADMIN_NAME, no admin is added, and the server's log says why. If ADMIN_NAME is taken, the new admin gets a number after it, as in "Admin 2".

### The screens
- The home screen says that an owner's answer is needed for each of their systems that has no answer, a yes that has run out, or someone else's no.
- An owner's board warns them 10 minutes before their yes runs out. The app sends no mail about polls.
- A yes gets one line in the outlook: clashes first, then those that have run out, then the other short ones. Past five such lines, the rest are folded behind a control that counts them. If more than three systems share the latest start, a clash counts them in place of naming them.
- A screen that hasn't heard from the server for 15 seconds says that it isn't live. Its outlook turns grey, but a Hold stays red.
- No answer, go, Hold or warning that the screen isn't live moves a No button. So an owner's cards come first, and the outlook, the form for a no's reason and the briefing follow them.
- An owner with more cards than the headline and a Hold leave room for scrolls the cards by themselves. On a phone that's about two upright, and one sideways, where the outlook is beside the cards and a director's buttons follow them.
- In a short window, a poll's title is cut to one line. On a phone that's on its side, the home screen starts with the open poll.

### Data from an earlier build
- A screen tells only what was saved. So an old poll may have a length of 0, a no with no Undo, a handover that names just the new owner, a go that "was later withdrawn" with no time, or a closing that doesn't say that its go had run out.
- If several polls are open, they all work, and none is opened until all are closed.
