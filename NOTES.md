# Notes

## Open questions
None.

## Rules that must always hold
### Who may see and do what
- One server is for one team. Nobody joins without an invitation, and a visitor sees nothing.
- **Crew** see every poll and its log, and answer for the systems that they own.
- **A flight director** can also open a poll, take one over, and invite or disable crew. Only they see email addresses, as admins do.
- **An admin** can do all that a flight director can, and gives out the roles.

### Answers
- Only a system's owner answers for it. Neither the director nor an admin can.
- An answer is a no, or a yes with a start and a later end. Every yes expires.
- Only a system's latest answer counts.
- A no stands until the system's owner answers again, or undoes it.
- While a poll is open, an owner's no is never turned away for coming from an old screen.
- On a working connection, an owner's one press on No always saves a no in an open poll, whatever became of earlier presses. One press is never saved twice.
- A yes from an old screen never replaces an answer that its sender hasn't seen. Nor does an Undo.
- Undo puts back exactly the yes that the no replaced, and never a longer one.
- No Undo is accepted after its five minutes.

### The shared window
- The window is exactly the moments at which every system's yes holds.
- If the yeses share no moment, the board names each one that runs out before another begins, once, against only the latest start.

### The go
- Only a poll's director records a go, and only while the server's time lies inside every system's latest span.
- A no that was saved a moment earlier blocks the go, whatever the director's screen shows.
- A screen says "Go for launch" only while a go stands, by a board that the server read in the last 15 seconds. If it can't tell, it says "Go not confirmed". Otherwise, an open poll that has had a go says "Hold".
- The headline and any Hold show without scrolling, whichever way a phone is held. README.md gives the least sizes.
- A go stands only for as long as every system stays ready. After any break, it takes a new go.
- No go is recorded, or stands, unless every system's yes lasts beyond its launch's due end, which is one launch length after the go.
- The board offers a go exactly when the answers, length and time allow one.
- Only the director of an open poll changes its launch length.

### No way round an answer
- No poll is opened while another is open, even by two directors at once.
- No system is ever dropped from a poll.
- The director can't take a system away from an owner whose answer is on the board, by any run of changes. It stays that owner's even once their yes has been ended by disabling them.
- A poll's director never makes someone else's system their own by a handover.
- A yes counts only while the person who gave it owns the system, and ends if their account is disabled. A no outlasts both.

### The record
- Every change to a poll is logged, with who made it, when, and what it was. Nothing is logged that wasn't saved, and the log is never edited.
- A closed poll never changes.
- A poll that's closed says that its last go had ended exactly when it had. One that an earlier build closed keeps its words.
- A name that a board or a log shows never changes, and stays taken, even if its invitation is withdrawn.
- No name reorders the text around it, even one that an earlier build saved.

## Other rules
- All times are in UTC, by the server's clock.
- A yes holds from its start up to its end, but not at its end. So two that only touch share nothing.
- A yes is in whole minutes, can't have ended already, and lies within 30 days of now. It may have begun already.
- A typed time with no chosen day is the first such time since 8 hours ago, or for an end, since 8 hours before a start that's to come. So a start that has just passed is today's.
- In a form that opened on a yes that hadn't run out, a retyped time with no chosen day goes by README.md's rule, which weighs that day against the one that the form opened with. That holds even if it's retyped as it was, or after a button such as Now has set it. An end that's left alone moves with the start, unless the form had to give it a day of its own.
- The yes form's preview says that an end has passed, in place of what the board will say.
- The home screen says that an owner's answer is needed for each of their systems that has no answer, a yes that has run out, or someone else's no.
- A poll's launch length is in whole minutes from 0 to 720, and is shown on its board. A new poll's form offers the last one's, or 0, and polls from before there were lengths have 0.
- A change of length is refused if the poll has changed since its form opened. The log gives the old and new lengths. Saving the same length changes nothing.
- A refused go names each system that falls short. With a length above 0, the confirmation, the go's log line and "Go for launch" give the due end, to the second.
- While no go stands and one is possible, now or later, it has to be recorded before the deadline, which is the window's end less the length. The timeline marks that and gives its time. With a length above 0 the outlook gives it too, and counts down to it once the window is open.
- The earliest start is now, or the yeses' latest start if that's later. A yes is short if it ends at or before the earliest start plus the length, and the end that it needs is the first whole minute after that.
- While no go stands, a short yes makes the headline "Window too short", on the board, the home screen and the yes form's preview. That ranks after a no, a clash and a yes that has run out, and before waiting.
- With a length above 0 and no go standing, the board names each short yes with its owner and the end needed, whatever the headline. So does its card, unless it has run out.
- A yes gets one line in the outlook: clashes first, then those that have run out, then the other short ones. Past five such lines, the rest are folded behind a control that counts them. If more than three systems share the latest start, a clash counts them in place of naming them.
- While a go stands, the yes form's preview says whether the yes would leave it standing or withdraw it.
- An owner's board warns them 10 minutes before their yes runs out. The app sends no mail about polls.
- No answer, go, Hold or warning that the screen isn't live moves a No button. So an owner's cards come first, and the outlook, the form for a no's reason and the briefing follow them.
- An owner with more cards than the headline and a Hold leave room for scrolls the cards by themselves. On a phone that's about two upright, and one sideways, where the outlook is beside the cards and a director's buttons follow them.
- In a short window, a poll's title is cut to one line. On a phone that's on its side, the home screen starts with the open poll.
- Sending a reason saves a no too, and the reason stays in its field until the board shows it. A double click is two presses, and logs two noes.
- From a press on No, its card says that the no is being sent, and then, unless the board shows it saved, that it isn't confirmed. That stays until the owner dismisses it, or the board shows an answer of theirs that was saved after the press, from any device. It's kept on the device that was pressed, through a reload, and shows by itself if the system has moved or the poll has closed.
- For five minutes after a no replaces a yes, its owner's card offers Undo on any device, and shows the times that it would put back. One press puts back that yes, with its note. A no that an earlier build saved has none.
- The five minutes run from when the no was saved, and at exactly five it's too late. Another no, or a reason, doesn't restart them or change which yes comes back. Once the yes is back, a new no has five minutes of its own.
- There's no Undo once that yes has run out, the system has been handed over, or its owner has been disabled, even if the system comes back or the account is enabled in time. Disabling someone who could still undo a no is logged as ending their yeses.
- A refused Undo says why, and saves nothing. One that's saved is logged as "Undid the no. Yes, 08:30 to 10:00.", with the yes's note. It doesn't bring back a go.
- Undo sits at the other side of the card from No, and moves no button. It stays while the card warns that a later no is being sent or isn't confirmed.
- A go grows when its yeses are lengthened in time, so it can stand long after the window that the director confirmed.
- Passing the deadline or the due end doesn't end a go, which runs out with the first yes. While it stands, a new length moves its due end, still counted from the go. Once it no longer stands, none does.
- A new yes or length that leaves any yes ending at or before the due end is saved, and withdraws the go. Undoing it doesn't bring the go back.
- Once a go has run out, the next change to a system or to the length is logged with when it ran out, and not as withdrawing it. Older lines keep their words.
- The timeline marks the last go and its launch, up to the due end. On a closed poll, Fit takes them in.
- A go that no longer stands is drawn grey, and its row says when it was withdrawn or ran out, as the closing form does. A closed poll draws it as it was at the closing, and its row says no more of that than its summary does.
- A go doesn't end the poll, which stays open until its director closes it as launched or scrubbed.
- A go is refused if anything in the poll has changed since the director pressed the button, even if all are still ready.
- A poll can be closed as launched once it has had any go, since a launch is entered after the fact.
- If the last go no longer stands, the closing form and the summary, of a scrub too, say when it first stopped, and whether it ran out or was withdrawn. For one that an earlier build withdrew, they say only that it "was later withdrawn".
- Systems may change hands. An owner can hand their system to anyone on the team, but one that has a no only to someone who has accepted their invitation. The director can do so only while it has no answer and no yes that was ended by disabling its owner, and can add a system at any time.
- A disabled owner who had answered keeps the system. If they've really left, the director scrubs and opens a new poll, choosing its systems and owners freely.
- A yes that was ended by disabling its owner is shown as that, and not as no answer, until the system is answered for or handed over.
- A disabling leaves a yes that has run out, even at that very moment, as it is, and isn't logged if it ends nothing. One that an earlier build struck keeps its words.
- A silent owner's system may reach the director by way of someone else, which is a stated limit. Dee can hand Weather to Bo, who can hand it to Dee, or Flo can take over and hand it to Dee. Each step is logged, and Wen's board tells her.
- A director may own a system from its start, or be handed one by its owner. The handover form never offers them to themselves.
- A handover's log line names both owners, unless it was saved before that was logged.
- While the poll is open and the system is someone else's, an owner whom a director replaced is told on their board who moved it and who has it now. That goes by the log's latest line in which the system left them.
- Any flight director can take over an open poll without its director's consent. A go that stands goes on standing.
- The refusal to open a poll names the open one, and the page says so in place of the form. If saved data has several open, they keep working, and none is opened until all are closed.
- A poll has 1 to 40 systems, with different names. A new one starts with the last one's systems and owners, and none of its answers.
- Names of people, and of systems, are the same if they differ only in case, in the size of their spaces or in invisible characters. Lookalike letters from other alphabets count as different. A name has to show something.
- A new name, of a person or a system, is refused with its reason if it holds U+2800, a line break, another control character such as a tab, or a direction control from U+202A to U+202E or U+2066 to U+2069. A saved one keeps working, and its invitee can be invited again by it, but a new poll can't take it over. With such an ADMIN_NAME, no admin is added, and the server's log says why.
- No two people have the same name. If ADMIN_NAME is taken, the new admin gets a number after it, as in "Admin 2".
- The log is shown, searched and sorted 500 entries at a time.
- A screen that hasn't heard from the server for 15 seconds says that it isn't live. Its outlook turns grey, but a Hold stays red.
