# Reviews

The five bugs below have since been fixed, and the owner has settled the other questions as built.

## 2027-01-09, of 60986e0
The cases start as the ticket's do: it's 09:20, Dee directs, the launch takes 20 minutes, and all four systems are ready. Wen's Weather has 08:30 to 10:00, and Bo's Batteries 09:00 to 09:45. That's `ready_team(launch_minutes: 20)` in src/team.tests.

### Bugs
**1. A press on No is lost with no warning, and every screen goes on to say "Go for launch".** Seen in the simulated browser and in Chromium.
- Input: Wen has the board open on a phone and a laptop.
  1. The phone stops getting replies (`set_network(:lost_reply(1000))`), and she presses No on it by mistake. The no is saved, and the phone's card says "Your no is being sent".
  2. 3 seconds later she presses Undo on the laptop. 2 seconds after that, Dee records a go.
  3. A second later the phone's network is back (`:ok`). Its card still says "being sent", and she presses No on it again, this time meaning it.
- Right answer: that no is saved and withdraws the go, or else her card says that it isn't confirmed. NOTES.md says that the warning follows every press on No, until the board shows an answer of hers that was saved after the press. Her last answer, the Undo, was saved before it.
- What it did: nothing was saved or logged. The card said "Your no is being sent" for a few more seconds, and then "You said yes for 08:30 to 10:00." A minute later her phone and Dee's screen both said "Go for launch", with no warning or notice on either.
- The press is also lost without a go, and with a typed yes in place of the Undo.

**2. A yes that had already run out is said to have ended when its owner was disabled.** This is a small one, and lets no go through.
- Input: at 09:50 the board says "Batteries (Bo) ran out at 09:45." Dee then disables Bo.
- Right answer: the yes ran out at 09:45, and nothing says otherwise. NOTES.md gives the other words for a yes "that was ended by disabling its owner".
- What it did: the board said "The yes for Batteries (Bo) ended when its owner was disabled." So did its row and a refused go, and the row still did once the poll was closed.

### For the owner to decide
Each of these was seen. NOTES.md, README.md or a test allows it, but it could hurt someone.
1. **Should an Undo that was pressed before a No clear that no's warning?** Wen presses No, then Undo, which is slow (`:late_request(3s)`). Half a second later she presses No, and then reloads. Her card says "Your no isn't confirmed" until the Undo lands, and then "You said yes". Her last press was No, and Dee's go is accepted. All that's left is a notice, "Your last change wasn't saved before you left." With no reload and a No that never gets through, the card ends up the same.
2. **Should a No ever take two presses on a good connection?** Wen's No is saved, but its replies are lost for 45 seconds. Once she's back online she presses Undo, Dee records a go, and she presses No. That saves nothing, and the go stands. Her card does say "Your no isn't confirmed. Press No again". With Undo, this needs only one device.
3. **Should one director be able to answer for a silent owner?** Dee invites a second address of her own as "Wеn", with a Cyrillic "е", hands it Weather, says yes from it and records a go. The log reads "Handed it from Wen to Wеn." She needs nobody's help.
4. **Should a no carry over to the next poll?** Wen says no. Dee scrubs, opens a poll in which she owns Weather, says yes and records a go. Wen's home screen says "Go for launch" and "Weather: Ready", and she has no way to say no.
5. **Should a go outlast its launch?** Dee records a go at 09:20, and the owners lengthen their yeses to 20:00. At 19:55 the board still says "Go for launch", though a 20-minute launch no longer fits. Only a smaller line says that the launch was due to end at 09:40:00.
6. **Should changing a yes's start move its end?** Wen changes only "Ready from", to 19:00. The 10:00 that she didn't touch becomes tomorrow's, and "19:00 to Mar 2 10:00" is saved. The form's preview does show that.

### Also tried, with nothing wrong
- On the built server: calls by a stranger, dates in the years 1 and 9999, 100 races of a go against a no in a poll of 40 systems, and an Undo after `kill -9`.
- In scenes: No, Undo and No with one reply lost; a No behind a slow yes; a hidden tab that wakes offline; half-typed forms across a reload; a mistake in the new poll's form after removing a row; odd system names; and ADMIN_EMAIL set to a member's or an invitee's address.
- In pictures: Undo with times that span days, the grey go, dark mode, a 300-character note, and 12 noes among 40 systems. At 360 by 740, three notices of failed calls cover the headline and part of a Hold until they're dismissed.

Not tried: an earlier build's data, real mail, and the time that very many polls take.

## 2027-01-09, of a466437
A second look at the same code, where the review above didn't go. The cases start as its do, and Cy owns Cooling and Pointing.

### Bugs
**1. A time that's typed in Change times can be saved a day out, so an owner who says they aren't ready leaves "Go for launch" standing.** Seen in the simulated browser and in Chromium.
- Input, for a start: Bo's yes is from 22:00 yesterday to 12:00 today, and Dee has recorded a go. At 09:20 he presses Change times, types 10:30 in "Ready from", touches nothing else, and sends it.
- Input, for an end: his yes is from 09:00 to 06:00 tomorrow, and Dee has recorded a go. He cuts it short by typing 09:30 in "Good until".
- Right answer: 10:30 to 12:00 today, or 09:00 to 09:30 today. Either withdraws the go. He chose no day, and NOTES.md says that a typed time with no chosen day is the first such time since 8 hours ago. The same typing does give today's 10:30, and a Hold, if his yes began at 02:00.
- What it did: it saved "Yes, Feb 28 10:30 to Mar 1 12:00.", or "Yes, 09:00 to Mar 2 09:30." Each is longer than the yes that he meant to shorten, and Dee's screen went on saying "Go for launch". The form's date field and preview do show the other day, but nothing warns of it.

**2. On a phone that's turned sideways, a Hold and the headline can be out of sight.** Seen in Chromium.
- Input: Dee records a go, and Bo says no. Cy has the board open at 667 by 375.
- Right answer: he sees the Hold and "No from Batteries". NOTES.md says that "the headline and any Hold show without scrolling", and sets no least size.
- What it did: he saw his two cards, each saying "You said yes", and a red sliver above the bar at the foot. The Hold began 10 pixels below that bar's top, and the headline was off the screen.
- At 740 by 360, which is the ticket's phone on its side, the bar covers his headline. Wen has just one card, and at 667 by 331 the bar covers her headline and most of the Hold.

**3. A name can show nothing, or look just like another with no letter from another alphabet.** This is a small one, and takes a director who means it. Seen in Chromium.
- Input: Dee invites "Wen" followed by U+2800, a blank, and also U+202E followed by "neW". She opens a poll with systems named "Weather", "Weather" followed by U+2800, and U+2800 alone.
- Right answer: each but the plain "Weather" is refused. NOTES.md says that names which differ only in invisible characters are the same, and that a name has to show something.
- What it did: it accepted them all. The timeline had three owners who read as "Wen", two rows called "Weather" and one with no name. The row of the owner with U+202E gave a yes for 02:28 to 03:38 as "83:30 ot 82:20".
- An ordinary Hebrew name also muddles its row, which is drawn as "02:28 ·", the name, and then "to 03:38".

### For the owner to decide
Each of these was seen. NOTES.md or README.md allows it, but it could hurt someone.
1. **Should a yes for tomorrow's dawn count as ready now?** At 09:20 Wen says no, and then types a yes for 05:00 to 11:00, meaning tomorrow. By the 8-hour rule that's today's, and the board says "All ready now". The preview does show that.
2. **Should a lost no be flagged anywhere but on its board?** Wen's No never gets through, and she presses Polls. Her home screen says "Go for launch" and "Weather: Ready". After a reload it has no notice either.
3. **Should scrubbing a go that stands raise a Hold?** An owner's board just changes to a grey "Scrubbed", and the home screen to "No poll is open". A board that's left on that poll never says that the next has opened, so its owner stays silent there and can be replaced.
4. **Should a handover move a No button?** At 390 by 800, Dee hands the unanswered Batteries to Wen. The No for Batteries appears exactly where the No for Weather was.
5. **Should an owner's only No button need scrolling?** Dee directs a poll with a 75-character title, and owns Weather. At 390 by 664, only the top 5 pixels of her No show until she scrolls her card.
6. **Should a second Disable be taken for the first?** Dee disables Bo, and the replies are lost for 45 seconds. An admin enables him, and she disables him again. He stays enabled, and she's told "That was the same as your earlier try, so it's been saved only once."
7. **Should an inherited no keep its author on the timeline?** Wen says no with "Gusts", and hands Weather to Bo. The row gives that no and its reason under Bo's name, and once the poll is scrubbed only the log says that they were Wen's.

### Also tried, with nothing wrong
- An upgrade from the first release (4491b7a) with a go standing. A tab that was left open called the next Hold, and its No was saved. Undo then put back a yes that the old build had saved.
- Mail through a relay on this machine, including an invitation that waited through an outage and a restart.
- In Chromium, on plain http with a LAN name: a lost no's warning through a reload, and a No with eight windows open, which took under 2 seconds.
- 1,000 polls of 40 systems. The list took 0.1 s, though it's 7.5 MB before gzip, and a no reached the home screen in 0.1 s. A log of 1,102 entries could be reached in all three parts.
- Two admins who disable each other at once, a second server on the same data, and a data file that's cut short, which is refused.
- In scenes: a No as its session ends, two people on one device, a No for one system after a lost reply for another, a reason and an Undo sent offline, a yes form left open through a change from another device, and inviting an address that's taken.

Not tried: a relay that needs TLS or a login, `stet deploy` and its backups, and any browser but Chromium.
