# Reviews

## 2027-01-09, of 60986e0
The cases start as the ticket's do: it's 09:20, Dee directs, the launch takes 20 minutes, and all four systems are ready. Wen's Weather has 08:30 to 10:00, and Bo's Batteries 09:00 to 09:45. That's `ready_team(launch_minutes: 20)` in src/team.tests.

### Bugs
**1. A press on No is lost with no warning, and every screen goes on to say "Go for launch".** Seen in the simulated browser and in Chromium.
- Input: Wen has the board open on a phone and a laptop.
  1. The phone stops getting replies (`set_network(:lost_reply(1000))`), and she presses No on it by mistake. The no is saved, and the phone's card says "Your no is being sent".
  2. 3 seconds later she presses Undo on the laptop. 2 seconds after that, Dee records a go.
  3. A second later the phone's network is back (`:ok`). Its card still says "being sent", and she presses No on it again, this time meaning it.
- Right answer: that no is saved and withdraws the go, or else her card says that it isn't confirmed. NOTES.md says that the warning follows every press on No, until the board shows an answer of hers that was saved after the press. Her last answer, the Undo, was saved before it.
- What it did: nothing was saved or logged. The card said "Your no is being sent" for a few more seconds, and then "You said yes for 08:30 to 10:00." A minute later her phone and Dee's screen both said "Go for launch", with no warning or notice on either.
- The press is also lost without a go, and with a typed yes in place of the Undo.

**2. A yes that had already run out is said to have ended when its owner was disabled.** This is a small one, and lets no go through.
- Input: at 09:50 the board says "Batteries (Bo) ran out at 09:45." Dee then disables Bo.
- Right answer: the yes ran out at 09:45, and nothing says otherwise. NOTES.md gives the other words for a yes "that was ended by disabling its owner".
- What it did: the board said "The yes for Batteries (Bo) ended when its owner was disabled." So did its row and a refused go, and the row still did once the poll was closed.

### For the owner to decide
Each of these was seen. NOTES.md, README.md or a test allows it, but it could hurt someone.
1. **Should an Undo that was pressed before a No clear that no's warning?** Wen presses No, then Undo, which is slow (`:late_request(3s)`). Half a second later she presses No, and then reloads. Her card says "Your no isn't confirmed" until the Undo lands, and then "You said yes". Her last press was No, and Dee's go is accepted. All that's left is a notice, "Your last change wasn't saved before you left." With no reload and a No that never gets through, the card ends up the same.
2. **Should a No ever take two presses on a good connection?** Wen's No is saved, but its replies are lost for 45 seconds. Once she's back online she presses Undo, Dee records a go, and she presses No. That saves nothing, and the go stands. Her card does say "Your no isn't confirmed. Press No again". With Undo, this needs only one device.
3. **Should one director be able to answer for a silent owner?** Dee invites a second address of her own as "Wеn", with a Cyrillic "е", hands it Weather, says yes from it and records a go. The log reads "Handed it from Wen to Wеn." She needs nobody's help.
4. **Should a no carry over to the next poll?** Wen says no. Dee scrubs, opens a poll in which she owns Weather, says yes and records a go. Wen's home screen says "Go for launch" and "Weather: Ready", and she has no way to say no.
5. **Should a go outlast its launch?** Dee records a go at 09:20, and the owners lengthen their yeses to 20:00. At 19:55 the board still says "Go for launch", though a 20-minute launch no longer fits. Only a smaller line says that the launch was due to end at 09:40:00.
6. **Should changing a yes's start move its end?** Wen changes only "Ready from", to 19:00. The 10:00 that she didn't touch becomes tomorrow's, and "19:00 to Mar 2 10:00" is saved. The form's preview does show that.

### Also tried, with nothing wrong
- On the built server: calls by a stranger, dates in the years 1 and 9999, 100 races of a go against a no in a poll of 40 systems, and an Undo after `kill -9`.
- In scenes: No, Undo and No with one reply lost; a No behind a slow yes; a hidden tab that wakes offline; half-typed forms across a reload; a mistake in the new poll's form after removing a row; odd system names; and ADMIN_EMAIL set to a member's or an invitee's address.
- In pictures: Undo with times that span days, the grey go, dark mode, a 300-character note, and 12 noes among 40 systems. At 360 by 740, three notices of failed calls cover the headline and part of a Hold until they're dismissed.

Not tried: an earlier build's data, real mail, and the time that very many polls take.
