# All Ready at Once

This is a web app for the team that launches a balloon telescope. It tells them whether everyone will be ready at the same moment.

A flight director opens a poll, which asks the owner of each system whether they're ready. Each says no, or says yes from one time until another, so every yes runs out. The poll's board draws those spans with the window that they share, or else shows whose yes runs out before whose begins. The director can record a go only if every yes has begun and will outlast the launch. If the go then stops being true, every screen calls a Hold.

SPEC.md is the brief, and NOTES.md has the rules that aren't given here. All times are in UTC, by the server's clock.

## Trying it: from an empty server to a go and a Hold
In this example Dee directs, and Wen owns the weather. One person can play both. A browser's tabs share a sign-in, so use an ordinary window for Dee, and a private window or another browser for Wen.

Build the server, and start it in a terminal that you can watch:

    stet build
    SMTP=log ADMIN_NAME=Dee ADMIN_EMAIL=dee@example.com ADMIN_PASSWORD=a-long-password tmp/main

That makes Dee an admin, who can do all that a flight director can. `SMTP=log` prints each mail in the terminal, and doesn't send it.

1. **Dee signs in.** Open http://127.0.0.1:8080, and sign in as dee@example.com with the password `a-long-password`.
2. **Dee invites Wen,** since nobody can join by themselves. Press Team, enter the name Wen and the email wen@example.com, and press Invite.
3. **Wen gets in.** Her mail is in the terminal, with a link that starts `http://127.0.0.1:8080/reset#`. Open the whole link in her window, enter `another-long-password`, and press Set password. Then press Sign in with it, and sign in as wen@example.com.
4. **Dee opens a poll.** Press Polls, and then Open a poll. Enter the title Attempt 1 and a launch length of 20. Remove the first three systems with their × buttons, choose Wen as Weather's owner, and press Open the poll. The board says "Waiting for Weather".
5. **Wen says yes.** In her window, press Attempt 1 and then Yes…, For 1 h and Send yes. Both boards say "All ready now".
6. **Dee records a go.** Press Record go, and confirm it with Go for launch. Both boards say "Go for launch", and count down to the end of Wen's yes.
7. **Wen calls it off.** Press No in her window. Both boards show a red Hold, and say "No from Weather".

Wen now has five minutes to press Undo, which puts back her yes, though a launch then takes a new go. Dee ends the attempt with Close the poll…, as launched or as scrubbed.

Ctrl-C stops the server. It keeps everything in the folder data/, so remove that to try again from nothing.

## Limits that could surprise you
- **Check a typed time's day.** With no day picked, it's the first such time since 8 hours ago, or for an end, since 8 hours before a start that's to come. So at 09:20, "05:00 to 11:00" is today's and counts as ready now, even if tomorrow's was meant.
- **In Change times, a retyped time errs towards a shorter yes.** It has two candidates: the day that the form opened with, and the one that the 8-hour rule gives. A start takes the later and an end the earlier, even if the yes is then refused. So to bring a start forward to an earlier day, or to stretch an end past midnight, pick the day. A day that's picked is always kept, though a browser doesn't report picking the one that's already shown.
- **A window has to be at least 667 by 331, or 360 by 550 upright,** for the headline, any Hold and an owner's first No button to show without scrolling. At 360 by 740 an owner sees two No buttons. Larger text needs more room.
- **Changing only a start can move the end.** Put 08:30 to 10:00 back to 19:00, and it ends at 10:00 tomorrow. The preview shows that.
- **A no counts only once the board shows it.** One that's lost is flagged only on that board, on the device that was pressed, and not on the home screen. An Undo that was pressed earlier but lands later clears the flag.
- **Undo doesn't bring back a go,** and ends with a handover or its owner's being disabled.
- **A go can outlast its launch.** It stands for as long as every yes does, even past the due end.
- **Scrubbing raises no Hold,** and a board that's left on a closed poll doesn't say when the next opens.
- **A no doesn't carry over to the next poll,** whose director chooses its systems and owners freely.
- **A director can stand in for a silent owner,** by inviting a second account of their own. With a Cyrillic "е", it can even look like "Wen".
- **A handover can move a No button,** since it adds or removes a card. A no that's handed over is drawn under its new owner's name, and the log says who gave it.
- **Apart from No, a press that's repeated after a lost reply can be taken for the first.** So a second Disable may save nothing, though the page says so.

## What's proved
Stet's compiler proves these promises for every input, within the limits under "Where the proofs stop":
- **Only a system's owner answers for it.** Once they have, nobody else can take the system or lift their no.
- **A go needs everyone.** Only the poll's director records one, and only while every system's latest yes has begun and will outlast the launch.
- **A no always counts.** The server never refuses an owner's no in an open poll, and no go stands after it.
- **A screen doesn't say go by mistake.** Its headline is "Go for launch" only while the go stands on a board that's at most 15 seconds old. Once an open poll's go has ended, it has a Hold.
- **The record is true.** Every change to a poll is logged, the log is never edited, and a closed poll never changes.

The next three sections say exactly what's proved. A launch's *due end* is its go's time plus the poll's launch length. A yes is *struck* when it's taken off the board because its owner was disabled. A screen is *up to date* if it has the latest change to the system or poll that it acts on.

### For every change that the server saves
These also cover any kind of change that's added later.

**Polls.** No poll is opened while another is open. A poll has 1 to 40 systems, and none is ever dropped. Only a flight director takes charge of a poll. Only its director changes its launch length or closes it, and once closed it never changes.

**Answers.** Only a system's owner answers for it, and only their answer lifts a no. A yes or an Undo is only saved from an up-to-date screen. A yes that has run out stays as it is, until its owner answers again or hands the system over.

**Undo.** It puts back exactly the yes that the no replaced, with its note, less than five minutes after that no and before that yes runs out. No later no or other change restarts the five minutes, or changes which yes comes back. A handover ends the Undo.

**Handovers.** Only its owner hands over a system that has an answer or a struck yes. A yes doesn't go with it, and a no never goes to someone who has only been invited. No account can make someone else's system its own, or get to answer for it without another account's help. Once an owner has answered, nothing that others do in that poll takes their system, lifts their no, or gets a go at a time for which they didn't say yes.

**Accounts.** Disabling someone strikes their yeses that have time left from open polls, including any that Undo could still put back. The server never uses the calls by which staff could set someone's password or address.

**Goes.** Only a poll's director records a go, and only while the server's time lies inside every system's latest saved span. No go is recorded, or is left standing, unless every yes lasts beyond its due end. A change to the systems withdraws a go, unless all were ready just before it and still are.

**The record.** Each change to a poll adds one log entry, which says who, when and just what changed. That includes both owners in a handover, the old and new launch lengths, and when a go that it withdraws had run out. Nothing else is logged, and no entry is edited. A withdrawn go records for good when it ended, whether it had run out first, and its launch length at the time. A closed poll records how its last go ended, or nothing if that still stood.

### For today's calls, once the server carries one out
**An owner's calls.** In an open poll, their no is never refused, and their yes is accepted exactly when its times are allowed and their screen is up to date. Either is saved with the answer and the note that were sent. Their Undo is accepted exactly when their screen is up to date, the no still has a yes behind it, and it's in time. Neither a no nor an Undo leaves a go standing.

**The director's calls.** A go or a launch length has to come from the director's up-to-date screen, in an open poll. A go is then saved exactly when none stands, and all are ready and will still be at the due end. Any length from 0 to 720 is then saved, and the same length leaves the poll as it was.

**What a page is sent.** The list of polls has every open one, and a log comes at most 500 lines at a time. A board has its poll's answers and launch length as they're saved, its go's due end and how that go ended, and whether the poll is closed. An open one says when it was read. It marks exactly the systems that the user owns, and the answers that their owner didn't give. It has Undo's times for just the user's own noes in an open poll that have a yes behind them. Its names and notes are only tested.

### For what a page works out, from any board at any time
**Go or Hold.** The headline is "Go for launch" exactly when a go stands in an open poll, the screen is live, and its board is at most 15 seconds old. Its countdown ends just when the first yes does. If the go stands but the screen can't confirm that, there's no countdown. An open poll whose go no longer stands gets a "Hold".

**The window.** It's exactly the moments at which every system's yes holds, and it's the span that the outlook gives and a go logs. There's a clash exactly when one yes runs out by the time that another begins. If everyone has said yes, there's either a window or a clash.

**The outlook.** It's the first of these to apply: a no, a clash, a yes that has run out, a window that's too short, or a wait for an answer. If none does, a go is possible now or as the window opens. With a length of 0, no window is too short. A yes is short exactly when it wouldn't outlast the earliest launch, which starts now, or at the yeses' latest start if that's later. The end that it needs is the first whole minute that would, for any launch from 1970 to about the year 10,000.

**The next go.** One is offered exactly when none stands, every system is ready, and every yes will outlast a launch from now. The countdown then ends just when that stops being so. The timeline is given a deadline exactly when the poll is open, no go stands, and one is possible now or later. A go is possible at just those moments of the window that are before it.

**The home screen.** It asks for an answer for exactly those of the user's systems that have no answer of their own in force, as after they're handed another's no.

### Where the proofs stop
- **It isn't proved that a press on No reaches the server, or that its owner is warned if it doesn't.** Both are only tested.
- Of a screen's words, only "Go for launch" and "Hold" are proved to be the right ones. The other headlines, and showing and enabling Record go and Undo, are only tested. So are keeping a screen's board and clock fresh, and telling the server truly which change it last showed.
- They're about accounts, and not people. An owner who hasn't answered yet can be replaced, so a director can invite a second account of their own, hand it the system and answer from it. A teammate can also be handed the system and hand it on to the director, or take over the poll and do that. Each step is logged, and the owner's board tells them.
- A no binds only its own poll.
- They trust Stet's own store and sign-in, including that a disabled account can't call. A call can still fail for a full disk or a crash.
- They're about the changes that this build makes. Rows that an earlier one saved aren't checked again. So close any open poll before you upgrade: if an early build struck a yes there, its director could still move that system.

## What's checked as it runs
- Only a disabled owner's yes is struck by someone else. No mutation can get round that check, but that's proved only because `strike_yeses` looks at the account on every call.
- No two people have the same name, and only a director can set someone else's.
- No new name, of a person or a system, has U+2800, a line break, a control character, or a direction control that embeds, overrides or isolates.
- A name that a board or a log shows never changes. Finding which those are is only tested.

## What's only tested
**Accounts and privacy.** Tests cover who may invite, disable and give roles, and which names look the same. Letters from different alphabets never do. They check that nobody joins uninvited, that a visitor sees nothing, and that crew can't learn email addresses, even from a refusal. No table is private, since the whole team may see every row.

**The other calls.** Tests check that a rightful opening, handover, takeover, added system or closing is accepted and saved as it was sent, and that a go survives any change that leaves everyone ready beyond its due end. They check the refusal of a length outside 0 to 720, of a handover or a close from an old screen, and of a second system with the same name.

**Things going wrong.** Tests try races, lost replies, crashes, restarts, and starting on an earlier build's data. Generated runs of answers, Undos, handovers, goes, launch lengths and disablings are compared with a plain model.

**Pressing No.** Tests check that each press saves one no on a working connection, after generated faults and outages. They check that a card says when its no is being sent or isn't confirmed, and for how long. It's proved only that the page notes each no that it sends, and not each press.

**The forms.** The day that a typed time gets is compared with a plain model. Tests read the yes form's preview, including whether the yes would withdraw the go or has already ended, and whom the handover form offers.

**The words.** Tests read back the screens, the log and the refusals. That covers which yeses they name as clashing, short, struck or run out, which lines are folded away, how a go ended, why an Undo was refused, who moved a replaced owner's system, and the clock. They also check that a right-to-left name is isolated everywhere.

**The drawing.** Chromium measures that No buttons stay put, that Undo is clear of them, and that the headline, a Hold and the first No are in view. It does so in windows from the least sizes up, with and without a touch screen. It also measures the timeline against its own ruler, and a row that has a right-to-left name. Tests check when a go is drawn grey and that a Hold never is, but the colors themselves were only checked in pictures.

## The code
- share/ has the arithmetic of spans, answers and launches, which both sides use.
- src/ is the server. Start with model.stet for the data, state.stet and then rules/ for the rules, and access.stet for who may do what.
- site/src/ is the page. Start with poll_screen.stet.

To work on it, read AGENTS.md, and use `stet run --watch`, `stet test` and `stet prove`. The first two need Node 22.15 or later, and some tests need Chromium. The server also starts with no settings, but has no accounts then.

Some of Stet's parts nearly fit, and were left out:
- widgets/range_slider, since owners have exact times to give, which may be days apart.
- extra/zoomable, since it would magnify the timeline's labels where the axis needs new ticks.
- widgets/dialog's `confirm` for a go, since its words are fixed and the due end moves with the clock. That uses its `AlertDialog`.
- widgets/toasts for Undo, since that has to be on the card, on every device and after a reload.
- widgets/relative_time, since it goes by the device's clock and doesn't count seconds.
- widgets/combobox, since a team fits in a plain select, and extra/sortable, since the order of the systems decides nothing.

## Putting it online
Stet's pages are experimental. Keep the server's clock right, since it decides whether a go is allowed.

For a hosting service, run `stet release --verify --target x86_64-linux-gnu` and then `stet deploy docker`, which adds a Dockerfile and out/backup. Ship everything in out/, and give it these settings. `stet doc DEPLOY BACKUPS` has the rest.
- HOST=0.0.0.0 serves other machines, and PORT is 8080 by default. HOSTS lists the names that people call it by, separated by commas, such as notes.example.com or a router's nas.lan or nas.fritz.box. The server refuses any other, apart from an address or a local name such as localhost.
- STET_BEHIND_PROXY=https says that a proxy in front of it handles TLS. With no proxy, as on a local network, set it to `none`. Passwords and cookies then travel unencrypted.
- DATA is the folder that it saves in, which has to be on a disk that lasts. After the first start, set DATA_THERE=1, so that it won't start empty if that disk is missing. Back it up with `out/backup --from FOLDER --to NEW_FOLDER`, and never with cp.
- ADMIN_EMAIL and ADMIN_PASSWORD add an admin, and ADMIN_NAME is what the team sees them as. Use an address that's yours, since its mail can reset the password. If no admin can sign in, a new address adds another.
- SMTP is the mail relay's HOST:PORT, and SMTP_LOGIN is user:password@HOST if it needs a login. MAIL_FROM is the sender's address, and SITE_URL is where a mail's links lead.
