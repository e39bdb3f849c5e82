# Reviews

Of the bugs below, 4 and 7 are still open, and the rest have been fixed. Officers are now told which sheets were corrected, which settles the first question.

## 2027-01-08, at be9a6f6

### What was tried
- On the built server, in Chromium: 150 random elections with sheets, with the result's screen and the struck names checked against a separate count. All matched, including 48 with lists tied for the last seat, 38 with seats passed on and 26 with empty seats.
- 40,000 voters and 100 seats: a restart, People, the roll, a ballot on a phone, an early close and the result each took under two seconds.
- Odd addresses, staff numbers and table queries, a stranger guessing a voter's code to join, two admins demoting each other at once, ticking fast on a slow line, and printing the papers.
- In scenes: lost and late requests while casting, ticking, entering and signing, a second device, and Back after signing out.

slow/full_turnout.sh, backups and upgrades from older data weren't tried.

### Bugs, worst first
**1. An officer can sign for a correction that they never saw, and make the result final.**
- Input: three seats, and 13 sheets that are unchanged lists. Sheets 1 to 7 are the first list's, and the rest the second's. Twelve voters are ticked off. Olga has Paper count open, which shows sheets 13 to 4. She ticks off the last voter, and her request takes a second to reach the server. In that second, Omar corrects sheet 1 to the second list. He then signs, and a few seconds later she does.
- Right answer: her signature is refused until she has looked again, as it is when the correction comes a moment later. NOTES.md says that an officer signs "never for a change that they haven't seen".
- What happened: no row of her sheets changed, nothing warned her, and her signature was final. The seats went 1 to 2, where the sheets that she knew give 2 to 1. Seen on the built server in Chromium, through a proxy that held her tick for a second. In a scene, `tab.set_network(:late_request(2s))` before her tick does it.

**2. Typing a candidate's whole name on a sheet can give the vote to someone else.**
- Input: the first list has Johanna Meier. The second has "Anna Meier ", which the list's form saves with the space that was pasted after it. That space can't be seen, and can't be mended after opening. For a sheet of the second list, an officer types "Anna Meier" in Next name, presses Enter, and saves.
- Right answer: a vote for Anna Meier. It's her whole name as it's printed, and NOTES.md takes names that differ only in spacing to be the same.
- What happened: the sheet was saved with Johanna Meier, so the vote moved to the other list too. The dialog shows the wrong name, but gives no warning. Likewise "Rene Roth" finds René Roth, but Enter enters Irene Roth if she's on an earlier list. Seen in a scene, and in Chromium.

**3. After a save whose outcome wasn't known, the next sheet that's like it isn't saved.**
- Input, in a scene: an officer enters an unchanged list under `tab.set_network(:lost_reply(50))`, and after a minute reads "This may or may not have been saved. Please check." The network recovers, sheet 1 is in the table, and she presses Cancel. Five minutes later she presses Enter a sheet for the next paper, which is the same unchanged list, and saves it.
- Right answer: sheet 2. It's another paper in a new dialog, and unchanged lists are common.
- What happened: the dialog closed with "That's sheet 1." and "That was the same as your earlier try, so it's been saved only once." There was still one sheet. Ticks do it too: after such a tick for 101, which another officer then undoes, ticking 101 again says "Ticked off 101 Paul." with that notice, and there's no tick. Either leaves the ticks and sheets unequal, so signing is refused until someone finds out why. A plain outage, with `:offline`, was handled rightly.

**4. An election with no paper voter has papers.**
- Input: open an election whose roll has only addresses, and as an officer go to /elections/ID/papers. No link leads there.
- Right answer: no papers. TICKET.md says "An election without a paper voter still has no papers and no paper count."
- What happened: it offers every paper with a Print button, and each says to send it back. No such envelope could be counted.

### For the owner to decide
Each of these was tried. README.md or NOTES.md names the last six.
- **Should an officer be told which sheets were corrected?** Olga reads every sheet, opens Roll, and comes back to sign. Omar has corrected sheet 1 meanwhile, on the table's second page. The rows that she sees are the same, nothing marks a corrected sheet, and the record has no line since nobody had signed. Her signature was accepted, and the correction moved a seat.
- **Should opening be refused if the roll has just changed?** While Olga had "Open voting?" on her screen, another officer swapped a voter for an address of their own. Voting opened with no warning, and that address can't be taken off. A change to the lists is caught.
- **Should "Tell the voters" name the time zone?** It says "until Mar 5, 2027, 6:00 PM" in the officer's zone, so a voter elsewhere may come too late. The papers name the zone.
- **Should a header row be caught?** Pasting "Number,Name" above the paper voters adds a voter called Name, who can't be removed after opening.
- **Anyone at a workplace can stop the others from joining.** 600 requests for a code, with made-up addresses and no account, took one second. A real voter at that network address was then told to try later.
- **One person can supply both signatures, and the ballots.** An admin made an officer of a second account, ticked off a paper voter and an address, entered two sheets and signed twice. Those sheets won two of three seats.
- **A small online vote isn't private.** In that election, the totals less the two sheets were the one online ballot, and the roll says whose it was.
- **One officer can fill the board without a vote,** by closing early before the first ballot. That's final.
- **A voter who's disabled before opening can't vote,** and the record says nothing of it.
- **Someone who's on the roll both ways has two ballots.** They voted online, and their staff number was then ticked off with no warning, though the names were the same.

## 2027-01-08, a second review, at 3835c31

The code is the same, so bugs 1 to 4 stand, and these are numbered on from them.

### What was tried
All of this was on the built server, with Chromium for the screens.
- Upgrades from 72ddc5e and 7257b7a, with ballots, a result, invitations, an election that came due meanwhile, a half-signed paper count and a voter's page left open. Nothing was lost.
- slow/full_turnout.sh, which passed in 13 minutes. With 136,000 voters, People and the roll still opened in a few seconds. With 40,000, casting stayed under 20 ms while a script imitated 1,000 open pages.
- A second server on the same folder, and a damaged or halved data file, which all refuse to start. One that lacks only its last kilobyte starts without those ballots, and says so in the log.
- A mail relay that defers or refuses some addresses, which held up nobody else. Twenty mails that it hung on held up the next code for over 90 seconds.
- A session that ends in mid-ballot, another person signing in at that browser, and a 75-second outage.
- Two officers editing one list, reordering, double clicks, a row that leaves while its question is open, closing times at a clock change, and closing each of the ballot, voters and sheet dialogs during a slow save.

Backups are still untried, since `stet deploy docker` needs a tool that this machine lacks.

### Bugs, worst first
**5. A change that's made to a sheet while it's being saved is dropped, and the sheet is reported as saved.**
- Input: an officer chooses Nurses, presses Fill in the printed names, and presses Save sheet. The request takes 2.5 seconds. Meanwhile she sees that the voter struck Nora, and removes her. The dialog now shows Nils and Nina.
- Right answer: the dialog takes no change while it's saving, or it stays open with the change unsaved. The sheet that's confirmed has to be the one that she was shown, as the review dialog of an online ballot ensures.
- What happened: the dialog closed with "That's sheet 1.", and the sheet was saved as Nora, Nils and Nina. So a struck candidate got a vote. Only the sheet's row in the table shows it, and the check of ticks against sheets can't. In a scene, put `tab.set_network(:late_request(5s))` before Save sheet.

**6. A slow save of one sheet closes the dialog of the next, and throws away what's in it.**
- Input: sheets 1 and 2 are both Nora, Nils and Nina, and there are two ticks. An officer corrects sheet 1 and presses Save sheet, and the request takes five seconds. She closes the waiting dialog with Cancel, opens Correct sheet 2, and removes Nora.
- Right answer: sheet 2's dialog stays until she saves or cancels it.
- What happened: when sheet 1's reply came, sheet 2's dialog closed with no message, just as it does after a saved correction. Sheet 2 kept Nora, sheet 1's change was saved in spite of Cancel, and her signature was then accepted. New sheets do it too: the second paper's dialog vanished with its names, under the message "That's sheet 1.", which is the number that she's told to note on the paper. The correction was also seen in a scene, with the same late request as in bug 5.

**7. An officer can undo an admin's disabling of an invited voter, with no line in the record.** This needs data from an older version.
- Input: at 72ddc5e, invite ivy@example.com, and open an election with her on its roll. Upgrade. An admin disables her. An officer who isn't an admin presses Delete in her row under People, and she joins with that address.
- Right answer: she stays shut out until an admin enables her, and the record then says so. NOTES.md gives that power to admins, and says that the owner of a disabled account can't sign in to vote.
- What happened: her ballot was accepted. The record's last line still says "Admin disabled the account of ivy@example.com."

### For the owner to decide
Each of these was tried.
- **Should the record tell officers of the same name apart?** People choose their own names. A second account called Olga was made an officer and extended the vote. Even an admin reads only "Olga extended voting", under the other's "Olga opened voting". Every admin from ADMIN_EMAIL is called Admin.
- **Should an outage at the closing time be recorded?** With the server down from before that time until after it, the election was counted at the restart, and couldn't be extended. The record says that voting closed on time, though nobody could vote at the end.
- **Should pasted paper voters be shown before they're added?** A spreadsheet's "1,001", a tab and "Paul" gives the number 1 to "001 Paul". Swapped columns give the number PAUL to "101", and "Meier, Paul" gives the number MEIER. None is refused, and after opening none can be removed.
- **Should a half-entered sheet be guarded?** One click beside its dialog discards every name, with no question. A sheet can have 100.
