# Reviews

## 2027-01-08, at be9a6f6

### What was tried
- On the built server, in Chromium: 150 random elections with sheets, with the result's screen and the struck names checked against a separate count. All matched, including 48 with lists tied for the last seat, 38 with seats passed on and 26 with empty seats.
- 40,000 voters and 100 seats: a restart, People, the roll, a ballot on a phone, an early close and the result each took under two seconds.
- Odd addresses, staff numbers and table queries, a stranger guessing a voter's code to join, two admins demoting each other at once, ticking fast on a slow line, and printing the papers.
- In scenes: lost and late requests while casting, ticking, entering and signing, a second device, and Back after signing out.

slow/full_turnout.sh, backups and upgrades from older data weren't tried.

### Bugs, worst first
**1. An officer can sign for a correction that they never saw, and make the result final.**
- Input: three seats, and 13 sheets that are unchanged lists. Sheets 1 to 7 are the first list's, and the rest the second's. Twelve voters are ticked off. Olga has Paper count open, which shows sheets 13 to 4. She ticks off the last voter, and her request takes a second to reach the server. In that second, Omar corrects sheet 1 to the second list. He then signs, and a few seconds later she does.
- Right answer: her signature is refused until she has looked again, as it is when the correction comes a moment later. NOTES.md says that an officer signs "never for a change that they haven't seen".
- What happened: no row of her sheets changed, nothing warned her, and her signature was final. The seats went 1 to 2, where the sheets that she knew give 2 to 1. Seen on the built server in Chromium, through a proxy that held her tick for a second. In a scene, `tab.set_network(:late_request(2s))` before her tick does it.

**2. Typing a candidate's whole name on a sheet can give the vote to someone else.**
- Input: the first list has Johanna Meier. The second has "Anna Meier ", which the list's form saves with the space that was pasted after it. That space can't be seen, and can't be mended after opening. For a sheet of the second list, an officer types "Anna Meier" in Next name, presses Enter, and saves.
- Right answer: a vote for Anna Meier. It's her whole name as it's printed, and NOTES.md takes names that differ only in spacing to be the same.
- What happened: the sheet was saved with Johanna Meier, so the vote moved to the other list too. The dialog shows the wrong name, but gives no warning. Likewise "Rene Roth" finds René Roth, but Enter enters Irene Roth if she's on an earlier list. Seen in a scene, and in Chromium.

**3. After a save whose outcome wasn't known, the next sheet that's like it isn't saved.**
- Input, in a scene: an officer enters an unchanged list under `tab.set_network(:lost_reply(50))`, and after a minute reads "This may or may not have been saved. Please check." The network recovers, sheet 1 is in the table, and she presses Cancel. Five minutes later she presses Enter a sheet for the next paper, which is the same unchanged list, and saves it.
- Right answer: sheet 2. It's another paper in a new dialog, and unchanged lists are common.
- What happened: the dialog closed with "That's sheet 1." and "That was the same as your earlier try, so it's been saved only once." There was still one sheet. Ticks do it too: after such a tick for 101, which another officer then undoes, ticking 101 again says "Ticked off 101 Paul." with that notice, and there's no tick. Either leaves the ticks and sheets unequal, so signing is refused until someone finds out why. A plain outage, with `:offline`, was handled rightly.

**4. An election with no paper voter has papers.**
- Input: open an election whose roll has only addresses, and as an officer go to /elections/ID/papers. No link leads there.
- Right answer: no papers. TICKET.md says "An election without a paper voter still has no papers and no paper count."
- What happened: it offers every paper with a Print button, and each says to send it back. No such envelope could be counted.

### For the owner to decide
Each of these was tried. README.md or NOTES.md names the last six.
- **Should an officer be told which sheets were corrected?** Olga reads every sheet, opens Roll, and comes back to sign. Omar has corrected sheet 1 meanwhile, on the table's second page. The rows that she sees are the same, nothing marks a corrected sheet, and the record has no line since nobody had signed. Her signature was accepted, and the correction moved a seat.
- **Should opening be refused if the roll has just changed?** While Olga had "Open voting?" on her screen, another officer swapped a voter for an address of their own. Voting opened with no warning, and that address can't be taken off. A change to the lists is caught.
- **Should "Tell the voters" name the time zone?** It says "until Mar 5, 2027, 6:00 PM" in the officer's zone, so a voter elsewhere may come too late. The papers name the zone.
- **Should a header row be caught?** Pasting "Number,Name" above the paper voters adds a voter called Name, who can't be removed after opening.
- **Anyone at a workplace can stop the others from joining.** 600 requests for a code, with made-up addresses and no account, took one second. A real voter at that network address was then told to try later.
- **One person can supply both signatures, and the ballots.** An admin made an officer of a second account, ticked off a paper voter and an address, entered two sheets and signed twice. Those sheets won two of three seats.
- **A small online vote isn't private.** In that election, the totals less the two sheets were the one online ballot, and the roll says whose it was.
- **One officer can fill the board without a vote,** by closing early before the first ballot. That's final.
- **A voter who's disabled before opening can't vote,** and the record says nothing of it.
- **Someone who's on the roll both ways has two ballots.** They voted online, and their staff number was then ticked off with no warning, though the names were the same.
