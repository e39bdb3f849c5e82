# Notes

## Open questions
None.

## Rules that always hold
### Who may see and do what
- A **visitor** can only sign in, or join with an email address that they show is theirs. Nobody can invite anyone, or make an account for them.
- A **member** sees the elections whose roll has their address, once voting has opened: the lists, the turnout, the record, their own ballot and, after closing, the result. They can't tell that any other election exists.
- An **officer** also sees every election and its roll. Only an officer can prepare, open or close an election, change its roll, or take part in its paper count.
- An **admin** is an officer who also gives out roles, and can disable an account. Its owner then can't sign in to vote, though a ballot that they've cast still counts.
- Nobody but an officer learns who else is on a roll or whose account was disabled, or sees a tick or a sheet, also after the result.

### Ballots
- Only someone on the roll can vote, and nobody can cast, change or remove another's ballot.
- A paper voter votes only on paper. An address votes online or, if the election has a paper voter, on paper.
- Nobody has more than one ballot in an election. So an address that has voted online is never ticked off: its online ballot counts, and the officer is told to set the envelope aside unopened.
- No ballot or sheet counts more votes than there are seats, or more than two for one person. Neither can name a list or a candidate that isn't in the election.
- No online ballot is cast or changed before voting opens, or from the closing time on.
- The ballot that's saved is the one that its voter reviewed and sent, and no reply to a cast discards a change that they made after it.
- Nobody else is shown an online ballot, not even an officer or an admin. Before the result, nothing shown to anyone depends on how someone else voted online, and nobody sees any total of votes, online or paper.

### Elections
- No list has more candidates than there are seats, and nobody stands twice in one election.
- Once voting has opened, the seats, lists and candidates never change, and the election can't be deleted.
- Whoever is on the roll when voting opens, or is added later, stays on it. From the closing time on, nobody is added.
- A closing time only moves later, and not once it has come.
- Once anyone has voted, voting doesn't end early while someone on the roll hasn't. With a paper voter it never ends early.
- A closed election never reopens, and its result and its roll never change.
- From its opening on, each change to an election or its roll is in its record, which is never rewritten. While it's open, so is the disabling or enabling of an account whose address is on its roll.

### The paper count
- At its closing time, an election with a paper voter waits for its paper count. Ticks and sheets change only then, and never after the second signature.
- Only someone on that roll can be ticked off, by staff number or by address, and counts once.
- An accepted tick never looks like a refused one. After a tick, also one that was already made, the field is empty and isn't red. A refusal leaves it red, with the reason and what was typed.
- A sheet names no voter. Sheets are numbered from 1, and no number is reused.
- A sheet that's reported as saved is saved once, exactly as its dialog showed it.
- Typing a candidate's whole name never enters someone else.
- Nobody corrects or deletes a sheet that has changed since they looked.
- An officer signs only when there are as many sheets as ticks, and never for a change that their page hasn't had. A change to a tick or a sheet cancels the earlier signature.
- No officer signs without being told of every corrected or deleted sheet, whoever changed it.
- A second officer's signature is final, and the election is then counted, whatever its size.
- The record gets a line when the paper count begins, for each signature with its number of sheets, when a signature is cancelled, and for the count after the second signature. Ticks and sheets add no others.

### The count
- A result counts each voter's last online ballot in that election once, each sheet that two different officers signed once, and nothing else. Those sheets are as many as the voters ticked off. Ballots and sheets share one set of votes, seats and lots.
- On a sheet, each third or later mention is struck first, and then any names beyond the seats, from the bottom. What's left counts like an online ballot, empty lines included. A spoiled sheet counts for turnout alone.
- Every name on a ballot is one vote for that candidate, and one for that candidate's list.
- Every empty line is one vote for the list that the voter started from, even if every name is struck. On a blank sheet it counts for nobody.
- Each seat goes to the list with the highest average, which is its votes divided by one more than the seats that it has so far.
- No list gets more seats than it has candidates, and every seat is filled if there are enough candidates.
- A list's seats go to its candidates with the most votes.

## Other rules
### Preparing and running an election
- An election has 1 to 100 seats, and a list has at least one candidate. Opening takes a list and a voter, and the closing time is at most a year ahead. Times are shown in each reader's own zone.
- A name has up to 100 characters, and two are the same if they differ only in case, spacing or invisible characters. No two candidates, associations or short names in one election are the same, so namesakes need an initial.
- One officer may open an election, extend it, add voters or close it early alone, and may vote if they're on the roll.
- An election with no ballot and no paper voter can be closed early, in case it was opened by mistake. If an early close has to wait, the officer is told how many haven't voted.
- An early close is refused if the roll, the closing time or whether a voter's account is disabled has changed since the officer looked. They can then decide again.
- The app doesn't mail the roll. It gives the officer a message with the link, to send themselves.

### The roll and the accounts
- Addresses are compared without regard to case. If any word that's pasted into a roll isn't an address, nobody is added.
- Paper voters are pasted one to a line: a staff number, a comma or a tab, and a name. Blank lines are skipped, and a name may have commas. A number that's repeated with the same name is skipped. With another name, or with any bad line, nobody is added, and the refusal gives the first such line.
- A staff number has 1 to 20 letters or digits, in any alphabet, and is shown in capitals. Zeros in front count, so 007 isn't 7.
- Before opening, and before adding to an open roll, the page says that the roll is final. So a mistyped address stays, and rules out an early close once anyone has voted. Before paper voters are added, it says that two officers will be needed.
- Officers can list just the voters who were added since opening, also after closing, each with its time and the email address of the officer who added it. One that an older version saved has no officer. Voters read only how many were added.
- Voters read that a voter's account was disabled or enabled, and by whom. Disabling a disabled account adds no line, and nor does enabling one that works. A roll marks a disabled account, whenever that was done.
- An invitation that an older version sent can still be accepted within its week, or deleted under People. Until then its owner can't join, and has no account or name on a roll or among the envelopes. Only an admin can delete one that came with a role.

### Voting online
- A voter may change their mind until closing. The new ballot takes the old one's place, and while they work on it the page says that the earlier one still counts.
- A ballot that hasn't been cast is kept nowhere, so the page asks before it's left.
- To double or borrow on a full ballot, the voter strikes a name first: the app never drops one for them.

### Voting on paper
- From the opening of an election with paper voters, an officer can print a paper for each list and a blank one. Each starts a page of upright A4, and has the title, the closing time, a line for each seat, room to write, and how to strike, double and borrow.
- An address is ticked off whatever the spaces around it, also if it has no account or a disabled one. The roll then shows that its envelope came. Its voter reads only that they didn't cast a ballot online, whether or not it came.
- The table of envelopes has every paper voter, and then the ticked addresses in alphabetical order, each with its account's name.
- A sheet's names are typed one at a time. Unless the officer has picked a suggestion, with the mouse or the arrow keys, Enter takes the first of these that fits exactly one candidate. If none does, it adds nobody, and the text and the suggestions stay.
  1. The whole name, apart from case, spacing and invisible characters.
  2. The whole name, apart from accents too.
  3. A part of a name, likewise.
- While a sheet is being saved, its dialog says so, takes no change and can't be closed. If the save fails, it keeps what was entered, and can be changed again. Otherwise the officer is told which sheet was saved, also for a correction.
- Ticking someone off again, undoing a tick that isn't there, or saving a sheet as it was changes nothing, and so cancels no signature.
- The question before a signature names the corrected sheets by number, and then the deleted ones. A sheet that was corrected back is still named, one that was saved as it was isn't, and one that was corrected and then deleted is named only as deleted.
- If a tick or a sheet has been changed from anywhere else since an officer opened Paper count, their next signature is refused, and they can then sign again. Their own saves on that page cause no refusal, but "Sign the count" waits for them.
- Two officers who have seen the same ticks and sheets can sign at once, so either's signature may turn out to be the final one. A signature stands if its officer is later demoted or disabled.

### The result
- A tie is settled by lot, both between lists with equal averages and between candidates with equal votes. The server draws it once, at the count, and the result says where it mattered.
- Someone can be elected without a vote. A list with no votes gets the seats that no other list can take, and if nobody votes, lots decide them all: the luckiest list seats all its candidates, and then the next.
- A result with paper voters says how many ballots were online, on paper and spoiled, and names the two who signed. Its turnout is all those ballots over the whole roll. Until then, turnout has only the online ones.
- A printed result has a table of averages for every four lists. On a screen there's one table, which scrolls sideways.

### On a bad connection
- **After a lost reply, saving again in the same dialog saves nothing twice, and a new dialog or press counts afresh.** So a tick that still stands is reported as already made, and a sheet that has been deleted is entered anew. If the sheet that a dialog saved differs from what's now in it, the officer is told to correct that sheet. On a roll and under People, the page may stop a new press once, and says so. The exception is a new election or list, where the same entry may be taken for a retry even in a new dialog. It's then saved only once, and the page says so.
- **A late reply leaves alone what was done since.** It doesn't close or change a later dialog, or take an officer to a new election whose dialog they've closed. A voter whose cast has had no reply for 30 seconds can go back, and change the ballot or start over. That stays on their screen, uncast, unless it counts just as the one that they cast. "Review and cast" and "Keep my earlier ballot" wait until the cast has ended.
