# Notes

## Open questions
None.

## Rules that always hold
### Who may see and do what
- A **visitor** can only sign in, or join with an email address that they show is theirs. Nobody can invite anyone, or make an account for them.
- A **member** sees the elections whose roll has their address, once voting has opened: the lists, the turnout, the record, their own ballot and, after closing, the result. They can't tell that any other election exists.
- An **officer** also sees every election and its roll. Only an officer can prepare, open or close an election, or change its roll.
- An **admin** is an officer who also gives out roles, and can disable an account. Its owner then can't sign in to vote, though a ballot that they've cast still counts.
- Nobody but an officer learns who else is on a roll, or whose account was disabled.

### Ballots
- Nobody has more than one ballot in an election.
- Only someone on the roll can vote, and nobody can cast, change or remove another's ballot.
- The ballot that's saved is the one that its voter sent.
- Nobody else is shown a ballot, not even an officer or an admin.
- No ballot has more votes than there are seats, more than two for one person, or a vote for someone who isn't standing.
- No ballot is cast or changed before voting opens, or from the closing time on.

### Elections
- No list has more candidates than there are seats, and nobody stands twice in one election.
- Once voting has opened, the seats, lists and candidates never change, and the election can't be deleted.
- A closing time only moves later, and not once it has come.
- Whoever is on the roll when voting opens, or is added later, stays on it.
- Once anyone has voted, voting doesn't end before its closing time while someone on the roll hasn't.
- Nobody sees any count of votes before closing.
- A closed election never reopens, and its result and its roll never change.
- From its opening on, each change to an election or its roll is in its record, which is never rewritten.
- Disabling or enabling an account adds a line to the record of each open election whose roll has its address.

### The count
- A result counts each voter's last ballot in that election once, and no other.
- Every name on a ballot is one vote for that candidate, and one for that candidate's list.
- Every empty line is one vote for the list that the voter started from. On a blank sheet it counts for nobody.
- Each seat goes to the list with the highest average, which is its votes divided by one more than the seats that it has so far.
- No list gets more seats than it has candidates, and every seat is filled if there are enough candidates.
- A list's seats go to its candidates with the most votes.

## Other rules
- A tie is settled by lot, both between lists with equal averages and between candidates with equal votes. The server draws it once, at closing, and the result says where it mattered.
- Someone can be elected without a vote. A list with no votes gets the seats that no other list can take, and if nobody votes, lots decide them all: the luckiest list seats all its candidates, and then the next.
- A list with every name struck is a valid ballot, and all its lines count for that list.
- A voter may change their mind until closing. The new ballot takes the old one's place.
- One officer may open an election, extend it, add voters or close it early alone, and may vote if they're on the roll.
- Before opening, and before adding to an open roll, the page says that the roll is final. So a mistyped address stays, and rules out an early close once anyone has voted.
- Officers can list just the addresses that were added since opening, also after closing, each with its time and the email address of the officer who added it. One that an older version saved has no officer. Voters read only how many were added.
- Voters read that a voter's account was disabled or enabled, and by whom. Disabling a disabled account adds no line, and nor does enabling one that works. A roll marks a disabled account, whenever that was done.
- An election with no ballot can be closed early, in case it was opened by mistake. If an early close has to wait, the officer is told how many haven't voted.
- An election has 1 to 100 seats, and a list has at least one candidate. Two candidates, associations or short names in one election can't differ only in case, spacing or invisible characters, so namesakes need an initial.
- Addresses are compared without regard to case. If any word that's pasted into a roll isn't an address, nobody is added.
- Voting opens when an officer opens it, which takes a list and a voter. Its closing time is at most a year ahead. Times are shown in each reader's own zone.
- An early close is refused if the roll, the closing time or whether a voter's account is disabled has changed since the officer looked. They can then decide again.
- A ballot that hasn't been cast is kept nowhere, so the page asks before it's left. To double or borrow on a full ballot, the voter strikes a name first: the app never drops one for them.
- A printed result has a table of averages for every four lists. On a screen there's one table, which scrolls sideways.
- An invitation that an older version sent can still be accepted within its week, or deleted under People. Until then its owner can't join, and the roll shows them as having no account. Only an admin can delete one that came with a role.
- The app doesn't mail the roll. It gives the officer a message with the link, to send themselves.
