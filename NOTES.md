# Notes

## Open questions
The brief is silent on these. Each says what the app does until the owner decides.

1. **How is a tie settled?** By lot, both between lists with equal averages and between candidates with equal votes. The server draws it once, at closing, and the result says where it mattered.
2. **Can someone be elected without a vote?** Yes, since the brief wants every seat filled. A list with no votes gets the seats that no other list can take, and if nobody votes, lots decide them all: the luckiest list seats all its candidates, and then the next.
3. **Is a list with every name struck a valid ballot?** Yes, and all its lines count for that list. Some election laws would void it.
4. **May a voter change their mind?** Yes, until closing. The new ballot takes the old one's place.
5. **May one officer be trusted with a ballot's secrecy? Decide this before a real election.** The app shows a ballot to its voter alone, but today an officer can work out the first voter's from the result. They can take everyone else off the roll and close, or add two addresses of their own, vote with both and close. No minimum of ballots stops that. It would take a second officer's consent to an early close and to any change of an open roll, or else allowing neither. A ballot also isn't anonymous on the server's disk, and the totals of a very small or unanimous election can give votes away.
6. **May one officer act alone?** Yes. One can add or remove voters while voting is open, extend it or close it early, and may vote if they're on the roll. A voter is an address, so an officer who adds several of their own has several ballots. The record says how many were added but not who, and someone who is taken off the roll isn't told and can no longer read it. It names the officer only by a display name, which two people may share. The alternative is a record with addresses, which would show voters each other's.
7. **What if a voter's invitation has expired?** After a week they can neither join nor ask for a link, until an officer invites them again or deletes the invitation. So an officer can keep someone who has no account yet from voting, with nothing in the record, while the roll says "Hasn't voted". The alternative is to let only admins invite, or nobody, since voters can join by themselves.

## Rules that always hold
### Who may see and do what
- A **visitor** can only sign in, or join with an email address that they show is theirs.
- A **member** sees the elections whose roll has their address, once voting has opened: the lists, the turnout, the record, their own ballot and, after closing, the result. They can't tell that any other election exists.
- An **officer** also sees every election and its roll. Only an officer can prepare, open or close an election, or change its roll.
- An **admin** is an officer who also gives out roles, and can disable an account. Its owner then can't sign in to vote, though a ballot that they've cast still counts. That isn't in any election's record.

### Ballots
- Nobody has more than one ballot in an election.
- Only someone on the roll can vote, and nobody can cast, change or remove another's ballot.
- The ballot that's saved is the one that its voter sent.
- Nobody else is shown a ballot, not even an officer or an admin. Question 5 says how one can still be worked out.
- No ballot has more votes than there are seats, more than two for one person, or a vote for someone who isn't standing.
- No ballot is cast or changed before voting opens, or from the closing time on.
- Nobody who has voted is taken off the roll.

### Elections
- No list has more candidates than there are seats, and nobody stands twice in one election.
- Once voting has opened, the seats, lists and candidates never change, and the election can't be deleted.
- A closing time only moves later, and not once it has come.
- No election is closed early on one or two ballots, unless everyone on its roll has voted.
- Nobody sees any count of votes before closing.
- A closed election never reopens, and its result and its roll never change.
- From its opening on, each change to an election or its roll is in its record, which is never rewritten.

### The count
- A result counts each voter's last ballot in that election once, and no other.
- Every name on a ballot is one vote for that candidate, and one for that candidate's list.
- Every empty line is one vote for the list that the voter started from. On a blank sheet it counts for nobody.
- Each seat goes to the list with the highest average, which is its votes divided by one more than the seats that it has so far.
- No list gets more seats than it has candidates, and every seat is filled if there are enough candidates.
- A list's seats go to its candidates with the most votes.

## Other rules
- An election has 1 to 100 seats, and a list has at least one candidate. Two candidates, associations or short names in one election can't differ only in case, spacing or invisible characters, so namesakes need an initial.
- Addresses are compared without regard to case. If any word that's pasted into a roll isn't an address, nobody is added. An address with an accent in it can't be on a roll. One paste can be up to 2 MB, which is about 45,000 addresses.
- Voting opens when an officer opens it, which takes a list and a voter. Its closing time is at most a year ahead. Times are shown in each reader's own zone.
- An early close is refused if the roll or the closing time has changed since the officer looked. They can then decide again.
- A ballot that hasn't been cast is kept nowhere, so the page asks before it's left. To double or borrow on a full ballot, the voter strikes a name first: the app never drops one for them.
- About 600 people an hour can join from one network address, and the rest are told to try later. A large workplace that shares one should have its voters join well before closing.
- A printed result's table of averages runs off the paper if there are more than a few lists.
- The app doesn't mail the roll. It gives the officer a message with the link, to send themselves.
