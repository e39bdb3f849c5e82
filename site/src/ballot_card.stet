// Draws an online ballot, and says what it adds up to.
import ../../share/ballot { candidate_for }
import ../../share/election { Contest }
import ./lined_ballot { Line, LinedBallot }
import ./list_cards { CandidateName, ListHeading, ListTag, tint }

// `buttons` is given each line, and its index.
pub view BallotCard(contest: Contest, lined: LinedBallot, buttons: view(Size, Line)) {
  <article class="ballot-card" aria-label="Your ballot paper">
    <header>
      if lined.list is some(list) {
        <ListHeading list={contest.lists[list]} position={list}/>
      } else {
        <div class="list-heading">
          <small class="muted">"No list"</small><h3>"A blank sheet"</h3>
        </div>
      }
    </header>
    <ol>
      for at, line in lined.lines key at {
        <li>
          <span class="line-number" aria-hidden="true">"{at + 1}"</span>
          <div class="line">
            <Names contest={contest} line={line}/>
            if line.vote is none {
              owner = lined.list.map(list => contest.lists[list].short_name) else "nobody"
              <small class="muted">"Empty, counts for {owner}"</small>
            }
          </div>
          <div class="buttons">buttons(at, line)</div>
        </li>
      }
    </ol>
  </article>
}

view Names(contest: Contest, line: Line) {
  if line.printed is some(vote) {
    if line.is_struck() {
      <span class="sr-only">"Struck: "</span>
      <del>{candidate_for(contest, vote).name}</del>
    } else {
      <CandidateName candidate={candidate_for(contest, vote)}/>
    }
  }
  if line.written_in() is some(vote) {
    <span class="written">
      <span class="name">{candidate_for(contest, vote).name}</span>
      <ListTag list={contest.lists[vote.list]} position={vote.list}/>
    </span>
  }
}

// A block for each line, in the color of the list that it counts for, and the same in figures.
pub view Breakdown(contest: Contest, lined: LinedBallot) {
  live unused = if lined.list is none { lined.empty_lines() } else { 0 }

  <div class="breakdown">
    <div class="blocks" aria-hidden="true">
      for list in 0..contest.lists.size {
        for block in 0..lined.lines_for(list) key block { <span class="tint-{tint(list)}"></span> }
      }
      for block in 0..@unused key block { <span></span> }
    </div>
    <ul aria-label="Where your votes go" aria-live="polite">
      for position, list in contest.lists if lined.lines_for(position) > 0 {
        <li class="tint-{tint(position)}">
          "{lined.lines_for(position).with_noun("vote", "votes")} for {list.short_name}"
        </li>
      }
      if @unused > 0 { <li>"{@unused} unused"</li> }
    </ul>
  </div>
}
