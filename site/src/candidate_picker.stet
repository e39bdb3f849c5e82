// Every list's candidates, to write onto a ballot.
import icons { Icon }
import widgets/tabs
import ../../share/ballot { Vote }
import ../../share/election { Contest }
import ./lined_ballot { LinedBallot }
import ./list_cards { CandidateName }

pub view CandidatePicker(contest: Contest, lined: LinedBallot, on.pick: Vote) {
  live positions = List.filled_by(contest.lists.size, position => Size(position))
  live room = lined.empty_lines()

  // The voter's own list is on the ballot already, so this begins with another.
  var shown: Size = if lined.list == 0 and contest.lists.size > 1 { 1 } else { 0 }

  <div id="picker" class="stack" tabindex="-1">
    <hgroup>
      <h2>"Add a name"</h2>
      <p role="status">
        if @room == 0 {
          "Your ballot is full. Strike a name before you double or borrow one."
        } else {
          "You have room for {@room} more, from any list."
        }
      </p>
    </hgroup>
    <tabs.Tabs
      id="lists"
      aria-label="Lists"
      items={@positions}
      selected={@shown}
      on.select={@shown = value}
    >
      view label(position) { "{contest.lists[position].short_name}" }
    </tabs.Tabs>
    <tabs.Panel id="lists">
      <h3>{contest.lists[@shown].association}</h3>
      <ul class="list">
        for place, candidate in contest.lists[@shown].candidates key place {
          vote = Vote { list: @shown, place }
          given = lined.ballot().count_for(vote)
          <li>
            <div><CandidateName candidate={candidate}/></div>
            if given > 0 {
              <span class="badge primary">{given.with_noun("vote", "votes")}</span>
            }
            <button
              class="small"
              aria-label="Add {candidate.name}"
              disabled={given >= 2}
              on.click={on.pick(vote)}
            >
              <Icon name={icons.plus}/>
              "Add"
            </button>
          </li>
        }
      </ul>
    </tabs.Panel>
  </div>
}
