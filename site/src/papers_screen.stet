// The ballot papers that an officer prints for the paper voters.
import icons { Icon }
import locale
import ../../share/election { CandidateList, Contest }
import ../../src/elections
import ./election_layout { ElectionLayout }
import ./list_cards { CandidateName }
import ./phases

view PapersScreen(id: Text) at "/elections/{id}/papers" in ElectionLayout {
  live overview = await Server.elections.overview(id)
  live contest = @overview.contest

  if not @overview.may_run {
    <p class="empty">"Only officers print the papers."</p>
  } else if phases.closing_time(@overview.phase) is some(closes_at) {
    <header class="controls">
      <hgroup>
        <h2>"The papers"</h2>
        <p>"Send each paper voter all of these. Each starts a page of upright A4."</p>
      </hgroup>
      <button class="primary" on.click={Window.print()}><Icon name={icons.printer}/>"Print"</button>
    </header>
    <div class="papers">
      for list in @contest.lists {
        <BallotPaper contest={@contest} list={list} closes_at={closes_at}/>
      }
      <BallotPaper contest={@contest} list={none} closes_at={closes_at}/>
    </div>
  } else {
    <p class="empty">
      "The papers can be printed once voting has opened, and the lists are final."
    </p>
  }
}

view BallotPaper(contest: Contest, list: CandidateList?, closes_at: Moment) {
  zone = locale.zone_name().map(name => " ({name})") else ""

  <article class="ballot-paper">
    <h2>{contest.details.title}</h2>
    <p>
      "Voting closes {locale.date_time(closes_at)}{zone}. Send back one paper, and don't put your name or number on it."
    </p>
    <Instructions seats={contest.details.seats} has_list={list is not none}/>
    <h3>
      if list is some(chosen) {
        "{chosen.association} ({chosen.short_name})"
      } else {
        "Blank paper"
      }
    </h3>
    <ol>
      for line in 0..contest.details.seats {
        <li>
          <span class="line-number">"{line + 1}"</span>
          <span>
            if list is some(chosen) and chosen.candidates.get(line) is some(candidate) {
              <CandidateName candidate={candidate}/>
            }
          </span>
          <span class="room"></span>
        </li>
      }
    </ol>
  </article>
}

view Instructions(seats: Int, has_list: Bool) {
  <ul>
    <li>
      <strong>"Strike: "</strong>
      "cross out a name that you don't want. An empty line counts for {if has_list { "this list" } else { "nobody" }}."
    </li>
    <li>
      <strong>"Double: "</strong>
      "write a name a second time, on an empty line or beside a name that you've struck. Nobody can have three votes."
    </li>
    <li>
      <strong>"Borrow: "</strong>
      "write in a candidate from any list in the same way. That line counts for their association."
    </li>
    <li>
      "You have {seats.with_noun("vote", "votes")}. Any names beyond that are struck, from the bottom."
    </li>
  </ul>
}
