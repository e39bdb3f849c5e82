// The heading and the links that an election's screens share.
import router
import ../../src/elections
import ./layout { Shell }
import ./phases { PhaseBadge }

pub view ElectionLayout(id: Text, children: view()) at "/elections/{id}" in Shell {
  live overview = await Server.elections.overview(id)
  live details = @overview.contest.details

  <title>{@details.title}</title>
  <header>
    <hgroup>
      <h1 id="election-title" tabindex="-1">{@details.title}</h1>
      <p>{phases.subtitle(@details.seats, @overview.phase)}</p>
    </hgroup>
    <PhaseBadge phase={@overview.phase}/>
  </header>
  <nav class="sections" aria-label="This election">
    <SectionLink href="/elections/{id}" section="">
      if @overview.phase is :closed(_) { "Result" } else { "Overview" }
    </SectionLink>
    if @overview.participation is not :not_on_roll and @overview.phase is not :draft {
      <SectionLink href="/elections/{id}/ballot" section="ballot">"My ballot"</SectionLink>
    }
    if @overview.may_run {
      <SectionLink href="/elections/{id}/roll" section="roll">"Roll"</SectionLink>
    }
    if @overview.may_run and @overview.has_paper_voters and @overview.phase is not :draft {
      <SectionLink href="/elections/{id}/papers" section="papers">"Papers"</SectionLink>
      if @overview.phase is not :open(_) {
        <SectionLink href="/elections/{id}/paper-count" section="paper-count">
          "Paper count"
        </SectionLink>
      }
    }
    <SectionLink href="/elections/{id}/record" section="record">"Record"</SectionLink>
  </nav>
  children()
}

view SectionLink(section: Str, children: view(), ...a) {
  <a aria-current={if (router.segments().get(2) else "") == section { "page" }} ...>
    children()
  </a>
}
