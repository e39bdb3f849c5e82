// The heading and the links that an election's screens share.
import router
import ../../src/account
import ../../src/elections
import ./layout { Shell }

pub view ElectionLayout(id: Text, children: view()) at "/elections/{id}" in Shell {
  live overview = await Server.elections.overview(id)
  live is_officer = await Server.account.is_officer()
  live details = @overview.contest.details

  <title>{@details.title}</title>
  <header>
    <hgroup>
      <h1>{@details.title}</h1>
      <p>{@details.seats.with_noun("seat", "seats")}</p>
    </hgroup>
  </header>
  <nav class="sections" aria-label="This election">
    <SectionLink href="/elections/{id}" section="">"Overview"</SectionLink>
    if @is_officer {
      <SectionLink href="/elections/{id}/roll" section="roll">"Roll"</SectionLink>
    }
  </nav>
  children()
}

view SectionLink(section: Str, children: view(), ...a) {
  <a aria-current={if (router.segments().get(2) else "") == section { "page" }} ...>
    children()
  </a>
}
