// The heading that an election's screens share.
import ../../src/elections
import ./layout { Shell }

pub view ElectionLayout(id: Text, children: view()) at "/elections/{id}" in Shell {
  live overview = await Server.elections.overview(id)
  live details = @overview.contest.details

  <title>{@details.title}</title>
  <header>
    <hgroup>
      <h1>{@details.title}</h1>
      <p>{@details.seats.with_noun("seat", "seats")}</p>
    </hgroup>
  </header>
  children()
}
