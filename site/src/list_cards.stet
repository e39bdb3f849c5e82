// How a list and its candidates are shown, wherever they appear.
import ../../share/election { Candidate, CandidateList }

// The number of a list's color, for the classes tint-0 to tint-7 in style.css.
pub fn tint(position: Int) -> Int { position % 8 }

pub view ListTag(list: CandidateList, position: Int) {
  <abbr class="list-tag tint-{tint(position)}" title={list.association}>{list.short_name}</abbr>
}

pub view CandidateName(candidate: Candidate) {
  <span class="candidate">
    <span class="name">{candidate.name}</span>
    if not candidate.job.is_blank() { <small class="muted">{candidate.job}</small> }
  </span>
}

pub view ListHeading(list: CandidateList, position: Int) {
  <div class="list-heading">
    <p class="row">
      <ListTag list={list} position={position}/><small class="muted">"List {position + 1}"</small>
    </p>
    <h3>{list.association}</h3>
  </div>
}

// `children` are its buttons.
pub view ListCard(list: CandidateList, position: Int, children: view()) {
  <article class="card list-card tint-{tint(position)}">
    <ListHeading list={list} position={position}/>
    if not list.statement.is_blank() { <p class="muted description">{list.statement}</p> }
    <ol>
      for place, candidate in list.candidates key place {
        <li><CandidateName candidate={candidate}/></li>
      }
    </ol>
    children()
  </article>
}
