// The dialog in which an officer enters a paper sheet, or corrects one.
import calls
import icons { Icon }
import extra/sortable { Sortable }
import widgets/combobox
import widgets/dialog
import ../../share/ballot { Ballot, Vote, candidate_for }
import ../../share/election { Contest }
import ../../share/striking { Fate, Written }
import ./list_cards { ListTag }
import ./lost_replies
import ./name_search { Spelled }

pub type Heading = list(Size) | blank | spoiled

pub fn heading_of(written: Written) -> Heading {
  :marked(marks) = written else return :spoiled
  if marks.list is some(list) { :list(list) } else { :blank }
}

pub fn heading_label(contest: Contest, heading: Heading) -> Text {
  match heading {
    :list(position) => contest.lists[position].association
    :blank => "No list"
    :spoiled => "Spoiled"
  }
}

pub view WrittenName(contest: Contest, vote: Vote, fate: Fate) {
  name = candidate_for(contest, vote).name

  match fate {
    :counts => <span>{name}</span>
    :third_mention => <span><del>{name}</del>" (struck: already named twice)"</span>
    :beyond_seats => <span><del>{name}</del>" (struck: beyond the seats)"</span>
  }
}

// A name can be on a sheet any number of times, so each mention has an id.
data Mention { id: Int, vote: Vote }

fn mentions_on(written: Written?) -> List<Mention> {
  some(:marked(marks)) = written else return []
  List.filled_by(marks.votes.size, at => Mention { id: at, vote: marks.votes[at] })
}

fn headings_in(contest: Contest) -> List<Heading> {
  List.filled_by(contest.lists.size, position => Heading.list(position)) + [:blank, :spoiled]
}

// This isn't a form, in which Enter after a mistyped name would save half a sheet.
pub view SheetEditor(title: Text, contest: Contest, was: Written?, on.save: Written, on.close) {
  live headings = headings_in(contest)
  var chosen: Int? = if was is some(written) {
    headings_in(contest).find(heading_of(written))
  } else {
    none
  }

  var mentions = mentions_on(was)
  var typed = ""
  live heading = @chosen.map(at => @headings[at])
  live redraw = lost_replies.redrawing()  // No dialog saves two sheets.

  action save() {
    skip if running

    if not @typed.is_blank() and @heading is not some(:spoiled) {
      fail calls.invalid("“{@typed}” isn't on the sheet yet. Pick a name, or clear the field.")
    }

    votes = @mentions.map(mention => mention.vote)
    written: Written = match @heading else return {
      :list(list) => :marked(Ballot { list, votes })
      :blank => :marked(Ballot { list: none, votes })
      :spoiled => :spoiled
    }

    await on.save(written) catch error {
      @redraw.after(error, focus: "save-sheet")
      fail error
    }

    on.close()  // This isn't awaited, so it does nothing once the dialog has gone.
  }

  <dialog.Dialog aria-label={title} on.close={if not save.running { on.close() }}>
    <div class="stack">
      <h2>{title}</h2>
      // A name can be dragged even in a disabled fieldset, unless that's inert too.
      <fieldset class="stack sheet-fields" disabled={save.running} inert={save.running}>
        <label>
          "Its list"
          <select value={edit @chosen} autofocus>
            <option value="">"Choose…"</option>
            for at, choice in @headings key at {
              <option value="{at}">{heading_label(contest, choice)}</option>
            }
          </select>
        </label>
        match @heading {
          none => {}
          some(:list(list)) => <Names
            contest={contest}
            list={list}
            mentions={edit @mentions}
            typed={edit @typed}
          />
          some(:blank) => <Names
            contest={contest}
            list={none}
            mentions={edit @mentions}
            typed={edit @typed}
          />
          some(:spoiled) => <p class="muted">"A spoiled sheet counts for turnout alone."</p>
        }
      </fieldset>
      <footer class="row">
        <span role="status" class="muted">
          if save.running { "Saving…" }
        </span>
        <button class="end" disabled={save.running} on.click={on.close()}>"Cancel"</button>
        <button
          id="save-sheet"
          key={@redraw.key}
          class="primary"
          disabled={@heading is none}
          aria-busy={save.running}
          on.click={save()}
        >
          "Save sheet"
        </button>
      </footer>
    </div>
  </dialog.Dialog>
}

view Names(contest: Contest, list: Size?, edit mentions: List<Mention>, edit typed: Text) {
  live marks = Ballot { list, votes: @mentions.map(mention => mention.vote) }
  live fates = striking.read(@marks, contest.details.seats).fates

  fn write(at: Int, vote: Vote) {
    @mentions.insert(at, Mention { id: Random.below(1 << 50), vote })
  }

  <p class="muted">
    "Enter each name that the voter didn't cross out, from the top, even if there are too many."
  </p>
  if list is some(chosen) and @mentions.is_empty() {
    <div>
      <button
        on.click={
          for place in 0..contest.lists[chosen].candidates.size {
            write(place, Vote { list: chosen, place })
          }
          Window.focus("next-name")
        }
      >
        "Fill in the printed names"
      </button>
    </div>
  }
  <Sortable
    items={@mentions}
    id={mention => mention.id}
    name={mention => candidate_for(contest, mention.vote).name}
    label="The names in order"
    by_handle_only={true}
    on.move={value.apply(edit @mentions, mention => mention.id)}
  >
    view row(mention) {
      at = @mentions.find_where(other => other.id == mention.id) else return
      name = candidate_for(contest, mention.vote).name

      <div class="mention">
        <small class="muted">"{at + 1}"</small>
        <WrittenName contest={contest} vote={mention.vote} fate={@fates[at]}/>
        <button
          class="ghost icon small"
          aria-label="Repeat {name} below line {at + 1}"
          title="Repeat"
          on.click={write(at + 1, mention.vote)}
        >
          <Icon name={icons.copy_plus}/>
        </button>
        <button
          class="ghost icon small"
          aria-label="Remove {name} from line {at + 1}"
          title="Remove"
          on.click={@mentions.retain(other => other.id != mention.id)}
        >
          <Icon name={icons.x}/>
        </button>
      </div>
    }
  </Sortable>
  <NextName contest={contest} typed={edit @typed} on.add={write(@mentions.size, value)}/>
}

// This has a field of its own, since a Combobox closes its list at an Enter that picks nothing.
view NextName(contest: Contest, edit typed: Text, on.add: Vote) {
  live candidates = name_search.all_in(contest)
  live suggested = name_search.suggestions(@candidates, Spelled.of(@typed))
  live list = combobox.choices(@suggested, on.pick: add(value))

  fn add(vote: Vote) {
    on.add(vote)
    @typed = ""
    @list.close()
  }

  fn press(key: KeyEvent) {
    if key.key != "Enter" or @list.active_id is not none {
      _ = @list.press(key)
    } else if name_search.meant(@candidates, Spelled.of(@typed)) is some(vote) {
      add(vote)
    }
  }

  <input
    id="next-name"
    role="combobox"
    aria-label="Next name"
    aria-autocomplete="list"
    aria-expanded={@list.is_showing}
    aria-controls={@list.id}
    aria-activedescendant={@list.active_id}
    autocomplete="off"
    placeholder="Type the next name"
    value={edit @typed}
    on.input={@list.start_over()}
    on.click={@list.open()}
    on.keydown={press(event)}
    on.blur={@list.close()}
  />
  <combobox.Listbox list={@list} no_options="No matches">
    view row(vote) {
      <ListTag list={contest.lists[vote.list]} position={vote.list}/>
      " {candidate_for(contest, vote).name}"
    }
  </combobox.Listbox>
}
