// The forms for a space and for a neighbouring venue.
import icons { Icon }
import unicode
import widgets/dialog
import ../changing
import ../rules/grounds { unsaved_id }
import ../rules/marae { Neighbour, People, Space }
import ../rules/removal { is_neighbour_needed, is_space_needed }
import ../rules/span { whole_days }
import ../span_draft { SpanDraft, draft_of }
import ../state
import ./form_parts { Problem, SpanFields }

pub view SpaceForm(start: Space, on.close) {
  var draft = start
  var seats: People? = start.seats
  var beds: People? = start.beds
  var open_air: People? = start.open_air
  var problem: Text? = none

  fn save() {
    space = Space {
      ..@draft,
      name: unicode.trim(@draft.name),
      seats: @seats else 0,
      beds: @beds else 0,
      open_air: @open_air else 0,
    }

    if space.name.is_empty() {
      @problem = "Give the space a name."
      return
    }

    changing.change_grounds("", it => it.put_space(space))
    on.close()
  }

  fn remove() {
    id = start.id
    if is_space_needed(state.desk, id, state.today) {
      @problem = "A booking, an offer, a call or a tangihanga still needs this space."
      return
    }

    changing.change_grounds("", it => it.remove_space(id))
    on.close()
  }

  <dialog.AlertDialog aria-label="Space" class="form" on.close={on.close()}>
    <form on.submit={save()} on.input={@problem = none}>
      <h2>
        if Int(start.id) == unsaved_id { "Add a space" } else { "Change a space" }
      </h2>
      <label>"Name" <input autofocus value={edit @draft.name}/></label>
      <div class="trio">
        <label>"Seats indoors" <input inputmode="numeric" value={edit @seats}/></label>
        <label>"Beds" <input inputmode="numeric" value={edit @beds}/></label>
        <label>"Room outdoors" <input inputmode="numeric" value={edit @open_air}/></label>
      </div>
      <label><input type="checkbox" checked={edit @draft.has_kitchen}/>"It has a kitchen"</label>
      <Problem text={@problem}/>
      <Buttons can_remove={Int(start.id) != unsaved_id} on.remove={remove()} on.close={on.close()}/>
    </form>
  </dialog.AlertDialog>
}

pub view NeighbourForm(start: Neighbour, on.close) {
  var draft = start
  var closed = start.closed.map(draft_of)
  var problem: Text? = none

  fn save() {
    spans = @closed.map(it => it.span(state.today)) catch mistake {
      @problem = mistake.text
      return
    }

    neighbour = Neighbour { ..@draft, name: unicode.trim(@draft.name), closed: spans }
    if neighbour.name.is_empty() {
      @problem = "Give the venue a name."
      return
    }

    changing.change_grounds("", it => it.put_neighbour(neighbour))
    on.close()
  }

  fn remove() {
    id = start.id
    if is_neighbour_needed(state.desk, id, state.today) {
      @problem = "A booking, an offer or a call still needs this venue."
      return
    }

    changing.change_grounds("", it => it.remove_neighbour(id))
    on.close()
  }

  <dialog.AlertDialog aria-label="Neighbouring venue" class="form" on.close={on.close()}>
    <form on.submit={save()} on.input={@problem = none}>
      <h2>
        if Int(start.id) == unsaved_id { "Add a neighbouring venue" } else { "Change a venue" }
      </h2>
      <label>"Name" <input autofocus value={edit @draft.name}/></label>
      <div class="pair">
        <label>"Who to ring" <input value={edit @draft.contact}/></label>
        <label>"Phone" <input type="tel" value={edit @draft.phone}/></label>
      </div>
      <ClosedTimes closed={edit @closed}/>
      <Problem text={@problem}/>
      <Buttons can_remove={Int(start.id) != unsaved_id} on.remove={remove()} on.close={on.close()}/>
    </form>
  </dialog.AlertDialog>
}

view ClosedTimes(edit closed: List<SpanDraft>) {
  for at, _ in @closed key at {
    <fieldset>
      <legend>"Not available"</legend>
      <SpanFields draft={edit @closed[at]}/>
      <div>
        <button type="button" class="link" on.click={_ = @closed.remove(at)}>
          "It's available then after all"
        </button>
      </div>
    </fieldset>
  }
  <div>
    <button
      type="button"
      class="small"
      on.click={@closed.push(draft_of(whole_days(state.today, state.today)))}
    >
      <Icon name={icons.plus}/>"Add a time when it's not available"
    </button>
  </div>
}

view Buttons(can_remove: Bool, on.remove, on.close) {
  <footer>
    if can_remove {
      <button type="button" class="ghost remove" on.click={on.remove()}>"Remove"</button>
    }
    <button type="button" on.click={on.close()}>"Close"</button>
    <button class="primary">"Save"</button>
  </footer>
}
