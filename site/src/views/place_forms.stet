// The forms for a space and for a neighbouring venue.
import icons { Icon }
import unicode
import widgets/dialog
import ../changing
import ../rules/grounds { unsaved_id }
import ../rules/marae { Neighbour, People, Space }
import ../rules/removal { is_neighbour_needed, is_space_needed }
import ../rules/span { whole_days }
import ../rules/spot { SpaceId, Spot, VenueId }
import ../span_draft { Mistake, SpanDraft, draft_of }
import ../state
import ./form_parts { Problem, SpacePicker, SpanFields, changed_elsewhere }

pub view SpaceForm(start: Space, on.close) {
  var draft = start
  var seats: People? = start.seats
  var beds: People? = start.beds
  var open_air: People? = start.open_air
  var problem: Text? = none

  fn save() {
    if Int(start.id) != unsaved_id and not state.marae.spaces.has(start) {
      @problem = changed_elsewhere
      return
    }

    space = Space {
      ..@draft,
      name: unicode.trim(@draft.name),
      seats: @seats else 0,
      beds: @beds else 0,
      open_air: @open_air else 0,
    }

    if space.name.is_empty() {
      @problem = "Give the space a name."
      return
    }

    changing.change_grounds("", it => it.put_space(space))
    on.close()
  }

  fn remove() {
    id = start.id
    if is_space_needed(state.desk, id, state.today) {
      @problem = "A booking, an offer, a call or a tangihanga still needs this space."
      return
    }

    changing.change_grounds("", it => it.remove_space(id))
    on.close()
  }

  <dialog.AlertDialog aria-label="Space" class="form" on.close={on.close()}>
    <form on.submit={save()} on.input={@problem = none}>
      <h2>
        if Int(start.id) == unsaved_id { "Add a space" } else { "Change a space" }
      </h2>
      <label>"Name" <input autofocus value={edit @draft.name}/></label>
      <div class="trio">
        <label>"Seats indoors" <input inputmode="numeric" value={edit @seats}/></label>
        <label>"Beds" <input inputmode="numeric" value={edit @beds}/></label>
        <label>"Room outdoors" <input inputmode="numeric" value={edit @open_air}/></label>
      </div>
      <label><input type="checkbox" checked={edit @draft.has_kitchen}/>"It has a kitchen"</label>
      <Problem text={@problem}/>
      <Buttons can_remove={Int(start.id) != unsaved_id} on.remove={remove()} on.close={on.close()}/>
    </form>
  </dialog.AlertDialog>
}

data ClosedDraft { days: SpanDraft, spaces: List<SpaceId> }

fn closed_spot(draft: ClosedDraft, venue: VenueId, today: Int) -> Spot {
  if draft.spaces.is_empty() {
    fail Mistake { text: "Tick the spaces that aren't available." }
  }

  Spot { venue, spaces: draft.spaces, span: draft.days.span(today) }
}

pub view NeighbourForm(start: Neighbour, on.close) {
  var draft = start

  // Times that have passed are left as they are.
  live past = start.closed.filter(it => it.span.has_passed(state.today))
  var closed = start.closed
    .filter(it => not it.span.has_passed(state.today))
    .map(it => ClosedDraft { days: draft_of(it.span), spaces: it.spaces })
  var problem: Text? = none

  fn save() {
    if Int(start.id) != unsaved_id and not state.marae.neighbours.has(start) {
      @problem = changed_elsewhere
      return
    }

    spots = @closed.map(it => closed_spot(it, start.id, state.today)) catch mistake {
      @problem = mistake.text
      return
    }

    neighbour = Neighbour { ..@draft, name: unicode.trim(@draft.name), closed: @past + spots }
    if neighbour.name.is_empty() {
      @problem = "Give the venue a name."
      return
    }

    changing.change_grounds("", it => it.put_neighbour(neighbour))
    on.close()
  }

  fn remove() {
    id = start.id
    if is_neighbour_needed(state.desk, id, state.today) {
      @problem = "A booking, an offer or a call still needs this venue."
      return
    }

    changing.change_grounds("", it => it.remove_neighbour(id))
    on.close()
  }

  <dialog.AlertDialog aria-label="Neighbouring venue" class="form" on.close={on.close()}>
    <form on.submit={save()} on.input={@problem = none}>
      <h2>
        if Int(start.id) == unsaved_id { "Add a neighbouring venue" } else { "Change a venue" }
      </h2>
      <label>"Name" <input autofocus value={edit @draft.name}/></label>
      <div class="pair">
        <label>"Who to ring" <input value={edit @draft.contact}/></label>
        <label>"Phone" <input type="tel" value={edit @draft.phone}/></label>
      </div>
      <ClosedTimes spaces={state.marae.spaces_at(start.id)} closed={edit @closed}/>
      <Problem text={@problem}/>
      <Buttons can_remove={Int(start.id) != unsaved_id} on.remove={remove()} on.close={on.close()}/>
    </form>
  </dialog.AlertDialog>
}

view ClosedTimes(spaces: [Space], edit closed: List<ClosedDraft>) {
  fn add() {
    days = draft_of(whole_days(state.today, state.today))
    @closed.push(ClosedDraft { days, spaces: spaces.map(it => it.id) })
  }

  for at, _ in @closed key at {
    <div class="sheet stack">
      <SpacePicker legend="Not available" spaces={spaces} ticked={edit @closed[at].spaces}/>
      <SpanFields draft={edit @closed[at].days}/>
      <div>
        <button type="button" class="link" on.click={_ = @closed.remove(at)}>
          "It's available then after all"
        </button>
      </div>
    </div>
  }
  if not spaces.is_empty() {
    <div>
      <button type="button" class="small" on.click={add()}>
        <Icon name={icons.plus}/>"Add a time when it's not available"
      </button>
    </div>
  }
}

view Buttons(can_remove: Bool, on.remove, on.close) {
  <footer>
    if can_remove {
      <button type="button" class="ghost remove" on.click={on.remove()}>"Remove"</button>
    }
    <button type="button" on.click={on.close()}>"Close"</button>
    <button class="primary">"Save"</button>
  </footer>
}
