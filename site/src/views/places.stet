// Our marae's spaces, and the neighbouring venues with theirs.
import icons { Icon }
import unicode
import ../changing
import ../rules/grounds { unsaved_id }
import ../rules/marae { Neighbour, Space }
import ../rules/spot { SpaceId, VenueId, home }
import ../state
import ../words/dates { span_text }
import ../words/places { capacity_text, spaces_text, venue_name }
import ./place_forms { NeighbourForm, SpaceForm }

pub view PlacesScreen() {
  var editing: Neighbour? = none

  fn add_neighbour() {
    @editing = Neighbour { id: VenueId(unsaved_id), name: "", contact: "", phone: "" }
  }

  <div class="page">
    <header>
      <hgroup>
        <h2>"Places"</h2>
        <p>"Other spaces are only suggested if they have room for the guests."</p>
      </hgroup>
      <button on.click={add_neighbour()}>
        <Icon name={icons.plus}/>"Add a neighbouring venue"
      </button>
    </header>
    <div class="venues">
      <section class="sheet stack">
        <label>"Our marae" <input value={state.marae.name} on.change={rename(value)}/></label>
        <Spaces venue={home}/>
      </section>
      for neighbour in state.marae.neighbours {
        <NeighbourCard neighbour={neighbour} on.edit={@editing = neighbour}/>
      }
    </div>
  </div>
  if @editing is some(neighbour) {
    <NeighbourForm key={neighbour.id} start={neighbour} on.close={@editing = none}/>
  }
}

fn rename(typed: Str) {
  name = unicode.trim(typed)
  if not name.is_empty() { changing.change_grounds("", it => it.rename(name)) }
}

view NeighbourCard(neighbour: Neighbour, on.edit) {
  <section class="sheet stack">
    <div class="row">
      <div>
        <h3>{neighbour.name}</h3>
        <small class="muted">"{neighbour.contact} {neighbour.phone}"</small>
      </div>
      <button class="small end" aria-label="Change {neighbour.name}" on.click={on.edit()}>
        "Change"
      </button>
    </div>
    for at, spot in neighbour.closed.filter(it => not it.span.has_passed(state.today)) key at {
      <small class="closed">
        "Not available: {spaces_text(state.marae, spot.spaces)}, {span_text(spot.span)}"
      </small>
    }
    <Spaces venue={neighbour.id}/>
  </section>
}

view Spaces(venue: VenueId) {
  var editing: Space? = none
  live name = venue_name(state.marae, venue)

  <ul class="list">
    for space in state.marae.spaces_at(venue) {
      <li>
        <div>{space.name}<small>{capacity_text(space)}</small></div>
        <button
          class="ghost icon small"
          aria-label="Change {space.name} at {@name}"
          on.click={@editing = space}
        >
          <Icon name={icons.pencil}/>
        </button>
      </li>
    }
  </ul>
  <button
    class="ghost small add"
    aria-label="Add a space at {@name}"
    on.click={@editing = Space { id: SpaceId(unsaved_id), venue, name: "" }}
  >
    <Icon name={icons.plus}/>"Add a space"
  </button>
  if @editing is some(space) {
    <SpaceForm key={space.id} start={space} on.close={@editing = none}/>
  }
}
