// The tangihanga that are on or to come, with the buttons that enter, extend and change one.
import icons { Icon }
import ../changing
import ../rules/tangihanga { Tangihanga }
import ../state
import ../words/dates { slot_text, span_text }
import ../words/places { spaces_text }
import ./tangihanga_form { TangihangaForm, blank_tangihanga }

pub view TangihangaPanel() {
  var editing: Tangihanga? = none
  live current = state.grounds.tangihanga.filter(it => not it.has_ended(state.today))
  live earlier = state.grounds.tangihanga.filter(it => it.has_ended(state.today))

  fn enter() { @editing = blank_tangihanga(state.grounds, state.today) }

  <section class="tangihanga" aria-label="Tangihanga">
    for tangihanga in @current {
      <Summary tangihanga={tangihanga} on.edit={@editing = tangihanga}/>
    }
    if @current.is_empty() {
      <div class="summary">
        <h2>"No tangihanga is entered"</h2>
        <p>
          "When word comes, enter its days and spaces. Each booking that it touches will join the queue."
        </p>
        <div class="actions">
          <button class="bright" on.click={enter()}>"Enter a tangihanga"</button>
        </div>
      </div>
    } else {
      <button class="ghost small another" on.click={enter()}>
        <Icon name={icons.plus}/>"Enter another tangihanga"
      </button>
    }
    if not @earlier.is_empty() {
      <details>
        <summary>"Earlier tangihanga"</summary>
        for tangihanga in @earlier {
          <p>
            <button class="link" on.click={@editing = tangihanga}>{tangihanga.name}</button> " "
            <small>{span_text(tangihanga.span)}</small>
          </p>
        }
      </details>
    }
  </section>
  if @editing is some(tangihanga) {
    <TangihangaForm start={tangihanga} key={tangihanga.id} on.close={@editing = none}/>
  }
}

view Summary(tangihanga: Tangihanga, on.edit) {
  <div class="summary">
    <h2><small>"Tangihanga for "</small>{tangihanga.name}</h2>
    <p class="when">{span_text(tangihanga.span)}</p>
    <dl>
      <dt>"Spaces"</dt><dd>{spaces_text(state.marae, tangihanga.spaces)}</dd>
      <dt>"Kept from"</dt><dd>{slot_text(tangihanga.whole_span().first)}</dd>
      <dt>"Until"</dt><dd>{slot_text(tangihanga.whole_span().last)}</dd>
    </dl>
    <div class="actions">
      <button
        class="bright"
        disabled={not tangihanga.can_be_extended()}
        on.click={changing.extend(tangihanga)}
      >
        "Extend by a day"
      </button>
      <button on.click={on.edit()}>"Change"</button>
    </div>
  </div>
}
