// The form that enters or changes a tangihanga. It shows what saving would do to the queue.
import unicode
import widgets/dialog
import ../changing
import ../rules/diary { Diary }
import ../rules/effect { effect_of }
import ../rules/grounds { Grounds, unsaved_id }
import ../rules/span { Span, day_of, slot_at }
import ../rules/spot { home }
import ../rules/tangihanga { Tangihanga, TangihangaId }
import ../span_draft { Mistake, SpanDraft, draft_of }
import ../state
import ../words/dates { span_text }
import ../words/effects { effect_text }
import ./form_parts { MarginField, Problem, SpacePicker, SpanFields, changed_elsewhere }

// It's likely to begin tomorrow, last three days, and need the spaces that the last one did.
pub fn blank_tangihanga(grounds: Grounds, today: Int) -> Tangihanga {
  every_space = grounds.marae.spaces_at(home).map(it => it.id)
  Tangihanga {
    id: TangihangaId(unsaved_id),
    name: "",
    span: Span { first: slot_at(today + 1, :morning), last: slot_at(today + 3, :afternoon) },
    spaces: grounds.tangihanga.last()?.spaces else every_space,
    preparation: grounds.marae.tikanga.preparation,
    clearing: grounds.marae.tikanga.clearing,
  }
}

fn filled_in(draft: Tangihanga, days: SpanDraft, today: Int) -> Tangihanga {
  span = days.span(today)
  if draft.spaces.is_empty() { fail Mistake { text: "Tick the spaces to set aside." } }
  Tangihanga { ..draft, name: unicode.trim(draft.name), span }
}

pub view TangihangaForm(start: Tangihanga, on.close) {
  var draft = start
  var days = draft_of(start.span)
  var problem: Text? = none
  live is_new = Int(start.id) == unsaved_id

  fn save() {
    if not @is_new and not state.grounds.tangihanga.has(start) {
      @problem = changed_elsewhere
      return
    }

    tangihanga = filled_in(@draft, @days, state.today) catch mistake {
      @problem = mistake.text
      return
    }

    if tangihanga.name.is_empty() {
      @problem = "Say whose tangihanga it is."
      return
    }

    changing.change_grounds(
      "The days and spaces are set aside.",
      it => it.put_tangihanga(tangihanga),
    )
    on.close()
  }

  fn remove() {
    id = start.id
    changing.change_grounds("The tangihanga was removed.", it => it.remove_tangihanga(id))
    on.close()
  }

  <dialog.AlertDialog aria-label="Tangihanga" class="form" on.close={on.close()}>
    <form on.submit={save()} on.input={@problem = none}>
      <h2>
        if @is_new { "Enter a tangihanga" } else { "Change the tangihanga" }
      </h2>
      <label>"Tangihanga for" <input autofocus value={edit @draft.name}/></label>
      <SpanFields draft={edit @days}/>
      <div class="pair">
        <MarginField
          label="Preparation before"
          margin={@draft.preparation}
          on.change={@draft.preparation = value}
        />
        <MarginField
          label="Clearing up after"
          margin={@draft.clearing}
          on.change={@draft.clearing = value}
        />
      </div>
      <SpacePicker
        legend="Spaces set aside"
        spaces={state.marae.spaces_at(home)}
        ticked={edit @draft.spaces}
      />
      <Forecast draft={@draft} days={@days}/>
      <Problem text={@problem}/>
      <footer>
        if not @is_new {
          <button type="button" class="ghost remove" on.click={remove()}>"Remove"</button>
        }
        <button type="button" on.click={on.close()}>"Close"</button>
        <button class="primary">"Set aside"</button>
      </footer>
    </form>
  </dialog.AlertDialog>
}

view Forecast(draft: Tangihanga, days: SpanDraft) {
  if forecast(state.diary, draft, days, state.today) is some(text) {
    <p class="alert forecast" role="status">{text}</p>
  }
}

fn forecast(diary: Diary, draft: Tangihanga, days: SpanDraft, today: Int) -> Text? {
  tangihanga = filled_in(draft, days, today) catch _ { return none }
  var grounds = copy diary.grounds
  grounds.put_tangihanga(tangihanga)
  span = tangihanga.whole_span()
  length = (day_of(span.last) - day_of(span.first) + 1).with_noun("day", "days")
  "Set aside over {length}: {span_text(span)}. {effect_text(effect_of(diary, grounds, today))}"
}
