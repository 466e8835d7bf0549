// Parts that several forms share.
import time
import ../rules/marae { Space }
import ../rules/span { Part, parts_a_day }
import ../rules/spot { SpaceId }
import ../rules/tangihanga { Margin }
import ../span_draft { SpanDraft }

// A form saves all that it shows, which would undo the other change.
pub const changed_elsewhere = "This was changed in another tab after you opened it, so nothing was saved. Close it and open it again."

pub view SlotFields(label: Str, edit date: time.Date?, edit part: Part, on.change) {
  <div class="slot">
    <label>{label} <input type="date" value={edit @date} on.change={on.change()}/></label>
    <select aria-label="{label}, time of day" value={edit @part}>
      for choice in Part.all { <option value={choice.name}>{choice.name}</option> }
    </select>
  </div>
}

pub view SpanFields(edit draft: SpanDraft) {
  var previous_first = @draft.first_date

  // A span of one day stays one day, so a slip in its date that's put right can't leave it long.
  fn follow_first_date() {
    first = @draft.first_date else return
    is_longer = @draft.last_date is some(last) and last >= first and @previous_first != last
    if not is_longer { @draft.last_date = first }
    @previous_first = first
  }

  <div class="pair">
    <SlotFields
      label="From"
      date={edit @draft.first_date}
      part={edit @draft.first_part}
      on.change={follow_first_date()}
    />
    <SlotFields label="Until" date={edit @draft.last_date} part={edit @draft.last_part}/>
  </div>
}

pub view MarginField(label: Str, margin: Margin, on.change: Margin) {
  <label>
    {label}
    <select value={margin} on.change={on.change(value)}>
      for parts in 0..=3 * parts_a_day by 2 {
        <option value="{parts}">{margin_text(parts)}</option>
      }
    </select>
  </label>
}

fn margin_text(parts: Int) -> Text {
  days = parts / parts_a_day
  if parts % parts_a_day == 0 {
    return if days == 0 { "None" } else { days.with_noun("day", "days") }
  }

  if days == 0 { "Half a day" } else { "{days}½ days" }
}

// A space that's barred can't be ticked, though it can still be unticked.
pub view SpacePicker(
  legend: Str,
  spaces: [Space],
  edit ticked: List<SpaceId>,
  barred: [SpaceId] = [],
) {
  fn tick(id: SpaceId, is_ticked: Bool) {
    // A past booking may name a space that has since been removed, and so has no box to untick.
    @ticked.retain(it => it != id and spaces.any(space => space.id == it))
    if is_ticked { @ticked.push(id) }
    @ticked.sort_by(it => Int(it))
  }

  <fieldset>
    <legend>{legend}</legend>
    <div class="ticks">
      for space in spaces {
        is_ticked = @ticked.has(space.id)
        <label>
          <input
            type="checkbox"
            checked={is_ticked}
            disabled={barred.has(space.id) and not is_ticked}
            on.change={tick(space.id, checked)}
          />
          {space.name}
        </label>
      }
    </div>
  </fieldset>
}

pub view Problem(text: Str?) {
  if text is some(words) { <p class="alert danger" role="alert">{words}</p> }
}
