// The form that adds or corrects a booking.
import text_search
import widgets/combobox { MultiSelect, Option }
import widgets/dialog
import widgets/toasts
import ../booking_draft { BookingDraft, draft_for }
import ../rules/booking { Booking, BookingId, Gathering }
import ../rules/cases { is_over }
import ../rules/desk { Correction }
import ../rules/diary { DateRefusal, Taken }
import ../rules/marae { Room }
import ../rules/objection { Objection }
import ../rules/span { day_of }
import ../rules/spot { Spot }
import ../rules/tikanga { Kind }
import ../rules/weekly { Clash, Refused, Weeks, add_weekly }
import ../state
import ../words/dates { day_text, span_text }
import ../words/places { venue_name }
import ../words/reasons { date_refusal_text, objection_text }
import ../words/weeks { clashes_text, saved_text }
import ./form_parts { Problem, SpacePicker, SpanFields, changed_elsewhere }

data Refusal { text: Text, is_in_tangihanga: Bool = false, question: Text? = none }

// Returns none once it's saved.
fn save(start: BookingDraft, draft: BookingDraft, taken: Taken) -> Refusal? {
  refusal = try enter(start, draft, taken, false)
  question = refusal.question else return refusal
  detail = "That time has passed, so it will count as over, and leave the queue."
  if not await dialog.confirm(question, detail: detail, accept: "It went ahead") { return refusal }
  enter(start, draft, taken, true)
}

fn enter(start: BookingDraft, draft: BookingDraft, taken: Taken, went_ahead: Bool) -> Refusal? {
  if start.id is some(id)
      and state.diary.booking(id).map(it => draft_for(state.diary, it)) != start {
    return Refusal { text: changed_elsewhere }
  }

  (gathering, spot, weeks) = draft.filled_in(state.today) catch mistake {
    return Refusal { text: mistake.text }
  }

  (id, linked, today) = (draft.id, copy draft.linked, state.today)
  state.change(desk => {
    if id is some(existing) {
      correction = Correction { gathering, spot, linked }
      desk.correct(existing, correction, taken, today, went_ahead: went_ahead)
    } else {
      add_weekly(edit desk.diary, gathering, spot, weeks, linked, taken)
    }
  }) catch failure {
    return match failure {
      Objection(objection) => refusal_for(gathering, spot, objection)
      DateRefusal(refusal) => refusal_for_date(gathering, spot, refusal)
      Refused(refused) => refusal_for_weeks(gathering, weeks, refused.clashes)
    }
  }

  saved = saved_text(gathering.title, spot, weeks, today)
  toasts.show(saved, kind: :success, duration: if weeks == 1 { 5s } else { 8s })
  none
}

fn refusal_for(gathering: Gathering, spot: Spot, objection: Objection) -> Refusal {
  Refusal {
    text: objection_text(state.diary, gathering.needs.kind, spot, objection),
    is_in_tangihanga: is_for_tangihanga(objection),
  }
}

fn refusal_for_date(gathering: Gathering, spot: Spot, refusal: DateRefusal) -> Refusal {
  text = date_refusal_text(refusal)
  if refusal != :would_be_over { return Refusal { text } }
  Refusal { text, question: "Did {gathering.title} go ahead on {span_text(spot.span)}?" }
}

// The second button can't get past another booking, so it waits until no week has one in its way.
fn refusal_for_weeks(gathering: Gathering, weeks: Weeks, clashes: [Clash]) -> Refusal {
  first = clashes[0]
  if weeks == 1 or first.objection == :no_such_spaces {
    return refusal_for(gathering, first.spot, first.objection)
  }

  others = clashes.filter(it => not is_for_tangihanga(it.objection))
  shown = if others.is_empty() { clashes } else { others }
  Refusal {
    text: clashes_text(state.diary, gathering.needs.kind, shown, state.today),
    is_in_tangihanga: others.is_empty(),
  }
}

fn is_for_tangihanga(objection: Objection) -> Bool {
  objection is :obstacle(:set_aside(_) | :may_not_share(_))
}

pub view BookingForm(start: BookingDraft, on.close) {
  var draft = start
  var refusal: Refusal? = none

  fn finish(take outcome: Refusal?) {
    @refusal = outcome
    if @refusal is none { on.close() }
  }

  fn remove(id: BookingId) {
    state.change(desk => desk.diary.remove(id))
    toasts.show("{start.gathering.title} was deleted. Undo brings it back.")
    on.close()
  }

  <dialog.AlertDialog aria-label="Booking" class="form" on.close={on.close()}>
    <form on.submit={finish(await save(start, @draft, :now))} on.input={@refusal = none}>
      <h2>
        if start.id is none { "Add a booking" } else { "Correct a booking" }
      </h2>
      <GatheringFields draft={edit @draft}/>
      <SpanFields draft={edit @draft.days}/>
      if start.id is none { <WeeksField weeks={edit @draft.weeks}/> }
      <SpacePicker
        legend="Spaces at {venue_name(state.marae, @draft.venue)}"
        spaces={state.marae.spaces_at(@draft.venue)}
        ticked={edit @draft.spaces}
      />
      <PeopleFields gathering={edit @draft.gathering}/>
      <LinkField id={start.id} linked={edit @draft.linked}/>
      <label>"Note" <input value={edit @draft.gathering.note}/></label>
      <div class="ending">
        if start.id is some(id) and is_party_held(id) {
          <p class="alert warning">
            "An alternative is being held. Changing the kind, needs, time, spaces or links withdraws it."
          </p>
        }
        <Problem text={@refusal?.text}/>
        if @refusal?.is_in_tangihanga == true {
          <SecondButton start={start} draft={@draft} on.done={finish(value)}/>
        }
        <footer>
          if start.id is some(id) {
            <button type="button" class="ghost remove" on.click={remove(id)}>"Delete"</button>
          }
          <button type="button" on.click={on.close()}>"Close"</button>
          <button class="primary">"Save"</button>
        </footer>
      </div>
    </form>
  </dialog.AlertDialog>
}

// This is the one way into a tangihanga's spaces, by the claims in app.stet.
view SecondButton(start: BookingDraft, draft: BookingDraft, on.done: Refusal?) {
  <button
    type="button"
    on.click={await on.done(await save(start, draft, vouch_taken_beforehand()))}
  >
    "It was booked before word came, so put it in the queue"
  </button>
}

fn vouch_taken_beforehand() -> Taken { :before_tangihanga }

fn is_party_held(id: BookingId) -> Bool {
  party = state.diary.booking(id)?.party
  state.diary.bookings.any(it => it.party == party and it.held is not none)
}

view GatheringFields(edit draft: BookingDraft) {
  fn follow_kind() {
    if @draft.gathering.needs.kind == :stay { @draft.gathering.needs.room = :beds }
  }

  <div class="pair">
    <label>"Gathering" <input autofocus value={edit @draft.gathering.title}/></label>
    <label>
      "Kind"
      <select value={edit @draft.gathering.needs.kind} on.change={follow_kind()}>
        for kind in Kind.all { <option value={kind.name}>{kind.label}</option> }
      </select>
    </label>
  </div>
  <div class="trio">
    <label>"Guests" <input inputmode="numeric" value={edit @draft.guests}/></label>
    <label>
      "They need"
      <select value={edit @draft.gathering.needs.room}>
        for room in Room.all { <option value={room.name}>{room.label}</option> }
      </select>
    </label>
    <label>
      <input type="checkbox" checked={edit @draft.gathering.needs.kitchen}/>"And a kitchen"
    </label>
  </div>
}

view WeeksField(edit weeks: Text) {
  <div class="weeks">
    <label>
      "Number of weeks"
      <input inputmode="numeric" aria-describedby="weeks-hint" value={edit @weeks}/>
    </label>
    <small id="weeks-hint" class="muted">"Each week is entered as a booking of its own."</small>
  </div>
}

view PeopleFields(edit gathering: Gathering) {
  <div class="pair">
    <label>"Who to ring" <input value={edit @gathering.contact}/></label>
    <label>"Phone" <input type="tel" value={edit @gathering.phone}/></label>
    <label>
      "The first guests set out"
      <select value={edit @gathering.travel_days}>
        <option value="0">"On the day"</option>
        for days in 1..=30 {
          <option value="{days}">"{days.with_noun("day", "days")} before"</option>
        }
      </select>
    </label>
    <label>"Setting out from" <input value={edit @gathering.travel_from}/></label>
  </div>
}

view LinkField(id: BookingId?, edit linked: List<BookingId>) {
  var search = ""
  live others = state.diary.bookings.filter(it => it.id != id)
  live options = @others.filter(it => {
    not is_over(state.grounds, it, state.today)
      and text_search.contains(it.gathering.title, @search)
  })

  // A booking that's added brings along those that it's already linked with. They come after it,
  // so that if they've parted, this one is in step with the one that was picked.
  fn change_links(picked: [Option]) {
    ticked = @others.filter(it => picked.has(option_for(it)))
    added = ticked.filter(it => not @linked.has(it.id))
    brought = @others.filter(it => not ticked.has(it) and added.any(new => new.party == it.party))
    @linked.retain(id => ticked.any(it => it.id == id))
    @linked += (added + brought).map(it => it.id)
  }

  <div class="stack field">
    <label for="links">"Linked with"</label>
    <MultiSelect
      id="links"
      chosen={@others.filter(it => @linked.has(it.id)).map(option_for)}
      options={@options.map(option_for)}
      on.search={@search = value}
      on.change={change_links(value)}
    />
    <small class="muted">
      "Linked bookings, such as a hui and its overnight stay, move together or are flagged."
    </small>
  </div>
}

fn option_for(booking: Booking) -> Option {
  label = "{booking.gathering.title}, {day_text(day_of(booking.spot.span.first))}"
  Option { value: "{Int(booking.id)}", label }
}
