// The calls to make, with what to say in each, and those that have been made.
import icons { Icon }
import time { DayNumber }
import widgets/toasts
import ../rules/calls { Call }
import ../rules/neighbours { by_answer }
import ../state
import ../words/dates { day_text }
import ../words/scripts { answer_label, call_sheet, script, tries_text, urgency_text }
import ./venues { VenueAnswers }

action copy_list() {
  skip if running

  if await Clipboard.write(call_sheet(state.desk, state.calls, state.today)) {
    toasts.show("The list is copied.", kind: :success)
  } else {
    toasts.show("This browser wouldn't copy the list.", kind: :error)
  }
}

pub view CallsScreen() {
  <div class="page narrow-page">
    <header>
      <hgroup>
        <h2>"Calls to make"</h2>
        <p>"The guests who set out soonest come first. The list changes as you decide."</p>
      </hgroup>
      if not state.calls.is_empty() {
        <div class="actions">
          <button on.click={copy_list()}><Icon name={icons.copy_icon}/>"Copy"</button>
          <button on.click={Window.print()}><Icon name={icons.printer}/>"Print"</button>
        </div>
      }
    </header>
    if state.calls.is_empty() {
      <p class="sheet muted">"There's nobody to ring. Everyone has heard how things stand."</p>
    }
    <CallList calls={state.calls}/>
    if not state.desk.made_calls.is_empty() { <MadeCalls/> }
  </div>
}

pub view CallList(calls: [Call]) {
  <ol class="calls" tabindex="-1">
    for call in calls { <CallCard call={call}/> }
  </ol>
}

view CallCard(call: Call) {
  live lines = script(state.grounds, call, state.today)

  fn mark_made() {
    (made, said, today) = (copy call, copy @lines, state.today)
    state.change(desk => desk.note_call(made, said, today))
  }

  fn mark_unanswered() {
    (tried, today) = (copy call, state.today)
    state.change(desk => desk.note_no_answer(tried, today))
  }

  <li class="call">
    <div class="who">
      <strong>{call.who}</strong>
      if call.phone.is_empty() {
        <span class="muted">"No number"</span>
      } else {
        <a href="tel:{call.phone.replace(" ", "")}">{call.phone}</a>
      }
      <small class.pressing={call.departure <= state.today + 1}>
        {urgency_text(call, state.today)}
      </small>
      if state.desk.tries_at(call) is some(tries) {
        <small class="tries">{tries_text(tries, state.today)}</small>
      }
    </div>
    <div class="script">
      for at, line in @lines key at { <p>{line}</p> }
      if call.message is :neighbour(_, wanted, _) {
        for answered in by_answer(wanted) key answered[0].request {
          <VenueAnswers enquiries={answered} about={answer_label(answered, wanted)}/>
        }
      }
    </div>
    <div class="outcomes">
      <button class="small" aria-label="Called {call.who}" on.click={mark_made()}>
        <Icon name={icons.check}/>"Called"
      </button>
      <button
        class="small unanswered"
        aria-label="No answer from {call.who}"
        on.click={mark_unanswered()}
      >
        <Icon name={icons.phone_missed}/>"No answer"
      </button>
    </div>
  </li>
}

view MadeCalls() {
  <details class="made">
    <summary>"Calls made ({state.desk.made_calls.size})"</summary>
    for at, call in state.desk.made_calls key at {
      day = DayNumber.of(call.day).map(it => day_text(it)) else "on an unknown date"
      <p><strong>"{call.who}, {day}. "</strong>{call.said.join(" ")}</p>
    }
  </details>
}
