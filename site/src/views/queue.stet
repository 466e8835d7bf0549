// The cases, by stage, each starting with those whose guests set out soonest.
import icons { Icon }
import ../deciding
import ../rules/cases { Case, Stage, must_move, trouble }
import ../state
import ../words/reasons { case_summary, case_title }

pub view Queue() {
  <nav class="queue" aria-label="Queue">
    for stage in Stage.all {
      cases = state.queue.filter(it => it.stage == stage)
      if cases.is_empty() { continue }
      <section class="stage-{stage.name}">
        <h2>{stage.label} " " <span class="count">"{cases.size}"</span></h2>
        <ol>
          for case in cases { <li><CaseButton case={case}/></li> }
        </ol>
      </section>
    }
  </nav>
}

view CaseButton(case: Case) {
  live is_pressing = case.stage is not :settled | :waiting and case.departure <= state.today + 1

  <button
    class="plain case-button"
    aria-current={if deciding.case?.party == case.party { "true" }}
    on.click={deciding.go_to_case(case.party)}
  >
    <strong>{case_title(case)}</strong>
    <small class.pressing={@is_pressing}>{case_summary(state.marae, case, state.today)}</small>
    <Badges case={case}/>
  </button>
}

pub view Badges(case: Case) {
  <span class="badges">
    if case.is_reopened(state.grounds, state.today) {
      <span class="badge warning">"Reopened"</span>
    }
    if case.stage == :to_decide {
      if case.bookings.any(it => must_move(state.grounds, it, state.today)) {
        <span class="badge danger">"Must move"</span>
      } else if case.bookings.any(
        it => trouble(state.grounds, it, state.today) is some(:could_share(_))
      ) {
        <span class="badge sharing">"Could share"</span>
      } else {
        <span class="badge warning">"Needs a date"</span>
      }
    }
    if case.is_flagged {
      <span class="badge warning"><Icon name={icons.flag}/>"Not together"</span>
    } else if case.whole_party().size > 1 {
      <span class="badge"><Icon name={icons.link}/>"Linked"</span>
    }
  </span>
}
