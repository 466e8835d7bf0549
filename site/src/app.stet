// A queue for rearranging a marae's bookings when a tangihanga takes precedence.
import icons { Icon }
import widgets/toasts
import widgets/tooltips
import ./deciding
import ./state
import ./views/case { CasePanel }
import ./views/chart { Chart }
import ./views/queue { Queue }
import ./views/tangihanga { TangihangaPanel }

view Page() {
  <header class="top">
    <div class="title">
      <svg viewBox="0 0 40 32" aria-hidden="true">
        <path d="M2 24 20 8l18 16M20 8V2M9 18v12M31 18v12M17 30v-9h6v9"/>
      </svg>
      <hgroup><h1>"Bookings That Must Move"</h1><p>{state.marae.name}</p></hgroup>
    </div>
    <div class="tools">
      <button class="ghost" disabled={not state.can_undo} on.click={state.undo_change()}>
        <Icon name={icons.undo_2}/>"Undo"
      </button>
      <button
        class="ghost icon"
        aria-label="Redo"
        data-tip="Redo"
        disabled={not state.can_redo}
        on.click={state.redo_change()}
      >
        <Icon name={icons.redo_2}/>
      </button>
    </div>
  </header>
  <main>
    <div class="desk">
      <TangihangaPanel/>
      <Chart/>
      <Queue/>
      if deciding.case is some(case) { <CasePanel case={case} key={case.party}/> }
    </div>
  </main>
  <toasts.ToastList/>
  <tooltips.Tooltips/>
}
