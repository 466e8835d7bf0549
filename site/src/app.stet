// A queue for rearranging a marae's bookings when a tangihanga takes precedence.
import ./state
import ./views/queue { Queue }

view Page() {
  <header class="top">
    <div class="title">
      <svg viewBox="0 0 40 32" aria-hidden="true">
        <path d="M2 24 20 8l18 16M20 8V2M9 18v12M31 18v12M17 30v-9h6v9"/>
      </svg>
      <hgroup><h1>"Bookings That Must Move"</h1><p>{state.marae.name}</p></hgroup>
    </div>
  </header>
  <main><Queue/></main>
}
