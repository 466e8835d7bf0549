// The main screen: the tangihanga, the week's chart, the queue and the open case.
import ../deciding
import ../state
import ./case { CasePanel }
import ./chart { Chart }
import ./queue { Queue }
import ./tangihanga { TangihangaPanel }

pub view QueueScreen() {
  <div class="desk">
    <TangihangaPanel/>
    <Chart/>
    if deciding.case is some(case) {
      <Queue/>
      <CasePanel case={case} key={case.party}/>
    } else {
      <p class="sheet clear">
        if state.diary.bookings.is_empty() {
          "The diary is empty. Add what's coming up under Bookings."
        } else {
          "No booking has to move."
        }
      </p>
    }
  </div>
}
