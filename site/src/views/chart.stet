// A week of the diary, drawn by space. It follows the open case, and the alternative that's picked.
import icons { Icon }
import ../deciding
import ../rules/chart { Bar, Block, Look, blocks, days_shown, first_day_showing, week_from }
import ../rules/span { Span, day_of }
import ../rules/spot { home }
import ../state
import ../words/dates { date_of, day_text, span_text, weekday_text }
import ../words/places { venue_name }

const keyed: List<Look> = [
  :tangihanga, :margin, :must_move, :could_share, :held, :venue, :agreed, :booked,
]

pub view Chart() {
  var weeks_paged = 0
  live followed = first_day_showing(deciding.focus else week_from(state.today), state.today)
  live week = week_from(@followed + @weeks_paged * days_shown)
  live first_day = day_of(@week.first)

  task follow_the_case {
    restart on deciding.focus

    @weeks_paged = 0
  }

  <section class="sheet chart" aria-label="The week's chart">
    <header>
      <button class="ghost icon small" aria-label="Earlier week" on.click={@weeks_paged -= 1}>
        <Icon name={icons.chevron_left}/>
      </button>
      <h2>"{day_text(@first_day)} to {day_text(@first_day + days_shown - 1)}"</h2>
      <button class="ghost icon small" aria-label="Later week" on.click={@weeks_paged += 1}>
        <Icon name={icons.chevron_right}/>
      </button>
      <ul class="key">
        for look in keyed { <li><i class="look-{look.name}"></i>{look.label}</li> }
      </ul>
    </header>
    <div class="scroller">
      <div class="block days">
        <div class="names"></div>
        <div class="track">
          for day in @first_day..@first_day + days_shown {
            <span class.today={day == state.today}>"{weekday_text(day)} {date_of(day).day}"</span>
          }
        </div>
      </div>
      for block in blocks(state.diary, deciding.picked?.moves else [], @week, state.today) {
        <VenueBlock block={block} week={@week}/>
      }
    </div>
  </section>
}

view VenueBlock(block: Block, week: Span) {
  live name = venue_name(state.marae, block.venue)

  <div class="block venue" role="group" aria-label={@name}>
    <div class="names">
      for space in block.spaces {
        <span class="name">
          {space.name} if block.venue != home { <small>" {@name}"</small> }
        </span>
      }
    </div>
    <div class="track">
      for at, bar in block.bars key at {
        <BarBox bar={bar} week={week} has_title_beside={block.has_title_beside(bar, week)}/>
      }
    </div>
  </div>
}

view BarBox(bar: Bar, week: Span, has_title_beside: Bool) {
  live is_case = state.queue.any(it => it.party == bar.party)
  live tip = "{bar.title}, {span_text(bar.span)}. {bar.look.label}."

  <div
    class="bar look-{bar.look.name}"
    class.tall={bar.bottom > bar.top}
    class.open={@is_case and deciding.case?.party == bar.party}
    style.grid-column-start={bar.shown.first - week.first + 1}
    style.grid-column-end={bar.shown.last - week.first + 2}
    style.grid-row-start={bar.top + 1}
    style.grid-row-end={bar.bottom + 2}
    role="group"
    aria-label={@tip}
    data-tip={@tip}
  >
    if bar.look != :margin { <span class.beside={has_title_beside}>{bar.title}</span> }
    if @is_case {
      <button
        class="plain"
        aria-label="Open {bar.title}"
        on.click={deciding.open(bar.party)}
      ></button>
    }
  </div>
}
