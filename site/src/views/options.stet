// The alternatives for a case, and the buttons that act on the one that's picked.
import ../deciding
import ../rules/alternatives { Alternative, Avenue }
import ../rules/booking { PartyId }
import ../rules/cases { Case }
import ../state
import ../words/options { detail_lines, headline, is_as_first_booked, why_none }
import ../words/reasons { contacts_text }
import ./own_choice { OwnChoice }

pub view Options(case: Case) {
  if deciding.chosen.is_empty() {
    <p class="muted">"Tick at least one booking to see where it could go."</p>
    return
  }

  <div class="options">
    if deciding.chosen.size < case.whole_party().size and not case.is_flagged {
      <p class="alert warning">
        "You've left out a linked booking. If the others move without it, they'll be flagged."
      </p>
    }
    <div class="avenues" role="radiogroup" aria-label="Alternatives">
      for avenue in Avenue.all { <AvenueColumn avenue={avenue}/> }
    </div>
    <Decisions case={case}/>
  </div>
}

view AvenueColumn(avenue: Avenue) {
  live found = deciding.options.filter(it => it.avenue == avenue)

  <section class="avenue-{avenue.name}">
    <h3>{avenue.label}</h3>
    if @found.is_empty() {
      <p class="nothing">{why_none(state.grounds, deciding.chosen, avenue)}</p>
    }
    <div class="cards">
      for at, option in @found key at { <OptionCard option={option}/> }
    </div>
  </section>
}

view OptionCard(option: Alternative) {
  <label class="option">
    <input
      type="radio"
      name="alternative"
      checked={deciding.picked == option}
      on.change={deciding.consider(option.moves)}
    />
    <span>
      <strong>{headline(state.marae, deciding.chosen, option)}</strong>
      for at, line in detail_lines(state.marae, deciding.chosen, option) key at {
        <small>{line}</small>
      }
      if option.moves.any(it => not state.grounds.alongside(it.spot).is_empty()) {
        <small class="remark">"Alongside the tangihanga"</small>
      } else if is_as_first_booked(deciding.chosen, option) {
        <small class="remark">"As first booked"</small>
      }
    </span>
  </label>
}

view Decisions(case: Case) {
  fn offer(is_agreed: Bool) {
    option = copy (deciding.picked else return)
    deciding.offer(case.party, option.moves, is_agreed)
  }

  <div class="actions decisions">
    <div class="actions">
      <button class="primary" disabled={deciding.picked is none} on.click={offer(false)}>
        "Hold it for {contacts_text(deciding.chosen)}"
      </button>
      <button disabled={deciding.picked is none} on.click={offer(true)}>
        "They've already agreed"
      </button>
      if deciding.could_have_gone_ahead {
        <button on.click={deciding.mark_gone_ahead(case.party)}>"It went ahead"</button>
      }
    </div>
    <OtherWays party={case.party}/>
  </div>
}

view OtherWays(party: PartyId) {
  var is_choosing = false

  <div class="actions other-ways">
    <button class="ghost" on.click={@is_choosing = true}>"Something else…"</button>
    if deciding.chosen.any(it => it.standing != :waiting) {
      <button class="ghost" on.click={deciding.stand_down(party, :waiting)}>
        "Wait for a date"
      </button>
    }
    if deciding.chosen.any(it => it.standing != :cancelled) {
      <button class="ghost" on.click={deciding.stand_down(party, :cancelled)}>
        "Cancel the gathering"
      </button>
    }
  </div>
  if @is_choosing {
    <OwnChoice
      key={deciding.chosen.map(it => it.id)}
      party={party}
      bookings={deciding.chosen}
      on.close={@is_choosing = false}
    />
  }
}
