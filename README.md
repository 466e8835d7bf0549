# Bookings That Must Move

A marae may be needed at short notice for a tangihanga, a funeral gathering that lasts several days.
This page helps its secretary rearrange the other bookings. It has no server, and keeps its diary in
the browser. It's written in Stet, whose pages are experimental, and has been tried only in Chromium.

    stet run --watch    # serves it at http://127.0.0.1:8080
    stet test           # runs the tests, some of them in Chromium
    stet prove          # proves the claims
    stet release        # writes the site to site/dist

## Using it

It opens on a made-up marae. To use it for real, choose **Start with your own marae**, and fill in
Places, Tikanga and Bookings.

1. **Enter the tangihanga:** its days, its spaces, and the time to prepare and clear up.
2. **Work down the queue,** which starts with the guests who set out soonest. Each case can share the
   grounds, go to a neighbour, take another date, wait or be cancelled. The chart shows what you pick.
3. **Hold an alternative** while the family thinks it over, and then record the answer.
4. **Make the calls.** Each says who to ring and what to say. The list can be printed or copied.
5. **Extend by a day** if need be. The cases that this reaches come back, and the rest stay settled.

The last 100 changes can be undone until a reload. Backups, at the top right, saves the diary to
a file or opens one.

## For the owner to check

- **The starting tikanga is a placeholder,** and no marae has reviewed it or the page's wording. It
  lets hui and classes share the grounds, keeps unveilings at home, and allows a day to prepare.
- **A booking that was taken before word came** can be entered in the tangihanga's spaces, after a
  refusal and a second button. It goes straight to the queue. Without this, a secretary who entered
  the tangihanga first could never enter the bookings that it displaces.

The spec doesn't settle these. Each says what the page does now, and asks about the alternative.

- **A gathering that has already happened** is queued as having to move if a tangihanga is then entered
  over it, as when one begins today with a day to prepare. Shortening the preparation clears it. Should
  there be a button to say that it went ahead?
- **An offer stays held after its own date,** and a yes then records the gathering as over. Correcting
  a booking to a past date does too, with no call if its family had been warned. A family that could
  have shared leaves the queue once its date passes, even if it has just said no to another. Should the
  page ask first whether these happened?
- **An offer stays held** if its space is then made smaller, or the tikanga on neighbours or dates
  changes. Should it be withdrawn?
- **A family's own spaces count as large enough,** even after its numbers are raised, unless it had
  already agreed to an alternative. Should the page warn of a squeeze?
- **A neighbour is taken to be free,** so a case can be settled there before they've been rung. Should
  it wait for their yes?
- **An agreement to share covers the whole tangihanga,** so a hui that was to be during the clearing up
  stays settled when an extension puts it beside the funeral itself. Should they be asked again?
- **A kind that keeps its date** can take a new one once it's put off to wait. Should it be able to?
- **Linked bookings can't move onto each other's old spaces and time,** since a family keeps those until
  it says yes. They have to move one at a time, and are flagged in between. Should they go in one step?
- **No call is listed** when a booking is deleted, when its contact changes after the warning, or when
  Undo or a backup takes back an offer that the family has heard. Should one be?

## The rules, and what's proved

These are proved for every diary, by the claims in site/src/rules and at the top of app.stet.

- **The tangihanga's spaces are never on offer,** from the start of preparation to the end of
  clearing up. Nothing is suggested or held there. No booking is added or moved there except as taken
  before word came, and only the booking form's second button enters one as that. That the button
  only shows after a refusal is tested. Undo and opening a backup put back a whole diary as it was.
- **What's held for a family is theirs alone.** No space is ever held or booked for two gatherings at
  once. When a family says yes, it gets just what was held.
- **It stays held.** Holding, answering, withdrawing, putting off, cancelling, adding, correcting,
  deleting, linking and unlinking leave every other family's hold, booking and link as they were.
  Bookings that are linked, or are being linked, count as one family's.
- **Linked bookings move together or are flagged.** While either of two is still to come, they're
  at one venue and as far apart in time as when they were linked, or both are waiting or both
  cancelled, or they're in a flagged case, which is never settled. While two stay linked, no change
  alters how far apart they're meant to be, and linking or unlinking others doesn't clear their flag.
  Each suggestion keeps together the bookings that it's for.
- **Nobody is forgotten.** A booking that's on is in the queue, to be decided or awaiting an answer,
  if its spaces are set aside, a neighbour has turned it down, or the tikanga keeps it off the grounds.
  It stays there after its date. This leaves out a gathering that had agreed to share, and was over
  before the tikanga barred it. That the page notes who's barred at each change is only tested.
- **Those families are rung.** Each has been warned, or the list of calls has a warning for its own
  contact and number. If something is held for it, the same goes for the offer, and any family that's
  noted as expecting a place that it no longer has is on the list too. Marking a call as made counts
  only what was in it. A family that has just answered an offer is taken to know how it stands, unless
  the offer was to more than one contact. The wording of a call is only tested.
- **A neighbour hears what we no longer need.** If it's keeping spaces for a booking that has left
  them, there's a call to say so, unless their time has passed or it has closed all of them. Noting
  what it's keeping is only tested.
- **What's suggested or held keeps the community's rules,** as they were when it was offered: who may
  share the grounds, go to a neighbour or change date and by how much, and room and a kitchen for the
  guests, unless the spaces are the family's own. It's as long as the booking is. Finding a spot's
  spaces and their sizes is only tested.
- **The queue is in order** of when each case's first guests set out, for an offer or for a booking
  that's on and isn't over. The calls are in order of when they're due. A family's is never due after
  its guests would set out, even for a date that has since changed, nor a neighbour's after the day
  that it's about. That a call isn't due too soon is only tested.
- **An extension adds just a day.** All that was set aside stays so, and only that tangihanga's spaces
  are added. Entering, changing, extending or removing one tangihanga leaves the others as they were.
- **An extension reopens the right cases.** It moves no booking, and withdraws an offer just if some
  of it is no longer allowed. A case is to be decided just when one of its bookings isn't over, has no
  offer, and either can't stay where it is or is beside a tangihanga that it hasn't agreed to share with.
- **A space counts as needed** while a tangihanga, an offer, or a booking that's displaced or still to
  come has it. That the page then won't remove it is only tested.

A backup, or what the browser has saved, is checked as it's read. It's refused if it offers what's set
aside, promises a space twice, or has an id that's used twice or would be given out again.

The proofs say nothing of a change that panics, which saves nothing. They stop at the rules: that a
button acts on the case or tangihanga that it's drawn beside is only tested. The proof about the
second button covers every handler, and rests on Stet's experimental model of a page.

All else is only tested. That includes whether a free alternative is found and can be held, which
booking a newcomer is put in step with, what's asked of neighbours, saving, and all that's drawn. The
tests read back the lists and measure the chart, run the example through generated decisions, and
click at random.

## Smaller rules

- Time goes in mornings, afternoons, evenings and nights. Dates over ten years away are refused.
- A hold never lapses. It ends with an answer, when it's withdrawn, when its spaces can no longer be
  had, or when a booking's kind, needs, time, spaces or links are changed.
- A family has one offer at a time, and keeps its old spaces until it says yes.
- The search suggests up to four later dates, at our own marae, that leave the guests time to travel.
  It can miss an unusual mix of spaces. **Something else…** takes any free spot that keeps the rules.
- The spaces that a family first chose count as large enough, unless it has agreed to an alternative
  and come to need more since.
- Each offer at a neighbour brings a call to ask them.
- A booking that's linked to two that have parted is taken to be in step with the one that was picked,
  or with one that's on if that one isn't. The case stays flagged until the other catches up.
- A displaced booking stays in the queue after its date, until it's decided. One that could have
  shared the grounds, and has lost an offer, stays until the date of that offer. Any other leaves once
  it's over, unless one that it's linked to is in the queue. It's then unticked, but can still move.
- Deleting a booking is for mistakes. Cancelling one brings a call to its family.
- Tabs in one browser share the diary. A change in one clears the other's Undo. A form that was
  left open isn't saved if another tab has since changed or removed what it shows.

## The code

site/src/rules has no vars or views. Start at diary.stet, which alone can change a booking,
grounds.stet, which alone can change a tangihanga, and harms.stet. The queue and the calls are never
stored, but worked out from the diary. site/src/words turns them into sentences, state.stet,
deciding.stet and changing.stet hold the page's state, and site/src/views draws it.

The page uses Stet's look, data table, tabs, dialogs, toasts, tooltips, MultiSelect, file button, icons
and undo. The week's chart is drawn by hand, since it's bars on a time line, and not rows of fields as
extra/data_table has. extra/sortable is left out because the queue's order comes from the travel
dates, and extra/panes because the page scrolls as a whole.
