# Bookings That Must Move

A marae may be needed at short notice for a tangihanga, a funeral gathering that lasts several days.
This page helps its secretary rearrange the other bookings. It has no server, and keeps its diary in
the browser. It's written in Stet, whose pages are experimental, and has been tried only in Chromium.

    stet run --watch    # serves it at http://127.0.0.1:8080
    stet test           # runs the tests, some of them in Chromium
    stet prove          # proves the claims
    stet release        # writes the site to site/dist

## Using it

It opens on a made-up marae. To use it for real, choose **Start with your own marae**, and fill in
Places, Tikanga and Bookings.

1. **Enter the tangihanga:** its days, its spaces, and the time to prepare and clear up.
2. **Work down the queue,** which starts with the guests who set out soonest. Each case can share the
   grounds, go to a neighbour, take another date, wait or be cancelled. The chart shows what you pick.
3. **Hold an alternative** while the family thinks it over, and then record the answer.
4. **Make the calls.** Each says who to ring and what to say. The list can be printed or copied.
5. **Extend by a day** if need be. The cases that this reaches come back, and the rest stay settled.

The last 100 changes can be undone until a reload. Backups, at the top right, saves the diary to
a file or opens one.

## For the owner to check

- **The starting tikanga is a placeholder,** and no marae has reviewed it or the page's wording. It
  lets hui and classes share the grounds, keeps unveilings at home, and allows a day to prepare.
- **A booking that was taken before word came** can be entered in the tangihanga's spaces, after a
  refusal and a second button. It goes straight to the queue. Without this, a secretary who entered
  the tangihanga first could never enter the bookings that it displaces.

## The rules, and what's proved

These are proved for every diary, by the claims in site/src/rules and at the top of app.stet.

- **The tangihanga's spaces are never on offer,** from the start of preparation to the end of
  clearing up. Nothing is suggested or held there. No booking is added or moved there except as taken
  before word came, and only the booking form's second button enters one as that. That the button
  only shows after a refusal is tested. Undo and opening a backup put back a whole diary as it was.
- **What's held for a family is theirs alone.** No space is ever held or booked for two gatherings at
  once. When a family says yes, it gets just what was held.
- **It stays held.** Holding, answering, withdrawing, putting off, cancelling, adding, correcting,
  deleting, linking and unlinking leave every other family's hold, booking and link as they were.
  Bookings that are linked, or are being linked, count as one family's.
- **Linked bookings move together or are flagged.** While either of two is still to come, they're
  at one venue and as far apart in time as when they were linked, or both are waiting or both
  cancelled, or they're in a flagged case, which is never settled. While two stay linked, no change
  alters how far apart they're meant to be, and linking or unlinking others doesn't clear their flag.
  Each suggestion keeps together the bookings that it's for.
- **Nobody is forgotten.** A booking that's on is in the queue, to be decided or awaiting an answer,
  if its spaces are set aside, a neighbour has turned it down, or the tikanga keeps it off the grounds.
  It stays there after its date. A gathering that had agreed to share, and was over before the tikanga
  barred it, isn't brought back. That the page notes who's barred at each change is only tested.
- **Those families are rung.** Each has been warned, or the list of calls has a warning for its own
  contact and number. If something is held for it, the same goes for the offer, and any family that
  expects a place that it no longer has is on the list too. Marking a call as
  made counts only what was in it. A family that has just answered an offer is taken to know how it
  stands, unless the offer was to more than one contact. The wording of a call is only tested.
- **A neighbour hears what we no longer need.** If it's keeping spaces for a booking that has left
  them, there's a call to say so, unless their time has passed or it has closed all of them.
- **What's suggested or held keeps the community's rules,** as they were when it was offered: who may
  share the grounds, go to a neighbour or change date and by how much, and room and a kitchen for the
  guests. It's as long as the booking is. Finding a spot's spaces and their sizes is only tested.
- **The queue is in order** of when each case's first guests set out, for a booking that's on or for
  an offer. The calls are in order of when they're due, which is never after the guests would set out,
  even for a date that has since changed. That a call isn't due too soon is only tested.
- **An extension adds just a day.** All that was set aside stays so, and only that tangihanga's spaces
  are added. Entering, changing, extending or removing one tangihanga leaves the others as they were.
- **An extension reopens the right cases.** It moves no booking, and withdraws an offer just if some
  of it is no longer allowed. A case is to be decided just when one of its bookings has no offer, and
  either can't stay where it is or is beside a tangihanga that it hasn't agreed to share with.
- **A space counts as needed** while a tangihanga, an offer, or a booking that's displaced or still to
  come has it. That the page then won't remove it is only tested.

A backup, or what the browser has saved, is checked as it's read. It's refused if it offers what's set
aside, promises a space twice, or has an id that's used twice or would be given out again.

The proofs say nothing of a change that panics, which saves nothing. They stop at the rules: that a
button acts on the case or tangihanga that it's drawn beside is only tested. The proof about the
second button covers every handler, and rests on Stet's experimental model of a page.

All else is only tested. That includes whether a free alternative is found and can be held, which
booking a newcomer is put in step with, what's asked of neighbours, saving, and all that's drawn. The
tests read back the lists and measure the chart, run the example through generated decisions, and
click at random.

## Smaller rules

- Time goes in mornings, afternoons, evenings and nights. Dates over ten years away are refused.
- A hold never lapses. It ends with an answer, when it's withdrawn, when its spaces can no longer be
  had, or when a booking's kind, needs, time, spaces or links are changed. Changing the tikanga on
  neighbours or dates, or a space's size, only affects later offers.
- A family has one offer at a time, and keeps its old spaces until it says yes.
- The search suggests up to four later dates, at our own marae, that leave the guests time to travel.
  It can miss an unusual mix of spaces. **Something else…** takes any choice that keeps the rules.
- The spaces that a family first chose count as large enough, unless it has agreed to an alternative
  and come to need more since.
- A neighbour is taken to be free until it says otherwise, so each offer there brings a call to ask.
- A gathering that's waiting may take a new date even if its kind usually keeps its date.
- A booking that's linked to two that have parted is taken to be in step with the one that was picked,
  or with one that's on if that one isn't. The case stays flagged until the other catches up.
- A displaced booking stays in the queue after its date, until it's decided. One that could have
  shared the grounds, and has lost an offer, stays until the date of that offer. Any other leaves once
  it's over, unless one that it's linked to is in the queue. Then it's listed unticked, and can still move.
- Deleting a booking is for mistakes, and rings no family. Cancelling one does.
- Tabs in one browser share the diary. A change in one clears the other's Undo. A form that was
  left open isn't saved if another tab has since changed or removed what it shows.

## The code

site/src/rules has no vars or views. Start at diary.stet, which alone can change a booking,
grounds.stet, which alone can change a tangihanga, and harms.stet. The queue and the calls are never
stored, but worked out from the diary. site/src/words turns them into sentences, state.stet,
deciding.stet and changing.stet hold the page's state, and site/src/views draws it.

The page uses Stet's look, data table, tabs, dialogs, toasts, tooltips, MultiSelect, file button, icons
and undo. The week's chart is drawn by hand, since it's bars on a time line, and not rows of fields as
extra/data_table has. extra/sortable is left out because the queue's order comes from the travel
dates, and extra/panes because the page scrolls as a whole.
