# Bookings That Must Move

A marae may be needed at short notice for a tangihanga, a funeral gathering that lasts several days.
This page helps its secretary rearrange the other bookings. It has no server, and keeps its diary in
the browser. It's written in Stet, whose pages are experimental, and has been tried only in Chromium.

    stet run --watch    # serves it at http://127.0.0.1:8080
    stet test           # runs the tests, some of them in Chromium
    stet prove          # proves the claims
    stet release        # writes the site to site/dist

## Using it

It opens on a made-up marae. To use it for real, choose **Start with your own marae**, and fill in
Places, Tikanga and Bookings.

1. **Enter the tangihanga:** its days, its spaces, and the time to prepare and clear up.
2. **Work down the queue,** which starts with the guests who set out soonest. Each case can share the
   grounds, go to a neighbour, take another date, wait or be cancelled. The chart shows what you pick.
3. **Hold an alternative** while the family thinks it over, and then record the answer.
4. **Make the calls.** Each says who to ring and what to say. The list can be printed or copied.
5. **Extend by a day** if need be. The cases that this reaches come back, and the rest stay settled.

The last 100 changes can be undone until a reload. Backups, at the top right, saves the diary to
a file or opens one.

## For the owner to check

- **The starting tikanga is a placeholder,** and no marae has reviewed it or the page's wording. It
  lets hui and classes share the grounds, keeps unveilings at home, and allows a day to prepare.
- **A booking that was taken before word came** can be entered in the tangihanga's spaces, after a
  refusal and a second button. It goes straight to the queue. Without this, a secretary who entered
  the tangihanga first could never enter the bookings that it displaces.

## The rules, and what's proved

These are proved for every diary, by the claims in site/src/rules.

- **The tangihanga's spaces are never on offer,** from the start of preparation to the end of
  clearing up. Nothing is suggested or held there, and nothing new is booked there, apart from a
  booking that's marked as taken beforehand.
- **What's held for a family is theirs alone.** No space is ever held or booked for two gatherings at
  once. When a family says yes, it gets just what was held.
- **Linked bookings move together or are flagged.** Of any two that are still to come, either they're
  at one venue and as far apart in time as when they were linked, or both are waiting or both
  cancelled, or they're in a flagged case. Recording their times as they're linked is only tested.
- **Nobody is forgotten.** A booking whose spaces are set aside is in the queue, to be decided or
  awaiting an answer. If nothing is held for it, its family has been warned or is owed a warning.
  Gathering those warnings into calls is only tested.
- **The queue is in order** of when each case's first guests set out. Working out that day for a
  booking is only tested.
- **An extension reopens the right cases.** It moves no booking, and withdraws an offer just if some
  of it is no longer allowed. A case is to be decided just when one of its bookings has no offer, and
  either can't stay where it is or is beside a tangihanga that it hasn't agreed to share with.

All else is only tested. That includes whether a free alternative is found and can be held, room for
the guests, the tikanga on neighbours and dates, the calls to neighbours, saving, and all that's
drawn. The tests read back the lists and measure the chart, run the example through generated
decisions, and click at random.

## Smaller rules

- Time goes in mornings, afternoons, evenings and nights. Dates over ten years away are refused.
- A hold never lapses. It ends with an answer, when it's withdrawn, when its spaces can no longer be
  had, or when a booking's kind, needs, time, spaces or links are changed. Changing the tikanga on
  neighbours or dates, or a space's size, only affects later offers.
- A family has one offer at a time, and keeps its old spaces until it says yes.
- The search suggests up to four later dates, at our own marae, that leave the guests time to travel.
  It can miss an unusual mix of spaces. **Something else…** takes any choice that keeps the rules.
- The spaces that a family first chose always count as large enough.
- A neighbour is taken to be free until it says otherwise, so each offer there brings a call to ask.
- A gathering that's waiting may take a new date even if its kind usually keeps its date.
- A displaced booking stays in the queue after its date, until it's decided. Any other leaves once
  it's over, and then no longer counts toward a flag.
- Deleting a booking is for mistakes, and rings no family. Cancelling one does.
- Tabs in one browser share the diary. A change in one clears the other's Undo.

## The code

site/src/rules has no vars or views. Start at diary.stet, which alone can change a booking, and
harms.stet. The queue and the calls are never stored, but worked out from the diary. site/src/words
turns them into sentences, state.stet, deciding.stet and changing.stet hold the page's state, and
site/src/views draws it.

The page uses Stet's look, data table, tabs, dialogs, toasts, tooltips, MultiSelect, file button, icons
and undo. The week's chart is drawn by hand, since it's bars on a time line, and not rows of fields as
extra/data_table has. extra/sortable is left out because the queue's order comes from the travel
dates, and extra/panes because the page scrolls as a whole.
