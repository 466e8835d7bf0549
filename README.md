# Bookings That Must Move

A marae may be needed at short notice for a tangihanga, a funeral gathering that lasts several days.
This page helps its secretary rearrange the other bookings. It has no server, and keeps its diary in
the browser. It's written in Stet, whose pages are experimental, and has been tried only in Chromium.

    stet run --watch    # serves it at http://127.0.0.1:8080
    stet test           # runs the tests, some of them in Chromium
    stet prove          # proves the claims
    stet release        # writes the site to site/dist

## Using it

It opens on a made-up marae. To use it for real, choose **Start with your own marae**, and fill in
Places, Tikanga and Bookings. A class that meets every week is entered once, with its number of weeks.

1. **Enter the tangihanga:** its days, its spaces, and the time to prepare and clear up.
2. **Work down the queue,** which starts with the guests who set out soonest. Each case can share the
   grounds, go to a neighbour, take another date, wait or be cancelled. The chart shows what you pick.
3. **Hold an alternative** while the family thinks it over, and then record the answer. At a
   neighbour, record theirs too. Either may answer first, and the case waits for both.
4. **Make the calls.** Each says who to ring and what to say, and counts the tries that got
   **No answer**. The list can be printed or copied.
5. **Extend by a day** if need be. The cases that this reaches come back, and the rest stay settled.
6. **Say what happened** once a date has passed. **It went ahead** closes a case, or books an offer.

The last 100 changes can be undone until a reload. Backups, at the top right, saves the diary to
a file or opens one.

## The tikanga is a placeholder

No marae has reviewed the starting tikanga or the page's wording. It lets hui and classes share the
grounds, keeps unveilings at home, and allows a day to prepare.

## The rules, and what's proved

These rules are proved for every diary, except where one says otherwise. The claims are in
site/src/rules and at the top of app.stet. The bugs that are known are under Limits, and are
numbered as in REVIEWS.md.

An *offer* is an alternative that's held until a family answers. A booking is *displaced* if its spaces
are set aside, a neighbour has turned it down, or the tikanga keeps it off the grounds, or if that was
so when its date passed. One that's said to have gone ahead isn't, and nor is one that shared the
grounds as agreed before the tikanga changed. A booking is *over* once its date has passed and there's
nothing left to decide.

### Spaces and offers

- **The tangihanga's spaces are never on offer,** from the start of preparation to the end of clearing
  up, on the days that were saved for it (see bug 9). No booking is added or moved there, except by the
  booking form's second button, **It was booked before word came**. That this button only shows after a
  refusal is only tested.
- **What's held for a family is theirs alone.** No space is held or booked for two gatherings at once.
  A family that says yes gets just what was held, and can't say yes once its last day has passed.
- **It stays held.** Deciding, adding, correcting, deleting or linking one family's bookings leaves
  every other family's as they were. Linked bookings count as one family's, so linking a booking with
  one that has an offer can end that offer. That Delete acts on the booking that its form shows isn't
  proved, and isn't always so (bug 5).
- **What's suggested or held keeps the rules on sharing the grounds, changing date and how far one move
  may go.** The rule on who may go to a neighbour is only kept for a neighbour other than the one where
  the booking is, or last was (bug 8). It's as long as the booking, and has the room and kitchen that
  the guests need, unless the family chose those spaces itself. An offer that's yet to pass still keeps
  as much after any change to the tikanga or the places. Looking up the spaces and their sizes is only
  tested, as is checking the offers in a diary that's opened.
- **No group is suggested a new time when it already meets,** by the booked or offered time of another
  booking with exactly the same name and contact, unless that one is moving with it. That the search
  then goes on to later dates is only tested.
- **A space counts as needed** while a tangihanga, an offer, or a booking that's displaced or still to
  come has it. That the page then won't remove it is only tested.

### The queue

- **Nobody is forgotten.** A displaced booking is in the queue, to be decided or awaiting an answer. So
  is one that still needs a date, and one that could have shared the grounds and whose offer ended
  without a yes. None of them leaves just because its date goes by.
- **A gathering that was displaced when its date passed stays in the queue,** whatever is later done to
  a tangihanga, the tikanga or the places. That rests on the page noting what's displaced after each
  change, which is only tested.
- **A displaced gathering only counts as having happened when the secretary says so.** She can only say
  so once it has passed, and it's then over unless it moves. A correction that would make it over asks
  her first. One that was only displaced after its date clears when that's put right.
- **A booking that's waiting or cancelled keeps its first day,** which is the one that its family is told
  is off, until it's booked again.
- **The queue is in order,** within each stage, of when each case's first guests set out.
- **No case is settled beside a funeral unless a yes is noted for that funeral.** A yes is only noted
  for one that the offer was during when the family was last rung about it, or else when it was held.
  That the family knew of it isn't proved, since the call may not mention a second one (bug 6). Choosing
  **They've already agreed** is the secretary's word that they know. This is about the funeral itself,
  and not its preparation or clearing up.
- **An extension adds just a day,** in that tangihanga's spaces, and frees nothing. Entering, changing,
  extending or removing one tangihanga leaves the others as they were.
- **An extension reopens the right cases.** It moves no booking, and withdraws just the offers that are
  no longer allowed. A case is to be decided just when a booking in it isn't over, has no offer, and
  can't stay where it is, still needs a date, or has yet to agree to share the grounds.

### Linked and weekly bookings

- **Linked bookings move together or are flagged,** while either is still to come. Together means at
  one venue and as far apart in time as when they were linked, or both waiting, or both cancelled. A
  flagged case is never settled, and linking or unlinking others doesn't clear its flag. Each
  suggestion keeps that first spacing, even if a time has since been corrected (bug 4).
- **Every week that's added is the same as the first,** a whole number of weeks later, with none
  missing. They're all refused just if one couldn't be added alone, or would run into the next. That
  the first is what was typed isn't proved (bug 9).
- **One week leaves the others alone.** Only the first is linked with what was chosen. Correcting,
  moving, cancelling or deleting one changes no other, unless the secretary links the two. As above,
  Delete may act on the wrong booking (bug 5).

### Calls to families

- **A displaced family is on the list to be warned,** under its own contact and number, unless it's
  noted as warned and has been given no place since. After a yes, no earlier warning counts. That the
  same goes for a correction is only tested, as is the call to a family that could share the grounds.
- **Each offer brings a call,** and another if a funeral comes over it. Once it has passed, a call asks
  whether it went ahead. An offer doesn't replace the warning that a booking is displaced, put off or
  cancelled: if that's still owed, the call has both.
- **A family that's noted as expecting a place is rung** if it loses that place before the date. That
  takes in a place that it agreed to, and hasn't yet been rung about.
- **A family that's noted as warned is rung when it gets its place back** before the date, even while
  an offer is held. That a no leaves that call on the list is only tested.
- **A new name or number is rung,** if the booking is in the queue and isn't over.
- **Called counts only what was in the call, and No answer tells nobody anything.** One contact's
  answer to an offer never counts as word to another.
- **The calls are in order** of when they're due. A family's is due by the day that its guests would
  set out, even for a date that it heard or agreed to and that has since changed, and a neighbour's by
  the day that it's about.

### Neighbours

The first two rules leave out a booking that's said to have gone ahead.

- **Nothing is settled at a neighbour without its yes** to those spaces, that time and that many guests.
  Until then the booking stays in the queue, however late, and the chart doesn't class it as Agreed or
  Booked.
- **No family is promised such a place.** No call says that it's going ahead there. The family is on
  the list until it's noted as having heard that the place is unconfirmed, and is asked whether it went
  ahead once the date has passed. The call that a yes brings is only tested.
- **A yes comes only from the neighbour's answer,** or from opening an older diary, and can't be given
  for a date that has passed. It ends when the place is closed, the offer ends unaccepted, or the
  booking is put off, cancelled or moved clear of it. That it lasts through a correction within it is
  only tested.
- **A neighbour that hasn't said yes is on the list** on each day that it isn't noted as asked about
  that booking, while the place is open and yet to pass.
- **A neighbour hears what we no longer need,** of what it's noted as keeping, unless the time has
  passed or it has closed it.
- **It's never told that we no longer need what the same booking still has** there, booked or on offer,
  in any space at any moment.

### Where the proofs stop

- The rules on calls go by the page's notes of who has been told what, and say which news a call has.
  Keeping those notes true, the count of tries, and the words of a call are only tested.
- Reading a form, which case or bookings a button acts on, saving, converting an older diary, and all
  that's drawn are only tested.
- Undo and opening a backup put back a whole diary as it was, so the rules on what a change may do
  don't cover them. Nor do the proofs cover a change that panics, which saves nothing.
- The proofs about the second button, the correction's question and the neighbour's yes cover every
  handler, but rest on Stet's experimental model of a page.

All else is only tested too. That includes whether a free alternative is found and can be held, which
booking a newly linked one is put in step with, that no call is due too soon, and the call that tells a
neighbour it's firm. The tests read back the lists and measure the chart, run the example through
generated decisions, check the calls against a record of what each family has heard, and click at
random.

A backup, or what the browser has saved, is checked as it's read. It's refused if it offers what's set
aside, promises a space twice, or has an id that's used twice or would be given out again. Any
date from the year 601 to 31 March 9499 is shown, and nothing is suggested beyond those. A diary that
this version has saved can't be opened by the one before.

## Weekly bookings

- **Number of weeks,** in Add a booking, takes a whole number from 1 to 52. The booking is entered as
  typed, and again every seven days, as one step for Undo. Each week is then an ordinary booking of its
  own. Only the first gets what was chosen under **Linked with**.
- All the weeks are added, or none. If any is booked, held, set aside or kept off the grounds, the form
  says which and why, for up to three. No week is skipped, so a term with a gap is entered in two parts.
- The second button shows when only a tangihanga is in the way. It enters every week, and those that
  the tangihanga touches go to the queue.
- A booking that lasts more than seven days can't repeat, since it would run into its own next week.
  The last week, like any date, can't be over ten years away.
- Suggested dates skip the booked or offered time of another booking with exactly the same name and
  contact, whatever its phone number. The time that a waiting or cancelled one had doesn't count, though
  an offer to it does. **Something else…** still allows such a time.
- If a neighbour's call is about two cases of the same name, its answer buttons give their dates too.

## Neighbours and calls

- Each booking that's offered or booked at a neighbour is not asked, asked or confirmed. **Called**
  only makes it asked. An answer is for one case, and a yes counts as having rung about all of it. A
  refusal still leaves any call to give back other spaces.
- A case has a pair of buttons for each neighbour, and for an offer apart from what's booked. On the
  case they answer for the ticked bookings, and on a call for those that it lists.
- A yes covers that booking, in those spaces, within that time, for up to that many guests. It ends
  when they refuse, or the booking gives up the place, even if that's later held again. A correction
  that keeps some of the place doesn't end it, so correcting it back needs no new yes. But once the
  neighbour has been told that we no longer need some of it, the yes covers only what's left.
- What's given back is just the spaces and times that the booking has left, which may take several
  lines. A booking that's made longer or larger gives nothing back.
- A case with an unconfirmed booking is **Waiting on the venue**, unless it's to be decided or awaiting
  an answer. If the date passes, the case and the family's call ask whether it went ahead.
- The chart draws such a booking as **Waiting on the venue** too, unless it must move or is said to have
  gone ahead. An offer is drawn as **Held**, whatever the neighbour has said.
- Until the yes, the family's call says that the venue hasn't confirmed, and asks the guests not to set
  out. The yes brings another call, and so does having to ask again. If the family answers before that
  first call is marked as made, the call stays.
- A neighbour who has been asked is chased each day, until they answer or the place's last day is past.
- A call with an offer also gives the warning, if the booking must move, is put off or is cancelled,
  and its contact hasn't heard that.
- A lone contact who answers an offer is taken to know how it stands, except as this list says. If the
  offer was to more than one contact, each is still rung.
- If what stopped a warned family's booking goes away during an offer, a call says that its own date is
  free again and that the offer is still held. A yes moves them. A no before that call is marked as
  made leaves a call that says how the booking stands. If they've heard it and lose the date again,
  they're warned again, and a no doesn't count as that warning. Nothing is said to be free once it has
  passed.
- A warning is about one place. Once a booking has agreed to another, or its time or spaces have been
  corrected, each contact is warned afresh of a loss, even if the call about the change was never made.
- **No answer** tells nobody anything. Its count clears when the call is made or no longer needed, or
  its name or number changes. A neighbour's answer for one case leaves the count on a call about others.
- In an older diary, moves that were agreed count as confirmed, and offers don't. A neighbour who had
  been rung about an offer is chased at once. A family with an offer is rung again with the warning,
  unless the calls made show that it had one. So is one of several contacts whose booking has moved,
  since its warning may have been about the earlier date.

## Smaller rules

- Time goes in mornings, afternoons, evenings and nights. Dates over ten years away are refused.
- A booking that was taken before word came can be entered in the tangihanga's spaces, after a refusal
  and a second button. It goes straight to the queue.
- An agreement to share just the preparation or clearing up is reopened, with a call, while the funeral
  itself is over it. An offer stays held, and a yes before that new call is marked as made books it but
  leaves it to decide. A family that was only asked about sharing is rung again too. What an older
  diary has stands for the days as they were saved.
- A hold never lapses. It ends with an answer, when it's withdrawn, when its spaces can no longer be
  had, when it breaks the rules, or when a booking's kind, needs, time, spaces or links are changed.
  What's already agreed stays when the tikanga on neighbours or dates, or a space's size, changes.
- Once any of an offer has passed, the page asks whether it went ahead. If it did, all of it is booked.
  If they still need a date, it's to be decided, or waits if it had been put off or cancelled. What has
  passed isn't judged by a later tikanga on neighbours or dates, or by a space's size. It's still
  withdrawn if it comes to be set aside, closed or kept off the grounds.
- **It went ahead** is there for an undecided booking whose last day is before today, and applies to the
  ticked bookings that have passed. Like any decision, it waits for the answer to a linked booking's
  offer. It needs no call, unless the family still expects another place that's yet to come.
- A correction that would make a queued booking over asks whether it went ahead, unless it's cancelled.
- While a booking is waiting or cancelled, the form refuses a change to its first day, and says to choose
  a new date from its case. All else about it can be corrected. A cancelled one that has passed has no
  case, so it's entered afresh.
- A family has one offer at a time, and keeps its old spaces until it says yes.
- The search suggests up to four later dates, at our own marae, that leave the guests time to travel.
  It can miss an unusual mix of spaces. **Something else…** takes any free spot that keeps the rules.
- The spaces that a family first chose count as large enough, even if its numbers are raised or they
  shrink, unless it has agreed to an alternative and come to need more since.
- A kind that keeps its date can take a new one once it's put off to wait.
- A booking that's linked to two that have parted is taken to be in step with the one that was picked,
  or with one that's on if that one isn't. The case stays flagged until the other catches up.
- A displaced booking stays in the queue after its date, until it's decided or said to have gone ahead.
  So does one that could have shared the grounds, and has had an offer. Any other leaves once it's
  over, unless one that it's linked to is in the queue. It's then unticked, but can still move.
- One that was displaced when its date passed says "It lost its date", and stays even once its place is
  free. In an older diary, so does any that's displaced and has passed. One that an older version
  cleared after it was turned away comes back, if the diary still shows that it was.
- Deleting a booking is for mistakes. Cancelling one brings a call to its family.
- Tabs in one browser share the diary. A change in one clears the other's Undo. A form that was
  left open isn't saved if another tab has since changed or removed what it shows, though its Delete
  isn't checked (bug 5).

## Limits

These six bugs are known, and are left for now. REVIEWS.md has the steps for each.

- **Bug 4.** Once a linked booking's time of day is corrected, a card may change a gathering's time
  without saying so, and two cards may read alike. Check the chart before reading one out.
- **Bug 5.** Delete, in a form that was left open while another tab undid that booking and added
  another, can delete the other one.
- **Bug 6.** When a second tangihanga comes over an offer or a class that could share, the new call
  doesn't mention it, and a yes then settles the family beside it.
- **Bug 8.** Once a booking has been agreed at a neighbour, that neighbour can still be suggested, held
  and settled for it after the tikanga keeps its kind at home.
- **Bug 9.** Typing a new From date across a month's end can pull Until back, which cuts a tangihanga
  or a booking down to one day. Check Until before saving.
- **Bug 10.** Typing a number into "Move a gathering by at most" applies each digit as it's typed, which
  can withdraw an offer that's within the new limit.

And by design:

- Linked bookings can't move onto each other's old spaces and time in one step, since a family keeps
  those until it says yes. They move one at a time, and are flagged in between.
- No call is listed when a booking is deleted, or when Undo or a backup takes back an offer that the
  family has heard.
- Escape or a reload discards a form.

## The code

site/src/rules has no vars or views. Start at diary.stet, which alone can change a booking,
grounds.stet, which alone can change a tangihanga, and harms.stet. The queue and the calls are never
stored, but worked out from the diary. site/src/words turns them into sentences, state.stet,
deciding.stet and changing.stet hold the page's state, and site/src/views draws it. tries.stet matches
each count of tries to its call.

The page uses Stet's look, data table, tabs, dialogs, toasts, tooltips, MultiSelect, file button, icons
and undo. The week's chart is drawn by hand, since it's bars on a time line, and not rows of fields as
extra/data_table has. extra/sortable is left out because the queue's order comes from the travel
dates, and extra/panes because the page scrolls as a whole.
