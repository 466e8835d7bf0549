# Bookings That Must Move

This page helps the secretary of a marae rearrange its bookings when a funeral comes first.

A *marae* is a Māori community's meeting place, with its houses and grounds. It may be needed at short
notice for a *tangihanga*, a funeral gathering that lasts several days. The gatherings that were
booked for those days then have to share the grounds, move or wait. Which of those each may do is a
matter of *tikanga*, the community's own customs and rules.

The secretary enters the tangihanga. The page puts the bookings that it touches in a queue, suggests
where each could go, and lists who to ring and what to say.

To start it, run `stet run --watch` in this folder, and open http://127.0.0.1:8080. The page has no
server, and keeps its diary in the browser. It's written in Stet, whose pages are experimental, and
has been tried only in Chromium.

No marae has reviewed the page's wording or its starting tikanga. That tikanga lets hui (meetings) and
classes share the grounds, keeps unveilings of headstones at home, and allows a day to prepare.

## An example

The page opens on a made-up marae, where a tangihanga begins tomorrow and five cases are to be
decided. Its dates are counted from today. If you've used the page before, first choose **Backups** at
the top right, **Start the example afresh** and **Replace**.

1. In the queue, choose **Unveiling for Nanny Pare**. It's booked for four days from now, and its case
   says "Wharenui and Wharekai are set aside for the tangihanga for Koro Wiremu." Those are the
   meeting house and the dining hall.
2. Under **Another date**, pick the first card, which is a week later. Choose **Hold it for Hōne**.
   That makes it an *offer*, which nobody else can have, and the case moves to **Awaiting an answer**.
3. Hōne's call is at the foot of the case. It has the two dates in place of the brackets:

   > Unveiling for Nanny Pare: Wharenui and Wharekai are set aside for the tangihanga for Koro Wiremu.
   > It can't go ahead as booked for [its own date], morning and afternoon. Offer Wharenui and Wharekai,
   > [the new date], morning and afternoon. It's held for them until they answer. Ask the guests not to
   > set out yet.

4. Choose **Called**, and then **They said yes**. The case moves to **Settled**, and **Calls** has
   just the four other families left to ring.

## Using it for real

Choose **Start with your own marae**, and fill in Places, Tikanga and Bookings. When word comes, enter
the tangihanga's days and spaces, and the time to prepare and clear up. Then work down the queue. A
case can also go to a neighbouring venue, wait or be cancelled. The list of calls can be printed or
copied. If the tangihanga runs longer, choose **Extend by a day**.

The last 100 changes can be undone until a reload. **Backups** saves the diary to a file, or opens
one.

## Limits

These six bugs are known.

- **A card can change a linked booking's time of day without saying so,** once that time has been
  corrected, and two cards may read alike. Pick the card and check the chart before reading it out.
- **Delete can remove the wrong booking,** if its form was left open while another tab undid that
  booking and added another. Work in one tab, or reopen the form before deleting.
- **A call doesn't mention a second tangihanga** that comes over an offer, or over a class that could
  share, and a yes then settles the family beside it. Tell them about it yourself.
- **A neighbour where a booking is, or last was, can still be suggested, held and settled** for it
  after the tikanga keeps its kind at home. After changing that rule, don't pick that neighbour's
  card.
- **Typing a new From date across a month's end can pull Until back,** which cuts a tangihanga or a
  booking down to one day. Check Until before saving.
- **Typing into "Move a gathering by at most" applies each digit as it's typed,** which can withdraw
  an offer that's within the new limit. Choose the number from the list with the mouse.

In these cases a family may not hear what it should, so tell them yourself:

- A call that never gets through goes once its gathering is over, even if it was to say that the
  gathering was back on, or to ask about sharing the grounds.
- If a case has one contact, recording their answer drops a call that wasn't made, even a first
  warning, a call to a new contact, or news that preparation or clearing up has come over the offer.
  Make the call first.
- No call is listed for a family whose booking is deleted, or whose offer is taken back by Undo or a
  backup. Deleting is for mistakes, so cancel the gathering or withdraw the offer instead.

And take care with these:

- Adding a booking that's linked to one with an offer withdraws that offer, and the form doesn't warn
  of it. Wait for the answer first.
- A neighbour's refusal closes all of what was asked for, even a space that it had confirmed. If it
  has only refused the extra spaces, choose **Withdraw the offer**.
- An agreed space isn't checked again when the number of guests is corrected. Check that they'll fit.
- Two tangihanga can be given the same spaces with no warning. Look at the chart before entering one.
- A stricter tikanga can bring back an undecided gathering that's long past, with a call to stop its
  guests. Choose **It went ahead** for it.
- Arrow keys in Kind change the need to Beds as they pass Overnight stay. Check **They need**.
- A neighbour can be removed while a family's call is about it, and the call then can't name it. Make
  the calls first.
- If what the browser saved can't be read, the page says so and shows the example, but the next change
  saves the example and hides the warning. Open a backup before doing anything else.
- Linked bookings can't move onto each other's old spaces and time in one step. Move them one at a
  time, and they'll be flagged in between.
- Escape or a reload discards a form.

## The rules

A rule that's **proved** holds for every diary, within the bounds under "Where the proofs stop". All
else is **only tested**, on examples and generated runs.

A booking is *displaced* if its spaces are set aside, a neighbour has turned it down, or the tikanga
keeps it off the grounds, or if that was so when its date passed. One that's said to have gone ahead
isn't, and nor is one that shared the grounds as agreed before the tikanga changed. A booking is
*over* once its date has passed with nothing left to decide.

### Spaces and offers

Proved:

- **The spaces that are saved for a tangihanga are never on offer,** from the start of preparation to
  the end of clearing up. No booking is added or moved there, except by the booking form's second
  button, **It was booked before word came**.
- **An extension adds just a day,** in that tangihanga's spaces, frees nothing and moves no booking.
  Entering, changing, extending or removing one tangihanga leaves the others as they were.
- **No space is held or booked for two gatherings at once.** A family that says yes gets just what was
  held, and can't say yes once its last day has passed.
- **Deciding, adding, correcting, deleting or linking one family's bookings changes no other's.**
  Linked bookings count as one family's.
- **What's suggested or held keeps the tikanga** on sharing the grounds, changing date and how far one
  move may go, and on going to any neighbour but the one where the booking is, or last was. The rule
  on changing date spares one that's been put off to wait.
- **It also suits the booking.** It's as long, and has the room and kitchen that the guests need. The
  spaces that a family first chose count as enough, unless it has agreed to an alternative and come to
  need more since.
- **A change to a tangihanga, the tikanga or the places withdraws just the offers that it rules out,**
  with those that are linked to them. An offer that has passed is only ruled out by being set aside,
  closed or kept off the grounds.
- **No group is suggested a new time when it already meets,** by the booked or offered time of another
  booking with exactly the same name and contact, whatever its phone number. The old time of one
  that's waiting, cancelled or moving with it doesn't count.
- **A space counts as needed** while a tangihanga, an offer, or a booking that's displaced or still to
  come has it.

Only tested:

- The second button shows once a form has been refused, if only a tangihanga is in the way. It enters
  every week, and those that the tangihanga touches go to the queue.
- A family has one offer at a time, and keeps its old spaces until it says yes. The offer never
  lapses, but it can be withdrawn, and ends if a booking's kind, needs, time, spaces or links are
  changed.
- What's already agreed stays when the tikanga on neighbours or dates, or a space's size, changes.
- The search suggests up to four later dates, at our own marae, that leave the guests time to travel.
  It can miss an unusual mix of spaces. **Something else…** takes any free spot that keeps the rules,
  even at a time when the group already meets.
- A needed space can't be removed.

### The queue

Proved:

- **Nobody is forgotten.** A displaced booking is in the queue, to be decided or awaiting an answer.
  So is one that still needs a date, and one that could have shared the grounds and whose offer ended
  without a yes. None of them leaves just because its date goes by.
- **A case is to be decided just when** a booking in it isn't over, has no offer, and can't stay where
  it is, still needs a date, or has yet to agree to share the grounds. So an extension reopens just
  what it reaches.
- **The queue is in order,** within each stage, of when each case's first guests set out.
- **No case is settled beside a funeral unless a yes is noted for that funeral.** A yes only covers
  one that the offer was during when the family was last rung about it, or else when it was held.
  **They've already agreed** is the secretary's word that they know. This is about the funeral's own
  days, and not its preparation or clearing up.
- **A booking that's waiting or cancelled keeps its first day** until it's booked again, since that's
  the day that its family is told is off.

Only tested:

- When the funeral itself comes over a gathering that had agreed to share, or been asked about, just
  the preparation or clearing up, its family is rung again. A yes before that call is marked as made
  books the offer, but leaves it to decide.
- A waiting or cancelled booking gets a new day from its case, as the form says. A cancelled one that
  has passed has no case, so it's entered afresh.

### Once a date has passed

Proved:

- **A gathering that was displaced when its date passed has lost that date,** and stays in the queue
  whatever is later done to a tangihanga, the tikanga or the places.
- **It only counts as having happened when the secretary says so.** She can only say so once its last
  day has passed, and it's then over unless it moves. A correction that would make a queued booking
  over asks her first, unless it's cancelled.
- **Once any of an offer has passed, its families are asked whether it went ahead.** If it did, all of
  it is booked. If they still need a date, it's to be decided, or waits if it had been put off or
  cancelled.

Only tested:

- Its case says "It lost its date". One that was only displaced after its date clears when that's put
  right.
- A booking that's over leaves the queue, unless one that it's linked to is there. It's then unticked,
  but can still move.
- **It went ahead** is there for an undecided booking, and applies to the ticked ones that have
  passed. Like any decision, it waits for the answer to a linked booking's offer. It brings no call,
  unless the family still expects another place that's yet to come.

### Linked and weekly bookings

Proved:

- **Linked bookings move together or are flagged,** while either is still to come. Together means at
  one venue and as far apart in time as when they were linked, or both waiting, or both cancelled.
  Each suggestion keeps that first spacing. A flagged case is never settled, and linking or unlinking
  others doesn't clear its flag.
- **A weekly booking is added in full or not at all.** Each week is the same as the first, seven days
  after the one before, so a term with a gap is entered in two parts. They're refused just if one
  couldn't be added alone, or would run into the next.
- **Each week is then a booking of its own.** Only the first gets what was chosen under **Linked
  with**. Correcting, moving, cancelling or deleting one changes no other, unless the secretary links
  the two.

Only tested:

- A booking that's linked to two that have parted is taken to be in step with the one that was picked,
  or with one that's on if that one isn't.
- **Number of weeks** takes a whole number from 1 to 52, and adding them is one step for Undo. A
  refusal says which weeks can't be added and why, for up to three.

### Calls to families

Proved:

- **A displaced family is on the list to be warned,** under its own contact and number, unless it's
  noted as warned and has been given no place since. After a yes, no earlier warning counts.
- **Each offer brings a call,** and another if a funeral comes over it. If the family is still owed
  the warning that its booking is displaced, put off or cancelled, the call has that too.
- **A family that's noted as expecting a place is rung** if it loses that place before the date, even
  one that it agreed to and hasn't been rung about.
- **A family that's noted as warned is rung when it gets its place back** before the date, even while
  an offer is held.
- **A new name or number is rung,** if the booking is in the queue and isn't over.
- **Called notes no news that wasn't in the call, and No answer tells nobody anything.** One contact's
  answer to an offer never counts as word to another.
- **The calls are in order** of when they're due. A family's is due by the day that its guests would
  set out, even for a date that it heard or agreed to and that has since changed, and a neighbour's by
  the day that it's about.

Only tested:

- A family is also rung when it could share the grounds, or is put off or cancelled.
- Correcting a booking's time or spaces ends an earlier warning, as a yes does, even if the call about
  the change was never made.
- A lone contact who answers is taken to know how the booking stands, unless a rule here says that the
  call stays. If there are several contacts, each is still rung.
- During an offer, the good news is that the family's own date is free again and that the offer still
  stands. A no before that call is marked as made leaves a call that says how the booking stands. If
  they've heard it and lose the date again, they're warned again, and a no doesn't count as that
  warning. Nothing is said to be free once it has passed.
- A call counts the tries that got **No answer**. The count clears when the call is made or no longer
  needed, or its name or number changes.

### Neighbours

Proved, though the first two leave out what's said to have gone ahead:

- **Nothing is settled at a neighbour without its yes** to that booking, in those spaces, within that
  time and for that many guests. Until then the booking stays in the queue, however late, and the
  chart doesn't class it as Agreed or Booked.
- **No family is promised such a place.** No call says that it's going ahead there. The family is on
  the list until it's noted as having heard that the place is unconfirmed, and is asked whether it
  went ahead once the date has passed.
- **A yes comes only from the neighbour's answer,** or from opening an older diary, and can't be given
  for a date that has passed. It ends when the place is closed, the offer ends unaccepted, or the
  booking is put off, cancelled or moved clear of it, even if the same place is later held again.
- **A neighbour that hasn't said yes is on the list** on each day that it isn't noted as asked about
  that booking, while the place is open and yet to pass.
- **A neighbour hears what we no longer need,** of what it's noted as keeping, unless the time has
  passed or it has closed it. It's never told that of a space, at any moment, that the same booking
  still has or is offered.

Only tested:

- **Called** only marks a neighbour as asked. Either it or the family may answer first, and once both
  have said yes, a call tells the neighbour that it's firm.
- An answer is for one case. A yes counts as having rung about all of that case, but leaves the rest
  of the call and its count of tries. A refusal leaves any call to give back other spaces.
- A case has a pair of answer buttons for each neighbour, and for an offer apart from what's booked.
  On the case they answer for the ticked bookings. On a call they answer for those that it lists, with
  their dates if two cases have the same name.
- A yes lasts through a correction that keeps some of the place, except for any part that the
  neighbour has since been told we no longer need.
- A case with an unconfirmed booking is **Waiting on the venue**, unless it's to be decided or
  awaiting an answer, and later asks whether it went ahead. The chart draws the booking that way too,
  unless it must move or has gone ahead, and always draws an offer as **Held**.
- The call that says a place is unconfirmed asks the guests not to set out, and stays even if the
  family answers first. The neighbour's yes brings another call, and so does having to ask again.

### Dates, tabs and backups

All of these are only tested.

- Time goes in mornings, afternoons, evenings and nights. A form refuses a date over ten years away,
  even for a last week. Any date from the year 601 to 31 March 9499 is shown, and nothing is suggested
  beyond those.
- Tabs in one browser share the diary, and a change in one clears the other's Undo. A form that was
  left open isn't saved if another tab has since changed or removed what it shows.
- A backup, or what the browser has saved, is checked as it's read. It's refused if it offers what's
  set aside, promises a space twice, or has an id that's used twice or would be given out again. An
  offer in it that breaks the other rules is withdrawn.

### Older diaries

A diary that any earlier version saved still opens, though one that this version has saved can't be
opened by those. What an older one didn't record is filled in as follows, which is only tested.

- What a family was asked about sharing, or agreed to, stands for the days as they were saved.
- Moves to a neighbour that were agreed count as confirmed, and offers don't. A neighbour who had been
  rung about an offer is chased at once.
- A family with an offer is rung again with the warning, unless the calls made show that it had one.
  So is one of several contacts whose booking has moved, since its warning may have been about the
  earlier date.
- Any booking that's displaced and has passed has lost its date. One that was cleared after it was
  turned away comes back, if the diary still shows that it was.

### Where the proofs stop

- The rules on calls go by the page's notes of who has been told what, and say which news a call has.
  Keeping those notes true, and the words of a call, are only tested. So it isn't proved that a family
  knows of a funeral that its yes is noted for.
- The rule on lost dates goes by the page's noting what's displaced after each change, which is only
  tested.
- Reading a form, which case or bookings a button acts on, looking up spaces and their sizes, saving,
  and all that's drawn are only tested. So are whether a free alternative is found and can be held,
  that a booking with nothing left to decide counts as over, and that no call is due too soon.
- Undo and opening a backup put back a whole diary, so the rules on what a change may do don't cover
  them. Nor do the proofs cover a change that panics, which saves nothing.
- The proofs about the second button, the correction's question and the neighbour's yes cover every
  handler, but rest on Stet's experimental model of a page.

## The code

    stet test           # runs the tests, some of them in Chromium
    stet prove          # proves the claims
    stet release        # writes the site to site/dist

All of it is in site/src. The queue and the calls are never stored, but are worked out from the diary
and from who has been told what.

| Where | What's there |
|-|-|
| rules/ | The rules and their claims, with no vars or views. A few more claims are in app.stet. |
| rules/diary.stet, grounds.stet | The only modules that can change a booking and a tangihanga. Start here. |
| rules/cases.stet, alternatives.stet | The queue, and the search for somewhere else to go |
| rules/news.stet, families.stet | How a booking stands, what its family knows, and why it's owed a call |
| rules/neighbours.stet | What each neighbour is keeping, and is to be asked for or given back |
| rules/calls.stet, tries.stet | The list of calls, and the count of tries at each |
| rules/desk.stet | All that's saved, and the answers, corrections and calls that change it |
| rules/harms.stet | Proofs of what must never happen to anyone |
| rules/older/ | The earlier saved forms, with their conversions, tests and sample backups |
| words/ | The sentences that the page shows |
| state.stet, deciding.stet, changing.stet | The page's state, and the changes that its buttons make |
| views/ | The screens and forms |

Most tests are beside what they test, and the page's share steps.tests. drawn_run.tests runs the whole
desk through generated decisions, and words/scripts.tests checks the calls against its own record of
what each family has heard.

The page uses Stet's look, data table, tabs, dialogs, toasts, tooltips, MultiSelect, file button,
icons and undo. The week's chart is drawn by hand, since it's bars on a time line, and not rows of
fields as extra/data_table has. extra/sortable is left out because the queue's order comes from the
travel dates, and extra/panes because the page scrolls as a whole.
