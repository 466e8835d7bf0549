# Reviews

Bugs 1, 2, 3 and 7 have since been fixed, and so have two of the things for the owner to decide: "A no
counts as hearing that the old date is back on" and "A weekly class is offered its own later weeks".
The owner has left the rest as they are.

## 9 January 2027, of 835ea0c

I read all the code but its tests and styles, and drove the page in the simulated browser and in
Chromium. These gave the right answers: weekly bookings over held, booked and set-aside spaces, 52
weeks of seven days each, a diary of 2,192 bookings, an extension over an offer, a double click on
Called, odd text, a backup cut short, full storage, and replacing the diary and undoing that.

Each case below starts from the example on Mon 1 March 2027, with its notice hidden so that it's saved.

### Bugs, worst first

**1. A neighbour is told that we no longer need a space that's still booked there.**
- Input: settle the tournament at Kōwhai School with both yeses, and mark every call as made. Under
  Change this arrangement, choose Something else…, tick Hall and Sports ground, and hold that. Mark
  the calls as made, and choose They said no.
- Right: Dean Harris hears that we no longer need the Hall. The tournament still has the Sports
  ground. And README.md says that a yes no longer covers what the neighbour was told we don't need.
- Seen: his whole call is "We no longer need Hall and Sports ground for Kī-o-rahi tournament (80
  guests), Thu 4 Mar, morning to evening." Once it's made, the case is still Settled and says "Kōwhai
  School has confirmed", with no call to anyone. So 80 guests go to a ground that was given back.
- Also: correcting the settled tournament to end at night gives him a call that asks for all day and
  night, and then says that we no longer need the Sports ground from morning to evening.

**2. A family that agreed to a new date isn't rung when it loses it, if its case has two contacts.**
- Input: correct the Land trust hui's contact to Rewi, and mark every call as made. Pick Wed 17 Mar
  for the stay and the hui, and choose They've already agreed. Before marking the two new calls as
  made, enter another tangihanga from Tue 16 to Thu 18 Mar.
- Right: calls that warn them that 17 and 18 Mar can't go ahead. They agreed to those days, and were
  only ever warned about 3 and 4 Mar. README.md says that a displaced family is warned.
- Seen: the case is to decide, but both calls vanish, and Calls says "There's nobody to ring. Everyone
  has heard how things stand."
- Also: agreeing to Te Pae Marae instead, and then The venue can't take them, leaves no call. With
  Mereana as the only contact, she's rung.

**3. A gathering that was turned away counts as having happened after a later change of tikanga.**
- Input: mark every call as made, so that Tama is told that Thursday's tournament can't go ahead. On
  Fri 5 Mar it's still to decide. Tick "May share the grounds" for sport.
- Right: it stays to decide. It didn't take place, and README.md says that a displaced booking stays
  after its date, until it's decided or said to have gone ahead.
- Seen: "1 case cleared." It leaves the queue, Bookings has it as Past, and there's no call to Tama,
  who is still waiting for a date.
- Also: on Mon 8 Mar, removing Koro Wiremu from Earlier tangihanga does the same to all four undecided
  cases, the unveiling among them.

**4. Once a linked booking's time of day is corrected, the cards change times without saying so.**
- Input: correct the Land trust hui to the afternoon and evening of Thu 4 Mar, by the second button.
  Open its case.
- Right: a card says so if it changes a gathering's time of day, and two cards that book different
  things can be told apart. The secretary reads them out to get the family's yes.
- Seen: "Same date, nearby" says that no venue was found, while "Another date" has two cards with just
  the same words, "Wed 3 Mar at Te Pae Marae". The first puts the hui back in the morning. The second
  moves the stay to Wednesday night and Thursday morning. The Wed 17 Mar card moves the stay that way
  too, so its guests lose their evening, and They've already agreed settles that with no call. No card
  gives a time. Before deciding, only the bars on the chart show it.

**5. Delete, in a form that was left open, can delete a different booking.**
- Input: in a second tab, add "Trustees" in the Committee room on Wed 10 Mar. In the first, open it.
  In the second, Undo, and add "Wedding" in the Wharenui on Sat 20 Mar. In the first, choose Delete.
- Right: nothing is deleted, since what the form shows has gone.
- Seen: the Wedding is deleted, and the message is "Trustees was deleted. Undo brings it back."

### For the owner to decide

I saw each of these. They may be meant, and README.md allows most of them, but each could hurt someone.

- **Good news that never gets through is dropped.** Warn Hōne, end the tangihanga on Thursday instead,
  and get No answer on the call that says the unveiling is going ahead. On Saturday the call has gone
  and the unveiling is Past, though he last heard that it couldn't go ahead.
- **So is a class that could share and was never reached.** With only No answer from Whaea Rina, the
  Te reo class leaves the queue and the calls on Wednesday.
- **A no counts as the warning.** Hold Fri 12 Mar for the unveiling, make no call, and choose They said
  no. Hōne's call goes, with its request that the guests not set out.
- **A yes covers clearing up that the family wasn't told of.** Offer the health hui the Committee room
  from Saturday evening, ring Ana, and extend by a day. They said yes settles it as sharing the
  grounds, and drops the call that would have told her.
- **Deleting or undoing brings no call.** Ring Hōne with an offer, and then delete the unveiling, or
  undo back past the hold. Nothing tells him that the offer is off.
- **Adding a linked booking withdraws an offer unannounced.** Hold Fri 12 Mar for the unveiling, and
  add a lunch that's linked with it. The hold ends, and Hōne gets a call to say so, but the form gives
  no warning and the message is only "Lunch is saved." The form that corrects a booking does warn.
- **Refusing an offer can undo a yes.** In bug 1, answer the offer with The venue can't take them. The
  Sports ground is closed along with the Hall, and the confirmed tournament must move.
- **A weekly class is offered its own later weeks.** Enter ten Tuesday evenings in the Wharenui from
  2 Mar, by the second button. All four dates suggested for the first are in the Classroom, on
  evenings when the same class is already in the Wharenui.
- **An agreed space isn't checked again.** Move the health hui to the Committee room, which seats 14,
  and correct it to 60 guests. It stays Settled.

## 9 January 2027, a second review, of 2362651

I looked where the review above didn't: two tangihanga at once, a change during an offer or a wait, the
forms by real key presses, and backups between browsers. I drove the released page in Chromium, and
used page tests that I didn't commit. These gave the right answers: a backup with yeses and tries
opened in another browser, both older kinds of backup, a diary of 5,188 bookings (about a second a step
at worst), a double click on Hold and on The venue said yes, Enter and Escape in Linked with, guest
numbers that aren't whole numbers, odd phone numbers, searching without macrons, and a long space name.

The cases start as above, and the bugs are numbered on from there.

### Bugs, worst first

**6. Families are settled beside a second tangihanga that their calls never mention.**
- Input: hold the Committee room for the health hui, and mark every call as made. Enter another
  tangihanga, for Kuia Mere, from Tue 2 to Thu 4 Mar. Mark the two new calls as made. Choose They said
  yes for the hui, and They've already agreed to Go ahead as booked for the Te reo class.
- Right: both calls say that there's now a second tangihanga, which is the only news. README.md says
  that no family is settled beside a funeral that it didn't agree to.
- Seen: Whaea Rina's call says "the tangihanga for Koro Wiremu will be on the grounds. It's now during
  the tangihanga itself." Ana's repeats her offer, with that last sentence. Both were during his
  tangihanga all along. Neither call, and neither case, mentions another. Both cases end up Settled.
- Also: offer the class Tue 9 Mar, make the call, and enter Kuia Mere's for 8 to 10 Mar. The new call
  says only "the tangihanga itself", and the only one that Whaea Rina has heard of is Koro Wiremu's.

**7. Correcting a waiting booking's date makes its call put off the wrong day.**
- Input: choose Wait for a date for the unveiling, and make no call. Under Bookings, correct it to
  Sat 20 Mar.
- Right: Hōne hears that Fri 5 Mar is off, since his guests leave Invercargill for it tomorrow. And the
  page either books 20 Mar, as it does if the unveiling wasn't put off, or says that it hasn't.
- Seen: "Unveiling for Nanny Pare is saved." His whole call is "It's put off from Sat 20 Mar, morning
  and afternoon, until we can agree on a new date." No call mentions 5 Mar. Bookings has it on 20 Mar,
  though still as Waiting for a date, and a wedding can then be booked in the Wharenui at that time.

**8. A neighbour is suggested, held and settled for a kind that the tikanga keeps at home.**
- Input: pick Te Pae Marae for the health hui, and choose They've already agreed, and then The venue
  can't take them. Untick "May go to a neighbour" for hui, and open the case.
- Right: "Under our tikanga, hui stay on our own marae", as it says if Te Pae was never tried. README.md
  calls it proved that what's suggested or held keeps that rule. It spares what's already agreed, but
  this is a new offer.
- Seen: Te Pae's Wharekai is suggested. It can be held, and with both yeses the case is Settled there.
- Also: settle the tournament at Kōwhai School, put it off, and untick the same box for sport. The
  school is still suggested, and Something else… holds it for Thu 25 Mar, with calls to offer it.

**9. Typing a new first day can cut a tangihanga or a booking down to one day.**
- Input: enter a tangihanga from Tue 30 Mar to Sat 3 Apr. Choose Change, type 04 and 01 into From to
  make it 1 April, and press Enter. My Chromium's date fields have the month first.
- Right: it runs from 1 to 3 Apr. Until wasn't touched, and is after the new first day. A booking keeps
  its Until when the whole date is set at once.
- Seen: Until changes to 1 Apr during the typing, and it's saved as "Thu 1 Apr, morning and afternoon",
  so 2 and 3 Apr are no longer set aside. The form shows the new Until, but doesn't point it out. A
  booking on those days is cut short in the same way.

**10. Typing a new limit on moves withdraws an offer that's within it.**
- Input: set "Move a gathering by at most" to 26 weeks. Hold Fri 19 Mar for the unveiling, and mark
  every call as made. Tab to that list, and type 12.
- Right: the offer stays held. It's a move of two weeks, which both limits allow.
- Seen: the limit is 12 weeks, but the message is "1 case reopened, 1 offer withdrawn", and Hōne's call
  says that we can no longer offer Fri 19 Mar.

### For the owner to decide

I saw each of these too. The first could do as much harm as any of the bugs, but README.md allows it.

- **A no counts as hearing that the old date is back on.** Warn Hōne, offer him Fri 12 Mar, and mark the
  calls as made. End the tangihanga on Thursday instead. The message is "No change to the queue", and no
  call tells him that Fri 5 Mar is free again. Choose They said no. The case leaves the queue, 5 Mar is
  Booked, and Calls says that everyone has heard. He was last told that it can't go ahead. Withdraw the
  offer, in place of the no, does bring the call.
- **An answer drops a new contact's call.** Ring Hōne with an offer, change the contact to Rewi, and
  choose They said no. Rewi's call goes, warning and all, though it may be Hōne who answered.
- **Two tangihanga can have the same spaces with no warning.** In bug 6, the form says only "No change
  to the queue". The chart then draws one block from Tuesday to Friday, under Kuia Mere's name alone.
- **A stricter tikanga brings back what's long past.** Ring Whaea Rina, and leave her class undecided.
  On 31 Mar, untick "May share the grounds" for classes. The class of 2 Mar is back as Must move, with a
  call that asks its guests not to set out.
- **Arrow keys in Kind change the need to Beds** as they pass Overnight stay. A new class is then saved
  as "20 guests sleeping" unless she notices, and is offered only other spaces that have beds.
- **A neighbour can be removed while a family's call is about it.** Offer Kōwhai School for the
  tournament, make the calls, record its refusal, and remove it. Tama's call says "We can no longer
  offer a space that's since been removed at a former neighbour".
- **One click hides that the saved diary couldn't be read.** With the stored text cut short, the page
  says so and shows the example. Extend by a day then saves the example, and the warning goes. The
  browser keeps a second entry, "desk.unread", but the page has no way to get at it.
