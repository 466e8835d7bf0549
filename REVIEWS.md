# Reviews

## 9 January 2027, of 835ea0c

I read all the code but its tests and styles, and drove the page in the simulated browser and in
Chromium. These gave the right answers: weekly bookings over held, booked and set-aside spaces, 52
weeks of seven days each, a diary of 2,192 bookings, an extension over an offer, a double click on
Called, odd text, a backup cut short, full storage, and replacing the diary and undoing that.

Each case below starts from the example on Mon 1 March 2027, with its notice hidden so that it's saved.

### Bugs, worst first

**1. A neighbour is told that we no longer need a space that's still booked there.**
- Input: settle the tournament at Kōwhai School with both yeses, and mark every call as made. Under
  Change this arrangement, choose Something else…, tick Hall and Sports ground, and hold that. Mark
  the calls as made, and choose They said no.
- Right: Dean Harris hears that we no longer need the Hall. The tournament still has the Sports
  ground. And README.md says that a yes no longer covers what the neighbour was told we don't need.
- Seen: his whole call is "We no longer need Hall and Sports ground for Kī-o-rahi tournament (80
  guests), Thu 4 Mar, morning to evening." Once it's made, the case is still Settled and says "Kōwhai
  School has confirmed", with no call to anyone. So 80 guests go to a ground that was given back.
- Also: correcting the settled tournament to end at night gives him a call that asks for all day and
  night, and then says that we no longer need the Sports ground from morning to evening.

**2. A family that agreed to a new date isn't rung when it loses it, if its case has two contacts.**
- Input: correct the Land trust hui's contact to Rewi, and mark every call as made. Pick Wed 17 Mar
  for the stay and the hui, and choose They've already agreed. Before marking the two new calls as
  made, enter another tangihanga from Tue 16 to Thu 18 Mar.
- Right: calls that warn them that 17 and 18 Mar can't go ahead. They agreed to those days, and were
  only ever warned about 3 and 4 Mar. README.md says that a displaced family is warned.
- Seen: the case is to decide, but both calls vanish, and Calls says "There's nobody to ring. Everyone
  has heard how things stand."
- Also: agreeing to Te Pae Marae instead, and then The venue can't take them, leaves no call. With
  Mereana as the only contact, she's rung.

**3. A gathering that was turned away counts as having happened after a later change of tikanga.**
- Input: mark every call as made, so that Tama is told that Thursday's tournament can't go ahead. On
  Fri 5 Mar it's still to decide. Tick "May share the grounds" for sport.
- Right: it stays to decide. It didn't take place, and README.md says that a displaced booking stays
  after its date, until it's decided or said to have gone ahead.
- Seen: "1 case cleared." It leaves the queue, Bookings has it as Past, and there's no call to Tama,
  who is still waiting for a date.
- Also: on Mon 8 Mar, removing Koro Wiremu from Earlier tangihanga does the same to all four undecided
  cases, the unveiling among them.

**4. Once a linked booking's time of day is corrected, the cards change times without saying so.**
- Input: correct the Land trust hui to the afternoon and evening of Thu 4 Mar, by the second button.
  Open its case.
- Right: a card says so if it changes a gathering's time of day, and two cards that book different
  things can be told apart. The secretary reads them out to get the family's yes.
- Seen: "Same date, nearby" says that no venue was found, while "Another date" has two cards with just
  the same words, "Wed 3 Mar at Te Pae Marae". The first puts the hui back in the morning. The second
  moves the stay to Wednesday night and Thursday morning. The Wed 17 Mar card moves the stay that way
  too, so its guests lose their evening, and They've already agreed settles that with no call. No card
  gives a time. Before deciding, only the bars on the chart show it.

**5. Delete, in a form that was left open, can delete a different booking.**
- Input: in a second tab, add "Trustees" in the Committee room on Wed 10 Mar. In the first, open it.
  In the second, Undo, and add "Wedding" in the Wharenui on Sat 20 Mar. In the first, choose Delete.
- Right: nothing is deleted, since what the form shows has gone.
- Seen: the Wedding is deleted, and the message is "Trustees was deleted. Undo brings it back."

### For the owner to decide

I saw each of these. They may be meant, and README.md allows most of them, but each could hurt someone.

- **Good news that never gets through is dropped.** Warn Hōne, end the tangihanga on Thursday instead,
  and get No answer on the call that says the unveiling is going ahead. On Saturday the call has gone
  and the unveiling is Past, though he last heard that it couldn't go ahead.
- **So is a class that could share and was never reached.** With only No answer from Whaea Rina, the
  Te reo class leaves the queue and the calls on Wednesday.
- **A no counts as the warning.** Hold Fri 12 Mar for the unveiling, make no call, and choose They said
  no. Hōne's call goes, with its request that the guests not set out.
- **A yes covers clearing up that the family wasn't told of.** Offer the health hui the Committee room
  from Saturday evening, ring Ana, and extend by a day. They said yes settles it as sharing the
  grounds, and drops the call that would have told her.
- **Deleting or undoing brings no call.** Ring Hōne with an offer, and then delete the unveiling, or
  undo back past the hold. Nothing tells him that the offer is off.
- **Adding a linked booking withdraws an offer unannounced.** Hold Fri 12 Mar for the unveiling, and
  add a lunch that's linked with it. The hold ends, and Hōne gets a call to say so, but the form gives
  no warning and the message is only "Lunch is saved." The form that corrects a booking does warn.
- **Refusing an offer can undo a yes.** In bug 1, answer the offer with The venue can't take them. The
  Sports ground is closed along with the Hall, and the confirmed tournament must move.
- **A weekly class is offered its own later weeks.** Enter ten Tuesday evenings in the Wharenui from
  2 Mar, by the second button. All four dates suggested for the first are in the Classroom, on
  evenings when the same class is already in the Wharenui.
- **An agreed space isn't checked again.** Move the health hui to the Committee room, which seats 14,
  and correct it to 60 guests. It stays Settled.
