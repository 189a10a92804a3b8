# Notes

## Open questions

There are none.

## Rules that always hold

### Who may see and do what

- A **visitor** can create an account and sign in, and sees no trial.
- A **gardener** sees every trial that has opened, and can have one place in each. Only they can sign
  themselves up, give, change or strike out their answers, write their note, or say whether their
  crop failed. They never see who else is growing. Once a trial closes, they see its names and results.
- A **coordinator** can also start trials and invite gardeners. Only a trial's own coordinator changes
  its details or its seed, sees its households and their notes, and marks or undoes a handover. They
  can do that only while they have the role, and a trial never passes to anyone else. They can never
  grow in their own trial, since they know the names. In anyone else's they are a gardener.
- An **admin** is a coordinator who alone gives out roles and disables or enables accounts. They can
  close any trial, even one that they're growing in, and see its names no sooner than the gardeners do.
- A **paper household** has no account. Only its trial's coordinator can enrol it, see its details,
  reply for it or say whether its crop failed.

### Secrets

- Until a trial closes, only its coordinator can learn which variety a letter stands for, what another
  household answered, any score, or how many households have, or have compared, any variety or pair.
  Everyone else learns only whether each pair has been compared for each question, and the whole
  trial's totals.
- No card, and no form for typing one in, has a variety's name or a score. There's no slip until the
  trial closes.
- Results never name a household, but aren't thinned to hide its answer. So each card, and a
  gardener's questions before anything is saved, warn that someone who knows their three letters may
  work out their answers after the close.

### Seed

- Each variety has both a name and a count of packets.
- Each household, whether it signs up or is enrolled, gets the three different varieties in stock that
  have least often been grown together, and those three never change.
- No more packets are given out than exist, even when many people sign up at once. Packets never go
  back into stock while they're marked as collected.
- The coordinator's figure, up to 200, is exactly how many more households then get seed, if only
  sign-ups and enrolments follow.
- No household gets a place after the last day to join.
- Sign-ups and enrolments are paused while a trial's coordinator is disabled or lacks the role, as its
  page and the list of trials then say. Its households carry on. Sign-ups resume when the coordinator
  is restored, unless the last day has passed.

### Answers

- A household that isn't marked as having collected has no answer and no failed crop.
- A household has at most one answer for yield and one for taste. In each, the best and the worst are
  two different varieties of its own three.
- Each answer gives exactly three head-to-head results: the best beats the other two, and the middle
  one beats the worst.
- Paper answers weigh the same as others. Whoever sees how many answers a question has also sees how
  many came from paper.

### Cards

- Within a trial, a card number only ever means one household and its three letters, even after a
  release. Numbers go up from 1, with no gap.
- A card is saved whole or not at all, under a gardener's rules, from the handover until the close.
  A save replaces all that the card had, and is refused if that isn't what its form began from.

### Trials

- A trial goes from draft to running to closed, and never back. A closed trial never changes, whatever
  is done to a trial that repeats it.
- Only its own coordinator runs a trial again, and only once it has closed, whoever closed it. The new
  draft is made whole or not at all. It has every variety, with its name, its full count and a letter
  that's drawn afresh, and no household, card, answer, note or pairing.

### Saving

- A double press, or a request that's sent again after a lost reply, saves once, and never brings back
  what was undone. It's recognised for a day. An enrolment or a repeat of a trial that's typed in
  afresh, as after a reload, is a new one, and makes a second household or draft.
- A press that was taken for an earlier one is reported as saved only if the first one's result is
  still there, as it was typed. If it isn't, as when that draft has been opened or that variety
  corrected, the page saves it afresh, or says that it wasn't saved, and then the next press saves it.
- A form never comes back with only some of its unsaved ticks.

### Text

- Spacing and invisible characters, such as U+FFFC, don't count. Text that has only those is refused as
  a blank is, for a variety, a person or a paper household, a neighbourhood, and a trial's title, crop
  and pickup place, and two varieties in a trial can't be given names that differ only by those or by
  capitals. If an earlier release saved such text, it opens, but the next edit of that variety or those
  details has to mend it, even a recount. When its trial is run again, two varieties with one name both
  come across, but an invisible name is refused, and the coordinator is told to start a new trial.

## Other rules that a user would notice

### Trials and their seed

- Days are Nairobi's. The last day to join ends at midnight there, and a coordinator moves it into the
  past to end sign-ups early.
- The day that replies are due is a request. Answers are taken until the trial is closed.
- A trial has at most 26 varieties, one to a letter. Letters are drawn at random, and each means the
  same variety for every household in the trial.
- A trial can open once three varieties have packets, if its last day to join hasn't passed.
- Only a draft can be deleted, and only while it's as its screen showed it.
- Closing is refused if there are fewer answers than were shown, or a different number of households,
  whoever those are.
- While a trial runs, its coordinator can move its dates, add varieties and correct names and
  counts. A variety can be removed only while nobody has it. If it's renamed, its results go to the
  new name.
- The form for running a trial again starts with the old title, crop, pickup place and instructions,
  and no dates. Saving it leads to the new draft's seed list.
- A sheet of labels has at most 100 of each letter.

### Households

- "Least often grown together" means the most pairs that no household has had, then the fewest
  earlier pairings in all. A crop that failed doesn't count as grown. A tie goes to the varieties with
  the most packets left.
- New pairs matter more than using every packet, so uneven piles can leave many over. Until sign-ups
  end, a coordinator's draft, overview and seed list show how many more households will get seed and
  how many packets will be left. Above 200 households they say only "more than 200".
- Gardeners see an "up to" figure, which is the most that the packets could serve.
- Until packets are collected, the gardener can leave or the coordinator can release them. That
  deletes the household's note, and a paper household's name and phone number. If it comes back it may
  get a different three, and on paper it gets a new card.
- A handover can be marked at any time until the close, and the gardener's questions appear once it
  is. It can be undone, unless the household has an answer or a failed crop.
- Yield and taste are answered separately, and either can be changed or taken back. A household
  that has an answer saved can't report its crop as failed.
- A household owes an answer until it has answered both questions or its crop has failed, even if it
  hasn't collected.
- Varieties that won equal shares tie. A leader that fewer than five households have judged is shown
  with a caution.

### Paper

- A paper household's name can have 100 characters, as a person's can, and may repeat. Its phone
  number is any text of up to 30 characters, or none. Those and its neighbourhood can be corrected
  until the close.
- Nothing checks whether someone who is enrolled on paper also has an account, or another card.
- Each card prints on an A4 page of its own. Instructions of over 12 lines are run together there.
  A title, a name or instructions that might not fit are printed smaller, and as a last resort cut
  short with an ellipsis. The card's number, letters, boxes and warning are always whole.
- A paper household that collected gets a slip, even if its crop failed or it never answered.
- A slip gives a place as "3rd of 6", out of the varieties that anyone judged for that question.

### Forms and accounts

- Back brings a card's form back as it was left, and a gardener's too. If what's saved has changed
  since, or the card is opened again by a link, it shows what's saved and says that the changes were
  lost. A gardener's ticks also outlast a reload or a link, but not a sign-out. A card's changes go at
  a reload or on leaving the app, with no notice, since nothing of a card is stored on the device.
- An account can save 5,000 times in a day, and then has to wait. A coordinator's saves for paper
  households count as their own.
- A coordinator can see who is disabled, and can delete a gardener's invitation that hasn't been
  accepted.
