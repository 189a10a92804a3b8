# Notes

## Open questions

There are none.

## Rules that always hold

### Who may see and do what

- A **visitor** can create an account and sign in, and sees no trial. Anyone may, and each address
  is a separate person, even ann+1@… and ann+2@….
- A **gardener** sees every trial that has opened, and can have one place in each. They see and
  change only their own answers and note, and never see who else is growing. Once a trial closes,
  they see its names and results.
- A **coordinator** can also start trials. In their own trials they list the seed, see the names,
  the households and the results so far, hand out packets and close the trial. In anyone else's
  they are a gardener. They can't grow in their own, since they know the names.
- An **admin** is a coordinator who also gives out roles, and can close any trial, in case its
  coordinator has gone. They see its names no sooner than the gardeners do. They may close one that
  they're growing in.
- A **paper household** has no account, and takes part through its trial's coordinator. Only that
  coordinator, while they have the role, can enrol it, reply for it or see its details.
- Only an admin disables or enables an account. Coordinators can invite gardeners.

### Seed

- Each household, whether it signs up or is enrolled, gets three different varieties, and those
  three never change.
- They get the three that have least often been grown together, of those still in stock.
- The coordinator's figure, up to 200, is exactly how many more households then get seed, if only
  sign-ups and enrolments follow.
- No more packets are given out than exist, even when many people sign up at once.
- Only its trial's coordinator marks a household's packets as collected, and a household that isn't
  so marked has no answer and no failed crop.
- Packets never go back into stock while they're marked as collected.
- Only its coordinator undoes a handover. Only a household with an account says whether its own crop
  failed, and only the coordinator says so for a paper one.
- Each variety has both a name and a count of packets.
- Nobody with an account is signed up by someone else, and no household gets a place after the last
  day to join.
- Nobody gets a place in a trial while its coordinator is disabled or lacks the role.

### Answers

- The best and the worst are different varieties, and both are among the gardener's own three.
- Each answered question gives exactly three head-to-head results: the best beats the other two,
  and the middle one beats the worst.
- A household has at most one answer for yield and one for taste. If it has an account, nobody else
  can give them, change them or strike them out.
- Results stay whole, even where they give a household's answer away. They never name a household.
- Beside the questions, before anything is saved, a gardener is told that after the close someone
  who knows their three letters may work out their answers.

### Paper

- Within a trial, a card number only ever means one household and its three letters, even after a
  release. Numbers go up from 1, with no gap.
- An enrolment that's pressed twice, or sent again after a lost reply, enrols one household.
- A card is saved whole or not at all, under a gardener's rules, from the handover until the close.
  A save replaces all that the card had, and one from an out-of-date form is refused.
- No card, and no form for typing one in, has a variety's name or a score. Each card has the warning
  that answers may be worked out.
- Paper answers weigh the same as others. Whoever sees how many answers a question has also sees how
  many came from paper.
- There's no slip until the trial closes.

### Saving

- The page never reports as saved a press whose result isn't there because it was taken for an
  earlier one. It saves it afresh, or says that it wasn't saved, and then the next press saves it.
- A double press or a resend saves once, and never brings back what was undone.
- A form never comes back with only some of its unsaved ticks.

### Text

- Text that's only spacing and invisible characters is refused as a blank is, for a variety, a
  person or a paper household, a neighbourhood, and a trial's title, crop and pickup place.
- Whatever counts as invisible, as U+FFFC does, is also ignored in telling whether two varieties
  share a name.
- Data that already has such text still opens.

### Trials

- Until a trial closes, only its coordinator can learn which variety a letter stands for, or what
  another household answered. Gardeners see no scores before then, not even by letter.
- Until a trial closes, only its coordinator is told how many households have, or have compared, any
  variety or pair. Everyone else learns only whether each pair has been compared for each question,
  and the whole trial's totals.
- Only its coordinator changes a trial's details or its seed.
- A trial never passes to another coordinator.
- A trial goes from draft to running to closed, and never back. A closed trial never changes.
- Only its own coordinator, while they have the role, runs a trial again, and only once it has
  closed, whoever closed it. Nothing that's done to the new trial changes the closed one.
- The new draft is made whole or not at all. It has every variety, with its name and its full count,
  and no household, card, answer, note or pairing.
- Its letters are drawn afresh, since the closed trial has shown everyone what the old ones meant.
- Saving it twice by a double press, or again after a lost reply, makes one draft.

## Other rules that a user would notice

- Days are Nairobi's. The last day to join ends at midnight there.
- The day that replies are due is a request. Answers are taken until the trial is closed.
- A trial has at most 26 varieties, one to a letter. Letters are drawn at random, and each means the
  same variety for every household in the trial.
- A trial can open once three varieties have packets, if its last day to join hasn't passed.
- Only a draft can be deleted, and only while it's as its screen showed it.
- Closing is refused if the number of households has changed since it was shown, or if there are
  fewer answers. It isn't if one household has taken another's place.
- While a trial runs, its coordinator can move its dates, add varieties and correct names and
  counts. A variety can be removed only while nobody has it. If it's renamed, its results go to the
  new name.
- Two varieties in one trial can't share a name, whatever their capitals, spacing or invisible
  characters. If an earlier release let two do so, one has to be renamed before either is recounted,
  and both still come across when that trial is run again.
- The form for running a trial again starts with the old title, crop, pickup place and instructions,
  and no dates. Saving it leads to the new draft's seed list, as for any new trial.
- A closed trial with an invisible variety name, which only an earlier release could save, can't be
  run again. Its coordinator is told to start a new one.
- A variety gets its old letter again only by chance, so leftover packets need new labels.
- If a variety or a trial's details already have invisible text, the next edit has to replace it.
- "Least often grown together" means the most pairs that no household has had, then the fewest
  earlier pairings in all. A tie goes to the varieties with the most packets left.
- New pairs matter more than using every packet, so uneven piles can leave many over. Until sign-ups
  end, a coordinator's draft, overview and seed list show how many more households will get seed and
  how many packets will be left. Above 200 households they say only "more than 200".
- Gardeners see an "up to" figure, which is the most that the packets could serve.
- A crop that failed doesn't count as grown, so its pairs are handed out again sooner.
- Until packets are collected, the gardener can leave or the coordinator can release them. A
  coordinator can undo a handover that was marked by mistake, unless the household has an answer or
  a failed crop.
- A gardener who leaves or is released can join again, and may get a different three.
- A handover can be marked at any time until the close. The gardener's questions appear once it is.
- Yield and taste are answered separately, and either can be changed or taken back. A household
  that has an answer saved can't report its crop as failed.
- Varieties are ranked by the share of their head-to-heads that they won, whoever those were
  against. Equal shares tie.
- A leader that fewer than five households have judged is shown with a caution.
- A note is only for its trial's coordinator, and is deleted if the household leaves or is released.
- A paper household's name can have 100 characters, as a person's can, and may repeat. Its phone
  number is any text of up to 30 characters, or none. Those and its neighbourhood can be corrected
  until the close.
- Nothing checks whether someone who is enrolled on paper also has an account, or another card.
- An enrolment that's sent again is recognised for a day. One that's typed in afresh, as after a
  reload, is a second household, which can be released. The same goes for running a trial again,
  where a second draft can be deleted.
- A form that's sent again after a lost reply counts as saved only if the first try's result is still
  as it was typed. So if that draft has been opened, or that variety or household corrected, the page
  says that this press wasn't saved, and the next is a new one.
- Releasing a paper household deletes its name, phone number and note from the app. If it comes
  back, it gets a new card.
- A released household's details may stay in the server's files for a day, and in backups.
- A household still owes an answer until it has answered both questions or its crop has failed, even
  if it hasn't collected.
- A form for a card is out of date if what's saved for that card isn't what the form began from.
- Back brings a card's form back as it was left, and a gardener's too. If what's saved has changed
  since, or the card is opened again by a link, it shows what's saved and says that the changes were
  lost. A gardener's ticks also outlast a reload or a link, but a card's changes go at a reload or on
  leaving the app, with no notice, since nothing of a card is stored on the device.
- Each card prints on an A4 page of its own. Instructions of over 12 lines are run together there.
  A title, a name or instructions that might not fit are printed smaller, and as a last resort cut
  short with an ellipsis. The card's number, letters, boxes and warning are always whole.
- A paper household that collected gets a slip, even if its crop failed or it never answered.
- A slip gives a place as "3rd of 6", out of the varieties that anyone judged for that question.
- To end sign-ups early, a coordinator moves the last day to join into the past.
- While its coordinator is away, a trial's page and the list of trials say that sign-ups are paused.
  Its households carry on. Sign-ups resume when the coordinator is restored, unless the last day has
  passed.
- A coordinator can see who is disabled. They can delete a gardener's invitation that hasn't been
  accepted, even a disabled one, and then invite that address again.
- An account can save 5,000 times in a day, and then has to wait. A coordinator's saves for paper
  households count as their own.
- A sheet of labels has at most 100 of each letter.
- A coordinator who loses the role can no longer run their trials, and still can't join them.
