# Reviews

## 2027-01-08, of commit 4a9b25b

Two small bugs, and neither loses saved data or changes a result. The first question for the owner matters more than either.

### What was tried

All on the built server and in Chromium, apart from a few lost replies in scenes.

- Running a trial again: second presses on connections up to 2 seconds slow, lost replies, a next screen that won't load, reload, Back and Cancel, odd names, dates from the year 0 to 12027, and data from an early release.
- A visitor and another coordinator calling for a trial that isn't theirs. Invitations, and two gardeners sharing one browser.
- Answers and cards changed from a second place while their forms were open, a release while the list moved, and double presses on Hand over.
- Four `kill -9`s while eight callers enrolled and ran a trial again. Nothing acknowledged was lost, no stock was overdrawn, cards had no gap, and all 679 drafts were whole.
- 26 varieties and 1,500 households that answered. The list of households, the results and the forecast each took under 25 ms, and all the slips 4 seconds.
- Printed cards, labels and slips, tied places, and the spreadsheet with names such as `=1+1` and `007`.

### Bugs

**1. After a lost reply, what was saved and then deleted can't be made again at the first try.**

- Input: on a closed trial, press "Run it again", enter the dates and save. Drop each reply for 50 seconds, so that the page says "This may or may not have been saved". With the network back and no reload, press Cancel, open the draft from Trials and delete it. Then press "Run it again", enter the same dates and save.
- Right answer: a new draft. The ticket lets a trial be run again any number of times, and NOTES.md says that a request which is typed in afresh makes another.
- What happened: there was no draft. The page went to the deleted one's address, and said "There's no such trial" and "That was the same as your earlier try, so it's been saved only once". If the first draft is opened instead of deleted, the page leads to that running trial. A further try works.
- The seed list does the same. Add Malkia with 5 packets and lose the replies, remove it, and add it again. The page said "Added. Label its packets C.", with the same notice, but Malkia wasn't listed and C was still free for another variety.

**2. A card can print on two pages.** It took extreme text, and 25 likelier cards each fitted on one.

- Input: test/printing.py's title of 80 Ws and name of 100 Ws, with its second instructions in capitals. Or an ordinary title and name, with instructions of 11 lines of "🌱" and then "🌱💧 " repeated, to 1,000 characters in all.
- Right answer: one page, since NOTES.md says that each card prints on an A4 page of its own.
- What happened: Chromium printed two pages for each card.

### For the owner to decide

These are gaps that the project names, most serious first.

1. **Should gardeners be able to work out names in a trial that's run again?** The notes speak of a variety with no packets, but counts that differ by one packet are enough once the seed is all taken.
   - With piles of 10, 11, 12, 13, 14 and 15, the closed trial's standings show Mfalme with 10 households, Ahadi 11 and Tosha 12. In the new trial, once the answers were in, a gardener halved the sum of each row of the head-to-head grid, and got Y 10, J 11 and H 12. Those were Mfalme, Ahadi and Tosha, and the trial was still running.
   - `results/survey` gives any account the same figures before anyone has answered. With piles of 10, 12, 15, 18, 20 and 25, matching them got at least four of the six names in each of ten runs, and all six in seven. With equal piles it did no better than chance.
   - NOTES.md lists the secrecy of names as a rule that always holds, and the form gives no warning.
2. **May one mailbox take all the seed?** ann+0@… to ann+3@… took all four places in a trial, and the next gardener was refused. The coordinator can release them, but they can join again.
3. **May a coordinator get round an admin's disabling of an invitation?** One deleted the disabled invitation and invited the address again, which gave an account that wasn't disabled.
4. **Is it enough that a released household's details leave the disk later?** NOTES.md says that a release deletes them. The phone number was still in the data folder afterwards, and gone after a restart. Stet's store may keep it for a day.
5. **Should a close be refused if one household has taken another's place?** Ann left and Bo joined after the coordinator had looked, and the close went through, so Bo can never collect or answer.

A closed trial with an invisible variety name is refused as NOTES.md says, and leaves no draft.

## 2027-01-08, a second review, of commit f01d5d6

Two new bugs, both small, and more cases of the first review's bug 1. None changes an answer that's already saved, or shows anyone what isn't theirs.

### What was tried

On the built server and in Chromium, where the first review didn't look.

- Accounts: odd and taken addresses, used links, two admins demoting each other at once 60 times, and restarts with a different ADMIN_EMAIL.
- Mail through an SMTP relay that refused, deferred, hung or was down over a restart. Good addresses still got their mail at once.
- 164 cards typed in with random ticks, arrow keys, reloads, Back and changes from a second place. All 219 saves stored the ticks that the screen showed.
- A screen left open through a demotion, a password change, a restart, the close, and (in a scene) midnight in Nairobi. After a sign-out, neither Back nor the browser's files had a variety's or a paper household's name.
- A one-minute outage just after a sign-up, handover, answer or disabling had reached the server. Each time the page found out that it was saved.
- A 360-pixel phone, loading at 15 KB a second, labels printed in dark mode, double clicks under People, searching and paging the households, and odd counts, card numbers and addresses of screens.
- The store's journal cut short, altered, emptied or missing, and a second server on the same folder. Each refused to start.
- 120 callers each reading the results of 1,000 households and a list of 61 trials every second. Sign-ups took at most 4 ms.

Not tried: `stet deploy docker` and out/backup, which need tools that this toolchain lacks.

### Bugs

**1. The first review's bug 1 also drops answers, handovers, sign-ups and invitations.**

- Input: as a gardener, answer for yield and save. For a minute, drop the reply to every write but not to queries, so that the page says "This may or may not have been saved". With the network back and no reload, press Take back, tick the same best and worst, and save.
- Right answer: it's saved, since NOTES.md lets an answer be changed or taken back until the close.
- What happened: the page said "That was the same as your earlier try, so it's been saved only once", and the household had no answer.
- The same notice came, with nothing saved, for a handover that was undone and marked again, and for a gardener who was released and joined again. These three didn't happen in a plain outage.
- A plain outage of a minute is enough for an invitation. Invite Bo and lose the reply, delete the invitation, and press Invite again. The notice is the same, and Bo isn't invited.

**2. After Back, a card's form has some unsaved changes and not others, with no warning.**

- Input: a card with letters A, E and K is saved with A best and K worst for both questions. Reopen it, choose Blank for both of yield's rows, and make E the best for taste. Follow the Trials link, press the browser's Back, and save.
- Right answer: the form comes back as it was left, or says that changes were lost. Half of a correction looks like the whole of it.
- What happened: taste still had E, but yield was back to A and K, with no notice. The page said "Card 1 is saved.", and the yield answer that was being taken back still counted.
- A tick that was moved is lost too. On an empty card, tick one best, then a different best, then a worst. After Back, only the worst is ticked. A gardener's own form does the same.

**3. A name that's only U+FFFC is accepted, and shows as nothing.** That's the character which stands in for a picture in copied text.

- Input: in a trial that has Mfalme, add a variety named with just U+FFFC, and another named "Mfalme" followed by it.
- Right answer: both are refused. NOTES.md refuses text that's only invisible characters, and two varieties that share a name.
- What happened: both were added. In Chromium the seed list had a variety with no name, and two that read "Mfalme".
- The server also takes it alone as a person's or a paper household's name, a neighbourhood, a title, a crop and a pickup place. "Mfalme" followed by U+2800 is added as well, though that character alone is refused as invisible.

### For the owner to decide

1. **May a variety be placed above one that every household preferred to it?** NOTES.md ranks by the share of head-to-heads won, which ignores who the opponents were.
   - With six varieties of 5 packets, ten households all answered from one order of merit, with Ahadi second and Tosha third. The standings had Tosha 2nd, at 7–3, and Ahadi 3rd, at 6–4, though Ahadi beat it 2–0. Some pair was the wrong way round in 10 of 40 such trials.
   - The results have the grid to check against. A slip has only the place, and its caution is only for leaders.

The first review's questions 2 and 5, on one mailbox and on a close, were settled by the ticket in commit 8e6868f.
