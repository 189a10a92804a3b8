# Three Seeds Each

A survey for Nairobi's sack gardeners, which compares many vegetable varieties by asking each household to grow just three.

A coordinator lists their seed, prints letter labels and opens a trial. Each gardener who joins is assigned the three varieties that have least often been grown together, collects them from the coordinator, and after harvest names the best and the worst for yield and for taste. The app turns those into head-to-head records and standings, and shows which pairs still have no comparison. Closing the trial reveals the names. [NOTES.md](NOTES.md) has the rules.

A closed trial's coordinator can run it again from its overview. That makes a new draft with the same varieties and counts, and none of the households or results. Its letters are drawn afresh, since the close showed everyone the old ones, so leftover packets need new labels.

A household with no email address or smartphone can take part on paper. Under a trial's Paper link, its coordinator enrols the household, prints its card, types in what comes back, and after the close prints a slip with the results.

**Paper answers rest on the coordinator's word.** The coordinator knows the names behind the letters, and nothing checks that a paper household exists, or that what's typed is what it ticked. So the results say how many of each question's answers came from paper.

**A variety can be placed above one that beat it every time.** Places go by the share of head-to-heads won, whoever those were against, so a variety that met weaker ones can come out ahead. The head-to-head grid shows how any two did against each other.

## Starting it

    ADMIN_EMAIL=you@example.com ADMIN_PASSWORD=… stet run --watch

Open http://127.0.0.1:8081 and sign in as that admin, who can start a trial, or make someone a coordinator under People. Anyone can create a gardener's account with a mailed code, which `stet run` prints. Coordinators can see everyone's email address, and invite gardeners. Only admins can disable or enable an account, and they can demote or disable each other.

To check a change, run `stet prove --thorough` and `stet test --thorough --scripts`. Those need Node 22.15 or later, and the scripts need Python 3 and Chromium. After changing a saved type, run `stet accept`. A release from before paper households can't open this one's data, so back up before you upgrade.

## What's proved

These hold of every change that's saved (src/rules.stet). None may skip the proofs, and each is checked against the rules as it runs too.

- No more packets of a variety are given out than exist. A household's three never change while it has its place, and don't go back in stock while they're marked as collected.
- Only its coordinator marks a household's packets as collected, and a household that isn't so marked has no answer and no failed crop.
- Only its coordinator undoes a handover, and not while the household has an answer or a failed crop.
- If a household has an account, only that gardener can say that their crop failed, or take that back.
- Gardeners sign only themselves up, by the last day, and never for their own trial. Working out which day it is in Nairobi is only tested.
- Only its trial's coordinator, while they have the role, enrols a paper household, by the last day. Only they change its details, answers, note or failed crop. A household that signed itself up never becomes a paper one, so nobody else can reply for it.
- Within a trial, card numbers go up from 1 with no gap. Each only ever means one household and its three letters, even after a release.
- A release removes a paper household's name and phone number from the app. They can stay in the server's files for a day, and in any backup.
- Nobody gets a place in a trial while its coordinator is disabled or lacks the role.
- A saved answer is for yield or for taste, and ranks its household's own three. If the household has an account, only that gardener can change it, or write their note. A note goes when its household does.
- A variety has both a name and a count of packets.
- No name, neighbourhood, title, crop or pickup place is newly saved with only spacing and invisible characters. Which characters count as those is only tested (src/visible.stet).
- Only its coordinator changes a trial's details or seed, though an admin may close it. It never passes to another coordinator. Once it's closed, its details, seed, households, cards, answers and notes never change.

These hold of the server's calls, unless one ends in a panic. They're about a request's first arrival. One that's sent again gets the first reply, even if what it made has since been undone, so the page checks for that (see below).

- A sign-up gets the three varieties in stock that have least often been grown together in that trial, not counting failed crops. Nobody who may join is turned away while three varieties are left (src/growing.stet). The choice is made one household at a time, so it may not be the best plan for the whole season.
- A paper household gets its three in the same way. It's saved with the details that were given, and the coordinator is told its card's number. A coordinator who may enrol isn't refused while there's a place (src/paper.stet).
- A card that's accepted is saved as it was sent, in place of all that it had, and changes no other household's answer (src/cards.stet).
- A coordinator is told exactly how many more households will get seed, and how many packets will be left, if only sign-ups and enrolments follow. Above 200 households they're told just "more than 200", and only when that's true (src/forecast.stet).
- Only an admin disables or enables an account (src/people.stet, src/main.stet). A coordinator can still delete a gardener's disabled invitation, and invite that address again.
- A new variety is saved under the letter that its coordinator is told, which no other had (src/seeds.stet). Correcting a name is only tested.
- A gardener is sent their own three letters. Once a trial closes, those and the letters in the results each come with the name that's saved for them.
- A trial is run again only by its own coordinator, while they have the role, once it has closed. The new draft is theirs, with the details that were given. It gets every variety with its name and its full count, and no other. No other trial changes, and no household, card, answer or note is added anywhere (src/trials.stet, src/seeds.stet).
- A best and a worst make an answer exactly when they're two different varieties of the three, and each answer gives exactly three results (src/ranking.stet). An answer that's accepted is saved as it was given (src/replies.stet).
- In the results, a pair's record counts each saved answer to that question in that trial once, and no other. Every pair is listed, and it has no comparison exactly when its record is 0–0. The count of answers that came from paper is exact (src/results.stet).
- Until a trial closes, its results give a score, or a count for a pair or a letter, only to its coordinator, while they have the role. Everyone else is told just whether each pair has been compared for each question, and how many answers there are. That no other call gives such a count is only tested.
- The server gives nothing for slips until the trial closes.
- A closed trial's results have standings for every variety. A variety's wins and losses add up its records, and its place is one more than the number that won a larger share. One that nobody judged has no place. None is sorted above one that did better (src/standings.stet). Counting the 6 in a slip's "3rd of 6" is only tested.

These hold of the thirteen queries that read a trial, which src/privacy.stet lists. A coordinator who has lost the role counts as anyone else.

- Until a trial closes, only its coordinator is sent its varieties' names. **In a trial that's run again, unequal counts can still hint at them** (see below).
- A note is only ever sent to its writer and the trial's coordinator. A paper household's name and phone number are only ever sent to that coordinator.
- The queries that cards are printed and typed in from never send a variety's name, even to the coordinator.

In each case, the reply or refusal is the same whatever the hidden text says. That doesn't cover the replies to saves, or how long a reply takes.

These hold of the functions through which calls get their data (src/access.stet):

- Apart from the rules, only six functions can read a variety's name, an answer, a note, or a paper household's name or phone number. Until a trial closes, they give other people's answers to nobody but its coordinator.
- A draft, the list of who is growing, and the household behind a card's number are given only to the trial's coordinator. That each call gets those from there is only tested.

These proofs take Stet's store and sign-in on trust, including that the store makes one change at a time, saves it whole or not at all, and never gives a paper household the id of an account.

## What's only checked at run time

- That only a coordinator or an admin sets someone else's name.
- That the rows which a server starts with, as from a backup, keep the rules in `State.invariants`. It doesn't start if they don't.

## What's only tested

- That no call gives away who else is growing, or, while the trial runs, another household's answer or how many households have a pair, and that no mutation gives away a name, a phone number or a note. Nor does any call give away a paper household's neighbourhood. src/blindness.tests tries those as a gardener, another coordinator, an admin and a visitor.
- That a closed trial doesn't show which of two gardeners with the same three gave which answer. If nobody else compared a household's pairs, the results do show its answer to anyone who knows its letters.
- That a valid answer, card, handover, release or recount is accepted, and how many answers a pair still awaits. src/season.tests compares generated seasons of two trials with a plain model.
- That an enrolment which is pressed twice or sent again enrols once, that a correction is saved, that a reopened card shows what was saved, and that a card from an out-of-date form is refused.
- That a closed trial's coordinator isn't refused when they run it again, that a double press or a resent request makes one draft, and that a variety's old letter says nothing of its new one (src/repeating.tests). A trial with an invisible variety name from an early release is refused (test/old_data.py).
- What's on cards and slips, and who gets one. test/printing.py has Chromium print them, and checks that each card takes one A4 page however wide its text is, that 1,000 characters of prose are never cut short, and that a slip on a phone keeps ordinary names whole. No other browser has been tried.
- That text which can be seen is accepted, that an admin's disabling takes effect, and that a forecast is given to its trial's coordinator and nobody else.
- That two varieties can't share a name, the gardeners' "up to" figure, the order of varieties or trios that tie, that a trial is shown as paused, and everything on the page.
- Sign-ups that race each other, a recount, a release, the close or their coordinator's being disabled, a handover that races a release or a gardener's leaving, an answer or a card that races the close or an undone handover, two saves of one card, enrolments that race sign-ups, and running a trial again as its coordinator is demoted (src/growing.tests, src/paper.tests, src/races.tests). test/rush.py also races sign-ups and enrolments on the built server, while their coordinator watches, and times the longest forecast.
- That data from an earlier release still opens and can be carried on with, though it has invisible names, names that now count as the same, and a household that marked its own packets (test/old_data.py).
- That a press which is taken for an earlier one isn't called saved once that has been undone, and that a resend never brings it back. src/undoing.tests tries each press that can be undone.
- That a card's form or a gardener's comes back with all of its unsaved ticks or with none, after Back, a link or a reload (src/going_back.tests).
- Screens that are out of date, lost replies, crashes, restarts and the limit on an account's saves.

**The handover is the only check that a household is real.** Anyone can create an account, and each address counts as a separate person, so a coordinator should mark a handover only for someone who has come for their packets. Once a household with an account has answered, nobody can strike out its answers.

**Unequal counts can still hint at a name in a trial that's run again.** Gardeners can see how many households had each variety last season. While the new trial runs they're told no count by pair or letter, but a letter that's never compared may be the variety with no packets, and the largest piles are handed out first. Giving every variety in the draft the same count prevents that, and the "Run it again" form says so when the counts are unequal.

## Reading the code

Start with src/state.stet, src/rules.stet and src/access.stet. The method is in assignment.stet, forecast.stet, ranking.stet and standings.stet, and most other files in src/ export what the screens in site/src/ call.

The page uses Stet's look, data table, tabs, dialogs, toasts and icons, with three exceptions. The head-to-head grid is a plain table, since it needs row headers, and sorting or paging would part its rows from its columns. So are a slip's three rows, which are for printing. A trial's sections are links and not the tabs widget, since each is a screen with its own address. Unsaved ticks are kept by site/src/unsaved.stet and not by `drafts.Autosave`, which would leave a household's answers on a shared device after a sign-out.

## Putting it online
Stet's pages are experimental, and `stet doc KNOWN.pages` lists their known bugs.

For a hosting service, run `stet release --verify --target x86_64-linux-gnu` and then `stet deploy docker`, which adds a Dockerfile and out/backup. Ship everything in out/, and give it these settings. `stet doc DEPLOY BACKUPS` has the rest.
- HOST=0.0.0.0 serves other machines, and PORT is 8080 by default. HOSTS lists the names that people call it by, separated by commas, such as notes.example.com or a router's nas.lan or nas.fritz.box. The server refuses any other, apart from an address or a local name such as localhost.
- STET_BEHIND_PROXY=https says that a proxy in front of it handles TLS. With no proxy, as on a local network, set it to `none`. Passwords and cookies then travel unencrypted.
- DATA is the folder that it saves in, which has to be on a disk that lasts. After the first start, set DATA_THERE=1, so that it won't start empty if that disk is missing. Back it up with `out/backup --from FOLDER --to NEW_FOLDER`, and never with cp.
- ADMIN_EMAIL and ADMIN_PASSWORD add an admin. Use an address that's yours, since its mail can reset the password. If no admin can sign in, a new address adds another.
- SMTP is the mail relay's HOST:PORT, and SMTP_LOGIN is user:password@HOST if it needs a login. MAIL_FROM is the sender's address, and SITE_URL is where a mail's links lead.
