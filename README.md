# Three Seeds Each

Three Seeds Each is a web app that finds out which vegetable varieties do best for Nairobi's sack gardeners. No household has room to try them all, so each grows just three.

A coordinator lists their seed and opens a trial. Each gardener who joins is given three packets, marked only with letters, and after harvest names the best and the worst for yield and for taste. The app turns those answers into head-to-head records and standings, and shows which pairs still have no comparison. Closing the trial reveals the names.

## Run a small trial

With Stet installed, run this in the project's folder. It starts the server, adds an admin, and saves what you do in data/.

    ADMIN_EMAIL=admin@example.com ADMIN_PASSWORD=sukuma-in-a-sack stet run --watch

Once it has built, open http://127.0.0.1:8081. You'll play the coordinator in one window and a gardener in another.

1. **Start a trial.** Sign in as `admin@example.com` with the password `sukuma-in-a-sack`, and press "Start a trial". Enter `Kale` as the title and the crop, `Kibera hall` as where to collect, and tomorrow for both dates. Press "Save draft".
2. **List the seed.** Add `Mfalme`, `Ahadi` and `Tosha` with 5 packets each, and `Siku` with 2. Each gets a random letter, so write those down. Go to "Overview", and press "Open to gardeners".
3. **Join as a gardener.** Open the same address in a private window, and press "Create an account". Enter `ann@example.com`, `Ann` and the same password, and press "Join". No mail is sent, and the server prints her code in your terminal instead. It's in the lines that begin with `mail:`. Enter it, and press "Join" again. Then open Kale, enter `Kibera`, and press "Join and get my three". She gets the letters of the three largest piles.
4. **Hand over her packets.** In the admin's window, go to "Households" and press "Hand over".
5. **Answer.** Two questions appear in Ann's window. Under Yield, tick Mfalme's letter as the best and Tosha's as the worst, and press "Save yield".
6. **Close the trial.** In the admin's window, go to "Overview", and press "Close the trial" and then "Close and reveal". Press "See which did best".

The results show these standings for yield, and list Siku's three pairs as having no comparison. Ann can now see them too.

| Place | Variety | Share won | Won | Lost |
|-|-|-|-|-|
| 1 | Mfalme | 100% | 2 | 0 |
| 2 | Ahadi | 50% | 1 | 1 |
| 3 | Tosha | 0% | 0 | 2 |
| – | Siku | Not judged | 0 | 0 |

## What else it does

- A coordinator can print letter labels for the packets from a trial's seed list, and download its results as a spreadsheet.
- A household with no email address or smartphone can take part on paper. Under a trial's Paper link, its coordinator enrols the household, prints its card, types in what comes back, and after the close prints a slip with the results.
- A closed trial's coordinator can run it again from its overview. That makes a new draft with the same varieties and counts, and none of the households or results.
- Under People, coordinators invite gardeners, and admins also give out roles and disable accounts.

[NOTES.md](NOTES.md) has the rules in full.

## Limits

**How far the results can be trusted**

- The handover is the only check that a household is real. Anyone can create an account, and each address counts as a separate person, even ann+1@example.com and ann+2@example.com. So mark a handover only for someone who has come for their packets. Once a household with an account has answered, nobody can strike out its answers.
- Paper answers rest on the coordinator's word. The coordinator knows the names behind the letters, and nothing checks that a paper household exists, or that what's typed is what it ticked. So the results say how many answers came from paper.
- A variety can be placed above one that beat it every time. Places go by the share of head-to-heads won, whoever those were against. The head-to-head grid shows how any two did against each other.
- Varieties are chosen for one household at a time, which may not be the best plan for the whole season.

**What people can find out**

- In a trial that's run again, unequal counts can hint at a name. Gardeners can see how many households had each variety last season, a letter that's never compared may be the variety with no packets, and the largest piles are handed out first. Equal counts prevent that, and the "Run it again" form says so when they're unequal.
- If nobody else compared a household's pairs, a closed trial's results show its answer to anyone who knows its letters.
- A released paper household's name and phone number can stay in the server's files for a day, and in any backup.
- Coordinators can see everyone's email address.

**Running it**

- A trial that's run again draws its letters afresh, so leftover packets need new labels.
- Admins can demote or disable each other. A coordinator can delete a gardener's disabled invitation, and invite that address again.
- A release from before paper households can't open this one's data, so back up before you upgrade.
- Unless a proxy handles TLS, passwords and cookies travel unencrypted.
- Printing has only been tried in Chromium. Stet's pages are experimental, and `stet doc KNOWN.pages` lists their known bugs.

## What's proved

These hold for every input. They're all about the server, and the page is only tested.

### The brief's promises

1. **Each household gets the three varieties in stock that have least often been grown together** in that trial, not counting failed crops. Nobody who may join is turned away while three varieties are left, and nor is an enrolment while there's a place (src/places.stet, src/growing.stet, src/paper.stet).
2. **No more packets are given out than exist,** whichever change is saved (src/rules.stet).
3. **Until a trial closes, its queries send a variety's name only to its coordinator.** A gardener is sent their own three letters, and after the close each comes with its saved name (src/privacy.stet, src/growing.stet). Unequal counts can still hint at a name, as [Limits](#limits) says.
4. **A best and a worst make an answer exactly when they're two different varieties of the three, and each answer gives exactly three results.** An answer that's accepted is saved as it was given (src/ranking.stet, src/replies.stet).
5. **A pair's record counts each saved answer to that question in that trial once, and no other.** Every pair is listed, and it has no comparison exactly when its record is 0–0 (src/results.stet).

### The rest

**Who can change what** (src/rules.stet). Only its coordinator changes a trial's details or seed, though an admin may close it. It never passes to another coordinator, and nothing in it changes once it's closed. Only the coordinator marks a handover or undoes one, which they can't once the household has an answer or a failed crop. Gardeners sign only themselves up, never for their own trial, and only they change their answers, write their note or say whether their crop failed. Only the coordinator enrols a paper household, or changes its details or replies, and a gardener's household never becomes a paper one. Nobody gets a place after the last day, or while the coordinator is disabled or lacks the role. Only an admin disables or enables an account (src/people.stet).

**What's saved** (src/rules.stet). A variety has both a name and a count. A household's three never change, and don't go back in stock while they're marked as collected. One that isn't so marked has no answer and no failed crop. An answer is for yield or for taste, and ranks its household's own three. Card numbers go up from 1 with no gap, and each only ever means one household. A household's note, and a paper one's name and phone number, leave the app when it does. No name, neighbourhood, title, crop or pickup place is newly saved with only spacing and invisible characters.

**Paper households** (src/paper.stet, src/cards.stet). An enrolment is saved with the details that were given, under the card number that's told. A card that's accepted is saved as it was sent, in place of all that it had, and changes no other household's answer. The server gives nothing for slips until the close.

**Seed** (src/forecast.stet, src/seeds.stet, src/trials.stet). A coordinator is told exactly how many more households will get seed and how many packets will be left, if only sign-ups and enrolments follow, or else truly that it's more than 200. A new variety is saved under the letter that's told, which no other had. Only its own coordinator runs a trial again, once it has closed. The new draft is theirs, with the details that were given and every variety's name and full count. No other trial changes, and no household, card, answer or note is added.

**Standings** (src/standings.stet, src/results.stet). A closed trial has standings for every variety. A variety's wins and losses add up its records, and its place is one more than the number that won a larger share. One that nobody judged has no place, and none is sorted above one that did better. The count of answers from paper is exact.

**Secrets** (src/privacy.stet, src/results.stet, src/access.stet). Until the close, the results give a score, or a count for a pair or a letter, only to the coordinator. The thirteen queries that read a trial send a note only to its writer and the coordinator, and a paper household's name and phone number only to the coordinator. Those that cards are printed and typed in from never send a variety's name. Their replies and refusals are the same whatever a hidden name, note or phone number says, and a coordinator who has lost the role counts as anyone else. Apart from the rules, only six functions can read those or an answer, and until the close they give other people's answers only to the coordinator. The functions that fetch a draft, the list of who is growing or the household behind a card give those only to the coordinator.

### What the proofs leave out

They take Stet's store and sign-in on trust, including that the store makes one change at a time, saves it whole or not at all, and never gives a paper household the id of an account. What's proved of a call doesn't cover one that ends in a panic, or a request that's sent again, which gets the first reply. What's proved of secrets doesn't cover the replies to saves, or how long a reply takes.

## What's checked at run time

No change may skip the proofs of src/rules.stet, and each is checked against those rules as it runs too. Two things are only checked in that way. Only a coordinator or an admin sets someone else's name, and the server doesn't start on rows, as from a backup, that break `State.invariants`.

## What's only tested

- **The page.** All that it shows is only tested, with out-of-date screens, lost replies and restarts. A press that's taken for an earlier one isn't called saved once that has been undone (src/undoing.tests), and a form comes back with all of its unsaved ticks or none (src/going_back.tests). src/example.tests follows the example above.
- **Printing.** The tests check what's on cards and slips, who gets one, and the 6 in "3rd of 6". test/printing.py checks that a card takes one A4 page however wide its text is, that 1,000 characters of prose aren't cut short, and that a slip on a phone keeps ordinary names whole.
- **The other secrets.** No call gives away who else is growing or a paper household's neighbourhood, or, while the trial runs, another household's answer or a count for a pair. No save gives away a name, a phone number or a note. A closed trial doesn't show which of two gardeners with the same three gave which answer (src/blindness.tests). Drafts, households and forecasts are fetched only for their coordinator (src/access.tests, src/trials.tests).
- **That what's allowed is accepted.** src/season.tests compares generated seasons of answers, cards, handovers, releases and recounts with a plain model, which also counts the answers that a pair awaits. Other tests see that a correction is saved, a reopened card shows what was saved, a closed trial can be run again, and an admin's disabling takes effect.
- **Saving once.** An enrolment or a repeat of a trial that's pressed twice or sent again is saved once, even through a crash. A card from an out-of-date form is refused, and so is an account that saves without end.
- **Races.** Sign-ups, enrolments, recounts, handovers, releases, answers, cards, closes, repeats and changes to a coordinator's account are raced in src/growing.tests, src/paper.tests and src/races.tests. test/rush.py races sign-ups and enrolments on the built server, and times the longest forecast.
- **Smaller rules.** The tests alone cover which day it is in Nairobi, which characters count as invisible, that visible text is accepted, that two varieties can't share a name, the gardeners' "up to" figure, the order of varieties or trios that tie, and that a variety's old letter says nothing of its new one.
- **Old data.** What an earlier release saved still opens and can be carried on with, though it has invisible names, names that now count as the same, and a household that marked its own packets. A trial with an invisible variety name isn't run again (test/old_data.py).

## Working on it

To check a change, run `stet prove --thorough` and `stet test --thorough --scripts`. Those need Node 22.15 or later, and the scripts need Python 3 and Chromium. After changing a saved type, run `stet accept`.

Start reading at src/state.stet, src/rules.stet and src/access.stet. The method is in assignment.stet, places.stet, forecast.stet, ranking.stet and standings.stet, and most other files in src/ export what the screens in site/src/ call.

The page uses Stet's look, data table, tabs, dialogs, toasts and icons, with these exceptions. The head-to-head grid is a plain table, since it needs row headers, and sorting or paging would part its rows from its columns. So are a slip's three rows, which are for printing. A trial's sections are links and not the tabs widget, since each is a screen with its own address. Unsaved ticks are kept by site/src/unsaved.stet and not by `drafts.Autosave`, which would leave a household's answers on a shared device after a sign-out.

## Putting it online

For a hosting service, run `stet release --verify --target x86_64-linux-gnu` and then `stet deploy docker`, which adds a Dockerfile and out/backup. Ship everything in out/, and give it these settings. `stet doc DEPLOY BACKUPS` has the rest.
- HOST=0.0.0.0 serves other machines, and PORT is 8080 by default. HOSTS lists the names that people call it by, separated by commas, such as notes.example.com or a router's nas.lan or nas.fritz.box. The server refuses any other, apart from an address or a local name such as localhost.
- STET_BEHIND_PROXY=https says that a proxy in front of it handles TLS. With no proxy, as on a local network, set it to `none`, and see [Limits](#limits).
- DATA is the folder that it saves in, which has to be on a disk that lasts. After the first start, set DATA_THERE=1, so that it won't start empty if that disk is missing. Back it up with `out/backup --from FOLDER --to NEW_FOLDER`, and never with cp.
- ADMIN_EMAIL and ADMIN_PASSWORD add an admin. Use an address that's yours, since its mail can reset the password. If no admin can sign in, a new address adds another.
- SMTP is the mail relay's HOST:PORT, and SMTP_LOGIN is user:password@HOST if it needs a login. MAIL_FROM is the sender's address, and SITE_URL is where a mail's links lead.
