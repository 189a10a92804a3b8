# Three Seeds Each

A survey for Nairobi's sack gardeners, which compares many vegetable varieties by asking each household to grow just three.

A coordinator lists their seed, prints letter labels and opens a trial. Each gardener who joins is assigned the three varieties that have least often been grown together, and after harvest names the best and the worst for yield and for taste. The app turns those into head-to-head records and standings, and shows which pairs still have no comparison. Closing the trial reveals the names. [NOTES.md](NOTES.md) has the rules.

## Starting it

    ADMIN_EMAIL=you@example.com ADMIN_PASSWORD=… stet run --watch

Open http://127.0.0.1:8081 and sign in as that admin, who can start a trial, or make someone a coordinator under People. Anyone can create a gardener's account with a mailed code, which `stet run` prints. Coordinators can see everyone's email address, and invite or disable gardeners. Admins can demote or disable each other.

To check a change, run `stet prove --thorough` and `stet test --thorough --scripts`. Those need Node 22.15 or later, and the scripts need Python 3 and Chromium. After changing a saved type, run `stet accept`.

## What's proved

Of every mutation (src/rules.stet):

- No more packets of a variety are given out than exist. A household's three never change, and don't go back in stock while they're marked as collected.
- Gardeners sign only themselves up, by the last day, and never for their own trial. Working out which day it is in Nairobi is only tested.
- A saved answer ranks its household's own three, and only that gardener can change it.
- Only its coordinator changes a trial's details or seed, though an admin may close it. Once it's closed, its details, seed, households and answers never change.

Of the functions that do the work:

- A best and a worst make an answer exactly when they're two different varieties of the three. Each answer gives exactly three results, and a pair's record counts just the answers that put one above the other (src/ranking.stet). Fetching those answers and showing the records are only tested.
- Apart from the rules, only four functions can read a saved variety name, answer or note (src/access.stet). Until a trial closes, they give its names and other people's answers to nobody but its coordinator. A note is only ever for its writer and that coordinator.

These proofs take Stet's store on trust, including that it makes one change at a time.

## What's only tested

- That each household gets the rarest trio in stock, and that nobody is turned away while one is left. The choice is made one household at a time, so it may not be the best plan for the whole season.
- That no reply from the server gives away a name or an answer some other way, such as by an order or a refusal (src/blindness.tests), and who may see drafts and lists of households.
- The standings, the pairs with no comparison, and everything on the page.
- Simultaneous sign-ups, screens that are out of date, lost replies, crashes and restarts. test/rush.py also races sign-ups on the built server.

Nothing stops one household from joining with two email addresses, so coordinators should watch for that when they hand over packets.

## Reading the code

Start with src/state.stet, src/rules.stet and src/access.stet. The method is in assignment.stet, ranking.stet and standings.stet, and most other files in src/ export what the screens in site/src/ call.

The page uses Stet's look, data table, tabs, dialogs, toasts and icons, with two exceptions. The head-to-head grid is a plain table, since it needs row headers, and sorting or paging would part its rows from its columns. A trial's sections are links and not the tabs widget, since each is a screen with its own address.

## Putting it online
Stet's pages are experimental, and `stet doc KNOWN.pages` lists their known bugs.

For a hosting service, run `stet release --verify --target x86_64-linux-gnu` and then `stet deploy docker`, which adds a Dockerfile and out/backup. Ship everything in out/, and give it these settings. `stet doc DEPLOY BACKUPS` has the rest.
- HOST=0.0.0.0 serves other machines, and PORT is 8080 by default. HOSTS lists the names that people call it by, separated by commas, such as notes.example.com or a router's nas.lan or nas.fritz.box. The server refuses any other, apart from an address or a local name such as localhost.
- STET_BEHIND_PROXY=https says that a proxy in front of it handles TLS. With no proxy, as on a local network, set it to `none`. Passwords and cookies then travel unencrypted.
- DATA is the folder that it saves in, which has to be on a disk that lasts. After the first start, set DATA_THERE=1, so that it won't start empty if that disk is missing. Back it up with `out/backup --from FOLDER --to NEW_FOLDER`, and never with cp.
- ADMIN_EMAIL and ADMIN_PASSWORD add an admin. Use an address that's yours, since its mail can reset the password. If no admin can sign in, a new address adds another.
- SMTP is the mail relay's HOST:PORT, and SMTP_LOGIN is user:password@HOST if it needs a login. MAIL_FROM is the sender's address, and SITE_URL is where a mail's links lead.
