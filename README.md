# Paddle Shuffle

A web app for a pickleball doubles mixer, in which partners change every round and one player wins. An organizer lists the courts and shares a code. Players mark themselves present or resting, see their next court on their phones, and report and confirm each other's scores. The table goes by average point margin, and there's a big screen for a TV by the courts.

    stet run --watch    # serves it at http://127.0.0.1:8081, and prints the sign-up codes that it would mail
    stet test           # add --scripts to play the largest mixer on the built server too
    stet prove

Create an account, and choose "Host a mixer". Running and testing need Node 22.15 or later, and the tests need Chromium and Python 3 too.

## What's proved, and what's tested
**Proved for every mutation,** and checked again as each change is saved:
- A score is confirmed only by an opponent of its reporter, and only as it was reported.
- Only a game's players report its score. Only the organizer calls a game off or reopens it.
- Nobody is seated twice in a round.
- Only the organizer changes a mixer, draws a round or takes one back. Nobody edits a drawn round.
- People join by themselves, and only they or the organizer mark or remove them.
- While a mixer is finished, its rounds, scores and minimum don't change.

**Proved of the function that decides:**
- Given who is present and how many games each has played, a draw fills all the courts that it can, and leaves nobody out while someone who has played more is seated. Finding those players and counting their games are only tested, and each round is checked against a second count before it's saved.
- Given each player's totals, whoever holds the title has the minimum of games, and nobody else with the minimum has a better average margin. Adding up the totals, breaking ties, and that there's a winner once someone qualifies are only tested.
- Either opponent may confirm a reported score. That the confirmation is then saved is only tested.
- The check for opening a mixer passes only its organizer and players. That each query makes that check is only tested.

**Checked as each change is saved, and tested:** nobody has the same partner in two rounds running, and a round that has a score isn't taken back.

**Only tested:** everything on the page, the accounts, and the choice of the least frequent partners. That choice is compared with slow models for up to ten players. Its search has a limit, so in a large, long mixer it may miss the very best pairing.

## The code
NOTES.md has the rules and the open questions. In src/:
- state, store_rules and access say what's saved, how it may change and who may see it.
- seating, pairing, matching, scoring and ranking are the game's logic, as plain functions.
- mixers, roster, courts, draws, scores, schedule, forecast and standings are what the page, in site/, calls.

The page uses Stet's look, data_table, dialog, toasts, tabs, menus, icons and avatar. A mixer's sections are links and not tabs, so that each has an address and they sit along the bottom of a phone.

Accounts are confirmed by mail. An admin is optional, and looks after accounts only. Admins give roles, and can demote or disable each other. Staff can invite members and disable them.

## Putting it online
Stet's pages are experimental, and `stet doc KNOWN.pages` lists their known bugs.

For a hosting service, run `stet release --verify --target x86_64-linux-gnu` and then `stet deploy docker`, which adds a Dockerfile and out/backup. Ship everything in out/, and give it these settings. `stet doc DEPLOY BACKUPS` has the rest.
- HOST=0.0.0.0 serves other machines, and PORT is 8080 by default. HOSTS lists the names that people call it by, separated by commas, such as notes.example.com or a router's nas.lan or nas.fritz.box. The server refuses any other, apart from an address or a local name such as localhost.
- STET_BEHIND_PROXY=https says that a proxy in front of it handles TLS. With no proxy, as on a local network, set it to `none`. Passwords and cookies then travel unencrypted.
- DATA is the folder that it saves in, which has to be on a disk that lasts. After the first start, set DATA_THERE=1, so that it won't start empty if that disk is missing. Back it up with `out/backup --from FOLDER --to NEW_FOLDER`, and never with cp.
- ADMIN_EMAIL and ADMIN_PASSWORD add an admin. Use an address that's yours, since its mail can reset the password. If no admin can sign in, a new address adds another.
- SMTP is the mail relay's HOST:PORT, and SMTP_LOGIN is user:password@HOST if it needs a login. MAIL_FROM is the sender's address, and SITE_URL is where a mail's links lead. The built server starts without these, but nobody can create an account. To try it on your own machine, set SMTP=log, which prints each mail.
