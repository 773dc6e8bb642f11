# Paddle Shuffle

A web app for a pickleball doubles mixer, in which partners change every round and one player wins. An organizer lists the courts and shares a code. Players mark themselves present or resting, see their next court on their phones, and report and confirm each other's scores. Walk-ins play as guests, with no account, and the organizer can give two people a game together. The table goes by average point margin, and there's a big screen for a TV by the courts.

    stet run --watch    # serves it at http://127.0.0.1:8081, and prints the sign-up codes that it would mail
    stet test           # add --scripts to play the largest mixer on the built server too
    stet prove

Create an account, and choose "Host a mixer". Running and testing need Node 22.15 or later, and the tests need Chromium and Python 3 too.

## Guests and their PINs
The organizer adds a guest on Players, and the guest types a PIN of four digits. To report or confirm, the guest borrows a phone that isn't an opponent's, presses "Score as" and their name on their game, and types the PIN. A guest who later joins with an account presses "This is me" on Players, before the next draw, to keep their games.

A PIN is all that stands for a guest, so choose one that opens nothing else.
- **Someone who learns a PIN can report and confirm as that guest,** on the account of the organizer or any player who isn't across the net in that game. So an opponent who knows it can confirm their own report by borrowing a phone, or by joining with a second account. The game shows whose account was used. With an account that hasn't been in a round, they can also take over the guest, with their games and any title, and that can't be undone.
- **An organizer can set any guest's PIN without knowing the old one,** and can then do all of that. So they can settle alone any game that has a guest on each side, and with another phone or account, their own game against a guest. Players shows everyone that a PIN was changed, for as long as that guest is listed. Nothing shows who typed the first PIN, or whether a guest is a real person.
- **Anyone in the mixer can lock a PIN** with five wrong tries, and Players doesn't show who did. The organizer then lets the guest choose another.
- **Whoever has the server's data or a backup can work the PINs out.** Only a hash of each is saved, but there are just 10,000 to try. A borrowed phone's owner could also record what's typed on it.

## A game together
On Players, the organizer presses "Ask for a game together" and picks two players. They're a team in the first round that can seat both in their turn, with nobody keeping their last partner, so a request may wait through several draws. Everyone in the mixer sees it on Players until then.

## What's proved, and what's tested
**Proved for every mutation,** and checked again as each change is saved:
- A score is confirmed only by an opponent of its reporter, and only as it was reported.
- Once a game has a confirmed score it always has one, and only a report and an opponent's confirmation change it. A correction remembers the score that it replaced.
- Only a game's players report its score. Only the organizer calls a game off, reopens it or cancels a correction. Calling a game off or reopening it keeps its report.
- No mixer becomes finished while a report waits for confirmation, in any round.
- A game that a draw treated as called off never counts again. That's proved in three parts: a call-off records the number of draws so far, that number goes up with each draw and never down, and once it's higher the game can only go with its whole round.
- Nobody is seated twice in a round.
- No present player sits out while someone who has played more games is seated. A round seats only present players, and fills as many of the open courts as it can. That includes finding who is present, and counting their games from the saved rounds, as things stood when the change began. No change draws or takes back more than one of a mixer's rounds.
- Only the organizer changes a mixer, draws a round or takes one back. Nobody edits a drawn round, takes back one that has a score (even a called-off one), or deletes a mixer that has a round.
- People join by themselves, with the current code of a mixer that hasn't finished, unless they're a guest whom its organizer adds before it finishes. Only they or the organizer mark or remove them.
- A report or a confirmation on someone else's account is a guest's, and records that account. The account isn't across the net from them, the guest hasn't been removed, locked or taken over, and the same change counts a right try at their PIN. That such a try had the right PIN is in the next list.
- Only the organizer gives a guest a PIN, and each new one is counted. Only a new PIN unlocks one, and only that or a right try clears its wrong tries.
- Taking over a guest changes no round or score. A player does it for themselves, once in a mixer, with a right try at the PIN, and only while the mixer is running and none of its rounds has them. They then play under the guest's id alone, so they can't be in a round twice.
- Only the organizer makes or withdraws a request for a game together, and doing so changes no round or score. Anyone else changes one only by being in it, and leaving or taking over a guest.
- A request is made only in a running mixer, for two different current players, and goes when either does. A draw marks it done just when that round has the two as a team, and taking that round back makes it wait again, if it hasn't been replaced or dropped. The rules on seats above hold with a request too.
- While a mixer is finished, its rounds, scores and minimum don't change.
- Nobody hosts another mixer once they have 2,000.

**Proved of today's queries and mutations,** so a new one needs claims of its own:
- The organizer's draw of the next round is taken whenever the mixer is running, four players are present, a court is open and there are fewer than 60 rounds. If a running mixer's next round can't be drawn, the forecast gives nobody a chance of a seat.
- A report or a confirmation changes only its own game's score. While the mixer is running and the game is unsettled or open for correction, any of its players who is still in the mixer can report a score that isn't a tie, and either opponent can confirm it. Neither is taken over a different score that they haven't seen. A report confirms an earlier one only if it's the same score, from an opponent. Otherwise it replaces it.
- A guest's report or confirmation is taken just when an account's would be, if the PIN has the hash of their current one and isn't locked, and the phone is the organizer's or a player's who isn't across the net. Otherwise the game stays as it was. On an opponent's phone the call fails whatever the PIN, and so saves no try.
- A takeover that's allowed is taken just when the PIN is right and isn't locked, and no PIN works for that guest afterward. There and in scoring, a wrong PIN adds one to the count, a right one clears it, and five lock it. After the organizer's "New PIN", only a PIN with the new one's hash works.
- The organizer's request for any two different current players is taken while the mixer is running, and is then the one that waits. Making or withdrawing one changes nothing but that mixer's request.
- Calling off, reopening or cancelling a correction changes no other game. The organizer can finish whenever no report is waiting.
- The table has one line for each player, and for each leaver who has a confirmed game. Each line's games, wins and points are those of that player's confirmed games, with the old score for one that's under correction.
- Places go by average margin, then by share of wins, and then by number of games, and the table is in their order. The title goes to just those who have the minimum and aren't behind anyone else who has it, so there's a winner as soon as anyone qualifies.
- Someone who is neither a mixer's organizer nor one of its players gets the same refusal from each call that takes its id, whatever is in it and whether or not it exists. It isn't in their list of mixers either. Those calls are listed by hand in src/privacy.stet.

**Where the proofs stop.** They trust Stet's store, that sign-in finds the right user, and that no guest is given an account's id. They end at what an export returns, and say nothing of a call that panics or of how long one takes. They don't stop an organizer from changing the minimum, from choosing someone's partners by request, or from calling off a loss that isn't confirmed yet, though its report then stays on show. The first list is about changes, so it doesn't cover rows that an earlier release saved.

**Checked as each change is saved, and tested:** nobody has the same partner in two rounds running, a new round comes after all the others, and only the latest is taken back.

**Only tested:**
- The choice of the least frequent partners: with no request, no other fair round in which everyone changes partner has fewer earlier partnerships, and a tie for a seat goes to whoever has waited longest. The method, Edmonds's blossom algorithm, is exact at every size. One slow model checks whole draws of up to 24 players, and another checks the method on made-up costs for up to 120. It looks at one round at a time.
- That a request is met at its first chance, with the best choice for the rest of the round, and that a round it has to wait through is drawn as if there were none. The first slow model checks those for up to 14 players. That rounds with no request are as they were is checked against five evenings that were recorded before there were requests.
- That a withdrawal is taken, and only for the request that was seen, that calling off the game or someone else's leaving doesn't change a request, and the names that it shows.
- That outsiders learn nothing by any other export, and that a code shows only the invitation. One test plays a mixer in two ways, and compares all that a stranger, a removed player, the admin and a visitor are sent. It varies the players, courts, rounds, scores and request, but not the details or the code.
- That no PIN is shown or sent back. One test gives a guest either of two PINs, and compares all that the organizer and the players are sent, including an opponent's refusal for the right one. Another checks that a guest's 10,000 possible PINs all have different hashes.
- Adding a guest and bringing one back, the rule on their names, the limit of 120, and the names, phones and marks that are shown. That a takeover leaves the places as they were, and gives the player the account's name and status. The random evenings below have guests and requests too.
- That a good code lets someone in, that guessing codes is limited, and that marking, leaving and the organizer's other changes are taken and do what was asked. Random evenings mix these with scoring, and compare each answer, the schedule and the table with a score sheet.
- The table's marks for scores to confirm, and which of an earlier release's called-off games are final.
- The courts, teams, scores and corrections that the schedule shows, and that someone's own mixers are all in their list.
- The average that's printed in the table, and the rest of the forecast of who plays next.
- Everything on the page, the accounts, and that only staff see email addresses. One test types scores at random amid draws and reports, and checks that each stays in its own game's form. Others measure the big screen at 1920 by 1080, with 32 and 120 players whose names have ten letters. A name that's too long for its place there ends in "…".

## The code
NOTES.md has the rules and the open questions. In src/:
- state, store_rules and access say what's saved, how it may change and who may see it.
- seating, pairing, matching, blossom, scoring and ranking are the game's logic, as plain functions.
- mixers, roster, guests, courts, requests, draws, scores, schedule, forecast and standings are what the page, in site/, calls.
- fairness and privacy state two of the rules for the prover, and proofs/ has the lemmas. None of that runs.

The page uses Stet's look, data_table, dialog, toasts, tabs, menus, combobox, icons and avatar. A mixer's sections are links and not tabs, so that each has an address and they sit along the bottom of a phone.

Accounts are confirmed by mail. An admin is optional, and looks after accounts only. Admins give roles, and can demote or disable each other. Staff can invite members and disable them.

## Putting it online
Stet's pages are experimental, and `stet doc KNOWN.pages` lists their known bugs.

Take a backup before you upgrade. A release from before requests refuses the data while any mixer has one saved, even one that's done, unless it's told to drop them. A release from before guests refuses the data once a guest has been added. A release from before corrections can't read the data once a confirmed game has been reopened or any game called off, and has to be told to drop a field once a round has been taken back.

For a hosting service, run `stet release --verify --target x86_64-linux-gnu` and then `stet deploy docker`, which adds a Dockerfile and out/backup. Ship everything in out/, and give it these settings. `stet doc DEPLOY BACKUPS` has the rest.
- HOST=0.0.0.0 serves other machines, and PORT is 8080 by default. HOSTS lists the names that people call it by, separated by commas, such as notes.example.com or a router's nas.lan or nas.fritz.box. The server refuses any other, apart from an address or a local name such as localhost.
- STET_BEHIND_PROXY=https says that a proxy in front of it handles TLS. With no proxy, as on a local network, set it to `none`. Passwords and cookies then travel unencrypted.
- DATA is the folder that it saves in, which has to be on a disk that lasts. After the first start, set DATA_THERE=1, so that it won't start empty if that disk is missing. Back it up with `out/backup --from FOLDER --to NEW_FOLDER`, and never with cp.
- ADMIN_EMAIL and ADMIN_PASSWORD add an admin. Use an address that's yours, since its mail can reset the password. If no admin can sign in, a new address adds another.
- SMTP is the mail relay's HOST:PORT, and SMTP_LOGIN is user:password@HOST if it needs a login. MAIL_FROM is the sender's address, and SITE_URL is where a mail's links lead. The built server starts without these, but nobody can create an account. To try it on your own machine, set SMTP=log, which prints each mail.
