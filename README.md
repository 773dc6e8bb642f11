# Paddle Shuffle

Paddle Shuffle is a web app for running a pickleball doubles mixer, in which partners change every round and one player wins. Each round seats those who have played least, with the partners whom they've had least often. One side reports a game's score, and the other confirms it. The table goes by average point margin, so it's fair to people who came late or sat out, and the title takes a minimum number of games.

## Try an evening
You need Stet, and Node 22.15 or later. Start the server from this folder, and it saves its data in data/.

    stet run

You'll organize a mixer for four guests, who need no accounts, so one browser is enough.

1. Open http://127.0.0.1:8080, and press "Create an account". Enter any email address, a name and a password, and press "Join". The server prints the code that it would have mailed, such as `hzgr-fa6y-sf42`. Enter that, and press "Join" again.
2. Press "Host a mixer". Name it Friday Dinks, set the number of courts to 1 and the games needed to qualify to 2, and press "Create mixer".
3. On Players, add the guests Ann, Bo, Cy and Di, each with the PIN 0042.
4. On Play, press "Draw round 1". The four are put on Court 1.
5. Press "Score as Ann". Give her team 11 and the other team 6, type the PIN, and press "Report with PIN". The game is marked "Unconfirmed".
6. Press "Score as" for either of her opponents, type the PIN, and press "Confirm with PIN". The game is marked "Confirmed", and now counts on Standings.
7. Press "Draw round 2", which gives Ann a new partner, and repeat steps 5 and 6.
8. Press "Finish mixer", and then "Finish". The page says that Ann is the champion, with "+5.00 points a game, over 2 games".

## On a real evening
Share the code or the link that's on Players. People sign in on their own phones, join with it, and mark themselves present or resting. Play then tells each of them their court, and lets them report or confirm with no PIN. Press "I'm playing too" to be in the draw yourself, and open "Big screen" on a TV by the courts.

Draw each round when the courts are free. If someone arrives just too late, you can take the round back until it has a score. A game's menu lets you call it off, or reopen it for its players to correct. On Players, "Ask for a game together" makes two people a team in the first round that can seat both fairly, which may take several draws. NOTES.md has the rules in full.

## Guests and their PINs
Add a walk-in as a guest, and let them choose the PIN. They score on your phone, or on that of any player who isn't their opponent. If they make an account later, they choose "I've been playing as a guest" on the invitation, and then press "This is me" on Players to keep their games. That's called taking over the guest.

**Someone who joins in the ordinary way is a second player until they take over,** and can be put on two courts. If their account is drawn first, even to the bench, that round has to be taken back before they can take over. A round that has a score can't be, and their games then stay split between two lines of the table.

A PIN is all that stands for a guest, so choose one that opens nothing else.
- **Someone who learns a PIN can report and confirm as that guest,** on the account of the organizer or any player who isn't across the net in that game. So an opponent who knows it can confirm their own report by borrowing a phone, or by joining with a second account. The game shows whose account was used. With an account that hasn't been in a round, they can also take over the guest, with their games and any title, and that can't be undone.
- **An organizer can set any guest's PIN without knowing the old one,** and can then do all of that. So they can settle alone any game that has a guest on each side, and with another phone or account, their own game against a guest. Players shows everyone that a PIN was changed, for as long as that guest is listed. Nothing shows who typed the first PIN, or whether a guest is a real person.
- **Anyone in the mixer can lock a PIN** with five wrong tries, and Players doesn't show who did. The organizer then lets the guest choose another.
- **Whoever has the server's data or a backup can work the PINs out.** Only a hash of each is saved, but there are just 10,000 to try. A borrowed phone's owner could also record what's typed on it.

## What's proved, and what's only tested
    stet prove
    stet test    # needs Chromium. Add --scripts, and Python 3, to play the largest mixer too

Here a player is an account or a guest. Someone with two accounts, or who plays as a guest too, is two players, and whoever types a guest's PIN counts as that guest. The claims in src/ state each of the proved rules exactly, along with some smaller ones.

**These are proved of every change to the data,** and are checked again as it's saved.
- Only a game's players report its score, and only an opponent of the reporter confirms it. A confirmed score changes only by a new report and its confirmation.
- A round seats only present players, seats nobody twice, and fills as many open courts as it can. No present player sits out while someone who has played more games is seated.
- Only the organizer changes a mixer, draws or takes back a round, calls off or reopens a game, adds a guest, gives one a PIN, or asks for a game together. A drawn round is never edited, and isn't taken back once it has a score. A game that's called off never counts after the next draw.
- People join only by themselves, with the current code, and only they or the organizer mark or remove them.
- Scoring as a guest, or taking one over, needs a try at the PIN that's counted as right, and a guest never scores on an opponent's account. Neither a takeover nor a request changes a round or a score.
- A mixer can't be finished while a report waits, and a finished one's rounds, scores and minimum don't change.

**These are proved of the calls that the server has today,** so a new call needs claims of its own.
- The organizer can draw whenever the mixer is running, four players are present, a court is open and there are fewer than 60 rounds. That the draw then passes the check on partners, below, is only tested.
- While a mixer is running, an unsettled game's current players can report a score that isn't a tie, and an opponent can confirm it, unless a different one has come in that they haven't seen. A guest can do the same just when their PIN is right and isn't locked, and the phone is the organizer's or a player's who isn't an opponent. Five wrong tries in a row lock a PIN.
- Each line of the table adds up that player's confirmed games, and the lines are in the order of their places. The title goes to just those who have the minimum and aren't behind anyone else who has it.
- Adding a guest never brings back a removed one, and agreeing to remove a guest never removes an account. The organizer is never told that a current player "isn't in this mixer any more".
- Someone outside a mixer gets the same refusal from each call that takes its id, whether or not it exists. Those calls are listed by hand in src/mixer_calls.stet.

**These are checked as each change is saved, and tested.** Nobody has the same partner in two rounds running, and rounds are drawn and taken back only at the end.

**These are only tested.**
- Slow models check that the draw finds the fewest repeated partners, one round at a time, in whole draws of up to 24 players and on made-up costs for up to 120. They check that a request is met at its first chance for up to 14 players.
- Random evenings compare each answer, the schedule and the table with a score sheet. They cover joining, resting, leaving, guests, takeovers and requests.
- Other tests check that no PIN is sent back, that two different PINs or codes never pass for the same one, and that outsiders learn nothing by any other call. They also cover accounts, the limit on guessing codes, who sees email addresses, and the average that's printed.
- Everything on the page is only tested, including the example above.

**The proofs stop here.**
- They end at the server's answer, so they don't cover what the page shows. They say nothing of a call that panics, or of how long one takes.
- They don't make anyone play fair. A losing side can refuse to confirm, and its loss then doesn't count. An organizer can change the minimum, choose someone's partners by request, or call off a loss that isn't confirmed yet, though its report stays on show.
- They trust Stet's store, that sign-in finds the right user, and that no guest is given an account's id.
- The first list is about changes, so it doesn't cover what an earlier release saved.

## The code
The page is in site/, the server is in src/, and what both need is in share/. In src/:
- state, store_rules and access say what's saved, how it may change and who may see it. saved_outcome has the shapes in which scores are saved.
- seating, pairing, matching, blossom, scoring and ranking are the game's logic, as plain functions.
- mixers, roster, courts, guests, pins, takeover, requests, draws, scores, guest_scores, schedule, forecast and standings are what the page calls.
- fairness, privacy and gone_means_gone state three of the rules for the prover, and proofs/ has the lemmas. None of that runs.
- Each .tests file is named for the module, screen or feature that it tests, and club.tests has the helpers that they share.

The page uses Stet's look, data_table, dialog, toasts, tabs, menus, combobox, icons and avatar. A mixer's sections are links and not tabs, so that each has an address and they sit along the bottom of a phone. The question about a removed guest's name is a plain `<dialog>` and not the widget, since each answer, and Escape, has to submit the form around it.

## Putting it online
Stet's pages are experimental, and `stet doc KNOWN.pages` lists their known bugs.

Accounts are confirmed by mail. An admin is optional, and looks after accounts only. Admins give roles, and can demote or disable each other. Staff can invite members and disable them.

Take a backup before you upgrade. A release from before requests refuses the data while any mixer has one saved, even one that's done, unless it's told to drop them. A release from before guests refuses the data once a guest has been added. A release from before corrections can't read the data once a confirmed game has been reopened or any game called off, and has to be told to drop a field once a round has been taken back.

For a hosting service, run `stet release --verify --target x86_64-linux-gnu` and then `stet deploy docker`, which adds a Dockerfile and out/backup. Ship everything in out/, and give it these settings. `stet doc DEPLOY BACKUPS` has the rest.
- HOST=0.0.0.0 serves other machines, and PORT is 8080 by default. HOSTS lists the names that people call it by, separated by commas, such as notes.example.com or a router's nas.lan or nas.fritz.box. The server refuses any other, apart from an address or a local name such as localhost.
- STET_BEHIND_PROXY=https says that a proxy in front of it handles TLS. With no proxy, as on a local network, set it to `none`. Passwords and cookies then travel unencrypted.
- DATA is the folder that it saves in, which has to be on a disk that lasts. After the first start, set DATA_THERE=1, so that it won't start empty if that disk is missing. Back it up with `out/backup --from FOLDER --to NEW_FOLDER`, and never with cp.
- ADMIN_EMAIL and ADMIN_PASSWORD add an admin. Use an address that's yours, since its mail can reset the password. If no admin can sign in, a new address adds another.
- SMTP is the mail relay's HOST:PORT, and SMTP_LOGIN is user:password@HOST if it needs a login. MAIL_FROM is the sender's address, and SITE_URL is where a mail's links lead. The built server starts without these, but nobody can create an account. To try it on your own machine, set SMTP=log, which prints each mail.
