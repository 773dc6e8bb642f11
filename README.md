# Paddle Shuffle

A web app for a pickleball doubles mixer, in which partners change every round and one player wins. An organizer lists the courts and shares a code. Players mark themselves present or resting, see their next court on their phones, and report and confirm each other's scores. Walk-ins play as guests, with no account, and the organizer can give two people a game together. The table goes by average point margin, and there's a big screen for a TV by the courts.

    stet run --watch    # serves it at http://127.0.0.1:8081, and prints the sign-up codes that it would mail
    stet test           # add --scripts to play the largest mixer on the built server too
    stet prove

Create an account, and choose "Host a mixer". Running and testing need Node 22.15 or later, and the tests need Chromium and Python 3 too.

## Guests and their PINs
The organizer adds a guest on Players, and the guest types a PIN of four digits. If the name is a removed guest's, the organizer is asked whether it's the same person, and only a yes gives them those games. To report or confirm, the guest borrows a phone that isn't an opponent's, presses "Score as" and their name on their game, and types the PIN. A guest who later makes an account chooses "I've been playing as a guest" on the invitation, and then presses "This is me" on Players, to keep their games. They rest until then, so a draw in between seats only the guest.

**Someone who joins in the ordinary way is a second player until they take over,** and can be put on two courts. If their account is drawn first, even to the bench, that round has to be taken back before they can take over. A round that has a score can't be, and their games then stay split between two lines of the table.

A PIN is all that stands for a guest, so choose one that opens nothing else.
- **Someone who learns a PIN can report and confirm as that guest,** on the account of the organizer or any player who isn't across the net in that game. So an opponent who knows it can confirm their own report by borrowing a phone, or by joining with a second account. The game shows whose account was used. With an account that hasn't been in a round, they can also take over the guest, with their games and any title, and that can't be undone.
- **An organizer can set any guest's PIN without knowing the old one,** and can then do all of that. So they can settle alone any game that has a guest on each side, and with another phone or account, their own game against a guest. Players shows everyone that a PIN was changed, for as long as that guest is listed. Nothing shows who typed the first PIN, or whether a guest is a real person.
- **Anyone in the mixer can lock a PIN** with five wrong tries, and Players doesn't show who did. The organizer then lets the guest choose another.
- **Whoever has the server's data or a backup can work the PINs out.** Only a hash of each is saved, but there are just 10,000 to try. A borrowed phone's owner could also record what's typed on it.

## A game together
On Players, the organizer presses "Ask for a game together" and picks two players. They're a team in the first round that can seat both in their turn, with nobody keeping their last partner, so a request may wait through several draws. Everyone in the mixer sees it on Players until then.

## What's proved, and what's tested
Here a player is an account or a guest. Someone with two accounts, or who plays as a guest too, is two players, and whoever types a guest's PIN counts as that guest. The section on PINs above says what that allows.

**Proved of every change to the data,** and checked again as it's saved:
- Scores
  - Only a game's players report its score. It's confirmed only by an opponent of the reporter, and only as it was reported.
  - Once a game has a confirmed score it always has one, and only a new report and an opponent's confirmation change it. A correction remembers the score that it replaced.
  - Only the organizer calls a game off, reopens it or cancels a correction. Calling a game off or reopening it keeps its report.
  - A game that's called off never counts again once there's been another draw, even if that draw is taken back.
  - A mixer can't be finished while a report waits for confirmation, in any round. While it's finished, its rounds, scores and minimum don't change.
- Rounds
  - No player is seated twice in a round. A round seats only present players, and fills as many of the open courts as it can.
  - No present player sits out while someone who has played more games is seated. For this, a game counts once it's drawn, with or without a score, unless it's called off. The proof covers finding who is present and counting their games.
  - Only the organizer draws a round or takes one back, and only one at a time. Nobody edits a drawn round, or takes back one that has a score, even in a game that was called off.
- Mixers and joining
  - Only the organizer changes a mixer's details, courts or code, or finishes, reopens or deletes it. Nobody deletes a mixer that has a round, or hosts more once they have 2,000.
  - People join by themselves, with the current code, and only the organizer adds a guest. Neither happens in a finished mixer. That two different codes never pass for the same one is only tested.
  - Only a player or the organizer marks that player present or resting, or removes them.
- Guests
  - Only a guest scores on someone else's account, and the game records whose it was. It's never an opponent's, and the guest can't have been removed, locked or taken over.
  - Only the organizer gives a guest a PIN, and each new one is counted. Only a new PIN unlocks one, and only that or a right try clears its wrong tries.
  - A player takes over a guest only for themselves, once in a mixer, while it's running and none of its rounds has them. That changes no round or score, and the two are one player from then on.
  - Scoring as a guest and taking one over each need a try at the PIN that's counted as right. The next list says when one is.
- A game together
  - Only the organizer makes or withdraws a request, and doing so changes no round or score. Anyone else affects one only if they're in it, by leaving or by taking over a guest.
  - A request is made only in a running mixer, for two different current players, and is dropped when either goes.
  - A request is done just when a new round has the two as a team. Taking that round back makes it wait again, unless it has been replaced or dropped.
  - The rules on rounds above hold with a request too. That the draw ever meets one is only tested.

**Proved of the calls that the server has today,** so a new call needs claims of its own:
- The organizer can draw the next round whenever the mixer is running, four players are present, a court is open and there are fewer than 60 rounds. A draw that left anyone with their last partner would still be refused as it's saved, and it's only tested that none does.
- If a running mixer's next round can't be drawn, the line for it gives nobody a chance of a seat.
- While a mixer is running and a game is unsettled or open for correction, any of its players who is still in the mixer can report a score that isn't a tie, and an opponent who is still in it can confirm that. Both are refused if a different score has come in that they haven't seen. Reporting the same score as an opponent confirms it, and any other report replaces the one that's waiting.
- A guest can report or confirm just when an account could, if their PIN is right and isn't locked, and the phone is the organizer's or a player's who isn't across the net. Otherwise the game stays as it was. An opponent's phone is refused whatever the PIN, and that's no try.
- A takeover that's allowed succeeds just when the PIN is right and isn't locked, and no PIN works for that guest afterward.
- After a takeover, the player is present if either the account or the guest was, and otherwise resting.
- Adding a guest never brings back a removed one, whatever the name. Bringing one back is a call of its own, which only the organizer can make. It makes just that guest present, with only the new PIN. That the page asks first, and the number of games in its question, are only tested.
- A removal that was agreed for a guest never removes an account, and nothing else stops the organizer from removing a player. That the page says which was agreed is only tested.
- No call tells the organizer "That player isn't in this mixer any more", or the same of a guest, unless someone whom it names has gone. After a takeover, the account's id and the guest's both count as that player. What the organizer is told instead, and that nobody else is, are only tested.
- In scoring and in taking over, a wrong PIN adds one to the count, a right one clears it, and five in a row lock it. After the organizer's "New PIN", only the new one is right. PINs are compared by their hashes, and it's only tested that no two PINs share one.
- While a mixer is running, the organizer can ask for any two different current players, and that becomes the request that waits. Making or withdrawing one changes nothing else.
- Reporting, confirming, calling off, reopening or cancelling a correction changes no other game's score. The organizer is never refused a finish unless a report is waiting.
- The table has one line for each player, and for each leaver who has a confirmed game. Each line's games, wins and points are those of that player's confirmed games, with the old score for one that's under correction.
- Places go by average margin, then by share of wins, and then by number of games, and the table is in their order. The title goes to just those who have the minimum and aren't behind anyone else who has it, so there's a winner as soon as anyone qualifies.
- Someone who is neither a mixer's organizer nor one of its players gets the same refusal from each call that takes its id, whatever is in it and whether or not it exists. It isn't in their list of mixers either. Those calls are listed by hand in src/mixer_calls.stet.

**Where the proofs stop.**
- They end at the server's answer, so they don't cover what the page shows. They say nothing of a call that panics, or of how long one takes.
- They don't make anyone play fair. A losing side can refuse to confirm, and its loss then doesn't count. An organizer can change the minimum, choose someone's partners by request, or call off a loss that isn't confirmed yet, though its report stays on show.
- They trust Stet's store, that sign-in finds the right user, and that no guest is given an account's id.
- The first list is about changes, so it doesn't cover what an earlier release saved.

**Checked as each change is saved, and tested:** nobody has the same partner in two rounds running, a new round comes after all the others, and only the latest is taken back.

**Only tested:**
- The choice of the least frequent partners: with no request, no other fair round in which everyone changes partner has fewer earlier partnerships, and a tie for a seat goes to whoever has waited longest. The method, Edmonds's blossom algorithm, is exact at every size. One slow model checks whole draws of up to 24 players, and another checks the method on made-up costs for up to 120. It looks at one round at a time.
- That a request is met at its first chance, with the best choice for the rest of the round, and that a round it has to wait through is drawn as if there were none. The first slow model checks those for up to 14 players. That rounds with no request are as they were is checked against five evenings that were recorded before there were requests.
- That a withdrawal is taken, and only for the request that was seen, that calling off the game or someone else's leaving doesn't change a request, and the names that it shows.
- That outsiders learn nothing by any other export, and that a code shows only the invitation. One test plays a mixer in two ways, and compares all that a stranger, a removed player, the admin and a visitor are sent. It varies the players, courts, rounds, scores and request, but not the details or the code.
- That no PIN is shown or sent back. One test gives a guest either of two PINs, and compares all that the organizer and the players are sent, including an opponent's refusal for the right one. Another checks that a guest's 10,000 possible PINs all have different hashes.
- That a guest can be added, with the PIN that they typed, or brought back. Also the rule on their names, the limit of 120, and the names, phones and marks that are shown. That a takeover leaves the places as they were, and gives the player the account's name. Who is offered a takeover, and who is told why not. The random evenings below have guests and requests too.
- That a good code lets someone in, that guessing codes is limited, and that marking, leaving and the organizer's other changes are taken and do what was asked. Random evenings mix these with scoring, and compare each answer, the schedule and the table with a score sheet.
- The table's marks for scores to confirm, and which of an earlier release's called-off games are final.
- The courts, teams, scores and corrections that the schedule shows, and that someone's own mixers are all in their list.
- The average that's printed in the table, and the rest of the forecast of who plays next.
- Everything on the page, the accounts, and that only staff see email addresses. One test types scores at random amid draws and reports, and checks that each stays in its own game's form. Another puts other players through each kind of change while a score is half typed, in each form and on each screen. A third saves with each form that a signed-in person has, with a reply that's on time, late or lost, and checks that no message doubts it. The one exception is a new password whose reply is lost. Others check that the shown round's number is in view from 320 to 1280 pixels wide, and measure the big screen at 1920 by 1080, with 32 and 120 players whose names have ten letters. A name that's too long for its place there ends in "…".

## The code
NOTES.md has the rules and the open questions. In src/:
- state, store_rules and access say what's saved, how it may change and who may see it.
- seating, pairing, matching, blossom, scoring and ranking are the game's logic, as plain functions.
- mixers, roster, guests, courts, requests, draws, scores, schedule, forecast and standings are what the page, in site/, calls.
- fairness, privacy and gone_means_gone state three of the rules for the prover, and proofs/ has the lemmas. None of that runs.

The page uses Stet's look, data_table, dialog, toasts, tabs, menus, combobox, icons and avatar. A mixer's sections are links and not tabs, so that each has an address and they sit along the bottom of a phone. The question about a removed guest's name is a plain `<dialog>` and not the widget, since each answer, and Escape, has to submit the form around it.

Accounts are confirmed by mail. An admin is optional, and looks after accounts only. Admins give roles, and can demote or disable each other. Staff can invite members and disable them.

## Putting it online
Stet's pages are experimental, and `stet doc KNOWN.pages` lists their known bugs.

Take a backup before you upgrade. A release from before requests refuses the data while any mixer has one saved, even one that's done, unless it's told to drop them. A release from before guests refuses the data once a guest has been added. A release from before corrections can't read the data once a confirmed game has been reopened or any game called off, and has to be told to drop a field once a round has been taken back.

For a hosting service, run `stet release --verify --target x86_64-linux-gnu` and then `stet deploy docker`, which adds a Dockerfile and out/backup. Ship everything in out/, and give it these settings. `stet doc DEPLOY BACKUPS` has the rest.
- HOST=0.0.0.0 serves other machines, and PORT is 8080 by default. HOSTS lists the names that people call it by, separated by commas, such as notes.example.com or a router's nas.lan or nas.fritz.box. The server refuses any other, apart from an address or a local name such as localhost.
- STET_BEHIND_PROXY=https says that a proxy in front of it handles TLS. With no proxy, as on a local network, set it to `none`. Passwords and cookies then travel unencrypted.
- DATA is the folder that it saves in, which has to be on a disk that lasts. After the first start, set DATA_THERE=1, so that it won't start empty if that disk is missing. Back it up with `out/backup --from FOLDER --to NEW_FOLDER`, and never with cp.
- ADMIN_EMAIL and ADMIN_PASSWORD add an admin. Use an address that's yours, since its mail can reset the password. If no admin can sign in, a new address adds another.
- SMTP is the mail relay's HOST:PORT, and SMTP_LOGIN is user:password@HOST if it needs a login. MAIL_FROM is the sender's address, and SITE_URL is where a mail's links lead. The built server starts without these, but nobody can create an account. To try it on your own machine, set SMTP=log, which prints each mail.
