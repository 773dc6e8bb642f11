# Reviews

## 2027-01-08, of 6eedb2b
One small bug, on the page. I found none in the draw, the scores, the table or who may see what.

### What I tried
- **The built server against a model of my own,** over 400 random evenings of 4 to 13 guests on 1 to 3 courts, about 16,000 draws in all. They mixed requests, resting, removals, call-offs, take-backs and restarts. The seats, the fewest repeated partners, each request's first chance, "Plays" and "Sits", the places and the title all agreed.
- **Odd and repeated calls:** blank, invisible and accented names, the first and last dates, games that don't exist, and an outsider. Also six draws, eight wrong PINs and 1,500 codes at once, and lost replies to a draw, a new guest, a new PIN and a wrong PIN.
- **The page in Chromium,** at the sizes of a phone, a tablet and a TV, with long names. I tried the request's picker with namesakes, stray spaces and a player who leaves, "Score as" at 390 pixels, confirming and calling off just as a report arrives, and a table that shrinks while on its second page.
- **120 players, 24 courts and 60 rounds,** with a request before each. The slowest draw took 50 ms. I didn't try 120 phones at once, real mail or an upgrade.

### Bugs
1. **Rounds drops a half-typed score at a draw, if one of that game's players has changed meanwhile.**
   - **Input:** Ann, Bo, Cy and the guest Gus are in round 1. Ann opens Rounds, and types 11 and 6 without reporting them. Gustavo joins and takes over Gus. Olga draws round 2.
   - **Right answer:** Ann's screen stays on round 1, with 11 and 6 in its form. NOTES.md says that a half-typed score stays through a draw, that Rounds stays on its round until it's reported, and that it's dropped by a reload, by leaving the screen or by someone else's report. None of those happened.
   - **What it did:** the screen turned to round 2, and showed that game's empty form. A notice said "This page has changed, and your text may not have been saved. You had typed: “11 | 6”". Back on round 1, the form was empty too. Nothing wrong was saved.
   - It does the same if Olga removes Gus instead, or if Bo changes his name. If the takeover or the removal comes after the draw, the screen turns then. With no such change the score stays, and Play kept it through the takeover and the removal.

### For the owner to decide
README.md or NOTES.md allows each of these. I tried them, and they could hurt someone. The worst is first.
1. **A side that won't confirm can erase its loss.** Ann won 11–9, lost 0–11, and left with her partner without confirming. Olga couldn't finish until she called that game off. Ann then shared the title at +2.00, where both games give her −4.50. Should the organizer have another way out?
2. **An organizer can settle guests' games alone, and then clear the marks that show it.** Olga gave Gus and his opponent Hal new PINs, and scored their game 11–0. She took over Gus, removed Hal, and shared the title. Players then showed "was Gus", but "PIN changed" on nobody. The game still names her phone.
3. **A guest who joins with an account just before a draw can be put on two courts.** Gustavo joined as present, and Olga drew before he pressed "This is me". He was on Court 1, and as Gus on Court 2. "This is me" was then gone, with no reason shown. Unless that round is taken back, his games stay split between two lines of the table.
4. **An opponent who knows a guest's PIN can confirm their own report.** Ann reported 11–0 against Gus, and it was confirmed as Gus on a second account that had joined as resting.
5. **Finishing gives no warning of an open correction.** Olga reopened a score, and finished before anyone reported a new one. The dialog said only "You can reopen the mixer afterward", and the old score decided the title.
6. **Two players with the same name look alike in the request's picker,** and in the notice afterward, so Olga can't tell whether she has the right Ann.
7. **A request can wait a long time, and the page doesn't say why.** With 13 players on one court, all present throughout, one waited through five draws. Of about 3,700 requests in such steady groups, 14 waited through three or more. This bears on the open question in NOTES.md.

## 2027-01-08, of c48e819
This looks where the review above didn't. Two small bugs, both on the page, and none on the server.

### What I tried
- **Upgrades** of random evenings that were saved by the releases from before corrections, guests and requests, directly and through each in turn. The rounds, players and tables came through the same, and play went on. Going back was refused, as README.md says, and lost nothing.
- **Mail and accounts,** with a small relay of my own that had no TLS or login: 120 sign-ups in a row, refused and deferred addresses, and a restart while the relay was down. Also odd addresses, invitations that meet sign-ups, and staff acting on an admin.
- **120 phones at once,** on 24 courts in rounds 58 to 60, by replaying the page's requests for live changes. With a round's scores all sent together, the slowest took under 0.1 s, and every phone had caught up 0.6 s after the last.
- **The fewest repeated opponents,** against trying every way to match up the teams, in 1,200 draws with requests and call-offs. They all agreed.
- **The page in Chromium:** signing up from an invitation over plain HTTP, going offline, a killed server, a session that ends under a dialog, dialogs left open during other people's changes, odd scores and codes, far time zones, Hebrew and Arabic names, and the big screen at nine sizes. No PIN turned up in a notice, the browser's local or session storage, or the log.
- I couldn't try a backup or the Dockerfile, since this copy of Stet lacks the tool for `stet deploy`.

### Bugs
1. **"Remove Gus?" removes the account that has taken Gus over meanwhile.**
   - **Input:** the guest Gus has played in round 1, and Gustavo joins with an account. Olga sees both on Players, and presses Remove for Gus. While her question is open, Gustavo takes Gus over. She presses Remove.
   - **Right answer:** nobody is removed until she has seen that the guest is now Gustavo. She agreed to remove a guest, and was told "To bring them back, add a guest with the same name".
   - **What it did:** the question stayed as it was, and Gustavo was removed, with no notice to her. He was out of the draw, and was told "That mixer doesn't exist, or you aren't in it". Adding Gus again made a new guest with no games. Gustavo gets his games back if he joins again with the code.
2. **On a phone, Rounds can show an earlier round without saying which.**
   - **Input:** six rounds are drawn on one court, and round 1's report is waiting. At 390 pixels wide, Olga follows "Round 1 · Court 1" under "Finish mixer".
   - **Right answer:** the screen says that this is round 1, since every round has a Court 1, and it's where she decides to call the game off.
   - **What it did:** it showed round 1's game under the tabs "Round 6", "Round 5", "Round 4" and "Round 3", with none marked. Round 1's tab was off the edge, and nothing else named the round, not even "Call off the game on Court 1?". A reload or Back does the same. The game itself was the right one.

### For the owner to decide
These add to the seven above. I tried each, and the worst is first.
1. **A second walk-in with a removed guest's name gets that guest's games, with no warning.** Sam won 11–2 twice, and was removed on going home. Olga added another Sam, who lost his only game 9–11, and held the title at +5.33 from 3 games. Should adding a name ask whether it's the same person?
2. **Removing the guest entry of someone who has just joined under the same name strands their games.** Olga saw two Anns, and removed the guest. Ann's takeover was then refused, and so was adding the guest again, though the question had offered that. The table had two Anns. It's mended if the account leaves, Olga adds the guest, and the account rejoins and takes over, but the page doesn't say so.
3. **Anyone with the code can lock guests out of scoring, and the page doesn't show who.** Ed joined as resting, and made five wrong tries to take over each of two guests. Both PINs locked. The big screen shows the code to whoever is there.
4. **A mixer is stuck while its organizer's account is disabled.** Neither a player nor the admin could draw or finish it.
5. **Four latecomers take a single court to themselves.** They joined eight others after round 8, and played rounds 9 to 12 only with each other, while the rest sat. SPEC.md's rule on seats requires it.
6. **On a phone, a message covers the links along the bottom.** "The link is copied" blocked all five for about five seconds. "This page couldn't be brought up to date" covered them too.
