# Reviews

## 2027-01-08, of 6eedb2b
One small bug, on the page. I found none in the draw, the scores, the table or who may see what.

### What I tried
- **The built server against a model of my own,** over 400 random evenings of 4 to 13 guests on 1 to 3 courts, about 16,000 draws in all. They mixed requests, resting, removals, call-offs, take-backs and restarts. The seats, the fewest repeated partners, each request's first chance, "Plays" and "Sits", the places and the title all agreed.
- **Odd and repeated calls:** blank, invisible and accented names, the first and last dates, games that don't exist, and an outsider. Also six draws, eight wrong PINs and 1,500 codes at once, and lost replies to a draw, a new guest, a new PIN and a wrong PIN.
- **The page in Chromium,** at the sizes of a phone, a tablet and a TV, with long names. I tried the request's picker with namesakes, stray spaces and a player who leaves, "Score as" at 390 pixels, confirming and calling off just as a report arrives, and a table that shrinks while on its second page.
- **120 players, 24 courts and 60 rounds,** with a request before each. The slowest draw took 50 ms. I didn't try 120 phones at once, real mail or an upgrade.

### Bugs
1. **Rounds drops a half-typed score at a draw, if one of that game's players has changed meanwhile.**
   - **Input:** Ann, Bo, Cy and the guest Gus are in round 1. Ann opens Rounds, and types 11 and 6 without reporting them. Gustavo joins and takes over Gus. Olga draws round 2.
   - **Right answer:** Ann's screen stays on round 1, with 11 and 6 in its form. NOTES.md says that a half-typed score stays through a draw, that Rounds stays on its round until it's reported, and that it's dropped by a reload, by leaving the screen or by someone else's report. None of those happened.
   - **What it did:** the screen turned to round 2, and showed that game's empty form. A notice said "This page has changed, and your text may not have been saved. You had typed: “11 | 6”". Back on round 1, the form was empty too. Nothing wrong was saved.
   - It does the same if Olga removes Gus instead, or if Bo changes his name. If the takeover or the removal comes after the draw, the screen turns then. With no such change the score stays, and Play kept it through the takeover and the removal.

### For the owner to decide
README.md or NOTES.md allows each of these. I tried them, and they could hurt someone. The worst is first.
1. **A side that won't confirm can erase its loss.** Ann won 11–9, lost 0–11, and left with her partner without confirming. Olga couldn't finish until she called that game off. Ann then shared the title at +2.00, where both games give her −4.50. Should the organizer have another way out?
2. **An organizer can settle guests' games alone, and then clear the marks that show it.** Olga gave Gus and his opponent Hal new PINs, and scored their game 11–0. She took over Gus, removed Hal, and shared the title. Players then showed "was Gus", but "PIN changed" on nobody. The game still names her phone.
3. **A guest who joins with an account just before a draw can be put on two courts.** Gustavo joined as present, and Olga drew before he pressed "This is me". He was on Court 1, and as Gus on Court 2. "This is me" was then gone, with no reason shown. Unless that round is taken back, his games stay split between two lines of the table.
4. **An opponent who knows a guest's PIN can confirm their own report.** Ann reported 11–0 against Gus, and it was confirmed as Gus on a second account that had joined as resting.
5. **Finishing gives no warning of an open correction.** Olga reopened a score, and finished before anyone reported a new one. The dialog said only "You can reopen the mixer afterward", and the old score decided the title.
6. **Two players with the same name look alike in the request's picker,** and in the notice afterward, so Olga can't tell whether she has the right Ann.
7. **A request can wait a long time, and the page doesn't say why.** With 13 players on one court, all present throughout, one waited through five draws. Of about 3,700 requests in such steady groups, 14 waited through three or more. This bears on the open question in NOTES.md.
