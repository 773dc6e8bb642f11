# Notes

## Open questions
The first three can change who wins or who plays, and need the owner's answer before a release.
- **May an organizer who plays overrule their own games?** Today, yes. They can reopen their confirmed losses, which erases the scores with no trace, and so take the title. They can also change the minimum after seeing the table. The alternatives are to need an opponent's consent, or to show everyone what was erased.
- **What if the opposing side never confirms a score?** It stays out of the standings, so losers improve their average by not confirming. Not even the organizer can confirm it for them, since the brief allows only the opposing side. The alternative is to withhold the title from anyone with an unsettled game.
- **May a called-off game be reopened after later draws?** Today, yes, and it then counts again, though those draws didn't count it. An organizer can use that to give four players three games while four others have none. The alternative is that calling off becomes final at the next draw.
- **May someone have the same partner in two of their own games running, if they sat out in between?** Today, yes, if no other round has fewer repeats. That happens mostly in small groups. Ruling it out would sometimes mean a more frequent partner.
- **Should two players in a mixer be allowed the same name?** Today they are, so one can pass for another on the screens, though never in a report or a confirmation. Courts' names can look alike too, if they differ only in spacing or in invisible characters.
- **What if an organizer's account is disabled or lost?** Nobody else can draw or finish their mixers. A disabled player is still drawn until the organizer marks or removes them.
- **Are 2,000 mixers for an account, and 300 codes an hour, the right limits?** They aren't in the brief. They bound what one account can do, but not someone who makes many.
- **What counts as a game played?** For seating, every game that someone was drawn in and that wasn't called off, so nobody gains court time by holding back a confirmation. For the standings and the minimum, only confirmed games.
- **What if two players have the same average margin?** The greater share of games won goes first, and then the greater number of games. Players who are still level share the place, or the title.
- **What if a new partner and the least frequent partner disagree?** A new partner wins: nobody keeps their partner from one round to the next.
- **May the organizer mark someone else present or resting?** Yes, or a player who went home without saying so would be drawn all night.

## Rules that must always hold
1. A score counts only once someone on the opposing side has confirmed it: never the reporter, the reporter's partner or anyone off that court.
2. Only a game's players report its score, and nobody reports or confirms in another's name.
3. Only the organizer calls off a game, or reopens one that's settled.
4. Nobody is on two courts in one round, or twice on one.
5. No present player sits out while someone who has played more games is seated.
6. A round seats only present players, on open courts, and fills as many courts as it can.
7. Nobody has the same partner in two rounds running.
8. Only the organizer draws a round or takes one back, one at a time and at the end. A drawn round never changes, and isn't taken back while it has a score.
9. The title never goes to someone with fewer than the minimum number of games, or to someone with a worse average margin than another player who has enough. Once anyone has enough, someone holds it.
10. Once a mixer is finished, its rounds, scores and minimum don't change unless the organizer reopens it.
11. Only its organizer changes a mixer's details and courts.
12. People join only by themselves, and only with the current code. Only they or the organizer mark them present or resting, or remove them.
13. Only a mixer's organizer and players see it. Whoever has its code and an account sees its invitation, and can join.
14. Only staff and admins see email addresses. They look after accounts, and have no special rights in a mixer.

## Other rules
- Anyone with an account can host a mixer, and is its organizer. They may play in it too.
- Any of a mixer's people can share its code. Only its digits and its letters from A to Z matter, in either case. The organizer can replace it, which ends the old one.
- An account can try 300 codes an hour, right or wrong. A restart resets the count.
- When players are level on games and there are seats for only some, the draw prefers those who make new teams, and then those who have waited longest. So someone can sit out twice running.
- The draw looks for the fewest repeated partnerships over the whole round, and then, with those teams, for the fewest repeated opponents. It has no randomness, so drawing again with the same people gives the same round.
- A latecomer starts at no games, and so plays every round until they've caught up.
- Resting, leaving and changes to the courts take effect at the next draw.
- The organizer can draw while scores are missing. Those can be settled until the mixer is finished.
- A score is two different numbers from 0 to 99, so games can go to 11, 15 or 21, or be timed.
- A half-typed score is dropped by a reload, by the next draw, or by someone else's report.
- Until a score is confirmed, any of the game's players can replace it, and the side across from them then has to confirm the new one. Reporting the same score as an opponent confirms it.
- Reopening a game clears its score, and a confirmed game has to be reopened before it's called off.
- Everyone with a confirmed game has a place in the table, so the player on top may be short of the minimum and not hold the title. If nobody has the minimum, there's no champion.
- The organizer can change the minimum, from 1 to 60, until the mixer is finished.
- Someone who leaves or is removed can't see the mixer any more, unless they're its organizer. Their confirmed games stay in the table, and can win the title.
- A mixer's day is only a label. Nothing opens or closes by the clock.
- A mixer can be deleted only while it has no rounds. Nobody can join a finished one.
- A mixer has at most 120 players, 24 courts and 60 rounds. An account hosts at most 2,000 mixers, counting finished ones.
