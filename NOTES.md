# Notes

## Rules that must always hold
1. A score counts only once someone on the opposing side has confirmed it: never the reporter, the reporter's partner or anyone off that court. From then on the game always has a confirmed score, which only a new report and an opponent's confirmation change.
2. Only a game's players report its score, and nobody reports or confirms in another's name. The one exception is that a guest scores on someone else's account, but never without their current PIN, or on the account of someone who is across the net from them at the time.
3. Only a mixer's organizer changes its details and courts, draws a round or takes one back, calls off a game, reopens one, cancels a correction, or makes or withdraws a request for a game together.
4. A round seats only present players, on open courts, and fills as many courts as it can. Nobody is on two courts in it, or twice on one, even after a takeover.
5. No present player sits out while someone who has played more games is seated.
6. Nobody has the same partner in two rounds running.
7. Rounds are drawn and taken back one at a time, and at the end. A drawn round never changes, and isn't taken back once it has a score, even one that's under correction or was called off.
8. A game that a draw treated as called off never counts again.
9. Taking over a guest, or making or withdrawing a request, changes no drawn round, score, place or count of games.
10. The title never goes to someone with fewer than the minimum number of games, or to someone with a worse average margin than another player who has enough. Once anyone has enough, someone holds it.
11. No mixer becomes finished while a report waits for confirmation. Once it's finished, its rounds, scores and minimum don't change unless the organizer reopens it.
12. People join only by themselves, and only with the current code. Only they or the organizer mark them present or resting, or remove them. The one exception is that the organizer adds a guest.
13. Only a mixer's organizer and players see it. Whoever has its code and an account sees its invitation, and can join.
14. Only staff and admins see email addresses. They look after accounts, and have no special rights in a mixer.
15. No PIN is ever shown or sent back to anyone.
16. A guest gets a removed guest's games only when the organizer has said that they're the same person.
17. Agreeing to remove a guest never removes an account.
18. The organizer is never told that a current player isn't in the mixer.
19. No change to another player loses a half-typed score.
20. Once something that was typed has been saved, the page doesn't say that it may not have been. The one exception is an account form, such as "Change password", whose reply is lost: where the page can't find out what happened, it may say that it doesn't know.

## Mixers and players
- Anyone with an account can host a mixer, and is its organizer. If their account is disabled or lost, nobody else can draw or finish it.
- A mixer has at most 120 players, guests included, 24 courts and 60 rounds. An account hosts at most 2,000 mixers, counting finished ones.
- A mixer's day is only a label. Nothing opens or closes by the clock.
- A mixer can be deleted only while it has no rounds. Nobody can join a finished one.
- Any of a mixer's people can share its code. Only its digits and its letters from A to Z matter, in either case. The organizer can replace it, which ends the old one.
- An account can try 300 codes an hour, right or wrong. A restart resets the count.
- Two players may have the same name, and courts' names may differ only in spacing or in invisible characters.
- A player whose account is disabled is still drawn, until the organizer marks or removes them.
- Someone who leaves or is removed can't see the mixer any more, unless they're its organizer. Their confirmed games stay in the table, and can win the title. Their own screen under Standings still lists their games, even if none is confirmed.

## The draw
- For seating, a game played is one that someone was drawn in and that isn't called off. A latecomer starts at no games, and so plays every round until they've caught up.
- When players are level on games and there are seats for only some, the draw prefers those who make new teams, and then those who have waited longest. So someone can sit out twice running.
- The draw looks for the fewest repeated partnerships over the whole round, and then, with those teams, for the fewest repeated opponents. Rule 6 comes first, but someone who sat out may get their last partner again, if no other round has fewer repeats.
- The draw has no randomness, so drawing again with the same people and the same request gives the same round.
- Resting, leaving and changes to the courts take effect at the next draw.
- The organizer can draw while scores are missing. Those can be settled until the mixer is finished.

## Scores
- A score is two different numbers from 0 to 99, so games can go to 11, 15 or 21, or be timed.
- Until a score is confirmed, any of the game's players can replace it, and the side across from them then has to confirm the new one. Reporting the same score as an opponent confirms it.
- Only a confirmed or a called-off game can be reopened, and not one that's already open for correction. One that has ever been confirmed can't be called off.
- Reopening a confirmed game asks its players for a correction. The old score counts until they report and confirm one, even if the mixer is finished meanwhile. Cancelling drops any new report, and leaves the game as it was.
- A corrected game shows the score that it last replaced, if that differs. So a correction that repeats the score shows none, even after an earlier one did.
- A game that's called off with a report goes on showing the score and its reporter, and counts for nobody. Reopening it brings the report back, unconfirmed.
- A called-off game, in any round, can be reopened until the next draw. It's then final, even if that draw is taken back. Calling it off again changes nothing. One that an earlier release called off is already final, unless it was in the latest round at the upgrade.
- While reports wait, corrections' included, the organizer sees each one's round, court and score, and who must confirm it, even if they've left. A game with no score brings only a warning at the finish, and a correction with no report brings none.

## The table
- For the table and the minimum, a game played is one with a confirmed score. The organizer can change the minimum, from 1 to 60, until the mixer is finished.
- Players with the same average margin go by their share of wins, and then by their number of games. If they're still level, they share the place or the title.
- Everyone with a confirmed game has a place, so the player on top may be short of the minimum and not hold the title.
- The table marks each player whose side owes a confirmation, which doesn't affect their place. A mixer that an earlier release finished with a report waiting stays finished, and shows those marks.

## Guests
- Until a mixer is finished, its organizer adds a guest with a name and a PIN of four digits. A guest starts present, belongs to that mixer alone, and is drawn and ranked like anyone. Players and the table mark them "Guest".
- No guest is added or brought back under a name that a current player has, ignoring case and outer spaces. An account with a guest's name can still join.
- Adding a removed guest's name saves nothing, and asks the organizer whether it's the same person, giving that guest's name and number of confirmed games. Yes brings them back, present, with their games and their name as it was first spelled. That counts as a change of PIN, and the form is then empty and ready for the next name, as after any guest. No, or closing the question, adds nobody, keeps the name and asks for one that tells the two apart.
- A guest types their PIN for each report or confirmation. An account that's across the net in that game is refused before the PIN is looked at, so that's no try, and its page doesn't ask for one. A removed guest can't score.
- Five wrong PINs in a row, in scoring or in taking over, lock a guest's PIN, on any accounts and across restarts. A right one before that clears the count. Both hold even if the score is then refused. A PIN that isn't four digits is no try. A locked guest is still drawn.
- The organizer can let a guest choose a new PIN, which unlocks it and ends the old one. Players shows everyone that a PIN is locked, and how often it has been changed.
- If the answer to a PIN is lost and nothing has changed, the page asks for it again. If the game has changed, the guest's dialog shows how it stands instead, and a takeover that worked is said to be saved.

## Taking over a guest
- The invitation's "I've been playing as a guest" is offered in every running mixer, whether or not it has guests. It joins as resting, and opens Players, which says to press "This is me" until they have. Like any join, it needs a free place among the 120.
- A player with an account takes over a guest by typing their PIN. The two become one player, with the account's name, even in earlier games and reports, and also after leaving and rejoining. They're present if either was, and otherwise resting. Players shows "was Gus", the PIN stops working, and the name is free for a new guest.
- Taking over is refused in a finished mixer, for a removed guest, and for an account that has taken over one of the mixer's guests or appears in any of its rounds, even on the bench. While there are guests, Players says so to an account that's stopped only by a round.
- An account that lent its phone to a guest may later take over that guest's opponent. The game goes on showing whose phone it was.
- Nothing changes if the organizer acts from a page that hasn't heard of a takeover. If they mark, remove or ask for the account, they're told who has taken over whom, and to try again. If they remove the guest, give them a new PIN or score as them, they're told who that guest is now. No other player is told either.

## A game together
- Until a mixer is finished, its organizer can ask on Players for two different current players to be a team. They may be guests or resting. Everyone in the mixer sees the request there.
- A mixer has one request at a time, and a new one replaces it. It's dropped if either player leaves or is removed, and rejoining doesn't bring it back. It follows a player through a takeover, and is dropped if its two players become one.
- The draw makes the two a team at its first chance, which is a round where both are present and rules 5 and 6 can be kept, for the other two on a single court as well. So two people who have just been partners wait at least a round. The least frequent partners and the longest wait then choose the rest of the round.
- A round that gives them no such chance is drawn as if there were no request. The line for the next round ignores a request, so the two can be "Maybe" and still be seated for it.
- A request is done once a round that's drawn after it has the two as a team. Calling their game off doesn't bring it back. Taking that round back does, unless either has left or been removed since, even if they're back, or another request has been made since, even if it was withdrawn.
- The organizer can withdraw a request, even in a finished mixer, where it stays on show. That's refused if it has been replaced, dropped or done since they saw it.

## The screens
- A half-typed score stays in its own game's form through a draw, and Rounds stays on its round until it's reported. It's dropped by a reload, by leaving the screen, or by someone else's report.
- On Rounds, each game's heading names its round, so that it's in view at any width. The questions for calling off, reopening and cancelling a correction name the court and the round.
- Each "Score as" button is under its guest's own half of the court.
- The big screen shows up to 6 courts, 28 people on the bench and 32 lines of the table at once. Where there are more, it shows the next ones every 10 seconds.
