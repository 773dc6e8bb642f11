# Notes

## Open questions
- **What if the opposing side never confirms a score?** It stays out of the standings. Not even the organizer can confirm it for them, since the brief allows only the opposing side.
- **What counts as a game played?** For seating, every game that someone was drawn in and that wasn't called off, so nobody gains court time by holding back a confirmation. For the standings and the minimum, only confirmed games.
- **What if two players have the same average margin?** The greater share of games won goes first, and then the greater number of games. Players who are still level share the place, or the title.
- **What if a new partner and the least frequent partner disagree?** A new partner wins: nobody keeps their partner from one round to the next.
- **May the organizer mark someone else present or resting?** Yes, or a player who went home without saying so would be drawn all night.

## Rules that must always hold
1. A score counts only once someone on the opposing side has confirmed it: never the reporter, the reporter's partner or anyone off that court.
2. Only a game's players report its score, and nobody reports or confirms in another's name.
3. Only the organizer calls off a game, or reopens one that's settled.
4. Nobody is on two courts in one round, or twice on one.
5. No present player sits out while someone who has played more games is seated.
6. A round seats only present players, on open courts, and fills as many courts as it can.
7. Nobody has the same partner in two rounds running.
8. Only the organizer draws a round or takes one back. A drawn round never changes, and isn't taken back while it has a score.
9. The title never goes to someone with fewer than the minimum number of games, or to someone with a worse average margin than another player who has enough.
10. Once a mixer is finished, its rounds, scores and minimum don't change unless the organizer reopens it.
11. Only its organizer changes a mixer's details and courts.
12. People join only by themselves. Only they or the organizer mark them present or resting, or remove them.
13. Only a mixer's organizer and players see it. Whoever has its code and an account sees its invitation, and can join.
14. Only staff and admins see email addresses. They look after accounts, and have no special rights in a mixer.

## Other rules
- Anyone with an account can host a mixer, and is its organizer. They may play in it too.
