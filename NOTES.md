# Notes

## Open questions about the spec
- **Is a round a week?** The spec has one double "a week", and a carry to "the next round". Here they're the same thing: a round is the matches that kick off from Monday to Sunday, in the club's time zone. So a Monday night match opens a new round, and a postponed match joins the round in which it's played.
- **Which match gets the carry?** Here all of it goes on the pot of the next round's first match. If it were spread over the round, postponing Sunday's match would change the points that Saturday's had already paid.
- **Who pays for a double?** Shares have to be equal, so here the second share is a bonus from outside the pot, and costs the other winners nothing.
- **How big is a pot?** The steward says, for each match. It's 100 points if they don't.
- **What about next season?** One database holds one season. What's still carried after its last round goes to nobody.

## Rules that must always hold
1. Nobody sees my pick or my double before kickoff, not even a steward.
2. Nobody adds, changes or withdraws a pick or a double once its match has kicked off.
3. Nobody has two doubles in one week.
4. Everyone who called a match's outcome gets the same whole share of its pot, or twice that for a double, and nobody else gets anything.
5. No point of a pot is lost or paid twice: what isn't shared out is carried to the next round.
6. I'm ranked below just those who have more points, or as many points and more exact scores. If we're level on both, we share a rank.
7. What I'm told one more goal would do to my rank is what that goal does.
