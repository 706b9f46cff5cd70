# Notes

## Open questions about the spec
- **Should members get a token that no steward has seen?** A steward hands out each token, so one who keeps a copy can read the picks that are then made with it, and nobody would know. Rule 1 trusts them not to. Ending that trust needs a way for members to replace their own tokens, or to sign in with a password.
- **How far are stewards trusted?** Any steward can replace a member's token and overwrite their picks, or replace another steward's token. One can also bring a kickoff forward to a second from now, which shows its picks and fixes them without warning. If that match is then abandoned and added again, everyone has seen the first picks, and the doubles on it stay spent. The alternatives are to keep tokens to the admin, and to require notice of an earlier kickoff.
- **Should a month's winners ever be fixed for good?** Here a correction changes even a final month, so a prize that's been given may no longer match. The alternative is to store the winners, which could then disagree with the table.
- **How large is the club, and should a member's requests be limited?** Nothing limits them, and each table or what-if adds up the whole season. With 2,000 members and 600 matches, on four cores, 500 what-ifs at once took 9 s, and 100 of them got a 503. A limit for each member would stop one of them from doing that, but a real crowd would need the finished rounds' totals to be cached.
- **Is a round a week?** The spec has one double "a week", and a carry to "the next round". Here they're the same thing: a round is the matches that kick off from Monday to Sunday, in the club's time zone. So a Monday night match opens a new round, and a postponed match joins the round in which it's played.
- **Which match gets the carry?** Here all of it goes on the pot of the next round's first match. If it were spread over the round, postponing Sunday's match would change the points that Saturday's had already paid.
- **Who pays for a double?** Shares have to be equal, so here the second share is a bonus from outside the pot, and costs the other winners nothing.
- **How big is a pot?** The steward says, for each match. It's 100 points if they don't.
- **What about next season?** One database holds one season. What's still carried after its last round goes to nobody.

## Rules that must always hold
1. Nobody sees my pick or my double before kickoff, not even a steward.
2. Nobody adds, changes or withdraws a pick or a double once its match has kicked off.
3. Nobody has two doubles in one week.
4. Everyone who called a match's outcome gets the same whole share of its pot, or twice that for a double, and nobody else gets anything.
5. No point of a pot is lost or paid twice: what isn't shared out is carried to the next round.
6. I'm ranked below just those who have more points, or as many points and more exact scores. If we're level on both, we share a rank.
7. What I'm told one more goal would do to my rank is what that goal does.
8. Once a token has been replaced, it changes nothing more, even by a request that was on its way.

## Other rules
- Stewards set the scores, so they don't play. One who wants to needs a member's account too.
- A steward can replace a member's token and so act as them, but that member's own token then stops working, and their hidden picks are sealed. A sealed pick and its double still count, but until kickoff the new token is answered as if they weren't there. Picking that match again replaces both, and marking another double that week moves it. A pick that's on its way as the token is replaced is either sealed or refused.
- The routes for picks and doubles ignore `Idempotency-Key`, so a withdrawal that's sent again gets 404.
- Names have 1 to 100 characters, and two accounts' can't differ only in case or padding. An account can't be renamed or deleted.
- A member who joins late starts on 0 points.
- A side has 0 to 999 goals, and a pot has 1 to 1,000,000 points. If a side has 999, its what-if is left out.
- A kickoff has to be in the future. From that moment the match counts in the table, at 0-0.
- If nobody called the outcome, or there are more winners than points, the whole pot is carried. The carry passes over weeks with no match, and of matches that open a round together, the one that was added first gets it.
- An exact score earns no extra points, and counts once in a tie even if it's doubled. A live match's exact scores count too.
- Members who share a rank use up the places below it, as in 1, 2, 2, 4.
- A double needs a pick, and goes if that's withdrawn. It can be moved within its week until its own match kicks off.
- A match can't be moved in the last five seconds before its kickoff.
- A match that's moved keeps its picks. If it goes to another week, its doubles are handed back. A canceled match's picks are deleted.
- An abandoned match pays nothing, and its own pot isn't carried. Its picks stay visible, and a double on it stays spent. A replay is a new match.
- If too many wait for the table, the months, a payout or a what-if, some get a 503, and can ask again.
- A correction changes the table, later carries and even a final month's winners.
- A month is ranked like the season, on the matches that kicked off in it. Everyone in first place wins, unless nobody scored. It's final once it's over, and no match in it or before it is still live.
