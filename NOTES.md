# Notes

## Rules that must always hold
1. Nobody sees my pick or my double before kickoff, not even a steward. Once I've replaced my own token, no token that a steward has seen, or can get, shows them.
2. Nobody adds, changes or withdraws a pick or a double once its match has kicked off.
3. Nobody has two doubles in one week.
4. Everyone who called a match's outcome gets the same whole share of its pot, or twice that for a double, and nobody else gets anything.
5. No point of a pot is lost or paid twice: what isn't shared out is carried to the next round.
6. I'm ranked below just those who have more points, or as many points and more exact scores. If we're level on both, we share a rank.
7. What I'm told one more goal would do to my rank is what that goal does.
8. Once a token has been replaced, it changes nothing more, even by a request that was on its way.
9. Changing my pick's score never costs me my double.
10. No new account's name differs from another's only in case, spaces, invisible characters or the kind of an i.
11. My card is saved whole or not at all, even if a kickoff, a postponement or another card comes at the same moment.
12. A card lets nobody change or learn anything about a pick or a double that the single routes wouldn't, and reading one changes nothing.
13. The points on my card add up to my points in that round's table, whoever reads it, and my rounds add up to my points in the season's.
14. Another member's flood of changes never gets my pick, double or card refused.
15. Moving a match away and back, with nothing else done, leaves every pick and double as it was.
16. No new match has the same teams and kickoff as another.

## Other rules

### Scoring
- A database holds one season. What's still carried after its last round goes to nobody.
- A round runs from Monday to Sunday, and a postponed match joins the one in which it's played. A day before 0000-01-03 has no Monday, so it's refused like what isn't a date.
- From its kickoff, a match counts in the table, at 0-0. A side has 0 to 999 goals, and if it has 999, its what-if is left out.
- A pot has 1 to 1,000,000 points, and a double's second share comes from outside it. If nobody called the outcome, or there are more winners than points, the whole pot is carried.
- The carry passes over weeks with no match. Of matches that open a round together, the one that was added first gets it.
- An exact score earns no extra points, and counts once in a tie even if it's doubled. A live match's exact scores count too.
- Members who share a rank use up the places below it, as in 1, 2, 2, 4. One who joins late has 0 points in the earlier rounds, and is ranked on that.
- A round and a month are ranked like the season. A month counts the matches that kicked off in it, and is final once it's over and no match in it or before it is live.
- A correction changes the table, later carries and even a final month's winners. So can reopening or abandoning a match.
- An abandoned match pays nothing, and its own pot isn't carried. Its picks stay visible, and a double on it stays spent. A replay is a new match.

### Accounts and names
- Stewards set the scores, so they don't play. One who wants to needs a member's account too.
- An account can't be renamed or deleted, and a match's teams can't be changed.
- An account's or a team's name has 1 to 100 characters, is shown as it was typed, and needs one that's neither a space nor invisible. The invisible ones are those that Unicode calls default ignorable, and of those, the marks that change the direction of text are refused. The blank Braille cell (U+2800) is a space.
- Names of both kinds are compared without case, invisible characters or spaces at either end, and any other run of spaces is one space. I, i, İ and ı are one letter, however İ is typed. Other accents count, and so does the alphabet, so "Ann" with a Cyrillic A is another name.
- Accounts and matches that an older build let in go on working, even if their names, teams or kickoff would now be refused. Such a name still counts as taken, and a twin match that's moved away can't be moved back beside the other.

### Tokens and seals
- An account has just one token that works. Of two calls at once to replace your own, just one succeeds. The new one is never shown again, even for the same `Idempotency-Key`, so if the reply is lost, a steward has to replace it.
- When a steward replaces a member's token, their hidden picks and doubles are sealed, including waiting doubles and any pick that's on its way and isn't refused. What's sealed still counts, but until kickoff the member's later tokens are answered as if it weren't there. Picking the match again unseals just the score. Marking it as the double again unseals that, marking another that week moves it, and withdrawing the new pick removes both. Replacing your own token neither seals nor unseals.

### Picks, doubles and cards
- A double needs a pick, and goes if that's withdrawn. Once its match has kicked off, it can't be moved.
- If a match leaves its week, it keeps its picks, but its doubles wait in that week, and neither show nor count. Each is on it again if it returns, by however many moves, whatever was doubled in other weeks. One is lost if its member withdraws the pick, or doubles another match in that week, even if they take that off again. Those that an older build took off stay lost.
- A card sets its picks and then its double, each as its single route would, and withdraws nothing. Its `picks` may be empty, and its `double` may be null or left out. It may repeat the pick or the double that I have on a match that has kicked off, even an abandoned one.
- A card that picks a match twice gets 400. Its 409 names one match at fault, with the code `kicked_off`, `no_pick`, `not_in_round` or `double_used`. For the last, that's the match that it tried to double. One that a kickoff overtakes is answered as if it had come just after.
- The routes for picks, doubles and cards ignore `Idempotency-Key`, so a withdrawal that's sent again gets 404.

### Matches
- A new kickoff has to be in the future, and not after the year 9999 in UTC.
- A team against itself gets 400, and adding or moving a match to be another's twin gets 409 `duplicate_match`. The same teams with home and away swapped are another match.
- A match can't be moved in the last five seconds before its kickoff. Until then a steward can bring the kickoff forward without notice, and its picks are shown and fixed from the new time.
- After `TIME_ZONE` changes, even a new pot can put a match in another week.
- A canceled match's picks are deleted.
- If two stewards enter the same goal, it counts twice.

### Load
- On each copy of the server, a member's changes are saved one at a time. They may have 20 going, and any more get 429 `too_many_changes`. A change counts from when its body has arrived.
- There's no limit on members, on reading or on stewards' requests. If too many wait for a table, the months, a payout, a what-if, or to see a card or their rounds, some get a 503, and can ask again.
