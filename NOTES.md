# Notes

## Rules that must always hold
1. Nobody sees my pick or my double before kickoff, not even a steward.
2. Nobody adds, changes or withdraws a pick or a double once its match has kicked off.
3. Nobody has two doubles in one week.
4. Everyone who called a match's outcome gets the same whole share of its pot, or twice that for a double, and nobody else gets anything.
5. No point of a pot is lost or paid twice: what isn't shared out is carried to the next round.
6. I'm ranked below just those who have more points, or as many points and more exact scores. If we're level on both, we share a rank.
7. What I'm told one more goal would do to my rank is what that goal does.
8. Once a token has been replaced, it changes nothing more, even by a request that was on its way.
9. Changing my pick's score never costs me my double.
10. No new account's name differs from another's only in case, spaces, invisible characters or the kind of an i.
11. Once I've replaced my own token, no token that a steward has seen, or can get, shows my hidden picks or doubles.
12. My card is saved whole or not at all, even if a kickoff, a postponement or another card comes at the same moment.
13. A card lets nobody change or learn anything about a pick or a double that the single routes wouldn't.
14. The points on my card add up to my points in that round's table, whoever reads it, and my rounds add up to my points in the season's.
15. Reading a card changes nothing.
16. Another member's flood of changes never gets my pick, double or card refused.
17. Moving a match away and back, with nothing else done, leaves every pick and double as it was.
18. No new match has the same teams and kickoff as another.

## Other rules
- A database holds one season. What's still carried after its last round goes to nobody.
- A round is a week: the matches that kick off from Monday to Sunday, in the club's time zone. A postponed match joins the round in which it's played. A round's first match gets all of the carry.
- The steward sets each match's pot, which is 100 by default. A double's second share comes from outside the pot.
- Stewards set the scores, so they don't play. One who wants to needs a member's account too.
- Any steward can replace another steward's token, apart from the admin's.
- A steward can replace a member's token and so act as them, but that member's own token then stops working, and their hidden picks are sealed. A sealed pick and its double still count, but until kickoff the new token is answered as if they weren't there. A pick that's on its way as the token is replaced is either sealed or refused.
- Picking a sealed match again replaces the score and keeps the double, which stays sealed. Marking that match as the double again shows it, marking another that week moves it, and withdrawing the new pick removes both.
- Replacing your own token neither seals nor unseals anything. Of two such calls at once, just one succeeds. The new token is never shown again, even for the same `Idempotency-Key`, so if the reply is lost, a steward has to replace it.
- The routes for picks, doubles and cards ignore `Idempotency-Key`, so a withdrawal that's sent again gets 404.
- A card sets its picks and then its double, each as its single route would, and withdraws nothing. A `double` of null is the same as none.
- A card may repeat the pick or the double that I have on a match that has kicked off, even an abandoned one. That changes nothing.
- A card that's refused with 409 names one match at fault. For `double_used`, that's the one that it tried to double.
- To anyone else, even a steward, my card shows each upcoming match as if I hadn't picked it, and has no `to_pick`. With my own id, I see just what my own card shows.
- A round's table counts its matches at what they pay in the season, carry included, and is ranked like the season. A round is in my season once it has a live or finished match.
- An account's or a team's name has 1 to 100 characters, is shown as it was typed, and needs one that's neither a space nor invisible. The invisible ones are those that Unicode calls default ignorable. Of those, the marks that change the direction of text are refused in any name.
- When names are compared, I, i, İ and ı are one letter, whether İ is typed as one character or two. Other accents count. Spaces at either end are ignored, and any other run of them, of any kind, is one space. The blank Braille cell (U+2800) is a space, also in deciding whether a name is blank.
- An account can't be renamed or deleted. Accounts and matches go on working even if their names would now be refused, and such an account's name still counts as taken.
- A member who joins late starts on 0 points, and is ranked on 0 in the rounds before they joined.
- A side has 0 to 999 goals, and a pot has 1 to 1,000,000 points. If a side has 999, its what-if is left out.
- Teams' names are compared as accounts' names are. The same teams with home and away swapped are another match. Twins that an older build let in go on working, and so does a team against itself. But a twin that's moved away can't be moved back beside the other.
- A day before 0000-01-03 has no Monday, so wherever it stands for a round, it's refused like what isn't a date.
- A kickoff has to be in the future, and not after the year 9999 in UTC. A match that an older build put later than that keeps its kickoff until it's moved. From its kickoff, a match counts in the table, at 0-0.
- If nobody called the outcome, or there are more winners than points, the whole pot is carried. The carry passes over weeks with no match, and of matches that open a round together, the one that was added first gets it.
- An exact score earns no extra points, and counts once in a tie even if it's doubled. A live match's exact scores count too.
- Members who share a rank use up the places below it, as in 1, 2, 2, 4.
- A double needs a pick, and goes if that's withdrawn. It can be moved within its week until its own match kicks off.
- A match can't be moved in the last five seconds before its kickoff. Until then a steward can bring the kickoff forward without notice, and its picks are shown and fixed from the new time.
- A move whose commit stalls for over five seconds can reopen picks that were shown. README.md gives that limit.
- A match that's moved keeps its picks. If it goes to another week, its doubles are handed back, and neither show nor count. A canceled match's picks are deleted.
- If a match returns to a week, by however many moves, a double that was handed back in that week is on it again. It stays off if its member has since withdrawn the pick, or doubled another match in that week, even if they took that double off again. It returns sealed if a steward has replaced their token since they marked it. One that an older build handed back stays lost.
- A match that has been moved can be doubled in its new week too. Marking or taking off that double does nothing to one that was handed back in another week.
- An abandoned match pays nothing, and its own pot isn't carried. Its picks stay visible, and a double on it stays spent. A replay is a new match.
- The service is meant for up to 2,000 members, but enforces no limit on members, on reading or on stewards' requests. If too many wait for a table, the months, a payout, a what-if, or to see a card or their rounds, some get a 503, and can ask again.
- On each copy of the server, a member's changes are saved one at a time. They may have 20 going, and any more get 429 `too_many_changes`. A change counts from when its body has arrived.
- A correction changes the table, later carries and even a final month's winners.
- A month is ranked like the season, on the matches that kicked off in it. Everyone in first place wins, unless nobody scored. It's final once it's over, and no match in it or before it is still live.
