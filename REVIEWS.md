# Reviews

## 2027-01-07, at 3e54943

One small bug, in names. I found none in the scoring, in keeping picks hidden, or in saving them.

### Bug: two accounts can have the same Turkish name in different case

- **Input:** on an empty database, a steward sends `POST /accounts` with `{"name":"Aydın"}`, and then with `{"name":"AYDIN"}`. "Işık" and "IŞIK" do the same, and so do "İpek" and "ipek".
- **Right answer:** 409 `name_taken` for the second. Rule 10 says that no new account's name differs from another's only in case, and "AYDIN" is "Aydın" in capitals. README.md's one limit on that rule is for letters of different alphabets, and these are of the same one.
- **What it did:** 201 for both, and `GET /standings` lists both. Neither can then be renamed or deleted.

### For the owner to decide

README.md or NOTES.md allows each of these. I saw each happen, and each could hurt a member.

1. **A mistyped date wipes everyone's doubles on a match.** A steward moves it from 2030-03-09 to 2031-03-09, and straight back. The picks are still there, but no longer doubled, and nobody is told.
2. **A kickoff that's brought forward can't be put back in its last five seconds.** A steward moved one from 2030 to two seconds ahead, and moving it back got 409. Its picks were then shown and fixed.
3. **A double on an abandoned match is lost.** Doubling another match that week gets 409 `double_used`.
4. **A member whose token a steward replaced can lose their choice of double.** Their sealed double doesn't show, so they may think that they have none. If its match kicks off first, doubling a later one gets 409 `double_used`.
5. **A steward can play as a member.** The token that they handed out shows the member's picks until it's replaced. With a replacement they can overwrite a sealed pick: 1-0 became 0-9.
6. **A month that's final can get a new winner,** when a score is corrected. Nothing in `GET /months` says that it changed.
7. **Names can still look the same.** Beside "Ann", it accepts "Ann" with a Cyrillic A, and "Ann" followed by a blank Braille cell (U+2800). That cell is also accepted alone, as a name that shows as nothing. Beside "Ann Lee", it accepts the same with a no-break space.
8. **After `TIME_ZONE` changes, a new pot can move a match to another week.** One at 2030-06-30T23:30:00Z was added under UTC. Under Europe/London, `PATCH` with just a `pot` moved it to the next round, and took its double off.
9. **A pick can change just after it's shown.** With 12 members sending picks nonstop through a kickoff, the first list of picks differed from the final one in 5 of 280 kickoffs. In the three that I timed, each pick was sent before kickoff, and answered within 8 ms after it.
10. **A postponement that stalls reopens picks that were shown.** I held its commit for 8 s. Bo read Ann's pick, and then copied it.
11. **A copy that isn't restarted after a restore gives a wrong table, with no warning.** I stood in for a restore by deleting an old match's pick. Ann kept 100 points for it until the restart.
12. **A crowd gets 503s at half the club's intended size.** With 2,000 members, 600 matches and ten in their first hour, 284 of 1,000 simultaneous requests for the table got 503. At 200 none did. Picks and goals were still saved within 0.3 s.

### What I tried

All of it ran against the built program and Postgres, much of it on two copies.
- **Scoring:** 30 random seasons of 500 steps, in four time zones, against a model of my own. They had picks, doubles, cards, replaced tokens, moves, cancellations, corrections and late joiners. The tables, carry, months, rounds, what-ifs and each reader's view of a card all agreed.
- **Kickoffs:** picks, withdrawals and doubles held up by a lock until after a kickoff, and after one that was brought forward. All were refused.
- **Crowds:** 2,000 cards, up to 200 at once, while stewards entered goals and changed pots. Then doubles during a postponement, and picks during a cancellation. Nothing failed, and every goal counted.
- **Repeats, restarts and strangers:** one goal sent 20 times at once with one key, and again after a kill and a new token. It counted once. Also a dropped database connection, and missing or nearly right tokens.
- **Odd input:** the years 0 and 9999, a leap second, a club's midnight, huge ids, bad cursors and bodies, and each letter in both cases. None got a 500.

### What's called proved

The claims about scoring say what README.md says. But `stet prove` still passed on a scratch copy with each of the slips below, so README.md now names both gaps. The program has none of these slips.
- A route saves by `db.execute`, outside any change, with no token checked there.
- My own card and my rounds are worked out for another member, my card and a round's table for the wrong week, or a payout for the wrong match.
