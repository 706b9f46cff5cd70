# Reviews

## 2027-01-07, at 3e54943

One small bug, in names. I found none in the scoring, in keeping picks hidden, or in saving them.

### Bug: two accounts can have the same Turkish name in different case

- **Input:** on an empty database, a steward sends `POST /accounts` with `{"name":"Aydın"}`, and then with `{"name":"AYDIN"}`. "Işık" and "IŞIK" do the same, and so do "İpek" and "ipek".
- **Right answer:** 409 `name_taken` for the second. Rule 10 says that no new account's name differs from another's only in case, and "AYDIN" is "Aydın" in capitals. README.md's one limit on that rule is for letters of different alphabets, and these are of the same one.
- **What it did:** 201 for both, and `GET /standings` lists both. Neither can then be renamed or deleted.

### For the owner to decide

README.md or NOTES.md allows each of these. I saw each happen, and each could hurt a member.

1. **A mistyped date wipes everyone's doubles on a match.** A steward moves it from 2030-03-09 to 2031-03-09, and straight back. The picks are still there, but no longer doubled, and nobody is told.
2. **A kickoff that's brought forward can't be put back in its last five seconds.** A steward moved one from 2030 to two seconds ahead, and moving it back got 409. Its picks were then shown and fixed.
3. **A double on an abandoned match is lost.** Doubling another match that week gets 409 `double_used`.
4. **A member whose token a steward replaced can lose their choice of double.** Their sealed double doesn't show, so they may think that they have none. If its match kicks off first, doubling a later one gets 409 `double_used`.
5. **A steward can play as a member.** The token that they handed out shows the member's picks until it's replaced. With a replacement they can overwrite a sealed pick: 1-0 became 0-9.
6. **A month that's final can get a new winner,** when a score is corrected. Nothing in `GET /months` says that it changed.
7. **Names can still look the same.** Beside "Ann", it accepts "Ann" with a Cyrillic A, and "Ann" followed by a blank Braille cell (U+2800). That cell is also accepted alone, as a name that shows as nothing. Beside "Ann Lee", it accepts the same with a no-break space.
8. **After `TIME_ZONE` changes, a new pot can move a match to another week.** One at 2030-06-30T23:30:00Z was added under UTC. Under Europe/London, `PATCH` with just a `pot` moved it to the next round, and took its double off.
9. **A pick can change just after it's shown.** With 12 members sending picks nonstop through a kickoff, the first list of picks differed from the final one in 5 of 280 kickoffs. In the three that I timed, each pick was sent before kickoff, and answered within 8 ms after it.
10. **A postponement that stalls reopens picks that were shown.** I held its commit for 8 s. Bo read Ann's pick, and then copied it.
11. **A copy that isn't restarted after a restore gives a wrong table, with no warning.** I stood in for a restore by deleting an old match's pick. Ann kept 100 points for it until the restart.
12. **A crowd gets 503s at half the club's intended size.** With 2,000 members, 600 matches and ten in their first hour, 284 of 1,000 simultaneous requests for the table got 503. At 200 none did. Picks and goals were still saved within 0.3 s.

### What I tried

All of it ran against the built program and Postgres, much of it on two copies.
- **Scoring:** 30 random seasons of 500 steps, in four time zones, against a model of my own. They had picks, doubles, cards, replaced tokens, moves, cancellations, corrections and late joiners. The tables, carry, months, rounds, what-ifs and each reader's view of a card all agreed.
- **Kickoffs:** picks, withdrawals and doubles held up by a lock until after a kickoff, and after one that was brought forward. All were refused.
- **Crowds:** 2,000 cards, up to 200 at once, while stewards entered goals and changed pots. Then doubles during a postponement, and picks during a cancellation. Nothing failed, and every goal counted.
- **Repeats, restarts and strangers:** one goal sent 20 times at once with one key, and again after a kill and a new token. It counted once. Also a dropped database connection, and missing or nearly right tokens.
- **Odd input:** the years 0 and 9999, a leap second, a club's midnight, huge ids, bad cursors and bodies, and each letter in both cases. None got a 500.

### What's called proved

The claims about scoring say what README.md says. But `stet prove` still passed on a scratch copy with each of the slips below, so README.md now names both gaps. The program has none of these slips.
- A route saves by `db.execute`, outside any change, with no token checked there.
- My own card and my rounds are worked out for another member, my card and a round's table for the wrong week, or a payout for the wrong match.

## 2027-01-07, a second review, at fabecd5

I looked where the review above didn't, and found no new bug. Its bug is still open: "Aydın" and "AYDIN" both get 201.

### For the owner to decide

The documents allow each of these, or say nothing. I saw each happen. The numbers go on from the list above.

13. **One member can stop others from saving their cards.** Bo kept 600 requests for `PUT /matches/:id/pick` going at once, all for his own pick. Four in five of Ann's cards then got 503, in a club of two or of 2,000, and so did those of two other members. In one of three tries, her card was refused once a second until kickoff, so she had no picks. Single picks and doubles still worked, and with 400 requests so did cards. NOTES.md says that there's no limit on requests, but its warning of 503s is only about reading.
14. **A card that's sent before kickoff can be refused as late.** Of 2,000 ten-match cards sent together five seconds before kickoff, 1,135 got 409, since about 160 are saved a second. Of 200, none did.
15. **Restoring a backup brings replaced tokens back.** Ann replaced her token after a `pg_dump`. After the restore her own got 401, and the one that the steward had handed out showed her hidden pick. README.md only says to restart after a restore.
16. **Replacing a steward's token may not shut them out.** One had added a second steward's account. With that, they got a new token for the first. Neither account can be deleted, and `GET /accounts` doesn't say who added one.
17. **A slip in a match can't always be mended.** A pot of 100,000, meant as 100, was paid to Bo, and after kickoff `PATCH` got 409. The only way out is to abandon the match. A team's name can't be changed at all, and canceling the match to add it again deletes everyone's picks.
18. **The same match or goal can be entered twice, with no warning.** `POST /matches` sent twice without an `Idempotency-Key` makes two matches, each with a pot. Two stewards who enter the same goal make it 2-0, even with the same key. And without a key, 7 of 71 goals that got 503 from a broken database connection had been counted.
19. **How long a card takes shows whether its member has picked.** Bo read Cy's and Di's cards 2,000 times each. The one with ten hidden picks took 12 to 26 µs longer at the median, in six runs of six, whichever of them it was. That was on the loopback address, and I didn't try to learn a score or a double that way. README.md says that timing isn't tested.
20. **Two setups look healthy and don't work.** `GET /healthz` says `ok` while the database can't be reached, and the table gets 503. And with an `ADMIN_TOKEN` that ends in a newline, the server starts, but the admin gets 401.

### What I tried

All of it ran against the built program and Postgres 15.
- **Upgrades:** databases made by the builds at d389a73 and 4ec1d3c, with twin names, a replaced token and a keyed goal. The replies stayed the same, the goal's repeat counted once, and the older builds then refused to start. Also a real dump and restore, and four copies starting at once on an empty database.
- **A failing database:** connections cut at random points, in both directions. 200 keyed goals, retried through 135 failures, made just 200. Each of 200 cards was saved whole or not at all, and no table was wrong.
- **A club's first day:** 10 to 2,000 members joining, replacing their tokens and playing at once on empty tables. Then cards mixed with single picks, on one copy and on two. Nothing failed.
- **Hostile callers:** floods of picks, cards, what-ifs and wrong tokens, 700 stalled bodies, and two stewards replacing each other's tokens. Only 13 came of it. A member's flood didn't hold up a goal, a postponement, a cancellation or the replacement of their token. Memory peaked at about 200 MB.
- **Paging:** over 1,100 each of matches, picks and accounts, by 1, 7 and 500, with kickoffs that tie or are a microsecond apart. Nothing was missed or repeated.
- **Odd input:** kickoffs in the last instant of a week, summer time in 2040 and 2100, repeated and unknown JSON fields, other methods, long and odd names, and odd settings. None got a 500. README.md's example also ran as it says.
