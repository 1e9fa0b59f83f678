# Reviews

## 2027-01-09, at 825b71e
**I found no bug.** Some cases that could hurt a user are listed below, for the owner to decide.

### What I tried, on the built server
- 541 random rounds against a separate model written from README.md, with controls, `earlier_rounds`,
  ties, failures and kills between rounds. Every catalog agreed, and so did the fates, ranks and
  leads of the 522 that were reported. The other 19 were void. README.md's two examples also ran.
- Odd names, ids, deadlines, decimals, repeated keys, page cursors and values of `ORGANIZERS`.
- A stranger and each role on each GET of an open round, and repeats before and after a restart.
  Races to seal, close, send results and pass 100 rounds. A deadline that passed while it was down.
- The largest round, with 0, 700 and 1,535 controls. Closing took about 0.5 s and a report 0.2 s.
  All 50 teams could read the report at once, though with 256 MB most of them got 503.
- Each data file cut short, removed or with a bit flipped. The server refused to start, gave 500, or
  answered as before, and never wrongly. A second server on the same data stopped, and a link worked.

### For the owner to decide, worst first
I saw each of these. All follow from rules in README.md, NOTES.md or the ticket.
1. **A stranger can collect sealed lists, unless `ORGANIZERS` is set.** One joined as `оlga` and
   `lаb`, each with a Cyrillic letter, and copied Olga's round. Once Ann had sealed there, the false
   laboratory failed every compound, and Bo read her whole list. And with `ORGANIZERS=pat`, a
   stranger who joined as `PAT` before Pat did could announce. Should the default be nobody?
2. **At `min_depth` 1, one team's list can decide the whole contest.**
   - Ann had 9 successes in 10, after a miss at the top, and Bo had 1 in 10, at the top. Cy sealed
     one compound, a miss, which made the depth 1. Bo came first, and Ann tied with Cy.
   - Ann named one miss that cost the whole budget, and Bo named two cheap successes. Whenever she
     went first, only hers was tested, and she won with 0 points.

   Should `min_depth` have a floor, or each team a share of the budget?
3. **A third round can show a team its own round's sealed order.** NOTES.md's open question leaves
   this case out. Olga sends c0 to c7 each time, with 4 places.
   - In R1, Ann and Bo order c0, c1, c5 and c7, and it stays `testing`.
   - R2 lists R1 and has other teams, who order the other four. It gets its results.
   - R3 lists only R2, and has Ann and Bo. It gets 201, and Ann reads the catalog c0, c1, c5, c7,
     while R1's order still gives her 403. With the other four in R1, she reads those.

   That's against rule 4, but it's the catalog that the ticket asks for, and Ann has to learn
   elsewhere that R2 listed R1. R2's own teams can infer R1's order too, as NOTES.md says.
   Refusing every listed round that's `testing` would end both.
4. **Two rounds that overlap can pay for the same compound.** A round listed one that was still
   open, got 201 with no warning, and both then ordered A1.
5. **An announcement can save a round in which no list can be sealed.** With `min_depth` 3,
   `earlier_rounds` left two compounds, and it got 201. A list of both got 400, and closing got 409,
   so it has to wait for its deadline, and uses one of the organizer's 100. Should it get 400?
6. **Prices can show the laboratory a control.** With 20 places, 1 control and only C1 cheap enough
   for the controls' share, C1 in the order is plainly the control.

## 2027-01-09, second review, at 6f2666f
**I found no bug.** But in cases 1 and 2 below, a report that follows the owner's rules misleads, and
README.md's "about one comparison in forty shows a clear lead by luck alone" doesn't hold.

### What I tried, on the built server, where the first review didn't look
- 4,000 rounds of teams that only guess, with rare successes, uneven prices and tight budgets.
- Upgrades from data that four older builds wrote (e8bb8aa, 8e4c278, 5fb8c7a and 38d041b), also with
  kills during the first start. All 845 replies kept their values each time, as did logins and a
  repeat. The three builds with no controls then refused the data, as README.md says.
- Eight of the largest rounds due at one moment, with five kills or stops as they closed. All closed.
- `GET /rounds` over 50 of the largest rounds took 0.4 s, though with 50 callers at once, 14 got 429.
  Listing 99 `testing` rounds with full catalogs and the same teams took 0.7 s.
- Sealing 3 s before a deadline, while a rival sent 10 MB announcements on 32 connections. It was saved.
- Misspelled fields, odd numbers in results, odd paths and methods, one idempotency key across callers
  and rounds, a logout before a kill, and closing when the disk refuses writes.

### For the owner to decide, worst first
I saw each of these. The first review's six still stand, since no code has changed.
1. **With a tight budget, a team that only guesses can beat the controls three times in four.** Once
   their share is spent, the controls are drawn from the cheapest compounds alone, while a team's top
   ends at its first `over_budget`. So the two aren't samples of the same compounds.
   - The catalog has 100 free compounds, of which 20% succeed, and 300 at 10,000 cents, of which 60%
     do, each in its own family. `places` is 384, `controls` 96 and `budget_cents` 600,000. Two teams
     each seal 100 at random.
   - `beats_controls` was true for 757 of 1,000 teams, with no warning. Free compounds were 84% of
     the controls, and are 25% of the catalog.
   - It was true for 15 with a budget of 3,840,000, and for 34 when price had no bearing on success.
     With 200 compounds at 1,000 cents and 200 at 10,000, it was true for 40.

   That's the draw that the owner asked for, so I didn't count it as a bug. But README.md says that
   controls "show how well guessing does". Should the draw stop at the first one that it can't afford?
2. **When successes are rare, luck beats the controls about one time in ten.** With 400 compounds at
   one price, `places` 30, `controls` 20 and two random lists of 5, `beats_controls` was true for 102
   of 1,000 teams when 5% succeeded, and for 30 when half did. One success in 5 against none in 20 is
   enough. The test of luck covers only team against team, with a third succeeding. Should the rule
   ask for a least number of successes, or README.md give the range?
3. **A round with a mistake can't be withdrawn once two teams have sealed.** NOTES.md says that it's
   "left to become void". One with `success_um` 0.1 in place of 100, and two of its three lists, went
   to `testing` at its deadline and gave the laboratory an order. Should an organizer be able to void
   an open round?
4. **A slip in the results is final, and carries on.** The laboratory sent 0.25 for 250, which put Ann
   second. Its correction got 409 `reported`, and a round that listed this one left that compound out.
5. **The limit of 100 rounds is for life, and void ones count.** Olga's next got 409 though 96 of hers
   were void, and from a new account she couldn't list her old rounds in `earlier_rounds`.
6. **Unless `ORGANIZERS` is set, a stranger can bury a team's rounds.** Eve named Ann in 100, which
   filled the first page of Ann's `GET /rounds`. Ann can't leave or hide them.
7. **Two traps for the operator, which README.md doesn't give.**
   - With `STET_MEMORY=128M`, the largest round takes all its lists but can't close. Closing gets 507,
     and past its deadline it stays `open`. With 256M it closes, and other rounds close either way.
   - I swapped the data folder for an older copy while the server ran. A list then got 201, and wasn't
     in the copy after a restart. The server logged the swap, and exited with 1 when it was stopped.
