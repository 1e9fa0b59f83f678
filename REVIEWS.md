# Reviews

## 2027-01-09, at 825b71e
**I found no bug.** Some cases that could hurt a user are listed below, for the owner to decide.

### What I tried, on the built server
- 541 random rounds against a separate model written from README.md, with controls, `earlier_rounds`,
  ties, failures and kills between rounds. Every catalog agreed, and so did the fates, ranks and
  leads of the 522 that were reported. The other 19 were void. README.md's two examples also ran.
- Odd names, ids, deadlines, decimals, repeated keys, page cursors and values of `ORGANIZERS`.
- A stranger and each role on each GET of an open round, and repeats before and after a restart.
  Races to seal, close, send results and pass 100 rounds. A deadline that passed while it was down.
- The largest round, with 0, 700 and 1,535 controls. Closing took about 0.5 s and a report 0.2 s.
  All 50 teams could read the report at once, though with 256 MB most of them got 503.
- Each data file cut short, removed or with a bit flipped. The server refused to start, gave 500, or
  answered as before, and never wrongly. A second server on the same data stopped, and a link worked.

### For the owner to decide, worst first
I saw each of these. All follow from rules in README.md, NOTES.md or the ticket.
1. **A stranger can collect sealed lists, unless `ORGANIZERS` is set.** One joined as `оlga` and
   `lаb`, each with a Cyrillic letter, and copied Olga's round. Once Ann had sealed there, the false
   laboratory failed every compound, and Bo read her whole list. And with `ORGANIZERS=pat`, a
   stranger who joined as `PAT` before Pat did could announce. Should the default be nobody?
2. **At `min_depth` 1, one team's list can decide the whole contest.**
   - Ann had 9 successes in 10, after a miss at the top, and Bo had 1 in 10, at the top. Cy sealed
     one compound, a miss, which made the depth 1. Bo came first, and Ann tied with Cy.
   - Ann named one miss that cost the whole budget, and Bo named two cheap successes. Whenever she
     went first, only hers was tested, and she won with 0 points.

   Should `min_depth` have a floor, or each team a share of the budget?
3. **A third round can show a team its own round's sealed order.** NOTES.md's open question leaves
   this case out. Olga sends c0 to c7 each time, with 4 places.
   - In R1, Ann and Bo order c0, c1, c5 and c7, and it stays `testing`.
   - R2 lists R1 and has other teams, who order the other four. It gets its results.
   - R3 lists only R2, and has Ann and Bo. It gets 201, and Ann reads the catalog c0, c1, c5, c7,
     while R1's order still gives her 403. With the other four in R1, she reads those.

   That's against rule 4, but it's the catalog that the ticket asks for, and Ann has to learn
   elsewhere that R2 listed R1. R2's own teams can infer R1's order too, as NOTES.md says.
   Refusing every listed round that's `testing` would end both.
4. **Two rounds that overlap can pay for the same compound.** A round listed one that was still
   open, got 201 with no warning, and both then ordered A1.
5. **An announcement can save a round in which no list can be sealed.** With `min_depth` 3,
   `earlier_rounds` left two compounds, and it got 201. A list of both got 400, and closing got 409,
   so it has to wait for its deadline, and uses one of the organizer's 100. Should it get 400?
6. **Prices can show the laboratory a control.** With 20 places, 1 control and only C1 cheap enough
   for the controls' share, C1 in the order is plainly the control.
