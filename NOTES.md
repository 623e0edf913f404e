# Notes

## Open questions about the spec
None.

## Rules that must always hold
1. Exaggerating or playing down a forecast never improves the score that a forecaster can expect.
2. In the replay without a household's preparations, every district has exactly the weather that it had,
   and the household has just the aid that it would have got by doing nothing. One that did nothing gets
   exactly its own winter back.
3. Herds that share a pasture never eat more than the snow leaves reachable.
4. Every animal is accounted for: it's alive, or it was sold, or it died.
5. Nobody makes another player's moves. A household never sells animals or hay, or spends money, that it
   doesn't have, and it gets exactly 300 for each kilogram of hay.
6. No player sees a winter before it comes, and no herder sees its signs. No request lets a member get
   the unplayed winters of an exercise that another member runs.
7. What has been played stays played: a forecast, a trade or a finished winter is never rewritten or
   taken back.
8. A copy has exactly its original's signs and weather, in every district and winter that they share.
9. Every tögrög of the fund is accounted for: it's still there, or it bought hay that a household got,
   at that month's price. The fund is never overdrawn.
10. A household gets aid at most once an autumn, only when it's due, and as much as any other that's due
    in that turn.
11. The replay without aid differs from the real winter only by that autumn's aid, and by what follows
    from it.
12. A household that has been let into another district winters there, pays for the trek, and has no more
    say over its home pasture that autumn.
13. Only the clean-up after a deleted account has the power to act for any member.

## Other rules

### Accounts, exercises and seats
- One address may sign up 600 accounts an hour.
- Deleting an account frees its seats, and deletes the exercises that it ran.
- An exercise's or a district's name isn't blank, and has at most 200 bytes, or 100 Cyrillic letters.
- A `same_winters_as` of null is the same as none.
- A member has one seat in an exercise, and the facilitator can't play.
- An invitation works once, for whoever has its code. A new one for that seat cancels the old.
- Scores and results belong to the seat. An empty seat makes no moves, and whoever takes it next
  carries on from there.
- Every player sees the forecasts and each district's losses. So they can work out any forecaster's
  score, and the losses of a household that wintered alone. In the same way, the fund's lists can show
  who got aid, who had no animals left, and what aid did for a lone household.
- A reply that's repeated under an idempotency key still has any seed that an older build put in it.

### Forecasts
- A forecaster issues at most one forecast a month for a district.
- In a score, a district counts as warned if that forecaster warned it in any month of the autumn.

### Treks
- A household has one pasture request at a time. It may withdraw one that's waiting or was refused, or
  ask again after a refusal.
- The first answer to a request decides it, and stands even if the herder who gave it then leaves.
- A trek costs what it did in the month of asking. The money is set aside then, and comes back if the
  request is refused, withdrawn or still unanswered when winter comes.

### Herds and pastures
- The numbers are invented to make the choices hard, and aren't fitted to Mongolian records. There's one
  kind of animal, roughly a sheep.
- Animals can't be bought, so a herd that's gone stays gone.
- A herd starts winter in condition 80, or 70 after a trek, and is home again by September.
- A full pasture has 80 tonnes for each household that lives there, and a reserve has 160. It grows
  back each summer. Each week the herds graze an even part of what's left, as far as the snow allows.
- Each surviving animal earns 5,000 a year. A herd grows by up to 14%, by its condition in spring.
  Half of the hay that's left spoils.
- `worth` is cash, plus 150,000 for an animal and 400 for a kilogram of hay, in the next September.

### Aid
- A share of zero isn't that autumn's aid, so the household stays due. One that sells its aid has still
  had it: its `aid_kg` stays, it isn't due again, and the fund gets nothing back.
- A delivery's district is where its households were to winter when it went out. That district decides
  whether it was a false alarm, even if they then wintered elsewhere.

### Replays
- A replay changes only one autumn. It starts from what each household really had that September,
  including any hay or money that was left from earlier aid.
- In the replay without aid, a household tries the same moves in the same order. A sale is cut to the hay
  that it would have had then, and a purchase to the whole kilograms that it could have paid for. So
  `aid_effect` includes what the money from selling aid did, and can be negative.
- A request that it couldn't have paid for isn't made in that replay, and leaves any earlier one as it
  stood. A later withdrawal is still made, and so removes the earlier one.
- If an autumn's September was ended by an older build, which didn't record who qualified for aid, then
  its replay without preparations has the aid that the household really got. That's an exception to rule 2.
