# Notes

## Open questions about the spec
None.

## Rules that must always hold
1. Exaggerating or playing down a forecast never improves the score that I can expect.
2. In the replay without my preparations, every district has exactly the weather that it had.
3. Herds that share a pasture never eat more than the snow leaves reachable.
4. Every animal is accounted for: it's alive, or it was sold, or it died.
5. I never spend money or sell animals that I don't have, and nobody else makes my moves.
6. No player sees the winter before it comes, and only forecasters see its signs.
7. What has been played stays played: a past forecast or a finished winter is never rewritten.
8. No request lets a member get the winters of an exercise that another member runs, before they're
   played.
9. A copy has exactly its original's signs and weather, in every district and winter that they share.
10. Every tögrög of the fund is accounted for: it's still there, or it bought hay that a household got,
    at that month's price. The fund is never overdrawn.
11. A household gets aid at most once an autumn, only when it's due, and as much as any other that's due
    in that turn.
12. The replay without aid differs from the real winter only by that autumn's aid, and by what follows
    from it.
13. A household never sells more hay than it has, and gets exactly 300 for each kilogram.
14. Only its own herder sells a household's hay, and a sale is never taken back.
15. Only the clean-up after a deleted account has the power to act for any member.
16. A household that has been let in winters there, pays for the trek, and has no more say over its home
    pasture that autumn.
17. In the replay without its preparations, a household has just the aid that it would have got by doing
    nothing. One that did nothing gets exactly its own winter back.

## Other rules
- A forecast is the probability of a dzud in one district in the coming winter. The weather alone
  decides that, so a warning that saves the herds isn't scored as wrong.
- Players act in September, October and November. The winter is then resolved in one go, week by week,
  with no moves during it.
- A forecaster who keeps silent is scored as if their last forecast still stood, or at the long-run
  rate if they've issued none. So it doesn't pay to skip the hard districts.
- A request for pasture goes to the herders who live there and haven't been let in elsewhere, and the
  first to answer decides. That answer stands if they then leave. The facilitator may always answer, as
  the district's governor.
- The replay without preparations leaves out that one household's purchases, sales and trek in that
  one autumn. Its earlier winters stay as they were, and so do its neighbors' moves and aid.
- A household that trekked stays at home in that replay, in that winter's weather at home, so that the
  debrief shows what the trek was worth.
- A winter that was finished before rule 17 keeps its replays. In an autumn that had then passed its
  September, the replay without preparations has the aid that the household really got.
- A share of zero isn't that autumn's aid, so the household stays due. One that sells its aid has still
  had it: its `aid_kg` stays, it isn't due again, and the fund gets nothing back.
- In the replay without aid, a household tries the same moves in the same order. A sale is cut to the hay
  that it would have had then, and a purchase to the whole kilograms that it could have paid for. So
  `aid_effect` includes what the money from selling aid did, and can be negative.
- A request that it couldn't have paid for isn't made in that replay, and leaves any earlier one as it
  stood. A later withdrawal is still made, and so removes the earlier one.
- The replay without aid keeps any hay or money that's left from an earlier autumn's aid.
- A delivery's district is where its households were to winter when it went out. That district decides
  whether it was a false alarm, even if they then wintered elsewhere.
- The numbers are invented to make the choices hard, and aren't fitted to Mongolian records. There's one
  kind of animal, roughly a sheep.
- Anyone may sign up, up to 600 an hour from one address.
- A forecaster issues at most one forecast a month for a district, and can't take it back.
- A district counts as warned if the forecaster warned in any month of that autumn.
- Purchases and sales are final. Animals can't be bought, so a herd that's gone stays gone.
- A household has one pasture request at a time. It may withdraw one that's waiting or was refused, or
  ask again after a refusal.
- A trek costs what it did in the month of asking. The money is set aside then, and comes back if the
  request is refused, withdrawn or still unanswered when winter comes.
- A herd starts winter in condition 80, or 70 after a trek, and is home again by September.
- A full pasture has 80 tonnes for each household that lives there, and a reserve has 160. It grows
  back each summer. Each week the herds graze an even part of what's left, as far as the snow allows.
- Each surviving animal earns 5,000 a year. A herd grows by up to 14%, by its condition in spring.
  Half of the hay that's left spoils.
- `worth` is cash, plus 150,000 for an animal and 400 for a kilogram of hay, in the next September.
- Scores and results belong to the seat. An empty seat makes no moves, and whoever takes it next
  carries on from there. A member has one seat in an exercise, and the facilitator can't play.
- An invitation works once, for whoever has its code. A new one for that seat cancels the old.
- Nobody chooses or sees a seed. A new exercise has random winters, unless it's a copy of one that its
  facilitator runs. A `same_winters_as` of null is the same as none.
- An exercise that was saved with a chosen seed keeps its winters, and can be copied. Rules 6 and 8 hold
  of it only as far as that seed is secret.
- A copy takes nothing but the winters, and no reply says that it's a copy or has one.
- Every player sees the forecasts and each district's losses. So they can work out any forecaster's
  score, and the losses of a household that wintered alone. In the same way, the fund's lists can show
  who got aid, who had no animals left, and what aid did for a lone household.
- A write that's repeated under its idempotency key within a day gets its first reply, even if the
  player has since lost their seat, or an older build gave the facilitator a seed in it.
- An exercise's or a district's name has at most 200 bytes, which is 100 Cyrillic letters.
- Deleting an account frees its seats, and deletes the exercises that it ran.
