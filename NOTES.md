# Notes

## Open questions about the spec
SPEC.md is a short brief. These are the readings that were chosen.

- **What is a forecast the probability of?** Of a dzud in one district in the coming winter, decided
  by the weather alone. If it were decided by losses, a warning that saved the herds would be scored
  as wrong.
- **When can players act?** In September, October and November. Waiting brings clearer signs and
  worse prices. The winter is then resolved in one go, week by week, with no moves during it.
- **How is a forecaster who keeps silent scored?** As if their last forecast still stood, or the
  long-run rate if they've issued none. Otherwise it would pay to skip the hard districts.
- **Who is asked to share distant pasture?** The herders who live there. The first of them to answer
  decides. The facilitator may answer too, as the district's governor.
- **What does "without its preparations" leave out?** That one household's hay purchases, sales and
  move in that one autumn. Its earlier winters, and all that its neighbors did, stay as they were.
- **Whose weather does the replay of a trek have?** Every district keeps the weather that it had. A
  household that trekked stays at home in its replay, so it gets that winter's weather at home, and not
  its hosts'. Otherwise the replay couldn't show what the trek was worth. But the two sides of its
  comparison then have different snow and cold: in about half of the dzuds at home, the hosts have none.
  If "exactly the same weather" rules that out, the replay could keep the trek and drop only the trades.
- **May a facilitator choose a seed that's easy to guess?** Yes, and any facilitator gets the same
  winters from it. A player can try about a thousand seeds a second in exercises of their own, until
  one matches the signs or a past winter, and then sees every winter to come. The alternative is to
  allow only random seeds, and let a facilitator reuse the winters of an exercise that they ran.
- **May anyone sign up?** Yes, up to 600 an hour from one address. Each member has a quota, but enough
  accounts could still fill the server. The alternative is a cap on members, or sign-up by invitation.
- **Where do the numbers come from?** They're invented to make the choices hard, and aren't fitted to
  Mongolian records. There's one kind of animal, roughly a sheep.

## Rules that must always hold
1. Exaggerating or playing down a forecast never improves the score that I can expect.
2. In the replay without my preparations, every district has exactly the weather that it had.
3. Herds that share a pasture never eat more than the snow leaves reachable.
4. Every animal is accounted for: it's alive, or it was sold, or it died.
5. I never spend money or sell animals that I don't have, and nobody else makes my moves.
6. No player sees the winter before it comes, and only forecasters see its signs.
7. What has been played stays played: a past forecast or a finished winter is never rewritten.

## Other rules
- A forecaster issues at most one forecast a month for a district, and can't take it back.
- A district counts as warned if the forecaster warned in any month of that autumn.
- Purchases and sales are final. Animals can't be bought, so a herd that's gone stays gone.
- A household has one pasture request at a time. It may withdraw it, or ask again after a refusal.
- A trek costs what it did in the month of asking. The money is set aside then, and comes back if the
  request is refused, withdrawn or still unanswered when winter comes.
- A herd starts winter in condition 80, or 70 after a trek, and is home again by September.
- A full pasture has 80 tonnes for each household that lives there, and a reserve has 160. It grows
  back each summer. Each week the herds graze an even part of what's left, as far as the snow allows.
- Each surviving animal earns 5,000 a year. A herd grows by up to 14%, by its condition in spring.
  Half of the hay that's left spoils.
- `worth` is cash, plus 150,000 for an animal and 400 for a kilogram of hay, in the next September.
- Scores and results belong to the seat. An empty seat makes no moves, and whoever takes it next
  carries on from there. A member has one seat in an exercise, and the facilitator can't play.
- An invitation works once, for whoever has its code. A new one for that seat cancels the old.
- Only the facilitator sees the seed, which is random unless they choose it.
- Every player sees the forecasts and each district's losses. So they can work out any forecaster's
  score, and the losses of a household that wintered alone.
- A write that's repeated under its idempotency key within a day gets its first reply, even if the
  player has since lost their seat.
- An exercise's or a district's name has at most 200 bytes, which is 100 Cyrillic letters.
- Deleting an account frees its seats, and deletes the exercises that it ran.
