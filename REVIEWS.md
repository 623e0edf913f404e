# Reviews

## 2027-01-08, of 475cc4d (after sales of hay)
I found three small bugs. None of them changes a score, a herd or a sum of money.

### What I tried, on the built server
- 150 random exercises with aid, against a separate model: 29,581 moves at and around each limit, 589
  winters and 39 kills. It compared every refusal, household, replay, delivery and score, and differed
  only by bug 1. In another 42,000 districts' winters, 29% were dzuds.
- Extreme and mistyped numbers in every move, odd names and ids, and each read as each kind of caller.
- Repeats, also across a restart, 16 callers selling hay or ending a turn at once, and deleted accounts.
- 50 of the largest exercises in 128 MB, with every seat taken, every forecast issued and trades in each
  turn. No move took over 40 ms. When all 81 players read at once, none waited half a second.
- Data behind a link, a second server on it, and files that were missing or cut short. A cut journal is
  refused after a clean stop. After a kill, the library may start from what's left, and logs that it did.

### Bugs, worst first
1. **The replay without aid loses a refused request for pasture.** Set up Uvs (2 households) and Reserve
   (none), with `"aid": {"fund": 6000000, "hay_kg": 6000}`. In September, Uvs is warned, household 1 asks
   for Reserve, and the facilitator refuses. In November it buys 2,500 kg, sells 5,000 kg and asks again,
   and that's granted. End the turn, and get `…/winters/1/replays/1`.
   - Right: `without_aid.preparations` has September's request, as `refused`. By NOTES.md the second
     request isn't made, and the first owed nothing to aid (rule 12). A copy with no aid, in which the
     household sells the 3,500 kg that it has, does show it.
   - Seen: it has no `pasture_request`, as if the household had never asked. Its numbers are right.
2. **A repeated invitation doesn't get its first reply.** Send `POST …/invitations` with
   `{"role": "herder", "number": 2}` twice, under one `idempotency-key`.
   - Right: 201 with the same code, since NOTES.md says that a repeated write gets its first reply.
   - Seen: 409 `already_done`, so a facilitator who lost the reply has to invite again under a new key.
     This looks deliberate, so it may be NOTES.md that's wrong.
3. **Finished winters take more disk than README.md says.** Play the 50 largest exercises as above.
   - Right: by README.md, about 6 MB with aid.
   - Seen: 14 MB of tables. With the journal and the store's reserve, the data folder took 91 MB. It took
     49 MB after the first exercise.

### For the owner to decide
- **A herder can turn the fund into cash, without ever wintering in a warned district.** With the setup
  of bug 1, warn only Reserve. Household 1 asks for it in September, is let in, and gets 6,000 kg. In
  October it withdraws, which returns the whole cost of the trek, and sells the hay. It's at home with
  3,800,000 in place of 2,000,000, and half of the fund is gone. The rules allow each step. This bears on
  the open question in NOTES.md, of whether aid may be sold.
- **Aid can be shown as a loss.** In the moves of bug 1, a mild winter gave an `aid_effect` of -750,000,
  since the aid is charged with the trek that its sale paid for. That follows from the same open question.
- **A past winter gives the seed away, to a player with enough computers.** README.md names this gap.
  From one district's first winter, as any player sees it, a short C program found the seed of
  test/seed_7, and that gave the second winter's grass, snow and cold. It tried 125 million seeds a second
  on one core. So a chosen seed of up to nine digits falls in seconds. All 2^53 would take a little over
  two years of one core, or a day of a thousand. That's enough for a drill, but perhaps not for winters
  that are reused where the scores matter.

## 2027-01-08, of 7d90b7c (where the review above didn't look)
I found no new bug. The code hasn't changed, so the three above are still open. Bug 2 goes beyond
invitations: repeated under one key, `POST /join` gets 409 `taken`, `POST /login` gets a new token, and
`POST /logout` and `DELETE /me` get 401.

### What I tried, on the built server
- Upgrades of exercises under way from three earlier builds, directly and one after another, after a stop
  and after a kill. All 2,484 replies kept their values, apart from the digits that scores have gained.
  Sessions, invitations and repeats still worked. Older builds refused newer data, and left it whole.
- 80 flipped bits in the journal and a table. Each stopped the start or got 500, and none gave a wrong
  answer. Writes that hit a limit on file size got 507, and no saved turn was lost.
- Six of the largest exercises, with every forecast issued, in 128 MB. 486 reads at once, for all their
  seats, took under a second. Only a flood of the facilitator's `…/scores`, 80 or more, got any 503.
- Paging through 100 exercises, with odd cursors and another member's. Cyrillic logins, misspelt and
  doubled fields, and one key used for another body, route or member.
- Canceled and used invitations, unseating, a deleted member's name taken again, and a kill just after
  deleting a large account. README.md's example runs as it's printed.
- The signs of 210,000 districts' winters. Each sign gets better every month. Snow is the best in October
  and November, as README.md says, and in September the grass is about as good.

### For the owner to decide
The first three use the winters of test/seed_7, with Uvs (2 households), Zavkhan (1) and Reserve (none).
- **The debrief can praise a trek that did harm.** NOTES.md names this gap: the replay leaves out aid
  that the household missed by trekking. With `"aid": {"fund": 9000000, "hay_kg": 6000}`, as README.md
  suggests, warn only Uvs in September, and let household 1 into Zavkhan in that turn. It loses 132
  animals, and its `effect` is 17 deaths avoided and 1,835,000 gained. But in a copy where it does nothing,
  it gets the aid and loses 127. So the trek really cost it 5 animals and 1,575,000, and no reply says so.
- **A herder can wait for November's forecast, and still trek at September's price.** Household 1 is let
  into Reserve in September for 800,000. If it withdraws in November, it gets all of that back, and the
  debrief shows no request. So it pays to book at once, whether or not there's an early warning.
- **A host's refusal can be undone by a neighbor who has left.** Household 1 is let into Reserve.
  Household 3 asks for Uvs, and household 2 refuses. It asks again, and household 1 grants that. Household
  2 alone bears the cost, the refusal is no longer shown, and the facilitator can't overrule the grant.
- **One address can fill a 128 MB server in about six seconds.** README.md names this gap. It took 130
  accounts, well within the limit on sign-ups, and 4,945 unplayed exercises with the longest names. New
  exercises then got 507, and in another run sign-ups got 503 from 4,550 on. A small drill that was under
  way carried on, also after a restart. No route lets an operator remove such accounts.
