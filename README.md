# Before the Hard Winter

An HTTP service for rehearsing dzud warnings. Forecasters read noisy signs and issue probabilities.
Herders decide whether to trade hay, sell animals or ask for another district's pasture. The service
then plays the winter week by week, and the herds that are left go on into the next one. The
facilitator gets each forecaster's score, and each household's winter with and without its
preparations. An exercise may also have a limited fund, from which warnings release hay.

## Running it

    stet build
    tmp/main

It listens on http://127.0.0.1:8080 and saves to data/. `HOST`, `PORT` and `DATA` change those, and
`HOSTS` lists the names that it answers to. Finished winters stay on disk, and take about 4 MB for a
member who has played 50 of the largest exercises, or up to half as much again with aid. Give the server
at least 128 MB of memory.

The service is meant for a team's own network. Anyone who can reach it may sign up, and enough accounts
could fill it.

## One winter

```sh
url=http://127.0.0.1:8080
field() { python3 -c "import json, sys; print(json.load(sys.stdin)['$1'])"; }
join() { curl -s $url/join --json '{"name": "'$1'", "password": "a long password"}' | field token; }
get() { curl -s -H "Authorization: Bearer $1" "$url$2"; echo; }
post() { curl -s -H "Authorization: Bearer $1" "$url$2" --json "$3"; echo; }
fay=$(join fay) oyun=$(join oyun) bat=$(join bat)

# Fay sets up an exercise, and gives each player the code for a seat.
drill=/exercises/$(post $fay /exercises '{"name": "Drill", "winters": 3, "districts":
  [{"name": "Uvs", "households": 2}, {"name": "Reserve", "households": 0}]}' | field id)
post $oyun /seats "$(post $fay $drill/invitations '{"role": "forecaster", "number": 1}')"
post $bat /seats "$(post $fay $drill/invitations '{"role": "herder", "number": 1}')"

# In September, Oyun warns and Bat acts.
get $oyun $drill/signs
post $oyun $drill/forecasts '{"turn": 1, "district": 1, "percent": 65, "warning": true}'
get $bat $drill/forecasts
post $bat $drill/sales '{"turn": 1, "animals": 40}'
post $bat $drill/hay '{"turn": 1, "kg": 12000}'

# The end of November brings the winter.
for turn in 1 2 3; do post $fay $drill/advance '{"turn": '$turn'}'; done
get $fay $drill/scores
get $fay $drill/winters/1/replays
```

## How it plays

Each winter has three turns before it: September, October and November. The signs get clearer each
month, and the prices get worse. Money is in tögrög.

| | September | October | November |
|-|-:|-:|-:|
| Buy a kilogram of hay | 500 | 625 | 800 |
| Sell a kilogram of hay | 300 | 300 | 300 |
| Sell an animal | 120,000 | 100,000 | 75,000 |
| Trek to another district | 800,000 | 1,100,000 | 1,500,000 |

- **A household** starts with 200 animals, 1,000 kg of hay and 2,000,000 in cash. An animal eats about
  10 kg a week for 20 weeks. Hay makes up what the pasture lacks, while it lasts. A hungry herd loses
  condition, and animals die once that's below 40 out of 100. A week that a herd begins with no animals
  shows no `condition`.
- **Hay can be sold** and bought again as often as a herder likes, and the money can be spent at once.
  Selling more than the household has gets 409 `too_little_hay`. `preparations` has that autumn's
  `hay_sold_kg` and `hay_income`, and a sale doesn't lower `hay_bought_kg` or `hay_cost`.
- **A pasture** is shared equally by all the animals on it. Selling helps your neighbors, and a guest
  costs its hosts. A district with no households is a reserve.
- **A granted trek is final,** even within its turn. Withdrawing it gets 409 `already_granted`. For the
  rest of that autumn its herder answers no requests, and gets 403 `wrong_seat`.
- **A dzud** is a winter with at least six weeks in which the grass that can be reached is 30% of a
  full pasture's or less. About 30% of winters are dzuds. Little grass, much snow and cold are its
  signs, and the snow outlook is the best of them.
- **A score** is the mean squared error (Brier score) of the forecast that stood in each district in
  each month, from 0 to 1, to eight decimal places. Lower is better, and `silent_brier` is the one to
  beat. `warning` is a separate flag, which is counted but not scored, and releases any aid.

NOTES.md has the finer rules, and the open questions.

## Early aid

To make a warning cost something, set the exercise up with `aid`. Its `fund` (1 to 10,000,000,000
tögrög) serves every winter, and is never refilled. Its `hay_kg` (1 to 50,000) is for each household.
Try 6,000 kg, and a fund of a million for each household and winter. For the drill above, that's
`"aid": {"fund": 6000000, "hay_kg": 6000}`.

- **Aid goes out when the facilitator ends a turn,** and the fund buys it at that month's price.
  November's arrives before the winter.
- **A household is due aid** if it has animals, has had none this autumn, and its `winters_in` is a
  district that any forecaster has warned this autumn. That may be a reserve. `percent` plays no part.
- **Each gets `hay_kg`.** If the fund can't cover that, all who are due get the most whole kilograms
  that it can pay for, which may be none. The hay is then the household's own, wherever it goes. Its
  view and its winter show that autumn's `aid_kg`.
- **`without_preparations` has the aid that the household would have got by doing nothing,** which may be
  more than it really got, or less. It's worked out turn by turn, from the fund as the autumn began and
  the real warnings. The other households count with the animals and `winters_in` that they really had as
  each turn ended. In the replayed winter they keep their real moves and aid, even if their shares would
  have changed, so that replay may have more hay than the fund could have bought.
- **`without_aid`** is the household's part in a winter in which nobody got that autumn's aid, and
  `aid_effect` compares the real winter with that one.
- **Aid can be sold,** like any other hay. In `without_aid`, the household then makes each of its moves
  only as far as it could have. So it may sell less, buy less, or stay at home for want of the trek's
  cost.

`GET …/aid` shows `fund`, `hay_kg`, `spent`, `left` and two lists:
- `deliveries`, in order of turn and then district: `winter`, `month`, `district`, `warned_by` (the
  forecasters who had warned it by then), `households` (how many), `kg_each` and `cost`.
- `winters`, for those that are finished: `winter`, `spent`, `spent_on_false_alarms` (deliveries to
  districts that then had no dzud), `households_missed` (those that took animals into a dzud with no
  aid) and `deaths_avoided`.

Without `aid`, that route gets 404 `not_found`, and the other replies leave out their fields about aid.
A copy takes `aid` only from its own body.

## Routes

Sign up with `POST /join` or log in with `POST /login`, each with a `name` and a `password`, and send
the token as a bearer. `POST /logout` and `DELETE /me` end a session and an account. Below, `…` is
`/exercises/:id`. Districts, households, forecasters, winters and turns are numbered from 1. Each move
names the current `turn`, which `GET …` shows. A write may have an `idempotency-key` header, so that
it's safe to retry. An error has a code in `error`, and a `message`.

| Route | Who | Body, or what it shows |
|-|-|-|
| `POST /exercises` | any member | `name`, `districts`, and optionally `winters` (3), `forecasters` (1), `aid`, `same_winters_as` |
| `GET /exercises` | any member | Their exercises. Pass `next` as `?from=` for more |
| `POST /seats` | any member | `code` |
| `GET …` | players | The turn, the prices, the districts and the caller's seat |
| `DELETE …` | facilitator | |
| `POST …/invitations` | facilitator | `role` (`forecaster` or `herder`), `number` |
| `GET …/players` | players | Who has each seat |
| `DELETE …/players/:member` | facilitator, that player | |
| `POST …/advance` | facilitator | `turn` |
| `GET …/signs` | facilitator, forecasters | This autumn's signs so far |
| `POST …/forecasts` | forecasters | `turn`, `district`, `percent`, and optionally `warning` |
| `GET …/forecasts` | players | This autumn's forecasts |
| `GET …/households/:number` | facilitator, its herder | What it has, and has done this autumn |
| `POST …/hay` | herders | `turn`, `kg` |
| `POST …/hay-sales` | herders | `turn`, `kg` |
| `POST …/sales` | herders | `turn`, `animals` |
| `POST …/pasture-requests` | herders | `turn`, `district` |
| `POST …/pasture-withdrawals` | herders | `turn` |
| `GET …/pasture-requests` | players | Who has asked, with how many animals |
| `POST …/pasture-answers` | facilitator, that district's herders who haven't left | `turn`, `household`, `district`, `granted` |
| `GET …/winters/:winter` | players | Each district's weather, grazing and losses, and the forecasts |
| `GET …/winters/:winter/households/:number` | facilitator, its herder | Its winter, week by week |
| `GET …/winters/:winter/replays` | facilitator | What preparing, and any aid, did for each household |
| `GET …/winters/:winter/replays/:number` | facilitator | One household's winter, with and without |
| `GET …/scores` | facilitator, forecasters | Every score, or a forecaster's own |
| `GET …/aid` | players | The fund, its deliveries and what they did |

An exercise has up to 10 winters, 21 districts, 60 households and 20 forecasters, and a member may run
50 exercises, including copies.

## Using the same winters again

A new exercise gets random winters, from a seed that nobody chooses or sees. To try some winters alone
and then give them to one team after another, pass the id of an exercise that you run as
`same_winters_as`. That one may be unplayed, under way or finished, and may itself be a copy.

Each district number and winter number that the two share has the same signs, grass and weather. The
rest of the setup comes from the new body, which may have more districts and winters, or fewer. No
seats, moves or results are copied, and the two are separate from then on. A forecaster or herder of
the named exercise gets 403 `wrong_seat`, and any other member gets 404 `not_found`.

- Winters can't be passed to another facilitator or another server.
- They're gone once every exercise that has them is deleted.
- Someone who has played them before knows them.
- An exercise that was saved when seeds could be chosen keeps its winters. If its seed was shared or is
  easy to guess, they aren't secret, in it or in a copy. Use new winters where the scores matter.

## What's proved, and what's tested

The numbers are those of the rules in NOTES.md.

Proved of the rules of play, in src/game/:
- **A lie worsens the score that a forecaster is shown (1).** There's a mark for each district in each
  winter, each month is marked on the latest forecast by then, and the score is the mean of the errors.
  If you believe in a whole percentage for one district's winter and say another, in any of its months,
  you can expect a worse score, even after rounding. For a belief between two percentages, the nearer
  one is proved better only before rounding. Which winters are dzuds, `silent_brier` and the counts of
  warnings are only tested.
- **A herd gets the weather and grass of the district where it camps (2).** Each week it grazes its
  share of what can be reached there, or what it needs in that cold, whichever is less.
- **The replay without preparations has the same weather (2),** and the same grass, in every district.
  In it the household does nothing, and its neighbors have the same moves and aid as before. A household
  that did nothing gets exactly its own winter back, given its own aid. One that trekked is replayed at
  home, in that district's weather.
- **The aid that's worked out for that replay is what doing nothing would have got (2).** It's what the
  same fund really gives the household in an autumn in which it makes no move, and the warnings and the
  others' animals and camps are as they were in each turn. So one that did nothing has its own aid. That
  the winter is handed this amount is only tested, against autumns that are played again without each
  household's moves.
- **The replay without aid lacks only the aid, and what followed from it (11).** It has the same weather
  and grass. A household keeps all its moves, unless it got aid and sold more hay than it began the autumn
  with. Then it trades only as much hay as it could have at the time, and asks for pasture only if it
  could have paid. If it couldn't, any earlier request stays as it stood. That such a household's request
  gets the same answer, or is withdrawn when the real one is, is only tested.
- **Each household that's due gets `hay_kg`, or else the most that the fund can buy for them all (10).**
  That ending a turn does this, with the exercise's own `hay_kg`, is only tested, against a plain model.
- **Herds never eat more than the snow leaves reachable (3).** In each week, the grazing reported for
  the households that camped in a district adds up to what its pasture is reported to have lost. That's
  no more than the week's snow left reachable, and no grass is eaten twice.
- **Every animal is accounted for (4).** Each week's count is the last one less its deaths. From one
  September to the next, a household's animals plus those born equal those sold, those that died and
  those that are left.
- **No household sells animals or hay, or spends money, that it doesn't have (5),** even in a replay.
- **A sale of hay fetches exactly 300 a kilogram (5),** which is less than hay ever costs. A household
  can sell any that it has, and at once has that much less.
- **A district's signs are those of the winter that's then played there.** The signs of grass and cold
  can be wrong only by a set margin, which narrows each month. How well the snow outlook does is only
  tested.
- **A copy has its original's signs, grass and weather (8),** in every district and winter that they
  share, whatever else differs in their setups and moves. That the route makes a copy when it's asked
  to, and of the exercise that was named, is only tested.

Those rules share two gaps, which are only tested:
- **The hay and cash that a household takes through the winter.** The proofs count them in autumn, but
  not from there to the next September. So tests alone show that sold hay isn't fed or given back, and
  that spent money stays spent. They also cover the size of a pasture, a herd's condition, how many
  animals die or are born, and `worth`.
- **The replays that are saved:** that they're made from the real winter's households and weather, and
  reach its report unchanged.

Proved of every write that any route can make, and checked again on each one (src/fair_play.stet and
src/state_rules.stet):
- **Nobody else makes my moves (5).** In autumn, only its herder trades for a household, or makes or
  withdraws its request, and only at that month's prices. Only a host or the facilitator answers a
  request, once. A forecast comes from its own desk, for the current month. The prices themselves are
  only tested, apart from what hay fetches.
- **A granted trek is final (12).** The request stays as it is, with its cost, and is in the winter's
  report. The household's herder answers no more requests that autumn. That the cost is still missing
  from its cash after the winter is only tested.
- **What has been played stays played (7).** A trade or a forecast is never changed or taken back, and
  the setup and the seed never change. Only the facilitator ends a turn, one at a time. A winter's
  report has the forecasts and preparations as they stood, the next autumn starts from it, and it stays
  as it is until the facilitator deletes the exercise.
- **Every tögrög of the fund is accounted for (9).** It changes only as a turn ends, and is never
  below zero. It falls by just that month's price of the hay that households gained, which is what the
  new deliveries cost in all. No delivery is rewritten.
- **Aid goes only to households that are due, equally, and at most once an autumn (10).** If one that's
  due gets any, they all do. It's never taken back, and the winter's report has it.
- Only an exercise's players change it, and only its facilitator invites.

Proved of the coming winter (6), in any month of any year:
- **No move's result or refusal depends on the seed,** from which the winters are drawn. A route can
  learn of the coming winter in just four ways: by reading the seed, making a copy, asking for the signs
  or ending November. The proof covers all else that it can ask of an exercise today, as listed in
  src/game/secrecy.stet.
- **No route gets a saved seed, only the facilitator makes a copy or ends a turn, and a herder never
  gets the signs.** The signs stop at the current month. The compiler checks that no other code asks for
  the seed, a copy or the signs, ends a turn even without saving it, or draws the weather.
- **Nobody chooses a new exercise's winters.** Its seed was drawn for it at random, out of 2^53, or is
  that of an exercise that its facilitator already runs.
- This says nothing of how long replies take, or of working the seed out from the signs or from past
  winters. REVIEWS.md has what a search for the seed would cost.

Checked by the compiler (package.stet, src/main.stet and src/accounts.stet): **only the clean-up after a
deleted account has the power to act for any member (13).** It can use that power only to run the
library's clean-up. What that deletes is only tested.

Checked on every write, but not proved: seats are taken by invitation, only the facilitator unseats
another player, and a member runs at most 50 exercises.

Only tested:
- That the routes pass the rules the right values, accept fair moves and show the answers, and what a
  new exercise starts with.
- The order and the details of the deliveries that are shown, `aid_effect`, and each winter's totals
  of aid.
- Who may see households, scores and replays, and that teams are kept apart.
- That whole replies give nothing of the weather away. Two seeds are compared on every route in each
  month of the first autumn, for a herder, and for a forecaster who has seen the same signs. A herder's
  second autumn, their pasture requests after September, and the fund and their aid, are compared on a
  list of routes.
- That no reply shows a seed or says that an exercise is a copy, and that an exercise saved with a
  chosen seed keeps its winters.
- That an exercise saved before hay could be sold keeps its results, and takes sales.
- That an exercise saved before treks were final keeps its finished winters' numbers, and plays on.
- That a week which a herd begins with no animals shows no condition.
- That a move out of turn is refused, and that finished winters don't fill the server's memory.
- That simultaneous moves and crashes lose or repeat nothing, and the game's balance.
