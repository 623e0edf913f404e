# Before the Hard Winter

A dzud is a severe Mongolian winter, in which snow, ice and a poor summer's grass leave livestock to
starve. This program is an HTTP service on which a warning team can rehearse for one, by playing an
exercise that lasts several winters. There are three roles:

- **Forecasters** read noisy signs each autumn. They give each district's probability of a dzud, and
  choose when to warn.
- **Herders** each have a household. They choose whether to prepare, by trading hay, selling animals or
  trekking to another district's pasture.
- **The facilitator** sets the exercise up, ends each turn and leads the debrief.

The service plays each winter week by week, and the herds that are left go on into the next one. For the
debrief, it scores each forecaster, and replays each household's winter without its preparations. An
exercise may also have a limited fund, from which warnings release hay.

## Running it

    stet build
    tmp/main

The server listens on http://127.0.0.1:8080 and saves to the folder data/. The variables `HOST`, `PORT`
and `DATA` change those, and `HOSTS` lists the names that it answers to. Give it at least 128 MB of
memory. The data folder starts at about 50 MB, and reached about 100 MB with 50 of the largest exercises
with aid.

**Back up the data before you upgrade,** by stopping the server and copying that folder. A newer build
opens older data, but an older build refuses newer data.

The service is meant for a team's own network. Anyone who can reach it may sign up, and enough accounts
could fill it.

## Playing one winter

Run this in another shell, with a server on which nobody has signed up yet. It needs curl and Python.

```sh
url=http://127.0.0.1:8080
field() { python3 -c "import json, sys; print(json.load(sys.stdin)['$1'])"; }
join() { curl -s $url/join --json '{"name": "'$1'", "password": "a long password"}' | field token; }
get() { curl -s -H "Authorization: Bearer $1" "$url$2"; echo; }
post() { curl -s -H "Authorization: Bearer $1" "$url$2" --json "$3"; echo; }
fay=$(join fay) oyun=$(join oyun) bat=$(join bat)

# Fay sets up an exercise, and gives each player the code for a seat.
drill=/exercises/$(post $fay /exercises '{"name": "Drill", "winters": 3, "districts":
  [{"name": "Uvs", "households": 2}, {"name": "Reserve", "households": 0}]}' | field id)
post $oyun /seats "$(post $fay $drill/invitations '{"role": "forecaster", "number": 1}')"
post $bat /seats "$(post $fay $drill/invitations '{"role": "herder", "number": 1}')"

# In September, Oyun warns and Bat acts.
get $oyun $drill/signs
post $oyun $drill/forecasts '{"turn": 1, "district": 1, "percent": 65, "warning": true}'
get $bat $drill/forecasts
post $bat $drill/sales '{"turn": 1, "animals": 40}'
post $bat $drill/hay '{"turn": 1, "kg": 12000}'

# The end of November brings the winter.
for turn in 1 2 3; do post $fay $drill/advance '{"turn": '$turn'}'; done
get $fay $drill/scores
get $fay $drill/winters/1/replays
```

Each exercise has its own random weather, so your results will vary. The replies below are from a run in
which Uvs had a dzud and the reserve didn't.

### Reading the score

```json
{"scores": [{"forecaster": 1, "brier": 0.10625000, "silent_brier": 0.29000000,
  "dzuds_warned": 1, "dzuds_missed": 0, "false_alarms": 0, "marks": [
    {"winter": 1, "district": 1, "was_dzud": true, "percents": [65, 65, 65], "squared_error": 3675,
     "first_warning": "september"},
    {"winter": 1, "district": 2, "was_dzud": false, "percents": [30, 30, 30], "squared_error": 2700}]}]}
```

`brier` is Oyun's mean squared error, or Brier score. It runs from 0 to 1, and lower is better.
`silent_brier` is what she would have scored by saying nothing, so that's the one to beat.

The `marks` show where the score came from. She's marked on every district in September, October and
November, so it doesn't pay to skip the hard ones. A forecast stands until the next, and the usual rate of
30% stands before the first. She was 35 points off for Uvs and 30 for the reserve, so her score is the mean
of 0.35² and 0.3². Her warnings are counted in `dzuds_warned`, `dzuds_missed` and `false_alarms`, but they
don't change the score.

### Reading the replay

```json
{"households": [
  {"household": 1, "preparations": {…}, "died": 0, "effect": {"deaths_avoided": 127, "worth_gained": 15706200}},
  …]}
```

`effect` compares a household's real winter with a replay in the same weather, in which it stayed at home
and did nothing. Bat lost no animals, and would have lost 127 without his preparations. By the next
September, his animals, hay and cash were worth 15,706,200 tögrög more than they would have been. Either
number can be negative, and in a mild winter preparing usually costs more than it saves. Nobody played
household 2, so its effect is zero. `get $fay $drill/winters/1/replays/1` shows both of Bat's winters, week
by week.

## How it plays

Each winter has three turns before it: September, October and November. The signs get clearer each
month, and the prices get worse. Nobody moves during the winter. Money is in tögrög.

| | September | October | November |
|-|-:|-:|-:|
| Buy a kilogram of hay | 500 | 625 | 800 |
| Sell a kilogram of hay | 300 | 300 | 300 |
| Sell an animal | 120,000 | 100,000 | 75,000 |
| Trek to another district | 800,000 | 1,100,000 | 1,500,000 |

- **A household** starts with 200 animals, 1,000 kg of hay and 2,000,000 in cash. An animal eats about
  10 kg a week for 20 weeks. Hay makes up what the pasture lacks, while it lasts. A hungry herd loses
  condition, and animals die once that's below 40 out of 100. A week that a herd begins with no animals
  shows no `condition`.
- **Hay can be sold** and bought again as often as a herder likes, and the money can be spent at once.
  Selling more than the household has gets 409 `too_little_hay`. `preparations` has that autumn's
  `hay_sold_kg` and `hay_income`, and a sale doesn't lower `hay_bought_kg` or `hay_cost`.
- **A pasture** is shared equally by all the animals on it. Selling helps your neighbors, and a guest
  costs its hosts. A district with no households is a reserve.
- **A granted trek is final,** even within its turn. Withdrawing it gets 409 `already_granted`. For the
  rest of that autumn its herder answers no requests, and gets 403 `wrong_seat`.
- **A dzud** is a winter with at least six weeks in which the grass that can be reached is 30% of a
  full pasture's or less. The weather alone decides that, so a warning that saves the herds is still
  right. About 30% of winters are dzuds. Little grass, much snow and cold are the signs of one, and from
  October the snow outlook is the best of them.

NOTES.md has the finer rules, and the open questions.

## Early aid

To make a warning cost something, set the exercise up with `aid`. Its `fund` (1 to 10,000,000,000
tögrög) serves every winter, and is never refilled. Its `hay_kg` (1 to 50,000) is for each household.
Try 6,000 kg, and a fund of a million for each household and winter. For the drill above, that's
`"aid": {"fund": 6000000, "hay_kg": 6000}`.

- **Aid goes out when the facilitator ends a turn,** and the fund buys it at that month's price.
  November's arrives before the winter.
- **A household is due aid** if it has animals, has had none this autumn, and its `winters_in` is a
  district that any forecaster has warned this autumn. That may be a reserve. `percent` plays no part.
- **Each gets `hay_kg`.** If the fund can't cover that, all who are due get the most whole kilograms
  that it can pay for, which may be none. The hay is then the household's own, wherever it goes. Its
  view and its winter show that autumn's `aid_kg`.
- **`without_preparations` has the aid that the household would have got by doing nothing,** which may be
  more than it really got, or less. It's worked out turn by turn, from the fund as the autumn began and
  the real warnings. The other households count with the animals and `winters_in` that they really had as
  each turn ended. In the replayed winter they keep their real moves and aid, even if their shares would
  have changed, so that replay may have more hay than the fund could have bought.
- **`without_aid`** is the household's part in a winter in which nobody got that autumn's aid, and
  `aid_effect` compares the real winter with that one.
- **Aid can be sold,** like any other hay. In `without_aid`, the household then makes each of its moves
  only as far as it could have. So it may sell less, buy less, or stay at home for want of the trek's
  cost.

`GET …/aid` shows `fund`, `hay_kg`, `spent`, `left` and two lists:
- `deliveries`, in order of turn and then district: `winter`, `month`, `district`, `warned_by` (the
  forecasters who had warned it by then), `households` (how many), `kg_each` and `cost`.
- `winters`, for those that are finished: `winter`, `spent`, `spent_on_false_alarms` (deliveries to
  districts that then had no dzud), `households_missed` (those that took animals into a dzud with no
  aid) and `deaths_avoided`.

Without `aid`, that route gets 404 `not_found`, and the other replies leave out their fields about aid.
A copy takes `aid` only from its own body.

## Routes

Sign up with `POST /join` or log in with `POST /login`, each with a `name` and a `password`, and send
the token as a bearer. `POST /logout` and `DELETE /me` end a session and an account. Below, `…` is
`/exercises/:id`. Districts, households, forecasters, winters and turns are numbered from 1. Each move
names the current `turn`, which `GET …` shows. An error has a code in `error`, and a `message`.

| Route | Who | Body, or what it shows |
|-|-|-|
| `POST /exercises` | any member | `name`, `districts`, and optionally `winters` (3), `forecasters` (1), `aid`, `same_winters_as` |
| `GET /exercises` | any member | Their exercises, in pages of `?limit=` (1 to 200, or 50 by default). Pass `next` as `?from=` for more |
| `POST /seats` | any member | `code` |
| `GET …` | players | The turn, the prices, the districts and the caller's seat |
| `DELETE …` | facilitator | |
| `POST …/invitations` | facilitator | `role` (`forecaster` or `herder`), `number` |
| `GET …/players` | players | Who has each seat |
| `DELETE …/players/:member` | facilitator, that player | |
| `POST …/advance` | facilitator | `turn` |
| `GET …/signs` | facilitator, forecasters | This autumn's signs so far |
| `POST …/forecasts` | forecasters | `turn`, `district`, `percent`, and optionally `warning` |
| `GET …/forecasts` | players | This autumn's forecasts |
| `GET …/households/:number` | facilitator, its herder | What it has, and has done this autumn |
| `POST …/hay` | herders | `turn`, `kg` |
| `POST …/hay-sales` | herders | `turn`, `kg` |
| `POST …/sales` | herders | `turn`, `animals` |
| `POST …/pasture-requests` | herders | `turn`, `district` |
| `POST …/pasture-withdrawals` | herders | `turn` |
| `GET …/pasture-requests` | players | Who has asked, with how many animals |
| `POST …/pasture-answers` | facilitator, that district's herders who haven't left | `turn`, `household`, `district`, `granted` |
| `GET …/winters/:winter` | players | Each district's weather, grazing and losses, and the forecasts |
| `GET …/winters/:winter/households/:number` | facilitator, its herder | Its winter, week by week |
| `GET …/winters/:winter/replays` | facilitator | What preparing, and any aid, did for each household |
| `GET …/winters/:winter/replays/:number` | facilitator | One household's winter, with and without |
| `GET …/scores` | facilitator, forecasters | Every score, or a forecaster's own |
| `GET …/aid` | players | The fund, its deliveries and what they did |

An exercise has up to 10 winters, 21 districts, 60 households and 20 forecasters, and a member may run
50 exercises, including copies.

### Retrying a write

To make a write safe to retry, send an `idempotency-key` header. A repeat under that key within a day gets
the first reply and changes nothing, even if the player has since lost their seat. These are the exceptions:

| Route | What a repeat gets |
|-|-|
| `POST …/invitations` | It gets 409 `already_done`, and the first code still works. If you lost that code, invite again under a new key |
| `POST /join` | It gets 409 `taken`, so log in instead |
| `POST /login` | It gets another token |
| `POST /logout` and `DELETE /me` | They get 401, since the session has ended |

## Using the same winters again

A new exercise gets random winters, from a seed that nobody chooses or sees. To try some winters alone
and then give them to one team after another, pass the id of an exercise that you run as
`same_winters_as`. That one may be unplayed, under way or finished, and may itself be a copy.

Each district number and winter number that the two share has the same signs, grass and weather. The
rest of the setup comes from the new body, which may have more districts and winters, or fewer. No
seats, moves or results are copied, and the two are separate from then on. A forecaster or herder of
the named exercise gets 403 `wrong_seat`, and any other member gets 404 `not_found`.

- Winters can't be passed to another facilitator or another server.
- They're gone once every exercise that has them is deleted.
- Someone who has played them before knows them.
- An exercise that was saved when seeds could be chosen keeps its winters. If its seed was shared or is
  easy to guess, they aren't secret, in it or in a copy. Use new winters where the scores matter.

## What's proved, and what's only tested

What's proved holds for every input, while what's tested is known only for the cases that were tried.
`stet prove --thorough` checks the first, and `stet test --thorough --scripts` the second. The proofs take
the library that stores the data on trust, and say nothing of a request that ends in a panic.

The headings below have the numbers of the rules in NOTES.md. Three things are **only tested for every
rule:**
- The routes pass the rules the right values, accept fair moves and show the answers.
- A household takes the right hay and cash through the winter. The proofs count them in autumn, but not
  from there to the next September. So tests alone show that sold hay isn't fed or given back, and that
  spent money stays spent.
- The replays that are saved are made from the real winter's households and weather, and reach its report
  unchanged.

### 1. Honest forecasts score best
**Proved:** Each district is marked in each month on the latest forecast by then, and the score is the mean
of the errors. If you believe in a whole percentage and say another, you can expect a worse score, even
after rounding. For a belief between two percentages, the nearer one is better before rounding.

**Only tested:** Tests cover which winters are dzuds, `silent_brier` and the counts of warnings.

### 2. The replay without preparations is a fair comparison
**Proved:** Every district has the same weather and grass. The household stays at home and does nothing,
and its neighbors keep their moves and aid. The aid that's worked out for it is what the fund would really
have given it for doing nothing, with the same warnings and the others' animals and camps as they were. A
household that did nothing gets exactly its own winter back, given that aid.

**Only tested:** Tests show that the replayed winter is handed the aid that was worked out. They also cover
the one exception, for an autumn that an older build began, which NOTES.md gives.

### 3. Herds eat only what the snow leaves reachable
**Proved:** A herd has the weather and grass of the district where it camps. Each week it grazes its share
of what can be reached, or what it needs in that cold, whichever is less. The herds' grazing adds up to what
the pasture lost, which is no more than the snow left reachable. No grass is eaten twice.

**Only tested:** Tests cover the size of a pasture.

### 4. Every animal is accounted for
**Proved:** Each week's count is the last one less its deaths. From one September to the next, a
household's animals plus those born equal those sold, those that died and those that are left.

**Only tested:** Tests cover a herd's condition, how many animals die or are born, and `worth`.

### 5. Players make only their own moves, with what they have
**Proved:** Only its herder trades for a household, or makes or withdraws its request, and only at that
month's prices. Only a host or the facilitator answers a request, once. A forecast comes from its own
forecaster, for the current month. No household sells animals or hay, or spends money, that it doesn't have,
even in a replay. It can sell any hay that it has, for exactly 300 a kilogram, which is less than hay ever
costs.

**Only tested:** Tests cover the other prices, and show that a move out of turn is refused.

### 6. Nobody sees a winter before it comes
**Proved:** No move's result or refusal depends on the seed, from which the winters are drawn. Of all that
a route can ask of an exercise today, only four things do: reading the seed, making a copy, asking for the
signs and ending November. No route reads a saved seed or draws the weather itself. Only the facilitator
makes a copy or ends a turn. A herder never gets the signs, and they stop at the current month. A new
exercise's seed is drawn at random out of 2^53, or is that of an exercise that its facilitator already runs.

**Only tested:** Tests show that no reply has a seed or says that an exercise is a copy. They compare two
seeds' whole replies on every route in each month of the first autumn, for a herder, and for a forecaster
who has seen the same signs. They compare a herder's second autumn, their pasture requests after September,
and the fund and their aid, on a list of routes.

**Not covered:** Nothing checks what the time taken by a reply gives away. And a player with enough
computers could find the seed, by searching for one that gives a past winter or the signs. Trying all 2^53
would take a little over two years of one core, or a day of a thousand.

### 7. What has been played stays played
**Proved:** A trade or a forecast is never changed or taken back, and the setup and the seed never change.
Only the facilitator ends a turn, one at a time. A winter's report has the forecasts and preparations as
they stood, and the next autumn starts from it. It stays as it is until the facilitator deletes the exercise.

**Only tested:** Tests show that crashes and simultaneous moves lose or repeat nothing, and that exercises
which earlier builds saved keep their results and play on.

### 8. A copy has its original's winters
**Proved:** The two have the same signs, grass and weather in every district and winter that they share,
whatever else differs in their setups and moves.

**Only tested:** Tests show that the route makes a copy when it's asked to, of the exercise that was named.

### 9. Every tögrög of the fund is accounted for
**Proved:** The fund changes only as a turn ends, and is never below zero. It falls by just that month's
price of the hay that households gained, which is what the new deliveries cost in all. No delivery is
rewritten.

**Only tested:** Tests cover the order and the details of the deliveries that are shown, and each winter's
totals.

### 10. Aid goes equally to the households that are due
**Proved:** Only a household that's due gets aid, at most once an autumn. If one that's due gets any, they
all get the same. It's never taken back, and the winter's report has it. The share that the fund works out
is `hay_kg`, or else the most that it can buy for them all.

**Only tested:** Tests show that ending a turn sends that share, with the exercise's own `hay_kg`.

### 11. The replay without aid lacks only the aid, and what followed from it
**Proved:** It has the same weather and grass. A household keeps all its moves, unless it got aid and sold
more hay than it began the autumn with. Then it trades only as much hay as it could have at the time, and
asks for pasture only if it could have paid. If it couldn't, any earlier request stays as it stood.

**Only tested:** Tests show that such a household's request gets the same answer, or is withdrawn when the
real one is. They also cover `aid_effect`.

### 12. A granted trek is final
**Proved:** The request stays as it is, with its cost, and is in the winter's report. The household winters
in that district, and its herder answers no more requests that autumn.

**Only tested:** Tests show that the cost is still missing from its cash after the winter.

### 13. Only the clean-up after a deleted account can act for any member
**Proved:** The compiler checks that no other code has that power, and that it's used only to run the
library's clean-up.

**Only tested:** Tests cover what the clean-up deletes.

### The signs
**Proved:** A district's signs are those of the winter that's then played there. The signs of grass and
cold can be wrong only by a set margin, which narrows each month.

**Only tested:** Tests cover how well the snow outlook does.

### Seats, and the rest
**Proved:** Only an exercise's players change it, and only its facilitator invites.

**Checked on every write, but not proved:** Seats are taken by invitation, only the facilitator unseats
another player, and a member runs at most 50 exercises.

**Only tested:** Tests show who may see households, scores and replays, and that teams are kept apart. They
also cover what a new exercise starts with, repeated writes, the weeks that show no `condition`, the
server's memory and the game's balance.
