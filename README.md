# defrost

This command helps a refrigeration engineer choose when a supermarket's chilled display cases should
defrost.

Moisture from the store's air freezes on each case's cooling coil, and the frost slowly chokes it. So
a few times a day the case has to stop cooling and melt the frost. Its food warms up meanwhile, and
afterward it draws heavily on the compressors that all the cases share. Badly timed defrosts can let
food get too warm, and pile that demand into a peak.

You describe the store and its cases in a file, and the program simulates them under many timetables.
It looks for one with a low peak, and only recommends one that keeps all food within its temperature
limit for twelve weeks.

## Running it
From the top of the project, build the program and run it on the sample store.

    stet build -o tmp/defrost
    tmp/defrost examples/market.json

After a second or two, it prints this report.

    Recommended timetable: all food stays within its limit for 12 weeks.

    Case        Limit °C  Warmest °C  When              Minutes over  Defrosts start at
    Milk            5.00        4.93  week 2 Mon 20:03             0  01:23 06:20 13:23 19:21
    Yogurt          5.00        4.86  week 1 Sun 13:26             0  00:44 06:44 12:44 18:58
    Cheese          8.00        6.95  week 1 Fri 08:44             0  05:07 08:00 13:05 17:10 21:07 23:54
    Fresh meat      4.00        3.79  week 1 Sat 13:13             0  00:34 06:32 12:36 18:34
    Poultry         4.00        3.87  week 2 Wed 11:07             0  03:59 10:30 16:17 23:01
    Fish            3.00        2.97  week 2 Mon 16:02             0  04:48 10:47 15:31 23:26
    Sandwiches      8.00        7.32  week 1 Tue 08:21             0  02:48 07:50 11:50 15:50 19:50 23:50
    Salads          8.00        7.82  week 1 Sat 10:37             0  01:02 05:53 09:53 13:53 17:53 21:50

    Peak demand: 23.1 kW, over the quarter hour from week 1 Sun 14:30
    Compressors: 30 kW, short of demand for 1,174 minutes of the 12 weeks

For your own store, copy the sample and [fill in its values](#the-store-file). To read the store from
standard input, give `-` in place of the file.

| Option | Default | What it does |
|-|-|-|
| `--rounds N` | 500 | It sets how many times [the search](#the-search) varies its best timetables. |
| `--seed N` | 1 | Another seed makes the search try other variations. |
| `--step N` | 1 | It keeps start times on [steps that a controller can be set to](#steps). |

`--rounds 0` shows the *staggered* timetable that the search starts from, in which defrosts are evenly
spaced and the cases take turns. In the sample, that peaks at 25.6 kW and lets some food get too warm.

## Reading the report
The first line is the verdict. Below it, each case has a row.
- **Limit °C** is the warmest that you allow its food to be.
- **Warmest °C** is the warmest that its food gets in the twelve weeks, and **When** gives that moment.
- **Minutes over** counts the minutes that its food spends above the limit in all twelve weeks.
- **Defrosts start at** gives the times to set on its controller. They repeat every day.

**Peak demand** is the cooling that all the cases ask for in their busiest quarter hour. The
**Compressors** line counts the minutes in which the cases ask for more than there is, so that each
gets less. Such minutes don't stop a recommendation, so long as the food stays cold.

If no safe timetable was found, the closest is printed under NOT RECOMMENDED. One minute over is
enough for that. The closest has the fewest minutes over in all cases together, so it may also let a
case go over that another timetable would keep cold. **Another seed, or even fewer rounds, can find a
safe timetable where the default doesn't.** Try those first. If they fail too, mend the worst case and
run it again.

A report may end with warnings, which mean that a case can be far warmer after the twelve weeks.

    Warning: Freezer is never clear of frost on the last Sunday, so later weeks may be warmer.
    Warning: Cold room never gets down to its setpoint in the last week, so later weeks may be warmer.

The second means that its air stays above its setpoint throughout week 12. A case that has the first
gets only that one. Neither changes the verdict or the exit code, and **having no warning promises
nothing about later weeks.**

The exit code is 0 for a recommendation, 1 if no safe timetable was found, 2 for bad input and 3 if
output was lost.

## Before you rely on a timetable
**Set each food limit with a margin.** The search uses all the room that it's given, and the model
hasn't been calibrated against real cases. In a store that's only 0.3 °C warmer, its timetables can
cross a limit, and peak several percent higher.

**Only twelve weeks are judged.** No two weeks are quite alike, even in the model, and a thirteenth
may go over.

**The controller's clock has to be right.** The sample's timetable is 34 minutes over if every defrost
is a minute late, and 1,711 minutes over if they're an hour late.

**The search may run heaters together,** since the peak leaves them out. In the sample, their busiest
quarter hour rises from the staggered timetable's 2.3 kW to 4.4 kW.

The sections on [the store file](#the-store-file), [steps](#steps), [conditions](#conditions) and
[the model](#the-model) each give the limits of their own subject.

## The store file
The store file is JSON, as in [examples/market.json](examples/market.json). These tables give the
fields of the store, of each of its [conditions](#conditions), and of each of its cases. A field with
a default in brackets may be left out. Unknown fields are refused.

| Store | Meaning |
|-|-|
| `temperature_c`, `humidity_percent` | The store's air |
| `compressor_kw` | The cooling that the compressors can supply to all cases together |
| `opening_hours` | `monday` to `sunday`, each like `07:00-22:00`, `18:00-02:00`, `00:00-24:00` or `closed` |
| `conditions` (none) | A list of up to 12 conditions |
| `cases` | A list of cases |

| Condition | Meaning |
|-|-|
| `name` | What to call it. It can't be `Usual`, or another condition's |
| `temperature_c`, `humidity_percent`, `compressor_kw` | As for the store. One that's left out is the store's own. Every setpoint has to be below the temperature |
| `opening_hours` | Any of the days. The others stay the store's |

| Case | Meaning |
|-|-|
| `name` | What to call it. It can't be another case's |
| `setpoint_c`, `differential_c` (2) | Cooling stops at the setpoint, and starts when the air is that much warmer |
| `food_limit_c` | The food may never be warmer than this |
| `cooling_kw` | What a clean coil draws |
| `heat_gain_w_per_c` | Heat that leaks in, for each degree that the store is warmer than the case. It includes the warmth of the air that gets in |
| `air_exchange_m3_per_h` | Store air that gets in, whose moisture becomes frost |
| `closed_gain_percent` (100) | What's left of those two while the store is closed |
| `case_kj_per_c` | The heat capacity of the air, shelves and coil. If it's too small for one-minute steps, the error says how much is needed |
| `food_kj_per_c`, `food_lag_minutes` | The food's heat capacity, and its time constant, from 1 to 480 |
| `blocking_frost_kg` | The frost that would stop all cooling. Less frost cuts it in proportion |
| `heater_kw` (0) | The defrost heater. With none, only the case's air melts the frost |
| `defrosts` | `per_day`, the `minutes` that each lasts, and `min_gap_minutes` from one's end to the next's start |

Names that differ only by white space at either end, such as `"Milk"` and `"Milk "`, are the same name.
White space is what Unicode calls that, which includes tabs and no-break spaces. A zero-width space
isn't, so names that differ by one are accepted, and can print alike.

**Count the incoming air in `heat_gain_w_per_c`.** Its warmth is about 1 for every 3 of
`air_exchange_m3_per_h`, so a case with 30 for its walls and 150 m³ an hour needs 80. A case whose
gain is less than a third of its air exchange is refused with exit code 2, and exactly a third is
allowed. That can't catch every gain that's too low: walls of 60 would pass without the air's 50.

## Steps
Many controllers only take start times in steps of 5, 10 or 15 minutes. **Don't round a timetable by
hand,** since that can take food over its limit. Ask for one that's on the steps:

    tmp/defrost examples/market.json --step 15

Every defrost in the store then starts a whole number of steps after midnight. It keeps its length,
so it may end between steps. The step is 1 (the default), 2, 3, 4, 5, 6, 10, 12, 15, 20, 30 or 60
minutes. The search starts from the staggered timetable, with each start moved back to the step at
or before it, and only makes moves of whole steps. So the verdict and the figures are those of the
times that are printed.

No gap is shortened to reach a step. Five defrosts of 35 minutes with gaps of 250 fit in a day, but
on steps of 30 they'd have to start 300 minutes apart, and don't. Such a store is refused with exit
code 2, even with `--rounds 0`, and the error names the case.

## Conditions
A store isn't the same all year, and a timetable that suits one season may fail in another. Name
the conditions that it has to hold in, as [examples/seasons.json](examples/seasons.json) does.

    "conditions": [
      { "name": "Summer", "temperature_c": 23, "humidity_percent": 60, "compressor_kw": 28 },
      { "name": "Dry spell", "humidity_percent": 35 },
      { "name": "Winter", "temperature_c": 19, "humidity_percent": 40 }
    ]

`tmp/defrost examples/seasons.json` prints this report.

    Recommended timetable: all food stays within its limit for 12 weeks in each of 4 conditions.

    Case        Limit °C  Warmest °C  Condition  When               Minutes over  Defrosts start at
    Milk            5.50        5.43  Summer     week 11 Thu 12:58             0  00:05 05:11 12:14 17:28
    Yogurt          5.50        5.50  Summer     week 2 Thu 11:59              0  05:49 11:16 16:06 23:17
    Cheese          8.50        7.16  Dry spell  week 1 Thu 16:12              0  02:28 07:29 11:29 15:29 19:29 23:15
    Fresh meat      4.50        4.34  Dry spell  week 2 Mon 09:55              0  03:21 09:19 15:33 21:20
    Poultry         4.50        4.34  Dry spell  week 2 Mon 09:26              0  03:00 08:50 15:00 19:37
    Fish            3.50        3.36  Dry spell  week 1 Thu 15:10              0  01:57 09:42 14:39 20:26
    Sandwiches      8.50        8.00  Dry spell  week 1 Mon 21:52              0  03:03 07:06 11:06 15:06 18:56 21:22
    Salads          8.50        8.38  Summer     week 11 Sun 10:51             0  02:58 06:06 10:06 14:06 18:06 22:06

    Condition  Store °C  Humidity %  Compressors kW  Minutes short  Minutes over  Peak kW  From
    Usual            21          55              30           1205             0     23.8  week 6 Sat 16:45
    Summer           23          60              28           7969             0     27.5  week 1 Sun 13:00
    Dry spell        21          35              30           1008             0     22.1  week 1 Mon 16:45
    Winter           19          40              30           1252             0     21.2  week 2 Thu 21:45

    Peak demand: 27.5 kW in Summer, over the quarter hour from week 1 Sun 13:00

The store's own values are always judged too, first, as `Usual`. Each condition is its own twelve
weeks, with the same cases and times. A timetable's minutes over are added up over all cases and
conditions, and its peak is the highest in any. The search runs its variations in all of them, and
goes on looking if its best is safe in every first week but fails later in any.

A case's row has its warmest moment in any condition, and its minutes over in all of them. After the
peak comes a line for each case and condition with minutes over, as in `Too warm: Yogurt in Summer,
for 3,819 minutes.`, and then any warnings, by case and then by condition. Each condition is judged
for them separately, and is named, as in `in the last week in Summer, so`.

**Weather between the named conditions isn't judged,** and nor is the change from one to another.
Milder isn't always safer: above, most cases are at their warmest in the dry spell.

## The model
[src/plain.stet](src/plain.stet) steps through twelve weeks of Monday to Sunday a minute at a time,
after an uncounted Sunday to settle in. Each week carries on from the one before, with its air, food,
frost and thermostats. A running coil chills the air and freezes its moisture, and the food follows
the air. A defrost stops the cooling, and its heat melts the frost before it warms the case.

A coil runs 8 °C below its setpoint, so **a case whose setpoint is above 8 °C gathers no frost.** Its
moisture takes the same share of the cooling as if it froze, and it still gets its defrosts, in which
any heater only warms the case. At exactly 8 °C it frosts.

When the cases ask for more than the compressors have, each gets the same share of what it asked.
That can happen for a few minutes even if the peak is below capacity. The peak is the cooling that
they ask for, and not electrical power, so it leaves out the heaters. It's the average of a quarter
hour by the clock, as a demand meter counts it, and 15 minutes that straddle two can be higher.

**A very light case can be warmer than it's shown.** Steps of a minute are coarse near the least
`case_kj_per_c`. With 70, the sample's Milk alone is understated by 0.25 °C.

## The search
The search starts from the staggered timetable. Each round varies the best timetables into 64 more,
and runs the first week of each in the processor's SIMD lanes. It needn't find the best timetable
there is.

The best one that it finds is then run for twelve weeks, and every printed figure covers all twelve.
If it's safe in its first week but fails later, the search goes on from it, and now runs each
variation for twelve weeks. **That goes on for up to as many rounds again,** but stops 50 rounds after
one is found that lasts. Those 50 bring its peak down.

The staggered timetable is always run for twelve weeks too. Of all that were run for that long, the
one that's shown has the fewest minutes over, and then the lowest peak. So the answer is never worse
than that of `--rounds 0` on the same step. If no timetable got through its first week, the closest
is the best in that week, or the staggered one if that's better over twelve.

## Speed
The search skips only work that can't change its answer. In each round that compares first weeks,
[src/trials.stet](src/trials.stet) picks one of three methods for each condition. The rounds of
twelve weeks, in [src/lasting.stet](src/lasting.stet), always use batches.

| Method | When | What's simulated |
|-|-|-|
| [Patches](src/patch.stet) | Little or no food is too warm | The cases that a variation changed, one in each lane, until it peaks too high. One that changes a shortage gets [all the lanes](src/spread.stet) |
| [Sieves](src/sieve.stet) | Many cases are too warm, and the store names no conditions | The cases that aren't yet back in step with the timetable that was varied |
| [Batches](src/lanes.stet) | The store is small, or often short of cooling | Everything, with one timetable in each lane |

These are the times for 500 rounds on four cores with AVX-512. AVX2 takes two to three times as
long. [test/supermarket.awk](test/supermarket.awk) makes the first two stores of 120.

| Store | Time | Memory |
|-|-|-|
| The sample's 8 cases | 1.2 s | 4 MB |
| 120 cases, all kept cold | 0.5 s | 12 MB |
| 120 cases, of which about 40 can't be | 4 s | 9 MB |
| 120 cases, with compressors that are short half the week | 12 s | 7 MB |
| 120 cases, whose best timetable fails after its first week | 6 s | 14 MB |
| 120 cases and a freezer that thaws in week 3, whatever the timetable | 51 s | 12 MB |
| The sample's 8 cases, in four conditions | 4 s | 4 MB |
| 120 cases, easily kept cold in four conditions | 7 s | 30 MB |
| The same in thirteen | 22 s | 76 MB |
| 120 cases in four conditions, with less to spare | 9 to 37 s | 38 MB |
| The same, with compressors that are short for nearly half of one | 55 s | 45 MB |

A round on steps takes about as long, unless they leave the compressors short. With `--step 60`, so
many defrosts end together that the store of 0.5 s takes 1.7 s, and the one of 22 s takes 52 s.

## What's proved and what's tested
The proofs are about the simulated store, in runs that give an answer. They don't rule out a panic,
and say nothing of how long a run takes, or of any week after the twelfth. The *plain simulation* is
[the model above](#the-model), with no shortcuts. It and each fast method are proved to follow one
description of the weeks, [src/model.stet](src/model.stet), rounding included.

These things are proved of the answer:
- Every case has exactly its required defrosts each day, and keeps its minimum gap between any two
  of them, even across midnight.
- Every start is on a step of the size that was asked for, whether or not it's recommended.
- Each condition's minutes over, warmest moments, peak and minutes short are the plain simulation's,
  for twelve weeks of the answer's timetable in that condition alone.
- That timetable is recommended exactly when the plain simulation has no minute over in any case or
  condition. Its food is then within the limit that was read, to 0.00001 °C, in every minute of
  twelve weeks in a row, in every condition.
- A case whose setpoint is above 8 °C has no frost at any minute, in any condition.
- A case is found not to get down to its setpoint exactly when its air is never at or below it in
  week 12 of that condition. Turning that into a warning is only tested.
- The report on that answer is all that's printed. It begins with "Recommended" and the exit code
  is 0 if the timetable is recommended, and otherwise with "NOT RECOMMENDED" and 1. If it couldn't
  be written, the code is 3. That the rest of it shows the answer's times and figures is only tested.

These are proved of which timetable is chosen. One is *better* than another if it has fewer minutes
over in all conditions together, or as few and a lower peak, taking the highest in any condition.
- With no rounds the answer is the staggered timetable. With any number, the staggered one is never
  better than the answer over twelve weeks.
- The search finds a timetable, and none that it tried is better **in the first week.**
- If that one lasts twelve weeks, or fails in its first, it's the answer, unless the staggered one is
  better over twelve weeks. Then that is. **Over twelve weeks, another that was tried may be better.**
- Otherwise the search goes on, and no timetable that it runs for twelve weeks is better in them
  than the answer. Those include the first search's best and the staggered one. If any of them
  lasts, the answer is recommended, and the search only gives up after all its rounds.

These are proved of the store, once it's read:
- It's simulated with its own values, and then in each of its conditions. Every simulation has all
  the cases, in their order, each with its own limit, thermostat, cooling and heater.
- No case's heat gain is less than a third of its air exchange, to twelve digits.
- A step is refused for a store only if some case has no times on it that keep its defrosts and
  gaps. The step changes nothing else in the store.
- A store that fits the step, and passes the checks on its values, is never refused.

These are proved of the search, for every round that compares first weeks, and by all three methods:
- A timetable that's ranked has the plain simulation's minutes over in each case, and its exact peak,
  in every condition.
- A variation is dropped early only if four others are better in the plain simulation. Up to four
  timetables survive a round, and none that's left out is better than any of them. Which of two
  equally good ones survives is only tested.
- Survivors are ranked by minutes over and then by peak, so the first has no more minutes over than
  any variation of its round, whatever their peaks.
- The shortcuts' bounds on rounding hold ([src/rounding.stet](src/rounding.stet),
  [src/sums.stet](src/sums.stet)), and in the hot loops frost never takes cooling below zero. A store
  that's outside those bounds, with a coil that frost blocks within minutes or over 100,000 cases,
  is run in batches.

Two things are checked on every run, in every condition. If either fails, there's no answer.
- With the timetable that's printed, no food's temperature is NaN, which would be above no limit.
- If there are any rounds, the lanes' minutes over and peak equal the plain simulation's, for the best
  first week, and for the best twelve weeks if the search went on. That's also proved, but this
  checks the machine code.

The rest is only tested:
- The physics matches figures that were worked out by hand, and its numbers stay finite.
- The store file is read correctly, and its checks pass a good store and refuse a bad one.
- A condition's values take the place of the store's, and opening hours become the right minutes.
- A case's heat gains, heat capacities and frost are worked out correctly. That's where humidity
  comes in.
- `--rounds` and `--seed` reach the search as they were given.
- The report gives the right time for the peak, the first of two tied moments or conditions, and the
  right warnings.
- The search gives the same answer on one core as on several.
- It finds good timetables for the samples. It needn't find the best there is, or one that lasts,
  or lower the peak. For the sample, each of seeds 1 to 10 finds one that lasts, at under 24 kW. For
  the sample with conditions, the default seed finds one below the staggered 29.7 kW, and
  [slow/seeds.sh](slow/seeds.sh) checks that at least eight of those ten seeds find one that lasts.
  All ten do, at 26.3 to 31.0 kW.
- On steps of 5 and of 15, [test/steps.sh](test/steps.sh) checks that at least eight of those seeds
  give the sample a recommendation under 25 kW. All ten do, at 22.5 to 24.5 kW.
- The search stops 50 rounds after it finds one that lasts, and the staggered timetable has the cases
  take turns, moved back to the steps.
- Real stores do take the shortcuts, and no search panics. [checks/rounds.stet](checks/rounds.stet)
  follows twelve generated supermarkets for 40 or 120 rounds each, beside a search with no
  shortcuts, and compares every round's survivors and records. It then follows each for half as
  many rounds with generated conditions.
