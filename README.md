# defrost

Simulates a supermarket's chilled cases under many defrost timetables, and recommends the one with
the lowest peak demand among those that keep all food within its limit for a week.

    stet build -o tmp/defrost
    tmp/defrost examples/market.json

prints

    Recommended timetable: all food stays within its limit.

    Case        Limit °C  Warmest °C  When       Minutes over  Defrosts start at
    Milk            5.00        4.98  Mon 12:42             0  00:00 06:00 12:00 18:00
    Yogurt          5.00        4.68  Sun 13:31             0  00:49 06:49 12:49 19:03
    Cheese          8.00        7.01  Tue 16:31             0  01:00 05:00 09:03 13:00 15:47 21:00
    Fresh meat      4.00        3.82  Sun 13:09             0  00:34 06:32 12:32 18:32
    Poultry         4.00        3.95  Sun 12:01             0  05:24 11:24 17:38 23:24
    Fish            3.00        2.95  Fri 22:45             0  03:36 09:35 18:16 22:14
    Sandwiches      8.00        7.05  Sun 11:15             0  02:44 06:44 10:44 14:44 18:44 22:44
    Salads          8.00        7.91  Mon 08:04             0  03:20 07:20 11:20 15:20 19:20 23:20

    Peak demand: 22.9 kW, over the quarter hour from Mon 14:00
    Compressors: 30 kW, short of demand for 90 minutes of the week

The times repeat every day. The search starts with evenly staggered defrosts, which in this store
peak at 25.1 kW and let some food get too warm. Each round varies the best timetables into 64 more,
and runs a week of each in SIMD lanes. `--rounds N` sets how many rounds (500), `--seed N` takes
another path, and `-` reads the store from standard input.

The exit code is 0 for a recommendation, 2 for bad input and 3 if output was lost. It's 1 if no safe
timetable was found, though another seed may find one. The closest is then printed under NOT
RECOMMENDED. It has the fewest minutes over in all, so it may also let a case go over that another
timetable would keep cold.

**Set each food limit with a margin.** The search uses all the room that it's given, and the model
hasn't been calibrated against real cases. In a store that's only 0.3 °C warmer, its timetables can
cross a limit, and peak several percent higher.

**Only one week is judged.** No two weeks are quite alike, even in the model, and the timetable above
has 11 minutes over in its second. If there's a warning about frost, later weeks can be far warmer.

## The store file
It's JSON, as in [examples/market.json](examples/market.json). Unknown fields are refused.

| Store | Meaning |
|-|-|
| `temperature_c`, `humidity_percent` | The store's air |
| `compressor_kw` | The cooling that the compressors can supply to all cases together |
| `opening_hours` | `monday` to `sunday`, each like `07:00-22:00`, `18:00-02:00`, `00:00-24:00` or `closed` |
| `cases` | A list of the following |

| Case | Meaning |
|-|-|
| `name` | What to call it |
| `setpoint_c`, `differential_c` (2) | Cooling stops at the setpoint, and starts when the air is that much warmer |
| `food_limit_c` | The food may never be warmer than this |
| `cooling_kw` | What a clean coil draws |
| `heat_gain_w_per_c` | Heat that leaks in, for each degree that the store is warmer than the case |
| `air_exchange_m3_per_h` | Store air that gets in, whose moisture becomes frost |
| `closed_gain_percent` (100) | What's left of those two while the store is closed |
| `case_kj_per_c` | The heat capacity of the air, shelves and coil. If it's too small for one-minute steps, the error says how much is needed |
| `food_kj_per_c`, `food_lag_minutes` | The food's heat capacity, and its time constant, from 1 to 480 |
| `blocking_frost_kg` | The frost that would stop all cooling. Less frost cuts it in proportion |
| `heater_kw` (0) | The defrost heater. With none, only the case's air melts the frost |
| `defrosts` | `per_day`, the `minutes` that each lasts, and `min_gap_minutes` from one's end to the next's start |

## The model
[src/plain.stet](src/plain.stet) steps through Monday to Sunday a minute at a time, after an
uncounted Sunday to settle in. A running coil chills the air and freezes its moisture, and the food
follows the air. A defrost stops the cooling, and its heat melts the frost before it warms the case.
When the cases ask for more than the compressors have, each gets the same share of what it asked.
That can happen for a few minutes even if the peak is below capacity. The peak is the average of a
quarter hour by the clock, and 15 minutes that straddle two of them can be higher. A case that's
never clear of frost on Sunday gets a warning, as later weeks may be worse.

## Speed
The search skips only work that can't change its answer. Each round,
[src/trials.stet](src/trials.stet) picks one of three methods.

| Method | When | What's simulated |
|-|-|-|
| [Patches](src/patch.stet) | Little or no food is too warm | The cases that a variation changed, one in each lane, until it peaks too high. One that changes a shortage gets [all the lanes](src/spread.stet) |
| [Sieves](src/sieve.stet) | Many cases are too warm | The cases that aren't yet back in step with the timetable that was varied |
| [Batches](src/lanes.stet) | The store is small, or often short of cooling | Everything, with one timetable in each lane |

These are the times for 500 rounds on four cores with AVX-512. AVX2 takes two to three times as
long. [test/supermarket.awk](test/supermarket.awk) makes the first two stores of 120.

| Store | Time | Memory |
|-|-|-|
| The sample's 8 cases | 0.7 s | 3 MB |
| 120 cases, all kept cold | 0.5 s | 12 MB |
| 120 cases, of which about 40 can't be | 4 s | 9 MB |
| 120 cases, with compressors that are short half the week | 11 s | 7 MB |

## What's proved and what's tested
The proofs are about runs that give an answer. They don't rule out a panic, and say nothing of time,
or of any week but the one that's simulated.
They go through [src/model.stet](src/model.stet), which describes the week once more for the prover.
The plain simulation and each fast method are proved to follow it, rounding included.

Proved of the answer:
- Every case has exactly its required defrosts each day, and keeps its minimum gap between any two
  of them, even across midnight.
- The answer's minutes over, warmest moments and peak are the plain simulation's, for its timetable.
- That timetable is recommended exactly when the plain simulation has no minute over in any case.
  Its food is then within the limit that was read, to 0.00001 °C, in every minute of the week.
- No timetable that was tried has fewer minutes over, or as few and a lower peak. So if any was safe,
  one is recommended.
- A store that's read, and passes its checks, is never refused after that.
- The plant that's simulated has the cases that were read, in their order, each with its own limit,
  thermostat, cooling and heater, and has the store's temperature, hours and compressors. Working
  out its other coefficients, and turning the hours into minutes, are only tested.
- The report on that answer is all that's printed. It begins with "Recommended" and the exit code
  is 0 if the timetable is recommended, and otherwise with "NOT RECOMMENDED" and 1. If it couldn't
  be written, the code is 3. The rest of its wording, and its table, are only tested.

Proved of the search, for every round and by all three methods:
- A timetable that's ranked has the plain simulation's minutes over in each case, and its exact peak.
- A variation is dropped early only if four others are better in the plain simulation. Each one
  either survives the round, or leaves four survivors that are as good, and so does each earlier
  survivor. Which of two equally good ones survives is only tested.
- Survivors are ranked by minutes over and then by peak, so the first has no more minutes over than
  any variation of its round, whatever their peaks.
- The shortcuts' bounds on rounding hold ([src/rounding.stet](src/rounding.stet),
  [src/sums.stet](src/sums.stet)), and in the hot loops frost never takes cooling below zero. A plant
  that's outside those bounds, with a coil that frost blocks within minutes or over 100,000 cases,
  is run in batches.

Checked on every run, for the timetable that's printed. If either fails, there's no answer.
- No food's temperature is NaN, which would be above no limit.
- The lanes' minutes over and peak equal the plain simulation's. That's also proved, but this
  checks the machine code.

Only tested:
- The physics, against figures worked out by hand, and that its numbers stay finite.
- Reading the store file, and refusing a bad one.
- The time of the peak, which of two tied moments is given, and the warning about frost.
- The search lowers the peak, and gives the same answer on one core as on several. It needn't find
  the best timetable there is.
- Real stores do take the shortcuts, and no search panics. [checks/rounds.stet](checks/rounds.stet)
  follows twelve generated supermarkets for 40 or 120 rounds each, beside a search with no
  shortcuts, and compares every round's survivors and records.
