# Reviews

## 2027-01-07, at b24875c
One minor bug. No wrong verdict, figure, gap or step was found, and no panic.

### Tried
- 2,000 generated stores of 1 to 65 cases, on every step, with up to 12 conditions and 25 rounds.
  They had freezers, identical cases, overnight hours, gaps with no slack and values at the ends of
  their ranges. Every report kept the defrost rules, and its figures, moments, warnings and exit
  code matched a throwaway simulation of the printed times. So did a store of 2,000 cases. That
  simulation has the same equations, so it doesn't check the physics.
- About 1,300 whole searches, each compared with `--rounds 0` for the same store and step.
- Files that were empty, cut short, doubled, nested, linked or not UTF-8, repeated fields, `null`,
  odd names and hours, bad options, a report piped back in, lost output, and one core against four.

### Bug: a recommendation can peak higher than the safe timetable that the search began with
- **Input:** examples/market.json with only its last two cases, Sandwiches and Salads, and
  `--step 15`.
- **Right answer:** a peak of at most 5.8 kW. README.md opens by saying that, of the timetables that
  it simulates, the program recommends the one with the lowest peak among those that last twelve
  weeks. The staggered one is the first that it simulates, and `--step 15 --rounds 0` recommends
  that at 5.8 kW.
- **What it did:** recommended one at 6.1 kW, in week 2, with no warning. Four of seeds 1 to 20 do.
- It's rare: 4 of 688 runs in one sweep. The other three were worse by 0.2% or less, as with 25
  copies of the sample's cases, limits 0.5 °C higher, 750 kW and no `--step`: 491.0 kW against 490.0.
- Earlier tickets allow comparing by the first week, and ask for unchanged answers without `--step`,
  so the owner may see the fault as that sentence's.

### For the owner to decide
README.md names each of these gaps, and each could hurt a user.
1. **Should food that's still warming in week 12 be recommended?** The cold room of
   test/samples.stet, with `cooling_kw` 1.62, `case_kj_per_c` 1000 and `food_kj_per_c` 300000, is
   recommended at `--rounds 20` with no warning. Carried on, it's over its limit for good from
   week 14. That file's freezer, with `blocking_frost_kg` 200, is recommended with a frost warning,
   and goes over on the Tuesday of week 13.
2. **Should the search keep a margin, or the report warn that it keeps none?** The timetable for
   examples/seasons.json is safe at 21 °C with 35% and with 55% humidity, but 31 minutes over at
   40%, and 2,366 at 23 °C and 35%. The sample's is 107 minutes over in a store 0.3 °C warmer.
3. **Should a very light case get a warning?** The sample's Milk alone, with `case_kj_per_c` 70, is
   recommended at 4.99 °C. Simulated every three seconds, it reaches 5.21 °C and is 602 minutes over.
4. **Should a hopeless search stop sooner?** Take test/supermarket.awk's store (seed 1, drawn 0) with
   limits 1 °C higher, the freezer above with `blocking_frost_kg` 40, and the conditions of
   examples/seasons.json without Summer's `compressor_kw`. It's silent for 195 s on four cores, and
   ends at 360,588 minutes over, all in one case. `--rounds 0` gives 360,857 in 0.2 s.
5. **May the "closest" be worse than the staggered timetable?** It's chosen by the first week. The
   same freezer alone, with `blocking_frost_kg` 40, `heater_kw` 1.5, a limit of -22 °C and three
   defrosts of 30 minutes with gaps of 60, is shown 6,138 minutes over. `--rounds 0` gives 5,796.
6. **Is a saving that only the meter sees enough?** The supermarket's peak falls from 301.8 to
   296.4 kW by the clock's quarter hours, as an earlier ticket settled, but over any 15 minutes it
   rises from 301.9 to 302.6 kW.

## 2027-01-08, at 7d63af9
No new bug. This review looked where the one above didn't: the physics, whole searches of large
stores, and the gaps that it left untried. The code is the same, so its bug and questions stand.

### Tried
- The physics. Steady temperatures with too little cooling, and with the heater always on, match a
  heat balance by hand. The sample's frost is 86 to 97% of the moisture that gets in. The sample at
  64 times and a 64th of its size gets the same times and temperatures.
- 128 searches of 500 rounds, on 12 to 200 cases that differ in size by up to 10,000 times, with
  compressors from short to ample. None panicked, and each verdict, peak and case's minutes over
  matched a throwaway simulation. That simulation also gave the figures below that no option prints.
- Stores with a known answer: the samples and the supermarket, with limits 0.01 °C above a known
  timetable's warmest, and up to 30 copies of the sample. All were recommended, but see question 7.
- About 800 small stores with more rounds against fewer, conditions in reverse, and a condition
  that changes nothing.
- Sealed cases, stores that never open or never close, 0% and 100% humidity, 1 to 1,440 defrosts a
  day, the least and greatest seeds, and a file with a byte order mark and CRLF.

### For the owner to decide
7. **Should the search try harder before it says NOT RECOMMENDED?** README.md allows it to miss a
   safe timetable, but then tells the engineer to mend a case, which may need no mending.
   - Take the sample's Milk, Cheese and Salads, with limits 0.2 °C lower, 11 kW and `--step 5`.
     `--rounds` 10, 25, 50 and 100 each give a recommendation, but the default 500 ends 12 minutes
     over. Seeds 2 to 20 all succeed. Of 99 small stores that failed, only this passed in fewer rounds.
   - Take 15 copies of the sample's cases, with limits 0.2 °C lower and 450 kW. Five of seeds 1 to 10
     fail. The default ends 3,138 minutes over in 22 cases, and 487 over with `--rounds 5000`. Yet
     one copy's recommendation, repeated 15 times, is safe.
8. **Does `heat_gain_w_per_c` have to include the warmth of the air that gets in?** README.md doesn't
   say so, but `air_exchange_m3_per_h` only brings moisture: at 15% humidity, 0 and 1,000,000 give the
   same report. Milk's 150 m³ an hour would bring about 50 W per °C. Milk alone is recommended with
   its 130, and is 2,191 minutes over with 180, so leaving the air out errs on the unsafe side.
9. **Should a timetable hold when the clock is off, or the weather changes?** With every defrost a
   minute late, the sample's is 34 minutes over. An hour late, as on a controller that misses summer
   time, it's 1,711 over. README.md doesn't mention clocks. It does say that a change of condition
   isn't judged, and the timetable for examples/seasons.json is 27 minutes over in six weeks of Usual
   and then six of Dry spell.
10. **Should the heaters count?** The peak leaves them out, so the search may run them together. In
    the sample their busiest quarter hour rises from the staggered 2.3 kW to 4.4, and to over 6.6 with
    `--seed 6`. If a kW of electricity gives 2.5 kW of cooling, the staggered timetable draws 10.0 kW
    at most, and those of seeds 1 to 10 draw 9.9 to 11.2. An electricity meter would see no saving.
11. **Should a coil above 0 °C get a warning?** Take the sample's Cheese alone as a wine cabinet, with
    a setpoint of 12 °C, a limit of 16, `blocking_frost_kg` 3 and one defrost of 20 minutes. Its coil
    is at 4 °C, yet frost puts it 61,516 minutes over, and the report doesn't mention frost. With
    `blocking_frost_kg` 1000000 it's recommended.
