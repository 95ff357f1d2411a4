# Notes

## Open questions
- **Must a timetable stay safe after its week?** SPEC.md has each lane run a week, so only that week
  is judged. But the times repeat, and a recommended timetable can break a limit later, in the same
  model and with nothing in the store changed.
  - Thermostats cycle differently each week, and the search keeps a timetable whose week was lucky.
    README.md's example has 11 minutes over in its second week. Each of seeds 1 to 10 goes over
    within twelve weeks, by up to 0.22 °C, and a margin of 0.25 °C doesn't always stop that.
  - Frost that's never shed only gets a warning, and the exit code is still 0. A freezer with no
    heater can be recommended at -22 °C, and be above 0 °C in its third week.
  - Heavy food with too little cooling can still be warming as the week ends. That gets no warning.

  The alternative is to run the answer on for some weeks, and refuse it if one goes over. That would
  refuse the sample's answer, unless the search judged those weeks too, and took that much longer.
  Refusing a timetable that has a frost warning would be a small change by itself.
- **What breaks a food limit?** SPEC.md counts minutes above the limit, and gives no allowance. So
  one minute of food above its limit breaks it. The air may be warmer than the limit.
- **What if every timetable breaks one?** Then none is recommended. The closest is shown, marked as
  unsafe, and the exit code is 1.
- **Where is the minimum gap measured?** From the end of one defrost to the start of the same case's
  next, which is the stricter reading. Different cases may defrost together.
- **What is peak demand?** The cooling that the cases ask of the compressors, averaged over the
  week's busiest quarter hour by the clock, from :00, :15, :30 or :45. It isn't electrical power, and
  it leaves out the heaters. The search profits from splitting a burst between two quarters. The
  sample's peak falls from 25.1 kW to 22.9, but over any 15 minutes in a row only to 23.9, and with
  seed 10 it rises to 25.6. The safe store of 120 cases falls from 302 kW to 293, and by that measure
  stays at 302. The alternative is that sliding measure, which changes all three methods.
- **Which timetable is "closest"?** The one with the fewest minutes over, added up across cases, and
  then the lowest peak. So it may let a sound case go over, to spare a hopeless one a few minutes.
  With the sample's Cheese limited to 4.5 °C, Milk and Poultry go over too. The alternative is to
  rank first by how many cases go over.
- **Which physics?** SPEC.md gives no equations. Those here are a simple heat balance, and haven't
  been compared with measurements from a real case. A coil gathers frost even if it's above 0 °C.
  Steps of a minute are coarse for a case near the least `case_kj_per_c`: the sample's Milk alone,
  with 70, is recommended at 4.99 °C, and reaches 5.24 °C in steps of a second.
- **Must the 16 lanes hold 16 timetables?** SPEC.md says that each lane runs a week under one
  timetable, and no lane changes its timetable during a week. But for speed, a timetable's cases may
  be spread over several lanes, and a case that's sure to repeat an earlier week isn't run again. If
  that isn't wanted, have `best_method` return `:batches`. The answers stay the same.

## Rules that must always hold
1. The minutes above the limit are those of a plain simulation, for every case.
2. A timetable that breaks a food limit is never recommended, whatever power it would save.
3. Every case gets exactly its required defrosts, every day.
4. A case's minimum gap is kept between all of its defrosts, even across midnight.
5. The figures that are printed belong to the times that are printed.
6. The same store, options and seed give the same answer, on any number of cores.
7. No shortcut changes an answer: a timetable is dropped early only if it's sure not to survive.
8. The cases that are simulated are those that were read, each with its own limit, and the printed
   verdict and the exit code agree with what was found.

## Other rules
- A store is simulated at one temperature and humidity all week, with no deliveries of warm food.
- The uncounted Sunday starts with clean coils, and with food in the middle of the thermostat's
  band. Nothing in it can break a limit.
- Food that is exactly at its limit is within it. The comparison is made before rounding, so a
  warmest moment that prints as the limit can still have minutes over.
- Temperatures and limits are 32-bit floats, so a limit may be taken up to 0.00001 °C from what was
  written.
- If a food's temperature stops being a number, the program panics and gives no answer. No store
  file is known to cause that.
- A defrost always runs for its full length, even once the frost is gone.
- Ties for the warmest moment or the peak go to the earliest in the week.
- A warning about frost doesn't stop a recommendation.
- Opening hours whose two times are equal are refused, since they could mean all day or never.
- Case names have to differ, and a setpoint has to be below the store's temperature.
