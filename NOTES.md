# Notes

## Open questions
- **What breaks a food limit?** SPEC.md counts minutes above the limit, and gives no allowance. So
  one minute of food above its limit breaks it. The air may be warmer than the limit.
- **What if every timetable breaks one?** Then none is recommended. The closest is shown, marked as
  unsafe, and the exit code is 1.
- **Where is the minimum gap measured?** From the end of one defrost to the start of the same case's
  next, which is the stricter reading. Different cases may defrost together.
- **What is peak demand?** The cooling that the cases ask of the compressors, averaged over the
  week's busiest quarter of an hour. It isn't electrical power, and it leaves out the heaters.
- **Which physics?** SPEC.md gives no equations. Those here are a simple heat balance, and haven't
  been compared with measurements from a real case.
- **Must the 16 lanes hold 16 timetables?** SPEC.md says that each lane runs a week under one
  timetable, and no lane changes its timetable during a week. But for speed, a timetable's cases may
  be spread over several lanes, and a case that's sure to repeat an earlier week isn't run again. If
  that isn't wanted, have `best_method` return `:batches`. The answers stay the same.

## Rules that must always hold
1. The minutes above the limit are those of a plain simulation, for every case.
2. A timetable that breaks a food limit is never recommended, whatever power it would save.
3. Every case gets exactly its required defrosts, every day.
4. A case's minimum gap is kept between all of its defrosts, even across midnight.
5. The figures that are printed belong to the times that are printed.
6. The same store, options and seed give the same answer, on any number of cores.
7. No shortcut changes an answer: a timetable is dropped early only if it's sure not to survive.
8. The cases that are simulated are those that were read, each with its own limit, and the printed
   verdict and the exit code agree with what was found.

## Other rules
- A store is simulated at one temperature and humidity all week, with no deliveries of warm food.
- The uncounted Sunday starts with clean coils, and with food in the middle of the thermostat's
  band. Nothing in it can break a limit.
- Food that is exactly at its limit is within it. The comparison is made before rounding, so a
  warmest moment that prints as the limit can still have minutes over.
- Temperatures and limits are 32-bit floats, so a limit may be taken up to 0.00001 °C from what was
  written.
- If a food's temperature stops being a number, the program panics and gives no answer. No store
  file is known to cause that.
- A defrost always runs for its full length, even once the frost is gone.
- Ties for the warmest moment or the peak go to the earliest in the week.
- "Closest" means the fewest minutes over, added up across cases, and then the lowest peak.
- A warning about frost doesn't stop a recommendation.
- Opening hours whose two times are equal are refused, since they could mean all day or never.
- Case names have to differ, and a setpoint has to be below the store's temperature.
