# Notes

## Open questions
None.

## Rules that must always hold
1. The minutes above the limit are those of a plain simulation, for every case.
2. A recommended timetable keeps all food within its limit at every minute of twelve weeks in a row,
   whatever power another would save.
3. Every case gets exactly its required defrosts, every day.
4. A case's minimum gap is kept between all of its defrosts, even across midnight.
5. Every printed figure is a plain twelve-week simulation's, for the printed times and the limits in
   the store file.
6. The same store, options and seed give the same answer, on any number of cores.
7. No shortcut changes an answer: a timetable is dropped early only if it's sure not to survive.
8. The cases that are simulated are those that were read, each with its own limit, and the printed
   verdict and the exit code agree with what was found.

## Other rules
- A store is simulated at one temperature and humidity throughout, with no deliveries of warm food.
- The uncounted Sunday starts with clean coils, and with food in the middle of the thermostat's
  band. Nothing in it can break a limit.
- Food that is exactly at its limit is within it. The comparison is made before rounding, so a
  warmest moment that prints as the limit can still have minutes over.
- Temperatures and limits are 32-bit floats, so a limit may be taken up to 0.00001 °C from what was
  written.
- If a food's temperature stops being a number, the program panics and gives no answer. No store
  file is known to cause that.
- Only the food has a limit. The air may be warmer.
- Different cases may defrost together.
- No lane changes its timetable during a run, but a timetable's cases may be spread over several
  lanes, and a case that's sure to repeat an earlier run isn't run again.
- A defrost always runs for its full length, even once the frost is gone.
- Ties for the warmest moment or the peak go to the earliest in the twelve weeks.
- A warning about frost doesn't stop a recommendation.
- Opening hours whose two times are equal are refused, since they could mean all day or never.
- Case names have to differ, and a setpoint has to be below the store's temperature.
