# Notes

## Open questions
- Should names that differ only by an invisible character be refused too? For now white space is
  what Unicode calls that, which includes tabs and no-break spaces. A zero-width space (U+200B)
  isn't, so it can still make two names print alike.

## Rules that must always hold
1. The minutes above the limit are those of a plain simulation, for every case.
2. A recommended timetable keeps all food within its limit at every minute of twelve weeks in a row,
   in every condition, whatever power another would save.
3. Every case gets exactly its required defrosts, every day.
4. A case's minimum gap is kept between all of its defrosts, even across midnight.
5. Each condition's figures are a plain twelve-week simulation's, for the printed times and the
   limits in the store file, in a store that has just that condition's values. Every other printed
   figure is the sum or the highest of those.
6. The same store, options and seed give the same answer, on any number of cores.
7. No shortcut changes an answer: a timetable is dropped early only if it's sure not to survive.
8. The cases that are simulated are those that were read, each with its own limit, and the printed
   verdict and the exit code agree with what was found.
9. Every start time that's printed is a whole number of steps after midnight, whether the timetable
   is recommended or only the closest.
10. The verdict and every figure are those of the times that are printed. No time is rounded after
    it's simulated.
11. A case whose setpoint is above 8 °C never has frost.
12. The timetable that's shown is never worse over twelve weeks than the one that `--rounds 0` shows
    for the same store and step.

## Other rules
- A condition is simulated at one temperature and humidity throughout, with no deliveries of warm
  food. Each has its own uncounted Sunday and twelve weeks, and nothing carries from one to another.
- A day's opening hours belong to the day on which they begin. A condition that gives Saturday
  replaces what the store's Saturday runs into Sunday, and keeps what its Friday runs into Saturday.
- The uncounted Sunday starts with clean coils, and with food in the middle of the thermostat's
  band. Nothing in it can break a limit.
- Food that is exactly at its limit is within it. The comparison is made before rounding, so a
  warmest moment that prints as the limit can still have minutes over.
- Temperatures and limits are 32-bit floats, so a limit may be taken up to 0.00001 °C from what was
  written.
- If a food's temperature stops being a number, the program panics and gives no answer. No store
  file is known to cause that.
- A heat gain is compared with a third of the air exchange to about 15 digits, so 0.7 is exactly a
  third of 2.1. It's the gain as written that counts, whatever `closed_gain_percent` is.
- Only the food has a limit. The air may be warmer.
- Different cases may defrost together.
- Only `--step` sets the step. In the store file, `step` is an unknown field.
- No lane changes its timetable during a run, but a timetable's cases may be spread over several
  lanes, and a case that's sure to repeat an earlier run isn't run again.
- A defrost always runs for its full length, even once the frost is gone.
- Warmest moments and peaks are compared before rounding. Ties go to the first condition, and then
  to the earliest moment in its twelve weeks.
- Air that's exactly at its setpoint has got down to it. Once in week 12 is enough, even while the
  store is closed.
- If the staggered timetable ties over twelve weeks with the search's best, the best is shown. But if
  the search had to go on looking, a tie goes to the staggered one.
- Opening hours whose two times are equal are refused, since they could mean all day or never.
- Case names have to differ, and so do conditions' names. Apart from white space at either end,
  they're compared exactly as written, so `usual` is allowed. A condition may have a case's name.
  The error gives a repeated name without that white space.
- A setpoint has to be below every condition's temperature. If the store has conditions, the error
  names the condition, even if that's `Usual`.
- A condition's field may be left out, but can't be `null`.
