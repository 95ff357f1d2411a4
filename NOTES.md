# Notes

## Rules that must always hold
1. The verdict, the exit code and every figure are those of a plain twelve-week simulation of the
   printed times, with the cases that were read, each with its own limit. Each condition is run as a
   store that has just its values, and a figure for several is the sum or the highest of theirs.
2. A recommended timetable keeps all food within its limit at every minute of twelve weeks in a row,
   in every condition, whatever power another would save.
3. In any timetable that's printed, every case gets exactly its required defrosts every day, each a
   whole number of steps after midnight, with its minimum gap between them, even across midnight.
4. The timetable that's shown is never worse over twelve weeks than the one that `--rounds 0` shows
   for the same store and step.
5. The same store, options and seed give the same answer, on any number of cores.
6. No shortcut changes an answer: a timetable is dropped early only if it's sure not to survive.
7. A case whose setpoint is above 8 °C never has frost.

## Other rules
The simulation:
- A condition is simulated at one temperature and humidity throughout, with no deliveries of warm
  food.
- Each condition has its own uncounted Sunday, which starts with clean coils, and with food in the
  middle of the thermostat's band. Nothing in it can break a limit.
- A day's opening hours belong to the day on which they begin. A condition that gives Saturday
  replaces what the store's Saturday runs into Sunday, and keeps what its Friday runs into Saturday.
- A defrost always runs for its full length, even once the frost is gone.
- Different cases may defrost together.

The answer:
- Only the food has a limit, and the air may be warmer. Food that is exactly at its limit is within it.
- Figures are compared before rounding, so a warmest moment that prints as the limit can still have
  minutes over. Tied warmest moments and peaks go to the first condition, and then to the earliest
  moment in its twelve weeks.
- Air that's exactly at its setpoint has got down to it. Once in week 12 is enough, even while the
  store is closed.
- If the staggered timetable ties over twelve weeks with the search's best, the best is shown. But if
  the search had to go on looking, a tie goes to the staggered one.

The store file:
- A heat gain is compared with a third of the air exchange to about 15 digits, so 0.7 is exactly a
  third of 2.1. It's the gain as written that counts, whatever `closed_gain_percent` is.
- Opening hours whose two times are equal are refused, since they could mean all day or never.
- Apart from white space at either end, names are compared exactly as written, so `usual` is allowed.
  A condition may have a case's name. The error gives a repeated name without that white space.
- If the store has conditions, the error for a setpoint that's too high names the condition, even if
  that's `Usual`.
- A condition's field may be left out, but can't be `null`.
