# Notes

## Open questions
- **What breaks a food limit?** SPEC.md counts minutes above the limit, and gives no allowance. So
  one minute of food above its limit breaks it. The air may be warmer than the limit.
- **What if every timetable breaks one?** Then none is recommended. The closest is shown, marked as
  unsafe, and the exit code is 1.
- **Where is the minimum gap measured?** From the end of one defrost to the start of the same case's
  next, which is the stricter reading. Different cases may defrost together.
- **What is peak demand?** The cooling that the cases ask of the compressors, averaged over the
  week's busiest quarter of an hour. It isn't electrical power, and it leaves out the heaters.
- **Which physics?** SPEC.md gives no equations. Those here are a simple heat balance, and haven't
  been compared with measurements from a real case.

## Rules that must always hold
1. The minutes above the limit are those of a plain simulation, for every case.
2. A timetable that breaks a food limit is never recommended, whatever power it would save.
3. Every case gets exactly its required defrosts, every day.
4. A case's minimum gap is kept between all of its defrosts, even across midnight.
5. The figures that are printed belong to the times that are printed.
6. The same store, options and seed give the same answer, on any number of cores.

## Other rules
