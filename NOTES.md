# Notes

## Open questions
SPEC.md is a short brief. These are the guesses that the owner should confirm.

1. **May an editor call a race before the lead is unbeatable?** Yes, if the desk rates the lead
   "likely". The thresholds for that, which README.md gives, are our own and aren't a statistical
   model. An editor can't call a race for a party that the desk doesn't propose.
2. **What happens to a call when a correction undermines it?** It stays on air, and the desk flags
   it, until an editor retracts it. Only editors change what presenters see as called.
3. **What could still be outstanding?** Every registered voter whose vote isn't counted, in each
   precinct that has no complete return. So we assume that nobody registers on the day, and that
   clerks don't mark a return complete before its postal and provisional votes are in. A later
   correction can still undo an unbeatable lead, and the label then goes at once.
4. **Should a split precinct's old votes be shared out among its parts?** Not for swing, since that
   would be a guess about the ground. It waits until all of the parts are complete.

## Rules that must always hold
1. Swing compares the same ground in both elections.
2. No vote counts twice: a corrected return replaces the earlier one.
3. A lead is labeled unbeatable only when it exceeds the most votes that could still be outstanding.
4. No precinct has more votes, counted or projected, than registered voters.
5. Presenters see only counted votes and approved calls.
6. A race is called only by an editor, and for one party at a time.
