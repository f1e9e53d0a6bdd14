# Notes

## Open questions
- **Should rule 16 also cover `former_parties`, and a central count's `previous_votes`?** The ticket names
  two lists, and keeps all other behavior, so leaving either of these out still empties it. Former parties
  can go that way only if the setup gives them no votes. A central count that loses its previous votes keeps
  all of its outstanding ballots.
- **Should ground be merged into a complete precinct if its register doesn't rise?** Rule 15 goes by the
  register alone. So a setup that merges an uncounted B into a complete A, and forgets to add B's voters, is
  saved. They stop being outstanding, and the swing compares A's return with the old A and B.

## Rules that must always hold
1. Swing compares the same ground in both elections. That includes a precinct's own swing.
2. No vote counts twice: a corrected return replaces the earlier one. What's counted is always the
   last revision in the log of its precinct or central count.
3. A lead is labeled unbeatable only when it exceeds the most votes that could still be outstanding.
   So an unbeatable leader wins however those votes fall, central ones included.
4. No precinct has more votes, counted or projected, than registered voters.
5. Presenters see only counted votes and approved calls.
6. A race is called only by an editor, for one party at a time, and never for one that can no longer
   win.
7. Once an account has been issued a new token, no write is saved by its old one.
8. A setup is changed only by a request that names its current revision, even when researchers send
   theirs at once.
9. No complete return with no votes is saved unconfirmed for a precinct that has registered voters, or
   a central count that has ballots.
10. A refused setup or return changes nothing that anyone can read.
11. A race never has more votes, counted or projected, than registered voters, even when clerks and
    researchers act at once.
12. No central return changes any swing.
13. A precinct's own swing always goes by its current return and the current setup.
14. A precinct's own swing isn't changed by any other precinct's return.
15. No setup adds voters to a complete precinct, or ballots to a complete central count.
16. No setup deletes a race's boundary changes or central counts by leaving their list out.
17. A call on the projection is proposed only if its party's lead is likely on both readings of turnout.

## Other rules
The owner has settled these:
- An editor may call a race before the lead is unbeatable, if the desk rates it "likely". README.md gives
  the thresholds, which aren't a statistical model. An editor can't call a race for a party that the desk
  doesn't propose.
- A call that a correction undermines stays on air, flagged on the desk, until an editor retracts it, even
  if another party has become unbeatable.
- What could still be outstanding is every registered voter whose vote isn't counted, in each precinct that
  has no complete return, and every uncounted ballot in each central count that has none. It never exceeds
  the race's registered voters less its counted votes. That assumes that nobody registers on the day, and
  that any votes which come after a precinct is complete are in a central count. A later correction can
  still undo an unbeatable lead, and the label then goes at once.
- A split precinct's old votes aren't shared out among its parts for swing, which waits until all of the
  parts are complete.
- The projection assumes that a partly counted area will even out, so it's slow to see a swing that shows
  only in partial counts. A call is proposed only if the lead holds whether or not the rest makes up the
  difference.
- Nothing can settle a precinct's turnout. The desk's figures go by its type's, and a likely lead also has
  to hold if each area has its usual votes, as README.md says. Turnout can defy both readings.
- No party is projected below zero. The share that former parties leave after the swing is split as the
  matched areas that gave the swing have voted this time.
- A replacement setup names the revision that it was made from, and a complete return with no votes needs
  confirming, as rules 8 and 9 and README.md say.
- A setup can't raise a complete central count's `ballots`, or a complete precinct's register (409
  `contradicts_returns`). A clerk reopens it first.
- Central votes are counted, but stay out of every swing, turnout and type. README.md says how the rest of
  them are projected, and how the estimates shrink to fit the register.
- Clerks, researchers and editors see each precinct's own swing in the list of precincts. It's `null`
  unless the precinct has a complete return, a previous result has its code, and both have votes. Central
  counts have none, and no return is refused or flagged for its swing.
- A redrawn precinct that kept its code has a `null` swing. So one that a boundary change lists has its own
  swing only if that change has its code alone on both sides.

The program also keeps these:
- Each race has its own precincts, returns and call. Every account works on all races.
- The admin manages accounts, and otherwise sees only what a presenter does. A role can't be changed.
  To shut someone out, issue their account a new token and don't hand it over. The admin can use
  any token that they issue, so they're trusted with every role. `ADMIN_TOKEN` ends only when the
  setting is changed.
- A return has the precinct's totals so far, and must name every standing party and no other. In a
  previous result, a party that's left out had no votes. Spoiled ballots aren't recorded.
- A central count's returns have all the rules of a precinct's, with `ballots` for the register.
- A return with more votes than registered voters gets 422, and so does one that would take the race's
  counted votes above the race's registered voters. If the register is wrong, a researcher corrects that
  first.
- A correction whose `replaces` isn't the current revision gets 409 `stale`. Sending the figures that
  are already current succeeds, and changes nothing.
- `needs_confirming` comes after all of a return's other checks, so figures that are already current need
  no confirming. It goes by the register when the return is sent, and returns that are already saved stand.
- A return with `is_complete: false` is counted and shown, but is left out of the swing. To withdraw
  a return, correct it to all zeros and not complete.
- Once a race has a return, its list of parties is fixed. A new setup can't drop a precinct or a
  central count that has ever had a return, put its register or ballots below its votes, or leave the race
  with fewer registered voters than counted votes (409 `contradicts_returns`).
- A central count can be added at any time, even if that undoes an unbeatable lead.
- An invalid setup is refused first. Then come `stale`, a missing `boundary_changes`, a missing
  `central_counts`, and `contradicts_returns`. A list that's `null` gets 400.
- A setup reads back with its precincts, previous results, central counts and each boundary change's codes
  in order of code, and without the zeros in any previous votes. So changing only those things changes
  nothing. The order of the parties, and of the boundary changes, does count.
- A race that was stored before setups had revisions starts at revision 1.
- A precinct's code is 1 to 40 ASCII letters, digits, dashes or underscores. Codes, types and party
  names are compared exactly, so "Rural" and "rural" are two types.
- Shares are rounded to two places, and swing is the difference of the rounded shares.
- A precinct that was only renamed has no swing of its own, though it counts in the desk's.
- An area whose precincts are of several types counts in the overall swing, and in no type's.
- New ground is projected to vote as its type's matched areas have, whatever part of it is counted.
- On the second reading, last time's votes include former parties', and an area's total is rounded to the
  nearest vote. What partly counted areas add to that reading's cushion goes by its own figures.
- A central count whose previous votes are all 0 has none. A former party's do count. One that's complete
  stays in `by_central_count`, with nothing to come.
- A tie for first place has no leader, and a tied final count is never proposed as a call.
- An approval gets 409 `not_proposed` unless the desk proposes that party at that moment, and 409
  `already_called` while another call stands. An unbeatable lead may be approved on either basis.
- A call has `needs_review` on the desk while it couldn't be approved afresh on the same basis.
  Presenters see neither that nor its basis.
