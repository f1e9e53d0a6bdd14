# Notes

## Open questions
1. **Should an empty return be questioned when its precinct gains voters?** It isn't, since saved returns
   stand. If a register is 0 by mistake, a complete return with no votes needs no confirming there. A
   researcher who then corrects the register leaves the precinct closed, so its voters aren't outstanding
   and a lead can be labeled unbeatable, until a clerk corrects the return. The alternative is to refuse
   that setup until the return is withdrawn.

## Rules that must always hold
1. Swing compares the same ground in both elections.
2. No vote counts twice: a corrected return replaces the earlier one. What's counted is always the
   last revision in the precinct's log.
3. A lead is labeled unbeatable only when it exceeds the most votes that could still be outstanding.
4. No precinct has more votes, counted or projected, than registered voters.
5. Presenters see only counted votes and approved calls.
6. A race is called only by an editor, for one party at a time, and never for one that can no longer
   win.
7. Once an account has been issued a new token, no write is saved by its old one.
8. A setup is changed only by a request that names its current revision, even when researchers send
   theirs at once.
9. No complete return with no votes is saved unconfirmed for a precinct that has registered voters.
10. A refused setup or return changes nothing that anyone can read.

## Other rules
The owner has settled these:
- An editor may call a race before the lead is unbeatable, if the desk rates it "likely". README.md gives
  the thresholds, which aren't a statistical model. An editor can't call a race for a party that the desk
  doesn't propose.
- A call that a correction undermines stays on air, flagged on the desk, until an editor retracts it, even
  if another party has become unbeatable.
- What could still be outstanding is every registered voter whose vote isn't counted, in each precinct that
  has no complete return. That assumes that nobody registers on the day, and that clerks don't mark a return
  complete before its postal and provisional votes are in. A later correction can still undo an unbeatable
  lead, and the label then goes at once.
- A split precinct's old votes aren't shared out among its parts for swing, which waits until all of the
  parts are complete.
- The projection assumes that a partly counted area will even out, so it's slow to see a swing that shows
  only in partial counts. A call is proposed only if the lead holds whether or not the rest makes up the
  difference.
- A replacement setup names the revision that it was made from, and a complete return with no votes needs
  confirming, as rules 8 and 9 and README.md say.

The program also keeps these:
- Each race has its own precincts, returns and call. Every account works on all races.
- The admin manages accounts, and otherwise sees only what a presenter does. A role can't be changed.
  To shut someone out, issue their account a new token and don't hand it over. The admin can use
  any token that they issue, so they're trusted with every role. `ADMIN_TOKEN` ends only when the
  setting is changed.
- A return has the precinct's totals so far, and must name every standing party and no other. In a
  previous result, a party that's left out had no votes. Spoiled ballots aren't recorded.
- A return with more votes than registered voters gets 422. If the register is wrong, a researcher
  corrects that first.
- A correction whose `replaces` isn't the current revision gets 409 `stale`. Sending the figures that
  are already current succeeds, and changes nothing.
- `needs_confirming` comes after all of a return's other checks, so figures that are already current need
  no confirming. It goes by the register when the return is sent, and returns that are already saved stand.
- A return with `is_complete: false` is counted and shown, but is left out of the swing. To withdraw
  a return, correct it to all zeros and not complete.
- Once a race has a return, its list of parties is fixed. A new setup can't drop a precinct that has
  ever had a return, or put its register below its votes (409 `contradicts_returns`).
- An invalid setup is refused first, and `stale` comes before `contradicts_returns`.
- A setup reads back with its precincts, its previous results and each boundary change's codes in order
  of code, and without a previous result's zeros. So changing only those things changes nothing. The
  order of the parties, and of the boundary changes, does count.
- A race that was stored before setups had revisions starts at revision 1.
- A precinct's code is 1 to 40 ASCII letters, digits, dashes or underscores. Codes, types and party
  names are compared exactly, so "Rural" and "rural" are two types.
- Shares are rounded to two places, and swing is the difference of the rounded shares.
- An area whose precincts are of several types counts in the overall swing, and in no type's.
- New ground is projected to vote as its type's matched areas have, whatever part of it is counted.
  No party is projected below zero, and a former party's votes go to the others in proportion.
- A tie for first place has no leader, and a tied final count is never proposed as a call.
- An approval gets 409 `not_proposed` unless the desk proposes that party at that moment, and 409
  `already_called` while another call stands. An unbeatable lead may be approved on either basis.
- A call has `needs_review` on the desk while it couldn't be approved afresh on the same basis.
  Presenters see neither that nor its basis.
