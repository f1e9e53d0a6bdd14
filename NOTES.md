# Notes

## Rules that must always hold
1. Swing compares the same ground in both elections, so no central return changes it. That includes a
   precinct's own swing.
2. A precinct's own swing always goes by its current return and the current setup, and by no other return.
3. No vote counts twice: a corrected return replaces the earlier one. What's counted is always the
   last revision in the log of its precinct or central count.
4. Neither a precinct nor a race ever has more votes, counted or projected, than registered voters, even
   when clerks and researchers act at once.
5. A lead is labeled unbeatable only when it exceeds the most votes that could still be outstanding.
   So an unbeatable leader wins however those votes fall, central ones included.
6. A race is called only by an editor, for one party at a time, and never for one that can no longer
   win. A call on the projection is proposed only if its party's lead is likely on both readings of turnout.
7. Presenters see only counted votes and approved calls.
8. Once an account has been issued a new token, no write is saved by its old one.
9. A setup is changed only by a request that names its current revision, even when researchers send
   theirs at once.
10. No setup adds voters to a complete precinct or ballots to a complete central count, or deletes a race's
    boundary changes or central counts by leaving their list out.
11. No complete return with no votes is saved unconfirmed for a precinct that has registered voters, or
    a central count that has ballots.
12. A refused setup or return changes nothing that anyone can read.

## Other rules
These are the ones that neither SPEC.md nor README.md gives.

### Accounts
- Every account works on all races, and its role can't be changed.
- The admin manages accounts, and otherwise sees only what a presenter does. The admin can use any token
  that they issue, so they're trusted with every role.
- To shut someone out, issue their account a new token and don't hand it over. `ADMIN_TOKEN` ends only when
  the setting is changed.

### Setups
- A code is 1 to 40 ASCII letters, digits, dashes or underscores. Codes, types and party names are compared
  exactly, so "Rural" and "rural" are two types.
- A party that's left out of a previous result had no votes there. A list that's `null` gets 400.
- A setup reads back with its precincts, previous results, central counts and each boundary change's codes
  in order of code, and without the zeros in any previous votes. So changing only those things changes
  nothing. The order of the parties, and of the boundary changes, does count.
- Once a race has a return, its list of parties is fixed. A new setup can't drop a precinct or a central
  count that has ever had a return, or put its register or ballots below its votes (409 `contradicts_returns`).
- A central count can be added at any time, even if that undoes an unbeatable lead.
- An invalid setup is refused first. Then come `stale`, a missing `boundary_changes`, a missing
  `central_counts`, and `contradicts_returns`.
- Of several contradictions, the one that's named is in the parties, then the precincts, then the central
  counts, and then the race's total. Precincts go in the order that they were sent, and any that are left out
  come last. Central counts go in the order that the database gives their returns.
- A race that was stored before setups had revisions starts at revision 1.

### Returns
- A return must name every standing party and no other. Spoiled ballots aren't recorded.
- A return with more votes than its precinct has registered voters gets 422. If the register is wrong, a
  researcher corrects that first.
- A correction whose `replaces` isn't the current revision gets 409 `stale`. Sending the figures that
  are already current succeeds, and changes nothing.
- A return is refused first for its parties, then for its register or ballots, then for the race's room, and
  then for being `stale`. `needs_confirming` comes last, so figures that are already current need no
  confirming. It goes by the register when the return is sent.
- To withdraw a return, correct it to all zeros and not complete.

### Swing and the projection
- An area whose precincts are of several types counts in the overall swing, and in no type's.
- On the second reading, last time's votes include former parties', and an area's total is rounded to the
  nearest vote. What partly counted areas add to that reading's cushion goes by its own figures.
- A central count whose previous votes are all 0 has none. A former party's do count. One that's complete
  stays in `by_central_count`, with nothing to come.

### Calls
- A tie for first place has no leader, and a tied final count is never proposed as a call.
- An approval gets 409 `not_proposed` unless the desk proposes that party at that moment, and 409
  `already_called` while another call stands. An unbeatable lead may be approved on either basis.
- A call has `needs_review` on the desk while it couldn't be approved afresh on the same basis. It stays on
  air until an editor retracts it, even if another party has become unbeatable. Presenters see neither that
  flag nor the call's basis.
