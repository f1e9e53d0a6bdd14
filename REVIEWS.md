# Reviews

## 2027-01-08, at d678f78

Figures such as 300/200 are Amber's and then Blue's. A third figure is the former party Green's.

Bugs 1 and 2 have since been mended. The same ticket settled questions 1, 2, 5 and 10, and the redrawn precinct
in question 4.

### Bugs

**1. Where a former party had nearly all of the votes last time, a tiny swing gives one party all of
the votes to come, and the desk proposes a call for a party that's far behind.** Load this:

    {"name": "x", "parties": ["Amber", "Blue"], "former_parties": ["Green"],
     "precincts": [
       {"code": "A", "type": "t", "registered": 20000},
       {"code": "B", "type": "t", "registered": 20000}],
     "previous_results": [
       {"code": "A", "votes": {"Amber": 3000, "Blue": 7000}},
       {"code": "B", "votes": {"Green": 10000}}]}

Enter A as complete, and read the desk:

| B last time | A now | Amber's swing | To come in B | Proposed call |
|-|-|-|-|-|
| 0/0/10,000 | 3,000/7,000 | 0 | 3,000/7,000 | Blue |
| 0/0/10,000 | 3,001/6,999 | 0.01 | **10,000/0** | **Amber** |
| 0/0/10,000 | 2,999/7,001 | -0.01 | **0/10,000** | Blue |
| 100/400/9,500 | 3,000/7,000 | 0 | 2,000/8,000 | Blue |
| 100/400/9,500 | 3,400/6,600 | 4 | **10,000/0** | **Amber** |

- *The right answer:* the second row should be within a few votes of the first, and neither it nor the last
  should propose Amber. README.md expects an area to vote as it did last time, moved by the swing, and
  NOTES.md shares a former party's votes among the others in proportion. Amber has never had more than
  34% anywhere, and one voter who changes sides shouldn't move 7,000 projected votes.
- *What it did:* it rated Amber's lead likely. An editor's approval got 201, and the board then showed
  Amber called, beside a count of 30.01% to 69.99%.
- *A central count does the same.* A has 3,000 voters and went 500/500, B has 1,000 and no previous votes,
  and `postal` has 1,000 ballots and went 0/0/900. Enter B as complete, 100/400. With A complete at 500/500,
  `postal` has 500/500 to come, and there's no proposal. At 501/499 it has 1,000/0, and Amber is proposed
  while 298 behind. The last line of src/projection.tests expects such a split, for a swing of 10 points.

### For the owner to decide

None of these breaks a written rule, but each could hurt. All were seen on the running server.

1. **Should a setup be able to add voters to a complete precinct?** Only a rise from 0 is refused. A and B
   have 1,000 voters each, and went 300/200 and 100/400. With A complete at 300/200, the desk proposes Blue.
   A researcher then merges B into A, with 2,000 voters, and gets 204. Nothing is outstanding now, Amber is
   unbeatable, and its swing is 20 points, though no clerk has said that A's return covers B's ground.
2. **Should a setup that leaves out `central_counts` delete them?** With a lead of 200 and 300 postal ballots
   that had no return, such a setup got 204 and made the lead unbeatable. It did name the current revision.
3. **Should a nearly empty complete return need confirming?** A complete return of 1/0 in a precinct of
   5,000 voters was accepted, and made a lead of 101 unbeatable. README.md names this gap.
4. **Should a redrawn or renamed precinct have its own swing?** Both have `null`, so swapped figures there
   don't stand out. The first is the open question in NOTES.md.

### What was tried, with no other bug found

- 500 random races of 16 returns each, against a separate model in exact fractions. They had splits, mergers,
  reused codes, former parties, central counts and party names such as `NULL` and `a"b`. The refusals, count,
  lead, desk's swing and each precinct's swing on every page agreed exactly, and each estimate to within 2 votes.
  The model shares out a former party's votes as the program does, so it can't show bug 1.
- Malformed bodies, paths and cursors, strangers and each role on a race's reads, and a call that's repeated
  with an idempotency key, by its own editor and by others.
- Twelve clerks, researchers and editors at once on two servers, one of which was killed every 3 seconds. Each
  of the 3,003 acknowledged returns was in its log, no log had a gap, and the count was the sum of the last ones.
- Two setups of 16 MB with 20,000 precincts and 100 parties, one with 19,700 returns. Each route tried took
  under 4 seconds alone, and under 8 with 80 callers at once.

## 2027-01-08, at ed78925

A second review of the same code, so the bug and the questions above are still open. The numbers go on from
theirs. Each race below has Amber and Blue, and precincts of one type.

### Bugs

**2. Where a precinct turns out more heavily than its type's matched areas, a party's best part of it gets
that party a call, though nobody has changed their vote and it loses.** Load this:

    {"name": "x", "parties": ["Amber", "Blue"],
     "precincts": [
       {"code": "A", "type": "t", "registered": 2000},
       {"code": "B", "type": "t", "registered": 10000}],
     "previous_results": [
       {"code": "A", "votes": {"Amber": 500, "Blue": 500}},
       {"code": "B", "votes": {"Amber": 3600, "Blue": 4400}}]}

Enter A as complete, 500/500, and B as not complete, 2,800/2,200. Then read the desk.

- *The right answer:* no proposal. The owner's rule in NOTES.md is that, with a partly counted area, "a call
  is proposed only if the lead holds whether or not the rest makes up the difference". The swing is 0, so
  Amber is expected to get 45% of B, and has 56% so far. B has 5,000 voters outstanding, and 3,000 fewer
  votes than last time. If those make up the difference, Blue wins by 800.
- *What it did:* it showed 0/0 to come, and proposed Amber. An editor's approval got 201, and the board
  showed the call. B then finished just as it did last time, and Amber lost by 4,100 to 4,900.
- *Two rules meet here.* The 0/0 does follow README.md's rule for turnout, so the owner could instead narrow
  the promise in NOTES.md. With B's register at 16,000, which gives it A's turnout, the same returns are
  projected as 4,100/4,900, and the approval gets 409.

### For the owner to decide

None of these breaks a written rule, but each could hurt. All were seen on the running server.

5. **Should the projection use how many votes a precinct had last time?** A and B have 1,000 voters each, and
   went 300/500 and 210/90. With A complete at 300/500, B has 560/240 to come, and Amber is proposed. It still
   is with B at 210/90 and not complete. That's an exact repeat of an election that Blue won.
6. **Should a handful of previous votes be trusted?** A and B have 10,000 voters each, and A is complete at
   1,500/3,500, as it was last time. If B had no votes then, Blue is proposed. If it had 1/0, as on ground
   that's since been built on, it has 5,000/0 to come, and Amber is proposed. Likewise a central count of
   3,000 ballots that went 1/0 has 3,000/0 to come, which got a proposal for a party that trailed by 200.
7. **Should an area be matched if one of its precincts has no votes?** A went 100/400 and B's `votes` are
   empty, as when a result is missing. They merge into AB, which is complete at 500/500. Amber's swing is 30
   points, from comparing A alone with A and B. A split precinct does the same if one part is closed at 0/0.
8. **Should new ground's own count bear on the rest of it?** A has 2,000 voters, and is complete at 700/300,
   as it was last time. B is new, has 10,000 voters, and is at 900/1,500 and not complete. It has 1,820/780 to
   come, and Amber is proposed, though Blue wins if B goes on as it began. NOTES.md names this gap.
9. **Should a repeated approval undo a retraction?** An editor approves a call and retracts it. The same
   approval then arrives again, as a late retry would, while the desk still proposes it. It gets 201, and the
   call is back on the board. An `Idempotency-Key` header prevents that, but README.md doesn't mention it.
10. **Should a setup that leaves out `boundary_changes` delete them?** This is like question 2. A race's only
    change was `{"from": ["A", "B"], "to": ["A", "B"]}`, and only A was complete. Such a setup got 204, and
    the desk went from no swing to one of 10 points, which compared the new A with the old.

### What was tried, with no other bug found

- An upgrade from the build at b3f216c, with returns and a standing call, and then a dump and restore. The
  desk's figures were the same after each, and the old build refused to start again.
- Six clerks who retried while the database's connections were cut at random, partway through messages. Every
  failure was a 503, each of 3,143 returns got just one revision, and no board missed an acknowledged one.
- 1,500 races in one database, which didn't slow a new one. Sixteen setups of 20,000 precincts and 100 parties
  at once took under 14 seconds each, and 100 clerks at once on a race with a central return waited about
  2 seconds at most. Meanwhile another race's board always answered, in under 4 seconds.
- Races of 20,000 precincts with the longest codes and names, with 40,000 boundary changes, and with nearly
  all in one area. Each route tried took under 4 seconds.
- Paging through codes such as `a`, `A`, `-`, `01` and `null`, through 251 revisions and through 120 calls.
  Setups with control characters and emoji, read and sent back, and with standing and former parties swapped.
- Repeated JSON keys, one idempotency key on several routes and races, retracting a call through another race,
  each role on the account routes, and a second admin who replaces their own token.
- Projections with an area of mixed types, a standing party's collapse, and estimates that shrink to the room.
