# Reviews

## 2027-01-08, at d678f78

Figures such as 300/200 are Amber's and then Blue's. A third figure is the former party Green's.

### Bugs

**1. Where a former party had nearly all of the votes last time, a tiny swing gives one party all of
the votes to come, and the desk proposes a call for a party that's far behind.** Load this:

    {"name": "x", "parties": ["Amber", "Blue"], "former_parties": ["Green"],
     "precincts": [
       {"code": "A", "type": "t", "registered": 20000},
       {"code": "B", "type": "t", "registered": 20000}],
     "previous_results": [
       {"code": "A", "votes": {"Amber": 3000, "Blue": 7000}},
       {"code": "B", "votes": {"Green": 10000}}]}

Enter A as complete, and read the desk:

| B last time | A now | Amber's swing | To come in B | Proposed call |
|-|-|-|-|-|
| 0/0/10,000 | 3,000/7,000 | 0 | 3,000/7,000 | Blue |
| 0/0/10,000 | 3,001/6,999 | 0.01 | **10,000/0** | **Amber** |
| 0/0/10,000 | 2,999/7,001 | -0.01 | **0/10,000** | Blue |
| 100/400/9,500 | 3,000/7,000 | 0 | 2,000/8,000 | Blue |
| 100/400/9,500 | 3,400/6,600 | 4 | **10,000/0** | **Amber** |

- *The right answer:* the second row should be within a few votes of the first, and neither it nor the last
  should propose Amber. README.md expects an area to vote as it did last time, moved by the swing, and
  NOTES.md shares a former party's votes among the others in proportion. Amber has never had more than
  34% anywhere, and one voter who changes sides shouldn't move 7,000 projected votes.
- *What it did:* it rated Amber's lead likely. An editor's approval got 201, and the board then showed
  Amber called, beside a count of 30.01% to 69.99%.
- *A central count does the same.* A has 3,000 voters and went 500/500, B has 1,000 and no previous votes,
  and `postal` has 1,000 ballots and went 0/0/900. Enter B as complete, 100/400. With A complete at 500/500,
  `postal` has 500/500 to come, and there's no proposal. At 501/499 it has 1,000/0, and Amber is proposed
  while 298 behind. The last line of src/projection.tests expects such a split, for a swing of 10 points.

### For the owner to decide

None of these breaks a written rule, but each could hurt. All were seen on the running server.

1. **Should a setup be able to add voters to a complete precinct?** Only a rise from 0 is refused. A and B
   have 1,000 voters each, and went 300/200 and 100/400. With A complete at 300/200, the desk proposes Blue.
   A researcher then merges B into A, with 2,000 voters, and gets 204. Nothing is outstanding now, Amber is
   unbeatable, and its swing is 20 points, though no clerk has said that A's return covers B's ground.
2. **Should a setup that leaves out `central_counts` delete them?** With a lead of 200 and 300 postal ballots
   that had no return, such a setup got 204 and made the lead unbeatable. It did name the current revision.
3. **Should a nearly empty complete return need confirming?** A complete return of 1/0 in a precinct of
   5,000 voters was accepted, and made a lead of 101 unbeatable. README.md names this gap.
4. **Should a redrawn or renamed precinct have its own swing?** Both have `null`, so swapped figures there
   don't stand out. The first is the open question in NOTES.md.

### What was tried, with no other bug found

- 500 random races of 16 returns each, against a separate model in exact fractions. They had splits, mergers,
  reused codes, former parties, central counts and party names such as `NULL` and `a"b`. The refusals, count,
  lead, desk's swing and each precinct's swing on every page agreed exactly, and each estimate to within 2 votes.
  The model shares out a former party's votes as the program does, so it can't show bug 1.
- Malformed bodies, paths and cursors, strangers and each role on a race's reads, and a call that's repeated
  with an idempotency key, by its own editor and by others.
- Twelve clerks, researchers and editors at once on two servers, one of which was killed every 3 seconds. Each
  of the 3,003 acknowledged returns was in its log, no log had a gap, and the count was the sum of the last ones.
- Two setups of 16 MB with 20,000 precincts and 100 parties, one with 19,700 returns. Each route tried took
  under 4 seconds alone, and under 8 with 80 callers at once.
