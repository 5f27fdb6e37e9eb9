# Reviews

## 2027-01-08, at 1452ae8

One bug, which refuses a safe pair. I saw no wrong figure and no panic.

### The bug: with a mate from a tangled family, a gecko that's presumed clear counts as a carrier

In an empty notebook, send `TRAIT albino recessive`, and make one tangled family. For i and j from 1 to 13, that's `ANIMAL m<i> male 50% het albino` and `ANIMAL f<j> female 50% het albino`, and then `ANIMAL k<i>-<j> unsexed SIRE m<i> DAM f<j>` for each of the 169 pairs. Then enter a small, unrelated family:

```text
ANIMAL rex male
ANIMAL ada female
ANIMAL bea female
ANIMAL tom male SIRE rex DAM ada
ANIMAL una female SIRE rex DAM bea
ANIMAL sol male SIRE tom DAM una albino
ANIMAL fern female
UNHEALTHY albino
TRIAL m1 ada
```

**The right answer** is `OK trial of m1 x ada`, as `TRIAL m1 fern` gets. Rex alone explains sol, so `SHOW ada` says `chance of het albino: 0 (presumed)`. For a tangled trait, NOTES.md has refusals and warnings count a copy from a parent that could have it, "and none from one that's presumed not to". So whatever m1 hides, no egg is albino. Even `TRIAL sol ada`, with an albino mate, is allowed and gives `1 normal`.

**The program** says `ERR unhealthy: m1 x ada could produce albino (chance unknown)`. A plan counts the pair as `left out as unhealthy`. If their season opened before the mark, it gets a false warning, and once it's closed, REOPEN refuses it.

### For the owner to decide

I tried each of these gaps. They may be deliberate, but could hurt a keeper.

1. **MORPH drops whatever isn't typed again, and README.md's advice on doubts invites that.** Mark `super snow`, and enter `mango male snow het albino` and `ivy female snow`. Their trial is refused. After README.md's `MORPH mango 50% het albino`, mango is normal and the trial is allowed. Only his new label shows the loss.
2. **PARENTS drops the parent that isn't typed again, and the season for good.** For a hatchling of mango and kiwi, `PARENTS pip SIRE mango` removes kiwi and takes pip out of the season, and the reply mentions neither. Naming both parents again doesn't put pip back.
3. **An ordinary large colony gets too tangled, and then a mark refuses every pair.** With 15 sires and 45 dams a generation, and six eggs a dam, five generations left 1,315 of 1,410 labels with a "chance unknown". In a colony of 1,064 with no unknown chance, one hatchling with an unsuspected recessive tangled that trait. Marking it left out all 444 pairs that a plan had just offered.
4. **A mistaken CLOSE can't be undone for a pair that has turned out unhealthy.** This is NOTES.md's open question. The open season takes hatchlings, with a warning, but after `CLOSE 1`, `REOPEN 1` gives `ERR unhealthy`. The ticket lists no such refusal. The keeper has to forget the mark for a while, or enter late eggs outside the season.
5. **Two "50% possible het albino" geckos can be told `1 normal`, with albino marked.** That's for a proven het's two normal parents, since just one of them is presumed to carry it. The trial doesn't say so.
6. **A data file that's cut short opens as a smaller notebook.** Cutting `state.1` partway through left 50 of 100 animals. The server's log mentions a torn line, and the keeper is told nothing.
7. **A forgotten name with a misspelled trait is recorded.** `HATCH 1 albnio` saves a normal hatchling called albnio, and lowers its dam's chance from 1/2 to 3/7.
8. **A plan for a nearly tangled colony is slower than NOTES.md's seven seconds, and than its own trials.** With 1,128 animals and one trait, 432 pairs took 37 s, and their trials 30 s. A contrived plan for 2,500 pairs and 32 wanted traits took minutes.

### What else I tried

- About 5,000 random families of 6 to 14, with four traits, against a brute-force model of my own: chances, proofs, trials, refusals, inbreeding, plans, and runs of CLOSE, REOPEN and CONFIRM. All agreed.
- Eight REOPENs and a CONFIRM for one pair at once, 100 times. Just one was accepted each time. Five long plans at once held up no other connection.
- Odd numbers and names, bad UTF-8, a line cut short, lines around 4,096 bytes, 1,000 piped commands, a repeated HATCH, an HTTP request, and the server's own greeting.
- Restarts after a kill, a second server on one folder, a linked folder, and a folder replaced while in use.
- The seventh child that brings a doubt, 60 generations of siblings, and 5,000 animals with 32 stated traits and the longest names.
