# Reviews

## 2027-01-08, at 1452ae8

One bug, which refuses a safe pair. I saw no wrong figure and no panic.

### The bug: with a mate from a tangled family, a gecko that's presumed clear counts as a carrier

In an empty notebook, send `TRAIT albino recessive`, and make one tangled family. For i and j from 1 to 13, that's `ANIMAL m<i> male 50% het albino` and `ANIMAL f<j> female 50% het albino`, and then `ANIMAL k<i>-<j> unsexed SIRE m<i> DAM f<j>` for each of the 169 pairs. Then enter a small, unrelated family:

```text
ANIMAL rex male
ANIMAL ada female
ANIMAL bea female
ANIMAL tom male SIRE rex DAM ada
ANIMAL una female SIRE rex DAM bea
ANIMAL sol male SIRE tom DAM una albino
ANIMAL fern female
UNHEALTHY albino
TRIAL m1 ada
```

**The right answer** is `OK trial of m1 x ada`, as `TRIAL m1 fern` gets. Rex alone explains sol, so `SHOW ada` says `chance of het albino: 0 (presumed)`. For a tangled trait, NOTES.md has refusals and warnings count a copy from a parent that could have it, "and none from one that's presumed not to". So whatever m1 hides, no egg is albino. Even `TRIAL sol ada`, with an albino mate, is allowed and gives `1 normal`.

**The program** says `ERR unhealthy: m1 x ada could produce albino (chance unknown)`. A plan counts the pair as `left out as unhealthy`. If their season opened before the mark, it gets a false warning, and once it's closed, REOPEN refuses it.

### For the owner to decide

I tried each of these gaps. They may be deliberate, but could hurt a keeper.

1. **MORPH drops whatever isn't typed again, and README.md's advice on doubts invites that.** Mark `super snow`, and enter `mango male snow het albino` and `ivy female snow`. Their trial is refused. After README.md's `MORPH mango 50% het albino`, mango is normal and the trial is allowed. Only his new label shows the loss.
2. **PARENTS drops the parent that isn't typed again, and the season for good.** For a hatchling of mango and kiwi, `PARENTS pip SIRE mango` removes kiwi and takes pip out of the season, and the reply mentions neither. Naming both parents again doesn't put pip back.
3. **An ordinary large colony gets too tangled, and then a mark refuses every pair.** With 15 sires and 45 dams a generation, and six eggs a dam, five generations left 1,315 of 1,410 labels with a "chance unknown". In a colony of 1,064 with no unknown chance, one hatchling with an unsuspected recessive tangled that trait. Marking it left out all 444 pairs that a plan had just offered.
4. **A mistaken CLOSE can't be undone for a pair that has turned out unhealthy.** This is NOTES.md's open question. The open season takes hatchlings, with a warning, but after `CLOSE 1`, `REOPEN 1` gives `ERR unhealthy`. The ticket lists no such refusal. The keeper has to forget the mark for a while, or enter late eggs outside the season.
5. **Two "50% possible het albino" geckos can be told `1 normal`, with albino marked.** That's for a proven het's two normal parents, since just one of them is presumed to carry it. The trial doesn't say so.
6. **A data file that's cut short opens as a smaller notebook.** Cutting `state.1` partway through left 50 of 100 animals. The server's log mentions a torn line, and the keeper is told nothing.
7. **A forgotten name with a misspelled trait is recorded.** `HATCH 1 albnio` saves a normal hatchling called albnio, and lowers its dam's chance from 1/2 to 3/7.
8. **A plan for a nearly tangled colony is slower than NOTES.md's seven seconds, and than its own trials.** With 1,128 animals and one trait, 432 pairs took 37 s, and their trials 30 s. A contrived plan for 2,500 pairs and 32 wanted traits took minutes.

### What else I tried

- About 5,000 random families of 6 to 14, with four traits, against a brute-force model of my own: chances, proofs, trials, refusals, inbreeding, plans, and runs of CLOSE, REOPEN and CONFIRM. All agreed.
- Eight REOPENs and a CONFIRM for one pair at once, 100 times. Just one was accepted each time. Five long plans at once held up no other connection.
- Odd numbers and names, bad UTF-8, a line cut short, lines around 4,096 bytes, 1,000 piped commands, a repeated HATCH, an HTTP request, and the server's own greeting.
- Restarts after a kill, a second server on one folder, a linked folder, and a folder replaced while in use.
- The seventh child that brings a doubt, 60 generations of siblings, and 5,000 animals with 32 stated traits and the longest names.

## 2027-01-08, a second look, at fbe91db

Two more bugs, both in line-bred colonies. I saw no wrong figure, lost record or panic. The code hasn't changed since the review above, so its bug and gaps still stand.

Both inputs use a colony of S sires, D dams and G generations. Its founders are `ANIMAL m0-<j> male <hets>` for j from 0 to S - 1, and `ANIMAL f0-<j> female` for j from 0 to D - 1. Then, for g from 1 to G and j from 0 to D - 1, where p is g - 1 and s is (j + g) mod S:

```text
ANIMAL m<g>-<j> male SIRE m<p>-<s> DAM f<p>-<j>
ANIMAL f<g>-<j> female SIRE m<p>-<s> DAM f<p>-<j>
```

### Bug 1: a gecko's label depends on who else is listed, and a list can lose its chance and its doubt

Send `TRAIT albino recessive`, and enter the colony with S = 8, D = 8, G = 5 and `het albino`. That's 96 animals. Send `LABEL f5-0` and `ANIMALS`. Then enter `lily female albino`, give m0-0 seven normal children by her, and send `LABEL m0-0` and `ANIMALS`.

**The right answer** is the same label for a gecko wherever it's printed. Asked alone, they're `f5-0, female: normal, 20% possible het albino` and `m0-0, male: normal, presumed het albino (doubtful)`, each in under half a second. README.md keeps "chance unknown" for a family that can't be worked out exactly, and by rule 8 m0-0 is doubtful. NOTES.md lets open seasons be too tangled together, but not labels.

**The program** labels both `possible het albino (chance unknown)` in ANIMALS. Among the first 96, it says that of 88, and 83 of those get an answer when asked alone. A LABEL of the 16 animals in generation 3 does the same, and one of generation 4 doesn't. It also happened in 2 of 75 randomly bred colonies of 376 to 871.

### Bug 2: one mark makes an instant plan take minutes, though no pair could produce it

Define albino, eclipse and blizzard as recessive, and snow as blended. Enter the colony with S = 6, D = 50, G = 6 and `het albino het eclipse het blizzard`, and then `ANIMAL new<i> male snow` for i from 0 to 9. That's 666 animals. Make those ten males and f6-0 to f6-49 breeders, and send:

```text
PLAN snow IN 4
UNHEALTHY albino eclipse blizzard
PLAN snow IN 4
```

**The right answer** is the same 500 pairs both times, in seconds at most. The males are unrelated and presumed clear, so no egg can show any of the three. BREEDERS gives all 60 animals' chances of them in 0.7 s. NOTES.md puts a plan for 500 pairs at about seven seconds for each uncertain trait that's wanted, and this one wants none.

**The program** gives the first plan in 0.002 s, and the same lines for the second after 420 s (346 s on another run). A randomly bred colony of 881 with three marks took 253 s. Even slow/plan_speed.py's pedigree, with ten such males and five marked recessives, went from 0.01 s to 25 s. Unlike gap 8 above, it's the marked traits that cost the time. A trial here takes about a second, so the ticket's bound of "no longer than their 500 trials" doesn't catch it.

### For the owner to decide

9. **Hanging up doesn't stop a plan.** After Ctrl-C on bug 2's plan, the server went on working at it, and four such tries kept all four cores busy. Other connections were still answered at once.

### What else I tried

- About 2,950 random families, averaging 40 animals, with broods of up to 12, unrecorded parents and wrong sellers, against an exact model of my own. It checked 23,000 corrections and FORGETs, 118,000 labels (800 doubts among them), and the looks, doubts and inbreeding of 14,000 trials, exact and in percent. All agreed.
- A notebook from c85bbae, before doubt and breeders, with a trait called doubtful and hatchlings called albino and male. It opened with the same labels, and REOPEN and PLAN worked. The old program then refused to open it, and did it no harm.
- A disk that refuses writes and then recovers, a flipped bit in the journal (the server won't start, and says why), and eight kills among 20 writers and 480,000 corrections. Nothing that was confirmed was lost.
- A CONFIRM that takes 17 s, commands piped behind a six-minute plan, and exact trials whose replies run to 5 MB.
