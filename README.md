# Gecko Pairing Notebook

A TCP dialogue that predicts a gecko pairing's colors, and revises which hidden traits the parents may carry as each egg hatches.

    stet build
    tmp/main --port 7000 --data data

Then talk to it with `nc 127.0.0.1 7000`. It keeps one notebook, in the `--data` folder. There's no sign-in, so it listens only on this machine.

## A season

You type the lines marked `>`. A reply is some indented lines, and then one that begins with `OK`, or with `ERR` and a reason.

```text
OK Gecko Pairing Notebook; HELP lists the commands
> TRAIT albino recessive
OK albino is defined
> TRAIT snow blended
OK snow is defined
> UNHEALTHY super snow
OK super snow is marked unhealthy
> ANIMAL mango male snow, het albino
  mango, male: snow, presumed het albino
OK mango is recorded
> ANIMAL kiwi female 50% het albino
  kiwi, female: normal, 50% possible het albino
OK kiwi is recorded
> TRIAL mango kiwi
  7/16 normal
  7/16 snow
  1/16 albino
  1/16 albino snow
  albino: 1/8 visual, 1/2 het, 3/8 none
  snow: 1/2 single-copy, 1/2 none
  no shared ancestors
OK trial of mango x kiwi; CONFIRM opens a season
> CONFIRM
OK season 1: mango x kiwi, open, 0 hatchlings
> HATCH 1 pip female snow
  pip, female: snow, 57% possible het albino
  mango, male: snow, presumed het albino
  kiwi, female: normal, 42% possible het albino
  kiwi's chance of het albino: was 1/2, now 3/7
OK pip is hatchling 1 of season 1
> HATCH 1 sol male albino
  sol, male: albino
  mango, male: snow, proven het albino
  kiwi, female: normal, proven het albino
  mango's chance of het albino: was 1 (presumed), now 1 (proven by its offspring sol)
  kiwi's chance of het albino: was 3/7, now 1 (proven by its offspring sol)
OK sol is hatchling 2 of season 1
> TRIAL sol pip
  1/3 normal
  1/3 snow
  1/6 albino
  1/6 albino snow
  albino: 1/3 visual, 2/3 het
  snow: 1/2 single-copy, 1/2 none
  shared ancestor: kiwi (parent of sol, parent of pip)
  shared ancestor: mango (parent of sol, parent of pip)
  inbreeding coefficient: 1/4
OK trial of sol x pip; CONFIRM opens a season
> TRIAL mango pip
ERR unhealthy: mango x pip could produce super snow (1/4)
> QUIT
OK goodbye
```

## A plan

This goes on with the same notebook, to ask which pair is likeliest to give an albino in its next four eggs.

```text
OK Gecko Pairing Notebook; HELP lists the commands
> BREEDER mango sol kiwi pip
OK 4 breeders
> PLAN albino IN 4
  sol x kiwi: 15/16 in 4 eggs, 1/2 each, inbreeding 1/4
  mango x kiwi: 175/256 in 4 eggs, 1/4 each, inbreeding 0, season 1 is open
  sol x pip: 5/8 in 4 eggs, 1/3 each, inbreeding 1/4
  left out as unhealthy: 1
OK 3 pairs
> MATES pip albino IN 50 PERCENT
  sol x pip: 66% in 50 eggs, 33% each, inbreeding 25%
  left out as unhealthy: 1
OK 1 pair
> QUIT
OK goodbye
```

Each line gives the chance that at least one of those eggs has the morph, the chance that a single egg does, and the inbreeding coefficient. An egg counts if it has at least those copies, whatever else it has. Whatever the parents hide, they hide for every egg, so no number of eggs takes pip past her 2/3 chance of being a het.

The best 20 pairs are printed, by highest first figure, then highest second, then lowest inbreeding, then name. Each is judged as its own TRIAL would be. A pair with no chance of the morph isn't mentioned. Of the rest, those that are unhealthy, or else too tangled in a wanted trait, are only counted. A plan saves nothing, and leaves your trial open.

## Commands

Capitals and commas don't matter. A *morph* is `normal`, or traits in these forms: `albino`, `super snow` (two copies), `het albino` (one hidden copy), `2/3 het albino`, `50% super enigma`.

| Command | What it does |
|-|-|
| `TRAIT name dominant\|recessive\|blended` | Defines a trait. `TRAITS` lists them. |
| `UNHEALTHY morph` | Marks a combination. `UNHEALTHY` alone lists the marks. |
| `ANIMAL name male\|female\|unsexed [SIRE name] [DAM name] [morph]` | Enters an animal. |
| `ANIMALS`, `LABEL name...` | Prints labels. |
| `SHOW name` | Gives an animal's parents, its exact chances and what proves them. |
| `TRIAL sire dam [PERCENT]` | Gives an egg's odds and the pair's shared ancestry. A large colony's fractions get very long, and `PERCENT` rounds them down. |
| `CONFIRM` | Opens a season for this connection's trial. |
| `HATCH season name [male\|female] [morph]` | Records a hatchling. Its name can't be a trait, a sex, `normal`, `het` or `super`, so a forgotten name is caught. |
| `SEASONS`, `SEASON season`, `CLOSE season` | Lists the seasons, prints one's labels, or ends one. |
| `REOPEN season` | Undoes a `CLOSE`, so the season takes hatchlings again. Like `CONFIRM`, it refuses a pair that has another season open, or is now unhealthy. An unhealthy pair's late hatchling goes in by `ANIMAL`, with `SIRE` and `DAM`. It counts in every chance, but isn't listed in the season. |
| `BREEDER name...`, `RETIRE name...` | Lists males and females as breeders, or takes them off the list. `BREEDERS` prints their labels. |
| `PLAN morph IN eggs [PERCENT]` | Finds the pairs of breeders that are likeliest to give a morph in 1 to 50 eggs. |
| `MATES name morph IN eggs [PERCENT]` | Does the same for one animal, breeder or not, with each breeder of the other sex. |
| `SEX name sex` | Corrects an animal's sex. |
| `MORPH name morph` | Replaces the whole morph, so type all of it again. Each trait that you leave out gets a line such as `dropped: snow, which the new morph leaves out`. |
| `PARENTS name [SIRE name] [DAM name]` | Corrects the parents that you name, and keeps any other. If one changes, a hatchling leaves its season, and the reply says `pip is no longer in season 1`. |
| `PARENTS name UNKNOWN` | Removes both parents. To remove just one, send this and then name the other. |
| `FORGET ANIMAL\|TRAIT\|UNHEALTHY\|SEASON ...` | Removes a record that no other mentions. |
| `HELP`, `QUIT` | Lists the commands, or hangs up. |

## What a label means

| Words | Meaning |
|-|-|
| proven het albino | The family's looks leave no alternative. |
| presumed het albino | It is, unless a seller was wrong or an animal hides a gene that no record suggests. |
| presumed het albino (doubtful) | It's still presumed, but its own children tell against that. See below. |
| 66% possible het albino | The chance from all the records, rounded down. |
| nothing about albino | It's presumed not to carry it. No number of normal hatchlings can prove that. |
| possible het albino (chance unknown) | The family has too many loops to work out exactly, and the server doesn't guess. |

A dominant trait can hide a second copy, so it has `possible super enigma`, `presumed super enigma` and `proven single-copy enigma`.

### Doubtful presumptions

A presumption is *doubtful* when the animal's own children would be very unlikely if it were true. This is the usual test-mating sum. Start from 1, and go through its recorded children, from any season or none:

| The animal | The child's other parent | Multiply by |
|-|-|-|
| is a presumed het of a recessive trait | shows the trait | 1/2 |
| is a presumed het of a recessive trait | is a proven or presumed het, doubtful or not | 3/4 |
| shows a dominant trait, and is presumed to have a single copy | is recorded, and doesn't show the trait | 1/2 |

No other child counts. The presumption is doubtful while the product is under 1/100, which takes 7 children at 1/2, or 17 at 3/4. It follows from the present records, so a correction or a proof can end it. What's proven, or only possible, is never doubtful.

Labels then say `presumed het albino (doubtful)` or `presumed single-copy enigma (doubtful)`, SHOW says `(presumed, doubtful)`, and an allowed TRIAL adds a line such as `doubtful: mango's presumed het albino, which these odds still count`. A plan has that line too, for the wanted traits of its printed pairs.

It has limits. It counts only an animal's own children, and not its grandchildren or other relatives. And it changes no chance, odds, refusal or warning, so relatives' chances still rest on the presumption until you state your own figure. Type the whole morph again, as in `MORPH mango snow, 50% het albino`, since MORPH drops whatever you leave out. You can state a figure only for an animal with no recorded parents, and a het that's the only likely source of a relative's gene stays presumed until you give another source a chance.

## What's proved, and what's only tested

These are the rules in NOTES.md. The proofs take the store's word for what it saves and reads, and most say nothing of a request that panics. src/mendel.stet and the end of src/state.stet define what it means for genes to explain the records.

One gap runs through several rules: that a chance is the right figure is only tested, whether it's in a label, a trial or a plan. A *tangled* trait is one whose chances can't be worked out, because the family has too many loops.

**1. Odds are exact, and add up to one.**
- Proved: An egg's odds add up to one, for each trait and for its whole look, and reducing a fraction keeps its value. The odds of showing a trait agree with the odds of having no, one or two copies of it.
- Checked on every call: The greatest common divisor that reduces a fraction divides it exactly.
- Only tested: That the likeliest looks come first, that each is printed beside its own odds, and that it names any tangled trait that it doesn't count.

**2. "Proven" means that there's no alternative.**
- Proved: Where a label lists what an animal hides, it says "proven het albino" or "proven single-copy enigma" only if every way to explain the saved looks and parents gives that animal exactly one copy of that trait. No other phrase there begins with "proven". An animal that doesn't show a recessive trait, but has a parent or a child that does, is always labeled a proven het.
- Only tested: That no other proof is missed, the rest of a label's words, which labels go in a reply, and the lines of SHOW and HATCH that give a chance and its witness.

**3. No season opens, or reopens, for an unhealthy pair.**
- Proved: Whatever the write, a new or reopened season's own sire and dam have passed the health check, on the records that are saved with it. A season keeps its pair.
- Proved: No season opens or reopens for a pair who could produce a marked combination from the genes that they plainly have. Those are the traits that each shows, and the recessive ones that its parent or child shows.
- Proved: A pair passes the check exactly when no marked combination can come from the genes that the server finds they may have.
- Only tested: Finding the genes that aren't plain, such as a seller's het. So it isn't proved that a safe pair is allowed, and with a tangled trait one may be refused. Also only tested are reading a mark's words, remembering which pair CONFIRM is for, refusing at TRIAL, and the warnings about open seasons.

**4. Every chance follows from all the records.**
- Proved: The family that chances are worked out from has just the saved animals, with their saved parents. A hatchling is saved under a new name, as a child of its season's pair.
- Checked on every call: Putting that family in order neither drops an animal nor repeats one.
- Only tested: That an animal is saved with the morph that you typed, that a seller's chance is counted, and that clients who act at once don't count anything twice.

**5. No family is impossible, and no surprise is turned away.**
- Proved: After any write, some genes explain every saved animal's look and parents, for every trait. The check of inheritance refuses a write only if none could. A hatchling isn't refused before that check if it has a new name that rule 7 allows, an open season, a valid morph with no stated chances, and a place in the notebook and the family tree.
- Only tested: Reading a morph, and the family tree's own refusals: a missing parent, one of the wrong sex, an animal that's its own ancestor, and too many generations.

**6. What's confirmed is kept, and what's refused changes nothing.**
- Proved: A request makes at most one change. A write is accepted exactly when the store confirms that it's saved.
- Only tested: Wording and sending that answer, that confirmed writes survive crashes, disk faults and shutdowns, and that refused ones change nothing. The exception is an `ERR down` that says the write may have been saved.

**7. A HATCH with a forgotten name records nothing.**
- Proved: HATCH never saves a name that is a defined trait, or is normal, het, super, male, female or unsexed.
- Only tested: That a sex or a morph can't begin with any other name, and which word of the line is read as the name.

**8. A presumption is doubtful exactly when its product is under 1/100.**
- Proved: Comparing the product with 1/100 is exact, however many children there are. The sum never doubts what's proven or only possible.
- Only tested: Which presumptions are put to the sum, which children count and by how much, and where the replies say so.

**9. Doubt changes no chance, and lets no unhealthy pair through.**
- Proved: What rule 3 says of the health check holds whatever is doubtful.
- Checked by the compiler: Only the code that words labels and trials may ask what's doubtful. A plan gets its doubts from the trial's.
- Only tested: That the printed chances, odds, refusals and warnings are the same with a doubt as without.

**10. A plan never offers a pair that TRIAL would refuse.**
- Proved: Every pair that's given a line is a male and a female who pass TRIAL's own health check. So what rule 3 says of that check holds for them too.
- Only tested: Printing the pair's names.

**11. A plan's chances are exact, never fall with more eggs, and never pass the chance of having the genes.**
- Proved: Given the odds of the parents' copies of each wanted trait, another egg never lowers the chance, and it never exceeds the chance that they have the genes for all of those traits.
- Only tested: Those odds, that the figures are the exact chances, and printing them.

**12. A plan never passes over a better pair.**
- Proved: Of the pairs that weren't left out, none is passed over for a worse one. The list is as long as there's room for, and is in order of its three figures, before any rounding.
- Only tested: That every pair is looked at, that none is wrongly left out or listed twice, and that a tie goes by name.

**13. Reopening a season changes no pair, hatchling, label or chance.**
- Proved: An accepted REOPEN leaves its season open, and changes nothing else that's saved. No other command reopens a season. REOPEN's own checks refuse a season only if it's closed, and its pair has another open or fails the health check.
- Only tested: That labels and chances don't depend on whether a season is open, and that the connection keeps its trial.

**14. A pair never has two open seasons.**
- Proved: If no sire and dam have two open seasons before a write, none do after it.
- Only tested: That the refusal names the season that's open.

**15. A label never depends on who else is listed.**
- Only tested: All of it.

**16. A correction silently drops nothing.**
- Proved: Whatever the write, an animal has each parent that PARENTS names for it, and otherwise keeps the one that it had, unless it's PARENTS UNKNOWN. A hatchling leaves its season exactly when a parent changes.
- Only tested: The reply's lines about a season that's left and each trait that's dropped. If that reply is lost, or is an `ERR down` for a write that was saved, sending the correction again doesn't repeat them.

**17. A gecko that's presumed clear never counts as giving the trait.**
- Proved: The health check never refuses a pair for a mark that needs a copy from a gecko that it finds to be clear, whatever their odds come to.
- Only tested: That those are the geckos that SHOW presumes clear, and that warnings and a plan's counts go by them too.

Reading commands, the list of breeders, shared ancestry, and that SEX and MORPH save what you typed are only tested.

## Tests

- src/talk.tests plays random dialogues of several traits, marks, seasons, reopenings, hatchlings, corrections and plans against the real server, with power failures. It checks the printed labels, odds, plans, refusals and warnings against src/model/, which tries every explanation of up to ten animals and shares no code with the server.
- src/inference.tests compares one trait's chances and proofs with another slow model, for 3,000 small inbred families. It also checks that an animal's odds are the same in a list as alone, at every limit on a tangle.
- src/doubt.tests does the test-mating sum by hand, from the printed labels, for 200 families whose broods are too large for src/model/.
- src/ancestry.tests compares shared ancestry with following every gene through small families.
- No model can work out a tangled family, so src/health.tests and src/trial.tests compare its refusals, warnings and looks with those of a small one, and with what SHOW says of a mate. src/factors.tests checks that the other pairs in a plan never decide whether one is too tangled, and src/plan.tests compares plans with trials for families of suspects.
- Five scripts run the built server. test/readme.py plays the dialogues above, test/colonies.py checks and times large colonies' lists and marked plans, test/shutdown.py stops it partway through a reply, slow/full_notebook.py fills a notebook, and slow/plan_speed.py compares a large colony's plans with its 500 trials, for figures and for time.
