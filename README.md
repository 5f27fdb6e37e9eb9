# Gecko Pairing Notebook

This is a notebook for someone who breeds geckos. You enter your animals and their parents, and it tells you what a pairing's eggs could look like, with exact odds. As each egg hatches, it revises the chance that the parents carry traits that they don't show. It also finds the best pairs for a look that you want, and refuses pairings that you've said would be unhealthy.

It's a small server that you talk to by typing. Build it and start it:

    stet build
    tmp/main --port 7000 --data data

Then connect from another terminal with `nc 127.0.0.1 7000`. It keeps one notebook, in the `--data` folder. There's no sign-in, so it listens only on this machine.

## The words it uses

- A *trait* is an inherited color or pattern. A gecko has no, one or two copies of its gene, and each parent can give an egg one.
- A *dominant* trait shows with one copy or two, and a *recessive* one shows only with two. A *blended* one shows with one copy, and looks different with two.
- A *visual* shows a trait. A *het*, or carrier, has one hidden copy of a recessive trait, and a *super* has two copies of a dominant or a blended one.
- A *morph* is a gecko's traits, as in `snow, het albino`. With none, it's `normal`.
- A *mark* is a morph that you've said is unhealthy.
- A *season* is one pairing of a *sire* (the father) and a *dam* (the mother), with the hatchlings that come of it.
- A *surprise* is something that no record suggested, such as an albino from two parents who were sold as normal. The notebook presumes that a gecko hides nothing until a record suggests it.
- A family is *too tangled* when its members are related in so many ways that a trait's chances can't be worked out exactly. The notebook then says so, and doesn't guess.

## What's proved, and what's only tested

Stet, the language that this is written in, proves these for every possible notebook:

- An egg's odds add up to one.
- A label calls a gecko a proven het only when your records leave no alternative.
- No season opens, and no plan offers a pair, if the genes that the two show, or must carry because of a parent or a child, could produce a morph that you've marked.
- The notebook never saves a family that inheritance makes impossible.

**That each chance is the right figure is only tested,** mostly by comparing it with a slow model that tries every explanation of a small family. So is finding the less certain genes, such as a seller's het, for a refusal. Reading your commands, most of the wording, and keeping your records through a crash are only tested too. [The last section](#the-proofs-in-detail) says just where each proof stops.

## A season

This tries a pairing, opens a season for it, and records two hatchlings. You type the lines marked `>`. A reply is some indented lines, and then one that begins with `OK`, or with `ERR` and a reason.

```text
OK Gecko Pairing Notebook; HELP lists the commands
> TRAIT albino recessive
OK albino is defined
> TRAIT snow blended
OK snow is defined
> UNHEALTHY super snow
OK super snow is marked unhealthy
> ANIMAL mango male snow, het albino
  mango, male: snow, presumed het albino
OK mango is recorded
> ANIMAL kiwi female 50% het albino
  kiwi, female: normal, 50% possible het albino
OK kiwi is recorded
> TRIAL mango kiwi
  7/16 normal
  7/16 snow
  1/16 albino
  1/16 albino snow
  albino: 1/8 visual, 1/2 het, 3/8 none
  snow: 1/2 single-copy, 1/2 none
  no shared ancestors
OK trial of mango x kiwi; CONFIRM opens a season
> CONFIRM
OK season 1: mango x kiwi, open, 0 hatchlings
> HATCH 1 pip female snow
  pip, female: snow, 57% possible het albino
  mango, male: snow, presumed het albino
  kiwi, female: normal, 42% possible het albino
  kiwi's chance of het albino: was 1/2, now 3/7
OK pip is hatchling 1 of season 1
> HATCH 1 sol male albino
  sol, male: albino
  mango, male: snow, proven het albino
  kiwi, female: normal, proven het albino
  mango's chance of het albino: was 1 (presumed), now 1 (proven by its offspring sol)
  kiwi's chance of het albino: was 3/7, now 1 (proven by its offspring sol)
OK sol is hatchling 2 of season 1
> TRIAL sol pip
  1/3 normal
  1/3 snow
  1/6 albino
  1/6 albino snow
  albino: 1/3 visual, 2/3 het
  snow: 1/2 single-copy, 1/2 none
  shared ancestor: kiwi (parent of sol, parent of pip)
  shared ancestor: mango (parent of sol, parent of pip)
  inbreeding coefficient: 1/4
OK trial of sol x pip; CONFIRM opens a season
> TRIAL mango pip
ERR unhealthy: mango x pip could produce super snow (1/4)
> QUIT
OK goodbye
```

## A plan

This goes on with the same notebook, to ask which pair is likeliest to give an albino in its next four eggs.

```text
OK Gecko Pairing Notebook; HELP lists the commands
> BREEDER mango sol kiwi pip
OK 4 breeders
> PLAN albino IN 4
  sol x kiwi: 15/16 in 4 eggs, 1/2 each, inbreeding 1/4
  mango x kiwi: 175/256 in 4 eggs, 1/4 each, inbreeding 0, season 1 is open
  sol x pip: 5/8 in 4 eggs, 1/3 each, inbreeding 1/4
  left out as unhealthy: 1
OK 3 pairs
> MATES pip albino IN 50 PERCENT
  sol x pip: 66% in 50 eggs, 33% each, inbreeding 25%
  left out as unhealthy: 1
OK 1 pair
> QUIT
OK goodbye
```

Each line gives the chance that at least one of those eggs has the morph, the chance that a single egg does, and the inbreeding coefficient, which is 0 for an unrelated pair and 1/4 for siblings. An egg counts if it has at least those copies, whatever else it has. Whatever the parents hide, they hide for every egg, so no number of eggs takes pip past her 2/3 chance of being a het.

The best 20 pairs are printed, by highest first figure, then highest second, then lowest inbreeding, then name. Each is judged as its own TRIAL would be. A pair with no chance of the morph isn't mentioned. Of the rest, those that are unhealthy, or else too tangled in a wanted trait, are only counted. A plan saves nothing, and leaves your trial open.

## Commands

Capitals and commas don't matter. A morph is `normal`, or traits in forms such as `albino`, `super snow` and `het albino`. A hidden copy may have a chance, as in `2/3 het albino` or `50% super enigma`. You can state one only for an animal with no recorded parents.

| Command | What it does |
|-|-|
| `TRAIT name dominant\|recessive\|blended` | Defines a trait. `TRAITS` lists them. |
| `UNHEALTHY morph` | Marks a morph as unhealthy. `UNHEALTHY` alone lists the marks. |
| `ANIMAL name male\|female\|unsexed [SIRE name] [DAM name] [morph]` | Enters an animal. |
| `ANIMALS`, `LABEL name...` | Prints labels. |
| `SHOW name` | Gives an animal's parents, its exact chances and what proves them. |
| `TRIAL sire dam [PERCENT]` | Gives an egg's odds and the pair's shared ancestry. A large colony's fractions get very long, and `PERCENT` rounds them down. |
| `CONFIRM` | Opens a season for this connection's trial. |
| `HATCH season name [male\|female] [morph]` | Records a hatchling. Its name can't be a trait, a sex, `normal`, `het` or `super`, so a forgotten name is caught. |
| `SEASONS`, `SEASON season`, `CLOSE season` | Lists the seasons, prints one's labels, or ends one. |
| `REOPEN season` | Undoes a `CLOSE`, so the season takes hatchlings again. Like `CONFIRM`, it refuses a pair that has another season open, or is now unhealthy. An unhealthy pair's late hatchling goes in by `ANIMAL`, with `SIRE` and `DAM`. It counts in every chance, but isn't listed in the season. |
| `BREEDER name...`, `RETIRE name...` | Lists males and females as breeders, or takes them off the list. `BREEDERS` prints their labels. |
| `PLAN morph IN eggs [PERCENT]` | Finds the pairs of breeders that are likeliest to give a morph in 1 to 50 eggs. |
| `MATES name morph IN eggs [PERCENT]` | Does the same for one animal, breeder or not, with each breeder of the other sex. |
| `SEX name sex` | Corrects an animal's sex. |
| `MORPH name morph` | Replaces the whole morph, so type all of it again. Each trait that you leave out gets a line such as `dropped: snow, which the new morph leaves out`. |
| `PARENTS name [SIRE name] [DAM name]` | Corrects the parents that you name, and keeps any other. If one changes, a hatchling leaves its season, and the reply says `pip is no longer in season 1`. |
| `PARENTS name UNKNOWN` | Removes both parents. To remove just one, send this and then name the other. |
| `FORGET ANIMAL\|TRAIT\|UNHEALTHY\|SEASON ...` | Removes a record that no other mentions. |
| `HELP`, `QUIT` | Lists the commands, or hangs up. |

If you lose the reply to a correction, or get an `ERR down` that says it may have been saved, sending it again doesn't repeat the lines about what it dropped.

## What a label means

| Words | Meaning |
|-|-|
| proven het albino | The family's looks leave no alternative. |
| presumed het albino | It is, unless a seller was wrong or an animal hides a gene that no record suggests. |
| presumed het albino (doubtful) | It's still presumed, but its own children tell against that. See below. |
| 66% possible het albino | The chance from all the records, rounded down. |
| nothing about albino | It's presumed not to carry it. No number of normal hatchlings can prove that. |
| possible het albino (chance unknown) | The family is too tangled. |

A dominant trait can hide a second copy, so it has `possible super enigma`, `presumed super enigma` and `proven single-copy enigma`.

### Doubtful presumptions

A presumption, whether it comes from a seller or from relatives, is *doubtful* when the animal's own children would be very unlikely if it were true. This is the usual test-mating sum. Start from 1, and go through its recorded children, from any season or none:

| The animal | The child's other parent | Multiply by |
|-|-|-|
| is a presumed het of a recessive trait | shows the trait | 1/2 |
| is a presumed het of a recessive trait | is a proven or presumed het, doubtful or not | 3/4 |
| shows a dominant trait, and is presumed to have a single copy | is recorded, and doesn't show the trait | 1/2 |

No other child counts. The presumption is doubtful while the product is under 1/100, which takes 7 children at 1/2, or 17 at 3/4. It follows from the present records, so a correction or a proof can end it. What's proven, or only possible, is never doubtful.

Labels then say `presumed het albino (doubtful)` or `presumed single-copy enigma (doubtful)`, SHOW says `(presumed, doubtful)`, and an allowed TRIAL adds a line such as `doubtful: mango's presumed het albino, which these odds still count`. A plan has that line too, for the wanted traits of its printed pairs.

It has limits. It counts only an animal's own children, and not its grandchildren or other relatives. And it changes no chance, odds, refusal or warning, so relatives' chances still rest on the presumption until you state your own figure. Type the whole morph again, as in `MORPH mango snow, 50% het albino`, since MORPH drops whatever you leave out. A het that's the only likely source of a relative's gene stays presumed until you give another source a chance.

## Limits and times

The notebook holds 32 traits, 5,000 animals in 60 generations, 100 marks, 100 breeders and 1,000 seasons. A name is 1 to 40 of a-z, 0-9, `-` and `_`. The server hangs up after a line of over 4,096 bytes, or after 30 idle minutes.

A request has no time limit, and a large, closely related colony can make you wait:

- In a notebook that's built to be hard, with 5,000 animals and 32 uncertain traits, a HATCH takes half a minute, and other writes can wait that long for a CONFIRM.
- A plan for 500 pairs among 3,000 line-bred animals takes three to seven seconds for each uncertain trait that you want. In a family that's nearly too tangled, it can take minutes. It holds up no other connection.
- Marks usually add little to a plan. But if surprises leave it unclear which breeders carry a marked gene, each of their pairs can take as long as its own trial, which came to half a minute for 500 pairs among 700 animals.

## The proofs in detail

The proofs trust the library that saves the notebook, and most say nothing of a request that stops on an internal error. The genes that a gecko *plainly has* are those that it shows, and the recessive ones that its parent or child shows.

| Subject | Proved | Only tested |
|-|-|-|
| Odds | An egg's odds add up to one, for each trait and for its whole look, and those of showing a trait agree with those of having its copies. Reducing a fraction keeps its value, since the division is checked on every call. | That a chance is the right figure, and how the odds are ordered and printed. |
| Labels | Where a label lists what a gecko hides, it says "proven" only if every explanation of the records gives it exactly one copy. One that hides a recessive trait that its parent or child shows is always a proven het. | That no other proof is missed, a label's other words, which labels go in a reply, that none depends on who else is listed, and the chances in SHOW and HATCH. |
| Health | A season opens or reopens, and a plan offers a pair, only after TRIAL's health check. A pair passes exactly when no mark can come from the genes that the server finds they may have, which include all that they plainly have. A gecko that it finds to be clear never counts as giving a copy. | Finding the genes that aren't plain, such as a seller's het, so it isn't proved that a safe pair is allowed. Also reading a mark, refusing at TRIAL, which pair CONFIRM is for, and warnings. |
| Families | Chances are worked out from just the saved animals and parents, though putting those in order is checked on every call. The check of inheritance refuses a write exactly when no genes could explain the family, and HATCH never refuses a hatchling for being unlikely. | Reading and saving a morph, and refusing a missing parent, a wrong sex, an animal that's its own ancestor, or too many generations. |
| Seasons | A season keeps its pair, and a pair never gets a second open one. Only REOPEN reopens a season, and it changes nothing else that's saved. A hatchling is saved as a child of its season's pair, under a new name that isn't a trait, a sex, `normal`, `het` or `super`. | That reopening changes no label or chance, and that those names catch every forgotten one. |
| Corrections | An animal has each parent that PARENTS names, and otherwise keeps its own, except after PARENTS UNKNOWN. A hatchling leaves its season exactly when a parent changes. | SEX, MORPH, and the lines about what was dropped. |
| Doubt | Comparing the product with 1/100 is exact, and what's proven or only possible is never doubtful. The compiler lets only the code that words replies ask about doubt. | Which presumptions and children count, where replies say so, and that no printed figure or refusal changes. |
| Plans | Given the odds of the parents' genes, another egg never lowers a chance, and it never exceeds their chance of having the genes. Of the pairs that aren't left out, the best are listed, in order. | That every pair is looked at, that none is wrongly left out or listed twice, and that a tie goes by name. |
| Saving | A request makes at most one change, and a write is accepted exactly when the library confirms that it's saved. | That it survives crashes, disk faults and shutdowns, that a refused one changes nothing, and that clients who act at once count nothing twice. |

Reading commands, the list of breeders and shared ancestry are only tested too. `stet prove --thorough` checks the proofs, and `stet test --thorough --scripts` runs the tests, which play the dialogues on this page as well.
