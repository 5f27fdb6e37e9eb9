# Gecko Pairing Notebook

A TCP dialogue that predicts a gecko pairing's colors, and revises which hidden traits the parents may carry as each egg hatches.

    stet build
    tmp/main --port 7000 --data data

Then talk to it with `nc 127.0.0.1 7000`. It keeps one notebook, in the `--data` folder. There's no sign-in, so it listens only on this machine.

## A season

You type the lines marked `>`. A reply is some indented lines, and then one that begins with `OK`, or with `ERR` and a reason.

```text
OK Gecko Pairing Notebook; HELP lists the commands
> TRAIT albino recessive
OK albino is defined
> TRAIT snow blended
OK snow is defined
> UNHEALTHY super snow
OK super snow is marked unhealthy
> ANIMAL mango male snow, het albino
  mango, male: snow, presumed het albino
OK mango is recorded
> ANIMAL kiwi female 50% het albino
  kiwi, female: normal, 50% possible het albino
OK kiwi is recorded
> TRIAL mango kiwi
  7/16 normal
  7/16 snow
  1/16 albino
  1/16 albino snow
  albino: 1/8 visual, 1/2 het, 3/8 none
  snow: 1/2 single-copy, 1/2 none
  no shared ancestors
OK trial of mango x kiwi; CONFIRM opens a season
> CONFIRM
OK season 1: mango x kiwi, open, 0 hatchlings
> HATCH 1 pip female snow
  pip, female: snow, 57% possible het albino
  mango, male: snow, presumed het albino
  kiwi, female: normal, 42% possible het albino
  kiwi's chance of het albino: was 1/2, now 3/7
OK pip is hatchling 1 of season 1
> HATCH 1 sol male albino
  sol, male: albino
  mango, male: snow, proven het albino
  kiwi, female: normal, proven het albino
  mango's chance of het albino: was 1 (presumed), now 1 (proven by its offspring sol)
  kiwi's chance of het albino: was 3/7, now 1 (proven by its offspring sol)
OK sol is hatchling 2 of season 1
> TRIAL sol pip
  1/3 normal
  1/3 snow
  1/6 albino
  1/6 albino snow
  albino: 1/3 visual, 2/3 het
  snow: 1/2 single-copy, 1/2 none
  shared ancestor: kiwi (parent of sol, parent of pip)
  shared ancestor: mango (parent of sol, parent of pip)
  inbreeding coefficient: 1/4
OK trial of sol x pip; CONFIRM opens a season
> TRIAL mango pip
ERR unhealthy: mango x pip could produce super snow (1/4)
> QUIT
OK goodbye
```

## Commands

Capitals and commas don't matter. A *morph* is `normal`, or traits in these forms: `albino`, `super snow` (two copies), `het albino` (one hidden copy), `2/3 het albino`, `50% super enigma`.

| Command | What it does |
|-|-|
| `TRAIT name dominant\|recessive\|blended` | Defines a trait. `TRAITS` lists them. |
| `UNHEALTHY morph` | Marks a combination. `UNHEALTHY` alone lists the marks. |
| `ANIMAL name male\|female\|unsexed [SIRE name] [DAM name] [morph]` | Enters an animal. |
| `ANIMALS`, `LABEL name...` | Prints labels. |
| `SHOW name` | Gives an animal's parents, its exact chances and what proves them. |
| `TRIAL sire dam [PERCENT]` | Gives an egg's odds and the pair's shared ancestry. A large colony's fractions get very long, and `PERCENT` rounds them down. |
| `CONFIRM` | Opens a season for this connection's trial. |
| `HATCH season name [male\|female] [morph]` | Records a hatchling. |
| `SEASONS`, `SEASON season`, `CLOSE season` | Lists the seasons, prints one's labels, or ends one. |
| `SEX name sex`, `MORPH name morph`, `PARENTS name [SIRE name] [DAM name]`, `PARENTS name UNKNOWN` | Replaces that part of an animal's record. |
| `FORGET ANIMAL\|TRAIT\|UNHEALTHY\|SEASON ...` | Removes a record that no other mentions. |
| `HELP`, `QUIT` | Lists the commands, or hangs up. |

## What a label means

| Words | Meaning |
|-|-|
| proven het albino | The family's looks leave no alternative. |
| presumed het albino | It is, unless a seller was wrong or an animal hides a gene that no record suggests. |
| 66% possible het albino | The chance from all the records, rounded down. |
| nothing about albino | It's presumed not to carry it. No number of normal hatchlings can prove that. |
| possible het albino (chance unknown) | The family has too many loops to work out exactly, and the server doesn't guess. |

A dominant trait can hide a second copy, so it has `possible super enigma`, `presumed super enigma` and `proven single-copy enigma`.

## What's proved

- One trait's records are found to prove a carrier only if every way to explain them gives that animal exactly one copy. Only that finding is worded "proven" on a label.
- One trait's records are found impossible exactly when no genes could explain them.
- An egg's odds add up to one, for each trait and for its whole look, and reducing a fraction keeps its value.
- Given the parents' odds, an egg's genes get a chance above zero exactly when those parents could pass them on.
- Opening a season succeeds only after the health check. Given an egg's odds, a pair passes that check only if no hatchling with any chance has a marked combination, and always passes if each mark needs copies that have no chance.

## What's only tested

- The chances themselves, including the parents' odds that the health check relies on. They're compared with a slow model that tries every explanation of 3,000 small inbred families, which also checks that no proof is missed.
- Reading commands, gathering each trait's records, refusing a write when they're impossible, choosing the traits that the health check looks at, assembling replies, shared ancestry and corrections.
- That confirmed writes survive crashes and disk faults, that refused ones change nothing, and that clients who act at once don't count anything twice.

The greatest common divisor that reduces a fraction is checked on every call to divide it exactly.

test/readme.py plays the dialogue above against the built server, and slow/full_notebook.py fills a notebook.
