# Notes

## Rules that must always hold
1. The odds that I'm shown are exact fractions, and they add up to one.
2. My gecko is called a proven carrier only when my records leave no alternative.
3. A pair that could produce a combination I've marked unhealthy is refused by TRIAL, no season opens or reopens for it, and no plan offers a pair that TRIAL would refuse.
4. A gecko that SHOW presumes clear of a trait never counts as giving it.
5. Every chance follows from all my records, with each hatchling counted once, and a gecko's label never depends on who else is listed.
6. My notebook never holds a family that inheritance makes impossible, and never turns away a hatchling just for being a surprise.
7. What the server has confirmed is never lost, and what it has refused changes nothing.
8. A HATCH whose name I forgot, so that it begins with a sex or a morph, records nothing.
9. A correction never silently drops a parent, a trait or a place in a season.
10. A presumption is called doubtful exactly when the test-mating product in README.md is under 1/100. Doubt never changes a chance, and never lets an unhealthy pair through.
11. A plan never passes over a better pair that it could have offered. Its chances are exact, more eggs never lower one, and none exceeds the chance that the pair has the genes to give that morph.
12. A pair never has two open seasons, and reopening a season never changes its pair or its hatchlings, or any label or chance.

## Other rules

### Genes and chances
- Each trait is a gene of its own. None is linked to another or to sex, and none masks another's look.
- A morph is complete: an animal doesn't show a trait that it leaves out, even one that's defined later.
- A seller's het, even at 100%, is presumed and not proven, but it counts in full toward odds and refusals. `66%` means 66/100, so write `2/3` for two thirds.
- When the records need a surprise, only the explanations with the fewest surprises count toward a chance. All of them count against a proof.
- A parent that isn't recorded is presumed not to have any trait, and to be unrelated to everyone. For siblings to share one, enter a stand-in.
- A presumed super is never doubtful, and nor is an animal that's presumed not to be a het. A HATCH's line about a changed chance doesn't mention doubt, and there's no such line when only the doubt changes.
- A trait is too tangled if it would take over two million multiplications in one family. A pair can be too tangled when neither one's label is, and the open seasons, which are worked out together for their warnings, can be when no trial is. A trial leaves such a trait out, as in "1/2 snow, not counting albino", but still names a doubt in it. Refusals, warnings and plans count a copy as possible from each parent whose own chance of the gene is above zero or unknown, and a refusal or a warning then says "chance unknown".

### Health
- A mark covers any animal with at least those copies, so `snow` covers super snow, and `het albino` covers albino.
- "Could produce" means any chance above zero. So two carriers that nothing points to may be paired, and a proven het's two normal parents may be paired again. A refusal names three combinations and counts the rest.
- Animals and hatchlings are recorded whatever their health, and a season that turns out unhealthy stays open. While it could produce a marked combination, every write, SEASON and SEASONS warn of it.

### Trials, seasons and plans
- A trial's pair may be named in either order, but has to be a male and a female. The trial lasts until the connection's next TRIAL, CONFIRM or ERR, from any command.
- A trial lists the 100 likeliest looks, and gives the rest one line. It names the ancestors where the two lines meet, and not theirs in turn.
- An animal may be in several open seasons. A hatchling that has left its season doesn't go back, even if its old parents are named again.
- REOPEN needs no trial and no room for another season. It refuses for the pair's other open season before it looks at their health, and it accepts a season that's already open, even an unhealthy one.
- A breeder has to stay male or female, and stays listed through any other correction. BREEDER refuses an unknown name first, then an unsexed animal, then a list that's too long, and a name that's given twice counts once.
- A plan's IN and PERCENT are read from the end of the line, so a trait may be called in or percent. MATES checks its animal before it looks up the morph's traits.

### Names and connections
- A name is printed in lower case. A trait's begins with a letter, and a new one's can't be a word that morphs or labels use, such as het, male or doubtful.
- Only HATCH refuses a name that could begin a sex or a morph, and it does so before it looks at the season.
- The server hangs up if an unknown command comes before any real one.
- A shutdown gives a request about three seconds. After that, a write that was saved gets "OK that is saved", with what a correction dropped but no labels or warnings. One that the disk hasn't confirmed gets "ERR down", which says that it may have been saved.
