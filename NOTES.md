# Notes

## Open questions
None.

## Rules that must always hold
1. The odds that I'm shown are exact fractions, and they add up to one.
2. My gecko is called a proven carrier only when my records leave no alternative.
3. No season opens, or reopens, for a pair that could produce a combination I've marked unhealthy.
4. Every chance follows from all my records, with each hatchling counted once.
5. My notebook never holds a family that inheritance makes impossible, and never turns away a hatchling just for being a surprise.
6. What the server has confirmed is never lost, and what it has refused changes nothing.
7. A HATCH whose name I forgot, so that it begins with a sex or a morph, records nothing.
8. A presumption is called doubtful exactly when the test-mating product in README.md is under 1/100.
9. Doubt never changes a chance, and never lets an unhealthy pair through.
10. A plan never offers a pair that TRIAL would refuse.
11. A plan's chances are exact, and follow from all my records. More eggs never lower one, and it never exceeds the chance that the pair has the genes to give that morph.
12. A plan never passes over a better pair that it could have offered.
13. Reopening a season never changes its pair or its hatchlings, or any label or chance.
14. A pair never has two open seasons.
15. A gecko's label never depends on who else is listed.
16. A correction never silently drops a parent, a trait or a place in a season.
17. A gecko that SHOW presumes clear of a trait never counts as giving it.

## Other rules
- Each trait is a gene of its own. None is linked to another or to sex, and none masks another's look.
- A morph is complete: an animal doesn't show a trait that it leaves out, even one that's defined later.
- A gecko is presumed to hide nothing until a record suggests it, and "could produce" means any chance above zero on that presumption. So two carriers that nothing points to may be paired, and a proven het's two normal parents may be paired again.
- A seller's het, even at 100%, is presumed and not proven. It counts in full toward odds and refusals, but only looks and parentage prove anything.
- Doubt shows only in labels, in SHOW, in an allowed TRIAL and in a plan. A HATCH's line about a changed chance doesn't mention it, as in "was 1 (presumed), now 1 (proven by its offspring sol)", and there's no such line when only the doubt changes. A trial names a doubt even in a trait that it leaves out as too tangled.
- A het that's presumed from its relatives can be doubtful, like one that's presumed from a seller's word. A presumed super never is, and nor is an animal that's presumed not to be a het.
- A hidden copy can be stated only for an animal with no recorded parents, since a seller's chance already sums them up. `66%` means 66/100, so write `2/3` for two thirds.
- When the records need something that nothing suggested, only the explanations with the fewest such surprises count toward a chance. All of them count against a proof.
- A parent that isn't recorded is presumed not to have any trait, and to be unrelated to everyone. For siblings to share one, enter a stand-in.
- A mark covers any animal with at least those copies, so `snow` covers super snow, and `het albino` covers albino.
- An unhealthy pair is refused at TRIAL, and checked again at CONFIRM and REOPEN. A refusal names three combinations and counts the rest. Animals and hatchlings are recorded whatever their health.
- A season that turns out unhealthy stays open. While it could produce a marked combination, every write, SEASON and SEASONS warn of it. The open seasons are worked out together, so many of them can be too tangled when each one's trial isn't. A warning or a refusal that rests on a tangled trait says "chance unknown".
- A trait that would take over two million multiplications in one family is too tangled. Working out a pair together can take more than either one's label does, so a trial can be too tangled when their labels aren't. A trial leaves such a trait out, and says so beside each look, as in "1/2 snow, not counting albino". Refusals and warnings then count a copy as possible from each parent whose own chance of the gene is above zero, or unknown.
- A trial lists the 100 likeliest looks, and gives the rest one line. It names the ancestors where the two lines meet, and not theirs in turn.
- A trial lasts until the connection's next TRIAL, CONFIRM or ERR. The pair may be named in either order, but has to be a male and a female.
- A breeder is male or female, and stays listed through any other correction. The list changes no label, chance, trial or season. BREEDER refuses an unknown name first, then an unsexed animal, then a list that's too long, and a name that's given twice counts once.
- A plan judges each pair as its own TRIAL would, whoever else is a breeder. If a wanted trait is too tangled for a pair, it still has no chance when too few of the two may have the gene, as in a refusal.
- A plan's IN and PERCENT are read from the end of the line, so a trait may be called in or percent. MATES checks its animal before it looks up the morph's traits. A plan that's refused ends the connection's trial, like any ERR.
- An animal may be in several open seasons, and the keeper says which one an egg is from. A closed season takes no hatchlings until it's reopened.
- REOPEN refuses a pair that has turned out unhealthy, even for eggs that are already laid.
- REOPEN needs no trial and no room for another season, and leaves the connection's trial as it was. It refuses for the pair's other open season before it looks at their health. A season that's already open is left alone, even if it's unhealthy.
- A hatchling that has left its season doesn't go back, even if its old parents are named again.
- A name is 1 to 40 of a-z, 0-9, - and _, and is printed in lower case. A trait's begins with a letter, and a new one's can't be a word that morphs or labels use, such as het, male or doubtful. A trait that's already called doubtful still works.
- HATCH refuses a name that is a defined trait, or is normal, het, super, male, female or unsexed, before it looks at the season. ANIMAL takes those names, and a trait may be named like an animal.
- The notebook holds 32 traits, 5,000 animals in 60 generations, 100 marks, 100 breeders and 1,000 seasons.
- There is one keeper, on this machine, so there is one notebook and no sign-in.
- A request has no time limit. In a notebook that's built to be hard, with 5,000 animals and 32 uncertain traits, a HATCH takes half a minute, and other writes can wait that long for a CONFIRM.
- A plan holds up no other connection. One for 500 pairs among 3,000 line-bred animals takes three to seven seconds for each uncertain trait that's wanted. In a family that's nearly too tangled it can take about as long as its pairs' trials, which may be minutes.
- Marks add next to nothing to a plan, or about the time of ANIMALS if a breeder is suspected of a marked gene because of a surprise. The exception is a pair whose health turns on a suspect that's too tangled, or on two suspects who share no suspected ancestor. Each such pair can take as long as its own trial, which came to half a minute for 500 of them among 700 animals.
- The server hangs up after 30 idle minutes, after a line of over 4,096 bytes, and if an unknown command comes before any real one.
- A shutdown gives a request about three seconds. After that, a write that was saved gets "OK that is saved", with what a correction dropped but no labels or warnings. One that the disk hasn't confirmed gets "ERR down", which says that it may have been saved.
