# Notes

## Open questions
- **What does a gecko carry when nothing is known about it?** The spec doesn't say. If every gecko might carry everything, one unhealthy recessive trait would forbid every pairing. So a gecko is presumed to hide nothing until a record suggests it, and "could produce" means any chance above zero on that presumption. A pairing of two carriers that nothing points to is therefore allowed.
- **Is a seller's "100% het" a proof?** Here it isn't. It counts in full toward odds and refusals, but the label says "presumed". Only looks and parentage prove anything.
- **What if a season turns out to be unhealthy after it has opened?** Its eggs may be laid already, so it stays open and the keeper is warned.
- **Is there more than one keeper?** The spec speaks of one, so there is one notebook, with no sign-in, that only this machine can reach.

## Rules that must always hold
1. The odds that I'm shown are exact fractions, and they add up to one.
2. My gecko is called a proven carrier only when my records leave no alternative.
3. No season opens for a pair that could produce a combination I've marked unhealthy.
4. Every chance follows from all my records, with each hatchling counted once.
5. My notebook never holds a family that inheritance makes impossible, and never turns away a hatchling just for being a surprise.
6. What the server has confirmed is never lost, and what it has refused changes nothing.
