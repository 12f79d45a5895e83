# Notes

## Open questions
SPEC.md is a short brief. These were decided without the owner.

- **How soon is a repeat?** The same dish as someone's only option at two sittings that are seven
  days apart or less, at any meal. So "omelette every Friday" counts, and so does daily porridge.
- **Is a disliked dish a choice?** No. A real choice is two dishes that a resident can eat and
  doesn't dislike.
- **When is an ingredient unknown?** Whenever the home hasn't said what's in it. A name that isn't
  on the ingredient list could be a sauce, so it's never taken to be plain. Such a dish is an option
  for nobody, even a resident who avoids nothing.
- **Which sittings are there?** Breakfast, lunch and supper, with one course each.
- **What's a kitchen count, when nobody has ordered yet?** A forecast of one portion for each
  resident, beside the fewest and the most that could be asked for.

## Rules that must always hold
1. A dish with something that I must avoid, even deep in its sauce, is never counted as my option.
2. A dish with an ingredient that nobody can vouch for is never counted as anyone's option.
3. If I'm left with one option or none, the screen says so. One dish listed twice isn't a choice.
4. If my only option keeps coming round, it's noticed, even from the last week into the first.
5. The replacement at the top leaves the fewest of us with nothing, and really helps whom it names.
6. The kitchen counts each of us once, for a dish that we can have, or names us as having none.
7. The menu that we agreed is never lost or silently written over.
