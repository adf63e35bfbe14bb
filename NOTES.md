# Notes

## Open questions
- **What is a "source"?** SPEC.md calls an event background "when that is its likeliest source". Here the background competes with each earlier event singly, and wins a tie. So an event can be called background with a probability under a half, when many weak boosts together outweigh it. The other reading sets the background against their sum. Each cause carries its background probability, so a caller can apply that reading too.
- **Are all cascade sizes withheld, or only the infinite ones?** When some types grow without limit, others may still have finite cascades. SPEC.md speaks of the process as a whole, so all are withheld.
- **How does a boost fade?** SPEC.md doesn't say. Here it fades exponentially. Real aftershocks fade by a power law, and the check may reject a fit to a long catalog of them.

## Rules that must always hold
1. An event's proposed parent is strictly earlier than it. Events at the same instant never trigger each other.
2. Every event lies in exactly one family tree, the same as its parent's, and each tree starts with one background event.
3. An event is called background exactly when no earlier event is a likelier source. Otherwise its parent is the likeliest one.
4. I'm never given a cascade size for a process that would grow without limit.
5. The fit is the one that makes my events likeliest, whatever order I list them in and whatever unit of time I use.
6. The check passes a model that made the events, and fails one that's far from it.
7. Bad input is refused with a reason. No event is dropped, and no answer is NaN.
