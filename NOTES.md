# Notes

## Open questions about the spec
- **Is a tie that leads somewhere higher still a peak?** No single change helps there, and an uphill path stops there, so it's listed. It's called an *open plateau*, to tell it from one that every change leads down from.
- **May an effect be a fraction?** The spec only speaks of whole-number scores, so a fraction is refused, with advice to scale the model. That keeps ties exact.
- **Must there be exactly twenty genes?** A model may have 1 to 20, so that a lesson can start with one that's small enough to work by hand.

## Rules that must always hold
1. Every combination's score is exactly the sum of the effects that apply to it, as I'd get by hand.
2. Every step on a path that I'm shown changes exactly one gene and strictly raises fitness, and the path goes on until no single change helps.
3. A peak that I'm shown has no better neighbor, and no peak is left out without my being told.
4. Neighboring peaks that tie are shown as one plateau, and a tie is never shown as a lone peak.
5. I'm told that a peak vanished or appeared only if it really did, and that a peak is out of reach only if no uphill path leads there.
6. A mistake in my model is pointed out with its line, and never quietly scored as something else.
