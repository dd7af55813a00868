# Notes

## Open questions
SPEC.md is a short brief, so these are decisions that the owner may want to change.

- **Which servers?** The brief names none, so the program defines a small JSON API for each.
- **What is "outdated"?** Here, every version of the shot was made from a plate (a camera take) other than
  the one that's now in the cut.
- **How many spares does a sped-up shot need?** Here, enough to lengthen the shot by that many
  frames *of the film*, so 8 spares at double speed are 16 source frames. A slowed or frozen shot
  still gets 8. If the vendor's contract counts source frames, this orders more than it allows.
- **Does a sped-up shot need the frames that it skips?** Here it does, so 20 frames at double speed
  need 40. Otherwise a move inside a sped-up sequence would create a new order.
- **What if the spares run past the end of the plate?** Neither server says how long a plate is, so
  they're still needed, even if their numbers are below zero.

## Rules that must always hold
1. A shot is ready only if one approved version has every frame that I need, spares included.
2. Moving a shot within the film never creates a new order.
3. No work is called unneeded until every reel of one revision has been read.
4. Every frame that the film shows is counted as needed, however it's nested or sped up.
5. An order has every frame that's still missing, and none that I don't need or that's on order.
6. I'm never told to pause work on a frame that the cut needs.
