# Notes

## Open questions
SPEC.md is a brief, so these were decided here. The owner may want otherwise.
- **What does the floor write?** Taken to be CSV lines of `time,foot,strength`: Unix seconds with up
  to six decimals, `L` or `R`, and a whole number from 0 to 65535.
- **How much may a strength change?** The brief only says that soft taps are rounded more finely.
  Strengths under 16 are exact, and the others move by at most a sixteenth.
- **What is a phrase?** A run of strikes with no pause of over 1.5 s.

## Rules that must always hold
1. Every strike comes back, on the same foot and in the same order.
2. No strike comes back further from its logged time than the tolerance that I chose.
3. Two strikes at different times never come back at the same time.
4. A phrase uses free timing whenever that takes fewer bits than the best beat that was found.
5. My soft taps are rounded more finely than my loud ones, and a louder tap never comes back softer
   than a quieter one.
6. A damaged notebook is refused, and never restored as some other dance.
7. Packing never destroys a file that I already have.
