# Notes

## Open questions
- **What is a missing cell?** SPEC.md doesn't say. Here it's a NaN. A stand-in such as -9999 is an ordinary number.
- **Where is a two-sided scale's middle?** Here it's always zero, and both sides reach equally far.
- **How is an out-of-range cell marked?** Here each end has a color of its own, apart from the palette's, so that a cell which fell off can't pass for the end's value.

## Rules that must always hold
1. Equal values get identical colors, wherever they are in the grid. That includes 0 and -0.
2. A cell has the color that the legend shows for its value.
3. A missing cell has a color that no real value has, in range or out of it.
4. A logarithmic scale is never chosen for a grid with a zero or a negative number, even one that the sample didn't see.
5. The counts are exact: every cell that fell off an end is counted and marked, and no other is.
6. A larger value is never drawn nearer the palette's start than a smaller one.
7. The legend's numbers are round, and each label says exactly the value that it stands beside.
