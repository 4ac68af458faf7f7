# Notes

## Open questions
There are none.

## Rules that must always hold
1. Equal values get identical colors, wherever they are in the grid. That includes 0 and -0.
2. A cell has the color that the legend shows for its value, and so does a view's pixel.
3. A marked cell can't pass for another kind. No mark is one of the palette's shades, and a missing cell has a color that no real value has, in range or out of it. Each end has a mark of its own, unless the caller names one color for both.
4. A logarithmic scale is never chosen for a grid with a zero or a negative number, even one that the sample didn't see.
5. The counts are exact: every cell that fell off an end is counted and marked, and no other is. A view counts each of its window's cells once, even one that its summary hides, and marks a pixel just when the pixel's value is off an end.
6. A larger value is never drawn nearer the palette's start than a smaller one.
7. The legend's numbers are round, and each label says exactly the value that it stands beside.
8. A grid that fades has no sampled finite value off either end of its chosen scale. README.md says when a grid fades.
9. Shrinking never loses an extreme. Every real cell in a view's window is covered by a pixel whose value is at least its own under highest, and at most its own under lowest.
10. A view of the whole grid at its own size has `colorize`'s picture, legend and counts, under every summary.
11. A view's scale is the one that it's given, or else the whole grid's, whatever its size, summary or window.
12. A pixel is missing only if all its cells are. A mean is never outside its cells' lowest and highest, and finite cells never overflow it.
13. A mark that the caller names has exactly that color, in all four bytes, in the picture and in its legend alike. Naming it doesn't change the color of any cell that's on the scale.
14. A picked mark is never pure white or pure black.
15. A view that can't be made fails with a message, whatever the grid's shape, and never panics.

## Other rules
These are the ones that neither SPEC.md nor README.md gives.

### Cells and scales
- An infinity is out of range, and isn't missing. Negative infinity rules out a logarithmic scale.
- On a logarithmic scale that the caller passes in, zero and negative cells fall off the low end.
- The same grid always gets the same scale.
- An outlier is further from the bulk than the bulk is wide, by ratio on a logarithmic scale. Rare real values, such as the diagonal of a large correlation matrix, fall off as any outlier does. A cell that the sample didn't see may fall off without being one.
- The values that a background's widening passes over are in the bulk. So in a grid that's mostly zeros, the sample's very smallest positive value counts toward fading, even a lone 1e-30.
- Zeros of either sign, infinities and missing cells don't keep a grid from fading. Nor does a negative cell that the sample didn't see, which falls off the low end.
- A grid with one value gets a straight scale from zero to that value. One with only zeros, or with no finite value, gets 0 to 1.
- A scale's end that no F64 can round outward stops at the largest float, or at the smallest positive one.

### Colors and legends
- Colors are evenly spaced, and mixed in 256 steps, channel by channel in sRGB. Alpha is mixed like the others.
- Marks are picked in the order missing, below, above, from the 216 colors whose channels are multiples of 51, and no others are tried. Of those that stand out, missing gets the one nearest to the gray #999999, and an end gets the one nearest to that end's color. If none stands out, a mark gets the one that's furthest from the nearest shade, mark or page. So naming one mark may change those that are picked.
- Labels are plain digits, unless one would be over 8 characters and exponents are shorter. A drawn legend leaves out a label that would overlap another, but never an end's.

### Failures and means
- A call that's wrong in several ways fails for the first of them. For a palette, the order is its number of colors, and then missing, below and above. For a view, it's the grid's shape, the picture's size, and then the window.
- A grid with no cells makes an empty picture, but a view of it fails.
- A mean is the same on any processor and any number of cores. Its rounding is slight beside its largest cell, and not beside the mean itself. So where huge cells cancel, as in 1e20, 1 and -1e20, the small ones may be lost.
