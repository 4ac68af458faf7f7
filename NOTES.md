# Notes

## Open questions
1. When no candidate for a mark stands out, should other colors be tried? They aren't: "a palette leaves no such color" is judged among the 216 candidates. So a rare palette of a dozen or more scattered colors gets a mark 0.13 from white, where some other color would have been 0.15 from everything.

## Rules that must always hold
1. Equal values get identical colors, wherever they are in the grid. That includes 0 and -0.
2. A cell has the color that the legend shows for its value, and so does a view's pixel.
3. A missing cell has a color that no real value has, in range or out of it.
4. A logarithmic scale is never chosen for a grid with a zero or a negative number, even one that the sample didn't see.
5. The counts are exact: every cell that fell off an end is counted and marked, and no other is. A view counts each of its window's cells once, even one that its summary hides, and marks a pixel just when the pixel's value is off an end.
6. A larger value is never drawn nearer the palette's start than a smaller one.
7. The legend's numbers are round, and each label says exactly the value that it stands beside.
8. A grid that fades has no sampled finite value off either end of its chosen scale. README.md says when a grid fades.
9. Shrinking never loses an extreme. Every real cell in a view's window is covered by a pixel whose value is at least its own under highest, and at most its own under lowest.
10. A view of the whole grid at its own size has `colorize`'s picture, legend and counts, under every summary.
11. A view's scale is the one that it's given, or else the whole grid's, whatever its size, summary or window.
12. A pixel is missing only if all its cells are. A mean is never outside its cells' lowest and highest, and finite cells never overflow it.
13. A mark that the caller names has exactly that color, in all four bytes, in the picture and in its legend alike.
14. A cell that's on the scale has the same color whether or not any marks are named.
15. A picked mark is never pure white or pure black.
16. A view that can't be made fails with a message, whatever the grid's shape, and never panics.

## Other rules
- A cell is read as the nearest F64, so the F32 0.3 falls off a scale that ends at 0.3.
- A chosen two-sided scale has zero in its middle, and both sides reach equally far.
- No mark is one of the palette's shades, so that a cell which fell off can't pass for a value on the scale. Each end has a mark of its own, unless the caller names one color for both.
- An infinity is out of range, and isn't missing. Negative infinity rules out a logarithmic scale.
- The same grid always gets the same scale. Its sample is spread evenly over its rows and columns.
- The bulk of a sample is all but its lowest and highest hundredth, rounded down. With 20 to 99 values, not counting its background, it's all but the one lowest and the one highest.
- An outlier is further from the bulk than the bulk is wide, by ratio on a logarithmic scale. A sample of under 20 values has none, and nor does that of a grid that fades.
- A cell that the sample didn't see may fall off an end without being an outlier.
- Rare real values, such as the diagonal of a large correlation matrix, may fall off an end, since they're marked and counted.
- If more than half of a sample's values are the same, that value is its background. The bulk is widened to include it, and the scale is otherwise chosen from the rest, so it's left out when crowding is judged.
- The values that a background's widening passes over are in the bulk. So in a grid that's mostly zeros, the sample's very smallest positive value counts toward fading, even a lone 1e-30.
- Zeros of either sign, infinities and missing cells don't keep a grid from fading. Nor does a negative cell that the sample didn't see, which falls off the low end.
- A grid with one value gets a straight scale from zero to that value. One with only zeros, or with no finite value, gets 0 to 1.
- On a logarithmic scale that the caller passes in, zero and negative cells fall off the low end.
- A legend has from 2 to 11 ticks, with one at each end. An end that no F64 can round outward stops at the largest float, or at the smallest positive one.
- Labels are plain digits, unless one would be over 8 characters and exponents are shorter. A drawn legend leaves out a label that would overlap another, but never an end's.
- Colors are evenly spaced, and mixed in 256 steps, channel by channel in sRGB. Alpha is mixed like the others.
- A mark that isn't named is picked, and is opaque. Missing cells get the color nearest to gray that stands out, and each end's mark is the one nearest to that end's color that stands out.
- A picked mark stands out from the shades and from the other marks, named or not. So naming one mark may change those that are picked.
- To stand out is to be 0.15 away in Oklab. A picked mark also stands out from white and from black, and from no other background.
- Marks are picked in the order missing, below, above, from the 216 colors whose channels are multiples of 51. If none of those stands out, a mark gets the one that's furthest from the nearest shade, mark or page.
- A palette that's wrong in several ways fails for its number of colors first, and then for missing, below and above, in that order.
- A grid with no cells makes an empty picture, but a view of it fails.
- A view that's wrong in several ways fails for its grid's shape first, then for its picture's size, and then for its window.
- A mean's rounding is slight beside its largest cell, and not beside the mean itself. So where huge cells cancel, as in 1e20, 1 and -1e20, the small ones may be lost.
- A mean is the same on any processor, and on any number of cores.
