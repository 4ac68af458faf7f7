# Reviews

## 2027-01-07, of 8acf54d

### Bug
1. **A picked mark can be the very color of the page, and then its swatch can't be seen.** It's a small one, since no value or count is wrong, and naming the mark avoids it.
   - **Input:** `Palette.new` of light blue #add8e6 and navy #000080. Color the row -1 0 10 on a given straight scale from 0 to 10, and call `draw_legend` with the default style, whose black ink is for a light page.
   - **Right answer:** a mark for below that can be seen on a white page. README.md says that "a mark that you don't name is picked to stand out on a white page and on a black one", and so does NOTES.md.
   - **What it did:** `palette.below` is #ffffff, and so are the cell and the swatch, which has no border. On a white page the legend has nothing beside "< 0", and the cells that fell off look like a hole in the picture, as see-through missing ones do.
   - **Others:** #008066 to #ffff66 (matplotlib's "summer") gets #ffffff for above, and pink to dark red gets it for below. #000033 to #ffff00 gets #000000 for below, which is lost on a black page.

### For the owner to decide
README.md or NOTES.md names each of these gaps. All were tried, and could hurt a user.
1. **The ticket's two uses are refused on some common palettes.** Red for above fails with `BadMark` on jet, hot, blue-white-red and green-yellow-red. Clear for missing fails on transparent to black. This is open question 1 in NOTES.md.
2. **A real cell can be as invisible as a missing one.** On #ff000000 to #ff0000 with missing named #00000000, the scale's low end and NaN are both fully transparent. Naming below #ffffff00 beside that missing is allowed too. This is open question 3.
3. **A plume with any sampled negative value loses its whole peak.** Take a bell of height 100 and sigma 4 cells, in a grid of 256 by 256. With noise of ±1e-15, as rounding leaves, its scale is -0.05 to 0.4, with 553 cells above. Negated, it gets -0.4 to 0. Two opposite bells of sigma 3 get -0.006 to 0.006. The cells are marked and counted, but the peak has no shading.
4. **A fading grid's top is whatever was sampled.** That bell with no noise gets 0 to 60, with 49 cells above. One stray 1e30 in a bell of 64 by 64 gives 0 to 1e30, so all the rest is one color and nothing is marked. The 51 powers of ten from 1e-50 to 1 get a straight 0 to 1.
5. **A stand-in for missing flattens the picture.** Values from 0 to 29, with -9999 in a tenth of the cells, get -10000 to 2000.
6. **The F32 0.3 is marked above a given scale from 0 to 0.3.**

The last ticket settled the two limits of views, so they aren't listed.

### What was tried
All of it ran in optimized builds of a separate project that adds this package. Nothing else was found.
- README.md's three examples print what it shows.
- 4,000 random grids of up to 360,000 cells, with random palettes and named marks, each as F64 and as one of F32, Int, i8, u8, i16, u32, u64 and i128. They were dense, sparse, tied, or full of huge, subnormal and infinite values. `colorize`, `choose_scale`, `paint` into an unaligned buffer, and a view of a random window all agreed with plain loops.
- 230,000 scales, with ends from neighboring floats to the whole range. None panicked, and each tick was within 0.51 of a shade of its textbook place. A fifth of their legends were drawn, many at the smallest sizes.
- The picked marks of 45 palettes, and Decimal and ranged cells.
- Grids of 4096 by 4096 that are all tied, missing, infinite or subnormal, and views of one row, of one column and of 8192 by 8192. Each took under 0.1 s. A grid of just over 2^30 bytes was colored in 0.25 s, and its view's counts were exact.
- Shapes and windows at Int's limits, which fail with a message.
