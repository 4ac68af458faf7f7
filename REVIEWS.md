# Reviews

## 2027-01-07, of 8acf54d

### Bug
1. **A picked mark can be the very color of the page, and then its swatch can't be seen.** It's a small one, since no value or count is wrong, and naming the mark avoids it.
   - **Input:** `Palette.new` of light blue #add8e6 and navy #000080. Color the row -1 0 10 on a given straight scale from 0 to 10, and call `draw_legend` with the default style, whose black ink is for a light page.
   - **Right answer:** a mark for below that can be seen on a white page. README.md says that "a mark that you don't name is picked to stand out on a white page and on a black one", and so does NOTES.md.
   - **What it did:** `palette.below` is #ffffff, and so are the cell and the swatch, which has no border. On a white page the legend has nothing beside "< 0", and the cells that fell off look like a hole in the picture, as see-through missing ones do.
   - **Others:** #008066 to #ffff66 (matplotlib's "summer") gets #ffffff for above, and pink to dark red gets it for below. #000033 to #ffff00 gets #000000 for below, which is lost on a black page.

### For the owner to decide
README.md or NOTES.md names each of these gaps. All were tried, and could hurt a user.
1. **The ticket's two uses are refused on some common palettes.** Red for above fails with `BadMark` on jet, hot, blue-white-red and green-yellow-red. Clear for missing fails on transparent to black. This is open question 1 in NOTES.md.
2. **A real cell can be as invisible as a missing one.** On #ff000000 to #ff0000 with missing named #00000000, the scale's low end and NaN are both fully transparent. Naming below #ffffff00 beside that missing is allowed too. This is open question 3.
3. **A plume with any sampled negative value loses its whole peak.** Take a bell of height 100 and sigma 4 cells, in a grid of 256 by 256. With noise of ±1e-15, as rounding leaves, its scale is -0.05 to 0.4, with 553 cells above. Negated, it gets -0.4 to 0. Two opposite bells of sigma 3 get -0.006 to 0.006. The cells are marked and counted, but the peak has no shading.
4. **A fading grid's top is whatever was sampled.** That bell with no noise gets 0 to 60, with 49 cells above. One stray 1e30 in a bell of 64 by 64 gives 0 to 1e30, so all the rest is one color and nothing is marked. The 51 powers of ten from 1e-50 to 1 get a straight 0 to 1.
5. **A stand-in for missing flattens the picture.** Values from 0 to 29, with -9999 in a tenth of the cells, get -10000 to 2000.
6. **The F32 0.3 is marked above a given scale from 0 to 0.3.**

The last ticket settled the two limits of views, so they aren't listed.

### What was tried
All of it ran in optimized builds of a separate project that adds this package. Nothing else was found.
- README.md's three examples print what it shows.
- 4,000 random grids of up to 360,000 cells, with random palettes and named marks, each as F64 and as one of F32, Int, i8, u8, i16, u32, u64 and i128. They were dense, sparse, tied, or full of huge, subnormal and infinite values. `colorize`, `choose_scale`, `paint` into an unaligned buffer, and a view of a random window all agreed with plain loops.
- 230,000 scales, with ends from neighboring floats to the whole range. None panicked, and each tick was within 0.51 of a shade of its textbook place. A fifth of their legends were drawn, many at the smallest sizes.
- The picked marks of 45 palettes, and Decimal and ranged cells.
- Grids of 4096 by 4096 that are all tied, missing, infinite or subnormal, and views of one row, of one column and of 8192 by 8192. Each took under 0.1 s. A grid of just over 2^30 bytes was colored in 0.25 s, and its view's counts were exact.
- Shapes and windows at Int's limits, which fail with a message.

## 2027-01-07, a second review, of 5723dee

### Bugs
No new one was found. The code hasn't changed, so the one above stands. It also shows on a rainbow that ends at #cccccc, like matplotlib's "nipy_spectral", which gets #ffffff for above.

### For the owner to decide
These follow from README.md or NOTES.md, and aren't in the list above. All were tried, and could hurt a user.
1. **One spike can hide every other event in a sparse grid, and nothing is marked.** Take 1024 by 1024 zeros, with 90 cells from 1 to 10 and one of 1e6. Its scale is 0 to 1e6, so all 90 have exactly zero's color, and the counts are all 0. Under 100 values besides the background have no outliers, however large the grid is.
2. **A small table loses its contrast to one or two bad readings.** A grid of 12 by 7 from 15 to 25, with one 9999, gets a logarithmic 10 to 10000, and nothing is marked. A grid of 24 by 7 marks one such cell and keeps 15 to 25, but with two it also gets 10 to 10000.
3. **A refresh can flip the scale though the values are the same.** Take 512 by 512 readings from 15 to 25, of which 2,359 (0.9%) are timeouts of 30000. In 100 frames with the timeouts in different places, 24 got a logarithmic scale. In the frames that were printed, that was 10 to 100000 with nothing marked, and the others had a straight 15 to 25 with all 2,359 marked above. Passing a scale avoids it.
4. **Over a map, a real cell can look missing.** The palette from #00000000 to #ff0000 gets #669966 for missing. That's a green which a map could well have, and the map shows through the scale's low end.

### What was tried
The first review compared optimized native builds with plain loops, so this one looked at other targets, other callers, and whether the answers suit real data. All but the demo and the benchmarks ran in a separate project that adds this package.
- **Targets.** 400 random grids, each as F64 and as one of F32, Int, u16 and i32, with their legends and three views. Some had signaling NaNs. They matched `color_of`, and gave the same results in an optimized build, a development build, JavaScript and Wasm, and without AVX-512 on 1, 3 and 16 threads. ARM wasn't tried, since this toolchain has no runtime for it.
- **Callers.** The results were also the same from 80 tasks at once, inside a parallel loop, in a canceled task, after other calls were stopped by a CPU limit, and from eight Python threads with 256 KiB stacks. `stet prove deps` passes in the caller's project.
- **Changing one thing.** 3,000 grids of up to 4,096 cells kept their scale when shuffled or scattered among 300,000 missing cells, mirrored it when negated (unless it was logarithmic), and kept its kind in other units. Each valid scale from 200,000 random ranges came back the same from its own ends. 300 windows matched views of a cropped copy.
- **Real data.** 34 sorts of grid at four sizes, such as correlations, rain, uptime, terrain, hot spots and constants with rounding noise, got scales that fit README.md's rules.
- **Marks and legends, by eye.** 24 common palettes, some of 16 colors or translucent, and a picture from the demo. Each picked mark was about 0.15 or more from every shade in Oklab.
- **Cell types.** Distinct numbers and Decimals, in large grids that are mostly missing or one value. Some had a `where` that rules out zero.
- **Times.** The three benchmarks are close to README.md's figures. The slowest of 225 mean views of 16 million cells in awkward shapes took 0.2 s, where sums overflowed.
