# Reviews

## 2027-01-07, of daa5a91
Cells are 10 m wide. Each digit is an elevation, a dot is no data, and a slash ends a row. Points are (column, row).
The valley is `Land::valley(240)` in hosts/rust.

### What I tried
All of it ran from Rust, against a release of the crate. Only what's listed below went wrong.
- 133,000 small grids with ties, gaps and culverts, against plain versions of the steepest way, the pieces of a
  boundary, junctions, lengths, least lengths, the moves of culverts' ends and their refusals.
- 400,000 small grids with a complete catchment, each under 24 wider surveys, with culverts at a radius of 0. No
  mark was missed. Then crops of the valley, and holes in it, with radii of 20 and 30 m.
- 4 million cells as a flat, a bowl, a strip, one gap, a lattice of gaps and noise. Each was built in under 5 s.
- Extreme sizes, cell sizes, points and values for no data, eight threads on one handle, 600 handles made and
  dropped with no growth in memory, and the demo.

### Bugs
**1. A catchment is called complete, though a wider survey moves a culvert's end and brings in land from beyond the
data.** Rule 3 in NOTES.md rules that out, "whatever a wider survey shows" and "however the culverts lie". In each
case an end's radius takes in unsurveyed ground, and the first answer should have been marked possibly incomplete.
- The valley `.with_road(59)`, less its top 56 rows, with only the culvert from (126, 1) to (126, 5) and a radius of
  30. `culverts()` and `catchment_at` (125, 4) both give 2,400 m², **complete**. With those rows put back, the same
  culvert takes 426,400 m², which enters in one of them, and the same cell drains 428,400 m².
- The valley `.with_road(113)`, with no data at (140, 115), only the culvert from (139, 111) to (139, 115) and a
  radius of 30. The culvert takes 300 m², **complete**. With that one cell surveyed, 12,900 m² enters there.
- `7766 / 2344 / 0770 / 2319`, with a culvert from (2, 0) to (3, 3) and a radius of 10. It takes 100 m²,
  **complete**. With the row `6529` added on top, the same culvert takes 600 m², which enters in the new row.

It's rare: 4 of 5,000 surveys that I cut or holed beside a culvert showed it, all with a radius of 30.

**2. Minor: with many culverts, a wide radius takes minutes.** README.md says that the search takes longer by the
square of the radius, so doubling it should take four times as long. It takes 10 to 20 times. Take
`Land::valley(1000)` with its gap set to 150, and for each i below 1,000 a culvert from (i, y) to (i, y + 4), where
y is `i * 617 % 1000 * 996 / 1000`. `with_culverts` took 0.4 s with a radius of 20 m, 0.9 s with 500 m, 9 s with
1,000 m and 94 s with 2,000 m. With an infinite radius, which is allowed, I stopped it after seven minutes.

### For the owner to decide
These follow README.md, NOTES.md or a ticket, but could hurt a user.
- **The list of culverts doesn't say that an inlet is under water.** In the valley `.with_road(65)`, culvert 1 takes
  7,700 m², complete, while its inlet is 0.6 m deep in a pit that takes 154,300 m². Only `catchment_at` at the
  inlet shows that. With the road on each row from 10 to 229, 42 of 993 culverts were complete and took under a
  fifth of their pit's area. Should the list give the pit too?
- **A point on a dead-level lake bed gets no such warning either.** In
  `000000000 / 099999990 / 095555590 / 095555590 / 095555590 / 099949990 / 000000000`, (2, 3) drains 100 m²,
  complete and with no pit, while the lake's outlet at (4, 5) drains 1,600 m².
- **A complete catchment can still gain surveyed land.** In `780650 / 830076 / 401177 / 537065 / 636941 / 752018`,
  (2, 2) drains 400 m², complete. With a row of 9s on top, the same place drains 600 m². README.md says that a
  drowned culvert can do this too, but I found no such case that wasn't marked.
- **Some short streams stay,** though the ticket leaves them all out. This is the open question in NOTES.md.
  `......9. / 98765421` with a least length of 50 gives streams of 60 m and 10 m. The demo keeps 37 of its 66.
- **A long creek can vanish,** if scraps cut it into short stretches. `.9.9.9.9. / 987654321` has a creek of 80 m,
  and a least length of 30 gives an empty list.

## 2027-01-07, a second look, of ff9687b
I found no new bug. The code hasn't changed, so the two above still stand. Grids and points are written as above.

### What I tried
All of it ran from Rust, against a release of the crate.
- A search for a missed mark that steers toward near misses, over 24 million pairs of a small survey and a wider
  one. They had ties, decimal heights, slopes that differ only by rounding, gaps that the wider survey fills or
  encloses, and up to seven culverts at a radius of 0. No mark was missed. On scratch copies, the same search caught
  each of three marking rules that I took out.
- 60,000 small grids, changed in ways that shouldn't matter: padded with no data, scaled, lowered below 0, given
  -0, turned (if all heights differ), and with the culverts reversed. The answers stayed the same. Taking out the dry
  culverts changed no flow, and filling the filled grid changed no height. Pits spill where NOTES.md says, flats are
  crossed by a shortest way, and a culvert's higher end is its inlet.
- 25 million cells in whole meters, with 10% or 38% missing at random, with every third row missing, as a lake
  full of gaps, and with 247,000 culverts. Each was built in 17 to 40 s. A plateau of 100 million took 96 s and 2.8 GB.
- README.md's Rust examples, threads with small stacks, and a handle whose last call was stopped at a memory limit.

### For the owner to decide
These follow README.md or a ticket, but could hurt a user. The worst is first.
- **The end of a skewed culvert can jump over the road,** even if its position is exact. The lowest ground in reach
  is then below the bank, so both ends land there, and the creek misses the pipe. README.md only warns of a move
  along the bank. Take the valley `.with_road(23)`, with only the culvert from (176, 22) to (180, 24). With a radius
  of 0 or 10 it takes 146,300 m². With the demo's 20, its upper end moves to (176, 24), and it takes 200 m²,
  **complete**, with no pit. Of 320 crossings laid that way, 121 were complete with under a fifth of their area. At
  45 degrees, with ends two rows from the road, none jumped at a radius of 20, and 53 were that far out at 30.
  Should an end be kept from crossing higher ground?
- **A culvert with one end beyond the survey can't be given,** and once it's left out, nothing marks the land
  below it. In `9999999 / 9876789 / 9999999 / 0000000 / 0999990 / 0976790 / 0975790 / 0993990 / 0000000`, with a
  culvert from (3, 1) to (3, 5), (3, 6) drains 1,800 m². Without the top three rows the culvert is refused, and
  without the culvert that place drains 400 m², **complete**. Should the end that's on the map be taken, as a doubt?
- **A point on the road, right over a pipe, can snap to another stream.** The creek is drawn through the point,
  but a snap sees only the pipe's ends. In the valley `.with_road(82)`, with the demo's area and radii, (121, 83) is
  the middle of culvert 4, which takes 1,641,900 m². It moves 20 m to a side creek of 18,800 m², **complete**. With
  the road on each row from 10 to 229, 38 of 756 such points left the culvert's stream.
- **A river with no data along its bed isn't a stream,** if that reaches the edge, as where a laser survey gets
  nothing back from water. In the valley, take the data out of each cell of `streams(1_000_000.0)`. With the demo's
  area and radius, (109, 99), which drained 1,892,200 m², then snaps 20 m to a side creek of 72,300 m², **complete**.
  9 of the river's 196 cells got a complete answer.
- **A drowned culvert can add surveyed land to a complete catchment,** as README.md says. The review above found no
  case, so here's one. In `000000000 / 099999990 / 098888890 / 098868890 / 099929990 / 099919990 / 000000000`, with
  a culvert from (4, 3) to (1, 6), (4, 4) drains 900 m², complete. Ringed with 9s, with a 7 at the ring's top left
  corner, the same place drains 1,500 m². On random grids with one culvert and no equal heights, 336 of 565,000
  complete catchments grew, by up to three times. With no culvert, none of 1.7 million changed.
- **A snap's time grows with its radius, even from a point that's on a stream.** README.md says so only of culverts.
  On `Land::valley(5000)`, 279 such points took 0.06 s with a radius of 100 m, and 13 s with an infinite one.
