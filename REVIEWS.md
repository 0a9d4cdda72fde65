# Reviews

## 2027-01-07, of daa5a91
Cells are 10 m wide. Each digit is an elevation, a dot is no data, and a slash ends a row. Points are (column, row).
The valley is `Land::valley(240)` in hosts/rust.

### What I tried
All of it ran from Rust, against a release of the crate. Only what's listed below went wrong.
- 133,000 small grids with ties, gaps and culverts, against plain versions of the steepest way, the pieces of a
  boundary, junctions, lengths, least lengths, the moves of culverts' ends and their refusals.
- 400,000 small grids with a complete catchment, each under 24 wider surveys, with culverts at a radius of 0. No
  mark was missed. Then crops of the valley, and holes in it, with radii of 20 and 30 m.
- 4 million cells as a flat, a bowl, a strip, one gap, a lattice of gaps and noise. Each was built in under 5 s.
- Extreme sizes, cell sizes, points and values for no data, eight threads on one handle, 600 handles made and
  dropped with no growth in memory, and the demo.

### Bugs
**1. A catchment is called complete, though a wider survey moves a culvert's end and brings in land from beyond the
data.** Rule 3 in NOTES.md rules that out, "whatever a wider survey shows" and "however the culverts lie". In each
case an end's radius takes in unsurveyed ground, and the first answer should have been marked possibly incomplete.
- The valley `.with_road(59)`, less its top 56 rows, with only the culvert from (126, 1) to (126, 5) and a radius of
  30. `culverts()` and `catchment_at` (125, 4) both give 2,400 m², **complete**. With those rows put back, the same
  culvert takes 426,400 m², which enters in one of them, and the same cell drains 428,400 m².
- The valley `.with_road(113)`, with no data at (140, 115), only the culvert from (139, 111) to (139, 115) and a
  radius of 30. The culvert takes 300 m², **complete**. With that one cell surveyed, 12,900 m² enters there.
- `7766 / 2344 / 0770 / 2319`, with a culvert from (2, 0) to (3, 3) and a radius of 10. It takes 100 m²,
  **complete**. With the row `6529` added on top, the same culvert takes 600 m², which enters in the new row.

It's rare: 4 of 5,000 surveys that I cut or holed beside a culvert showed it, all with a radius of 30.

**2. Minor: with many culverts, a wide radius takes minutes.** README.md says that the search takes longer by the
square of the radius, so doubling it should take four times as long. It takes 10 to 20 times. Take
`Land::valley(1000)` with its gap set to 150, and for each i below 1,000 a culvert from (i, y) to (i, y + 4), where
y is `i * 617 % 1000 * 996 / 1000`. `with_culverts` took 0.4 s with a radius of 20 m, 0.9 s with 500 m, 9 s with
1,000 m and 94 s with 2,000 m. With an infinite radius, which is allowed, I stopped it after seven minutes.

### For the owner to decide
These follow README.md, NOTES.md or a ticket, but could hurt a user.
- **The list of culverts doesn't say that an inlet is under water.** In the valley `.with_road(65)`, culvert 1 takes
  7,700 m², complete, while its inlet is 0.6 m deep in a pit that takes 154,300 m². Only `catchment_at` at the
  inlet shows that. With the road on each row from 10 to 229, 42 of 993 culverts were complete and took under a
  fifth of their pit's area. Should the list give the pit too?
- **A point on a dead-level lake bed gets no such warning either.** In
  `000000000 / 099999990 / 095555590 / 095555590 / 095555590 / 099949990 / 000000000`, (2, 3) drains 100 m²,
  complete and with no pit, while the lake's outlet at (4, 5) drains 1,600 m².
- **A complete catchment can still gain surveyed land.** In `780650 / 830076 / 401177 / 537065 / 636941 / 752018`,
  (2, 2) drains 400 m², complete. With a row of 9s on top, the same place drains 600 m². README.md says that a
  drowned culvert can do this too, but I found no such case that wasn't marked.
- **Some short streams stay,** though the ticket leaves them all out. This is the open question in NOTES.md.
  `......9. / 98765421` with a least length of 50 gives streams of 60 m and 10 m. The demo keeps 37 of its 66.
- **A long creek can vanish,** if scraps cut it into short stretches. `.9.9.9.9. / 987654321` has a creek of 80 m,
  and a least length of 30 gives an empty list.
