# Notes

## Rules that must always hold
1. The ink counts and the crop rectangles are exactly those of the plain version.
2. A crop never cuts through anything that was classified as print, pale or dark.
3. Every pixel that's kept has the value that it had in the scan.
4. A doubtful sheet is always listed and kept, byte for byte, ignored pixels too.
5. A page is dropped only if it was judged or decided blank, and is always listed.
6. Facing pages come out the same size, with matching margins.
7. The scans are never changed, and no earlier output is overwritten.
8. Hidden files among the scans change no page, page name or exit code.
9. Ignored pixels never reach a cropped page or affect one.
10. A decision changes only the sheets that it names and the pages facing them, except that `single`
    and `fold` can change later pairs.
11. With `--page-size`, every cropped page has that size.

## Other rules that a user would notice

### Judging
These rules are about pages that no decision settles, and about what's left of a sheet once its
ignored pixels are cut off. That gives its size, edges and paper.

- **Sizes.** A gap is 1/150 of a page's shorter side, and at least 4 pixels. Without `--speck`, a
  speck has at most an eighth of the pixels of a square that's a gap wide.
- **Shades.** The paper's shade is the one that a tenth of the sheet reaches. A pixel is faint if
  it's more than an eighth darker than that, ink too if it's more than a quarter darker, and black
  too if it's darker than half of it. It's light if it's more than an eighth lighter.
- **Shadow** is ink that comes in from an edge, no further than a quarter of the page, and never
  grows much on the way. So a plain black bar that's printed to the edge is shadow, and so is a tab
  whose white type takes at most two gaps out of each of its lines. A page's frame leaves out each
  shadow, and a gap of fringe beyond it.
- **The fold** is in the middle fifth of a double page's frame. A narrow band of ink there is the
  binding's shadow if it has ink in 15 of every 16 of the frame's rows, so a narrow picture that's
  as tall is cropped off. The binding's darkest columns belong to neither half. With no binding, the
  fold is the middle of the widest clean stretch, or of the leftmost if they tie, even on a wide
  single page.
- **Print.** A frame's ink is cut into marks wherever a gap of clean rows or columns goes right
  across it, and so is each piece in turn. A mark is print if it's more than a speck, as punch holes
  and large smudges are. On a page that has such print, the faint pixels form marks in the same way,
  and so, separately, do the light ones. Those are print if they're more than a speck and at least a
  gap from every edge of the frame, and otherwise they're specks or shading.
- **Stray print** is ink that's outside the frame or within a gap of the fold, and is neither shadow
  nor a speck. It's counted together with any ink within a gap or two of it, inside the frame and
  across the fold too. It's shadow if that way it joins the sheet's edge outside the frame, or runs
  along the fold for a quarter of the sheet's height.
- **Faint stray print** is looked for on a printed page, in squares that are a gap wide. It lies
  outside the frame or in a binding's columns, is more than a speck, and fills over a quarter of a
  square beyond the grain, which is the faint pixels of the emptiest square within two of it. It's
  shadow if squares that have ink, or are over a quarter faint, join it to one.
- **A sheet is doubtful,** and is kept whole even if only one half is in doubt, if:
  - its paper is darker than half of white.
  - ink at an edge comes in too far or grows too much to be shadow.
  - a shadow, without its fringe, is deeper than a twentieth of the page, and past the outermost gap
    one of its lines has over two gaps more black pixels than a line further out.
  - it's double, has no binding, and either has no clean stretch that's two gaps wide, or has one
    that comes nearer to the frame's middle than the widest does. Only `fold X`, or dropping both
    halves, settles an unclear fold. `print` doesn't, even on both halves.
  - a page has stray print of either kind, or dark print within a gap of its frame's edge.
  - a page has dark print, but no dark mark that's four gaps long, as with a lone page number. Pale
    marks don't make up for that.
  - outside its print, a printed page's frame has more ink than 100 of the largest specks, or faint
    pixels on over a third of the frame's area. That includes what the crop's margin would keep.
  - a page with no dark print has a faint or light mark that's more than a speck, or more faint
    pixels in its frame than 100 of the largest specks. Here all of its light pixels are one mark,
    even those on its border, but for the sheet's outermost gap. With neither, the page is blank.

### Placing pages
- Facing pages get the size of the larger print plus the margin. The smaller print keeps its place
  opposite the larger, measured from each frame's top and outer edge, so the last lines of a chapter
  stay at the top of their page.
- Blank, doubtful and unreadable sheets keep their places in the book, and a left-hand page follows
  a double one. A page that faces one of them, or nothing, gets just the margin around its own print.
- Where a page reaches into shadow or off the sheet, it's filled with the shade of the paper.
- `--page-size` takes 1 to 65,535 pixels each way. It starts from the page as it would be without the
  option, and may leave less than `--margin`. What a page gains is the scan's own pixels as far as the
  frame goes. An odd pixel is gained or lost at the bottom and the right, but at the left on the left
  one of two printed facing pages.
- A single page that faces too large a print is still sized as one of a pair, unless that would cut
  its own print. Then it starts from just the margin around that print, and so has it in the middle.

### Decisions
- **Lines** may end in CRLF, and their order doesn't matter. Empty lines and further fields are
  ignored. A line of spaces or tabs isn't empty, and a byte order mark is part of the first name. A
  decision is in lower case, with one space before its numbers and no others. Numbers are digits, up
  to 2147483647. A name that has a tab or a line feed can't be written, though `*` covers it.
- **A line is bad** if it has another form or names no sheet of the book, or if it gives a name a
  second `ignore`, a second `single` or `fold`, or a page a second `keep`, `blank` or `print`. Then
  trim gives the line's number, exits with 2 and creates nothing.
- **Positions** are the full scan's, in decisions and in report.tsv, whatever is ignored. The full
  size also says whether a sheet is double.
- **`single` and `fold`** overrule `--sheets`. Pairing follows them even if the scan is unreadable, or
  a decision doesn't fit it. With `fold X`, every column belongs to a half.
- **`blank` and `print`** settle a page, and `blank` for a whole double sheet settles both. A settled
  page raises no doubt, even on dark paper, unless its print is larger than `--page-size`. Its frame
  is all of its sheet or half that isn't ignored, shadows too. Once both halves are settled, the fold
  is looked for on dark paper too. An unsettled half can still be in doubt, even from ink on the
  settled half's side that's within a gap of the fold.
- **A decision doesn't fit,** and its sheet is doubtful, if it names half of a single sheet, gives
  `print` for a whole double sheet, ignores every pixel, leaves no column on one side of the fold, or
  puts print outside its frame. That comes before any other doubt, except for print that crosses a
  fold that has to be found, or a binding's darkest columns. There, dark paper under an unsettled
  half, or a doubt about the fold, comes first.

### Files
- A skipped name is listed, and takes no place in the book. The ending .pgm may be in either case,
  and a hidden name without it gets the note about the ending. A folder that has only skipped names
  is refused. Subfolders aren't searched.
- Pixels aren't compared with the header's white, so one that's lighter is accepted.
- A scan that can't be read is listed, and isn't copied. That includes a 16-bit file, one with more
  bytes after its pixels, one with a comment right after its header's last number, and a link that
  leads out of the folder.
- Pages are paired from the headers as the run begins, and one that can't be read then counts as a
  single page, unless `--sheets` or a decision says otherwise. A sheet that later turns out to have
  another number of pages is listed as unreadable. Either way, the single pages after it may be
  paired wrongly until the run is repeated.
- A large scan is read more than once. If its size or its time of change differs between the
  readings, it and the page that faces it are trimmed again from copies in memory.
