# Notes

## Open questions about the spec
- **Which file format?** The spec says "grayscale pixel grids". The command reads and writes binary
  PGM (P5) with one byte to a pixel and one sheet to a file.
- **What are "matching margins" when facing pages hold different amounts of print?** Both pages get
  one size, which is the larger print plus the margin. The smaller print keeps its place opposite
  the larger, so the last lines of a chapter stay at the top of their page.
- **How is a doubtful sheet kept?** Whole and byte for byte, since a crop would rest on the very
  judgment that's in doubt. If one half of a double page is doubtful, the whole sheet is.
- **Should print that nearly touches a shadow make its sheet doubtful?** Outside the frame, a mark
  of any size counts as shadow if it comes within a gap or two (up to 3 mm) of one. So a 3 cm note
  beside a large dog-ear, or a rule along the border, is cropped off, and a page with nothing else
  is dropped as blank. Counting only ink that touches the shadow would keep them, but may make most
  sheets with grainy shadows doubtful. Choosing takes real scans.
- **Is a black bar at the edge print if it has small white letters?** It's shadow unless the letters
  take more than two gaps out of one of its lines, so a thumb tab with one line of small type is
  lost in the same way. A lower limit would also doubt borders with dust on them.
- **Is what's light or faint print?** It keeps a page from being dropped, but doesn't widen a crop.
  So a pale gray heading, or a white title on a gray cover, is cropped off a page that also has dark
  text. The alternative is to doubt such pages, along with those whose back shows through.
- **Should a hidden file in the output folder be ignored too?** The ticket's rule is taken to be about
  the scans' folder. An output folder that holds only a .DS_Store isn't empty, and is refused.
- **May scans be changed during a run?** A change that keeps a large scan's size and time isn't
  noticed, and its page can mix old and new pixels. Noticing it would take a checksum of each reading.

## Rules that must always hold
1. The ink counts and the crop rectangles are exactly those of the plain version.
2. A crop never cuts through anything that was classified as print.
3. Every pixel that's kept has the value that it had in the scan.
4. A doubtful sheet is always kept.
5. Every sheet or half of a sheet that's dropped is listed.
6. Facing pages come out the same size, with matching margins.
7. The scans are never changed, and no earlier output is overwritten.
8. Hidden files among the scans change no page, page name or exit code.

## Other rules that a user would notice
Sizes are in *gaps*. A gap is 1/150 of a page's shorter side, and at least 4 pixels, which makes it
1.4 mm on a letter page.

- Ink is what's more than a quarter darker than the sheet's own paper.
- Ink that's less than a gap from other ink is one mark with it. A mark is print unless it has no
  more ink than a speck, so punch holes and large smudges count as print.
- Specks inside a crop stay, as every pixel there does.
- Shadow is ink that comes in from an edge, no further than a quarter of the page, and never grows
  much on the way. A plain black bar that's printed to the edge counts as shadow.
- The fold is in the middle fifth of a double page. A wide single page with a clean middle is split
  there too, unless `--sheets single` is given. Ink that runs along the fold for a quarter of the
  sheet's height is the binding's shadow, so a narrow picture there that's nearly as tall as the
  sheet is cropped off.
- A sheet is doubtful if its paper is darker than half of white, a shadow can't be told from print,
  print lies outside the frame or within a gap of its edge or the fold, a double page has no clear
  fold, or a page has no mark that's four gaps long, as with a lone page number.
- A speck that's outside the frame, or within a gap of the fold, is counted together with any ink
  that's within a gap or two of it, inside the frame and across the fold too.
- A page is blank only if it also has no mark that's an eighth darker or lighter than its paper, and
  no more ink in its frame than 100 of the largest specks. Otherwise its sheet is doubtful. All of a
  page's light pixels count as one mark, even those on its border, but for the sheet's outermost gap.
- Where a margin reaches into shadow or off the sheet, it's filled with the shade of the paper.
- Blank, doubtful and unreadable sheets keep their places in the book, and a left-hand page follows
  a double one. A page that faces one of them, or nothing, gets just the margin around its own print.
- Pages aren't straightened or scaled.
- A scan that can't be read is listed, and isn't copied. That includes a 16-bit file, one with more
  bytes after its pixels, one with a comment right after its header's last number, and a link that
  leads out of the folder.
- Pages are paired from the headers as the run begins, and one that can't be read then counts as a
  single page. A sheet that later turns out to have another number of pages is listed as unreadable.
  Either way, the single pages after it may be paired wrongly until the run is repeated.
- A large scan is read more than once. If its size or its time of change differs between the
  readings, it and the page that faces it are trimmed again from copies in memory.
- A name that starts with a dot, or doesn't end in .pgm in either case, is listed as skipped, and
  takes no place in the book. If both apply, its note is about the ending. A folder that has only
  such names is refused. Subfolders aren't searched.
- report.tsv is written last. A run that was stopped leaves pages with no report, and its folder has
  to be emptied before another try.
