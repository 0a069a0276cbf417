# Notes

## Open questions about the spec
- **Should `print` or `blank` on both halves settle a fold that isn't clear?** A settled page raises
  no doubt, but one about the fold is the sheet's, and a half's frame ends at the fold. So when two
  clean stretches could be the fold, the sheet stays doubtful until it has `fold X` or both halves are
  dropped, as when none could. The alternative is to put the fold between the two decided prints.

## Rules that must always hold
1. The ink counts and the crop rectangles are exactly those of the plain version.
2. A crop never cuts through anything that was classified as print, pale or dark.
3. Every pixel that's kept has the value that it had in the scan.
4. A doubtful sheet is always listed and kept, byte for byte, ignored pixels too.
5. A page is dropped only if it was judged or decided blank, and is always listed.
6. Facing pages come out the same size, with matching margins.
7. The scans are never changed, and no earlier output is overwritten.
8. Hidden files among the scans change no page, page name or exit code.
9. Ignored pixels never reach a cropped page or affect one.
10. A decision changes only the sheets that it names and the pages facing them, except that `single`
    and `fold` can change later pairs.
11. With `--page-size`, every cropped page has that size.

## Other rules that a user would notice
Sizes are in *gaps*. A gap is 1/150 of a page's shorter side, and at least 4 pixels, which makes it
1.4 mm on a letter page. The rules for judging are about pages that no decision settles, and about
what's left of a sheet once its ignored pixels are cut off. That gives its size, edges and paper.

- Ink is what's more than a quarter darker than the sheet's own paper. A pixel is faint if it's more
  than an eighth darker, as ink is too, and light if it's more than an eighth lighter.
- A frame's ink is cut into marks wherever a gap of clean rows or columns goes right across it, and
  so is each piece in turn. A mark is print unless it has no more ink than a speck, so punch holes
  and large smudges count as print.
- In the frame of a page that's cropped, faint pixels form marks in the same way. Separately, so do
  light ones. Such a pale mark is print if it's more than a speck and at least a gap from every edge
  of the frame. One that comes nearer is shading, and doesn't widen the crop.
- A page's print is the smallest rectangle around its dark and pale print. Pale marks never settle
  a doubt about dark print.
- The paper's shade is the one that a tenth of the sheet reaches. It's unclear, and the sheet is
  doubtful, if over a third of a printed page's frame is faint pixels that are outside its print.
- Specks inside a crop stay, as every pixel there does. A sheet is doubtful if a printed page's frame
  has more ink outside its print than 100 of the largest specks. That includes ink that its crop's
  margin would keep.
- Shadow is ink that comes in from an edge, no further than a quarter of the page, and never grows
  much on the way. A plain black bar that's printed to the edge counts as shadow. So does
  a black tab with only small white type, which takes at most two gaps out of each of its lines.
- A pixel is black if it's darker than half of the paper's shade. A shadow that's deeper than a
  twentieth of its page can't be told from print if, past the outermost gap, one of its lines has over
  two gaps more black pixels than a line further out. The gap of fringe that a frame also leaves out
  isn't part of the shadow here.
- Outside the frame, print of any size counts as shadow if it comes within a gap or two of one. Unless
  it makes a deep shadow's black grow, it's cropped off, and a page with nothing else is dropped as
  blank.
- The fold is in the middle fifth of a double page. A wide single page with a clean middle is split
  there too, unless `--sheets single` or a decision says otherwise. Ink that runs along the fold for
  a quarter of the sheet's height is the binding's shadow, so a narrow picture there that's nearly as
  tall as the sheet is cropped off.
- With no binding, the fold is the middle of the widest clean stretch there, or of the leftmost if
  they tie. It isn't clear if another stretch that's two gaps wide comes nearer to the frame's middle.
- A sheet is doubtful if its paper is darker than half of white, a shadow can't be told from print,
  print lies outside the frame or within a gap of its edge or the fold, a double page has no clear
  fold, or a page has no dark mark that's four gaps long, as with a lone page number.
- A doubtful sheet is kept whole and byte for byte, even if only one of its halves is in doubt.
- A speck that's outside the frame, or within a gap of the fold, is counted together with any ink
  that's within a gap or two of it, inside the frame and across the fold too.
- On a printed page, faint print outside the frame makes the sheet doubtful too. The sheet is cut into
  squares that are a gap wide. Print fills over a quarter of one, beyond the grain, which is the faint
  pixels of the emptiest square within two of it. It's also more than a speck. It counts as shadow if
  squares that are over a quarter faint, or have ink, join it to one. The columns of a binding are
  outside both frames, but a clean fold has none.
- A page is blank only if it also has no mark that's an eighth darker or lighter than its paper, and
  no more ink in its frame than 100 of the largest specks. Otherwise its sheet is doubtful. All of a
  page's light pixels count as one mark, even those on its border, but for the sheet's outermost gap.
- Facing pages get the size of the larger print plus the margin. The smaller print keeps its place
  opposite the larger, so the last lines of a chapter stay at the top of their page.
- Where a margin reaches into shadow or off the sheet, it's filled with the shade of the paper.
- Blank, doubtful and unreadable sheets keep their places in the book, and a left-hand page follows
  a double one. A page that faces one of them, or nothing, gets just the margin around its own print.
- `--page-size` starts from the page as it would be without the option. Left and right share the
  difference in width equally, and top and bottom the difference in height. An odd pixel is gained or
  lost at the bottom and the right, but at the left on the left one of two printed facing pages.
- A sheet is doubtful too if a page's print, judged or decided, is wider or taller than `--page-size`.
  A single page that faces it is still sized as one of a pair, unless that would cut its own print.
  Then it starts from just the margin around that print, and so has it in the middle.
- Pages aren't straightened or scaled.
- A scan that can't be read is listed, and isn't copied. That includes a 16-bit file, one with more
  bytes after its pixels, one with a comment right after its header's last number, and a link that
  leads out of the folder.
- Pages are paired from the headers as the run begins, and one that can't be read then counts as a
  single page, unless `--sheets` or a decision says otherwise. A sheet that later turns out to have
  another number of pages is listed as unreadable. Either way, the single pages after it may be
  paired wrongly until the run is repeated.
- Scans mustn't be changed during a run, since a large one is read more than once. If its size or its
  time of change differs between the readings, it and the page that faces it are trimmed again from
  copies in memory. A change that keeps both isn't noticed, and the page can mix old and new pixels.
- A name that starts with a dot, or doesn't end in .pgm in either case, is listed as skipped, and
  takes no place in the book. If both apply, its note is about the ending. A folder that has only
  such names is refused. Subfolders aren't searched.
- A hidden file in the output folder makes it not empty.
- report.tsv is written last. A run that was stopped leaves pages with no report, and its folder has
  to be emptied before another try.
- Pairing follows `single` and `fold` even if the scan is unreadable, or a decision doesn't fit it.
- Where a fold is found in a binding's shadow, the darkest columns belong to neither half, so `print`
  there doesn't fit. With `fold X`, every column belongs to a half.
- `print` that's off its sheet, in ignored pixels or across a decided fold is always listed as not
  fitting. Across a fold that has to be found, it's listed so only once the fold is found. Dark paper
  under an unsettled half, or a doubt about the fold, comes first.
- Once both halves are settled, the fold is looked for on dark paper too.
- Ink within a gap of the fold can put an unsettled half in doubt, even from the settled half's side.
- A decision is in lower case, with one space before its numbers and no others. A line of spaces or
  tabs isn't empty, and a byte order mark is part of the first name, so both make a bad line.
- A scan whose name has a tab or a line feed can't be named in a decision, though `*` covers it.
