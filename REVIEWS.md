# Reviews

## 2027-01-07, at 5a50f75

Tried on the built program:
- Full-size sheets with contents pages, hanging numbers, banners, photos, tabs, soft shadows and
  several kinds of binding, and the gaps that README.md and NOTES.md name.
- 7,700 random books with decisions, each with and without `--page-size`. None panicked. Sizes, shared
  differences, kept pixels and doubtful copies were all right.
- Bad sizes, odd names, links, pipes, files cut short or doubled, the output inside the scans, the
  output as input, and two runs at once while a scan is being replaced. Nothing went wrong.
- 12,000 sheets, a 20000x28000 sheet, and pages of dots and of noise. Each took seconds at most.

The sheets below have white 255 and paper of shade 235. Rectangles are `WxH+L+T`, of shade 15 unless
another is given. The options are the defaults, and every run exited with 0.

### Bug 1: a double page is split through one of its pages, with no warning
**Input.** A 5100x3300 spread with half-inch inner margins and no binding shadow. The left page is a
table of contents: for y = 300, 400, ... 2900, a title at `1200x30+300+y` and its page number at
`45x30+2355+y`. The right page has text at `2100x2700+2700+300`.

**Right answer.** The numbers stay on the left page, as they do with `fold 2550`, which gives
`2220x2820+240+240` and `2220x2820+2640+240`. Or else the sheet is doubtful. SPEC.md has the command
find the fold, and the sheet's exact middle is clean for 150 pixels each way.

**What it did.** It split the sheet at column 2197. The contents lose all of their page numbers, which
come out down the side of the facing page. Nothing is listed as doubtful.

    left	cropped	0001a.pgm	1957x2820+240+240 at 0,0 on 2565x2820
    right	cropped	0001b.pgm	2565x2820+2295+240 at 0,0 on 2565x2820

Inner margins of 180 pixels are split properly. With the shadow of bug 3, it goes wrong at 225 too,
and a right page's hanging section numbers move to the left page in the same way.

### Bug 2: black type on a gray banner is cropped off, or dropped as blank
**Input.** A 2550x3300 page with a banner of shade 160 at `2550x600+0+0`. On it is a heading in black
letters 1 cm tall: `60x120+x+240` for x = 300, 400, ... 1700. Try it alone, and with text at
`1900x2000+300+900`.

**Right answer.** The heading is kept, or the sheet is doubtful, as it is if the letters are white.
SPEC.md has the command tell shadow from print. NOTES.md's rule for shadow is wide enough to cover
this, but the print that it and README.md say may be lost is a plain black bar, a black tab with small
white type, and print beside a shadow. No owner would call a chapter's title page blank.

**What it did.** Alone, the page is `blank`, `dropped`. With the text, it's `cropped` to
`2020x2120+240+840`, so the heading is gone and nothing says so. A page with only a photo (shades 20 to
169) over its top 780 rows is dropped too. Black line numbers that can be read through a gray shadow
(`260x3300+0+0`, shade 150) are cropped off.

### Bug 3: a binding's shadow that stops short of the edges is taken for print
**Input.** Two 5100x3300 spreads with a binding's shadow at `40x2900+2530+200`, as when a book is
smaller than the glass and the lid is white. One is otherwise empty. The other has text at
`1900x2700+300+300` and `1900x2700+2900+300`.

**Right answer.** NOTES.md says that ink that runs along the fold for a quarter of the sheet's height
is the binding's shadow, and is cropped off. This runs for 88% of it. So both empty halves are blank,
and the printed ones are 2020x2820, as they are with a shadow at `40x3100+2530+100`. Doubtful would be
safe too.

**What it did.** The empty spread gives a page that's just the black bar. The printed one keeps the bar
on its right page, and both pages grow.

    right	cropped	0002b.pgm	160x3020+2470+140 at 0,0 on 160x3020
    right	cropped	0001b.pgm	2390x3020+2470+140 at 0,0 on 2390x3020

### For the owner to decide
README.md or NOTES.md names each of these, and each was seen. Should such a sheet be doubtful instead?
- **Soft borders lose all pale print.** With shadows that fade over 60 pixels on the left and at the
  bottom, a paragraph of shade 190 in the middle of a printed page was cropped off, with no warning.
  Real scanners are likely to give such borders.
- **A pale picture that comes near the frame's edge is lost whole,** and not just that edge of it:
  `2210x500+300+2000` of shade 190, inside 30-pixel borders.
- **The fold can be put through pale print.** A spread has `1200x300+300+300` and
  `2100x2700+2700+300` in black, and a figure of shade 190 at `2100x1000+300+1000`. The figure stops
  half an inch from the sheet's middle, but its last 30 columns are on neither page.
- **A page with only very pale text is dropped as blank,** as with shade 210. It is listed.
- **A black banner with one small white letter is dropped as blank.** It is listed.
- **A wide single page in two columns becomes two pages,** with no warning, unless `--sheets single`
  or a decision says otherwise.

## 2027-01-07, second review, at 2433777

The code is the same as in the review above, so its bugs are still open. Tried on the built program:
- Tinted paper, a white lid, dog-ears, dotted lines, where print lies on facing pages, and whites of
  1, 3, 15 and 100.
- 4,000 made-up scans at 75 to 300 dpi, with skew, noise, soft borders, bindings and dog-ears, checked
  against where their dark print was drawn. None lost any, or panicked. One empty half, beside a noisy
  binding that's barely dark enough to be ink, was kept as a page.
- Decisions from a pipe or a link, odd paths and options, closed or full standard output, limits on
  open files and file size, one core, and runs stopped by signals. Each failure had its exit code,
  and no signal left a page half written under its own name.
- Sheets 400,000 pixels long or wide, and marks nested over 100 deep. Each took under a second.

Sheets are 2550x3300, and are otherwise written as above. The options are the defaults unless others
are given. Every run exited with 0, and no sheet was listed as doubtful unless that's said.

### Bug 4: white is taken for the paper once it covers a tenth of a tinted sheet, and print is lost
**Input.** A form on paper of shade 200, with a heading at `1900x100+300+300` and nine white (255)
boxes to fill in, at `1900x150+300+y` for y = 600, 850, ... 2600.

**Right answer.** `2020x2570+240+240`, or doubtful. README.md says that a crop keeps print that's more
than an eighth lighter than the paper, and NOTES.md goes by "the sheet's own paper". The boxes are
over a quarter lighter, and far from any edge. With only the first two boxes, both are kept.

**What it did.** With three boxes or more, the page is just its heading. Paper of 215 does the same.
With `--page-size 2550x3300`, what lies beyond the frame is filled with 255, and not with 200.

    whole	cropped	0001.pgm	2020x220+240+240 at 0,0 on 2020x220

A white lid around a small page also misleads it, though that loses nothing. Take a sheet of 255 with
a leaf at `1750x2480+400+400` and a title at `600x80+900+1000`. If the leaf's shade is 235, the page is
720x200, and the leaf's empty back is dropped. At 215 the page is the whole leaf, 1870x2600, and the
back is doubtful. At 185 the empty back is `cropped` to 1870x2600 as well, and so isn't pointed out.

### Bug 5: a dog-ear loses pale print that's nowhere near it
**Input.** Text at `1900x2600+300+400`, a gray running head of shade 190 at `900x40+800+150`, and a
dog-ear at the top left: shade 15 wherever x + y < 250.

**Right answer.** The head is kept, as it is without the dog-ear (`2020x2970+240+90`). Or the sheet is
doubtful, as it is if the head is black or is all that's on the page. NOTES.md looks for pale print
only in the frame, but README.md says that a crop keeps it, and none of the exceptions under "Limits"
fits. The head is some 500 pixels from the shadow, joins no shading, and is four gaps from the frame.

**What it did.** The head is cropped off.

    whole	cropped	0001.pgm	2001x2720+259+340 at 19,0 on 2020x2720

So is a gray note in the margin, at `100x600+100+1500` beside text at `1900x2600+400+400`, if the same
dog-ear is at the bottom left, over a thousand pixels away.

### Bug 6: a dog-ear moves the print on the facing page, so the margins don't match
**Input.** Two sheets, with `--first-page left`. The first has text at `1900x2700+300+300`, and a
dog-ear wherever x + y < 200. The second has the last lines of a chapter, at `1900x300+300+300`.

**Right answer.** Both texts start at row 300, so both get a top margin of 60. Without the dog-ear,
both crops are `2020x2820+240+240`. SPEC.md gives facing pages matching margins, and NOTES.md says
that the smaller print keeps its place, "so the last lines of a chapter stay at the top of their page".

**What it did.** The top margins are 60 and 269, so the last lines start 18 mm too low.

    whole	cropped	0001.pgm	2020x2820+240+240 at 0,0 on 2020x2820
    whole	cropped	0002.pgm	2020x2820+240+31 at 0,0 on 2020x2820

It's the same on one double sheet, and with `--page-size`. A dog-ear at the bottom left moves a narrow
title on the facing page sideways. With 100-pixel borders on both sheets and no dog-ear, a `print`
decision that gives the last lines their exact rectangle moves them 117 pixels down.

### For the owner to decide
Each of these was seen, and may be meant.
- **Dotted lines are cropped off with no warning.** Take 5x5 dots every 25 pixels from x = 300 to 2225,
  on rows 600, 700, ... 2900. Alone, they're doubtful for having too many specks. Under a heading at
  `400x60+300+300`, all 1,872 are lost and the page is 520x180. NOTES.md's rule for specks covers this,
  but README.md's "Limits" doesn't name it.
- **A first scan with no number becomes the last page.** `Scan.pgm` comes after `Scan 1.pgm` and
  `Scan 10.pgm`, and `Image.pgm` after `Image (2).pgm`. That also changes which pages face each other.
- **A single page that's scanned sideways can shift the pairs after it.** It counts as a double page
  even when it's doubtful for having no fold. If it was a left-hand page, the later ones are matched
  with the wrong neighbors, until it's decided `single`.
- **A `keep` can be ignored without a word,** and its sheet dropped as blank. With `--decisions` given
  twice, only the last file is read. And if a file's lines end in CR alone and its first line has a
  fourth field, only that line counts.
- **Names that aren't UTF-8 can't be told apart in the list.** `aé.pgm` and `aè.pgm` in Latin-1 are
  both listed with U+FFFD for the letter, so a dropped sheet's line doesn't say which it was.
- **Ctrl-C can leave a hidden `.saving~` file in the output folder.** After `rm pages/*`, the folder
  looks empty, but the next run is refused.
