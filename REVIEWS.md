# Reviews

## 2027-01-07, at 5a50f75

Tried on the built program:
- Full-size sheets with contents pages, hanging numbers, banners, photos, tabs, soft shadows and
  several kinds of binding, and the gaps that README.md and NOTES.md name.
- 7,700 random books with decisions, each with and without `--page-size`. None panicked. Sizes, shared
  differences, kept pixels and doubtful copies were all right.
- Bad sizes, odd names, links, pipes, files cut short or doubled, the output inside the scans, the
  output as input, and two runs at once while a scan is being replaced. Nothing went wrong.
- 12,000 sheets, a 20000x28000 sheet, and pages of dots and of noise. Each took seconds at most.

The sheets below have white 255 and paper of shade 235. Rectangles are `WxH+L+T`, of shade 15 unless
another is given. The options are the defaults, and every run exited with 0.

### Bug 1: a double page is split through one of its pages, with no warning
**Input.** A 5100x3300 spread with half-inch inner margins and no binding shadow. The left page is a
table of contents: for y = 300, 400, ... 2900, a title at `1200x30+300+y` and its page number at
`45x30+2355+y`. The right page has text at `2100x2700+2700+300`.

**Right answer.** The numbers stay on the left page, as they do with `fold 2550`, which gives
`2220x2820+240+240` and `2220x2820+2640+240`. Or else the sheet is doubtful. SPEC.md has the command
find the fold, and the sheet's exact middle is clean for 150 pixels each way.

**What it did.** It split the sheet at column 2197. The contents lose all of their page numbers, which
come out down the side of the facing page. Nothing is listed as doubtful.

    left	cropped	0001a.pgm	1957x2820+240+240 at 0,0 on 2565x2820
    right	cropped	0001b.pgm	2565x2820+2295+240 at 0,0 on 2565x2820

Inner margins of 180 pixels are split properly. With the shadow of bug 3, it goes wrong at 225 too,
and a right page's hanging section numbers move to the left page in the same way.

### Bug 2: black type on a gray banner is cropped off, or dropped as blank
**Input.** A 2550x3300 page with a banner of shade 160 at `2550x600+0+0`. On it is a heading in black
letters 1 cm tall: `60x120+x+240` for x = 300, 400, ... 1700. Try it alone, and with text at
`1900x2000+300+900`.

**Right answer.** The heading is kept, or the sheet is doubtful, as it is if the letters are white.
SPEC.md has the command tell shadow from print. NOTES.md's rule for shadow is wide enough to cover
this, but the print that it and README.md say may be lost is a plain black bar, a black tab with small
white type, and print beside a shadow. No owner would call a chapter's title page blank.

**What it did.** Alone, the page is `blank`, `dropped`. With the text, it's `cropped` to
`2020x2120+240+840`, so the heading is gone and nothing says so. A page with only a photo (shades 20 to
169) over its top 780 rows is dropped too. Black line numbers that can be read through a gray shadow
(`260x3300+0+0`, shade 150) are cropped off.

### Bug 3: a binding's shadow that stops short of the edges is taken for print
**Input.** Two 5100x3300 spreads with a binding's shadow at `40x2900+2530+200`, as when a book is
smaller than the glass and the lid is white. One is otherwise empty. The other has text at
`1900x2700+300+300` and `1900x2700+2900+300`.

**Right answer.** NOTES.md says that ink that runs along the fold for a quarter of the sheet's height
is the binding's shadow, and is cropped off. This runs for 88% of it. So both empty halves are blank,
and the printed ones are 2020x2820, as they are with a shadow at `40x3100+2530+100`. Doubtful would be
safe too.

**What it did.** The empty spread gives a page that's just the black bar. The printed one keeps the bar
on its right page, and both pages grow.

    right	cropped	0002b.pgm	160x3020+2470+140 at 0,0 on 160x3020
    right	cropped	0001b.pgm	2390x3020+2470+140 at 0,0 on 2390x3020

### For the owner to decide
README.md or NOTES.md names each of these, and each was seen. Should such a sheet be doubtful instead?
- **Soft borders lose all pale print.** With shadows that fade over 60 pixels on the left and at the
  bottom, a paragraph of shade 190 in the middle of a printed page was cropped off, with no warning.
  Real scanners are likely to give such borders.
- **A pale picture that comes near the frame's edge is lost whole,** and not just that edge of it:
  `2210x500+300+2000` of shade 190, inside 30-pixel borders.
- **The fold can be put through pale print.** A spread has `1200x300+300+300` and
  `2100x2700+2700+300` in black, and a figure of shade 190 at `2100x1000+300+1000`. The figure stops
  half an inch from the sheet's middle, but its last 30 columns are on neither page.
- **A page with only very pale text is dropped as blank,** as with shade 210. It is listed.
- **A black banner with one small white letter is dropped as blank.** It is listed.
- **A wide single page in two columns becomes two pages,** with no warning, unless `--sheets single`
  or a decision says otherwise.
