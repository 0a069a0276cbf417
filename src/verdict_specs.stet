// What's claimed of a verdict, in terms of the plain counts. None of this is ever run.
import ./decisions { Choice, Decided }
import ./dots { Dots }
import ./geometry { Rect }
import ./levels { faint_shades, ink_shades, light_shades }
import ./marks { Scale, holds_all_print, holds_inner_print }
import ./pgm { Header }
import ./reading { dots_in }
import ./verdict { Page, Part, Verdict }

// The part of a scan that lies at `place`, as the plain counts see it.
pub spec data SheetDots { place: Rect, scale: Scale, ink: Dots, faint: Dots, light: Dots? }

// `file` is all of the scan's bytes.
pub spec fn dots_on(file: [u8], header: Header, place: Rect, paper: u8, scale: Scale) -> SheetDots {
  require header.size <= file.size

  SheetDots {
    place,
    scale,
    ink: dots_in(file, header, place, ink_shades(paper)),
    faint: dots_in(file, header, place, faint_shades(paper)),
    light: light_shades(paper).map(shades => dots_in(file, header, place, shades)),
  }
}

spec fn SheetDots.off_scan(self, area: Rect) -> Rect {
  area.moved(-@place.columns.start, -@place.rows.start)
}

// The print of a page that has some is the smallest box around all the dark marks in its frame, and
// all the faint and light ones that stay a gap inside it.
pub spec fn has_its_print(page: Page, sheet: SheetDots) -> Bool {
  if page is :printed(content) {
    (frame, print) = (sheet.off_scan(content.frame), sheet.off_scan(content.print))
    (inner, scale) = (frame.grown(-sheet.scale.gap), sheet.scale)
    every box: Rect {
      box.contains(print)
        == (holds_all_print(box, sheet.ink, frame, scale)
          and holds_inner_print(box, sheet.faint, frame, inner, scale)
          and if sheet.light is some(light) { holds_inner_print(box, light, frame, inner, scale) })
    }
  }
}

// Outside the print, the frame has no more ink than 100 specks, and at most a third of it is faint.
pub spec fn is_bare_around(
  print: Rect,
  frame: Rect,
  dark: Dots,
  faint: Dots,
  scale: Scale,
) -> Bool {
  opaque

  dark.total(frame) - dark.total(print) <= 100 * scale.speck
    and 3 * (faint.total(frame) - faint.total(print)) <= frame.width() * frame.height()
}

pub spec fn leaves_little_out(page: Page, sheet: SheetDots) -> Bool {
  :printed(content) = page else return true
  (frame, print) = (sheet.off_scan(content.frame), sheet.off_scan(content.print))
  is_bare_around(print, frame, sheet.ink, sheet.faint, sheet.scale)
}

pub spec fn unsettled_pages_have_their_print(
  verdict: Verdict,
  decided: Decided,
  sheet: SheetDots,
) -> Bool {
  every part in Part.all {
    if decided.choice(part) is none and verdict.page(part) is some(page) {
      has_its_print(page, sheet) and leaves_little_out(page, sheet)
    }
  }
}

// Only a decision makes a page `decided_blank`. Decided print is kept as it was given.
pub spec fn is_as_decided(page: Page, choice: Choice?) -> Bool {
  match choice {
    none => page is not :decided_blank
    some(:blank) => page is :decided_blank
    some(:print(print)) => page is :printed(content) and content.print == print
  }
}

// Each page is as it was decided, and its frame has only pixels from `place`.
pub spec fn follows_decisions(verdict: Verdict, decided: Decided, place: Rect) -> Bool {
  every part in Part.all {
    if verdict.page(part) is some(page) {
      is_as_decided(page, decided.choice(part))
        and (if page is :printed(content) { place.contains(content.frame) })
    }
  }
}
