import io
import system { FakeDisk }
import ./geometry { Rect }
import ./layout { place_alone }
import ./saving
import ./verdict { Content }

with Fs, Disk, FileInfo, FileControl = FakeDisk.new()

fn page_file(frame: Rect, print: Rect, margin: u16) -> Text? {
  scan = Scan.of(copy "P5 4 3 200 abcdefghijkl".bytes)
  placement = place_alone(Content { frame, print }, margin)
  saving.save("page", (edit out) => write_page(scan, placement, '.', edit out))
  io.read("page").into_text()
}

test "a page has the scan's pixels and its white" {
  expect page_file(Rect(0, 0, 4, 3), Rect(1, 1, 2, 2), 0) == "P5\n2 2\n200\nfgjk"
  expect page_file(Rect(0, 0, 4, 3), Rect(2, 1, 1, 1), 1) == "P5\n3 3\n200\nbcdfghjkl"
}

test "a margin that's outside the frame or off the sheet is paper" {
  expect page_file(Rect(1, 0, 3, 2), Rect(1, 0, 3, 1), 1) == "P5\n5 3\n200\n......bcd..fgh."
}
