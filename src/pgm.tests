fn decode(file: [u8]) -> Image {
  Header { width, height, white, size } = check_file(file, file.size)
  Image { width, height, white, pixels: file[size..] }
}

test "reads the size, the white and the pixels" {
  image = decode("P5\n3 2\n255\nabcdef")
  expect image.bounds() == Rect(0, 0, 3, 2)
  expect image.white == 255
  expect image.pixels == "abcdef".bytes
}

test "a header may have comments, and a pixel may look like a blank or a comment" {
  image = decode("P5 # scanned 9 9\r\n2#wide\n\t1 100\n\n#")
  expect image.bounds() == Rect(0, 0, 2, 1)
  expect image.white == 100
  expect image.pixels == "\n#".bytes
}

test "says what's wrong with a file" {
  expect decode("") fails :not_pgm
  expect decode("P2\n1 1\n255\n0") fails :not_pgm
  expect decode("P51 1 255\na") fails :bad_header
  expect decode("P5\n0 1\n255\n") fails :bad_header
  expect decode("P5\n-1 1\n255\na") fails :bad_header
  expect decode("P5\n1 1\n0\na") fails :bad_header
  expect decode("P5\n1 1\n255xa") fails :bad_header
  expect decode("P5\n99999999999999999999 1\n255\na") fails :bad_header
  expect decode("P5\n1 1\n65535\nab") fails :deep
  expect decode("P5\n2 2\n25") fails :cut_short
  expect decode("P5\n2 2\n255\nabc") fails :cut_short
  expect decode("P5\n2147483647 2147483647\n255\na") fails :cut_short
  expect decode("P5\n1 1\n255\naP5\n1 1\n255\nb") fails :extra_bytes
}
