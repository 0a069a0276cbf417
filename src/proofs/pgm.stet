// Why a header can be read from the start of a file alone.
part of pgm

proof fn same_blanks(start: [u8], file: [u8], at: Int, is_in_comment: Bool) {
  require start.is_prefix_of(file), at >= 0, blanks_end(start, at, is_in_comment) < start.size
  decreases start.size - at
  claim blanks_end(file, at, is_in_comment) == blanks_end(start, at, is_in_comment)
}

proof fn same_digits(start: [u8], file: [u8], at: Int) {
  require start.is_prefix_of(file), at >= 0, digits_end(start, at) < start.size
  decreases start.size - at
  claim digits_end(file, at) == digits_end(start, at)
}

proof fn same_number(start: [u8], file: [u8], at: Int, number: Int) {
  require start.is_prefix_of(file), at >= 0, has_number(start, at, number)
  claim has_number(file, at, number) and number_end(file, at) == number_end(start, at)

  same_blanks(start, file, at, false)
  same_digits(start, file, blanks_end(start, at, false))
}

proof fn more_bytes_change_no_header(start: [u8], file: [u8], header: Header) {
  require start.is_prefix_of(file), has_header(start, header)
  claim has_header(file, header)

  same_number(start, file, 2, header.width)
}
