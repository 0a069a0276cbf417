// Why the entries of the openings add up to an entry for every name.
part of batch

proof fn every_sheet_is_covered(sheets: [Text], groups: [Span], trimmed: [List<Entry>]) {
  require trimmed.size == groups.size
  require every at, entries in trimmed { covers_sheets(entries, sheets, groups[at]) }
  require every k in 1..groups.size { groups[k - 1].end == groups[k].start }
  decreases groups.size
  claim if groups.size > 0 {
    covers_sheets(trimmed.flat_map(entries => entries), sheets, Span {
      start: groups[0].start,
      end: groups[groups.size - 1].end,
    })
  }

  if groups.size > 0 {
    last = groups.size - 1
    every_sheet_is_covered(sheets, groups[..last], trimmed[..last])
  }
}

proof fn every_name_is_covered(
  names: [Text],
  sheets: [Text],
  trimmed: [Entry],
  others: [Text],
  skipped: [Entry],
) {
  require every name in names { sheets.has(name) or others.has(name) }
  require every sheet in sheets { covers_sheet(trimmed, sheet) }
  require skipped.size == others.size,
    every at, entry in skipped { entry.sheet == others[at] and entry.part == :whole }
  claim every name in names { covers_sheet(trimmed + skipped, name) }
}
