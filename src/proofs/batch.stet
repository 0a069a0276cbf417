// Why the entries of the openings add up to an entry for every name.
part of batch

proof fn stays_covered(few: [Entry], many: [Entry], sheet: Str) {
  require covers_sheet(few, sheet), every entry in few { many.has(entry) }
  claim covers_sheet(many, sheet)
}

proof fn every_sheet_is_covered(sheets: [Text], groups: [Span], trimmed: [List<Entry>]) {
  require trimmed.size == groups.size
  require every at, entries in trimmed { covers_sheets(entries, sheets, groups[at]) }
  require every k in 1..groups.size { groups[k - 1].end == groups[k].start }
  decreases groups.size
  claim if groups.size > 0 {
    covers_sheets(trimmed.flat_map(entries => entries), sheets, Span {
      start: groups[0].start,
      end: groups[groups.size - 1].end,
    })
  }

  if groups.size > 0 {
    last = groups.size - 1
    (earlier, all) =
      (trimmed[..last].flat_map(entries => entries), trimmed.flat_map(entries => entries))
    every_sheet_is_covered(sheets, groups[..last], trimmed[..last])
    prove all == earlier + trimmed[last]
    prove every index in groups[0].start..groups[last].end { covers_sheet(all, sheets[index]) } by {
      if index < groups[last].start {
        stays_covered(earlier, all, sheets[index])
      } else {
        stays_covered(trimmed[last], all, sheets[index])
      }
    }
  }
}

proof fn every_name_is_covered(
  names: [Text],
  sheets: [Text],
  trimmed: [Entry],
  others: [Text],
  skipped: [Entry],
) {
  require every name in names { sheets.has(name) or others.has(name) }
  require every sheet in sheets { covers_sheet(trimmed, sheet) }
  require skipped.size == others.size,
    every at, entry in skipped { entry.sheet == others[at] and entry.part == :whole }
  claim every name in names { covers_sheet(trimmed + skipped, name) } by {
    if sheets.has(name) {
      stays_covered(trimmed, trimmed + skipped, name)
    } else {
      if others.find(name) is some(at) { prove skipped[at].sheet == name }
      stays_covered(skipped, trimmed + skipped, name)
    }
  }
}
