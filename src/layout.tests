test size_class {
  1       => 1
  15      => 15
  16      => 16
  17      => 16
  18      => 17
  31      => 23
  32      => 24
  1 << 20 => 144
}

test "a longer run is never in a lower class, and no class is skipped" (pages: u32) {
  expect size_class(Int(pages) + 1) - size_class(pages) is 0 | 1
}

test "the pages are aligned, follow the records, and leave no room for another" (extra: u16) {
  page_size = each(1, 8, 64, 4096)
  size = 16_384 + Int(extra)
  plan = Layout.new(size, page_size, each(1, 32, 33, 500), List.filled(each(0, 1, 40), 3))
  expect plan.pages_offset % page_size == 0 and plan.pages_offset >= plan.records_end * 4
  expect plan.pages_offset + plan.pages * page_size <= size
  expect plan.record_of(plan.pages) == plan.records_end
  expect (plan.record_of(plan.pages + 1) * 4).round_up(page_size) + (plan.pages + 1) * page_size
    > size
}

test "a region is refused if it has no room for a page, or too many to address" {
  expect Layout.new(each(0, 4096, 8191), 4096, 64) fails :too_small
  expect Layout.new(8192, 4096, 64).pages == 1
  expect Layout.new(1 << 56, each(1, 4096), 64) fails :too_many_pages
}

test "pages beyond 4 GiB have bytes of their own" {
  plan = Layout.new(1 << 40, 4096, 64)
  page = each((1 << 20) - 1, 1 << 20, 1 << 21, plan.pages - 1)
  expect plan.offset_of(page) - plan.offset_of(0) == page * 4096
  expect plan.page_of(plan.record_of(page)) == page
}
