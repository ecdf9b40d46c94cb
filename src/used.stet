// The numbers of the tickets that have been used. It has a bit for each microsecond of a ticket's
// shelf life, so it's exact for every ticket that's still good, and holds about 8 MB at most.
import bitset { BitSet }
import ./tickets

const page_size = 1 << 16
const max_age = tickets.shelf_life.micros()

// Every number on a page before the first counts as used.
pub type Used { first_page: u64 = 0, pages: Map<u64, BitSet> = Map() }

// Tickets are numbered by the microsecond, so `number` is stale by the time that `later` exists.
pub spec fn is_stale_by(number: u64, later: u64) -> Bool { i128(later) - number > max_age }

pub fn Used.new() -> Used {
  claim every number: u64 { not result.has(number) }

  Used {}
}

pub fn Used.has(self, number: u64) -> Bool {
  claim never panics

  page = number / page_size
  page < @first_page or (@pages.get(page) is some(bits) and bits.has(Int(number % page_size)))
}

pub fn Used.add(edit self, number: u64) {
  claim never panics
  claim @has(number)
  claim every other: u64 {
    if (old self).has(other) { @has(other) }
  }

  claim every other: u64 {
    if other != number and not is_stale_by(other, number) { @has(other) == (old self).has(other) }
  }

  if number > u64(max_age) { @forget_before((number - u64(max_age)) / page_size) }
  page = number / page_size
  if page >= @first_page {
    @pages.get_or_insert(page, BitSet.new()).add(Size(number % page_size))
  }
}

fn Used.forget_before(edit self, first_page: u64) {
  claim never panics
  claim every number: u64 {
    @has(number) == (number / page_size < first_page or (old self).has(number))
  }

  if first_page <= @first_page { return }
  @first_page = first_page
  @pages.retain((page, _) => page >= first_page)
}
