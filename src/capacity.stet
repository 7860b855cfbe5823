// Whether a send fits, so that there's always the memory to deliver what has been accepted.
//
// The store refuses any change that adds data once memory is three quarters full, and a page grows
// as it's released. So the queue has a capacity, in which each page counts as the largest that
// there can be, and `has_places` keeps every send within it.
//
// That count assumes how much memory everything else takes, and a very large roster takes more. So
// `has_memory_for` also measures what's left, before a held send can use up what due pages need. It
// couldn't replace the count, since it can't see how much the queued pages have yet to grow.
import runtime
import server/config
import ./page { is_due }

pub const max_pages = 200_000
const megabyte = 1 << 20
const megabytes_for_the_rest = 32  // the program, its roster, and saving the largest send
const pages_per_megabyte = 420     // The largest page takes about 1.5 KB once it's in line.

// The largest send takes up to 10 MB while it's being saved, and keeps under 2 MB of that. This
// margin is counted back from 70% of memory, so the 5% up to the store's limit is free as well.
const memory_kept_for_due_pages = 8 * megabyte

pub type Capacity = Int where 0 <= it <= max_pages

fn in_megabytes(megabytes: Size) -> Capacity {
  // Pages of 1,800 bytes would leave 10 MB below the store's limit, for saving the largest send.
  // No process gets under 16 MB.
  claim if megabytes >= 16 { result * 1_800 + (10 << 20) <= i128(megabytes) * (3 << 18) }

  // Caution costs nothing in 512 MB, and a small server is still of use.
  claim if megabytes >= 512 { result == 200_000 }
  claim if megabytes >= 64 { result >= 13_000 }

  spare = max(megabytes - megabytes_for_the_rest, 1)
  if spare > max_pages / pages_per_megabyte { max_pages } else { spare * pages_per_megabyte }
}

expect [16, 33, 34, 64, 256, 508, 509, 1 << 40].map(megabytes => in_megabytes(megabytes))
  == [420, 420, 840, 13_440, 94_080, 199_920, 200_000, 200_000]

pub fn of_this_process() -> Capacity {
  limit = runtime.read(:memory_limit) else return max_pages
  in_megabytes(limit / megabyte)
}

// Held pages can take only half of the capacity, so that they leave places for pages that are due.
pub fn has_places(capacity: Capacity, queued: Size, adding: Size, is_held: Bool) -> Bool {
  queued + adding <= if is_held { capacity / 2 } else { capacity }
}

// Only a held send is ever refused by this, since it's for the due ones that the memory is kept.
pub fn has_memory_for(hold_until: Moment?) -> Bool {
  is_due(hold_until, Clock.now()) or config.has_memory_for_growth(memory_kept_for_due_pages)
}

pub type TooLittleMemory { queued: Size, capacity: Capacity }

pub TooLittleMemory is Shown {
  fn text(self) -> LogLine {
    "too little memory: the queue has {@queued} pages, and this limit is enough for {@capacity}"
  }
}

// This is the bound that SEND keeps to, so a queue always fits the memory that it was taken in.
pub fn check_fits(queued: Size, capacity: Capacity) fails TooLittleMemory {
  claim succeeds == (queued <= capacity)

  if queued > capacity { fail TooLittleMemory { queued, capacity } }
}

expect check_fits(421, 420) fails TooLittleMemory { queued: 421, capacity: 420 }
