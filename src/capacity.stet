// How many pages the queue may have, so that there's always the memory to deliver them.
//
// The store refuses any change that adds data once memory is three quarters full, and a page grows
// as it's released. So each page counts as the largest that there can be, with room to spare.
import runtime

pub const max_pages = 200_000
const megabyte = 1 << 20
const megabytes_for_the_rest = 32  // the program, its roster, and saving the largest send
const pages_per_megabyte = 420     // The largest page takes about 1.5 KB once it's in line.

pub type Capacity = Int where 0 <= it <= max_pages

fn in_megabytes(megabytes: Size) -> Capacity {
  // Pages of 1,800 bytes would leave 10 MB below the store's limit. No process gets under 16 MB.
  claim if megabytes >= 16 { result * 1_800 + (10 << 20) <= i128(megabytes) * (3 << 18) }

  // Caution costs nothing in 512 MB, and a small server is still of use.
  claim if megabytes >= 512 { result == 200_000 }
  claim if megabytes >= 64 { result >= 13_000 }

  spare = max(megabytes - megabytes_for_the_rest, 1)
  if spare > max_pages / pages_per_megabyte { max_pages } else { spare * pages_per_megabyte }
}

expect [16, 33, 34, 64, 256, 508, 509, 1 << 40].map(megabytes => in_megabytes(megabytes))
  == [420, 420, 840, 13_440, 94_080, 199_920, 200_000, 200_000]

pub fn of_this_process() -> Capacity {
  limit = runtime.read(:memory_limit) else return max_pages
  in_megabytes(limit / megabyte)
}

pub type TooLittleMemory { queued: Size, room: Capacity }

pub TooLittleMemory is Shown {
  fn text(self) -> LogLine {
    "too little memory: the queue has {@queued} pages, and this limit is enough for {@room}"
  }
}

// This is the bound that SEND keeps to, so a queue always fits the memory that it was taken in.
pub fn check_fits(queued: Size, room: Capacity) fails TooLittleMemory {
  claim succeeds == (queued <= room)

  if queued > room { fail TooLittleMemory { queued, room } }
}

expect check_fits(421, 420) fails TooLittleMemory { queued: 421, room: 420 }
