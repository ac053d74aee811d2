// Counts of the bytes that groups and jobs hold, for a connection's quota.
import ./perm { Degree }

const slab_size = 64 << 10

// About how many bytes the allocator sets aside for a block, which is up to a third more than was
// asked for. It has four sizes for each power of two, and packs those under 16 KiB into slabs.
pub fn block_memory(bytes: u16) -> u32 {
  size = max(Int(bytes), 1).round_up(max(16, (1 << Int(bytes).bit_width()) / 8))
  u32(if size >= slab_size / 4 { size } else { slab_size / ((slab_size - 1) / size) })
}

// About how many bytes one permutation takes, with its place in a list.
pub fn perm_memory(degree: Degree) -> Int { Int(block_memory(u16(2 * degree))) + 64 }

// Unwraps a count of bytes that's none if it has gone out of range, as only a bug could make it.
pub fn in_range<T: Plain>(bytes: T?) -> T { bytes else panic("no machine holds so many bytes") }

pub fn add_memory(edit total: Int, bytes: Int) { total = in_range(total.checked_add(bytes)) }
