// Rough counts of the bytes that groups and jobs hold, for a connection's quota.
import ./perm { Degree }

// About how many bytes one permutation takes, with its list and the allocator's overhead.
pub fn perm_memory(degree: Degree) -> Int { 2 * degree + degree / 4 + 64 }

pub fn add_memory(edit total: Int, bytes: Int) {
  total = total.checked_add(bytes) else panic("no machine holds 2^63 bytes")
}
