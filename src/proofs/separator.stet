part of fractionkey

// Bytes that end within the part that two keys have in common compare the same way with both.
proof fn short_bytes_divide_nothing(left: [u8], right: [u8], common: Int, other: [u8]) {
  require 0 <= common <= min(left.size, right.size), left[..common] == right[..common]

  claim if other.size <= common and left < other { right < other }

  if other.size <= common {
    prove left[..other.size] == right[..other.size]
    if left[..other.size] != other {
      less_before(left, other, other.size)
      less_before(right, other, other.size)
    }
  }
}
