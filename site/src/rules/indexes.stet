// Returns each index of a list of this size, in order.
pub fn indexes(count: Size) -> List<Size> {
  claim every index: Size { result.has(index) == (index < count) }

  List.filled_by(count, index => index)
}
