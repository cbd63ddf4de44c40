part of pieces

// A swap can be undone, and sets no bit that's above both it and the word.
proof fn swaps_back(swap: Swap, word: u64) {
  claim swap.apply(swap.inverse().apply(word)) == word
  claim swap.inverse().apply(word).bit_width() <= max(word.bit_width(), swap.end())

  moved = swap.inverse().apply(word)
  if moved.bit_width() > swap.end() {
    top = moved.bit_width() - 1
    keeps_higher_bit(swap.inverse(), word, top)
    prove has_bit(moved, top)
  }
}

proof fn keeps_higher_bit(swap: Swap, word: u64, k: Int) {
  require swap.end() <= k < 64
  claim has_bit(swap.apply(word), k) == has_bit(word, k)
}
