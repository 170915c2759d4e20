// Why an area that matches its plan has the planned size.
part of edits

proof fn sizes_agree(border: [Ring], loops: [Loop]) {
  require border.size == loops.size,
    every i in 0..loops.size { border[i].outline == loops[i].outline }
  claim rings.net_size(border) == shapes.net_size(loops)

  if loops.size > 0 {
    sizes_agree(border[..loops.size - 1], loops[..loops.size - 1])
  }
}
