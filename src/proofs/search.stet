// Why no pick can beat the best that each row could do alone.
part of search

proof fn nearer_in_each_row(near: [Candidate], far: [Candidate]) {
  require near.size == far.size, every at in 0..near.size { near[at].distance <= far[at].distance }
  decreases near.size
  claim exact_total(near) <= exact_total(far)

  if near.size > 0 {
    nearer_in_each_row(near[..near.size - 1], far[..far.size - 1])
  }
}
