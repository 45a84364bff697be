import ./helpers { plan_of }

// Al, Bo, Cy and Di have one coach, and Ed and Flo have none.
fn gathered_around(pinned: [Int]) -> List<Int> {
  text = "Al,Kim,70,90\nBo,KIM,70,90\nCy,Kim,70,90\nDi,kim,70,90\nEd,70,90\nFlo,70,90"
  var scattered = plan_of(text, 3).with_platforms([0, 1, 2, 2, 1, 2])
  for lifter in pinned { scattered.toggle_pin(lifter) }
  gathered(scattered).platforms()
}

expect gathered_around([]) == [0, 0, 0, 0, 1, 2]
expect gathered_around([3, 4]) == [2, 2, 2, 2, 1, 2]
expect gathered_around([1, 3]) == [1, 1, 2, 2, 1, 2]
