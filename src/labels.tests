test "labels have to differ, and can't be blank" {
  expect Labels("step", "iteration", ["force", " FORCE"]) fails BadLabel { label: " FORCE" }
  expect Labels("step", "iteration", ["step"]) fails BadLabel { label: "step" }
  expect Labels(" ", "iteration", ["force"]) fails BadLabel { label: " " }
}
