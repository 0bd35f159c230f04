test "the later direction wins, and the earlier one comes back when that's let go" {
  var input = Input()
  input.press("ArrowLeft", :left)
  input.press("ArrowRight", :right)
  input.press("ArrowLeft", :left)
  input.press("Space", :jump)
  expect input.controls() == Controls { steer: :right, is_jump_held: true }
  input.release("ArrowRight")
  expect input.controls().steer == :left
}

test "a button stays held until all of its keys are let go" {
  var input = Input()
  input.press("ArrowRight", :right)
  input.press("KeyD", :right)
  input.release("ArrowRight")
  expect input.controls().steer == :right
  input.release("KeyD")
  expect input.controls() == Controls {}
}
