import ./forms { Mistake, spaced }

test "every fiber can be read by its name" {
  fiber = each(Fiber.all)
  expect read_fiber(spaced(fiber.name)) == fiber
}

expect read_fiber(each("Merino", "merino wool", "lambs-wool")) == :wool
expect read_fiber("superwash merino") == :superwash_wool
expect read_fiber("polyamide") == :nylon
expect read_fiber(each("wol", "other fibers", "")) fails Mistake { .. }
