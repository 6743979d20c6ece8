test "tiles are dealt by their shares" {
  dealt = Design { kinds: [Kind(:hexagon), Kind(:triangle, share: 6)] }.deal(71)
  expect dealt.count(kind => kind == 0) == 11 and dealt.count(kind => kind == 1) == 60
}

test "a patch has a partner only if some tile has its opposite" {
  design = Design { kinds: [Kind(:square, [key(:red), key(:blue)]), Kind(:diamond, [lock(:red)])] }
  expect design.partners_for(key(:red)) == [(Form.diamond, 0)]
  expect design.partners_for(key(:blue)).is_empty()
  expect design.uses_glue(:blue) and not design.uses_glue(:green)
}
