test "tiles are dealt by their shares" {
  dealt = Design { kinds: [Kind(:hexagon), Kind(:triangle, share: 6)] }.deal(71)
  expect dealt.count(kind => kind == 0) == 11 and dealt.count(kind => kind == 1) == 60
}

test "a patch has a partner only if some tile has its opposite" {
  design = Design { kinds: [Kind(:square, [key(:red), key(:blue)]), Kind(:diamond, [lock(:red)])] }
  expect design.partners_for(key(:red)) == [(Form.diamond, 0)]
  expect design.partners_for(key(:blue)).is_empty()
  expect design.uses_glue(:blue) and not design.uses_glue(:green)
}

test "designs have the same tiles only with the same forms and shares, in the same order" {
  (square, diamond) = (Kind(:square, [key(:red)]), Kind(:diamond, share: 2))
  design = Design { kinds: [square, diamond] }
  expect design.has_same_tiles_as(Design {
    kinds: [Kind(:square), Kind(:diamond, [lock(:blue)], share: 2)],
    strengths: [:weak, :strong, :firm, :firm, :firm],
  })

  others: List<List<Kind>> = [
    [square],
    [square, diamond, square],
    [diamond, square],
    [square, Kind(:square, share: 2)],
    [square, Kind(:diamond)],
    [Kind { ..square, share: 2 }, Kind(:diamond, share: 4)],
  ]

  expect not others.any(kinds => design.has_same_tiles_as(Design { kinds }))
}
