import ../bath/bath { Bath }
import ../bath/conditions { Conditions }

test "every patch in a surprise has a partner" (seed: Int) {
  made = surprise(seed)
  for kind in made.kinds {
    patches = kind.patches.filter_map(patch => patch)
    expect patches.size >= 2 and patches.all(patch => not made.partners_for(patch).is_empty())
  }
}

test "every recipe grows something large at its own heat" {
  recipe = each(Recipe.all)
  var bath = Bath(recipe.design(), 300, 1)
  for _ in 0..60 * 60 { bath.step(Conditions { celsius: F64(recipe.celsius) }) }
  expect bath.bodies.all.any(body => body.tiles.size >= 18)
}
