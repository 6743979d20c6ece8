// One pour of tiles, from the bath's first step to what the page shows of it. The page runs this
// module as Wasm, so the bath stays here, and only sprites and reports are copied out.
import ./bath/bath { Bath }
import ./bath/conditions { Conditions }
import ./picture/scene { Scene, Stage }
import ./rules/builds { Forecast, Memory }
import ./rules/design { Design }
import ./rules/layout { Layout }
import ./rules/report { Report }
import ./rules/shape { Shape }

pub unique type Lab { bath: Bath, stage: Stage, memory: Memory }
  // Verdicts, outlooks and the warning all go by the design that's in the bath now.
  claim @memory.forecast.design == @bath.design

export fn pour(design: Design, target: Shape?, tile_count: Size, seed: Int) -> Lab {
  claim result.bath.kinds.size == tile_count
  claim result.bath.design == design and result.memory.forecast == Forecast(design, target)

  bath = Bath(design, tile_count, seed)
  Lab { stage: Stage(bath), bath, memory: Memory(Forecast(design, target)) }
}

export fn Lab.redesign(edit self, design: Design) {
  claim @bath.design == design and @memory.forecast == Forecast(design, old @memory.forecast.target)
  claim @bath.kinds == old @bath.kinds and @bath.bodies.pieces == old @bath.bodies.pieces

  @bath.redesign(design)
  @memory = Memory(Forecast(design, copy @memory.forecast.target))
}

export fn Lab.advance(edit self, steps: Size, water: Conditions) {
  // No tile comes, goes or changes its kind.
  claim @bath.kinds == old @bath.kinds
  claim @bath.design == old @bath.design and @memory.forecast == old @memory.forecast

  for _ in 0..steps {
    @bath.step(water)
    @stage.follow(@bath, water)
  }
}

export fn Lab.dish_radius(self) -> F64 { @bath.radius }

export fn Lab.is_hopeless(self) -> Bool { @memory.forecast.is_hopeless() }

export fn Lab.next_scene(edit self, seconds: F64, water: Conditions) -> Scene {
  @stage.fade_lights(seconds)
  @stage.scene(@bath, water)
}

// Sorts the shelf, and lights the tiles to match it.
export fn Lab.take_stock(edit self, picked: Shape?, chosen: Layout?) -> Report {
  claim result.tiles_shown() == @bath.kinds.size
  claim result.is_true_to(@bath.joins, @bath.bodies.pieces)
  claim result.has_true_builds(@bath.bodies.pieces, @bath.kinds, @memory.forecast)
  claim result.has_right_verdicts(@bath.joins, @bath.bodies.pieces, @bath.kinds, @memory.forecast)

  report = Report.of(@bath.joins, @bath.bodies.pieces, @bath.kinds, @memory)
  @memory.keep_only(report.builds())
  @stage.mark(report.card_for(@memory.forecast.target), report.card_for(picked), chosen)
  report
}
