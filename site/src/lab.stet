// One pour of tiles, from the bath's first step to what the page shows of it. The page runs this
// module as Wasm, so the bath stays here, and only sprites and reports are copied out.
import ./bath/bath { Bath }
import ./picture/scene { Scene, Stage }
import ./rules/design { Design }
import ./rules/report { Report }
import ./rules/shape { Shape }

pub unique type Lab { bath: Bath, stage: Stage, target: Shape? }

export fn pour(design: Design, target: Shape?, tile_count: Size, seed: Int) -> Lab {
  bath = Bath(design, tile_count, seed)
  Lab { stage: Stage(bath), bath, target }
}

export fn Lab.advance(edit self, steps: Size, celsius: F64) {
  for _ in 0..steps {
    @bath.step(celsius)
    @stage.follow(@bath)
  }
}

export fn Lab.scene(self) -> Scene { @stage.scene(@bath) }

export fn Lab.report(self) -> Report {
  Report.of(@bath.joins, @bath.bodies.pieces, @bath.design, @target)
}
