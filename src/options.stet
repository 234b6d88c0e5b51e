// The options that say how trees are scored.
import cli
import ./ground { Ground, Rectangle, gaps_fit }
import ./scoring { Method }
import ./trees { Meters }

pub type RadiusInMeters = Meters where 0 < it <= 1_000_000, "must be above 0 and at most 1000000"

pub data MethodOptions {
  radius: RadiusInMeters,  // how far a tree's neighborhood reaches
  plot: Rectangle?,        // the mapped ground, in meters
  gaps: List<Rectangle>,   // unmapped ground inside the plot
  no_correction: Bool,     // turn the edge correction off
}
  where no_correction or plot is not none,
    "give --plot, or turn the edge correction off with --no-correction"

pub MethodOptions is cli.Cli {
  radius as "--radius METERS", plot as "--plot W,S,E,N", gaps as "--gap W,S,E,N"
}

pub spec fn MethodOptions.asks_for(self, method: Method) -> Bool {
  method.radius == @radius.units
    and if method.ground is some(ground) {
      not @no_correction and @plot == ground.plot and @gaps == ground.gaps
    } else {
      @no_correction
    }
}

pub fn MethodOptions.method(self) -> Method {
  claim succeeds == (@no_correction or (@plot is some(area) and gaps_fit(area, @gaps)))
  claim if succeeds { @asks_for(result) }

  radius = @radius.units
  if @no_correction { return Method { radius, ground: none } }
  plot = @plot else panic("the correction needs a plot")
  Method { radius, ground: Ground(plot, @gaps) }
}
