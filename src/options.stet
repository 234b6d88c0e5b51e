// The options that say how trees are scored.
import cli
import ./ground { Ground, Rectangle }
import ./scoring { Method }
import ./trees { Meters }

pub type RadiusInMeters = Meters where 0 < it <= 1_000_000, "must be above 0 and at most 1000000"

pub data MethodOptions {
  radius: RadiusInMeters,  // how far a tree's neighborhood reaches
  plot: Rectangle?,        // the mapped ground, in meters
  gaps: List<Rectangle>,   // unmapped ground inside the plot
  no_correction: Bool,     // turn the edge correction off
}
  where no_correction or plot is not none,
    "give --plot, or turn the edge correction off with --no-correction"

pub MethodOptions is cli.Cli {
  radius as "--radius METERS", plot as "--plot W,S,E,N", gaps as "--gap W,S,E,N"
}

pub fn MethodOptions.method(self) -> Method {
  radius = @radius.units
  if @no_correction { return Method { radius, ground: none } }
  plot = @plot else panic("the correction needs a plot")
  Method { radius, ground: Ground(plot, @gaps) }
}
