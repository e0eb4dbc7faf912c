import ./arc { Arc }
import ./course { Shelf }
import ./forecast { Forecast }

// Says in words what the dotted arc shows, for someone who can't see it.
pub fn describe(from: Shelf, aimed: Arc) -> Text {
  if from == :fridge { return "The bottle stands on top of the refrigerator." }

  ending = match Forecast.of(from, aimed).color {
    :green(target) => "comes down on the {target.title}."
    :amber(target, flaw) => "comes down on the {target.title}. It's amber. {flaw.advice}"
    :plain => "reaches no higher shelf."
  }

  peak = "{aimed.across} cm across and {aimed.rise} cm up"
  "From the {from.title}, the arc peaks {peak}, and {ending}"
}
