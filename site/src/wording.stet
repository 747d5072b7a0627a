// Puts trains, and the rules for reading them, into words.
import ./arrangement { Arrangement }
import ./change { Change, Position }
import ./fraction { Fraction }
import ./recipe { Order }
import ./step { Step }
import ./train { Train, shaft_name }

pub fn rpm(speed: Fraction) -> Text { "{speed.abs().written()} rpm" }

// While a question is open, the heading mustn't say whether a change is in R.
pub fn heading(order: Order, is_open: Bool = false) -> Text {
  match order {
    :lesson(level, number) =>
      "{level.title} · {number % level.lesson_count() + 1} of {level.lesson_count()}"
    :alone(focus) => "{focus_title(focus, is_open)} · alone"
    :among(focus, _) => "{focus_title(focus, is_open)} · among others"
  }
}

fn focus_title(focus: Arrangement, is_open: Bool) -> Str {
  if is_open and focus.family == :change { "Gear change or reverse" } else { focus.title }
}

// Where the levers are, such as "2nd and Low". It's none if there are no levers.
pub fn positions(train: Train) -> Text? {
  titles =
    train.steps.filter_map(step => if step is :change(it) { Text(it.engaged.title) } else { none })
  if titles.is_empty() { none } else { titles.join(" and ") }
}

// A step's ratio in its tooth counts, such as "20/30" or "24/(24 + 60)".
pub fn ratio(step: Step) -> Text {
  parts = step.ratio()
  if step is :planetary(set) and set.held != :carrier {
    return "{parts.top}/({set.sun} + {set.ring()})"
  }

  "{parts.top}/{parts.bottom}"
}

// The parts of "input × ratios = output", so that the page can keep each speed on one line.
pub data Working { input: Text, ratios: Text, output: Text }

pub fn working(train: Train, at: Int) -> Working { working_between(train, at, at + 1) }
pub fn whole_working(train: Train) -> Working { working_between(train, 0, train.output_shaft()) }

fn working_between(train: Train, from: Int, to: Int) -> Working {
  Working {
    input: train.speeds[from].abs().written(),
    ratios: train.steps[from..to].map(ratio).join(" × "),
    output: rpm(train.speeds[to]),
  }
}

pub fn reversals(train: Train) -> Text {
  count = train.steps.count(step => step.ratio().reverses)
  if count == 0 { return "No step reverses, so it turns with the input." }
  way = if count % 2 == 0 { "with" } else { "against" }
  "After {count.with_noun("reversal", "reversals")}, it turns {way} the input."
}

pub fn rule(arrangement: Arrangement) -> Text {
  "{direction_rule(arrangement)} {ratio_rule(arrangement)}"
}

pub table direction_rule(arrangement: Arrangement) -> Str {
  :pair                         => "Two gears that mesh on the outside turn opposite ways."
  :idler                        => "An idler is in two meshes, and each of them reverses the direction."
  :shared_shaft                 => "Gears on one shaft turn together. The next mesh then reverses the direction."
  :ring_driven or :ring_driving => "A ring turns the same way as the pinion inside it."
  :ring_held                    => "The planets walk round the ring, and take the carrier the same way as the sun."
  :carrier_held                 => "The planets are idlers that stay put, so the ring turns against the sun."
  :sun_held                     => "The planets roll round the sun, and take the carrier the same way as the ring."
  :gear_change                  => "Only the pair that the collar locks carries the drive, and its two gears turn opposite ways."
  :reverse_gear                 => "An idler in the locked route adds a mesh, so the two shafts turn the same way."
}

pub table ratio_rule(arrangement: Arrangement) -> Str {
  :pair         => "Multiply by driver ÷ driven, in teeth. The larger gear is the slower."
  :idler        => "An idler's teeth divide going in and multiply coming out, so they cancel."
  :shared_shaft => "Both gears have the shaft's speed. Multiply by the second one's teeth ÷ driven."
  :ring_driven  => "Multiply by pinion ÷ ring, in teeth, as for any other mesh."
  :ring_driving => "Multiply by ring ÷ pinion, in teeth. The pinion is the faster."
  :ring_held    => "Multiply by sun ÷ (sun + ring), in teeth."
  :carrier_held => "Multiply by sun ÷ ring, in teeth."
  :sun_held     => "Multiply by ring ÷ (sun + ring), in teeth."
  :gear_change  => "Multiply by driver ÷ driven, in teeth, for the locked pair. The other loose gears only spin."
  :reverse_gear => "Multiply by driver ÷ driven, in teeth, for the locked route. Its idler's teeth cancel."
}

// All that the drawing shows, for someone who can't see it.
pub fn description(train: Train, names_routes: Bool = false) -> Text {
  steps =
    List.filled_by(train.steps.size, at => step_description(train.steps[at], at, names_routes))
  "A gear train. {steps.join(" ")}"
}

fn step_description(step: Step, at: Int, names_routes: Bool) -> Text {
  (from, to) = (shaft_name(at), shaft_name(at + 1))
  match step {
    :external(driver, driven) =>
      "A gear of {driver} teeth on {from} drives one of {driven} on {to}."
    :idler(_, driven) => "That same gear on {from} drives one of {driven} on {to}."
    :internal(driver, driven) if driver < driven =>
      "A pinion of {driver} teeth on {from} drives a ring of {driven} on {to}."
    :internal(driver, driven) =>
      "A ring of {driver} teeth on {from} drives a pinion of {driven} on {to}."
    :planetary(set) => "A planetary set has a sun of {set.sun} teeth, planets of {set.planet} and a ring of {set.ring()}, "
      + "with its {set.input().name} on {from}, its {set.output().name} on {to} and its {set.held.name} held."
    :change(change) => {
      routes = change.positions().map(position => {
        name = if names_routes { "{position.title}: " } else { "" }
        name + route_description(change, position, from, to)
      })

      "A gear change has {routes.size} routes from {from} to {to}. {routes.join(" ")}"
    }
  }
}

fn route_description(change: Change, position: Position, from: Str, to: Str) -> Text {
  route = change.route(position) else panic("each position has a route")
  through = if route.idler is some(teeth) { " through an idler of {teeth}" } else { "" }
  lock = if position == change.engaged { ", and the collar locks that one to {to}" } else { "" }
  "A gear of {route.driver} teeth on {from} drives a loose one of {route.driven} on {to}{through}{lock}."
}
