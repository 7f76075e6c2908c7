// The page of flocks: what each is doing, and why.
import extra/tui { Frame, Run }
import ./atlas { Heading, Stop }
import ./calendar
import ./fare { Fare }
import ./flock { Flock, Reason }
import ./ink
import ./route { max_fat }
import ./world { World, flock_count }

// Each flock is known by the color of its leg rings.
const names: [Str; flock_count] = [
  "Amber", "Azure", "Copper", "Coral", "Ivory", "Lilac", "Moss", "Ochre", "Pearl", "Rose", "Sable",
  "Teal",
]

const bar_cells = 6
const memory_columns = 78

pub fn draw(edit frame: Frame, world: World, selected: Size) {
  frame.put(2, 1, "flock  birds  fat", ink.style(ink.gray))
  for at, flock in world.flocks {
    row = 2 + at
    background = if at == selected { ink.band } else { ink.night }
    ink.fill_row(edit frame, row, background)
    name = "{if at == selected { "›" } else { " " }} {names[at].pad_end(6)}"
    if flock.birds == 0 {
      frame.put(0, row, "{name}     0  died out", ink.style(ink.slate, background))
      continue
    }

    filled = flock.fat.ceil_div(max_fat / bar_cells)
    frame.put_row(0, row, [
      ink.run("{name}{flock.birds.with_commas().pad_start(6)}  ", ink.white, background),
      ink.run("■".repeat(filled), ink.condition(flock), background),
      ink.run("·".repeat(bar_cells - filled), ink.slate, background),
      ink.run("{grams(flock.fat).pad_start(5)}  {doing(flock)}", ink.gray, background),
    ])
  }
}

fn grams(fat: Int) -> Text { "{fat / 100} g" }

fn doing(flock: Flock) -> Text {
  match flock.activity {
    :resting(stay) => "at {stay.stop.title}, {reason_text(stay.reason)}"
    :flying(leg) => {
      source = if leg.prospect.is_seen { "in sight" } else { "from memory" }
      "{ink.arrow(leg.heading)} {leg.prospect.stop.title}, {source}, a {grams(leg.prospect.cost)} flight"
    }
  }
}

table reason_text(reason: Reason) -> Str {
  :just_landed       => "just landed"
  :summering         => "staying for the summer"
  :full_but_wary     => "full, but wary of a long flight"
  :fattening         => "putting on fat"
  :failing_to_fatten => "trying in vain to put on fat"
  :ahead_of_calendar => "in no hurry"
  :awaiting_wind     => "waiting out a headwind"
  :nothing_in_reach  => "too thin to fly on"
}

// Three lines on one flock's calendar and memory.
pub fn describe(world: World, selected: Size) -> List<List<Run>> {
  flock = world.flocks[selected]
  name = ink.run(names[selected], ink.white)
  if flock.birds == 0 { return [[name, ink.run(" has died out.", ink.gray)]] }

  dates = Heading.all.map(heading => calendar.day_text(heading.departure + flock.lag))
  var lines: List<List<Run>> = [
    [
      name,
      ink.run(
        " leaves the south on {dates[0]}, and the north on {dates[1]}. It remembers:",
        ink.gray,
      ),
    ],
  ]
  for heading in Heading.all {
    known = Stop.all.filter_map(stop => (stop, try flock.remembered_catch(stop, heading)))
    has_room = known.sum(((stop, _)) => 1 + stop.short_title().size) <= memory_columns
    var runs: List<Run> = [ink.run(ink.arrow(heading), ink.gray)]
    for (stop, catch_rate) in known {
      label = if has_room { stop.short_title() } else { stop.title.first_bytes(4) }
      runs.push(ink.run(" {label}", ink.fare_color(Fare(catch_rate))))
    }

    lines.push(runs)
  }

  lines
}
