// Works out from README.md's rules how a made-up mission is flown, before it's shortened. This
// shares no code with the program. expand.tests compares the two, and the output model builds on
// it. Each move carries its own settings, so a block has nothing to put back.
import /src/test_support/random_missions { Draft, Heading, Line, Mode, Part, Point, Spot, Weather }

pub type Deed = fly(Spot) | drop | land
pub data Move { deed: Deed, mode: Mode, named: Spot? = none }  // Only a flight names a fallback.
pub data Flight { moves: List<Move>, choices: List<Text> }
pub data NoChoice { part: Text }

fn suits(heading: Heading, wind: Weather) -> Bool {
  :when(sector, max_tenths) = heading else return true
  if max_tenths is some(tenths) and wind.tenths > tenths { return false }
  (first, last) = sector else return true
  names_for_wind: List<Int> = if wind.from is 0 | 360 { [0, 360] } else { [wind.from] }
  names_for_wind.any(from => if first <= last {
    first <= from <= last
  } else {
    from >= first or from <= last
  })
}

type Pilot { draft: Draft, wind: Weather, choices: List<Text> = [] }

// Returns a block's moves, and the settings at its end. `origin` is what offsets are measured from.
fn Pilot.fly(edit self, lines: [Line], outer: Mode, origin: Spot) -> (List<Move>, Mode) {
  var moves = List<Move>(), mode = outer, offsets = 0, named: Spot? = none
  for line in lines {
    first = moves.size
    match line {
      :fallback(site) => named = site
      :speed(speed) => mode.speed = speed
      :lights(is_lit) => mode.is_lit = is_lit
      :fly(spot) => moves.push(Move { deed: :fly(spot), mode })
      :drop => moves.push(Move { deed: :drop, mode })
      :offset(shift) => {
        offsets += 1
        at = Point {
          east: origin.at.east + shift.east,
          north: origin.at.north + shift.north,
          altitude: origin.at.altitude + shift.altitude,
        }

        moves.push(Move { deed: :fly(Spot { name: "{origin.name}/{offsets}", at }), mode })
      }
      :follow(corridor, is_reversed) => {
        (forward, _) = @fly_part(@draft.corridors[corridor], mode, origin)
        moves.append(if is_reversed { backward(forward) } else { forward })
      }
      :hold(pattern, spot, laps) => {
        (lap, closing) = @fly_part(@draft.patterns[pattern], mode, spot)
        for _ in 0..laps {
          moves.append(lap + [Move { deed: lap[0].deed, mode: closing }])
        }
      }
      :deliver(approach, spot) => moves.append(@fly_part(@draft.approaches[approach], mode, spot).0)
    }

    for edit move in moves[first..] {
      if move.deed is :fly(_) { move.named = named }
    }
  }

  (moves, mode)
}

fn Pilot.fly_part(edit self, part: Part, mode: Mode, at: Spot) -> (List<Move>, Mode) {
  title = "{part.kind} {part.name}"
  choice = part.choices.first_where(choice => suits(choice.heading, @wind))
    else fail NoChoice { part: title }
  if choice.heading is not :plain { @choices.push_unique("{title}: {choice.heading.words()}") }
  @fly(choice.lines, mode, Spot { ..at, name: "{at.name}/{part.name}" })
}

// The leg that joins the corridor still comes first, and the other stretches come in reverse.
fn backward(moves: [Move]) -> List<Move> {
  modes = [moves[0].mode] + moves[1..].map(move => move.mode).reversed()
  List.filled_by(moves.size, at => Move { deed: moves[moves.size - 1 - at].deed, mode: modes[at] })
}

pub fn written_flight(draft: Draft, defaults: Mode, wind: Weather) -> Flight {
  var pilot = Pilot { draft, wind }
  (moves, mode) = pilot.fly(draft.lines + [Line.fly(draft.landing)], defaults, draft.launch)
  Flight { moves: moves + [Move { deed: :land, mode }], choices: pilot.choices }
}
