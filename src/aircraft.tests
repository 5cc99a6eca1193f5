import ./test_support/samples { place, sample_aircraft }
import ./wind { Wind }

fn trip_north(speed: Airspeed, load: Load, altitude: Int, wind: Wind) -> Trip? {
  state = State { position: place("", 0, 0).position, settings: Settings { speed, lights: :off } }
  sample_aircraft().trip(state, load, place("", 0, 10_000, altitude).position, wind.drift)
}

test "a trip costs its time at the table's power for its speed and load" {
  expect trip_north(25, :loaded, 0, Wind(0, 0)) == Trip { time: 400_000, energy: 50 * watt_hour }
  expect trip_north(25, :empty, 0, Wind(0, 0)) == Trip { time: 400_000, energy: 40 * watt_hour }
  expect trip_north(20, :loaded, 0, Wind(0, 0)) == Trip { time: 500_000, energy: 60 * watt_hour }
  expect trip_north(25, :empty, 0, Wind(0, 5)) == Trip { time: 500_000, energy: 50 * watt_hour }
}

test "climbing costs extra, and descending gives nothing back" {
  expect trip_north(25, :loaded, 200, Wind(0, 0))?.energy == 70 * watt_hour
  expect trip_north(25, :empty, 200, Wind(0, 0))?.energy == 50 * watt_hour
  expect trip_north(25, :empty, -200, Wind(0, 0))?.energy == 40 * watt_hour
}

test "there's no trip into a wind that's as fast as the aircraft" {
  expect trip_north(20, :empty, 0, Wind(0, 20)) is none
}
