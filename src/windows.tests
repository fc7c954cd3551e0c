fn clock(text: Str) -> TimeOfDay { TimeOfDay.parse(text) else panic("that's a time") }

fn window(from: Str, until: Str) -> Window { Window { from: clock(from), until: clock(until) } }

fn stretch(from: Str, seconds: Int) -> Stretch { Stretch { from: second_of(clock(from)), seconds } }

fn pieces_of(peaks: [Window], call: [Stretch]) -> Text {
  split(peaks, call).map(piece => "{piece.seconds} {piece.band.name}").join(", ")
}

test "a window includes its start and not its end" {
  night = [window("22:00", "06:00")]
  expect pieces_of(night, [stretch("21:59:00", 60)]) == "60 off_peak"
  expect pieces_of(night, [stretch("21:59:00", 61)]) == "60 off_peak, 1 peak"
  expect pieces_of(night, [stretch("05:59:59", 2)]) == "1 peak, 1 off_peak"
}

test "midnight is only an edge if a window starts or ends there" {
  call = [stretch("23:59", 60), stretch("00:00", 30)]
  expect pieces_of([window("22:00", "06:00")], call) == "90 peak"
  expect pieces_of([window("22:00", "00:00")], call) == "60 peak, 30 off_peak"
  expect pieces_of([window("00:00", "06:00")], call) == "60 off_peak, 30 peak"
  expect pieces_of([], call) == "90 off_peak"
}

test "windows may overlap or touch, in any order" {
  peaks = [window("10:00", "11:00"), window("08:00", "09:30"), window("09:00", "10:00")]
  expect pieces_of(peaks, [stretch("07:00", 5 * 3600)])
    == "3600 off_peak, 10800 peak, 3600 off_peak"
}

test "an empty window is refused" {
  expect json.decode<Window>(`{"from":"08:00","until":"08:00"}`) fails json.Error { .. }
}
