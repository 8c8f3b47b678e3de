// How heights and speeds are written.

pub fn meters(centimeters: Int) -> Text {
  "{centimeters / 100}.{(centimeters % 100).zero_pad(2)} m"
}

pub fn speed(meters_a_second: F64, places: Int = 1) -> Text {
  "{meters_a_second.to_fixed(places)} m/s"
}

expect meters(405) == "4.05 m"
