// The colors of the day, which turns from morning to sunset over a journey.

pub data Color { red: F64, green: F64, blue: F64 }
pub Color is vector

pub data Daylight { zenith: Color, horizon: Color, grass: Color, cloud: Color, shade: Color }

const hours = [
  light(0x4a9bdc, 0xd3eef2, 0x86c267, 0xffffff, 0xc5d9f2),
  light(0x3585d6, 0xb5e0f5, 0x79bb59, 0xffffff, 0xbdd2f0),
  light(0x4c86c8, 0xf3e2b8, 0x8ab554, 0xfffaf0, 0xd3cbe4),
  light(0x4d559f, 0xfdb083, 0x5f8a55, 0xffeee2, 0xe2a9c0),
]

fn light(zenith: Int, horizon: Int, grass: Int, cloud: Int, shade: Int) -> Daylight {
  Daylight {
    zenith: Color(zenith),
    horizon: Color(horizon),
    grass: Color(grass),
    cloud: Color(cloud),
    shade: Color(shade),
  }
}

// `day` runs from 0 to 1.
pub fn Daylight.at(day: F64) -> Daylight {
  position = day * F64(hours.size - 1)
  hour = position.floor().to_int_clamped(0, hours.size - 2)
  (from, to, share) = (hours[hour], hours[hour + 1], position - F64(hour))
  Daylight {
    zenith: from.zenith.toward(to.zenith, share),
    horizon: from.horizon.toward(to.horizon, share),
    grass: from.grass.toward(to.grass, share),
    cloud: from.cloud.toward(to.cloud, share),
    shade: from.shade.toward(to.shade, share),
  }
}

pub fn Color.new(hex: Int) -> Color {
  Color { red: F64(hex >> 16), green: F64((hex >> 8) & 255), blue: F64(hex & 255) }
}

pub fn Color.toward(self, other: Color, share: F64) -> Color { self + (other - self) * share }

pub fn Color.darker(self, share: F64) -> Color { @toward(Color(0x14403c), share) }

pub fn Color.css(self, opacity: F64 = 1.0) -> Text {
  "rgb({@red.round()} {@green.round()} {@blue.round()} / {opacity})"
}
