// Where the album is kept.
import ./rules/album { Album, Gain, Keepsake }

pub var kept = Album()

pub fn add(cloud: Keepsake) -> Gain? {
  gain = @kept.gain_from(cloud)
  @kept.offer(cloud)
  gain
}
