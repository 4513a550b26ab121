// The one call through which the monitor reaches its sensors. A real device would provide this port
// in place of the player.
import ./rules { Speed }

pub data Reading { speed: Speed, age: Duration }

pub port Anemometers {
  // Blocks until the sensor answers or fails, which may be never. The caller sets the deadline.
  read(sensor: Str) within forever -> answered(Reading) | failed
}
