// What's saved about each position.
import ./track { Track }

pub data Sighting { track: Track }
