// What's saved about each position.
import ./track { Fix }

pub data Sighting { fix: Fix }
