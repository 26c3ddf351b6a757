// The three sizes of inspection, and how they nest.
import json { Json }

pub type Level = small | medium | large

pub fn Level.includes(self, other: Level) -> Bool {
  claim result == (self == other or self is :large or other is :small)

  Int(self) >= Int(other)
}

pub data PerLevel<T> { small: T, medium: T, large: T }
pub PerLevel<T: Json> is Json

pub fn PerLevel.at(self, level: Level) -> read T {
  match level {
    :small => @small
    :medium => @medium
    :large => @large
  }
}

expect Level.large.includes(:medium) and Level.medium.includes(:small)
expect not Level.small.includes(:medium) and not Level.medium.includes(:large)
