// The three sizes of inspection, and how they nest.
import json { Json }

pub type Level = small | medium | large

pub fn Level.includes(self, other: Level) -> Bool {
  claim result == (self == other or self is :large or other is :small)

  Int(self) >= Int(other)
}

pub data PerLevel<T> { small: T, medium: T, large: T }
pub PerLevel<T: Json> is Json

pub fn PerLevel.at(self, level: Level) -> read T {
  match level {
    :small => @small
    :medium => @medium
    :large => @large
  }
}

// The planner's claims use `at` just as its code does, so they wouldn't notice a slip in it.
claim every each: PerLevel<Int> {
  each.at(:small) == each.small
    and each.at(:medium) == each.medium
    and each.at(:large) == each.large
}

pub fn each_level<T, E>(value_for: fn(Level) -> T fails E) -> PerLevel<T> {
  PerLevel { small: value_for(:small), medium: value_for(:medium), large: value_for(:large) }
}

expect Level.large.includes(:medium) and Level.medium.includes(:small)
expect not Level.small.includes(:medium) and not Level.medium.includes(:large)
