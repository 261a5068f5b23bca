import hsm { FileSystem }

pub fn day(number: Int) -> Moment { Moment.epoch() + 24h * number }

pub fn small_system() -> FileSystem { FileSystem.new() }
