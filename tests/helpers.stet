// What the tests share with the programs in bench/, which can't import helpers.tests.

pub fn day(number: Int) -> Moment { Moment.epoch() + 24h * number }
