// What a file holds, apart from its name.

pub type File { pub readonly size: Size, pub last_used: Moment }

pub fn File.new(now: Moment) -> File { File { size: 0, last_used: now } }
