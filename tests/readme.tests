// README.md's examples are programs in demo/, whose own tests run them.

const readme: [u8] = embed "../README.md"
const first: [u8] = embed "../demo/first.stet"
const room: [u8] = embed "../demo/room.stet"

test "README.md shows each example as it is, from below its imports" {
  (_, code) = each(first, room).cut_bytes("\n\n")
  expect code is some(shown) and readme.contains(shown)
}
