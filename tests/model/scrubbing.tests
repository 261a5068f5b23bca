// Checks what a scrub reads, mends and reports.
import hsm { FileSystem, Scrub, TapeCopy }
import ../helpers { blank_tapes, room_on, tapes_in }
import ./copies { by_segment, copies_in, sole_copies, total_size }
import ./world { World }

pub fn check_scrub(edit world: World, tape: Size) {
  was = copy world.fs
  report = world.fs.scrub(tape)
  expect world.fs.free_bytes() == was.free_bytes()
  world.expect_spares_kept(was)

  var expected = Scrub {}, read = List<TapeCopy>()
  for path in world.files.keys().sorted() {
    match world.expect_scrubbed(was, tape, path, edit read) {
      :lost => expected.lost.push(path)
      :unmended => expected.unmended.push(path)
      :mended => expected.mended.push(path)
      :sound => {}
    }
  }

  expect report == expected
  world.found_damaged.extend(read.filter(entry => world.is_flawed(entry)))
  if report == Scrub {} {
    world.expect_one_pass(was, read)
  } else {
    world.expect_two_mounts_at_most(was, read)
  }
}

type Outcome = lost | unmended | mended | sound

// Checks what a scrub did with one file's copies, and adds those that it had to read to a list.
fn World.expect_scrubbed(
  self,
  was: FileSystem,
  tape: Size,
  path: Str,
  edit read: List<TapeCopy>,
) -> Outcome {
  (before, after) = (by_segment(copies_in(was, path)), copies_in(@fs, path))
  sole = sole_copies(was, path)
  expect @fs.info(path) == was.info(path)
  expect after.all(entry => before.any(copies => copies[0].label.offset == entry.label.offset))
  var is_lost = false, is_short = false
  for copies in before {
    now = after.filter(entry => entry.label.offset == copies[0].label.offset)
    checked = copies.first_where(entry => entry.tape == tape) else {
      expect now == copies
      continue
    }

    read.extend(if sole.has(checked) and @is_flawed(checked) { copies } else { [checked] })
    if sole.has(checked) and @are_flawed(copies) {
      expect now == copies
      is_lost = true
      continue
    }

    expect now.has(checked) == not @is_flawed(checked)
    expect copies.all(entry => entry == checked or now.has(entry) or @found_damaged.has(entry))
    if now.size < @config.copies {
      @expect_no_room(checked.size, tapes_in(now))
      is_short = true
    }
  }

  added = @new_copies(was, path)
  expect added.all(entry => entry.label.path == path and not @is_flawed(entry))
  if is_lost {
    :lost
  } else if is_short {
    :unmended
  } else if added.is_empty() {
    :sound
  } else {
    :mended
  }
}

// A tape is mounted once to be read and once to be written, or twice if it's only written.
fn World.expect_two_mounts_at_most(self, was: FileSystem, read: [TapeCopy]) {
  grown = @fs.tapes().filter(usage => usage.used_bytes > was.tapes()[usage.tape].used_bytes)
  written = Set.of(grown.map(usage => usage.tape))
  spent = @activity_since(was)
  expect spent.mounts
    <= tapes_in(read).size + written.size + written.difference(tapes_in(read)).size
  expect spent.bytes_read <= total_size(read)
}

// Checks that no tape that migration may use, apart from these, has room for a copy.
fn World.expect_no_room(self, size: Size, apart_from: Set<Size>) {
  expect blank_tapes(@fs) <= @spare_tapes()
  expect @fs.tapes().all(usage => {
    usage.used_bytes == 0 or apart_from.has(usage.tape) or room_on(@fs, usage.tape) < size
  })
}
