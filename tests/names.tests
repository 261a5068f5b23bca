// Runs random changes to the tree of names against a plain model, in which it's a Map from each
// path.
import hsm { Error, FileSystem }
import random
import ./helpers { day, make_room, small_system }

// A file is known by the day that it was created.
type Item = folder | file(Moment)
type Model = Map<Text, Item>

// With only two names, paths often clash. Each starts with a slash, apart from the root's "".
const paths: List<Text> = ["", "/a", "/b", "/a/a", "/a/b", "/b/a", "/a/b/a", "/b/a/b", "/a/b/a/b"]

fn is_within(path: Str, folder: Str) -> Bool { "{path}/".starts_with("{folder}/") }

fn is_vacant(model: Model, path: Str) -> Bool {
  not model.has(path) and model.get(path.cut_last('/').0) == :folder
}

fn add_listing(fs: FileSystem, folder: Str, edit found: Model) {
  found[folder] = :folder
  for entry in fs.list(folder) {
    path = "{folder}/{entry.name}"
    match entry.kind {
      :file(info) => found[path] = :file(info.last_used)
      :folder => add_listing(fs, path, edit found)
    }
  }
}

fn goes_through(call: fn() fails Error) -> Bool {
  call() catch _ { return false }
  true
}

test "a change to the names is made whole, or else refused with nothing changed" (seed: u32) {
  var rng = random.new(seed), fs = small_system(), model: Model = Map.of_pairs([("", Item.folder)])
  for today in 0..40 {
    (path, to) = (paths[rng.below(paths.size)], paths[rng.below(paths.size)])
    match rng.below(4) {
      0 => {
        is_allowed = not model.any((other, item) => item != :folder and is_within(path, other))
        expect goes_through(() => fs.make_folders(path)) == is_allowed
        for other in paths {
          if is_allowed and is_within(path, other) { model[other] = :folder }
        }
      }
      1 => {
        expect goes_through(() => fs.create(path, day(today))) == is_vacant(model, path)
        if is_vacant(model, path) {
          fs.resize(path, 5, day(today))
          model[path] = :file(day(today))
        }
      }
      2 => {
        is_allowed = path != "" and model.count((other, _) => is_within(other, path)) == 1
        expect goes_through(() => fs.remove(path)) == is_allowed
        if is_allowed { model.swap_remove(path) }
      }
      else => {
        is_allowed = model.has(path) and is_vacant(model, to) and not is_within(to, path)
        expect goes_through(() => fs.rename(path, to)) == is_allowed
        if is_allowed {
          model = Map.of_pairs(
            model.map(
              (other, item) => (
                if is_within(other, path) { to + other[path.size..] } else { other },
                item,
              )
            )
          )
        }
      }
    }

    var found = Model()
    add_listing(fs, "", edit found)
    expect found == model
  }

  // A report gives each file the path that it has now. They're of one size, so the oldest is first.
  files = model.filter_map((path, item) => if item is :file(created) {
    (created, copy path[1..])
  } else {
    none
  })

  expect make_room(edit fs, 200).migrated == files.sorted().map(((_, path)) => path)
}
