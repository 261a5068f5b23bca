import hsm { Error, FileSystem }
import ./helpers { day, small_system }

fn sample() -> FileSystem {
  var fs = small_system()
  fs.make_folders("runs/1990")
  fs.create("runs/1990/sea.nc", day(1))
  fs.create("runs/1990/air.nc", day(2))
  fs
}

fn listing(fs: FileSystem, path: Str) -> List<Text> { fs.list(path).map(entry => entry.name) }

test "a folder is listed in order of name, however its path is spelled" {
  fs = sample()
  expect listing(fs, each("runs/1990", "/runs/1990/", "runs//1990")) == ["air.nc", "sea.nc"]
  expect fs.list(each("", "/")) == [hsm.Entry { name: "runs", kind: :folder }]
  expect fs.info("runs/1990/air.nc").last_used == day(2)
}

test "making folders that exist keeps what's in them" {
  var fs = sample()
  fs.make_folders("runs/1990/été")
  fs.create("runs/1990/été/glacé/", day(3))
  expect listing(fs, "runs/1990") == ["air.nc", "sea.nc", "été"]
  expect listing(fs, "runs/1990/été") == ["glacé"]
}

test "a folder is moved with all that's in it" {
  var fs = sample()
  fs.rename("runs/1990", "old")
  fs.rename("old/sea.nc", "runs/ocean.nc")
  expect listing(fs, "old") == ["air.nc"] and listing(fs, "runs") == ["ocean.nc"]
  fs.remove("old/air.nc")
  fs.remove("old")
  fs.remove("runs/ocean.nc")
  expect listing(fs, "/") == ["runs"] and listing(fs, "runs") == []
}

test "a refusal says why, and changes nothing" {
  var fs = sample()
  expect fs.create("runs/1991/x", day(3)) fails Error { path: "runs/1991/x", reason: :missing }
  expect fs.create("runs/1990/air.nc", day(3)) fails Error { reason: :exists, .. }
  expect fs.create("/", day(3)) fails Error { reason: :exists, .. }
  expect fs.create("runs/1990/air.nc/x", day(3)) fails Error { reason: :not_a_folder, .. }
  expect fs.create("runs/..", day(3)) fails Error { reason: :invalid_path, .. }
  expect fs.make_folders("new/./x") fails Error { reason: :invalid_path, .. }
  expect fs.make_folders("runs/1990/air.nc") fails Error { reason: :not_a_folder, .. }
  expect fs.list("runs/1990/air.nc") fails Error { reason: :not_a_folder, .. }
  expect fs.info("runs") fails Error { reason: :is_a_folder, .. }
  expect fs.remove("runs") fails Error { reason: :not_empty, .. }
  expect fs.remove("/") fails Error { reason: :is_the_root, .. }
  expect fs.rename("/", "x") fails Error { reason: :is_the_root, .. }
  expect fs.rename("runs", "runs/1990/x") fails Error { reason: :inside_itself, .. }
  expect fs.rename("runs/1990/air.nc", "runs/1990/sea.nc") fails Error { reason: :exists, .. }
  expect ["/", "runs", "runs/1990"].all(path => fs.list(path) == sample().list(path))
}

expect "{Error { path: "a/b", reason: :missing }}" == "a/b: there's no such file or folder"
