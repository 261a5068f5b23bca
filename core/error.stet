// Why a call was refused, and which path it was about.
pub data Error { path: Text, reason: Reason }

pub type Reason =
  | invalid_path
  | missing
  | exists
  | not_a_folder
  | is_a_folder
  | not_empty
  | is_the_root
  | inside_itself
  // The call would go through with this many bytes free.
  | disk_full(Int)
  // Some of the bytes aren't on the disk, and no copy of them matches its checksum. One of them is
  // on this tape.
  | damaged(Size)
  | tapes_full

Error is Shown {
  fn text(self) -> Text {
    why = match @reason {
      :invalid_path => "a path can't have . or .. in it"
      :missing => "there's no such file or folder"
      :exists => "that name is taken"
      :not_a_folder => "a file is where a folder should be"
      :is_a_folder => "that's a folder"
      :not_empty => "the folder isn't empty"
      :is_the_root => "the root can't be moved or removed"
      :inside_itself => "a folder can't be moved into itself"
      :disk_full(needed) => "this needs {needed} bytes free on the disk"
      :damaged(tape) => "a segment's copy on tape {tape} is damaged, and it has no sound one"
      :tapes_full => "the other tapes have no room for its copy"
    }

    "{@path}: {why}"
  }
}
