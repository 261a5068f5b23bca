// Reads ranges of files, recalling what's on tape with as few mounts as possible.
import ./error { Error }
import ./layout { Piece }
import ./storage { Storage }
import ./tapes { CopyId }
import ./tree { FileId, Tree }

pub data Request { path: Str, offset: Size, size: Size }

// A piece of a request that has to come from tape, and one of the copies that it could come from.
// The serial number counts those pieces.
data Recall { request: Size, file: FileId, piece: Piece, id: CopyId, serial: Size }

pub fn read_all(
  edit tree: Tree,
  edit storage: Storage,
  requests: [Request],
  now: Moment,
) -> List<List<u8>> {
  // Reads that stay within their files' headers leave the tapes and the disk alone.
  spec within_headers = every request in requests {
    request.offset + request.size <= old storage.layout.header_size
  }

  claim if within_headers { identical(storage, old storage) }

  // A bad path is found before any tape moves.
  files = requests.map(request => tree.find_file(request.path))

  var results = List<List<u8>>(), recalls = List<Recall>(), is_served = List<Bool>()
  for number, request in requests {
    invariant if within_headers { recalls.is_empty() }

    edit file = tree.file(files[number])
    file.last_used = now
    end = min(request.offset + request.size, file.size)
    var out = List.filled(max(end - request.offset, 0), u8(0))
    for piece in storage.layout.pieces(request.offset, end) {
      segment = file.segments[piece.index]
      if segment.is_on_disk() {
        segment.read(
          storage,
          piece.offset_in_segment,
          edit out[piece.offset_in_file - request.offset..][..piece.size],
        )
      } else {
        segment.on_tape.each_id(id => {
          recalls.push(Recall {
            request: number,
            file: files[number],
            piece,
            id,
            serial: is_served.size,
          })
        })

        is_served.push(false)
      }
    }

    results.push(out)
  }

  // Every copy has its place in one pass over the tapes, so if a segment's first is damaged, its
  // other is still to come.
  recalls.sort_by(recall => storage.library.reading_order(recall.id))
  var is_sound = false
  for at, recall in recalls {
    if is_served[recall.serial] { continue }
    request = requests[recall.request]
    piece = recall.piece

    // Requests that share a segment are now next to each other, and it's read once for them all.
    if at == 0 or recalls[at - 1].id != recall.id {
      is_sound = tree.file(recall.file).recall(edit storage, piece.index, recall.id) catch reason {
        fail Error { path: request.path, reason }
      }
    }

    if not is_sound { continue }
    is_served[recall.serial] = true
    bytes = storage.library.loaded(recall.id)[piece.offset_in_segment..][..piece.size]
    results[recall.request][piece.offset_in_file - request.offset..][..piece.size].copy_from(bytes)
  }

  results
}
