// A guide travels inside its link, compressed, so there's no server and no name to be glimpsed.
import browser
import codec
import json { Json }
import ../rules/guide { Guide }
import ../rules/landing { Pick }

// A browser couldn't save a larger guide, and a short link can unpack to gigabytes.
pub const max_guide_bytes = 5_000_000

// What a link or a file brings.
pub data Parcel { guide: Guide, pick: Pick? = none }

// A pick is packed apart from the guide, so that it doesn't count toward the guide's limit. It goes
// in front, so that a link that's cut short anywhere is seen to be damaged.
pub fn with_pick(guide_code: Str, pick_code: Str) -> Text { "{pick_code}.{guide_code}" }

pub fn unpack_link(code: Str) -> Parcel? {
  (pick_code, some(guide_code)) = code.cut('.')
    else return Parcel { guide: try await unpack<Guide>(code) }
  pick = try await unpack<Pick>(pick_code)
  Parcel { guide: try await unpack<Guide>(guide_code), pick }
}

pub fn pack<T: Json>(value: T) -> Text {
  stream = Blob([Uint8Array(json.encode(value))]).stream().pipe_through(CompressionStream(:gzip))
  codec.base64_url((await Response(stream).array_buffer()).list())
}

fn unpack<T: Json + Owned>(code: Str) -> T? {
  packed = try codec.from_base64_exact(code, codec.base64_url_safe)
  bytes = await gunzip(packed) catch _ { return none }
  json.try_decode<T>(try (try bytes).utf8())
}

fn gunzip(packed: [u8]) -> List<u8>? {
  reader = Blob([Uint8Array(packed)]).stream().pipe_through(DecompressionStream(:gzip)).get_reader()
  var bytes = List<u8>()
  while bytes.size <= max_guide_bytes {
    piece = (await reader.read())?.as<Uint8Array>() else return bytes
    bytes.append(piece.list())
  }

  none
}
