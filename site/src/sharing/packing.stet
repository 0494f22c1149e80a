// A guide travels inside its link, compressed, so there's no server and no name to be glimpsed.
import browser
import codec
import json
import ../rules/guide { Guide }

// A browser couldn't save a larger guide, and a short link can unpack to gigabytes.
pub const max_guide_bytes = 5_000_000

pub fn pack(guide: Guide) -> Text {
  stream = Blob([Uint8Array(json.encode(guide))]).stream().pipe_through(CompressionStream(:gzip))
  codec.base64_url((await Response(stream).array_buffer()).list())
}

pub fn unpack(code: Str) -> Guide? {
  packed = try codec.from_base64_exact(code, codec.base64_url_safe)
  bytes = await gunzip(packed) catch _ { return none }
  json.try_decode<Guide>(try (try bytes).utf8())
}

fn gunzip(packed: [u8]) -> List<u8>? {
  reader = Blob([Uint8Array(packed)]).stream().pipe_through(DecompressionStream(:gzip)).get_reader()
  var bytes = List<u8>()
  while bytes.size <= max_guide_bytes {
    piece = (await reader.read())?.as<Uint8Array>() else return bytes
    bytes.append(piece.list())
  }

  none
}
