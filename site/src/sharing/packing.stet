// The form of a link, which is the page's address and then `#guide=GUIDE` or `#guide=PICK.GUIDE`.
// Each part is JSON, compressed, so there's no server and no name to be glimpsed.
import browser
import codec
import json { Json }
import ../rules/guide { Guide }
import ../rules/landing { Pick }

// A browser couldn't save a larger guide, and a short link can unpack to gigabytes.
pub const max_guide_bytes = 5_000_000

const prefix = "guide="

// What a link or a file brings.
pub data Parcel { guide: Guide, pick: Pick? = none }

// A link's parts, each as `pack` gives it. A pick is packed apart from the guide, so that it
// doesn't count toward the guide's limit. It goes in front, so that a link that's cut short
// anywhere is seen to be damaged.
pub data Packed { guide: Text, pick: Text? = none }

pub fn Packed.link(self) -> Text {
  parts = if @pick is some(pick) { "{pick}.{@guide}" } else { @guide }
  "{window.location.origin}{window.location.pathname}#{prefix}{parts}"
}

// Reads what follows the `#` in an address. This is none if that isn't a guide's link at all.
pub fn Packed.in_fragment(fragment: Str) -> Packed? {
  parts = try fragment.strip_prefix(prefix)
  (pick, some(guide)) = parts.cut('.') else return Packed { guide: parts }
  Packed { guide, pick }
}

// This is none if any part is damaged.
pub fn Packed.unpack(self) -> Parcel? {
  pick: Pick? = if @pick is some(part) { try await unpack_part<Pick>(part) } else { none }
  Parcel { guide: try await unpack_part<Guide>(@guide), pick }
}

pub fn pack<T: Json>(value: T) -> Text {
  stream = Blob([Uint8Array(json.encode(value))]).stream().pipe_through(CompressionStream(:gzip))
  codec.base64_url((await Response(stream).array_buffer()).list())
}

fn unpack_part<T: Json + Owned>(code: Str) -> T? {
  packed = try codec.from_base64_exact(code, codec.base64_url_safe)
  bytes = await gunzip(packed) catch _ { return none }
  json.try_decode<T>(try (try bytes).utf8())
}

fn gunzip(packed: [u8]) -> List<u8>? {
  reader = Blob([Uint8Array(packed)]).stream().pipe_through(DecompressionStream(:gzip)).get_reader()
  var bytes = List<u8>()
  while bytes.size <= max_guide_bytes {
    piece = (await reader.read())?.as<Uint8Array>() else return bytes
    bytes.append(piece.list())
  }

  none
}
