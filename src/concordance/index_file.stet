// An index as the bytes of a file: a signature, a CRC-32 of the rest, and then the index. That
// includes the texts and the tables, so a search can't be given others than those that were
// indexed. The checksum catches damage, and `Index.restore` then checks that the parts agree.
import bytes
import crc
import ./index { Contents, Index }

const signature = "concordance index\n"
pub const signature_size = signature.size

pub table Problem | message: Str {
  not_an_index    | "this isn't an index file"
  damaged         | "the index is damaged, and has to be built again"
  inconsistent    | "the index's parts disagree, so it has to be built again"
  unreadable      | "the index was written by a version that this one can't read"
}

pub fn encode(index: Index) -> List<u8> {
  body = bytes.encode(index.contents)
  concat([signature, crc.crc32(0, body).be_bytes(), body])
}

// Whether a file is an index, even a damaged one or another version's. Its first `signature_size`
// bytes are enough to tell.
pub fn is_index(file: [u8]) -> Bool { file.starts_with(signature) }

pub fn decode(file: [u8]) -> Index fails Problem {
  rest = file.strip_prefix(signature) else fail :not_an_index
  checksum = rest.be32(0) else fail :damaged
  body = rest[4..]
  if crc.crc32(0, body) != checksum { fail :damaged }
  contents = bytes.try_decode<Contents>(body) else fail :unreadable
  Index.restore(contents) else fail :inconsistent
}
