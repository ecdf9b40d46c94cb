// The check that a rebuilt file has to pass. Only this module can make a Verified.
import sha256
import ./fountain { Manifest }

pub type Verified { pub readonly manifest: Manifest, pub readonly contents: List<u8> }
  claim @contents.size == @manifest.length and sha256.sha256(@contents) == @manifest.checksum

// `padded` is the rebuilt blocks. Anything but zeros past the manifest's length means that the
// packets were made from a longer file.
pub fn verify(manifest: Manifest, take padded: List<u8>) -> Verified? {
  claim (result is not none)
    == (old padded.size >= manifest.length
      and (old padded)[manifest.length..].all(byte => byte == 0)
      and sha256.sha256((old padded)[..manifest.length]) == manifest.checksum)
  claim if result is some(file) {
    file.manifest == manifest and file.contents == (old padded)[..manifest.length]
  }

  padding = try padded.slice(manifest.length, padded.size)
  if not padding.all(byte => byte == 0) { return none }

  padded.truncate(manifest.length)
  if sha256.sha256(padded) != manifest.checksum { return none }
  Verified { manifest, contents: padded }
}
