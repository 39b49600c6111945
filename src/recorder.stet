// Packs each frame in keys where it can, and otherwise with the general code. Both write the same
// format, and either can take over from the other.
import ./fast/history { History }
import ./fast/key_packer { KeyPacker }
import ./packer { Packed, Packer }
import ./recording { AnyFrame }

// Fewer specks than this have too little in them for scouts, or for vectors.
const fewest_keyed = 256

pub type Recorder = keyed(KeyPacker) | general(Packer)

pub fn Recorder.new() -> Recorder { :general(Packer()) }

pub fn Recorder.pack(edit self, frame: AnyFrame) -> Packed {
  if frame is :keyed(keyed) and keyed.keys.size >= fewest_keyed {
    if self is :general(packer) and History.of(packer.past) is some(past) {
      self = :keyed(KeyPacker.resume(past))
    }

    if edit self is :keyed(packer) and packer.pack(keyed) is some(packed) { return packed }
  }

  if self is :keyed(packer) { self = :general(Packer.resume(packer.past.widened())) }
  :general(packer) = edit self else panic("it has just been made general")
  match frame {
    :keyed(keyed) => packer.pack(keyed.widened())
    :wide(wide) => packer.pack(wide)
  }
}
