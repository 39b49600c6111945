// Packs each frame in keys where it can, and otherwise with the general code. Both write the same
// format, and either can take over from the other.
import ./fast/history { History }
import ./fast/key_packer { Attempt, KeyPacker }
import ./fast/keys { KeyFrame }
import ./memory { Memory }
import ./packer { Packed, Packer }
import ./recording { AnyFrame }

// Fewer specks than this have too little in them for scouts, or for vectors.
const fewest_keyed = 256

// While keys keep failing, they're tried ever less often, down to once in this many frames.
const longest_wait = 16

// Where keys match less than this share of a frame, it goes to the general code, unless that did
// little better the last time that it found any.
const good_share = 0.6
const tolerance = 0.9

type Method = keyed(KeyPacker) | general(Packer)

// `failures` counts the frames in a row that keys failed on or lost, or would likely have.
pub type Recorder { method: Method, failures: Int, least_share: F64 }

spec fn Method.memory(self) -> Memory {
  match self {
    :keyed(packer) => packer.past.memory()
    :general(packer) => packer.past.memory()
  }
}

pub spec fn Recorder.memory(self) -> Memory { @method.memory() }

pub fn Recorder.new() -> Recorder {
  claim result.memory() == memory.at_first()

  Recorder { method: :general(Packer()), failures: 0, least_share: good_share }
}

pub fn Recorder.pack(edit self, frame: AnyFrame) -> Packed {
  // Whichever code packs the frame and whichever unpacks it, the bytes lead to this very frame.
  claim (old self).memory().has_packed(frame.widened(), result.bytes, @memory())

  if frame is :keyed(keyed) and keyed.keys.size >= fewest_keyed {
    is_due = @failures % longest_wait == 0 or @failures is 1 | 2 | 4 | 8
    if is_due and @method.try_keys(keyed, @least_share) is some(packed) {
      @failures = if @method is :keyed(_) { 0 } else { @failures + 1 }
      return packed
    }

    @failures += 1
  }

  if @method is :keyed(packer) { @method = :general(Packer.resume(packer.past.widened())) }
  :general(packer) = edit @method else panic("it has just been made general")
  packed = match frame {
    :keyed(keyed) => packer.pack(keyed.widened())
    :wide(wide) => packer.pack(wide)
  }

  if packed.matched > 0 {
    share = F64(packed.matched) / F64(packed.matched + min(packed.departed, packed.arrived))
    @least_share = min(tolerance * share, good_share)
  }

  packed
}

// Keys miss matches in clumps and heaps. Where they may have, the general code packs the frame too,
// and takes over if its bytes are fewer.
fn Method.try_keys(edit self, frame: KeyFrame, least_share: F64) -> Packed? {
  claim match result {
    some(packed) => (old self).memory().has_packed(frame.widened(), packed.bytes, @memory())
    none => @memory() == (old self).memory()
  }

  if self is :general(packer) { self = :keyed(KeyPacker.resume(try History.of(packer.past))) }
  :keyed(packer) = edit self else panic("it has just been made keyed")
  Attempt { packed, earlier } = try packer.pack(frame, least_share)
  var rival = Packer.resume((take earlier) else return packed)
  repacked = rival.pack(frame.widened())
  if packed.bytes.size <= repacked.bytes.size { return packed }
  self = :general(rival)
  repacked
}
