// Packs a whole recording, a frame at a time, into the sections of a packed file.
import io
import ./archive { Writer }
import ./numbering { Positive }
import ./opening { Source }
import ./packer { Packed }
import ./recorder { Recorder }
import ./space { Axes }

pub data Options { section_size: Positive, prints_stats: Bool }

// For a recording that will be added to a file, `earlier` is how many frames that has, and `axes`
// is how many coordinates their specks have.
pub fn pack(
  take source: Source,
  options: Options,
  write: fn([u8]) fails io.Error,
  earlier: Size = 0,
  axes: Axes? = none,
) {
  var output = Writer.start(options.section_size, write)
  var frames = Recorder(), last_size = 0
  source.each_frame(axes, frame => {
    if output.is_between_sections() { frames = Recorder() }
    packed = frames.pack(frame)
    output.add(packed.bytes, write)
    if options.prints_stats {
      // A new recorder doesn't know of the specks that depart with the last section.
      whole = Packed { ..packed, departed: last_size - packed.matched }
      io.print_error("frame {earlier + output.frames}: {whole.summary()}")
      last_size = packed.matched + packed.arrived
    }
  })

  output.finish(write)
}
