// What's stored for one frame, and its bits:
//
//   1 bit      whether the frame has a third axis
//   arrivals   as lists.stet has them
import ./codes { Reader, Writer }
import ./lists { ArrivalCode }
import ./space { Axes, Vector }

pub data Delta { axes: Axes, arrivals: List<Vector> }

pub fn Delta.write(self, arrival_code: ArrivalCode) -> Writer {
  var writer = Writer()
  writer.fixed(u64(@axes - 2), 1)
  arrival_code.write(@arrivals, edit writer)
  writer
}

pub fn Delta.read(bytes: [u8]) -> Delta {
  var reader = Reader(bytes)
  axes = if reader.fixed(1) == 1 { 3 } else { 2 }
  arrivals = lists.read_arrivals(edit reader)
  reader.finish()
  Delta { axes, arrivals }
}
