import /src/space { Axes }
import /src/survey
import /src/tunnel { Tunnel }
import ./surveying

// The specks are about 100 apart, and the patch is spread over the whole of the first frame.
fn offset_found(axes: Axes, shift: Offset, turnover: F64) -> Offset? {
  frames = Tunnel { axes, turnover, noise: 0.0 }.record(2, seed: 1)
  before = try keys.keys_of(frames[0].specks)
  after = (try keys.keys_of(frames[1].specks)).map(key => key +% shift)
  spread = surveying.survey_of(after)
  aims = survey.sample_indexes(before.size, patch_size(spread)).map(at => before[at])
  find_offset(aims, after, spread, 3.0)
}

test "a cloud that has moved past its neighbors is found, though some specks have left" {
  shift = each(keys.offset(0, 0, 0), keys.offset(70, -40, 0), keys.offset(-230, 110, 0))
  expect offset_found(each(2, 3), shift, 0.2) == shift
}

test "nothing is found in an unrelated cloud" { expect offset_found(each(2, 3), 0, 1.0) is none }
