import /src/tunnel { Tunnel }
import ./surveying

test "smoke that was dense has to thin more before it isn't" {
  verdicts = [10.0, 15.0, 20.0].map(spacing => {
    specks = keys.keys_of(Tunnel { axes: 2, spacing }.record(1, 1)[0].specks)
      else panic("a speck has no key")
    spread = surveying.survey_of(specks)
    (Density.of(spread, last: :roomy), Density.of(spread, last: :dense))
  })

  expect verdicts == [(:dense, :dense), (:roomy, :dense), (:roomy, :roomy)]
}
