import ./flows { Plant }
import ./samples { flow, textbook_plant }

test "the textbook's savings fall from all that the cold flows need to nothing" {
  samples = sample_savings(Study(textbook_plant(), 10))
  savings = samples.map(sample => (sample.gap, sample.balance.recovered))
  expect savings.size == 252
  expect savings[0] == (0, 470) and savings[251] == (150, 0)
  expect savings.has((10, 450)) and savings.has((30, 360))
}

test "the samples reach a chosen gap that's too wide to save anything" {
  samples = sample_savings(Study(textbook_plant(), 400))
  expect samples[samples.size - 1].gap == 400
}

test "the samples stop at the widest gap that's allowed" {
  wide = flow(-273.15, 1_000_000, 1)
  samples = sample_savings(Study(Plant { hot: [wide], cold: [wide] }, 0))
  expect samples[samples.size - 1].gap == max_gap
}

test "the samples span a degree even if nothing can be recovered" {
  samples = sample_savings(Study(Plant { hot: [flow(10, 20, 1)], cold: [flow(50, 80, 1)] }, 0))
  expect samples.size == 101 and samples[100].gap == 1
  expect samples.all(sample => sample.balance.recovered == 0)
}
