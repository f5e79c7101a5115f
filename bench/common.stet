// Limits and a merge that the workloads share with each other, and with the tests.

import refit { Limit, Merge }

pub fn megabytes(most: Int) -> Limit {
  Limit { name: "{most} MB", rule: :total_at_most("bytes", most * 1_000_000) }
}

pub fn jpeg_only() -> Limit {
  Limit { name: "JPEG only", rule: :each([:one_of("format", ["JPEG"])]) }
}

pub fn burn_in() -> Merge {
  Merge { name: "burn in", host: [:kind(["video"])], guests: [:kind(["subtitles"])], loss: 8 }
}
