// A clip that's hard to send by MMS, for the tests in this folder.

import refit { Container, Content, Conversion, Item, Limit, Need, Part }
import ../support/helpers { of_kind }

pub const megabyte = 1_000_000
pub const to_h264 = Conversion { name: "to H.264", changes: [:text("codec", "h264")], loss: 1 }
pub const doubling = Conversion { ..to_h264, changes: to_h264.changes + [:scale("bytes", 2, 1)] }

pub fn clip(bytes: Int, need: Need = :required) -> Item {
  content = Content("video").with_text("codec", "hevc").with_number("bytes", bytes)
  Item { container: "mms", parts: [Part { name: "clip", content, need }] }
}

pub fn mms() -> Container {
  Container {
    name: "mms",
    limits: [
      Limit { name: "h264", rule: :each([:one_of("codec", ["h264"])]) },
      Limit { name: "1 MB", rule: :total_at_most("bytes", megabyte) },
    ],
  }
}

pub fn a_video() -> Limit {
  Limit { name: "a video", when: of_kind("video"), rule: :at_least_parts(1) }
}
