fn video_meets(condition: Condition) -> Bool {
  Content("video").with_text("codec", "h264").with_number("width", 1920).meets(condition)
}

test video_meets {
  :kind(["audio", "video"])         => true
  :kind([])                         => false
  :one_of("codec", ["vp9", "h264"]) => true
  :one_of("codec", ["H264"])        => false
  :none_of("codec", ["vp9"])        => true
  :none_of("codec", ["h264"])       => false
  :number_in("width", [1280, 1920]) => true
  :number_in("width", [1280])       => false
  :at_least("width", 1920)          => true
  :at_least("width", 1921)          => false
  :at_most("width", 1920)           => true
  :at_most("width", 1919)           => false
  :has("codec")                     => true
  :has("drm")                       => false
  :lacks("codec")                   => false
  :lacks("drm")                     => true
}

test "a property that's missing or of the other type meets no comparison" {
  expect not video_meets(:one_of(each("drm", "width"), ["1920"]))
  expect not video_meets(:none_of(each("drm", "width"), []))
  expect not video_meets(:at_most(each("drm", "codec"), Int.max_value()))
  expect not video_meets(:at_least(each("drm", "codec"), Int.min_value()))
}
