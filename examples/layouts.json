{
  "master": {"width": 1920, "height": 1080, "frame_rate": 25, "frames": 375, "layers": [
    {"name": "offer", "x": 700, "y": 300, "width": 500, "height": 200},
    {"name": "terms", "x": 200, "y": 900, "width": 1500, "height": 100, "first": 100, "last": 249,
     "text": {"content": "New customers only. Minimum term applies. See site for details.", "height": 30},
     "keyframes": {"y": [{"frame": 100, "value": 920}, {"frame": 110, "value": 900}]}},
    {"name": "router", "x": 1100, "y": 600, "width": 300, "height": 200, "first": 180}
  ]},
  "links": [{"claim": "offer", "notice": "terms"}],
  "crops": [{"name": "wide", "x": 0, "y": 0, "width": 1920, "height": 1080},
            {"name": "tall", "x": 656.25, "y": 0, "width": 607.5, "height": 1080}],
  "cuts": [{"name": "15s", "segments": [{"first": 0, "last": 374}]},
           {"name": "6s", "segments": [{"first": 0, "last": 149}]}],
  "channels": [
    {"name": "tv", "crops": ["wide"], "limits": {"min_text_height": 2.5},
     "reading_time": {"words_per_minute": 300, "recognition_seconds": 2}},
    {"name": "social", "crops": ["tall"], "limits": {"min_text_height": 2.5},
     "reading_time": {"words_per_minute": 300, "recognition_seconds": 2}}
  ],
  "layouts": [
    {"name": "narrow", "crops": ["tall"], "layers": [
      {"name": "terms", "x": 680, "width": 560, "height": 150, "text": {"height": 30}}]},
    {"name": "early", "cuts": ["6s"], "layers": [{"name": "terms", "first": 0, "y": 900}]}
  ]
}
