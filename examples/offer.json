{
  "master": {"width": 1920, "height": 1080, "frame_rate": 25, "frames": 250, "layers": [
    {"name": "offer", "x": 700, "y": 300, "width": 500, "height": 200},
    {"name": "terms", "x": 680, "y": 900, "width": 560, "height": 60, "first": 50,
     "text": {"content": "New customers only. Minimum term applies.", "height": 30}},
    {"name": "logo", "x": 1100, "y": 850, "width": 300, "height": 200, "first": 200}
  ]},
  "links": [{"claim": "offer", "notice": "terms"}],
  "crops": [{"name": "wide", "x": 0, "y": 0, "width": 1920, "height": 1080}],
  "cuts": [
    {"name": "10s", "segments": [{"first": 0, "last": 249}]},
    {"name": "6s", "segments": [{"first": 0, "last": 99}, {"first": 200, "last": 249}]}
  ],
  "channels": [
    {"name": "tv", "limits": {"min_text_height": 2.5},
     "reading_time": {"words_per_minute": 300, "recognition_seconds": 2}}
  ]
}
