{
  "master": {"width": 1920, "height": 1080, "frame_rate": 25, "frames": 375, "layers": [
    {"name": "offer", "x": 700, "y": 300, "width": 500, "height": 200, "first": 100},
    {"name": "card", "x": 0, "y": 0, "width": 1920, "height": 1080, "first": 250},
    {"name": "terms", "x": 680, "y": 900, "width": 560, "height": 150, "first": 250,
     "text": {"content": "New customers only. Minimum term applies. See site for details.", "height": 30}}
  ]},
  "links": [{"claim": "offer", "notice": "terms"}],
  "crops": [{"name": "square", "x": 420, "y": 0, "width": 1080, "height": 1080}],
  "cuts": [{"name": "full", "segments": [{"first": 0, "last": 374}]}],
  "channels": [
    {"name": "tv", "limits": {"min_text_height": 2.5},
     "reading_time": {"words_per_minute": 300, "recognition_seconds": 2, "during_claim": true}},
    {"name": "web", "limits": {"min_text_height": 2.5},
     "reading_time": {"words_per_minute": 300, "recognition_seconds": 2}}
  ]
}
