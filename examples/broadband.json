{
  "master": {
    "width": 1920, "height": 1080, "frame_rate": 25, "frames": 375,
    "layers": [
      {"name": "background", "x": 0, "y": 0, "width": 1920, "height": 1080},
      {
        "name": "offer", "x": 680, "y": 300, "width": 560, "height": 240, "first": 25, "last": 274,
        "text": {"content": "Half price for a year", "height": 90},
        "keyframes": {
          "x": [{"frame": 25, "value": -560, "easing": "ease_out"}, {"frame": 45, "value": 680}]
        }
      },
      {
        "name": "terms", "x": 560, "y": 820, "width": 800, "height": 90, "first": 100, "last": 274,
        "text": {"content": "New customers only. 24-month contract. Full price from month 13.", "height": 34},
        "keyframes": {
          "y": [{"frame": 100, "value": 860, "easing": "ease_out"}, {"frame": 110, "value": 820}],
          "opacity": [{"frame": 100, "value": 0}, {"frame": 110, "value": 100}]
        }
      },
      {
        "name": "router", "x": 1200, "y": 700, "width": 280, "height": 260, "first": 200,
        "keyframes": {
          "y": [{"frame": 200, "value": 1080, "easing": "ease_in_out"}, {"frame": 220, "value": 700}]
        }
      }
    ]
  },
  "links": [{"claim": "offer", "notice": "terms"}],
  "crops": [
    {"name": "wide", "x": 0, "y": 0, "width": 1920, "height": 1080},
    {"name": "square", "x": 420, "y": 0, "width": 1080, "height": 1080},
    {"name": "tall", "x": 656.25, "y": 0, "width": 607.5, "height": 1080}
  ],
  "cuts": [
    {"name": "15s", "segments": [{"first": 0, "last": 374}]},
    {"name": "6s", "segments": [{"first": 25, "last": 74}, {"first": 165, "last": 264}]},
    {"name": "teaser", "segments": [{"first": 25, "last": 99}]},
    {"name": "end card", "segments": [{"first": 300, "last": 374}]}
  ],
  "channels": [
    {
      "name": "tv", "crops": ["wide"],
      "limits": {"min_text_height": 2.8, "margins": {"top": 5, "right": 5, "bottom": 5, "left": 5}},
      "reading_time": {"words_per_minute": 300, "recognition_seconds": 1.5}
    },
    {
      "name": "social", "crops": ["square", "tall"], "cuts": ["15s"],
      "limits": {"min_text_height": 2, "max_speed": 20, "min_opacity": 80, "margins": {"bottom": 10}},
      "reading_time": {"words_per_minute": 200, "min_seconds": 2}
    }
  ]
}
