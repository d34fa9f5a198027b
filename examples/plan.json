{
  "phones": {
    "pixel-4": {"properties": {"platform": "android", "maker": "google", "screen": 5.7}},
    "pixel-7": {"properties": {"platform": "android", "maker": "google", "screen": 6.3}},
    "galaxy-s10": {"properties": {"platform": "android", "maker": "samsung", "screen": 6.1}},
    "galaxy-fold": {
      "properties": {"platform": "android", "maker": "samsung", "screen": 7.3, "folds": true},
      "essential": ["folds"]
    }
  },
  "rules": {
    "essential": ["platform"],
    "prefer": [{"same": "maker"}, {"nearest": "screen"}]
  },
  "matrices": [
    {
      "name": "nightly",
      "devices": ["pixel-4", "pixel-7", "galaxy-s10"],
      "systems": ["12", "13"],
      "languages": ["ar", "de", "en"],
      "orientations": ["portrait", "landscape"],
      "exclude": [
        {"devices": ["pixel-7"], "systems": ["12"]},
        {"languages": ["ar"], "orientations": ["landscape"]}
      ],
      "add": [
        {"devices": ["galaxy-fold"], "systems": ["13"], "languages": ["en"]}
      ]
    }
  ]
}
