{
  "phones": {
    "pixel-7": {
      "systems": ["12", "13", "14"],
      "properties": {"platform": "android", "maker": "google", "screen": 6.3}
    },
    "galaxy-s21": {
      "systems": ["12", "13"],
      "properties": {"platform": "android", "maker": "samsung", "screen": 6.2}
    },
    "iphone-13": {
      "systems": ["16", "17"],
      "properties": {"platform": "ios", "maker": "apple", "screen": 6.1}
    }
  }
}
