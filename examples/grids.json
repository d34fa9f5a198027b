{"plans": [
  {"name": "nightly", "grids": [
    {
      "devices": ["galaxy-s21"],
      "systems": ["12", "13"],
      "languages": ["de", "en"],
      "orientations": ["landscape", "portrait"]
    },
    {
      "devices": ["pixel-7"],
      "systems": ["13"],
      "languages": ["de", "en"],
      "orientations": ["landscape", "portrait"]
    },
    {
      "devices": ["galaxy-s21"],
      "systems": ["12", "13"],
      "languages": ["ar"],
      "orientations": ["portrait"]
    },
    {
      "devices": ["pixel-7"],
      "systems": ["13"],
      "languages": ["ar"],
      "orientations": ["portrait"]
    }
  ]}
]}
