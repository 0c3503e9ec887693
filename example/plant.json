{
  "verbs": {
    "isolate": ["lock out", "isolate", "bleed", "block"],
    "verify": ["verify", "confirm"],
    "work": ["remove", "replace", "reach into"],
    "undo": ["do not", "leave", "unlock"]
  },
  "machines": [
    {
      "name": "Press 4",
      "procedure": "press-4.txt",
      "sources": [
        {"name": "main electrical", "phrases": ["main disconnect", "motor terminals"]},
        {"name": "compressed air", "phrases": ["air", "shop air"]},
        {"name": "accumulator", "phrases": ["accumulator"]},
        {"name": "raised ram", "phrases": ["ram", "slide"]}
      ]
    }
  ]
}
