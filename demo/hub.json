{
  "name": "hub",
  "listen": "127.0.0.1:2400",
  "modems": 2,
  "neighbors": [
    {"name": "attic", "password": "sprite", "max_bundle_bytes": 16384, "areas": ["c64"]},
    {
      "name": "barn",
      "password": "raster",
      "max_bundle_bytes": 4096,
      "areas": ["c64", "amiga"],
      "phone": "127.0.0.1:2401",
      "hours": ["23:30-02:00"]
    }
  ]
}
