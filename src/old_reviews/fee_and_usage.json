{
  "bills": {
    "before": "58edf989adb12298fcfb7607ccb85a8dd08db3b7844853b7e17cd0b4af18827c",
    "after": "03268e0ec75e941b993fcbc5b98b7a1675b4bebcf12b162e45df4d0da65b404d"
  },
  "decisions": [
    {
      "group": {
        "trend": "hidden_rise",
        "labels": [
          {
            "dimension": "team",
            "name": "web"
          },
          {
            "dimension": "service",
            "name": "compute"
          },
          {
            "dimension": "region",
            "name": "us"
          }
        ]
      },
      "verdict": "expected",
      "note": ""
    }
  ]
}
