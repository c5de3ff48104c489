{
  "bills": {
    "before": "5443fee62bcfd7787a7d56e46ea8fd3ab77f982aed525f6e539927d515c68e93",
    "after": "755a61061e7ea68b27bbe70a1d471587e2da992e08f9f9ce4e9dbca64190eeed"
  },
  "keeps_flat_apart": true,
  "decisions": [
    {
      "group": {
        "trend": "rise",
        "labels": [
          {
            "dimension": "team",
            "name": "search"
          },
          {
            "dimension": "region",
            "name": "us"
          }
        ]
      },
      "verdict": "expected",
      "note": ""
    }
  ]
}
