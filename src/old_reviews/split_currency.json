{
  "bills": {
    "before": "a9f15d7a3cd3189cf20ba1090945091baf498b318f35eda105dfa14a0676aaa4",
    "after": "dda742228c7ad77de5e6de8477e1a07c38a9a51241655db58aa1e6f8f9472c06"
  },
  "keeps_flat_apart": true,
  "allows_for_rounding": true,
  "decisions": [
    {
      "group": {
        "trend": "rise",
        "labels": [
          {
            "dimension": "team",
            "name": "t"
          },
          {
            "dimension": "service",
            "name": "s"
          },
          {
            "dimension": "region",
            "name": "eu"
          }
        ]
      },
      "verdict": "expected",
      "note": ""
    }
  ]
}
