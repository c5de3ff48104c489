{
  "bills": {
    "before": "a9f15d7a3cd3189cf20ba1090945091baf498b318f35eda105dfa14a0676aaa4",
    "after": "def03a65fc6afedf0dd5d97fd6a88cacbfd70b57c18f708b22014fb59cc294fe"
  },
  "keeps_flat_apart": true,
  "allows_for_rounding": true,
  "decisions": [
    {
      "group": {
        "trend": "exchange_rise",
        "labels": [
          {
            "dimension": "team",
            "name": "t"
          },
          {
            "dimension": "service",
            "name": "s"
          },
          {
            "dimension": "region",
            "name": "eu"
          },
          {
            "dimension": "currency",
            "name": "Zł"
          }
        ]
      },
      "verdict": "expected",
      "note": ""
    }
  ]
}
