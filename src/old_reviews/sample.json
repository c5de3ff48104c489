{
  "bills": {
    "before": "cd02f827ff18e6a6e668edd44d909bad5de588ecae6c05e589b959753c30d4ae",
    "after": "086c56cb93fc849861688cf918edb6d4d4dacf2bf89f86767d6bb841ee566b0d"
  },
  "decisions": [
    {
      "group": {
        "trend": "rise",
        "labels": [
          {
            "dimension": "team",
            "name": "platform"
          },
          {
            "dimension": "service",
            "name": "compute"
          },
          {
            "dimension": "region",
            "name": "us-east"
          }
        ]
      },
      "verdict": "expected",
      "note": "The credit ran out"
    },
    {
      "group": {
        "trend": "rise",
        "labels": [
          {
            "dimension": "team",
            "name": "search"
          },
          {
            "dimension": "service",
            "name": "compute"
          },
          {
            "dimension": "region",
            "name": "us-east"
          }
        ]
      },
      "verdict": {
        "sent_to": "Ann"
      },
      "note": "A new model?"
    }
  ]
}
