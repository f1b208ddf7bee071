{
  "headings": [
    {
      "id": 1,
      "kind": "page",
      "title": "Page",
      "depth": 0,
      "positive_side": "debit"
    },
    {
      "id": 2,
      "kind": "subtotal",
      "title": "Sales",
      "depth": 1,
      "positive_side": "credit"
    },
    {
      "id": 3,
      "kind": "line",
      "title": "Spot",
      "depth": 2,
      "positive_side": "credit"
    },
    {
      "id": 4,
      "kind": "line",
      "title": "Fixed",
      "depth": 2,
      "positive_side": "credit"
    },
    {
      "id": 5,
      "kind": "note",
      "title": "Other",
      "depth": 2,
      "positive_side": "credit"
    },
    {
      "id": 6,
      "kind": "line",
      "title": "Reserves",
      "depth": 3,
      "positive_side": "credit"
    },
    {
      "id": 7,
      "kind": "line",
      "title": "Origin",
      "depth": 3,
      "positive_side": "credit"
    },
    {
      "id": 8,
      "kind": "line",
      "title": "Wages",
      "depth": 1,
      "positive_side": "debit"
    }
  ],
  "rules": {
    "3000": {
      "debit": 3,
      "credit": 3
    },
    "3010": {
      "debit": 4,
      "credit": 4
    },
    "3100": {
      "debit": 6,
      "credit": 6
    },
    "3110": {
      "debit": 7,
      "credit": 7
    },
    "5000": {
      "debit": 8,
      "credit": 8
    }
  },
  "next_id": 9
}
