{
  "headings": [
    {
      "id": 1,
      "kind": "page",
      "title": "Blue Fell Hydro: income statement",
      "depth": 0,
      "positive_side": "debit"
    },
    {
      "id": 6,
      "kind": "note",
      "title": "Revenue",
      "depth": 1,
      "positive_side": "credit",
      "carried_to": 5
    },
    {
      "id": 7,
      "kind": "line",
      "title": "Power sales",
      "depth": 2,
      "positive_side": "credit"
    },
    {
      "id": 8,
      "kind": "line",
      "title": "System services and certificates",
      "depth": 2,
      "positive_side": "credit"
    },
    {
      "id": 9,
      "kind": "line",
      "title": "Other revenue",
      "depth": 2,
      "positive_side": "credit"
    },
    {
      "id": 46,
      "kind": "subtotal",
      "title": "Operating costs",
      "depth": 1,
      "positive_side": "credit",
      "carried_to": 5
    },
    {
      "id": 10,
      "kind": "line",
      "title": "Energy and grid costs",
      "depth": 2,
      "positive_side": "credit"
    },
    {
      "id": 11,
      "kind": "line",
      "title": "Staff costs",
      "depth": 2,
      "positive_side": "credit"
    },
    {
      "id": 12,
      "kind": "line",
      "title": "Depreciation",
      "depth": 2,
      "positive_side": "credit"
    },
    {
      "id": 13,
      "kind": "note",
      "title": "Other operating costs",
      "depth": 2,
      "positive_side": "credit"
    },
    {
      "id": 14,
      "kind": "line",
      "title": "Maintenance and insurance",
      "depth": 3,
      "positive_side": "credit"
    },
    {
      "id": 15,
      "kind": "line",
      "title": "Property tax and license fees",
      "depth": 3,
      "positive_side": "credit"
    },
    {
      "id": 5,
      "kind": "line",
      "title": "Operating profit",
      "depth": 1,
      "positive_side": "credit",
      "carried_to": 4
    },
    {
      "id": 16,
      "kind": "subtotal",
      "title": "Net finance costs",
      "depth": 1,
      "positive_side": "credit",
      "carried_to": 4
    },
    {
      "id": 17,
      "kind": "line",
      "title": "Interest",
      "depth": 2,
      "positive_side": "credit"
    },
    {
      "id": 18,
      "kind": "line",
      "title": "Currency gains and losses",
      "depth": 2,
      "positive_side": "credit"
    },
    {
      "id": 4,
      "kind": "line",
      "title": "Profit before tax",
      "depth": 1,
      "positive_side": "credit",
      "carried_to": 3
    },
    {
      "id": 19,
      "kind": "note",
      "title": "Tax",
      "depth": 1,
      "positive_side": "credit",
      "carried_to": 3
    },
    {
      "id": 20,
      "kind": "line",
      "title": "Income tax",
      "depth": 2,
      "positive_side": "credit"
    },
    {
      "id": 21,
      "kind": "line",
      "title": "Resource rent tax",
      "depth": 2,
      "positive_side": "credit"
    },
    {
      "id": 3,
      "kind": "line",
      "title": "Profit for the year",
      "depth": 1,
      "positive_side": "credit",
      "carried_to": 37
    },
    {
      "id": 2,
      "kind": "page",
      "title": "Blue Fell Hydro: balance sheet",
      "depth": 0,
      "positive_side": "debit"
    },
    {
      "id": 23,
      "kind": "subtotal",
      "title": "Assets",
      "depth": 1,
      "positive_side": "debit"
    },
    {
      "id": 24,
      "kind": "subtotal",
      "title": "Fixed assets",
      "depth": 2,
      "positive_side": "debit"
    },
    {
      "id": 25,
      "kind": "line",
      "title": "Waterfall rights",
      "depth": 3,
      "positive_side": "debit"
    },
    {
      "id": 26,
      "kind": "note",
      "title": "Power plants",
      "depth": 3,
      "positive_side": "debit"
    },
    {
      "id": 27,
      "kind": "line",
      "title": "Dams and waterways",
      "depth": 4,
      "positive_side": "debit"
    },
    {
      "id": 28,
      "kind": "line",
      "title": "Machinery",
      "depth": 4,
      "positive_side": "debit"
    },
    {
      "id": 29,
      "kind": "line",
      "title": "Works in progress",
      "depth": 4,
      "positive_side": "debit"
    },
    {
      "id": 30,
      "kind": "subtotal",
      "title": "Current assets",
      "depth": 2,
      "positive_side": "debit"
    },
    {
      "id": 31,
      "kind": "line",
      "title": "Spare parts",
      "depth": 3,
      "positive_side": "debit"
    },
    {
      "id": 32,
      "kind": "line",
      "title": "Receivables",
      "depth": 3,
      "positive_side": "debit"
    },
    {
      "id": 33,
      "kind": "line",
      "title": "Cash",
      "depth": 3,
      "positive_side": "debit"
    },
    {
      "id": 34,
      "kind": "subtotal",
      "title": "Equity and liabilities",
      "depth": 1,
      "positive_side": "credit"
    },
    {
      "id": 35,
      "kind": "subtotal",
      "title": "Equity",
      "depth": 2,
      "positive_side": "credit"
    },
    {
      "id": 36,
      "kind": "line",
      "title": "Paid-in capital",
      "depth": 3,
      "positive_side": "credit"
    },
    {
      "id": 37,
      "kind": "line",
      "title": "Retained earnings",
      "depth": 3,
      "positive_side": "credit"
    },
    {
      "id": 38,
      "kind": "subtotal",
      "title": "Long-term liabilities",
      "depth": 2,
      "positive_side": "credit"
    },
    {
      "id": 39,
      "kind": "line",
      "title": "Deferred tax",
      "depth": 3,
      "positive_side": "credit"
    },
    {
      "id": 40,
      "kind": "line",
      "title": "Bonds and loans",
      "depth": 3,
      "positive_side": "credit"
    },
    {
      "id": 41,
      "kind": "subtotal",
      "title": "Current liabilities",
      "depth": 2,
      "positive_side": "credit"
    },
    {
      "id": 42,
      "kind": "line",
      "title": "Bank overdraft",
      "depth": 3,
      "positive_side": "credit"
    },
    {
      "id": 43,
      "kind": "line",
      "title": "Trade payables",
      "depth": 3,
      "positive_side": "credit"
    },
    {
      "id": 44,
      "kind": "line",
      "title": "Taxes and duties payable",
      "depth": 3,
      "positive_side": "credit"
    },
    {
      "id": 45,
      "kind": "line",
      "title": "Other current liabilities",
      "depth": 3,
      "positive_side": "credit"
    }
  ],
  "rules": {
    "3000": {
      "debit": 7,
      "credit": 7
    },
    "3010": {
      "debit": 7,
      "credit": 7
    },
    "3020": {
      "debit": 7,
      "credit": 7
    },
    "3100": {
      "debit": 8,
      "credit": 8
    },
    "3110": {
      "debit": 8,
      "credit": 8
    },
    "3200": {
      "debit": 7,
      "credit": 7
    },
    "3600": {
      "debit": 9,
      "credit": 9
    },
    "4000": {
      "debit": 10,
      "credit": 10
    },
    "4010": {
      "debit": 10,
      "credit": 10
    },
    "4100": {
      "debit": 10,
      "credit": 10
    },
    "5000": {
      "debit": 11,
      "credit": 11
    },
    "5090": {
      "debit": 11,
      "credit": 11
    },
    "5400": {
      "debit": 11,
      "credit": 11
    },
    "5420": {
      "debit": 11,
      "credit": 11
    },
    "6000": {
      "debit": 12,
      "credit": 12
    },
    "6010": {
      "debit": 12,
      "credit": 12
    },
    "6020": {
      "debit": 12,
      "credit": 12
    },
    "6600": {
      "debit": 14,
      "credit": 14
    },
    "6610": {
      "debit": 14,
      "credit": 14
    },
    "7500": {
      "debit": 14,
      "credit": 14
    },
    "7700": {
      "debit": 15,
      "credit": 15
    },
    "7710": {
      "debit": 15,
      "credit": 15
    },
    "7720": {
      "debit": 15,
      "credit": 15
    },
    "8050": {
      "debit": 17,
      "credit": 17
    },
    "8150": {
      "debit": 17,
      "credit": 17
    },
    "8155": {
      "debit": 17,
      "credit": 17
    },
    "8060": {
      "debit": 18,
      "credit": 18
    },
    "8300": {
      "debit": 20,
      "credit": 20
    },
    "8310": {
      "debit": 21,
      "credit": 21
    },
    "1000": {
      "debit": 25,
      "credit": 25
    },
    "1100": {
      "debit": 27,
      "credit": 27
    },
    "1110": {
      "debit": 27,
      "credit": 27
    },
    "1120": {
      "debit": 27,
      "credit": 27
    },
    "1200": {
      "debit": 28,
      "credit": 28
    },
    "1210": {
      "debit": 28,
      "credit": 28
    },
    "1220": {
      "debit": 28,
      "credit": 28
    },
    "1290": {
      "debit": 29,
      "credit": 29
    },
    "1400": {
      "debit": 31,
      "credit": 31
    },
    "1500": {
      "debit": 32,
      "credit": 32
    },
    "1530": {
      "debit": 32,
      "credit": 32
    },
    "1700": {
      "debit": 32,
      "credit": 32
    },
    "1920": {
      "debit": 33,
      "credit": 42
    },
    "1930": {
      "debit": 33,
      "credit": 33
    },
    "1950": {
      "debit": 33,
      "credit": 33
    },
    "2000": {
      "debit": 36,
      "credit": 36
    },
    "2020": {
      "debit": 36,
      "credit": 36
    },
    "2050": {
      "debit": 37,
      "credit": 37
    },
    "2120": {
      "debit": 39,
      "credit": 39
    },
    "2200": {
      "debit": 40,
      "credit": 40
    },
    "2220": {
      "debit": 40,
      "credit": 40
    },
    "2400": {
      "debit": 43,
      "credit": 43
    },
    "2500": {
      "debit": 44,
      "credit": 44
    },
    "2740": {
      "debit": 32,
      "credit": 44
    },
    "2940": {
      "debit": 45,
      "credit": 45
    },
    "2950": {
      "debit": 45,
      "credit": 45
    }
  },
  "next_id": 47
}
